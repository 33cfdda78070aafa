import big { Nat }
import ./tokens { Literal }

fn groups_as(text: Str, grouped: Str) -> Bool { parse(text) == parse(grouped) }

fn error_in(text: Str) -> Text {
  _ = parse(text) catch e { return "{e.column}: {e.message}" }
  "none"
}

test "builds the tree" {
  difference = Expression.binary(:subtract, :variable(0), :complement(:variable(1)))
  expect parse(" red -\n~g_2 ") == Parsed { expression: difference, names: ["red", "g_2"] }
  expect parse("-+x << 3").expression == :shift_left(:negate(:variable(0)), 3)
}

test groups_as {
  "a | b ^ c & d", "a | (b ^ (c & d))"           => true
  "a & b ^ c | d", "((a & b) ^ c) | d"           => true
  "a & b + c", "a & (b + c)"                     => true
  "a & b << 1", "a & (b << 1)"                   => true
  "a + b << 1", "(a + b) << 1"                   => true
  "a << 1 << 2", "(a << 1) << 2"                 => true
  "a >> 1 << 2 >> 3", "((a >> 1) << 2) >> 3"     => true
  "a & b + c >> 1", "a & ((b + c) >> 1)"         => true
  "a + 2 * b", "a + (2 * b)"                     => true
  "2 * a / 4 % 8 * 3", "(((2 * a) / 4) % 8) * 3" => true
  "a % 8 / 4", "(a % 8) / 4"                     => true
  "a + b / 2 << 1", "(a + (b / 2)) << 1"         => true
  "~a % 2", "(~a) % 2"                           => true
  "a / +(2)", "a / 2"                            => true
  "a - b + c", "(a - b) + c"                     => true
  "a - b - c", "a - (b - c)"                     => false
  "~a & b", "(~a) & b"                           => true
  "-a * 2", "(-a) * 2"                           => true
  "a - -b", "a - (-b)"                           => true
}

test "reads C's numbers" {
  text = each("255", "0xfF", "0XFF", "0b11111111", "0377", "255u", "0xFFULL")
  expect parse(text).expression == :number(Literal { number: Nat.from_u64(255), text })
  expect parse("0").expression == :number(Literal { number: Nat.zero(), text: "0" })
  expect parse("18446744073709551616").expression
    == :number(Literal { number: Nat.from_limbs([0, 1]), text: "18446744073709551616" })
}

test "a second expression shares the first one's variables" {
  expect parse("z + y", ["x", "y"])
    == Parsed { expression: :binary(:add, :variable(2), :variable(1)), names: ["x", "y", "z"] }
}

const not_plain = "a divisor has to be a power of two, written as a plain number"

test error_in {
  ""                          => "1: expected a variable, a number or a parenthesis"
  "x +"                       => "4: expected a variable, a number or a parenthesis"
  "x ** 2"                    => "4: expected a variable, a number or a parenthesis"
  "x y"                       => "3: expected an operator"
  "f(x)"                      => "2: expected an operator"
  "x)"                        => "2: expected an operator"
  "1.5"                       => "2: expected an operator"
  "(x"                        => "3: expected an operator or a closing parenthesis"
  "2x"                        => "1: 2x isn't a number"
  "0x"                        => "1: 0x isn't a number"
  "09"                        => "1: 09 isn't a number"
  "a + b + c + d + e"         => "17: e is one variable more than the 4 allowed"
  "x << y"                    => "3: a shift has to be by a plain number"
  "x << 1 + 2"                => "3: a shift has to be by a plain number"
  "x << 99999999999999999999" => "3: this shifts by the word size or more"
  "x >> y"                    => "3: a shift has to be by a plain number"
  "x > > 1"                   => "3: the operator > is outside the method"
  "x >>= 1"                   => "5: the operator = is outside the method"
  "x / y"                     => "3: {not_plain}"
  "x % (1 << 4)"              => "3: {not_plain}"
  "x / -2"                    => "3: {not_plain}"
  "x >> 4 / 2"                => "3: a shift has to be by a plain number"
  "x /= 2"                    => "4: the operator = is outside the method"
  "x // 2"                    => "4: expected a variable, a number or a parenthesis"
  "x /* 2 */"                 => "4: expected a variable, a number or a parenthesis"
  "x && y"                    => "3: the operator && is outside the method"
  "x < y"                     => "3: the operator < is outside the method"
  "x--y"                      => "2: the operator -- is outside the method"
  "--x"                       => "1: the operator -- is outside the method"
  "!x"                        => "1: the operator ! is outside the method"
}

test "a cast isn't mistaken for a subtraction" {
  name = each("uint8_t", "int32_t", "uint_fast8_t", "size_t", "wchar_t", "unsigned", "int", "long")
  expect error_in("({name})-x + x")
    == "2: {name} isn't a variable, and casts and sizeof are outside the method"
  expect error_in("sizeof -x").starts_with("1: sizeof isn't a variable")
  expect parse("(delta_t)-integer").names == ["delta_t", "integer"]
}

test "deep nesting is refused" {
  expect error_in("(".repeat(999) + "x" + ")".repeat(999)) == "none"
  expect error_in("(".repeat(1000) + "x" + ")".repeat(1000)) == "1001: this is nested too deeply"
  expect error_in("~".repeat(999) + "x") == "none"
  expect error_in("~".repeat(1000) + "x") == "1001: this is nested too deeply"
  expect error_in("(".repeat(5000)) == "1001: this is nested too deeply"
}
