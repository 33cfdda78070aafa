import ./parser { parse }
import ./tokens { Literal }

fn reprinted(text: Str) -> Text {
  parsed = parse(text)
  print(parsed.expression, parsed.names)
}

test reprinted {
  "((x))+(2*y)-z"     => "x + 2 * y - z"
  "x-(y+z)"           => "x - (y + z)"
  "x&y|z^w"           => "(x & y) | (z ^ w)"
  "x^y^z"             => "x ^ y ^ z"
  "x+y&z"             => "(x + y) & z"
  "x+y<<1"            => "(x + y) << 1"
  "x>>1<<2&y"         => "((x >> 1) << 2) & y"
  "x*2/4%8*3+y/2"     => "x * 2 / 4 % 8 * 3 + y / 2"
  "2*(x/4)"           => "2 * (x / 4)"
  "~(x%4)&(x+y)/2"    => "~(x % 4) & ((x + y) / 2)"
  "- -x"              => "-(-x)"
  "~(x|y)*-3"         => "~(x | y) * -3"
  "(x&255)+(y|~15)+9" => "(x & 0xFF) + (y | ~0xF) + 9"
  "65535*x+65536"     => "65535 * x + 0x10000"
}

// A sign never goes on a hex number that C would take to be unsigned.
test reprinted {
  "-0x7FFFFFFF"         => "-0x7FFFFFFF"
  "-0x80000000"         => "-2147483648"
  "-0x100000000"        => "-0x100000000"
  "-0x8000000000000000" => "-9223372036854775808"
  "x-0x80000000"        => "x - 0x80000000"
}

test "numbers can be printed as they were typed" {
  text = each("~15u", "-0x80000000", "(0b1 << 31) | 017L", "65536 * 0x1", "0x10 / 04u")
  expect print_as_typed(parse(text).expression, []) == text
}

// The printer chooses its own text for each number.
fn without_texts(expression: Expression) -> Expression {
  match expression {
    :number(literal) => :number(Literal { number: literal.number })
    :variable(_) => expression
    :negate(operand) => :negate(without_texts(operand))
    :complement(operand) => :complement(without_texts(operand))
    :shift_left(operand, count) => :shift_left(without_texts(operand), count)
    :shift_right(operand, count) => :shift_right(without_texts(operand), count)
    :division(division, operand, divisor) =>
      :division(division, without_texts(operand), Literal { number: divisor.number })
    :binary(operator, left, right) => :binary(operator, without_texts(left), without_texts(right))
  }
}

test "what's printed reads back as the same tree" (expression: Expression) {
  names: List<Text> = ["a", "b", "c", "d"]
  reread = parse(print(expression, names), names).expression
  expect without_texts(reread) == without_texts(expression)
}
