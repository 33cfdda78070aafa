import ./expression { max_chain }
import ./parser { parse }
import ./refusal_helpers { refusal_by }

fn refusal(text: Str) -> Text { refusal_by(accept, text, 8) }

test refusal {
  "x * y"                     => "product: x * y"
  "z + 2 * x * (x | 1)"       => "product: 2 * x * (x | 1)"
  "x & (x - 1)"               => "arithmetic_in_bitwise: x & (x - 1)"
  "-x ^ y"                    => "arithmetic_in_bitwise: -x ^ y"
  "x << 1 | y"                => "none"
  "2 * x | y"                 => "arithmetic_in_bitwise: (2 * x) | y"
  "a + b << 1 | c"            => "arithmetic_in_bitwise: ((a + b) << 1) | c"
  "~(x + y) & z"              => "arithmetic_in_bitwise: ~(x + y) & z"
  "x << 8"                    => "long_shift: x << 8"
  "x * y * 0"                 => "product: x * y"
  "(x - x) * y"               => "product: (x - x) * y"
  "(x & 0) * y"               => "product: (x & 0) * y"
  "1 * x & y"                 => "arithmetic_in_bitwise: (1 * x) & y"
  "x << 0 & 1"                => "none"
  "0 << 8"                    => "long_shift: 0 << 8"
  "x >> 8"                    => "long_shift: x >> 8"
  "a + b >> 1"                => "arithmetic_shifted_right: (a + b) >> 1"
  "-x >> 1"                   => "arithmetic_shifted_right: -x >> 1"
  "(x >> 1) * y"              => "product: (x >> 1) * y"
  "(12 >> 1) * y"             => "none"
  "(a + b) / 2"               => "arithmetic_divided: (a + b) / 2"
  "2 * x / 4"                 => "arithmetic_divided: 2 * x / 4"
  "-x % 1"                    => "arithmetic_divided: -x % 1"
  "x / 4 * 2 | y"             => "arithmetic_in_bitwise: (x / 4 * 2) | y"
  "x % 1 * y"                 => "product: x % 1 * y"
  "(a + b) / 3"               => "bad_divisor: (a + b) / 3"
  "x / 4 | y % 4"             => "none"
  "12 / 4 * y * (7 % 4)"      => "none"
  "x << 7"                    => "none"
  "~(x + y)"                  => "none"
  "x & (1 << 4) - 1"          => "none"
  "(1 | 2) * -(x & ~(3 * 5))" => "none"
}

test "only a power of two that fits the word is a divisor" {
  symbol = each("/", "%")
  for divisor in 0..=520 {
    text = "x {symbol} {divisor}"
    is_allowed = divisor is 1 | 2 | 4 | 8 | 16 | 32 | 64 | 128
    expect refusal(text) == if is_allowed { "none" } else { "bad_divisor: {text}" }
  }
}

test "a chain that's too long for the stack is refused" {
  size = WordSize { bits: 1 }
  expect accept(parse("x" + "-x".repeat(max_chain - 1)).expression, size) succeeds
  expect accept(parse("x" + "-x".repeat(max_chain)).expression, size) fails TooDeep {}
}
