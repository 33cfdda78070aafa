import random
import ./model { Bits, Generator, VariableCount }
import ./expression { Expression }

const names: List<Text> = ["x", "y", "z", "w"]

fn shortened(text: Str, bits: Int) -> Text {
  shorten(parse(text, names), WordSize { bits })?.text else "nothing shorter"
}

test shortened {
  "(x ^ y) + 2 * (x & y)", 32          => "x + y"
  "(x ^ y) - 2 * (~x & y)", 300        => "x - y"
  "(x | y) - (x ^ y)", 1               => "x & y"
  "(x | z) + (x & z) - z", 8           => "x"
  "x + ~x", 16                         => "-1"
  "~(x - 1)", 64                       => "-x"
  "200 * x + 57 * x + 256 * y", 8      => "x"
  "(x & 0x0F) + (x & 0xF0)", 8         => "x"
  "x + y - 2 * (x & y)", 32            => "x ^ y"
  "-x - y + (x & y) - 1", 32           => "~(x | y)"
  "6 * x + 4 * y - 10 * (x & y)", 32   => "x - y + 5 * (x ^ y)"
  "2 * (x | y) - (x ^ y) + z - ~w", 32 => "x + y + z + w + 1"
  "x + y + 6 * (x & y)", 3             => "x ^ y"
  "x + y + 6 * (x & y)", 4             => "nothing shorter"
  "1 + 2", 8                           => "3"
  "x + y", 8                           => "nothing shorter"
  "-3 * x", 8                          => "nothing shorter"
  "7", 8                               => "nothing shorter"
}

// Expressions with masks.
test shortened {
  "(x & 0x0F) + (x & 0xF0)", 32                          => "x & 0xFF"
  "(x & 0xF800) + (x & 0x07E0) + (y & 0x1F)", 16         => "(x & ~0x1F) + (y & 0x1F)"
  "x - (x & 0xF)", 64                                    => "x & ~0xF"
  "x - (x & 0x80000000)", 64                             => "x & 0xFFFFFFFF7FFFFFFF"
  "(x & ~0xF0) + 0xF0", 32                               => "x | 0xF0"
  "(x | 0x0F) - (x & 0x0F)", 32                          => "x ^ 0xF"
  "(x & 0xF0) + (y & 0xF0) - 2 * (x & y & 0xF0) + z", 32 => "z + ((x ^ y) & 0xF0)"
  "(x & 0xFF) << 8", 16                                  => "256 * x"
  "(x & 0xFF) << 8", 32                                  => "nothing shorter"
  "(x | y) + (x & y & 0xF0) + z - z", 32                 => "(x & y & 0xF0) + (x | y)"
  "(x & 0xFF) * 3 + y * 0x12345678 + z - z", 32          => "3 * (x & 0xFF) + 0x12345678 * y"
}

// Expressions with shifts.
test shortened {
  "((x >> 8) & 0xFF) << 8", 16                                    => "x & ~0xFF"
  "(((x >> 8) & 0xFF) << 8) | (x & 0xFF)", 16                     => "x"
  "((x >> 11) << 10) | (((x >> 6) & 0x1F) << 5) | (x & 0x1F)", 16 => "(x & 0x1F) + ((x >> 1) & ~0x1F)"
  "(x | (x >> 1)) - (x & (x >> 1))", 16                           => "x ^ (x >> 1)"
  "(x | (x << 3)) - (x & (x << 3))", 200                          => "x ^ (x << 3)"
  "((x >> 2) ^ (y << 5)) + 2 * ((x >> 2) & (y << 5))", 32         => "(x >> 2) + (y << 5)"
  "((x | y) >> 1) - ((x & y) >> 1)", 16                           => "(x ^ y) >> 1"
  "(x & 0xFF00) >> 4 >> 4", 16                                    => "x >> 8"
  "((x >> 8) | y) + ((x >> 8) & y) - (y & 0xFF00)", 16            => "(x >> 8) + (y & 0xFF)"
  "(x >> 9 >> 9) + 7", 16                                         => "7"
  "(x & y) + ((x ^ y) >> 1)", 32                                  => "nothing shorter"
}

// A shift is traded for a factor, or a factor for a shift.
test shortened {
  "(x & 0xFF) | ((x & 0xFF) << 8)", 16                   => "257 * (x & 0xFF)"
  "(x & 0xF0) | (x & 0xF0) >> 4", 16                     => "17 * ((x >> 4) & 0xF)"
  "x & 15 | (x & 15) << 4 | (x & 15) << 8 | x << 12", 16 => "4369 * (x & 0xF)"
  "256 * (x >> 8) + (x & 0xFF)", 16                      => "x"
  "-2 * (x >> 1) + y", 16                                => "y - (x & ~1)"
  "(x >> 1) + y - ((x >> 1 & y) << 1)", 32               => "(x >> 1) ^ y"
  "(y & 255 | y << 8) + (x + (x >> 1))", 16              => "257 * (y & 0xFF) + x + (x >> 1)"
}

fn operators_left(text: Str) -> Int {
  parsed = parse(text)
  (shorten(parsed, WordSize { bits: 16 })?.expression else parsed.expression).operator_count()
}

test "fields that cancel, repeat or merge, and identities on shifts, shorten at any count and width" {
  count = each(1..16)
  for width in 1..=16 - count {
    (mask, rest) = ((1 << width) - 1, 16 - count - width)
    expect operators_left("((p >> {count}) & {mask}) << {count}") <= 1
    if width <= count {
      expect operators_left("(c & {mask}) | ((c & {mask}) << {count})") <= 2
    }

    for distance in 1..count {
      (top, low) = (count + width, (1 << (count - distance)) - 1)
      middle = "(((p >> {count}) & {mask}) << {count - distance})"
      if rest > 0 {
        expect operators_left("((p >> {top}) << {top - distance}) | {middle} | (p & {low})") <= 4
      }
    }
  }

  for shifted in ["(x >> {count})", "(x << {count})", "(y >> {count})"] {
    expect operators_left("(x | {shifted}) - (x & {shifted})") <= 2
  }
}

// A term is kept as it's written if it has too many sources, or is shorter that way.
test shortened {
  "(x ^ y ^ z ^ w ^ x >> 1) + (y | z) - (y & z)", 32            => "(y ^ z) + (x ^ y ^ z ^ w ^ (x >> 1))"
  "(x ^ y ^ z ^ w ^ x >> 1) + 1 - (x ^ y ^ z ^ w ^ x >> 1)", 32 => "1"
  "((x & 0xFF0) ^ (y >> 1 & 0xFF)) + z - z", 16                 => "(x & 0xFF0) ^ ((y >> 1) & 0xFF)"
}

test "a proposal that's nested too deeply to read back is dropped" {
  deep = "(x ^ y ^ z ^ w ^ x >> 1)" + " << 1 >> 1".repeat(600)
  expect shortened("({deep}) + x - x", 64) == "nothing shorter"
}

// In C, -0x80000000 is unsigned and 32 bits wide, so in a wider word it's positive.
test shortened {
  "0 - (x << 31)", 64      => "-2147483648 * x"
  "0 - x - 0xFFFFFFFF", 64 => "-4294967295 - x"
}

// A suffix goes on the first number of each innermost operation that may overflow.
test shortened {
  "0u - 20000u * x - 20000u * y", 16                      => "-20000u * (x + y)"
  "30000u * x + 29000u * y + 0", 16                       => "30000u * x + 29000 * y"
  "20000L * x + 20000L * y + 30000L * z + 30000L * w", 16 => "20000u * (x + y) + 30000u * (z + w)"
  "32768 * (x & y) + 32768 * (x ^ y)", 16                 => "32768 * (x | y)"
  "20000 * x - 20000 * y + 20000u * z", 16                => "20000u * (x - y + z)"
  "((x | 0u) << 15 ^ z) + (y & 0xFFFEu) + 0", 16          => "((x << 15) ^ z) + (y & ~1u)"
}

// Ranges alone can't tell whether these or their replacements overflow.
test shortened {
  "20000u * x - 20000u * y - 20000u * (x & y)", 16       => "20000 * (x - y - (x & y))"
  "30000 * (x & ~y) + 30000 * (y & ~x) + 30000u * z", 16 => "30000u * (z + (x ^ y))"
  "30000 * (x & ~y) + 30000 * (y & ~x) + 30000 * z", 16  => "30000 * (z + (x ^ y))"
}

test "a replacement is shorter, and gives what the processor would for the original" (
  seed: u64,
  bits: Bits,
  variables: VariableCount,
  has_masks: Bool,
  has_shifts: Bool,
  has_divisions: Bool,
) {
  var generator = Generator {
    rng: random.new(seed),
    bits,
    variables,
    has_masks,
    has_shifts,
    has_divisions,
  }

  expression = generator.linear(10)
  replacement = shorten(Parsed { expression, names }, WordSize { bits }) else return
  shorter = parse(replacement.text, names).expression
  count = replacement.expression.operator_count()

  expect count == model.operators_in(replacement.text)
  expect count < model.operators_in(printer.print(expression, names))
  expect not replacement.text.has('/') and not replacement.text.has('%')
  for _ in 0..50 {
    values = generator.inputs()
    expect model.run(shorter, values, bits) == model.run(expression, values, bits)
  }
}

// Writes each / as a shift, and each % as a mask.
fn retyped(expression: Expression) -> Expression {
  match expression {
    :number(_) | :variable(_) => expression
    :negate(operand) => :negate(retyped(operand))
    :complement(operand) => :complement(retyped(operand))
    :shift_left(operand, count) => :shift_left(retyped(operand), count)
    :shift_right(operand, count) => :shift_right(retyped(operand), count)
    :division(:quotient, operand, divisor) =>
      :shift_right(retyped(operand), divisor.number.low_limbs(1)[0].trailing_zeros())
    :division(:remainder, operand, divisor) => :binary(
      :logic(:bit_and),
      retyped(operand),
      model.number_of(divisor.number.low_limbs(1)[0] - 1),
    )
    :binary(operator, left, right) => :binary(operator, retyped(left), retyped(right))
  }
}

test "/ and % are shortened just as the same shifts and masks are" (
  seed: u64,
  bits: Bits,
  variables: VariableCount,
) {
  var generator = Generator {
    rng: random.new(seed),
    bits,
    variables,
    has_masks: true,
    has_divisions: true,
  }

  expression = generator.linear(5)
  size = WordSize { bits }

  expect shorten(Parsed { expression, names }, size)
    == shorten(Parsed { expression: retyped(expression), names }, size)
}

test "a long sum is shortened a few terms at a time" {
  hard = "3 * (x ^ y ^ z) + 5 * ((x | w) & y) + 7 * (z ^ (w & x)) + 11 * ((x & y) | (z ^ w))"

  expect shortened("{hard} + 13 * (x | z) - 13 * (x & z)", 64)
    == "13 * (x ^ z) + 7 * ((x & w) ^ z) + 3 * (x ^ y ^ z) + 5 * ((x | w) & y) + 11 * ((x & y) | (z ^ w))"
}

test "a proposal that's too long to check is dropped, and the original isn't refused" {
  half = "(0" + " + x".repeat(2500) + ")"
  original = parse("{half} + {half}")
  size = WordSize { bits: 1 }

  expect checked("0" + " + 0".repeat(4095), original, size)?.expression.operator_count() == 4095
  expect checked("0" + " + 0".repeat(4096), original, size) is none
}
