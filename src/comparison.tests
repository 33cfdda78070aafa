import random
import ./model { Bits, Generator }
import ./parser { parse }

fn is_same(first: Str, second: Str, bits: Int) -> Bool {
  one = parse(first)
  find_difference(one.expression, parse(second, one.names).expression, WordSize { bits }) is none
}

test is_same {
  "(x ^ y) + 2 * (x & y)", "x + y", 32 => true
  "(x | y) - (x & y)", "y ^ x", 200    => true
  "~(x - 1)", "-x", 64                 => true
  "x + y", "x ^ y", 1                  => true
  "x + y", "x ^ y", 2                  => false
  "128 * (x + y)", "128 * (x ^ y)", 8  => true
  "128 * (x + y)", "128 * (x ^ y)", 9  => false
  "x + 0x80", "x ^ 0x80", 8            => true
  "x + 0x80", "x ^ 0x80", 9            => false
  "(x & 0xF0) + (x & 0x0F)", "x", 8    => true
  "(x & 0xF0) + (x & 0x0F)", "x", 9    => false
  "x & ~(1ULL << 99)", "x", 100        => false
  "a + (a & b & c & d)", "a", 1        => false
  "x + 256", "x", 8                    => true
}

// Expressions with shifts.
test is_same {
  "x << 8 | y & 0xFF", "256 * x + (y & 0xFF)", 16  => true
  "x << 8 | y", "256 * x + y", 16                  => false
  "(x | x << 1) - (x & x << 1)", "x ^ x << 1", 200 => true
  "((x << 1) & y) << 1", "x << 2 & y << 1", 64     => true
  "~x << 2", "~(x << 2)", 8                        => false
  "x << 7 & x << 4 << 4", "0", 8                   => true
}

type TinyBits = Int where 1 <= it <= 3

// Counts through every input from the least up. Their bits rank by position, and then by variable.
fn least_separating(first: Expression, second: Expression, bits: Bits) -> [u64; 4]? {
  for packed in u64(0)..u64(1) << (4 * bits) {
    var values = [u64(0); 4]
    for at in 0..4 * bits { values[at % 4] |= ((packed >> at) & 1) << (at / 4) }
    if model.run(first, values, bits) != model.run(second, values, bits) { return values }
  }

  none
}

fn as_values(inputs: Inputs) -> [u64; 4] {
  var values = [u64(0); 4]
  for variable, input in inputs { values[variable] = input.to_u64() else panic("a word fits") }
  values
}

// The second version adds a little to the first, which at these sizes often changes nothing.
test "agrees with trying every input" (seed: u64, bits: TinyBits) {
  var generator = Generator { rng: random.new(seed), bits, variables: 4, has_masks: true }
  first = generator.linear(6)
  second =
    Expression.binary(:add, first, :binary(:multiply, generator.number(), generator.linear(4)))
  found = find_difference(first, second, WordSize { bits })

  expect found.map(difference => as_values(difference.inputs))
    == least_separating(first, second, bits)
}

// The slip is a product of bits, so that it often takes several of them to show.
test "with shifts, it finds the least inputs that trying them all does" (
  seed: u64,
  bits: TinyBits,
) {
  var generator = Generator {
    rng: random.new(seed),
    bits,
    variables: 4,
    has_masks: true,
    has_shifts: true,
  }

  first = generator.linear(5)
  slip = Expression.binary(:logic(:bit_and), generator.bitwise(1), generator.bitwise(2))
  second = Expression.binary(:add, first, :binary(:multiply, generator.number(), slip))
  found = find_difference(first, second, WordSize { bits })

  expect found.map(difference => as_values(difference.inputs))
    == least_separating(first, second, bits)
}

// The mask moves the lowest bit at which the two differ.
test "the inputs are zeros if those will do, or else use the lowest bit that does" (
  seed: u64,
  bits: Bits,
) {
  var generator = Generator { rng: random.new(seed), bits, variables: 4, has_masks: true }
  first = generator.linear(6)
  mask = model.number_of(generator.word() <<% generator.rng.below(bits))
  slip = Expression.binary(:logic(:bit_and), generator.bitwise(2), mask)
  second = Expression.binary(:add, first, :binary(:multiply, generator.number(), slip))
  difference = find_difference(first, second, WordSize { bits }) else return
  bit = lowest_separating_bit(first, second, bits) else panic("some bit separates them")

  expect difference.inputs.all(input => input.is_zero() or input.to_u64() == bit)
}

// Returns 0 if zeros separate the two.
fn lowest_separating_bit(first: Expression, second: Expression, bits: Bits) -> u64? {
  if model.run(first, [0; 4], bits) != model.run(second, [0; 4], bits) { return 0 }
  for position in 0..bits {
    bit = u64(1) << position
    for chosen in u64(1)..16 {
      values = [chosen & 1, (chosen >> 1) & 1, (chosen >> 2) & 1, chosen >> 3]
      inputs = [values[0] * bit, values[1] * bit, values[2] * bit, values[3] * bit]
      if model.run(first, inputs, bits) != model.run(second, inputs, bits) { return bit }
    }
  }

  none
}

test "a difference comes with inputs that show it" (seed: u64, bits: Bits, has_shifts: Bool) {
  var generator = Generator {
    rng: random.new(seed),
    bits,
    variables: 4,
    has_masks: true,
    has_shifts,
  }

  first = generator.linear(8)
  second = Expression.binary(:add, first, generator.bitwise(4))
  difference = find_difference(first, second, WordSize { bits }) else return
  values = as_values(difference.inputs)

  expect difference.first.to_u64() == model.run(first, values, bits)
  expect difference.second.to_u64() == model.run(second, values, bits)
  expect difference.first != difference.second
}
