import random
import ./acceptance { accept }
import ./model { Bits, Generator }

test "a linear form gives what the processor would" (
  seed: u64,
  bits: Bits,
  has_shifts: Bool,
  has_divisions: Bool,
) {
  var generator = Generator {
    rng: random.new(seed),
    bits,
    variables: 4,
    has_masks: true,
    has_shifts,
    has_divisions,
  }

  size = WordSize { bits }
  expression = generator.linear(12)
  values = generator.inputs()

  expect accept(expression, size).evaluate(model.as_ones(values), size).to_u64()
    == model.run(expression, values, bits)
}

test "any expression is either refused or read correctly" (
  expression: Expression,
  values: [u64; 4],
  bits: Bits,
) {
  size = WordSize { bits }
  linear = Linear.of(expression, size) catch Unsupported(_) { return }

  expect linear.evaluate(model.as_ones(values), size).to_u64()
    == model.run(expression, values, bits)
}
