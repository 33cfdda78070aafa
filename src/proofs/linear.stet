// What a linear form means, in exact arithmetic, and why each way of building one is right.
part of linear

pub spec fn Bitwise.truth(self, position: Int, ones: [Bit]) -> Bool {
  match self {
    :mask(mask) => bit_of(mask.value(), position)
    :variable(variable) => is_among(max_variables * position + variable, ones)
    :complement(operand) => not operand.truth(position, ones)
    :logic(logic, left, right) =>
      logic.apply(left.truth(position, ones), right.truth(position, ones))
    :shifted(operand, shift) => 0 <= position - shift.distance < shift.size.bits
      and operand.truth(position - shift.distance, ones)
  }
}

// The coefficient, before it wraps.
pub spec fn Linear.weight(self, position: Int, ones: [Bit]) -> Int {
  match self {
    :bitwise(bitwise) => if bitwise.truth(position, ones) { 1 } else { 0 }
    :sum(left, right) => left.weight(position, ones) + right.weight(position, ones)
    :multiple(factor, operand) => factor.value() * operand.weight(position, ones)
  }
}

// The total of the shares of the lowest `count` positions.
pub spec fn Linear.shares(self, ones: [Bit], count: Int) -> Int {
  decreases count

  if count <= 0 { return 0 }
  @shares(ones, count - 1) + two_to(count - 1) * @weight(count - 1, ones)
}

pub spec fn Linear.value(self, inputs: Inputs, size: WordSize) -> Int {
  opaque

  claim 0 <= result < two_to(size.bits)

  size.wrapped(@shares(ones_of(inputs, size), size.bits))
}

pub proof fn shares_of_sum(left: Linear, right: Linear, ones: [Bit], count: Int) {
  claim Linear.sum(left, right).shares(ones, count)
    == left.shares(ones, count) + right.shares(ones, count)
}

pub proof fn shares_of_multiple(factor: Nat, operand: Linear, ones: [Bit], count: Int) {
  claim Linear.multiple(factor, operand).shares(ones, count)
    == factor.value() * operand.shares(ones, count)
}

proof fn shares_of_mask(mask: Nat, ones: [Bit], count: Int) {
  require count >= 0
  claim Linear.bitwise(:mask(mask)).shares(ones, count) == mask.value() % two_to(count)

  if count > 0 { shares_of_mask(mask, ones, count - 1) }
}

proof fn shares_of_variable(variable: Variable, inputs: Inputs, count: Int, size: WordSize) {
  require 0 <= count <= size.bits
  claim Linear.bitwise(:variable(variable)).shares(ones_of(inputs, size), count)
    == Linear.bitwise(:mask(inputs[variable])).shares(ones_of(inputs, size), count)

  if count > 0 { shares_of_variable(variable, inputs, count - 1, size) }
}

proof fn shares_of_complement(operand: Bitwise, ones: [Bit], count: Int) {
  require count >= 0
  claim Linear.bitwise(:complement(operand)).shares(ones, count)
    == two_to(count) - 1 - Linear.bitwise(operand).shares(ones, count)
}

// The shares of a bitwise expression are its bits, so nothing carries.
pub proof fn shares_fit(bitwise: Bitwise, ones: [Bit], count: Int) {
  require count >= 0
  claim 0 <= Linear.bitwise(bitwise).shares(ones, count) < two_to(count)
}

pub proof fn shares_are_bits(bitwise: Bitwise, ones: [Bit], count: Int, position: Int) {
  require 0 <= position < count
  claim bit_of(Linear.bitwise(bitwise).shares(ones, count), position)
    == bitwise.truth(position, ones)

  shares_fit(bitwise, ones, count - 1)
  word.bit_on_top(Linear.bitwise(bitwise).shares(ones, count - 1), count - 1, position)
  if position < count - 1 { shares_are_bits(bitwise, ones, count - 1, position) }
}

proof fn shares_of_logic(
  logic: Logic,
  left: Bitwise,
  right: Bitwise,
  ones: [Bit],
  bits: Int,
  count: Int,
) {
  require 0 <= count <= bits
  claim Linear.bitwise(:logic(logic, left, right)).shares(ones, count) == logic.bit_by_bit(
    Linear.bitwise(left).shares(ones, bits),
    Linear.bitwise(right).shares(ones, bits),
    count,
  )

  if count > 0 {
    shares_of_logic(logic, left, right, ones, bits, count - 1)
    shares_are_bits(left, ones, bits, count - 1)
    shares_are_bits(right, ones, bits, count - 1)  // The same for the other side.
  }
}

// What's above the lowest `count` bits is the same expression, shifted right.
proof fn shares_split(operand: Bitwise, count: Size, ones: [Bit], above: Int, size: WordSize) {
  require above >= 0, count + above <= size.bits
  claim Linear.bitwise(operand).shares(ones, count + above)
    == Linear.bitwise(operand).shares(ones, count)
      + two_to(count) * moved(operand, -count, size).shares(ones, above)

  if above > 0 {
    shares_split(operand, count, ones, above - 1, size)
    big.exponents_add(2, count, above - 1)
  }
}

spec fn moved(operand: Bitwise, distance: Int, size: WordSize) -> Linear {
  require -(1 << 56) <= distance <= 1 << 56

  :bitwise(:shifted(operand, Shift { distance, size }))
}

proof fn shares_of_left_shift(
  operand: Bitwise,
  count: Size,
  ones: [Bit],
  bits: Int,
  size: WordSize,
) {
  require 0 <= bits <= size.bits
  claim moved(operand, count, size).shares(ones, bits)
    == two_to(count) * Linear.bitwise(operand).shares(ones, bits - count)

  if bits > 0 { shares_of_left_shift(operand, count, ones, bits - 1, size) }
  if bits > count { big.exponents_add(2, count, bits - count - 1) }
}

proof fn zeros_move_in(operand: Bitwise, count: Size, ones: [Bit], bits: Int, size: WordSize) {
  require 0 <= size.bits - count <= bits
  claim moved(operand, -count, size).shares(ones, bits)
    == moved(operand, -count, size).shares(ones, size.bits - count)

  if bits > size.bits - count { zeros_move_in(operand, count, ones, bits - 1, size) }
}

proof fn left_shift_multiplies(operand: Bitwise, count: Size, ones: [Bit], size: WordSize) {
  require count < size.bits
  claim size.wrapped(moved(operand, count, size).shares(ones, size.bits))
    == size.wrapped(two_to(count) * size.wrapped(Linear.bitwise(operand).shares(ones, size.bits)))

  kept = size.bits - count
  lost = moved(operand, -kept, size).shares(ones, count)
  shares_of_left_shift(operand, count, ones, size.bits, size)
  shares_split(operand, kept, ones, count, size)
  big.exponents_add(2, count, kept)
  size.turns_are_lost(moved(operand, count, size).shares(ones, size.bits), lost)
  size.wrap_in_product(two_to(count), Linear.bitwise(operand).shares(ones, size.bits))
}

proof fn right_shift_divides(operand: Bitwise, count: Size, ones: [Bit], size: WordSize) {
  require count < size.bits
  claim size.wrapped(moved(operand, -count, size).shares(ones, size.bits))
    == size.wrapped(Linear.bitwise(operand).shares(ones, size.bits)) / two_to(count)

  shares_split(operand, count, ones, size.bits - count, size)
  zeros_move_in(operand, count, ones, size.bits, size)
  shares_fit(operand, ones, count)
}

// Only which bits are listed matters, and not their order.
pub proof fn same_shares(form: Linear, one: [Bit], other: [Bit], count: Int) {
  require every bit: Bit { one.has(bit) == other.has(bit) }
  claim form.shares(one, count) == form.shares(other, count)

  if count > 0 {
    same_shares(form, one, other, count - 1)
    same_weight(form, one, other, count - 1)
  }
}

proof fn same_weight(form: Linear, one: [Bit], other: [Bit], position: Int) {
  require every bit: Bit { one.has(bit) == other.has(bit) }
  claim form.weight(position, one) == form.weight(position, other)

  match form {
    :bitwise(bitwise) => same_truth(bitwise, one, other, position)
    :sum(left, right) => {
      same_weight(left, one, other, position)
      same_weight(right, one, other, position)
    }
    :multiple(_, operand) => same_weight(operand, one, other, position)
  }
}

proof fn same_truth(bitwise: Bitwise, one: [Bit], other: [Bit], position: Int) {
  require every bit: Bit { one.has(bit) == other.has(bit) }
  claim bitwise.truth(position, one) == bitwise.truth(position, other)

  match bitwise {
    :mask(_) | :variable(_) => {}
    :complement(operand) => same_truth(operand, one, other, position)
    :logic(_, left, right) => {
      same_truth(left, one, other, position)
      same_truth(right, one, other, position)
    }
    :shifted(operand, shift) => same_truth(operand, one, other, position - shift.distance)
  }
}

proof fn value_of_mask(mask: Nat, size: WordSize) {
  claim every inputs: Inputs {
    Linear.bitwise(:mask(mask)).value(inputs, size) == size.wrapped(mask.value())
  } by {
    shares_of_mask(mask, ones_of(inputs, size), size.bits)
  }
}

proof fn value_of_variable(variable: Variable, size: WordSize) {
  claim every inputs: Inputs {
    Linear.bitwise(:variable(variable)).value(inputs, size)
      == size.wrapped(inputs[variable].value())
  } by {
    shares_of_variable(variable, inputs, size.bits, size)
    shares_of_mask(inputs[variable], ones_of(inputs, size), size.bits)
  }
}

proof fn value_of_complement(operand: Bitwise, size: WordSize) {
  claim every inputs: Inputs {
    Linear.bitwise(:complement(operand)).value(inputs, size)
      == two_to(size.bits) - 1 - Linear.bitwise(operand).value(inputs, size)
  } by {
    shares_of_complement(operand, ones_of(inputs, size), size.bits)
    shares_fit(operand, ones_of(inputs, size), size.bits)
  }
}

proof fn value_of_logic(logic: Logic, left: Bitwise, right: Bitwise, size: WordSize) {
  claim every inputs: Inputs {
    Linear.bitwise(:logic(logic, left, right)).value(inputs, size) == logic.bit_by_bit(
      Linear.bitwise(left).value(inputs, size),
      Linear.bitwise(right).value(inputs, size),
      size.bits,
    )
  } by {
    shares_of_logic(logic, left, right, ones_of(inputs, size), size.bits, size.bits)
    shares_fit(left, ones_of(inputs, size), size.bits)
    shares_fit(right, ones_of(inputs, size), size.bits)  // Neither operand wraps.
  }
}

proof fn value_of_shifts(operand: Bitwise, count: Size, size: WordSize) {
  require count < size.bits
  claim every inputs: Inputs {
    moved(operand, count, size).value(inputs, size)
      == size.wrapped(two_to(count) * Linear.bitwise(operand).value(inputs, size))
  } by {
    left_shift_multiplies(operand, count, ones_of(inputs, size), size)
  }

  claim every inputs: Inputs {
    moved(operand, -count, size).value(inputs, size)
      == Linear.bitwise(operand).value(inputs, size) / two_to(count)
  } by {
    right_shift_divides(operand, count, ones_of(inputs, size), size)
  }
}

proof fn value_of_sum(left: Linear, right: Linear, size: WordSize) {
  claim every inputs: Inputs {
    Linear.sum(left, right).value(inputs, size)
      == size.wrapped(left.value(inputs, size) + right.value(inputs, size))
  } by {
    shares_of_sum(left, right, ones_of(inputs, size), size.bits)
    size.wrap_in_sum(
      left.shares(ones_of(inputs, size), size.bits),
      right.shares(ones_of(inputs, size), size.bits),
    )
  }
}

proof fn value_of_multiple(factor: Nat, operand: Linear, size: WordSize) {
  claim every inputs: Inputs {
    Linear.multiple(factor, operand).value(inputs, size)
      == size.wrapped(factor.value() * operand.value(inputs, size))
  } by {
    shares_of_multiple(factor, operand, ones_of(inputs, size), size.bits)
    size.wrap_in_product(factor.value(), operand.shares(ones_of(inputs, size), size.bits))
  }
}

proof fn low_ones_keep_low_bits(operand: Linear, count: Size, size: WordSize) {
  require count < size.bits
  claim size.wrapped(two_to(count) - 1) == two_to(count) - 1
  claim every inputs: Inputs {
    Logic.bit_and.bit_by_bit(operand.value(inputs, size), two_to(count) - 1, size.bits)
      == operand.value(inputs, size) % two_to(count)
  } by {
    masked_by_low_ones(operand.value(inputs, size), count, size.bits)
  }

  big.power_of_two_is_monotonic(count, size.bits)
}

proof fn masked_by_low_ones(number: Int, count: Int, bits: Int) {
  require number >= 0, count >= 0, bits >= 0
  decreases bits
  claim Logic.bit_and.bit_by_bit(number, two_to(count) - 1, bits)
    == number % two_to(min(count, bits))

  if bits > 0 {
    masked_by_low_ones(number, count, bits - 1)
    bit_of_low_ones(count, bits - 1)
  }
}

proof fn bit_of_low_ones(count: Int, position: Int) {
  require count >= 0, position >= 0
  decreases count
  claim bit_of(two_to(count) - 1, position) == (position < count)

  if count > 0 { bit_of_low_ones(count - 1, position) }
}
