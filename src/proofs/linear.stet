// What a linear form means, in exact arithmetic, and why each way of building one is right.
part of linear

pub spec fn case_of(inputs: Inputs, position: Int) -> Case {
  (if bit_of(inputs[0].value(), position) { 1 } else { 0 })
    + (if bit_of(inputs[1].value(), position) { 2 } else { 0 })
    + (if bit_of(inputs[2].value(), position) { 4 } else { 0 })
    + (if bit_of(inputs[3].value(), position) { 8 } else { 0 })
}

pub spec fn Bitwise.truth(self, position: Int, case: Case) -> Bool {
  match self {
    :mask(mask) => bit_of(mask.value(), position)
    :variable(variable) => is_set_in(case, variable)
    :complement(operand) => not operand.truth(position, case)
    :logic(logic, left, right) =>
      logic.apply(left.truth(position, case), right.truth(position, case))
  }
}

// The coefficient, before it wraps.
pub spec fn Linear.weight(self, position: Int, case: Case) -> Int {
  match self {
    :bitwise(bitwise) => if bitwise.truth(position, case) { 1 } else { 0 }
    :sum(left, right) => left.weight(position, case) + right.weight(position, case)
    :multiple(factor, operand) => factor.value() * operand.weight(position, case)
  }
}

pub spec fn Linear.exact_effect(self, position: Int, case: Case) -> Int {
  two_to(position) * (@weight(position, case) - @weight(position, 0))
}

// The total of the shares of the lowest `count` positions.
pub spec fn Linear.shares(self, inputs: Inputs, count: Int) -> Int {
  decreases count

  if count <= 0 { return 0 }
  @shares(inputs, count - 1) + two_to(count - 1) * @weight(count - 1, case_of(inputs, count - 1))
}

pub spec fn Linear.value(self, inputs: Inputs, size: WordSize) -> Int {
  opaque

  claim 0 <= result < two_to(size.bits)

  size.wrapped(@shares(inputs, size.bits))
}

proof fn shares_of_sum(left: Linear, right: Linear, inputs: Inputs, count: Int) {
  claim Linear.sum(left, right).shares(inputs, count)
    == left.shares(inputs, count) + right.shares(inputs, count)
}

proof fn shares_of_multiple(factor: Nat, operand: Linear, inputs: Inputs, count: Int) {
  claim Linear.multiple(factor, operand).shares(inputs, count)
    == factor.value() * operand.shares(inputs, count)
}

proof fn shares_of_mask(mask: Nat, inputs: Inputs, count: Int) {
  require count >= 0
  claim Linear.bitwise(:mask(mask)).shares(inputs, count) == mask.value() % two_to(count)

  if count > 0 { shares_of_mask(mask, inputs, count - 1) }
}

proof fn shares_of_variable(variable: Variable, inputs: Inputs, count: Int) {
  require count >= 0
  claim Linear.bitwise(:variable(variable)).shares(inputs, count)
    == Linear.bitwise(:mask(inputs[variable])).shares(inputs, count)

  if count > 0 {
    shares_of_variable(variable, inputs, count - 1)
    case_has_each_bit(inputs, count - 1, variable)
  }
}

proof fn case_has_each_bit(inputs: Inputs, position: Int, variable: Variable) {
  claim is_set_in(case_of(inputs, position), variable) == bit_of(inputs[variable].value(), position)
}

proof fn shares_of_complement(operand: Bitwise, inputs: Inputs, count: Int) {
  require count >= 0
  claim Linear.bitwise(:complement(operand)).shares(inputs, count)
    == two_to(count) - 1 - Linear.bitwise(operand).shares(inputs, count)
}

// The shares of a bitwise expression are its bits, so nothing carries.
proof fn shares_fit(bitwise: Bitwise, inputs: Inputs, count: Int) {
  require count >= 0
  claim 0 <= Linear.bitwise(bitwise).shares(inputs, count) < two_to(count)
}

proof fn shares_are_bits(bitwise: Bitwise, inputs: Inputs, count: Int, position: Int) {
  require 0 <= position < count
  claim bit_of(Linear.bitwise(bitwise).shares(inputs, count), position)
    == bitwise.truth(position, case_of(inputs, position))

  shares_fit(bitwise, inputs, count - 1)
  word.bit_on_top(Linear.bitwise(bitwise).shares(inputs, count - 1), count - 1, position)
  if position < count - 1 { shares_are_bits(bitwise, inputs, count - 1, position) }
}

proof fn shares_of_logic(
  logic: Logic,
  left: Bitwise,
  right: Bitwise,
  inputs: Inputs,
  bits: Int,
  count: Int,
) {
  require 0 <= count <= bits
  claim Linear.bitwise(:logic(logic, left, right)).shares(inputs, count) == logic.bit_by_bit(
    Linear.bitwise(left).shares(inputs, bits),
    Linear.bitwise(right).shares(inputs, bits),
    count,
  )

  if count > 0 {
    shares_of_logic(logic, left, right, inputs, bits, count - 1)
    shares_are_bits(left, inputs, bits, count - 1)
    shares_are_bits(right, inputs, bits, count - 1)
  }
}

proof fn value_of_mask(mask: Nat, size: WordSize) {
  claim every inputs: Inputs {
    Linear.bitwise(:mask(mask)).value(inputs, size) == size.wrapped(mask.value())
  } by {
    shares_of_mask(mask, inputs, size.bits)
  }
}

proof fn value_of_variable(variable: Variable, size: WordSize) {
  claim every inputs: Inputs {
    Linear.bitwise(:variable(variable)).value(inputs, size)
      == size.wrapped(inputs[variable].value())
  } by {
    shares_of_variable(variable, inputs, size.bits)
    shares_of_mask(inputs[variable], inputs, size.bits)
  }
}

proof fn value_of_complement(operand: Bitwise, size: WordSize) {
  claim every inputs: Inputs {
    Linear.bitwise(:complement(operand)).value(inputs, size)
      == two_to(size.bits) - 1 - Linear.bitwise(operand).value(inputs, size)
  } by {
    shares_of_complement(operand, inputs, size.bits)
    shares_fit(operand, inputs, size.bits)
  }
}

proof fn value_of_logic(logic: Logic, left: Bitwise, right: Bitwise, size: WordSize) {
  claim every inputs: Inputs {
    Linear.bitwise(:logic(logic, left, right)).value(inputs, size) == logic.bit_by_bit(
      Linear.bitwise(left).value(inputs, size),
      Linear.bitwise(right).value(inputs, size),
      size.bits,
    )
  } by {
    shares_of_logic(logic, left, right, inputs, size.bits, size.bits)
    shares_fit(left, inputs, size.bits)
    shares_fit(right, inputs, size.bits)  // Neither operand wraps.
  }
}

proof fn value_of_sum(left: Linear, right: Linear, size: WordSize) {
  claim every inputs: Inputs {
    Linear.sum(left, right).value(inputs, size)
      == size.wrapped(left.value(inputs, size) + right.value(inputs, size))
  } by {
    shares_of_sum(left, right, inputs, size.bits)
    size.wrap_in_sum(left.shares(inputs, size.bits), right.shares(inputs, size.bits))
  }
}

proof fn value_of_multiple(factor: Nat, operand: Linear, size: WordSize) {
  claim every inputs: Inputs {
    Linear.multiple(factor, operand).value(inputs, size)
      == size.wrapped(factor.value() * operand.value(inputs, size))
  } by {
    shares_of_multiple(factor, operand, inputs, size.bits)
    size.wrap_in_product(factor.value(), operand.shares(inputs, size.bits))
  }
}
