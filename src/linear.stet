// The forms that the method handles: sums of multiples of bitwise expressions. In such a sum, each
// bit position adds its own share to the result, which depends on just a few of the variables'
// bits.
import big { Nat }
import ./bits { Bit, bit_at, is_among, ones_of }
import ./expression { Division, Expression, Inputs, Logic, Variable, max_chain, max_variables }
import ./method
import ./refusals { Unsupported }
import ./tokens { Literal }
import ./word { WordSize, bit_of, two_to }

part proofs/linear

pub const case_count = 1 << max_variables

// The bits that the variables have at one position. Bit `n` of a Case belongs to variable `n`.
pub type Case = Int where 0 <= it < case_count

pub type Bitwise =
  | mask(Nat)
  | variable(Variable)
  | complement(Bitwise)
  | logic(Logic, Bitwise, Bitwise)
  | shifted(Bitwise, Shift)

// A positive distance is to the left. What moves out of the word is lost, and zeros move in.
pub data Shift { distance: Int, size: WordSize }

// A constant is a mask.
pub type Linear = bitwise(Bitwise) | sum(Linear, Linear) | multiple(Nat, Linear)

pub fn is_set_in(case: Case, variable: Variable) -> Bool { (case >> variable) & 1 == 1 }

// The bits that the variables have at this position, in this case.
pub fn ones_in(case: Case, position: Size) -> List<Bit> {
  var ones = List<Bit>()
  for variable in 0..max_variables {
    if is_set_in(case, variable) { ones.push(bit_at(position, variable)) }
  }

  ones
}

// Here and below, `ones` lists the bits of the variables that are set.
pub fn Bitwise.is_true(self, position: Size, ones: [Bit]) -> Bool {
  claim result == @truth(position, ones)

  match self {
    :mask(mask) => mask.has_bit(position)
    :variable(variable) => ones.has(bit_at(position, variable))
    :complement(operand) => not operand.is_true(position, ones)
    :logic(logic, left, right) =>
      logic.apply(left.is_true(position, ones), right.is_true(position, ones))
    :shifted(operand, shift) => {
      origin = position - shift.distance
      0 <= origin < shift.size.bits and operand.is_true(origin, ones)
    }
  }
}

// How many times 2^position is added to the result.
pub fn Linear.coefficient(self, position: Size, ones: [Bit], size: WordSize) -> Nat {
  claim result.value() == size.wrapped(@weight(position, ones))

  match self {
    :bitwise(bitwise) => Nat.from_u64(if bitwise.is_true(position, ones) { 1 } else { 0 })
    :sum(left, right) => {
      proof size.wrap_in_sum(left.weight(position, ones), right.weight(position, ones))
      size.add(left.coefficient(position, ones, size), right.coefficient(position, ones, size))
    }
    :multiple(factor, operand) => {
      proof size.wrap_in_product(factor.value(), operand.weight(position, ones))
      size.multiply(factor, operand.coefficient(position, ones, size))
    }
  }
}

pub fn Linear.evaluate(self, ones: [Bit], size: WordSize) -> Nat {
  claim result.value() == size.wrapped(@shares(ones, size.bits))

  var total = Nat.zero()
  for position in 0..size.bits {
    invariant total.value() == size.wrapped(@shares(ones, position))

    spec weight = @weight(position, ones)
    proof size.wrap_in_product(two_to(position), weight)
    proof size.wrap_in_sum(total.value(), two_to(position) * size.wrapped(weight))
    proof size.wrap_in_sum(@shares(ones, position), two_to(position) * weight)
    total = size.add(total, @coefficient(position, ones, size).shl(position))
  }

  total
}

// This only judges the form. What a user types goes through acceptance.stet, which checks the rest.
pub fn Linear.of(expression: Expression, size: WordSize) -> Linear fails Unsupported | TooDeep {
  // The linear form gives what the expression does, for every input.
  claim if succeeds {
    every inputs: Inputs { result.value(inputs, size) == expression.value(inputs, size) }
  }

  // It takes just the forms in README.md's table, and the reason for a refusal is true.
  claim succeeds == (method.is_inside(expression, size) and not method.is_too_long(expression))
  claim if fails Unsupported(refusal) { method.explains(refusal, expression, size) }
  claim if fails TooDeep(_) { method.is_too_long(expression) }

  convert(expression, size, max_chain)
}

// This counts its own levels, since under `max_depth` a proof has to allow for any call to fail.
fn convert(expression: Expression, size: WordSize, levels: Size) -> Linear
    fails Unsupported | TooDeep {
  claim if succeeds {
    every inputs: Inputs { result.value(inputs, size) == expression.value(inputs, size) }
  }

  claim succeeds
    == (method.is_inside(expression, size) and method.longest_chain(expression) < levels)
  claim if fails Unsupported(refusal) { method.explains(refusal, expression, size) }
  claim if fails TooDeep(_) { method.longest_chain(expression) >= levels }
  claim if succeeds {
    (result is :bitwise(:mask(_))) == method.is_constant(expression)
  }

  claim if succeeds { (result is :bitwise(_)) == method.is_bitwise(expression) }

  if levels == 0 { fail TooDeep {} }
  match expression {
    :number(literal) => constant(size.wrap(literal.number), size)
    :variable(variable) => {
      proof value_of_variable(variable, size)
      :bitwise(:variable(variable))
    }
    :negate(operand) => negation(convert(operand, size, levels - 1), size)
    :complement(operand) => complement(convert(operand, size, levels - 1), size)
    :shift_left(operand, count) => {
      shifted = convert(operand, size, levels - 1)
      if count >= size.bits { fail Unsupported { reason: :long_shift, part: expression } }
      shift_left(shifted, count, size)
    }
    :shift_right(operand, count) => {
      shifted = convert(operand, size, levels - 1)
      if count >= size.bits { fail Unsupported { reason: :long_shift, part: expression } }
      shift_right(shifted, count, size)
        else fail Unsupported { reason: :arithmetic_shifted_right, part: expression }
    }
    :division(division, operand, divisor) => {
      dividend = convert(operand, size, levels - 1)
      count = count_for(divisor, size)
        else fail Unsupported { reason: :bad_divisor, part: expression }
      divided(division, dividend, count, size)
        else fail Unsupported { reason: :arithmetic_divided, part: expression }
    }
    :binary(operator, left, right) => {
      (first, second) = (convert(left, size, levels - 1), convert(right, size, levels - 1))
      match operator {
        :add => sum(first, second, size)
        :subtract => difference(first, second, size)
        :multiply => product(first, second, size)
          else fail Unsupported { reason: :product, part: expression }
        :logic(logic) => combination(logic, first, second, size)
          else fail Unsupported { reason: :arithmetic_in_bitwise, part: expression }
      }
    }
  }
}

// The count of the shift that a divisor stands for, if there is one.
fn count_for(divisor: Literal, size: WordSize) -> Size? {
  claim (result is not none) == method.is_divisor(divisor, size)
  claim if result is some(count) {
    count < size.bits and divisor.number.value() == two_to(count)
  }

  count = divisor.exponent()
  proof method.divisor_has_its_exponent(divisor, size)
  proof divisor.number.equals_by_value(word.single_bit(count))
  if count < size.bits and divisor.number == word.single_bit(count) { count } else { none }
}

fn constant(take value: Nat, size: WordSize) -> Linear {
  claim every inputs: Inputs {
    result.value(inputs, size) == size.wrapped((old value).value())
  }

  proof value_of_mask(value, size)
  :bitwise(:mask(value))
}

// Each of these works out an operation on constants at once, so that the result can still be used
// as a mask or a factor.

fn sum(take left: Linear, take right: Linear, size: WordSize) -> Linear {
  claim every inputs: Inputs {
    result.value(inputs, size)
      == size.wrapped((old left).value(inputs, size) + (old right).value(inputs, size))
  }

  if left is :bitwise(:mask(first)) and right is :bitwise(:mask(second)) {
    proof value_of_mask(first, size)
    proof value_of_mask(second, size)
    proof size.wrap_in_sum(first.value(), second.value())
    return constant(size.add(first, second), size)
  }

  proof value_of_sum(left, right, size)
  :sum(left, right)
}

fn multiple(factor: Nat, take operand: Linear, size: WordSize) -> Linear {
  claim every inputs: Inputs {
    result.value(inputs, size) == size.wrapped(factor.value() * (old operand).value(inputs, size))
  }

  if operand is :bitwise(:mask(mask)) {
    proof value_of_mask(mask, size)
    proof size.wrap_in_product(factor.value(), mask.value())
    return constant(size.multiply(factor, mask), size)
  }

  proof value_of_multiple(factor, operand, size)
  :multiple(factor, operand)
}

fn shift_left(take operand: Linear, count: Size, size: WordSize) -> Linear {
  proved require count < size.bits
  claim every inputs: Inputs {
    result.value(inputs, size) == size.wrapped(two_to(count) * (old operand).value(inputs, size))
  }

  match take operand {
    :bitwise(bitwise) if bitwise is not :mask(_) => {
      proof value_of_shifts(bitwise, count, size)
      :bitwise(:shifted(bitwise, Shift { distance: count, size }))
    }
    other => multiple(word.single_bit(count), other, size)
  }
}

fn shift_right(take operand: Linear, count: Size, size: WordSize) -> Linear? {
  proved require count < size.bits
  claim if result is some(linear) {
    every inputs: Inputs {
      linear.value(inputs, size) == (old operand).value(inputs, size) / two_to(count)
    }
  }

  :bitwise(bitwise) = take operand else return none
  if bitwise is :mask(mask) {
    proof value_of_mask(mask, size)
    return constant(size.wrap(mask).shr(count), size)
  }

  proof value_of_shifts(bitwise, count, size)
  :bitwise(:shifted(bitwise, Shift { distance: -count, size }))
}

// Dividing by 2^count drops the low bits, and the remainder keeps them.
fn divided(division: Division, take operand: Linear, count: Size, size: WordSize) -> Linear? {
  proved require count < size.bits
  claim if result is some(linear) {
    every inputs: Inputs {
      linear.value(inputs, size) == division.value((old operand).value(inputs, size), two_to(count))
    }
  }

  if division is :quotient { return shift_right(operand, count, size) }
  proof low_ones_keep_low_bits(operand, count, size)
  combination(:bit_and, operand, constant(word.low_ones(count), size), size)
}

fn negation(take operand: Linear, size: WordSize) -> Linear {
  claim every inputs: Inputs {
    result.value(inputs, size) == size.wrapped(-(old operand).value(inputs, size))
  } by {
    size.all_ones_is_minus_one((old operand).value(inputs, size))
  }

  multiple(size.all_ones(), operand, size)
}

fn difference(take left: Linear, take right: Linear, size: WordSize) -> Linear {
  claim every inputs: Inputs {
    result.value(inputs, size)
      == size.wrapped((old left).value(inputs, size) - (old right).value(inputs, size))
  }

  sum(left, negation(right, size), size)
}

// The complement of a sum is linear too, since ~a is -1 - a.
fn complement(take operand: Linear, size: WordSize) -> Linear {
  claim every inputs: Inputs {
    result.value(inputs, size) == two_to(size.bits) - 1 - (old operand).value(inputs, size)
  }

  match take operand {
    :bitwise(bitwise) if bitwise is not :mask(_) => {
      proof value_of_complement(bitwise, size)
      :bitwise(:complement(bitwise))
    }
    other => difference(constant(size.all_ones(), size), other, size)
  }
}

fn product(take left: Linear, take right: Linear, size: WordSize) -> Linear? {
  claim if result is some(linear) {
    every inputs: Inputs {
      linear.value(inputs, size)
        == size.wrapped((old left).value(inputs, size) * (old right).value(inputs, size))
    }
  }

  if left is :bitwise(:mask(factor)) {
    proof value_of_mask(factor, size)
    return multiple(size.wrap(factor), right, size)
  }

  :bitwise(:mask(factor)) = right else return none
  proof value_of_mask(factor, size)
  multiple(size.wrap(factor), left, size)
}

fn combination(logic: Logic, take left: Linear, take right: Linear, size: WordSize) -> Linear? {
  claim if result is some(linear) {
    every inputs: Inputs {
      linear.value(inputs, size) == logic.bit_by_bit(
        (old left).value(inputs, size),
        (old right).value(inputs, size),
        size.bits,
      )
    }
  }

  :bitwise(first) = take left else return none
  :bitwise(second) = take right else return none
  if first is :mask(first_mask) and second is :mask(second_mask) {
    proof value_of_mask(first_mask, size)
    proof value_of_mask(second_mask, size)
    return constant(combine_masks(logic, first_mask, second_mask, size), size)
  }

  proof value_of_logic(logic, first, second, size)
  :bitwise(:logic(logic, first, second))
}

// The library's own bitwise operators aren't proved, so this goes bit by bit.
fn combine_masks(logic: Logic, first: Nat, second: Nat, size: WordSize) -> Nat {
  claim result.value() < two_to(size.bits)
  claim result.value()
    == logic.bit_by_bit(size.wrapped(first.value()), size.wrapped(second.value()), size.bits)

  proof shares_of_mask(first, [], size.bits)
  proof shares_of_mask(second, [], size.bits)  // The same for the other side.
  proof shares_of_logic(logic, :mask(first), :mask(second), [], size.bits, size.bits)
  proof shares_fit(:logic(logic, :mask(first), :mask(second)), [], size.bits)
  Linear.bitwise(:logic(logic, :mask(first), :mask(second))).evaluate([], size)
}
