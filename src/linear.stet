// The forms that the method handles: sums of multiples of bitwise expressions. In such a sum, each
// bit position adds its own share to the result, which depends only on the variables' bits there.
import big { Nat }
import ./expression { Expression, Inputs, Logic, Variable, max_variables }
import ./word { WordSize }

// This keeps every recursion over an expression within its stack.
pub const max_chain = 4096

pub const case_count = 1 << max_variables

// The bits that the variables have at one position. Bit `n` of a Case belongs to variable `n`.
pub type Case = Int where 0 <= it < case_count

pub type Bitwise =
  | mask(Nat)
  | variable(Variable)
  | complement(Bitwise)
  | logic(Logic, Bitwise, Bitwise)

// A constant is a mask.
pub type Linear = bitwise(Bitwise) | sum(Linear, Linear) | multiple(Nat, Linear)

pub table Reason        | message: Str {
  product               | "multiplies one variable by another"
  arithmetic_in_bitwise | "applies a bitwise operator to the result of arithmetic"
  long_shift            | "shifts by the word size or more"
}

// `part` is the first operation that the method can't handle.
pub data Unsupported { reason: Reason, part: Expression }

pub fn is_set_in(case: Case, variable: Variable) -> Bool { (case >> variable) & 1 == 1 }

pub fn Bitwise.is_true(self, position: Size, case: Case) -> Bool {
  match self {
    :mask(mask) => mask.has_bit(position)
    :variable(variable) => is_set_in(case, variable)
    :complement(operand) => not operand.is_true(position, case)
    :logic(logic, left, right) =>
      logic.apply(left.is_true(position, case), right.is_true(position, case))
  }
}

// How many times 2^position is added to the result, if the variables have these bits there.
pub fn Linear.coefficient(self, position: Size, case: Case, size: WordSize) -> Nat {
  match self {
    :bitwise(bitwise) => Nat.from_u64(if bitwise.is_true(position, case) { 1 } else { 0 })
    :sum(left, right) =>
      size.add(left.coefficient(position, case, size), right.coefficient(position, case, size))
    :multiple(factor, operand) => size.multiply(factor, operand.coefficient(position, case, size))
  }
}

// How much the result grows when the variables' bits at one position go from all zeros to `case`.
pub fn Linear.effect(self, position: Size, case: Case, size: WordSize) -> Nat {
  step = size.subtract(@coefficient(position, case, size), @coefficient(position, 0, size))
  size.wrap(step.shl(position))
}

pub fn Linear.evaluate(self, inputs: Inputs, size: WordSize) -> Nat {
  var total = Nat.zero()
  for position in 0..size.bits {
    total = size.add(total, @coefficient(position, case_at(inputs, position), size).shl(position))
  }

  total
}

fn case_at(inputs: Inputs, position: Size) -> Case {
  (if inputs[0].has_bit(position) { 1 } else { 0 })
    + (if inputs[1].has_bit(position) { 2 } else { 0 })
    + (if inputs[2].has_bit(position) { 4 } else { 0 })
    + (if inputs[3].has_bit(position) { 8 } else { 0 })
}

pub fn zero_inputs() -> Inputs { [Nat.zero(), Nat.zero(), Nat.zero(), Nat.zero()] }

pub fn Linear.of(expression: Expression, size: WordSize) -> Linear fails Unsupported | TooDeep {
  max_depth max_chain

  match expression {
    :number(number) => :bitwise(:mask(size.wrap(number)))
    :variable(variable) => :bitwise(:variable(variable))
    :negate(operand) => negation(Linear.of(operand, size), size)
    :complement(operand) => complement(Linear.of(operand, size), size)
    :shift_left(operand, count) => {
      shifted = Linear.of(operand, size)
      if count >= size.bits { fail Unsupported { reason: :long_shift, part: expression } }
      multiple(word.single_bit(count), shifted, size)
    }
    :binary(operator, left, right) => {
      (first, second) = (Linear.of(left, size), Linear.of(right, size))
      match operator {
        :add => sum(first, second, size)
        :subtract => sum(first, negation(second, size), size)
        :multiply => product(first, second, size)
          else fail Unsupported { reason: :product, part: expression }
        :logic(logic) => combination(logic, first, second, size)
          else fail Unsupported { reason: :arithmetic_in_bitwise, part: expression }
      }
    }
  }
}

// Each of these works out an operation on constants at once, so that the result can still be used
// as a mask or a factor.

fn sum(take left: Linear, take right: Linear, size: WordSize) -> Linear {
  if left is :bitwise(:mask(first)) and right is :bitwise(:mask(second)) {
    return :bitwise(:mask(size.add(first, second)))
  }

  :sum(left, right)
}

fn multiple(factor: Nat, take operand: Linear, size: WordSize) -> Linear {
  if operand is :bitwise(:mask(mask)) { return :bitwise(:mask(size.multiply(factor, mask))) }
  :multiple(factor, operand)
}

fn negation(take operand: Linear, size: WordSize) -> Linear {
  multiple(size.all_ones(), operand, size)
}

// The complement of a sum is linear too, since ~a is -a - 1.
fn complement(take operand: Linear, size: WordSize) -> Linear {
  match take operand {
    :bitwise(bitwise) if bitwise is not :mask(_) => :bitwise(:complement(bitwise))
    other => sum(negation(other, size), :bitwise(:mask(size.all_ones())), size)
  }
}

fn product(take left: Linear, take right: Linear, size: WordSize) -> Linear? {
  if left is :bitwise(:mask(factor)) { return multiple(factor, right, size) }
  if right is :bitwise(:mask(factor)) { return multiple(factor, left, size) }
  none
}

fn combination(logic: Logic, take left: Linear, take right: Linear, size: WordSize) -> Linear? {
  :bitwise(first) = take left else return none
  :bitwise(second) = take right else return none
  is_constant = first is :mask(_) and second is :mask(_)
  combined = Linear.bitwise(:logic(logic, first, second))
  if is_constant { :bitwise(:mask(combined.evaluate(zero_inputs(), size))) } else { combined }
}
