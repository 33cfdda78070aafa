// An expression as it was written, and what it means.
import big { Nat }
import ./tokens { Literal }
import ./word { WordSize, bit_of, two_to }

pub const max_variables = 4

// This keeps every recursion over an expression within its stack.
pub const max_chain = 4096

// A variable's position in the list of names.
pub type Variable = Int where 0 <= it < max_variables

// A value for each variable.
pub type Inputs = [Nat; max_variables]

pub type Logic = bit_and | bit_or | bit_xor

pub type Operator = add | subtract | multiply | logic(Logic)

pub table Division | symbol: Str {
  quotient         | "/"
  remainder        | "%"
}

// A divisor is kept as it was typed, since in C its type counts toward the result's.
pub type Expression =
  | number(Literal)
  | variable(Variable)
  | negate(Expression)
  | complement(Expression)
  | shift_left(Expression, Size)
  | shift_right(Expression, Size)
  | division(Division, Expression, Literal)
  | binary(Operator, Expression, Expression)

pub fn Logic.apply(self, left: Bool, right: Bool) -> Bool {
  // The code and the claims both rely on this, so it's stated a second way.
  spec ones = (if left { 1 } else { 0 }) + (if right { 1 } else { 0 })
  claim result == match self {
    :bit_and => ones == 2
    :bit_or => ones >= 1
    :bit_xor => ones == 1
  }

  match self {
    :bit_and => left and right
    :bit_or => left or right
    :bit_xor => left != right
  }
}

// How long an expression is. The sign in -3 or ~0xF counts as part of the number.
pub fn Expression.operator_count(self) -> Int {
  // Whether a replacement is shorter rests on this, so it's counted a second way.
  claim result == @parts().count(part => is_counted(part))

  // Only a lone variable or number is free, so no operator can hide in one.
  claim (result == 0)
    == (self is :variable(_) | :number(_) | :negate(:number(_)) | :complement(:number(_)))

  match self {
    :number(_) | :variable(_) | :negate(:number(_)) | :complement(:number(_)) => 0
    :negate(operand)
      | :complement(operand)
      | :shift_left(operand, _)
      | :shift_right(operand, _)
      | :division(_, operand, _) => 1 + operand.operator_count()
    :binary(_, left, right) => 1 + left.operator_count() + right.operator_count()
  }
}

pub fn Expression.has_variable(self) -> Bool {
  match self {
    :number(_) => false
    :variable(_) => true
    :negate(operand)
      | :complement(operand)
      | :shift_left(operand, _)
      | :shift_right(operand, _)
      | :division(_, operand, _) => operand.has_variable()
    :binary(_, left, right) => left.has_variable() or right.has_variable()
  }
}

// The expression itself, and everything inside it.
pub spec fn Expression.parts(self) -> [Expression] {
  [self] + match self {
    :number(_) | :variable(_) => []
    :negate(operand)
      | :complement(operand)
      | :shift_left(operand, _)
      | :shift_right(operand, _)
      | :division(_, operand, _) => operand.parts()
    :binary(_, left, right) => left.parts() + right.parts()
  }
}

pub spec fn is_counted(part: Expression) -> Bool {
  match part {
    :binary(_, _, _) | :shift_left(_, _) | :shift_right(_, _) | :division(_, _, _) => true
    :negate(operand) | :complement(operand) => operand is not :number(_)
    :number(_) | :variable(_) => false
  }
}

// What an expression gives on a machine with words of this size. Every claim about results is in
// these terms, and the program never runs it.
pub spec fn Expression.value(self, inputs: Inputs, size: WordSize) -> Int {
  claim 0 <= result < two_to(size.bits)

  size.wrapped(match self {
    :number(literal) => literal.number.value()
    :variable(variable) => inputs[variable].value()
    :negate(operand) => -operand.value(inputs, size)
    :complement(operand) => two_to(size.bits) - 1 - operand.value(inputs, size)
    :shift_left(operand, count) => two_to(count) * operand.value(inputs, size)
    :shift_right(operand, count) => operand.value(inputs, size) / two_to(count)
    :division(division, operand, divisor) =>
      division.value(operand.value(inputs, size), divisor.number.value())
    :binary(operator, left, right) =>
      operator.value(left.value(inputs, size), right.value(inputs, size), size)
  })
}

// This rounds down, as a shift or a mask does. No accepted expression divides by 0.
pub spec fn Division.value(self, dividend: Int, divisor: Int) -> Int {
  if divisor == 0 { return 0 }
  if self is :quotient { dividend.floor_div(divisor) } else { dividend.floor_mod(divisor) }
}

pub spec fn Operator.value(self, left: Int, right: Int, size: WordSize) -> Int {
  match self {
    :add => left + right
    :subtract => left - right
    :multiply => left * right
    :logic(logic) => logic.bit_by_bit(left, right, size.bits)
  }
}

// The result in whole numbers, where a negative one has ones all the way up.
pub spec fn Operator.exact(self, left: Int, right: Int) -> Int {
  match self {
    :add => left + right
    :subtract => left - right
    :multiply => left * right
    :logic(:bit_and) => left & right
    :logic(:bit_or) => left | right
    :logic(:bit_xor) => left ^ right
  }
}

// Applies the operator to each of the lowest `count` bits of two numbers.
pub spec fn Logic.bit_by_bit(self, left: Int, right: Int, count: Int) -> Int {
  decreases count

  if count <= 0 { return 0 }
  top = count - 1
  is_set = @apply(bit_of(left, top), bit_of(right, top))
  @bit_by_bit(left, right, top) + if is_set { two_to(top) } else { 0 }
}
