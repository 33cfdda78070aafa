// What C gives for an expression, with a 32-bit int and a 64-bit long, stated for the claims. It
// follows the C standard, and knows nothing of the rules by which the program refuses.
import big { Nat }
import ./expression { Division, Expression, Inputs, Logic, Operator }
import ./method { is_accepted }
import ./tokens { Literal }
import ./word { WordSize, bit_of, two_to }

part proofs/c_values, proofs/c_divisions

// Up to 64 bits, an expression that's accepted gives what gcc gives, wrapped to the word, even
// where a signed value overflows.
pub proof fn accepted_expression_has_c_value(
  expression: Expression,
  inputs: Inputs,
  size: WordSize,
) {
  require size.bits <= 64, is_accepted(expression, size)
  claim expression.value(inputs, size) == size.wrapped(value_in_c(expression, inputs, size))

  agrees_with_c(expression, inputs, size)
}

pub spec type CType = int | unsigned_int | long | unsigned_long

// A variable has the smallest unsigned type that holds the word, which C promotes to int if it can.
pub spec fn type_in_c(expression: Expression, size: WordSize) -> CType {
  match expression {
    :number(literal) => type_of_literal(literal)
    :variable(_) => if size.bits <= 16 {
      :int
    } else if size.bits <= 32 {
      :unsigned_int
    } else {
      :unsigned_long
    }
    :negate(operand) | :complement(operand) | :shift_left(operand, _) | :shift_right(operand, _) =>
      type_in_c(operand, size)
    :division(_, operand, divisor) =>
      common_type(type_in_c(operand, size), type_of_literal(divisor))
    :binary(_, left, right) => common_type(type_in_c(left, size), type_in_c(right, size))
  }
}

pub spec fn common_type(left: CType, right: CType) -> CType {
  match (left, right) {
    (:unsigned_long, _) | (_, :unsigned_long) => :unsigned_long
    (:long, _) | (_, :long) => :long
    (:int, :int) => :int
    else => :unsigned_int
  }
}

// It's the first type that holds the number, of those that its radix and suffix allow.
pub spec fn type_of_literal(literal: Literal) -> CType {
  may_be_int = not literal.is_long() and not literal.is_unsigned()
  may_be_unsigned_int =
    not literal.is_long() and (literal.is_unsigned() or not literal.is_decimal())
  if may_be_int and literal.number.value() <= 0x7FFF_FFFF { return :int }
  if may_be_unsigned_int and literal.number.value() <= 0xFFFF_FFFF { return :unsigned_int }
  if not literal.is_unsigned() and literal.number.value() < 1 << 63 {
    :long
  } else {
    :unsigned_long
  }
}

// Where C defines no value, as when an int overflows, this wraps around, as gcc does.
pub spec fn value_in_c(expression: Expression, inputs: Inputs, size: WordSize) -> Int {
  claim type_in_c(expression, size).holds(result)

  type_in_c(expression, size).converted(match expression {
    :number(literal) => literal.number.value()
    :variable(variable) => size.wrapped(inputs[variable].value())
    :negate(operand) => -value_in_c(operand, inputs, size)
    :complement(operand) => -value_in_c(operand, inputs, size) - 1
    :shift_left(operand, count) => two_to(count) * value_in_c(operand, inputs, size)
    :shift_right(operand, count) => value_in_c(operand, inputs, size).floor_div(two_to(count))
    :division(division, operand, divisor) => divided_in_c(
      division,
      type_in_c(expression, size).converted(value_in_c(operand, inputs, size)),
      divisor.number.value(),
    )
    :binary(operator, left, right) => {
      width = type_in_c(expression, size).size()
      first = width.wrapped(value_in_c(left, inputs, size))
      operator.value(first, width.wrapped(value_in_c(right, inputs, size)), width)
    }
  })
}

pub spec fn constant_in_c(constant: Expression, size: WordSize) -> Int {
  value_in_c(constant, zeros(), size)
}

pub spec fn zeros() -> Inputs { [Nat.zero(), Nat.zero(), Nat.zero(), Nat.zero()] }

pub spec fn is_signed_in_c(expression: Expression, size: WordSize) -> Bool {
  type_in_c(expression, size) is :int | :long
}

// C rounds toward zero, so a remainder has its dividend's sign.
pub spec fn divided_in_c(division: Division, dividend: Int, divisor: Int) -> Int {
  if divisor == 0 { return 0 }
  if division is :quotient { dividend / divisor } else { dividend % divisor }
}

pub spec fn can_overflow(expression: Expression, size: WordSize) -> Bool {
  any inputs: Inputs { overflows(expression, inputs, size) }
}

// Whether any operator in it has a signed result that doesn't fit its type.
pub spec fn overflows(expression: Expression, inputs: Inputs, size: WordSize) -> Bool {
  own = type_in_c(expression, size).overflows(unconverted(expression, inputs, size))
  match expression {
    :number(_) | :variable(_) => false
    :negate(operand)
      | :complement(operand)
      | :shift_left(operand, _)
      | :shift_right(operand, _)
      | :division(_, operand, _) => own or overflows(operand, inputs, size)
    :binary(_, left, right) =>
      own or overflows(left, inputs, size) or overflows(right, inputs, size)
  }
}

// An operator's result, before it's converted to its type.
pub spec fn unconverted(expression: Expression, inputs: Inputs, size: WordSize) -> Int {
  match expression {
    :number(literal) => literal.number.value()
    :variable(variable) => size.wrapped(inputs[variable].value())
    :negate(operand) => -value_in_c(operand, inputs, size)
    :complement(operand) => -value_in_c(operand, inputs, size) - 1
    :shift_left(operand, count) => two_to(count) * value_in_c(operand, inputs, size)
    :shift_right(operand, count) => value_in_c(operand, inputs, size).floor_div(two_to(count))
    :division(division, operand, divisor) => divided_in_c(
      division,
      type_in_c(expression, size).converted(value_in_c(operand, inputs, size)),
      divisor.number.value(),
    )
    :binary(operator, left, right) =>
      operator.exact(value_in_c(left, inputs, size), value_in_c(right, inputs, size))
  }
}

spec fn CType.size(self) -> WordSize {
  WordSize { bits: if self is :long | :unsigned_long { 64 } else { 32 } }
}

pub spec fn CType.holds(self, value: Int) -> Bool {
  match self {
    :int => -(1 << 31) <= value < 1 << 31
    :unsigned_int => 0 <= value < 1 << 32
    :long => -(1 << 63) <= value < 1 << 63
    :unsigned_long => 0 <= value < 1 << 64
  }
}

pub spec fn CType.overflows(self, value: Int) -> Bool { self is :int | :long and not @holds(value) }

pub spec fn CType.converted(self, value: Int) -> Int {
  opaque

  claim @holds(result) by { @has_its_width() }

  word = @size().wrapped(value)
  match self {
    :int if word >= 1 << 31 => word - (1 << 32)
    :long if word >= 1 << 63 => word - (1 << 64)
    else => word
  }
}
