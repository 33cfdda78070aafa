// What C gives for a constant, with a 32-bit int and a 64-bit long, stated for the claims. It
// follows the C standard, and knows nothing of the rule that narrow.stet applies.
import big
import ./expression { Expression, Inputs, Logic, Operator }
import ./method { is_accepted, is_constant }
import ./word { WordSize, bit_of, two_to }
import ./words { Literal }

part proofs/c_constants

// From 33 to 64 bits, a constant that's accepted has the value that C gives it.
pub proof fn accepted_constant_has_c_value(constant: Expression, inputs: Inputs, size: WordSize) {
  require 33 <= size.bits <= 64, is_constant(constant), is_accepted(constant, size)
  claim constant.value(inputs, size) == size.wrapped(value_in_c(constant))

  agrees_with_c(constant, inputs, size)
}

// A long and an unsigned long have the same bits under all of these operators.
spec type CType = int | unsigned_int | long

spec fn type_in_c(constant: Expression) -> CType {
  match constant {
    :number(literal) => type_of_literal(literal)
    :variable(_) => :long
    :negate(operand) | :complement(operand) | :shift_left(operand, _) | :shift_right(operand, _) =>
      type_in_c(operand)
    :binary(_, left, right) => match (type_in_c(left), type_in_c(right)) {
      (:long, _) | (_, :long) => :long
      (:int, :int) => :int
      else => :unsigned_int
    }
  }
}

// It's the first type that holds the number, of those that its radix and suffix allow.
spec fn type_of_literal(literal: Literal) -> CType {
  may_be_int = not literal.is_long() and not literal.is_unsigned()
  may_be_unsigned_int =
    not literal.is_long() and (literal.is_unsigned() or not literal.is_decimal())
  if may_be_int and literal.number.value() <= 0x7FFF_FFFF { return :int }
  if may_be_unsigned_int and literal.number.value() <= 0xFFFF_FFFF { :unsigned_int } else { :long }
}

// Where C defines no value, as when an int overflows, this wraps around.
spec fn value_in_c(constant: Expression) -> Int {
  claim -(1 << 31) <= result < 1 << 64

  type_in_c(constant).converted(match constant {
    :number(literal) => literal.number.value()
    :variable(_) => 0
    :negate(operand) => -value_in_c(operand)
    :complement(operand) => -value_in_c(operand) - 1
    :shift_left(operand, count) => two_to(count) * value_in_c(operand)
    :shift_right(operand, count) => value_in_c(operand).floor_div(two_to(count))
    :binary(operator, left, right) => {
      size = type_in_c(constant).size()
      operator.value(size.wrapped(value_in_c(left)), size.wrapped(value_in_c(right)), size)
    }
  })
}

spec fn CType.size(self) -> WordSize {
  WordSize { bits: if self is :long { 64 } else { 32 } }
}

spec fn CType.converted(self, value: Int) -> Int {
  word = @size().wrapped(value)
  if self is :int and word > 0x7FFF_FFFF { word - (1 << 32) } else { word }
}
