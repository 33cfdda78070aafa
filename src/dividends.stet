// C's / and % are only a shift and a mask if the dividend isn't negative, and C doesn't wrap a
// constant to the word before it divides. This refuses a division that C would see differently.
import ./expression { Division, Expression, Operator }
import ./linear { Unsupported }
import ./method
import ./word { WordSize }
import ./words { Literal }

// Two operands are converted to the later of their types.
table Type      | bits: Int | is_signed: Bool {
  int           | 32        | true
  unsigned_int  | 32        | false
  long          | 64        | true
  unsigned_long | 64        | false
}

type Value = i128 where -(1 << 63) <= it < 1 << 64

// What C makes of a dividend, or a part of one. No input changes the sign of a bitwise expression,
// so if it has a variable, `value` is -1 for a negative one and otherwise 0.
data Operand { c_type: Type, value: Value, has_variable: Bool }

pub fn check(expression: Expression, size: WordSize) fails Unsupported {
  claim succeeds == method.all_dividends_fit(expression, size)
  claim if fails Unsupported(refusal) { method.explains(refusal, expression, size) }

  match expression {
    :number(_) | :variable(_) => {}
    :negate(operand) | :complement(operand) | :shift_left(operand, _) | :shift_right(operand, _) =>
      check(operand, size)
    :division(_, _, _) => _ = work_out(expression, size)
    :binary(_, left, right) => {
      check(left, size)
      check(right, size)
    }
  }
}

// It checks each division that it comes to.
fn work_out(expression: Expression, size: WordSize) -> Operand fails Unsupported {
  match expression {
    :number(literal) => converted(type_of(literal), literal.number.low_limbs(1)[0], false)
    :variable(_) => Operand { c_type: variable_type(size), value: 0, has_variable: true }
    :negate(operand) => {
      inner = work_out(operand, size)
      converted(inner.c_type, u64.wrap(-inner.value), inner.has_variable)
    }
    :complement(operand) => {
      inner = work_out(operand, size)
      converted(inner.c_type, u64.wrap(-inner.value - 1), inner.has_variable)
    }
    :shift_left(operand, count) => {
      inner = work_out(operand, size)
      if inner.has_variable { return inner }
      converted(inner.c_type, if count < 64 { u64.wrap(inner.value) <<% count } else { 0 }, false)
    }
    :shift_right(operand, count) => {
      inner = work_out(operand, size)
      Operand { ..inner, value: inner.value >> min(count, 64) }
    }
    :division(division, operand, divisor) =>
      divided(division, work_out(operand, size), divisor, expression, size)
    :binary(operator, left, right) => {
      (first, second) = (work_out(left, size), work_out(right, size))
      converted(
        first.c_type.common_with(second.c_type),
        apply(operator, u64.wrap(first.value), u64.wrap(second.value)),
        first.has_variable or second.has_variable,
      )
    }
  }
}

fn divided(
  division: Division,
  dividend: Operand,
  divisor: Literal,
  part: Expression,
  size: WordSize,
) -> Operand {
  c_type = dividend.c_type.common_with(type_of(divisor))
  by = if divisor.number.to_u64() is some(small) { i128(small) } else { 1 << 64 }
  if division is :quotient {
    if dividend.value < 0 { fail Unsupported { reason: :negative_dividend, part } }
    if size.bits < 64 and dividend.value >= 1 << size.bits {
      fail Unsupported { reason: :large_dividend, part }
    }

    return Operand { ..dividend, c_type, value: dividend.value / by }
  }

  remainder = converted(c_type, u64.wrap(dividend.value), dividend.has_variable).value % by
  if remainder < 0 { fail Unsupported { reason: :negative_dividend, part } }
  Operand { ..dividend, c_type, value: remainder }
}

fn type_of(literal: Literal) -> Type {
  length = literal.number.bit_length()
  if not literal.is_long() and length <= 32 {
    if length < 32 and not literal.is_unsigned() { return :int }
    if literal.is_unsigned() or not literal.is_decimal() { return :unsigned_int }
  }

  if length < 64 and not literal.is_unsigned() { :long } else { :unsigned_long }
}

// C promotes the smaller unsigned types to int.
fn variable_type(size: WordSize) -> Type {
  if size.bits <= 16 { :int } else if size.bits <= 32 { :unsigned_int } else { :unsigned_long }
}

fn Type.common_with(self, other: Type) -> Type {
  if Int(self) < Int(other) { other } else { self }
}

// `word` has a result's lowest 64 bits.
fn converted(c_type: Type, word: u64, has_variable: Bool) -> Operand {
  modulus = i128(1) << c_type.bits
  low = i128(word) % modulus
  is_negative = c_type.is_signed and low >= modulus / 2
  value = if has_variable {
    if is_negative { -1 } else { 0 }
  } else if is_negative {
    low - modulus
  } else {
    low
  }

  Operand { c_type, value, has_variable }
}

fn apply(operator: Operator, left: u64, right: u64) -> u64 {
  match operator {
    :add => left +% right
    :subtract => left -% right
    :multiply => left *% right
    :logic(:bit_and) => left & right
    :logic(:bit_or) => left | right
    :logic(:bit_xor) => left ^ right
  }
}
