// C's / and % are only a shift and a mask if the dividend isn't negative, and C doesn't wrap a
// constant to the word before it divides. This refuses a division that C would see differently.
import big
import ./c_types { Type, Value, apply, lowest_bits, type_of, variable_type }
import ./c_values { constant_in_c, type_in_c }
import ./expression { Division, Expression, Operator }
import ./huge_numbers { is_huge }
import ./method
import ./refusals { Unsupported }
import ./tokens { Literal }
import ./word { WordSize, two_to }

part proofs/dividends

// What C makes of a dividend, or a part of one. If it has a variable, `value` is only its sign: -1
// for negative and otherwise 0. That sign is the same for every input, unless a << of a variable
// overflows, as x << 15 << 1 can at 16 bits. This check ignores that, and overflowed_operands.stet
// refuses it where it changes the result.
data Dividend { c_type: Type, value: Value, has_variable: Bool }

pub fn check(expression: Expression, size: WordSize) fails Unsupported {
  proved require method.is_inside(expression, size)
  claim succeeds == method.all_dividends_fit(expression, size)
  claim if fails Unsupported(refusal) { method.explains(refusal, expression, size) }

  match expression {
    :number(_) | :variable(_) => {}
    :negate(operand) | :complement(operand) | :shift_left(operand, _) | :shift_right(operand, _) =>
      check(operand, size)
    :division(_, _, _) => _ = work_out(expression, size)
    :binary(_, left, right) => {
      check(left, size)
      check(right, size)
    }
  }
}

// It checks each division that it comes to.
fn work_out(expression: Expression, size: WordSize) -> Dividend fails Unsupported {
  proved require method.is_inside(expression, size), method.is_bitwise(expression)
  claim succeeds == method.all_dividends_fit(expression, size)
  claim if fails Unsupported(refusal) {
    expression.parts().has(refusal.part)
      and method.dividend_fault(refusal.part, size) == refusal.reason
  }

  claim if succeeds { result.describes(expression, size) }

  match expression {
    :number(literal) => {
      proof c_types.lowest_bits_decide(type_of(literal).in_c(), literal.number.value())
      converted(type_of(literal), lowest_bits(literal), false)
    }
    :variable(_) => Dividend { c_type: variable_type(size), value: 0, has_variable: true }
    :negate(operand) => {
      inner = work_out(operand, size)
      converted(inner.c_type, -inner.value, inner.has_variable)
    }
    :complement(operand) => {
      inner = work_out(operand, size)
      converted(inner.c_type, -inner.value - 1, inner.has_variable)
    }
    :shift_left(operand, count) => {
      inner = work_out(operand, size)
      if inner.has_variable { return inner }
      proof c_types.left_shift_in_c(inner.c_type.in_c(), inner.value, count)
      converted(inner.c_type, if count < 64 { inner.value * (1 << count) } else { 0 }, false)
    }
    :shift_right(operand, count) => {
      inner = work_out(operand, size)
      proof c_types.right_shift_in_c(inner.c_type.in_c(), inner.value, count)
      Dividend { ..inner, value: inner.value >> min(count, 64) }
    }
    :division(division, operand, divisor) =>
      divided(division, work_out(operand, size), divisor, expression, size)
    :binary(operator, left, right) => {
      (first, second) = (work_out(left, size), work_out(right, size))
      proof binary_in_c(operator, left, right, first, second, size)
      converted(
        first.c_type.common_with(second.c_type),
        apply(operator, first.value, second.value),
        first.has_variable or second.has_variable,
      )
    }
  }
}

fn divided(
  division: Division,
  dividend: Dividend,
  divisor: Literal,
  part: Expression,
  size: WordSize,
) -> Dividend {
  proved require part is :division(kind, operand, written)
    and kind == division
    and identical(written, divisor)
    and dividend.describes(operand, size)
  proved require divisor.number.value() >= 1
  claim succeeds == (method.dividend_fault(part, size) is none)
  claim if fails Unsupported(refusal) {
    identical(refusal.part, part) and method.dividend_fault(part, size) == refusal.reason
  }

  claim if succeeds { result.describes(part, size) }

  proof word_limit(size)
  proof dividend.c_type.common_with(type_of(divisor)).in_c().keeps_what_fits(dividend.value)
  c_type = dividend.c_type.common_with(type_of(divisor))

  // Every Value is below 2^64, so any larger divisor has the same effect as that.
  by = if divisor.number.to_u64() is some(small) { i128(small) } else { 1 << 64 }

  // gcc gives such a divisor a signed type of its own, so the dividend keeps its sign.
  if is_huge(divisor, size)
      and dividend.value < 0
      and (division is :quotient or dividend.value % by != 0) {
    fail Unsupported { reason: :huge_divisor, part }
  }

  if division is :quotient {
    if dividend.value < 0 { fail Unsupported { reason: :negative_dividend, part } }
    if size.bits < 64 and dividend.value >= 1 << size.bits {
      fail Unsupported { reason: :large_dividend, part }
    }

    return Dividend { ..dividend, c_type, value: dividend.value / by }
  }

  remainder = converted(c_type, dividend.value, dividend.has_variable).value % by
  if remainder < 0 { fail Unsupported { reason: :negative_dividend, part } }
  proof c_type.in_c().keeps_what_fits(remainder)
  Dividend { ..dividend, c_type, value: remainder }
}

fn converted(c_type: Type, number: i128, has_variable: Bool) -> Dividend {
  spec in_c = c_type.in_c().converted(number)
  claim result.c_type == c_type and result.has_variable == has_variable
  claim result.value == if has_variable { sign_of(in_c < 0) } else { in_c }

  value = c_type.convert(number)
  if not has_variable { return Dividend { c_type, value, has_variable } }
  Dividend { c_type, value: if value < 0 { -1 } else { 0 }, has_variable }
}
