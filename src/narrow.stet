// C works in 32 bits on numbers that fit an int or an unsigned int, however wide the word is. This
// refuses a constant whose value that would change.
import big
import ./c_types { Type, Value, apply, lowest_bits, type_of }
import ./expression { Expression }
import ./method
import ./refusals { Unsupported }
import ./tokens { Literal }
import ./word { WordSize }

// A constant that C gives 32 bits.
data Narrow { c_type: Type, value: Value }
  where c_type.is_narrow() and c_type.least <= value <= c_type.greatest

pub fn check(expression: Expression, size: WordSize) fails Unsupported {
  claim fails == method.is_cut_short(expression, size)
  claim if fails Unsupported(refusal) { method.explains(refusal, expression, size) }

  if size.bits > Type.int.bits { _ = work_out(expression) }
}

// Returns none if the expression is as wide as the word.
fn work_out(expression: Expression) -> Narrow? fails Unsupported {
  claim succeeds == method.all_parts_fit(expression)
  claim if fails Unsupported(refusal) {
    refusal.reason is :cut_short
      and expression.parts().has(refusal.part)
      and not method.fits(refusal.part)
  }

  claim if succeeds {
    if method.exact(expression) is some(exact) {
      result is some(narrow)
        and narrow.value == exact.value
        and narrow.c_type.is_signed() != exact.is_unsigned
    } else {
      result is none
    }
  }

  match expression {
    :number(literal) => Narrow.of_literal(literal)
    :variable(_) => none
    :negate(operand) => {
      inner = try work_out(operand)
      fitted(-inner.value, inner.c_type, expression)
    }
    :complement(operand) => {
      inner = try work_out(operand)
      fitted(-inner.value - 1, inner.c_type, expression)
    }
    :shift_left(operand, count) => {
      inner = try work_out(operand)
      if inner.value == 0 { return inner }
      if count >= inner.c_type.bits {
        proof big.power_of_two_is_monotonic(inner.c_type.bits, count)
        fail Unsupported { reason: :cut_short, part: expression }
      }

      fitted(inner.value * (1 << count), inner.c_type, expression)
    }
    :shift_right(operand, count) => {
      inner = try work_out(operand)
      proof c_types.right_shift_in_c(inner.c_type.in_c(), inner.value, count)
      fitted(inner.value >> min(count, 64), inner.c_type, expression)
    }
    :division(division, operand, divisor) => {
      (some(inner), some(by)) = (work_out(operand), Narrow.of_literal(divisor)) else return none
      value = match division {
        :quotient => inner.value.floor_div(by.value)
        :remainder => inner.value.floor_mod(by.value)
      }

      fitted(value, inner.c_type.common_with(by.c_type), expression)
    }
    :binary(operator, left, right) => {
      (some(first), some(second)) = (work_out(left), work_out(right)) else return none
      value = apply(operator, first.value, second.value)
      fitted(value, first.c_type.common_with(second.c_type), expression)
    }
  }
}

fn Narrow.of_literal(literal: Literal) -> Narrow? {
  c_type = type_of(literal)
  if c_type.is_narrow() { Narrow { c_type, value: lowest_bits(literal) } } else { none }
}

fn fitted(value: i128, c_type: Type, part: Expression) -> Narrow {
  if not (c_type.least <= value <= c_type.greatest) {
    fail Unsupported { reason: :cut_short, part }
  }

  Narrow { c_type, value }
}
