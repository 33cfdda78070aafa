// C works in 32 bits on numbers that fit an int or an unsigned int, however wide the word is. This
// refuses a constant whose value that would change.
import big
import ./expression { Expression, Operator }
import ./method
import ./refusals { Unsupported }
import ./word { WordSize, two_to }
import ./words { Literal }

const int_bits = 32
const int_limit = 1 << (int_bits - 1)
const unsigned_limit = 1 << int_bits

// A constant that C gives 32 bits.
data Narrow { value: Int, is_unsigned: Bool } where -int_limit <= value < unsigned_limit

pub fn check(expression: Expression, size: WordSize) fails Unsupported {
  claim fails == method.is_cut_short(expression, size)
  claim if fails Unsupported(refusal) { method.explains(refusal, expression, size) }

  if size.bits > int_bits { _ = work_out(expression) }
}

// Returns none if the expression is as wide as the word.
fn work_out(expression: Expression) -> Narrow? fails Unsupported {
  claim succeeds == method.all_parts_fit(expression)
  claim if fails Unsupported(refusal) {
    refusal.reason is :cut_short
      and expression.parts().has(refusal.part)
      and not method.fits(refusal.part)
  }

  claim if succeeds {
    if method.exact(expression) is some(exact) {
      result is some(narrow)
        and narrow.value == exact.value
        and narrow.is_unsigned == exact.is_unsigned
    } else {
      result is none
    }
  }

  match expression {
    :number(literal) => narrow_number(literal)
    :variable(_) => none
    :negate(operand) => {
      inner = try work_out(operand)
      fitted(-inner.value, inner.is_unsigned, expression)
    }
    :complement(operand) => {
      inner = try work_out(operand)
      fitted(-inner.value - 1, inner.is_unsigned, expression)
    }
    :shift_left(operand, count) => {
      inner = try work_out(operand)
      if inner.value == 0 { return inner }
      if count >= int_bits {
        proof big.power_of_two_is_monotonic(int_bits, count)
        fail Unsupported { reason: :cut_short, part: expression }
      }

      fitted(i128(inner.value) * (1 << count), inner.is_unsigned, expression)
    }
    :shift_right(operand, count) => {
      inner = try work_out(operand)
      fitted(halved(inner.value, count), inner.is_unsigned, expression)
    }
    :division(division, operand, divisor) => {
      (some(inner), some(by)) = (work_out(operand), narrow_number(divisor)) else return none
      value = match division {
        :quotient => inner.value.floor_div(by.value)
        :remainder => inner.value.floor_mod(by.value)
      }

      fitted(value, inner.is_unsigned or by.is_unsigned, expression)
    }
    :binary(operator, left, right) => {
      (some(first), some(second)) = (work_out(left), work_out(right)) else return none
      value = apply(operator, first.value, second.value)
      fitted(value, first.is_unsigned or second.is_unsigned, expression)
    }
  }
}

pub fn is_narrow(literal: Literal) -> Bool {
  claim result == method.is_all_narrow(:number(literal))

  narrow_number(literal) is not none
}

fn narrow_number(literal: Literal) -> Narrow? {
  if literal.is_long() { return none }
  value = Int(try u32.of(try literal.number.to_u64()))
  if literal.is_unsigned() { return Narrow { value, is_unsigned: true } }
  if value < int_limit { return Narrow { value, is_unsigned: false } }
  if literal.is_decimal() { none } else { Narrow { value, is_unsigned: true } }
}

fn halved(value: Int, count: Size) -> Int {
  proved require -int_limit <= value < unsigned_limit
  claim result == value.floor_div(two_to(count))

  if count >= int_bits {
    proof big.power_of_two_is_monotonic(int_bits, count)
    return if value < 0 { -1 } else { 0 }
  }

  proof big.power_of_two_is_shift(count)
  value.floor_div(1 << count)
}

fn apply(operator: Operator, left: Int, right: Int) -> i128 {
  match operator {
    :add => left + right
    :subtract => left - right
    :multiply => i128(left) * right
    :logic(:bit_and) => i128(left & right)
    :logic(:bit_or) => i128(left | right)
    :logic(:bit_xor) => i128(left ^ right)
  }
}

fn fitted(value: i128, is_unsigned: Bool, part: Expression) -> Narrow {
  fits = if is_unsigned { 0 <= value < unsigned_limit } else { -int_limit <= value < int_limit }
  if not fits { fail Unsupported { reason: :cut_short, part } }
  Narrow { value: Int(value), is_unsigned }
}
