// A number that C has no type for would be wrapped to the word, and >>, / or % would then work on
// what's left of it. This refuses one in their left operand.
import ./expression { Expression }
import ./method
import ./refusals { Unsupported }
import ./tokens { Literal }
import ./word { WordSize, two_to }

pub fn check(expression: Expression, size: WordSize) fails Unsupported {
  claim succeeds == method.no_huge_left_operands(expression, size)
  claim if fails Unsupported(refusal) { method.explains(refusal, expression, size) }

  _ = has_huge_number(expression, size)
}

// It checks each >>, / and % that it comes to.
fn has_huge_number(expression: Expression, size: WordSize) -> Bool fails Unsupported {
  claim succeeds == method.no_huge_left_operands(expression, size)
  claim if succeeds { result == method.has_huge_number(expression, size) }
  claim if fails Unsupported(refusal) {
    refusal.reason is :huge_number
      and expression.parts().has(refusal.part)
      and method.has_huge_left_operand(refusal.part, size)
  }

  match expression {
    :number(literal) => is_huge(literal, size)
    :variable(_) => false
    :negate(operand) | :complement(operand) | :shift_left(operand, _) =>
      has_huge_number(operand, size)
    :shift_right(operand, _) | :division(_, operand, _) => {
      if has_huge_number(operand, size) {
        fail Unsupported { reason: :huge_number, part: expression }
      }

      expression is :division(_, _, divisor) and is_huge(divisor, size)
    }
    :binary(_, left, right) => {
      (first, second) = (has_huge_number(left, size), has_huge_number(right, size))
      first or second
    }
  }
}

pub fn is_huge(literal: Literal, size: WordSize) -> Bool {
  claim result == method.is_huge(literal, size)

  bits = if size.bits > 64 {
    size.bits
  } else if literal.is_decimal() and not literal.is_unsigned() {
    63
  } else {
    64
  }

  not literal.number.shr(bits).is_zero()
}
