// Limits the shifted variables in one bitwise expression, since each doubles the cases to try.
import ./expression { Expression }
import ./method
import ./refusals { Unsupported }
import ./word { WordSize }

const max_pairs = 8

pub fn check(expression: Expression, size: WordSize) fails Unsupported {
  claim succeeds == method.has_few_shifts(expression)
  claim if fails Unsupported(refusal) { method.explains(refusal, expression, size) }

  _ = pairs_of(expression)
}

// The different pairs of variable and net shift. Arithmetic has none, so they don't add up in a
// sum.
fn pairs_of(expression: Expression) -> List<(Int, Int)> fails Unsupported {
  claim succeeds == method.has_few_shifts(expression)
  claim if succeeds { result == method.pairs_in(expression) }
  claim if fails Unsupported(refusal) {
    refusal.reason is :too_many_shifts
      and expression.parts().has(refusal.part)
      and method.pairs_in(refusal.part).size > 8
  }

  match expression {
    :number(_) => []
    :variable(variable) => [(variable, 0)]
    :negate(operand) => {
      _ = pairs_of(operand)
      []
    }
    :complement(operand) | :division(:remainder, operand, _) => pairs_of(operand)
    :shift_left(operand, count) => pairs_of(operand).map(pair => (pair.0, pair.1 + count))
    :shift_right(operand, count) => pairs_of(operand).map(pair => (pair.0, pair.1 - count))
    :division(:quotient, operand, divisor) =>
      pairs_of(operand).map(pair => (pair.0, pair.1 - divisor.exponent()))
    :binary(operator, left, right) => {
      (first, second) = (pairs_of(left), pairs_of(right))
      if operator is not :logic(_) { return [] }
      pairs = first + second.filter(pair => not first.has(pair))
      if pairs.size > max_pairs {
        fail Unsupported { reason: :too_many_shifts, part: expression }
      }

      pairs
    }
  }
}
