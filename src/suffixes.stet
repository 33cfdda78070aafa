// Keeps an expression from overflowing, by making some of its numbers unsigned. Nothing here is
// proved, so simplifier.stet checks the result.
import ./choices { Choices }
import ./expression { Expression }
import ./ranges { Range, range_of }
import ./tokens { Literal }
import ./word { WordSize }

// Each innermost operation that may overflow gets a u on its first number, which makes that
// operation unsigned, and those around it too. Returns none if one of them has no number.
pub fn add(expression: Expression, size: WordSize) -> Expression? {
  mended(expression, size).map(found => found.0)
}

fn mended(expression: Expression, size: WordSize) -> (Expression, Range)? {
  (rebuilt, range) = match expression {
    :number(_) | :variable(_) => (expression, range_of(expression, Choices.nothing(), size))
    :negate(operand)
        | :complement(operand)
        | :shift_left(operand, _)
        | :shift_right(operand, _)
        | :division(_, operand, _) => {
      (inner, inner_range) = try mended(operand, size)
      (with_operand(expression, inner), inner_range.under(expression))
    }
    :binary(operator, left, right) => {
      (first, first_range) = try mended(left, size)
      (second, second_range) = try mended(right, size)
      (Expression.binary(operator, first, second), first_range.combined(operator, second_range))
    }
  }

  if range.overflow is :impossible { return (rebuilt, range) }
  unsigned = try with_first_number_unsigned(rebuilt)
  unsigned_range = range_of(unsigned, Choices.nothing(), size)
  (unsigned, unsigned_range)
}

// A shift's count doesn't count, since it has no effect on the type.
fn with_first_number_unsigned(expression: Expression) -> Expression? {
  match expression {
    :number(literal) => :number(Literal { ..literal, text: "{try literal.text}u" })
    :variable(_) => none
    :negate(operand)
      | :complement(operand)
      | :shift_left(operand, _)
      | :shift_right(operand, _)
      | :division(_, operand, _) =>
        with_operand(expression, try with_first_number_unsigned(operand))
    :binary(operator, left, right) => {
      if with_first_number_unsigned(left) is some(first) { return :binary(operator, first, right) }
      :binary(operator, left, try with_first_number_unsigned(right))
    }
  }
}

fn with_operand(operation: Expression, take operand: Expression) -> Expression {
  match operation {
    :negate(_) => :negate(operand)
    :complement(_) => :complement(operand)
    :shift_left(_, count) => :shift_left(operand, count)
    :shift_right(_, count) => :shift_right(operand, count)
    :division(division, _, divisor) => :division(division, operand, divisor)
    :number(_) | :variable(_) | :binary(_, _, _) => panic("it has one operand")
  }
}
