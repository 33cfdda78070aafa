// What gcc gives for a constant. Where a signed value overflows, it wraps around.
import ./c_types { Type, Value, apply, lowest_bits, type_of }
import ./expression { Expression }

pub data Constant { c_type: Type, value: Value }

// Returns none if it has a variable. Its counts and divisors have to fit a word of 64 bits.
pub fn constant(expression: Expression) -> Constant? {
  match expression {
    :number(literal) => converted(type_of(literal), lowest_bits(literal))
    :variable(_) => none
    :negate(operand) => constant(operand).map(inner => converted(inner.c_type, -inner.value))
    :complement(operand) => constant(operand).map(inner => converted(inner.c_type, ~inner.value))
    :shift_left(operand, count) =>
      constant(operand).map(inner => converted(inner.c_type, inner.value * (1 << count)))
    :shift_right(operand, count) =>
      constant(operand).map(inner => converted(inner.c_type, inner.value >> count))
    :division(division, operand, divisor) => {
      inner = try constant(operand)
      c_type = inner.c_type.common_with(type_of(divisor))
      (dividend, by) = (c_type.convert(inner.value), i128(lowest_bits(divisor)))
      converted(c_type, if division is :quotient { dividend / by } else { dividend % by })
    }
    :binary(operator, left, right) => {
      (first, second) = (try constant(left), try constant(right))
      converted(first.c_type.common_with(second.c_type), apply(operator, first.value, second.value))
    }
  }
}

fn converted(c_type: Type, number: i128) -> Constant {
  Constant { c_type, value: c_type.convert(number) }
}
