// What gcc may give for an expression that's inside the method, at up to 64 bits. Where a signed
// value overflows, it wraps around. An estimate is exact if all the variables' bits are chosen.
import big
import ./c_types { Type, Value, apply, lowest_bits, type_of, variable_type }
import ./c_values { divided_in_c, divides_as_shifts_do, operand_of, type_in_c, value_in_c }
import ./choices { Choices }
import ./expression { Division, Expression, Inputs, Operator }
import ./known_bits { Count, KnownBits }
import ./tokens { Literal }
import ./word { WordSize, two_to }

pub data Estimate { c_type: Type, bits: KnownBits }

pub spec fn Estimate.describes(
  self,
  expression: Expression,
  inputs: Inputs,
  size: WordSize,
) -> Bool {
  @c_type.in_c() == type_in_c(expression, size)
    and @bits.covers(value_in_c(expression, inputs, size))
}

pub fn estimate(expression: Expression, choices: Choices, size: WordSize) -> Estimate {
  claim result.c_type.in_c() == type_in_c(expression, size)
  claim every inputs: Inputs {
    if choices.allows(inputs) and divides_as_shifts_do(expression, inputs, size) {
      result.describes(expression, inputs, size)
    }
  } by {
    c_values.value_is_converted(expression, inputs, size)
    if expression is :number(literal) {
      c_types.lowest_bits_decide(type_in_c(expression, size), literal.number.value())
    } else if expression is :variable(_) {
      c_values.variable_fits(expression, inputs, size)
    }
  }

  match expression {
    :number(literal) => exactly(type_of(literal), lowest_bits(literal))
    :variable(variable) => Estimate {
      c_type: variable_type(size),
      bits: choices.bits_of(variable, size),
    }
    :negate(operand)
      | :complement(operand)
      | :shift_left(operand, _)
      | :shift_right(operand, _)
      | :division(_, operand, _) => estimate(operand, choices, size).under(expression)
    :binary(operator, left, right) =>
      estimate(left, choices, size).combined(operator, estimate(right, choices, size))
  }
}

// Takes the estimate of an operation's only operand, and gives that of the operation.
pub fn Estimate.under(self, operation: Expression) -> Estimate {
  claim result.c_type
    == if operation is :division(_, _, divisor) {
      @c_type.common_with(type_of(divisor))
    } else {
      @c_type
    }

  claim every size: WordSize {
    every inputs: Inputs {
      if divides_as_shifts_do(operation, inputs, size)
          and @describes(operand_of(operation), inputs, size) {
        result.describes(operation, inputs, size)
      }
    }
  }

  match operation {
    :negate(_) => exactly(:int, 0).combined(:subtract, self)
    :complement(_) => Estimate { ..self, bits: @bits.complemented(@c_type) }
    :shift_left(_, count) => Estimate { ..self, bits: @bits.shifted_left(count, @c_type) }
    :shift_right(_, count) => Estimate { ..self, bits: @bits.shifted_right(count) }
    :division(division, _, divisor) => @divided(division, divisor)
    :number(_) | :variable(_) | :binary(_, _, _) => panic("it has one operand")
  }
}

// C rounds toward zero. Unless the dividend is exact, this takes it that that's rounding down, as
// it is in whatever is accepted.
fn Estimate.divided(self, division: Division, divisor: Literal) -> Estimate {
  claim result.c_type == @c_type.common_with(type_of(divisor))
  claim every value: Value {
    (dividend, by) = (result.c_type.in_c().converted(value), two_to(divisor.exponent()))
    if @bits.covers(value)
        and divided_in_c(division, dividend, by) == division.value(dividend, by) {
      result.bits.covers(result.c_type.in_c().converted(division.value(dividend, by)))
    }
  }

  c_type = @c_type.common_with(type_of(divisor))
  (dividend, count) = (@bits.converted(c_type), Count(divisor.exponent()))
  if dividend.is_exact() {
    proof big.power_of_two_is_shift(count)
    by: i128 = 1 << count
    return exactly(
      c_type,
      if division is :quotient { dividend.sure / by } else { dividend.sure % by },
    )
  }

  bits = if division is :quotient { dividend.shifted_right(count) } else { dividend.below(count) }
  Estimate { c_type, bits }
}

pub fn Estimate.combined(self, operator: Operator, other: Estimate) -> Estimate {
  claim result.c_type == @c_type.common_with(other.c_type)
  claim every left: Value {
    every right: Value {
      if @bits.covers(left) and other.bits.covers(right) {
        result.bits.covers(result.c_type.in_c().converted(operator.exact(left, right)))
      }
    }
  } by {
    c_types.lowest_bits_decide(result.c_type.in_c(), operator.exact(left, right))
  }

  c_type = @c_type.common_with(other.c_type)
  if operator is :logic(logic) {
    Estimate { c_type, bits: @bits.combined(logic, other.bits, c_type) }
  } else if @bits.is_exact() and other.bits.is_exact() {
    exactly(c_type, apply(operator, @bits.sure, other.bits.sure))
  } else {
    Estimate { c_type, bits: KnownBits.any_of(c_type) }
  }
}

fn exactly(c_type: Type, number: i128) -> Estimate {
  claim result.c_type == c_type and result.bits.covers(c_type.in_c().converted(number))

  Estimate { c_type, bits: KnownBits.exactly(c_type.convert(number)) }
}
