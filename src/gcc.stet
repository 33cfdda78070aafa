// What gcc may give for an expression that's inside the method, at up to 64 bits. Where a signed
// value overflows, it wraps around. An estimate is exact if all the variables' bits are chosen.
import ./c_types { Type, Value, apply, lowest_bits, type_of, variable_type }
import ./expression { Division, Expression, Operator }
import ./known_bits { Choices, KnownBits }
import ./word { WordSize }
import ./words { Literal }

pub data Estimate { c_type: Type, bits: KnownBits }

pub fn estimate(expression: Expression, choices: Choices, size: WordSize) -> Estimate {
  match expression {
    :number(literal) => exactly(type_of(literal), lowest_bits(literal))
    :variable(variable) => Estimate {
      c_type: variable_type(size),
      bits: choices.bits_of(variable, size),
    }
    :negate(operand)
      | :complement(operand)
      | :shift_left(operand, _)
      | :shift_right(operand, _)
      | :division(_, operand, _) => estimate(operand, choices, size).under(expression)
    :binary(operator, left, right) =>
      estimate(left, choices, size).combined(operator, estimate(right, choices, size))
  }
}

// Takes the estimate of an operation's only operand, and gives that of the operation.
pub fn Estimate.under(self, operation: Expression) -> Estimate {
  match operation {
    :negate(_) => exactly(:int, 0).combined(:subtract, self)
    :complement(_) => Estimate { ..self, bits: @bits.complemented(@c_type) }
    :shift_left(_, count) => Estimate { ..self, bits: @bits.shifted_left(count, @c_type) }
    :shift_right(_, count) => Estimate { ..self, bits: @bits.shifted_right(count) }
    :division(division, _, divisor) => @divided(division, divisor)
    :number(_) | :variable(_) | :binary(_, _, _) => panic("it has one operand")
  }
}

// C rounds toward zero. Unless the dividend is exact, this takes it that that's rounding down, as
// it is in whatever is accepted.
fn Estimate.divided(self, division: Division, divisor: Literal) -> Estimate {
  c_type = @c_type.common_with(type_of(divisor))
  (dividend, count) = (@bits.converted(c_type), divisor.exponent())
  if dividend.is_exact() {
    by: i128 = 1 << count
    return exactly(
      c_type,
      if division is :quotient { dividend.sure / by } else { dividend.sure % by },
    )
  }

  Estimate {
    c_type,
    bits: if division is :quotient { dividend.shifted_right(count) } else { dividend.below(count) },
  }
}

pub fn Estimate.combined(self, operator: Operator, other: Estimate) -> Estimate {
  c_type = @c_type.common_with(other.c_type)
  if operator is :logic(logic) {
    Estimate { c_type, bits: @bits.combined(logic, other.bits, c_type) }
  } else if @bits.is_exact() and other.bits.is_exact() {
    exactly(c_type, apply(operator, @bits.sure, other.bits.sure))
  } else {
    Estimate { c_type, bits: KnownBits.of_type(c_type, 0, -1) }
  }
}

fn exactly(c_type: Type, number: i128) -> Estimate {
  Estimate { c_type, bits: KnownBits.exactly(c_type.convert(number)) }
}
