// Why C's / and % are a shift and a mask wherever they're accepted.
part of c_values

// Whether each / in it drops the low bits of a word, and each % keeps its dividend's low bits.
spec fn divides_plainly(expression: Expression, inputs: Inputs, size: WordSize) -> Bool {
  match expression {
    :number(_) | :variable(_) => true
    :negate(operand) | :complement(operand) | :shift_left(operand, _) | :shift_right(operand, _) =>
      divides_plainly(operand, inputs, size)
    :division(division, operand, divisor) => {
      dividend = value_in_c(operand, inputs, size)
      divides_plainly(operand, inputs, size)
        and divisor.exponent() < size.bits
        and divisor.number.value() == two_to(divisor.exponent())
        and (division is :remainder or 0 <= dividend < two_to(size.bits))
        and unconverted(expression, inputs, size)
          == division.value(dividend, two_to(divisor.exponent()))
    }
    :binary(_, left, right) =>
      divides_plainly(left, inputs, size) and divides_plainly(right, inputs, size)
  }
}

proof fn divisions_are_plain(expression: Expression, inputs: Inputs, size: WordSize) {
  require size.bits <= 64, method.is_inside(expression, size)
  require method.no_bits_come_back(expression, size), method.all_dividends_fit(expression, size)
  require not shifts_down_an_overflow(expression, inputs, size)
  claim divides_plainly(expression, inputs, size)

  match expression {
    :number(_) | :variable(_) => {}
    :negate(operand)
        | :complement(operand)
        | :shift_left(operand, _)
        | :shift_right(operand, _) => {
      no_overflow_is_shifted_down(operand, inputs, size)
      divisions_are_plain(operand, inputs, size)
    }
    :division(division, operand, divisor) => {
      no_overflow_is_shifted_down(operand, inputs, size)
      divisions_are_plain(operand, inputs, size)
      method.divisor_has_its_exponent(divisor, size)
      if division is :quotient {
        quotient_is_plain(operand, divisor, inputs, size)
      } else {
        remainder_is_plain(operand, divisor, inputs, size)
      }
    }
    :binary(_, left, right) => {
      divisions_are_plain(left, inputs, size)
      divisions_are_plain(right, inputs, size)
    }
  }
}

proof fn quotient_is_plain(operand: Expression, divisor: Literal, inputs: Inputs, size: WordSize) {
  require size.bits <= 64, divisor.number.value() >= 1, divides_plainly(operand, inputs, size)
  require not has_overflowing_shift(operand, inputs, size)
  require not method.brings_bits_back(:division(:quotient, operand, divisor), size)
  require method.dividend_fault(:division(:quotient, operand, divisor), size) is none

  spec dividend = value_in_c(operand, inputs, size)
  claim 0 <= dividend < two_to(size.bits)
  claim unconverted(:division(:quotient, operand, divisor), inputs, size)
    == dividend.floor_div(divisor.number.value())

  if is_constant(operand) {
    constant_ignores_inputs(operand, inputs, size)
  } else {
    operand_is_within_word(operand, inputs, size)
  }
}

proof fn remainder_is_plain(operand: Expression, divisor: Literal, inputs: Inputs, size: WordSize) {
  require size.bits <= 64, method.is_bitwise(operand), divides_plainly(operand, inputs, size)
  require divisor.exponent() < size.bits, divisor.number.value() == two_to(divisor.exponent())
  require not has_overflowing_shift(operand, inputs, size)
  require method.dividend_fault(:division(:remainder, operand, divisor), size) is none

  spec dividend = value_in_c(operand, inputs, size)
  claim unconverted(:division(:remainder, operand, divisor), inputs, size)
    == dividend.floor_mod(divisor.number.value())

  sign_is_known(operand, inputs, size)
  constant_ignores_inputs(operand, inputs, size)
  c_type = common_type(type_in_c(operand, size), type_of_literal(divisor))
  if c_type is :int | :long {
    c_type.keeps_what_fits(dividend)
  } else {
    c_type.keeps_low_bits(dividend, divisor.exponent())
  }
}

proof fn CType.keeps_low_bits(self, value: Int, count: Int) {
  require 0 <= count <= @size().bits
  claim @converted(value).floor_mod(two_to(count)) == value.floor_mod(two_to(count))

  if count > 0 { @keeps_the_word(value, WordSize { bits: count }) }
}

proof fn constant_ignores_inputs(expression: Expression, inputs: Inputs, size: WordSize) {
  claim if is_constant(expression) {
    value_in_c(expression, inputs, size) == constant_in_c(expression, size)
  }

  match expression {
    :number(_) | :variable(_) => {}
    :negate(operand)
      | :complement(operand)
      | :shift_left(operand, _)
      | :shift_right(operand, _)
      | :division(_, operand, _) => constant_ignores_inputs(operand, inputs, size)
    :binary(_, left, right) => {
      constant_ignores_inputs(left, inputs, size)
      constant_ignores_inputs(right, inputs, size)
    }
  }
}

// No input changes the sign of a bitwise expression.
proof fn sign_is_known(expression: Expression, inputs: Inputs, size: WordSize) {
  require size.bits <= 64, method.is_bitwise(expression), divides_plainly(expression, inputs, size)
  require not has_overflowing_shift(expression, inputs, size)
  claim (value_in_c(expression, inputs, size) < 0) == method.is_negative(expression, size)

  constant_ignores_inputs(expression, inputs, size)
  if not is_constant(expression) and is_signed_in_c(expression, size) {
    value_is_converted(expression, inputs, size)
    type_in_c(expression, size).keeps_what_fits(unconverted(expression, inputs, size))
    match expression {
      :complement(operand) | :shift_left(operand, _) | :shift_right(operand, _) =>
        sign_is_known(operand, inputs, size)
      :binary(:logic(logic), left, right) => {
        sign_is_known(left, inputs, size)
        sign_is_known(right, inputs, size)
        logic_stays_in_range(logic, value_in_c(left, inputs, size), value_in_c(right, inputs, size))
      }
      else => {}
    }
  }
}

proof fn division_commutes(division: Division, dividend: Int, count: Int, size: WordSize) {
  require 0 <= count < size.bits, division is :remainder or 0 <= dividend < two_to(size.bits)
  claim division.value(size.wrapped(dividend), two_to(count))
    == division.value(dividend, two_to(count))

  if count > 0 { wraps_further(dividend, size, WordSize { bits: count }) }
}

proof fn bit_of_remainder(number: Int, count: Size, position: Int) {
  require position >= 0
  claim signed_bit(number.floor_mod(two_to(count)), position)
    == (position < count and signed_bit(number, position))

  if position < count {
    wrapping_keeps_bit(number, WordSize { bits: count }, position)
  } else {
    only_sign_above(number.floor_mod(two_to(count)), count, position)
  }
}
