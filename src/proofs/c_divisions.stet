// Just when C's >>, / and % give what they do in a word.
part of c_values

// Whether in C, each / and % in it rounds down, as a shift and a mask do. That also takes a word of
// up to 64 bits, which each count and divisor fits.
pub spec fn divides_as_shifts_do(expression: Expression, inputs: Inputs, size: WordSize) -> Bool {
  size.bits <= 64 and match expression {
    :number(_) | :variable(_) => true
    :negate(operand) | :complement(operand) => divides_as_shifts_do(operand, inputs, size)
    :shift_left(operand, count) | :shift_right(operand, count) =>
      count < size.bits and divides_as_shifts_do(operand, inputs, size)
    :division(division, operand, divisor) => divides_as_shifts_do(operand, inputs, size)
      and divisor.exponent() < size.bits
      and divisor.number.value() == two_to(divisor.exponent())
      and unconverted(expression, inputs, size)
        == division.value(left_operand_in_c(expression, inputs, size), two_to(divisor.exponent()))
    :binary(_, left, right) =>
      divides_as_shifts_do(left, inputs, size) and divides_as_shifts_do(right, inputs, size)
  }
}

// The left operand of a >>, / or %, converted to that operation's type.
pub spec fn left_operand_in_c(part: Expression, inputs: Inputs, size: WordSize) -> Int {
  :shift_right(operand, _) | :division(_, operand, _) = part else return 0
  type_in_c(part, size).converted(value_in_c(operand, inputs, size))
}

// The number that's made by `count` bits, from `start` up.
pub spec fn field(number: Int, start: Int, count: Int) -> Int {
  number.floor_div(two_to(start)).floor_mod(two_to(count))
}

pub spec fn is_rounded_up(dividend: Int, count: Int) -> Bool {
  dividend < 0 and field(dividend, 0, count) != 0
}

pub proof fn when_gcc_agrees(part: Expression, inputs: Inputs, size: WordSize) {
  require size.bits <= 64, method.is_inside(part, size), not method.is_cut_short(part, size)
  require part is :shift_right(operand, _) | :division(_, operand, _)
    and divides_as_shifts_do(operand, inputs, size)
    and operand.value(inputs, size) == size.wrapped(value_in_c(operand, inputs, size))

  spec left = left_operand_in_c(part, inputs, size)
  claim (part.value(inputs, size) == size.wrapped(value_in_c(part, inputs, size))) == match part {
    :shift_right(_, count) => field(left, size.bits, count) == 0
    :division(division, _, divisor) => not is_rounded_up(left, divisor.exponent())
      and (division is :remainder or field(left, size.bits, divisor.exponent()) == 0)
    else => true
  }

  c_type = type_in_c(part, size)
  match part {
    :shift_right(operand, count) => when_shift_agrees(left, count, size)
    :division(division, operand, divisor) => {
      (value, count) = (value_in_c(operand, inputs, size), divisor.exponent())
      method.divisor_has_its_exponent(divisor, size)
      c_type.keeps_what_fits(divided_in_c(division, left, two_to(count)))
      if division is :quotient {
        dividend_keeps_the_word(operand, divisor, inputs, size)
        when_quotient_agrees(left, count, size)
      } else {
        dividend_keeps_low_bits(operand, divisor, inputs, size)
        when_remainder_agrees(left, value, count, size)
      }
    }
    else => {}
  }
}

// Above 32 bits, a negative dividend that a conversion would cut short doesn't fit its type.
proof fn dividend_keeps_the_word(
  operand: Expression,
  divisor: Literal,
  inputs: Inputs,
  size: WordSize,
) {
  spec part = Expression.division(:quotient, operand, divisor)

  require size.bits <= 64, divides_as_shifts_do(operand, inputs, size), divisor.number.value() >= 1
  require not method.is_cut_short(:division(:quotient, operand, divisor), size)

  claim size.wrapped(left_operand_in_c(part, inputs, size))
    == size.wrapped(value_in_c(operand, inputs, size))

  (c_type, value) = (type_in_c(part, size), value_in_c(operand, inputs, size))
  if size.bits <= c_type.size().bits {
    c_type.keeps_the_word(value, size)
  } else {
    narrow_is_exact(operand, inputs, size)
  }
}

proof fn dividend_keeps_low_bits(
  operand: Expression,
  divisor: Literal,
  inputs: Inputs,
  size: WordSize,
) {
  require divisor.exponent() < 64, divisor.number.value() == two_to(divisor.exponent())

  spec c_type = common_type(type_in_c(operand, size), type_of_literal(divisor))
  spec (value, count) = (value_in_c(operand, inputs, size), divisor.exponent())
  claim c_type.converted(value).floor_mod(two_to(count)) == value.floor_mod(two_to(count))

  if count > 0 { c_type.keeps_the_word(value, WordSize { bits: count }) }
}

proof fn rounding(division: Division, dividend: Int, count: Int) {
  require count >= 0

  spec rounded_down = division.value(dividend, two_to(count))
  claim divided_in_c(division, dividend, two_to(count))
    == if not is_rounded_up(dividend, count) {
      rounded_down
    } else if division is :quotient {
      rounded_down + 1
    } else {
      rounded_down - two_to(count)
    }
}

// The bits just above the word come down into its top.
proof fn shifted_word(number: Int, count: Int, size: WordSize) {
  require 0 <= count < size.bits

  spec (low, step) = (size.wrapped(number) / two_to(count), two_to(size.bits - count))
  claim 0 <= low < step
  claim size.wrapped(number.floor_div(two_to(count)))
    == low + field(number, size.bits, count) * step

  big.exponents_add(2, count, size.bits - count)
  high = number.floor_div(two_to(size.bits))
  prove number == size.wrapped(number) + high * step * two_to(count)
  prove number.floor_div(two_to(count)) == low + high * step
  prove 0 <= low + field(number, size.bits, count) * step < two_to(size.bits)
  size.turns_are_lost(low + field(number, size.bits, count) * step, high.floor_div(two_to(count)))
}

proof fn when_shift_agrees(number: Int, count: Int, size: WordSize) {
  require 0 <= count < size.bits
  claim (size.wrapped(size.wrapped(number) / two_to(count))
      == size.wrapped(number.floor_div(two_to(count))))
    == (field(number, size.bits, count) == 0)

  shifted_word(number, count, size)
}

proof fn when_quotient_agrees(number: Int, count: Int, size: WordSize) {
  require 0 <= count < size.bits
  claim (size.wrapped(size.wrapped(number) / two_to(count))
      == size.wrapped(divided_in_c(:quotient, number, two_to(count))))
    == (not is_rounded_up(number, count) and field(number, size.bits, count) == 0)

  rounding(:quotient, number, count)
  shifted_word(number, count, size)
}

proof fn when_remainder_agrees(dividend: Int, value: Int, count: Int, size: WordSize) {
  require 0 <= count < size.bits
  require dividend.floor_mod(two_to(count)) == value.floor_mod(two_to(count))
  claim (size.wrapped(size.wrapped(value).floor_mod(two_to(count)))
      == size.wrapped(divided_in_c(:remainder, dividend, two_to(count))))
    == not is_rounded_up(dividend, count)

  rounding(:remainder, dividend, count)
  big.power_of_two_is_monotonic(count + 1, size.bits)
  if count > 0 { wraps_further(value, size, WordSize { bits: count }) }
}

pub proof fn field_grows(number: Int, start: Int, count: Int) {
  require start >= 0, count >= 0
  claim (field(number, start, count + 1) == 0)
    == (field(number, start, count) == 0 and not signed_bit(number, start + count))

  big.exponents_add(2, start, count)
  floor_div_twice(number, two_to(start), two_to(count))
}

proof fn floor_div_twice(number: Int, first: Int, second: Int) {
  require first >= 1, second >= 1
  claim number.floor_div(first).floor_div(second) == number.floor_div(first * second)
}
