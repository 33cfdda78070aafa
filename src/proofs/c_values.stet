// Why C agrees: each operator but >> and / commutes with wrapping, a narrow result that fits never
// wraps, and what's shifted right or divided is within the word.
part of c_values

// An operator's result, before it's converted to its type.
spec fn unconverted(expression: Expression, inputs: Inputs, size: WordSize) -> Int {
  match expression {
    :number(literal) => literal.number.value()
    :variable(variable) => size.wrapped(inputs[variable].value())
    :negate(operand) => -value_in_c(operand, inputs, size)
    :complement(operand) => -value_in_c(operand, inputs, size) - 1
    :shift_left(operand, count) => two_to(count) * value_in_c(operand, inputs, size)
    :shift_right(operand, count) => value_in_c(operand, inputs, size).floor_div(two_to(count))
    :division(division, operand, divisor) => divided_in_c(
      division,
      type_in_c(expression, size).converted(value_in_c(operand, inputs, size)),
      divisor.number.value(),
    )
    :binary(operator, left, right) =>
      operator.exact(value_in_c(left, inputs, size), value_in_c(right, inputs, size))
  }
}

pub proof fn value_is_converted(expression: Expression, inputs: Inputs, size: WordSize) {
  spec c_type = type_in_c(expression, size)
  claim value_in_c(expression, inputs, size)
    == c_type.converted(unconverted(expression, inputs, size))

  if expression is :binary(operator, left, right) {
    (first, second) = (value_in_c(left, inputs, size), value_in_c(right, inputs, size))
    width = c_type.size()
    operator_commutes(operator, first, second, width)
  }
}

pub proof fn CType.has_its_width(self) {
  claim two_to(@size().bits) == if self is :long | :unsigned_long { 1 << 64 } else { 1 << 32 }
}

pub proof fn CType.keeps_what_fits(self, value: Int) {
  claim if @holds(value) { @converted(value) == value }
}

proof fn CType.keeps_the_word(self, value: Int, size: WordSize) {
  require size.bits <= @size().bits
  claim size.wrapped(@converted(value)) == size.wrapped(value)

  @has_its_width()
  wraps_further(value, @size(), size)
  wraps_further(@converted(value), @size(), size)
}

proof fn wraps_further(number: Int, wider: WordSize, size: WordSize) {
  require size.bits <= wider.bits
  claim size.wrapped(wider.wrapped(number)) == size.wrapped(number)

  big.exponents_add(2, wider.bits - size.bits, size.bits)
  size.turns_are_lost(
    wider.wrapped(number),
    number.floor_div(two_to(wider.bits)) * two_to(wider.bits - size.bits),
  )
}

// A narrow constant has its exact value in C.
proof fn narrow_is_exact(expression: Expression, inputs: Inputs, size: WordSize) {
  require size.bits > 32, method.all_parts_fit(expression)
  require divides_plainly(expression, inputs, size)
  claim if method.exact(expression) is some(exact) {
    type_in_c(expression, size) == (if exact.is_unsigned { :unsigned_int } else { :int })
      and value_in_c(expression, inputs, size) == exact.value
      and unconverted(expression, inputs, size) == exact.value
  } else {
    type_in_c(expression, size) is :long | :unsigned_long
  }

  value_is_converted(expression, inputs, size)
  type_in_c(expression, size).keeps_what_fits(unconverted(expression, inputs, size))
  match expression {
    :number(_) | :variable(_) => {}
    :negate(operand)
      | :complement(operand)
      | :shift_left(operand, _)
      | :shift_right(operand, _)
      | :division(_, operand, _) => narrow_is_exact(operand, inputs, size)
    :binary(_, left, right) => {
      narrow_is_exact(left, inputs, size)
      narrow_is_exact(right, inputs, size)
    }
  }
}

proof fn conversion_keeps_the_word(expression: Expression, inputs: Inputs, size: WordSize) {
  require size.bits <= 64, not method.is_cut_short(expression, size)
  require divides_plainly(expression, inputs, size)
  claim size.wrapped(value_in_c(expression, inputs, size))
    == size.wrapped(unconverted(expression, inputs, size))

  value_is_converted(expression, inputs, size)
  if size.bits > 32 { narrow_is_exact(expression, inputs, size) }
  if size.bits <= type_in_c(expression, size).size().bits {
    type_in_c(expression, size).keeps_the_word(unconverted(expression, inputs, size), size)
  }
}

proof fn agrees_with_c(expression: Expression, inputs: Inputs, size: WordSize) {
  require size.bits <= 64, not method.is_cut_short(expression, size)
  require divides_plainly(expression, inputs, size)
  require method.no_bits_come_back(expression, size)
  require not shifts_down_an_overflow(expression, inputs, size)
  claim expression.value(inputs, size) == size.wrapped(value_in_c(expression, inputs, size))

  conversion_keeps_the_word(expression, inputs, size)
  match expression {
    :number(_) | :variable(_) => {}
    :negate(operand) => {
      agrees_with_c(operand, inputs, size)
      size.wrap_in_product(-1, value_in_c(operand, inputs, size))
    }
    :complement(operand) => agrees_with_c(operand, inputs, size)
    :division(division, operand, divisor) => {
      no_overflow_is_shifted_down(operand, inputs, size)
      agrees_with_c(operand, inputs, size)
      division_commutes(division, value_in_c(operand, inputs, size), divisor.exponent(), size)
    }
    :shift_left(operand, count) => {
      agrees_with_c(operand, inputs, size)
      size.wrap_in_product(two_to(count), value_in_c(operand, inputs, size))
    }
    :shift_right(operand, count) => {
      no_overflow_is_shifted_down(operand, inputs, size)
      agrees_with_c(operand, inputs, size)
      operand_is_within_word(operand, inputs, size)
    }
    :binary(operator, left, right) => {
      agrees_with_c(left, inputs, size)
      agrees_with_c(right, inputs, size)
      operator_commutes(
        operator,
        value_in_c(left, inputs, size),
        value_in_c(right, inputs, size),
        size,
      )
    }
  }
}

proof fn no_overflow_is_shifted_down(expression: Expression, inputs: Inputs, size: WordSize) {
  claim if shifts_down_an_overflow(expression, inputs, size) {
    has_overflowing_shift(expression, inputs, size)
  }
}

proof fn operand_is_within_word(operand: Expression, inputs: Inputs, size: WordSize) {
  require size.bits <= 64, not method.may_exceed_word(operand, size)
  require divides_plainly(operand, inputs, size)
  require not has_overflowing_shift(operand, inputs, size)
  claim 0 <= value_in_c(operand, inputs, size) < two_to(size.bits)

  if method.c_wraps(operand, size) {
    type_is_the_word(operand, size)
  } else {
    high_bits_are_clear(operand, inputs, Height { position: 65 }, size)
    prove two_to(65) == 1 << 65
  }
}

proof fn type_is_the_word(operand: Expression, size: WordSize) {
  claim if size.bits == 64 and not is_constant(operand) {
    type_in_c(operand, size) is :unsigned_long
  }

  claim if size.bits == 32 and method.is_all_narrow(operand) {
    type_in_c(operand, size) is :unsigned_int
      or (type_in_c(operand, size) is :int and is_constant(operand))
  }

  match operand {
    :number(_) | :variable(_) => {}
    :negate(inner)
      | :complement(inner)
      | :shift_left(inner, _)
      | :shift_right(inner, _)
      | :division(_, inner, _) => type_is_the_word(inner, size)
    :binary(_, left, right) => {
      type_is_the_word(left, size)
      type_is_the_word(right, size)
    }
  }
}

proof fn high_bits_are_clear(operand: Expression, inputs: Inputs, height: Height, size: WordSize) {
  require size.bits <= min(height.position, 64), not has_overflowing_shift(operand, inputs, size)
  require not method.c_wraps(operand, size)
  require not method.may_exceed_word(operand, size)
  require divides_plainly(operand, inputs, size)
  decreases height.position
  claim value_in_c(operand, inputs, size).floor_mod(two_to(height.position)) < two_to(size.bits)

  if height.position > size.bits {
    below = Height { position: height.position - 1 }
    high_bits_are_clear(operand, inputs, below, size)
    bits_are_possible(operand, inputs, below.position, size)
    one_more_bit(value_in_c(operand, inputs, size), below.position)  // That bit adds nothing.
  }
}

// C's value has no bit that the rule doesn't allow for.
proof fn bits_are_possible(expression: Expression, inputs: Inputs, position: Int, size: WordSize) {
  require size.bits <= 64, position >= 0, not has_overflowing_shift(expression, inputs, size)
  require divides_plainly(expression, inputs, size)
  claim if signed_bit(value_in_c(expression, inputs, size), position) {
    method.may_have_bit(expression, position, size)
  }

  value_is_converted(expression, inputs, size)
  type_in_c(expression, size).adds_no_bit(unconverted(expression, inputs, size), position)
  match expression {
    :variable(variable) => {
      if size.bits <= 16 { big.power_of_two_is_monotonic(size.bits, 16) }
    }
    :shift_left(operand, count) => {
      if position >= count { bits_are_possible(operand, inputs, position - count, size) }
      bit_of_left_shift(value_in_c(operand, inputs, size), count, position)
    }
    :shift_right(operand, count) => {
      bits_are_possible(operand, inputs, position + count, size)
      bit_of_right_shift(value_in_c(operand, inputs, size), count, position)
    }
    :division(:quotient, operand, divisor) => {
      (dividend, count) = (value_in_c(operand, inputs, size), divisor.exponent())
      bits_are_possible(operand, inputs, position + count, size)
      bit_of_right_shift(dividend, count, position)
      if position + count >= size.bits { only_sign_above(dividend, size.bits, position + count) }
    }
    :division(:remainder, operand, divisor) => {
      bits_are_possible(operand, inputs, position, size)
      bit_of_remainder(value_in_c(operand, inputs, size), divisor.exponent(), position)
    }
    :binary(:logic(logic), left, right) => {
      bits_are_possible(left, inputs, position, size)
      bits_are_possible(right, inputs, position, size)
      (first, second) = (value_in_c(left, inputs, size), value_in_c(right, inputs, size))
      logic_at_any_bit(logic, first, second, position)
      logic_stays_in_range(logic, first, second)
    }
    else => {}
  }
}

proof fn CType.adds_no_bit(self, value: Int, position: Int) {
  require position >= 0
  claim if not @overflows(value) and signed_bit(@converted(value), position) {
    signed_bit(value, position)
  }

  if self is :unsigned_int | :unsigned_long {
    word = @size().wrapped(value)
    if position < @size().bits {
      wrapping_keeps_bit(value, @size(), position)
    } else {
      only_sign_above(word, @size().bits, position)
    }
  }
}

proof fn only_sign_above(number: Int, bits: Int, position: Int) {
  require 0 <= bits <= position, -two_to(bits) <= number < two_to(bits)
  claim signed_bit(number, position) == (number < 0)

  big.power_of_two_is_monotonic(bits, position)
}

proof fn floor_div_twice(number: Int, first: Int, second: Int) {
  require first >= 1, second >= 1
  claim number.floor_div(first).floor_div(second) == number.floor_div(first * second)
}

proof fn bit_of_right_shift(number: Int, count: Int, position: Int) {
  require count >= 0, position >= 0
  claim signed_bit(number.floor_div(two_to(count)), position)
    == signed_bit(number, position + count)

  big.exponents_add(2, count, position)
  floor_div_twice(number, two_to(count), two_to(position))
}

proof fn bit_of_left_shift(number: Int, count: Int, position: Int) {
  require count >= 0, position >= 0
  claim signed_bit(two_to(count) * number, position)
    == (position >= count and signed_bit(number, position - count))

  if position >= count {
    bit_of_right_shift(two_to(count) * number, count, position - count)
  } else {
    big.exponents_add(2, position, count - position)
    half = two_to(count - position - 1) * number
    prove (two_to(position) * (2 * half)).floor_div(two_to(position)) == 2 * half
  }
}

pub proof fn logic_stays_in_range(logic: Logic, left: Int, right: Int) {
  require -(1 << 64) <= left < 1 << 64, -(1 << 64) <= right < 1 << 64

  spec value = Operator.logic(logic).exact(left, right)
  claim -(1 << 64) <= value < 1 << 64 by bits
  claim (value < 0) == logic.apply(left < 0, right < 0) by bits
  claim if CType.int.holds(left) and CType.int.holds(right) { CType.int.holds(value) } by bits
  claim if CType.long.holds(left) and CType.long.holds(right) { CType.long.holds(value) } by bits
}

proof fn logic_at_any_bit(logic: Logic, left: Int, right: Int, position: Int) {
  require position >= 0, -(1 << 64) <= left < 1 << 64, -(1 << 64) <= right < 1 << 64
  claim signed_bit(Operator.logic(logic).exact(left, right), position)
    == logic.apply(signed_bit(left, position), signed_bit(right, position))

  if position < 64 {
    logic_at_bit(logic, left, right, position)
  } else {
    logic_stays_in_range(logic, left, right)
    only_sign_above(left, 64, position)
    only_sign_above(right, 64, position)
    only_sign_above(Operator.logic(logic).exact(left, right), 64, position)
  }
}

proof fn operator_commutes(operator: Operator, left: Int, right: Int, size: WordSize) {
  require size.bits <= 64, -(1 << 64) <= left < 1 << 64, -(1 << 64) <= right < 1 << 64
  claim size.wrapped(operator.value(size.wrapped(left), size.wrapped(right), size))
    == size.wrapped(operator.exact(left, right))

  match operator {
    :add => size.wrap_in_sum(left, right)
    :subtract => size.wrap_in_difference(left, right)
    :multiply => size.wrap_in_product(size.wrapped(left), right)
    :logic(logic) => logic_commutes(logic, left, right, size, size.bits)
  }
}

proof fn logic_commutes(logic: Logic, left: Int, right: Int, size: WordSize, count: Int) {
  require 0 <= count <= size.bits <= 64, -(1 << 64) <= left < 1 << 64, -(1 << 64) <= right < 1 << 64
  claim logic.bit_by_bit(size.wrapped(left), size.wrapped(right), count)
    == Operator.logic(logic).exact(left, right).floor_mod(two_to(count))

  if count > 0 {
    logic_commutes(logic, left, right, size, count - 1)
    wrapping_keeps_bit(left, size, count - 1)
    wrapping_keeps_bit(right, size, count - 1)  // Neither operand loses this bit.
    logic_at_bit(logic, left, right, count - 1)
    one_more_bit(Operator.logic(logic).exact(left, right), count - 1)
  }
}

// A bit of a number that may be negative.
spec fn signed_bit(number: Int, position: Int) -> Bool {
  number.floor_div(two_to(position)).floor_mod(2) == 1
}

proof fn wrapping_keeps_bit(number: Int, size: WordSize, position: Int) {
  require 0 <= position < size.bits
  claim bit_of(size.wrapped(number), position) == signed_bit(number, position)

  big.exponents_add(2, size.bits - position, position)
  word = size.wrapped(number)
  pairs = number.floor_div(two_to(size.bits)) * two_to(size.bits - position - 1)
  prove number.floor_div(two_to(position)) == word / two_to(position) + 2 * pairs
}

proof fn one_more_bit(number: Int, position: Int) {
  require position >= 0
  claim number.floor_mod(two_to(position + 1))
    == number.floor_mod(two_to(position))
      + if signed_bit(number, position) { two_to(position) } else { 0 }
}

proof fn bit_by_shift(number: Int, position: Int) {
  require 0 <= position < 64
  claim signed_bit(number, position) == ((number >> position) & 1 == 1)

  big.power_of_two_is_shift(position)
  prove number >> position == number.floor_div(1 << position)
}

proof fn logic_at_bit(logic: Logic, left: Int, right: Int, position: Int) {
  require 0 <= position < 64, -(1 << 64) <= left < 1 << 64, -(1 << 64) <= right < 1 << 64
  claim signed_bit(Operator.logic(logic).exact(left, right), position)
    == logic.apply(signed_bit(left, position), signed_bit(right, position))

  result_bits = Operator.logic(logic).exact(left, right)
  bit_by_shift(result_bits, position)
  prove ((result_bits >> position) & 1 == 1)
    == logic.apply((left >> position) & 1 == 1, (right >> position) & 1 == 1) by bits
}
