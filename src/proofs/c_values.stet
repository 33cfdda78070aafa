// Why C agrees: each operator but >>, / and % commutes with wrapping, a narrow result that fits
// never wraps, and a >>, / or % that would differ is refused.
part of c_values

pub proof fn value_is_converted(expression: Expression, inputs: Inputs, size: WordSize) {
  spec c_type = type_in_c(expression, size)
  claim value_in_c(expression, inputs, size)
    == c_type.converted(unconverted(expression, inputs, size))

  if expression is :binary(operator, left, right) {
    (first, second) = (value_in_c(left, inputs, size), value_in_c(right, inputs, size))
    width = c_type.size()
    operator_commutes(operator, first, second, width)
  }
}

pub proof fn CType.has_its_width(self) {
  claim two_to(@size().bits) == if self is :long | :unsigned_long { 1 << 64 } else { 1 << 32 }
}

pub proof fn CType.keeps_what_fits(self, value: Int) {
  claim if @holds(value) { @converted(value) == value }
}

proof fn CType.keeps_the_word(self, value: Int, size: WordSize) {
  require size.bits <= @size().bits
  claim size.wrapped(@converted(value)) == size.wrapped(value)

  @has_its_width()
  wraps_further(value, @size(), size)
  wraps_further(@converted(value), @size(), size)
}

pub proof fn wraps_further(number: Int, wider: WordSize, size: WordSize) {
  require size.bits <= wider.bits
  claim size.wrapped(wider.wrapped(number)) == size.wrapped(number)

  big.exponents_add(2, wider.bits - size.bits, size.bits)
  size.turns_are_lost(
    wider.wrapped(number),
    number.floor_div(two_to(wider.bits)) * two_to(wider.bits - size.bits),
  )
}

// A narrow constant has its exact value in C.
proof fn narrow_is_exact(expression: Expression, inputs: Inputs, size: WordSize) {
  require size.bits > 32, method.all_parts_fit(expression)
  require divides_as_shifts_do(expression, inputs, size)
  claim if method.exact(expression) is some(exact) {
    type_in_c(expression, size) == (if exact.is_unsigned { :unsigned_int } else { :int })
      and value_in_c(expression, inputs, size) == exact.value
      and unconverted(expression, inputs, size) == exact.value
  } else {
    type_in_c(expression, size) is :long | :unsigned_long
  }

  value_is_converted(expression, inputs, size)
  type_in_c(expression, size).keeps_what_fits(unconverted(expression, inputs, size))
  match expression {
    :number(_) | :variable(_) => {}
    :negate(operand) | :complement(operand) | :shift_left(operand, _) | :shift_right(operand, _) =>
      narrow_is_exact(operand, inputs, size)
    :division(_, operand, divisor) => {
      narrow_is_exact(operand, inputs, size)
      dividend_keeps_low_bits(operand, divisor, inputs, size)
    }
    :binary(_, left, right) => {
      narrow_is_exact(left, inputs, size)
      narrow_is_exact(right, inputs, size)
    }
  }
}

proof fn conversion_keeps_the_word(expression: Expression, inputs: Inputs, size: WordSize) {
  require size.bits <= 64, not method.is_cut_short(expression, size)
  require divides_as_shifts_do(expression, inputs, size)
  claim size.wrapped(value_in_c(expression, inputs, size))
    == size.wrapped(unconverted(expression, inputs, size))

  value_is_converted(expression, inputs, size)
  if size.bits > 32 { narrow_is_exact(expression, inputs, size) }
  if size.bits <= type_in_c(expression, size).size().bits {
    type_in_c(expression, size).keeps_the_word(unconverted(expression, inputs, size), size)
  }
}

pub proof fn agrees_with_c(expression: Expression, inputs: Inputs, size: WordSize) {
  require size.bits <= 64, method.is_inside(expression, size)
  require not method.is_cut_short(expression, size), method.no_overflow_shows(expression, size)
  claim divides_as_shifts_do(expression, inputs, size)
  claim expression.value(inputs, size) == size.wrapped(value_in_c(expression, inputs, size))

  match expression {
    :number(_) | :variable(_) => {}
    :negate(operand) => {
      agrees_with_c(operand, inputs, size)
      size.wrap_in_product(-1, value_in_c(operand, inputs, size))
    }
    :complement(operand) | :shift_right(operand, _) => agrees_with_c(operand, inputs, size)
    :division(division, operand, divisor) => {
      agrees_with_c(operand, inputs, size)
      method.divisor_has_its_exponent(divisor, size)
      when_gcc_agrees(expression, inputs, size)
      rounding(division, left_operand_in_c(expression, inputs, size), divisor.exponent())
    }
    :shift_left(operand, count) => {
      agrees_with_c(operand, inputs, size)
      size.wrap_in_product(two_to(count), value_in_c(operand, inputs, size))
    }
    :binary(operator, left, right) => {
      agrees_with_c(left, inputs, size)
      agrees_with_c(right, inputs, size)
      operator_commutes(
        operator,
        value_in_c(left, inputs, size),
        value_in_c(right, inputs, size),
        size,
      )
    }
  }

  conversion_keeps_the_word(expression, inputs, size)
}

pub proof fn logic_stays_in_range(logic: Logic, left: Int, right: Int) {
  require -(1 << 64) <= left < 1 << 64, -(1 << 64) <= right < 1 << 64

  spec value = Operator.logic(logic).exact(left, right)
  claim -(1 << 64) <= value < 1 << 64 by bits
  claim (value < 0) == logic.apply(left < 0, right < 0) by bits
  claim if CType.int.holds(left) and CType.int.holds(right) { CType.int.holds(value) } by bits
  claim if CType.long.holds(left) and CType.long.holds(right) { CType.long.holds(value) } by bits
}

proof fn operator_commutes(operator: Operator, left: Int, right: Int, size: WordSize) {
  require size.bits <= 64, -(1 << 64) <= left < 1 << 64, -(1 << 64) <= right < 1 << 64
  claim size.wrapped(operator.value(size.wrapped(left), size.wrapped(right), size))
    == size.wrapped(operator.exact(left, right))

  match operator {
    :add => size.wrap_in_sum(left, right)
    :subtract => size.wrap_in_difference(left, right)
    :multiply => size.wrap_in_product(size.wrapped(left), right)
    :logic(logic) => logic_commutes(logic, left, right, size, size.bits)
  }
}

proof fn logic_commutes(logic: Logic, left: Int, right: Int, size: WordSize, count: Int) {
  require 0 <= count <= size.bits <= 64, -(1 << 64) <= left < 1 << 64, -(1 << 64) <= right < 1 << 64
  claim logic.bit_by_bit(size.wrapped(left), size.wrapped(right), count)
    == Operator.logic(logic).exact(left, right).floor_mod(two_to(count))

  if count > 0 {
    logic_commutes(logic, left, right, size, count - 1)
    wrapping_keeps_bit(left, size, count - 1)
    wrapping_keeps_bit(right, size, count - 1)  // Neither operand loses this bit.
    logic_at_bit(logic, left, right, count - 1)
    one_more_bit(Operator.logic(logic).exact(left, right), count - 1)
  }
}

// A bit of a number that may be negative.
pub spec fn signed_bit(number: Int, position: Int) -> Bool {
  number.floor_div(two_to(position)).floor_mod(2) == 1
}

proof fn wrapping_keeps_bit(number: Int, size: WordSize, position: Int) {
  require 0 <= position < size.bits
  claim bit_of(size.wrapped(number), position) == signed_bit(number, position)

  big.exponents_add(2, size.bits - position, position)
  word = size.wrapped(number)
  pairs = number.floor_div(two_to(size.bits)) * two_to(size.bits - position - 1)
  prove number.floor_div(two_to(position)) == word / two_to(position) + 2 * pairs
}

proof fn one_more_bit(number: Int, position: Int) {
  require position >= 0
  claim number.floor_mod(two_to(position + 1))
    == number.floor_mod(two_to(position))
      + if signed_bit(number, position) { two_to(position) } else { 0 }
}

pub proof fn bit_by_shift(number: Int, position: Int) {
  require 0 <= position < 64
  claim signed_bit(number, position) == ((number >> position) & 1 == 1)

  big.power_of_two_is_shift(position)
  prove number >> position == number.floor_div(1 << position)
}

proof fn logic_at_bit(logic: Logic, left: Int, right: Int, position: Int) {
  require 0 <= position < 64, -(1 << 64) <= left < 1 << 64, -(1 << 64) <= right < 1 << 64
  claim signed_bit(Operator.logic(logic).exact(left, right), position)
    == logic.apply(signed_bit(left, position), signed_bit(right, position))

  result_bits = Operator.logic(logic).exact(left, right)
  bit_by_shift(result_bits, position)
  prove ((result_bits >> position) & 1 == 1)
    == logic.apply((left >> position) & 1 == 1, (right >> position) & 1 == 1) by bits
}

// For an operation that has just one.
pub spec fn operand_of(operation: Expression) -> Expression {
  match operation {
    :negate(operand)
      | :complement(operand)
      | :shift_left(operand, _)
      | :shift_right(operand, _)
      | :division(_, operand, _) => operand
    else => operation
  }
}

pub proof fn variable_fits(expression: Expression, inputs: Inputs, size: WordSize) {
  require expression is :variable(_)
  claim if size.bits <= 64 {
    value_in_c(expression, inputs, size) == unconverted(expression, inputs, size)
  }
}
