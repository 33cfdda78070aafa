// Why C agrees: each operator commutes with wrapping, and a narrow result that fits never wraps.
part of c_constants

// A narrow constant has its exact value in C.
proof fn narrow_is_exact(constant: Expression) {
  require method.all_parts_fit(constant)
  claim if method.exact(constant) is some(exact) {
    type_in_c(constant) == (if exact.is_unsigned { :unsigned_int } else { :int })
      and value_in_c(constant) == exact.value
  } else {
    type_in_c(constant) is :long
  }

  match constant {
    :number(_) | :variable(_) => {}
    :negate(operand)
        | :complement(operand)
        | :shift_left(operand, _)
        | :shift_right(operand, _) => {
      narrow_is_exact(operand)
      if method.exact(constant) is some(exact) { fitting_value_is_kept(exact.value) }
    }
    :binary(operator, left, right) => {
      narrow_is_exact(left)
      narrow_is_exact(right)
      if method.exact(left) is some(first) and method.exact(right) is some(second) {
        operator_commutes(operator, first.value, second.value, WordSize { bits: 32 })
        fitting_value_is_kept(operator.exact(first.value, second.value))
      }
    }
  }
}

proof fn fitting_value_is_kept(value: Int) {
  claim if -(1 << 31) <= value < 1 << 31 { CType.int.converted(value) == value }
  claim if 0 <= value < 1 << 32 { CType.unsigned_int.converted(value) == value }
}

proof fn agrees_with_c(constant: Expression, inputs: Inputs, size: WordSize) {
  require size.bits <= 64, is_constant(constant), method.all_parts_fit(constant)
  claim constant.value(inputs, size) == size.wrapped(value_in_c(constant))

  narrow_is_exact(constant)
  match constant {
    :number(literal) => long_wraps_further(literal.number.value(), size)
    :variable(_) => {}
    :negate(operand) => {
      agrees_with_c(operand, inputs, size)
      size.wrap_in_product(-1, value_in_c(operand))
    }
    :complement(operand) => {
      agrees_with_c(operand, inputs, size)
      complement_commutes(value_in_c(operand), size)
    }
    :shift_left(operand, count) => {
      agrees_with_c(operand, inputs, size)
      size.wrap_in_product(two_to(count), value_in_c(operand))
    }
    :shift_right(operand, _) => agrees_with_c(operand, inputs, size)
    :binary(operator, left, right) => {
      agrees_with_c(left, inputs, size)
      agrees_with_c(right, inputs, size)
      narrow_is_exact(left)
      narrow_is_exact(right)
      (first, second) = (value_in_c(left), value_in_c(right))
      operator_commutes(operator, first, second, size)
      operator_commutes(operator, first, second, WordSize { bits: 64 })
      long_wraps_further(operator.exact(first, second), size)  // A long loses no bit of the word.
    }
  }
}

proof fn long_wraps_further(number: Int, size: WordSize) {
  require size.bits <= 64
  claim size.wrapped(WordSize { bits: 64 }.wrapped(number)) == size.wrapped(number)

  big.exponents_add(2, 64 - size.bits, size.bits)
  size.turns_are_lost(
    WordSize { bits: 64 }.wrapped(number),
    number.floor_div(two_to(64)) * two_to(64 - size.bits),
  )
}

proof fn complement_commutes(number: Int, size: WordSize) {
  claim size.wrapped(two_to(size.bits) - 1 - size.wrapped(number)) == size.wrapped(-number - 1)
}

proof fn operator_commutes(operator: Operator, left: Int, right: Int, size: WordSize) {
  require size.bits <= 64, -(1 << 64) <= left < 1 << 64, -(1 << 64) <= right < 1 << 64
  claim size.wrapped(operator.value(size.wrapped(left), size.wrapped(right), size))
    == size.wrapped(operator.exact(left, right))

  match operator {
    :add => size.wrap_in_sum(left, right)
    :subtract => size.wrap_in_difference(left, right)
    :multiply => size.wrap_in_product(size.wrapped(left), right)
    :logic(logic) => logic_commutes(logic, left, right, size, size.bits)
  }
}

proof fn logic_commutes(logic: Logic, left: Int, right: Int, size: WordSize, count: Int) {
  require 0 <= count <= size.bits <= 64, -(1 << 64) <= left < 1 << 64, -(1 << 64) <= right < 1 << 64
  claim logic.bit_by_bit(size.wrapped(left), size.wrapped(right), count)
    == Operator.logic(logic).exact(left, right).floor_mod(two_to(count))

  if count > 0 {
    logic_commutes(logic, left, right, size, count - 1)
    wrapping_keeps_bit(left, size, count - 1)
    wrapping_keeps_bit(right, size, count - 1)  // Neither operand loses this bit.
    logic_at_bit(logic, left, right, count - 1)
    one_more_bit(Operator.logic(logic).exact(left, right), count - 1)
  }
}

// A bit of a number that may be negative.
spec fn signed_bit(number: Int, position: Int) -> Bool {
  number.floor_div(two_to(position)).floor_mod(2) == 1
}

proof fn wrapping_keeps_bit(number: Int, size: WordSize, position: Int) {
  require 0 <= position < size.bits
  claim bit_of(size.wrapped(number), position) == signed_bit(number, position)

  big.exponents_add(2, size.bits - position, position)
  word = size.wrapped(number)
  pairs = number.floor_div(two_to(size.bits)) * two_to(size.bits - position - 1)
  prove number.floor_div(two_to(position)) == word / two_to(position) + 2 * pairs
}

proof fn one_more_bit(number: Int, position: Int) {
  require position >= 0
  claim number.floor_mod(two_to(position + 1))
    == number.floor_mod(two_to(position))
      + if signed_bit(number, position) { two_to(position) } else { 0 }
}

proof fn bit_by_shift(number: Int, position: Int) {
  require 0 <= position < 64
  claim signed_bit(number, position) == ((number >> position) & 1 == 1)

  big.power_of_two_is_shift(position)
  prove number >> position == number.floor_div(1 << position)
}

proof fn logic_at_bit(logic: Logic, left: Int, right: Int, position: Int) {
  require 0 <= position < 64, -(1 << 64) <= left < 1 << 64, -(1 << 64) <= right < 1 << 64
  claim signed_bit(Operator.logic(logic).exact(left, right), position)
    == logic.apply(signed_bit(left, position), signed_bit(right, position))

  result_bits = Operator.logic(logic).exact(left, right)
  bit_by_shift(result_bits, position)
  prove ((result_bits >> position) & 1 == 1)
    == logic.apply((left >> position) & 1 == 1, (right >> position) & 1 == 1) by bits
}
