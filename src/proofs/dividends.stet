// Why keeping only the sign of what has a variable follows C.
part of dividends

spec fn sign_of(is_negative: Bool) -> Int {
  if is_negative { -1 } else { 0 }
}

spec fn Dividend.describes(self, expression: Expression, size: WordSize) -> Bool {
  @c_type.in_c() == type_in_c(expression, size)
    and @has_variable != method.is_constant(expression)
    and @c_type.in_c().holds(@value)
    and @value
      == if @has_variable {
        sign_of(method.is_negative(expression, size))
      } else {
        constant_in_c(expression, size)
      }
}

proof fn word_limit(size: WordSize) {
  claim if size.bits < 64 {
    two_to(size.bits) == 1 << size.bits
  } else {
    two_to(size.bits) >= 1 << 64
  }

  if size.bits < 64 {
    big.power_of_two_is_shift(size.bits)
  } else {
    big.power_of_two_is_monotonic(64, size.bits)
  }
}

proof fn binary_in_c(
  operator: Operator,
  left: Expression,
  right: Expression,
  first: Dividend,
  second: Dividend,
  size: WordSize,
) {
  require first.describes(left, size), second.describes(right, size)
  require operator is :logic(_) or not (first.has_variable or second.has_variable)

  spec expression = Expression.binary(operator, left, right)
  spec in_c = type_in_c(expression, size).converted(apply(operator, first.value, second.value))
  claim if first.has_variable or second.has_variable {
    (in_c < 0) == method.is_negative(expression, size)
  } else {
    in_c == constant_in_c(expression, size)
  }

  (c_type, exact) = (type_in_c(expression, size), operator.exact(first.value, second.value))
  if operator is :logic(logic) and (first.has_variable or second.has_variable) {
    c_values.logic_stays_in_range(logic, first.value, second.value)
  } else {
    c_values.value_is_converted(expression, c_values.zeros(), size)
    c_types.lowest_bits_decide(c_type, exact)
  }
}
