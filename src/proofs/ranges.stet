// Why the ranges hold gcc's values, and are right about overflows.
part of ranges

spec fn Range.covers(self, value: Int) -> Bool {
  @estimate.bits.covers(value) and @estimate.c_type.in_c().holds(value) and @low <= value <= @high
}

spec fn Range.describes(self, expression: Expression, inputs: Inputs, size: WordSize) -> Bool {
  @estimate.c_type.in_c() == type_in_c(expression, size)
    and @covers(value_in_c(expression, inputs, size))
    and @overflow != if overflows(expression, inputs, size) { :impossible } else { :certain }
}

// Whether it's right for an operation whose result would be `number` with nothing wrapped.
spec fn Range.follows(self, number: Int, earlier: Overflow) -> Bool {
  c_type = @estimate.c_type.in_c()
  @covers(c_type.converted(number)) and match @overflow {
    :impossible => earlier is :impossible and not c_type.overflows(number)
    :possible => true
    :certain => earlier is :certain or c_type.overflows(number)
  }
}

proof fn product_is_bounded(
  low: Int,
  left: Int,
  high: Int,
  other_low: Int,
  right: Int,
  other_high: Int,
) {
  spec (a, b, c, d) = (low * other_low, low * other_high, high * other_low, high * other_high)
  claim if low <= left <= high and other_low <= right <= other_high {
    min(min(a, b), min(c, d)) <= left * right <= max(max(a, b), max(c, d))
  }
}
