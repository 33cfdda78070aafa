// Why searching for one bit at a time finds just the operations that differ in gcc.
part of overflowed_operands

spec fn LeftOperand.value(self, inputs: Inputs) -> Int {
  @c_type.in_c().converted(value_in_c(@expression, inputs, @size))
}

// Whether all that's inside it has been checked.
spec fn LeftOperand.is_ready(self) -> Bool {
  every inputs: Inputs {
    divides_as_shifts_do(@expression, inputs, @size) and @bits.covers(@value(inputs))
  }
}

spec fn LeftOperand.belongs_to(self, part: Expression) -> Bool {
  part is :shift_right(_, _) | :division(_, _, _)
    and identical(@expression, operand_of(part))
    and @c_type.in_c() == c_values.type_in_c(part, @size)
    and @size.bits <= 64
    and method.is_inside(part, @size)
    and not method.is_cut_short(part, @size)
    and method.no_overflow_shows(@expression, @size)
}

spec fn WantedBit.holds_of(self, value: Int) -> Bool {
  signed_bit(value, @position) and (value < 0 or not @is_negative)
}

spec fn LeftOperand.meets(self, wanted: WantedBit, inputs: Inputs) -> Bool {
  wanted.holds_of(@value(inputs))
}

spec fn LeftOperand.has_any_bit(
  self,
  inputs: Inputs,
  start: Int,
  count: Int,
  is_negative: Bool,
) -> Bool {
  field(@value(inputs), start, count) != 0 and (@value(inputs) < 0 or not is_negative)
}

proof fn wide_words_are_left_alone(expression: Expression, size: WordSize) {
  claim if size.bits > 64 { method.no_overflow_shows(expression, size) }
}

proof fn operand_is_ready(operand: LeftOperand, part: Expression) {
  require operand.belongs_to(part)
  claim every inputs: Inputs {
    divides_as_shifts_do(operand.expression, inputs, operand.size)
  } by {
    c_values.agrees_with_c(operand.expression, inputs, operand.size)
  }
}

proof fn LeftOperand.when_gcc_differs(self, part: Expression) {
  require @belongs_to(part)
  claim every inputs: Inputs {
    (part.value(inputs, @size) != @size.wrapped(value_in_c(part, inputs, @size))) == match part {
      :shift_right(_, count) => @has_any_bit(inputs, @size.bits, count, false)
      :division(division, _, divisor) => @has_any_bit(inputs, 0, divisor.exponent(), true)
        or (division is :quotient and @has_any_bit(inputs, @size.bits, divisor.exponent(), false))
      else => false
    }
  } by {
    c_values.agrees_with_c(@expression, inputs, @size)
    c_values.when_gcc_agrees(part, inputs, @size)
  }
}

proof fn LeftOperand.one_more_bit(self, start: Size, done: Size, count: Size, wanted: WantedBit) {
  require done < count, wanted.position == start + done
  claim every inputs: Inputs {
    @has_any_bit(inputs, start, done + 1, wanted.is_negative)
      == (@has_any_bit(inputs, start, done, wanted.is_negative) or @meets(wanted, inputs))
  } by {
    c_values.field_grows(@value(inputs), start, done)
  }

  claim every inputs: Inputs {
    if @meets(wanted, inputs) { @has_any_bit(inputs, start, count, wanted.is_negative) }
  } by {
    bit_is_in_field(@value(inputs), start, done, count)
  }
}

proof fn bit_is_in_field(number: Int, start: Size, offset: Size, count: Size) {
  require offset < count
  claim if signed_bit(number, start + offset) { field(number, start, count) != 0 }

  c_values.field_grows(number, start, count - 1)
  if offset < count - 1 { bit_is_in_field(number, start, offset, count - 1) }
}

proof fn WantedBit.bounds_decide(self, bits: KnownBits) {
  claim every value: Value {
    if bits.covers(value) {
      (@holds_of(value) or not @holds_of(bits.sure))
        and (@holds_of(bits.possible) or not @holds_of(value))
    }
  } by {
    bit_of_value(bits.sure, @position)
    has_no_other_bit(bits.sure, value, min(@position, 64))
    has_no_other_bit(value, bits.possible, min(@position, 64))
  }
}

proof fn has_no_other_bit(fewer: Value, more: Value, position: Int) {
  require 0 <= position <= 64
  claim if fewer & more == fewer {
    ((more >> position) & 1 == 1 or (fewer >> position) & 1 == 0) and (more < 0 or fewer >= 0)
  } by bits
}

proof fn bit_of_value(value: Int, position: Int) {
  require -(1 << 63) <= value < 1 << 64, position >= 0
  claim signed_bit(value, position) == ((value >> min(position, 64)) & 1 == 1)

  if position < 64 {
    c_values.bit_by_shift(value, position)
  } else {
    big.power_of_two_is_monotonic(64, position)
  }
}
