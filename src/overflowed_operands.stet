// In gcc, a signed value that overflows can turn negative, and so have ones above the word. This
// refuses a >>, / or % if there's an input for which that changes its result.
import big
import ./bits { Bit }
import ./c_types { Type, Value }
import ./c_values { divides_as_shifts_do, field, operand_of, signed_bit, value_in_c }
import ./choices { Choices }
import ./expression { Expression, Inputs, max_variables }
import ./gcc { Estimate }
import ./known_bits { KnownBits }
import ./method
import ./refusals { Unsupported }
import ./word { WordSize, two_to }

part proofs/overflowed_operands

// The left operand of a >>, / or %, converted to that operation's type. `bits` is for any input.
data LeftOperand { expression: Expression, c_type: Type, bits: KnownBits, size: WordSize }

// That a value has the bit at this position, and if `is_negative`, that it's negative too.
data WantedBit { position: Size, is_negative: Bool }

pub fn check(expression: Expression, size: WordSize) fails Unsupported {
  proved require method.is_inside(expression, size), not method.is_cut_short(expression, size)
  claim succeeds == method.no_overflow_shows(expression, size)
  claim if fails Unsupported(refusal) { method.explains(refusal, expression, size) }

  if size.bits <= 64 {
    _ = examine(expression, size)
  } else {
    proof wide_words_are_left_alone(expression, size)
  }
}

// It checks each >>, / and % that it comes to.
fn examine(expression: Expression, size: WordSize) -> Estimate fails Unsupported {
  proved require size.bits <= 64,
    method.is_inside(expression, size),
    not method.is_cut_short(expression, size)
  claim succeeds == method.no_overflow_shows(expression, size)
  claim if fails Unsupported(refusal) {
    refusal.reason is :overflow
      and expression.parts().has(refusal.part)
      and method.differs_in_gcc(refusal.part, size)
  }

  claim if succeeds { result.c_type.in_c() == c_values.type_in_c(expression, size) }
  claim if succeeds {
    every inputs: Inputs { result.describes(expression, inputs, size) }
  } by {
    c_values.agrees_with_c(expression, inputs, size)
    c_values.value_is_converted(expression, inputs, size)
  }

  match expression {
    :number(_) | :variable(_) => gcc.estimate(expression, Choices.nothing(), size)
    :negate(operand) | :complement(operand) | :shift_left(operand, _) =>
      examine(operand, size).under(expression)
    :shift_right(operand, _) | :division(_, operand, _) => {
      inner = examine(operand, size)
      outer = inner.under(expression)
      c_type = outer.c_type
      left = LeftOperand { expression: operand, c_type, bits: inner.bits.converted(c_type), size }
      proof operand_is_ready(left, expression)
      if left.can_differ_in(expression) { fail Unsupported { reason: :overflow, part: expression } }

      outer
    }
    :binary(operator, left, right) => examine(left, size).combined(operator, examine(right, size))
  }
}

// Either a bit above the word comes down into it, or a negative dividend isn't a multiple of the
// divisor, and so is rounded up.
fn LeftOperand.can_differ_in(self, part: Expression) -> Bool {
  proved require @is_ready(), @belongs_to(part)
  claim result == method.differs_in_gcc(part, @size)

  proof @when_gcc_differs(part)
  match part {
    :shift_right(_, count) => @can_have_any_bit(@size.bits, count, is_negative: false)
    :division(division, _, divisor) => @can_have_any_bit(0, divisor.exponent(), is_negative: true)
      or (division is :quotient
        and @can_have_any_bit(@size.bits, divisor.exponent(), is_negative: false))
    else => panic("it's a >>, / or %")
  }
}

// Each bit has a search of its own, since it depends on just a few of the variables' bits.
fn LeftOperand.can_have_any_bit(self, start: Size, count: Size, is_negative: Bool) -> Bool {
  proved require @is_ready()
  claim result == any inputs: Inputs { @has_any_bit(inputs, start, count, is_negative) }

  for done in 0..count {
    // No input has any of the bits so far.
    invariant every inputs: Inputs { not @has_any_bit(inputs, start, done, is_negative) }

    wanted = WantedBit { position: start + done, is_negative }
    proof @one_more_bit(start, done, count, wanted)
    proof wanted.bounds_decide(@bits)
    if wanted.is_met(@bits.possible) and @search(wanted, Choices.nothing()) is not none {
      return true
    }
  }

  false
}

// Finds inputs that give it the wanted bit. An estimate can't see that two uses of a variable
// cancel, so this tries both values of each bit that matters.
fn LeftOperand.search(self, wanted: WantedBit, choices: Choices) -> Inputs? {
  proved require @is_ready()
  claim if result is some(found) {
    @meets(wanted, found)
  } else {
    every inputs: Inputs {
      if choices.allows(inputs) { not @meets(wanted, inputs) }
    }
  }

  if @verdict(wanted, choices) is some(is_met) {
    return if is_met { choices.least() } else { none }
  }

  bit = @deciding_bit(wanted, choices)
  @search(wanted, choices.and_bit(bit, true)) else @search(wanted, choices.and_bit(bit, false))
}

// Returns none if it may depend on bits that haven't been chosen.
fn LeftOperand.verdict(self, wanted: WantedBit, choices: Choices) -> Bool? {
  proved require @is_ready()
  claim if result is some(is_met) {
    every inputs: Inputs {
      if choices.allows(inputs) { @meets(wanted, inputs) == is_met }
    }
  }

  bits = gcc.estimate(@expression, choices, @size).bits.converted(@c_type)
  proof wanted.bounds_decide(bits)
  if wanted.is_met(bits.sure) { true } else if wanted.is_met(bits.possible) { none } else { false }
}

// It clears the open bits one by one until there's a verdict, so the last is one that matters.
fn LeftOperand.deciding_bit(self, wanted: WantedBit, choices: Choices) -> Bit {
  proved require @is_ready()

  var trial = copy choices
  for bit in 0..max_variables * @size.bits {
    if trial.has(bit) { continue }
    trial = trial.and_bit(bit, false)
    if @verdict(wanted, trial) is not none { return bit }
  }

  panic("an estimate is exact once every bit is chosen")
}

fn WantedBit.is_met(self, value: Value) -> Bool {
  claim result == @holds_of(value) by { bit_of_value(value, @position) }

  // From bit 64 up, a Value has only its sign.
  (value >> min(@position, 64)) & 1 == 1 and (value < 0 or not @is_negative)
}
