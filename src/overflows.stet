// In gcc, a signed value that overflows can turn negative, and so have ones above the word. This
// refuses a >>, / or % if there's an input for which that changes its result.
import ./bits { Bit }
import ./c_types { Type, Value }
import ./expression { Division, Expression, Inputs, max_variables }
import ./gcc { Estimate }
import ./known_bits { Choices, KnownBits }
import ./linear { Unsupported }
import ./word { WordSize }

// The left operand of a >>, / or %, converted to that operation's type.
data Operand { expression: Expression, c_type: Type, bits: KnownBits }

// That a value has the bit at this position, and if `is_negative`, that it's negative too.
data Goal { position: Size, is_negative: Bool }

pub fn check(expression: Expression, size: WordSize) fails Unsupported {
  if size.bits <= 64 { _ = examine(expression, size) }
}

// It checks each >>, / and % that it comes to.
fn examine(expression: Expression, size: WordSize) -> Estimate fails Unsupported {
  match expression {
    :number(_) | :variable(_) => gcc.estimate(expression, Choices.nothing(), size)
    :negate(operand) | :complement(operand) | :shift_left(operand, _) =>
      examine(operand, size).under(expression)
    :shift_right(operand, _) | :division(_, operand, _) => {
      inner = examine(operand, size)
      if find_difference(expression, inner, size) is not none {
        fail Unsupported { reason: :overflow, part: expression }
      }

      inner.under(expression)
    }
    :binary(operator, left, right) => examine(left, size).combined(operator, examine(right, size))
  }
}

// Finds inputs for which gcc's result isn't the word's. Either a bit above the word comes down into
// it, or a negative dividend isn't a multiple of the divisor, and so is rounded toward zero.
fn find_difference(part: Expression, inner: Estimate, size: WordSize) -> Inputs? {
  c_type = inner.under(part).c_type
  :shift_right(expression, _) | :division(_, expression, _) =
    part else panic("it lowers an operand")
  operand = Operand { expression, c_type, bits: inner.bits.converted(c_type) }
  match part {
    :shift_right(_, count) => operand.find_any_bit(size.bits, count, false, size)
    :division(:quotient, _, divisor) => operand.find_any_bit(
      size.bits,
      divisor.exponent(),
      false,
      size,
    ) else operand.find_any_bit(0, divisor.exponent(), true, size)
    :division(:remainder, _, divisor) => operand.find_any_bit(0, divisor.exponent(), true, size)
    else => panic("it lowers an operand")
  }
}

// Each bit is a search of its own, since it depends on just a few of the variables' bits.
fn Operand.find_any_bit(
  self,
  start: Size,
  count: Size,
  is_negative: Bool,
  size: WordSize,
) -> Inputs? {
  for position in start..start + count {
    goal = Goal { position, is_negative }
    if goal.is_met(@bits.possible) and @search(goal, Choices.nothing(), size) is some(inputs) {
      return inputs
    }
  }

  none
}

// An estimate can't see that two uses of a variable cancel, so this tries both values of a bit.
fn Operand.search(self, goal: Goal, choices: Choices, size: WordSize) -> Inputs? {
  if @verdict(goal, choices, size) is some(is_met) {
    return if is_met { choices.least() } else { none }
  }

  bit = @deciding_bit(goal, choices, size)
  @search(goal, choices.and_bit(bit, true), size)
    else @search(goal, choices.and_bit(bit, false), size)
}

// Returns none if it depends on bits that haven't been chosen.
fn Operand.verdict(self, goal: Goal, choices: Choices, size: WordSize) -> Bool? {
  bits = gcc.estimate(@expression, choices, size).bits.converted(@c_type)
  if goal.is_met(bits.sure) { true } else if goal.is_met(bits.possible) { none } else { false }
}

// It clears the open bits one by one until there's a verdict, so the last is one that matters.
fn Operand.deciding_bit(self, goal: Goal, choices: Choices, size: WordSize) -> Bit {
  var trial = copy choices
  for bit in 0..max_variables * size.bits {
    if trial.has(bit) { continue }
    trial = trial.and_bit(bit, false)
    if @verdict(goal, trial, size) is not none { return bit }
  }

  panic("an estimate is exact once every bit is chosen")
}

fn Goal.is_met(self, value: Value) -> Bool {
  (value >> @position) & 1 == 1 and (value < 0 or not @is_negative)
}
