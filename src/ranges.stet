// The least and greatest values that gcc may give, and so whether a signed type can overflow. Like
// an estimate, it's for an expression that's accepted, at up to 64 bits.
import big
import ./bits { Bit, bit_at }
import ./c_types { Value }
import ./c_values { can_overflow, is_plain, operand_of, overflows, type_in_c, value_in_c }
import ./expression { Expression, Inputs, Operator, max_variables }
import ./gcc { Estimate }
import ./known_bits { Choices, Count, KnownBits }
import ./linear { is_set_in }
import ./method
import ./word { WordSize, two_to }

part proofs/ranges

// How many operators the search for an overflow may work out, which takes under a second.
const search_effort = 10_000_000

// Whether any part overflows. It's `possible` if the ranges can't tell.
pub type Overflow = impossible | possible | certain

pub data Range { estimate: Estimate, low: Value, high: Value, overflow: Overflow }

pub type Finding = always_fits | overflows(Inputs) | gave_up

pub fn range_of(expression: Expression, choices: Choices, size: WordSize) -> Range {
  claim result.estimate.c_type.in_c() == type_in_c(expression, size)
  claim every inputs: Inputs {
    if choices.allows(inputs) and is_plain(expression, inputs, size) {
      result.describes(expression, inputs, size)
    }
  } by {
    c_values.value_is_converted(expression, inputs, size)
  }

  match expression {
    :number(_) | :variable(_) => of_bits(gcc.estimate(expression, choices, size), :impossible)
    :negate(operand)
      | :complement(operand)
      | :shift_left(operand, _)
      | :shift_right(operand, _)
      | :division(_, operand, _) => range_of(operand, choices, size).under(expression)
    :binary(operator, left, right) =>
      range_of(left, choices, size).combined(operator, range_of(right, choices, size))
  }
}

// Takes the range of an operation's only operand, and gives that of the operation.
pub fn Range.under(self, operation: Expression) -> Range {
  claim result.estimate == @estimate.under(operation)
  claim every size: WordSize {
    every inputs: Inputs {
      if is_plain(operation, inputs, size) and @describes(operand_of(operation), inputs, size) {
        result.describes(operation, inputs, size)
      }
    }
  } by {
    if operation is :shift_left(operand, count) and count < 64 {
      big.power_of_two_is_shift(count)
      product_is_bounded(
        @low,
        value_in_c(operand, inputs, size),
        @high,
        1 << count,
        1 << count,
        1 << count,
      )
    }
  }

  estimate = @estimate.under(operation)
  match operation {
    :negate(_) => between(-@high, -@low, estimate, @overflow)
    :complement(_) => between(-@high - 1, -@low - 1, estimate, @overflow)
    :shift_left(_, count) => between(@low * (1 << count), @high * (1 << count), estimate, @overflow)
    else => of_bits(estimate, @overflow)
  }
}

pub fn Range.combined(self, operator: Operator, other: Range) -> Range {
  claim result.estimate.c_type == @estimate.c_type.common_with(other.estimate.c_type)
  claim every left: Value {
    every right: Value {
      if @covers(left) and other.covers(right) {
        result.follows(operator.exact(left, right), worse(@overflow, other.overflow))
      }
    }
  } by {
    product_is_bounded(@low, left, @high, other.low, right, other.high)
    if operator is :logic(logic) { c_values.logic_stays_in_range(logic, left, right) }
  }

  estimate = @estimate.combined(operator, other.estimate)
  earlier = worse(@overflow, other.overflow)
  match operator {
    :add => between(@low + other.low, @high + other.high, estimate, earlier)
    :subtract => between(@low - other.high, @high - other.low, estimate, earlier)
    :multiply if estimate.c_type.is_signed() => {
      (a, b, c, d) = (@low * other.low, @low * other.high, @high * other.low, @high * other.high)
      between(min(min(a, b), min(c, d)), max(max(a, b), max(c, d)), estimate, earlier)
    }
    :multiply | :logic(_) => of_bits(estimate, earlier)
  }
}

// `low` and `high` are the operation's bounds with nothing wrapped.
fn between(low: i128, high: i128, estimate: Estimate, earlier: Overflow) -> Range {
  claim result.estimate == estimate
  claim every number: i128 {
    if low <= number <= high and estimate.bits.covers(estimate.c_type.in_c().converted(number)) {
      result.follows(number, earlier)
    }
  }

  c_type = estimate.c_type
  if c_type.least <= low <= high <= c_type.greatest {
    return Range { estimate, low, high, overflow: earlier }
  }

  if not c_type.is_signed() { return of_bits(estimate, earlier) }
  is_outside = high < c_type.least or low > c_type.greatest
  of_bits(estimate, worse(earlier, if is_outside { :certain } else { :possible }))
}

// Setting a bit makes a value greater, unless that's its sign.
fn of_bits(estimate: Estimate, overflow: Overflow) -> Range {
  claim result.estimate == estimate and result.overflow == overflow
  claim every value: Value {
    if estimate.bits.covers(value) and estimate.c_type.in_c().holds(value) { result.covers(value) }
  }

  KnownBits { sure, possible } = estimate.bits
  if (sure < 0) == (possible < 0) {
    return Range { estimate, low: sure, high: possible, overflow }
  }

  Range { estimate, low: estimate.c_type.least, high: estimate.c_type.greatest, overflow }
}

fn worse(one: Overflow, other: Overflow) -> Overflow {
  if Int(one) < Int(other) { other } else { one }
}

// Its effort is limited, so it may give up.
pub fn find_overflow(expression: Expression, variables: Size, size: WordSize) -> Finding {
  proved require size.bits <= 64, method.is_accepted(expression, size)
  claim if result is :always_fits { not can_overflow(expression, size) }
  claim if result is :overflows(inputs) { overflows(expression, inputs, size) }

  proof is_always_plain(expression, size)
  var open = List<Bit>()
  for position in reverse 0..size.bits {
    for variable in 0..variables { open.push(bit_at(position, variable)) }
  }

  // Most sums are least and greatest where each variable is all zeros or all ones.
  for case in 0..1 << variables {
    var corner = Choices.nothing()
    for bit in open {
      corner = corner.and_bit(bit, is_set_in(case, bit % max_variables))
    }

    if range_of(expression, corner, size).overflow is :certain { return :overflows(corner.least()) }
  }

  var steps = search_effort / (expression.operator_count() + 1)
  search(expression, Choices.nothing(), open, edit steps, size)
}

// `open` has the bits that are still to be chosen, with the highest first, since they narrow the
// ranges most.
fn search(
  expression: Expression,
  choices: Choices,
  open: [Bit],
  edit steps: Int,
  size: WordSize,
) -> Finding {
  proved require every inputs: Inputs { is_plain(expression, inputs, size) }
  claim if result is :always_fits {
    every inputs: Inputs {
      if choices.allows(inputs) { not overflows(expression, inputs, size) }
    }
  }

  claim if result is :overflows(inputs) { overflows(expression, inputs, size) }

  if steps == 0 { return :gave_up }
  steps -= 1
  overflow = range_of(expression, choices, size).overflow
  if overflow is :impossible { return :always_fits }
  if overflow is :certain { return :overflows(choices.least()) }
  with_one = search(expression, choices.and_bit(open[0], true), open[1..], edit steps, size)
  if with_one is not :always_fits { return with_one }
  search(expression, choices.and_bit(open[0], false), open[1..], edit steps, size)
}
