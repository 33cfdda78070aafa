// The least and greatest values that gcc may give, and so whether a signed type can overflow. Like
// an estimate, it's for an expression that's accepted, at up to 64 bits.
import ./bits { Bit, bit_at }
import ./c_types { Value, apply }
import ./expression { Expression, Inputs, Operator, max_variables }
import ./gcc { Estimate }
import ./known_bits { Choices, KnownBits }
import ./linear { is_set_in }
import ./word { WordSize }

// How many operators the search for an overflow may work out, which takes under a second.
const search_effort = 10_000_000

// Whether any part overflows. It's `possible` if the ranges can't tell.
pub type Overflow = impossible | possible | certain

pub data Range { estimate: Estimate, low: Value, high: Value, overflow: Overflow }

pub type Finding = always_fits | overflows(Inputs) | gave_up

pub fn range_of(expression: Expression, choices: Choices, size: WordSize) -> Range {
  match expression {
    :number(_) | :variable(_) => of_bits(gcc.estimate(expression, choices, size), :impossible)
    :negate(operand)
      | :complement(operand)
      | :shift_left(operand, _)
      | :shift_right(operand, _)
      | :division(_, operand, _) => range_of(operand, choices, size).under(expression)
    :binary(operator, left, right) =>
      range_of(left, choices, size).combined(operator, range_of(right, choices, size))
  }
}

// Takes the range of an operation's only operand, and gives that of the operation.
pub fn Range.under(self, operation: Expression) -> Range {
  estimate = @estimate.under(operation)
  match operation {
    :negate(_) => between(-@high, -@low, estimate, @overflow)
    :complement(_) => between(-@high - 1, -@low - 1, estimate, @overflow)
    :shift_left(_, count) => between(@low * (1 << count), @high * (1 << count), estimate, @overflow)
    else => of_bits(estimate, @overflow)
  }
}

pub fn Range.combined(self, operator: Operator, other: Range) -> Range {
  (estimate, earlier) =
    (@estimate.combined(operator, other.estimate), worse(@overflow, other.overflow))
  if operator is :logic(_) or not estimate.c_type.is_signed() { return of_bits(estimate, earlier) }

  // A sum, a difference or a product is least and greatest at the ends of its operands' ranges.
  (a, b) = (apply(operator, @low, other.low), apply(operator, @low, other.high))
  (c, d) = (apply(operator, @high, other.low), apply(operator, @high, other.high))
  between(min(min(a, b), min(c, d)), max(max(a, b), max(c, d)), estimate, earlier)
}

// `low` and `high` are the operation's bounds with nothing wrapped.
fn between(low: i128, high: i128, estimate: Estimate, earlier: Overflow) -> Range {
  if not estimate.c_type.is_signed() { return of_bits(estimate, earlier) }
  limit: i128 = if estimate.c_type is :int { 1 << 31 } else { 1 << 63 }
  if -limit <= low <= high < limit { return Range { estimate, low, high, overflow: earlier } }
  of_bits(
    estimate,
    worse(earlier, if high < -limit or low >= limit { :certain } else { :possible }),
  )
}

// Setting a bit makes a value greater, unless that's its sign.
fn of_bits(estimate: Estimate, overflow: Overflow) -> Range {
  KnownBits { sure, possible } = estimate.bits
  if (sure < 0) == (possible < 0) {
    return Range { estimate, low: sure, high: possible, overflow }
  }

  Range { estimate, low: Int.min_value(), high: Int.max_value(), overflow }
}

fn worse(one: Overflow, other: Overflow) -> Overflow {
  if Int(one) < Int(other) { other } else { one }
}

// Its effort is limited, so it may give up.
pub fn find_overflow(expression: Expression, variables: Size, size: WordSize) -> Finding {
  var open = List<Bit>()
  for position in reverse 0..size.bits {
    for variable in 0..variables { open.push(bit_at(position, variable)) }
  }

  // Most sums are least and greatest where each variable is all zeros or all ones.
  for case in 0..1 << variables {
    var corner = Choices.nothing()
    for bit in open {
      corner = corner.and_bit(bit, is_set_in(case, bit % max_variables))
    }

    if range_of(expression, corner, size).overflow is :certain { return :overflows(corner.least()) }
  }

  var steps = search_effort / (expression.operator_count() + 1)
  search(expression, Choices.nothing(), open, edit steps, size)
}

// `open` has the bits that are still to be chosen, with the highest first, since they narrow the
// ranges most.
fn search(
  expression: Expression,
  choices: Choices,
  open: [Bit],
  edit steps: Int,
  size: WordSize,
) -> Finding {
  if steps == 0 { return :gave_up }
  steps -= 1
  match range_of(expression, choices, size).overflow {
    :impossible => :always_fits
    :certain => :overflows(choices.least())
    :possible => match search(
      expression,
      choices.and_bit(open[0], true),
      open[1..],
      edit steps,
      size,
    ) {
      :always_fits =>
        search(expression, choices.and_bit(open[0], false), open[1..], edit steps, size)
      other => other
    }
  }
}
