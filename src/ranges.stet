// The least and greatest values that gcc may give, and so whether a signed type can overflow. Like
// an estimate, it's for an expression that's accepted, at up to 64 bits.
import big
import ./c_types { Value }
import ./c_values { divides_as_shifts_do, operand_of, overflows, type_in_c, value_in_c }
import ./choices { Choices }
import ./expression { Expression, Inputs, Operator }
import ./gcc { Estimate }
import ./known_bits { Count, KnownBits }
import ./word { WordSize, two_to }

part proofs/ranges

// Whether any part overflows. It's `possible` if the ranges can't tell.
pub type Overflow = impossible | possible | certain

pub data Range { estimate: Estimate, low: Value, high: Value, overflow: Overflow }

pub fn range_of(expression: Expression, choices: Choices, size: WordSize) -> Range {
  claim result.estimate.c_type.in_c() == type_in_c(expression, size)
  claim every inputs: Inputs {
    if choices.allows(inputs) and divides_as_shifts_do(expression, inputs, size) {
      result.describes(expression, inputs, size)
    }
  } by {
    c_values.value_is_converted(expression, inputs, size)
  }

  match expression {
    :number(_) | :variable(_) => of_bits(gcc.estimate(expression, choices, size), :impossible)
    :negate(operand)
      | :complement(operand)
      | :shift_left(operand, _)
      | :shift_right(operand, _)
      | :division(_, operand, _) => range_of(operand, choices, size).under(expression)
    :binary(operator, left, right) =>
      range_of(left, choices, size).combined(operator, range_of(right, choices, size))
  }
}

// Takes the range of an operation's only operand, and gives that of the operation.
pub fn Range.under(self, operation: Expression) -> Range {
  claim result.estimate == @estimate.under(operation)
  claim every size: WordSize {
    every inputs: Inputs {
      if divides_as_shifts_do(operation, inputs, size)
          and @describes(operand_of(operation), inputs, size) {
        result.describes(operation, inputs, size)
      }
    }
  } by {
    if operation is :shift_left(operand, count) and count < 64 {
      big.power_of_two_is_shift(count)

      // A left shift is a product, so it keeps the bounds in order.
      product_is_bounded(
        @low,
        value_in_c(operand, inputs, size),
        @high,
        1 << count,
        1 << count,
        1 << count,
      )
    }
  }

  estimate = @estimate.under(operation)
  match operation {
    :negate(_) => between(-@high, -@low, estimate, @overflow)
    :complement(_) => between(-@high - 1, -@low - 1, estimate, @overflow)
    :shift_left(_, count) => between(@low * (1 << count), @high * (1 << count), estimate, @overflow)
    else => of_bits(estimate, @overflow)
  }
}

pub fn Range.combined(self, operator: Operator, other: Range) -> Range {
  claim result.estimate.c_type == @estimate.c_type.common_with(other.estimate.c_type)
  claim every left: Value {
    every right: Value {
      if @covers(left) and other.covers(right) {
        result.follows(operator.exact(left, right), worse(@overflow, other.overflow))
      }
    }
  } by {
    product_is_bounded(@low, left, @high, other.low, right, other.high)
    if operator is :logic(logic) { c_values.logic_stays_in_range(logic, left, right) }
  }

  estimate = @estimate.combined(operator, other.estimate)
  earlier = worse(@overflow, other.overflow)
  match operator {
    :add => between(@low + other.low, @high + other.high, estimate, earlier)
    :subtract => between(@low - other.high, @high - other.low, estimate, earlier)
    :multiply if estimate.c_type.is_signed() => {
      (a, b, c, d) = (@low * other.low, @low * other.high, @high * other.low, @high * other.high)
      between(min(min(a, b), min(c, d)), max(max(a, b), max(c, d)), estimate, earlier)
    }
    :multiply | :logic(_) => of_bits(estimate, earlier)
  }
}

// `low` and `high` are the operation's bounds with nothing wrapped.
fn between(low: i128, high: i128, estimate: Estimate, earlier: Overflow) -> Range {
  claim result.estimate == estimate
  claim every number: i128 {
    if low <= number <= high and estimate.bits.covers(estimate.c_type.in_c().converted(number)) {
      result.follows(number, earlier)
    }
  }

  c_type = estimate.c_type
  if c_type.least <= low <= high <= c_type.greatest {
    return Range { estimate, low, high, overflow: earlier }
  }

  if not c_type.is_signed() { return of_bits(estimate, earlier) }
  is_outside = high < c_type.least or low > c_type.greatest
  of_bits(estimate, worse(earlier, if is_outside { :certain } else { :possible }))
}

// Setting a bit makes a value greater, unless that's its sign.
fn of_bits(estimate: Estimate, overflow: Overflow) -> Range {
  claim result.estimate == estimate and result.overflow == overflow
  claim every value: Value {
    if estimate.bits.covers(value) and estimate.c_type.in_c().holds(value) { result.covers(value) }
  }

  KnownBits { sure, possible } = estimate.bits
  if (sure < 0) == (possible < 0) {
    return Range { estimate, low: sure, high: possible, overflow }
  }

  Range { estimate, low: estimate.c_type.least, high: estimate.c_type.greatest, overflow }
}

fn worse(one: Overflow, other: Overflow) -> Overflow {
  if Int(one) < Int(other) { other } else { one }
}
