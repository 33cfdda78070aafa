// Searches for inputs that make an expression overflow a signed type. It's for an expression that's
// accepted, at up to 64 bits.
import ./bits { Bit, bit_at }
import ./c_values { can_overflow, divides_as_shifts_do, overflows }
import ./choices { Choices }
import ./expression { Expression, Inputs, max_variables }
import ./linear { is_set_in }
import ./method
import ./ranges { range_of }
import ./word { WordSize }

// How many operators the search for an overflow may work out, which takes under a second.
const search_effort = 10_000_000

pub type Finding = always_fits | overflows(Inputs) | gave_up

// Its effort is limited, so it may give up.
pub fn find_overflow(expression: Expression, variables: Size, size: WordSize) -> Finding {
  proved require size.bits <= 64, method.is_accepted(expression, size)
  claim if result is :always_fits { not can_overflow(expression, size) }
  claim if result is :overflows(inputs) { overflows(expression, inputs, size) }

  proof accepted_divides_as_shifts_do(expression, size)
  var open = List<Bit>()
  for position in reverse 0..size.bits {
    for variable in 0..variables { open.push(bit_at(position, variable)) }
  }

  // Most sums are least and greatest where each variable is all zeros or all ones.
  for case in 0..1 << variables {
    var corner = Choices.nothing()
    for bit in open {
      corner = corner.and_bit(bit, is_set_in(case, bit % max_variables))
    }

    if range_of(expression, corner, size).overflow is :certain { return :overflows(corner.least()) }
  }

  var steps = search_effort / (expression.operator_count() + 1)
  search(expression, Choices.nothing(), open, edit steps, size)
}

// `open` has the bits that are still to be chosen, with the highest first, since they narrow the
// ranges most.
fn search(
  expression: Expression,
  choices: Choices,
  open: [Bit],
  edit steps: Int,
  size: WordSize,
) -> Finding {
  proved require every inputs: Inputs { divides_as_shifts_do(expression, inputs, size) }
  claim if result is :always_fits {
    every inputs: Inputs {
      if choices.allows(inputs) { not overflows(expression, inputs, size) }
    }
  }

  claim if result is :overflows(inputs) { overflows(expression, inputs, size) }

  if steps == 0 { return :gave_up }
  steps -= 1
  overflow = range_of(expression, choices, size).overflow
  if overflow is :impossible { return :always_fits }
  if overflow is :certain { return :overflows(choices.least()) }
  with_one = search(expression, choices.and_bit(open[0], true), open[1..], edit steps, size)
  if with_one is not :always_fits { return with_one }
  search(expression, choices.and_bit(open[0], false), open[1..], edit steps, size)
}

proof fn accepted_divides_as_shifts_do(expression: Expression, size: WordSize) {
  require size.bits <= 64, method.is_accepted(expression, size)
  claim every inputs: Inputs { divides_as_shifts_do(expression, inputs, size) } by {
    c_values.agrees_with_c(expression, inputs, size)
  }
}
