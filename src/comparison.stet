// Decides whether two expressions give the same result for every input. A linear form is fixed by
// its result for zero and its results for the single-bit cases, so only those have to be compared.
import big { Nat }
import ./expression { Expression, Inputs, Variable }
import ./linear { Case, Linear, case_count, is_set_in, zero_inputs }
import ./word { WordSize }

// Inputs that separate two expressions, and what each gives for them.
pub data Difference { inputs: Inputs, first: Nat, second: Nat }

pub fn find_difference(first: Expression, second: Expression, size: WordSize) -> Difference? {
  (left, right) = (Linear.of(first, size), Linear.of(second, size))
  inputs = try separating_inputs(left, right, size)
  Difference { inputs, first: left.evaluate(inputs, size), second: right.evaluate(inputs, size) }
}

fn separating_inputs(left: Linear, right: Linear, size: WordSize) -> Inputs? {
  zeros = zero_inputs()
  if left.evaluate(zeros, size) != right.evaluate(zeros, size) { return zeros }
  for position in 0..size.bits {
    for case in 1..case_count {
      if left.effect(position, case, size) != right.effect(position, case, size) {
        return single_bit_inputs(position, case)
      }
    }
  }

  none
}

fn single_bit_inputs(position: Size, case: Case) -> Inputs {
  [
    single_bit_input(position, case, 0),
    single_bit_input(position, case, 1),
    single_bit_input(position, case, 2),
    single_bit_input(position, case, 3),
  ]
}

fn single_bit_input(position: Size, case: Case, variable: Variable) -> Nat {
  if is_set_in(case, variable) { word.single_bit(position) } else { Nat.zero() }
}
