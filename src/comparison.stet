// Decides whether two expressions give the same result for every input. A linear form is fixed by
// its result for zero and its results for the single-bit cases, so only those have to be compared.
import big { Nat }
import ./expression { Expression, Inputs, Variable }
import ./linear { Case, Linear, Unsupported, case_count, case_of, is_set_in, zero_inputs }
import ./method { explains, is_accepted, is_too_long }
import ./word { WordSize, bit_of, two_to }

part proofs/comparison

// Inputs that separate two expressions, and what each gives for them.
pub data Difference { inputs: Inputs, first: Nat, second: Nat }

pub spec fn are_equivalent(first: Expression, second: Expression, size: WordSize) -> Bool {
  every inputs: Inputs { first.value(inputs, size) == second.value(inputs, size) }
}

// Whether the two agree on all inputs that have no bit set at this position or above.
pub spec fn agree_below(
  first: Expression,
  second: Expression,
  position: Int,
  size: WordSize,
) -> Bool {
  every inputs: Inputs {
    if are_below(inputs, position) { first.value(inputs, size) == second.value(inputs, size) }
  }
}

pub spec fn are_below(inputs: Inputs, position: Int) -> Bool {
  every input in inputs { input.value() < two_to(position) }
}

pub spec fn use_only_bit(inputs: Inputs, position: Int) -> Bool {
  every input in inputs { input.value() == 0 or input.value() == two_to(position) }
}

pub spec fn is_all_zeros(inputs: Inputs) -> Bool {
  every input in inputs { input.value() == 0 }
}

pub fn find_difference(first: Expression, second: Expression, size: WordSize) -> Difference? {
  // There's a verdict if both forms are accepted, and otherwise a reason that's true.
  claim succeeds == (is_accepted(first, size) and is_accepted(second, size))
  claim if fails Unsupported(refusal) {
    explains(refusal, first, size) or explains(refusal, second, size)
  }

  claim if fails TooDeep(_) { is_too_long(first) or is_too_long(second) }

  // Two expressions are only called the same if no input separates them.
  claim if succeeds and result is none { are_equivalent(first, second, size) }

  // A difference comes with words that demonstrate it, and with what each expression gives.
  claim if succeeds and result is some(difference) {
    (every input in difference.inputs { input.value() < two_to(size.bits) })
      and difference.first.value() == first.value(difference.inputs, size)
      and difference.second.value() == second.value(difference.inputs, size)
      and difference.first.value() != difference.second.value()
  }

  // The inputs are all zeros if those will do. Otherwise they use one bit, and no inputs that are
  // made of lower bits would do.
  claim if succeeds and result is some(difference) {
    is_all_zeros(difference.inputs) or any position in 0..size.bits {
      use_only_bit(difference.inputs, position) and agree_below(first, second, position, size)
    }
  }

  (left, right) = (Linear.of(first, size), Linear.of(second, size))
  inputs = try separating_inputs(left, right, size)
  Difference { inputs, first: left.evaluate(inputs, size), second: right.evaluate(inputs, size) }
}

fn separating_inputs(left: Linear, right: Linear, size: WordSize) -> Inputs? {
  claim if result is none {
    every inputs: Inputs { left.value(inputs, size) == right.value(inputs, size) }
  }

  claim if result is some(inputs) {
    (every input in inputs { input.value() < two_to(size.bits) })
      and left.value(inputs, size) != right.value(inputs, size)
  }

  claim if result is some(inputs) {
    is_all_zeros(inputs) or any position in 0..size.bits {
      use_only_bit(inputs, position) and forms_agree_below(left, right, position, size)
    }
  }

  zeros = zero_inputs()
  (left_base, right_base) = (left.evaluate(zeros, size), right.evaluate(zeros, size))
  proof left_base.equals_by_value(right_base)
  if left_base != right_base { return zeros }
  for position in 0..size.bits {
    // The two agree on every single-bit case below this position.
    invariant every done in 0..position { agree_at(left, right, done, size) }

    if separating_case(left, right, position, size) is some(case) {
      inputs = single_bit_inputs(position, case)
      proof single_bit_case_separates(left, right, zeros, inputs, position, case, size)
      prove forms_agree_below(left, right, position, size) by {
        low_cases_decide(left, right, zeros, position, size)
      }

      return inputs
    }
  }

  prove every inputs: Inputs { left.value(inputs, size) == right.value(inputs, size) } by {
    single_bit_cases_decide(left, right, zeros, inputs, size)
  }

  none
}

fn separating_case(left: Linear, right: Linear, position: Size, size: WordSize) -> Case? {
  claim if result is some(case) {
    not agree_on(left, right, position, case, size)
  } else {
    agree_at(left, right, position, size)
  }

  for case in 1..case_count {
    (on_left, on_right) = (left.effect(position, case, size), right.effect(position, case, size))
    proof on_left.equals_by_value(on_right)
    if on_left != on_right { return case }
  }

  none
}

fn single_bit_inputs(position: Size, case: Case) -> Inputs {
  claim is_single_bit_case(result, position, case)

  [
    single_bit_input(position, case, 0),
    single_bit_input(position, case, 1),
    single_bit_input(position, case, 2),
    single_bit_input(position, case, 3),
  ]
}

fn single_bit_input(position: Size, case: Case, variable: Variable) -> Nat {
  if is_set_in(case, variable) { word.single_bit(position) } else { Nat.zero() }
}
