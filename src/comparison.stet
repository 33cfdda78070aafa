// Decides whether two expressions give the same result for every input. It takes the variables'
// bits one at a time, from the lowest, and checks that setting each adds as much to one as to the
// other.
import big { Nat }
import ./acceptance { accept }
import ./bits { Bit, Listing, falls_short, has_just, is_set, ones_below, ones_of }
import ./expression { Expression, Inputs, Variable, max_variables }
import ./linear { Linear }
import ./method { explains, is_accepted, is_too_long }
import ./refusals { Unsupported }
import ./summands { Effect, Summand, add_summands, effect_of, total, with_multiple }
import ./polynomial { Polynomial }
import ./word { WordSize, bit_of, two_to }

part proofs/comparison

// Inputs that separate two expressions, and what each gives for them.
pub data Difference { inputs: Inputs, first: Nat, second: Nat }

pub spec fn are_equivalent(first: Expression, second: Expression, size: WordSize) -> Bool {
  every inputs: Inputs { first.value(inputs, size) == second.value(inputs, size) }
}

// At the highest position where they differ, the last variable that differs has 0 in the lesser.
pub spec fn is_less(lesser: Inputs, greater: Inputs, size: WordSize) -> Bool {
  any position in 0..size.bits {
    any variable in 0..max_variables {
      not bit_of(lesser[variable].value(), position)
        and bit_of(greater[variable].value(), position)
        and agree_above(lesser, greater, position, variable, size)
    }
  }
}

pub spec fn agree_above(
  one: Inputs,
  other: Inputs,
  position: Int,
  variable: Int,
  size: WordSize,
) -> Bool {
  every higher in position..size.bits {
    every later in 0..max_variables {
      if higher > position or later > variable {
        bit_of(one[later].value(), higher) == bit_of(other[later].value(), higher)
      }
    }
  }
}

pub fn find_difference(first: Expression, second: Expression, size: WordSize) -> Difference? {
  // There's a verdict if both forms are accepted, and otherwise a reason that's true.
  claim succeeds == (is_accepted(first, size) and is_accepted(second, size))
  claim if fails Unsupported(refusal) {
    explains(refusal, first, size) or explains(refusal, second, size)
  }

  claim if fails TooDeep(_) { is_too_long(first) or is_too_long(second) }

  // Two expressions are only called the same if no input separates them.
  claim if succeeds and result is none { are_equivalent(first, second, size) }

  // A difference comes with words that demonstrate it, and with what each expression gives.
  claim if succeeds and result is some(difference) {
    (every input in difference.inputs { input.value() < two_to(size.bits) })
      and difference.first.value() == first.value(difference.inputs, size)
      and difference.second.value() == second.value(difference.inputs, size)
      and difference.first.value() != difference.second.value()
  }

  // No lesser inputs would do.
  claim if succeeds and result is some(difference) {
    every inputs: Inputs {
      if is_less(inputs, difference.inputs, size) {
        first.value(inputs, size) == second.value(inputs, size)
      }
    }
  }

  (left, right) = (accept(first, size), accept(second, size))
  ones = try separating_bits(left, right, size)
  inputs = inputs_with(ones, size)
  proof listed_bits_decide(left, inputs, ones, size)
  proof listed_bits_decide(right, inputs, ones, size)
  prove every lesser: Inputs {
    if is_less(lesser, inputs, size) { left.value(lesser, size) == right.value(lesser, size) }
  } by {
    lesser_falls_short(lesser, inputs, ones, size)
  }

  Difference { inputs, first: left.evaluate(ones, size), second: right.evaluate(ones, size) }
}

// The bits that are set in the least inputs that separate the two.
fn separating_bits(left: Linear, right: Linear, size: WordSize) -> List<Bit>? {
  claim if result is some(ones) {
    are_least(ones, left, right, size)
  } else {
    every inputs: Inputs { left.value(inputs, size) == right.value(inputs, size) }
  }

  (left_base, right_base) = (left.evaluate([], size), right.evaluate([], size))
  proof left_base.equals_by_value(right_base)
  if left_base != right_base {
    proof zeros_are_least(left, right, size)
    return some([])
  }

  gap = gap_between(left, right, size)
  for top in 0..max_variables * size.bits {
    // The two agree on all inputs that have only lower bits.
    invariant every inputs: Inputs { is_closed(gap, ones_below(inputs, top), size) }

    Effect { polynomial, scale } = effect_of(top, gap, size)
    proof effect_decides(gap, top, polynomial, scale, size)
    if polynomial.least_nonzero(scale, size) is some(lower) {
      proof first_effect_is_least(left, right, gap, top, polynomial, scale, lower, size)
      return lower + [top]
    }
  }

  none
}

// The summands of `left - right`.
fn gap_between(left: Linear, right: Linear, size: WordSize) -> List<Summand> {
  claim is_gap(result, left, right, size)

  var gap = List<Summand>()
  add_summands(edit gap, Nat.from_u64(1), left, size)
  spec on_left = gap
  add_summands(edit gap, size.all_ones(), right, size)
  prove every list: Listing {
    is_closed(gap, list.ones, size) == agree_on(left, right, list.ones, size)
  } by {
    gap_is_difference(
      total(on_left, list.ones, size),
      left.shares(list.ones, size.bits),
      right.shares(list.ones, size.bits),
      size,
    )
  }

  gap
}

fn inputs_with(ones: [Bit], size: WordSize) -> Inputs {
  claim has_just(result, ones, max_variables * size.bits)
  claim every input in result { input.value() < two_to(size.bits) }

  [
    input_with(0, ones, size),
    input_with(1, ones, size),
    input_with(2, ones, size),
    input_with(3, ones, size),
  ]
}

fn input_with(variable: Variable, ones: [Bit], size: WordSize) -> Nat {
  claim result.value() < two_to(size.bits)
  claim every bit: Bit {
    if bit < max_variables * size.bits and bit % max_variables == variable {
      bit_of(result.value(), bit / max_variables) == ones.has(bit)
    }
  } by {
    linear.shares_are_bits(:variable(variable), ones, size.bits, bit / max_variables)
  }

  proof linear.shares_fit(:variable(variable), ones, size.bits)
  Linear.bitwise(:variable(variable)).evaluate(ones, size)
}
