// Decides whether two expressions give the same result for every input. It takes the variables'
// bits one at a time, from the lowest, and checks that setting each adds as much to one as to the
// other.
import big { Nat }
import ./bits { Bit }
import ./expression { Expression, Inputs, Variable, max_variables }
import ./linear { Linear, Unsupported }
import ./method { explains, is_accepted, is_too_long }
import ./summands { Summand, add_summands, effect_of }
import ./word { WordSize, bit_of, two_to }

// Inputs that separate two expressions, and what each gives for them.
pub data Difference { inputs: Inputs, first: Nat, second: Nat }

pub spec fn are_equivalent(first: Expression, second: Expression, size: WordSize) -> Bool {
  every inputs: Inputs { first.value(inputs, size) == second.value(inputs, size) }
}

// At the highest position where they differ, the last variable that differs has 0 in the lesser.
pub spec fn is_less(lesser: Inputs, greater: Inputs, size: WordSize) -> Bool {
  any position in 0..size.bits {
    any variable in 0..max_variables {
      not bit_of(lesser[variable].value(), position)
        and bit_of(greater[variable].value(), position)
        and agree_above(lesser, greater, position, variable, size)
    }
  }
}

pub spec fn agree_above(
  one: Inputs,
  other: Inputs,
  position: Int,
  variable: Int,
  size: WordSize,
) -> Bool {
  every higher in position..size.bits {
    every later in 0..max_variables {
      if higher > position or later > variable {
        bit_of(one[later].value(), higher) == bit_of(other[later].value(), higher)
      }
    }
  }
}

pub fn find_difference(first: Expression, second: Expression, size: WordSize) -> Difference? {
  // There's a verdict if both forms are accepted, and otherwise a reason that's true.
  claim succeeds == (is_accepted(first, size) and is_accepted(second, size))
  claim if fails Unsupported(refusal) {
    explains(refusal, first, size) or explains(refusal, second, size)
  }

  claim if fails TooDeep(_) { is_too_long(first) or is_too_long(second) }

  // Two expressions are only called the same if no input separates them.
  claim if succeeds and result is none { are_equivalent(first, second, size) }

  // A difference comes with words that demonstrate it, and with what each expression gives.
  claim if succeeds and result is some(difference) {
    (every input in difference.inputs { input.value() < two_to(size.bits) })
      and difference.first.value() == first.value(difference.inputs, size)
      and difference.second.value() == second.value(difference.inputs, size)
      and difference.first.value() != difference.second.value()
  }

  // No lesser inputs would do.
  claim if succeeds and result is some(difference) {
    every inputs: Inputs {
      if is_less(inputs, difference.inputs, size) {
        first.value(inputs, size) == second.value(inputs, size)
      }
    }
  }

  (left, right) = (Linear.of(first, size), Linear.of(second, size))
  ones = try separating_bits(left, right, size)
  Difference {
    inputs: [
      input(0, ones, size),
      input(1, ones, size),
      input(2, ones, size),
      input(3, ones, size),
    ],
    first: left.evaluate(ones, size),
    second: right.evaluate(ones, size),
  }
}

fn separating_bits(left: Linear, right: Linear, size: WordSize) -> List<Bit>? {
  if left.evaluate([], size) != right.evaluate([], size) { return some([]) }

  var gap = List<Summand>()
  add_summands(edit gap, Nat.from_u64(1), left, size)
  add_summands(edit gap, size.all_ones(), right, size)
  for top in 0..max_variables * size.bits {
    effect = effect_of(top, gap, size)
    if effect.polynomial.least_nonzero(effect.scale, size) is some(lower) { return lower + [top] }
  }

  none
}

fn input(variable: Variable, ones: [Bit], size: WordSize) -> Nat {
  Linear.bitwise(:variable(variable)).evaluate(ones, size)
}
