// Inputs that are known in part. A search narrows them by choosing one bit at a time.
import big { Nat }
import ./bits { Bit }
import ./c_values
import ./expression { Inputs, Variable, max_variables }
import ./known_bits { Count, KnownBits, is_between }
import ./word { WordSize, two_to }

part proofs/choices

// Inputs of up to 64 bits, of which some bits have been chosen. At first, none has.
pub type Choices {
  ones: [u64; max_variables] = [0; max_variables],
  zeros: [u64; max_variables] = [0; max_variables],
}

pub spec fn Choices.allows(self, inputs: Inputs) -> Bool {
  every variable in 0..max_variables {
    is_between(@ones[variable], lowest_64(inputs, variable), @ones[variable] | ~@zeros[variable])
  }
}

pub fn Choices.nothing() -> Choices {
  claim every inputs: Inputs { result.allows(inputs) }

  Choices {}
}

pub fn Choices.bits_of(self, variable: Variable, size: WordSize) -> KnownBits {
  claim every inputs: Inputs {
    if @allows(inputs) { result.covers(size.wrapped(inputs[variable].value())) }
  } by {
    c_values.wraps_further(inputs[variable].value(), WordSize { bits: 64 }, size)
    prove two_to(64) == 1 << 64
    prove size.wrapped(lowest_64(inputs, variable))
      == lowest_64(inputs, variable).floor_mod(two_to(size.bits))
  }

  chosen = KnownBits { sure: @ones[variable], possible: @ones[variable] | ~@zeros[variable] }
  chosen.below(size.bits)
}

pub fn Choices.has(self, bit: Bit) -> Bool {
  variable = bit % max_variables
  ((@ones[variable] | @zeros[variable]) >> (bit / max_variables)) & 1 == 1
}

pub fn Choices.and_bit(self, bit: Bit, is_set: Bool) -> Choices {
  claim every inputs: Inputs {
    if @allows(inputs) and has_one(inputs, bit) == is_set { result.allows(inputs) }
  } by {
    bit_can_be_chosen(
      @ones[bit % max_variables],
      @zeros[bit % max_variables],
      u64(lowest_64(inputs, bit % max_variables)),
      bit / max_variables,
    )
  }

  var more = copy self
  (variable, mask) = (bit % max_variables, u64(1) << (bit / max_variables))
  if is_set { more.ones[variable] |= mask } else { more.zeros[variable] |= mask }
  more
}

// The inputs that have a zero wherever nothing has been chosen.
pub fn Choices.least(self) -> Inputs {
  claim @allows(result)

  [Nat.from_u64(@ones[0]), Nat.from_u64(@ones[1]), Nat.from_u64(@ones[2]), Nat.from_u64(@ones[3])]
}
