// What's known of a value's bits, when the inputs are only known in part.
import big { Nat }
import ./bits { Bit }
import ./c_types { Type, Value }
import ./expression { Inputs, Logic, Variable, max_variables }
import ./word { WordSize }

// The bits that are always set, and those that may be. A negative value has ones all the way up.
pub data KnownBits { sure: Value, possible: Value }

pub fn KnownBits.exactly(value: Value) -> KnownBits { KnownBits { sure: value, possible: value } }

pub fn KnownBits.is_exact(self) -> Bool { @sure == @possible }

// A conversion only drops and copies bits, so it can be applied to each bound.
pub fn KnownBits.of_type(c_type: Type, sure: i128, possible: i128) -> KnownBits {
  KnownBits { sure: c_type.convert(sure), possible: c_type.convert(possible) }
}

pub fn KnownBits.converted(self, c_type: Type) -> KnownBits {
  KnownBits.of_type(c_type, @sure, @possible)
}

pub fn KnownBits.complemented(self, c_type: Type) -> KnownBits {
  KnownBits.of_type(c_type, ~@possible, ~@sure)
}

pub fn KnownBits.shifted_left(self, count: Size, c_type: Type) -> KnownBits {
  KnownBits.of_type(c_type, @sure * (1 << count), @possible * (1 << count))
}

pub fn KnownBits.shifted_right(self, count: Size) -> KnownBits {
  KnownBits { sure: @sure >> count, possible: @possible >> count }
}

pub fn KnownBits.below(self, count: Size) -> KnownBits {
  KnownBits { sure: @sure & ((1 << count) - 1), possible: @possible & ((1 << count) - 1) }
}

pub fn KnownBits.combined(self, logic: Logic, other: KnownBits, c_type: Type) -> KnownBits {
  match logic {
    :bit_and => KnownBits.of_type(c_type, @sure & other.sure, @possible & other.possible)
    :bit_or => KnownBits.of_type(c_type, @sure | other.sure, @possible | other.possible)
    :bit_xor => KnownBits.of_type(
      c_type,
      (@sure & ~other.possible) | (other.sure & ~@possible),
      (@possible & ~other.sure) | (other.possible & ~@sure),
    )
  }
}

// Inputs of up to 64 bits, of which some bits have been chosen. At first, none has.
pub type Choices {
  ones: [u64; max_variables] = [0; max_variables],
  zeros: [u64; max_variables] = [0; max_variables],
}

pub fn Choices.nothing() -> Choices { Choices {} }

pub fn Choices.bits_of(self, variable: Variable, size: WordSize) -> KnownBits {
  KnownBits { sure: @ones[variable], possible: @ones[variable] | ~@zeros[variable] }.below(
    size.bits
  )
}

pub fn Choices.has(self, bit: Bit) -> Bool {
  variable = bit % max_variables
  ((@ones[variable] | @zeros[variable]) >> (bit / max_variables)) & 1 == 1
}

pub fn Choices.and_bit(self, bit: Bit, is_set: Bool) -> Choices {
  var more = copy self
  (variable, mask) = (bit % max_variables, u64(1) << (bit / max_variables))
  if is_set { more.ones[variable] |= mask } else { more.zeros[variable] |= mask }
  more
}

// The inputs that have a zero wherever nothing has been chosen.
pub fn Choices.least(self) -> Inputs {
  [Nat.from_u64(@ones[0]), Nat.from_u64(@ones[1]), Nat.from_u64(@ones[2]), Nat.from_u64(@ones[3])]
}
