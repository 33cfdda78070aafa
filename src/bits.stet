// Numbers the bits of all the variables together, by position and then by variable. Of two inputs,
// the lesser is then the one that lacks the highest bit in which they differ.
import ./expression { Inputs, Variable, max_variables }
import ./word { WordSize, bit_of }

pub type Bit = Int where 0 <= it <= 1 << 60

pub fn bit_at(position: Size, variable: Variable) -> Bit { max_variables * position + variable }

pub spec fn is_set(inputs: Inputs, bit: Int) -> Bool {
  bit >= 0 and bit_of(inputs[bit % max_variables].value(), bit / max_variables)
}

// A list of any length, for claims about every one. A word may have more bits than a List can hold.
pub spec data Listing { ones: [Bit] }

pub spec fn is_among(bit: Int, ones: [Bit]) -> Bool { 0 <= bit <= 1 << 60 and ones.has(bit) }

// The inputs' bits below the limit.
pub spec fn ones_below(inputs: Inputs, limit: Int) -> [Bit] {
  decreases limit
  claim every bit: Bit { result.has(bit) == (bit < limit and is_set(inputs, bit)) }

  if limit <= 0 { return [] }
  lower = ones_below(inputs, limit - 1)
  if limit - 1 <= 1 << 60 and is_set(inputs, limit - 1) { lower + [limit - 1] } else { lower }
}

pub spec fn ones_of(inputs: Inputs, size: WordSize) -> [Bit] {
  ones_below(inputs, max_variables * size.bits)
}

// Whether the inputs have just these bits below the limit.
pub spec fn has_just(inputs: Inputs, ones: [Bit], limit: Int) -> Bool {
  every bit: Bit {
    if bit < limit { is_set(inputs, bit) == ones.has(bit) }
  }
}

// Whether the inputs lack the bit `missing` of `ones`, and have no higher one that `ones` lacks.
pub spec fn falls_short(inputs: Inputs, ones: [Bit], missing: Bit, limit: Int) -> Bool {
  ones.has(missing) and not is_set(inputs, missing) and every bit: Bit {
    if missing < bit < limit and is_set(inputs, bit) { ones.has(bit) }
  }
}

pub proof fn clear_bits_add_nothing(inputs: Inputs, low: Bit, limit: Bit) {
  require low <= limit,
    every bit: Bit {
      if low <= bit < limit { not is_set(inputs, bit) }
    }

  decreases limit
  claim ones_below(inputs, limit) == ones_below(inputs, low)

  if low < limit { clear_bits_add_nothing(inputs, low, limit - 1) }
}
