// Arithmetic on words of any size. A word is an unsigned number, and every result wraps around.
import big { Integer, Nat }

part proofs/word

pub type BitCount = Int where 1 <= it <= 1 << 56  // The upper limit is only that of any Size.

pub data WordSize { bits: BitCount }

pub spec fn two_to(exponent: Int) -> Int {
  claim result >= 1

  big.power(2, exponent)
}

pub spec fn bit_of(number: Int, position: Int) -> Bool { number / two_to(position) % 2 == 1 }

// What's left of a number, which may be negative, when it's stored in a word.
pub spec fn WordSize.wrapped(self, number: Int) -> Int {
  opaque

  claim 0 <= result < two_to(@bits)
  claim if 0 <= number < two_to(@bits) { result == number }

  number.floor_mod(two_to(@bits))
}

pub fn WordSize.wrap(self, number: Nat) -> Nat {
  claim result.value() == @wrapped(number.value())

  number.low_bits(@bits)
}

pub fn WordSize.add(self, left: Nat, right: Nat) -> Nat {
  claim result.value() == @wrapped(left.value() + right.value())

  @wrap(left.add(right))
}

pub fn WordSize.multiply(self, left: Nat, right: Nat) -> Nat {
  claim result.value() == @wrapped(left.value() * right.value())

  @wrap(left.mul(right))
}

pub fn WordSize.negate(self, word: Nat) -> Nat {
  claim result.value() == @wrapped(-word.value())

  proof @wrap_in_difference(0, word.value())
  @wrap(single_bit(@bits).checked_sub(@wrap(word)) else panic("a word is below 2^bits"))
}

pub fn WordSize.subtract(self, left: Nat, right: Nat) -> Nat {
  claim result.value() == @wrapped(left.value() - right.value())

  if left.checked_sub(right) is some(difference) { return @wrap(difference) }
  proof @wrap_in_sum(left.value(), -right.value())
  @add(left, @negate(right))
}

pub fn WordSize.all_ones(self) -> Nat {
  claim result.value() == two_to(@bits) - 1

  low_ones(@bits)
}

// Whether the word is nearer to zero when it's read as a signed number.
pub fn WordSize.is_negative(self, word: Nat) -> Bool {
  word.has_bit(@bits - 1) and word.count_ones() > 1
}

pub fn WordSize.magnitude(self, word: Nat) -> Nat {
  if @is_negative(word) { @negate(word) } else { word }
}

pub fn WordSize.signed(self, word: Nat) -> Integer {
  claim @wrapped(result.value()) == @wrapped(word.value())

  if @is_negative(word) { @negate(word).to_integer().neg() } else { word.to_integer() }
}

pub fn is_one(number: Nat) -> Bool { number.bit_length() == 1 }

pub fn single_bit(position: Size) -> Nat {
  claim result.value() == two_to(position)

  Nat.from_u64(1).shl(position)
}

pub fn low_ones(count: Size) -> Nat {
  claim result.value() == two_to(count) - 1

  single_bit(count).checked_sub(Nat.from_u64(1)) else panic("a power of two is at least 1")
}
