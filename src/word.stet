// Arithmetic on words of any size. A word is an unsigned number, and every result wraps around.
import big { Nat }

pub type BitCount = Int where 1 <= it <= 1 << 56  // The upper limit is only that of any Size.

pub data WordSize { bits: BitCount }

pub spec fn two_to(exponent: Int) -> Int {
  claim result >= 1

  big.power(2, exponent)
}

// What's left of a number, which may be negative, when it's stored in a word.
pub spec fn WordSize.wrapped(self, number: Int) -> Int {
  claim 0 <= result < two_to(@bits)

  number.floor_mod(two_to(@bits))
}

pub fn WordSize.wrap(self, number: Nat) -> Nat {
  claim result.value() == @wrapped(number.value())

  number.low_bits(@bits)
}

pub fn WordSize.add(self, left: Nat, right: Nat) -> Nat {
  claim result.value() == @wrapped(left.value() + right.value())

  @wrap(left.add(right))
}

pub fn WordSize.multiply(self, left: Nat, right: Nat) -> Nat {
  claim result.value() == @wrapped(left.value() * right.value())

  @wrap(left.mul(right))
}

pub fn WordSize.negate(self, word: Nat) -> Nat {
  claim result.value() == @wrapped(-word.value())

  @wrap(single_bit(@bits).checked_sub(@wrap(word)) else panic("a word is below 2^bits"))
}

pub fn WordSize.subtract(self, left: Nat, right: Nat) -> Nat {
  claim result.value() == @wrapped(left.value() - right.value())

  if left.checked_sub(right) is some(difference) { return @wrap(difference) }
  @add(left, @negate(right))
}

pub fn WordSize.all_ones(self) -> Nat {
  claim result.value() == two_to(@bits) - 1

  single_bit(@bits).checked_sub(Nat.from_u64(1)) else panic("a power of two is at least 1")
}

pub fn single_bit(position: Size) -> Nat {
  claim result.value() == two_to(position)

  Nat.from_u64(1).shl(position)
}
