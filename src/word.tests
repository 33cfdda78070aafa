type SmallBitCount = Int where 1 <= it <= 64

test "arithmetic agrees with the processor's" (bits: SmallBitCount, left: u64, right: u64) {
  size = WordSize { bits }
  ones = u64.max_value() >> (64 - bits)
  (a, b) = (Nat.from_u64(left), Nat.from_u64(right))

  expect size.all_ones().to_u64() == ones
  expect size.add(a, b).to_u64() == (left +% right) & ones
  expect size.subtract(a, b).to_u64() == (left -% right) & ones
  expect size.multiply(a, b).to_u64() == (left *% right) & ones
  expect size.negate(a).to_u64() == (0 -% left) & ones
}

test "a word can be wider than the processor's" {
  size = WordSize { bits: 100 }

  expect size.negate(Nat.from_u64(2)).to_radix(16) == "ffffffffffffffffffffffffe"
  expect size.multiply(single_bit(50), single_bit(49)) == single_bit(99)
  expect size.multiply(single_bit(50), single_bit(50)).is_zero()
}

test "a word's magnitude is its distance from zero" {
  size = WordSize { bits: 8 }
  word = u64(each(0..256))

  expect size.is_negative(Nat.from_u64(word)) == (word > 128)
  expect size.magnitude(Nat.from_u64(word)).to_u64() == min(word, 256 - word)
}
