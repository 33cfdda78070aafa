// Why an operator that moves or drops bits can be applied to each bound.
part of known_bits

// Whether a number has all the bits of `sure`, and only those of `possible`.
pub spec fn is_between(sure: Int, number: Int, possible: Int) -> Bool {
  sure & number == sure and number & possible == number
}

proof fn conversion_is_covered(c_type: Type, sure: i128, number: i128, possible: i128) {
  require is_between(sure, number, possible)
  claim is_between(c_type.convert(sure), c_type.convert(number), c_type.convert(possible))

  if c_type is :int | :unsigned_int {
    prove is_between(u32.wrap(sure), u32.wrap(number), u32.wrap(possible)) by bits
    int_is_covered(u32.wrap(sure), u32.wrap(number), u32.wrap(possible))
  } else {
    prove is_between(u64.wrap(sure), u64.wrap(number), u64.wrap(possible)) by bits
    long_is_covered(u64.wrap(sure), u64.wrap(number), u64.wrap(possible))
  }
}

proof fn int_is_covered(sure: u32, number: u32, possible: u32) {
  require is_between(sure, number, possible)
  claim is_between(i32.wrap(sure), i32.wrap(number), i32.wrap(possible)) by bits
}

proof fn long_is_covered(sure: u64, number: u64, possible: u64) {
  require is_between(sure, number, possible)
  claim is_between(Int.wrap(sure), Int.wrap(number), Int.wrap(possible)) by bits
}

proof fn logic_is_covered(
  a_sure: Value,
  a: Value,
  a_possible: Value,
  b_sure: Value,
  b: Value,
  b_possible: Value,
) {
  require is_between(a_sure, a, a_possible), is_between(b_sure, b, b_possible)
  claim is_between(a_sure & b_sure, a & b, a_possible & b_possible) by bits
  claim is_between(a_sure | b_sure, a | b, a_possible | b_possible) by bits
  claim is_between(
    (a_sure & ~b_possible) | (b_sure & ~a_possible),
    a ^ b,
    (a_possible & ~b_sure) | (b_possible & ~a_sure),
  ) by bits
}

proof fn left_shift_is_covered(bits: KnownBits, value: Value, count: Count) {
  claim if bits.covers(value) {
    is_between(bits.sure * (1 << count), value * (1 << count), bits.possible * (1 << count))
  } by bits
}

proof fn right_shift_is_covered(bits: KnownBits, value: Value, count: Count) {
  claim if bits.covers(value) {
    is_between(bits.sure >> count, value >> count, bits.possible >> count)
  } by bits
}

proof fn low_bits_are_covered(bits: KnownBits, value: Value, count: Size) {
  require count <= 64

  spec mask = (1 << count) - 1
  claim if bits.covers(value) {
    is_between(bits.sure & mask, value & mask, bits.possible & mask)
  } by bits

  claim value & mask == value.floor_mod(1 << count)
}
