// Why working in 64 bits follows C.
part of c_types

pub spec fn Type.in_c(self) -> CType {
  match self {
    :int => :int
    :unsigned_int => :unsigned_int
    :long => :long
    :unsigned_long => :unsigned_long
  }
}

pub proof fn lowest_bits_decide(c_type: CType, number: Int) {
  claim c_type.converted(number.floor_mod(1 << 64)) == c_type.converted(number)

  c_type.has_its_width()
}

pub proof fn left_shift_in_c(c_type: CType, value: Int, count: Size) {
  claim c_type.converted(two_to(count) * value)
    == c_type.converted(if count < 64 { value * (1 << count) } else { 0 })

  if count < 64 { big.power_of_two_is_shift(count) } else { big.exponents_add(2, 64, count - 64) }
}

pub proof fn right_shift_in_c(c_type: CType, value: Int, count: Size) {
  require c_type.holds(value)

  spec shifted = value.floor_div(two_to(count))
  claim value >> min(count, 64) == shifted and c_type.converted(shifted) == shifted
  claim c_type.holds(shifted) and (value is not (-1 | 0) or shifted == value)

  if count < 64 {
    big.power_of_two_is_shift(count)
  } else {
    big.power_of_two_is_monotonic(64, count)
  }
}
