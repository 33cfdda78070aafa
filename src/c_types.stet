// C's integer types, with a 32-bit int and a 64-bit long, and arithmetic that wraps around in them.
import big
import ./c_values { CType }
import ./expression { Operator }
import ./tokens { Literal }
import ./word { WordSize, two_to }

part proofs/c_types

// Two operands are converted to the later of their types.
pub table Type  | bits: Int | suffix: Str | least: Value           | greatest: Value {
  int           | 32        | ""          | -0x8000_0000           | 0x7FFF_FFFF
  unsigned_int  | 32        | "u"         | 0                      | 0xFFFF_FFFF
  long          | 64        | "LL"        | -0x8000_0000_0000_0000 | 0x7FFF_FFFF_FFFF_FFFF
  unsigned_long | 64        | "ULL"       | 0                      | 0xFFFF_FFFF_FFFF_FFFF
}

// A value of any of them.
pub type Value = i128 where -(1 << 63) <= it < 1 << 64

pub fn type_of(literal: Literal) -> Type {
  claim result.in_c() == c_values.type_of_literal(literal)

  value = literal.number.to_u64() else return :unsigned_long
  if not literal.is_long() and value < 1 << 32 {
    if value < 1 << 31 and not literal.is_unsigned() { return :int }
    if literal.is_unsigned() or not literal.is_decimal() { return :unsigned_int }
  }

  if value < 1 << 63 and not literal.is_unsigned() { :long } else { :unsigned_long }
}

// C promotes the smaller unsigned types to int.
pub fn variable_type(size: WordSize) -> Type {
  if size.bits <= 16 { :int } else if size.bits <= 32 { :unsigned_int } else { :unsigned_long }
}

pub fn Type.is_signed(self) -> Bool { self is :int | :long }

// Whether it's one of the two that have 32 bits, however wide the word is.
pub fn Type.is_narrow(self) -> Bool { @bits == 32 }

pub fn Type.common_with(self, other: Type) -> Type {
  claim result.in_c() == c_values.common_type(@in_c(), other.in_c())

  if Int(self) < Int(other) { other } else { self }
}

// Only the number's lowest 64 bits matter.
pub fn Type.convert(self, number: i128) -> Value {
  claim result == @in_c().converted(number)

  proof @in_c().has_its_width()
  match self {
    :int => i128(i32.wrap(number))
    :unsigned_int => i128(u32.wrap(number))
    :long => i128(Int.wrap(number))
    :unsigned_long => i128(u64.wrap(number))
  }
}

pub fn lowest_bits(literal: Literal) -> u64 {
  claim result == literal.number.value() % (1 << 64)

  literal.number.low_bits(64).to_u64() else panic("64 bits fit")
}

// A product of 64-bit values may keep only its lowest bits. Every other result is exact.
pub fn apply(operator: Operator, left: Value, right: Value) -> i128 {
  claim result.floor_mod(1 << 64) == operator.exact(left, right).floor_mod(1 << 64)
  claim operator is :multiply or result == operator.exact(left, right)
  claim if left.abs() < 1 << 32 and right.abs() < 1 << 32 { result == operator.exact(left, right) }

  match operator {
    :add => left + right
    :subtract => left - right
    :multiply => left *% right
    :logic(:bit_and) => left & right
    :logic(:bit_or) => left | right
    :logic(:bit_xor) => left ^ right
  }
}
