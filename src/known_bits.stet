// What's known of a value's bits, when the inputs are only known in part.
import big
import ./c_types { Type, Value }
import ./c_values
import ./expression { Logic, Operator }
import ./word { two_to }

part proofs/known_bits

// The bits that are always set, and those that may be. A negative value has ones all the way up.
pub data KnownBits { sure: Value, possible: Value }

// A shift's count.
pub type Count = Int where 0 <= it < 64

pub spec fn KnownBits.covers(self, value: Int) -> Bool {
  opaque

  claim if result { -(1 << 63) <= value < 1 << 64 }

  -(1 << 63) <= value < 1 << 64 and @sure & value == @sure and value & @possible == value
}

pub fn KnownBits.exactly(value: Value) -> KnownBits {
  claim result.covers(value)

  KnownBits { sure: value, possible: value }
}

pub fn KnownBits.is_exact(self) -> Bool {
  claim every value: Value {
    if result and @covers(value) { value == @sure }
  }

  @sure == @possible
}

pub fn KnownBits.any_of(c_type: Type) -> KnownBits {
  claim every value: Value {
    if c_type.in_c().holds(value) { result.covers(value) }
  }

  KnownBits { sure: 0, possible: c_type.convert(-1) }
}

pub fn KnownBits.converted(self, c_type: Type) -> KnownBits {
  claim every value: Value {
    if @covers(value) { result.covers(c_type.in_c().converted(value)) }
  }

  of_type(c_type, @sure, @possible)
}

pub fn KnownBits.complemented(self, c_type: Type) -> KnownBits {
  claim every value: Value {
    if @covers(value) { result.covers(c_type.in_c().converted(-value - 1)) }
  }

  of_type(c_type, ~@possible, ~@sure)
}

pub fn KnownBits.shifted_left(self, count: Count, c_type: Type) -> KnownBits {
  claim every value: Value {
    if @covers(value) {
      result.covers(c_type.in_c().converted(two_to(count) * value))
    }
  } by {
    left_shift_is_covered(self, value, count)
    big.power_of_two_is_shift(count)
  }

  of_type(c_type, @sure * (1 << count), @possible * (1 << count))
}

pub fn KnownBits.shifted_right(self, count: Count) -> KnownBits {
  claim every value: Value {
    if @covers(value) { result.covers(value.floor_div(two_to(count))) }
  } by {
    right_shift_is_covered(self, value, count)
    big.power_of_two_is_shift(count)
  }

  KnownBits { sure: @sure >> count, possible: @possible >> count }
}

pub fn KnownBits.below(self, count: Size) -> KnownBits {
  require count <= 64
  claim every value: Value {
    if @covers(value) { result.covers(value.floor_mod(two_to(count))) }
  } by {
    low_bits_are_covered(self, value, count)
    big.power_of_two_is_shift(count)
  }

  mask = (i128(1) << count) - 1
  KnownBits { sure: @sure & mask, possible: @possible & mask }
}

pub fn KnownBits.combined(self, logic: Logic, other: KnownBits, c_type: Type) -> KnownBits {
  claim every left: Value {
    every right: Value {
      if @covers(left) and other.covers(right) {
        result.covers(c_type.in_c().converted(Operator.logic(logic).exact(left, right)))
      }
    }
  }

  (sure, possible): (i128, i128) = match logic {
    :bit_and => (@sure & other.sure, @possible & other.possible)
    :bit_or => (@sure | other.sure, @possible | other.possible)
    :bit_xor => (
      (@sure & ~other.possible) | (other.sure & ~@possible),
      (@possible & ~other.sure) | (other.possible & ~@sure),
    )
  }

  prove every left: Value {
    every right: Value {
      if @covers(left) and other.covers(right) {
        is_between(sure, Operator.logic(logic).exact(left, right), possible)
          and -(1 << 64) <= Operator.logic(logic).exact(left, right) < 1 << 64
      }
    }
  } by {
    c_values.logic_stays_in_range(logic, left, right)
    if @covers(left) and other.covers(right) {
      logic_is_covered(@sure, left, @possible, other.sure, right, other.possible)
    }
  }

  of_type(c_type, sure, possible)
}

// A conversion only drops and copies bits, so it can be applied to each bound.
fn of_type(c_type: Type, sure: i128, possible: i128) -> KnownBits {
  claim every number: i128 {
    if is_between(sure, number, possible) { result.covers(c_type.in_c().converted(number)) }
  } by {
    conversion_is_covered(c_type, sure, number, possible)
  }

  KnownBits { sure: c_type.convert(sure), possible: c_type.convert(possible) }
}
