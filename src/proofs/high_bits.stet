// Why a list of bits, and one more for the rest, stands for bits of any height.
part of high_bits

spec fn Possible.includes(self, position: Int) -> Bool {
  if 0 <= position < @listed.size { @listed[position] } else { @beyond }
}

spec fn Possible.describes(self, expression: Expression, size: WordSize) -> Bool {
  every height: Height {
    if height.position >= 0 {
      @includes(height.position) == method.may_have_bit(expression, height.position, size)
    }
  }
}

proof fn Possible.is_witness(self, start: Size, witness: Height) {
  claim if witness.position >= start and @includes(witness.position) {
    any height: Height { height.position >= start and @includes(height.position) }
  }
}

spec fn Possible.is_moved(self, before: Possible, distance: Int) -> Bool {
  every height: Height {
    if height.position >= 0 {
      @includes(height.position)
        == (height.position >= distance and before.includes(height.position - distance))
    }
  }
}

proof fn no_higher_bits(number: Nat) {
  claim every height: Height {
    if height.position >= number.bit_length() { not bit_of(number.value(), height.position) }
  } by {
    big.power_of_two_is_monotonic(number.bit_length(), height.position)
  }
}
