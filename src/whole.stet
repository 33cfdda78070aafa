// Whole numbers of any size, which allocate nothing while they're small. Comparing spends most of
// its time on small ones.
import big { Integer }

pub type Whole = small(i32) | large(Integer)

pub spec fn Whole.value(self) -> Int {
  match self {
    :small(number) => number
    :large(number) => number.value()
  }
}

pub fn Whole.of(take number: Integer) -> Whole {
  claim result.value() == (old number).value()

  if number.to_int() is some(value) and i32.of(value) is some(small) { return :small(small) }
  :large(number)
}

pub fn Whole.integer(self) -> Integer {
  claim result.value() == @value()

  match self {
    :small(number) => Integer.from_int(number)
    :large(number) => number
  }
}

// `self + factor * other`.
pub inline fn Whole.plus(self, factor: Whole, other: Whole) -> Whole {
  claim result.value() == @value() + factor.value() * other.value()

  if self is :small(own)
      and factor is :small(times)
      and other is :small(number)
      and i32.of(Int(own) + Int(times) * number) is some(sum) {
    return :small(sum)
  }

  @large_plus(factor, other)
}

fn Whole.large_plus(self, factor: Whole, other: Whole) -> Whole {
  Whole.of(@integer().add(factor.integer().mul(other.integer())))
}
