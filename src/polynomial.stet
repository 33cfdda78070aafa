// Sums of multiples of products of the variables' bits. A function of those bits is such a sum in
// just one way, so it's zero for every input only if each of the multiples is.
import ./bits { Bit, falls_short, has_just, is_set }
import ./expression { Inputs }
import ./whole { Whole }
import ./word { WordSize, two_to }

part proofs/polynomial

// `split(bit, base, step)` is `base + bit * step`, where those two have only lower bits.
pub type Polynomial = constant(Whole) | split(Bit, Polynomial, Polynomial)

pub spec fn Polynomial.value(self, inputs: Inputs) -> Int {
  match self {
    :constant(number) => number.value()
    :split(bit, base, step) => base.value(inputs)
      + if is_set(inputs, bit) { step.value(inputs) } else { 0 }
  }
}

// Whether its bits are in order, and all below the limit.
pub spec fn Polynomial.is_below(self, limit: Int) -> Bool {
  match self {
    :constant(_) => true
    :split(bit, base, step) => bit < limit and base.is_below(bit) and step.is_below(bit)
  }
}

// The lowest limit that it can be below.
pub spec fn Polynomial.ceiling(self) -> Int {
  if self is :split(bit, _, _) { bit + 1 } else { 0 }
}

pub spec fn Polynomial.vanishes(self, inputs: Inputs, scale: Size, size: WordSize) -> Bool {
  size.wrapped(two_to(scale) * @value(inputs)) == 0
}

pub fn Polynomial.of(number: i32) -> Polynomial { :constant(:small(number)) }

// `base + bit * step`, without the bit if it makes no difference.
pub fn joined(bit: Bit, take base: Polynomial, take step: Polynomial) -> Polynomial {
  if step.is_zero() { base } else { :split(bit, base, step) }
}

// Adds `factor * other`.
pub fn Polynomial.add(edit self, factor: Whole, other: Polynomial) {
  claim every inputs: Inputs {
    @value(inputs) == (old self).value(inputs) + factor.value() * other.value(inputs)
  }

  claim every limit: Bit {
    if (old self).is_below(limit) and other.is_below(limit) { @is_below(limit) }
  }

  if other.is_zero() { return }
  if edit self is :constant(own) and other is :constant(number) {
    own = own.plus(factor, number)
    return
  }

  if other is :split(bit, _, _) and not @reaches(bit) {
    self = :split(bit, replace(edit self, Polynomial.of(0)), Polynomial.of(0))
  }

  :split(bit, base, step) = edit self else panic("a split has been made for the other's top bit")
  if other is :split(other_bit, other_base, other_step) and other_bit == bit {
    base.add(factor, other_base)
    step.add(factor, other_step)
    if step.is_zero() { self = replace(edit base, Polynomial.of(0)) }
  } else {
    base.add(factor, other)
  }
}

fn Polynomial.is_zero(self) -> Bool { self is :constant(:small(0)) }

fn Polynomial.reaches(self, bit: Bit) -> Bool { self is :split(top, _, _) and top >= bit }

// The bits of the least inputs for which `2^scale * self` isn't zero in a word. Those are the bits
// of its least product, since every other product that they make true is less still.
pub fn Polynomial.least_nonzero(self, scale: Size, size: WordSize) -> List<Bit>? {
  spec limit = @ceiling()
  proved require @is_below(limit)
  claim if result is some(ones) {
    every bit in ones { bit < limit }
  }

  claim every inputs: Inputs {
    if result is some(ones) {
      if has_just(inputs, ones, limit) { not @vanishes(inputs, scale, size) }
    } else {
      @vanishes(inputs, scale, size)
    }
  }

  claim if result is some(ones) {
    every inputs: Inputs {
      every missing: Bit {
        if falls_short(inputs, ones, missing, limit) { @vanishes(inputs, scale, size) }
      }
    }
  }

  proof if self is :constant(number) { sign_is_ignored(two_to(scale) * number.value(), size) }
  match self {
    :constant(number) => if size.wrap(number.integer().magnitude.shl(scale)).is_zero() {
      none
    } else {
      some([])
    }
    :split(bit, base, step) => {
      proof splits_vanish(bit, base, step, scale, size)
      if base.least_nonzero(scale, size) is some(ones) { return ones }
      var ones = try step.least_nonzero(scale, size)
      ones.push(bit)
      ones
    }
  }
}
