// Sums of multiples of products of the variables' bits. A function of those bits is such a sum in
// just one way, so it's zero for every input only if each of the multiples is.
import big { Integer }
import ./bits { Bit, falls_short, has_just, is_set }
import ./expression { Inputs }
import ./word { WordSize }

// `split(bit, base, step)` is `base + bit * step`, where those two have only lower bits.
pub type Polynomial = constant(Integer) | split(Bit, Polynomial, Polynomial)

pub spec fn Polynomial.value(self, inputs: Inputs) -> Int {
  match self {
    :constant(number) => number.value()
    :split(bit, base, step) => base.value(inputs)
      + if is_set(inputs, bit) { step.value(inputs) } else { 0 }
  }
}

// Whether its bits are in order, and all below the limit.
pub spec fn Polynomial.is_below(self, limit: Int) -> Bool {
  match self {
    :constant(_) => true
    :split(bit, base, step) => bit < limit and base.is_below(bit) and step.is_below(bit)
  }
}

pub fn Polynomial.of(number: Int) -> Polynomial { :constant(Integer.from_int(number)) }

// `base + bit * step`, without the bit if it makes no difference.
pub fn joined(bit: Bit, take base: Polynomial, take step: Polynomial) -> Polynomial {
  if step is :constant(number) and number.is_zero() { base } else { :split(bit, base, step) }
}

// `self + factor * other`.
pub fn Polynomial.plus(take self, factor: Integer, other: Polynomial) -> Polynomial {
  claim every inputs: Inputs {
    result.value(inputs) == (old self).value(inputs) + factor.value() * other.value(inputs)
  }

  claim every limit: Bit {
    if (old self).is_below(limit) and other.is_below(limit) { result.is_below(limit) }
  }

  if other is :constant(number) and number.is_zero() { return self }
  match (take self, other) {
    (:constant(own), :constant(number)) => :constant(own.add(factor.mul(number)))
    (:split(bit, base, step), :split(other_bit, other_base, other_step)) if bit == other_bit =>
      joined(bit, base.plus(factor, other_base), step.plus(factor, other_step))
    (own, :split(bit, base, step)) if not own.has_bit_above(bit) =>
      joined(bit, own.plus(factor, base), Polynomial.of(0).plus(factor, step))
    (:split(bit, base, step), _) => :split(bit, base.plus(factor, other), step)
    (:constant(_), _) => panic("a constant has no bit above another")
  }
}

fn Polynomial.has_bit_above(self, bit: Bit) -> Bool { self is :split(top, _, _) and top > bit }

// The bits of the least inputs for which `2^scale * self` isn't zero in a word. Those are the bits
// of its least product, since every other product that they make true is less still.
pub fn Polynomial.least_nonzero(self, scale: Size, size: WordSize) -> List<Bit>? {
  match self {
    :constant(number) => if size.wrap(number.magnitude.shl(scale)).is_zero() {
      none
    } else {
      some([])
    }
    :split(bit, base, step) => {
      if base.least_nonzero(scale, size) is some(ones) { return ones }
      var ones = try step.least_nonzero(scale, size)
      ones.push(bit)
      ones
    }
  }
}
