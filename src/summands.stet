// A linear form as a flat sum, and what setting one bit of a variable adds to it.
import big { Integer, Nat }
import ./bits { Bit, Listing, is_among, is_set, ones_below }
import ./expression { Inputs, max_variables }
import ./linear { Bitwise, Linear }
import ./polynomial { Polynomial, joined }
import ./whole { Whole }
import ./word { WordSize, two_to }

part proofs/summands

pub type Summand {
  pub readonly coefficient: Integer,
  pub readonly bitwise: Bitwise,
  pub readonly offsets: List<Int>,
}
  // At each position, `bitwise` only reads the bits `max_variables * position + offset`.
  claim covers(@offsets, @bitwise, 0)

// What the summands add up to, before it wraps.
pub spec fn total(summands: [Summand], ones: [Bit], size: WordSize) -> Int {
  last = summands.last() else return 0
  total(summands[..summands.size - 1], ones, size)
    + last.coefficient.value() * last.word(ones, size.bits)
}

pub spec fn with_multiple(
  summands: [Summand],
  factor: Int,
  form: Linear,
  ones: [Bit],
  size: WordSize,
) -> Int {
  size.wrapped(total(summands, ones, size) + factor * form.shares(ones, size.bits))
}

// Adds the summands of `factor * form`.
pub fn add_summands(edit summands: List<Summand>, factor: Nat, form: Linear, size: WordSize) {
  claim every list: Listing {
    size.wrapped(total(summands, list.ones, size))
      == with_multiple(old summands, factor.value(), form, list.ones, size)
  }

  match form {
    :bitwise(bitwise) => {
      var offsets = List<Int>()
      add_offsets(edit offsets, bitwise, 0)
      coefficient = size.signed(factor)
      proof congruent_factors(old summands, coefficient.value(), factor.value(), form, size)
      summands.push(Summand { coefficient, bitwise, offsets })
      prove summands[..summands.size - 1] == old summands
    }
    :sum(left, right) => {
      add_summands(edit summands, factor, left, size)
      spec between = summands
      add_summands(edit summands, factor, right, size)
      proof both_sides_add(old summands, between, factor.value(), left, right, size)
    }
    :multiple(inner_factor, operand) => {
      product = size.multiply(factor, inner_factor)
      add_summands(edit summands, product, operand, size)
      proof congruent_factors(
        old summands,
        product.value(),
        factor.value() * inner_factor.value(),
        operand,
        size,
      )
      prove every list: Listing {
        form.shares(list.ones, size.bits)
          == inner_factor.value() * operand.shares(list.ones, size.bits)
      } by {
        linear.shares_of_multiple(inner_factor, operand, list.ones, size.bits)
      }
    }
  }
}

// `net_shift` is that of the shifts around it.
fn add_offsets(edit offsets: List<Int>, bitwise: Bitwise, net_shift: Int) {
  claim covers(offsets, bitwise, net_shift)
  claim every offset in old offsets { offsets.has(offset) }

  match bitwise {
    :mask(_) => {}
    :variable(variable) => {
      offset = variable - max_variables * net_shift
      if not offsets.has(offset) { offsets.push(offset) }
    }
    :complement(operand) => add_offsets(edit offsets, operand, net_shift)
    :logic(_, left, right) => {
      add_offsets(edit offsets, left, net_shift)
      spec on_left = offsets
      add_offsets(edit offsets, right, net_shift)
      proof more_still_cover(on_left, offsets, left, net_shift)
    }
    :shifted(operand, shift) => add_offsets(edit offsets, operand, net_shift + shift.distance)
  }
}

// It stands for `2^scale * polynomial`, which keeps the numbers short in a wide word.
pub data Effect { polynomial: Polynomial, scale: Size }

// How much the sum grows when `top` is set, if no higher bit is.
pub fn effect_of(top: Bit, summands: [Summand], size: WordSize) -> Effect {
  claim result.polynomial.is_below(top)
  claim every inputs: Inputs {
    total(summands, ones_below(inputs, top + 1), size)
      == total(summands, ones_below(inputs, top), size)
        + if is_set(inputs, top) {
          two_to(result.scale) * result.polynomial.value(inputs)
        } else {
          0
        }
  } by {
    total_grows_by_gains(summands, summands.size, inputs, top, size)
  }

  var scale: Size = size.bits
  for summand in summands { scale = min(scale, summand.next_reader(top, 0, size)) }

  var polynomial = Polynomial.of(0), ones = List<Bit>()
  for at, summand in summands {
    invariant every inputs: Inputs {
      two_to(scale) * polynomial.value(inputs) == gains(summands, at, inputs, top, size)
    }

    summand.add_effect(edit polynomial, edit ones, top, scale, size)
  }

  Effect { polynomial, scale }
}

fn Summand.add_effect(
  self,
  edit sum: Polynomial,
  edit ones: List<Bit>,
  top: Bit,
  scale: Size,
  size: WordSize,
) {
  proved require ones.size == 0, sum.is_below(top), scale <= size.bits, @is_unread(top, 0, scale)
  claim ones.size == 0 and sum.is_below(top)
  claim every inputs: Inputs {
    two_to(scale) * sum.value(inputs)
      == two_to(scale) * (old sum).value(inputs)
        + @coefficient.value() * @gain(inputs, top, size.bits)
  }

  var position = @next_reader(top, scale, size)
  proof @nothing_gained(top, 0, position)
  while position < size.bits {
    // Each round leaves `ones` empty, and adds only bits below `top`.
    invariant ones.size == 0 and sum.is_below(top) and scale <= position <= size.bits

    // The sum has what every lower position gains.
    invariant every inputs: Inputs {
      two_to(scale) * sum.value(inputs)
        == two_to(scale) * (old sum).value(inputs)
          + @coefficient.value() * @gain(inputs, top, position)
    }

    spec (before, here) = (sum, position)
    base = @expand(position, edit ones, top)
    factor = Whole.of(@coefficient.shl(position - scale))
    sum.add(factor, @rise(position, edit ones, top, base))
    position = @next_reader(top, position + 1, size)
    proof @nothing_gained(top, here + 1, position)  // The positions between don't read the bit.
    prove every inputs: Inputs {
      two_to(scale) * sum.value(inputs)
        == two_to(scale) * (old sum).value(inputs)
          + @coefficient.value() * @gain(inputs, top, position)
    } by {
      @one_more_gain(inputs, top, here, scale, before.value(inputs), sum.value(inputs))
    }
  }
}

// The first position from `start` on that reads the bit, or the word size if there's none.
fn Summand.next_reader(self, bit: Bit, start: Size, size: WordSize) -> Size {
  claim min(start, size.bits) <= result <= size.bits and @is_unread(bit, start, result)

  var first: Size = size.bits
  for offset in @offsets {
    position = (bit - offset) / max_variables
    if start <= position < first and max_variables * position + offset == bit { first = position }
  }

  first
}

// The highest bit below the limit that's read at this position.
fn Summand.last_read(self, position: Size, limit: Bit) -> Bit? {
  claim if result is some(bit) {
    bit < limit and @reads_none(position, bit + 1, limit)
  } else {
    @reads_none(position, 0, limit)
  }

  var last = -1
  for offset in @offsets {
    bit = max_variables * position + offset
    if last < bit < limit { last = bit }
  }

  if last >= 0 { last } else { none }
}

// Its bit at this position, in terms of the bits below the limit. Of the others, `ones` are set.
fn Summand.expand(self, position: Size, edit ones: List<Bit>, limit: Bit) -> Polynomial {
  claim ones == old ones and result.is_below(limit)
  claim every inputs: Inputs {
    result.value(inputs) == @share(position, old ones, inputs, limit)
  }

  bit = @last_read(position, limit) else {
    proof @nothing_is_read(position, ones, limit)
    return Polynomial.of(if @bitwise.is_true(position, ones) { 1 } else { 0 })
  }

  proof @last_bit_decides(position, ones, bit, limit)
  base = @expand(position, edit ones, bit)
  joined(bit, base, @rise(position, edit ones, bit, base))
}

// How much that grows when `bit` is set, given that it's `base` without.
fn Summand.rise(
  self,
  position: Size,
  edit ones: List<Bit>,
  bit: Bit,
  base: Polynomial,
) -> Polynomial {
  proved require base.is_below(bit)
  claim ones == old ones and result.is_below(bit)
  claim every inputs: Inputs {
    result.value(inputs) == @share(position, old ones + [bit], inputs, bit) - base.value(inputs)
  }

  ones.push(bit)
  var raised = @expand(position, edit ones, bit)
  _ = ones.pop()
  raised.add(:small(-1), base)
  raised
}
