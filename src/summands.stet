// A linear form as a flat sum, and what setting one bit of a variable adds to it.
import big { Integer, Nat }
import ./bits { Bit }
import ./expression { max_variables }
import ./linear { Bitwise, Linear }
import ./polynomial { Polynomial, joined }
import ./whole { Whole }
import ./word { WordSize }

// At each position, `bitwise` only reads the bits `max_variables * position + offset`.
pub data Summand { coefficient: Integer, bitwise: Bitwise, offsets: List<Int> }

// Adds the summands of `factor * form`.
pub fn add_summands(edit summands: List<Summand>, factor: Nat, form: Linear, size: WordSize) {
  match form {
    :bitwise(bitwise) => {
      var offsets = List<Int>()
      add_offsets(edit offsets, bitwise, 0)
      summands.push(Summand { coefficient: size.signed(factor), bitwise, offsets })
    }
    :sum(left, right) => {
      add_summands(edit summands, factor, left, size)
      add_summands(edit summands, factor, right, size)
    }
    :multiple(inner_factor, operand) =>
      add_summands(edit summands, size.multiply(factor, inner_factor), operand, size)
  }
}

// `net_shift` is that of the shifts around it.
fn add_offsets(edit offsets: List<Int>, bitwise: Bitwise, net_shift: Int) {
  match bitwise {
    :mask(_) => {}
    :variable(variable) => {
      offset = variable - max_variables * net_shift
      if not offsets.has(offset) { offsets.push(offset) }
    }
    :complement(operand) => add_offsets(edit offsets, operand, net_shift)
    :logic(_, left, right) => {
      add_offsets(edit offsets, left, net_shift)
      add_offsets(edit offsets, right, net_shift)
    }
    :shifted(operand, shift) => add_offsets(edit offsets, operand, net_shift + shift.distance)
  }
}

// It stands for `2^scale * polynomial`, which keeps the numbers short in a wide word.
pub data Effect { polynomial: Polynomial, scale: Size }

// How much the sum grows when `top` is set, if no higher bit is.
pub fn effect_of(top: Bit, summands: [Summand], size: WordSize) -> Effect {
  var scale: Size = size.bits
  for summand in summands { scale = min(scale, summand.next_reader(top, 0, size)) }

  var polynomial = Polynomial.of(0), ones = List<Bit>()
  for summand in summands {
    summand.add_effect(edit polynomial, edit ones, top, scale, size)
  }

  Effect { polynomial, scale }
}

fn Summand.add_effect(
  self,
  edit sum: Polynomial,
  edit ones: List<Bit>,
  top: Bit,
  scale: Size,
  size: WordSize,
) {
  var position = @next_reader(top, scale, size)
  while position < size.bits {
    base = @expand(position, edit ones, top)
    factor = Whole.of(@coefficient.shl(position - scale))
    sum.add(factor, @rise(position, edit ones, top, base))
    position = @next_reader(top, position + 1, size)
  }
}

// The first position from `start` on that reads the bit, or the word size if there's none.
fn Summand.next_reader(self, bit: Bit, start: Size, size: WordSize) -> Size {
  var first: Size = size.bits
  for offset in @offsets {
    position = (bit - offset) / max_variables
    if start <= position < first and max_variables * position + offset == bit { first = position }
  }

  first
}

// The highest bit below the limit that's read at this position.
fn Summand.last_read(self, position: Size, limit: Bit) -> Bit? {
  var last = -1
  for offset in @offsets {
    bit = max_variables * position + offset
    if last < bit < limit { last = bit }
  }

  if last >= 0 { last } else { none }
}

// Its bit at this position, in terms of the bits below the limit. Of the others, `ones` are set.
fn Summand.expand(self, position: Size, edit ones: List<Bit>, limit: Bit) -> Polynomial {
  bit = @last_read(position, limit)
    else return Polynomial.of(if @bitwise.is_true(position, ones) { 1 } else { 0 })

  base = @expand(position, edit ones, bit)
  joined(bit, base, @rise(position, edit ones, bit, base))
}

// How much that grows when `bit` is set, given that it's `base` without.
fn Summand.rise(
  self,
  position: Size,
  edit ones: List<Bit>,
  bit: Bit,
  base: Polynomial,
) -> Polynomial {
  ones.push(bit)
  var raised = @expand(position, edit ones, bit)
  _ = ones.pop()
  raised.add(:small(-1), base)
  raised
}
