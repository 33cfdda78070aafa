// Why a bit's effect only has to be worked out where it's read, and from the bits that are read
// there.
part of summands

// Whether each variable in it has its offset listed.
spec fn covers(offsets: [Int], bitwise: Bitwise, net_shift: Int) -> Bool {
  match bitwise {
    :mask(_) => true
    :variable(variable) => any offset in offsets { offset == variable - max_variables * net_shift }
    :complement(operand) => covers(offsets, operand, net_shift)
    :logic(_, left, right) => covers(offsets, left, net_shift) and covers(offsets, right, net_shift)
    :shifted(operand, shift) => covers(offsets, operand, net_shift + shift.distance)
  }
}

proof fn more_still_cover(fewer: [Int], more: [Int], bitwise: Bitwise, net_shift: Int) {
  require covers(fewer, bitwise, net_shift), every offset in fewer { more.has(offset) }
  claim covers(more, bitwise, net_shift)

  match bitwise {
    :mask(_) | :variable(_) => {}
    :complement(operand) => more_still_cover(fewer, more, operand, net_shift)
    :logic(_, left, right) => {
      more_still_cover(fewer, more, left, net_shift)
      more_still_cover(fewer, more, right, net_shift)
    }
    :shifted(operand, shift) => more_still_cover(fewer, more, operand, net_shift + shift.distance)
  }
}

spec fn read_alike(offsets: [Int], position: Int, one: [Bit], other: [Bit]) -> Bool {
  every offset in offsets {
    is_among(max_variables * position + offset, one)
      == is_among(max_variables * position + offset, other)
  }
}

proof fn only_reads_matter(
  offsets: [Int],
  bitwise: Bitwise,
  net_shift: Int,
  position: Int,
  one: [Bit],
  other: [Bit],
) {
  require covers(offsets, bitwise, net_shift), read_alike(offsets, position, one, other)
  claim bitwise.truth(position - net_shift, one) == bitwise.truth(position - net_shift, other)

  match bitwise {
    :mask(_) | :variable(_) => {}
    :complement(operand) => only_reads_matter(offsets, operand, net_shift, position, one, other)
    :logic(_, left, right) => {
      only_reads_matter(offsets, left, net_shift, position, one, other)
      only_reads_matter(offsets, right, net_shift, position, one, other)
    }
    :shifted(operand, shift) =>
      only_reads_matter(offsets, operand, net_shift + shift.distance, position, one, other)
  }
}

spec fn Summand.word(self, ones: [Bit], count: Int) -> Int {
  Linear.bitwise(@bitwise).shares(ones, count)
}

// Its bit at this position, if `ones` are set, and so are the inputs' bits below the limit.
spec fn Summand.share(self, position: Int, ones: [Bit], inputs: Inputs, limit: Int) -> Int {
  if @bitwise.truth(position, ones + ones_below(inputs, limit)) { 1 } else { 0 }
}

// Whether this position reads none of the bits from `low` up to the limit.
spec fn Summand.reads_none(self, position: Int, low: Int, limit: Int) -> Bool {
  every offset in @offsets { not (low <= max_variables * position + offset < limit) }
}

proof fn Summand.nothing_is_read(self, position: Int, ones: [Bit], limit: Bit) {
  require @reads_none(position, 0, limit)
  claim every inputs: Inputs {
    @share(position, ones, inputs, limit) == if @bitwise.truth(position, ones) { 1 } else { 0 }
  } by {
    only_reads_matter(@offsets, @bitwise, 0, position, ones + ones_below(inputs, limit), ones)
  }
}

proof fn Summand.last_bit_decides(self, position: Int, ones: [Bit], bit: Bit, limit: Bit) {
  require bit < limit, @reads_none(position, bit + 1, limit)
  claim every inputs: Inputs {
    @share(position, ones, inputs, limit)
      == @share(position, if is_set(inputs, bit) { ones + [bit] } else { ones }, inputs, bit)
  } by {
    only_reads_matter(
      @offsets,
      @bitwise,
      0,
      position,
      ones + ones_below(inputs, limit),
      (if is_set(inputs, bit) { ones + [bit] } else { ones }) + ones_below(inputs, bit),
    )
  }
}

spec fn is_read_between(bit: Int, offset: Int, start: Int, end: Int) -> Bool {
  (bit - offset).floor_mod(max_variables) == 0
    and max_variables * start <= bit - offset < max_variables * end
}

// Whether the bit is read at none of these positions.
spec fn Summand.is_unread(self, bit: Int, start: Int, end: Int) -> Bool {
  every offset in @offsets { not is_read_between(bit, offset, start, end) }
}

// What setting `top` adds to its lowest `count` positions.
spec fn Summand.gain(self, inputs: Inputs, top: Bit, count: Int) -> Int {
  decreases count

  if count <= 0 { return 0 }
  step = @share(count - 1, [top], inputs, top) - @share(count - 1, [], inputs, top)
  @gain(inputs, top, count - 1) + two_to(count - 1) * step
}

proof fn Summand.gain_is_flat(self, inputs: Inputs, top: Bit, start: Int, end: Int) {
  require 0 <= start <= end, @is_unread(top, start, end)
  decreases end
  claim @gain(inputs, top, end) == @gain(inputs, top, start)

  if start < end {
    @gain_is_flat(inputs, top, start, end - 1)
    below = ones_below(inputs, top)
    only_reads_matter(@offsets, @bitwise, 0, end - 1, [top] + below, [] + below)
  }
}

proof fn Summand.nothing_gained(self, top: Bit, start: Int, end: Int) {
  require 0 <= start <= end, @is_unread(top, start, end)
  claim every inputs: Inputs { @gain(inputs, top, end) == @gain(inputs, top, start) } by {
    @gain_is_flat(inputs, top, start, end)
  }
}

proof fn Summand.one_more_gain(
  self,
  inputs: Inputs,
  top: Bit,
  position: Int,
  scale: Int,
  before: Int,
  after: Int,
) {
  spec step = @share(position, [top], inputs, top) - @share(position, [], inputs, top)

  require 0 <= scale <= position
  require after == before + @coefficient.value() * two_to(position - scale) * step

  claim two_to(scale) * after - @coefficient.value() * @gain(inputs, top, position + 1)
    == two_to(scale) * before - @coefficient.value() * @gain(inputs, top, position)

  big.exponents_add(2, scale, position - scale)
}

// What setting `top` adds to the first `count` summands.
spec fn gains(summands: [Summand], count: Int, inputs: Inputs, top: Bit, size: WordSize) -> Int {
  decreases count

  if count <= 0 or count > summands.size { return 0 }
  last = summands[count - 1]
  gains(summands, count - 1, inputs, top, size)
    + last.coefficient.value() * last.gain(inputs, top, size.bits)
}

proof fn Summand.word_grows_by_gain(self, inputs: Inputs, top: Bit, count: Int) {
  require is_set(inputs, top)
  decreases count
  claim @word(ones_below(inputs, top + 1), count)
    == @word(ones_below(inputs, top), count) + @gain(inputs, top, count)

  if count > 0 {
    @word_grows_by_gain(inputs, top, count - 1)
    below = ones_below(inputs, top)
    only_reads_matter(@offsets, @bitwise, 0, count - 1, ones_below(inputs, top + 1), [top] + below)
  }
}

proof fn total_grows_by_gains(
  summands: [Summand],
  count: Int,
  inputs: Inputs,
  top: Bit,
  size: WordSize,
) {
  require 0 <= count <= summands.size
  decreases count
  claim total(summands[..count], ones_below(inputs, top + 1), size)
    == total(summands[..count], ones_below(inputs, top), size)
      + if is_set(inputs, top) { gains(summands, count, inputs, top, size) } else { 0 }

  if count > 0 and is_set(inputs, top) {
    total_grows_by_gains(summands, count - 1, inputs, top, size)
    summands[count - 1].word_grows_by_gain(inputs, top, size.bits)
  }
}

proof fn congruent_factors(
  summands: [Summand],
  one: Int,
  other: Int,
  form: Linear,
  size: WordSize,
) {
  require size.wrapped(one) == size.wrapped(other)
  claim every list: Listing {
    with_multiple(summands, one, form, list.ones, size)
      == with_multiple(summands, other, form, list.ones, size)
  } by {
    size.wrap_in_product(form.shares(list.ones, size.bits), one)
    size.wrap_in_product(form.shares(list.ones, size.bits), other)
    size.wrap_in_sum(total(summands, list.ones, size), one * form.shares(list.ones, size.bits))
    size.wrap_in_sum(total(summands, list.ones, size), other * form.shares(list.ones, size.bits))
  }
}

proof fn both_sides_add(
  before: [Summand],
  between: [Summand],
  factor: Int,
  left: Linear,
  right: Linear,
  size: WordSize,
) {
  require every list: Listing {
    size.wrapped(total(between, list.ones, size))
      == with_multiple(before, factor, left, list.ones, size)
  }

  claim every list: Listing {
    with_multiple(between, factor, right, list.ones, size)
      == with_multiple(before, factor, :sum(left, right), list.ones, size)
  } by {
    linear.shares_of_sum(left, right, list.ones, size.bits)
    size.wrap_in_sum(factor * right.shares(list.ones, size.bits), total(between, list.ones, size))
    size.wrap_in_sum(
      factor * right.shares(list.ones, size.bits),
      total(before, list.ones, size) + factor * left.shares(list.ones, size.bits),
    )
  }
}
