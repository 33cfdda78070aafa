// Facts about wrapping and about bits.
part of word

// How many times a number goes all the way around.
spec fn WordSize.turns(self, number: Int) -> Int {
  claim number == @wrapped(number) + result * two_to(@bits)

  number.floor_div(two_to(@bits))
}

pub proof fn WordSize.turns_are_lost(self, number: Int, turns: Int) {
  claim @wrapped(number + turns * two_to(@bits)) == @wrapped(number)
}

// Wrapping an operand early doesn't change a wrapped result.

pub proof fn WordSize.wrap_in_sum(self, left: Int, right: Int) {
  claim @wrapped(left + @wrapped(right)) == @wrapped(left + right)
  claim @wrapped(@wrapped(left) + @wrapped(right)) == @wrapped(left + right)

  @turns_are_lost(left + @wrapped(right), @turns(right))
  @turns_are_lost(@wrapped(left) + @wrapped(right), @turns(left) + @turns(right))
}

pub proof fn WordSize.wrap_in_difference(self, left: Int, right: Int) {
  claim @wrapped(@wrapped(left) - @wrapped(right)) == @wrapped(left - right)

  @turns_are_lost(@wrapped(left) - @wrapped(right), @turns(left) - @turns(right))
}

pub proof fn WordSize.wrap_in_product(self, factor: Int, number: Int) {
  claim @wrapped(factor * @wrapped(number)) == @wrapped(factor * number)

  @turns_are_lost(factor * @wrapped(number), factor * @turns(number))
}

pub proof fn WordSize.sum_can_be_undone(self, base: Int, step: Int) {
  claim @wrapped(-base + @wrapped(base + step)) == @wrapped(step)

  @wrap_in_sum(-base, base + step)
}

pub proof fn WordSize.all_ones_is_minus_one(self, number: Int) {
  claim @wrapped((two_to(@bits) - 1) * number) == @wrapped(-number)
}

// Setting a bit above all of a number's own changes no other bit.
pub proof fn bit_on_top(number: Int, top: Int, position: Int) {
  require top >= 0, position >= 0, 0 <= number < two_to(top)
  claim not bit_of(number, top)
  claim bit_of(number + two_to(top), position) == (position == top or bit_of(number, position))

  if position < top {
    half = two_to(top - position - 1)
    big.exponents_add(2, top - position, position)
    division_is_unique(
      number + two_to(top),
      two_to(position),
      number / two_to(position) + 2 * half,
      number % two_to(position),
    )
  } else if position > top {
    big.power_of_two_is_monotonic(top + 1, position)
  }
}
