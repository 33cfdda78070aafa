// Why the first bit with an effect gives the least separating inputs.
part of comparison

spec fn agree_on(left: Linear, right: Linear, ones: [Bit], size: WordSize) -> Bool {
  size.wrapped(left.shares(ones, size.bits)) == size.wrapped(right.shares(ones, size.bits))
}

spec fn is_closed(gap: [Summand], ones: [Bit], size: WordSize) -> Bool {
  size.wrapped(total(gap, ones, size)) == 0
}

spec fn is_gap(gap: [Summand], left: Linear, right: Linear, size: WordSize) -> Bool {
  every list: Listing {
    is_closed(gap, list.ones, size) == agree_on(left, right, list.ones, size)
  }
}

// Whether inputs with just these bits separate the two, and none that fall short of them do.
spec fn are_least(ones: [Bit], left: Linear, right: Linear, size: WordSize) -> Bool {
  limit = max_variables * size.bits
  (every bit in ones { bit < limit })
    and (every inputs: Inputs {
      if has_just(inputs, ones, limit) { left.value(inputs, size) != right.value(inputs, size) }
    })
    and (every inputs: Inputs {
      every missing: Bit {
        if falls_short(inputs, ones, missing, limit) {
          left.value(inputs, size) == right.value(inputs, size)
        }
      }
    })
}

proof fn gap_is_difference(so_far: Int, left: Int, right: Int, size: WordSize) {
  require size.wrapped(so_far) == size.wrapped(left)
  claim (size.wrapped(so_far + (two_to(size.bits) - 1) * right) == 0)
    == (size.wrapped(left) == size.wrapped(right))

  size.turns_are_lost(so_far - right, right)
  size.wrap_in_difference(so_far, right)
}

proof fn zeros_are_least(left: Linear, right: Linear, size: WordSize) {
  require not agree_on(left, right, [], size)
  claim are_least([], left, right, size)

  prove every inputs: Inputs {
    if has_just(inputs, [], max_variables * size.bits) {
      left.value(inputs, size) != right.value(inputs, size)
    }
  } by {
    bits.clear_bits_add_nothing(inputs, 0, max_variables * size.bits)
  }
}

// Whether, if the gap is closed without `top`, only the polynomial can open it.
spec fn decides(
  gap: [Summand],
  top: Bit,
  polynomial: Polynomial,
  scale: Size,
  size: WordSize,
) -> Bool {
  every inputs: Inputs {
    is_closed(gap, ones_below(inputs, top + 1), size)
      == (not is_set(inputs, top) or polynomial.vanishes(inputs, scale, size))
  }
}

proof fn effect_decides(
  gap: [Summand],
  top: Bit,
  polynomial: Polynomial,
  scale: Size,
  size: WordSize,
) {
  require every inputs: Inputs { is_closed(gap, ones_below(inputs, top), size) }
  require every inputs: Inputs {
    total(gap, ones_below(inputs, top + 1), size)
      == total(gap, ones_below(inputs, top), size)
        + if is_set(inputs, top) { two_to(scale) * polynomial.value(inputs) } else { 0 }
  }

  claim decides(gap, top, polynomial, scale, size)

  prove every inputs: Inputs {
    is_closed(gap, ones_below(inputs, top + 1), size)
      == (not is_set(inputs, top) or polynomial.vanishes(inputs, scale, size))
  } by {
    size.wrap_in_sum(
      two_to(scale) * polynomial.value(inputs),
      total(gap, ones_below(inputs, top), size),
    )
  }
}

proof fn first_effect_is_least(
  left: Linear,
  right: Linear,
  gap: [Summand],
  top: Bit,
  polynomial: Polynomial,
  scale: Size,
  lower: [Bit],
  size: WordSize,
) {
  spec (limit, ceiling, ones) = (max_variables * size.bits, polynomial.ceiling(), lower + [top])

  require is_gap(gap, left, right, size), decides(gap, top, polynomial, scale, size)
  require ceiling <= top < limit, every bit in lower { bit < ceiling }
  require every inputs: Inputs {
    if has_just(inputs, lower, ceiling) { not polynomial.vanishes(inputs, scale, size) }
  }

  require every inputs: Inputs {
    every missing: Bit {
      if falls_short(inputs, lower, missing, ceiling) { polynomial.vanishes(inputs, scale, size) }
    }
  }

  claim are_least(ones, left, right, size)

  prove every inputs: Inputs {
    if has_just(inputs, ones, limit) { left.value(inputs, size) != right.value(inputs, size) }
  } by {
    bits.clear_bits_add_nothing(inputs, top + 1, limit)
  }

  prove every inputs: Inputs {
    every missing: Bit {
      if falls_short(inputs, ones, missing, limit) {
        left.value(inputs, size) == right.value(inputs, size)
      }
    }
  } by {
    bits.clear_bits_add_nothing(inputs, top + 1, limit)
    prove missing == top or falls_short(inputs, lower, missing, ceiling)
  }
}

proof fn listed_bits_decide(form: Linear, inputs: Inputs, ones: [Bit], size: WordSize) {
  require has_just(inputs, ones, max_variables * size.bits)
  require every bit in ones { bit < max_variables * size.bits }
  claim form.value(inputs, size) == size.wrapped(form.shares(ones, size.bits))

  linear.same_shares(form, ones_of(inputs, size), ones, size.bits)
}

proof fn lesser_falls_short(lesser: Inputs, inputs: Inputs, ones: [Bit], size: WordSize) {
  spec limit = max_variables * size.bits

  require has_just(inputs, ones, limit), is_less(lesser, inputs, size)

  claim any missing: Bit { falls_short(lesser, ones, missing, limit) }

  prove every position in 0..size.bits {
    every variable in 0..max_variables {
      if not bit_of(lesser[variable].value(), position)
          and bit_of(inputs[variable].value(), position)
          and agree_above(lesser, inputs, position, variable, size) {
        any missing: Bit { falls_short(lesser, ones, missing, limit) }
      }
    }
  } by {
    prove is_set(inputs, max_variables * position + variable)
  }
}
