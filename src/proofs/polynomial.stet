// When a polynomial is zero in a word.
part of polynomial

proof fn sign_is_ignored(number: Int, size: WordSize) {
  claim (size.wrapped(number) == 0) == (size.wrapped(-number) == 0)
}

proof fn splits_vanish(bit: Bit, base: Polynomial, step: Polynomial, scale: Size, size: WordSize) {
  claim every inputs: Inputs {
    if is_set(inputs, bit) and base.vanishes(inputs, scale, size) {
      Polynomial.split(bit, base, step).vanishes(inputs, scale, size)
        == step.vanishes(inputs, scale, size)
    }
  } by {
    size.wrap_in_sum(two_to(scale) * step.value(inputs), two_to(scale) * base.value(inputs))
  }
}
