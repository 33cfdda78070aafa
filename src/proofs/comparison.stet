// Why the single-bit cases settle every input.
part of comparison

spec fn agree_on(left: Linear, right: Linear, position: Int, case: Case, size: WordSize) -> Bool {
  size.wrapped(left.exact_effect(position, case))
    == size.wrapped(right.exact_effect(position, case))
}

spec fn agree_at(left: Linear, right: Linear, position: Int, size: WordSize) -> Bool {
  every case in 0..case_count { agree_on(left, right, position, case, size) }
}

spec fn forms_agree_below(left: Linear, right: Linear, position: Int, size: WordSize) -> Bool {
  every inputs: Inputs {
    if are_below(inputs, position) { left.value(inputs, size) == right.value(inputs, size) }
  }
}

spec fn is_single_bit_case(inputs: Inputs, position: Int, case: Case) -> Bool {
  every variable in 0..inputs.size {
    inputs[variable].value() == if is_set_in(case, variable) { two_to(position) } else { 0 }
  }
}

// The total of the effects at the lowest `count` positions.
spec fn effects(form: Linear, inputs: Inputs, count: Int) -> Int {
  decreases count

  if count <= 0 { return 0 }
  effects(form, inputs, count - 1) + form.exact_effect(count - 1, case_of(inputs, count - 1))
}

// A result is the result for zero, plus the effect of the inputs' bits at each position.
proof fn effects_add_up(form: Linear, zeros: Inputs, inputs: Inputs, count: Int) {
  require is_all_zeros(zeros)
  claim form.shares(inputs, count) == form.shares(zeros, count) + effects(form, inputs, count)

  if count > 0 { effects_add_up(form, zeros, inputs, count - 1) }
}

proof fn value_from_effects(form: Linear, zeros: Inputs, inputs: Inputs, size: WordSize) {
  require is_all_zeros(zeros)
  claim form.value(inputs, size)
    == size.wrapped(form.value(zeros, size) + size.wrapped(effects(form, inputs, size.bits)))

  effects_add_up(form, zeros, inputs, size.bits)
  size.wrap_in_sum(form.shares(zeros, size.bits), effects(form, inputs, size.bits))
}

proof fn effects_agree(left: Linear, right: Linear, inputs: Inputs, count: Int, size: WordSize) {
  require every position in 0..count { agree_at(left, right, position, size) }
  claim size.wrapped(effects(left, inputs, count)) == size.wrapped(effects(right, inputs, count))

  if count > 0 {
    top = count - 1
    case = case_of(inputs, top)
    effects_agree(left, right, inputs, top, size)
    prove agree_at(left, right, top, size)
    size.wrap_in_sum(effects(left, inputs, top), left.exact_effect(top, case))
    size.wrap_in_sum(effects(right, inputs, top), right.exact_effect(top, case))
  }
}

proof fn single_bit_cases_decide(
  left: Linear,
  right: Linear,
  zeros: Inputs,
  inputs: Inputs,
  size: WordSize,
) {
  require is_all_zeros(zeros), left.value(zeros, size) == right.value(zeros, size)
  require every position in 0..size.bits { agree_at(left, right, position, size) }
  claim left.value(inputs, size) == right.value(inputs, size)

  value_from_effects(left, zeros, inputs, size)
  value_from_effects(right, zeros, inputs, size)
  effects_agree(left, right, inputs, size.bits, size)
}

proof fn clear_bits_have_no_effect(form: Linear, inputs: Inputs, position: Int, count: Int) {
  require 0 <= position <= count, are_below(inputs, position)
  claim effects(form, inputs, count) == effects(form, inputs, position)

  if position < count {
    clear_bits_have_no_effect(form, inputs, position, count - 1)
    big.power_of_two_is_monotonic(position, count - 1)
  }
}

proof fn low_cases_decide(
  left: Linear,
  right: Linear,
  zeros: Inputs,
  position: Int,
  size: WordSize,
) {
  require is_all_zeros(zeros), left.value(zeros, size) == right.value(zeros, size)
  require 0 <= position <= size.bits,
    every done in 0..position { agree_at(left, right, done, size) }
  claim every inputs: Inputs {
    if are_below(inputs, position) { left.value(inputs, size) == right.value(inputs, size) }
  } by {
    value_from_effects(left, zeros, inputs, size)
    value_from_effects(right, zeros, inputs, size)
    clear_bits_have_no_effect(left, inputs, position, size.bits)
    clear_bits_have_no_effect(right, inputs, position, size.bits)  // The same for the other side.
    effects_agree(left, right, inputs, position, size)
  }
}

proof fn case_of_single_bit(inputs: Inputs, position: Int, case: Case, other: Int) {
  require position >= 0, other >= 0, is_single_bit_case(inputs, position, case)
  claim case_of(inputs, other) == if other == position { case } else { 0 }

  word.bit_on_top(0, position, other)
}

proof fn effects_of_single_bit(
  form: Linear,
  inputs: Inputs,
  position: Int,
  case: Case,
  count: Int,
) {
  require position >= 0, is_single_bit_case(inputs, position, case)
  claim effects(form, inputs, count)
    == if position < count { form.exact_effect(position, case) } else { 0 }

  if count > 0 {
    effects_of_single_bit(form, inputs, position, case, count - 1)
    case_of_single_bit(inputs, position, case, count - 1)
  }
}

proof fn single_bit_case_separates(
  left: Linear,
  right: Linear,
  zeros: Inputs,
  inputs: Inputs,
  position: Int,
  case: Case,
  size: WordSize,
) {
  require is_all_zeros(zeros), left.value(zeros, size) == right.value(zeros, size)
  require 0 <= position < size.bits, is_single_bit_case(inputs, position, case)
  require not agree_on(left, right, position, case, size)
  claim left.value(inputs, size) != right.value(inputs, size)
  claim every input in inputs { input.value() < two_to(size.bits) }

  value_from_effects(left, zeros, inputs, size)
  value_from_effects(right, zeros, inputs, size)

  // Each result is the same base plus one effect, and those effects differ.
  effects_of_single_bit(left, inputs, position, case, size.bits)
  effects_of_single_bit(right, inputs, position, case, size.bits)  // The same for the other side.
  base = left.value(zeros, size)
  size.sum_can_be_undone(base, size.wrapped(left.exact_effect(position, case)))
  size.sum_can_be_undone(base, size.wrapped(right.exact_effect(position, case)))
  big.power_of_two_is_monotonic(position + 1, size.bits)
}
