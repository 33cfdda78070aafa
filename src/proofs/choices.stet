// Why choosing a bit keeps all the inputs that have it.
part of choices

spec fn lowest_64(inputs: Inputs, variable: Variable) -> Int {
  inputs[variable].value() % (1 << 64)
}

spec fn has_one(inputs: Inputs, bit: Bit) -> Bool {
  (lowest_64(inputs, bit % max_variables) >> (bit / max_variables)) & 1 == 1
}

proof fn bit_can_be_chosen(ones: u64, zeros: u64, word: u64, position: Count) {
  spec mask = u64(1) << position
  claim if is_between(ones, word, ones | ~zeros) {
    if (word >> position) & 1 == 1 {
      is_between(ones | mask, word, (ones | mask) | ~zeros)
    } else {
      is_between(ones, word, ones | ~(zeros | mask))
    }
  } by bits
}
