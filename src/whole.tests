test "agrees with the processor, on each side of where it stops being small" {
  (own, factor, other) =
    (each(0, -1, 1 << 31), each(1, -1, 1 << 31), each(1, (1 << 31) - 1, -(1 << 31)))
  expect whole(own).plus(whole(factor), whole(other)) == whole(own + factor * other)
}

fn whole(number: Int) -> Whole { Whole.of(Integer.from_int(number)) }
