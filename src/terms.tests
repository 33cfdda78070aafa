import ./printer { print }
import ./term_helpers { size, term, x, y }

fn written(terms: [Term], constant: u64) -> Text {
  print(write(terms, Nat.from_u64(constant), Catalog.new([0, 1]), [], size), ["x", "y"])
}

test written {
  [], 0                                         => "0"
  [], 255                                       => "-1"
  [term(1, y), term(1, x)], 254                 => "x + y - 2"
  [term(-1, x), term(1, y)], 0                  => "y - x"
  [term(-1, x)], 0                              => "-x"
  [term(-1, x)], 5                              => "5 - x"
  [term(-1, x)], 255                            => "~x"
  [term(-1, x), term(-1, y)], 253               => "-3 - x - y"
  [term(-1, x), term(-3, y)], 0                 => "-3 * y - x"
  [term(-3, x), term(3, y)], 0                  => "3 * (y - x)"
  [term(-3, x), term(-3, y), term(1, x & y)], 0 => "(x & y) - 3 * (x + y)"
  [term(128, x ^ y)], 0                         => "128 * (x ^ y)"
  [term(-2, x & ~y)], 254                       => "2 * (~x | y)"
}

test "x ^ y is x + y - 2 * (x & y)" {
  expect conjunctions(vector_of([term(1, x ^ y)], size), size)
    == [term(1, x), term(1, y), term(-2, x & y)]
}

test "the conjunctions add up to the vector" (drawn: List<(u8, Table)>) {
  terms = drawn.map(((coefficient, table)) => term(coefficient, catalog.base_of(table)))
  vector = vector_of(terms, size)

  expect vector_of(conjunctions(vector, size), size) == vector
}

test "a vector depends only on variables that don't cancel" {
  vector = vector_of([term(1, x | y), term(1, x & y), term(-1, x)], size)

  expect not depends_on(vector, 0) and depends_on(vector, 1) and not depends_on(vector, 2)
}
