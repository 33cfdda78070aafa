import random { Rng }
import ./catalog { Table }
import ./model { Bits }

fn length(sum: [Term], catalog: Catalog, size: WordSize) -> Int {
  terms.write(sum, Nat.zero(), catalog, [], size).operator_count()
}

fn disguised(sum: [Term], size: WordSize) -> List<Term> {
  terms.conjunctions(terms.vector_of(sum, size), size)
}

fn any_table(edit rng: Rng, catalog: Catalog, max_cost: Int) -> Table {
  catalog.base_tables[
    rng.below(catalog.base_tables.count(table => catalog.cost(table) <= max_cost))
  ]
}

fn any_coefficient(edit rng: Rng, size: WordSize) -> Nat {
  magnitude = Nat.from_u64(u64(1 + rng.below(if rng.below(2) == 0 { 3 } else { 1 << 40 })))
  if rng.below(2) == 0 { size.wrap(magnitude) } else { size.negate(magnitude) }
}

test "finds every sum of two terms in two variables, or one as short" {
  catalog = Catalog.new([0, 1])
  size = WordSize { bits: each(1, 2, 3) }
  for first in catalog.base_tables {
    for second in catalog.base_tables {
      for packed in u64(0)..u64(1) << (2 * size.bits) {
        hidden = terms.collect(
          [
            Term { coefficient: size.wrap(Nat.from_u64(packed)), table: first },
            Term { coefficient: Nat.from_u64(packed >> size.bits), table: second },
          ],
          size,
        )
        found = sparse_sum(disguised(hidden, size), Nat.zero(), catalog, [], size, 2000)

        expect terms.vector_of(found, size) == terms.vector_of(hidden, size)
        expect length(found, catalog, size) <= length(hidden, catalog, size)
      }
    }
  }
}

test "finds a hidden sum of three terms, or one as short" (seed: u64, bits: Bits) {
  var rng = random.new(seed)
  catalog = Catalog.new([0, 1, 2])
  size = WordSize { bits }
  var drawn = List<Term>()
  for max_cost in [0, 1, 4] {
    table = any_table(edit rng, catalog, max_cost)
    drawn.push(Term { coefficient: any_coefficient(edit rng, size), table })
  }

  hidden = terms.collect(drawn, size)
  found = sparse_sum(disguised(hidden, size), Nat.zero(), catalog, [], size, 40_000)

  expect terms.vector_of(found, size) == terms.vector_of(hidden, size)
  expect length(found, catalog, size) <= length(hidden, catalog, size)
}

test "with no steps to spend, it keeps the better of its start and the conjunctions" {
  size = WordSize { bits: 8 }
  catalog = Catalog.new([0, 1])
  one = Nat.from_u64(1)
  (x, y) = (Table(0xAAAA), Table(0xCCCC))
  exclusive_or = [Term { coefficient: one, table: x ^ y }]
  both_halves = [Term { coefficient: one, table: x & y }, Term { coefficient: one, table: x & ~y }]

  expect sparse_sum(exclusive_or, Nat.zero(), catalog, [], size, 0) == exclusive_or
  expect sparse_sum(both_halves, Nat.zero(), catalog, [], size, 0)
    == [Term { coefficient: one, table: x }]
}
