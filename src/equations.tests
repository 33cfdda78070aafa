import ./catalog { base_of }
import ./term_helpers { size, term, x, y }
import ./terms { vector_of }

fn equations_for(sum: [Term], tables: [Table]) -> Equations {
  var equations = Equations.new(vector_of(sum, size), size)
  for table in tables {
    equations = equations.with_table(table) else panic("it has a pivot")
  }

  equations
}

test "solves for the multiples of other tables" {
  sum = [term(200, x ^ y)]
  equations = equations_for(sum, [x | y, x, y])

  expect not equations_for(sum, [x | y, x]).is_solved()
  expect equations.is_solved()
  expect equations.solve(vector_of(sum, size)) == [term(144, x | y), term(56, x), term(56, y)]
}

test "a table that's a sum of the others is left out" {
  expect equations_for([], [x, y, x & y]).with_table(x | y) is none
}

test "works out the term that's missing" {
  expect equations_for([term(5, x), term(-7, x | y)], [x]).closing_terms().has(term(-7, x | y))
  expect equations_for([term(1, x), term(1, y), term(5, x ^ y)], [x, y])
    .closing_terms()
    .has(term(5, x ^ y))
  expect equations_for([term(128, x), term(128, y)], []).closing_terms().has(term(128, x ^ y))
  expect equations_for([term(1, x), term(100, y)], []).closing_terms() == []
}

type Drawn = List<(u8, Table)> where 1 <= it.size <= 5

test "every closing term completes a solution" (drawn: Drawn) {
  sum = drawn.map(((coefficient, table)) => term(coefficient, base_of(table)))
  vector = vector_of(sum, size)
  var equations = Equations.new(vector, size)
  for known in sum[1..] { equations = equations.with_table(known.table) else return }

  for last in equations.closing_terms() {
    rest = vector_of(sum + [Term { ..last, coefficient: size.negate(last.coefficient) }], size)
    expect vector_of(equations.solve(rest) + [last], size) == vector
  }
}
