// Searches for a sparse sum that has a given vector. It tries sets of tables from the cheapest up,
// and solves for their coefficients and for one last table. It counts its steps and not its time,
// so the same input always gets the same answer.
import big { Nat }
import ./catalog { Catalog }
import ./equations { Equations }
import ./terms { Term, Vector }
import ./word { WordSize, is_one }

type Search {
  catalog: read Catalog,
  constant: Nat,
  size: WordSize,
  steps_left: Int,
  best: List<Term> = [],
  best_operators: Int = Int.max_value(),
}

// `constant` is what the terms will be added to, which affects how briefly they can be written.
pub fn sparse_sum(
  vector: Vector,
  constant: Nat,
  catalog: Catalog,
  size: WordSize,
  steps: Int,
) -> List<Term> {
  var search = Search { catalog, constant, size, steps_left: steps }
  search.offer(terms.conjunctions(vector, size))
  var level = 0
  while level < search.best_operators and search.steps_left > 0 {
    search.explore(vector, Equations.new(vector, size), Progress { level })
    level += 1
  }

  search.best
}

// The tables are chosen in the catalog's order, and the one that's solved for is taken to cost at
// least as much as the last of them. That gives each set the fewest operators that its sum could
// have, which is its *level*. `spent` counts those of the chosen tables, each with its + or -.
data Progress { level: Int, next_table: Size = 0, spent: Int = 0, last_cost: Int = 0 }

fn Search.explore(edit self, vector: Vector, equations: Equations, progress: Progress) {
  if progress.spent + progress.last_cost == progress.level {
    @complete(vector, equations, progress.spent)
  }

  for index in progress.next_table..@catalog.base_tables.size {
    table = @catalog.base_tables[index]
    cost = @catalog.cost(table)
    spent = progress.spent + cost + 1
    if spent + cost > progress.level or @steps_left <= 0 { return }
    @steps_left -= 1
    wider = equations.with_table(table) else continue
    if wider.is_solved() {
      @offer(wider.solve(vector))
    } else {
      @explore(vector, wider, Progress {
        ..progress,
        next_table: index + 1,
        spent,
        last_cost: cost,
      })
    }
  }
}

fn Search.complete(edit self, vector: Vector, equations: Equations, spent: Int) {
  for last in equations.closing_terms() {
    if spent + @catalog.cost(last.table) >= @best_operators { continue }
    @steps_left -= 1
    @offer(equations.solve(terms.without(vector, last, @size)) + [last])
  }
}

fn Search.offer(edit self, sum: [Term]) {
  collected = terms.collect(sum, @size)
  if @fewest_operators(collected) >= @best_operators { return }

  // Writing a sum is slow, and slower the more terms it has.
  @steps_left -= collected.size * collected.size
  operators = terms.write(collected, @constant, @catalog, @size).operator_count()
  if operators < @best_operators { (@best, @best_operators) = (collected, operators) }
}

// Counts all of a sum's operators, but for any that its constant or its first sign needs.
fn Search.fewest_operators(self, sum: [Term]) -> Int {
  magnitudes = Set.of(sum.map(term => @size.magnitude(term.coefficient)))
  sum.sum(term => @catalog.cost(term.table) + 1)
    - 1
    + magnitudes.count(factor => not is_one(factor))
}
