// Searches for a sparse sum that has a given vector. It tries sets of tables from the cheapest up,
// and solves for their coefficients and for one last table. It counts its steps and not its time,
// so the same input always gets the same answer.
import big { Nat }
import ./catalog { Catalog }
import ./equations { Equations }
import ./sources { Source }
import ./terms { Term, Vector }
import ./word { WordSize, is_one }

// This is enough to try every table of up to two operators beside the one that's solved for.
const steps_per_group = 400

type Search {
  catalog: read Catalog,
  sources: [Source],
  constant: Nat,
  size: WordSize,
  steps_left: Int,
  best: List<Term> = [],
  best_operators: Int = Int.max_value(),
}

// Returns a sum with the same vector as `start`, and no longer. `constant` is what it will be added
// to, and `sources` is what its variables stand for. Both affect how briefly it can be written.
pub fn sparse_sum(
  start: [Term],
  constant: Nat,
  catalog: Catalog,
  sources: [Source],
  size: WordSize,
  steps: Int,
) -> List<Term> {
  var search = Search { catalog, sources, constant, size, steps_left: steps }
  search.offer(terms.conjunctions(terms.vector_of(start, size), size))
  search.offer(start)
  search.replace(start, [], steps / 2)

  // A long sum is out of that search's reach, but a few of its terms at a time aren't.
  while search.replace_any_few() {}

  search.best
}

// Returns true as soon as it shortens the best sum by replacing two or three of its terms.
fn Search.replace_any_few(edit self) -> Bool {
  sum = copy @best
  operators_before = @best_operators
  for group in small_groups(sum.size) {
    if @steps_left <= 0 { break }
    replaced = group.map(index => sum[index])
    @replace(replaced, sum.filter(term => not replaced.has(term)), steps_per_group)
    if @best_operators < operators_before { return true }
  }

  false
}

// Every pair of positions below `count`, and then every triple.
fn small_groups(count: Size) -> List<List<Size>> {
  var pairs = List<List<Size>>(), triples = List<List<Size>>()
  for last in 0..count {
    for middle in 0..last {
      pairs.push([middle, last])
      for first in 0..middle { triples.push([first, middle, last]) }
    }
  }

  pairs + triples
}

// What's being looked for: terms that add up to `vector`, and go with the `kept` ones. Those take
// `kept_operators`, and the attempt ends when only `reserved_steps` are left.
data Goal { vector: Vector, kept: [Term], kept_operators: Int, reserved_steps: Int }

fn Search.replace(edit self, replaced: [Term], kept: [Term], steps: Int) {
  goal = Goal {
    vector: terms.vector_of(replaced, @size),
    kept,
    kept_operators: @fewest_operators(kept) + 1,
    reserved_steps: max(@steps_left - steps, 0),
  }

  equations = Equations.new(goal.vector, @size)
  if equations.is_solved() { return @offer(kept) }
  var level = 0
  while goal.kept_operators + level < @best_operators and @steps_left > goal.reserved_steps {
    @explore(goal, equations, Progress { level })
    level += 1
  }
}

// The tables are chosen in the catalog's order, and the one that's solved for is taken to cost at
// least as much as the last of them. That gives each set the fewest operators that its sum could
// have, which is its *level*. `spent` counts those of the chosen tables, each with its + or -.
data Progress { level: Int, next_table: Size = 0, spent: Int = 0, last_cost: Int = 0 }

fn Search.explore(edit self, goal: Goal, equations: Equations, progress: Progress) {
  if progress.spent + progress.last_cost == progress.level {
    @complete(goal, equations, progress.spent)
  }

  for index in progress.next_table..@catalog.base_tables.size {
    table = @catalog.base_tables[index]
    cost = @catalog.cost(table)
    spent = progress.spent + cost + 1
    if spent + cost > progress.level or @steps_left <= goal.reserved_steps { return }
    @steps_left -= 1
    wider = equations.with_table(table) else continue
    if wider.is_solved() {
      @offer(goal.kept + wider.solve(goal.vector))
    } else {
      @explore(goal, wider, Progress { ..progress, next_table: index + 1, spent, last_cost: cost })
    }
  }
}

fn Search.complete(edit self, goal: Goal, equations: Equations, spent: Int) {
  for last in equations.closing_terms() {
    if goal.kept_operators + spent + @catalog.cost(last.table) >= @best_operators { continue }
    @steps_left -= 1
    @offer(goal.kept + equations.solve(terms.without(goal.vector, last, @size)) + [last])
  }
}

fn Search.offer(edit self, sum: [Term]) {
  collected = terms.collect(sum, @size)
  if @fewest_operators(collected) >= @best_operators { return }

  // Writing a sum is slow, and slower the more terms it has.
  @steps_left -= collected.size * collected.size
  operators = terms.write(collected, @constant, @catalog, @sources, @size).operator_count()
  if operators < @best_operators { (@best, @best_operators) = (collected, operators) }
}

// Counts all of a sum's operators, but for any that its constant or its first sign needs. An
// empty sum counts as -1, since the first term needs no + or -.
fn Search.fewest_operators(self, sum: [Term]) -> Int {
  magnitudes = Set.of(sum.map(term => @size.magnitude(term.coefficient)))
  sum.sum(term => @catalog.cost(term.table) + 1)
    - 1
    + magnitudes.count(factor => not is_one(factor))
}
