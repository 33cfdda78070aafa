// Solves for the multiples of some truth tables that add up to a vector, with wraparound. There's
// one equation for each case. The elimination only uses pivots of 1 and -1, so it never divides.
import big { Nat }
import ./catalog { Table, is_true_in }
import ./linear { Case, case_count }
import ./terms { Term, Vector }
import ./word { WordSize }

// Eliminating with tables of zeros and ones keeps these numbers small, at any word size.
type Counts = [Int; case_count]

// `entries` is 1 at `pivot`, and 0 at the pivots of earlier rows. It's a sum of the tables, and
// `recipe` says how many times each was taken.
data Row { table: Table, pivot: Case, entries: Counts, recipe: Counts }

// `residual` is the part of the vector that the tables so far can't account for.
pub type Equations { size: WordSize, rows: List<Row>, residual: Vector }

pub fn Equations.new(vector: Vector, size: WordSize) -> Equations {
  Equations { size, rows: [], residual: vector }
}

pub fn Equations.is_solved(self) -> Bool { @residual.all(entry => entry.is_zero()) }

// Adds an unknown multiple of a base table. Returns none if that has no pivot, as when it's a sum
// of the earlier ones.
pub fn Equations.with_table(self, table: Table) -> Equations? {
  var entries = counts_of(table), recipe: Counts = [0; case_count]
  recipe[@rows.size] = 1
  for row in @rows {
    times = -entries[row.pivot]
    entries = plus(entries, times, row.entries)
    recipe = plus(recipe, times, row.recipe)
  }

  pivot = try entries.find_where(entry => entry.abs() == 1)
  sign = entries[pivot]
  row = Row { table, pivot, entries: scaled(entries, sign), recipe: scaled(recipe, sign) }
  var next = copy self
  subtract_multiple(edit next.residual, @residual[pivot], row.entries, @size)
  next.rows.push(row)
  next
}

// The multiples of the tables that add up to `vector`, which has to be a sum of them.
pub fn Equations.solve(self, vector: Vector) -> List<Term> {
  var rest: Vector = copy vector, coefficients: Vector = List.filled(case_count, Nat.zero())
  for row in @rows {
    times = copy rest[row.pivot]
    subtract_multiple(edit rest, times, row.entries, @size)
    subtract_multiple(edit coefficients, times, scaled(row.recipe, -1), @size)
  }

  List.filled_by(@rows.size, index => Term {
    coefficient: coefficients[index],
    table: @rows[index].table,
  })
}

// The residual as a multiple of one word.
data Factored { unit: Nat, counts: Counts }

// Finds terms that would each complete a solution. Working these out is much quicker than trying
// every table. It misses those for which the residual isn't a few times their coefficient.
pub fn Equations.closing_terms(self) -> List<Term> {
  var found = List<Term>()
  factored = @factored_residual() else return found
  @add_closing_terms(edit found, factored.unit, factored.counts)
  if not factored.unit.is_odd() {
    @add_closing_terms(edit found, factored.unit.shr(1), scaled(factored.counts, 2))
  }

  found
}

fn Equations.factored_residual(self) -> Factored? {
  magnitudes = @residual.map(entry => @size.magnitude(entry))
  unit =
    try magnitudes.min_by(entry => (entry.trailing_zeros() else @size.bits, entry.bit_length()))
  if unit.is_zero() { return none }

  twice = @size.add(unit, unit)
  multiples = [Nat.zero(), unit, twice, @size.add(twice, unit)]
  var counts: Counts = [0; case_count]
  for case, magnitude in magnitudes {
    count = try multiples.find(magnitude)
    counts[case] = if @size.is_negative(@residual[case]) { -count } else { count }
  }

  Factored { unit, counts }
}

fn Equations.add_closing_terms(self, edit found: List<Term>, unit: Nat, counts: Counts) {
  // Adding the unit this many times wraps around to zero. No count comes near 2^32.
  period = 1 << min(@size.bits - (unit.trailing_zeros() else panic("a unit isn't zero")), 32)
  for sign in [1, -1] {
    var tables = List<Table>()
    add_tables(edit tables, scaled(counts, sign), @rows, period)
    for table in tables {
      found.push(Term { coefficient: if sign > 0 { unit } else { @size.negate(unit) }, table })
    }
  }
}

// Adds each table that differs from `counts` only by a sum of the rows. Such a table is fixed by
// what it has at their pivots.
fn add_tables(edit tables: List<Table>, counts: Counts, rows: [Row], period: Int) {
  if rows.first() is some(row) {
    for bit in 0..=1 {
      add_tables(edit tables, plus(counts, bit - counts[row.pivot], row.entries), rows[1..], period)
    }
  } else if counts.all(count => count & (period - 1) <= 1) {
    tables.push(catalog.table_where(case => counts[case] & 1 == 1))
  }
}

fn counts_of(table: Table) -> Counts {
  var counts: Counts = [0; case_count]
  for case in 0..case_count {
    counts[case] = if is_true_in(table, case) { 1 } else { 0 }
  }

  counts
}

fn plus(counts: Counts, times: Int, other: Counts) -> Counts {
  var sum = counts
  for case in 0..case_count { sum[case] += times * other[case] }
  sum
}

fn scaled(counts: Counts, times: Int) -> Counts { plus([0; case_count], times, counts) }

fn subtract_multiple(edit vector: Vector, word: Nat, counts: Counts, size: WordSize) {
  if word.is_zero() { return }
  for case, count in counts {
    if count == 0 { continue }
    amount = word.mul(Nat.from_u64(u64(count.abs())))
    vector[case] = if count > 0 {
      size.subtract(vector[case], amount)
    } else {
      size.add(vector[case], amount)
    }
  }
}
