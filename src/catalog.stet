// The shortest bitwise expression for each truth table.
import ./expression { Expression, Logic, Variable }
import ./linear { Case, case_count, is_set_in }

// Bit `n` of a truth table is its result in case `n`.
pub type Table = u16

const table_count = 1 << case_count

pub fn is_true_in(table: Table, case: Case) -> Bool { (table >> case) & 1 == 1 }

pub fn table_where(is_true: fn(Case) -> Bool) -> Table {
  var table: Table = 0
  for case in 0..case_count {
    if is_true(case) { table |= Table(1) << case }
  }

  table
}

// A table and its complement differ only by a sign and a constant, so sums are worked out with the
// one that's false when every variable is zero. We call that one the *base* table.
pub fn base_of(table: Table) -> Table {
  if is_true_in(table, 0) { ~table } else { table }
}

type Recipe = variable(Variable) | complement(Table) | logic(Logic, Table, Table)

type Entry { recipe: Recipe, operators: Int }

pub type Catalog {
  entries: List<Entry?>,
  // Every base table but zero, in order of cost.
  pub readonly base_tables: List<Table> = [],
}

// Lists every table that depends on no other variables than these.
pub fn Catalog.new(variables: [Variable]) -> Catalog {
  var catalog = Catalog { entries: List.filled(table_count, none) }

  // Level `n` has the tables whose shortest expression has `n` operators.
  var levels: List<List<Table>> = [[]]
  for variable in variables {
    table = table_where(case => is_set_in(case, variable))
    catalog.add(table, Entry { recipe: :variable(variable), operators: 0 }, edit levels[0])
  }

  while not variables.is_empty() and levels.sum(level => level.size) < 1 << (1 << variables.size) {
    levels.push(catalog.add_level(levels))
  }

  catalog
}

fn Catalog.add_level(edit self, levels: [List<Table>]) -> List<Table> {
  operators = levels.size
  var level = List<Table>()
  for table in levels[operators - 1] {
    @add(~table, Entry { recipe: :complement(table), operators }, edit level)
  }

  for on_right in 0..=(operators - 1) / 2 {
    for left in levels[operators - 1 - on_right] {
      for right in levels[on_right] {
        @add(left & right, Entry { recipe: :logic(:bit_and, left, right), operators }, edit level)
        @add(left | right, Entry { recipe: :logic(:bit_or, left, right), operators }, edit level)
        @add(left ^ right, Entry { recipe: :logic(:bit_xor, left, right), operators }, edit level)
      }
    }
  }

  level
}

inline fn Catalog.add(edit self, table: Table, entry: Entry, edit level: List<Table>) {
  if @entries[table] is not none { return }
  @entries[table] = entry
  level.push(table)
  if @entries[~table] is none and base_of(table) != 0 { @base_tables.push(base_of(table)) }
}

fn Catalog.entry(self, table: Table) -> Entry {
  @entries[table] else panic("the table uses only the catalog's variables")
}

// The fewest operators that a table or its complement can be written with.
pub fn Catalog.cost(self, table: Table) -> Int {
  min(@entry(table).operators, @entry(~table).operators)
}

pub fn Catalog.expression(self, table: Table) -> Expression {
  match @entry(table).recipe {
    :variable(variable) => :variable(variable)
    :complement(operand) => :complement(@expression(operand))
    :logic(logic, left, right) => {
      var first = @expression(left), second = @expression(right)
      if @first_variable(right) < @first_variable(left) { swap(edit first, edit second) }
      :binary(:logic(logic), first, second)
    }
  }
}

fn Catalog.first_variable(self, table: Table) -> Variable {
  match @entry(table).recipe {
    :variable(variable) => variable
    :complement(operand) => @first_variable(operand)
    :logic(_, left, right) => min(@first_variable(left), @first_variable(right))
  }
}
