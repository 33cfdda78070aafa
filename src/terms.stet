// Sums of multiples of truth tables, and the vectors that they add up to.
import big { Nat }
import ./catalog { Catalog, Table, is_true_in, table_where }
import ./expression { Expression, Variable, max_variables }
import ./linear { case_count }
import ./sources { Source, substitute }
import ./word { WordSize }
import ./writer { Spelled, Spelling }

// A coefficient for each case. The constant is kept apart, so that of case 0 is always zero.
pub type Vector = List<Nat> where it.size == case_count

// `table` is a base table.
pub data Term { coefficient: Nat, table: Table }

pub fn vector_of(terms: [Term], size: WordSize) -> Vector {
  List.filled_by(case_count, case => {
    var total = Nat.zero()
    for term in terms {
      if is_true_in(term.table, case) { total = size.add(total, term.coefficient) }
    }

    total
  })
}

pub fn without(vector: Vector, term: Term, size: WordSize) -> Vector {
  List.filled_by(case_count, case => {
    if is_true_in(term.table, case) {
      size.subtract(vector[case], term.coefficient)
    } else {
      vector[case]
    }
  })
}

// Adds up the terms that have the same table, and drops those that come to nothing.
pub fn collect(terms: [Term], size: WordSize) -> List<Term> {
  var totals = Map<Table, Nat>()
  for term in terms {
    edit total = totals.get_or_insert(term.table, Nat.zero())
    total = size.add(total, term.coefficient)
  }

  totals.retain((table, total) => table != 0 and not total.is_zero())
  totals.map((table, coefficient) => Term { coefficient, table })
}

pub fn depends_on(vector: Vector, variable: Variable) -> Bool {
  any case in 0..case_count { vector[case] != vector[case ^ (1 << variable)] }
}

// Every vector is a sum of multiples of x, y, x & y and so on, in just one way.
pub fn conjunctions(vector: Vector, size: WordSize) -> List<Term> {
  var coefficients = copy vector
  for variable in 0..max_variables {
    for case in 0..case_count {
      if linear.is_set_in(case, variable) {
        coefficients[case] = size.subtract(coefficients[case], coefficients[case ^ (1 << variable)])
      }
    }
  }

  var terms = List<Term>()
  for members, coefficient in coefficients {
    if not coefficient.is_zero() {
      terms.push(Term { coefficient, table: table_where(case => case & members == members) })
    }
  }

  terms
}

// Here and below, the variables stand for `sources`, if there are any.
pub fn write(
  terms: [Term],
  constant: Nat,
  catalog: Catalog,
  sources: [Source],
  size: WordSize,
) -> Expression {
  writer.write_sum(spell(terms, catalog, sources, size), constant, size)
}

pub fn spell(terms: [Term], catalog: Catalog, sources: [Source], size: WordSize) -> Spelled {
  in_order = terms.sorted_by(term => (catalog.cost(term.table), term.table))
  in_order.map(term => term.spellings(catalog, sources, size))
}

// c * a is also -c * ~a - c.
fn Term.spellings(self, catalog: Catalog, sources: [Source], size: WordSize) -> List<Spelling> {
  [
    Spelling {
      coefficient: @coefficient,
      expression: substitute(catalog.expression(@table), sources),
      offset: Nat.zero(),
    },
    Spelling {
      coefficient: size.negate(@coefficient),
      expression: substitute(catalog.expression(~@table), sources),
      offset: @coefficient,
    },
  ]
}
