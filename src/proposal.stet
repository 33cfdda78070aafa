// Looks for a short way to write a linear form. Nothing here is proved, so simplifier.stet checks
// whatever it proposes.
import big { Nat }
import ./catalog { Catalog, base_of, table_where }
import ./expression { Expression, Variable, max_variables }
import ./layers { Layer }
import ./linear { Case, Linear, ones_in }
import ./masks
import ./search
import ./terms { Term }
import ./word { WordSize }

// This many take about half a second.
const search_steps = 200_000

pub fn propose(form: Linear, size: WordSize) -> Expression? {
  constant = form.evaluate([], size)
  propose_unshifted(try layers.without_shifts(form, size), constant, size)
}

fn propose_unshifted(form: Linear, constant: Nat, size: WordSize) -> Expression {
  all_layers = layers.split(form, size)
  variables = variables_that_matter(all_layers)
  catalog = Catalog.new(variables)
  starts = all_layers.map(layer => terms_as_written(form, layer, variables))
  if starts is [start] {
    sum = search.sparse_sum(start, constant, catalog, size, search_steps)
    return terms.write(sum, constant, catalog, size)
  }

  steps = search_steps / starts.size
  sums = List.filled_by(starts.size, index => {
    search.sparse_sum(starts[index], Nat.zero(), catalog, all_layers[index].size, steps)
  })

  // The layers' shortest sums may have fewer terms in common than those that were written.
  searched = masks.write(all_layers, sums, constant, catalog, size)
  tidied = masks.write(all_layers, starts, constant, catalog, size)
  if tidied.operator_count() < searched.operator_count() { tidied } else { searched }
}

fn variables_that_matter(all_layers: [Layer]) -> List<Variable> {
  var variables = List<Variable>()
  for variable in 0..max_variables {
    if all_layers.any(layer => terms.depends_on(layer.vector, variable)) {
      variables.push(variable)
    }
  }

  variables
}

// The form's own terms in one layer, with zero in place of each variable that doesn't matter.
fn terms_as_written(form: Linear, layer: Layer, variables: [Variable]) -> List<Term> {
  present = variables.sum(variable => 1 << variable)
  var found = List<Term>()
  add_terms(edit found, form, Nat.from_u64(1), layer, present)
  terms.collect(found, layer.size)
}

fn add_terms(edit found: List<Term>, form: Linear, factor: Nat, layer: Layer, present: Case) {
  match form {
    :bitwise(bitwise) => {
      table =
        table_where(case => bitwise.is_true(layer.lowest, ones_in(case & present, layer.lowest)))
      coefficient = if table == base_of(table) { copy factor } else { layer.size.negate(factor) }
      found.push(Term { coefficient, table: base_of(table) })
    }
    :sum(left, right) => {
      add_terms(edit found, left, factor, layer, present)
      add_terms(edit found, right, factor, layer, present)
    }
    :multiple(inner_factor, operand) =>
      add_terms(edit found, operand, layer.size.multiply(factor, inner_factor), layer, present)
  }
}
