// Searches for short sums that give a form with no shifts, a layer at a time.
import big { Nat }
import ./catalog { Catalog, base_of, table_where }
import ./expression { Variable, max_variables }
import ./layers { Layer }
import ./linear { Case, Linear, ones_in }
import ./masks
import ./search
import ./sources { Source }
import ./terms { Term }
import ./word { WordSize }
import ./writer { Spelled }

// This many take about half a second.
pub const search_steps = 200_000

// `constant` is what the sums will be added to. Catalogs are kept, since they're slow to make.
pub data Solver { constant: Nat, size: WordSize, catalogs: Map<List<Variable>, Catalog> = Map() }

// Returns one or two sums, which give the form apart from its constant. Its variables stand for
// `sources`, if there are any.
pub fn Solver.solve(edit self, form: Linear, sources: [Source], steps: Int) -> List<Spelled> {
  all_layers = layers.split(form, @size, sources)
  variables = variables_that_matter(all_layers)
  catalog = @catalogs.get_or_insert_by(variables, () => Catalog.new(variables))
  starts = all_layers.map(layer => terms_as_written(form, layer, variables))
  if starts is [start] {
    sum = search.sparse_sum(start, @constant, catalog, sources, @size, steps)
    return [terms.spell(sum, catalog, sources, @size)]
  }

  sums = List.filled_by(starts.size, index => {
    search.sparse_sum(
      starts[index],
      Nat.zero(),
      catalog,
      sources,
      all_layers[index].size,
      steps / starts.size,
    )
  })

  // The layers' shortest sums may have fewer terms in common than those that were written.
  [
    masks.spell(all_layers, sums, catalog, sources, @size),
    masks.spell(all_layers, starts, catalog, sources, @size),
  ]
}

fn variables_that_matter(all_layers: [Layer]) -> List<Variable> {
  var variables = List<Variable>()
  for variable in 0..max_variables {
    if all_layers.any(layer => terms.depends_on(layer.vector, variable)) {
      variables.push(variable)
    }
  }

  variables
}

// The form's own terms in one layer, with zero in place of each variable that doesn't matter.
fn terms_as_written(form: Linear, layer: Layer, variables: [Variable]) -> List<Term> {
  present = variables.sum(variable => 1 << variable)
  var found = List<Term>()
  add_terms(edit found, form, Nat.from_u64(1), layer, present)
  terms.collect(found, layer.size)
}

fn add_terms(edit found: List<Term>, form: Linear, factor: Nat, layer: Layer, present: Case) {
  match form {
    :bitwise(bitwise) => {
      table =
        table_where(case => bitwise.is_true(layer.sample, ones_in(case & present, layer.sample)))
      coefficient = if table == base_of(table) { copy factor } else { layer.size.negate(factor) }
      found.push(Term { coefficient, table: base_of(table) })
    }
    :sum(left, right) => {
      add_terms(edit found, left, factor, layer, present)
      add_terms(edit found, right, factor, layer, present)
    }
    :multiple(inner_factor, operand) =>
      add_terms(edit found, operand, layer.size.multiply(factor, inner_factor), layer, present)
  }
}
