// Looks for a short way to write a linear form. Nothing here is proved, so simplifier.stet checks
// whatever it proposes.
import ./catalog { Catalog }
import ./expression { Expression, Variable, max_variables }
import ./layers { Layer }
import ./linear { Linear, zero_inputs }
import ./search
import ./terms
import ./word { WordSize }

// This many take about a second.
const search_steps = 200_000

pub fn propose(form: Linear, size: WordSize) -> Expression? {
  all_layers = layers.split(form, size)
  [layer] = all_layers else return none
  catalog = Catalog.new(variables_that_matter(all_layers))
  constant = form.evaluate(zero_inputs(), size)
  sum = search.sparse_sum(layer.vector, constant, catalog, size, search_steps)
  terms.write(sum, constant, catalog, size)
}

fn variables_that_matter(all_layers: [Layer]) -> List<Variable> {
  var variables = List<Variable>()
  for variable in 0..max_variables {
    if all_layers.any(layer => terms.depends_on(layer.vector, variable)) {
      variables.push(variable)
    }
  }

  variables
}
