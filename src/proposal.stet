// Looks for a short way to write a linear form. Nothing here is proved, so simplifier.stet checks
// whatever it proposes.
import ./expression { Expression }
import ./layers
import ./linear { Linear }
import ./shifted_sums
import ./solver { Solver, search_steps }
import ./word { WordSize }
import ./writer

pub fn propose(form: Linear, size: WordSize) -> Expression {
  var solver = Solver { constant: form.evaluate([], size), size }
  sums = if layers.without_shifts(form, size) is some(unshifted) {
    solver.solve(unshifted, [], search_steps)
  } else {
    shifted_sums.solve(form, edit solver)
  }

  written = sums.map(sum => writer.write_sum(sum, solver.constant, size))
  written.min_by(expression => expression.operator_count()) else panic("there's a sum")
}
