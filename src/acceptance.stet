// Decides whether an expression is accepted, and if it has several faults, which one is shown.
import ./dividends
import ./expression { Expression, Inputs }
import ./high_bits
import ./huge_numbers
import ./linear { Linear }
import ./method
import ./narrow
import ./net_shifts
import ./overflowed_operands
import ./refusals { Unsupported }
import ./word { WordSize }

// Returns the expression's linear form, unless it's refused.
pub fn accept(expression: Expression, size: WordSize) -> Linear fails Unsupported | TooDeep {
  // The linear form gives what the expression does, for every input.
  claim if succeeds {
    every inputs: Inputs { result.value(inputs, size) == expression.value(inputs, size) }
  }

  // It accepts just the forms that README.md says, and the reason for a refusal is true.
  claim succeeds == method.is_accepted(expression, size)
  claim if fails Unsupported(refusal) { method.explains(refusal, expression, size) }
  claim if fails TooDeep(_) { method.is_too_long(expression) }

  // The form comes first. The checks rely on its counts and divisors being valid, and on its chain
  // fitting the stack.
  form = Linear.of(expression, size)

  // Each check goes through the whole expression, and the first to fail gives the refusal that's
  // shown. So changing their order changes the answers, and the order is a rule in NOTES.md. The
  // check of overflows also relies on that of narrow constants having passed.
  net_shifts.check(expression, size)
  narrow.check(expression, size)
  huge_numbers.check(expression, size)
  high_bits.check(expression, size)
  dividends.check(expression, size)
  overflowed_operands.check(expression, size)
  form
}
