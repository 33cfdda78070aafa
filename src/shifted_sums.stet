// Searches for short sums that give a form with shifts.
import big { Nat }
import ./alignment { align }
import ./expression { Expression }
import ./fields
import ./frames { Frame, gather }
import ./linear { Bitwise, Linear }
import ./solver { Solver, search_steps }
import ./sources { Source, shifted }
import ./summands { Summand, add_summands }
import ./tokens { Literal }
import ./word { WordSize }
import ./writer { Spelled, Spelling }

// A term, and its fields if they're within the solver's reach.
data ShiftedTerm { as_written: Spelling, frames: List<Frame>? }

// Returns one or two sums, which give the form apart from its constant.
pub fn solve(form: Linear, edit solver: Solver) -> List<Spelled> {
  terms = terms_of(form, solver.size)
  var sums: List<Spelled> = [solve_terms(terms, edit solver)]

  // A term that's longer as a sum of fields is only worth splitting if they cancel with others.
  var cautious = copy terms, has_changed = false
  for edit term in cautious {
    if term.is_longer_when_split(edit solver) { (term.frames, has_changed) = (none, true) }
  }

  if has_changed { sums.push(solve_terms(cautious, edit solver)) }
  sums
}

// Terms that are written alike are added up.
fn terms_of(form: Linear, size: WordSize) -> List<ShiftedTerm> {
  var summands = List<Summand>(), totals = Map<(Bitwise, List<Int>), Nat>()
  add_summands(edit summands, Nat.from_u64(1), form, size)
  for summand in summands {
    coefficient = summand.coefficient
    edit total = totals.get_or_insert((summand.bitwise, summand.offsets), Nat.zero())
    total = if coefficient.negative {
      size.subtract(total, coefficient.magnitude)
    } else {
      size.add(total, coefficient.magnitude)
    }
  }

  totals.retain((_, total) => not total.is_zero())
  totals.map(((bitwise, offsets), coefficient) => {
    sources = offsets.map(offset => Source.of(offset)).sorted_by(source => source.rank())
    offset = size.multiply(coefficient, Linear.bitwise(bitwise).evaluate([], size))
    ShiftedTerm {
      as_written: Spelling { coefficient, expression: expression_of(bitwise), offset },
      frames: fields.split(coefficient, bitwise, sources, size)
        .map(found => gather(found.map(field => Frame.of(field)))),
    }
  })
}

fn expression_of(bitwise: Bitwise) -> Expression {
  match bitwise {
    :mask(number) => :number(Literal { number })
    :variable(variable) => :variable(variable)
    :complement(operand) => :complement(expression_of(operand))
    :logic(logic, left, right) => :binary(:logic(logic), expression_of(left), expression_of(right))
    :shifted(operand, shift) => shifted(expression_of(operand), shift.distance)
  }
}

fn ShiftedTerm.is_longer_when_split(self, edit solver: Solver) -> Bool {
  frames = @frames else return false
  var sum = Spelled()
  for frame in frames { sum.append(frame.solve(edit solver, steps: 0)) }
  writer.estimate(sum, @as_written.offset, solver.size)
    > writer.estimate([[@as_written]], @as_written.offset, solver.size)
}

fn solve_terms(terms: [ShiftedTerm], edit solver: Solver) -> Spelled {
  var split = List<Frame>(), kept = Spelled()
  for term in terms {
    if term.frames is some(own) { split.extend(own) } else { kept.push([term.as_written]) }
  }

  gathered = align(gather(split), edit solver)
  var sum = Spelled()
  for frame in gathered {
    sum.append(frame.solve(edit solver, search_steps / gathered.size))
  }

  sum + kept
}
