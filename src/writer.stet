// Writes a sum of terms and a constant with as few operators as it can.
import big { Nat }
import ./expression { Expression }
import ./tokens { Literal }
import ./word { WordSize, is_one }

// Changing spellings saves two operators at most, which isn't worth the time in a longer sum.
const max_terms_to_vary = 16

// One way to write a term: `coefficient * expression - offset`.
pub data Spelling { coefficient: Nat, expression: Expression, offset: Nat }

// The terms of a sum, each given as all of its spellings.
pub type Spelled = List<List<Spelling>>

// Starting from the shortest spellings, this tries changing one or two at a time,
// since their offsets may cancel the constant, as in ~x for -x - 1.
pub fn write_sum(terms: [List<Spelling>], constant: Nat, size: WordSize) -> Expression {
  var chosen = terms.map(spellings => shortest(spellings))
  var best = assemble(chosen, constant, size)
  if terms.size > max_terms_to_vary { return best }
  for second in 0..terms.size {
    for first in 0..=second {
      for first_spelling in terms[first] {
        for second_spelling in terms[second] {
          var trial = copy chosen
          trial[first] = first_spelling
          trial[second] = second_spelling
          written = assemble(trial, constant, size)
          if is_better(written, best) { (best, chosen) = (written, trial) }
        }
      }
    }
  }

  best
}

// The operators that the sum has with its shortest spellings, which is quick to count.
pub fn estimate(terms: [List<Spelling>], constant: Nat, size: WordSize) -> Int {
  assemble(terms.map(spellings => shortest(spellings)), constant, size).operator_count()
}

// Of two with as many operators, ~x reads better than -1 - x, but x - ~y worse than x + y + 1.
fn is_better(one: Expression, other: Expression) -> Bool {
  (one.operator_count(), starts_with_minus(one))
    < (other.operator_count(), starts_with_minus(other))
}

fn starts_with_minus(expression: Expression) -> Bool {
  if expression is :binary(_, left, _) { starts_with_minus(left) } else { expression is :negate(_) }
}

fn shortest(spellings: [Spelling]) -> Spelling {
  spellings.min_by(spelling => spelling.expression.operator_count())
    else panic("a term has a spelling")
}

// Something to add or subtract.
data Summand { is_negative: Bool, expression: Expression }

fn assemble(spellings: [Spelling], constant: Nat, size: WordSize) -> Expression {
  var by_magnitude = Map<Nat, List<Summand>>(), left_over = copy constant
  for spelling in spellings {
    summand = Summand {
      is_negative: size.is_negative(spelling.coefficient),
      expression: spelling.expression,
    }

    by_magnitude.get_or_insert(size.magnitude(spelling.coefficient), []).push(summand)
    left_over = size.subtract(left_over, spelling.offset)
  }

  var summands = List<Summand>()
  for magnitude, group in by_magnitude {
    if is_one(magnitude) { summands.extend(group) } else { summands.push(scaled(magnitude, group)) }
  }

  if summands.is_empty() or not left_over.is_zero() {
    magnitude = size.magnitude(left_over)
    summands.push(Summand {
      is_negative: size.is_negative(left_over),
      expression: :number(Literal { number: magnitude }),
    })
  }

  join(summands)
}

// Terms with the same magnitude share one multiplication, as in 3 * (x - y).
fn scaled(magnitude: Nat, group: [Summand]) -> Summand {
  is_negative = group.all(summand => summand.is_negative)
  inner =
    group.map(summand => Summand { ..summand, is_negative: summand.is_negative != is_negative })
  factor = Expression.number(Literal { number: magnitude })
  Summand { is_negative, expression: :binary(:multiply, factor, join(inner)) }
}

// It starts with a summand that needs no operator for its sign, if there is one.
fn join(summands: [Summand]) -> Expression {
  first = summands.find_min_by(summand => (sign_cost(summand), summand.is_negative))
    else panic("there's a summand")
  var sum = signed(summands[first])
  for index, summand in summands {
    if index == first { continue }
    sum = :binary(if summand.is_negative { :subtract } else { :add }, sum, summand.expression)
  }

  sum
}

fn sign_cost(summand: Summand) -> Int {
  signed(summand).operator_count() - summand.expression.operator_count()
}

fn signed(summand: Summand) -> Expression {
  if not summand.is_negative { return summand.expression }
  match summand.expression {
    :binary(:multiply, factor, operand) => :binary(:multiply, :negate(factor), operand)
    other => :negate(other)
  }
}
