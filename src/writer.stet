// Writes a sum of terms and a constant with as few operators as it can.
import big { Nat }
import ./expression { Expression }
import ./tokens { Literal }
import ./word { WordSize, is_one }

// Changing spellings saves two operators at most, which isn't worth the time in a longer sum.
const max_terms_to_vary = 16

// One way to write a term: `coefficient * expression - offset`.
pub data Spelling { coefficient: Nat, expression: Expression, offset: Nat }

// The terms of a sum, each given as all of its spellings.
pub type Spelled = List<List<Spelling>>

// Starting from the shortest spellings, this tries changing one or two at a time,
// since their offsets may cancel the constant, as in ~x for -x - 1.
pub fn write_sum(terms: [List<Spelling>], constant: Nat, size: WordSize) -> Expression {
  var chosen = terms.map(spellings => shortest(spellings))
  var best = assemble(chosen, constant, size)
  if terms.size > max_terms_to_vary { return best }
  for second in 0..terms.size {
    for first in 0..=second {
      for first_spelling in terms[first] {
        for second_spelling in terms[second] {
          var trial = copy chosen
          trial[first] = first_spelling
          trial[second] = second_spelling
          written = assemble(trial, constant, size)
          if is_better(written, best) { (best, chosen) = (written, trial) }
        }
      }
    }
  }

  best
}

// The operators that the sum has with its shortest spellings, which is quick to count.
pub fn estimate(terms: [List<Spelling>], constant: Nat, size: WordSize) -> Int {
  assemble(terms.map(spellings => shortest(spellings)), constant, size).operator_count()
}

// Of two with as many operators, ~x reads better than -1 - x, but x - ~y worse than x + y + 1.
fn is_better(one: Expression, other: Expression) -> Bool {
  (one.operator_count(), starts_with_minus(one))
    < (other.operator_count(), starts_with_minus(other))
}

fn starts_with_minus(expression: Expression) -> Bool {
  if expression is :binary(_, left, _) { starts_with_minus(left) } else { expression is :negate(_) }
}

fn shortest(spellings: [Spelling]) -> Spelling {
  spellings.min_by(spelling => spelling.expression.operator_count())
    else panic("a term has a spelling")
}

// Something to add or subtract.
data SignedPart { is_negative: Bool, expression: Expression }

fn assemble(spellings: [Spelling], constant: Nat, size: WordSize) -> Expression {
  var by_magnitude = Map<Nat, List<SignedPart>>(), left_over = copy constant
  for spelling in spellings {
    part = SignedPart {
      is_negative: size.is_negative(spelling.coefficient),
      expression: spelling.expression,
    }

    by_magnitude.get_or_insert(size.magnitude(spelling.coefficient), []).push(part)
    left_over = size.subtract(left_over, spelling.offset)
  }

  var parts = List<SignedPart>()
  for magnitude, group in by_magnitude {
    if is_one(magnitude) { parts.extend(group) } else { parts.push(scaled(magnitude, group)) }
  }

  if parts.is_empty() or not left_over.is_zero() {
    magnitude = size.magnitude(left_over)
    parts.push(SignedPart {
      is_negative: size.is_negative(left_over),
      expression: :number(Literal { number: magnitude }),
    })
  }

  join(parts)
}

// Terms with the same magnitude share one multiplication, as in 3 * (x - y).
fn scaled(magnitude: Nat, group: [SignedPart]) -> SignedPart {
  is_negative = group.all(part => part.is_negative)
  inner = group.map(part => SignedPart { ..part, is_negative: part.is_negative != is_negative })
  factor = Expression.number(Literal { number: magnitude })
  SignedPart { is_negative, expression: :binary(:multiply, factor, join(inner)) }
}

// It starts with a part that needs no operator for its sign, if there is one.
fn join(parts: [SignedPart]) -> Expression {
  first =
    parts.find_min_by(part => (sign_cost(part), part.is_negative)) else panic("there's a part")
  var sum = signed(parts[first])
  for index, part in parts {
    if index == first { continue }
    sum = :binary(if part.is_negative { :subtract } else { :add }, sum, part.expression)
  }

  sum
}

fn sign_cost(part: SignedPart) -> Int {
  signed(part).operator_count() - part.expression.operator_count()
}

fn signed(part: SignedPart) -> Expression {
  if not part.is_negative { return part.expression }
  match part.expression {
    :binary(:multiply, factor, operand) => :binary(:multiply, :negate(factor), operand)
    other => :negate(other)
  }
}
