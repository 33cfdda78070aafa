// The search works on four variables with no shifts. Each of those can stand for a shifted one.
import ./bits { Bit, bit_at }
import ./expression { Expression, Variable, max_variables }
import ./linear { Case }
import ./word { WordSize }

// A variable and its net shift.
pub data Source { variable: Variable, shift: Int }

// The source whose bit at position 0 would have this number.
pub fn Source.of(offset: Int) -> Source {
  Source { variable: offset.floor_mod(max_variables), shift: -offset.floor_div(max_variables) }
}

// The order that they're written in, as in x ^ (x >> 1) ^ y.
pub fn Source.rank(self) -> (Int, Int, Int) { (@variable, @shift.abs(), @shift) }

// The variable's bit that's moved to this position. It's none where the shift brings in a zero.
pub fn Source.bit(self, position: Size, size: WordSize) -> Bit? {
  origin = position - @shift
  if 0 <= origin < size.bits { bit_at(origin, @variable) } else { none }
}

// The case that has a one for each source that's always zero at this position.
pub fn blanks_at(position: Size, sources: [Source], size: WordSize) -> Case {
  var blanks = 0
  for index, source in sources {
    if source.bit(position, size) is none { blanks += 1 << index }
  }

  blanks
}

// Puts each source in place of the variable with its index.
pub fn substitute(take bitwise: Expression, sources: [Source]) -> Expression {
  if sources.is_empty() { return bitwise }
  (operand, shift) = with_shift_outside(bitwise, sources)
  shifted(operand, shift)
}

// A shift that both sides share is written once, as in (x ^ y) >> 1. It never goes around a ~ that
// isn't under an &, since C would then shift bits from above the word.
fn with_shift_outside(bitwise: Expression, sources: [Source]) -> (Expression, Int) {
  match bitwise {
    :variable(index) => (:variable(sources[index].variable), sources[index].shift)
    :complement(operand) => (:complement(substitute(operand, sources)), 0)
    :binary(operator, left, right) => {
      is_clearing =
        operator is :logic(:bit_and) and (left is :complement(_)) != (right is :complement(_))
      (first, first_shift) = side(left, is_clearing, sources)
      (second, second_shift) = side(right, is_clearing, sources)
      if first_shift == second_shift { return (:binary(operator, first, second), first_shift) }
      (:binary(operator, substitute(left, sources), substitute(right, sources)), 0)
    }
    else => panic("a table's expression has only variables and bitwise operators")
  }
}

fn side(bitwise: Expression, is_clearing: Bool, sources: [Source]) -> (Expression, Int) {
  if is_clearing and bitwise is :complement(operand) {
    (inner, shift) = with_shift_outside(operand, sources)
    return (:complement(inner), shift)
  }

  with_shift_outside(bitwise, sources)
}

// A positive distance is to the left.
pub fn shifted(take operand: Expression, distance: Int) -> Expression {
  if distance == 0 { return operand }
  if distance > 0 { :shift_left(operand, distance) } else { :shift_right(operand, -distance) }
}
