// What to write in place of a >>, / or % that C would see differently.
import ./c_types { Type, Value }
import ./expression { Expression }
import ./gcc
import ./known_bits { Choices }
import ./printer
import ./word { WordSize }
import ./words { Literal }

// A mask would change what a constant gives, so that's replaced by its value. Above 64 bits, gcc
// has none to go by.
pub fn for_part(part: Expression, names: [Text], size: WordSize) -> Text? {
  if part.has_variable() {
    masked = printer.print_as_typed(with_mask(part, size), names)
    return "Add a mask, as in {masked}. That can change the result in C"
  }

  if size.bits > 64 { return none }
  estimate = gcc.estimate(part, Choices.nothing(), size)
  value = estimate.bits.sure
  written = with_type(value, estimate.c_type)
  "Write its value in gcc, which is {value}"
    + if written == "{value}" { "" } else { ", as {written}" }
}

// Masks the left operand to the word.
fn with_mask(part: Expression, size: WordSize) -> Expression {
  mask = Expression.number(Literal { number: size.all_ones() })
  match part {
    :shift_right(operand, count) => :shift_right(:binary(:logic(:bit_and), operand, mask), count)
    :division(division, operand, divisor) =>
      :division(division, :binary(:logic(:bit_and), operand, mask), divisor)
    else => panic("only >>, / and % need a mask")
  }
}

// With another type, the operators around it could give something else. C has no negative numbers,
// and a type's least value is too large for it without the sign.
fn with_type(value: Value, c_type: Type) -> Text {
  if -value > c_type.greatest {
    "({value + 1}{c_type.suffix} - 1)"
  } else {
    "{value}{c_type.suffix}"
  }
}
