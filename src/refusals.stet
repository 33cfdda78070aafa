// Why an input can be refused, and what each refusal says. Only the details of a text that can't be
// read are worded elsewhere, in parser.stet. acceptance.stet decides which refusal is shown.
import scan
import ./c_types { Type, Value }
import ./choices { Choices }
import ./expression { Expression, max_chain }
import ./gcc
import ./printer
import ./tokens { Literal }
import ./word { WordSize }

// The whole message, as it's shown.
pub data Refusal { message: Text }

// `part` is the first operation that the method can't handle.
pub data Unsupported { reason: Reason, part: Expression }

type Advice = nothing | long_suffix | mask_or_value

// A row is all that a refusal says: "PART is outside the method: it FAULT. ADVICE". Where the fault
// depends on C's types, the part's numbers are quoted as they were typed.
pub table Reason           | is_as_typed: Bool | advice: Advice | fault: Str {
  product                  | false             | :nothing       | "multiplies one variable by another"
  arithmetic_in_bitwise    | false             | :nothing       | "applies a bitwise operator to the result of arithmetic"
  arithmetic_shifted_right | false             | :nothing       | "shifts the result of arithmetic to the right"
  arithmetic_divided       | false             | :nothing       | "divides the result of arithmetic"
  bad_divisor              | false             | :nothing       | "divides by a number that isn't a power of two that fits the word"
  long_shift               | false             | :nothing       | "shifts by the word size or more"
  too_many_shifts          | false             | :nothing       | "has more than eight different pairs of variable and net shift"
  cut_short                | true              | :long_suffix   | "doesn't fit its type, since C works it out in 32 bits"
  huge_number              | true              | :nothing       | "shifts down or divides a number that's too large for C"
  huge_divisor             | true              | :nothing       | "divides a negative value by a number that's too large for C"
  high_bits                | true              | :mask_or_value | "shifts down bits that C may keep above the word"
  negative_dividend        | true              | :mask_or_value | "divides a value that's negative in C"
  large_dividend           | true              | :mask_or_value | "divides a constant that's too large for the word"
  overflow                 | true              | :mask_or_value | "gives something else in gcc, where a signed value overflows"
}

// `title` says which text it is, as in "the first expression".
pub fn unreadable(error: scan.ParseError, title: Str) -> Refusal {
  line = if error.line > 1 { "line {error.line}, " } else { "" }
  Refusal { message: "in {title}, at {line}column {error.column}: {error.message}" }
}

pub fn possible_cast(name: Str) -> Refusal {
  Refusal {
    message: "({name}) may be a cast, which is outside the method. "
      + "If {name} is a variable, drop the parentheses around it",
  }
}

// Does the work, and if that refuses an expression with these variables, fails with the message.
pub fn with_message<T>(
  names: [Text],
  size: WordSize,
  work: fn() -> T fails Unsupported | TooDeep,
) -> T {
  work() catch e {
    fail match e {
      Unsupported(unsupported) => outside_the_method(unsupported, names, size)
      TooDeep(_) => Refusal { message: "a chain of {max_chain} operators or more is too long" }
    }
  }
}

fn outside_the_method(unsupported: Unsupported, names: [Text], size: WordSize) -> Refusal {
  advice: Text? = match unsupported.reason.advice {
    :nothing => none
    :long_suffix => "Write its first number with the suffix ULL"
    :mask_or_value => mask_or_value(unsupported.part, names, size)
  }

  fault = "{unsupported.quoted_part(names)} is outside the method: it {unsupported.reason.fault}"
  Refusal { message: if advice is some(text) { "{fault}. {text}" } else { fault } }
}

pub fn Unsupported.quoted_part(self, names: [Text]) -> Text {
  if @reason.is_as_typed {
    printer.print_as_typed(@part, names)
  } else {
    printer.print(@part, names)
  }
}

// What to write in place of a >>, / or % that C would see differently. A mask would change
// what a constant gives, so that's replaced by its value. Above 64 bits, gcc has none to go by.
fn mask_or_value(part: Expression, names: [Text], size: WordSize) -> Text? {
  if part.has_variable() {
    masked = printer.print_as_typed(with_mask(part, size), names)
    return "Add a mask, as in {masked}. That can change the result in C"
  }

  if size.bits > 64 { return none }
  estimate = gcc.estimate(part, Choices.nothing(), size)
  value = estimate.bits.sure
  written = with_type(value, estimate.c_type)
  "Write its value in gcc, which is {value}"
    + if written == "{value}" { "" } else { ", as {written}" }
}

// Masks the left operand to the word.
fn with_mask(part: Expression, size: WordSize) -> Expression {
  mask = Expression.number(Literal { number: size.all_ones() })
  match part {
    :shift_right(operand, count) => :shift_right(:binary(:logic(:bit_and), operand, mask), count)
    :division(division, operand, divisor) =>
      :division(division, :binary(:logic(:bit_and), operand, mask), divisor)
    else => panic("only >>, / and % need a mask")
  }
}

// With another type, the operators around it could give something else. C has no negative numbers,
// and a type's least value is too large for it without the sign.
fn with_type(value: Value, c_type: Type) -> Text {
  if -value > c_type.greatest {
    "({value + 1}{c_type.suffix} - 1)"
  } else {
    "{value}{c_type.suffix}"
  }
}
