// The command line. Answers go to standard output, and everything else to standard error.
import big { Nat }
import cli
import io
import system
import ./c_values { can_overflow }
import ./casts { find_cast }
import ./comparison { Difference, are_equivalent }
import ./method { is_accepted }
import ./parser { Parsed, parse }
import ./refusals { with_message }
import ./simplifier { shorten }
import ./word { BitCount, WordSize }

const exit_different: u8 = 1
const exit_refused: u8 = 2

// Proves or shortens sums of bitwise expressions, such as '(x ^ y) + 2 * (x & y)'.
data Options {
  bits: BitCount,  // the word size
  command: Command,
}

type Command =
  | simplify(expression: cli.AnyText)                 // print a shorter equivalent
  | compare(first: cli.AnyText, second: cli.AnyText)  // prove two the same, or separate them

Options is cli.Cli { bits as "--bits N", command as "COMMAND" }

fn main() -> u8 {
  options = read_options() catch e { return cli.report(e) }
  size = WordSize { bits: options.bits }
  run(options.command, size) catch refusal {
    io.report(exit_refused, "bittricks: {system.unquoted_line(refusal.message)}")
  }
}

// Once there's a word size, -h is an expression and doesn't ask for help. A space at its end keeps
// it from being taken for an option, and makes no difference to the expression.
fn read_options() -> Options {
  arguments = Env.args()
  has_size = arguments.any(argument => argument.starts_with("--bits"))
  words: List<Text> = arguments.map(argument => {
    if has_size and is_negated_name(argument) { "{argument} " } else { "{argument}" }
  })

  cli.parse<Options>("bittricks", words.map(word => word[..]))
}

fn is_negated_name(argument: Str) -> Bool {
  argument.strip_prefix("-") is some(name)
    and not name.is_empty()
    and name.bytes.all(byte => byte.is_letter())
}

fn run(command: Command, size: WordSize) -> u8 {
  match command {
    :simplify(expression) => simplify(expression.text(), size)
    :compare(first, second) => compare(first.text(), second.text(), size)
  }
}

// Standard output always gets an expression that can be used, even if it's only the original.
fn simplify(text: Str, size: WordSize) -> u8 {
  // It answers if the text is accepted, and otherwise prints no expression.
  claim succeeds
    == (parse(text) returns typed
      and find_cast([text]) is none
      and is_accepted(typed.expression, size))
  claim if fails { io.printed() == "" }

  // What it prints is my own text, or an accepted one that's shorter and gives the same for every
  // input.
  claim if succeeds { result == 0 and Console.print.calls.size == 1 }
  claim if succeeds {
    any Console.print(line) returned _ { io.printed() == "{line}\n" }
  }

  claim before Console.print(line) {
    line == text.trim()
      or (parse(text) returns typed
        and parse(line, typed.names) returns printed
        and find_cast([line]) is none
        and is_accepted(printed.expression, size)
        and are_equivalent(typed.expression, printed.expression, size)
        and printed.expression.operator_count() < typed.expression.operator_count())
  }

  // Up to 64 bits, it can't overflow a signed type unless mine can.
  claim before Console.print(line) {
    line == text.trim()
      or size.bits > 64
      or (parse(text) returns typed
        and parse(line, typed.names) returns printed
        and (not can_overflow(printed.expression, size) or can_overflow(typed.expression, size)))
  }

  // A replacement always comes with what it assumes.
  claim after Console.print(line) returned _ {
    line == text.trim() or io.print_error(assumptions(size)) called
  }

  original = read(text, [], "the expression")
  refuse_casts([text])
  found = with_message(original.names, size, () => shorten(original, size))

  before = original.expression.operator_count().with_noun("operator", "operators")
  if found is some(replacement) {
    after = replacement.expression.operator_count()
    Console.print(replacement.text)
    io.print_error("{before} down to {after}, {same_for_all(size)}")
    io.print_error(assumptions(size))
  } else {
    Console.print(text.trim())
    io.print_error("found nothing shorter than its {before}")
  }

  0
}

fn compare(first_text: Str, second_text: Str, size: WordSize) -> u8 {
  // If both texts are accepted, the exit code says whether they're the same for every input.
  claim if parse(first_text) returns one
      and parse(second_text, one.names) returns other
      and find_cast([first_text, second_text]) is none
      and is_accepted(one.expression, size)
      and is_accepted(other.expression, size) {
    succeeds
      and result == if are_equivalent(one.expression, other.expression, size) { 0 } else { 1 }
  } else {
    fails and io.printed() == ""
  }

  // What it prints agrees with that, and a difference is the one that was found for these texts.
  claim if succeeds and result == 0 { io.printed() == "same for every {size.bits}-bit input\n" }
  claim if succeeds and result == 1 { print_difference called }
  claim before print_difference(difference, names, shown_size) {
    parse(first_text) returns one
      and parse(second_text, one.names) returns other
      and names == other.names
      and shown_size == size
      and comparison.find_difference(one.expression, other.expression, size) returns some(found)
      and identical(difference, found)
  }

  // "Same" always comes with what it assumes.
  claim if succeeds and result == 0 { io.print_error(assumptions(size)) called }

  first = read(first_text, [], "the first expression")
  second = read(second_text, first.names, "the second expression")
  refuse_casts([first_text, second_text])
  found = with_message(second.names, size, () => {
    comparison.find_difference(first.expression, second.expression, size)
  })

  if found is some(difference) {
    print_difference(difference, second.names, size)
    return exit_different
  }

  Console.print(same_for_all(size))
  io.print_error(assumptions(size))
  0
}

fn same_for_all(size: WordSize) -> Text { "same for every {size.bits}-bit input" }

// The program can't know my types, and an answer may drop a mask that they need.
fn assumptions(size: WordSize) -> Text {
  "assumes unsigned variables, and a result wrapped to {size.bits} bits"
}

fn print_difference(difference: Difference, names: [Text], size: WordSize) {
  Console.print("different in {size.bits}-bit words")
  for variable, name in names {
    Console.print("  {name} = {word_text(difference.inputs[variable])}")
  }

  Console.print("  the first gives {word_text(difference.first)}")
  Console.print("  the second gives {word_text(difference.second)}")
}

fn word_text(value: Nat) -> Text {
  (decimal, hex) = (value.decimal(), value.to_radix(16).upper_ascii())
  if decimal == hex { decimal } else { "{decimal} (0x{hex})" }
}

fn read(text: Str, known_names: [Text], title: Str) -> Parsed {
  parse(text, known_names) catch e { fail refusals.unreadable(e, title) }
}

fn refuse_casts(texts: [Str]) {
  if find_cast(texts) is some(name) { fail refusals.possible_cast(name) }
}
