// Offers a replacement only once its text has been read back and compared with the original.
import ./comparison { are_equivalent, find_difference }
import ./linear { Linear }
import ./parser { Parsed, parse }
import ./printer
import ./proposal
import ./word { WordSize }

pub data Replacement { text: Text, operator_count: Int }

// Returns none if it finds nothing shorter.
pub fn shorten(original: Parsed, size: WordSize) -> Replacement? {
  // A replacement's text is shorter, and gives the same result for every input. This is checked on
  // every call, and the search for it is only tested.
  claim if succeeds and result is some(replacement) {
    parse(replacement.text, original.names) returns reread
      and are_equivalent(original.expression, reread.expression, size)
      and replacement.operator_count == reread.expression.operator_count()
      and replacement.operator_count < original.expression.operator_count()
  }

  proposed = proposal.propose(Linear.of(original.expression, size), size)
  text = printer.print(proposed, original.names)
  reread = parse(text, original.names) catch _ { panic("what's printed can be read back") }
  operator_count = reread.expression.operator_count()
  if operator_count >= original.expression.operator_count() { return none }
  if find_difference(original.expression, reread.expression, size) is not none {
    panic("a proposal gives the same results as the original")
  }

  Replacement { text, operator_count }
}
