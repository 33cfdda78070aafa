// Offers a replacement only once its text has been read back and compared with the original.
import ./acceptance { accept }
import ./c_values { can_overflow }
import ./casts { find_cast }
import ./comparison { are_equivalent, find_difference }
import ./expression { Expression }
import ./method
import ./overflows { find_overflow }
import ./parser { Parsed, parse, too_deep }
import ./printer
import ./proposal
import ./refusals { Unsupported }
import ./suffixes
import ./word { WordSize }

// `expression` is what the text was read back as.
pub data Replacement { text: Text, expression: Expression }

// Returns none if it finds nothing shorter. With no clock or random numbers to go by, the search
// always gives the same answer.
pub fn shorten(original: Parsed, size: WordSize) -> Replacement? uses nothing {
  // Only the original can be the cause of a refusal, whatever the search comes up with.
  claim succeeds == method.is_accepted(original.expression, size)
  claim if fails Unsupported(refusal) { method.explains(refusal, original.expression, size) }
  claim if fails TooDeep(_) { method.is_too_long(original.expression) }

  // A replacement's text is shorter, is accepted, and gives the same result for every input. This
  // is checked on every call, and the search for it is only tested.
  claim if succeeds and result is some(replacement) {
    parse(replacement.text, original.names) returns reread
      and find_cast([replacement.text]) is none
      and method.is_accepted(reread.expression, size)
      and are_equivalent(original.expression, reread.expression, size)
      and identical(replacement.expression, reread.expression)
      and replacement.expression.operator_count() < original.expression.operator_count()
  }

  // It can only overflow a signed type if the original can. That's checked on every call too.
  claim if succeeds and size.bits <= 64 and result is some(replacement) {
    parse(replacement.text, original.names) returns reread
      and (not can_overflow(reread.expression, size) or can_overflow(original.expression, size))
  }

  proposed = proposal.propose(accept(original.expression, size), size)
  replacement = try checked(printer.print(proposed, original.names), original, size)
  if may_add_overflow(replacement, original, size) {
    with_suffixes(replacement, original, size)
  } else {
    replacement
  }
}

// Whether the replacement may overflow a signed type where the original can't. A search that gives
// up counts against the replacement. Above 64 bits, nothing is promised about C.
fn may_add_overflow(replacement: Replacement, original: Parsed, size: WordSize) -> Bool {
  proved require method.is_accepted(replacement.expression, size),
    method.is_accepted(original.expression, size)

  variables = original.names.size
  size.bits <= 64
    and find_overflow(replacement.expression, variables, size) is not :always_fits
    and find_overflow(original.expression, variables, size) is not :overflows(_)
}

// The same replacement, with the suffixes that keep it from overflowing. Returns none if it can't
// show that they do.
fn with_suffixes(replacement: Replacement, original: Parsed, size: WordSize) -> Replacement? {
  proved require size.bits <= 64

  suffixed = try suffixes.add(replacement.expression, size)
  mended = try checked(printer.print_as_typed(suffixed, original.names), original, size)
  finding = find_overflow(mended.expression, original.names.size, size)
  if finding is :always_fits { mended } else { none }
}

// Reads the text back. Returns none unless it's shorter than the original, and within the limits.
fn checked(text: Str, original: Parsed, size: WordSize) -> Replacement? {
  reread = parse(text, original.names) catch e {
    // The printer's parentheses can nest deeper than those that were typed.
    if e.message == too_deep { return none }
    panic("what's printed can be read back")
  }

  if find_cast([text]) is not none { panic("no name is printed alone in parentheses") }
  if reread.expression.operator_count() >= original.expression.operator_count() { return none }
  difference = find_difference(original.expression, reread.expression, size) catch e {
    match e {
      // A proposal is one flat sum, so with many masks it can be a longer chain than the original.
      TooDeep(_) => return none
      Unsupported(_) => panic("a proposal is inside the method")
    }
  }

  if difference is not none { panic("a proposal gives the same results as the original") }
  Replacement { text, expression: reread.expression }
}
