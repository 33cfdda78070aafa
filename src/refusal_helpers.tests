// Runs one check on a text, for the tests of that check.
import ./expression { Expression }
import ./parser { parse }
import ./refusals { Unsupported }
import ./word { WordSize }

// The reason's name and the part that's quoted, or "none" if the check passes.
pub fn refusal_by<T>(
  check: fn(Expression, WordSize) -> T fails Unsupported | TooDeep,
  text: Str,
  bits: Int,
) -> Text {
  parsed = parse(text)
  _ = check(parsed.expression, WordSize { bits }) catch Unsupported(e) {
    return "{e.reason.name}: {e.quoted_part(parsed.names)}"
  }

  "none"
}
