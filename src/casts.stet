// Finds a name that may be a type. The text can't always tell (DWORD)-x from a macro's (a) - (b),
// but a name that's used in any other way has to be a variable.
import scan
import ./tokens { token_bytes }

// The first name whose every use, in all of these texts, is a possible cast.
pub fn find_cast(texts: [Str]) -> Text? {
  var may_be_type = Map<Text, Bool>()
  for text in texts {
    var input = scan.new(text)
    while not input.is_at_end() {
      _ = input.eat_until_one_of(token_bytes)
      before = text[..input.offset()]
      token = input.eat_while(token_bytes)
      if not starts_with_name(token) { continue }
      edit so_far = may_be_type.get_or_insert(token, true)
      so_far = so_far and is_possible_cast(before, input.rest)
    }
  }

  may_be_type.keys().first_where(name => may_be_type.get(name) == true)
}

// `before` and `after` are the text on each side of a name. A cast can also come before `*` or `~`,
// but (T)*p is refused as a product, and (T)~x doesn't parse.
fn is_possible_cast(before: Str, after: Str) -> Bool {
  if not before.trim_end().ends_with("(") { return false }
  next = (after.trim_start().strip_prefix(")") else return false).trim_start()
  if next.strip_prefix("&")?.trim_start() is some(operand) {
    return starts_with_name(operand) or operand.starts_with("(")
  }

  next.starts_with("+") or next.starts_with("-")
}

fn starts_with_name(text: Str) -> Bool {
  text.get(0) is some(first) and token_bytes.has(first) and not first.is_digit()
}
