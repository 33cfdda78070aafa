// Names and numbers in the text: what a run of letters and digits means in C.
import big { Nat }
import ./word { two_to }

pub const token_bytes = ascii_set_where(c => c is 'a'..='z' | 'A'..='Z' | '0'..='9' | '_')
const suffix_bytes = ascii_set("uUlL")

// If these were taken for variables, (uint8_t)-x would be read as a subtraction.
const reserved_words: List<Text> = [
  "sizeof", "char", "short", "int", "long", "signed", "unsigned", "float", "double", "bool",
  "_Bool", "size_t", "ssize_t", "ptrdiff_t", "intptr_t", "uintptr_t", "intmax_t", "uintmax_t",
  "int8_t", "int16_t", "int32_t", "int64_t", "uint8_t", "uint16_t", "uint32_t", "uint64_t",
  "int_least8_t", "int_least16_t", "int_least32_t", "int_least64_t",
  "uint_least8_t", "uint_least16_t", "uint_least32_t", "uint_least64_t",
  "int_fast8_t", "int_fast16_t", "int_fast32_t", "int_fast64_t",
  "uint_fast8_t", "uint_fast16_t", "uint_fast32_t", "uint_fast64_t",
  "char8_t", "char16_t", "char32_t", "wchar_t", "wint_t", "const", "volatile",
]

pub fn is_reserved(token: [u8]) -> Bool { reserved_words.any(reserved => reserved.bytes == token) }

// A number, and the text that it was read from. One that the program made up has no text, and
// counts as a long, since it stands for a whole token.
pub data Literal { number: Nat, text: Text? = none }

pub fn Literal.is_long(self) -> Bool { @text is none or @has_suffix('l') or @has_suffix('L') }

pub fn Literal.is_unsigned(self) -> Bool { @has_suffix('u') or @has_suffix('U') }

pub fn Literal.is_decimal(self) -> Bool { @text is some(text) and not text.starts_with("0") }

// For a power of two, the count of the shift that dividing by it stands for.
pub fn Literal.exponent(self) -> Size {
  claim if @number.value() > 0 { two_to(result) <= @number.value() < two_to(result + 1) }

  max(@number.bit_length() - 1, 0)
}

fn Literal.has_suffix(self, letter: u8) -> Bool { @text is some(text) and text.bytes.has(letter) }

pub fn parse_number(token: [u8]) -> Literal? {
  text = try token.utf8()
  Literal { number: try parse_digits(text.trim_chars(suffix_bytes).lower_ascii()), text }
}

// As in C, a leading zero means octal.
fn parse_digits(literal: Str) -> Nat? {
  if literal.strip_prefix("0x") is some(digits) { return Nat.parse_radix(digits, 16, digits.size) }
  if literal.strip_prefix("0b") is some(digits) { return Nat.parse_radix(digits, 2, digits.size) }
  Nat.parse_radix(literal, if literal.starts_with("0") { 8 } else { 10 }, literal.size)
}
