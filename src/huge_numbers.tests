import ./refusal_helpers { refusal_by }

fn refusal(text: Str, bits: Int) -> Text { refusal_by(check, text, bits) }

fn is_refused(text: Str, bits: Int) -> Bool { refusal(text, bits) != "none" }

// Which numbers are too large.
test is_refused {
  "0xFFFFFFFFFFFFFFFF % 2", 8      => false
  "0x10000000000000000ULL % 2", 8  => true
  "9223372036854775807 % 2", 64    => false
  "9223372036854775808 % 2", 64    => true
  "9223372036854775808LL % 2", 64  => true
  "9223372036854775808u % 2", 64   => false
  "01000000000000000000000 % 2", 8 => false
  "9223372036854775808 % 2", 65    => false
  "0x1FFFFFFFFFFFFFFFF % 2", 65    => false
  "0x20000000000000000 % 2", 65    => true
}

// Only the left operand counts, with all that's in it.
test refusal {
  "(x >> 1) + 0x10000000000000000", 64           => "none"
  "x / 9223372036854775808", 64                  => "none"
  "1 + (x / 9223372036854775808 >> 1)", 64       => "huge_number: (x / 9223372036854775808) >> 1"
  "(x & ~(0 * 0x10000000000000000)) / 2 % 4", 16 => "huge_number: (x & ~(0 * 0x10000000000000000)) / 2"
}
