import ./refusal_helpers { refusal_by }

fn is_refused(text: Str) -> Bool { refusal_by(check, text, 32) != "none" }

const eight = "(a ^ b ^ c ^ d ^ (a ^ b ^ c ^ d) << 1)"

test is_refused {
  eight                                    => false
  "{eight} | a << 1 | ~d"                  => false
  "{eight} | a << 2"                       => true
  "{eight} | a << 2 & 0"                   => true
  "{eight} << 1 | a << 1 << 1 << 0"        => false
  "{eight} << 1 | a"                       => true
  "{eight} | a << 3 >> 2"                  => false
  "{eight} | a >> 1"                       => true
  "{eight} | a / 2"                        => true
  "{eight} | a / 1 | b % 4 | (c << 3) / 4" => false
  "{eight} % 1 | a << 2"                   => true
  "{eight} / 2 | a >> 1"                   => false
  "{eight} + ({eight} << 2)"               => false
  "1 + -(3 * ~({eight} ^ {eight} << 1))"   => true
}
