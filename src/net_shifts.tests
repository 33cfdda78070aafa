import ./parser { parse }

fn is_refused(text: Str) -> Bool {
  check(parse(text).expression, WordSize { bits: 32 }) catch _ { return true }
  false
}

const eight = "(a ^ b ^ c ^ d ^ (a ^ b ^ c ^ d) << 1)"

test is_refused {
  eight                                    => false
  "{eight} | a << 1 | ~d"                  => false
  "{eight} | a << 2"                       => true
  "{eight} | a << 2 & 0"                   => true
  "{eight} << 1 | a << 1 << 1 << 0"        => false
  "{eight} << 1 | a"                       => true
  "{eight} | a << 3 >> 2"                  => false
  "{eight} | a >> 1"                       => true
  "{eight} | a / 2"                        => true
  "{eight} | a / 1 | b % 4 | (c << 3) / 4" => false
  "{eight} % 1 | a << 2"                   => true
  "{eight} / 2 | a >> 1"                   => false
  "{eight} + ({eight} << 2)"               => false
  "1 + -(3 * ~({eight} ^ {eight} << 1))"   => true
}
