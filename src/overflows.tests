import ./parser { parse }

fn finding(text: Str) -> Text {
  parsed = parse(text)
  match find_overflow(parsed.expression, parsed.names.size, WordSize { bits: 16 }) {
    :always_fits => "fits"
    :overflows(_) => "overflows"
    :gave_up => "gave up"
  }
}

// Ranges alone can't tell any of these.
test finding {
  "20000 * x + 20000 * y"               => "overflows"
  "32768 * (x ^ 0x1234) + 32768"        => "overflows"
  "32768 * (x & y) + 32769 * (x ^ y)"   => "overflows"
  "30000 * (x & ~y) + 30000 * (y & ~x)" => "fits"
  "32768 * (x & y) + 32768 * (x ^ y)"   => "gave up"
}
