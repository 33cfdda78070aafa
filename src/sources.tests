import ./parser { parse }
import ./printer { print }

// Here a is x, b is x >> 1, c is y >> 1 and d is y << 3.
const sources: List<Source> = [
  Source { variable: 0, shift: 0 },
  Source { variable: 0, shift: -1 },
  Source { variable: 1, shift: -1 },
  Source { variable: 1, shift: 3 },
]

fn substituted(text: Str) -> Text {
  print(substitute(parse(text, ["a", "b", "c", "d"]).expression, sources), ["x", "y"])
}

test substituted {
  "a ^ b"      => "x ^ (x >> 1)"
  "b ^ c"      => "(x ^ y) >> 1"
  "b & ~c"     => "(x & ~y) >> 1"
  "b | ~c"     => "(x >> 1) | ~(y >> 1)"
  "~b & ~c"    => "~(x >> 1) & ~(y >> 1)"
  "~(b | c)"   => "~((x | y) >> 1)"
  "b & c & ~d" => "((x & y) >> 1) & ~(y << 3)"
}

test "a source is blank where its shift brings in zeros" {
  expect [0, 2, 3, 6, 7].map(at => blanks_at(at, sources, WordSize { bits: 8 })) == [8, 8, 0, 0, 6]
}
