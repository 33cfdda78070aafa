fn cast_in(text: Str) -> Text { find_cast([text]) else "none" }

test cast_in {
  "(T)-x"               => "T"
  "(T)+1"               => "T"
  "(T)&x"               => "T"
  "(T)&_x"              => "T"
  "(T)&(x)"             => "T"
  "1 + (\tu_8 )\n&\n x" => "u_8"
  "((T)-x)"             => "T"
  "(T)-x + (T)-y"       => "T"
  "(a) - (b)"           => "a"
  "(a) - (b) - a"       => "b"
  "(T)-T2 + xT + 0xT"   => "T"
  "(u)-1u"              => "u"
  "(c) & 0xFF"          => "none"
  "(c) & ~d"            => "none"
  "(c) & -1"            => "none"
  "(c) * 2"             => "none"
  "(c) | d"             => "none"
  "((c)) - d"           => "none"
  "(+c) - d"            => "none"
  "(c + d) - 1"         => "none"
  "(0xFu) - d"          => "none"
  "d - (c)"             => "none"
  "(c) - c"             => "none"
  "c + (c) - d"         => "none"
  "(c) - (c)"           => "none"
  ""                    => "none"
}

test "a use in either text shows a variable" {
  expect find_cast(["(a) - b", "a"]) is none
  expect find_cast(["a", "(a) - b"]) is none
  expect find_cast(["(a) - b", "(a) + b"]) == "a"
  expect find_cast(["(a)", "- (b) - 1"]) == "b"
}
