import ./model
import ./parser { parse }
import ./printer { print }

fn count_in(text: Str) -> Int { parse(text).expression.operator_count() }

test count_in {
  "((x))"                 => 0
  "+x"                    => 0
  "-3"                    => 0
  "~0xF"                  => 0
  "-(3)"                  => 0
  "-x"                    => 1
  "~x"                    => 1
  "~-3"                   => 1
  "x - 3"                 => 1
  "x << 3"                => 1
  "x / 4 % 2"             => 2
  "-3 * x"                => 1
  "1 << 3"                => 1
  "-(1 + 2)"              => 2
  "~~x"                   => 2
  "(x ^ y) + 2 * (x & y)" => 4
}

test "the count is what a reader finds in the text" (expression: Expression) {
  expect expression.operator_count() == model.operators_in(print(expression, ["a", "b", "c", "d"]))
}
