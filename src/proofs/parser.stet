// Why one loop that climbs through the precedences reads what C's levels do.
part of parser

spec fn Parser.place(self) -> grammar.Place { grammar.place_at(@input.rest, @names) }

spec fn Parser.reading(self, expression: Expression) -> grammar.Reading {
  grammar.Reading { expression, end: @place() }
}

spec fn Symbol.token(self) -> grammar.Token {
  match self {
    :bar => :bar
    :caret => :caret
    :ampersand => :ampersand
    :shift_left => :shift_left
    :shift_right => :shift_right
    :plus => :plus
    :minus => :minus
    :star => :star
    :slash => :slash
    :percent => :percent
  }
}

// Whether no operator of this level or above comes next.
spec fn stops_at(level: Int, place: grammar.Place) -> Bool {
  token = grammar.next_token(place.rest)
  token is not :unsupported and grammar.level_of(token) < level
}

// What the grammar makes of `left` and the operators after it, from the top level down to this one.
spec fn climbed(level: Int, left: grammar.Reading, nesting: Int) -> grammar.Reading? {
  decreases 7 - level

  if level <= 6 {
    return grammar.continued(level, try climbed(level + 1, left, nesting), nesting)
  }

  if grammar.next_token(left.end.rest) is :unsupported { none } else { left }
}

// `left`, joined to its right side by the next operator.
spec fn extended(left: grammar.Reading, nesting: Int) -> grammar.Reading? {
  token = grammar.next_token(left.end.rest)
  if grammar.level_of(token) == 0 { return none }
  start = left.end.after(grammar.size_of(token))
  right = try grammar.operations(grammar.level_of(token) + 1, start, nesting)
  grammar.Reading {
    ..right,
    expression: try grammar.joined(token, left.expression, right.expression),
  }
}

proof fn operand_comes_first(level: Int, start: grammar.Place, nesting: Int) {
  decreases 7 - level
  claim identical(
    grammar.operations(level, start, nesting),
    if grammar.operand(start, nesting) is some(first) {
      climbed(level, first, nesting)
    } else {
      none
    },
  )

  if level <= 6 { operand_comes_first(level + 1, start, nesting) }
}

proof fn climb_stops(level: Int, left: grammar.Reading, nesting: Int) {
  decreases 7 - level
  claim if stops_at(level, left.end) { identical(climbed(level, left, nesting), some(left)) }

  if level <= 6 { climb_stops(level + 1, left, nesting) }
}

proof fn climb_fails(level: Int, left: grammar.Reading, nesting: Int) {
  decreases 7 - level
  claim if grammar.next_token(left.end.rest) is :unsupported {
    climbed(level, left, nesting) is none
  }

  if level <= 6 { climb_fails(level + 1, left, nesting) }
}

proof fn climb_goes_on(level: Int, left: grammar.Reading, nesting: Int) {
  require 1 <= level <= grammar.level_of(grammar.next_token(left.end.rest))
  decreases 7 - level
  claim if extended(left, nesting) is some(next) {
    if stops_at(grammar.level_of(grammar.next_token(left.end.rest)) + 1, next.end) {
      identical(climbed(level, left, nesting), climbed(level, next, nesting))
    }
  } else {
    climbed(level, left, nesting) is none
  }

  if level < grammar.level_of(grammar.next_token(left.end.rest)) {
    climb_goes_on(level + 1, left, nesting)
  } else {
    climb_stops(level + 1, left, nesting)
  }
}
