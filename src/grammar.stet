// C's grammar for these operators, stated for the claims. As in the C standard, each level of
// precedence is made of the next one up. With parser.stet it shares only what tokens.stet defines.
import ./expression { Expression, max_variables }
import ./tokens { is_reserved, parse_number }

// The text that's left, which never starts with a space, and the variables that came before it.
pub spec data Place { rest: [u8], names: [[u8]] }

// An expression, and the place where it ends.
pub spec data Reading { expression: Expression, end: Place }

// What a whole text means, or none if it has to be refused. A variable is numbered by the position
// of its name, and new names go after `names`.
pub spec fn read(text: [u8], names: [Text]) -> Reading? {
  reading = try operations(1, place_at(text, names), 1000)
  if reading.end.rest.size == 0 { reading } else { none }
}

pub spec type Token =
  | bar
  | caret
  | ampersand
  | shift_left
  | shift_right
  | plus
  | minus
  | star
  | slash
  | percent
  | tilde
  | open
  | close
  | unsupported
  | other

// As in C, the longest token wins, so x--y doesn't subtract.
pub spec fn next_token(rest: [u8]) -> Token {
  match rest {
    ['&', '&', ..] | ['|', '|', ..] | ['+', '+', ..] | ['-', '-', ..] => :unsupported
    ['<', '<', ..] => :shift_left
    ['>', '>', ..] => :shift_right
    ['<' | '>' | '=' | '!' | '?', ..] => :unsupported
    ['|', ..] => :bar
    ['^', ..] => :caret
    ['&', ..] => :ampersand
    ['+', ..] => :plus
    ['-', ..] => :minus
    ['*', ..] => :star
    ['/', ..] => :slash
    ['%', ..] => :percent
    ['~', ..] => :tilde
    ['(', ..] => :open
    [')', ..] => :close
    else => :other
  }
}

// A higher level binds tighter. It's 0 for a token that doesn't join two operands.
pub spec fn level_of(token: Token) -> Int {
  match token {
    :star | :slash | :percent => 6
    :plus | :minus => 5
    :shift_left | :shift_right => 4
    :ampersand => 3
    :caret => 2
    :bar => 1
    else => 0
  }
}

pub spec fn size_of(operator: Token) -> Int {
  if operator is :shift_left | :shift_right { 2 } else { 1 }
}

pub spec fn joined(token: Token, left: Expression, right: Expression) -> Expression? {
  match token {
    :star => :binary(:multiply, left, right)
    :slash if right is :number(divisor) => :division(:quotient, left, divisor)
    :percent if right is :number(divisor) => :division(:remainder, left, divisor)
    :plus => :binary(:add, left, right)
    :minus => :binary(:subtract, left, right)
    :ampersand => :binary(:logic(:bit_and), left, right)
    :caret => :binary(:logic(:bit_xor), left, right)
    :bar => :binary(:logic(:bit_or), left, right)
    :shift_left if right is :number(count) and 0 <= count.number.value() <= 1 << 56 =>
      :shift_left(left, count.number.value())
    :shift_right if right is :number(count) and 0 <= count.number.value() <= 1 << 56 =>
      :shift_right(left, count.number.value())
    else => none
  }
}

// Operands that are joined by operators of this level or above. `nesting` is how many levels of
// signs and parentheses there's still room for.
pub spec fn operations(level: Int, start: Place, nesting: Int) -> Reading? {
  decreases (start.rest.size, max(8 - level, 1))
  claim if result is some(reading) { reading.end.rest.size <= start.rest.size }

  if level <= 6 {
    return continued(level, try operations(level + 1, start, nesting), nesting)
  }

  reading = try operand(start, nesting)
  if next_token(reading.end.rest) is :unsupported { none } else { reading }
}

// Each further operator of this level takes all that came before as its left side.
pub spec fn continued(level: Int, left: Reading, nesting: Int) -> Reading? {
  decreases (left.end.rest.size, 0)
  claim if result is some(reading) { reading.end.rest.size <= left.end.rest.size }

  token = next_token(left.end.rest)
  if level_of(token) == 0 or level_of(token) != level { return left }
  right = try operations(level + 1, left.end.after(size_of(token)), nesting)
  expression = try joined(token, left.expression, right.expression)
  continued(level, Reading { expression, end: right.end }, nesting)
}

pub spec fn operand(start: Place, nesting: Int) -> Reading? {
  decreases (start.rest.size, 0)
  claim if result is some(reading) { reading.end.rest.size <= start.rest.size }

  if nesting <= 0 { return none }
  match next_token(start.rest) {
    :plus => operand(start.after(1), nesting - 1)
    :minus => {
      inner = try operand(start.after(1), nesting - 1)
      Reading { ..inner, expression: :negate(inner.expression) }
    }
    :tilde => {
      inner = try operand(start.after(1), nesting - 1)
      Reading { ..inner, expression: :complement(inner.expression) }
    }
    :open => {
      inner = try operations(1, start.after(1), nesting - 1)
      if next_token(inner.end.rest) is not :close { return none }
      Reading { ..inner, end: inner.end.after(1) }
    }
    else => number_or_variable(start)
  }
}

pub spec fn number_or_variable(start: Place) -> Reading? {
  claim if result is some(reading) { reading.end.rest.size <= start.rest.size }

  size = token_size(start.rest)
  (token, end) = (start.rest[..size], start.after(size))
  if size == 0 or size > 1 << 48 { return none }
  if token[0] is '0'..='9' {
    // With `try`, the proofs would have to show that the library's code returns.
    if parse_number(token) returns some(literal) {
      return Reading { expression: :number(literal), end }
    }

    return none
  }

  if is_reserved(token) { return none }
  index = start.names.find_where(name => name == token) else start.names.size
  if index >= max_variables { return none }
  names = if index < start.names.size { start.names } else { start.names + [token] }
  Reading { expression: :variable(index), end: Place { ..end, names } }
}

pub spec fn token_size(rest: [u8]) -> Int {
  rest.find_where(byte => byte is not ('a'..='z' | 'A'..='Z' | '0'..='9' | '_')) else rest.size
}

pub spec fn place_at(text: [u8], names: [Text]) -> Place {
  Place { rest: without_spaces(text), names: names.map(name => name.bytes) }
}

pub spec fn Place.after(self, size: Int) -> Place {
  require 0 <= size <= @rest.size

  Place { ..self, rest: without_spaces(@rest[size..]) }
}

pub spec fn without_spaces(text: [u8]) -> [u8] {
  claim result.size <= text.size

  text[(text.find_where(byte => not byte.is_space()) else text.size)..]
}
