// Reads an expression with C's syntax and precedence.
import scan { Scanner }
import ./expression { Division, Expression, Operator, Variable, max_variables }
import ./grammar
import ./tokens { Literal, is_reserved, parse_number, token_bytes }

part proofs/parser

// This keeps the parser within its stack.
const max_nesting = 1000
pub const too_deep = "this is nested too deeply"

const space_bytes = ascii_set_where(c => c.is_space())

// C's operators that the method can't handle, with each one before any that it starts with.
const unsupported_operators: List<Text> = [
  "&&", "||", "++", "--", "<=", ">=", "==", "!=", "<", ">", "!", "?", "=",
]

// `names` has the name of each variable, in the order that they first appeared.
pub data Parsed { expression: Expression, names: List<Text> }

type Infix = operator(Operator) | shift_left | shift_right | division(Division)

table Symbol  | text: Str | precedence: Int | infix: Infix {
  bar         | "|"       | 1               | :operator(:logic(:bit_or))
  caret       | "^"       | 2               | :operator(:logic(:bit_xor))
  ampersand   | "&"       | 3               | :operator(:logic(:bit_and))
  shift_left  | "<<"      | 4               | :shift_left
  shift_right | ">>"      | 4               | :shift_right
  plus        | "+"       | 5               | :operator(:add)
  minus       | "-"       | 5               | :operator(:subtract)
  star        | "*"       | 6               | :operator(:multiply)
  slash       | "/"       | 6               | :division(:quotient)
  percent     | "%"       | 6               | :division(:remainder)
}

type Parser { input: Scanner, names: List<Text> }

// The variables in `known_names` keep their positions, so that two expressions can share them.
pub fn parse(text: Str, known_names: [Text] = []) -> Parsed fails scan.ParseError {
  // It accepts just what C's grammar does, and groups it in the same way.
  spec reading = grammar.read(text, known_names)
  claim succeeds == (reading is not none)
  claim if succeeds and reading is some(expected) {
    identical(result.expression, expected.expression)
      and result.names.map(name => name.bytes) == expected.end.names
  }

  var parser = Parser { input: scan.new(text), names: known_names }
  expression = parser.read_operations(0, max_nesting)
  parser.input.skip_while(space_bytes)
  if not parser.input.is_at_end() { fail parser.input.error("expected an operator") }

  Parsed { expression, names: parser.names }
}

// Reads operands, for as long as they're joined by operators that bind tighter than `precedence`.
// `nesting` is how many levels there's still room for. It's counted by hand, since under
// `max_depth` a proof has to allow for any call to fail.
fn Parser.read_operations(edit self, precedence: Int, nesting: Size) -> Expression {
  proved require 0 <= precedence <= 6
  spec expected = grammar.operations(precedence + 1, (old self).place(), nesting)
  claim identical(expected, if succeeds { some(@reading(result)) } else { none })
  claim if succeeds { stops_at(precedence + 1, @place()) }

  proof operand_comes_first(precedence + 1, @place(), nesting)
  var left = @read_operand(nesting)
  loop {
    invariant identical(expected, climbed(precedence + 1, @reading(left), nesting))

    spec so_far = @reading(left)
    proof climb_stops(precedence + 1, so_far, nesting)
    proof climb_fails(precedence + 1, so_far, nesting)
    symbol = @peek_symbol() else break
    if symbol.precedence <= precedence { break }
    proof climb_goes_on(precedence + 1, so_far, nesting)
    start = @input.offset()
    _ = @input.eat(symbol.text)
    right = @read_operations(symbol.precedence, nesting)
    left = @join(symbol, left, right, start)
  }

  left
}

// `start` is where the symbol is.
fn Parser.join(
  self,
  symbol: Symbol,
  take left: Expression,
  take right: Expression,
  start: Size,
) -> Expression {
  spec expected = grammar.joined(symbol.token(), old left, old right)
  claim identical(expected, if succeeds { some(result) } else { none })

  match symbol.infix {
    :operator(operator) => :binary(operator, left, right)
    :shift_left => :shift_left(left, @shift_count(right, start))
    :shift_right => :shift_right(left, @shift_count(right, start))
    :division(division) => :division(division, left, @divisor(right, start))
  }
}

fn Parser.shift_count(self, count: Expression, start: Size) -> Size {
  :number(literal) = count else fail @input.error_at(start, "a shift has to be by a plain number")
  if literal.number.to_u64() is some(small) and Size.of(small) is some(size) { return size }
  fail @input.error_at(start, "this shifts by the word size or more")
}

fn Parser.divisor(self, divisor: Expression, start: Size) -> Literal {
  if divisor is :number(literal) { return literal }
  fail @input.error_at(start, "a divisor has to be a power of two, written as a plain number")
}

// Skips to the next token, and fails if that's an operator that the method can't handle.
fn Parser.peek_symbol(edit self) -> Symbol? {
  spec token = grammar.next_token((old self).place().rest)
  claim fails == (token is :unsupported)
  claim identical(@place(), (old self).place()) and @input.rest.bytes == @place().rest
  claim if succeeds {
    if result is some(symbol) { token == symbol.token() } else { grammar.level_of(token) == 0 }
  }

  @input.skip_while(space_bytes)
  rest = @input.rest
  if rest.starts_with(Symbol.shift_left.text) { return :shift_left }
  if rest.starts_with(Symbol.shift_right.text) { return :shift_right }
  if unsupported_operators.first_where(text => rest.starts_with(text)) is some(text) {
    fail @input.error("the operator {text} is outside the method")
  }

  Symbol.all.first_where(symbol => rest.starts_with(symbol.text))
}

fn Parser.read_operand(edit self, nesting: Size) -> Expression {
  spec expected = grammar.operand((old self).place(), nesting)
  claim identical(expected, if succeeds { some(@reading(result)) } else { none })

  if nesting == 0 { fail @input.error(too_deep) }
  _ = @peek_symbol()
  if @input.eat("+") { return @read_operand(nesting - 1) }
  if @input.eat("-") { return :negate(@read_operand(nesting - 1)) }
  if @input.eat("~") { return :complement(@read_operand(nesting - 1)) }
  if @input.eat("(") {
    inner = @read_operations(0, nesting - 1)
    @input.skip_while(space_bytes)
    if not @input.eat(")") {
      fail @input.error("expected an operator or a closing parenthesis")
    }

    return inner
  }

  @read_number_or_variable()
}

fn Parser.read_number_or_variable(edit self) -> Expression {
  proved require @input.rest.bytes == @place().rest
  spec expected = grammar.number_or_variable((old self).place())
  claim identical(expected, if succeeds { some(@reading(result)) } else { none })

  start = @input.offset()
  token = @input.eat_while(token_bytes)
  first = token.get(0) else fail @input.error("expected a variable, a number or a parenthesis")
  if first.is_digit() {
    return :number(parse_number(token) else fail @input.error_at(start, "{token} isn't a number"))
  }

  if is_reserved(token) {
    fail @input.error_at(
      start,
      "{token} isn't a variable, and casts and sizeof are outside the method",
    )
  }

  :variable(@variable_named(token, start))
}

fn Parser.variable_named(edit self, name: Str, start: Size) -> Variable {
  index = @names.find_where(known => known == name) else @names.size
  variable = Variable.of(index)
    else fail @input.error_at(start, "{name} is one variable more than the {max_variables} allowed")

  if index == @names.size { @names.push(name) }
  variable
}
