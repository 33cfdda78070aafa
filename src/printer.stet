// Writes an expression in C's syntax. It puts parentheses wherever two kinds of operator meet,
// apart from *, / and % in a sum, since few people remember how C ranks the bitwise ones.
import big { Nat }
import ./expression { Expression, Operator }
import ./tokens { Literal }

// A larger number is written in hex, as a mask always is.
const max_decimal_bits = 16

pub fn print(expression: Expression, names: [Text]) -> Text {
  var printer = Printer { names }
  printer.write(expression, is_mask: false)
  printer.output
}

// Writes each number as it was typed, so that C would give it the same type.
pub fn print_as_typed(expression: Expression, names: [Text]) -> Text {
  var printer = Printer { names, keeps_numbers: true }
  printer.write(expression, is_mask: false)
  printer.output
}

type Printer { names: [Text], keeps_numbers: Bool = false, output: Text = "" }

fn Printer.write(edit self, expression: Expression, is_mask: Bool) {
  match expression {
    :number(literal) => @write_number(literal, is_mask)
    :variable(variable) => @output.add(@names[variable])
    :negate(:number(literal)) if not @keeps_numbers and is_unsigned_in_hex(literal.number) =>
      @output.add("-{literal.number.decimal()}")
    :negate(operand) => {
      @output.add("-")
      @write_operand(operand, is_tight(operand) and operand is not :negate(_), false)
    }
    :complement(operand) => {
      @output.add("~")
      @write_operand(operand, is_tight(operand), is_mask)
    }
    :shift_left(operand, count) => {
      @write_operand(operand, is_tight(operand), false)
      @output.add(" << {count}")
    }
    :shift_right(operand, count) => {
      @write_operand(operand, is_tight(operand), false)
      @output.add(" >> {count}")
    }
    :division(division, operand, divisor) => {
      @write_operand(operand, is_tight(operand) or is_multiplicative(operand), false)
      @output.add(" {division.symbol} ")
      @write_number(divisor, false)
    }
    :binary(operator, left, right) => {
      has_masks = operator is :logic(_)
      @write_operand(left, binds_tighter(left, operator) or is_chained(left, operator), has_masks)
      @output.add(" {symbol(operator)} ")
      @write_operand(right, binds_tighter(right, operator), has_masks)
    }
  }
}

fn Printer.write_operand(edit self, operand: Expression, is_bare: Bool, is_mask: Bool) {
  if not is_bare { @output.add("(") }
  @write(operand, is_mask)
  if not is_bare { @output.add(")") }
}

fn Printer.write_number(edit self, literal: Literal, is_mask: Bool) {
  if @keeps_numbers and literal.text is some(text) {
    @output.add(text)
  } else {
    @output.add(number_text(literal.number, is_mask))
  }
}

fn number_text(number: Nat, is_mask: Bool) -> Text {
  if number.bit_length() <= 1 or (not is_mask and number.bit_length() <= max_decimal_bits) {
    return number.decimal()
  }

  "0x{number.to_radix(16).upper_ascii()}"
}

// C takes such a number to be unsigned, so in a wider word -0x80000000 would be positive. In
// decimal it gets a wider type.
fn is_unsigned_in_hex(number: Nat) -> Bool { number.bit_length() is 32 | 64 }

fn is_tight(operand: Expression) -> Bool {
  operand is not (:binary(_, _, _) | :shift_left(_, _) | :shift_right(_, _) | :division(_, _, _))
}

fn binds_tighter(operand: Expression, operator: Operator) -> Bool {
  is_tight(operand) or (is_multiplicative(operand) and is_additive(operator))
}

// Whether the operator continues a run such as `a - b + c`, which groups from the left.
fn is_chained(left: Expression, operator: Operator) -> Bool {
  if operator is :multiply { return is_multiplicative(left) }
  left is :binary(earlier, _, _)
    and (earlier == operator or (is_additive(earlier) and is_additive(operator)))
}

fn is_multiplicative(operand: Expression) -> Bool {
  operand is :binary(:multiply, _, _) | :division(_, _, _)
}

fn is_additive(operator: Operator) -> Bool { operator is :add | :subtract }

table symbol(operator: Operator) -> Str {
  :add             => "+"
  :subtract        => "-"
  :multiply        => "*"
  :logic(:bit_and) => "&"
  :logic(:bit_or)  => "|"
  :logic(:bit_xor) => "^"
}
