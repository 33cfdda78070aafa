// Which forms are inside the method. This is README.md's table, stated for the claims. It judges an
// expression as it's written, and shares nothing with the code that acceptance.stet runs.
import big
import ./c_values { constant_in_c, is_signed_in_c, value_in_c }
import ./expression { Expression, Inputs }
import ./refusals { Reason, Unsupported }
import ./tokens { Literal }
import ./word { WordSize, bit_of, two_to }

pub spec fn is_accepted(expression: Expression, size: WordSize) -> Bool {
  is_inside(expression, size)
    and not is_too_long(expression)
    and has_few_shifts(expression)
    and not is_cut_short(expression, size)
    and no_huge_left_operands(expression, size)
    and no_bits_come_back(expression, size)
    and all_dividends_fit(expression, size)
    and no_overflow_shows(expression, size)
}

pub spec fn is_too_long(expression: Expression) -> Bool { longest_chain(expression) >= 4096 }

pub spec fn is_inside(expression: Expression, size: WordSize) -> Bool {
  fault_of(expression, size) is none and match expression {
    :number(_) | :variable(_) => true
    :negate(operand)
      | :complement(operand)
      | :shift_left(operand, _)
      | :shift_right(operand, _)
      | :division(_, operand, _) => is_inside(operand, size)
    :binary(_, left, right) => is_inside(left, size) and is_inside(right, size)
  }
}

// Whether a refusal names a part of the expression, and what's really wrong with that part.
pub spec fn explains(refusal: Unsupported, expression: Expression, size: WordSize) -> Bool {
  expression.parts().has(refusal.part) and match refusal.reason {
    :too_many_shifts => pairs_in(refusal.part).size > 8
    :cut_short => size.bits > 32 and not fits(refusal.part)
    :huge_number => has_huge_left_operand(refusal.part, size)
    :high_bits => brings_bits_back(refusal.part, size)
    :negative_dividend | :large_dividend | :huge_divisor =>
      dividend_fault(refusal.part, size) == refusal.reason
    :overflow => differs_in_gcc(refusal.part, size)
    else => fault_of(refusal.part, size) == refusal.reason
  }
}

// What's wrong with the outermost operation, if anything.
spec fn fault_of(expression: Expression, size: WordSize) -> Reason? {
  match expression {
    :binary(:multiply, left, right) if not is_constant(left) and not is_constant(right) => :product
    :binary(:logic(_), left, right) if not is_bitwise(left) or not is_bitwise(right) =>
      :arithmetic_in_bitwise
    :shift_left(_, count) | :shift_right(_, count) if count >= size.bits => :long_shift
    :shift_right(operand, _) if not is_bitwise(operand) => :arithmetic_shifted_right
    :division(_, _, divisor) if not is_divisor(divisor, size) => :bad_divisor
    :division(_, operand, _) if not is_bitwise(operand) => :arithmetic_divided
    else => none
  }
}

// Whether it's a power of two that fits the word, with nothing wrapped or rounded.
pub spec fn is_divisor(divisor: Literal, size: WordSize) -> Bool {
  any count in 0..size.bits { divisor.number.value() == two_to(count) }
}

pub proof fn divisor_has_its_exponent(divisor: Literal, size: WordSize) {
  spec exponent = divisor.exponent()
  claim is_divisor(divisor, size)
    == (exponent < size.bits and divisor.number.value() == two_to(exponent))

  prove every count in 0..size.bits {
    if divisor.number.value() == two_to(count) { count == exponent }
  } by {
    if count < exponent { big.power_of_two_is_monotonic(count + 1, exponent) }
    if count > exponent { big.power_of_two_is_monotonic(exponent + 1, count) }
  }
}

pub spec fn is_constant(expression: Expression) -> Bool {
  match expression {
    :number(_) => true
    :variable(_) => false
    :negate(operand)
      | :complement(operand)
      | :shift_left(operand, _)
      | :shift_right(operand, _)
      | :division(_, operand, _) => is_constant(operand)
    :binary(_, left, right) => is_constant(left) and is_constant(right)
  }
}

// Whether any arithmetic in it is on constants alone.
pub spec fn is_bitwise(expression: Expression) -> Bool {
  claim if is_constant(expression) { result }

  match expression {
    :variable(_) => true
    :complement(operand)
      | :shift_left(operand, _)
      | :shift_right(operand, _)
      | :division(_, operand, _) => is_bitwise(operand)
    :binary(:logic(_), left, right) => is_bitwise(left) and is_bitwise(right)
    else => is_constant(expression)
  }
}

// The most operators that any number or variable is under.
pub spec fn longest_chain(expression: Expression) -> Int {
  claim result >= 0

  match expression {
    :number(_) | :variable(_) => 0
    :negate(operand)
      | :complement(operand)
      | :shift_left(operand, _)
      | :shift_right(operand, _)
      | :division(_, operand, _) => 1 + longest_chain(operand)
    :binary(_, left, right) => 1 + max(longest_chain(left), longest_chain(right))
  }
}

// Whether each bitwise expression in it has at most eight pairs of variable and net shift.
pub spec fn has_few_shifts(expression: Expression) -> Bool {
  pairs_in(expression).size <= 8 and match expression {
    :number(_) | :variable(_) => true
    :negate(operand)
      | :complement(operand)
      | :shift_left(operand, _)
      | :shift_right(operand, _)
      | :division(_, operand, _) => has_few_shifts(operand)
    :binary(_, left, right) => has_few_shifts(left) and has_few_shifts(right)
  }
}

// The different pairs of variable and net shift that are under bitwise operators alone.
pub spec fn pairs_in(expression: Expression) -> [(Int, Int)] {
  match expression {
    :variable(variable) => [(variable, 0)]
    :complement(operand) | :division(:remainder, operand, _) => pairs_in(operand)
    :shift_left(operand, count) => pairs_in(operand).map(pair => (pair.0, pair.1 + count))
    :shift_right(operand, count) => pairs_in(operand).map(pair => (pair.0, pair.1 - count))
    :division(:quotient, operand, divisor) =>
      pairs_in(operand).map(pair => (pair.0, pair.1 - divisor.exponent()))
    :binary(:logic(_), left, right) =>
      pairs_in(left) + pairs_in(right).filter(pair => not pairs_in(left).has(pair))
    else => []
  }
}

pub spec fn is_cut_short(expression: Expression, size: WordSize) -> Bool {
  size.bits > 32 and not all_parts_fit(expression)
}

pub spec fn all_parts_fit(expression: Expression) -> Bool {
  fits(expression) and match expression {
    :number(_) | :variable(_) => true
    :negate(operand)
      | :complement(operand)
      | :shift_left(operand, _)
      | :shift_right(operand, _)
      | :division(_, operand, _) => all_parts_fit(operand)
    :binary(_, left, right) => all_parts_fit(left) and all_parts_fit(right)
  }
}

// Whether the outermost result is within its type. One that's as wide as the word always is.
pub spec fn fits(expression: Expression) -> Bool {
  Exact { value, is_unsigned } = exact(expression) else return true
  if is_unsigned { 0 <= value < 1 << 32 } else { -(1 << 31) <= value < 1 << 31 }
}

pub spec data Exact { value: Int, is_unsigned: Bool }

// A narrow constant's value, with nothing wrapped. It's none for what's as wide as the word.
pub spec fn exact(expression: Expression) -> Exact? {
  match expression {
    :number(literal) => exact_number(literal)
    :variable(_) => none
    :negate(operand) => exact(operand).map(inner => Exact { ..inner, value: -inner.value })
    :complement(operand) => exact(operand).map(inner => Exact { ..inner, value: -inner.value - 1 })
    :shift_left(operand, count) =>
      exact(operand).map(inner => Exact { ..inner, value: two_to(count) * inner.value })
    :shift_right(operand, count) =>
      exact(operand).map(inner => Exact { ..inner, value: inner.value.floor_div(two_to(count)) })
    :division(division, operand, divisor) => {
      (first, second) = (try exact(operand), try exact_number(divisor))
      value = division.value(first.value, second.value)
      Exact { value, is_unsigned: first.is_unsigned or second.is_unsigned }
    }
    :binary(operator, left, right) => {
      (first, second) = (try exact(left), try exact(right))
      value = operator.exact(first.value, second.value)
      Exact { value, is_unsigned: first.is_unsigned or second.is_unsigned }
    }
  }
}

spec fn exact_number(literal: Literal) -> Exact? {
  value = literal.number.value()
  if literal.is_long() or value >= 1 << 32 { return none }
  if not literal.is_unsigned() and value < 1 << 31 { return Exact { value, is_unsigned: false } }
  if literal.is_unsigned() or not literal.is_decimal() {
    Exact { value, is_unsigned: true }
  } else {
    none
  }
}

pub spec fn no_huge_left_operands(expression: Expression, size: WordSize) -> Bool {
  not has_huge_left_operand(expression, size) and match expression {
    :number(_) | :variable(_) => true
    :negate(operand)
      | :complement(operand)
      | :shift_left(operand, _)
      | :shift_right(operand, _)
      | :division(_, operand, _) => no_huge_left_operands(operand, size)
    :binary(_, left, right) =>
      no_huge_left_operands(left, size) and no_huge_left_operands(right, size)
  }
}

// Whether the outermost operation is a >>, / or % with a huge number in its left operand.
pub spec fn has_huge_left_operand(expression: Expression, size: WordSize) -> Bool {
  expression is :shift_right(operand, _) | :division(_, operand, _)
    and has_huge_number(operand, size)
}

pub spec fn has_huge_number(expression: Expression, size: WordSize) -> Bool {
  match expression {
    :number(literal) => is_huge(literal, size)
    :variable(_) => false
    :negate(operand) | :complement(operand) | :shift_left(operand, _) | :shift_right(operand, _) =>
      has_huge_number(operand, size)
    :division(_, operand, divisor) => has_huge_number(operand, size) or is_huge(divisor, size)
    :binary(_, left, right) => has_huge_number(left, size) or has_huge_number(right, size)
  }
}

// Whether C has no type for it, and above 64 bits, it doesn't fit the word either.
pub spec fn is_huge(literal: Literal, size: WordSize) -> Bool {
  value = literal.number.value()
  if size.bits > 64 { return value >= two_to(size.bits) }
  value >= 1 << 64 or (value >= 1 << 63 and literal.is_decimal() and not literal.is_unsigned())
}

pub spec fn no_bits_come_back(expression: Expression, size: WordSize) -> Bool {
  not brings_bits_back(expression, size) and match expression {
    :number(_) | :variable(_) => true
    :negate(operand)
      | :complement(operand)
      | :shift_left(operand, _)
      | :shift_right(operand, _)
      | :division(_, operand, _) => no_bits_come_back(operand, size)
    :binary(_, left, right) => no_bits_come_back(left, size) and no_bits_come_back(right, size)
  }
}

// A position of any height, since shifts can add up to more than an Int holds.
pub spec data Height { position: Int }

// Whether the outermost operation is a >> or / of something that C may give bits above the word. A
// constant that's divided has its own rule.
pub spec fn brings_bits_back(expression: Expression, size: WordSize) -> Bool {
  match expression {
    :shift_right(operand, _) => may_exceed_word(operand, size)
    :division(:quotient, operand, _) => not is_constant(operand) and may_exceed_word(operand, size)
    else => false
  }
}

pub spec fn may_exceed_word(operand: Expression, size: WordSize) -> Bool {
  not c_wraps(operand, size) and any height: Height {
    height.position >= size.bits and may_have_bit(operand, height.position, size)
  }
}

pub spec fn c_wraps(operand: Expression, size: WordSize) -> Bool {
  not is_constant(operand) and (size.bits >= 64 or (size.bits == 32 and is_all_narrow(operand)))
}

pub spec fn is_all_narrow(expression: Expression) -> Bool {
  match expression {
    :number(_) => exact(expression) is not none
    :variable(_) => true
    :negate(operand) | :complement(operand) | :shift_left(operand, _) | :shift_right(operand, _) =>
      is_all_narrow(operand)
    :division(_, operand, divisor) => is_all_narrow(operand) and exact_number(divisor) is not none
    :binary(_, left, right) => is_all_narrow(left) and is_all_narrow(right)
  }
}

// With nothing wrapped.
pub spec fn may_have_bit(expression: Expression, position: Int, size: WordSize) -> Bool {
  match expression {
    :number(literal) => bit_of(literal.number.value(), position)
    :variable(_) => position < size.bits
    :binary(:logic(:bit_and), left, right) =>
      may_have_bit(left, position, size) and may_have_bit(right, position, size)
    :binary(:logic(_), left, right) =>
      may_have_bit(left, position, size) or may_have_bit(right, position, size)
    :shift_left(operand, count) =>
      position >= count and may_have_bit(operand, position - count, size)
    :shift_right(operand, count) => may_have_bit(operand, position + count, size)
    :division(:quotient, operand, divisor) => position + divisor.exponent() < size.bits
      and may_have_bit(operand, position + divisor.exponent(), size)
    :division(:remainder, operand, divisor) =>
      position < divisor.exponent() and may_have_bit(operand, position, size)
    else => true
  }
}

pub spec fn all_dividends_fit(expression: Expression, size: WordSize) -> Bool {
  dividend_fault(expression, size) is none and match expression {
    :number(_) | :variable(_) => true
    :negate(operand)
      | :complement(operand)
      | :shift_left(operand, _)
      | :shift_right(operand, _)
      | :division(_, operand, _) => all_dividends_fit(operand, size)
    :binary(_, left, right) => all_dividends_fit(left, size) and all_dividends_fit(right, size)
  }
}

// Why the outermost operation, if it's a / or a %, isn't a shift or a mask in C.
pub spec fn dividend_fault(expression: Expression, size: WordSize) -> Reason? {
  match expression {
    :division(division, operand, divisor)
      if is_huge(divisor, size)
        and is_negative(operand, size)
        and (division is :quotient or not is_multiple(operand, divisor.number.value(), size)) =>
          :huge_divisor
    :division(:quotient, operand, _) if is_negative(operand, size) => :negative_dividend
    :division(:quotient, operand, _)
      if is_constant(operand) and constant_in_c(operand, size) >= two_to(size.bits) =>
        :large_dividend
    :division(:remainder, operand, divisor)
      if is_negative(operand, size)
        and is_signed_in_c(expression, size)
        and not is_multiple(operand, divisor.number.value(), size) => :negative_dividend
    else => none
  }
}

// Whether C makes a bitwise expression or a constant negative. A << of a variable is taken to keep
// its sign, and `differs_in_gcc` covers one that overflows.
pub spec fn is_negative(expression: Expression, size: WordSize) -> Bool {
  if is_constant(expression) { return constant_in_c(expression, size) < 0 }
  is_signed_in_c(expression, size) and match expression {
    :complement(operand) => not is_negative(operand, size)
    :shift_left(operand, _) | :shift_right(operand, _) => is_negative(operand, size)
    :binary(:logic(logic), left, right) =>
      logic.apply(is_negative(left, size), is_negative(right, size))
    else => false
  }
}

pub spec fn is_multiple(operand: Expression, divisor: Int, size: WordSize) -> Bool {
  divisor <= 1 or (is_constant(operand) and constant_in_c(operand, size) % divisor == 0)
}

pub spec fn no_overflow_shows(expression: Expression, size: WordSize) -> Bool {
  not differs_in_gcc(expression, size) and match expression {
    :number(_) | :variable(_) => true
    :negate(operand)
      | :complement(operand)
      | :shift_left(operand, _)
      | :shift_right(operand, _)
      | :division(_, operand, _) => no_overflow_shows(operand, size)
    :binary(_, left, right) => no_overflow_shows(left, size) and no_overflow_shows(right, size)
  }
}

// Whether the outermost operation is a >>, / or % that gives something else in gcc for some input.
pub spec fn differs_in_gcc(expression: Expression, size: WordSize) -> Bool {
  size.bits <= 64 and expression is :shift_right(_, _) | :division(_, _, _) and any inputs: Inputs {
    expression.value(inputs, size) != size.wrapped(value_in_c(expression, inputs, size))
  }
}
