// Which forms are inside the method. This is README.md's table, stated for the claims. It judges an
// expression as it's written, and shares nothing with the code in linear.stet that decides.
import ./expression { Expression }
import ./linear { Reason, Unsupported }
import ./word { WordSize }

pub spec fn is_accepted(expression: Expression, size: WordSize) -> Bool {
  is_inside(expression, size) and not is_too_long(expression)
}

pub spec fn is_too_long(expression: Expression) -> Bool { longest_chain(expression) >= 4096 }

pub spec fn is_inside(expression: Expression, size: WordSize) -> Bool {
  fault_of(expression, size) is none and match expression {
    :number(_) | :variable(_) => true
    :negate(operand) | :complement(operand) | :shift_left(operand, _) => is_inside(operand, size)
    :binary(_, left, right) => is_inside(left, size) and is_inside(right, size)
  }
}

// Whether a refusal names a part of the expression, and what's really wrong with that part.
pub spec fn explains(refusal: Unsupported, expression: Expression, size: WordSize) -> Bool {
  expression.parts().has(refusal.part) and fault_of(refusal.part, size) == refusal.reason
}

// What's wrong with the outermost operation, if anything.
spec fn fault_of(expression: Expression, size: WordSize) -> Reason? {
  match expression {
    :binary(:multiply, left, right) if not is_constant(left) and not is_constant(right) => :product
    :binary(:logic(_), left, right) if not is_bitwise(left) or not is_bitwise(right) =>
      :arithmetic_in_bitwise
    :shift_left(_, count) if count >= size.bits => :long_shift
    else => none
  }
}

pub spec fn is_constant(expression: Expression) -> Bool {
  match expression {
    :number(_) => true
    :variable(_) => false
    :negate(operand) | :complement(operand) | :shift_left(operand, _) => is_constant(operand)
    :binary(_, left, right) => is_constant(left) and is_constant(right)
  }
}

// Whether any arithmetic in it is on constants alone.
pub spec fn is_bitwise(expression: Expression) -> Bool {
  match expression {
    :variable(_) => true
    :complement(operand) => is_bitwise(operand)
    :binary(:logic(_), left, right) => is_bitwise(left) and is_bitwise(right)
    else => is_constant(expression)
  }
}

// The most operators that any number or variable is under.
pub spec fn longest_chain(expression: Expression) -> Int {
  claim result >= 0

  match expression {
    :number(_) | :variable(_) => 0
    :negate(operand) | :complement(operand) | :shift_left(operand, _) => 1 + longest_chain(operand)
    :binary(_, left, right) => 1 + max(longest_chain(left), longest_chain(right))
  }
}
