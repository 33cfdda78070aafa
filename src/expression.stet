// An expression as it was written.
import big { Nat }

pub const max_variables = 4

// A variable's position in the list of names.
pub type Variable = Int where 0 <= it < max_variables

// A value for each variable.
pub type Inputs = [Nat; max_variables]

pub type Logic = bit_and | bit_or | bit_xor

pub type Operator = add | subtract | multiply | logic(Logic)

pub type Expression =
  | number(Nat)
  | variable(Variable)
  | negate(Expression)
  | complement(Expression)
  | shift_left(Expression, Size)
  | binary(Operator, Expression, Expression)

pub fn Logic.apply(self, left: Bool, right: Bool) -> Bool {
  match self {
    :bit_and => left and right
    :bit_or => left or right
    :bit_xor => left != right
  }
}
