// A plain model of what an expression gives, in the processor's own arithmetic, and random
// expressions to try. It calls none of the program's code.
import big { Nat }
import random { Rng }
import ./bits { Bit }
import ./expression { Division, Expression, Logic }
import ./tokens { Literal }

pub type Bits = Int where 1 <= it <= 64
pub type VariableCount = Int where 1 <= it <= 4

pub fn run(expression: Expression, inputs: [u64; 4], bits: Bits) -> u64 {
  value = match expression {
    :number(literal) => literal.number.low_limbs(1)[0]
    :variable(variable) => inputs[variable]
    :negate(operand) => 0 -% run(operand, inputs, bits)
    :complement(operand) => ~run(operand, inputs, bits)
    :shift_left(operand, count) => run(operand, inputs, bits) <<% count
    :shift_right(operand, count) => run(operand, inputs, bits) >> count
    :division(:quotient, operand, divisor) =>
      run(operand, inputs, bits) / divisor.number.low_limbs(1)[0]
    :division(:remainder, operand, divisor) =>
      run(operand, inputs, bits) % divisor.number.low_limbs(1)[0]
    :binary(operator, left, right) => {
      (a, b) = (run(left, inputs, bits), run(right, inputs, bits))
      match operator {
        :add => a +% b
        :subtract => a -% b
        :multiply => a *% b
        :logic(:bit_and) => a & b
        :logic(:bit_or) => a | b
        :logic(:bit_xor) => a ^ b
      }
    }
  }

  value & (u64.max_value() >> (64 - bits))
}

pub fn as_ones(values: [u64; 4]) -> List<Bit> {
  List.filled_by(256, bit => Bit(bit)).filter(bit => (values[bit % 4] >> (bit / 4)) & 1 == 1)
}

pub fn number_of(value: u64) -> Expression { :number(Literal { number: Nat.from_u64(value) }) }

pub data Generator {
  rng: Rng,
  bits: Bits,
  variables: VariableCount,
  has_masks: Bool,
  has_shifts: Bool = false,
  has_divisions: Bool = false,
}

pub fn Generator.word(edit self) -> u64 {
  (u64(@rng.below(1 << 32)) << 32) | u64(@rng.below(1 << 32))
}

pub fn Generator.inputs(edit self) -> [u64; 4] { [@word(), @word(), @word(), @word()] }

// Mostly small, so that terms cancel, and sometimes near the top of the word, so that they wrap.
pub fn Generator.number(edit self) -> Expression {
  match @rng.below(8) {
    0 => number_of(@word())
    1 => number_of(u64(1) << (@bits - 1))
    2 => :complement(@number())
    3 => :binary(:logic(@logic()), @number(), :binary(:subtract, @small_number(), @small_number()))
    else => @small_number()
  }
}

fn Generator.small_number(edit self) -> Expression { number_of(u64(@rng.below(5))) }

fn Generator.logic(edit self) -> Logic { Logic.all[@rng.below(Logic.all.size)] }

pub fn Generator.bitwise(edit self, operators: Int) -> Expression {
  unshifted = @unshifted(operators)
  if @has_divisions and @rng.below(3) == 0 {
    divisor = Literal { number: Nat.from_u64(u64(1) << @rng.below(@bits)) }
    return :division(Division.all[@rng.below(2)], @within_word(unshifted), divisor)
  }

  if not @has_shifts or @rng.below(3) > 0 { return unshifted }
  count = @rng.below(if @rng.below(2) == 0 { min(@bits, 3) } else { @bits })
  if @rng.below(2) == 0 { return :shift_left(unshifted, count) }
  :shift_right(@within_word(unshifted), count)
}

// Without the mask, C could keep bits above the word.
fn Generator.within_word(self, operand: Expression) -> Expression {
  if operand is :variable(_) { return operand }
  :binary(:logic(:bit_and), operand, number_of(u64.max_value() >> (64 - @bits)))
}

fn Generator.unshifted(edit self, operators: Int) -> Expression {
  if operators == 0 {
    if @has_masks and @rng.below(4) == 0 { return @number() }
    return :variable(@rng.below(@variables))
  }

  if @rng.below(5) == 0 { return :complement(@bitwise(operators - 1)) }
  on_left = @rng.below(operators)
  :binary(:logic(@logic()), @bitwise(on_left), @bitwise(operators - 1 - on_left))
}

// Any form that the method handles.
pub fn Generator.linear(edit self, operators: Int) -> Expression {
  if operators == 0 or (operators <= 4 and @rng.below(2) == 0) { return @bitwise(operators) }

  on_left = @rng.below(operators)
  match @rng.below(14) {
    0 => :negate(@linear(operators - 1))
    1 => :complement(@linear(operators - 1))
    2 => :shift_left(@linear(operators - 1), @rng.below(@bits))
    3 => :binary(:multiply, @number(), @linear(operators - 1))
    4 => :binary(:multiply, @linear(operators - 1), @number())
    5 => :binary(:add, @linear(operators - 1), @number())
    6..=9 => :binary(:add, @linear(on_left), @linear(operators - 1 - on_left))
    else => :binary(:subtract, @linear(on_left), @linear(operators - 1 - on_left))
  }
}

// Counts the operators in a text as its reader would, without building a tree. It's for printed
// text, which has spaces around each binary operator and none after a sign.
pub fn operators_in(text: Str) -> Int {
  var count = 0
  for at, byte in text.bytes {
    is_on_number = text.get(at + 1) is some(next) and next.is_digit()
    if byte is '+' | '*' | '/' | '%' | '&' | '|' | '^' or (byte is '-' | '~' and not is_on_number) {
      count += 1
    }
  }

  count + text.count("<<") + text.count(">>")
}
