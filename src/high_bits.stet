// C can keep bits above the word, as in ~x at 16 bits. This refuses a >> or a / that could bring
// them back.
import big { Nat }
import ./c_types { type_of }
import ./expression { Expression }
import ./method { Height }
import ./refusals { Unsupported }
import ./word { WordSize, bit_of }

part proofs/high_bits

// The bits that a value may have, with nothing wrapped. `beyond` stands for all that aren't listed.
data Possible { listed: List<Bool>, beyond: Bool }

// What the check needs to know of a part, with nothing wrapped to the word.
data Unwrapped { bits: Possible, has_variable: Bool, is_all_narrow: Bool }

pub fn check(expression: Expression, size: WordSize) fails Unsupported {
  claim succeeds == method.no_bits_come_back(expression, size)
  claim if fails Unsupported(refusal) { method.explains(refusal, expression, size) }

  match expression {
    :number(_) | :variable(_) => {}
    :negate(operand)
      | :complement(operand)
      | :shift_left(operand, _)
      | :division(:remainder, operand, _) => check(operand, size)
    :shift_right(_, _) | :division(:quotient, _, _) => _ = examine(expression, size)
    :binary(_, left, right) => {
      check(left, size)
      check(right, size)
    }
  }
}

// It checks each >> and / that it comes to.
fn examine(expression: Expression, size: WordSize) -> Unwrapped fails Unsupported {
  claim succeeds == method.no_bits_come_back(expression, size)
  claim if fails Unsupported(refusal) {
    refusal.reason is :high_bits
      and expression.parts().has(refusal.part)
      and method.brings_bits_back(refusal.part, size)
  }

  claim if succeeds {
    result.has_variable != method.is_constant(expression)
      and result.is_all_narrow == method.is_all_narrow(expression)
  }

  claim if succeeds { result.bits.describes(expression, size) }

  match expression {
    :number(literal) => {
      listed = List.filled_by(literal.number.bit_length(), at => literal.number.has_bit(at))
      bits = Possible { listed, beyond: false }
      prove bits.describes(expression, size) by { no_higher_bits(literal.number) }
      Unwrapped { bits, has_variable: false, is_all_narrow: type_of(literal).is_narrow() }
    }
    :variable(_) => {
      bits = Possible { listed: List.filled(size.bits, true), beyond: false }
      Unwrapped { bits, has_variable: true, is_all_narrow: true }
    }
    :negate(operand) | :complement(operand) => Unwrapped {
      ..examine(operand, size),
      bits: every_bit(),
    }
    :shift_left(operand, count) => {
      inner = examine(operand, size)
      Unwrapped { ..inner, bits: inner.bits.moved(count) }
    }
    :shift_right(operand, count) => {
      inner = examine(operand, size)
      if inner.may_exceed_word(size) { fail Unsupported { reason: :high_bits, part: expression } }
      Unwrapped { ..inner, bits: inner.bits.moved(-count) }
    }
    :division(division, operand, divisor) => {
      inner = examine(operand, size)

      // dividends.stet works out a constant, which is more exact.
      if division is :quotient and inner.has_variable and inner.may_exceed_word(size) {
        fail Unsupported { reason: :high_bits, part: expression }
      }

      count = divisor.exponent()
      Unwrapped {
        bits: match division {
          :quotient => inner.bits.below(size.bits).moved(-count)
          :remainder => inner.bits.below(count)
        },
        has_variable: inner.has_variable,
        is_all_narrow: inner.is_all_narrow and type_of(divisor).is_narrow(),
      }
    }
    :binary(operator, left, right) => {
      (first, second) = (examine(left, size), examine(right, size))
      Unwrapped {
        bits: if operator is :logic(logic) {
          first.bits.combined(second.bits, needs_both: logic is :bit_and)
        } else {
          every_bit()
        },
        has_variable: first.has_variable or second.has_variable,
        is_all_narrow: first.is_all_narrow and second.is_all_narrow,
      }
    }
  }
}

fn Unwrapped.may_exceed_word(self, size: WordSize) -> Bool {
  not @is_wrapped_by_c(size) and @bits.has_any_from(size.bits)
}

fn Unwrapped.is_wrapped_by_c(self, size: WordSize) -> Bool {
  @has_variable and (size.bits >= 64 or (size.bits == 32 and @is_all_narrow))
}

fn every_bit() -> Possible { Possible { listed: [], beyond: true } }

fn Possible.has(self, position: Size) -> Bool { @listed.get(position) else @beyond }

fn Possible.has_any_from(self, start: Size) -> Bool {
  claim result == any height: Height { height.position >= start and @includes(height.position) }

  for position in start..@listed.size {
    invariant every done in start..position { not @listed[done] }

    proof @is_witness(start, Height { position })
    if @listed[position] { return true }
  }

  proof @is_witness(start, Height { position: max(start, @listed.size) })
  @beyond
}

fn Possible.below(self, limit: Size) -> Possible {
  claim every height: Height {
    if height.position >= 0 {
      result.includes(height.position) == (height.position < limit and @includes(height.position))
    }
  }

  Possible { listed: List.filled_by(limit, at => @has(at)), beyond: false }
}

// A positive distance is to the left.
fn Possible.moved(self, distance: Int) -> Possible {
  claim result.is_moved(self, distance)

  listed =
    List.filled_by(max(@listed.size + distance, 0), at => at >= distance and @has(at - distance))
  Possible { listed, beyond: @beyond }
}

fn Possible.combined(self, other: Possible, needs_both: Bool) -> Possible {
  claim every height: Height {
    (own, others) = (@includes(height.position), other.includes(height.position))
    result.includes(height.position) == if needs_both { own and others } else { own or others }
  }

  listed = List.filled_by(max(@listed.size, other.listed.size), at => {
    if needs_both { @has(at) and other.has(at) } else { @has(at) or other.has(at) }
  })

  Possible {
    listed,
    beyond: if needs_both { @beyond and other.beyond } else { @beyond or other.beyond },
  }
}
