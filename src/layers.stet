// Splits a word into the sets of bit positions that an expression treats alike. Without masks,
// there's only one.
import big { Nat }
import ./linear { Bitwise, Linear, case_count, ones_in }
import ./terms { Vector }
import ./word { WordSize, single_bit }

// `positions` has a bit for each position in the layer. Its coefficients are multiplied by at least
// 2^lowest, so they wrap around sooner than the word does, at `size`.
pub data Layer { lowest: Size, positions: Nat, size: WordSize, vector: Vector }

// The same form, apart from its constant, if each of its shifts just multiplies a whole term.
pub fn without_shifts(form: Linear, size: WordSize) -> Linear? {
  match form {
    :bitwise(bitwise) => term_without_shifts(bitwise, size)
    :sum(left, right) => :sum(try without_shifts(left, size), try without_shifts(right, size))
    :multiple(factor, operand) => :multiple(factor, try without_shifts(operand, size))
  }
}

fn term_without_shifts(bitwise: Bitwise, size: WordSize) -> Linear? {
  if not has_shift(bitwise) { return :bitwise(bitwise) }
  match bitwise {
    :complement(operand) => :multiple(size.all_ones(), try term_without_shifts(operand, size))
    :shifted(operand, shift) if shift.distance >= 0 =>
      :multiple(single_bit(shift.distance), try term_without_shifts(operand, size))
    else => none
  }
}

fn has_shift(bitwise: Bitwise) -> Bool {
  match bitwise {
    :mask(_) | :variable(_) => false
    :complement(operand) => has_shift(operand)
    :logic(_, left, right) => has_shift(left) or has_shift(right)
    :shifted(_, _) => true
  }
}

// The form has no shifts. The layers come in order of their lowest positions.
pub fn split(form: Linear, size: WordSize) -> List<Layer> {
  var layers = List<Layer>()
  for position in 0..size.bits {
    narrow = WordSize { bits: size.bits - position }
    base = form.coefficient(position, [], size)
    vector: Vector = List.filled_by(case_count, case => {
      narrow.subtract(form.coefficient(position, ones_in(case, position), size), base)
    })

    // Wraparound can make a high position fit several layers. Keeping it with the position below
    // gives the masks that a person would write, such as 0xFF and not 0xFF0000FF.
    fitting = layers.find_where(
      layer => layer.positions.has_bit(position - 1) and layer.matches(vector, narrow)
    ) else layers.find_where(layer => layer.matches(vector, narrow))
    if fitting is some(index) {
      layers[index].positions = layers[index].positions.add(single_bit(position))
    } else {
      layers.push(Layer { lowest: position, positions: single_bit(position), size: narrow, vector })
    }
  }

  layers
}

fn Layer.matches(self, vector: Vector, narrow: WordSize) -> Bool {
  every case in 0..case_count { narrow.wrap(@vector[case]) == vector[case] }
}
