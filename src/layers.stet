// Splits a word into the sets of bit positions that an expression treats alike. Without masks,
// there's only one.
import big { Nat }
import ./linear { Bitwise, Case, Linear, case_count, ones_in }
import ./sources { Source, blanks_at }
import ./terms { Vector }
import ./word { WordSize, single_bit }

// `positions` has a bit for each position in the layer. Its coefficients are multiplied by at least
// 2^lowest, so they wrap around sooner than the word does, at `size`. `sample` is the position
// that its vector was taken from.
pub data Layer { lowest: Size, sample: Size, positions: Nat, size: WordSize, vector: Vector }

// The same form, apart from its constant, if each of its shifts just multiplies a whole term.
pub fn without_shifts(form: Linear, size: WordSize) -> Linear? {
  match form {
    :bitwise(bitwise) => term_without_shifts(bitwise, size)
    :sum(left, right) => :sum(try without_shifts(left, size), try without_shifts(right, size))
    :multiple(factor, operand) => :multiple(factor, try without_shifts(operand, size))
  }
}

fn term_without_shifts(bitwise: Bitwise, size: WordSize) -> Linear? {
  if not has_shift(bitwise) { return :bitwise(bitwise) }
  match bitwise {
    :complement(operand) => :multiple(size.all_ones(), try term_without_shifts(operand, size))
    :shifted(operand, shift) if shift.distance >= 0 =>
      :multiple(single_bit(shift.distance), try term_without_shifts(operand, size))
    else => none
  }
}

fn has_shift(bitwise: Bitwise) -> Bool {
  match bitwise {
    :mask(_) | :variable(_) => false
    :complement(operand) => has_shift(operand)
    :logic(_, left, right) => has_shift(left) or has_shift(right)
    :shifted(_, _) => true
  }
}

// The form has no shifts, but its variables may stand for `sources`. The layers come in order of
// their lowest positions.
pub fn split(form: Linear, size: WordSize, sources: [Source] = []) -> List<Layer> {
  // Where a source is blank, some cases can't happen. Those positions fit more layers, so go last.
  var positions = List.filled_by(size.bits, position => Size(position))
  positions.sort_by_int(position => u8(blanks_at(position, sources, size)).count_ones())

  var layers = List<Layer>()
  for position in positions {
    (narrow, blanks) = (WordSize { bits: size.bits - position }, blanks_at(position, sources, size))
    base = form.coefficient(position, [], size)
    vector: Vector = List.filled_by(case_count, case => {
      size.subtract(form.coefficient(position, ones_in(case, position), size), base)
    })

    // Wraparound can make a high position fit several layers. Keeping it with the position below
    // gives the masks that a person would write, such as 0xFF and not 0xFF0000FF.
    fitting = layers.find_where(layer => {
      position > 0
        and layer.positions.has_bit(position - 1)
        and layer.matches(vector, blanks, narrow)
    }) else layers.find_where(layer => layer.matches(vector, blanks, narrow))

    if fitting is some(index) {
      edit layer = layers[index]
      layer.positions = layer.positions.add(single_bit(position))
      if position < layer.lowest { (layer.lowest, layer.size) = (position, narrow) }
    } else {
      positions_so_far = single_bit(position)
      layers.push(Layer {
        lowest: position,
        sample: position,
        positions: positions_so_far,
        size: narrow,
        vector,
      })
    }
  }

  for edit layer in layers {
    layer.vector = layer.vector.map(entry => layer.size.wrap(entry))
  }

  layers.sorted_by(layer => layer.lowest)
}

fn Layer.matches(self, vector: Vector, blanks: Case, narrow: WordSize) -> Bool {
  every case in 0..case_count {
    case & blanks != 0 or narrow.wrap(@vector[case]) == narrow.wrap(vector[case])
  }
}
