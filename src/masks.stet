// Joins the sums that were found for several layers into one expression with masks.
import big { Nat }
import ./catalog { Catalog, Table, is_true_in }
import ./expression { Expression, Logic }
import ./layers { Layer }
import ./linear { Linear, case_count }
import ./sources { Source, blanks_at, substitute }
import ./terms { Term }
import ./tokens { Literal }
import ./word { WordSize }
import ./writer { Spelled, Spelling }

// `coefficient * ((table & added) - (table & subtracted))`, where the two masks share no bit.
data MaskedTerm { coefficient: Nat, table: Table, added: Nat, subtracted: Nat }

// `sums` has the terms of each layer. Their variables stand for `sources`, if there are any.
pub fn spell(
  all_layers: [Layer],
  sums: [List<Term>],
  catalog: Catalog,
  sources: [Source],
  size: WordSize,
) -> Spelled {
  var merged = List<MaskedTerm>()
  for index, layer in all_layers {
    for term in sums[index] { merge(edit merged, term, layer, size) }
  }

  merged.sort_by(term => (catalog.cost(term.table), term.table))
  merged.map(term => term.spellings(catalog, sources, size))
}

// A term joins one from a lower layer if their coefficients only differ in sign, or in bits that
// this layer loses to wraparound.
fn merge(edit merged: List<MaskedTerm>, term: Term, layer: Layer, size: WordSize) {
  for edit earlier in merged {
    if earlier.table != term.table { continue }
    if layer.size.wrap(earlier.coefficient) == term.coefficient {
      earlier.added = earlier.added.add(layer.positions)
      return
    }

    if layer.size.negate(earlier.coefficient) == term.coefficient {
      earlier.subtracted = earlier.subtracted.add(layer.positions)
      return
    }
  }

  magnitude = layer.size.magnitude(term.coefficient)
  coefficient = if layer.size.is_negative(term.coefficient) {
    size.negate(magnitude)
  } else {
    magnitude
  }

  merged.push(MaskedTerm {
    coefficient,
    table: term.table,
    added: layer.positions,
    subtracted: Nat.zero(),
  })
}

// Flipping a bit negates its share, apart from a constant. So does complementing the table, and the
// positions outside the masks can be either cleared or set.
fn MaskedTerm.spellings(
  self,
  catalog: Catalog,
  sources: [Source],
  size: WordSize,
) -> List<Spelling> {
  negated = size.negate(@coefficient)
  inside = @added.add(@subtracted)
  outside = size.subtract(size.all_ones(), inside)
  needs_mask = not outside.is_zero() and @may_be_set(outside, sources, size)
  var found = List<Spelling>()
  for (coefficient, table, flipped) in [
    (@coefficient, @table, @subtracted),
    (negated, @table, @added),
    (negated, ~@table, @subtracted),
    (@coefficient, ~@table, @added),
  ] {
    var bits = substitute(catalog.expression(table), sources)
    if not flipped.is_zero() { bits = with_mask(bits, :bit_xor, flipped, size) }
    if not needs_mask {
      found.push(spelling(coefficient, bits, size))
    } else {
      found.push(spelling(coefficient, with_mask(bits, :bit_and, inside, size), size))
      found.push(spelling(coefficient, with_mask(bits, :bit_or, outside, size), size))
    }
  }

  found
}

// Whether the table can be true at any of these positions, given where its sources are blank.
fn MaskedTerm.may_be_set(self, positions: Nat, sources: [Source], size: WordSize) -> Bool {
  any position in 0..size.bits {
    positions.has_bit(position) and any case in 0..case_count {
      case & blanks_at(position, sources, size) == 0 and is_true_in(@table, case)
    }
  }
}

fn spelling(coefficient: Nat, expression: Expression, size: WordSize) -> Spelling {
  form = Linear.of(expression, size) catch _ { panic("a bitwise expression is linear") }
  offset = size.multiply(coefficient, form.evaluate([], size))
  Spelling { coefficient, expression, offset }
}

// ~0xF reads better than 0xFFFFFFF0. But C would take ~0x80000000 to have only 32 bits.
fn with_mask(take operand: Expression, logic: Logic, mask: Nat, size: WordSize) -> Expression {
  opposite = size.subtract(size.all_ones(), mask)
  is_clearer = opposite.bit_length() + 8 <= mask.bit_length() and opposite.bit_length() < 32
  number = Expression.number(Literal { number: if is_clearer { opposite } else { mask } })
  :binary(:logic(logic), operand, if is_clearer { :complement(number) } else { number })
}
