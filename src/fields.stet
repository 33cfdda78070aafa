// Splits a term with shifts into *fields*: the sets of positions where it's the same function of
// the same shifted variables. A term is the sum of its fields, which is why | of separate ones
// is +.
import big { Nat }
import ./bits { Bit }
import ./catalog { Table, base_of, is_true_in, table_where }
import ./expression { Variable, max_variables }
import ./linear { Bitwise, Linear }
import ./sources { Source }
import ./word { WordSize, single_bit }

// `coefficient * (table & mask)`, where the table's variables stand for the sources.
pub data Field { coefficient: Nat, sources: List<Source>, table: Table, mask: Nat }

// Leaves out the term's constant. Returns none if a field has more sources than a table can.
pub fn split(
  coefficient: Nat,
  bitwise: Bitwise,
  all_sources: [Source],
  size: WordSize,
) -> List<Field>? {
  var masks = Map<(List<Source>, Table), Nat>()
  for position in 0..size.bits {
    sources = sources_that_matter(bitwise, position, all_sources, size)
    if sources.size > max_variables { return none }
    if sources.is_empty() { continue }
    results = results_at(bitwise, position, sources, size)
    table = table_where(case => results[case % results.size])
    edit mask = masks.get_or_insert((sources, table), Nat.zero())
    mask = mask.add(single_bit(position))
  }

  masks.map(((sources, table), mask) => Field {
    coefficient: if table == base_of(table) { coefficient } else { size.negate(coefficient) },
    sources,
    table: base_of(table),
    mask,
  })
}

fn sources_that_matter(
  bitwise: Bitwise,
  position: Size,
  sources: [Source],
  size: WordSize,
) -> List<Source> {
  results = results_at(bitwise, position, sources, size)
  var found = List<Source>()
  for index, source in sources {
    if any case in 0..results.size { results[case] != results[case ^ (1 << index)] } {
      found.push(source)
    }
  }

  found
}

// The term's bit at this position, for each way to set those of the sources.
fn results_at(bitwise: Bitwise, position: Size, sources: [Source], size: WordSize) -> List<Bool> {
  var results = List<Bool>(), ones = List<Bit>()
  for case in 0..1 << sources.size {
    ones.clear()
    for index, source in sources {
      if (case >> index) & 1 == 1 and source.bit(position, size) is some(bit) { ones.push(bit) }
    }

    results.push(bitwise.is_true(position, ones))
  }

  results
}

// The same field with its sources shifted further to the left, or to the right if the distance is
// negative. Its coefficient makes up for that. Returns none if a bit would be lost.
pub fn Field.moved(self, distance: Int, size: WordSize) -> Field? {
  sources = @sources.map(source => Source { ..source, shift: source.shift + distance })
  if distance <= 0 {
    if not @mask.low_bits(-distance).is_zero() { return none }
    coefficient = size.wrap(@coefficient.shl(-distance))
    return Field { coefficient, sources, table: @table, mask: @mask.shr(-distance) }
  }

  if not @coefficient.low_bits(distance).is_zero() { return none }
  magnitude = size.magnitude(@coefficient).shr(distance)
  coefficient = if size.is_negative(@coefficient) { size.negate(magnitude) } else { magnitude }
  Field { coefficient, sources, table: @table, mask: size.wrap(@mask.shl(distance)) }
}

// The field as a form with no shifts, whose variables stand for `frame_sources`.
pub fn Field.form(self, frame_sources: [Source]) -> Linear {
  variables = @sources.map(
    source => Variable(frame_sources.find(source) else panic("a frame has its fields' sources"))
  )
  :multiple(@coefficient, :bitwise(masked(@table, variables, @mask)))
}

// Any table is `off ^ (last & (off ^ on))`, where those two don't depend on its last variable.
fn masked(table: Table, variables: [Variable], mask: Nat) -> Bitwise {
  if table == 0 { return :mask(Nat.zero()) }
  last = variables.last() else return :mask(copy mask)
  (rest, bit) = (variables[..variables.size - 1], 1 << (variables.size - 1))
  off = table_where(case => is_true_in(table, case & ~bit))
  on = table_where(case => is_true_in(table, case | bit))
  :logic(
    :bit_xor,
    masked(off, rest, mask),
    :logic(:bit_and, :variable(last), masked(off ^ on, rest, mask)),
  )
}
