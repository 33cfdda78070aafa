// A *frame* is a sum of fields with up to four sources between them, so the solver can work on it.
import ./expression { max_variables }
import ./fields { Field }
import ./linear { Linear }
import ./solver { Solver }
import ./sources { Source }
import ./word { WordSize }
import ./writer { Spelled }

pub data Frame { sources: List<Source>, fields: List<Field> }

pub fn Frame.of(take field: Field) -> Frame { Frame { sources: field.sources, fields: [field] } }

// Joins the frames that share a source, as far as there's room.
pub fn gather(take frames: List<Frame>) -> List<Frame> {
  var widest_first = frames, gathered = List<Frame>()
  widest_first.sort_by_int(frame => -frame.sources.size)
  for frame in take widest_first {
    found = gathered.find_where(earlier => earlier.sources_lacked(frame) == 0)
      else gathered.find_where(earlier => earlier.can_join(frame))
    if found is some(index) { gathered[index].join(frame) } else { gathered.push(frame) }
  }

  gathered
}

fn Frame.sources_lacked(self, other: Frame) -> Int {
  other.sources.count(source => not @sources.has(source))
}

pub fn Frame.can_join(self, other: Frame) -> Bool {
  lacked = @sources_lacked(other)
  lacked < other.sources.size and @sources.size + lacked <= max_variables
}

pub fn Frame.join(edit self, other: Frame) {
  for source in other.sources { @sources.push_unique(source) }
  @sources.sort_by(source => source.rank())
  @fields.extend(other.fields)
}

// The same sum with each shift changed by this distance, if that can be written.
pub fn Frame.moved(self, distance: Int, size: WordSize) -> Frame? {
  var sources = @sources.map(source => Source { ..source, shift: source.shift + distance })
  if sources.any(source => source.shift.abs() >= size.bits) { return none }
  sources.sort_by(source => source.rank())
  var moved = List<Field>()
  for field in @fields { moved.push(try field.moved(distance, size)) }
  Frame { sources, fields: moved }
}

// The shortest sum that it finds.
pub fn Frame.solve(self, edit solver: Solver, steps: Int) -> Spelled {
  sums = solver.solve(form_of(@fields, @sources), @sources, steps)
  sums.min_by(sum => writer.estimate(sum, solver.constant, solver.size))
    else panic("the solver gives a sum")
}

// It goes by halves, so that any number of fields fits the stack.
fn form_of(fields: [Field], sources: [Source]) -> Linear {
  if fields is [field] { return field.form(sources) }
  half = fields.size / 2
  :sum(form_of(fields[..half], sources), form_of(fields[half..], sources))
}
