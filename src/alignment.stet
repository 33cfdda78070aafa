// A shift can be traded for a factor, so that frames which were written apart have the same
// sources. That's how (c & 0xFF) | ((c & 0xFF) << 8) becomes 257 * (c & 0xFF). Each move is tried
// with a brief search, and kept if it makes the sum no longer.
import big { Nat }
import ./frames { Frame }
import ./solver { Solver }
import ./writer { Spelled, Spelling }

// These limit the effort. A trial takes time for each of its fields.
const steps_per_trial = 500
const fields_to_try = 2000

data Trial { frame: Frame, sum: Spelled, cost: Int }

type Aligner { fields_left: Int = fields_to_try, placed: List<Trial> = [] }

// Returns frames with the same sum. The solver only changes by keeping the catalogs that it makes.
pub fn align(frames: [Frame], edit solver: Solver) -> List<Frame> {
  var aligner = Aligner {}, untried = List<Frame>()
  for frame in frames {
    if aligner.best_move(frame, edit solver) is some(trial) {
      aligner.place(trial, edit solver)
    } else {
      untried.push(frame)
    }
  }

  aligner.placed.map(trial => trial.frame) + untried
}

// Joins it to earlier frames for as long as that does no harm. A tie is taken, since a third frame
// may complete an identity.
fn Aligner.place(edit self, take trial: Trial, edit solver: Solver) {
  var current = trial
  while @best_join(current, edit solver) is some((index, joined)) {
    _ = @placed.remove(index)
    current = joined
  }

  @placed.push(current)
}

fn Aligner.best_join(edit self, trial: Trial, edit solver: Solver) -> (Size, Trial)? {
  var best: (Size, Trial)? = none, most_saved = -1
  for index in 0..@placed.size {
    for frame in joins(@placed[index].frame, trial.frame, solver) {
      joined = @best_move(frame, edit solver) else return best
      saved = cost_of(@placed[index].sum + copy trial.sum, solver) - joined.cost
      if saved > most_saved { (best, most_saved) = (some((index, joined)), saved) }
    }
  }

  best
}

// Each way to move one of the two so that they share a source.
fn joins(first: Frame, second: Frame, solver: Solver) -> List<Frame> {
  var distances = List<Int>()
  for one in first.sources {
    for other in second.sources {
      if one.variable == other.variable { distances.push_unique(one.shift - other.shift) }
    }
  }

  distances.filter_map(distance => {
    joined_to(first, second.moved(distance, solver.size))
      else joined_to(second, first.moved(-distance, solver.size))
  })
}

fn joined_to(frame: Frame, moved: Frame?) -> Frame? {
  other = try moved
  if not frame.can_join(other) { return none }
  var joined = copy frame
  joined.join(other)
  joined
}

// Tries the frame where it is, and moved so that each of its sources has no shift. Returns none if
// that would pass the limit on effort.
fn Aligner.best_move(edit self, frame: Frame, edit solver: Solver) -> Trial? {
  var distances: List<Int> = [0]
  for source in frame.sources { distances.push_unique(-source.shift) }
  choices = distances.filter_map(distance => frame.moved(distance, solver.size))
  effort = choices.size * frame.fields.size
  if effort > @fields_left { return none }
  @fields_left -= effort

  var trials = List<Trial>()
  for choice in choices {
    sum = choice.solve(edit solver, steps_per_trial)
    trials.push(Trial { frame: choice, sum, cost: cost_of(sum, solver) })
  }

  trials.min_by(trial => trial.cost)
}

// Counts the operators twice: alone, and after another term, where a minus sign costs nothing.
fn cost_of(sum: Spelled, solver: Solver) -> Int {
  other = Spelling { coefficient: Nat.from_u64(1), expression: :variable(0), offset: Nat.zero() }
  writer.estimate(sum, solver.constant, solver.size)
    + writer.estimate(sum + [[other]], solver.constant, solver.size)
}
