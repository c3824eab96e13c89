// What a Counter announces. Every `start`, `turn` and `end` is the position of a sample, counted
// from 0 at the start of the stream. Sets, and the repetitions of each, are numbered from 1.
import ../signal/filter { Axis }

pub type Event = set_started(SetStart) | repetition(Repetition) | set_ended(SetSummary)

pub type Direction = up | down

pub data SetStart { set: Int, axis: Axis, first_move: Direction, start: Int }

pub data Repetition {
  set: Int,
  number: Int,
  start: Int,
  // Where the outward movement ended.
  turn: Int,
  end: Int,
  up: Duration,
  down: Duration,
  // The time spent still at the far end.
  hold: Duration,
}

// `up` and `down` are the totals of the set's repetitions.
pub data SetSummary {
  set: Int,
  start: Int,
  end: Int,
  repetitions: Int,
  up: Duration,
  down: Duration,
}
