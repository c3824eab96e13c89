// What a Counter announces. Every `start`, `turn` and `end` is the position of a sample, counted
// from 0 at the start of the stream. Sets, and the repetitions of each, are numbered from 1.
import ../signal/filter { Axis }

pub type Event =
  | set_started(SetStart)
  | repetition(Repetition)
  | partial(Partial)
  | slowing(Slowing)
  | set_ended(SetSummary)
  | rest(Rest)

// A level movement's way out is `up`, unless the options say otherwise.
pub type Direction = up | down

pub data SetStart { set: Int, axis: Axis, first_move: Direction, start: Int }

pub data Repetition {
  set: Int,
  number: Int,
  start: Int,
  // Where the outward movement ended.
  turn: Int,
  end: Int,
  up: Duration,
  down: Duration,
  // The time spent still at the far end.
  hold: Duration,
}

// `too_short` came back, but didn't go as far as the set's repetitions. `no_return` stayed out, or
// was the start of a return that went out again.
pub type Shortfall = too_short | no_return

// A movement in a set that doesn't count as a repetition.
pub data Partial { set: Int, shortfall: Shortfall, start: Int, end: Int }

// Two repetitions in a row were slower than the set's opening ones. This names the first of them,
// and is announced after the second, at most once in a set.
pub data Slowing { set: Int, repetition: Int, start: Int }

// A set ends with its last movement that came back. `up` and `down` are the totals of its
// repetitions.
pub data SetSummary {
  set: Int,
  start: Int,
  end: Int,
  repetitions: Int,
  partials: Int,
  up: Duration,
  down: Duration,
}

// The time between two sets. It's announced just before the second of them.
pub data Rest { after_set: Int, start: Int, end: Int, duration: Duration }
