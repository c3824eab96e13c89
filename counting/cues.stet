// What an app can tell a Counter between batches. A cue holds until the next one.
import ./events { Direction }

pub type Cue =
  // Count any exercise. A new counter begins so.
  | anything
  // Announce nothing.
  | break
  // Count only one kind of movement.
  | exercise(Exercise)

// A `turn` turns the forearm by 70 degrees or more, as a curl does. A `lift` goes 35 cm or more up
// and down, and may lean by 30 degrees. A `level` movement goes as far without turning.
pub type Kind = turn | lift | level

pub data Exercise {
  kind: Kind,
  // Which way a repetition begins. It overrides the option of that name.
  first_move: Direction? = none,
}

pub fn Cue.kind(self) -> Kind? {
  if self is :exercise(exercise) { exercise.kind } else { none }
}

pub fn Cue.first_move(self) -> Direction? {
  if self is :exercise(exercise) { exercise.first_move } else { none }
}
