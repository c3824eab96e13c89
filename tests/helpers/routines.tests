// Draws an exercise from the whole range that a cue can name, with the posture that it begins in.
import random
import reps { Kind }
import ../../simulation/wrist { Wrist }
import ./draws { any_pause, draw }
import ./exercises { Exercise }
import ./people { anyone_standing }

// An exercise, with where it holds the forearm at first and how far the sensor is from the joint.
pub data Routine { exercise: Exercise, posture: F64, arm_meters: F64 = 0.28 }

// Anyone at all, who has been still for four seconds and is ready for this.
pub fn Routine.anyone(self, seed: Int) -> Wrist {
  Wrist { ..anyone_standing(seed, @posture), arm_meters: @arm_meters }
}

// A turn, a lift or a level movement, by turns.
pub fn any_routine(seed: Int, edit rng: random.Rng) -> Routine {
  any_of(Kind.all[seed % 3], edit rng)
}

pub fn any_of(kind: Kind, edit rng: random.Rng) -> Routine {
  match kind {
    :turn => any_turn_routine(edit rng)
    :lift => any_lift_routine(edit rng)
    :level => any_level_routine(edit rng)
  }
}

// Someone doing any exercise whose halves take a second or more.
pub fn any_unhurried(seed: Int, edit rng: random.Rng) -> Routine {
  var routine = any_routine(seed, edit rng)
  routine.exercise.out = max(1.0, routine.exercise.out)
  routine.exercise.back = max(1.0, routine.exercise.back)
  routine
}

// Every turn that a cue can name, down to 70 degrees and up to overhead. The columns are as in
// `OrdinaryTurn`.
table NameableTurn | posture: F64 | arm_meters: F64 | least: F64 | most: F64 {
  curl             | 10.0         | 0.28            | 70.0       | 140.0
  raise            | 5.0          | 0.55            | 70.0       | 100.0
  overhead         | 5.0          | 0.55            | 110.0      | 165.0
  fly              | 175.0        | 0.55            | -70.0      | -90.0
  pushdown         | 100.0        | 0.28            | -70.0      | -100.0
  extension        | 180.0        | 0.28            | -70.0      | -120.0
}

// A turn of 70 degrees or more. Some of those of 110 or more are as quick as a jumping jack.
pub fn any_turn_routine(edit rng: random.Rng) -> Routine {
  turn = NameableTurn.all[rng.below(NameableTurn.all.size)]
  var exercise = Exercise { ..any_pace(edit rng), degrees: draw(edit rng, turn.least, turn.most) }
  if exercise.degrees.abs() >= 110.0 and rng.chance(0.3) {
    seconds = draw(edit rng, 0.5, 0.7)
    (exercise.out, exercise.hold, exercise.back) = (seconds, 0.0, seconds)
  }

  Routine { exercise, posture: turn.posture, arm_meters: turn.arm_meters }
}

// Half of these lean, by up to 30 degrees either way.
pub fn any_lift_routine(edit rng: random.Rng) -> Routine {
  degrees = if rng.chance(0.5) { draw(edit rng, -30.0, 30.0) } else { 0.0 }
  exercise = Exercise { ..any_pace(edit rng), degrees, meters: any_reach(edit rng) }
  Routine { exercise, posture: 180.0 * rng.float() }
}

pub fn any_level_routine(edit rng: random.Rng) -> Routine {
  exercise = Exercise { ..any_pace(edit rng), forward: any_reach(edit rng) }
  Routine { exercise, posture: 180.0 * rng.float() }
}

// Halves of 0.7 to 2.5 seconds. One in four holds at the far end.
fn any_pace(edit rng: random.Rng) -> Exercise {
  slowest = [1.0, 1.6, 2.5][rng.below(3)]
  (out, back) = (draw(edit rng, 0.7, slowest), draw(edit rng, 0.7, slowest))
  hold = if rng.chance(0.25) { 1.5 * rng.float() } else { 0.0 }
  Exercise { out, hold, back, pause: any_pause(edit rng, 1.5) }
}

fn any_reach(edit rng: random.Rng) -> F64 {
  draw(edit rng, 0.35, 0.7) * if rng.chance(0.5) { 1.0 } else { -1.0 }
}
