// Describes an exercise and performs it, and has the standard ones that many tests use.
import ../../simulation/wrist { Wrist }
import ./people { each_style }

// A half stops for `seconds` when it has gone this share of its way, and then takes `finish` more.
pub data Stall { share: F64, seconds: F64, finish: F64 }

// The seconds that each part of a repetition takes, and where its way out goes. If a half stalls,
// its own time is that before the stall.
pub data Exercise {
  out: F64,
  out_stall: Stall? = none,
  hold: F64 = 0.0,
  back: F64,
  back_stall: Stall? = none,
  pause: F64 = 0.0,
  degrees: F64 = 0.0,
  meters: F64 = 0.0,
  forward: F64 = 0.0,
}

// The samples at which a repetition's two halves began and ended.
pub data Performed { start: Int, far: Int, returning: Int, end: Int }

pub const curl = Exercise { out: 1.0, back: 1.5, pause: 1.0, degrees: 125.0 }
pub const raise = Exercise { ..curl, degrees: 80.0 }
pub const row = Exercise { out: 1.0, back: 1.5, pause: 1.0, forward: 0.45 }
pub const press = Exercise { out: 1.0, back: 1.5, pause: 1.0, meters: 0.5 }
pub const squat = Exercise { out: 1.4, back: 1.1, pause: 1.0, meters: -0.5 }

pub fn perform(edit wrist: Wrist, exercise: Exercise, count: Int) -> List<Performed> {
  List.filled_by(count, _ => {
    start = wrist.samples.size
    perform_half(edit wrist, exercise, 1.0, exercise.out, exercise.out_stall)
    far = wrist.samples.size
    wrist.rest(exercise.hold)
    returning = wrist.samples.size
    perform_half(edit wrist, exercise, -1.0, exercise.back, exercise.back_stall)
    end = wrist.samples.size
    wrist.rest(exercise.pause)
    Performed { start, far, returning, end }
  })
}

fn perform_half(edit wrist: Wrist, exercise: Exercise, way: F64, seconds: F64, stall: Stall?) {
  go(edit wrist, exercise, way * (stall?.share else 1.0), seconds)
  if stall is some(stop) {
    wrist.rest(stop.seconds)
    go(edit wrist, exercise, way * (1.0 - stop.share), stop.finish)
  }
}

// Goes a share of the exercise's way out, or of its way back if that's negative.
pub fn go(edit wrist: Wrist, exercise: Exercise, share: F64, seconds: F64) {
  wrist.move(seconds, share * exercise.degrees, share * exercise.meters, share * exercise.forward)
}

// The same exercise, going only this share of its way.
pub fn scaled(exercise: Exercise, share: F64) -> Exercise {
  Exercise {
    ..exercise,
    degrees: share * exercise.degrees,
    meters: share * exercise.meters,
    forward: share * exercise.forward,
  }
}

// And taking this many times as long over each half.
pub fn slower(exercise: Exercise, times: F64) -> Exercise {
  Exercise { ..exercise, out: times * exercise.out, back: times * exercise.back }
}

// The standard curls, squats and rows in each style, from a perfect sensor. Each comes with a wrist
// that's ready for it.
pub fn each_exercise() -> (Wrist, Exercise) {
  (exercise, posture) = each((curl, 10.0), (squat, 180.0), (row, 90.0))
  (each_style(posture), exercise)
}

pub fn each_set_of_ten() -> Wrist { each_two_fives(apart: 0.0) }

// There are this many more still seconds than usual after the fifth.
pub fn each_two_fives(apart: F64) -> Wrist {
  var (wrist, exercise) = each_exercise()
  _ = perform(edit wrist, exercise, 5)
  wrist.rest(apart)
  _ = perform(edit wrist, exercise, 5)
  wrist.rest(8.0)
  wrist
}
