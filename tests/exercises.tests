// Helpers that perform a steady set.
import ../simulation/wrist { Style, Wrist }

// The seconds that each part of a repetition takes, and where its way out goes.
pub data Exercise {
  out: F64,
  hold: F64 = 0.0,
  back: F64,
  pause: F64 = 0.0,
  degrees: F64 = 0.0,
  meters: F64 = 0.0,
  forward: F64 = 0.0,
}

pub fn perform(edit wrist: Wrist, exercise: Exercise, count: Int) {
  Exercise { out, hold, back, pause, degrees, meters, forward } = exercise
  for _ in 0..count {
    wrist.move(out, degrees, meters, forward)
    wrist.rest(hold)
    wrist.move(back, -degrees, -meters, -forward)
    wrist.rest(pause)
  }
}

// Someone who has been still for four seconds, with an ordinary sensor or a perfect one.
pub fn standing(style: Style, is_noisy: Bool, degrees: F64 = 10.0) -> Wrist {
  var wrist = Wrist { style, degrees }
  if not is_noisy { (wrist.noise, wrist.tremor) = (0.0, 0.0) }
  wrist.rest(4.0)
  wrist
}
