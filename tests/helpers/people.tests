// Wrists that are ready to begin a set.
import math { tau }
import random
import ../../simulation/wrist { Style, Wrist }

// Someone who has been standing still for three seconds.
pub fn ready(seed: Int) -> Wrist {
  var wrist = Wrist.anyone(seed)
  wrist.rest(3.0)
  wrist
}

// Someone who has been still for four seconds, with an ordinary sensor or a perfect one.
pub fn standing(style: Style, is_noisy: Bool, degrees: F64 = 10.0) -> Wrist {
  var wrist = Wrist { style, degrees }
  if not is_noisy { (wrist.noise, wrist.tremor) = (0.0, 0.0) }
  wrist.rest(4.0)
  wrist
}

// A perfect sensor, whose first movement begins at sample 200.
pub fn each_style(degrees: F64 = 10.0) -> Wrist {
  standing(each(Style.all), is_noisy: false, degrees)
}

// Each style of moving, with a perfect sensor, an ordinary one, and a few that face other ways.
pub fn each_lifter(degrees: F64 = 10.0) -> Wrist {
  (style, sensor) = (each(Style.all), each(0..8))
  if sensor < 2 { return standing(style, sensor == 1, degrees) }
  var wrist = Wrist { style, degrees, rng: random.new(sensor) }
  (wrist.pitch, wrist.roll, wrist.yaw) = (F64(sensor), 1.7 * F64(sensor), 2.9 * F64(sensor))
  wrist.rest(4.0)
  wrist
}

// Anyone at all, who has been still for four seconds.
pub fn anyone_standing(seed: Int, degrees: F64) -> Wrist {
  var rng = random.stream(seed, 4)
  var wrist = Wrist { ..Wrist.anyone(seed), degrees, yaw: tau * rng.float() }
  wrist.rest(4.0)
  wrist
}
