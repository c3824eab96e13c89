// Draws the tempos, sizes and turns that surveys try.
//
// A survey's people depend on every draw and on their order, here and in routines.tests. So two
// helpers that look alike can't be merged without changing who is surveyed.
import math { tau }
import random
import ../../simulation/wrist { Gait, Wrist }
import ./exercises { Exercise }
import ./people { anyone_standing }

// Half of these are at the very ends of the range.
pub fn draw(edit rng: random.Rng, low: F64, high: F64) -> F64 {
  low + (high - low) * (2.0 * rng.float() - 0.5).clamp(0.0, 1.0)
}

// A pause of up to `longest` seconds, or as often as not none at all.
pub fn any_pause(edit rng: random.Rng, longest: F64) -> F64 {
  max(0.0, draw(edit rng, -longest, longest))
}

// Halves of one to three seconds, and pauses of up to two.
pub fn any_tempo(edit rng: random.Rng) -> Exercise {
  (out, back) = (draw(edit rng, 1.0, 3.0), draw(edit rng, 1.0, 3.0))
  (hold, pause) = (draw(edit rng, 0.0, 2.0), draw(edit rng, 0.0, 2.0))
  Exercise { out, hold, back, pause }
}

// From 35 cm to as far as a person can reach, in either direction.
pub fn any_meters(edit rng: random.Rng) -> F64 {
  meters = draw(edit rng, 0.35, 1.2)
  if rng.chance(0.5) { meters } else { -meters }
}

// A squat or a press that doesn't lean, at an ordinary tempo.
pub fn any_upright_lift(edit rng: random.Rng) -> Exercise {
  (out, back) = (draw(edit rng, 0.8, 1.6), draw(edit rng, 0.8, 1.6))
  meters = draw(edit rng, 0.35, 0.7) * if rng.chance(0.5) { 1.0 } else { -1.0 }
  Exercise { out, back, pause: draw(edit rng, 0.0, 1.5), meters }
}

// The commonest turns. It has where each holds the arm at first, how long that arm is, and the
// least and most that it turns.
pub table OrdinaryTurn | posture: F64 | arm_meters: F64 | least: F64 | most: F64 {
  curl                 | 10.0         | 0.28            | 90.0       | 140.0
  raise                | 5.0          | 0.6             | 70.0       | 100.0
  pushdown             | 100.0        | 0.28            | -70.0      | -100.0
  extension            | 180.0        | 0.28            | -80.0      | -120.0
}

// Anyone, ready for an ordinary turn of 80 degrees or more, and how far that goes.
pub fn any_wide_turn(seed: Int, edit rng: random.Rng) -> (Wrist, F64) {
  turn = OrdinaryTurn.all[rng.below(OrdinaryTurn.all.size)]
  degrees = turn.most.sign() * draw(edit rng, max(80.0, turn.least.abs()), turn.most.abs())
  (Wrist { ..anyone_standing(seed, turn.posture), arm_meters: turn.arm_meters }, degrees)
}

// Anyone, ready to raise a straight arm to overhead, and how far that goes.
pub fn any_overhead_raise(seed: Int, edit rng: random.Rng) -> (Wrist, F64) {
  wrist = anyone_standing(seed, draw(edit rng, 0.0, 15.0))
  (Wrist { ..wrist, arm_meters: draw(edit rng, 0.5, 0.6) }, draw(edit rng, 140.0, 165.0))
}

pub fn any_gait(edit rng: random.Rng) -> Gait {
  (degrees, seconds) = (draw(edit rng, 10.0, 30.0), draw(edit rng, 1.0, 1.25))
  Gait { degrees, seconds, meters: draw(edit rng, 0.0, 0.03), phase: tau * rng.float() }
}
