// Helpers that perform a steady set, and compare what's announced with what was done.
import math { tau }
import random
import reps { Counter, Event }
import ../simulation/wrist { Style, Wrist }
import ./helpers { tallies }
import ./survey { check }

// A half stops for `seconds` when it has gone this share of its way, and then takes `finish` more.
pub data Stall { share: F64, seconds: F64, finish: F64 }

// The seconds that each part of a repetition takes, and where its way out goes. If a half stalls,
// its own time is that before the stall.
pub data Exercise {
  out: F64,
  out_stall: Stall? = none,
  hold: F64 = 0.0,
  back: F64,
  back_stall: Stall? = none,
  pause: F64 = 0.0,
  degrees: F64 = 0.0,
  meters: F64 = 0.0,
  forward: F64 = 0.0,
}

// The samples at which a repetition's two halves began and ended.
pub data Performed { start: Int, far: Int, returning: Int, end: Int }

pub fn perform(edit wrist: Wrist, exercise: Exercise, count: Int) -> List<Performed> {
  List.filled_by(count, _ => {
    start = wrist.samples.size
    perform_half(edit wrist, exercise, 1.0, exercise.out, exercise.out_stall)
    far = wrist.samples.size
    wrist.rest(exercise.hold)
    returning = wrist.samples.size
    perform_half(edit wrist, exercise, -1.0, exercise.back, exercise.back_stall)
    end = wrist.samples.size
    wrist.rest(exercise.pause)
    Performed { start, far, returning, end }
  })
}

fn perform_half(edit wrist: Wrist, exercise: Exercise, way: F64, seconds: F64, stall: Stall?) {
  go(edit wrist, exercise, way * (stall?.share else 1.0), seconds)
  if stall is some(stop) {
    wrist.rest(stop.seconds)
    go(edit wrist, exercise, way * (1.0 - stop.share), stop.finish)
  }
}

// Goes a share of the exercise's way out, or of its way back if that's negative.
pub fn go(edit wrist: Wrist, exercise: Exercise, share: F64, seconds: F64) {
  wrist.move(seconds, share * exercise.degrees, share * exercise.meters, share * exercise.forward)
}

// Each style of moving, with a perfect sensor, an ordinary one, and a few that face other ways.
pub fn each_lifter(degrees: F64 = 10.0) -> Wrist {
  (style, sensor) = (each(Style.all), each(0..8))
  if sensor < 2 { return standing(style, sensor == 1, degrees) }
  var wrist = Wrist { style, degrees, rng: random.new(sensor) }
  (wrist.pitch, wrist.roll, wrist.yaw) = (F64(sensor), 1.7 * F64(sensor), 2.9 * F64(sensor))
  wrist.rest(4.0)
  wrist
}

// Someone who has been still for four seconds, with an ordinary sensor or a perfect one.
pub fn standing(style: Style, is_noisy: Bool, degrees: F64 = 10.0) -> Wrist {
  var wrist = Wrist { style, degrees }
  if not is_noisy { (wrist.noise, wrist.tremor) = (0.0, 0.0) }
  wrist.rest(4.0)
  wrist
}

// Anyone at all, who has been still for four seconds.
pub fn anyone_standing(seed: Int, degrees: F64) -> Wrist {
  var rng = random.stream(seed, 4)
  var wrist = Wrist { ..Wrist.anyone(seed), degrees, yaw: tau * rng.float() }
  wrist.rest(4.0)
  wrist
}

// Half of these are at the very ends of the range.
pub fn draw(edit rng: random.Rng, low: F64, high: F64) -> F64 {
  low + (high - low) * (2.0 * rng.float() - 0.5).clamp(0.0, 1.0)
}

// Halves of one to three seconds, and pauses of up to two.
pub fn any_tempo(edit rng: random.Rng) -> Exercise {
  (out, back) = (draw(edit rng, 1.0, 3.0), draw(edit rng, 1.0, 3.0))
  (hold, pause) = (draw(edit rng, 0.0, 2.0), draw(edit rng, 0.0, 2.0))
  Exercise { out, hold, back, pause }
}

// From 35 cm to as far as a person can reach, in either direction.
pub fn any_meters(edit rng: random.Rng) -> F64 {
  meters = draw(edit rng, 0.35, 1.2)
  if rng.chance(0.5) { meters } else { -meters }
}

// A squat or a press, at an ordinary tempo.
pub fn any_lift(edit rng: random.Rng) -> Exercise {
  (out, back) = (draw(edit rng, 0.8, 1.6), draw(edit rng, 0.8, 1.6))
  meters = draw(edit rng, 0.35, 0.7) * if rng.chance(0.5) { 1.0 } else { -1.0 }
  Exercise { out, back, pause: draw(edit rng, 0.0, 1.5), meters }
}

// Where each holds the arm at first, how long that arm is, and the least and most that it turns.
pub table Kind | posture: F64 | arm_meters: F64 | least: F64 | most: F64 {
  curl         | 10.0         | 0.28            | 90.0       | 140.0
  raise        | 5.0          | 0.6             | 70.0       | 100.0
  pushdown     | 100.0        | 0.28            | -70.0      | -100.0
  extension    | 180.0        | 0.28            | -80.0      | -120.0
}

// Anyone, ready for any kind of turn of 80 degrees or more, and how far that goes.
pub fn any_wide_turn(seed: Int, edit rng: random.Rng) -> (Wrist, F64) {
  kind = Kind.all[rng.below(Kind.all.size)]
  degrees = kind.most.sign() * draw(edit rng, max(80.0, kind.least.abs()), kind.most.abs())
  (Wrist { ..anyone_standing(seed, kind.posture), arm_meters: kind.arm_meters }, degrees)
}

// Anyone, ready to raise a straight arm to overhead, and how far that goes.
pub fn any_overhead_raise(seed: Int, edit rng: random.Rng) -> (Wrist, F64) {
  wrist = anyone_standing(seed, draw(edit rng, 0.0, 15.0))
  (Wrist { ..wrist, arm_meters: draw(edit rng, 0.5, 0.6) }, draw(edit rng, 140.0, 165.0))
}

// A pause of up to `longest` seconds, or as often as not none at all.
pub fn any_pause(edit rng: random.Rng, longest: F64) -> F64 {
  max(0.0, draw(edit rng, -longest, longest))
}

// There's one set, with every repetition and no partial. Each covers its own way out and back, and
// is announced once it's nearly back. After the opening three, that takes at most a second more.
pub fn check_counted(wrist: Wrist, performed: [Performed]) -> List<Event> {
  var counter = Counter(wrist.rate), heard = List<(Int, Event)>(), now = 0
  for batch in wrist.samples.chunks(wrist.rate / 10) {
    for event in counter.push(batch) { heard.push((now, event)) }
    now += batch.size
  }

  events = heard.map(((_, event)) => event)
  check(tallies(events) == [(performed.size, 0)], "every repetition and no partial")
  for (at, event) in heard {
    :repetition(repetition) = event else continue
    Performed { start, far, returning, end } = performed[repetition.number - 1]
    check(start - wrist.rate < repetition.start < (start + far) / 2, "a start near the true one")
    check((returning + end) / 2 < repetition.end <= at, "an end near the true one")
    check(at > end - (end - returning) / 4, "no announcement until it's nearly back")
    check(repetition.number <= 3 or at <= end + wrist.rate, "an announcement within a second")
  }

  events
}
