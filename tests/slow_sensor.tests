import math { tau }
import random
import reps { Counter, Options, Sample }
import ../signal/frames { SampleRate }
import ../simulation/wrist { Style, Wrist }
import ./helpers/draws { draw }
import ./helpers/events { tallies }
import ./helpers/exercises { Exercise, perform }
import ./helpers/playing { events_of }
import ./helpers/survey { check, misses }

test "tremor that's just quicker than the samples isn't a slow lift" {
  samples = List.filled_by(600, i => {
    tremor = 30.0 * (tau * 10.3 * F64(i) / 10.0).sin()
    Sample { x: 0, y: 0, z: i16(1000 + (tremor.round().to_int() else panic("it's finite"))) }
  })

  var counter = Counter(10)
  expect counter.push(samples) + counter.finish() == []
}

// Someone whose tremor is within 1 Hz of a slow sensor's rate, or as near as a tremor can be.
fn trembling(seed: Int, fastest: SampleRate) -> Wrist {
  var rng = random.stream(seed, 6)
  rate = rng.between(10, fastest)
  tremor_hertz = min(12.0, F64(rate) + 2.0 * rng.float() - 1.0)
  tremor = draw(edit rng, 10.0, 40.0)
  var wrist = Wrist { ..Wrist.anyone(seed), rate, tremor, tremor_hertz }
  wrist.rest(4.0)
  wrist
}

test "keeping still starts no set, however slow the sensor" {
  set_time_limit(300s)
  expect misses(try_keeping_still) == []
}

fn try_keeping_still(seed: Int) {
  var wrist = trembling(seed, fastest: 16)
  wrist.rest(60.0)
  check(events_of(wrist, Options { opening_repetitions: 3 }) == [], "no event")
}

test "a faint tremor at 13 or 14 samples a second isn't a slow lift" {
  expect try_keeping_still(each(5908, 6123, 15_198, 15_810, 23_561)) succeeds
}

test "nor does a single jolt on a slow sensor" (seed: u32, strength: i16, length: u8) {
  var wrist = trembling(seed, fastest: 16)
  wrist.rest(20.0)
  position = wrist.samples_in(F64(seed % 150) / 10.0)
  wrist.knock(position, F64(strength), seconds: 0.04 + F64(length) / 255.0)
  expect events_of(wrist, Options { opening_repetitions: 3 }) == []
}

test "a slow sensor still counts curls, and lifts and rows that aren't gentle" {
  exercise = each(
    Exercise { out: 1.0, back: 1.5, degrees: 130.0 },
    Exercise { out: 1.3, back: 1.1, pause: 0.5, meters: -0.45 },
    Exercise { out: 1.0, back: 1.5, pause: 1.0, meters: 0.4 },
    Exercise { out: 1.2, back: 1.2, pause: 1.0, forward: 0.4 },
  )

  var wrist = Wrist { rate: each(10, 11, 12), style: each(Style.all), tremor_hertz: 10.3 }
  wrist.rest(4.0)
  _ = perform(edit wrist, exercise, 6)
  wrist.rest(30.0)

  // Such a tremor can hide a row's returns. It's then counted as a turn, with false partials.
  [(counted, partials)] = tallies(events_of(wrist)) else panic("there was one set")
  expect counted == 6
  expect partials == 0 or exercise.forward > 0.0
}

test "at 13 or 14 samples a second, the gentlest lifts that the README promises still count" {
  (meters, seconds) = each((0.2, 1.5), (0.25, 2.0), (0.3, 3.0))
  var wrist = Wrist { rate: each(13, 14), style: each(Style.all), noise: 3.0 }
  wrist.rest(4.0)
  _ = perform(edit wrist, Exercise { out: seconds, back: seconds, pause: 1.0, meters }, 5)
  wrist.rest(8.0)
  expect tallies(events_of(wrist)) == [(5, 0)]
}

test "up to 12 samples a second, a lift counts only if one of its halves isn't gentle" {
  (rate, out) = (each(10, 12, 13), each(1.0, 2.0))
  var wrist = Wrist { rate, style: each(Style.all), tremor: 0.0 }
  wrist.rest(4.0)
  _ = perform(edit wrist, Exercise { out, back: 3.0, pause: 1.0, meters: 0.4 }, 6)
  wrist.rest(8.0)
  expect tallies(events_of(wrist)) == if rate <= 12 and out == 2.0 { [] } else { [(6, 0)] }
}
