import random
import reps { Options }
import ../simulation/wrist { Wrist }
import ./helpers/people { ready }
import ./helpers/playing { counts, events_of }
import ./helpers/survey { check, misses }

// The options under which a set starts most easily.
const eager = Options { opening_repetitions: 3, least_rest: 1h }

test "a single jolt never starts a set" (seed: u32, strength: i16, length: u8, ringing: u8) {
  var wrist = ready(seed)
  wrist.rest(20.0)
  seconds = 0.04 + F64(length) / 255.0
  position = wrist.samples_in(F64(seed % 100) / 10.0)
  wrist.knock(position, F64(strength), seconds, hertz: F64(ringing) / 10.0)
  expect events_of(wrist, eager) == []
}

test "a hard jolt that rings slowly isn't two brisk swings" {
  var wrist = ready(1_262_118_614)
  wrist.rest(20.0)
  wrist.knock(wrist.samples_in(1.4), -20_104.0, 0.942, hertz: 1.3)
  expect events_of(wrist, eager) == []
}

test "one movement never starts a set" (
  seed: u32,
  degrees: u8,
  centimeters: i8,
  pace: u8,
  options: Options,
) {
  var wrist = ready(seed)
  seconds = 0.1 + F64(pace) / 100.0
  wrist.move(seconds, F64(degrees), F64(centimeters) / 100.0)
  wrist.move(seconds, -F64(degrees), -F64(centimeters) / 100.0)
  wrist.rest(10.0)
  expect events_of(wrist) == []
  expect events_of(wrist, options) == []
}

// Its push and its brake each tilt the reading, and read like a turn.
test "one long, hard reach starts no set, whatever the options" (options: Options) {
  expect events_of(one_mixed_movement(144), options) == []
}

test "one turn or one lift starts no set, even with the most eager options" {
  set_time_limit(300s)
  expect misses(try_one_turn_or_lift) == []
}

fn try_one_turn_or_lift(seed: Int) {
  var rng = random.stream(seed, 5)
  (degrees, meters) = (255.0 * rng.float(), 2.4 * rng.float() - 1.2)
  try_once(if seed % 2 == 0 { once(seed, degrees, 0.0, 0.0) } else { once(seed, 0.0, meters, 0.0) })
}

// A hard level push tilts the reading, so the two ends of a long reach can read like two turns.
test "nor does one that goes any way and turns as it goes" {
  set_time_limit(300s)
  expect misses(try_one_mixed_movement) == []
}

fn try_one_mixed_movement(seed: Int) { try_once(one_mixed_movement(seed)) }

fn one_mixed_movement(seed: Int) -> Wrist {
  var rng = random.stream(seed, 5)
  way = [160.0, 1.2, 1.2].map(most => most * (2.0 * rng.float() - 1.0) * F64(min(rng.below(3), 1)))
  once(seed, way[0].abs(), way[1], way[2])
}

fn once(seed: Int, degrees: F64, meters: F64, forward: F64) -> Wrist {
  var wrist = ready(seed), rng = random.stream(seed, 6)
  seconds = 0.1 + 2.9 * rng.float()
  wrist.move(seconds, degrees, meters, forward)
  if rng.chance(0.5) { wrist.rest(2.0 * rng.float()) }
  wrist.move(seconds, -degrees, -meters, -forward)
  wrist.rest(10.0)
  wrist
}

fn try_once(wrist: Wrist) {
  expect events_of(wrist) == []
  check(events_of(wrist, eager) == [], "no event")
}

test "a knock before or during a set doesn't change its count" (seed: u32, moment: u8) {
  var wrist = ready(seed)
  wrist.curls(5)
  wrist.rest(2.0)
  wrist.knock(wrist.samples_in(F64(moment) / 16.0), 6000.0)
  expect counts(wrist) == [5]
}

test "raising an arm in steps isn't a set" (seed: u32) {
  var wrist = ready(seed)
  for _ in 0..5 {
    wrist.move(1.0, 30.0)
    wrist.rest(1.0)
  }

  expect events_of(wrist, eager) == []
}

// Random moves can happen to repeat, and then they are a set, so these seeds are fixed.
test "half an hour of fidgeting isn't a set" {
  var wrist = ready(each(0..30))
  wrist.fidget(60.0)
  expect events_of(wrist) == []
}

test "quick shaking and small rocking aren't sets" (seed: u32) {
  var wrist = ready(seed)
  wrist.curls(20, up: 0.25, down: 0.25, degrees: 25.0)
  wrist.curls(6, degrees: 6.0)
  expect events_of(wrist) == []
}

// The peaks of this shaking were once cut off as knocks, which left a slow rhythm.
test "the peaks of quick shaking aren't knocks" {
  var wrist = ready(1291)
  wrist.curls(20, up: 0.25, down: 0.25, degrees: 25.0)
  expect events_of(wrist) == []
}

test "what's left of a knock early in a curl isn't taken for a return" {
  var wrist = ready(200)
  wrist.curls(5)
  wrist.rest(2.0)
  wrist.knock(wrist.samples_in(8.625), 6000.0)
  expect counts(wrist) == [5]
}

test "bouncing on the spot isn't a set" (seed: u32) {
  var wrist = ready(seed)
  wrist.squats(10, down: 0.5, up: 0.5, meters: 0.02)
  expect events_of(wrist) == []
}
