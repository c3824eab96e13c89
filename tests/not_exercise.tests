import reps { Options }
import ./helpers { counts, events_of, ready }

// The options under which a set starts most easily.
const eager = Options { opening_repetitions: 2, least_rest: 1h }

test "a single jolt never starts a set" (seed: u32, strength: i16, length: u8, ringing: u8) {
  var wrist = ready(seed)
  wrist.rest(20.0)
  seconds = 0.04 + F64(length) / 255.0
  position = wrist.samples_in(F64(seed % 100) / 10.0)
  wrist.knock(position, F64(strength), seconds, hertz: F64(ringing) / 10.0)
  expect events_of(wrist, eager) == []
}

test "a hard jolt that rings slowly isn't two brisk swings" {
  var wrist = ready(1_262_118_614)
  wrist.rest(20.0)
  wrist.knock(wrist.samples_in(1.4), -20_104.0, 0.942, hertz: 1.3)
  expect events_of(wrist, eager) == []
}

test "one movement never starts a set" (seed: u32, degrees: u8, centimeters: i8, pace: u8) {
  var wrist = ready(seed)
  seconds = 0.1 + F64(pace) / 100.0
  wrist.move(seconds, F64(degrees), F64(centimeters) / 100.0)
  wrist.move(seconds, -F64(degrees), -F64(centimeters) / 100.0)
  wrist.rest(10.0)
  expect events_of(wrist) == []
}

test "a knock before or during a set doesn't change its count" (seed: u32, moment: u8) {
  var wrist = ready(seed)
  wrist.curls(5)
  wrist.rest(2.0)
  wrist.knock(wrist.samples_in(F64(moment) / 16.0), 6000.0)
  expect counts(wrist) == [5]
}

test "raising an arm in steps isn't a set" (seed: u32) {
  var wrist = ready(seed)
  for _ in 0..5 {
    wrist.move(1.0, 30.0)
    wrist.rest(1.0)
  }

  expect events_of(wrist, eager) == []
}

// Random moves can happen to repeat, and then they are a set, so these seeds are fixed.
test "half an hour of fidgeting isn't a set" {
  var wrist = ready(each(0..30))
  wrist.fidget(60.0)
  expect events_of(wrist) == []
}

test "quick shaking and small rocking aren't sets" (seed: u32) {
  var wrist = ready(seed)
  wrist.curls(20, up: 0.25, down: 0.25, degrees: 25.0)
  wrist.curls(6, degrees: 6.0)
  expect events_of(wrist) == []
}

// The peaks of this shaking were once cut off as knocks, which left a slow rhythm.
test "the peaks of quick shaking aren't knocks" {
  var wrist = ready(1291)
  wrist.curls(20, up: 0.25, down: 0.25, degrees: 25.0)
  expect events_of(wrist) == []
}

test "what's left of a knock early in a curl isn't taken for a return" {
  var wrist = ready(200)
  wrist.curls(5)
  wrist.rest(2.0)
  wrist.knock(wrist.samples_in(8.625), 6000.0)
  expect counts(wrist) == [5]
}

test "bouncing on the spot isn't a set" (seed: u32) {
  var wrist = ready(seed)
  wrist.squats(10, down: 0.5, up: 0.5, meters: 0.02)
  expect events_of(wrist) == []
}
