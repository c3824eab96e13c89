// One exercise after another, with too little between them to be a rest.
import random
import reps { Counter, Options }
import ../simulation/wrist { Wrist }
import ./helpers/draws { draw }
import ./helpers/events { slowings, starts, summaries, tallies }
import ./helpers/exercises { Exercise, Stall, perform }
import ./helpers/people { anyone_standing }
import ./helpers/playing { counts, events_of }
import ./helpers/survey { Miss, check, misses }

const curl = Exercise { out: 1.0, back: 1.5, degrees: 130.0 }
const squat = Exercise { out: 1.3, back: 1.1, meters: -0.45 }
const row = Exercise { out: 1.0, back: 1.3, forward: 0.45 }

// A straight arm swings in step, and then hangs again.
fn walk(edit wrist: Wrist, strides: Int) {
  wrist.arm_meters = 0.55
  wrist.move(1.0, -25.0)
  _ = perform(edit wrist, Exercise { out: 0.55, back: 0.55, degrees: 32.0, meters: 0.03 }, strides)
  wrist.move(1.0, 25.0)
  wrist.arm_meters = 0.28
}

test "rows just after curls aren't partial curls" {
  var wrist = anyone_standing(13, 10.0)
  for exercise in [curl, row] {
    _ = perform(edit wrist, exercise, 8)
    wrist.rest(2.0)
  }

  expect tallies(events_of(wrist)) == [(8, 0), (8, 0)]
}

test "curls just after a walk aren't part of the walk" {
  var wrist = anyone_standing(each(7, 9), 10.0)
  walk(edit wrist, 10)
  wrist.rest(2.0)
  _ = perform(edit wrist, curl, 8)
  wrist.rest(2.0)
  expect tallies(events_of(wrist)).last() == (8, 0)
}

test "a level set that follows any set of turns is a set of its own" {
  set_time_limit(300s)
  expect misses(try_level_after_turns) == []
}

fn try_level_after_turns(seed: Int) {
  var rng = random.stream(seed, 5), wrist = anyone_standing(seed, 10.0)
  seconds = draw(edit rng, 0.8, 1.5)
  turn = Exercise { out: seconds, back: seconds, degrees: draw(edit rng, 90.0, 140.0) }
  _ = perform(edit wrist, turn, rng.between(3, 6))
  check_follows(wrist, Exercise { ..row, forward: draw(edit rng, 0.35, 0.6) }, edit rng)
}

test "so is a set of wide turns that follows a walk" {
  set_time_limit(300s)
  expect misses(try_turns_after_a_walk) == [137, 567, 910, 925, 1443]
}

fn try_turns_after_a_walk(seed: Int) {
  var rng = random.stream(seed, 5), wrist = anyone_standing(seed, 10.0)
  walk(edit wrist, rng.between(5, 12))
  check_follows(wrist, Exercise { ..curl, degrees: draw(edit rng, 110.0, 140.0) }, edit rng)
}

test "the jerk that ends brisk swings isn't the first of the leaning presses that follow" {
  expect try_presses_after_swings(each(1, 13, 17, 35)) succeeds
}

// The rest are mostly taken for partial swings. At commit 20e40df, 72 of these people were wrong.
test "leaning presses just after brisk swings are a set of their own, for most people" {
  set_time_limit(300s)
  expect misses(try_presses_after_swings, people: 300).size == 51
}

fn try_presses_after_swings(seed: Int) {
  var wrist = Wrist { ..anyone_standing(seed, 5.0), arm_meters: 0.55 }
  _ = perform(edit wrist, Exercise { out: 0.5, back: 0.5, degrees: 160.0 }, 8)
  wrist.rest(2.0)
  _ = perform(edit wrist, Exercise { out: 1.0, back: 1.3, degrees: 25.0, meters: 0.5 }, 8)
  wrist.rest(8.0)
  check(tallies(events_of(wrist)) == [(8, 0), (8, 0)], "two sets of 8, and no partial")
}

// Until one whole movement has been seen, nothing shows that the exercise has changed. So the set
// before may take the first.
fn check_follows(before: Wrist, exercise: Exercise, edit rng: random.Rng) {
  var wrist = before
  wrist.rest(draw(edit rng, 1.0, 4.0))
  performed = perform(edit wrist, exercise, 6)
  wrist.rest(2.0)

  last = summaries(events_of(wrist)).last() else fail Miss { expected: "a set" }
  check(last.start > performed[0].start - wrist.rate, "a set of its own")
  check(5 <= last.repetitions <= 6, "every repetition after the first")
}

test "with a long least rest, every set of a circuit is still counted" {
  var wrist = anyone_standing(0, 10.0)
  for exercise in [curl, squat, each(curl, row)] {
    _ = perform(edit wrist, exercise, 8)
    wrist.rest(2.0)
  }

  expect tallies(events_of(wrist, Options { least_rest: 1m })) == [(8, 0), (8, 0), (8, 0)]
}

test "a few quick swings between two sets of rows are counted" {
  var wrist = Wrist { ..anyone_standing(1, 10.0), arm_meters: 0.55 }
  for (exercise, count) in [
    (row, 5),
    (Exercise { out: 0.5, back: 0.5, degrees: 160.0 }, 3),
    (row, 5),
  ] {
    _ = perform(edit wrist, exercise, count)
    wrist.rest(1.0)
  }

  expect tallies(events_of(wrist)) == [(5, 0), (3, 0), (5, 0)]
}

test "a set that follows another at once is told when it slows" {
  var wrist = anyone_standing(0, 10.0)
  wrist.squats(5)
  wrist.rest(2.0)
  wrist.curls(6)
  wrist.curls(4, up: 1.5, down: 2.2)
  wrist.rest(2.0)

  found = slowings(events_of(wrist, Options { least_rest: 1m }))
  expect found.map(slowing => (slowing.set, slowing.repetition)) == [(2, 7)]
}

test "each set of any circuit is counted as it happens, whatever the least rest" {
  set_time_limit(300s)
  expect misses(try_a_circuit) == []
}

fn try_a_circuit(seed: Int) {
  var rng = random.stream(seed, 5), wrist = anyone_standing(seed, 10.0)
  var counter = Counter(wrist.rate, Options { least_rest: [6s, 20s, 1m, 1h][rng.below(4)] })
  var kind = rng.below(3), done = 0, pushed: Size = 0
  for _ in 0..4 {
    kind = (kind + rng.between(1, 2)) % 3
    count = rng.between(3, 6)
    _ = perform(edit wrist, [curl, squat, row][kind], count)
    wrist.rest(draw(edit rng, 2.0, 8.0))

    events = counter.push(wrist.samples[pushed..])
    (done, pushed) = (done + count, wrist.samples.size)
    check(starts(events).size == 1, "a set for each exercise")
    check(counter.repetitions == done, "every repetition before the next exercise")
  }
}

test "the parts of lifts or rows that stall aren't another exercise" {
  (steady, opening_repetitions) = (each(squat, row), each(3, 4))
  stall = Stall { share: 0.5, seconds: 0.7, finish: 0.9 }
  stalling = Exercise { ..steady, out: 0.9, out_stall: stall, back: 0.9, back_stall: stall }
  var wrist = anyone_standing(each(0..20), 10.0)
  for (exercise, count) in [(steady, 4), (stalling, 2), (steady, 2)] {
    _ = perform(edit wrist, exercise, count)
  }

  wrist.rest(2.0)
  expect counts(wrist, Options { opening_repetitions }) == [8]
}

// The stalled ones may be partials, but they keep the set open.
test "nor are curls that stall" {
  steady = Exercise { ..curl, out: 1.5, back: 1.0, pause: 0.5 }
  out_stall = Stall { share: 0.5, seconds: 0.7, finish: 1.05 }
  back_stall = Stall { ..out_stall, finish: 0.7 }
  stalling = Exercise { ..steady, out: 1.05, out_stall, back: 0.7, back_stall }
  var wrist = anyone_standing(each(0..30), 10.0)
  for (exercise, count) in [(steady, 4), (stalling, 2), (steady, 2)] {
    _ = perform(edit wrist, exercise, count)
  }

  wrist.rest(2.0)
  expect counts(wrist) is [count] and 6 <= count <= 8
}

test "a smaller exercise after a larger one doesn't wait out a long least rest" {
  var wrist = anyone_standing(each(0..20), 10.0)
  wrist.squats(4)
  wrist.rest(2.0)
  wrist.curls(6, degrees: 45.0)
  wrist.rest(2.0)
  wrist.squats(4)
  wrist.rest(2.0)
  expect counts(wrist, Options { least_rest: 1h }) == [4, 6, 4]
}
