import random
import reps { Counter }
import ./helpers/checks { check_counted }
import ./helpers/draws { any_meters, any_tempo, any_upright_lift, draw }
import ./helpers/events { repetitions, slowings, tallies }
import ./helpers/exercises { Exercise, Stall, go, perform }
import ./helpers/people { anyone_standing, each_lifter }
import ./helpers/playing { events_of }
import ./helpers/survey { Miss, check, misses }

const bench_press = Exercise { out: 1.5, back: 1.0, pause: 0.6, meters: -0.38 }
const overhead_press = Exercise { out: 1.0, back: 1.5, pause: 1.0, meters: 0.5 }

test "a lift that stalls on its way back or out is one repetition, and is slowing" {
  seconds = each(0.5, 0.0)
  (back_stall, out_stall) =
    (Stall { share: 15.0 / 38.0, seconds, finish: 1.0 }, Stall { share: 0.4, seconds, finish: 1.2 })

  (fresh, tired) = each(
    (bench_press, Exercise { ..bench_press, back: 0.8, back_stall, pause: 1.0 }),
    (overhead_press, Exercise { ..overhead_press, out: 0.8, out_stall }),
  )

  var wrist = each_lifter()
  performed = perform(edit wrist, fresh, 5) + perform(edit wrist, tired, 3)
  wrist.rest(8.0)
  expect slowings(check_counted(wrist, performed)).map(slowing => slowing.repetition) == [6]
}

test "leaning squats and quick ones may stall too" {
  squat = each(
    Exercise { out: 1.4, back: 1.1, pause: 0.8, meters: -0.5, degrees: -25.0 },
    Exercise { out: 0.7, back: 0.6, pause: 0.8, meters: -0.4 },
  )

  back_stall = Stall { share: 0.45, seconds: each(0.0, 0.5), finish: 1.0 }
  var wrist = each_lifter(degrees: 150.0)
  fresh = perform(edit wrist, squat, 5)
  tired = perform(edit wrist, Exercise { ..squat, back: 0.8, back_stall }, 3)
  wrist.rest(8.0)
  expect check_counted(wrist, fresh + tired) succeeds
}

test "a bench press that stalls and sinks again doesn't count" {
  var wrist = each_lifter()
  _ = perform(edit wrist, bench_press, 5)
  wrist.move(1.5, meters: -0.38)
  meters = each(0.15, 0.23)
  wrist.move(0.8, meters: meters)
  wrist.rest(0.5)
  wrist.move(1.0, meters: -meters)
  wrist.rest(8.0)

  [(counted, partials)] = tallies(events_of(wrist)) else panic("there was one set")
  expect counted == 5 and partials >= 1
}

test "a stream that stops just after a stalled lift still counts it" {
  var wrist = each_lifter()
  _ = perform(edit wrist, bench_press, 5)
  back_stall = Stall { share: 0.5, seconds: 0.5, finish: 1.0 }
  _ = perform(edit wrist, Exercise { ..bench_press, back_stall, pause: 0.2 }, 1)
  expect tallies(events_of(wrist)) == [(6, 0)]
}

// Each part covers 15 cm or more within 1.5 seconds, and with no more force than about half a g.
fn with_any_stall(exercise: Exercise, edit rng: random.Rng) -> Exercise {
  whole = (exercise.meters + exercise.forward).abs()
  first = draw(edit rng, 0.15, whole - 0.15)
  start = draw(edit rng, max(0.6, first.sqrt()), 1.5)
  finish = draw(edit rng, max(0.6, (whole - first).sqrt()), 1.5)
  stall = Stall { share: first / whole, seconds: draw(edit rng, 0.0, 1.0), finish }
  if rng.chance(0.5) {
    Exercise { ..exercise, out: start, out_stall: stall }
  } else {
    Exercise { ..exercise, back: start, back_stall: stall }
  }
}

test "a lift that stalls once is one repetition, with no partial" {
  set_time_limit(300s)
  expect misses(try_stalling_once) == [402, 862, 1647]
}

test "a slow lift still counts if its first half passed for the whole way out" {
  expect try_stalling_once(393_516) succeeds
}

fn try_stalling_once(seed: Int) {
  var rng = random.stream(seed, 5)
  var wrist = anyone_standing(seed, 180.0 * rng.float())
  fresh = Exercise { ..any_tempo(edit rng), meters: any_meters(edit rng) }
  count = rng.between(3, 6)
  _ = perform(edit wrist, fresh, count)
  for _ in 0..3 { _ = perform(edit wrist, with_any_stall(fresh, edit rng), 1) }
  wrist.rest(8.0)
  check(tallies(events_of(wrist)) == [(count + 3, 0)], "every repetition and no partial")
}

test "a stall belongs to its half's time, and the repetition waits for its end" {
  set_time_limit(300s)
  expect misses(try_timing_a_stall) == [1576, 2103, 2719]
}

fn try_timing_a_stall(seed: Int) {
  var rng = random.stream(seed, 5), wrist = anyone_standing(seed, 10.0)
  fresh = any_upright_lift(edit rng)
  tired = with_any_stall(fresh, edit rng)
  performed = perform(edit wrist, fresh, 5) + perform(edit wrist, tired, 1)
  wrist.rest(8.0)

  // With more noise than an ordinary sensor's, 15 cm can be lost in the drift. It still counts.
  check(tallies(events_of(wrist)) == [(6, 0)], "6 repetitions and no partial")
  if wrist.noise / F64(wrist.rate).sqrt() > 6.0 / F64(50).sqrt() { return }

  last = repetitions(check_counted(wrist, performed))[5]
  stall = tired.out_stall else tired.back_stall else panic("one half stalls")
  is_out = tired.out_stall is not none
  half = if is_out == (fresh.meters > 0.0) { last.up } else { last.down }
  moving = stall.finish + if is_out { tired.out } else { tired.back }
  check(half.float_seconds() > stall.seconds + moving / 2.0, "the stall in its half's time")
}

test "the last part of a way out isn't taken for a hold, when the return follows at once" {
  press = Exercise { out: 0.82, back: 1.6, pause: 1.48, meters: 0.534 }
  out_stall = Stall { share: 0.708, seconds: 0.0, finish: 0.6 }
  var wrist = anyone_standing(262166, 10.0)
  fresh = perform(edit wrist, press, 5)
  tired = perform(edit wrist, Exercise { ..press, out: 0.615, out_stall }, 1)
  wrist.rest(8.0)
  expect repetitions(check_counted(wrist, fresh + tired))[5].up >= 1s
}

test "a lift that stalls up to halfway and sinks again doesn't count" {
  set_time_limit(300s)
  expect misses(try_sinking_again) == []
}

fn try_sinking_again(seed: Int) {
  is_back = seed % 2 == 1
  var rng = random.stream(seed, 5), wrist = anyone_standing(seed, 10.0)
  lift = any_upright_lift(edit rng)
  _ = perform(edit wrist, lift, 5)
  if is_back { go(edit wrist, lift, 1.0, lift.out) }

  share = draw(edit rng, 0.3, 0.5) * if is_back { -1.0 } else { 1.0 }
  go(edit wrist, lift, share, draw(edit rng, 0.6, 1.5))
  wrist.rest(draw(edit rng, 0.0, 1.0))
  go(edit wrist, lift, -share, draw(edit rng, 0.6, 1.5))
  wrist.rest(8.0)
  check(tallies(events_of(wrist)).map(((counted, _)) => counted) == [5], "5 repetitions")
}

test "a set stays open for a lift that stalls after a long pause" {
  out_stall = Stall { share: 0.4, seconds: 1.0, finish: 1.5 }
  var wrist = each_lifter()
  _ = perform(edit wrist, overhead_press, 5)
  wrist.rest(3.5)
  _ = perform(edit wrist, Exercise { ..overhead_press, out: 1.5, out_stall }, 1)
  wrist.rest(8.0)
  expect tallies(events_of(wrist)) == [(6, 0)]
}

test "gentler parts add no set and no repetition" {
  set_time_limit(300s)
  expect misses(try_gentler_parts) == [842, 1166, 1382, 1422, 1551, 1620, 1734, 2480, 2894]
}

fn try_gentler_parts(seed: Int) {
  is_back = seed % 2 == 1
  var rng = random.stream(seed, 5), wrist = anyone_standing(seed, 10.0)
  fresh = any_upright_lift(edit rng)
  (start, finish) = (draw(edit rng, 0.8, 3.0), draw(edit rng, 0.8, 3.0))
  stall = Stall { share: draw(edit rng, 0.1, 0.9), seconds: draw(edit rng, 0.0, 1.0), finish }
  tired = if is_back {
    Exercise { ..fresh, back: start, back_stall: stall }
  } else {
    Exercise { ..fresh, out: start, out_stall: stall }
  }

  _ = perform(edit wrist, fresh, 5) + perform(edit wrist, tired, 3)
  wrist.rest(8.0)
  [(counted, _)] = tallies(events_of(wrist)) else fail Miss { expected: "one set" }
  check(5 <= counted <= 8, "5 to 8 repetitions")
}

test "a set still ends on time if a change of posture makes the reckoning drift" {
  var wrist = each_lifter()
  wrist.offset = each(-15.0, 15.0)
  wrist.rest(4.0)
  _ = perform(edit wrist, Exercise { ..bench_press, pause: 0.0 }, 5)
  wrist.move(1.0, 40.0)
  wrist.rest(6.2)
  var counter = Counter(wrist.rate)
  expect tallies(counter.push(wrist.samples)) == [(5, 0)]
}
