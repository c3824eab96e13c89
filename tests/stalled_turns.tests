// Once a set of wide turns has opened, each half may stall once.
import random
import reps { Repetition }
import ../simulation/wrist { Style, Wrist }
import ./helpers/draws { any_overhead_raise, any_pause, any_wide_turn, draw }
import ./helpers/events { repetitions, slowings, tallies }
import ./helpers/exercises { Exercise, Stall, perform }
import ./helpers/people { standing }
import ./helpers/playing { events_of }
import ./helpers/survey { check, misses }

const raise = Exercise { out: 1.0, back: 1.5, pause: 0.5, degrees: 160.0 }
const curl = Exercise { ..raise, degrees: 125.0 }

test "raises that stick halfway up are slow repetitions" {
  wrist = Wrist { ..standing(each(Style.all), is_noisy: false, 5.0), arm_meters: 0.55 }
  out_stall = Stall { share: 0.5, seconds: each(0.0, 0.5, 1.0), finish: 1.0 }
  expect_five_and_three(wrist, raise, Exercise { ..raise, out: 0.8, out_stall })
}

test "so are curls that stop for a second halfway up, and halfway down" {
  stall = Stall { share: 0.5, seconds: 1.0, finish: 0.8 }
  tired = Exercise { ..curl, out: 0.8, out_stall: stall, back: 0.8, back_stall: stall }
  expect_five_and_three(standing(each(Style.all), is_noisy: false), curl, tired)
}

fn expect_five_and_three(before: Wrist, fresh: Exercise, tired: Exercise) {
  var wrist = before
  _ = perform(edit wrist, fresh, 5) + perform(edit wrist, tired, 3)
  wrist.rest(8.0)

  events = events_of(wrist)
  expect tallies(events) == [(8, 0)]
  expect slowings(events).map(slowing => slowing.repetition) == [6]
}

test "any wide turn that stalls counts once, with the stall in its half's time" {
  set_time_limit(300s)
  expect misses(seed => try_stalling(seed, quickest: 1.0, slowest: 2.0)) == [397, 1540, 1566, 2018]
}

test "most do when the set's halves take under a second" {
  set_time_limit(300s)
  expect misses(seed => try_stalling(seed, quickest: 0.7, slowest: 1.0), people: 300)
    == [11, 44, 100, 108, 112, 118, 124, 168, 188, 204, 236]
}

fn try_stalling(seed: Int, quickest: F64, slowest: F64) {
  var rng = random.stream(seed, 5)
  var (wrist, degrees) = if seed % 4 == 0 {
    any_overhead_raise(seed, edit rng)
  } else {
    any_wide_turn(seed, edit rng)
  }

  (out, back) = (draw(edit rng, quickest, slowest), draw(edit rng, quickest, slowest))
  fresh = Exercise { out, back, pause: any_pause(edit rng, 1.0), degrees }
  tired = with_any_stalls(fresh, edit rng)
  last = (perform(edit wrist, fresh, 4) + perform(edit wrist, tired, 3))[6]
  wrist.rest(8.0)

  events = events_of(wrist)
  check(tallies(events) == [(7, 0)], "every repetition and no partial")

  // The gentle ends of a half go unseen, but never as much as one of its parts.
  Repetition { start, turn, end, .. } = repetitions(events)[6]
  slack = wrist.rate * 3 / 4
  check((start - last.start).abs() < slack, "a start before any stall")
  check((turn - last.far).abs() < slack, "a turn between the stalls")
  check((end - last.end).abs() < slack, "an end after any stall")
}

// One half or both stall, and each part covers a third of the way or more within 1.5 seconds.
fn with_any_stalls(fresh: Exercise, edit rng: random.Rng) -> Exercise {
  var tired = fresh
  halves = rng.between(1, 3)
  if halves != 1 { (tired.out, tired.out_stall) = any_stall(edit rng) }
  if halves != 2 { (tired.back, tired.back_stall) = any_stall(edit rng) }
  tired
}

fn any_stall(edit rng: random.Rng) -> (F64, Stall?) {
  (share, seconds) = (draw(edit rng, 1.0 / 3.0, 2.0 / 3.0), draw(edit rng, 0.0, 1.0))
  (draw(edit rng, 0.8, 1.5), Stall { share, seconds, finish: draw(edit rng, 0.8, 1.5) })
}
