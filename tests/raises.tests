// Steady turns of a straight arm, whose force hides a good part of its posture.
import random
import reps { Direction }
import ../simulation/wrist { Style, Wrist }
import ./helpers/draws { any_overhead_raise, any_pause, draw }
import ./helpers/events { repetitions, slowings, starts, tallies }
import ./helpers/exercises { Exercise, perform }
import ./helpers/people { anyone_standing, standing }
import ./helpers/playing { events_of }
import ./helpers/survey { check, misses }

test "raises to overhead have their true times, with no hold and no slowing" {
  wrist = Wrist { ..standing(each(Style.all), is_noisy: false, 5.0), arm_meters: 0.55 }
  expect try_timing(wrist, Exercise { out: 1.0, back: 1.5, pause: 0.5, degrees: 160.0 }) succeeds
}

test "so do anyone's, with halves of a second or more" {
  set_time_limit(300s)
  expect misses(try_any_raise) == [
    20, 140, 232, 294, 315, 323, 364, 416, 440, 460, 548, 576, 592, 672, 728, 756, 844, 848, 876,
    952, 964, 969, 1068, 1084, 1168, 1184, 1256, 1304, 1320, 1328, 1424, 1470, 1688, 1756, 1864,
    1895, 1956, 1984, 1988, 2020, 2036, 2040, 2072, 2176, 2352, 2396, 2436, 2472, 2512, 2577, 2651,
    2740, 2799, 2849,
  ]
}

fn try_any_raise(seed: Int) {
  var rng = random.stream(seed, 5)
  (wrist, degrees) = any_overhead_raise(seed, edit rng)
  (out, back) = (draw(edit rng, 1.0, 2.0), draw(edit rng, 1.0, 2.0))
  (hold, pause) = (if seed % 4 == 0 { 1.5 * rng.float() } else { 0.0 }, any_pause(edit rng, 1.5))
  try_timing(wrist, Exercise { out, hold, back, pause, degrees })
}

fn try_timing(before: Wrist, raise: Exercise) {
  var wrist = before
  _ = perform(edit wrist, raise, 10)
  wrist.rest(8.0)

  events = events_of(wrist)
  check(tallies(events) == [(10, 0)], "every repetition and no partial")
  check(slowings(events) == [], "no slowing")
  for repetition in repetitions(events) {
    check(is_within_a_quarter(repetition.up, raise.out), "the time up")
    check(is_within_a_quarter(repetition.down, raise.back), "the time down")
    check(raise.hold > 0.0 or repetition.hold == 0s, "no hold")
  }
}

fn is_within_a_quarter(found: Duration, seconds: F64) -> Bool {
  (found.float_seconds() - seconds).abs() <= seconds / 4.0
}

test "quick flies are all counted, with no partial" {
  wrist = Wrist { ..standing(each(Style.all), is_noisy: false, 175.0), arm_meters: 0.55 }
  seconds = each(0.8, 0.9)
  expect try_counting(wrist, Exercise { out: seconds, back: seconds, degrees: -80.0 }) succeeds
}

test "so are anyone's flies and raises, with halves of 0.7 seconds or more" {
  set_time_limit(300s)
  expect misses(try_any_quick_turn) == [95, 874, 1364, 1469, 2102]
}

fn try_any_quick_turn(seed: Int) {
  var rng = random.stream(seed, 5)
  (posture, least, most) =
    [(175.0, -75.0, -90.0), (5.0, 75.0, 100.0), (5.0, 100.0, 165.0)][seed % 3]
  wrist = Wrist { ..anyone_standing(seed, posture), arm_meters: draw(edit rng, 0.5, 0.6) }
  (out, back) = (draw(edit rng, 0.7, 1.1), draw(edit rng, 0.7, 1.1))
  degrees = draw(edit rng, least, most)
  try_counting(wrist, Exercise { out, back, pause: any_pause(edit rng, 1.0), degrees })
}

fn try_counting(before: Wrist, turn: Exercise) {
  var wrist = before
  _ = perform(edit wrist, turn, 10)
  wrist.rest(8.0)

  events = events_of(wrist)
  first_move: Direction = if turn.degrees > 0.0 { :up } else { :down }
  check(tallies(events) == [(10, 0)], "every repetition and no partial")
  check(starts(events)[0].first_move == first_move, "the right first move")
}
