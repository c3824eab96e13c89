import random
import reps { Direction }
import ../simulation/wrist { Style }
import ./helpers/checks { check_counted }
import ./helpers/draws { any_meters, any_tempo, draw }
import ./helpers/events { partials, slowings, starts, tallies }
import ./helpers/exercises { Exercise, perform }
import ./helpers/people { anyone_standing, standing }
import ./helpers/playing { counts, events_of }
import ./helpers/survey { check, misses }

const slow_squat = Exercise { out: 3.0, back: 1.0, pause: 1.0, meters: -0.5 }

test "a set with slow lowering is counted" {
  (exercise, first_move) = each<(Exercise, Direction)>(
    (slow_squat, :down),
    (Exercise { out: 1.0, back: 3.0, meters: 0.5 }, :up),
    (Exercise { out: 3.0, back: 3.0, pause: 1.0, meters: -0.38 }, :down),
  )

  var wrist = standing(each(Style.all), each(false, true))
  _ = perform(edit wrist, exercise, 10)
  wrist.rest(8.0)

  events = events_of(wrist)
  expect tallies(events) == [(10, 0)]
  expect starts(events)[0].first_move == first_move
  expect slowings(events) == []
}

test "a slow squat that stays down is partial" {
  var wrist = standing(each(Style.all), each(false, true))
  _ = perform(edit wrist, slow_squat, 5)
  wrist.move(3.0, meters: -0.5)
  wrist.rest(8.0)

  events = events_of(wrist)
  expect tallies(events) == [(5, 1)]
  expect partials(events)[0].shortfall is :no_return
}

test "slow lowering after a brisk start is counted, and is slowing" {
  var wrist = standing(each(Style.all), each(false, true))
  _ = perform(edit wrist, Exercise { ..slow_squat, out: 1.5 }, 5)
  _ = perform(edit wrist, slow_squat, 3)
  wrist.rest(8.0)

  events = events_of(wrist)
  expect tallies(events) == [(8, 0)]
  expect slowings(events).map(slowing => slowing.repetition) == [6]
}

test "every repetition of a steady set of lifts is counted" {
  set_time_limit(300s)
  expect misses(try_a_steady_set) == []
}

fn try_a_steady_set(seed: Int) {
  var rng = random.stream(seed, 5)
  var wrist = anyone_standing(seed, 180.0 * rng.float())
  meters = any_meters(edit rng)
  performed = perform(edit wrist, Exercise { ..any_tempo(edit rng), meters }, rng.between(3, 10))
  wrist.rest(8.0)

  events = check_counted(wrist, performed)
  check((starts(events)[0].first_move is :up) == (meters > 0.0), "the right first move")
  check(slowings(events) == [], "no slowing")
}

test "a lift is as full at one tempo as at another" {
  set_time_limit(300s)
  expect misses(try_two_tempos) == []
}

fn try_two_tempos(seed: Int) {
  var rng = random.stream(seed, 5), wrist = anyone_standing(seed, 10.0)
  meters = any_meters(edit rng)
  first = perform(edit wrist, Exercise { ..any_tempo(edit rng), meters }, 4)
  later = perform(edit wrist, Exercise { ..any_tempo(edit rng), meters }, 2)
  wrist.rest(8.0)
  _ = check_counted(wrist, first + later)
}

test "lifts that differ in depth by up to a fifth are all counted" {
  set_time_limit(300s)
  expect misses(try_uneven_depths) == []
}

fn try_uneven_depths(seed: Int) {
  var rng = random.stream(seed, 5), wrist = anyone_standing(seed, 10.0)
  usual = Exercise { ..any_tempo(edit rng), meters: any_meters(edit rng) }
  _ = perform(edit wrist, usual, 4)
  for _ in 0..4 {
    _ = perform(
      edit wrist,
      Exercise { ..usual, meters: usual.meters * draw(edit rng, 1.0, 1.2) },
      1,
    )
  }

  wrist.rest(8.0)
  check(tallies(events_of(wrist)) == [(8, 0)], "8 repetitions and no partial")
}

test "a lift that comes a third of the way back doesn't count, at any tempo" {
  set_time_limit(300s)
  expect misses(try_a_third_of_a_return) == []
}

fn try_a_third_of_a_return(seed: Int) {
  var rng = random.stream(seed, 5), wrist = anyone_standing(seed, 10.0)
  meters = any_meters(edit rng)
  exercise = Exercise { ..any_tempo(edit rng), meters }
  _ = perform(edit wrist, exercise, 4)
  wrist.move(exercise.out, meters: meters)
  wrist.move(draw(edit rng, 0.6, 3.0), meters: -meters / 3.0)
  wrist.rest(8.0)
  check(tallies(events_of(wrist)) == [(4, 1)], "4 repetitions and a partial")
}

test "straight movements count, and stop counting, about where the README says" {
  (centimeters, seconds, counted) = each(
    (20.0, 0.8, true),
    (20.0, 1.5, true),
    (25.0, 2.0, true),
    (30.0, 3.0, true),
    (50.0, 3.5, true),
    (5.0, 1.5, false),
    (12.0, 3.0, false),
    (20.0, 4.0, false),
    (35.0, 5.0, false),
  )

  (meters, forward) = each((centimeters / 100.0, 0.0), (0.0, centimeters / 100.0))
  var wrist = standing(each(Style.all), true)
  _ = perform(edit wrist, Exercise { out: seconds, back: seconds, pause: 1.0, meters, forward }, 5)
  wrist.rest(8.0)
  expect counts(wrist).sum() == if counted { 5 } else { 0 }
}
