// A set is counted from where it began, even if its second or third repetition is held or slower.
import random
import reps { Direction, Event, Kind, Options }
import ../simulation/wrist { Wrist }
import ./helpers/draws { draw }
import ./helpers/events { rests, slowings, starts, tallies }
import ./helpers/exercises { Exercise, each_exercise, perform, slower, squat }
import ./helpers/people { anyone_standing, each_style }
import ./helpers/playing { Loss, Plan, events_of, only }
import ./helpers/routines { Routine, any_routine, any_unhurried }
import ./helpers/survey { check, misses }

test "a held or slower second or third counts, and the set is the right way up" {
  var (wrist, exercise) = each_exercise()
  odd = each(Exercise { ..exercise, hold: 1.5 }, slower(exercise, 1.5))
  perform_unevenly(edit wrist, exercise, odd, at: each(1, 2), count: 8)
  expect_whole_set(events_of(wrist), 8, first_move_of(exercise))
}

test "so does a third that takes twice as long, with no pauses" {
  var (wrist, paused) = each_exercise()
  exercise = Exercise { ..paused, pause: 0.0 }
  perform_unevenly(edit wrist, exercise, slower(exercise, 2.0), at: 2, count: 8)
  expect_whole_set(events_of(wrist), 8, first_move_of(exercise))
}

test "an opening of five may have its fourth held" {
  var (wrist, exercise) = each_exercise()
  perform_unevenly(edit wrist, exercise, Exercise { ..exercise, hold: 1.5 }, at: 3, count: 8)
  expect_whole_set(events_of(wrist, Options { opening_repetitions: 5 }), 8, first_move_of(exercise))
}

test "but a held repetition doesn't make four into five" {
  var (wrist, exercise) = each_exercise()
  perform_unevenly(edit wrist, exercise, Exercise { ..exercise, hold: 1.5 }, at: 1, count: 4)
  expect events_of(wrist, Options { opening_repetitions: 5 }) == []
}

test "a fifth of a second that's lost in a held second repetition costs nothing" {
  var (wrist, exercise) = each_exercise()
  perform_unevenly(edit wrist, exercise, Exercise { ..exercise, hold: 1.5 }, at: 1, count: 8)
  expect_whole_set(
    events_of(wrist, losses: [Loss { at: 470, count: 10 }]),
    8,
    first_move_of(exercise),
  )
}

test "the set after a long loss may have its second held" {
  var (wrist, exercise) = each_exercise()
  _ = perform(edit wrist, exercise, 4)
  wrist.rest(8.0)
  perform_unevenly(edit wrist, exercise, Exercise { ..exercise, hold: 1.5 }, at: 1, count: 6)

  events = events_of(wrist, losses: [Loss { at: 950, count: 200 }])
  expect tallies(events) == [(4, 0), (6, 0)]
  expect rests(events) is [rest]
    and (rest.start - 850).abs() <= 15
    and (rest.end - 1300).abs() <= 15
}

test "a first that's held for long is taken for getting into position" {
  var wrist = each_style(180.0)
  (hold, tally) = each((0.5, (8, 0)), (1.5, (7, 1)))
  perform_unevenly(edit wrist, squat, Exercise { ..squat, hold }, at: 0, count: 8)
  expect tallies(events_of(wrist)) == [tally]
}

test "a held repetition doesn't hide that later pauses are longer" {
  var (wrist, exercise) = each_exercise()
  for hold in [0.0, 2.0, 0.0, 0.0] { _ = perform(edit wrist, Exercise { ..exercise, hold }, 1) }
  _ = perform(edit wrist, Exercise { ..exercise, pause: 2.0 }, 4)
  expect slowings(events_of(wrist)).map(slowing => slowing.repetition) == [6]
}

test "anyone's uneven set is counted as their steady one is" {
  set_time_limit(300s)
  expect misses(try_an_uneven_opening) == [231, 684, 1440, 2127]
}

fn try_an_uneven_opening(seed: Int) {
  var rng = random.stream(seed, 5)
  try_unevenly(any_unhurried(seed, edit rng), seed, edit rng)
}

// A brisk swing flings the reading, so it looks quite unlike one that's held or slower.
test "so are most that are quicker" {
  set_time_limit(300s)
  expect misses(try_a_quick_opening, people: 600)
    == [9, 36, 63, 87, 105, 123, 273, 276, 348, 423, 501, 525]
}

fn try_a_quick_opening(seed: Int) {
  var rng = random.stream(seed, 5)
  var routine = any_routine(seed, edit rng)
  (routine.exercise.out, routine.exercise.back) =
    (min(routine.exercise.out, 0.9), min(routine.exercise.back, 0.9))
  try_unevenly(routine, seed, edit rng)
}

fn try_unevenly(routine: Routine, seed: Int, edit rng: random.Rng) {
  usual = routine.exercise
  odd = if rng.chance(0.5) {
    Exercise { ..usual, hold: draw(edit rng, usual.hold, 2.0) }
  } else {
    // Longer halves than 3 seconds are near to where counting stops.
    slower(usual, draw(edit rng, 1.0, min(2.0, 3.0 / max(usual.out, usual.back))))
  }

  (at, count) = (rng.between(1, 2), rng.between(3, 8))
  var steady = routine.anyone(seed), uneven = routine.anyone(seed)
  perform_unevenly(edit steady, usual, usual, at, count)
  perform_unevenly(edit uneven, usual, odd, at, count)

  plan: Plan = if rng.chance(0.3) { [(0, only(Kind.all[seed % 3]))] } else { [] }
  (wanted, found) = (events_of(steady, plan: plan), events_of(uneven, plan: plan))
  if tallies(wanted) != [(count, 0)] or slowings(wanted) != [] { return }
  check(tallies(found) == [(count, 0)], "every repetition and no partial")
  check(slowings(found) == [], "no slowing")
  check(starts(found)[0].first_move == starts(wanted)[0].first_move, "the right way up")
  check((starts(found)[0].start - starts(wanted)[0].start).abs() < steady.rate / 2, "its start")
}

// With no arm, the sensor goes straight down as it tilts.
test "steady squats that lean by 31 degrees are the right way up" {
  var wrist = Wrist { ..each_style(150.0), arm_meters: 0.0 }
  _ = perform(edit wrist, Exercise { ..squat, pause: 0.8, degrees: -31.0 }, 10)
  wrist.rest(8.0)
  expect_whole_set(events_of(wrist), 10, :down)
}

test "so are anyone's, however far they lean" {
  set_time_limit(300s)
  expect misses(try_leaning_squats) == []
}

fn try_leaning_squats(seed: Int) {
  var rng = random.stream(seed, 5)
  var wrist = Wrist { ..anyone_standing(seed, 150.0), arm_meters: [0.0, 0.28][seed % 2] }
  (pause, degrees) = (draw(edit rng, 0.0, 1.5), -10.0 - 25.0 * rng.float())
  _ = perform(edit wrist, Exercise { ..squat, pause, degrees }, 6)
  wrist.rest(8.0)

  events = events_of(wrist)
  check(tallies(events) == [(6, 0)], "every repetition and no partial")
  check(starts(events)[0].first_move is :down, "the right way up")
}

// The repetition at index `at` is the odd one.
fn perform_unevenly(edit wrist: Wrist, usual: Exercise, odd: Exercise, at: Int, count: Int) {
  for index in 0..count {
    _ = perform(edit wrist, if index == at { odd } else { usual }, 1)
  }

  wrist.rest(8.0)
}

fn first_move_of(exercise: Exercise) -> Direction {
  if exercise.meters < 0.0 { :down } else { :up }
}

fn expect_whole_set(events: [Event], count: Int, first_move: Direction) {
  expect tallies(events) == [(count, 0)] and slowings(events) == []
  expect starts(events)[0].first_move == first_move and (starts(events)[0].start - 200).abs() <= 15
}
