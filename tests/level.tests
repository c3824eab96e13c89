import random
import reps { Options }
import ../simulation/wrist { Style }
import ./helpers/checks { check_counted }
import ./helpers/draws { any_meters, any_tempo }
import ./helpers/events { partials, slowings, starts, summaries, tallies }
import ./helpers/exercises { Exercise, perform }
import ./helpers/people { anyone_standing, standing }
import ./helpers/playing { events_of }
import ./helpers/survey { check, misses }

const row = Exercise { out: 1.0, back: 1.5, pause: 1.0, forward: -0.4 }
const press = Exercise { out: 1.0, back: 1.5, forward: 0.4 }

test "level rows and presses are counted, each with its own return" {
  var wrist = standing(each(Style.all), each(false, true), degrees: 90.0)
  performed = perform(edit wrist, each(row, press), 10)
  wrist.rest(8.0)
  expect check_counted(wrist, performed) succeeds
}

test "a level movement's way out is up, unless the app says that it's down" {
  var wrist = standing(each(Style.all), true, degrees: 90.0)
  _ = perform(edit wrist, each(row, press), 4)
  wrist.rest(1.0)

  events = events_of(wrist)
  expect starts(events)[0].first_move is :up
  expect summaries(events)[0].up < summaries(events)[0].down

  chosen = events_of(wrist, Options { first_move: :down })
  expect starts(chosen)[0].first_move is :down
  expect summaries(chosen)[0].down == summaries(events)[0].up
}

test "every repetition of a steady level set is counted" {
  set_time_limit(300s)
  expect misses(try_a_steady_set) == [2577, 2722]
}

fn try_a_steady_set(seed: Int) {
  var rng = random.stream(seed, 5)
  var wrist = anyone_standing(seed, 180.0 * rng.float())
  forward = any_meters(edit rng)
  performed = perform(edit wrist, Exercise { ..any_tempo(edit rng), forward }, rng.between(3, 10))
  wrist.rest(8.0)

  events = check_counted(wrist, performed)
  check(starts(events)[0].first_move is :up, "the way out to be up")
  check(slowings(events) == [], "no slowing")
}

test "a level movement that stays out, or comes a third of the way back, is partial" {
  set_time_limit(300s)
  expect misses(try_not_coming_back) == []
}

fn try_not_coming_back(seed: Int) {
  stays_out = seed % 2 == 1
  var rng = random.stream(seed, 5), wrist = anyone_standing(seed, 90.0)
  forward = any_meters(edit rng)
  exercise = Exercise { ..any_tempo(edit rng), forward }
  _ = perform(edit wrist, exercise, 4)
  wrist.move(exercise.out, forward: forward)
  if not stays_out { wrist.move(exercise.back, forward: -forward / 3.0) }
  wrist.rest(8.0)

  events = events_of(wrist)
  check(tallies(events) == [(4, 1)], "4 repetitions and a partial")
  check(partials(events)[0].shortfall is :no_return, "no return")
}
