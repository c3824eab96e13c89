// A shallow movement among a set's first three is judged as it would be later in the set.
import random
import reps { Direction }
import ../simulation/wrist { Style, Wrist }
import ./helpers/draws { any_pause, any_wide_turn, draw }
import ./helpers/events { partials, starts, tallies }
import ./helpers/exercises { Exercise, perform, scaled }
import ./helpers/people { anyone_standing, standing }
import ./helpers/playing { events_of }
import ./helpers/survey { Miss, check, misses }

const squat = Exercise { out: 1.4, back: 1.1, meters: -0.5 }

test "a shallow second squat is a partial, and the set is the right way up" {
  wrist = standing(each(Style.all), is_noisy: false)
  expect try_nine(wrist, squat, shallow: 1, share: each(0.4, 0.5), :down) succeeds
}

test "a shallow first squat doesn't count" {
  wrist = standing(each(Style.all), is_noisy: false)
  expect try_nine(wrist, squat, shallow: 0, share: 0.5, :down) succeeds
}

test "a half curl in third place is the only partial" {
  curl = Exercise { out: 1.0, back: 1.5, pause: 0.8, degrees: 125.0 }
  wrist = standing(each(Style.all), is_noisy: false)
  expect try_nine(wrist, curl, shallow: 2, share: 0.5, :up) succeeds
}

test "a shallow squat, bench press or row among the first three spoils nothing" {
  set_time_limit(300s)
  expect misses(try_a_shallow_straight_movement) == [
    89, 237, 330, 331, 357, 394, 643, 648, 875, 876, 888, 1057, 1067, 1382, 1479, 1591, 1707, 1834,
    1893, 1941, 2271, 2518, 2651, 2754,
  ]
}

fn try_a_shallow_straight_movement(seed: Int) {
  var rng = random.stream(seed, 5)
  (out, back) = (draw(edit rng, 1.0, 1.6), draw(edit rng, 1.0, 1.6))
  tempo = Exercise { out, back, pause: any_pause(edit rng, 1.0) }
  way = draw(edit rng, 0.4, 0.7) * if rng.chance(0.5) { 1.0 } else { -1.0 }
  is_lift = rng.chance(0.5)
  exercise = if is_lift {
    Exercise { ..tempo, meters: way }
  } else {
    Exercise { ..tempo, forward: way }
  }

  first_move: Direction = if exercise.meters < 0.0 { :down } else { :up }
  wrist = anyone_standing(seed, 180.0 * rng.float())
  try_nine(wrist, exercise, shallow: seed % 3, share: draw(edit rng, 0.4, 0.5), first_move)
}

test "nor does a shallow turn" {
  set_time_limit(300s)
  expect misses(try_a_shallow_turn) == [67, 1951]
}

fn try_a_shallow_turn(seed: Int) {
  var rng = random.stream(seed, 5)
  (wrist, degrees) = any_wide_turn(seed, edit rng)
  (out, back) = (draw(edit rng, 1.0, 1.6), draw(edit rng, 1.0, 1.6))
  turn = Exercise { out, back, pause: any_pause(edit rng, 1.0), degrees }
  first_move: Direction = if degrees < 0.0 { :down } else { :up }
  try_nine(wrist, turn, shallow: seed % 3, share: draw(edit rng, 0.4, 0.6), first_move)
}

// Nine movements, of which the one at index `shallow` only goes a share of the way.
fn try_nine(before: Wrist, exercise: Exercise, shallow: Int, share: F64, first_move: Direction) {
  var wrist = before
  for index in 0..9 {
    _ = perform(edit wrist, if index == shallow { scaled(exercise, share) } else { exercise }, 1)
  }

  wrist.rest(8.0)
  events = events_of(wrist)
  [(counted, partial_count)] = tallies(events) else fail Miss { expected: "one set" }
  check(counted == 8, "every full repetition")
  check(starts(events)[0].first_move == first_move, "the right first move")
  check(partial_count == 1 or (partial_count == 0 and shallow == 0), "one partial")
  check(partials(events).all(partial => partial.shortfall is :too_short), "a short partial")
}
