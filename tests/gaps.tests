// A loss of up to 2 seconds costs at most the repetitions that it falls in, and makes nothing up.
import random
import reps { Kind, Options }
import ../simulation/wrist { Wrist }
import ./exercises { Exercise, go, perform }
import ./guided { any_gait, any_routine, only }
import ./helpers { events_of, partials, repetitions, slowings, tallies }
import ./radio { Loss, each_exercise, each_set_of_ten, events_with }
import ./survey { check, misses }

test "a repetition that a loss falls in isn't a partial, or a sign of slowing" {
  set_time_limit(300s)
  (wrist, count) = (each_set_of_ten(), each(11, 30, 60, 100))
  for at in 880..1055 by 3 {
    events = events_with(wrist, [Loss { at, count }], options: Options { least_rest: 15s })
    expect partials(events) == [] and slowings(events) == [] and repetitions(events).size <= 10
  }
}

test "a shallow movement beside a loss is still a partial" {
  var (wrist, exercise) = each_exercise()
  _ = perform(edit wrist, exercise, 4)
  _ = perform(edit wrist, shallow(exercise), 1)
  _ = perform(edit wrist, exercise, 2)
  wrist.rest(2.0)
  expect tallies(events_with(wrist, [Loss { at: each(860, 1035), count: 30 }])) == [(6, 1)]
}

fn shallow(exercise: Exercise) -> Exercise {
  Exercise { degrees, meters, forward, .. } = exercise
  Exercise { ..exercise, degrees: 0.4 * degrees, meters: 0.4 * meters, forward: 0.4 * forward }
}

test "a loss doesn't complete a movement that was shallow, or stayed out" {
  set_time_limit(300s)
  expect misses(try_an_unfinished_movement, people: 1500) == []
}

fn try_an_unfinished_movement(seed: Int) {
  var rng = random.stream(seed, 5)
  routine = any_routine(seed, edit rng)
  (exercise, stays_out) = (routine.exercise, rng.chance(0.5))
  var wrist = routine.anyone(seed)
  _ = perform(edit wrist, exercise, 5)
  start = wrist.samples.size
  if stays_out {
    go(edit wrist, exercise, 1.0, exercise.out)
  } else {
    _ = perform(edit wrist, shallow(exercise), 1)
  }

  loss = Loss {
    at: rng.between(start, wrist.samples.size + wrist.rate),
    count: rng.between(1, 2 * wrist.rate),
  }

  wrist.rest(6.0)
  check(
    repetitions(events_with(wrist, [loss])).size <= max(5, repetitions(events_of(wrist)).size),
    "no more repetitions",
  )
}

test "losses at a steady beat can't turn a tremor into a set" {
  set_time_limit(300s)
  expect misses(try_a_still_wrist, people: 1500) == []
}

fn try_a_still_wrist(seed: Int) {
  var wrist = Wrist.anyone(seed), rng = random.stream(seed, 5), losses = List<Loss>()
  wrist.rest(30.0)
  rate = wrist.rate
  count = rng.between(1, [rate / 10, rate / 5, rate, 2 * rate][rng.below(4)])
  period = count + rng.between(1, [1, 3, rate / 2, 2 * rate][rng.below(4)])
  for index in 1..wrist.samples.size / period { losses.push(Loss { at: index * period, count }) }
  check(events_with(wrist, losses) == [], "no events")
}

test "nor can any make a set of one movement and a jolt" {
  set_time_limit(300s)
  expect misses(try_one_movement, people: 1500) == []
}

fn try_one_movement(seed: Int) {
  var rng = random.stream(seed, 5)
  routine = any_routine(seed, edit rng)
  var wrist = routine.anyone(seed)
  _ = perform(edit wrist, routine.exercise, 1)
  wrist.rest(4.0)
  wrist.knock(wrist.samples.size - 3 * wrist.rate, 8000.0 * rng.float())
  check(events_with(wrist, many_losses(wrist, edit rng)) == [], "no events")
}

test "nor of a walk, while an exercise is named" {
  set_time_limit(300s)
  expect misses(try_a_walk, people: 600) == [48]
}

fn try_a_walk(seed: Int) {
  var wrist = Wrist { ..Wrist.anyone(seed), degrees: 0.0 }, rng = random.stream(seed, 5)
  wrist.rest(3.0)
  wrist.walk(40.0, any_gait(edit rng))
  plan = [(0, only(Kind.all[seed % 3]))]
  check(events_with(wrist, many_losses(wrist, edit rng), plan) == [], "no events")
}

// Up to two thirds of the samples are lost.
fn many_losses(wrist: Wrist, edit rng: random.Rng) -> List<Loss> {
  var losses = List<Loss>(), at = wrist.rate
  longest = [wrist.rate / 5, wrist.rate / 2, 2 * wrist.rate][rng.below(3)]
  apart = [wrist.rate, 4 * wrist.rate][rng.below(2)]
  while at + longest < wrist.samples.size {
    count = rng.between(1, longest)
    losses.push(Loss { at, count })
    at += count + 1 + rng.below(apart)
  }

  losses
}
