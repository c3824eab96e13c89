// A loss of up to 2 seconds costs at most the repetitions that it falls in, and makes nothing up.
import random
import reps { Kind, Options }
import ../simulation/wrist { Wrist }
import ./helpers/checks { check_carried_on }
import ./helpers/draws { any_gait, draw }
import ./helpers/events { partials, repetitions, slowings, tallies }
import ./helpers/exercises { each_exercise, each_set_of_ten, each_two_fives, go, perform, scaled }
import ./helpers/playing { Loss, events_of, only }
import ./helpers/routines { any_routine }
import ./helpers/survey { check, misses }

test "a repetition that a loss falls in isn't a partial, or a sign of slowing" {
  set_time_limit(300s)
  (wrist, count) = (each_set_of_ten(), each(11, 30, 60, 100))
  for at in 880..1055 by 3 {
    events = events_of(wrist, losses: [Loss { at, count }, Loss { at: at + 175, count }])
    expect partials(events) == [] and slowings(events) == [] and repetitions(events).size <= 10
  }
}

test "the set carries on, and the repetitions on either side count" {
  set_time_limit(300s)
  var (wrist, exercise) = each_exercise()
  performed = perform(edit wrist, exercise, 8)
  wrist.rest(2.0)
  (count, options) = (each(11, 30, 60, 100), Options { least_rest: each(3s, 6s) })
  for at in 850..1025 by 3 {
    expect check_carried_on(wrist, performed, [Loss { at, count }], options) succeeds
  }
}

test "so it does for anyone" {
  set_time_limit(300s)
  expect misses(try_a_gap_in_a_set, people: 1500)
    == [162, 176, 339, 453, 537, 600, 615, 672, 752, 1063, 1218, 1302, 1389]
}

fn try_a_gap_in_a_set(seed: Int) {
  var rng = random.stream(seed, 5)
  routine = any_routine(seed, edit rng)
  var wrist = routine.anyone(seed)
  performed = perform(edit wrist, routine.exercise, 9)
  wrist.rest(3.0)
  at = rng.between(performed[3].start, performed[8].end)
  check_carried_on(wrist, performed, [
    Loss { at, count: rng.between(wrist.rate / 5 + 1, 2 * wrist.rate) },
  ])
}

test "so it does if the loss falls in its opening" {
  set_time_limit(300s)
  var (wrist, exercise) = each_exercise()
  performed = perform(edit wrist, exercise, 6)
  wrist.rest(2.0)
  count = each(11, 30, 60, 100)
  for at in 200 - count..675 by 7 {
    expect check_carried_on(wrist, performed, [Loss { at, count }]) succeeds
  }
}

test "and for most who pause between repetitions, though fewer who don't" {
  set_time_limit(300s)
  expect misses(seed => try_a_gap_in_an_opening(seed, pauses: true), people: 600)
    == [23, 105, 120, 264, 285, 352, 383, 408, 449, 554]
  expect misses(seed => try_a_gap_in_an_opening(seed, pauses: false), people: 300) == [
    1, 6, 19, 22, 37, 41, 44, 73, 90, 103, 104, 105, 112, 121, 140, 150, 167, 176, 187, 191, 224,
    232, 238, 241, 253, 273, 274, 280, 296,
  ]
}

fn try_a_gap_in_an_opening(seed: Int, pauses: Bool) {
  var rng = random.stream(seed, 5)
  var routine = any_routine(seed, edit rng)
  routine.exercise.pause = if pauses { draw(edit rng, 0.5, 1.5) } else { 0.0 }
  var wrist = routine.anyone(seed)
  performed = perform(edit wrist, routine.exercise, 8)
  wrist.rest(3.0)
  count = rng.between(wrist.rate / 5 + 1, 2 * wrist.rate)
  check_carried_on(wrist, performed, [
    Loss { at: rng.between(performed[0].start - count, performed[2].end), count },
  ])
}

test "a loss in a rest doesn't join the sets on either side" {
  set_time_limit(300s)
  (wrist, count) = (each_two_fives(apart: 7.0), each(11, 50, 100))
  for at in 1025..=1415 - count by 5 {
    expect tallies(events_of(wrist, losses: [Loss { at, count }])) == [(5, 0), (5, 0)]
  }
}

test "a shallow movement beside a loss is still a partial" {
  var (wrist, exercise) = each_exercise()
  _ = perform(edit wrist, exercise, 4)
  _ = perform(edit wrist, scaled(exercise, 0.4), 1)
  _ = perform(edit wrist, exercise, 2)
  wrist.rest(2.0)
  expect tallies(events_of(wrist, losses: [Loss { at: each(860, 1035), count: 30 }])) == [(6, 1)]
}

test "a loss doesn't complete a movement that was shallow, or stayed out" {
  set_time_limit(300s)
  expect misses(try_an_unfinished_movement, people: 1500) == []
}

fn try_an_unfinished_movement(seed: Int) {
  var rng = random.stream(seed, 5)
  routine = any_routine(seed, edit rng)
  (exercise, stays_out) = (routine.exercise, rng.chance(0.5))
  var wrist = routine.anyone(seed)
  _ = perform(edit wrist, exercise, 5)
  start = wrist.samples.size
  if stays_out {
    go(edit wrist, exercise, 1.0, exercise.out)
  } else {
    _ = perform(edit wrist, scaled(exercise, 0.4), 1)
  }

  loss = Loss {
    at: rng.between(start, wrist.samples.size + wrist.rate),
    count: rng.between(1, 2 * wrist.rate),
  }

  wrist.rest(6.0)
  check(
    repetitions(events_of(wrist, losses: [loss])).size
      <= max(5, repetitions(events_of(wrist)).size),
    "no more repetitions",
  )
}

test "losses at a steady beat can't turn a tremor into a set" {
  set_time_limit(300s)
  expect misses(try_a_still_wrist, people: 1500) == []
}

fn try_a_still_wrist(seed: Int) {
  var wrist = Wrist.anyone(seed), rng = random.stream(seed, 5), losses = List<Loss>()
  wrist.rest(30.0)
  rate = wrist.rate
  count = rng.between(1, [rate / 10, rate / 5, rate, 2 * rate][rng.below(4)])
  period = count + rng.between(1, [1, 3, rate / 2, 2 * rate][rng.below(4)])
  for index in 1..wrist.samples.size / period { losses.push(Loss { at: index * period, count }) }
  check(events_of(wrist, losses: losses) == [], "no events")
}

test "nor can any make a set of one movement and a jolt" {
  set_time_limit(300s)
  expect misses(try_one_movement, people: 1500) == []
}

fn try_one_movement(seed: Int) {
  var rng = random.stream(seed, 5)
  routine = any_routine(seed, edit rng)
  var wrist = routine.anyone(seed)
  _ = perform(edit wrist, routine.exercise, 1)
  wrist.rest(4.0)
  wrist.knock(wrist.samples.size - 3 * wrist.rate, 8000.0 * rng.float())
  check(events_of(wrist, losses: many_losses(wrist, edit rng)) == [], "no events")
}

test "nor of a walk, while an exercise is named" {
  set_time_limit(300s)
  expect misses(try_a_walk, people: 600) == []
}

fn try_a_walk(seed: Int) {
  var wrist = Wrist { ..Wrist.anyone(seed), degrees: 0.0 }, rng = random.stream(seed, 5)
  wrist.rest(3.0)
  wrist.walk(40.0, any_gait(edit rng))
  plan = [(0, only(Kind.all[seed % 3]))]
  check(events_of(wrist, plan: plan, losses: many_losses(wrist, edit rng)) == [], "no events")
}

// Up to two thirds of the samples are lost.
fn many_losses(wrist: Wrist, edit rng: random.Rng) -> List<Loss> {
  var losses = List<Loss>(), at = wrist.rate
  longest = [wrist.rate / 5, wrist.rate / 2, 2 * wrist.rate][rng.below(3)]
  apart = [wrist.rate, 4 * wrist.rate][rng.below(2)]
  while at + longest < wrist.samples.size {
    count = rng.between(1, longest)
    losses.push(Loss { at, count })
    at += count + 1 + rng.below(apart)
  }

  losses
}
