// Lost samples count as time, and a short loss costs nothing.
import random
import reps { Counter }
import ./helpers/events { are_timed_alike, rests, starts, tallies }
import ./helpers/exercises { each_exercise, each_set_of_ten, each_two_fives, perform }
import ./helpers/playing { Loss, Plan, events_of }
import ./helpers/routines { any_unhurried }
import ./helpers/survey { check, misses }

test "a loss in a pause changes no repetition" {
  wrist = each_set_of_ten()
  events = events_of(wrist, losses: [Loss { at: 855, count: 40 }])
  expect tallies(events) == [(10, 0)] and are_timed_alike(events, events_of(wrist), samples: 10)
}

test "nor do short losses in the middle of repetitions" {
  wrist = each_set_of_ten()
  losses = if each(true, false) {
    [920, 1160, 1340].map(at => Loss { at, count: 10 })
  } else {
    List.filled_by(10, index => Loss { at: 220 + 175 * index, count: 5 })
  }

  events = events_of(wrist, losses: losses)
  expect tallies(events) == [(10, 0)] and are_timed_alike(events, events_of(wrist), samples: 10)
}

test "nor does a fifth of a second, wherever it falls in an opening or just after" {
  set_time_limit(300s)
  var (wrist, exercise) = each_exercise()
  _ = perform(edit wrist, exercise, 5)
  wrist.rest(1.0)
  for at in 180..900 {
    expect tallies(events_of(wrist, losses: [Loss { at, count: 10 }])) == [(5, 0)]
  }
}

test "nor does it for anyone" {
  set_time_limit(300s)
  expect misses(try_a_slip, people: 1500) == [170, 1264, 1336]
}

fn try_a_slip(seed: Int) {
  var rng = random.stream(seed, 5)
  routine = any_unhurried(seed, edit rng)
  var wrist = routine.anyone(seed)
  performed = perform(edit wrist, routine.exercise, 8)
  wrist.rest(2.0)
  loss = Loss {
    at: rng.between(performed[0].start - wrist.rate, performed[7].end),
    count: wrist.rate / 5,
  }

  check(
    tallies(events_of(wrist, losses: [loss])) == [(8, 0)] or tallies(events_of(wrist)) != [(8, 0)],
    "the whole set",
  )
}

test "a loss that fills a whole pause costs neither repetition beside it" {
  wrist = each_set_of_ten()
  events = events_of(wrist, losses: [Loss { at: 325 + 175 * each(0..9), count: 50 }])
  expect tallies(events) == [(10, 0)] and are_timed_alike(events, events_of(wrist), samples: 15)
}

test "a loss of 2 seconds doesn't end a set" {
  expect tallies(events_of(each_two_fives(apart: 3.0), losses: [Loss { at: 1050, count: 100 }]))
    == [(10, 0)]
}

test "but lost samples count in the pause that does, and in the rest" {
  losses = [Loss { at: 1050, count: 100 }, Loss { at: 1250, count: 100 }]
  events = events_of(each_two_fives(apart: 7.0), losses: losses)
  expect tallies(events) == [(5, 0), (5, 0)]
  expect rests(events) is [rest] and 7.6s <= rest.duration <= 8.4s
}

test "they count in a cue's position too" {
  events =
    events_of(each_set_of_ten(), plan: [(1225, :anything)], losses: [Loss { at: 855, count: 40 }])
  expect tallies(events) == [(6, 0), (4, 0)] and (starts(events)[1].start - 1250).abs() <= 15
}

test "a short loss just before a cue or the end doesn't cost the last repetition" {
  set_time_limit(300s)
  expect misses(try_a_slip_at_the_end, people: 600) == [66]
}

fn try_a_slip_at_the_end(seed: Int) {
  var rng = random.stream(seed, 5)
  routine = any_unhurried(seed, edit rng)
  var wrist = routine.anyone(seed)
  end = perform(edit wrist, routine.exercise, 4)[3].end + wrist.rate / 4
  wrist.rest(1.0)
  wrist.samples.truncate(end)
  plan: Plan = if seed % 2 == 0 { [(end, :break)] } else { [] }
  events =
    events_of(wrist, plan: plan, losses: [Loss { at: end - wrist.rate / 5, count: wrist.rate / 5 }])
  check(tallies(events) == [(4, 0)] or tallies(events_of(wrist)) != [(4, 0)], "the whole set")
}

test "a repetition isn't a partial if the stream ends in a loss that hid its return" {
  var (wrist, exercise) = each_exercise()
  last = perform(edit wrist, exercise, 5)[4]
  wrist.samples.truncate(last.end)
  expect tallies(events_of(wrist, losses: [
    Loss { at: last.far + 10, count: last.end - last.far - 10 },
  ])) == [(4, 0)]
}

test "a report of none returns no event and changes none" {
  wrist = each_two_fives(apart: 3.0)
  var told = Counter(50), untold = Counter(50)
  for batch in wrist.samples.chunks(each(1, 25)) {
    expect told.push(batch) == untold.push(batch)
    expect told.lose(0) == []
  }

  expect told.finish() == untold.finish()
}
