// A forearm that settles by a few degrees reads just as a gentle level push does.
import random
import reps { Kind }
import ../simulation/wrist { Wrist }
import ./helpers/draws { draw }
import ./helpers/events { starts, tallies }
import ./helpers/exercises { Exercise, perform, row }
import ./helpers/people { each_style }
import ./helpers/playing { Plan, events_of, only }
import ./helpers/routines { Routine, any_of }
import ./helpers/survey { check, misses }

test "a shift between two rows costs nothing" {
  var wrist = each_style(90.0)
  _ = perform(edit wrist, row, 4)
  wrist.move(1.0, each(-3.0, -5.0, -10.0, 1.0, 20.0))
  wrist.rest(1.0)
  _ = perform(edit wrist, row, 8)
  wrist.rest(8.0)

  expect tallies(events_of(wrist, plan: each<Plan>([], [(0, only(:level))]))) == [(12, 0)]
}

test "nor does one just before them" {
  (degrees, back) = each((10.0, 1.4), (-14.0, 1.5))
  var wrist = each_style(if degrees > 0.0 { 80.0 } else { 90.0 })
  wrist.move(1.0, degrees)
  wrist.rest(1.0)
  _ = perform(edit wrist, Exercise { ..row, back, pause: 0.3 }, 8)
  wrist.rest(8.0)

  events = events_of(wrist, plan: each<Plan>([], [(0, only(:level))]))
  expect tallies(events) == [(8, 0)]
  expect starts(events) is [begun] and begun.first_move is :up and (begun.start - 300).abs() <= 15
}

test "two shifts in one set cost nothing" {
  var wrist = each_style(90.0)
  _ = perform(edit wrist, row, 4)
  for _ in 0..2 {
    wrist.move(1.0, -8.0)
    wrist.rest(1.0)
    _ = perform(edit wrist, row, 4)
  }

  wrist.rest(8.0)
  expect tallies(events_of(wrist)) == [(12, 0)]
}

test "a shift just before a cue isn't the start of the next set" {
  var wrist = each_style(90.0)
  _ = perform(edit wrist, row, 4)
  wrist.move(1.0, -10.0)
  wrist.rest(2.0)
  _ = perform(edit wrist, row, 6)
  wrist.rest(8.0)

  events = events_of(wrist, plan: [(0, only(:level)), (1025, only(:level))])
  expect tallies(events) == [(4, 0), (6, 0)]
  expect (starts(events)[1].start - 1050).abs() <= 15
}

test "anyone's level set is the same with a shift before it, in its opening or later" {
  set_time_limit(300s)
  expect misses(seed => try_shifting(seed, :level), people: 600) == [
    23, 60, 87, 124, 145, 155, 164, 171, 192, 193, 200, 244, 255, 257, 269, 323, 355, 371, 402, 404,
    405, 417, 443, 460, 471, 586, 596,
  ]
}

test "and so is a set of lifts" {
  set_time_limit(300s)
  expect misses(seed => try_shifting(seed, :lift), people: 300) == [17, 105, 181, 201, 217, 239]
}

test "and one of turns" {
  set_time_limit(300s)
  expect misses(seed => try_shifting(seed, :turn), people: 300)
    == [11, 25, 31, 34, 46, 52, 100, 107, 122, 152, 154, 166, 186, 231, 237, 271, 273]
}

// The same person does the set twice, and keeps still in place of the shift the second time.
fn try_shifting(seed: Int, kind: Kind) {
  var rng = random.stream(seed, 5)
  (routine, before) = (any_of(kind, edit rng), seed / 2 % 6)
  degrees = draw(edit rng, 1.0, 20.0) * if rng.chance(0.5) { 1.0 } else { -1.0 }
  seconds = draw(edit rng, 0.5, 1.5)
  plan: Plan = if seed % 2 == 1 { [(0, only(kind))] } else { [] }
  shifted = events_of(shifting(routine, seed, before, seconds, degrees), plan: plan)
  steady = events_of(shifting(routine, seed, before, seconds, 0.0), plan: plan)

  if tallies(steady) != [(before + 6, 0)] { return }
  check(tallies(shifted) == tallies(steady), "every repetition and no partial")
  check(starts(shifted)[0].first_move == starts(steady)[0].first_move, "the same first move")
}

fn shifting(routine: Routine, seed: Int, before: Int, seconds: F64, degrees: F64) -> Wrist {
  var wrist = routine.anyone(seed)
  _ = perform(edit wrist, routine.exercise, before)
  wrist.move(seconds, degrees)
  wrist.rest(1.0)
  _ = perform(edit wrist, routine.exercise, 6)
  wrist.rest(8.0)
  wrist
}
