// With no pauses, nothing after a loss shows where a repetition begins.
import random
import reps { Event, Kind }
import ./helpers/events { tallies }
import ./helpers/exercises { Exercise, perform, row, squat }
import ./helpers/people { each_style }
import ./helpers/playing { Loss, Plan, events_of, only }
import ./helpers/routines { any_of }
import ./helpers/survey { Miss, check, misses }

// Rows or squats with no pauses, in each style, with no cue and with the exercise named.
fn each_lossy(kind: Kind, count: Int, loss: Loss) -> List<Event> {
  var wrist = each_style(if kind is :level { 90.0 } else { 180.0 })
  _ = perform(
    edit wrist,
    Exercise { ..if kind is :level { row } else { squat }, pause: 0.0 },
    count,
  )
  wrist.rest(8.0)
  events_of(wrist, plan: each<Plan>([], [(0, only(kind))]), losses: [loss])
}

test "a loss among rows costs only those that it falls in" {
  (at, count, least) = each((580, 15, 29), (705, 15, 29), (825, 15, 29), (867, 100, 28))
  expect tallies(each_lossy(:level, 30, Loss { at, count })) is [(rows, 0)] and least <= rows <= 30
}

test "the rows after an outage are a new set" {
  expect tallies(each_lossy(:level, 30, Loss { at: 870, count: 101 })) is [(5, _), (22 | 23, _)]
}

test "the squats after a loss aren't partials" {
  (done, at, count, least) = each((30, 940, 100, 28), (12, 775, 15, 11))
  expect tallies(each_lossy(:lift, done, Loss { at, count })) is [(squats, 0)]
    and least <= squats <= done
}

test "a loss in the opening costs at most one more repetition and a partial" {
  (kind, done, at) = each<(Kind, Int, Int)>((:level, 30, 210), (:level, 30, 450), (:lift, 8, 525))
  expect tallies(each_lossy(kind, done, Loss { at, count: 15 })) is [(counted, 0 | 1)]
    and done - 2 <= counted <= done
}

test "anyone's straight set with no pauses goes on after a gap" {
  set_time_limit(300s)
  expect misses(seed => try_resuming(seed, is_early: false), people: 600)
    == [10, 141, 142, 156, 326, 450]
}

test "and is still counted if the gap is in its opening" {
  set_time_limit(300s)
  expect misses(seed => try_resuming(seed, is_early: true), people: 600) == [193, 387]
}

fn try_resuming(seed: Int, is_early: Bool) {
  var rng = random.stream(seed, 5)
  kind: Kind = if seed % 2 == 0 { :lift } else { :level }
  var routine = any_of(kind, edit rng)
  (routine.exercise.pause, routine.exercise.hold) = (0.0, 0.0)
  var wrist = routine.anyone(seed)
  performed = perform(edit wrist, routine.exercise, 14)
  wrist.rest(8.0)
  plan: Plan = if seed / 2 % 2 == 1 { [(0, only(kind))] } else { [] }
  if tallies(events_of(wrist, plan: plan)) != [(14, 0)] { return }

  (count, opened) =
    (rng.between(wrist.rate / 5 + 1, 2 * wrist.rate), performed[3].start + wrist.rate)
  at = if is_early {
    rng.between(performed[0].start - count, opened)
  } else {
    rng.between(opened, performed[8].end)
  }

  [(counted, partials)] = tallies(events_of(wrist, plan: plan, losses: [Loss { at, count }]))
    else fail Miss { expected: "one set" }
  (touched, slack) = (
    performed.count(each => at < each.end and at + count > each.start),
    if is_early { 1 } else { 0 },
  )
  check(14 - touched - slack <= counted <= 14, "the repetitions that the gap didn't fall in")
  check(partials <= slack, "no partial, or one if it's counted from its far end")
}
