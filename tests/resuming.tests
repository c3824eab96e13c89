// With no pauses, nothing after a loss shows where a repetition begins.
import reps { Event, Kind }
import ./exercises { Exercise, perform }
import ./guided { Plan, each_style, only, row, squat }
import ./helpers { tallies }
import ./radio { Loss, events_with }

// Rows or squats with no pauses, in each style, with no cue and with the exercise named.
fn each_lossy(kind: Kind, count: Int, loss: Loss) -> List<Event> {
  var wrist = each_style(if kind is :level { 90.0 } else { 180.0 })
  _ = perform(
    edit wrist,
    Exercise { ..if kind is :level { row } else { squat }, pause: 0.0 },
    count,
  )
  wrist.rest(8.0)
  events_with(wrist, [loss], each<Plan>([], [(0, only(kind))]))
}

test "a loss among rows costs only those that it falls in" {
  (at, count, least) = each((580, 15, 29), (705, 15, 29), (825, 15, 29), (867, 100, 28))
  expect tallies(each_lossy(:level, 30, Loss { at, count })) is [(rows, 0)] and least <= rows <= 30
}

test "the rows after an outage are a new set" {
  expect tallies(each_lossy(:level, 30, Loss { at: 870, count: 101 })) is [(5, _), (22 | 23, _)]
}

test "the squats after a loss aren't partials" {
  (done, at, count, least) = each((30, 940, 100, 28), (12, 775, 15, 11))
  expect tallies(each_lossy(:lift, done, Loss { at, count })) is [(squats, 0)]
    and least <= squats <= done
}

test "a loss in the opening costs at most one more repetition and a partial" {
  (kind, done, at) = each<(Kind, Int, Int)>((:level, 30, 210), (:level, 30, 450), (:lift, 8, 525))
  expect tallies(each_lossy(kind, done, Loss { at, count: 15 })) is [(counted, 0 | 1)]
    and done - 2 <= counted <= done
}
