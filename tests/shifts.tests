// A forearm that settles by a few degrees reads just as a gentle level push does.
import ./exercises { Exercise, perform }
import ./guided { Plan, each_style, follow, only, row }
import ./helpers { starts, tallies }

test "a shift between two rows costs nothing" {
  var wrist = each_style(90.0)
  _ = perform(edit wrist, row, 4)
  wrist.move(1.0, each(-5.0, -10.0, 1.0, 20.0))
  wrist.rest(1.0)
  _ = perform(edit wrist, row, 8)
  wrist.rest(8.0)

  expect tallies(follow(wrist, each<Plan>([], [(0, only(:level))])).events) == [(12, 0)]
}

test "nor does one just before them" {
  var wrist = each_style(80.0)
  wrist.move(1.0, 10.0)
  wrist.rest(1.0)
  _ = perform(edit wrist, Exercise { ..row, back: 1.4, pause: 0.3 }, 8)
  wrist.rest(8.0)

  events = follow(wrist, each<Plan>([], [(0, only(:level))])).events
  expect tallies(events) == [(8, 0)]
  expect starts(events) is [begun] and begun.first_move is :up and (begun.start - 300).abs() <= 15
}
