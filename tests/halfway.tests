import ../simulation/wrist { Wrist }
import ./exercises { Exercise, each_lifter, go, perform }
import ./helpers { events_of, partials, tallies }

test "a brisk curl or swing that comes halfway back and stays is partial" {
  (home, arm_meters, turn) = each(
    (10.0, 0.28, Exercise { out: 0.7, back: 0.7, degrees: 125.0 }),
    (5.0, 0.55, Exercise { out: 0.5, back: 0.5, degrees: 160.0 }),
  )

  var wrist = Wrist { ..each_lifter(home), arm_meters }
  _ = perform(edit wrist, turn, 5)
  go(edit wrist, turn, 1.0, turn.out)
  go(edit wrist, turn, -0.5, turn.back)
  wrist.rest(8.0)

  events = events_of(wrist)
  expect tallies(events) == [(5, 1)]
  expect partials(events)[0].shortfall is :no_return
}

test "turning around halfway and going out again adds no repetition" {
  swing = Exercise { out: 1.0, back: 1.0, degrees: 160.0 }
  var wrist = Wrist { ..each_lifter(5.0), arm_meters: 0.55 }
  _ = perform(edit wrist, swing, 5)
  for share in [1.0, -0.5, 0.5, -0.5, 0.5, -0.5, 0.5, -1.0] { go(edit wrist, swing, share, 1.0) }
  wrist.rest(8.0)

  [(counted, partial_count)] = tallies(events_of(wrist)) else panic("there was one set")
  expect 5 <= counted <= 6 and partial_count >= 1
}
