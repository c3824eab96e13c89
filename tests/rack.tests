import ./exercises { Exercise, each_lifter, perform }
import ./helpers { events_of, tallies }

const squat = Exercise { out: 1.4, back: 1.1, pause: 0.8, meters: -0.5 }

test "racking the bar and dropping the arms after leaning squats adds nothing" {
  var wrist = each_lifter(degrees: 150.0)
  _ = perform(edit wrist, Exercise { ..squat, degrees: -25.0 }, 10)
  wrist.move(0.6, meters: -0.1)
  wrist.rest(1.0)
  wrist.move(1.2, -140.0)
  wrist.rest(8.0)
  expect tallies(events_of(wrist)) == [(10, 0)]
}

test "lifting the bar off the rack loses no squat" {
  var wrist = each_lifter(degrees: 150.0)
  wrist.move(0.7, meters: 0.1)
  wrist.rest(1.0)
  _ = perform(edit wrist, squat, 10)
  wrist.rest(8.0)
  expect tallies(events_of(wrist)) == [(10, 0)]
}
