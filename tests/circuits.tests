// One exercise after another, with too little between them to be a rest.
import ../simulation/wrist { Wrist }
import ./exercises { Exercise, anyone_standing, perform }
import ./helpers { events_of, tallies }

const curl = Exercise { out: 1.0, back: 1.5, degrees: 130.0 }
const row = Exercise { out: 1.0, back: 1.3, forward: 0.45 }

// A straight arm swings in step, and then hangs again.
fn walk(edit wrist: Wrist, strides: Int) {
  wrist.arm_meters = 0.55
  wrist.move(1.0, -25.0)
  _ = perform(edit wrist, Exercise { out: 0.55, back: 0.55, degrees: 32.0, meters: 0.03 }, strides)
  wrist.move(1.0, 25.0)
  wrist.arm_meters = 0.28
}

test "rows just after curls aren't partial curls" {
  var wrist = anyone_standing(13, 10.0)
  for exercise in [curl, row] {
    _ = perform(edit wrist, exercise, 8)
    wrist.rest(2.0)
  }

  expect tallies(events_of(wrist)) == [(8, 0), (8, 0)]
}

test "curls just after a walk aren't part of the walk" {
  var wrist = anyone_standing(each(7, 9), 10.0)
  walk(edit wrist, 10)
  wrist.rest(2.0)
  _ = perform(edit wrist, curl, 8)
  wrist.rest(2.0)
  expect tallies(events_of(wrist)).last() == (8, 0)
}
