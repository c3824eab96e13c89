// Steady turns at an ordinary pace, of a forearm or a straight arm.
import ../simulation/wrist { Wrist }
import ./exercises { Exercise, anyone_standing, perform }
import ./helpers { events_of, starts, tallies }

test "raises of a straight arm are counted from the bottom" {
  var wrist = Wrist { ..anyone_standing(20, 10.0), arm_meters: 0.6 }
  _ = perform(edit wrist, Exercise { out: 1.2, back: 1.2, degrees: 80.0 }, 8)
  wrist.rest(8.0)

  events = events_of(wrist)
  expect tallies(events) == [(8, 0)]
  expect starts(events)[0].first_move is :up
}
