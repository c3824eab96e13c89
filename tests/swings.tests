import ../simulation/wrist { Style, Wrist }
import ./exercises { Exercise, perform, standing }
import ./helpers { events_of, tallies }

const jumping_jack = Exercise { out: 0.5, back: 0.5, degrees: 160.0 }

test "brisk swings of a straight arm end with no partial" {
  var wrist = Wrist { ..standing(each(Style.all), each(false, true), 5.0), arm_meters: 0.55 }
  _ = perform(edit wrist, jumping_jack, 10)
  wrist.rest(8.0)
  expect tallies(events_of(wrist)) == [(10, 0)]
}
