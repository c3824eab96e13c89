// Once a set of wide turns has opened, each half may stall once.
import ../simulation/wrist { Style, Wrist }
import ./exercises { Exercise, Stall, perform, standing }
import ./helpers { events_of, slowings, tallies }

const raise = Exercise { out: 1.0, back: 1.5, pause: 0.5, degrees: 160.0 }
const curl = Exercise { ..raise, degrees: 125.0 }

test "raises that stick halfway up are slow repetitions" {
  wrist = Wrist { ..standing(each(Style.all), is_noisy: false, 5.0), arm_meters: 0.55 }
  out_stall = Stall { share: 0.5, seconds: each(0.0, 0.5, 1.0), finish: 1.0 }
  expect_five_and_three(wrist, raise, Exercise { ..raise, out: 0.8, out_stall })
}

test "so are curls that stop for a second halfway up, and halfway down" {
  stall = Stall { share: 0.5, seconds: 1.0, finish: 0.8 }
  tired = Exercise { ..curl, out: 0.8, out_stall: stall, back: 0.8, back_stall: stall }
  expect_five_and_three(standing(each(Style.all), is_noisy: false), curl, tired)
}

fn expect_five_and_three(before: Wrist, fresh: Exercise, tired: Exercise) {
  var wrist = before
  _ = perform(edit wrist, fresh, 5) + perform(edit wrist, tired, 3)
  wrist.rest(8.0)

  events = events_of(wrist)
  expect tallies(events) == [(8, 0)]
  expect slowings(events).map(slowing => slowing.repetition) == [6]
}
