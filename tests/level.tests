import reps { Options }
import ../simulation/wrist { Style }
import ./exercises { Exercise, expect_counted, perform, standing }
import ./helpers { events_of, starts, summaries }

const row = Exercise { out: 1.0, back: 1.5, pause: 1.0, forward: -0.4 }
const press = Exercise { out: 1.0, back: 1.5, forward: 0.4 }

test "level rows and presses are counted, each with its own return" {
  var wrist = standing(each(Style.all), each(false, true), degrees: 90.0)
  performed = perform(edit wrist, each(row, press), 10)
  wrist.rest(8.0)
  _ = expect_counted(wrist, performed)
}

test "a level movement's way out is up, unless the app says that it's down" {
  var wrist = standing(each(Style.all), true, degrees: 90.0)
  _ = perform(edit wrist, each(row, press), 4)
  wrist.rest(1.0)

  events = events_of(wrist)
  expect starts(events)[0].first_move is :up
  expect summaries(events)[0].up < summaries(events)[0].down

  chosen = events_of(wrist, Options { first_move: :down })
  expect starts(chosen)[0].first_move is :down
  expect summaries(chosen)[0].down == summaries(events)[0].up
}
