import reps { Direction }
import ../simulation/wrist { Style }
import ./exercises { Exercise, perform, standing }
import ./helpers { events_of, partials, slowings, starts, tallies }

const slow_squat = Exercise { out: 3.0, back: 1.0, pause: 1.0, meters: -0.5 }

test "a set with slow lowering is counted" {
  (exercise, first_move) = each<(Exercise, Direction)>(
    (slow_squat, :down),
    (Exercise { out: 1.0, back: 3.0, meters: 0.5 }, :up),
    (Exercise { out: 3.0, back: 3.0, pause: 1.0, meters: -0.38 }, :down),
  )

  var wrist = standing(each(Style.all), each(false, true))
  perform(edit wrist, exercise, 10)
  wrist.rest(8.0)

  events = events_of(wrist)
  expect tallies(events) == [(10, 0)]
  expect starts(events)[0].first_move == first_move
  expect slowings(events) == []
}

test "a slow squat that stays down is partial" {
  var wrist = standing(each(Style.all), each(false, true))
  perform(edit wrist, slow_squat, 5)
  wrist.move(3.0, meters: -0.5)
  wrist.rest(8.0)

  events = events_of(wrist)
  expect tallies(events) == [(5, 1)]
  expect partials(events)[0].shortfall is :no_return
}

test "slow lowering after a brisk start is counted, and is slowing" {
  var wrist = standing(each(Style.all), each(false, true))
  perform(edit wrist, Exercise { ..slow_squat, out: 1.5 }, 5)
  perform(edit wrist, slow_squat, 3)
  wrist.rest(8.0)

  events = events_of(wrist)
  expect tallies(events) == [(8, 0)]
  expect slowings(events).map(slowing => slowing.repetition) == [6]
}
