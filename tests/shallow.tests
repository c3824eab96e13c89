// A shallow movement among a set's first three is judged as it would be later in the set.
import reps { Direction }
import ../simulation/wrist { Style, Wrist }
import ./exercises { Exercise, perform, standing }
import ./helpers { events_of, partials, starts, tallies }
import ./survey { Miss, check }

const squat = Exercise { out: 1.4, back: 1.1, meters: -0.5 }

test "a shallow second squat is a partial, and the set is the right way up" {
  wrist = standing(each(Style.all), is_noisy: false)
  expect try_nine(wrist, squat, shallow: 1, share: each(0.4, 0.5), :down) succeeds
}

test "a shallow first squat doesn't count" {
  wrist = standing(each(Style.all), is_noisy: false)
  expect try_nine(wrist, squat, shallow: 0, share: 0.5, :down) succeeds
}

// Nine movements, of which the one at index `shallow` only goes a share of the way.
fn try_nine(before: Wrist, exercise: Exercise, shallow: Int, share: F64, first_move: Direction) {
  var wrist = before
  for index in 0..9 {
    _ = perform(edit wrist, if index == shallow { scaled(exercise, share) } else { exercise }, 1)
  }

  wrist.rest(8.0)
  events = events_of(wrist)
  [(counted, partial_count)] = tallies(events) else fail Miss { expected: "one set" }
  check(counted == 8, "every full repetition")
  check(starts(events)[0].first_move == first_move, "the right first move")
  check(partial_count == 1 or (partial_count == 0 and shallow == 0), "one partial")
  check(partials(events).all(partial => partial.shortfall is :too_short), "a short partial")
}

fn scaled(exercise: Exercise, share: F64) -> Exercise {
  Exercise {
    ..exercise,
    degrees: share * exercise.degrees,
    meters: share * exercise.meters,
    forward: share * exercise.forward,
  }
}
