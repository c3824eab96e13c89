// A set is counted from where it began, even if its second or third repetition is held or slower.
import reps { Direction, Event }
import ../simulation/wrist { Wrist }
import ./exercises { Exercise, perform }
import ./guided { each_style, squat }
import ./helpers { events_of, slowings, starts, tallies }
import ./radio { each_exercise }

test "a held or slower second or third counts, and the set is the right way up" {
  var (wrist, exercise) = each_exercise()
  odd = each(Exercise { ..exercise, hold: 1.5 }, slower(exercise, 1.5))
  perform_unevenly(edit wrist, exercise, odd, at: each(1, 2), count: 8)
  expect_whole_set(events_of(wrist), 8, first_move_of(exercise))
}

test "so does a third that takes twice as long, with no pauses" {
  var (wrist, paused) = each_exercise()
  exercise = Exercise { ..paused, pause: 0.0 }
  perform_unevenly(edit wrist, exercise, slower(exercise, 2.0), at: 2, count: 8)
  expect_whole_set(events_of(wrist), 8, first_move_of(exercise))
}

// With no arm, the sensor goes straight down as it tilts.
test "steady squats that lean by 31 degrees are the right way up" {
  var wrist = Wrist { ..each_style(150.0), arm_meters: 0.0 }
  _ = perform(edit wrist, Exercise { ..squat, pause: 0.8, degrees: -31.0 }, 10)
  wrist.rest(8.0)
  expect_whole_set(events_of(wrist), 10, :down)
}

fn slower(exercise: Exercise, times: F64) -> Exercise {
  Exercise { ..exercise, out: times * exercise.out, back: times * exercise.back }
}

// The repetition at index `at` is the odd one.
fn perform_unevenly(edit wrist: Wrist, usual: Exercise, odd: Exercise, at: Int, count: Int) {
  for index in 0..count {
    _ = perform(edit wrist, if index == at { odd } else { usual }, 1)
  }

  wrist.rest(8.0)
}

fn first_move_of(exercise: Exercise) -> Direction {
  if exercise.meters < 0.0 { :down } else { :up }
}

fn expect_whole_set(events: [Event], count: Int, first_move: Direction) {
  expect tallies(events) == [(count, 0)] and slowings(events) == []
  expect starts(events)[0].first_move == first_move and (starts(events)[0].start - 200).abs() <= 15
}
