// Steady turns of a straight arm, whose force hides a good part of its posture.
import reps { Direction }
import ../simulation/wrist { Style, Wrist }
import ./exercises { Exercise, perform, standing }
import ./helpers { events_of, is_near, repetitions, slowings, starts, tallies }
import ./survey { check }

test "raises to overhead have their true times, with no hold and no slowing" {
  wrist = Wrist { ..standing(each(Style.all), is_noisy: false, 5.0), arm_meters: 0.55 }
  expect try_timing(wrist, Exercise { out: 1.0, back: 1.5, pause: 0.5, degrees: 160.0 }) succeeds
}

fn try_timing(before: Wrist, raise: Exercise) {
  var wrist = before
  _ = perform(edit wrist, raise, 10)
  wrist.rest(8.0)

  events = events_of(wrist)
  check(tallies(events) == [(10, 0)], "every repetition and no partial")
  check(slowings(events) == [], "no slowing")
  for repetition in repetitions(events) {
    check(is_within_a_quarter(repetition.up, raise.out), "the time up")
    check(is_within_a_quarter(repetition.down, raise.back), "the time down")
    check(raise.hold > 0.0 or repetition.hold == 0s, "no hold")
  }
}

fn is_within_a_quarter(found: Duration, seconds: F64) -> Bool {
  (found.float_seconds() - seconds).abs() <= seconds / 4.0
}

test "quick flies are all counted, with no partial" {
  wrist = Wrist { ..standing(each(Style.all), is_noisy: false, 175.0), arm_meters: 0.55 }
  seconds = each(0.8, 0.9)
  expect try_counting(wrist, Exercise { out: seconds, back: seconds, degrees: -80.0 }) succeeds
}

fn try_counting(before: Wrist, turn: Exercise) {
  var wrist = before
  _ = perform(edit wrist, turn, 10)
  wrist.rest(8.0)

  events = events_of(wrist)
  first_move: Direction = if turn.degrees > 0.0 { :up } else { :down }
  check(tallies(events) == [(10, 0)], "every repetition and no partial")
  check(starts(events)[0].first_move == first_move, "the right first move")
}
