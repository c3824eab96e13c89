// Steady turns at an ordinary pace, of a forearm or a straight arm.
import random
import reps { Options }
import ../simulation/wrist { Wrist }
import ./helpers/draws { OrdinaryTurn, draw }
import ./helpers/events { repetitions, starts, tallies }
import ./helpers/exercises { Exercise, Performed, perform }
import ./helpers/people { anyone_standing }
import ./helpers/playing { counts, events_of }
import ./helpers/survey { check, misses }

test "raises of a straight arm are counted from the bottom" {
  var wrist = Wrist { ..anyone_standing(20, 10.0), arm_meters: 0.6 }
  _ = perform(edit wrist, Exercise { out: 1.2, back: 1.2, degrees: 80.0 }, 8)
  wrist.rest(8.0)

  events = events_of(wrist)
  expect tallies(events) == [(8, 0)]
  expect starts(events)[0].first_move is :up
}

test "steady turns are all counted from where they rest, whichever way the watch faces" {
  set_time_limit(300s)
  expect misses(try_steady_turns) == []
}

fn try_steady_turns(seed: Int) {
  turn = OrdinaryTurn.all[seed % OrdinaryTurn.all.size]
  var rng = random.stream(seed, 5)
  var wrist = Wrist { ..anyone_standing(seed, turn.posture), arm_meters: turn.arm_meters }
  (out, back) = (draw(edit rng, 0.9, 1.5), draw(edit rng, 0.9, 1.5))
  (degrees, pause) = (draw(edit rng, turn.least, turn.most), max(0.0, draw(edit rng, -1.0, 1.0)))
  performed = perform(edit wrist, Exercise { out, back, pause, degrees }, rng.between(3, 8))
  wrist.rest(8.0)

  events = events_of(wrist)
  check(tallies(events) == [(performed.size, 0)], "every repetition and no partial")
  for index, repetition in repetitions(events) {
    Performed { start, far, .. } = performed[index]
    check(repetition.start < (start + far) / 2, "a start near the true one")
  }
}

test "a pause of five seconds doesn't end a set of slow curls" {
  var wrist = anyone_standing(0, 10.0)
  wrist.curls(5, up: 2.0, down: 2.0)
  wrist.rest(5.0)
  wrist.curls(2, up: 2.0, down: 2.0)
  wrist.rest(8.0)
  expect tallies(events_of(wrist)) == [(7, 0)]
}

test "only a pause that's longer than the least rest ends a set of turns, at any pace" {
  set_time_limit(300s)
  expect misses(try_a_pause) == []
}

// The gentle ends of a slow turn go unseen, so a pause seems longer than it is.
fn try_a_pause(seed: Int) {
  turn = OrdinaryTurn.all[seed % OrdinaryTurn.all.size]
  var rng = random.stream(seed, 5)
  var wrist = Wrist { ..anyone_standing(seed, turn.posture), arm_meters: turn.arm_meters }
  (seconds, degrees) = (draw(edit rng, 1.2, 2.5), draw(edit rng, turn.least, turn.most))
  (least_rest, is_longer) = ([4s, 6s][rng.below(2)], rng.chance(0.5))
  for _ in 0..2 {
    _ = perform(edit wrist, Exercise { out: seconds, back: seconds, degrees }, 3)
    wrist.rest(least_rest.float_seconds() + if is_longer { 1.0 } else { -1.5 })
  }

  expected: List<Int> = if is_longer { [3, 3] } else { [6] }
  check(counts(wrist, Options { least_rest }) == expected, "a new set only after a rest")
}

test "the shortest least rest doesn't cut up a set that has no pauses" {
  cut_up = List.filled_by(100, seed => seed).filter(seed => {
    var wrist = anyone_standing(seed, 10.0)
    wrist.curls(11)
    wrist.rest(3.0)
    counts(wrist, Options { least_rest: 1s }) != [11]
  })

  expect cut_up == []
}
