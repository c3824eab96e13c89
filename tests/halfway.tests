import random
import ../simulation/wrist { Wrist }
import ./helpers/draws { draw }
import ./helpers/events { partials, repetitions, tallies }
import ./helpers/exercises { Exercise, go, perform }
import ./helpers/people { anyone_standing, each_lifter }
import ./helpers/playing { counts, events_of }
import ./helpers/survey { Miss, check, misses }

test "a brisk curl or swing that comes halfway back and stays is partial" {
  (home, arm_meters, turn) = each(
    (10.0, 0.28, Exercise { out: 0.7, back: 0.7, degrees: 125.0 }),
    (5.0, 0.55, Exercise { out: 0.5, back: 0.5, degrees: 160.0 }),
  )

  var wrist = Wrist { ..each_lifter(home), arm_meters }
  _ = perform(edit wrist, turn, 5)
  go(edit wrist, turn, 1.0, turn.out)
  go(edit wrist, turn, -0.5, turn.back)
  wrist.rest(8.0)

  events = events_of(wrist)
  expect tallies(events) == [(5, 1)]
  expect partials(events)[0].shortfall is :no_return
}

test "turning around halfway and going out again adds no repetition" {
  swing = Exercise { out: 1.0, back: 1.0, degrees: 160.0 }
  var wrist = Wrist { ..each_lifter(5.0), arm_meters: 0.55 }
  _ = perform(edit wrist, swing, 5)
  for share in [1.0, -0.5, 0.5, -0.5, 0.5, -0.5, 0.5, -1.0] { go(edit wrist, swing, share, 1.0) }
  wrist.rest(8.0)

  [(counted, partial_count)] = tallies(events_of(wrist)) else panic("there was one set")
  expect 5 <= counted <= 6 and partial_count >= 1
}

// Someone with any sensor, and a curl or a swing that they do upward from a hanging arm.
fn any_turn_from_hanging(seed: Int, edit rng: random.Rng, quickest: F64) -> (Wrist, Exercise) {
  arm_meters = if rng.chance(0.5) { 0.28 } else { draw(edit rng, 0.5, 0.6) }
  wrist = Wrist { ..anyone_standing(seed, draw(edit rng, 0.0, 15.0)), arm_meters }
  (seconds, pause) = (draw(edit rng, quickest, 1.5), draw(edit rng, 0.0, 1.0))
  (wrist, Exercise { out: seconds, back: seconds, pause, degrees: draw(edit rng, 120.0, 160.0) })
}

// How many repetitions are counted isn't the point here, so long as none is added.
test "a turn that stays halfway back doesn't count, even to open a set" {
  set_time_limit(300s)
  expect misses(try_staying_halfway) == []
}

fn try_staying_halfway(seed: Int) {
  opens = seed % 2 == 1
  var rng = random.stream(seed, 5)
  (resting, turn) = any_turn_from_hanging(seed, edit rng, quickest: 0.5)
  var wrist = resting
  whole = if opens { 2 } else { 5 }
  _ = perform(edit wrist, turn, whole)
  go(edit wrist, turn, 1.0, turn.out)
  go(edit wrist, turn, -0.5, turn.back * draw(edit rng, 0.7, 1.2))
  wrist.rest(15.0)
  check(counts(wrist).sum() <= if opens { 0 } else { whole }, "no extra repetition")
}

test "dips from the top of a turn add nothing, when halves take a second or more" {
  set_time_limit(300s)
  expect misses(try_dips) == []
}

fn try_dips(seed: Int) {
  var rng = random.stream(seed, 5)
  (resting, turn) = any_turn_from_hanging(seed, edit rng, quickest: 1.0)
  var wrist = resting
  _ = perform(edit wrist, turn, 5)
  go(edit wrist, turn, 1.0, turn.out)
  for _ in 0..rng.between(1, 3) {
    go(edit wrist, turn, -0.5, turn.back)
    go(edit wrist, turn, 0.5, turn.out)
  }

  go(edit wrist, turn, -1.0, turn.back)
  wrist.rest(15.0)
  [(counted, partial_count)] = tallies(events_of(wrist)) else fail Miss { expected: "one set" }
  check(5 <= counted <= 6 and partial_count >= 1, "no extra repetition, and a partial")
}

test "dips during a set's third turn add nothing either" {
  swing = Exercise { out: 1.0, back: 1.0, degrees: 160.0 }
  var wrist = Wrist { ..each_lifter(5.0), arm_meters: 0.55 }
  _ = perform(edit wrist, swing, 2)
  for share in [1.0, -0.5, 0.5, -0.5, 0.5, -1.0] { go(edit wrist, swing, share, 1.0) }
  _ = perform(edit wrist, swing, 3)
  wrist.rest(8.0)

  [counted] = counts(wrist) else panic("there was one set")
  expect 5 <= counted <= 6
}

test "a swing that rests halfway counts once it's home, and the set goes on" {
  swing = Exercise { out: 0.5, back: 0.5, degrees: 160.0 }
  var wrist = Wrist { ..each_lifter(5.0), arm_meters: 0.55 }
  _ = perform(edit wrist, swing, 5)
  go(edit wrist, swing, 1.0, 0.5)
  go(edit wrist, swing, -0.5, 0.5)
  wrist.rest(2.0)
  setting_off = wrist.samples.size
  go(edit wrist, swing, -0.5, 0.5)
  wrist.rest(1.0)
  _ = perform(edit wrist, swing, 3)
  wrist.rest(8.0)

  events = events_of(wrist)
  expect tallies(events) == [(9, 0)]
  expect repetitions(events)[5].end > setting_off
}

test "a turn that pauses on its way out has 12 seconds from there to get home" {
  curl = Exercise { out: 1.0, back: 1.5, degrees: 130.0 }
  var wrist = each_lifter()
  _ = perform(edit wrist, curl, 5)
  go(edit wrist, curl, 0.6, 1.0)
  wrist.rest(6.0)
  go(edit wrist, curl, 0.4, 1.0)
  wrist.rest(5.0)
  go(edit wrist, curl, -1.0, 1.5)
  wrist.rest(8.0)
  expect tallies(events_of(wrist)) == [(6, 0)]
}
