// While an exercise is named, only its kind of movement is counted. A seed's kind goes by turns.
import random
import reps { Counter, Event, Kind, Options }
import ../simulation/wrist { Wrist }
import ./helpers/checks { is_counted_alone }
import ./helpers/draws { any_gait, draw }
import ./helpers/events { tallies }
import ./helpers/exercises { Exercise, Stall, go, perform, scaled }
import ./helpers/people { anyone_standing }
import ./helpers/playing { events_of, only }
import ./helpers/routines { Routine, any_of, any_routine }
import ./helpers/survey { check, misses }

fn kind_of(seed: Int) -> Kind { Kind.all[seed % 3] }

fn named_events(wrist: Wrist, kind: Kind, options: Options = Options {}) -> List<Event> {
  events_of(wrist, options, plan: [(0, only(kind))])
}

// If the recording gets this tally with no cue, it has to get it with its kind named.
fn check_as_with_no_cue(before: Wrist, kind: Kind, tally: (Int, Int)) {
  var wrist = before
  wrist.rest(8.0)
  check(
    tallies(named_events(wrist, kind)) == [tally] or tallies(events_of(wrist)) != [tally],
    "{tally}",
  )
}

test "a set of the named kind is counted as well as with no cue, and as promptly" {
  set_time_limit(300s)
  expect misses(try_a_steady_set, people: 1500) == [1243]
}

fn try_a_steady_set(seed: Int) {
  var rng = random.stream(seed, 5)
  routine = any_routine(seed, edit rng)
  var wrist = routine.anyone(seed)
  _ = perform(edit wrist, routine.exercise, if seed % 50 == 0 { 40 } else { 6 })
  wrist.rest(8.0)

  var named = Counter(wrist.rate), plain = Counter(wrist.rate), so_far = List<Int>()
  var events = named.cue(only(kind_of(seed))), expected = List<Event>(), is_prompt = true
  for batch in wrist.samples.chunks(wrist.rate / 5) {
    events.append(named.push(batch))
    is_prompt = is_prompt and named.repetitions >= (so_far.last() else 0)
    expected.append(plain.push(batch))
    so_far.push(plain.repetitions)
  }

  if tallies(expected) is not [(6 | 40, 0)] { return }
  check(tallies(events) == tallies(expected), "the whole set")
  check(is_prompt, "each repetition within a fifth of a second of when it would come")
}

test "so is one with a shallow movement, a stall, or a last one that stays out" {
  set_time_limit(300s)
  expect misses(try_an_uneven_set, people: 1500)
    == [70, 98, 133, 171, 294, 301, 303, 342, 346, 435, 1029, 1152, 1204, 1389]
}

fn try_an_uneven_set(seed: Int) {
  var rng = random.stream(seed, 5)
  routine = any_routine(seed, edit rng)
  var wrist = routine.anyone(seed), usual = routine.exercise
  _ = perform(edit wrist, usual, 4)
  match rng.below(3) {
    0 => {
      _ = perform(edit wrist, scaled(usual, draw(edit rng, 0.4, 0.55)), 1)
      _ = perform(edit wrist, usual, 2)
      check_as_with_no_cue(wrist, kind_of(seed), (6, 1))
    }
    1 => {
      stall = Stall {
        share: 0.5,
        seconds: draw(edit rng, 0.3, 1.0),
        finish: draw(edit rng, 0.6, 1.2),
      }

      _ = perform(edit wrist, Exercise { ..usual, back: 0.7 * usual.back, back_stall: stall }, 1)
      _ = perform(edit wrist, usual, 2)
      check_as_with_no_cue(wrist, kind_of(seed), (7, 0))
    }
    else => {
      go(edit wrist, usual, 1.0, usual.out)
      check_as_with_no_cue(wrist, kind_of(seed), (4, 1))
    }
  }
}

test "the other two kinds open no set" {
  set_time_limit(300s)
  expect misses(try_other_kinds, people: 1500) == []
}

fn try_other_kinds(seed: Int) {
  var rng = random.stream(seed, 5)
  routine = any_routine(seed, edit rng)
  var wrist = routine.anyone(seed)
  _ = perform(edit wrist, routine.exercise, 8)
  wrist.rest(3.0)
  for kind in Kind.all {
    check(kind == kind_of(seed) or named_events(wrist, kind) == [], "no event for {kind}")
  }
}

test "nor does a walk, even one that sets off as the arm comes down" {
  set_time_limit(300s)
  expect misses(try_a_walk, people: 1500) == []
}

fn try_a_walk(seed: Int) {
  var rng = random.stream(seed, 5), wrist = anyone_standing(seed, 10.0)
  gait = any_gait(edit rng)
  if rng.chance(0.5) {
    wrist.move(1.5, 120.0)
    wrist.rest(2.0)
    wrist.move(1.5, -120.0)
  }

  wrist.walk(25.0, gait)
  wrist.rest(3.0)
  check(named_events(wrist, kind_of(seed)) == [], "no event")
}

test "they don't keep a set open, or spoil the next" {
  set_time_limit(300s)
  expect misses(try_between_sets, people: 900) == [145, 352, 469, 601, 640, 652, 847]
}

fn try_between_sets(seed: Int) { try_interrupting(seed, Options {}, [(5, 0), (5, 0)]) }

test "nor do they end one, or add to it" {
  set_time_limit(300s)
  expect misses(try_within_a_set, people: 900) == [145, 317, 601, 640, 652, 728]
}

fn try_within_a_set(seed: Int) {
  try_interrupting(seed, Options { least_rest: 1m }, [(10, 0)])
}

fn try_interrupting(seed: Int, options: Options, expected: [(Int, Int)]) {
  var rng = random.stream(seed, 5)
  routine = any_routine(seed, edit rng)
  var wrist = routine.anyone(seed)
  _ = perform(edit wrist, routine.exercise, 5)
  do_something_else(edit wrist, routine, kind_of(seed), edit rng)
  _ = perform(edit wrist, routine.exercise, 5)
  wrist.rest(8.0)

  found = tallies(named_events(wrist, kind_of(seed), options))
  check(found == expected or not is_counted_alone(routine, seed, 5), "only the named kind")
}

// Another kind of exercise or a walk, for ten seconds or more. Moving into place would itself be a
// turn, so between turns the forearm stays where it is.
fn do_something_else(edit wrist: Wrist, routine: Routine, kind: Kind, edit rng: random.Rng) {
  other = Kind.all[rng.below(3)]
  if other == kind and (kind is not :turn or routine.posture <= 10.0) {
    move_to(edit wrist, if kind is :turn { routine.posture } else { 10.0 })
    gait = any_gait(edit rng)
    wrist.walk(draw(edit rng, 10.0, 30.0), gait)
  } else {
    between = any_of(if other == kind { :lift } else { other }, edit rng)
    move_to(edit wrist, if kind is :turn { routine.posture } else { between.posture })
    wrist.arm_meters = between.arm_meters
    end = wrist.samples.size + wrist.samples_in(10.0)
    while wrist.samples.size < end { _ = perform(edit wrist, between.exercise, 1) }
    wrist.arm_meters = routine.arm_meters
  }

  move_to(edit wrist, routine.posture)
}

// There are two still seconds on either side. A very small turn would read as a level push.
fn move_to(edit wrist: Wrist, degrees: F64) {
  wrist.rest(2.0)
  if (wrist.degrees - degrees).abs() < 10.0 { return }
  wrist.move(1.5, degrees - wrist.degrees)
  wrist.rest(2.0)
}
