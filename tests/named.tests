// Workouts in which the app names each exercise.
import random
import reps { Counter, Cue, Direction, Event, Kind, Options }
import ../simulation/wrist { Gait, Wrist }
import ./helpers/draws { any_gait }
import ./helpers/events { rests, starts, summaries, tallies }
import ./helpers/exercises { Exercise, curl, perform, press, raise, row, squat }
import ./helpers/people { anyone_standing, each_style }
import ./helpers/playing { counts, events_at_cues, events_of, only }
import ./helpers/survey { check, misses }

// A curl, a squat or a row, and where it holds the forearm.
fn example_of(kind: Kind) -> (Exercise, F64) {
  match kind {
    :turn => (curl, 10.0)
    :lift => (squat, 180.0)
    :level => (row, 90.0)
  }
}

fn walk_and_exercise(edit wrist: Wrist, kind: Kind, gait: Gait) {
  (exercise, posture) = example_of(kind)
  wrist.walk(20.0, gait)
  wrist.move(1.5, posture - 10.0)
  wrist.rest(2.0)
  _ = perform(edit wrist, exercise, 8)
  wrist.rest(1.0)
  wrist.move(1.5, 10.0 - posture)
  wrist.walk(20.0, gait)
  wrist.rest(8.0)
}

test "a set between two walks is the only one" {
  var wrist = each_style()
  kind = each(Kind.all)
  walk_and_exercise(edit wrist, kind, Gait {})
  expect tallies(events_of(wrist, plan: [(0, only(kind))])) == [(8, 0)]
  expect counts(wrist).sum() > 40
}

test "so is anyone's, however they walk" {
  set_time_limit(300s)
  expect misses(try_between_walks, people: 1500) == []
}

fn try_between_walks(seed: Int) {
  var rng = random.stream(seed, 5), wrist = anyone_standing(seed, 10.0)
  kind = Kind.all[seed % 3]
  walk_and_exercise(edit wrist, kind, any_gait(edit rng))
  check(tallies(events_of(wrist, plan: [(0, only(kind))])) == [(8, 0)], "one set of 8")
}

test "a cue parts curls from the raises that follow them" {
  var wrist = each_style()
  _ = perform(edit wrist, curl, 6)
  wrist.arm_meters = 0.55
  _ = perform(edit wrist, raise, 6)
  wrist.rest(8.0)

  _ = expect_two_sets(wrist, only(:turn), only(:turn))
  expect tallies(events_of(wrist)) == [(6, 6)]
}

test "and squats from presses" {
  var wrist = each_style(180.0)
  _ = perform(edit wrist, squat, 6)
  _ = perform(edit wrist, press, 6)
  wrist.rest(8.0)

  events = expect_two_sets(wrist, only(:lift, :down), only(:lift, :up))
  expect starts(events).map(start => start.first_move) == [:down, :up]
  expect counts(wrist).size == 1
}

fn expect_two_sets(wrist: Wrist, first: Cue, second: Cue) -> List<Event> {
  var counter = Counter(50)
  expect counter.cue(first) == []
  var events = counter.push(wrist.samples[..1225])
  returned = counter.cue(second)
  expect summaries(returned).map(set => set.set) == [1]

  events += returned + counter.push(wrist.samples[1225..])
  expect counter.repetitions == 12
  events += counter.finish()
  expect tallies(events) == [(6, 0), (6, 0)]
  expect rests(events) is [rest] and 0.6s <= rest.duration <= 1.4s
  events
}

test "each cue picks its own kind out of a circuit" {
  var wrist = each_style(), spans = List<(Int, Int)>()
  for kind in [Kind.turn, :level, :lift] {
    (exercise, posture) = example_of(kind)
    if kind is not :turn {
      wrist.rest(10.0)
      wrist.move(1.5, posture - wrist.degrees)
      wrist.rest(2.0)
    }

    performed = perform(edit wrist, exercise, 8)
    spans.push((performed[0].start, performed[7].end))
  }

  wrist.rest(8.0)
  for index, kind in [Kind.turn, :level, :lift] {
    events = events_of(wrist, plan: [(0, only(kind))])
    expect tallies(events) == [(8, 0)] and rests(events) == []
    (set, (start, end)) = (summaries(events)[0], spans[index])
    expect set.set == 1 and (set.start - start).abs() <= 15 and (set.end - end).abs() <= 15
  }

  expect events_of(wrist, plan: [(0, :break)]) == []
  expect events_of(wrist, plan: [(0, :anything)]) == events_of(wrist)
}

test "a walk doesn't keep a set of turns open" {
  var wrist = each_style()
  _ = perform(edit wrist, curl, 5)
  wrist.rest(1.0)
  halfway = wrist.samples.size + 750
  wrist.walk(30.0)
  wrist.rest(2.0)
  _ = perform(edit wrist, curl, 5)
  wrist.rest(8.0)

  var counter = Counter(50)
  var events = counter.cue(only(:turn)) + counter.push(wrist.samples[..halfway])
  expect tallies(events) == [(5, 0)]
  events += counter.push(wrist.samples[halfway..]) + counter.finish()
  expect tallies(events) == [(5, 0), (5, 0)]
  expect rests(events) is [rest] and 33.5s <= rest.duration <= 34.5s
}

test "the last of two cues holds, and its first move overrides the option" {
  var wrist = each_style(180.0)
  _ = perform(edit wrist, squat, 8)
  wrist.rest(8.0)

  (option, cued, first_move) = each<(Direction?, Direction?, Direction)>(
    (none, none, :down),
    (:up, :down, :down),
    (:up, none, :up),
  )
  plan = [(0, Cue.break), (187, only(:turn, :up)), (187, only(:lift, cued))]
  options = Options { first_move: option }
  events = events_of(wrist, options, plan)
  expect events_at_cues(wrist, plan, options) == [[], [], []]
  expect tallies(events) == [(8, 0)]
  expect starts(events) is [start] and start.start >= 187 and start.first_move == first_move
}

test "twelve sets of 8, with a walk before each, are twelve sets of 8" {
  var wrist = anyone_standing(each(0..6), 10.0), plan = List<(Int, Cue)>()
  for set in 0..12 {
    plan.push((wrist.samples.size, only(Kind.all[set % 3])))
    walk_and_exercise(edit wrist, Kind.all[set % 3], Gait {})
  }

  expect tallies(events_of(wrist, plan: plan)) == List.filled(12, (8, 0))
}
