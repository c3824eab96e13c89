// A loss of more than 2 seconds ends the set.
import random
import reps { Counter, Cue }
import ../simulation/wrist { Wrist }
import ./helpers/checks { is_counted_alone }
import ./helpers/events { rests, starts, summaries, tallies }
import ./helpers/exercises { each_two_fives, perform }
import ./helpers/playing { Loss, calls_for, events_of, make, only }
import ./helpers/routines { any_routine }
import ./helpers/streams { any_options, any_plan, any_recording }
import ./helpers/survey { check, misses }

test "one sample over 2 seconds ends a set, and the report returns that" {
  wrist = each_two_fives(apart: 3.0)
  events = events_of(wrist, losses: [Loss { at: 1050, count: 101 }])
  expect tallies(events) == [(5, 0), (5, 0)]
  expect rests(events) is [rest] and 3.6s <= rest.duration <= 4.4s

  var counter = Counter(50)
  expect summaries(counter.push(wrist.samples[..1050])) == []
  expect summaries(counter.lose(101)).map(set => set.set) == [1]
}

test "reports with no sample between them are one loss" {
  wrist = each_two_fives(apart: 3.0)
  var counter = Counter(50)
  before = counter.push(wrist.samples[..1050])
  expect counter.lose(60) == [] and counter.lose(0) == [] and counter.push([]) == []
  ended = counter.lose(41)
  expect summaries(ended).map(set => set.set) == [1]
  expect before + ended + counter.push(wrist.samples[1151..]) + counter.finish()
    == events_of(wrist, losses: [Loss { at: 1050, count: 101 }])
}

test "an outage counts in the rest, and in every later position" {
  wrist = each_two_fives(apart: 60.0)
  var counter = Counter(50)
  events =
    calls_for(wrist, [Loss { at: 1100, count: 2500 }]).flat_map(call => make(call, edit counter))
  expect tallies(events) == [(5, 0), (5, 0)] and counter.repetitions == 10
  expect rests(events) is [rest] and 60.6s <= rest.duration <= 61.4s
  expect (starts(events)[1].start - 4075).abs() <= 15
}

test "the latest cue still holds after it" {
  (wrist, losses) = (each_two_fives(apart: 60.0), [Loss { at: 1100, count: 2500 }])
  is_curls = wrist.degrees == 10.0
  uncued = events_of(wrist, losses: losses)
  expect events_of(wrist, plan: [(0, only(:turn))], losses: losses)
    == if is_curls { uncued } else { [] }
  expect events_of(wrist, plan: [(0, :break)], losses: losses) == []
}

test "so does one that came in the middle of it" {
  (wrist, losses) = (each_two_fives(apart: 60.0), [Loss { at: 1100, count: 2500 }])
  expect tallies(events_of(wrist, plan: [(each(1100, 1160, 2000, 3600), :break)], losses: losses))
    == [(5, 0)]
}

test "the report returns what repeating the latest cue would have where it began" (seed: u32) {
  var wrist = any_recording(seed), rng = random.stream(seed, 3)
  wrist.samples.truncate(rng.below(wrist.samples.size + 1))
  plan = if seed % 2 == 0 { any_plan(wrist, seed) } else { [] }
  var lossy = Counter(wrist.rate, any_options(seed)), cued = Counter(wrist.rate, any_options(seed))
  for call in calls_for(wrist, [], plan) { expect make(call, edit lossy) == make(call, edit cued) }

  first = rng.below(2 * wrist.rate + 1)
  expect lossy.lose(first) == []
  latest: Cue = plan.last().map(((_, cue)) => cue) else :anything
  expect lossy.lose(2 * wrist.rate + 1 - first) == cued.cue(latest)
  expect lossy.lose(rng.below(1000)) == [] and lossy.finish() == []
}

test "a set is counted whole after an outage and a second of keeping still" {
  set_time_limit(300s)
  expect misses(try_a_set_after_an_outage, people: 1500) == [167, 1286, 1354]
}

// The outage begins in an earlier set, and hides the move into position.
fn try_a_set_after_an_outage(seed: Int) {
  var rng = random.stream(seed, 5)
  routine = any_routine(seed, edit rng)
  earlier = if rng.chance(0.5) { routine } else { any_routine(seed / 3, edit rng) }
  var wrist = earlier.anyone(seed)
  _ = perform(edit wrist, earlier.exercise, 5)
  at = wrist.samples.size - rng.below(4 * wrist.rate)
  wrist.arm_meters = routine.arm_meters
  wrist.move(1.5, routine.posture - wrist.degrees)
  wrist.rest(2.0 + 20.0 * rng.float().powi(3))
  loss = Loss { at, count: wrist.samples.size - wrist.rate - at }
  _ = perform(edit wrist, routine.exercise, 5)
  wrist.rest(2.0)

  later = summaries(events_of(wrist, losses: [loss])).filter(set => set.start > at)
  is_whole = later is [set] and (set.repetitions, set.partials) == (5, 0)
  check(is_whole or not is_counted_alone(routine, seed, 5), "the whole set")
}

test "whole hours can be lost at any rate, even before the first sample" {
  set_time_limit(120s)
  var wrist = Wrist { rate: each(10, 50, 833, 100_000) }
  wrist.rest(1.0)
  wrist.curls(3)
  wrist.rest(0.5)

  var counter = Counter(wrist.rate)
  hour = 3600 * wrist.rate
  first = counter.lose(hour) + counter.push(wrist.samples) + counter.lose(hour)
  events = first + counter.lose(hour) + counter.push(wrist.samples) + counter.finish()
  expect tallies(first) == [(3, 0)] and tallies(events) == [(3, 0), (3, 0)]

  // A slow sensor's tremor blurs a start with no loss too.
  start = 3 * hour + wrist.samples.size + starts(events_of(wrist))[0].start
  expect (starts(events)[1].start - start).abs() <= wrist.rate / 5
  expect rests(events) is [rest] and 2h + 1s <= rest.duration <= 2h + 2s
}
