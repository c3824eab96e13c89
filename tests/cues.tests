// What every cue does, whatever it says.
import random
import reps { Counter }
import ./helpers/checks { is_counted_alone }
import ./helpers/draws { draw }
import ./helpers/events { repetitions, rests, starts, summaries, tallies }
import ./helpers/exercises { Exercise, curl, perform, squat }
import ./helpers/people { each_style }
import ./helpers/playing { Plan, events_at_cues, events_of, only }
import ./helpers/routines { Routine, any_routine }
import ./helpers/survey { check, misses }

test "a cue ends a set at once, and the numbers and the rest carry on" {
  var wrist = each_style()
  _ = perform(edit wrist, each(curl, squat), 12)
  wrist.rest(8.0)

  plan: Plan = [(1225, :anything)]
  events = events_of(wrist, plan: plan)
  expect tallies(events) == [(6, 0), (6, 0)]
  expect summaries(events_at_cues(wrist, plan)[0]).map(set => set.set) == [1]
  [first, second] = summaries(events) else panic("there are two")
  expect second.set == 2
  expect rests(events).map(rest => (rest.start, rest.end)) == [(first.end, second.start)]
}

test "a rest runs across a break, and over whatever was done in it" {
  var wrist = each_style()
  _ = perform(edit wrist, curl, 12)
  wrist.rest(8.0)

  events = events_of(wrist, plan: [(875, :break), (1200, :break), (1575, :anything)])
  expect tallies(events) == [(4, 0), (4, 0)]
  expect rests(events) is [rest] and 14.6s <= rest.duration <= 15.4s
}

test "raising the watch for a break isn't a partial, and a break announces nothing" {
  var wrist = each_style()
  _ = perform(edit wrist, curl, 6)
  wrist.move(1.0, 100.0)
  wrist.rest(1.0)
  expect wrist.samples.size == 1350 and tallies(events_of(wrist)) == [(6, 1)]

  wrist.move(1.0, -100.0)
  wrist.rest(1.0)
  _ = perform(edit wrist, curl, 8)
  wrist.rest(8.0)

  var counter = Counter(50)
  if each(true, false) { expect counter.cue(only(:turn)) == [] }
  _ = counter.push(wrist.samples[..1350])
  expect counter.cue(:break) is [:set_ended(set)] and (set.repetitions, set.partials) == (6, 0)
  expect counter.push(wrist.samples[1350..]) == []
  expect counter.repetitions == 6
  expect counter.finish() == []
}

test "two repetitions before a cue and two after make no set" {
  var wrist = each_style()
  _ = perform(edit wrist, each(curl, squat), 4)
  wrist.rest(8.0)
  expect events_of(wrist, plan: [(525, :anything)]) == []
  expect tallies(events_of(wrist)) == [(4, 0)]
}

test "a set that begins a quarter of a second after a break is counted whole" {
  var wrist = each_style()
  _ = perform(edit wrist, each(curl, squat), 8)
  wrist.rest(8.0)

  events = events_of(wrist, plan: [(0, :break), (187, :anything)])
  expect tallies(events) == [(8, 0)]
  expect starts(events)[0].start >= 187
}

test "so is anyone's, after only a second of keeping still" {
  set_time_limit(300s)
  expect misses(try_just_after_a_cue, people: 600) == [47, 71, 149, 305, 374, 520, 536]
}

fn try_just_after_a_cue(seed: Int) {
  var rng = random.stream(seed, 5)
  routine = any_routine(seed, edit rng)
  var wrist = routine.anyone(seed)
  if rng.chance(0.5) {
    wrist.move(1.5, -60.0)
    wrist.fidget(5.0)
    wrist.rest(1.0)
    wrist.move(1.5, 60.0)
    wrist.rest(1.0)
  }

  cued_at = wrist.samples.size - (wrist.rate + 3) / 4
  _ = perform(edit wrist, routine.exercise, 5)
  wrist.rest(8.0)

  events = events_of(wrist, plan: [(0, :break), (cued_at, :anything)])
  check(tallies(events) == [(5, 0)] or not is_counted_alone(routine, seed, 5), "the whole set")
}

test "the rest of a movement that began before a cue isn't the start of the next set" {
  var wrist = each_style()
  _ = perform(edit wrist, each(curl, squat), 10)
  wrist.rest(8.0)

  events = events_of(wrist, plan: [(each(745, 765, 790, 815), :anything)])
  expect tallies(events) == [(3, 0), (6, 0)]
  [first, second] = starts(events) else panic("there are two")
  expect second.first_move == first.first_move and (second.start - 900).abs() <= 15
}

test "nor is it for anyone who pauses for a second between repetitions" {
  set_time_limit(300s)
  expect misses(try_a_cue_in_a_set, people: 600) == [
    3, 18, 120, 123, 148, 153, 189, 191, 212, 269, 285, 312, 315, 343, 383, 449, 483, 490, 495, 518,
    552, 567, 582,
  ]
}

fn try_a_cue_in_a_set(seed: Int) {
  var rng = random.stream(seed, 5)
  var routine = any_routine(seed, edit rng)
  routine.exercise.pause = draw(edit rng, 1.0, 2.0)
  var wrist = routine.anyone(seed)
  performed = perform(edit wrist, routine.exercise, 10)
  wrist.rest(8.0)

  // The gentle start of a slow movement goes unseen.
  cut = rng.below(5)
  earliest = performed[cut].start + (performed[cut].far - performed[cut].start) / 4
  cued_at = rng.between(earliest, performed[cut + 1].start - (wrist.rate + 3) / 4)
  events = events_of(wrist, plan: [(cued_at, :anything)])
  is_right =
    tallies(events).last() == (9 - cut, 0) and tallies(events).all(((_, partials)) => partials == 0)
  check(is_right or not is_counted_alone(routine, seed, 10), "just the repetitions after the cue")
}

test "lowering the watch after a cue isn't the start of a set" {
  var wrist = each_style()
  wrist.move(1.0, each(100.0, 125.0))
  wrist.rest(each(0.5, 2.0))
  cued_at = wrist.samples.size
  wrist.rest(0.3)
  wrist.move(1.0, 10.0 - wrist.degrees)
  wrist.rest(1.0)
  _ = perform(edit wrist, Exercise { ..curl, pause: each(0.0, 1.0) }, 6)
  wrist.rest(8.0)

  events = events_of(wrist, plan: [(0, :break), (cued_at, :anything)])
  expect tallies(events) == [(6, 0)] and starts(events)[0].first_move is :up
}

test "nor is it for anyone, whatever the set" {
  set_time_limit(300s)
  expect misses(try_tapping_the_watch, people: 600) == [
    3, 12, 16, 97, 114, 120, 129, 174, 175, 189, 204, 222, 250, 288, 331, 340, 429, 432, 476, 534,
    552, 553, 561, 571, 579, 599,
  ]
}

fn try_tapping_the_watch(seed: Int) {
  var rng = random.stream(seed, 5)
  routine = any_routine(seed, edit rng)
  var wrist = routine.anyone(seed)
  wrist.move(draw(edit rng, 0.8, 1.5), draw(edit rng, 90.0, 120.0) - routine.posture)
  wrist.rest(draw(edit rng, 0.5, 3.0))
  cued_at = wrist.samples.size
  wrist.rest(draw(edit rng, 0.0, 1.5))
  wrist.move(draw(edit rng, 0.8, 1.5), routine.posture - wrist.degrees)
  wrist.rest(draw(edit rng, 1.0, 3.0))
  _ = perform(edit wrist, routine.exercise, 5)
  wrist.rest(8.0)

  events = events_of(wrist, plan: [(0, :break), (cued_at, :anything)])
  check(tallies(events) == [(5, 0)] or not is_counted_alone(routine, seed, 5), "the whole set")
}

test "but getting into position before a cue doesn't cost a set its first move" {
  set_time_limit(300s)
  expect misses(try_getting_into_position, people: 600)
    == [10, 97, 149, 189, 196, 383, 451, 534, 584]
}

fn try_getting_into_position(seed: Int) {
  var rng = random.stream(seed, 5)
  routine = any_routine(seed, edit rng)
  Exercise { degrees, meters, forward, .. } = routine.exercise
  var wrist = Routine { ..routine, posture: routine.posture + degrees }.anyone(seed)
  wrist.move(1.5, -degrees, -meters, -forward)
  wrist.rest(draw(edit rng, 1.0, 3.0))
  cued_at = wrist.samples.size - (wrist.rate + 3) / 4
  _ = perform(edit wrist, routine.exercise, 5)
  wrist.rest(8.0)

  events = events_of(wrist, plan: [(0, :break), (cued_at, :anything)])
  check(tallies(events) == [(5, 0)] or not is_counted_alone(routine, seed, 5), "the whole set")
}
