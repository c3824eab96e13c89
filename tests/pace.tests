import reps { Options, Slowing }
import ./helpers/events { repetitions, slowings, tallies }
import ./helpers/exercises { each_exercise, perform, slower }
import ./helpers/people { ready }
import ./helpers/playing { counts, events_of }

test "slowing is noted once, where it began, and the slow repetitions count" (
  seed: u32,
  squats: Bool,
) {
  var wrist = ready(seed)
  if squats { wrist.squats(5) } else { wrist.curls(5) }
  if squats { wrist.squats(4, down: 1.8, up: 1.8) } else { wrist.curls(4, up: 2.0, down: 1.7) }
  wrist.rest(1.0)

  events = events_of(wrist)
  expect repetitions(events).size == 9
  expect slowings(events)
    == [Slowing { set: 1, repetition: 6, start: repetitions(events)[5].start }]
  expect slowings(events_of(wrist, Options { slowing_percent: 200 })) == []
}

test "halves that take half as long again are slow by 30 percent, and not by 70" {
  var (wrist, exercise) = each_exercise()
  _ = perform(edit wrist, exercise, 4)
  _ = perform(edit wrist, slower(exercise, 1.5), 4)
  wrist.rest(8.0)

  expect tallies(events_of(wrist)) == [(8, 0)]
  (slowing_percent, named) = each<(Int, List<Int>)>((30, [5]), (70, []))
  events = events_of(wrist, Options { slowing_percent })
  expect tallies(events) == [(8, 0)]
  expect slowings(events).map(slowing => slowing.repetition) == named
}

test "longer pauses are a slower pace too" (seed: u32) {
  var wrist = ready(seed)
  wrist.curls(4)
  for _ in 0..2 {
    wrist.rest(1.5)
    wrist.curls(1)
  }

  expect slowings(events_of(wrist)).map(slowing => slowing.repetition) == [5]
}

test "steady sets never slow, even if the second is slower than the first" (seed: u32) {
  var wrist = ready(seed)
  wrist.squats(10)
  wrist.rest(10.0)
  wrist.curls(10, up: 2.0, down: 2.0)
  wrist.rest(1.0)
  expect slowings(events_of(wrist)) == []
}

test "the first slow squat isn't measured against the brake of a fast one" {
  var wrist = ready(29)
  wrist.squats(5)
  wrist.squats(4, down: 1.8, up: 1.8)
  wrist.rest(1.0)
  expect counts(wrist) == [9]
}

test "a wobble at the top of a curl isn't slowing" {
  var wrist = ready(256_961_602)
  wrist.squats(10)
  wrist.rest(10.0)
  wrist.curls(10, up: 2.0, down: 2.0)
  wrist.rest(1.0)
  expect slowings(events_of(wrist)) == []
}

test "a slow squat whose force levels off at the bottom is still full" {
  var wrist = ready(3_576_652_794)
  wrist.squats(5)
  wrist.squats(4, down: 1.8, up: 1.8)
  wrist.rest(1.0)
  expect counts(wrist) == [9]
}
