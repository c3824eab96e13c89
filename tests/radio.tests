// Helpers for recordings that lose some samples on their way to the app.
import random
import reps { Counter, Cue, Event, Options, Sample }
import ../simulation/wrist { Wrist }
import ./exercises { Exercise, Performed, perform }
import ./guided { Plan, Routine, any_routine, curl, each_style, row, squat }
import ./helpers { events_of, repetitions, starts, tallies }
import ./survey { check }

// So many samples of a recording are never given, from this position on.
pub data Loss { at: Int, count: Int }

pub fn Loss.end(self) -> Int { @at + @count }

// One of the app's calls.
pub type Call = push(List<Sample>) | lose(Int) | cue(Cue)

// The losses are in order, and a cue may come in the middle of one.
pub fn calls_for(wrist: Wrist, losses: [Loss], plan: Plan = []) -> List<Call> {
  edges = losses.flat_map(loss => [loss.at, loss.end()]) + plan.map(((position, _)) => position)
  var calls = List<Call>(), at = 0, cues = 0
  for edge in edges.sorted() + [wrist.samples.size] {
    is_lost = losses.any(loss => loss.at <= at < loss.end())
    if edge > at {
      calls.push(if is_lost { :lose(edge - at) } else { :push(wrist.samples[at..edge]) })
    }

    at = edge
    while plan.get(cues) is some((position, cue)) and position == at {
      calls.push(:cue(cue))
      cues += 1
    }
  }

  calls
}

// The same stream, in smaller batches and reports. Some of each are empty.
pub fn split(calls: [Call], seed: Int) -> List<Call> {
  var rng = random.stream(seed, 3), parts = List<Call>()
  largest = [1, 7, 60, 3000][rng.below(4)]
  for call in calls {
    size = match call {
      :push(samples) => samples.size
      :lose(count) => count
      :cue(_) => {
        parts.push(call)
        continue
      }
    }

    var at = 0
    while at < size {
      count = min(size - at, rng.below(largest + 1))
      parts.push(if call is :push(samples) { :push(samples[at..at + count]) } else { :lose(count) })
      if rng.chance(0.05) {
        parts.push(if rng.chance(0.5) { :lose(0) } else { :push([]) })
      }

      at += count
    }
  }

  parts
}

pub fn make(call: Call, edit counter: Counter) -> List<Event> {
  match call {
    :push(samples) => counter.push(samples)
    :lose(count) => counter.lose(count)
    :cue(cue) => counter.cue(cue)
  }
}

pub fn events_with(
  wrist: Wrist,
  losses: [Loss],
  plan: Plan = [],
  options: Options = Options {},
) -> List<Event> {
  var counter = Counter(wrist.rate, options)
  events = calls_for(wrist, losses, plan).flat_map(call => make(call, edit counter))
  events + counter.finish()
}

// The ticket's curls, squats and rows in each style, from a perfect sensor. Each comes with a wrist
// that's ready for it.
pub fn each_exercise() -> (Wrist, Exercise) {
  (exercise, posture) = each((curl, 10.0), (squat, 180.0), (row, 90.0))
  (each_style(posture), exercise)
}

pub fn each_set_of_ten() -> Wrist { each_two_fives(apart: 0.0) }

// There are this many more still seconds than usual after the fifth.
pub fn each_two_fives(apart: F64) -> Wrist {
  var (wrist, exercise) = each_exercise()
  _ = perform(edit wrist, exercise, 5)
  wrist.rest(apart)
  _ = perform(edit wrist, exercise, 5)
  wrist.rest(8.0)
  wrist
}

// Someone doing any exercise whose halves take a second or more.
pub fn any_unhurried(seed: Int, edit rng: random.Rng) -> Routine {
  var routine = any_routine(seed, edit rng)
  routine.exercise.out = max(1.0, routine.exercise.out)
  routine.exercise.back = max(1.0, routine.exercise.back)
  routine
}

// There's one set, with no partial, and it has each repetition that no loss fell in.
pub fn check_carried_on(
  wrist: Wrist,
  performed: [Performed],
  losses: [Loss],
  options: Options = Options {},
) {
  (events, whole) = (events_with(wrist, losses, options: options), events_of(wrist, options))
  if tallies(whole) != [(performed.size, 0)] { return }
  check(tallies(events) is [(count, 0)] and count <= performed.size, "one set and no partial")
  check(starts(events)[0].first_move == starts(whole)[0].first_move, "the right way up")
  for index, wanted in repetitions(whole) {
    Performed { start, end, .. } = performed[index]
    is_counted = repetitions(events).any(found => {
      (found.start - wanted.start).abs() < wrist.rate
        and (found.end - wanted.end).abs() < wrist.rate
    })

    check(
      is_counted or losses.any(loss => loss.at < end and loss.end() > start),
      "the other repetitions",
    )
  }
}

// Whether both have the same repetitions, to within this many samples.
pub fn are_timed_alike(some_events: [Event], others: [Event], samples: Int) -> Bool {
  (found, wanted) = (repetitions(some_events), repetitions(others))
  found.size == wanted.size and found.all(one => wanted.any(other => {
    one.number == other.number
      and (one.start - other.start).abs() <= samples
      and (one.end - other.end).abs() <= samples
  }))
}
