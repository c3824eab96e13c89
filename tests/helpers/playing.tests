// Plays a recording to a counter, with any cues and losses.
import random
import reps { Counter, Cue, Direction, Event, Kind, Options, Sample, SampleRate }
import ../../simulation/wrist { Wrist }
import ./events { summaries }

// Each cue comes with its position, and they're in order.
pub type Plan = List<(Int, Cue)>

pub fn only(kind: Kind, first_move: Direction? = none) -> Cue {
  :exercise(reps.Exercise { kind, first_move })
}

// So many samples of a recording are never given, from this position on.
pub data Loss { at: Int, count: Int }

pub fn Loss.end(self) -> Int { @at + @count }

// One of the app's calls.
pub type Call = push(List<Sample>) | lose(Int) | cue(Cue)

// The losses are in order, and a cue may come in the middle of one.
pub fn calls_for(wrist: Wrist, losses: [Loss], plan: Plan = []) -> List<Call> {
  edges = losses.flat_map(loss => [loss.at, loss.end()]) + plan.map(((position, _)) => position)
  var calls = List<Call>(), at = 0, cues = 0
  for edge in edges.sorted() + [wrist.samples.size] {
    is_lost = losses.any(loss => loss.at <= at < loss.end())
    if edge > at {
      calls.push(if is_lost { :lose(edge - at) } else { :push(wrist.samples[at..edge]) })
    }

    at = edge
    while plan.get(cues) is some((position, cue)) and position == at {
      calls.push(:cue(cue))
      cues += 1
    }
  }

  calls
}

// A whole recording, in batches of these sizes.
pub fn in_batches(wrist: Wrist, batch_size: fn() -> Size) -> List<Call> {
  var calls = List<Call>(), at: Size = 0
  while at < wrist.samples.size {
    batch = wrist.samples[at..].first_items(batch_size())
    calls.push(:push(batch))
    at += batch.size
  }

  calls
}

// The same stream, in smaller batches and reports. Some of each are empty.
pub fn split(calls: [Call], seed: Int) -> List<Call> {
  var rng = random.stream(seed, 3), parts = List<Call>()
  largest = [1, 7, 60, 3000][rng.below(4)]
  for call in calls {
    size = match call {
      :push(samples) => samples.size
      :lose(count) => count
      :cue(_) => {
        parts.push(call)
        continue
      }
    }

    var at = 0
    while at < size {
      count = min(size - at, rng.below(largest + 1))
      parts.push(if call is :push(samples) { :push(samples[at..at + count]) } else { :lose(count) })
      if rng.chance(0.05) {
        parts.push(if rng.chance(0.5) { :lose(0) } else { :push([]) })
      }

      at += count
    }
  }

  parts
}

pub fn make(call: Call, edit counter: Counter) -> List<Event> {
  match call {
    :push(samples) => counter.push(samples)
    :lose(count) => counter.lose(count)
    :cue(cue) => counter.cue(cue)
  }
}

// What each call returns from a new counter, and then what `finish` does.
fn answers_to(calls: [Call], rate: SampleRate, options: Options) -> List<List<Event>> {
  var counter = Counter(rate, options)
  answers = calls.map(call => make(call, edit counter))
  answers + [counter.finish()]
}

// All of a recording's events, with these cues and losses.
pub fn events_of(
  wrist: Wrist,
  options: Options = Options {},
  plan: Plan = [],
  losses: [Loss] = [],
) -> List<Event> {
  answers_to(calls_for(wrist, losses, plan), wrist.rate, options).flat_map(events => events)
}

// Just those that each cue returns.
pub fn events_at_cues(
  wrist: Wrist,
  plan: Plan,
  options: Options = Options {},
) -> List<List<Event>> {
  calls = calls_for(wrist, [], plan)
  answers = answers_to(calls, wrist.rate, options)
  var at_cues = List<List<Event>>()
  for index, call in calls {
    if call is :cue(_) { at_cues.push(answers[index]) }
  }

  at_cues
}

// The number of repetitions in each set.
pub fn counts(wrist: Wrist, options: Options = Options {}) -> List<Int> {
  summaries(events_of(wrist, options)).map(set => set.repetitions)
}
