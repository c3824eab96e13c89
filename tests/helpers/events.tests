// Picks out and compares the events that a counter returned.
import reps { Event, Partial, Repetition, Rest, SetStart, SetSummary, Slowing }
import ../../simulation/wrist { Wrist }

pub fn starts(events: [Event]) -> List<SetStart> {
  events.filter_map(event => if event is :set_started(start) { start } else { none })
}

pub fn repetitions(events: [Event]) -> List<Repetition> {
  events.filter_map(event => if event is :repetition(repetition) { repetition } else { none })
}

pub fn summaries(events: [Event]) -> List<SetSummary> {
  events.filter_map(event => if event is :set_ended(summary) { summary } else { none })
}

pub fn partials(events: [Event]) -> List<Partial> {
  events.filter_map(event => if event is :partial(partial) { partial } else { none })
}

// The repetitions and the partials of each set.
pub fn tallies(events: [Event]) -> List<(Int, Int)> {
  summaries(events).map(set => (set.repetitions, set.partials))
}

pub fn slowings(events: [Event]) -> List<Slowing> {
  events.filter_map(event => if event is :slowing(slowing) { slowing } else { none })
}

pub fn rests(events: [Event]) -> List<Rest> {
  events.filter_map(event => if event is :rest(rest) { rest } else { none })
}

pub fn span_of(event: Event) -> (Int, Int)? {
  match event {
    :repetition(repetition) => (repetition.start, repetition.end)
    :partial(partial) => (partial.start, partial.end)
    :set_ended(set) => (set.start, set.end)
    :set_started(_) | :slowing(_) | :rest(_) => none
  }
}

pub fn is_near(found: Duration, expected: Duration, tolerance: Duration) -> Bool {
  expected - tolerance <= found <= expected + tolerance
}

pub fn time_of(position: Int, wrist: Wrist) -> Duration {
  Duration.from_ms(position * 1000 / wrist.rate)
}

// Whether both have the same repetitions, to within this many samples.
pub fn are_timed_alike(some_events: [Event], others: [Event], samples: Int) -> Bool {
  (found, wanted) = (repetitions(some_events), repetitions(others))
  found.size == wanted.size and found.all(one => wanted.any(other => {
    one.number == other.number
      and (one.start - other.start).abs() <= samples
      and (one.end - other.end).abs() <= samples
  }))
}
