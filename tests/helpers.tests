import reps { Counter, Event, Options, Partial, Repetition, SetStart, SetSummary, Slowing }
import ../simulation/wrist { Wrist }

// Someone who has been standing still for three seconds.
pub fn ready(seed: Int) -> Wrist {
  var wrist = Wrist.anyone(seed)
  wrist.rest(3.0)
  wrist
}

pub fn events_of(wrist: Wrist, options: Options = Options {}) -> List<Event> {
  var counter = Counter(wrist.rate, options)
  events = counter.push(wrist.samples)
  events + counter.finish()
}

// The number of repetitions in each set.
pub fn counts(wrist: Wrist, options: Options = Options {}) -> List<Int> {
  summaries(events_of(wrist, options)).map(set => set.repetitions)
}

pub fn starts(events: [Event]) -> List<SetStart> {
  events.filter_map(event => if event is :set_started(start) { start } else { none })
}

pub fn repetitions(events: [Event]) -> List<Repetition> {
  events.filter_map(event => if event is :repetition(repetition) { repetition } else { none })
}

pub fn summaries(events: [Event]) -> List<SetSummary> {
  events.filter_map(event => if event is :set_ended(summary) { summary } else { none })
}

pub fn partials(events: [Event]) -> List<Partial> {
  events.filter_map(event => if event is :partial(partial) { partial } else { none })
}

// The repetitions and the partials of each set.
pub fn tallies(events: [Event]) -> List<(Int, Int)> {
  summaries(events).map(set => (set.repetitions, set.partials))
}

pub fn slowings(events: [Event]) -> List<Slowing> {
  events.filter_map(event => if event is :slowing(slowing) { slowing } else { none })
}

pub fn is_near(found: Duration, expected: Duration, tolerance: Duration) -> Bool {
  expected - tolerance <= found <= expected + tolerance
}

pub fn time_of(position: Int, wrist: Wrist) -> Duration {
  Duration.from_ms(position * 1000 / wrist.rate)
}
