// Compares what was announced with what was done, and with the rules for any stream.
import reps { Counter, Event, Options, SampleRate }
import ../../simulation/wrist { Wrist }
import ../plain/counter { PlainCounter }
import ./events { repetitions, span_of, starts, tallies }
import ./exercises { Performed, perform }
import ./playing { Call, Loss, Plan, calls_for, events_of, make, split }
import ./routines { Routine }
import ./streams { any_options }
import ./survey { check }

// There's one set, with every repetition and no partial. Each covers its own way out and back, and
// is announced once it's nearly back. After the opening three, that takes at most a second more.
pub fn check_counted(wrist: Wrist, performed: [Performed]) -> List<Event> {
  var counter = Counter(wrist.rate), heard = List<(Int, Event)>(), now = 0
  for batch in wrist.samples.chunks(wrist.rate / 10) {
    for event in counter.push(batch) { heard.push((now, event)) }
    now += batch.size
  }

  events = heard.map(((_, event)) => event)
  check(tallies(events) == [(performed.size, 0)], "every repetition and no partial")
  for (at, event) in heard {
    :repetition(repetition) = event else continue
    Performed { start, far, returning, end } = performed[repetition.number - 1]
    check(start - wrist.rate < repetition.start < (start + far) / 2, "a start near the true one")
    check((returning + end) / 2 < repetition.end <= at, "an end near the true one")
    check(at > end - (end - returning) / 4, "no announcement until it's nearly back")
    check(repetition.number <= 3 or at <= end + wrist.rate, "an announcement within a second")
  }

  events
}

// Whether a set of this many is counted with no cue, when there's nothing else in the stream.
pub fn is_counted_alone(routine: Routine, seed: Int, count: Int) -> Bool {
  var wrist = routine.anyone(seed)
  _ = perform(edit wrist, routine.exercise, count)
  wrist.rest(8.0)
  tallies(events_of(wrist)) == [(count, 0)]
}

// There's one set, with no partial, and it has each repetition that no loss fell in.
pub fn check_carried_on(
  wrist: Wrist,
  performed: [Performed],
  losses: [Loss],
  options: Options = Options {},
) {
  (events, whole) = (events_of(wrist, options, losses: losses), events_of(wrist, options))
  if tallies(whole) != [(performed.size, 0)] { return }
  check(tallies(events) is [(count, 0)] and count <= performed.size, "one set and no partial")
  check(starts(events)[0].first_move == starts(whole)[0].first_move, "the right way up")
  for index, wanted in repetitions(whole) {
    Performed { start, end, .. } = performed[index]
    is_counted = repetitions(events).any(found => {
      (found.start - wanted.start).abs() < wrist.rate
        and (found.end - wanted.end).abs() < wrist.rate
    })

    check(
      is_counted or losses.any(loss => loss.at < end and loss.end() > start),
      "the other repetitions",
    )
  }
}

pub fn expect_orderly(events: [Event], wrist: Wrist, options: Options) {
  var set = 0, is_open = false, count = 0, partials = 0, counted_until = 0, up = 0s, down = 0s
  for event in events {
    expect is_open == (event is not :set_started(_) | :rest(_))
    match event {
      :set_started(start) => {
        expect start.set == set + 1 and start.start >= counted_until
        (set, is_open, count, partials, up, down) = (start.set, true, 0, 0, 0s, 0s)
      }
      :repetition(next) => {
        expect (next.set, next.number) == (set, count + 1)
        expect counted_until <= next.start <= next.turn <= next.end < wrist.samples.size
        (count, counted_until, up, down) = (next.number, next.end, up + next.up, down + next.down)
      }
      :partial(partial) => {
        expect partial.set == set
        expect counted_until <= partial.start <= partial.end < wrist.samples.size
        partials += 1
      }
      :slowing(slowing) => expect (slowing.set, slowing.repetition) == (set, count - 1)
      :set_ended(summary) => {
        expect (summary.set, summary.repetitions, summary.partials) == (set, count, partials)
        expect (summary.up, summary.down) == (up, down)
        expect count >= options.opening_repetitions
        is_open = false
      }
      :rest(rest) => expect rest.after_set == set and counted_until <= rest.start <= rest.end
    }
  }

  expect not is_open
}

// Every call has to return just what the plain version's does. Returns all of their events.
pub fn events_as_in_plain(calls: [Call], rate: SampleRate, options: Options) -> List<Event> {
  var counter = Counter(rate, options), plain = PlainCounter(rate, options), events = List<Event>()
  for call in calls {
    returned = make(call, edit counter)
    expect returned == match call {
      :push(samples) => plain.push(samples)
      :lose(count) => plain.lose(count)
      :cue(cue) => plain.cue(cue)
    }

    events.append(returned)
  }

  expect counter.repetitions == repetitions(events).size
  last = counter.finish()
  expect last == plain.finish()
  events + last
}

// The rules that hold for any stream. The seed picks its options, and a way to split it.
pub fn expect_rules_kept(wrist: Wrist, seed: Int, plan: Plan, losses: [Loss] = []) {
  options = any_options(seed)
  events = events_of(wrist, options, plan, losses)
  calls = split(calls_for(wrist, losses, plan), seed)
  expect events_as_in_plain(calls, wrist.rate, options) == events
  expect_orderly(events, wrist, options)
  for event in events {
    (start, end) = span_of(event) else continue
    expect not plan.any(((position, _)) => start < position < end)
    expect plan.last_where(((position, _)) => position <= start) is not some((_, :break))
  }
}
