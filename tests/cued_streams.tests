// The rules that hold for any cues in any stream at all.
import random
import reps { Counter, Cue, Event, Options, SetSummary }
import ../simulation/hostile { hostile_stream }
import ../simulation/wrist { Wrist }
import ./guided { Plan, follow, only }
import ./helpers { events_of, repetitions }
import ./plain/counter { PlainCounter }
import ./stream { any_options, any_recording, expect_orderly }

const all_cues: List<Cue> = [
  :anything,
  :anything,
  :break,
  only(:turn),
  only(:turn, :down),
  only(:lift),
  only(:level, :down),
]

// Some cues come together, or just a few samples apart.
pub fn any_plan(wrist: Wrist, seed: Int) -> Plan {
  var rng = random.stream(seed, 8), plan: Plan = [], at = 0
  loop {
    at += rng.below([1, 12, 4 * wrist.rate, 40 * wrist.rate, 60 * wrist.rate][rng.below(5)])
    if at > wrist.samples.size { return plan }
    plan.push((at, all_cues[rng.below(all_cues.size)]))
  }
}

test "any cues in any recording keep the rules" (seed: u32) {
  expect_rules_kept(any_recording(seed), seed)
}

test "so do any in a hostile stream" {
  set_time_limit(300s)
  for seed in 0..300 { expect_rules_kept(hostile_stream(seed), seed) }
}

fn expect_rules_kept(wrist: Wrist, seed: Int) {
  (plan, options) = (any_plan(wrist, seed), any_options(seed))
  events = follow(wrist, plan, options).events
  expect events_in_any_batches(wrist, plan, seed) == events
  expect_orderly(events, wrist, options)
  for event in events {
    (start, end) = span_of(event) else continue
    expect not plan.any(((position, _)) => start < position < end)
    expect plan.last_where(((position, _)) => position <= start) is not some((_, :break))
  }
}

// Every call has to return just what the plain version's does.
fn events_in_any_batches(wrist: Wrist, plan: Plan, seed: Int) -> List<Event> {
  options = any_options(seed)
  var counter = Counter(wrist.rate, options), plain = PlainCounter(wrist.rate, options)
  var rng = random.stream(seed, 3), events = List<Event>(), at = 0
  largest = [1, 7, 60, 3000][rng.below(4)]
  for stage in 0..=plan.size {
    position = plan.get(stage).map(((position, _)) => position) else wrist.samples.size
    while at < position {
      batch = wrist.samples[at..position].first_items(rng.below(largest + 1))
      returned = counter.push(batch)
      expect returned == plain.push(batch)
      events.append(returned)
      at += batch.size
    }

    (_, cue) = plan.get(stage) else break
    returned = counter.cue(cue)
    expect returned == plain.cue(cue)
    events.append(returned)
  }

  expect counter.repetitions == repetitions(events).size
  last = counter.finish()
  expect last == plain.finish()
  events + last
}

pub fn span_of(event: Event) -> (Int, Int)? {
  match event {
    :repetition(repetition) => (repetition.start, repetition.end)
    :partial(partial) => (partial.start, partial.end)
    :set_ended(set) => (set.start, set.end)
    :set_started(_) | :slowing(_) | :rest(_) => none
  }
}

test "a cue returns what finishing would, less any partial that's still out" (seed: u32) {
  var wrist = any_recording(seed), rng = random.stream(seed, 3)
  wrist.samples.truncate(rng.below(wrist.samples.size + 1))
  var cued = Counter(wrist.rate, any_options(seed)), ended = Counter(wrist.rate, any_options(seed))
  expect cued.push(wrist.samples) == ended.push(wrist.samples)

  (returned, last) = (cued.cue(all_cues[seed % all_cues.size]), ended.finish())
  expect returned == last or returned == without_last_partial(last)
  expect cued.finish() == []
}

fn without_last_partial(events: [Event]) -> List<Event> {
  var kept = List<Event>()
  for event in events {
    if event is :set_ended(set)
        and kept.last() is some(:partial(partial))
        and partial.shortfall is :no_return {
      _ = kept.pop()
      kept.push(:set_ended(SetSummary { ..set, partials: set.partials - 1 }))
    } else {
      kept.push(event)
    }
  }

  kept
}

test "a first cue to count anything changes nothing" (seed: u32) {
  wrist = any_recording(seed)
  expect follow(wrist, [(0, :anything)]).events == events_of(wrist)
}
