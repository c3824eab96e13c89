// The rules that hold for any cues in any stream at all.
import random
import reps { Counter, Event, SetSummary }
import ../simulation/hostile { hostile_stream }
import ../simulation/wrist { Wrist }
import ./helpers/checks { expect_orderly }
import ./helpers/events { repetitions, span_of }
import ./helpers/playing { Plan, events_of }
import ./helpers/streams { all_cues, any_options, any_plan, any_recording }
import ./plain/counter { PlainCounter }

test "any cues in any recording keep the rules" (seed: u32) {
  expect_rules_kept(any_recording(seed), seed)
}

test "so do any in a hostile stream" {
  set_time_limit(300s)
  for seed in 0..300 { expect_rules_kept(hostile_stream(seed), seed) }
}

fn expect_rules_kept(wrist: Wrist, seed: Int) {
  (plan, options) = (any_plan(wrist, seed), any_options(seed))
  events = events_of(wrist, options, plan)
  expect events_in_any_batches(wrist, plan, seed) == events
  expect_orderly(events, wrist, options)
  for event in events {
    (start, end) = span_of(event) else continue
    expect not plan.any(((position, _)) => start < position < end)
    expect plan.last_where(((position, _)) => position <= start) is not some((_, :break))
  }
}

// Every call has to return just what the plain version's does.
fn events_in_any_batches(wrist: Wrist, plan: Plan, seed: Int) -> List<Event> {
  options = any_options(seed)
  var counter = Counter(wrist.rate, options), plain = PlainCounter(wrist.rate, options)
  var rng = random.stream(seed, 3), events = List<Event>(), at = 0
  largest = [1, 7, 60, 3000][rng.below(4)]
  for stage in 0..=plan.size {
    position = plan.get(stage).map(((position, _)) => position) else wrist.samples.size
    while at < position {
      batch = wrist.samples[at..position].first_items(rng.below(largest + 1))
      returned = counter.push(batch)
      expect returned == plain.push(batch)
      events.append(returned)
      at += batch.size
    }

    (_, cue) = plan.get(stage) else break
    returned = counter.cue(cue)
    expect returned == plain.cue(cue)
    events.append(returned)
  }

  expect counter.repetitions == repetitions(events).size
  last = counter.finish()
  expect last == plain.finish()
  events + last
}

test "a cue returns what finishing would, less any partial that's still out" (seed: u32) {
  var wrist = any_recording(seed), rng = random.stream(seed, 3)
  wrist.samples.truncate(rng.below(wrist.samples.size + 1))
  var cued = Counter(wrist.rate, any_options(seed)), ended = Counter(wrist.rate, any_options(seed))
  expect cued.push(wrist.samples) == ended.push(wrist.samples)

  (returned, last) = (cued.cue(all_cues[seed % all_cues.size]), ended.finish())
  expect returned == last or returned == without_last_partial(last)
  expect cued.finish() == []
}

fn without_last_partial(events: [Event]) -> List<Event> {
  var kept = List<Event>()
  for event in events {
    if event is :set_ended(set)
        and kept.last() is some(:partial(partial))
        and partial.shortfall is :no_return {
      _ = kept.pop()
      kept.push(:set_ended(SetSummary { ..set, partials: set.partials - 1 }))
    } else {
      kept.push(event)
    }
  }

  kept
}

test "a first cue to count anything changes nothing" (seed: u32) {
  wrist = any_recording(seed)
  expect events_of(wrist, plan: [(0, :anything)]) == events_of(wrist)
}
