// The rules that hold for any cues in any stream at all.
import random
import reps { Counter, Event, SetSummary }
import ../simulation/hostile { hostile_stream }
import ../simulation/wrist { Wrist }
import ./helpers/checks { expect_rules_kept }
import ./helpers/playing { events_of }
import ./helpers/streams { all_cues, any_options, any_plan, any_recording }

test "any cues in any recording keep the rules" (seed: u32) {
  expect_kept_with_cues(any_recording(seed), seed)
}

test "so do any in a hostile stream" {
  set_time_limit(300s)
  for seed in 0..300 { expect_kept_with_cues(hostile_stream(seed), seed) }
}

fn expect_kept_with_cues(wrist: Wrist, seed: Int) {
  expect_rules_kept(wrist, seed, any_plan(wrist, seed))
}

test "a cue returns what finishing would, less any partial that's still out" (seed: u32) {
  var wrist = any_recording(seed), rng = random.stream(seed, 3)
  wrist.samples.truncate(rng.below(wrist.samples.size + 1))
  var cued = Counter(wrist.rate, any_options(seed)), ended = Counter(wrist.rate, any_options(seed))
  expect cued.push(wrist.samples) == ended.push(wrist.samples)

  (returned, last) = (cued.cue(all_cues[seed % all_cues.size]), ended.finish())
  expect returned == last or returned == without_last_partial(last)
  expect cued.finish() == []
}

fn without_last_partial(events: [Event]) -> List<Event> {
  var kept = List<Event>()
  for event in events {
    if event is :set_ended(set)
        and kept.last() is some(:partial(partial))
        and partial.shortfall is :no_return {
      _ = kept.pop()
      kept.push(:set_ended(SetSummary { ..set, partials: set.partials - 1 }))
    } else {
      kept.push(event)
    }
  }

  kept
}

test "a first cue to count anything changes nothing" (seed: u32) {
  wrist = any_recording(seed)
  expect events_of(wrist, plan: [(0, :anything)]) == events_of(wrist)
}
