// The rules that hold for any losses and cues in any stream at all.
import reps { Counter, Event }
import ../simulation/hostile { hostile_stream }
import ../simulation/wrist { Wrist }
import ./helpers/checks { expect_orderly }
import ./helpers/events { repetitions, span_of }
import ./helpers/playing { Call, Plan, calls_for, events_of, make, split }
import ./helpers/streams { any_losses, any_options, any_plan, any_recording }
import ./plain/counter { PlainCounter }

test "any losses in any recording keep the rules" (seed: u32) {
  expect_rules_kept(any_recording(seed), seed)
}

test "so do any in a hostile stream" {
  set_time_limit(300s)
  for seed in 0..300 { expect_rules_kept(hostile_stream(seed), seed) }
}

fn expect_rules_kept(wrist: Wrist, seed: Int) {
  plan: Plan = if seed % 2 == 0 { any_plan(wrist, seed) } else { [] }
  (losses, options) = (any_losses(wrist, seed), any_options(seed))
  events = events_of(wrist, options, plan, losses)
  expect events_as_in_plain(wrist, split(calls_for(wrist, losses, plan), seed), seed) == events
  expect_orderly(events, wrist, options)
  for event in events {
    (start, end) = span_of(event) else continue
    expect not plan.any(((position, _)) => start < position < end)
    expect plan.last_where(((position, _)) => position <= start) is not some((_, :break))
  }
}

// Every call has to return just what the plain version's does.
fn events_as_in_plain(wrist: Wrist, calls: [Call], seed: Int) -> List<Event> {
  options = any_options(seed)
  var counter = Counter(wrist.rate, options), plain = PlainCounter(wrist.rate, options)
  var events = List<Event>()
  for call in calls {
    returned = make(call, edit counter)
    expect returned == match call {
      :push(samples) => plain.push(samples)
      :lose(count) => plain.lose(count)
      :cue(cue) => plain.cue(cue)
    }

    events.append(returned)
  }

  expect counter.repetitions == repetitions(events).size
  last = counter.finish()
  expect last == plain.finish()
  events + last
}
