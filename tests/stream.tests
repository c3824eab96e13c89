// The rules that hold for any stream at all, whether or not it looks like exercise.
import random
import reps { Counter, Event, Options, Sample }
import ../simulation/hostile { hostile_stream }
import ../simulation/wrist { Wrist }
import ./helpers/checks { expect_orderly }
import ./helpers/events { repetitions, tallies }
import ./helpers/playing { events_of }
import ./helpers/streams { any_options, any_recording }
import ./plain/counter { PlainCounter }

test "any split gives the same events, and gives them by the same sample" (seed: u32) {
  expect_any_split_alike(any_recording(seed), seed)
}

fn expect_any_split_alike(wrist: Wrist, seed: Int) {
  var rng = random.stream(seed, 3)
  heard = wrist.samples[..rng.below(wrist.samples.size + 1)]
  later = wrist.samples[heard.size..]

  var split = Counter(wrist.rate, any_options(seed)), events = List<Event>(), at: Size = 0
  largest = [1, 7, 60, 3000][rng.below(4)]
  while at < heard.size {
    batch = heard[at..].first_items(rng.below(largest + 1))
    events.append(split.push(batch))
    at += batch.size
  }

  var whole = Counter(wrist.rate, any_options(seed))
  expect events == whole.push(heard)
  expect split.repetitions == repetitions(events).size

  // Nothing that was announced is changed by what comes later.
  events.append(split.push(later))
  expect events + split.finish() == events_of(wrist, any_options(seed))
}

test "repetitions never overlap, and each summary tells what was announced" (seed: u32) {
  expect_orderly_events(any_recording(seed), any_options(seed))
}

fn expect_orderly_events(wrist: Wrist, options: Options) {
  expect_orderly(events_of(wrist, options), wrist, options)
}

test "a hostile stream can't crash the counter, or break those rules" {
  set_time_limit(300s)
  for seed in 0..1000 {
    wrist = hostile_stream(seed)
    expect_any_split_alike(wrist, seed)
    expect_orderly_events(wrist, any_options(seed))
  }
}

test "nor can one with the options at their limits" (seed: u32, options: Options) {
  expect_orderly_events(hostile_stream(seed), options)
}

// From 400 samples a second, a frame takes more samples than the counter can hold.
test "a fast sensor's events come by the same sample, in batches of any size" {
  set_time_limit(300s)
  var wrist = Wrist { rate: each(201, 374, 375, 400, 401, 833, 6400, 99_999, 100_000) }
  wrist.rest(1.5)
  wrist.curls(4, up: 0.8, down: 0.8)
  wrist.rest(2.0)
  wrist.squats(3)
  options = Options { opening_repetitions: 3, least_rest: 1s }

  // Each event, with how many samples it took when they came one at a time.
  var single = Counter(wrist.rate, options), heard = List<(Int, Event)>()
  for index, sample in wrist.samples {
    for event in single.push([sample]) { heard.push((index + 1, event)) }
  }

  last_events = single.finish()
  expect tallies(heard.map(((_, event)) => event) + last_events) == [(4, 0), (3, 0)]

  var rng = random.new(wrist.rate)
  for largest in [3, 40, wrist.rate / 10, 3 * wrist.rate] {
    var split = Counter(wrist.rate, options), at: Size = 0
    while at < wrist.samples.size {
      batch = wrist.samples[at..].first_items(rng.below(largest + 1))
      due = heard.filter(((needed, _)) => at < needed <= at + batch.size)
      expect split.push(batch) == due.map(((_, event)) => event)
      at += batch.size
    }

    expect split.finish() == last_events
  }
}

test "wherever a stream stops, finishing gives up the samples and events that were waiting" {
  set_time_limit(300s)
  var wrist = Wrist { rate: each(10, 50, 100) }
  wrist.rest(1.5)
  wrist.curls(4, up: 0.8, down: 0.8)
  wrist.rest(2.0)
  options = Options { opening_repetitions: 3, least_rest: 1s }

  for end in 0..=wrist.samples.size {
    var single = Counter(wrist.rate, options), plain = PlainCounter(wrist.rate, options)
    events = wrist.samples[..end].flat_map(sample => single.push([sample]))
    expect events + single.finish() == plain.push(wrist.samples[..end]) + plain.finish()
  }
}

test "a sensor that jumps between any readings is the same in any batches" (
  readings: List<Sample>,
  hold: u8,
) {
  samples = readings.flat_map(reading => List.filled(hold, reading))
  var whole = Counter(25), split = Counter(25), events = List<Event>()
  for batch in samples.chunks(3) { events.append(split.push(batch)) }
  expect events == whole.push(samples)
  expect split.finish() == whole.finish()
}

test "an empty, short or weightless stream has no events" {
  var counter = Counter(each(10, 50, 100_000))
  expect counter.push(List.filled(each(0, 1, 40, 500), Sample { x: 0, y: 0, z: 0 })) == []
  expect counter.finish() == []
}
