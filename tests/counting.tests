import reps { Counter, Options }
import ../counting/options { OpeningRepetitions }
import ../simulation/wrist { Wrist }
import ./helpers/events { is_near, repetitions, starts, summaries, time_of }
import ./helpers/people { ready }
import ./helpers/playing { counts, events_of }
import ./helpers/survey { Miss, check, misses }

test "anyone's curls and squats are counted, and up is told from down" (seed: u32) {
  var wrist = ready(seed)
  wrist.curls(6)
  wrist.rest(10.0)
  wrist.squats(5)
  wrist.rest(1.0)

  events = events_of(wrist)
  expect summaries(events).map(set => set.repetitions) == [6, 5]
  expect starts(events).map(set => set.first_move) == [:up, :down]
  expect starts(events).map(set => set.axis is :vertical) == [false, true]
}

test "pauses at either end don't change the count" (seed: u32, holds: Bool, squats: Bool) {
  var wrist = ready(seed)
  (degrees, meters) = if squats { (0.0, -0.45) } else { (130.0, 0.0) }
  for _ in 0..5 {
    wrist.move(1.2, degrees, meters)
    if holds { wrist.rest(2.0) }
    wrist.move(1.2, -degrees, -meters)
    wrist.rest(1.5)
  }

  expect counts(wrist) == [5]
}

test "the axis that moves most is picked" {
  (pitch, roll, axis) = each((0.0, 0.0, reps.Axis.x), (1.57, 0.0, :y), (1.57, 1.57, :z))
  var wrist = Wrist { pitch, roll }
  wrist.rest(1.0)
  wrist.curls(4)
  expect starts(events_of(wrist)).map(set => set.axis) == [axis]
}

test "a repetition's positions and times are within 0.3 seconds" {
  var wrist = Wrist { rate: each(10, 20, 50, 104, 800) }
  for _ in 0..4 {
    wrist.rest(2.0)
    wrist.move(1.0, 100.0)
    wrist.rest(1.0)
    wrist.move(2.0, -100.0)
  }

  wrist.rest(1.0)
  found = repetitions(events_of(wrist))
  expect found.size == 4
  for index, repetition in found {
    expect is_near(time_of(repetition.start, wrist), 6s * index + 2s, 300ms)
    expect is_near(time_of(repetition.turn, wrist), 6s * index + 3s, 300ms)
    expect is_near(time_of(repetition.end, wrist), 6s * index + 6s, 300ms)
    expect is_near(repetition.up, 1s, 300ms)
    expect is_near(repetition.hold, 1s, 300ms)
    expect is_near(repetition.down, 2s, 300ms)
  }
}

test "a repetition is announced after its return, and within a second" (seed: u32) {
  var wrist = ready(seed)
  wrist.curls(3)
  wrist.move(1.0, 130.0)
  wrist.move(1.0, -40.0)
  wrist.rest(1.0)
  var counter = Counter(wrist.rate)
  _ = counter.push(wrist.samples)
  expect counter.repetitions == 3

  pushed = wrist.samples.size
  wrist.move(1.0, -90.0)
  wrist.rest(1.0)
  _ = counter.push(wrist.samples[pushed..])
  expect counter.repetitions == 4
}

test "a stream that stops as the last repetition does still counts it" (seed: u32) {
  var wrist = ready(seed)
  wrist.curls(3)
  expect counts(wrist) == [3]
}

test "a set takes just as many repetitions as the options say" {
  (opening_repetitions, is_turn) = (each(3, 4, 100), each(false, true))
  for count in [opening_repetitions - 1, opening_repetitions] {
    var wrist = ready(1)
    if is_turn { wrist.curls(count) } else { wrist.squats(count) }
    wrist.rest(1.0)
    found = counts(wrist, Options { opening_repetitions })
    expect if count < opening_repetitions { found == [] } else { found == [count] }
  }
}

test "an opening is 3 to 100 repetitions" {
  expect [1, 2, 3, 100, 101].filter(count => OpeningRepetitions.of(count) is not none) == [3, 100]
}

test "a long pause separates two sets, and a short one doesn't" {
  var wrist = ready(2)
  for pause in [5.0, 7.0, 1.0] {
    wrist.curls(3)
    wrist.rest(pause)
  }

  expect counts(wrist) == [6, 3]
  expect counts(wrist, Options { least_rest: 10s }) == [9]
}

test "a change of exercise starts a new set, and loses nothing" (seed: u32) {
  var wrist = ready(seed)
  wrist.squats(4)
  wrist.rest(1.0)
  wrist.curls(5)
  wrist.rest(1.0)
  expect counts(wrist) == [4, 5]
  expect counts(wrist, Options { least_rest: 1m }) == [4, 5]
}

test "the app can say which way a repetition begins" {
  var wrist = ready(3)
  wrist.curls(3, up: 1.0, down: 2.0)
  [set] = summaries(events_of(wrist, Options { first_move: :down })) else panic("one set")
  expect set.up > set.down
}

// This tremor once beat against uneven frames, and the wave was taken for the push of a lift.
test "a strong tremor at 32 samples a second doesn't turn a set upside down" {
  var wrist = ready(33)
  wrist.squats(4)
  wrist.rest(1.0)
  expect wrist.rate == 32
  expect starts(events_of(wrist)).map(set => set.first_move) == [:down]
}

test "a set that's only just slow enough to open keeps all of its repetitions" {
  var wrist = ready(458)
  wrist.curls(8, up: 0.75, down: 0.75)
  wrist.rest(1.0)
  expect counts(wrist) == [8]
}

test "a rest runs from the end of one set to the start of the next" {
  set_time_limit(300s)
  expect misses(try_a_rest) == []
}

fn try_a_rest(seed: Int) {
  var wrist = ready(seed)
  wrist.curls(3)
  wrist.rest(30.0)
  wrist.squats(3)
  wrist.rest(10.0)

  events = events_of(wrist)
  rests = events.filter_map(event => if event is :rest(rest) { rest } else { none })
  ([rest], [curls, squats]) = (rests, summaries(events)) else fail Miss { expected: "one rest" }
  check(
    (rest.after_set, rest.start, rest.end) == (1, curls.end, squats.start),
    "a rest from set to set",
  )
  check(is_near(rest.duration, 30s, 1s), "about 30 seconds")
  check(
    is_near(rest.duration, time_of(rest.end - rest.start, wrist), 40ms),
    "a time that fits its positions",
  )
}

test "the frames that are still in the filter are used when the stream ends" {
  var wrist = ready(191)
  wrist.curls(6)
  expect counts(wrist) == [6]
}
