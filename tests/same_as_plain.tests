// The package has to give just what the plain version in plain/ does, and from the same call.
import random
import reps { Options, Sample }
import ../signal/filter { Axis, Filter, Finding }
import ../signal/frames { Framer }
import ../simulation/gym { workout }
import ../simulation/hostile { hostile_stream }
import ../simulation/wrist { Wrist }
import ./helpers/checks { events_as_in_plain }
import ./helpers/playing { in_batches }
import ./helpers/streams { any_options, any_recording }
import ./plain/filter as plain_filter
import ./plain/frames as plain_frames

test "a workout gives the plain version's events, by the second or by the sample" {
  (seed, rate) = each((0, 50), (1, 100), (2, 50), (3, 100))
  wrist = workout(seed, rate, sets: 3)
  _ = events_as_in_plain(
    in_batches(wrist, () => if seed < 2 { rate } else { 1 }),
    wrist.rate,
    Options {},
  )
  expect_same_findings(wrist)
}

test "any recording gives the plain version's events, in any batches" (seed: u32) {
  var rng = random.stream(seed, 3)
  largest = [1, 7, 60, 3000][rng.below(4)]
  wrist = any_recording(seed)
  _ = events_as_in_plain(
    in_batches(wrist, () => rng.below(largest + 1)),
    wrist.rate,
    any_options(seed),
  )
}

test "so does a hostile stream, and it has the same turns and moves" (seed: u32) {
  var rng = random.stream(seed, 3)
  largest = [1, 7, 60, 3000][rng.below(4)]
  wrist = hostile_stream(seed)
  _ = events_as_in_plain(
    in_batches(wrist, () => rng.below(largest + 1)),
    wrist.rate,
    any_options(seed),
  )
  expect_same_findings(wrist)
}

// Events hide most small differences in a level or a distance.
test "any recording has the plain version's turns and moves" (seed: u32) {
  expect_same_findings(any_recording(seed))
}

test "a set at any rate, and from a sensor with any gain, is as in the plain version" (seed: u32) {
  var rng = random.stream(seed, 3)
  var wrist = workout(seed, [10, 12, 24, 25, 26, 50, 75, 100, 104, 200][rng.below(10)], sets: 1)
  wrist.samples.truncate(wrist.samples_in(20.0 + 70.0 * rng.float()))
  percent = [30, 100, 100, 400, 3000][rng.below(5)]
  wrist.samples = wrist.samples.map(sample => amplified(sample, percent))
  _ = events_as_in_plain(
    in_batches(wrist, () => rng.below(2 * wrist.rate)),
    wrist.rate,
    any_options(seed),
  )
  expect_same_findings(wrist)
}

test "a sensor that jumps between any readings is as in the plain version" (
  readings: List<Sample>,
  hold: u8,
) {
  samples = readings.flat_map(reading => List.filled(hold, reading))
  expect_same_findings(Wrist { rate: [10, 25, 50, 100][readings.size % 4], samples })
}

// A sensor stops at the ends of its range.
fn amplified(sample: Sample, percent: Int) -> Sample {
  parts =
    [sample.x, sample.y, sample.z].map(part => i16((part * percent / 100).clamp(-32_768, 32_767)))
  Sample { x: parts[0], y: parts[1], z: parts[2] }
}

fn expect_same_findings(wrist: Wrist) { expect findings_of(wrist) == plain_findings_of(wrist) }

fn findings_of(wrist: Wrist) -> List<Text> {
  var framer = Framer(wrist.rate), filter = Filter(), found = List<Finding>()
  filter.add(edit framer, wrist.samples, finding => found.push(finding))
  filter.finish(finding => found.push(finding))
  found.map(finding => match finding {
    :turn(turn) => "{turn.point} {Axis.all.map(axis => turn.trends.on(axis))}"
    else => "{finding}"
  })
}

fn plain_findings_of(wrist: Wrist) -> List<Text> {
  var framer = plain_frames.Framer(wrist.rate), filter = plain_filter.Filter()
  var found = List<plain_filter.Finding>()
  framer.push(wrist.samples, frame => filter.push(frame, finding => found.push(finding)))
  filter.finish(finding => found.push(finding))
  found.map(finding => match finding {
    :turn(turn) => "{turn.point} {Axis.all.map(axis => turn.trends.on(axis))}"
    else => "{finding}"
  })
}
