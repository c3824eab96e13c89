import math { tau }
import random

// The plain version, which takes the whole recording and works on one frame at a time.
fn plain_turns(frames: [Frame]) -> List<Turn> {
  first = frames.first() else return []
  var levels = List.filled_by(3, axis => {
    once = plain_means(without_knocks(frames.map(frame => frame[axis])), 6, 1, first[axis])
    plain_means(once, 4, 1, first[axis])
  })

  lengths = List.filled_by(frames.size, i => {
    (x, y, z) = (levels[0][i], levels[1][i], levels[2][i])
    (x * x + y * y + z * z).sqrt()
  })

  for edit level in levels {
    for i, length in lengths { level[i] *= 1000.0 / max(length, 500.0) }
  }

  weights = lengths.map(length => length.clamp(750.0, 1250.0))
  gravity = plain_means(plain_means(weights, 6, 6, 1000.0), 6, 36, 1000.0)
  levels.push(List.filled_by(frames.size, i => lengths[i] - gravity[i]))

  var turns = List<Turn>(), before: u32 = 0
  for i in 22..frames.size {
    var bits: u32 = 0
    for axis, level in reverse levels {
      flat: F32 = if axis == 3 { 6.0 } else { 14.0 }
      slope = level[i] - level[i - 6]
      bits = bits * 2 + if slope > flat { 1 } else if slope < -flat { 1 << 16 } else { 0 }
    }

    if bits == before { continue }
    before = bits
    var at_turn: [Level; 4] = [0; 4]
    for axis, level in levels { at_turn[axis] = i32(level[i - 3].to_int() else panic("NaN")) }
    turns.push(Turn { point: Point { frame: i - 11, levels: at_turn }, trends: Trends { bits } })
  }

  turns
}

fn without_knocks(values: [F32]) -> List<F32> {
  List.filled_by(values.size, i => {
    [oldest, older, a, b, middle, c, d] =
      [14, 11, 8, 6, 4, 2, 0].map(age => values[max(0, i - age)]) else panic("there are seven")

    median = [a, b, middle, c, d].sorted_by(value => value)[2]
    around = [a, b, c, d].sorted_by(value => value)
    unrest = (around[2] - around[1]) + (a - older).abs() + (older - oldest).abs()
    if (middle - median).abs() > 200.0 + unrest { median } else { middle }
  })
}

fn plain_means(values: [F32], taps: Int, step: Int, before_start: F32) -> List<F32> {
  List.filled_by(values.size, i => {
    var sum: F32 = 0.0
    for tap in 0..taps { sum += values.get(i - tap * step) else before_start }
    sum * (1.0 / F32(taps))
  })
}

fn turns_of(frames: [Frame], batch_size: Int = 10_000) -> List<Turn> {
  var filter = Filter(), found = List<Finding>()
  for batch in frames.chunks(batch_size) {
    for frame in batch { filter.push(frame, finding => found.push(finding)) }
    filter.flush(finding => found.push(finding))
  }

  // The last row may have run ahead of the frames.
  found.retain(finding => finding.frame() < filter.frontier())
  found.filter_map(finding => if finding is :turn(turn) { turn } else { none })
}

// A sine wave on z, across a steady reading on x.
fn wave(seconds: Size, hertz: F64, size: F64, steady: F64 = 1000.0) -> List<Frame> {
  List.filled_by(seconds * 25, i => {
    [F32(steady), F32(0), F32(size * (tau * hertz * F64(i) / 25.0).sin())]
  })
}

test "the vector filters agree with the plain ones, in batches of any size" (seed: u32, size: u8) {
  var rng = random.new(seed)
  spread = [8.0, 40.0, 600.0, 31_000.0][seed % 4]
  frames = List.filled_by(rng.below(1200), _ => {
    var frame: Frame = [0.0, 600.0, 800.0]
    for edit value in frame { value += F32(spread * (2.0 * rng.float() - 1.0)) }
    frame
  })

  expect turns_of(frames, Int(size) + 1) == plain_turns(frames)
}

test "they agree when a batch ends at or beside the end of a track" {
  frames = wave(65, 0.4, 200.0)
  expect turns_of(frames, each(1, 28, 29, 31, 32, 33, 511, 512, 513, 10_000)) == plain_turns(frames)
}

test "highs and lows are found where they happened" {
  // The highs are at frames 25 and 125, and the lows at 75 and 175. A reading of 400 across 1000
  // has a direction of 371.
  turns = turns_of(wave(8, 0.25, 400.0)).filter(turn => turn.trends.on(:z) is :flat)
  for peak in [25, 75, 125, 175] {
    expect turns.any(turn => (turn.point.frame - peak).abs() <= 1)
  }

  expect turns.all(turn => turn.point.level(:z).abs() > 360)
}

test "tremor makes no turns on its axis" {
  turns = turns_of(wave(10, F64(each(8..24)) / 2.0, 100.0))
  expect turns.all(turn => turn.trends.on(:z) is :flat)
}

test "a knock of up to four frames makes no turns" {
  var frames = wave(4, 0.0, 0.0)
  frames[50..50 + each(1..=4)].fill([9000.0, -4000.0, 700.0])
  expect turns_of(frames) == []
}

test "gravity is removed, even if the sensor reads it wrongly" {
  var filter = Filter()
  for frame in wave(10, 0.0, 0.0, steady: each(940.0, 1000.0, 1080.0)) {
    filter.push(frame, _ => {})
  }

  filter.flush(_ => {})
  expect filter.last_turn()?.point.level(:vertical) == 0
}
