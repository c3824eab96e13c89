// Averages the sensor's samples into frames, which come 25 times a second whatever its rate is.
// Exercise is far slower than that, and a fixed rate gives every later filter a fixed width.
import ./rows { Row, lanes, row_by }

pub const frames_per_second = 25

// One accelerometer reading, in thousandths of g, with gravity left in.
pub data Sample { x: i16, y: i16, z: i16 }

// Samples a second. Below 10, tremor can't be told from exercise.
pub type SampleRate = Int where 10 <= it <= 100_000

// The mean x, y and z of a frame's samples.
pub type Frame = [F32; 3]

pub fn Sample.as_frame(self) -> Frame { [F32(@x), F32(@y), F32(@z)] }

// A frame's place in the stream, or a number of frames. That's room for over a thousand years, and
// keeps every position and distance from overflowing.
pub const most_frames = 1 << 40
pub type Frames = Int where 0 <= it <= most_frames

// A count of frames that comes from outside.
pub fn checked_frames(count: Int) -> Frames {
  Frames.of(count) else panic("a stream lasts under 1,000 years")
}

type Ticks = Int where 0 <= it < 100_000

// Time is counted in ticks. A sample lasts frames_per_second of them, and a frame lasts `rate`.
pub type Framer {
  pub readonly rate: SampleRate,
  // How much of the next frame is filled, and the sums of x, y and z over those ticks.
  pub readonly ticks: Ticks = 0,
  sums: (Int, Int, Int) = (0, 0, 0),
  // Every sample that it has been given, and a stand-in for each that was lost.
  pub readonly used: ProofOnly<List<Sample>> = proof_only([]),
} where ticks < rate
  claim is_sum_over(@sums.0, @ticks)
    and is_sum_over(@sums.1, @ticks)
    and is_sum_over(@sums.2, @ticks)
  // They only depend on the samples so far, and not on how those were split.
  claim are_sums_of(@sums, @used, @ticks)

spec fn are_sums_of(sums: (Int, Int, Int), samples: [Sample], ticks: Int) -> Bool {
  sums == latest_sums(samples, ticks)
}

// The sums of x, y and z over the last ticks of these samples.
spec fn latest_sums(samples: [Sample], ticks: Int) -> (Int, Int, Int) {
  if ticks <= 0 or samples.is_empty() { return (0, 0, 0) }
  (last, own) = (samples[samples.size - 1], min(ticks, frames_per_second))
  (x, y, z) = latest_sums(samples[..samples.size - 1], ticks - own)
  (x + own * last.x, y + own * last.y, z + own * last.z)
}

pub spec fn copies(sample: Sample, count: Int) -> [Sample] {
  if count <= 0 { [] } else { copies(sample, count - 1) + [sample] }
}

pub proof fn size_of_copies(sample: Sample, count: Size) {
  claim copies(sample, count).size == count

  if count > 0 { size_of_copies(sample, count - 1) }
}

proof fn sums_with_copies(samples: [Sample], next: Sample, count: Size, ticks: Int) {
  require ticks >= 0

  spec own = min(ticks, frames_per_second * count)
  spec earlier = latest_sums(samples, ticks - own)
  claim latest_sums(samples + copies(next, count), ticks)
    == (earlier.0 + own * next.x, earlier.1 + own * next.y, earlier.2 + own * next.z)

  if count > 0 {
    sums_with_copies(samples, next, count - 1, max(0, ticks - frames_per_second))
  }
}

spec fn is_sum_over(sum: Int, ticks: Int) -> Bool { -32_768 * ticks <= sum <= 32_768 * ticks }

pub fn Framer.new(rate: SampleRate) -> Framer { Framer { rate } }

// Does what `write` does, a frame at a time. A sample that crosses the end of a frame is shared
// with the next. Giving all of it to one would make uneven frames, which beat against a tremor and
// turn it into a slow wave.
inline fn Framer.write_singly(edit self, samples: [Sample], edit track: [F32]) -> Size {
  proved require @fits(samples.size, track.size / 4)
  claim result * @rate + @ticks == old @ticks + frames_per_second * samples.size
  claim result <= track.size / 4 and @used == old @used + samples

  rate = @rate
  share = 1.0 / F32(rate)
  var ticks: Int = @ticks, x = @sums.0, y = @sums.1, z = @sums.2
  var count: Size = 0
  for at, sample in samples {
    invariant 0 <= ticks < rate and count * rate + ticks == @ticks + frames_per_second * at

    // The sums are always those of the unfinished frame, however the samples were split.
    invariant are_sums_of((x, y, z), @used + samples[..at], ticks)

    x += frames_per_second * Int(sample.x)
    y += frames_per_second * Int(sample.y)
    z += frames_per_second * Int(sample.z)
    ticks += frames_per_second
    while ticks >= rate {
      invariant are_sums_of((x, y, z), @used + samples[..at + 1], ticks)
      invariant is_sum_over(x, ticks) and is_sum_over(y, ticks) and is_sum_over(z, ticks)

      ticks -= rate
      (next_x, next_y, next_z) = (ticks * sample.x, ticks * sample.y, ticks * sample.z)
      frame = [F32(x - next_x) * share, F32(y - next_y) * share, F32(z - next_z) * share]
      for k in 0..4 { track[4 * count + k] = frame[min(k, 2)] }
      (x, y, z) = (next_x, next_y, next_z)
      count += 1
    }
  }

  (@ticks, @sums) = (ticks, (x, y, z))
  @used = proof_only(@used + samples)
  count
}

// Passes over lost samples, and returns how many frames ended among them. In the frame that's left
// unfinished, the next sample stands in for them.
pub fn Framer.skip(edit self, lost: Size, next: Sample) -> Frames {
  claim @used == old @used + copies(next, lost) and @used.size == old @used.size + lost
  claim result * @rate + @ticks == old @ticks + frames_per_second * lost

  all = @ticks + frames_per_second * lost
  (frames, ticks) = (all / @rate, all % @rate)
  ((x, y, z), added) = if frames == 0 { (@sums, ticks - @ticks) } else { ((0, 0, 0), ticks) }
  proof sums_with_copies(@used, next, lost, ticks)
  (@ticks, @sums) = (ticks, (x + added * next.x, y + added * next.y, z + added * next.z))
  @used = proof_only(@used + copies(next, lost))
  checked_frames(frames)
}

// The mean of the frame that's unfinished, if it has begun.
pub fn Framer.mean_so_far(self) -> Frame? {
  if @ticks == 0 { return none }
  ticks = F32(@ticks)
  [F32(@sums.0) / ticks, F32(@sums.1) / ticks, F32(@sums.2) / ticks]
}

// The most samples that can come without completing more than this many frames.
pub inline fn Framer.samples_within(self, frames: Int) -> Int {
  ((frames + 1) * @rate - @ticks - 1) / frames_per_second
}

// Whether that many samples would complete no more than this many frames.
pub inline fn Framer.fits(self, samples: Size, frames: Size) -> Bool {
  @ticks + frames_per_second * samples < (frames + 1) * @rate
}

// The most samples that end no later than this many frames do. At the usual rates they end
// together, so the next batch can be made in rows.
pub inline fn Framer.batch_size(self, frames: Size) -> Size {
  (frames * @rate - @ticks) / frames_per_second
}

// Writes the frames that these samples complete, with four lanes for each, and returns how many
// there were. The fourth lane repeats z.
pub simd fn Framer.write(edit self, samples: [Sample], edit track: [F32]) -> Size {
  proved require @fits(samples.size, track.size / 4)
  claim @used == old @used + samples

  // No tick is lost or added.
  claim result * @rate + @ticks == old @ticks + frames_per_second * samples.size
  claim result <= track.size / 4

  // At the usual rates no sample is shared, so whole frames can be made a row at a time.
  (used, frames) = match if @ticks == 0 { @rate } else { 0 } {
    25 => write_rows<1>(samples, edit track)
    50 => write_rows<2>(samples, edit track)
    100 => write_rows<4>(samples, edit track)
    else => (0, 0)
  }

  @used = proof_only(@used + samples[..used])
  if used == samples.size { return frames }
  frames + @write_singly(samples[used..], edit track[4 * frames..])
}

// Returns how many samples it used, and how many frames they made. The last row may overlap.
inline fn write_rows<per_frame>(samples: [Sample], edit track: [F32]) -> (Size, Size) {
  frames = samples.size / per_frame
  if frames < 4 { return (0, 0) }
  for start in 0..frames by 4 {
    frame = min(start, frames - 4)
    row = row_of<per_frame>(samples[per_frame * frame..][..4 * per_frame])
    edit place = track[4 * frame..][..lanes]
    for k in 0..lanes { place[k] = row[k] }
  }

  (per_frame * frames, frames)
}

// Samples are weighed in pairs, which takes one instruction for a whole row.
inline fn row_of<per_frame>(samples: [Sample]) -> Row {
  require samples.size == 4 * per_frame

  second_ticks: i32 = if per_frame == 1 { 0 } else { frames_per_second }
  var sums = [i32(0); lanes]
  for pair in 0..per_frame by 2 {
    var parts = [i16(0); 2 * lanes]
    for k in 0..2 * lanes {
      parts[k] = samples[k / 8 * per_frame + pair + k % 2 % per_frame].part(k / 2 % 4)
    }

    for k in 0..lanes {
      sums[k] += i32(parts[2 * k]) * frames_per_second + i32(parts[2 * k + 1]) * second_ticks
    }
  }

  row_by(k => F32(sums[k]) * (1.0 / F32(frames_per_second * per_frame)))
}

inline fn Sample.part(self, axis: Int) -> i16 {
  if axis == 0 { @x } else if axis == 1 { @y } else { @z }
}

// The position in the stream of the sample at which a frame begins.
pub fn position_of(frame: Frames, rate: SampleRate) -> Int { frame * rate / frames_per_second }

pub fn duration_of(frames: Frames) -> Duration {
  Duration.from_ms(frames * 1000 / frames_per_second)
}
