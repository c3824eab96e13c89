// Averages the sensor's samples into frames, which come 25 times a second whatever its rate is.
// Exercise is far slower than that, and a fixed rate gives every later filter a fixed width.

pub const frames_per_second = 25

// One accelerometer reading, in thousandths of g, with gravity left in.
pub data Sample { x: i16, y: i16, z: i16 }

// Samples a second. Below 10, tremor can't be told from exercise.
pub type SampleRate = Int where 10 <= it <= 100_000

// The mean x, y and z of a frame's samples.
pub type Frame = [F32; 3]

pub type Framer {
  rate: SampleRate,
  // Each sample adds frames_per_second to this, and each frame takes `rate` from it.
  phase: Int = 0,
  sums: (Int, Int, Int) = (0, 0, 0),
  count: Int = 0,
}

pub fn Framer.new(rate: SampleRate) -> Framer { Framer { rate } }

// Calls emit with each frame that these samples complete. A slow sensor's sample can fill several.
pub inline fn Framer.push(edit self, samples: [Sample], emit: fn(Frame)) {
  rate = @rate
  var phase = @phase, count = @count, x = @sums.0, y = @sums.1, z = @sums.2
  for sample in samples {
    x += sample.x
    y += sample.y
    z += sample.z
    count += 1
    phase += frames_per_second
    if phase < rate { continue }

    share = 1.0 / F32(count)
    while phase >= rate {
      emit([F32(x) * share, F32(y) * share, F32(z) * share])
      phase -= rate
    }

    (x, y, z, count) = (0, 0, 0, 0)
  }

  (@phase, @count, @sums) = (phase, count, (x, y, z))
}

// The position in the stream of the sample at which a frame begins.
pub fn position_of(frame: Int, rate: SampleRate) -> Int { frame * rate / frames_per_second }

pub fn duration_of(frames: Int) -> Duration { Duration.from_ms(frames * 1000 / frames_per_second) }
