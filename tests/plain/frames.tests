// Averages the sensor's samples into frames, which come 25 times a second whatever its rate is.
// Exercise is far slower than that, and a fixed rate gives every later filter a fixed width.
import reps

pub const frames_per_second = 25

pub type Sample = reps.Sample
pub type SampleRate = reps.SampleRate

// The mean x, y and z of a frame's samples.
pub type Frame = [F32; 3]

// Time is counted in ticks. A sample lasts frames_per_second of them, and a frame lasts `rate`.
pub type Framer {
  rate: SampleRate,
  // How much of the next frame is filled, and the sums of x, y and z over those ticks.
  ticks: Int = 0,
  sums: (Int, Int, Int) = (0, 0, 0),
}

pub fn Framer.new(rate: SampleRate) -> Framer { Framer { rate } }

// Calls emit with each frame that these samples complete. A sample that crosses the end of a frame
// is shared with the next. Giving all of it to one would make uneven frames, which beat against a
// tremor and turn it into a slow wave.
pub inline fn Framer.push(edit self, samples: [Sample], emit: fn(Frame)) {
  rate = @rate
  share = 1.0 / F32(rate)
  var ticks = @ticks, x = @sums.0, y = @sums.1, z = @sums.2
  for sample in samples {
    x += frames_per_second * Int(sample.x)
    y += frames_per_second * Int(sample.y)
    z += frames_per_second * Int(sample.z)
    ticks += frames_per_second
    while ticks >= rate {
      ticks -= rate
      (next_x, next_y, next_z) = (ticks * sample.x, ticks * sample.y, ticks * sample.z)
      emit([F32(x - next_x) * share, F32(y - next_y) * share, F32(z - next_z) * share])
      (x, y, z) = (next_x, next_y, next_z)
    }
  }

  (@ticks, @sums) = (ticks, (x, y, z))
}

// Returns how many frames end among some lost samples. After those, the next sample stands in.
pub fn Framer.skip(edit self, lost: Int, next: Sample) -> Int {
  var frames = 0, ticks = frames_per_second * lost
  while @ticks + ticks >= @rate {
    ticks -= @rate - @ticks
    (@ticks, @sums) = (0, (0, 0, 0))
    frames += 1
  }

  @ticks += ticks
  @sums = (@sums.0 + ticks * next.x, @sums.1 + ticks * next.y, @sums.2 + ticks * next.z)
  frames
}

pub fn Framer.mean_so_far(self) -> Frame? {
  if @ticks == 0 { return none }
  [F32(@sums.0) / F32(@ticks), F32(@sums.1) / F32(@ticks), F32(@sums.2) / F32(@ticks)]
}

// The position in the stream of the sample at which a frame begins.
pub fn position_of(frame: Int, rate: SampleRate) -> Int { frame * rate / frames_per_second }

pub fn duration_of(frames: Int) -> Duration { Duration.from_ms(frames * 1000 / frames_per_second) }
