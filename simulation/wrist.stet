// A simulated wrist, which makes the recordings for the demo, the benchmark and the tests.
//
// The arm turns about a joint, which itself moves up and down or forward and back. The sensor reads
// gravity and the acceleration from both, with noise and tremor on top.
import math { pi, tau }
import random
import ../signal/frames { Sample, SampleRate }

const gravity = 9.81

// A `swinging` move accelerates hardest at its ends, like a pendulum. A `deliberate` one starts and
// ends with no acceleration, on the minimum-jerk path that people follow when they reach.
pub type Style = swinging | deliberate

pub data Wrist {
  rate: SampleRate = 50,
  style: Style = :swinging,
  rng: random.Rng = random.new(1),
  // These three are in thousandths of g. The offset is the sensor's steady error on each axis.
  noise: F64 = 6.0,
  tremor: F64 = 20.0,
  offset: F64 = 0.0,
  tremor_hertz: F64 = 9.0,
  // How the sensor is turned on the arm, in radians.
  pitch: F64 = 0.0,
  roll: F64 = 0.0,
  yaw: F64 = 0.0,
  // How far the sensor is from the joint, which is the elbow unless the arm is straight.
  arm_meters: F64 = 0.28,
  // The forearm's angle from hanging straight down.
  degrees: F64 = 10.0,
  samples: List<Sample> = [],
}

// Someone with a style, a tremor and a sensor of their own, which may face any way.
pub fn Wrist.anyone(seed: Int) -> Wrist {
  var rng = random.new(seed)
  Wrist {
    rate: [25, 32, 50, 100][rng.below(4)],
    style: Style.all[rng.below(2)],
    noise: 8.0 * rng.float(),
    tremor: 40.0 * rng.float(),
    offset: 30.0 * rng.float() - 15.0,
    tremor_hertz: 4.0 + 8.0 * rng.float(),
    pitch: tau * rng.float(),
    roll: tau * rng.float(),
    rng: random.stream(seed, 1),
  }
}

// Turns the arm upward by `degrees`, and carries it up by `meters` and level by `forward` meters.
pub fn Wrist.move(
  edit self,
  seconds: F64,
  degrees: F64 = 0.0,
  meters: F64 = 0.0,
  forward: F64 = 0.0,
) {
  count = @samples_in(seconds)
  for i in 0..count {
    (done, speed, acceleration) = @style.path((F64(i) + 0.5) / F64(count))
    angle = (@degrees + degrees * done).to_radians()
    spin = degrees.to_radians() * speed / seconds
    spin_up = degrees.to_radians() * acceleration / (seconds * seconds)
    weight = gravity + meters * acceleration / (seconds * seconds)
    @feel(angle, spin, spin_up, weight, thrust: forward * acceleration / (seconds * seconds))
  }

  @degrees += degrees
}

// The arm swings by `degrees` each way, once in `seconds`. The body bobs by `meters` each way at
// twice that rate, and is `phase` radians ahead.
pub data Gait { degrees: F64 = 20.0, seconds: F64 = 1.1, meters: F64 = 0.02, phase: F64 = 0.0 }

// Swings a straight arm about where it is. It eases in over the first second, and out over the
// last.
pub fn Wrist.walk(edit self, seconds: F64, gait: Gait = Gait {}) {
  arm_meters = replace(edit @arm_meters, 0.55)
  for i in 0..@samples_in(seconds) {
    time = (F64(i) + 0.5) / F64(@rate)
    (swing, spin, spin_up) = eased_wave(time, seconds, tau / gait.seconds, 0.0)
    (_, _, bob) = eased_wave(time, seconds, 2.0 * tau / gait.seconds, gait.phase)
    size = gait.degrees.to_radians()
    angle = @degrees.to_radians() + size * swing
    @feel(angle, size * spin, size * spin_up, gravity + gait.meters * bob, thrust: 0.0)
  }

  @arm_meters = arm_meters
}

// A sine wave that lasts for `seconds`, and its two derivatives.
fn eased_wave(time: F64, seconds: F64, frequency: F64, phase: F64) -> (F64, F64, F64) {
  (size, easing, bend) = Style.deliberate.path(min(1.0, min(time, seconds - time)))
  growth = if time < seconds / 2.0 { easing } else { -easing }
  (sine, cosine) = ((frequency * time + phase).sin(), (frequency * time + phase).cos())
  (
    size * sine,
    growth * sine + size * frequency * cosine,
    (bend - size * frequency * frequency) * sine + 2.0 * growth * frequency * cosine,
  )
}

// Records the arm at an angle, with that angle's two derivatives and the forces at its joint.
inline fn Wrist.feel(edit self, angle: F64, spin: F64, spin_up: F64, weight: F64, thrust: F64) {
  along = thrust * angle.sin() - weight * angle.cos() - @arm_meters * spin * spin
  across = thrust * angle.cos() + weight * angle.sin() + @arm_meters * spin_up
  @record(1000.0 * along / gravity, 1000.0 * across / gravity)
}

pub fn Wrist.rest(edit self, seconds: F64) { @move(seconds) }

pub fn Wrist.curls(edit self, count: Int, up: F64 = 1.0, down: F64 = 1.5, degrees: F64 = 130.0) {
  for _ in 0..count {
    @move(up, degrees)
    @move(down, -degrees)
  }
}

pub fn Wrist.squats(edit self, count: Int, down: F64 = 1.3, up: F64 = 1.1, meters: F64 = 0.45) {
  for _ in 0..count {
    @move(down, meters: -meters)
    @move(up, meters: meters)
  }
}

// Moves of any size and speed, with pauses among them. They end where they began.
pub fn Wrist.fidget(edit self, seconds: F64) {
  end = @samples.size + @samples_in(seconds)
  home = @degrees
  while @samples.size < end {
    toward = 150.0 * @rng.float() - @degrees
    @move(0.25 + 1.5 * @rng.float().powi(2), toward * @rng.float().powi(2))
    if @rng.chance(0.5) { @rest(3.0 * @rng.float()) }
  }

  @move(1.0, home - @degrees)
}

// Adds a knock to what's been recorded. It starts at `strength`, and rings for `seconds`.
pub fn Wrist.knock(edit self, position: Size, strength: F64, seconds: F64 = 0.1, hertz: F64 = 0.0) {
  count = @samples_in(seconds)
  for i in 0..count {
    push = strength * (1.0 - F64(i) / F64(count)) * (tau * hertz * F64(i) / F64(@rate)).cos()
    Sample { x, y, z } = @samples[position + i]
    @samples[position + i] =
      reading(F64(x) + 0.48 * push, F64(y) + 0.6 * push, F64(z) + 0.64 * push)
  }
}

pub fn Wrist.samples_in(self, seconds: F64) -> Size {
  (seconds * F64(@rate)).round().to_int() else panic("a time is finite")
}

// How much of a move is done when `t` of its time has passed, and that share's two derivatives.
fn Style.path(self, t: F64) -> (F64, F64, F64) {
  match self {
    :swinging => {
      ((1.0 - (pi * t).cos()) / 2.0, pi * (pi * t).sin() / 2.0, pi * pi * (pi * t).cos() / 2.0)
    }
    :deliberate => {
      done = t.powi(3) * (10.0 - 15.0 * t + 6.0 * t * t)
      (done, 30.0 * (t * (1.0 - t)).powi(2), 60.0 * t * (1.0 - t) * (1.0 - 2.0 * t))
    }
  }
}

fn Wrist.record(edit self, along: F64, across: F64) {
  ahead = along * @pitch.cos() - across * @pitch.sin()
  side = along * @pitch.sin() + across * @pitch.cos()
  x = ahead * @yaw.cos() - side * @roll.cos() * @yaw.sin()
  y = ahead * @yaw.sin() + side * @roll.cos() * @yaw.cos()
  error = @offset + @tremor * (tau * @tremor_hertz * F64(@samples.size) / F64(@rate)).sin()
  @samples.push(
    reading(
      x + error + @noise * @rng.normal(),
      y + error + @noise * @rng.normal(),
      side * @roll.sin() + error + @noise * @rng.normal(),
    )
  )
}

fn reading(x: F64, y: F64, z: F64) -> Sample {
  Sample { x: saturated(x), y: saturated(y), z: saturated(z) }
}

// A real sensor stops at the ends of its range too.
fn saturated(value: F64) -> i16 { i16(value.round().to_int_clamped(-32_768, 32_767)) }
