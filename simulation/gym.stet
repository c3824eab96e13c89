// Simulated workouts at a gym, for the benchmark and the tests.
import math { tau }
import random
import ../signal/frames { SampleRate }
import ./wrist { Style, Wrist }

// A set and the rest after it take this long, which makes 25 sets an hour.
const seconds_per_set = 144.0

// Where each exercise holds the arm, where its way out goes, and the seconds out and back.
table Exercise | posture: F64 | arm_meters: F64 | way: Way               | out: F64 | back: F64 {
  curl         | 10.0         | 0.28            | Way { degrees: 130.0 } | 1.0      | 1.5
  squat        | 150.0        | 0.28            | Way { meters: -0.45 }  | 1.4      | 1.1
  bench_press  | 175.0        | 0.28            | Way { meters: -0.38 }  | 1.5      | 1.0
  row          | 90.0         | 0.28            | Way { forward: -0.45 } | 1.0      | 1.4
  jumping_jack | 5.0          | 0.55            | Way { degrees: 160.0 } | 0.5      | 0.5
}

data Way { degrees: F64 = 0.0, meters: F64 = 0.0, forward: F64 = 0.0 }

// Someone with ordinary noise and tremor, whose watch may face any way.
pub fn workout(seed: Int, rate: SampleRate, sets: Int = 25) -> Wrist {
  var rng = random.new(seed)
  var wrist = Wrist {
    rate,
    style: Style.all[rng.below(2)],
    pitch: tau * rng.float(),
    roll: tau * rng.float(),
    yaw: tau * rng.float(),
    rng: random.stream(seed, 1),
  }

  for number in 1..=sets {
    perform_set(edit wrist, Exercise.all[rng.below(Exercise.all.size)], edit rng)
    left = F64(number) * seconds_per_set - F64(wrist.samples.size) / F64(rate)
    wrist.fidget(left / 3.0)
    walk(edit wrist, left / 3.0, edit rng)
    wrist.rest(F64(number) * seconds_per_set - F64(wrist.samples.size) / F64(rate))
  }

  wrist
}

// The last four repetitions get slower. Now and then one stalls, or only goes half of the way.
fn perform_set(edit wrist: Wrist, exercise: Exercise, edit rng: random.Rng) {
  wrist.arm_meters = exercise.arm_meters
  wrist.move(1.5, exercise.posture - wrist.degrees)
  wrist.rest(3.0)

  count = rng.between(8, 12)
  for number in 1..=count {
    pace = (1.0 + 0.1 * F64(max(0, number + 4 - count))) * (0.95 + 0.1 * rng.float())
    share = if rng.chance(0.04) { 0.5 } else { 1.0 }
    go(edit wrist, exercise.way, share, pace * exercise.out)
    if rng.chance(0.04) {
      go(edit wrist, exercise.way, -0.4 * share, 0.7 * pace * exercise.back)
      wrist.rest(0.5)
      go(edit wrist, exercise.way, -0.6 * share, 0.9 * pace * exercise.back)
    } else {
      go(edit wrist, exercise.way, -share, pace * exercise.back)
    }

    wrist.rest(0.5 * exercise.back * rng.float())
  }

  wrist.rest(2.0)
  wrist.arm_meters = 0.28
}

fn go(edit wrist: Wrist, way: Way, share: F64, seconds: F64) {
  wrist.move(seconds, share * way.degrees, share * way.meters, share * way.forward)
}

// A straight arm swings once in each stride, and the body bobs.
fn walk(edit wrist: Wrist, seconds: F64, edit rng: random.Rng) {
  end = wrist.samples.size + wrist.samples_in(seconds)
  wrist.arm_meters = 0.55
  wrist.move(1.0, -15.0 - wrist.degrees)
  while wrist.samples.size < end {
    (step, degrees) = (0.5 + 0.1 * rng.float(), 25.0 + 15.0 * rng.float())
    wrist.move(step, degrees, meters: 0.03)
    wrist.move(step, -degrees, meters: -0.03)
  }
}
