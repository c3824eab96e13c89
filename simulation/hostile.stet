// Streams that no person would make, for trying to crash the counter or to break its rules.
//
// Noise alone seldom opens a set, and never makes the follower sure. So most of these settle into a
// rhythm first, and then break it.
import math { pi }
import random { Rng }
import ../signal/frames { Sample }
import ./wrist { Wrist }

pub fn hostile_stream(seed: Int) -> Wrist {
  var wrist = Wrist.anyone(seed), rng = random.stream(seed, 7)
  wrist.rate = [10, 11, 13, 24, 25, 25, 26, 50][rng.below(8)]
  if rng.chance(0.4) { (wrist.noise, wrist.tremor) = (0.0, 0.0) }
  if rng.chance(0.7) { wrist.rest(3.0 * rng.float()) }

  for _ in 0..rng.between(1, 6) {
    match rng.below(8) {
      0..=3 => broken_set(edit wrist, edit rng)
      4..=6 => waves(edit wrist, edit rng)
      else => wrist.rest(spread(edit rng, 0.1, 30.0))
    }
  }

  // The stream may stop in the middle of anything.
  if rng.chance(0.5) { wrist.samples.truncate(rng.below(wrist.samples.size + 1)) }
  wrist
}

// Every order of magnitude is as likely as another.
fn spread(edit rng: Rng, low: F64, high: F64) -> F64 { low * (high / low).pow(rng.float()) }

fn either_way(edit rng: Rng, size: F64) -> F64 { size * (2.0 * rng.float() - 1.0) }

// A steady set of any size, which then stalls, overshoots, sinks and is knocked.
fn broken_set(edit wrist: Wrist, edit rng: Rng) {
  var way = [0.0; 3]
  for i, size in [spread(edit rng, 30.0, 720.0), spread(edit rng, 0.5, 50.0), 3.0] {
    if rng.chance(0.45) { way[i] = either_way(edit rng, size) }
  }

  (seconds, pause) = (spread(edit rng, 0.3, 4.0), max(0.0, either_way(edit rng, 1.5)))
  (steady_halves, disorder) = (rng.below(12), rng.float())
  for half in 0..steady_halves + rng.below(30) {
    var share = if half % 2 == 0 { 1.0 } else { -1.0 }, pace = 1.0, wait = pause
    is_odd = half >= steady_halves and rng.chance(disorder)
    if is_odd {
      (share, pace) = (either_way(edit rng, 1.3), spread(edit rng, 0.3, 2.0))
      wait = if rng.chance(0.5) { 0.0 } else { spread(edit rng, 0.1, 14.0) }
    }

    wrist.move(pace * seconds, share * way[0], share * way[1], share * way[2])
    wrist.rest(wait)
    if is_odd and rng.chance(0.1) and wrist.samples.size >= wrist.rate {
      wrist.knock(wrist.samples.size - wrist.rate, spread(edit rng, 50.0, 1e5), rng.float())
    }
  }
}

// Goes round a few readings, in jumps or smoothly. They may reach the ends of the sensor's range.
fn waves(edit wrist: Wrist, edit rng: Rng) {
  (size, weight) = (spread(edit rng, 20.0, 1e5), [0.0, 1000.0, 1000.0, 16_000.0][rng.below(4)])
  across = if rng.chance(0.3) { 0.0 } else { size }
  longest = spread(edit rng, 0.1, 6.0)
  corners = List.filled_by(rng.between(2, 6), _ => {
    (x, y) = (either_way(edit rng, across), either_way(edit rng, across))
    ([x, y, weight + either_way(edit rng, size)], wrist.samples_in(longest * rng.float()))
  })

  (is_smooth, disorder) = (rng.chance(0.8), rng.float().powi(2))
  var from = corners[0].0
  for step in 0..rng.below(60) {
    (to, count) = corners[(if rng.chance(disorder) { rng.below(60) } else { step }) % corners.size]
    for i in 1..=count {
      done = if is_smooth { (1.0 - (pi * F64(i) / F64(count)).cos()) / 2.0 } else { 1.0 }
      wrist.samples.push(between(from, to, done))
    }

    from = to
  }
}

fn between(from: [F64; 3], to: [F64; 3], share: F64) -> Sample {
  var parts = [i16(0); 3]
  for k in 0..3 {
    parts[k] = i16((from[k] + share * (to[k] - from[k])).to_int_clamped(-32_768, 32_767))
  }

  Sample { x: parts[0], y: parts[1], z: parts[2] }
}
