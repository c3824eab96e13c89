// Draws streams of any kind at all, with any options, cues and losses.
import random
import reps { Cue, Options, Sample }
import ../../simulation/wrist { Wrist }
import ./playing { Loss, Plan, only }

// Exercise, fidgeting, knocks and garbage, in any order and often with no pause between them.
pub fn any_recording(seed: Int) -> Wrist {
  var wrist = Wrist.anyone(seed), rng = random.stream(seed, 2)
  wrist.rate = rng.between(10, 120)
  for _ in 0..12 {
    (count, seconds) = (rng.below(7), 0.3 + 1.7 * rng.float())
    match rng.below(10) {
      0 | 1 => wrist.curls(count, seconds, degrees: 300.0 * rng.float() - 150.0)
      2 | 3 => wrist.squats(count, seconds, meters: rng.float() - 0.5)
      4 => wrist.fidget(5.0 * seconds)
      5 => wrist.move(seconds, 90.0 * rng.float(), rng.float() - 0.5)
      6 => {
        wrist.rest(6.0 * seconds)
        wrist.knock(wrist.samples.size - wrist.rate, 20_000.0 * rng.float())
      }
      7 => for _ in 0..count {
        (meters, forward) = (0.1 * rng.float(), 0.4 + 0.1 * rng.float())
        wrist.move(seconds, meters: meters, forward: forward)
        wrist.move(1.5, meters: -meters, forward: -forward)
      }
      8 => wrist.squats(count, 2.0 * seconds, meters: 0.5)
      else => for _ in 0..wrist.rate * count {
        bits = rng.next()
        wrist.samples.push(Sample {
          x: i16.wrap(bits),
          y: i16.wrap(bits >> 16),
          z: i16.wrap(bits >> 32),
        })
      }
    }
  }

  wrist
}

pub fn any_options(seed: Int) -> Options {
  Options { opening_repetitions: 3 + seed % 3, least_rest: [1s, 3s, 6s, 40s][seed / 3 % 4] }
}

pub const all_cues: List<Cue> = [
  :anything,
  :anything,
  :break,
  only(:turn),
  only(:turn, :down),
  only(:lift),
  only(:level, :down),
]

// Some cues come together, or just a few samples apart.
pub fn any_plan(wrist: Wrist, seed: Int) -> Plan {
  var rng = random.stream(seed, 8), plan: Plan = [], at = 0
  loop {
    at += rng.below([1, 12, 4 * wrist.rate, 40 * wrist.rate, 60 * wrist.rate][rng.below(5)])
    if at > wrist.samples.size { return plan }
    plan.push((at, all_cues[rng.below(all_cues.size)]))
  }
}

// Some losses are a sample or two apart, and they may begin or end the stream.
pub fn any_losses(wrist: Wrist, seed: Int) -> List<Loss> {
  var rng = random.stream(seed, 9), losses = List<Loss>()
  var at = if rng.chance(0.2) { rng.below(4) } else { rng.below(20 * wrist.rate) }
  (rate, size) = (wrist.rate, wrist.samples.size)
  while at < size {
    longest = [2, rate / 5 + 1, rate, 2 * rate + 2, 2 * rate + 2, 8 * rate][rng.below(6)]
    count = min(size - at, rng.between(longest / 2, longest))
    losses.push(Loss { at, count })
    at += count + 1 + rng.below([2, rate, 10 * rate, 40 * rate][rng.below(4)])
  }

  losses
}
