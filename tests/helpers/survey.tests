// An accelerometer can't tell everything apart, so a few simulated people in a thousand are
// miscounted. A test of generated seeds would pass or fail by which ones it drew. A survey tries
// the same people every time, and its test lists the very ones that are known to be miscounted.
//
// A seed that joins a list is counting that got worse, and one that leaves it is cured. To see what
// went wrong, call the trial with that seed in `stet eval`.

const surveyed = 3000

// Says what a trial expected, and didn't find.
pub data Miss { expected: Text }

pub fn check(holds: Bool, expected: Str) fails Miss {
  if not holds { fail Miss { expected } }
}

// The seeds for which a trial fails.
pub fn misses(trial: fn(Int) fails Miss, people: Int = surveyed) -> List<Int> {
  var missed = List<Int>()
  for seed in 0..people {
    trial(seed) catch _ { missed.push(seed) }
  }

  missed
}
