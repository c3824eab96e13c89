// Compares two cycles, to tell whether they could be repetitions of one steady set.
import ./pairing/cycle { Cycle }
import ./readings { tilt_between }

// A flung swing is wide if it's of over a right angle.
const least_wide_sway = 1400

pub spec fn are_all_alike(cycles: [Cycle]) -> Bool {
  every a in cycles {
    every b in cycles { measures_up(a, b) }
  }
}

spec fn measures_up(a: Cycle, b: Cycle) -> Bool {
  a.gauge == b.gauge
    and a.swing() * 3 >= b.swing() * 2
    and (a.gauge is not :force or a.swing() * 4 >= b.swing() * 3)
    and (a.gauge is not :tilt or a.out.sway * 4 >= b.out.sway * 3)
}

pub fn are_alike(a: Cycle, b: Cycle) -> Bool {
  claim if result { measures_up(a, b) and measures_up(b, a) }

  are_timed_alike(a, b) and are_same_size(a, b)
}

fn are_timed_alike(a: Cycle, b: Cycle) -> Bool {
  if is_wide_swing(a) and is_wide_swing(b) {
    min(a.frames(), b.frames()) * 2 >= max(a.frames(), b.frames())
  } else {
    are_close(a.frames(), b.frames())
  }
}

pub fn are_same_size(a: Cycle, b: Cycle) -> Bool {
  if a.gauge != b.gauge { return false }
  if a.gauge is :distance { return are_roughly_close(a.swing(), b.swing()) }

  is_same_size = if is_wide_swing(a) and is_wide_swing(b) {
    are_roughly_close(a.swing(), b.swing())
  } else {
    are_close(a.swing(), b.swing())
  }

  is_same_size
    and (a.gauge is :force or are_close(a.out.sway, b.out.sway))
    and tilt_between(a.far, b.far) <= max(250, a.out.sway / 2)
}

pub fn keep_time(a: Cycle, b: Cycle) -> Bool {
  are_close(frames_away(a), frames_away(b))
    and are_roughly_close(a.out.frames(), b.out.frames())
    and are_roughly_close(a.back.frames(), b.back.frames())
}

pub fn frames_away(cycle: Cycle) -> Int { cycle.back.start - cycle.out.start }

// An axis may leave out the moments near such a swing's home, or take in a pause there.
pub fn is_wide_swing(cycle: Cycle) -> Bool {
  cycle.gauge is :tilt and cycle.is_flung() and cycle.out.sway >= least_wide_sway
}

pub inline fn are_close(a: Int, b: Int) -> Bool { min(a, b) * 4 >= max(a, b) * 3 }

// Distances and flung swings are rougher measures than the others.
inline fn are_roughly_close(a: Int, b: Int) -> Bool { min(a, b) * 3 >= max(a, b) * 2 }
