// The latest cycles of a chain that are alike, and the one uneven repetition that may be among
// them.
//
// An uneven repetition is short, or it's drawn out by being held or slower. Neither kind ends a
// streak or joins it, and only one that's drawn out counts toward opening a set. It can lie:
// - between two of the streak's cycles, where `find_alike` steps over it once
// - after them, where the streak waits to see whether it goes on (`Streak.waits_after`)
// - first in a streak of two, which took it in by mistake (`Streak.took_in_drawn_out`).
//
// A set's first repetition can't be the one. Getting into position, and then waiting, reads just
// like it.
import ../signal/frames { frames_per_second }
import ./likeness { are_alike, are_all_alike, are_close, are_same_size, keep_time }
import ./opening { is_substantial }
import ./pairing/cycle { Cycle }
import ./usual { Usual }

// One repetition of an opening may be held for this long, or take twice as long as the others.
const longest_hold = 2 * frames_per_second

pub type Streak {
  // The newest is first.
  pub readonly cycles: List<Cycle> = [],
  // Whether one more would be like those, but that it was drawn out.
  pub readonly has_drawn_out: Bool = false,
}
  claim are_all_alike(@cycles)

pub fn Streak.new() -> Streak {
  claim result.cycles.is_empty()

  Streak {}
}

// How many cycles go toward opening a set.
pub fn Streak.count(self) -> Int { @cycles.size + Int(@has_drawn_out) }

pub fn Streak.clear(edit self) {
  claim @cycles.is_empty()

  @cycles.clear()
  @has_drawn_out = false
}

// Takes all of the chain's cycles, once it has gained one. `spare` is room to work in.
pub inline fn Streak.advance(edit self, chain: [Cycle], edit spare: List<Cycle>) {
  proved require not chain.is_empty() and every cycle in chain { is_substantial(cycle) }
  claim not @cycles.is_empty()

  find_alike(chain, edit spare)
  if not (spare.size == 1 and @waits_after(chain[chain.size - 1])) {
    swap(edit @cycles, edit spare)
  }

  @has_drawn_out = @passed_over_drawn_out(chain) or @took_in_drawn_out(chain)
}

// Takes them once it has lost its last.
pub fn Streak.step_back(edit self, chain: [Cycle]) {
  proved require every cycle in chain { is_substantial(cycle) }
  claim @cycles.is_empty() == chain.is_empty()

  find_alike(chain, edit @cycles)
}

// Finds the cycles that are like the last one, going back over any ripples and one that's uneven.
fn find_alike(chain: [Cycle], edit alike: List<Cycle>) {
  proved require every cycle in chain { is_substantial(cycle) }

  claim alike.is_empty() == chain.is_empty()
  claim are_all_alike(alike)

  alike.clear()
  var has_skipped = false
  for cycle in reverse chain {
    if alike.all(other => are_alike(cycle, other)) {
      push_snugly(edit alike, cycle)
      continue
    }

    match Usual.of(alike).judge(cycle) {
      :ripple => {}
      :short if not has_skipped => has_skipped = true
      :full if not has_skipped and is_drawn_out(cycle, alike) => has_skipped = true
      :full | :short | :unrelated => break
    }
  }
}

// Whether the streak may go on after a new cycle that's like no other.
inline fn Streak.waits_after(self, newest: Cycle) -> Bool {
  @cycles.size > 1
    and (is_drawn_out(newest, @cycles) or Usual.of(@cycles).judge(newest) is :short | :ripple)
}

// Whether a cycle between the streak's own, or after them, was drawn out.
fn Streak.passed_over_drawn_out(self, chain: [Cycle]) -> Bool {
  @cycles is [_, .., oldest]
    and chain.any(cycle => cycle.out.start > oldest.out.start and is_drawn_out(cycle, @cycles))
}

// A cycle that's only a little drawn out can be like the one after it, and not the one before. The
// streak then has no room for that earlier one.
fn Streak.took_in_drawn_out(self, chain: [Cycle]) -> Bool {
  [newest, oldest] = @cycles else return false
  before = chain.last_where(cycle => cycle.out.start < oldest.out.start) else return false
  are_alike(before, newest) and is_drawn_out(oldest, [before, newest])
}

// Whether a cycle would be like all of these, but that it was held or slower. They have to keep
// good time, or it would take less fidgeting to open a set.
fn is_drawn_out(cycle: Cycle, others: [Cycle]) -> Bool {
  if not others.all(other => is_longer_than(cycle, other) and keep_time(other, others[0])) {
    return false
  }

  others.any(other => not are_alike(cycle, other)) and others.all(other => {
    // A slower lift takes less force.
    is_gentler = cycle.gauge is :force and cycle.swing() < other.swing()
    are_same_size(cycle, other) or (is_gentler and Usual.of([other]).judge(cycle) is :full)
  })
}

// But by no more than an opening allows, with a third to spare for the measuring.
fn is_longer_than(cycle: Cycle, other: Cycle) -> Bool {
  is_held = are_close(cycle.moving_frames(), other.moving_frames())
  most = if is_held { max(longest_hold, other.frames()) } else { other.frames() }
  0 < cycle.frames() - other.frames() <= most * 4 / 3
}

// These lists are short and are used again and again, so room to spare would only waste memory.
pub inline fn push_snugly(edit cycles: List<Cycle>, cycle: Cycle) {
  cycles.reserve_exact(1)
  cycles.push(cycle)
}
