import ./made_up { cycle_at }

// Judges a cycle against a usual swing of 1000 in 100 frames.
fn verdict(axis: Axis, swing: Int, frames: Size) -> Verdict {
  Usual.of([cycle_at(0, 1000, 100, axis)]).judge(cycle_at(0, swing, frames, axis))
}

test verdict {
  :x, 750, 100        => :full
  :x, 749, 100        => :short
  :x, 749, 200        => :short
  :x, 250, 100        => :short
  :x, 249, 100        => :ripple
  :x, 2300, 100       => :unrelated
  :x, 1000, 33        => :unrelated
  :vertical, 600, 100 => :full
  :vertical, 599, 100 => :short
  :vertical, 400, 160 => :full
  :vertical, 1000, 70 => :short
}

test "the quick median is the sorted one" (first: u8, others: List<u8>) {
  cycles = ([first] + others.first_items(each(0..5))).map(swing => cycle_at(0, Int(swing) + 1))
  expect median_by(cycles, Cycle.swing) == median(cycles.map(Cycle.swing))
}
