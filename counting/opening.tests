import ./made_up { cycle_at }

fn opening_after(cycles: [Cycle]) -> Opening? {
  var opener = Opener(needed: 3, rest_frames: 150)
  for cycle in cycles { opener.add(:rising, cycle, Gaps()) }
  opener.opening(Gaps())
}

// How many cycles a set opens with, after these swings in a row.
fn opens_with(swings: [Int]) -> Int? {
  opening_after(List.filled_by(swings.size, i => cycle_at(50 * i, swings[i])))?.movements.size
}

test opens_with {
  [1000, 220, 1000, 220, 1000] => 3
  [1000, 1000]                 => none
  [1000, 900, 1100]            => 3
  [400, 700, 1200]             => none
  [150, 150, 150]              => none
  [1000, 1000, 500, 1000]      => 4
  [500, 1000, 1000, 1000]      => 3
  [1500, 1000, 1000, 1000]     => 4
}

test "cycles that differ in time, or have a rest between them, don't open a set" {
  expect opening_after([cycle_at(0, frames: 100), cycle_at(100), cycle_at(150)]) is none
  expect opening_after([cycle_at(0), cycle_at(50, frames: 130), cycle_at(180)]) is none
  expect opening_after([cycle_at(0), cycle_at(50, frames: 24), cycle_at(74)]) is none
  expect opening_after([cycle_at(0), cycle_at(50), cycle_at(251)]) is none
}

test "but the second or the third may take twice as long" {
  expect opening_after([cycle_at(0), cycle_at(50, frames: 100), cycle_at(150)])?.start() == 0
  expect opening_after([cycle_at(0), cycle_at(50), cycle_at(100, frames: 100)])?.start() == 0
}

test "the clearest axis is chosen, even if it finishes last" {
  var cycles = List<Cycle>()
  for start in [0, 50, 100] {
    cycles.extend([cycle_at(start, 400, axis: :y), cycle_at(start + 2, 1200, axis: :z)])
  }

  expect opening_after(cycles[..5]) is none
  expect opening_after(cycles)?.usual.axis == :z
}

test "a set doesn't wait for the other direction of its own axis" {
  var opener = Opener(needed: 3, rest_frames: 150)
  for start in [25, 75] { opener.add(:falling, cycle_at(start, 1100), Gaps()) }
  for start in [0, 50, 100] { opener.add(:rising, cycle_at(start, 1000), Gaps()) }
  expect opener.opening(Gaps())?.outward == :rising
}

test "endless fidgeting needs no more memory" {
  var opener = Opener(needed: 3, rest_frames: 150)
  for i in 0..200 {
    opener.add(:rising, cycle_at(50 * i, [300, 600, 1200][i % 3]), Gaps())
  }

  expect opener.chains[0].cycles.size == 17
}

test "nor does it with the longest rest" {
  var opener = Opener(needed: 3, rest_frames: 90_000)
  for i in 0..200 {
    opener.add(:rising, cycle_at(50 * i, [300, 600, 1200][i % 3]), Gaps())
  }

  expect opener.chains[0].cycles.size == 17
}
