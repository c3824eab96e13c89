// The indexes at which slowing is noted, against a usual 50 frames.
fn noted_at(frames: [Int]) -> List<Int> {
  var pace = Pace(Timing { length: 50, period: 50 }, 20), noted = List<Int>()
  for index, length in frames {
    if pace.has_begun_to_slow(Timing { length, period: length }) { noted.push(index) }
  }

  noted
}

test noted_at {
  [59, 59, 59]             => []
  [50, 60, 60]             => [2]
  [90, 50, 90, 50]         => []
  [60, 60, 60, 50, 70, 70] => [1]
}
