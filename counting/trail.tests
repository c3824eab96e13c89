import ../signal/filter { Point, Trends, Turn }
import ./trail { Trail }

// Each turn has its frame, and says whether the wrist turns from there on.
fn trail_of(turns: [(Size, Bool)]) -> Trail {
  var trail = Trail(3)
  for (frame, is_turning) in turns {
    trends = Trends { bits: if is_turning { 1 } else { 0 } }
    trail.add(Turn { point: Point { frame, levels: [0; 4] }, trends })
  }

  trail
}

test "a turn sets off from a rest only if the posture had held just before" {
  trail = trail_of([(100, true), (120, false), (123, true), (150, false), (170, true)])
  expect trail.rest_before(105)?.frame == 100
  expect trail.rest_before(140) is none
  expect trail.rest_before(169)?.frame == 170
}

test "steps cover the frames that are asked for, and old ones are forgotten" {
  trail = trail_of(List.filled_by(1000, i => (10 * (i + 1), true)))
  expect trail.steps(9005, 9025).map(step => step.to.frame) == [9010, 9020, 9030]
  expect trail.steps(0, 5000).count() == 0
}

test "a longer opening has a longer trail" {
  var trail = Trail(100)
  for i in 1..=8500 {
    trail.add(Turn { point: Point { frame: i, levels: [0; 4] }, trends: Trends { bits: 1 } })
  }

  expect trail.steps(0, 9000).count() == 8500
}
