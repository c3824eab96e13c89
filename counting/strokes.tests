import ../signal/filter { Filter, Finding }
import ../signal/frames { Framer }
import ../simulation/wrist { Wrist }

// The directions of the strokes in a recording.
fn directions(wrist: Wrist, axis: Axis) -> List<Int> {
  var framer = Framer(wrist.rate), filter = Filter(), found = List<Finding>()
  filter.add(edit framer, wrist.samples, finding => found.push(finding))

  var finder = StrokeFinder(), signs = List<Int>()
  for finding in found {
    :turn(turn) = finding else continue
    if (finder.strokes_at(turn) >> Int(axis)) & 1 == 1 {
      signs.push(finder.stroke_to(axis, turn.point).change(axis).sign())
    }

    finder.pass(turn)
  }

  signs
}

// Near the bottom of a wider curl, the pull of the swing itself would add a small stroke.
test "the middle of a curl is one stroke up and one down" {
  var wrist = Wrist { degrees: 50.0 }
  wrist.rest(2.0)
  wrist.curls(2, degrees: 80.0)
  wrist.rest(2.0)
  expect directions(wrist, :x) == [1, -1, 1, -1]
}

test "a squat is two strokes, with or without pauses at its ends" (seed: u32, pauses: Bool) {
  var wrist = Wrist.anyone(seed)
  wrist.rest(8.0)
  for meters in [-0.45, 0.45, -0.45, 0.45] {
    wrist.move(1.2, meters: meters)
    if pauses { wrist.rest(1.5) }
  }

  wrist.rest(2.0)
  expect directions(wrist, :vertical) == [1, -1, 1, -1]
}

test "a still wrist makes no strokes" (seed: u32, axis: Axis) {
  var wrist = Wrist.anyone(seed)
  wrist.rest(20.0)
  expect directions(wrist, axis) == []
}
