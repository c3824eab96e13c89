import ../simulation/wrist { Style, Wrist }
import ./filter { Filter, Finding }
import ./frames { Framer }

fn moves_of(wrist: Wrist) -> List<Move> {
  var framer = Framer(wrist.rate), filter = Filter(), found = List<Finding>()
  filter.add(edit framer, wrist.samples, finding => found.push(finding))
  filter.finish(finding => found.push(finding))
  found.filter_map(finding => if finding is :move(move, _) { move } else { none })
}

test "a move is found once, with 90% to 140% of its distance, and within half a second" {
  var wrist = Wrist { style: each(Style.all), degrees: 90.0, offset: 15.0 }
  (axis, meters, forward) = each((3, 0.5, 0.0), (0, 0.0, 0.5))
  seconds = each(1..=3)
  wrist.rest(4.0)
  wrist.move(F64(seconds), meters: meters, forward: forward)
  wrist.rest(4.0)

  [move] = moves_of(wrist) else panic("there was one move")
  expect 450 <= move.millimeters[axis] <= 1200
  expect (move.start - 100).abs() <= 12 and (move.end - 100 - 25 * seconds).abs() <= 12
}

test "a slow move is found between two that are nine times as hard" {
  var wrist = Wrist { style: each(Style.all) }
  wrist.rest(4.0)
  for (seconds, meters) in [(1.0, 0.5), (3.0, -0.5), (1.0, 0.5)] {
    wrist.move(seconds, meters: meters)
  }

  expect moves_of(wrist).map(move => move.millimeters[3].sign()) == [1, -1, 1]
}

test "a trip has its depth to within 15%, even between two deeper ones" {
  var wrist = Wrist { style: each(Style.all) }
  depths = [500, each(250, 500), 500]
  wrist.rest(4.0)
  for depth in depths {
    wrist.squats(1, down: 1.4, up: 1.1, meters: F64(depth) / 1000.0)
  }

  wrist.rest(4.0)

  moves = moves_of(wrist)
  expect moves.size == 6 and moves[0].trip is none
  for index, depth in depths {
    trip = moves[2 * index + 1].trip else panic("a return ends a trip")
    expect trip.start == moves[2 * index].start
    expect (trip.millimeters[3] - depth).abs() * 100 <= depth * 15
  }
}

test "a still wrist makes no moves" (seed: u32) {
  var wrist = Wrist.anyone(seed)
  wrist.rest(20.0)
  expect moves_of(wrist) == []
}

test "rocking about the resting posture has sway, though it reads like a level move" {
  var wrist = Wrist { degrees: 0.0, arm_meters: 0.0 }
  wrist.rest(4.0)
  wrist.move(0.3, -20.0)
  wrist.curls(3, degrees: 40.0)
  moves = moves_of(wrist)
  expect not moves.is_empty() and moves.all(move => move.sway > 500)
}
