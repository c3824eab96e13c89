import ../../signal/moves { Trip }
import ../made_up { describe }

// Pairs lifts of these many millimeters, which take 20 frames each.
fn lift_outcomes(lifts: [Int]) -> List<Text> {
  var pairer = MovePairer(:vertical, :rising), found = List<Text>()
  for i, lift in lifts {
    move = Move { start: 20 * i, end: 20 * i + 20, millimeters: [0, 0, 0, lift], sway: 0 }
    if pairer.add(move) is some(outcome) { found.push(describe(outcome)) }
  }

  found
}

test lift_outcomes {
  [-500, 500, -300]      => ["20-40 and back 40-60"]
  [500, -299]            => []
  [500, -250, -250]      => ["0-20 and back 20-60"]
  [500, 100, -500]       => ["0-20 and back 40-60"]
  [500, 500, -500]       => ["unreturned 0-20", "20-40 and back 40-60"]
  [500, -200, 200, -500] => ["unreturned 20-40", "0-60 and back 60-80"]
}

test "a lift may stall on its way out, or just before it's back" {
  expect lift_outcomes([500, -500, 200, 300, -500])[1..] == ["40-80 and back 80-100"]
  expect lift_outcomes([500, -280, -100]) == ["0-20 and back 20-60"]
}

test "two whole lifts the same way aren't one that stalled" {
  expect lift_outcomes([500, -500, 500, 500])[1..] == ["unreturned 40-60"]
}

// What becomes of a full lift and one more, whose fits and trips are given. Each move takes 30
// frames.
fn second_lift(out: (Int, Int), back: (Int, Int)) -> Cycle? {
  var pairer = MovePairer(:vertical, :rising), last: Outcome? = none
  for i, (fit, trip) in [(600, 0), (-600, -500), out, back] {
    start = 30 * i
    moved = Move { start, end: start + 30, millimeters: [0, 0, 0, fit], sway: 0 }
    trip_so_far = Trip { start: max(0, start - 30), millimeters: [0, 0, 0, trip] }
    last = pairer.add(Move { ..moved, trip: trip_so_far })
  }

  if last is some(:returned(cycle)) { cycle } else { none }
}

test "a shallow lift is paired and measured by its trips, though its way out seemed full" {
  expect second_lift(out: (500, 350), back: (-160, -190))?.swing() == 190
}

test "but a full one that comes a third of the way back isn't" {
  expect second_lift(out: (600, 500), back: (-200, -330)) is none
}
