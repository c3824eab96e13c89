import random
import ../signal/moves { Trip }

// Pairs the strokes of a path that's given as (frame, level) corners. A level stretch is a pause.
fn outcomes(path: [(Int, Int)], axis: Axis = :x, outward: Outward = :rising) -> List<Text> {
  points = path.map(((frame, level)) => Point { frame, levels: [i32(level * outward.sign); 4] })
  var pairer = Pairer(axis, outward), found = List<Text>()
  for i in 1..points.size {
    if path[i].1 == path[i - 1].1 { continue }
    outcome = pairer.add(Stroke { from: points[i - 1], to: points[i] }) else continue
    found.push(describe(outcome))
  }

  found
}

fn describe(outcome: Outcome) -> Text {
  match outcome {
    :returned(cycle) => "{span(cycle.out)} and back {span(cycle.back)}"
    :unreturned(leg) => "unreturned {span(leg)}"
  }
}

fn span(leg: Leg) -> Text { "{leg.start}-{leg.end}" }

test "out and back is a cycle, on any axis and in either direction" {
  path = [(0, 0), (20, 800), (30, 800), (60, 0)]
  expect outcomes(path, each(Axis.all), each(Outward.all)) == ["0-20 and back 30-60"]
}

test "a turn has to come three quarters of the way back" {
  expect outcomes([(0, 0), (20, 800), (40, 200)]) == ["0-20 and back 20-40"]
  expect outcomes([(0, 0), (20, 800), (40, 201)]) == []
}

test "a gentler lift comes back only if it takes longer" {
  expect outcomes([(0, -150), (20, 150), (40, -20)], :vertical) == []
  expect outcomes([(0, -150), (20, 150), (60, -20)], :vertical) == ["0-20 and back 20-60"]
}

test "a staircase never comes back" {
  expect outcomes([(0, 0), (20, 400), (50, 400), (70, 800), (100, 800), (120, 1200)]) == []
}

test "a movement may stick on its way out or back" {
  expect outcomes([(0, 0), (20, 400), (50, 400), (70, 800), (90, 0)]) == ["0-70 and back 70-90"]
  expect outcomes([(0, 0), (20, 800), (40, 400), (70, 400), (90, 0)]) == ["0-20 and back 20-90"]
}

test "getting into position isn't part of the movement" {
  expect outcomes([(0, 0), (20, 900), (50, 900), (70, 1500), (90, 900)]) == ["50-70 and back 70-90"]
}

test "a return that's given up doesn't make a second cycle" {
  path = [(0, 0), (20, 800), (30, 400), (40, 800), (60, 0)]
  expect outcomes(path) == ["unreturned 20-30", "0-40 and back 40-60"]
}

test "skimming leaves a pairer as adding would, and hides only an early cycle" (seed: u32) {
  var rng = random.new(seed), from = Point { frame: 0, levels: [0; 4] }
  var pairer = Pairer(each(Axis.x, :vertical), each(Outward.all))
  for _ in 0..50 {
    var to = Point { frame: from.frame + rng.below(200), levels: [0; 4] }
    for edit level in to.levels { level = i32(100 * rng.between(-8, 8)) }
    (stroke, since) = (Stroke { from, to }, from.frame - rng.below(200))

    var skimmer = copy pairer
    outcome = pairer.add(stroke)
    if skimmer.skim(stroke, since) {
      expect outcome is none or (outcome is some(:returned(cycle)) and cycle.out.start < since)
    } else {
      expect skimmer.add(stroke) == outcome
    }

    expect skimmer == pairer
    from = to
  }
}

test "a movement that stays out is abandoned" {
  expect outcomes([(0, 0), (20, 800), (400, 800), (420, 0)]) == ["unreturned 0-20"]
}

// Pairs lifts of these many millimeters, which take 20 frames each.
fn lift_outcomes(lifts: [Int]) -> List<Text> {
  var pairer = MovePairer(:vertical, :rising), found = List<Text>()
  for i, lift in lifts {
    move = Move { start: 20 * i, end: 20 * i + 20, millimeters: [0, 0, 0, lift], sway: 0 }
    if pairer.add(move) is some(outcome) { found.push(describe(outcome)) }
  }

  found
}

test lift_outcomes {
  [-500, 500, -300]      => ["20-40 and back 40-60"]
  [500, -299]            => []
  [500, -250, -250]      => ["0-20 and back 20-60"]
  [500, 100, -500]       => ["0-20 and back 40-60"]
  [500, 500, -500]       => ["unreturned 0-20", "20-40 and back 40-60"]
  [500, -200, 200, -500] => ["unreturned 20-40", "0-60 and back 60-80"]
}

test "a lift may stall on its way out, or just before it's back" {
  expect lift_outcomes([500, -500, 200, 300, -500])[1..] == ["40-80 and back 80-100"]
  expect lift_outcomes([500, -280, -100]) == ["0-20 and back 20-60"]
}

test "two whole lifts the same way aren't one that stalled" {
  expect lift_outcomes([500, -500, 500, 500])[1..] == ["unreturned 40-60"]
}

// What becomes of a full lift and one more, whose fits and trips are given. Each move takes 30
// frames.
fn second_lift(out: (Int, Int), back: (Int, Int)) -> Cycle? {
  var pairer = MovePairer(:vertical, :rising), last: Outcome? = none
  for i, (fit, trip) in [(600, 0), (-600, -500), out, back] {
    start = 30 * i
    moved = Move { start, end: start + 30, millimeters: [0, 0, 0, fit], sway: 0 }
    trip_so_far = Trip { start: max(0, start - 30), millimeters: [0, 0, 0, trip] }
    last = pairer.add(Move { ..moved, trip: trip_so_far })
  }

  if last is some(:returned(cycle)) { cycle } else { none }
}

test "a shallow lift is paired and measured by its trips, though its way out seemed full" {
  expect second_lift(out: (500, 350), back: (-160, -190))?.swing() == 190
}

test "but a full one that comes a third of the way back isn't" {
  expect second_lift(out: (600, 500), back: (-200, -330)) is none
}
