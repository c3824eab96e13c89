import random
import ../made_up { describe }

// Pairs the strokes of a path that's given as (frame, level) corners. A level stretch is a pause.
fn outcomes(path: [(Int, Int)], axis: Axis = :x, outward: Outward = :rising) -> List<Text> {
  points = path.map(((frame, level)) => Point { frame, levels: [i32(level * outward.sign); 4] })
  var pairer = StrokePairer(axis, outward), found = List<Text>()
  for i in 1..points.size {
    if path[i].1 == path[i - 1].1 { continue }
    outcome = pairer.add(Stroke { from: points[i - 1], to: points[i] }) else continue
    found.push(describe(outcome))
  }

  found
}

test "out and back is a cycle, on any axis and in either direction" {
  path = [(0, 0), (20, 800), (30, 800), (60, 0)]
  expect outcomes(path, each(Axis.all), each(Outward.all)) == ["0-20 and back 30-60"]
}

test "a turn has to come three quarters of the way back" {
  expect outcomes([(0, 0), (20, 800), (40, 200)]) == ["0-20 and back 20-40"]
  expect outcomes([(0, 0), (20, 800), (40, 201)]) == []
}

test "a gentler lift comes back only if it takes longer" {
  expect outcomes([(0, -150), (20, 150), (40, -20)], :vertical) == []
  expect outcomes([(0, -150), (20, 150), (60, -20)], :vertical) == ["0-20 and back 20-60"]
}

test "a staircase never comes back" {
  expect outcomes([(0, 0), (20, 400), (50, 400), (70, 800), (100, 800), (120, 1200)]) == []
}

test "a movement may stick on its way out or back" {
  expect outcomes([(0, 0), (20, 400), (50, 400), (70, 800), (90, 0)]) == ["0-70 and back 70-90"]
  expect outcomes([(0, 0), (20, 800), (40, 400), (70, 400), (90, 0)]) == ["0-20 and back 20-90"]
}

test "getting into position isn't part of the movement" {
  expect outcomes([(0, 0), (20, 900), (50, 900), (70, 1500), (90, 900)]) == ["50-70 and back 70-90"]
}

test "a return that's given up doesn't make a second cycle" {
  path = [(0, 0), (20, 800), (30, 400), (40, 800), (60, 0)]
  expect outcomes(path) == ["unreturned 20-30", "0-40 and back 40-60"]
}

test "skimming leaves a pairer as adding would, and hides only an early cycle" (seed: u32) {
  var rng = random.new(seed), from = Point { frame: 0, levels: [0; 4] }
  var pairer = StrokePairer(each(Axis.x, :vertical), each(Outward.all))
  for _ in 0..50 {
    var to = Point { frame: from.frame + rng.below(200), levels: [0; 4] }
    for edit level in to.levels { level = i32(100 * rng.between(-8, 8)) }
    (stroke, since) = (Stroke { from, to }, from.frame - rng.below(200))

    var skimmer = copy pairer
    outcome = pairer.add(stroke)
    if skimmer.skim(stroke, since) {
      expect outcome is none or (outcome is some(:returned(cycle)) and cycle.out.start < since)
    } else {
      expect skimmer.add(stroke) == outcome
    }

    expect skimmer == pairer
    from = to
  }
}

test "a movement that stays out is abandoned" {
  expect outcomes([(0, 0), (20, 800), (400, 800), (420, 0)]) == ["unreturned 0-20"]
}
