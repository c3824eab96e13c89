import ../made_up { trace_of, turning_points }

// What becomes of these turns, after one whole raise. Each is of so many seconds and degrees.
fn outcomes(turns: [(F64, F64)]) -> List<Text> {
  points = turning_points([(1.0, 160.0), (1.5, -160.0), (0.5, 0.0)] + turns)
  (_, arc) = trace_of(points)
  var pairer = ArcPairer(:x, arc), trail = Trail(3), found = List<Text>()
  for turn in points {
    trail.add(turn)
    if turn.point.frame <= arc.home.frame { continue }
    match pairer.add(turn, trail) else continue {
      :returned(cycle) =>
        found.push(if cycle.swing() * 4 >= arc.span * 3 { "full" } else { "short" })
      :unreturned(_) => found.push("dip")
    }
  }

  if pairer.under_way() is not none { found.push("out") }
  found[1..]
}

test outcomes {
  [(1.0, 160.0), (1.5, -160.0)]                          => ["full"]
  [(1.0, 80.0), (1.0, -80.0)]                            => ["short"]
  [(0.8, 80.0), (1.0, 0.0), (0.8, 80.0), (1.5, -160.0)]  => ["full"]
  [(1.0, 160.0), (0.8, -80.0), (1.0, 0.0), (0.8, -80.0)] => ["full"]
  [(1.0, 160.0)]                                         => ["out"]
  [(1.0, 160.0), (0.8, -80.0)]                           => ["out"]
  [(1.0, 160.0), (1.0, -80.0), (1.0, 80.0), (1.5, -160.0)] => ["dip", "full"]
}
