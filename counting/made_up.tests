// Cycles of a chosen size, and turning points of a chosen movement, for the tests in this folder.
import ../signal/filter { Axis, Filter, Level, Point, Turn }
import ../signal/frames { Framer }
import ../simulation/wrist { Wrist }
import ./arc { Arc }
import ./pairing/cycle { Cycle, Leg, Outcome }
import ./pairing/stroke_pairer { StrokePairer }
import ./strokes { Stroke }
import ./trail { Trail }

pub fn cycle_at(start: Size, swing: Int = 1000, frames: Size = 50, axis: Axis = :x) -> Cycle {
  var levels: [Level; 4] = [0; 4]
  levels[Int(axis)] = i32(swing)
  far = Point { frame: start + frames / 2, levels }

  var pairer = StrokePairer(axis, :rising)
  _ = pairer.add(Stroke { from: Point { frame: start, levels: [0; 4] }, to: far })
  back = Stroke { from: far, to: Point { frame: start + frames, levels: [0; 4] } }
  some(:returned(cycle)) = pairer.add(back) else panic("it came all the way back")
  cycle
}

// A straight arm hangs until frame 100, and then makes each turn, of so many seconds and degrees.
pub fn turning_points(turns: [(F64, F64)]) -> List<Turn> {
  var wrist = Wrist { degrees: 5.0, arm_meters: 0.55 }
  wrist.rest(4.0)
  for (seconds, degrees) in turns { wrist.move(seconds, degrees) }
  wrist.rest(2.0)

  var framer = Framer(wrist.rate), filter = Filter(), found = List<Turn>()
  filter.add(edit framer, wrist.samples, finding => if finding is :turn(turn) { found.push(turn) })
  found
}

// The trail that those leave, and the arc that it keeps to.
pub fn trace_of(points: [Turn]) -> (Trail, Arc) {
  var trail = Trail(3)
  for turn in points { trail.add(turn) }
  home = trail.rest_before(105) else panic("the arm was hanging")
  (trail, Arc.of(home, trail.steps(home.frame, Int.max_value())))
}

pub fn describe(outcome: Outcome) -> Text {
  match outcome {
    :returned(cycle) => "{span(cycle.out)} and back {span(cycle.back)}"
    :unreturned(leg) => "unreturned {span(leg)}"
  }
}

fn span(leg: Leg) -> Text { "{leg.start}-{leg.end}" }
