// Cycles of a chosen size, for the tests of what comes after pairing.
import ../signal/filter { Axis, Level, Point }
import ./pairing { Cycle, Pairer }
import ./strokes { Stroke }

pub fn cycle_at(start: Size, swing: Int = 1000, frames: Size = 50, axis: Axis = :x) -> Cycle {
  var levels: [Level; 4] = [0; 4]
  levels[Int(axis)] = i32(swing)
  far = Point { frame: start + frames / 2, levels }

  var pairer = Pairer(axis, :rising)
  _ = pairer.add(Stroke { from: Point { frame: start, levels: [0; 4] }, to: far })
  back = Stroke { from: far, to: Point { frame: start + frames, levels: [0; 4] } }
  some(:returned(cycle)) = pairer.add(back) else panic("it came all the way back")
  cycle
}
