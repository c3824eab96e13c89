// Describes where the whole reading went between two frames, whichever axis saw it.
import ../signal/filter { Point }
import ../signal/vectors { dot, square_of }
import ./readings {
  Vector, direction_in_thousandths, direction_of, reading_at, scaled, tilt_between,
}
import ./trail { Trail }

// A mark that's this many frames outside a stretch still shows where that began or ended.
const margin = 8

// A reading that changes by less than this in so many frames is pausing.
const least_stir = 60
const shortest_pause = 9

// The trail's marks in the stretch. There are none while the wrist doesn't tilt.
pub type Sweep { points: List<Point> }

pub fn Sweep.new(trail: Trail, start: Int, end: Int) -> Sweep {
  var points = List<Point>()
  for step in trail.steps(start, end) {
    if points.is_empty() and step.from.frame + margin >= start { points.push(step.from) }
    if step.to.frame - margin <= end { points.push(step.to) }
  }

  Sweep { points }
}

// Roughly the widest angle between two readings, in thousandths of a radian.
pub fn Sweep.width(self) -> Int {
  (from, to) = @ends() else return 0
  tilt_between(from, to)
}

fn Sweep.ends(self) -> (Point, Point)? {
  first = try @points.first()
  from = try @points.max_by(point => tilt_between(first, point))
  (from, try @points.max_by(point => tilt_between(from, point)))
}

// How far the readings stray from a line, in thousandths of g. A straight move's keep to one.
pub fn Sweep.bow(self) -> F32 {
  (from, to) = @ends() else return 0.0
  line = between(reading_at(from), reading_at(to))
  var most: F32 = 0.0
  for point in @points {
    way = between(reading_at(from), reading_at(point))
    most = max(most, square_of(way) - dot(way, line) * dot(way, line) / max(1.0, square_of(line)))
  }

  most.sqrt()
}

// Twice the angle from a rest to the mean reading, less any pauses. Pushing and braking cancel out
// of a mean, so this is about how far a turn went, and nothing for a swing to both sides.
pub fn Sweep.aside(self, rest: Point) -> F32 {
  var sum: Vector = [0.0; 3]
  for i in 1..@points.size {
    (from, to) = (@points[i - 1], @points[i])
    if tilt_between(from, to) < least_stir and to.frame - from.frame >= shortest_pause { continue }
    for k in 0..3 {
      sum[k] += F32(to.frame - from.frame) * (reading_at(from)[k] + reading_at(to)[k])
    }
  }

  if square_of(sum) < 1.0 { return 0.0 }
  2.0
    * square_of(
      between(direction_in_thousandths(rest), scaled(sum, 1000.0 / square_of(sum).sqrt()))
    ).sqrt()
}

// Whether the reading kept its weight toward a rest as it tilted, as it does under a level push.
pub fn Sweep.keeps_weight(self, rest: Point) -> Bool {
  toward = direction_of(rest)
  var lightest = F32.max_value(), heaviest = -F32.max_value(), most_lost: F32 = 0.0
  for point in @points {
    weight = dot(reading_at(point), toward)
    (lightest, heaviest) = (min(lightest, weight), max(heaviest, weight))
    most_lost = max(most_lost, 1000.0 - dot(direction_in_thousandths(point), toward))
  }

  noise: F32 = 20.0
  heaviest - lightest < noise + most_lost / 3.0
}

fn between(from: Vector, to: Vector) -> Vector {
  [to[0] - from[0], to[1] - from[1], to[2] - from[2]]
}
