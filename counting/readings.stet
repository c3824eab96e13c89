// What a Point says of the whole reading, which the filters split into a direction and a length.
import ../signal/filter { Point }
import ../signal/moves { Measure, most_measure }
import ../signal/rows { greater }

pub type Vector = [F32; 3]

// A unit vector.
pub inline fn direction_of(point: Point) -> Vector {
  scaled(direction_in_thousandths(point), 0.001)
}

// What a still wrist would read in that posture, in thousandths of g.
pub inline fn direction_in_thousandths(point: Point) -> Vector {
  [F32(point.level(:x)), F32(point.level(:y)), F32(point.level(:z))]
}

// In g, with gravity put back.
pub inline fn length_of(point: Point) -> F32 {
  greater(0.0, 1.0 + F32(point.level(:vertical)) * 0.001)
}

// What the sensor read, in thousandths of g.
pub inline fn reading_at(point: Point) -> Vector {
  scaled(direction_in_thousandths(point), length_of(point))
}

pub inline fn scaled(vector: Vector, scale: F32) -> Vector {
  [vector[0] * scale, vector[1] * scale, vector[2] * scale]
}

// Roughly the angle between two readings, in thousandths of a radian.
pub fn tilt_between(a: Point, b: Point) -> Measure {
  (x, y, z) = (a.level(:x) - b.level(:x), a.level(:y) - b.level(:y), a.level(:z) - b.level(:z))

  // A float's root is exact enough for any levels, and much quicker.
  F64(x * x + y * y + z * z).sqrt().to_int_clamped(0, most_measure)
}
