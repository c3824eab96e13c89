// What a point of the filters says of the whole reading, and not just of one axis.
import ../signal/filter { Point }
import ../signal/moves { Measure, most_measure }

// Roughly the angle between two readings, in thousandths of a radian.
pub fn tilt_between(a: Point, b: Point) -> Measure {
  (x, y, z) = (a.level(:x) - b.level(:x), a.level(:y) - b.level(:y), a.level(:z) - b.level(:z))

  // A float's root is exact enough for any levels, and much quicker.
  F64(x * x + y * y + z * z).sqrt().to_int_clamped(0, most_measure)
}
