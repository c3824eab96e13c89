// Measures how far a wide turn has got from home, by the whole reading.
//
// No one axis can, since it stalls or reverses as it passes the line of gravity. Nor is the reading
// just the posture, because pushing and braking lean it one way and then the other. But the angle
// can be worked out in two ways, from the reading's direction and from its weight toward home, and
// a force that throws off one of them mostly spares the other.
import ../signal/filter { Axis, Point, Trends }
import ../signal/vectors { dot, square_of }
import ./readings { direction_of, length_of, tilt_between }
import ./trail { Steps }

// In thousandths of a radian.
pub type Angle = Int where 0 <= it <= 3142

// Of g. No reading comes near these limits.
pub type Thousandths = Int where -1_000_000 <= it <= 1_000_000

// A turn that comes home lighter than this says no more of what to expect there.
const least_home_weight = 500

type HomeWeight = Int where least_home_weight <= it <= 1000

// A reading that's this near to home's has settled there.
pub const settled = 40

// Where a reading is on an arc.
pub data Place {
  point: Point,
  // By the reading's direction alone. It's 0 behind home, or off to one side.
  angle: Angle,
  // The wrist is most likely between these two.
  least: Angle,
  most: Angle,
  // The part of the reading that points as it does at home.
  weight: Thousandths,
  // How unlike home the reading is. It's least where the wrist turns around there.
  mismatch: Thousandths,
}

pub fn Place.force(self) -> Int { @point.level(:vertical) }

pub type Arc {
  pub home: Point,
  // A unit vector across home's reading, toward where the turns go.
  way: [F32; 3],
  // How far they go.
  pub readonly span: Angle = 0,
  // The least weight that any has come home with. A level forearm is light as it turns around.
  pub readonly lightest: HomeWeight = 1000,
}

// The arc that these steps keep to.
pub fn Arc.of(home: Point, steps: Steps) -> Arc {
  var way = [F32(0); 3]
  for step in copy steps {
    part = across(home, step.to)
    for k in 0..3 { way[k] += part[k] * square_of(part) * length_of(step.to) }
  }

  length = max(square_of(way).sqrt(), 0.001)
  for k in 0..3 { way[k] /= length }

  var arc = Arc { home, way }
  for step in copy steps {
    // The weight alone rules most of them out, and is quicker to work out.
    weight = dot(direction_of(step.to), direction_of(home)) * length_of(step.to)
    if angle_with(weight) > arc.span { arc.span = max(arc.span, arc.place_of(step.to).least) }
  }

  arc
}

// A percentage of the span.
pub fn Arc.share(self, percent: u8) -> Int { @span * Int(percent) / 100 }

pub inline fn Arc.place_of(self, point: Point) -> Place {
  (part, length) = (across(@home, point), length_of(point))
  (sine, cosine) = (square_of(part).sqrt(), dot(direction_of(point), direction_of(@home)))
  is_aside = cosine > -0.5 and 2.0 * dot(part, @way) < sine
  angle = if is_aside {
    0
  } else {
    angle_with(cosine / max(0.001, (sine * sine + cosine * cosine).sqrt()))
  }

  weight = cosine * length

  // An upright arm reads light well before it's home, and then swings past that as it brakes.
  mismatch = max(weight - 1.0, 2.0 * (1.0 - weight))
    + sine * length * if is_aside { 0.4 } else { 1.0 }
  Place {
    point,
    angle,
    least: min(angle, angle_with(weight)),
    most: max(angle, angle_with(weight * 1000.0 / F32(@lightest))),
    weight: thousandths(weight),
    mismatch: thousandths(mismatch),
  }
}

pub fn Arc.is_settled(self, place: Place) -> Bool { tilt_between(@home, place.point) <= settled }

pub fn Arc.is_behind(self, point: Point) -> Bool { dot(across(@home, point), @way) < 0.0 }

// Whether a reading that's near home is setting off along the arc.
pub fn Arc.is_left_by(self, trends: Trends) -> Bool {
  var heading: F32 = 0.0
  for k in 0..3 {
    heading += match trends.on(Axis.all[k]) {
      :flat => 0.0
      :rising => @way[k]
      :falling => -@way[k]
    }
  }

  heading > 0.4
}

pub fn Arc.note_arrival(edit self, end: Place) {
  @lightest = end.weight.clamp(least_home_weight, @lightest)
}

// The part of a point's direction that's at right angles to home's.
inline fn across(home: Point, point: Point) -> [F32; 3] {
  var part = direction_of(point)
  along = dot(part, direction_of(home))
  for k, level in direction_of(home) { part[k] -= along * level }
  part
}

// How far a still wrist has turned if it has this weight toward home. Any more is at home. This is
// Abramowitz and Stegun's arc cosine (4.4.45), which is much quicker than the exact one.
inline fn angle_with(weight: F32) -> Angle {
  x = min(weight.abs(), 1.0)
  acute = (1.0 - x).sqrt() * (1570.7288 + x * (-212.1144 + x * (74.261 - x * 18.7293)))
  (if weight < 0.0 { 3141.5927 - acute } else { acute }).to_int_clamped(0, 3142)
}

fn thousandths(g: F32) -> Thousandths { (1000.0 * g).to_int_clamped(-1_000_000, 1_000_000) }
