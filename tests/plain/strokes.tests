// Joins one axis's turning points into strokes. A stroke is a movement in one direction.
import ./filter { Axis, Point, Trend, Turn }
import ./frames { frames_per_second }

// A smaller change of level than this is noise.
const least_swing = 40

// A push or a brake has to be this far from plain gravity, and a fifth as strong as the one before.
const least_force = 20
const force_ratio = 5

// A brake that comes later than this belongs to some other movement.
const longest_lift = 4 * frames_per_second

pub data Stroke { from: Point, to: Point } where from.frame <= to.frame

pub fn Stroke.change(self, axis: Axis) -> Int { @to.level(axis) - @from.level(axis) }

pub type StrokeFinder {
  axis: Axis,
  trend: Trend = :flat,
  trend_start: Point = Point { frame: 0, levels: [0; 4] },
  // The latest peak of force, on the vertical axis.
  push: Point? = none,
}

pub fn StrokeFinder.new(axis: Axis) -> StrokeFinder { StrokeFinder { axis } }

// Returns the stroke that ends at this turn, if one does. Turns have to come in order.
pub fn StrokeFinder.add(edit self, turn: Turn) -> Stroke? {
  trend = turn.trends.on(@axis)
  if trend == @trend { return none }
  slope = Stroke { from: replace(edit @trend_start, turn.point), to: turn.point }
  if replace(edit @trend, trend) is :flat { return none }
  if @axis is :vertical { return @lift_ended_by(slope) }
  if slope.change(@axis).abs() >= least_swing { slope } else { none }
}

// The frame since which the axis has been rising or falling, if it is.
pub fn StrokeFinder.moving_since(self) -> Int? {
  if @trend is not :flat { @trend_start.frame } else { none }
}

// The vertical axis shows force and not position. A lift is a push and then a brake, so it runs
// from a peak on one side of gravity to a peak on the other. Easing off between two peaks on the
// same side is only a pause.
fn StrokeFinder.lift_ended_by(edit self, slope: Stroke) -> Stroke? {
  force = slope.to.level(:vertical)
  growth = slope.change(:vertical) * force.sign()
  if growth <= 0 or force.abs() < least_force { return none }

  var lift: Stroke? = none
  if @push is some(push) and slope.to.frame - push.frame <= longest_lift {
    earlier = push.level(:vertical)
    if force.abs() * force_ratio < earlier.abs() { return none }
    if force.sign() != earlier.sign() { lift = Stroke { from: push, to: slope.to } }
  } else if growth < least_force {
    return none  // This is noise on top of an error in gravity, which is still being measured.
  }

  @push = slope.to
  lift
}
