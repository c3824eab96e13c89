// Joins each axis's turning points into strokes. A stroke is a movement in one direction.
import ../signal/filter { Axis, Level, Point, Trends, Turn }
import ../signal/frames { Frames, frames_per_second }

// A smaller change of level than this is noise.
const least_swing = 40

// A push or a brake has to be this far from plain gravity, and a fifth as strong as the one before.
const least_force = 20
const force_ratio = 5

// A brake that comes later than this belongs to some other movement.
const longest_lift = 4 * frames_per_second

pub data Stroke { from: Point, to: Point } where from.frame <= to.frame

pub fn Stroke.change(self, axis: Axis) -> Int { @to.level(axis) - @from.level(axis) }

const vertical = Int(Axis.vertical)
const lift_start = 8

// How far each axis has to change to end a stroke, and how far past 0 it has to get.
const any_level: i32 = -2_000_000_000
const least_changes: [i32; 4] = [least_swing, least_swing, least_swing, 1]
const least_peaks: [i32; 4] = [any_level, any_level, any_level, least_force]

type StartIndex = u32 where it <= lift_start

pub type StrokeFinder {
  trends: Trends = Trends {},
  // The last turn for each set of axes that can change together, and the set with which each axis
  // last changed. So that's where its trend began. The last place is for the start of a lift.
  starts: [Point; 9] = [Point { frame: 0, levels: [0; 4] }; 9],
  start_sets: [StartIndex; 4] = [0, 0, 0, lift_start],
  // Each axis's own level there.
  start_levels: [Level; 4] = [0; 4],
  // The latest peak of force, on the vertical axis.
  push: Point? = none,
}

pub fn StrokeFinder.new() -> StrokeFinder { StrokeFinder {} }

// Returns a bit for each axis whose stroke ends at this turn. Turns have to come in order, and each
// has to be passed once its strokes have been read.
pub inline fn StrokeFinder.strokes_at(edit self, turn: Turn) -> u64 {
  claim result < 16

  var changes = [i32(0); 4], large: u32 = 0
  for k in 0..4 { changes[k] = turn.point.levels[k] - @start_levels[k] }
  for k in 0..4 {
    // A peak of force is measured from plain gravity, and has to have grown away from it.
    (change, level) = (changes[k], turn.point.levels[k])
    is_high = (change >= least_changes[k]) & (level >= least_peaks[k])
    is_low = (change <= -least_changes[k]) & (level <= -least_peaks[k])
    large |= if is_high | is_low { u32(1) << k } else { 0 }
  }

  ended = u64(large) & turn.trends.axes_unlike(@trends) & @trends.axes_unlike(Trends {})
  if ended >> vertical == 0 or @ends_lift(turn.point, Int(changes[vertical]).abs()) { return ended }
  ended ^ (1 << vertical)
}

pub inline fn StrokeFinder.stroke_to(self, axis: Axis, end: Point) -> Stroke {
  from = @starts[@start_sets[Int(axis)]]
  if end.frame < from.frame { panic("turns come in order") }
  Stroke { from, to: end }
}

// The frame since which an axis has been rising or falling, if it is.
pub fn StrokeFinder.moving_since(self, axis: Axis) -> Frames? {
  if @trends.on(axis) is not :flat { @starts[@start_sets[Int(axis)]].frame } else { none }
}

pub inline fn StrokeFinder.pass(edit self, turn: Turn) {
  changed = turn.trends.axes_unlike(@trends)
  turned = u32(changed) & 0b111
  @starts[turned] = turn.point
  for k in 0..4 {
    @start_sets[k] = if turned & (u32(1) << k) != 0 { turned } else { @start_sets[k] }
  }

  var levels: [Level; 4] = [0; 4]
  for k in 0..4 {
    levels[k] = if u32(changed) & (u32(1) << k) != 0 {
      turn.point.levels[k]
    } else {
      @start_levels[k]
    }
  }

  (@start_levels, @trends) = (levels, turn.trends)
}

// The vertical axis shows force and not position. A lift is a push and then a brake, so it runs
// from a peak on one side of gravity to a peak on the other. Easing off between two peaks on the
// same side is only a pause. This notes a peak, and returns whether it's a lift's brake.
inline fn StrokeFinder.ends_lift(edit self, peak: Point, growth: Int) -> Bool {
  force = peak.level(:vertical)
  var is_brake = false
  if @push is some(push) and peak.frame - push.frame <= longest_lift {
    earlier = push.level(:vertical)
    if force.abs() * force_ratio < earlier.abs() { return false }
    is_brake = force * earlier < 0
    @starts[lift_start] = push
  } else if growth < least_force {
    return false  // This is noise on top of an error in gravity, which is still being measured.
  }

  @push = peak
  is_brake
}
