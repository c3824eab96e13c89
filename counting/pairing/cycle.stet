// A movement that went out and came back. Only a Cycle can become a repetition, and only the three
// pairers in this folder can make one: its constructors are internal, and reps.stet claims who
// calls each.
import ../../signal/filter { Axis, Point }
import ../../signal/frames { Frames, frames_per_second }
import ../../signal/moves { Measure }

// A movement that hasn't come back after this long was a change of posture.
pub const longest_cycle = 12 * frames_per_second

// An arm that turns around under this much more than gravity was flung. Its reading leans toward
// that force, so it swings past the posture that the arm is really in.
const least_fling = 500

internal fn is_flung_at(point: Point) -> Bool { point.level(:vertical) >= least_fling }

// What a swing measures. A stroke's is a change of level, which is a tilt on x, y or z and a force
// on the vertical axis. A straight move's is a distance in millimeters.
pub type Gauge = tilt | force | distance

pub fn stroke_gauge(axis: Axis) -> Gauge {
  if axis is :vertical { :force } else { :tilt }
}

// Half of a movement. It runs between two frames, goes `swing` along its axis, and turns the wrist
// by `sway`. A stroke also has `lightening`, which is how much lighter the wrist was at its end.
// It's always lighter at the top of a movement. A straight move has its `force`.
pub data Leg {
  start: Frames,
  end: Frames,
  swing: Measure,
  sway: Measure,
  lightening: Measure = 0,
  force: Measure = 0,
} where start <= end

pub fn Leg.frames(self) -> Frames { @end - @start }

pub type Cycle {
  pub readonly axis: Axis,
  pub readonly gauge: Gauge,
  pub readonly out: Leg,
  pub readonly back: Leg,
  // The levels at the far end. Straight moves have none, and leave these two at 0.
  pub readonly far: Point = Point { frame: 0, levels: [0; 4] },
  // How far the wrist had turned from where it began, at the finish.
  pub readonly drift: Measure = 0,
  // How far two straight moves went as one trip, if that's known.
  pub readonly depth: Measure? = none,
  // Whether straight moves came part of the way back, and went out again (dip.stet).
  pub readonly has_dipped: Bool = false,
} where out.end <= back.start and out.swing > 0
  claim @out.swing > 0 and @back.swing > 0
  claim if @depth is some(depth) { depth > 0 and @gauge is :distance }
  claim if @gauge is :distance {
    @back.swing * 100 >= @out.swing * 60
  } else if @axis is :vertical {
    @back.swing * 100 >= @out.swing * 60
      or @back.swing * @back.frames() * @back.frames() * 100
        >= @out.swing * @out.frames() * @out.frames() * 60
  } else {
    @back.swing * 100 >= @out.swing * 75
  }

internal inline fn Cycle.of_strokes(
  axis: Axis,
  out: Leg,
  back: Leg,
  far: Point,
  drift: Measure,
) -> Cycle {
  proved require out.end <= back.start and out.swing > 0 and back.swing > 0
  proved require is_full_return(axis, out, back)

  Cycle { axis, gauge: stroke_gauge(axis), out, back, far, drift }
}

internal fn Cycle.of_moves(
  axis: Axis,
  out: Leg,
  back: Leg,
  depth: Measure?,
  has_dipped: Bool,
) -> Cycle {
  proved require out.end <= back.start and out.swing > 0 and back.swing * 5 >= out.swing * 3
  proved require if depth is some(known) { known > 0 }

  Cycle { axis, gauge: :distance, out, back, depth, has_dipped }
}

// A wide turn's swings are angles along its arc.
internal fn Cycle.along_arc(axis: Axis, out: Leg, back: Leg, far: Point, drift: Measure) -> Cycle {
  proved require out.end <= back.start and out.swing > 0 and back.swing * 4 >= out.swing * 3

  Cycle { axis, gauge: :tilt, out, back, far, drift }
}

pub fn Cycle.frames(self) -> Frames { @back.end - @out.start }

pub spec fn Cycle.ends_before(self, next: Cycle) -> Bool { @back.end <= next.out.start }

pub fn Cycle.swing(self) -> Measure {
  claim 0 < result <= (@depth else max(@out.swing, @back.swing))

  // The way back adds nothing to a turn, and at most a third to a straight movement.
  claim if @gauge is :tilt { result == @out.swing }
  claim if @gauge is :distance { result * 3 <= @out.swing * 4 }

  match @gauge {
    :tilt => @out.swing
    // A lift seems weaker than it is where it meets a standstill.
    :force => max(@out.swing, @back.swing)
    // Both legs measure the same way, but a long return can't make up for hardly going out.
    :distance => min(@depth else ((@out.swing + @back.swing) / 2), @out.swing * 4 / 3)
  }
}

pub fn Cycle.is_flung(self) -> Bool { @far.level(:vertical) + @out.lightening >= least_fling }

// The whole wrist has to come back, since one wide turn takes a crossing axis out and back.
pub fn Cycle.ends_elsewhere(self) -> Bool { @drift > max(250, @out.sway * 3 / 4) }

// For a return that went on after its axis had stopped showing it.
pub fn Cycle.ending_at(self, end: Frames) -> Cycle {
  Cycle { ..self, back: Leg { ..@back, end: max(end, @back.end) } }
}

// The last frame at which such a return can end. A cycle that paused on its way may be longer than
// `longest_cycle` already.
pub fn Cycle.last_chance(self) -> Int {
  max(@out.start + longest_cycle, @back.end + frames_per_second)
}

pub fn Cycle.held_frames(self) -> Frames { @back.start - @out.end }

// Leaves out any hold at the far end.
pub fn Cycle.moving_frames(self) -> Frames { @out.frames() + @back.frames() }

// A turn has to undo 75% of its swing. A lift's swing is a force, which is a rougher measure, so
// 60% is enough, and a slower return needs less force to go as far.
internal fn is_full_return(axis: Axis, out: Leg, back: Leg) -> Bool {
  if axis is not :vertical { return back.swing * 4 >= out.swing * 3 }
  back.swing * 5 >= out.swing * 3
    or lift_distance(back.swing, back.frames()) * 5 >= lift_distance(out.swing, out.frames()) * 3
}

// In no particular unit, so it's only good for comparing two lifts.
pub inline fn lift_distance(force: Measure, frames: Frames) -> i128 { force * frames * frames }

// `unreturned` spans a movement that never came back, or the part of a return that was given up.
pub type Outcome = returned(Cycle) | unreturned(Leg)

// Which way an axis's level goes when the wrist moves outward.
pub table Outward | sign: Int {
  rising          | 1
  falling         | -1
}
