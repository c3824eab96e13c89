// Times the two halves of a wide turn, once it's over.
//
// The limits were tuned together, on simulated sets like those in tests/raises.tests.
import ../signal/filter { Point }
import ../signal/frames { Frames, most_frames }
import ../signal/moves { Measure }
import ./arc { Arc, Place, settled }
import ./readings { tilt_between }
import ./trail { Trail, is_steady }

// Smoothing spreads a movement into a rest by this many frames.
const blur = 4

// It also moves the frame between two halves into the gentler one, by up to this many.
const most_spill = 3

// A far end beyond this is near enough to upright that the reading is slow to steady there.
const upright = 2280

pub data Halves {
  start: Frames,
  far: Frames,
  returning: Frames,
  end: Frames,
  // How much lighter the wrist was toward the far end than toward home.
  lightening: Measure,
} where start <= far <= returning <= end

// `has_rested` is whether it set off from a rest. Whatever came before `dipped_at` was all part of
// its way out.
pub data Course { start: Place, has_rested: Bool, far: Place, dipped_at: Frames, end: Place }

pub fn Halves.of(course: Course, arc: Arc, trail: Trail) -> Halves {
  Course { start, end, .. } = course
  (first, last) = (start.point.frame, max(start.point.frame, end.point.frame))
  top = Top.of(course, arc, trail)

  // The reading hardly moves near the far end, so that time is shared as the rest of it is.
  (rising, falling) = (top.entered - first, last - top.left)
  spill = ((top.back_force - top.out_force) / 120).clamp(-most_spill, most_spill)
  hold = if course.far.least >= upright {
    top.lingering(first, last)
  } else {
    top.hold(first, last)
  }

  middle = between(top.entered, top.left, rising, max(1, rising + falling)) + 1 + spill
  (arrived, leaving) = hold else (middle, middle)

  // A start that already shows some force has less of a rest in it.
  early = if course.has_rested or arc.is_settled(start) {
    blur - start.mismatch / 25
  } else {
    -spill
  }

  late = if arc.is_settled(end) { blur } else if arc.is_behind(end.point) { 0 } else { spill }

  far = arrived.clamp(first, last)
  returning = leaving.clamp(far, last)
  Halves {
    start: (first + early).clamp(first, far),
    far,
    returning,
    end: (last - late).clamp(returning, last),
    lightening: top.lightening,
  }
}

// When a turn was in the last sixth of its way, and its longest steady stretch there. It also has
// the hardest force of each half.
data Top {
  entered: Frames,
  left: Frames,
  steady: (Point, Point)? = none,
  lightening: Measure = 0,
  out_force: Measure = 0,
  back_force: Measure = 0,
}

fn Top.of(course: Course, arc: Arc, trail: Trail) -> Top {
  Course { start, far, end, .. } = course
  level = far.least - (far.least - start.least) / 6
  var top = Top { entered: far.point.frame, left: far.point.frame }
  var from = start, was_steady = false, has_entered = false
  var most = 0, least = 0
  for step in trail.steps(start.point.frame, end.point.frame) {
    to = arc.place_of(step.to)
    if to.point.frame <= course.dipped_at { (has_entered, top.steady) = (false, none) }
    if from.least < level <= to.least and not has_entered {
      (top.entered, has_entered) = (crossing(from, to, level), true)
    }

    if to.least < level <= from.least { top.left = crossing(from, to, level) }
    if was_steady and from.least >= level { top.add_steady(from.point, to.point) }

    // The hardest forces are the clearest, since a sensor's error differs from end to end.
    lightening = to.force() * (far.least - to.least - to.most) / max(1, far.least)
    (most, least) = (max(most, lightening), min(least, lightening))
    if to.point.frame <= far.point.frame {
      top.out_force = max(top.out_force, to.force().abs())
    } else {
      top.back_force = max(top.back_force, to.force().abs())
    }

    (from, was_steady) = (to, is_steady(step.trends))
  }

  Top { ..top, lightening: most + least }
}

fn crossing(from: Place, to: Place, level: Measure) -> Frames {
  between(from.point.frame, to.point.frame, level - from.least, to.least - from.least)
}

// The frame that's this part of the way from one to another.
fn between(from: Frames, to: Frames, part: Int, whole: Int) -> Frames {
  (F64(from) + F64(to - from) * F64(part) / F64(whole)).to_int_clamped(0, most_frames)
}

// A slow sensor reads a tremor as a wave, which breaks a hold up.
fn Top.add_steady(edit self, from: Point, to: Point) {
  if @steady is some((first, _))
      and tilt_between(first, from) <= 2 * settled
      and first.level(:vertical).abs() <= settled {
    @steady = (first, to)
  } else if to.frame - from.frame > @steady_frames() {
    @steady = (from, to)
  }
}

fn Top.steady_frames(self) -> Int { @steady.map(((from, to)) => to.frame - from.frame) else 0 }

// A slow turn is steady for a while as it turns around, and that isn't a hold.
fn Top.hold(self, first: Frames, last: Frames) -> (Int, Int)? {
  (from, to) = try @steady
  arrived = from.frame - blur_at(from, from.frame - first)
  leaving = to.frame + blur_at(to, last - to.frame)
  moving = (arrived - first) + (last - leaving)
  if @steady_frames() >= 3 and leaving - arrived >= 6 + moving / 10 {
    (arrived, leaving)
  } else {
    none
  }
}

// With no hold, an upright arm is at the top for about a quarter as long as it's on the way, or up
// to two fifths if it's slow.
fn Top.lingering(self, first: Frames, last: Frames) -> (Int, Int)? {
  (rising, falling) = (@entered - first, last - @left)
  percent = ((rising + falling) / 3 + 16).clamp(30, 42)
  if (@left - @entered) * 100 <= (rising + falling) * percent { return none }
  (@entered + rising / 5 + 1, @left - falling / 5 + 1)
}

// How far a hold reaches past one end of its steady stretch. A slow half's gentle end is steady
// itself, and so is a level arm's direction while it brakes.
fn blur_at(point: Point, half: Int) -> Int {
  proved require half >= -most_frames

  ((66 - half) / 7).clamp(0, blur + 1) - ((point.level(:vertical).abs() - 40) / 20).clamp(0, 10)
}
