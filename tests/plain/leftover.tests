// Keeps what's left of a movement that was out at a cue, such as raising the watch to tap it, from
// being the start of the next set. So it does for a movement that a gap fell in.
//
// If its return were taken for a way out, that set would be counted from its far end. But what was
// out may also have been getting into position, and then its return really is the first move.
import ./filter { Point }
import ./frames { frames_per_second }
import ./gaps { Gap }
import ./open_set { OpenSet }
import ./opening { Opening }
import ./pairing { Cycle, Leg, Outward, tilt_between }
import ./trail { Trail }
import ./usual { Usual }

// A movement is taken to be out at a cue for up to this long before it, and as long after.
const longest_stay = 6 * frames_per_second

// Smoothing shortens a still second to about this many frames, and never to fewer than this.
const usual_stillness = 20
const least_stillness = 10

// A turn that begins just after a cue can seem to leave its rest this many frames before it.
const most_blur = 4

// A set's first movement begins within this long of a gap that falls in it.
const longest_from_gap = 4 * frames_per_second

// Two times that are really the same can differ by this many frames.
const most_unevenness = 8

// Which way the repetitions of a set went.
pub data Way { usual: Usual, outward: Outward, home: Point? }

pub fn Way.of(set: OpenSet) -> Way {
  Way { usual: set.usual, outward: set.outward, home: set.home?.posture }
}

// Whether the opening is of the same movement seen from its far end, if that can be told.
fn Way.is_reversed_by(self, opening: Opening) -> Bool? {
  if @home is some(home) and opening.usual.gauge is not :distance {
    return goes_to(opening.movements[0].cycle, home)
  }

  is_same_axis = @usual.axis == opening.usual.axis and @usual.gauge == opening.usual.gauge
  if is_same_axis { @outward != opening.outward } else { none }
}

fn goes_to(turn: Cycle, posture: Point) -> Bool {
  2 * tilt_between(turn.far, posture) < turn.out.sway
}

pub data Leftover {
  // The first frame after the cue, and the way of any set that it ended.
  cued_at: Size,
  ended: Way?,
  // The ends of the last set, and of the last straight move that began before the cue.
  counted_until: Size,
  moved_until: Size,
}

// If an opening begins with what's left, this is a frame in the middle of that.
pub fn Leftover.middle(self, opening: Opening, seen: Opening?, trail: Trail) -> Size? {
  (first, second) = (opening.movements[0].cycle, opening.movements[1].cycle)
  if first.out.start > @cued_at + longest_stay { return none }

  is_straight = first.gauge is :distance
  rest = if is_straight { none } else { trail.rest_before(first.out.start, within: longest_stay) }
  has_rested = if is_straight {
    first.out.start - @moved_until >= first.held_frames().clamp(least_stillness, usual_stillness)
  } else {
    rest is some(point) and point.frame >= @cued_at - most_blur
  }

  is_held = first.held_frames() >= least_stillness
  is_reversed = @ended?.is_reversed_by(opening)
  is_return = if has_rested {
    // A set's own first movement is like its second, and the wrist mostly rests longer at home. An
    // arc hides any way that the wrist goes past home, so the axis that first saw it has a say.
    rests_far = first.held_frames() > second.out.start - first.back.end
    is_even = begins_evenly(opening) and seen.map(begins_evenly) != false
    is_held
      and @may_be_undone_by(first, trail)
      and rests_far
      and (is_reversed == true or not is_even)
  } else {
    is_reversed else rest.map(point => goes_to(first, point)) else is_held
  }

  if is_return { return middle_of(first.out) }

  // This axis only saw the turn once it was under way.
  is_late = not (is_straight or has_rested) and trail.rest_before(first.out.start) is not none
  if is_late { middle_of(first.back) } else { none }
}

// Whether the wrist may have come from this cycle's far end, not long before the cue.
fn Leftover.may_be_undone_by(self, cycle: Cycle, trail: Trail) -> Bool {
  since = max(@counted_until, @cued_at - longest_stay)
  if cycle.gauge is :distance { return @moved_until > since }
  trail.steps(since, @cued_at).any(step => goes_to(cycle, step.to))
}

// If an opening begins with the return of a movement whose way out a gap hid, this is a frame in
// the middle of that. The last set ended at `since`, and the last cue was at `cued_at`.
pub fn left_by_gap(opening: Opening, trail: Trail, since: Size, cued_at: Size) -> Size? {
  first = opening.movements[0].cycle
  gap = try trail.gaps.hiding(first.out.start, within: first.frames(), since)
  if gap.start >= cued_at and is_return_after(gap, opening, trail, since) {
    middle_of(first.out)
  } else {
    none
  }
}

fn is_return_after(gap: Gap, opening: Opening, trail: Trail, since: Size) -> Bool {
  (first, second) = (opening.movements[0].cycle, opening.movements[1].cycle)
  if first.gauge is :tilt and trail.rest_before(gap.start, within: longest_from_gap) is some(rest) {
    return goes_to(first, rest)
  }

  // Was there time for a way out before it?
  (hold, pause) = (first.held_frames(), second.out.start - first.back.end)
  (time, half) = (first.out.start - gap.start, first.back.frames() + pause)
  has_moved = gap.was_moving or first.out.start - gap.end > least_stillness + 1
  if not has_moved and time + most_unevenness < half { return false }

  if first.gauge is :distance
      and trail.gaps.unpaired[Int(first.axis)] is some((outward, out))
      and out.start >= since
      and gap.start - out.end < longest_from_gap
      and opening.usual.fits(out) {
    return outward != opening.outward
  }

  // The wrist mostly rests longer at home. Failing that, was there time for a return too?
  if (hold - pause).abs() > most_unevenness { return hold > pause }
  has_moved and time < half + if gap.was_moving { 0 } else { first.out.frames() + hold }
}

fn begins_evenly(opening: Opening) -> Bool {
  (first, second) = (opening.movements[0].cycle, opening.movements[1].cycle)
  (first.held_frames() - second.held_frames()).abs() < least_stillness
    and are_close(first.out.frames(), second.out.frames(), percent: 78)
    and (first.gauge is :distance or are_close(first.out.swing, second.out.swing, percent: 88))
}

inline fn are_close(a: Int, b: Int, percent: Int) -> Bool { min(a, b) * 100 >= max(a, b) * percent }

fn middle_of(leg: Leg) -> Size { (leg.start + leg.end + 1) / 2 }
