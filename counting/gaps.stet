// Remembers where too many samples were lost to tell what the wrist did.
import ../signal/bridge { Lapse }
import ../signal/filter { Axis }
import ../signal/frames { Frames }
import ./pairing/cycle { Cycle, Leg, Outward, longest_cycle }

// That's more than an opening is likely to outlast.
const most_gaps = 128

// A movement that ends or begins beside a gap can seem to reach this many frames into it.
const blur = 5

// One that lost an end to a gap can seem to stop this many frames short of it.
const most_shortfall = 3

// Slips that are 2 seconds apart have at least this many frames between them.
const least_apart = 49

// Each slip leaves a faint force where it broke off a tremor. Those can read as strokes of up to
// this many thousandths of g, or if they're close together, as moves of up to this many.
const most_slip_swing = 120
const most_slip_force = 50

// A movement's last force can come this many frames after it seems to end.
const gentle_end = 10

// It takes this many frames to see whether the wrist is moving after a gap.
const first_look = 8

// Two moves that begin within this many frames may be of one movement.
const longest_half = 100

// A gap can hide a part of a turn, but can't make one up. A reading that sweeps this far, which is
// about 60 degrees, is surely of a turn.
const least_sure_sway = 1000

// It can make a walk's swing seem slow, so one that's to open a named set has to be wider than
// that.
const least_named_sway = 1400

pub data Gap {
  start: Frames,
  end: Frames,
  // Whether the wrist was moving just before it, and just after.
  was_moving: Bool = false,
  is_moving: Bool = false,
  // The latest sign of a movement that it fell in, and how long that movement may have gone on.
  stirred_at: Frames = 0,
  moved_until: Frames = 0,
}

// Whether its only sign of a movement is one that began at this frame, after it.
fn Gap.is_stirred_by(self, start: Frames) -> Bool {
  not @was_moving and @end <= start <= @end + first_look + blur
}

// The latest gaps, in order.
pub type Gaps {
  all: List<Gap> = [],
  // The end of the latest slip, and of the latest that came soon after another.
  pub readonly slipped_until: Frames = 0,
  crowded_until: Frames = 0,
  // For each axis, the first straight move that a recent gap left unpaired.
  pub readonly unpaired: [(Outward, Leg)?; 4] = [none; 4],
}
  claim @all.size <= most_gaps

pub fn Gaps.new() -> Gaps { Gaps {} }

pub fn Gaps.add(edit self, lapse: Lapse) {
  if lapse.extent is :slip {
    if @slipped_until > 0 and lapse.start - @slipped_until < least_apart {
      @crowded_until = lapse.end
    }

    @slipped_until = lapse.end
    return
  }

  if @all.size == most_gaps { _ = @all.remove(0) }
  @all.push(Gap { start: lapse.start, end: lapse.end })
}

pub inline fn Gaps.is_empty(self) -> Bool { @all.is_empty() }

pub inline fn Gaps.latest(self) -> Gap? { @all.last() }

pub fn Gaps.last_before(self, frame: Int) -> Gap? { @all.last_where(gap => gap.start < frame) }

// There was a force at this frame, beside the latest gap.
pub fn Gaps.stir(edit self, frame: Frames) {
  edit gap = @all.last() else return
  if frame < gap.start { gap.was_moving = true } else { gap.is_moving = true }
  (gap.stirred_at, gap.moved_until) = (max(gap.stirred_at, frame), max(gap.moved_until, gap.end))
}

// What may be a movement that a gap fell in, or the rest of one, ended at this frame.
pub fn Gaps.carry_on(edit self, frame: Frames) {
  edit gap = @all.last_where(each => each.start <= frame) else return
  (gap.stirred_at, gap.moved_until) = (max(gap.stirred_at, frame), max(gap.moved_until, frame))
}

pub fn Gaps.note_unpaired(edit self, axis: Axis, outward: Outward, out: Leg) {
  is_later = @unpaired[Int(axis)] is some((_, first))
    and 0 <= out.start - first.start < longest_half
    and first.swing * 3 > out.swing
  if not is_later { @unpaired[Int(axis)] = (outward, out) }
}

// A gap that ended within so many frames of a set's start, and may have hidden its first move. The
// movement that ended at `since` wasn't that.
pub fn Gaps.hiding(self, start: Frames, within: Frames, since: Frames) -> Gap? {
  @after(start - within - 1).last_where(gap => {
    gap.start <= start + blur
      and (gap.is_moving or (gap.was_moving and gap.start > since + gentle_end + blur))
  })
}

// Where the pause after a movement really began, given any others that gaps fell in. Each of those
// has to have begun within `rest` of the one before. `next` is the start of a later one that was
// seen.
pub fn Gaps.still_since(self, end: Frames, rest: Size, next: Frames?) -> Frames {
  claim result >= end

  var since = end
  for gap in @after(end) {
    if next is some(start) and gap.is_stirred_by(start) { continue }
    may_begin = gap.start - if gap.was_moving { longest_cycle } else { 0 }
    if gap.stirred_at > end + gentle_end and may_begin <= since + rest {
      since = max(since, gap.moved_until)
    }
  }

  since
}

// The frame by which a movement that had begun at this one would have shown itself.
pub fn Gaps.shown_by(self, frame: Size) -> Size {
  @after(frame - first_look).last_where(gap => gap.start <= frame).map(gap => gap.end + first_look)
    else frame
}

// Those that end after this frame.
inline fn Gaps.after(self, frame: Int) -> [Gap] {
  var first = @all.size
  while first > 0 and @all[first - 1].end > frame { first -= 1 }
  @all[first..]
}

// Whether a gap surely fell in a movement that was seen between these frames.
pub inline fn Gaps.cut(self, start: Frames, end: Frames) -> Bool {
  not @is_empty() and @is_one_within(start, end)
}

fn Gaps.is_one_within(self, start: Frames, end: Frames) -> Bool {
  @after(start + blur) is [gap, ..] and gap.start < end - blur
}

// Whether one may have. With no end, that's any since it began.
pub fn Gaps.may_cut(self, start: Frames, end: Frames?) -> Bool {
  @after(start - most_shortfall) is [gap, ..] and gap.start < (end else gap.end) + most_shortfall
}

// Whether a cycle can't count because a gap fell in it. A turn that's seen to be wide still can.
pub inline fn Gaps.spoil(self, cycle: Cycle, opens_named_set: Bool) -> Bool {
  if not @cut(cycle.out.start, cycle.back.end) { return false }
  least = if opens_named_set { least_named_sway } else { least_sure_sway }
  not (cycle.gauge is :tilt and cycle.out.sway >= least)
}

// Whether slips could have made this cycle out of a tremor.
pub inline fn Gaps.slips_may_make_up(self, cycle: Cycle) -> Bool {
  if @slipped_until <= cycle.out.start { return false }
  match cycle.gauge {
    :tilt => false
    :force => cycle.swing() <= most_slip_swing
    :distance =>
      @crowded_until > cycle.out.start and max(cycle.out.force, cycle.back.force) <= most_slip_force
  }
}

pub fn Gaps.frames_within(self, start: Frames, end: Frames) -> i128 {
  @after(start).sum(gap => i128(max(0, min(end, gap.end) - max(start, gap.start))))
}
