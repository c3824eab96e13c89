// Remembers where too many samples were lost to tell what the wrist did.
import ../signal/bridge { Lapse }
import ../signal/frames { Frames }
import ./pairing { Cycle }

// That's more than an opening is likely to outlast.
const most_gaps = 128

// A movement that ends or begins beside a gap can seem to reach this many frames into it.
const blur = 5

// One that lost an end to a gap can seem to stop this many frames short of it.
const most_shortfall = 3

// Slips that are 2 seconds apart have at least this many frames between them.
const least_apart = 49

// Each slip leaves a faint force where it broke off a tremor. Those can read as strokes of up to
// this many thousandths of g, or if they're close together, as moves of up to this many.
const most_slip_swing = 120
const most_slip_force = 50

pub data Gap { start: Frames, end: Frames }

// The latest gaps, in order.
pub type Gaps {
  all: List<Gap> = [],
  // The end of the latest slip, and of the latest that came soon after another.
  slipped_until: Frames = 0,
  crowded_until: Frames = 0,
}
  claim @all.size <= most_gaps

pub fn Gaps.new() -> Gaps { Gaps {} }

pub fn Gaps.add(edit self, lapse: Lapse) {
  if lapse.extent is :slip {
    if @slipped_until > 0 and lapse.start - @slipped_until < least_apart {
      @crowded_until = lapse.end
    }

    @slipped_until = lapse.end
    return
  }

  if @all.size == most_gaps { _ = @all.remove(0) }
  @all.push(Gap { start: lapse.start, end: lapse.end })
}

// Those that end after this frame.
inline fn Gaps.after(self, frame: Int) -> [Gap] {
  var first = @all.size
  while first > 0 and @all[first - 1].end > frame { first -= 1 }
  @all[first..]
}

// Whether a gap surely fell in a movement that was seen between these frames.
pub inline fn Gaps.cut(self, start: Frames, end: Frames) -> Bool {
  @after(start + blur) is [gap, ..] and gap.start < end - blur
}

// Whether one may have. With no end, that's any since it began.
pub fn Gaps.may_cut(self, start: Frames, end: Frames?) -> Bool {
  @after(start - most_shortfall) is [gap, ..] and gap.start < (end else gap.end) + most_shortfall
}

// Whether slips could have made this cycle out of a tremor.
pub inline fn Gaps.may_make_up(self, cycle: Cycle) -> Bool {
  if @slipped_until <= cycle.out.start { return false }
  match cycle.gauge {
    :tilt => false
    :force => cycle.swing() <= most_slip_swing
    :distance =>
      @crowded_until > cycle.out.start and max(cycle.out.force, cycle.back.force) <= most_slip_force
  }
}

pub inline fn Gaps.frames_within(self, start: Frames, end: Frames) -> i128 {
  @after(start).sum(gap => i128(max(0, min(end, gap.end) - max(start, gap.start))))
}
