// Remembers where too many samples were lost to tell what the wrist did.
import ./bridge { Lapse }
import ./filter { Axis }
import ./pairing { Cycle, Leg, Outward }

pub data Gap {
  start: Int,
  end: Int,
  was_moving: Bool = false,
  is_moving: Bool = false,
  // The latest sign of a movement that it fell in, and how long that movement may have gone on.
  stirred_at: Int = 0,
  moved_until: Int = 0,
}

pub data Gaps {
  all: List<Gap> = [],
  slipped_until: Int = 0,
  crowded_until: Int = 0,
  unpaired: [(Outward, Leg)?; 4] = [none; 4],
}

pub fn Gaps.add(edit self, lapse: Lapse) {
  if lapse.extent is :slip {
    if @slipped_until > 0 and lapse.start - @slipped_until < 49 { @crowded_until = lapse.end }
    @slipped_until = lapse.end
  } else {
    @all = @all.last_items(127) + [Gap { start: lapse.start, end: lapse.end }]
  }
}

pub fn Gaps.latest(self) -> Gap? { @all.last() }

pub fn Gaps.last_before(self, frame: Int) -> Gap? { @all.last_where(gap => gap.start < frame) }

pub fn Gaps.stir(edit self, frame: Int) {
  edit gap = @all.last() else return
  gap.was_moving = gap.was_moving or frame < gap.start
  gap.is_moving = gap.is_moving or frame >= gap.start
  gap.stirred_at = max(gap.stirred_at, frame)
  gap.moved_until = max(gap.moved_until, gap.end)
}

pub fn Gaps.carry_on(edit self, frame: Int) {
  edit gap = @all.last_where(each => each.start <= frame) else return
  gap.stirred_at = max(gap.stirred_at, frame)
  gap.moved_until = max(gap.moved_until, frame)
}

// Keeps the first straight move on each axis that a recent gap left unpaired.
pub fn Gaps.note_unpaired(edit self, axis: Axis, outward: Outward, out: Leg) {
  edit noted = @unpaired[Int(axis)]
  if noted is some((_, first))
      and out.start - 100 < first.start <= out.start
      and first.swing * 3 > out.swing {
    return
  }

  noted = (outward, out)
}

// A gap that may have hidden a set's first move. The movement that ended at `since` wasn't that.
pub fn Gaps.hiding(self, start: Int, within: Int, since: Int) -> Gap? {
  near = @all.filter(gap => gap.end >= start - within and gap.start <= start + 5)
  near.last_where(gap => gap.is_moving or (gap.was_moving and gap.start > since + 15))
}

// Where the pause after a movement really began, given any others that gaps fell in. `next` is the
// start of a later one that was seen.
pub fn Gaps.still_since(self, end: Int, rest: Int, next: Int?) -> Int {
  var since = end
  for gap in @all.filter(gap => gap.end > end and gap.stirred_at > end + 10) {
    is_in_time = gap.start - since <= rest + if gap.was_moving { 300 } else { 0 }
    is_next = not gap.was_moving and next is some(start) and 0 <= start - gap.end <= 13
    if is_in_time and not is_next { since = max(since, gap.moved_until) }
  }

  since
}

// The frame by which a movement that had begun at this one would have shown itself.
pub fn Gaps.shown_by(self, frame: Int) -> Int {
  @all.filter(gap => gap.start <= frame).map(gap => max(frame, gap.end + 8)).max() else frame
}

// Whether a gap surely fell in a movement that was seen between these frames.
pub fn Gaps.cut(self, start: Int, end: Int) -> Bool {
  @all.any(gap => gap.start < end - 5 and gap.end > start + 5)
}

// Whether one may have. With no end, that's any since it began.
pub fn Gaps.may_cut(self, start: Int, end: Int?) -> Bool {
  @all.any(gap => gap.end > start - 3 and end.map(last => gap.start < last + 3) != false)
}

// Whether slips could have made this cycle out of a tremor.
pub fn Gaps.may_make_up(self, cycle: Cycle) -> Bool {
  Cycle { gauge, out, back, .. } = cycle
  (gauge is :force and cycle.swing() <= 120 and @slipped_until > out.start)
    or (gauge is :distance and out.force <= 50 and back.force <= 50 and @crowded_until > out.start)
}

pub fn Gaps.frames_within(self, start: Int, end: Int) -> Int {
  @all.sum(gap => max(0, min(end, gap.end) - max(start, gap.start)))
}
