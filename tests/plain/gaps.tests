// Remembers where too many samples were lost to tell what the wrist did.
import ./bridge { Lapse }
import ./pairing { Cycle }

pub data Gap { start: Int, end: Int }

pub data Gaps { all: List<Gap> = [], slipped_until: Int = 0, crowded_until: Int = 0 }

pub fn Gaps.add(edit self, lapse: Lapse) {
  if lapse.extent is :slip {
    if @slipped_until > 0 and lapse.start - @slipped_until < 49 { @crowded_until = lapse.end }
    @slipped_until = lapse.end
  } else {
    @all = @all.last_items(127) + [Gap { start: lapse.start, end: lapse.end }]
  }
}

// Whether a gap surely fell in a movement that was seen between these frames.
pub fn Gaps.cut(self, start: Int, end: Int) -> Bool {
  @all.any(gap => gap.start < end - 5 and gap.end > start + 5)
}

// Whether one may have. With no end, that's any since it began.
pub fn Gaps.may_cut(self, start: Int, end: Int?) -> Bool {
  @all.any(gap => gap.end > start - 3 and end.map(last => gap.start < last + 3) != false)
}

// Whether slips could have made this cycle out of a tremor.
pub fn Gaps.may_make_up(self, cycle: Cycle) -> Bool {
  Cycle { gauge, out, back, .. } = cycle
  (gauge is :force and cycle.swing() <= 120 and @slipped_until > out.start)
    or (gauge is :distance and out.force <= 50 and back.force <= 50 and @crowded_until > out.start)
}

pub fn Gaps.frames_within(self, start: Int, end: Int) -> Int {
  @all.sum(gap => max(0, min(end, gap.end) - max(start, gap.start)))
}
