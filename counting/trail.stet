// Remembers the latest turning points of all the axes together, which show where the wrist has
// been.
import ../signal/filter { Point, Trends, Turn }
import ../signal/frames { Frames }
import ./gaps { Gaps }
import ./options { OpeningRepetitions }

// There's room for at least this many marks for each repetition of an opening. With three, that's
// about half a minute of exercise.
const marks_per_repetition = 85

// A posture that holds for this many frames is a rest.
const shortest_rest = 9

// An axis may only see a turn this many frames after it left its rest, or this many before.
const longest_setting_off = 28
const early_frames = 2

// The way from one mark to the next, and the trends from there on.
pub data Step { from: Point, to: Point, trends: Trends }

// Whether the posture holds until the next mark.
pub inline fn is_steady(trends: Trends) -> Bool { trends.axes_unlike(Trends {}) & 0b111 == 0 }

// A ring of marks, whose size is a power of two. The marks in a gap are made up.
pub type Trail { marks: List<Turn>, newest: Size = 0, pub gaps: Gaps = Gaps() } where marks.size > 0

// A stream begins as if from a rest.
pub fn Trail.new(opening: OpeningRepetitions) -> Trail {
  first = Turn { point: Point { frame: 0, levels: [0; 4] }, trends: Trends {} }
  bits = 32 - u32(opening * marks_per_repetition).leading_zeros()
  Trail { marks: List.filled(1 << bits, first) }
}

pub inline fn Trail.add(edit self, turn: Turn) {
  if is_steady(turn.trends) & is_steady(@mark(@newest).trends) { return }
  @newest += 1
  @marks[@newest & (@marks.size - 1)] = turn
}

inline fn Trail.mark(self, mark: Size) -> read Turn { @marks[mark & (@marks.size - 1)] }

inline fn Trail.point(self, mark: Size) -> read Point { @mark(mark).point }

inline fn Trail.oldest(self) -> Size { max(0, @newest + 1 - @marks.size) }

// The last mark that's no later than this frame, or else the oldest.
inline fn Trail.last_by(self, frame: Int) -> Size {
  var mark = @newest
  while mark > @oldest() and @point(mark).frame > frame { mark -= 1 }
  mark
}

// Whether this turn, which is the next to be added, ends a rest of at least so many frames.
pub fn Trail.ends_rest(self, turn: Turn, frames: Frames) -> Bool {
  last = @mark(@newest)
  is_steady(last.trends)
    and not is_steady(turn.trends)
    and turn.point.frame - last.point.frame >= frames
}

// Where the wrist had been resting, if a turn that began at this frame set off from a rest.
pub inline fn Trail.rest_before(
  self,
  frame: Frames,
  within: Frames = longest_setting_off,
  lasting: Frames = shortest_rest,
) -> Point? {
  for mark in reverse @oldest()..@last_by(frame + early_frames) {
    (start, end) = (@point(mark).frame, @point(mark + 1).frame)
    if end < frame - within { break }
    if end - start >= lasting
        and is_steady(@mark(mark).trends)
        and (@gaps.is_empty() or end - start - @gaps.frames_within(start, end) >= lasting) {
      return @point(mark + 1)
    }
  }

  none
}

// The steps that end after `start` and begin before `end`, in order.
pub inline fn Trail.steps(self, start: Int, end: Int) -> Steps {
  Steps { trail: self, mark: @last_by(start), end }
}

pub type Steps { trail: read Trail, mark: Size, end: Int }

pub Steps is Iterator {
  inline fn next(edit self) -> Step? {
    claim result is none or old @mark < @mark <= @trail.newest

    if @mark >= @trail.newest or @trail.point(@mark).frame >= @end { return none }
    @mark += 1
    Step {
      from: @trail.point(@mark - 1),
      to: @trail.point(@mark),
      trends: @trail.mark(@mark).trends,
    }
  }
}
