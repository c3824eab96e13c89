// Remembers the latest turning points of all the axes together, which show where the wrist has
// been.
import ../signal/filter { Point, Trends, Turn }
import ../signal/frames { Frames }

// That's about half a minute of exercise.
const most_marks = 256

// A posture that holds for this many frames is a rest.
const shortest_rest = 9

// An axis may only see a turn this many frames after it left its rest, or this many before.
const longest_setting_off = 28
const early_frames = 2

// The way from one mark to the next.
pub data Step { from: Point, to: Point, ends_steady: Bool }

// A ring of marks. A steady one says that the posture holds from there until the next.
pub type Trail {
  points: [Point; most_marks] = [Point { frame: 0, levels: [0; 4] }; most_marks],
  steady: [Bool; most_marks] = [true; most_marks],
  newest: Size = 0,
}

// A stream begins as if from a rest.
pub fn Trail.new() -> Trail { Trail {} }

pub inline fn Trail.add(edit self, turn: Turn) {
  is_steady = turn.trends.axes_unlike(Trends {}) & 0b111 == 0
  if is_steady & @steady[@newest % most_marks] { return }
  @newest += 1
  (@points[@newest % most_marks], @steady[@newest % most_marks]) = (turn.point, is_steady)
}

inline fn Trail.point(self, mark: Size) -> read Point { @points[mark % most_marks] }

inline fn Trail.oldest(self) -> Size { max(0, @newest + 1 - most_marks) }

// Where the wrist had been resting, if a turn that began at this frame set off from a rest.
pub fn Trail.rest_before(self, frame: Frames) -> Point? {
  for mark in reverse @oldest()..@newest {
    (start, end) = (@point(mark).frame, @point(mark + 1).frame)
    if end < frame - longest_setting_off { break }
    is_rest = @steady[mark % most_marks] & (end - start >= shortest_rest)
    if is_rest & (end <= frame + early_frames) { return @point(mark + 1) }
  }

  none
}

// The steps that end after `start` and begin before `end`, in order.
pub inline fn Trail.steps(self, start: Int, end: Int) -> Steps {
  var mark = @newest
  while mark > @oldest() and @point(mark).frame > start { mark -= 1 }
  Steps { trail: self, mark, end }
}

pub type Steps { trail: read Trail, mark: Size, end: Int }

pub Steps is Iterator {
  inline fn next(edit self) -> Step? {
    claim result is none or old @mark < @mark <= @trail.newest

    if @mark >= @trail.newest or @trail.point(@mark).frame >= @end { return none }
    @mark += 1
    Step {
      from: @trail.point(@mark - 1),
      to: @trail.point(@mark),
      ends_steady: @trail.steady[@mark % most_marks],
    }
  }
}
