// Remembers the latest turning points of all the axes together, which show where the wrist has
// been.
import ./filter { Axis, Point, Trends, Turn }
import ./gaps { Gaps }

// There's room for at least this many marks for each repetition of an opening.
const marks_per_repetition = 85

// A posture that holds for this many frames is a rest.
const shortest_rest = 9

// An axis may only see a turn this many frames after it left its rest, or this many before.
const longest_setting_off = 28
const early_frames = 2

// The way from one mark to the next, and the trends from there on.
pub data Step { from: Point, to: Point, trends: Trends }

// Whether the posture holds until the next mark.
pub fn is_steady(trends: Trends) -> Bool { [Axis.x, :y, :z].all(axis => trends.on(axis) is :flat) }

pub type Trail { marks: Deque<Turn>, most_marks: Int, pub gaps: Gaps = Gaps {} }

// A stream begins as if from a rest.
pub fn Trail.new(opening: Int) -> Trail {
  var marks = Deque<Turn>(), most_marks = 1
  marks.push_back(Turn { point: Point { frame: 0, levels: [0; 4] }, trends: Trends {} })
  while most_marks <= opening * marks_per_repetition { most_marks *= 2 }
  Trail { marks, most_marks }
}

pub fn Trail.add(edit self, turn: Turn) {
  if is_steady(turn.trends) and @marks.last() is some(last) and is_steady(last.trends) { return }
  if @marks.size == @most_marks { _ = @marks.pop_front() }
  @marks.push_back(turn)
}

// Whether this turn, which is the next to be added, ends a rest of at least so many frames.
pub fn Trail.ends_rest(self, turn: Turn, frames: Int) -> Bool {
  last = @marks[@marks.size - 1]
  is_steady(last.trends)
    and not is_steady(turn.trends)
    and turn.point.frame - last.point.frame >= frames
}

// Where the wrist had been resting, if a turn that began at this frame set off from a rest.
pub fn Trail.rest_before(
  self,
  frame: Int,
  within: Int = longest_setting_off,
  lasting: Int = shortest_rest,
) -> Point? {
  for i in reverse 1..@marks.size {
    (before, point) = (@marks[i - 1], @marks[i].point)
    if point.frame > frame + early_frames { continue }
    if point.frame < frame - within { break }
    lost = @gaps.frames_within(before.point.frame, point.frame)
    if is_steady(before.trends) and point.frame - before.point.frame - lost >= lasting {
      return point
    }
  }

  none
}

// The steps that end after `start` and begin before `end`, in order.
pub fn Trail.steps(self, start: Int, end: Int) -> List<Step> {
  var steps: List<Step> = []
  for i in reverse 1..@marks.size {
    (from, to) = (@marks[i - 1].point, @marks[i])
    if to.point.frame <= start { break }
    if from.frame < end { steps.push(Step { from, to: to.point, trends: to.trends }) }
  }

  steps.reversed()
}
