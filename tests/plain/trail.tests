// Remembers the latest turning points of all the axes together, which show where the wrist has
// been.
import ./filter { Axis, Point, Turn }

// That's about half a minute of exercise.
const most_marks = 256

// A posture that holds for this many frames is a rest.
const shortest_rest = 9

// An axis may only see a turn this many frames after it left its rest, or this many before.
const longest_setting_off = 28
const early_frames = 2

// `is_steady` says that the posture holds from here until the next mark.
data Mark { point: Point, is_steady: Bool }

// The way from one mark to the next.
pub data Step { from: Point, to: Point, ends_steady: Bool }

pub type Trail { marks: Deque<Mark> }

// A stream begins as if from a rest.
pub fn Trail.new() -> Trail {
  var marks = Deque<Mark>()
  marks.push_back(Mark { point: Point { frame: 0, levels: [0; 4] }, is_steady: true })
  Trail { marks }
}

pub fn Trail.add(edit self, turn: Turn) {
  is_steady = [Axis.x, :y, :z].all(axis => turn.trends.on(axis) is :flat)
  if is_steady and @marks.last()?.is_steady == true { return }
  if @marks.size == most_marks { _ = @marks.pop_front() }
  @marks.push_back(Mark { point: turn.point, is_steady })
}

// Where the wrist had been resting, if a turn that began at this frame set off from a rest.
pub fn Trail.rest_before(self, frame: Int) -> Point? {
  for i in reverse 1..@marks.size {
    (before, point) = (@marks[i - 1], @marks[i].point)
    if point.frame > frame + early_frames { continue }
    if point.frame < frame - longest_setting_off { break }
    if before.is_steady and point.frame - before.point.frame >= shortest_rest { return point }
  }

  none
}

// The steps that end after `start` and begin before `end`, in order.
pub fn Trail.steps(self, start: Int, end: Int) -> List<Step> {
  var steps: List<Step> = []
  for i in reverse 1..@marks.size {
    (from, to) = (@marks[i - 1].point, @marks[i])
    if to.point.frame <= start { break }
    if from.frame < end {
      steps.push(Step { from, to: to.point, ends_steady: to.is_steady })
    }
  }

  steps.reversed()
}
