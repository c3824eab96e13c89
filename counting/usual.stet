// What a set's repetitions usually look like, and how another movement measures up to them.
import ../signal/filter { Axis }
import ../signal/frames { frames_per_second }
import ./pairing { Cycle }

// The filters spread a knock over 0.6 seconds, and nobody repeats an exercise in less than 0.8.
pub const shortest_cycle = frames_per_second * 4 / 5

pub data Usual { axis: Axis, swing: Int, moving_frames: Int, sway: Int }

pub type Verdict = full | short | unrelated

// Takes medians, so that one odd repetition doesn't set the standard.
pub fn Usual.of(cycles: [Cycle]) -> Usual {
  require not cycles.is_empty()

  Usual {
    axis: cycles[0].axis,
    swing: median(cycles.map(cycle => cycle.out.swing)),
    moving_frames: median(cycles.map(cycle => cycle.moving_frames())),
    sway: median(cycles.map(cycle => cycle.sway)),
  }
}

pub fn Usual.judge(self, cycle: Cycle) -> Verdict {
  is_too_quick = cycle.frames() < shortest_cycle or cycle.frames() * 3 < @moving_frames
  is_too_wide = cycle.sway > 2 * @sway + 250
  if is_too_quick or is_too_wide or not @is_noticeable(cycle.out.swing) { return :unrelated }
  if @is_reached_by(cycle) { :full } else { :short }
}

pub fn Usual.is_noticeable(self, swing: Int) -> Bool { swing * 4 >= @swing }

// A turn has to reach 75% of the usual swing. A lift's depth is its force times the square of its
// time, or a tired, slow squat would look shallow. That's a rougher measure, so 60% is enough.
fn Usual.is_reached_by(self, cycle: Cycle) -> Bool {
  if @axis is not :vertical { return cycle.out.swing * 4 >= @swing * 3 }
  depth(cycle.out.swing, cycle.moving_frames()) * 5 >= depth(@swing, @moving_frames) * 3
}

fn depth(swing: Int, frames: Int) -> Int { swing * frames * frames }

pub fn median(values: [Int]) -> Int {
  require not values.is_empty()

  values.sorted()[values.size / 2]
}
