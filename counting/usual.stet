// What a set's repetitions usually look like, and how another movement measures up to them.
import ../signal/filter { Axis }
import ../signal/frames { Frames, frames_per_second }
import ../signal/moves { Measure }
import ./pairing/cycle { Cycle, Gauge, Leg, lift_distance }

// The filters spread a flick over this long.
const longest_flick = frames_per_second * 3 / 5

// As a brisk swing starts or stops, the wrist's weight changes by this much in this many frames.
const least_settling = 300
const longest_settling = 11

// A set that's counted by its force is of turns if it sways by more than about 35 degrees.
const least_turn_sway = 600

// A level push tilts the reading, but hardly ever by a right angle.
const most_level_sway = 1400

// A straight movement goes at least 11 cm, and turns the wrist by no more than about 14 degrees.
pub const least_distance = 110
pub const most_straight_sway = 250

pub fn is_jolt(cycle: Cycle) -> Bool {
  if cycle.moving_frames() <= longest_flick { return true }

  // On the vertical axis, a flick can be paired with a slow drift of gravity.
  (out, back) = (cycle.out.frames(), cycle.back.frames())
  cycle.gauge is :force and min(out, back) * 5 < max(out, back)
}

pub data Usual { axis: Axis, gauge: Gauge, swing: Measure, working_frames: Frames, sway: Measure }

// A ripple is too small to matter. An unrelated movement is large enough, but isn't this exercise.
pub type Verdict = full | short | ripple | unrelated

// Takes medians, so that one odd repetition doesn't set the standard.
pub fn Usual.of(cycles: [Cycle]) -> Usual {
  require not cycles.is_empty()
  claim result.gauge == cycles[0].gauge
  claim any cycle in cycles { cycle.swing() == result.swing }
  claim any cycle in cycles { cycle.out.sway == result.sway }

  Usual {
    axis: cycles[0].axis,
    gauge: cycles[0].gauge,
    swing: median_by(cycles, Cycle.swing),
    working_frames: median_by(cycles, working_frames_of),
    sway: median_by(cycles, cycle => cycle.out.sway),
  }
}

pub fn Usual.is_turn(self) -> Bool {
  @gauge is :tilt or (@gauge is :force and @sway >= least_turn_sway)
}

// Whether a cycle went far enough out to be one of these repetitions.
pub spec fn Usual.is_far_enough(self, cycle: Cycle) -> Bool {
  (out, back) = (cycle.out, cycle.back)
  match @gauge {
    :tilt => out.sway * 100 >= @sway * 75 and cycle.swing() * 3 >= @swing * 2
    :distance => cycle.swing() * 100 >= @swing * 60
    :force => {
      frames = back.end - out.start
      cycle.swing() * 100 >= @swing * 75
        or cycle.swing() * frames * frames * 100 >= @swing * @working_frames * @working_frames * 60
    }
  }
}

// A return that takes longer doesn't undo that.
pub proof fn stays_far_enough(usual: Usual, cycle: Cycle, end: Frames) {
  claim if usual.is_far_enough(cycle) { usual.is_far_enough(cycle.ending_at(end)) }

  longer_goes_further(cycle.swing(), cycle.frames(), cycle.ending_at(end).frames())
}

proof fn longer_goes_further(force: Int, shorter: Int, longer: Int) {
  require 0 <= force and 0 <= shorter <= longer
  claim force * shorter * shorter <= force * longer * longer
}

pub fn Usual.judge(self, cycle: Cycle) -> Verdict {
  claim if result is :full { @is_far_enough(cycle) }

  // A turn or a straight movement of the usual size is never called short.
  claim if @gauge is not :force and cycle.swing() >= @swing and cycle.out.sway >= @sway >= 0 {
    result is :full | :unrelated
  }

  // Its whole time suggests at least the distance that its working time does.
  proof longer_goes_further(cycle.swing(), working_frames_of(cycle), cycle.frames())
  if not @is_noticeable(cycle.swing(), cycle.out.sway) { return :ripple }
  is_too_quick =
    is_jolt(cycle) or (@gauge is not :distance and cycle.frames() * 3 < @working_frames)
  if is_too_quick or @is_too_wide(cycle.out) { return :unrelated }
  if @is_reached_by(cycle) { :full } else if @is_settling(cycle.out) { :ripple } else { :short }
}

// Whether a turn that's counted by its force went all the way out.
pub fn Usual.is_matched_by(self, out: Leg) -> Bool {
  @gauge is :force and out.sway * 4 >= @sway * 3 and out.swing * 4 >= @swing * 3
}

// Whether a cycle, on any axis, is plainly of some other exercise.
pub fn Usual.is_unlike(self, cycle: Cycle) -> Bool {
  // A set that's counted by its force sees too little of its own sway to go by.
  if cycle.gauge is not :distance { return @gauge is not :force and @is_too_wide(cycle.out) }

  // A wide turn carries the wrist up and down, so only a level movement shows anything.
  is_straight = cycle.swing() >= least_distance and cycle.out.sway <= most_straight_sway
  @is_turn() and is_straight and cycle.axis is not :vertical
}

// Whether a set like `next` can't be the parts of one of these repetitions.
pub fn Usual.gives_way_to(self, next: Usual) -> Bool {
  if next.gauge is :distance { return @is_turn() or @is_level() != next.is_level() }
  next.sway > if @is_level() { most_level_sway } else { @sway * 3 / 2 + 500 }
}

fn Usual.is_level(self) -> Bool { @gauge is :distance and @axis is not :vertical }

// A set's axis can miss half of a brisk swing's sway, so its own turns may seem twice as wide.
pub fn Usual.is_dwarfed_by(self, cycle: Cycle) -> Bool {
  @gauge is :tilt and cycle.out.sway > 3 * @sway
}

// Whether a leg that never came back could have been part of this exercise.
pub fn Usual.fits(self, leg: Leg) -> Bool {
  @is_noticeable(leg.swing, leg.sway)
    and not @is_too_wide(leg)
    and not @is_settling(leg)
    and not @is_racking(leg)
}

// Racking the bar can be as forceful as a lift, and can measure over a quarter of a short one.
fn Usual.is_racking(self, leg: Leg) -> Bool {
  if @gauge is :distance { return leg.swing < @swing / 4 + 80 }

  // A leg takes half of a cycle's time, which makes its distance a quarter.
  not @is_turn()
    and 4 * lift_distance(leg.swing, leg.frames()) * 3 < lift_distance(@swing, @working_frames)
}

// A hard push or brake tilts the reading, so its coming and going look like small turns.
fn Usual.is_settling(self, leg: Leg) -> Bool {
  @gauge is :tilt
    and leg.lightening.abs() >= least_settling
    and leg.frames() <= longest_settling
    and leg.sway * 5 < @sway * 3
}

// A straight move's sway is a rougher measure, and a wide turn is never found as a level one.
fn Usual.is_too_wide(self, leg: Leg) -> Bool {
  if @gauge is not :distance { return leg.sway > @sway * 3 / 2 + 250 }
  @axis is :vertical and leg.sway > @sway * 3 / 2 + 500
}

// An axis barely changes while it points along gravity, so a turn can also be noticed by its sway.
fn Usual.is_noticeable(self, swing: Measure, sway: Measure) -> Bool {
  swing * 4 >= @swing or (@gauge is :tilt and sway * 3 >= @sway)
}

// A turn has to reach 75% of the usual swing and sway. A lift is judged by its distance and not its
// force, or a tired, slow squat would look shallow. That's a rougher measure, so 60% is enough.
fn Usual.is_reached_by(self, cycle: Cycle) -> Bool {
  match @gauge {
    // A flung swing depends on the pause before it, so two thirds is enough.
    :tilt if cycle.is_flung() => cycle.swing() * 3 >= @swing * 2 and cycle.out.sway * 4 >= @sway * 3
    :tilt => cycle.swing() * 4 >= @swing * 3 and cycle.out.sway * 4 >= @sway * 3
    :force if @is_from_halfway(cycle) => false
    :force => {
      distance = lift_distance(cycle.swing(), working_frames_of(cycle))
      distance * 5 >= lift_distance(@swing, @working_frames) * 3
    }
    :distance => cycle.swing() * 5 >= @swing * 3
  }
}

// A turn that's raised weakly from halfway has a full one's force only on its way home.
fn Usual.is_from_halfway(self, cycle: Cycle) -> Bool {
  is_weak = cycle.out.lightening > 0 and cycle.out.swing * 2 < @swing
  @is_turn() and is_weak and cycle.drift * 5 > @sway * 2
}

// A slow lift's force is level for a moment as it turns around, and that isn't really a hold.
fn working_frames_of(cycle: Cycle) -> Frames {
  cycle.moving_frames() + min(cycle.held_frames(), frames_per_second / 2)
}

pub fn median<T: Ordered + Plain>(values: [T]) -> T {
  claim values.has(result)

  require not values.is_empty()

  values.sorted()[values.size / 2]
}

// There are seldom more than three cycles, and those need no list.
pub inline fn median_by<T: Ordered + Plain>(cycles: [Cycle], value: fn(Cycle) -> T) -> T {
  claim any cycle in cycles { value(cycle) == result }

  require not cycles.is_empty()

  if cycles.size > 3 { return median(cycles.map(cycle => value(cycle))) }
  (first, last) = (value(cycles[0]), value(cycles[cycles.size - 1]))
  if cycles.size < 3 { return max(first, last) }
  max(min(first, last), min(value(cycles[1]), max(first, last)))
}
