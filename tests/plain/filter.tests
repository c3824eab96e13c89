// The moving filters, which drop knocks, smooth tremor, remove gravity and find local highs and
// lows. They also feed the search for straight moves.
//
// Each stage has a track of its own, with one number for each frame, and works on a row of frames
// at a time. None keeps a running sum: every number is worked out afresh from a fixed window, in a
// fixed order, so its rounding can't depend on where a batch began.
import reps
import ./bridge { Lapse }
import ./frames { Frame }
import ./moves { Heading, Move, MoveFinder, steps_of }
import ./spans { frames_per_step }

pub type Axis = reps.Axis

pub type Trend = flat | rising | falling

// A frame's smoothed level on each axis, in thousandths of g.
pub data Point { frame: Size, levels: [i32; 4] }

pub fn Point.level(self, axis: Axis) -> Int { @levels[Int(axis)] }

// Two bits for each axis: the lower is set while it rises, and the higher while it falls.
pub data Trends { bits: u32 = 0 }

pub fn Trends.on(self, axis: Axis) -> Trend {
  match (@bits >> (2 * Int(axis))) & 3 {
    0 => :flat
    1 => :rising
    else => :falling
  }
}

// A point where some axis starts or stops rising or falling, and the trends from there on. A local
// high is where a rise stops, and a low is where a fall does.
pub data Turn { point: Point, trends: Trends }

// A move is only found some time after its end, so it comes with the frame at which it was. One
// that's being followed is also `under_way` at each step until then.
pub type Finding =
  | turn(Turn)
  | move(Move, Int)
  | under_way(Heading, Int)
  | lapse(Lapse, Int)
  | stirred(Heading, Int)

// A frame is part of a knock if it's this far from the median of 5 frames around it, 2 apart.
const least_knock: F32 = 200.0
const knock_span = 8
const knock_history = 14

// Two moving means in a row. The first cancels 4, 8 and 12 Hz and the second 6 Hz, which between
// them cover a hand's tremor.
const wide_window = 6
const narrow_window = 4

// Gravity is the mean of 6 means of 6 frames each, spread evenly over about 8 seconds.
const gravity_taps = 6
const gravity_fine_step = 6
const gravity_coarse_step = gravity_taps * gravity_fine_step
const standard_gravity: F32 = 1000.0

// A frame pulls on that mean by no more than this, or a knock would skew it for all 8 seconds.
const gravity_pull: F32 = 250.0

// A shorter reading is close to free fall, as in a jump, and its direction is mostly noise.
const least_length: F32 = 500.0

// A slope is the change over this many frames, so steady gravity cancels out of it on every axis.
const slope_window = 6

// A slope within these is flat. A straight lift is much fainter than a turn of the wrist.
const flat_slopes: [F32; 4] = [14.0, 14.0, 14.0, 6.0]

// How many earlier frames a level and a trend depend on. Each describes the middle one of them.
const level_span = knock_span + (wide_window - 1) + (narrow_window - 1)
const trend_span = level_span + slope_window

// A track holds the history that the widest window needs, and then room for new frames. Its last
// row may run past those, and leaves numbers there that are overwritten before they're used.
const lanes = 16
const history = 192
const track_end = history + 512

type Track = [F32; track_end + lanes]
type Slot = Int where history <= it <= track_end

pub type Filter {
  raw: [Track; 3],
  steadied: [Track; 3],
  half_smoothed: [Track; 3],
  smoothed: [Track; 3],
  levels: [Track; 4],
  weight: Track,
  short_gravity: Track,
  trends: [u32; track_end + lanes],
  moves: MoveFinder = MoveFinder(),
  // The slots in done..filled are waiting to be filtered.
  done: Slot = history,
  filled: Slot = history,
  frames_done: Size = 0,
} where done <= filled

pub fn Filter.new() -> Filter {
  blank: Track = [0.0; track_end + lanes]
  at_rest: Track = [standard_gravity; track_end + lanes]
  Filter {
    raw: [blank; 3],
    steadied: [blank; 3],
    half_smoothed: [blank; 3],
    smoothed: [blank; 3],
    levels: [blank; 4],
    weight: at_rest,
    short_gravity: at_rest,
    trends: [0; track_end + lanes],
  }
}

// Queues a frame. Its findings are only sure to have been visited after the next flush.
pub inline fn Filter.push(edit self, frame: Frame, visit: fn(Finding)) {
  if @filled == track_end {
    @flush(visit)
    @rewind()
  }

  for axis in 0..3 { @raw[axis][@filled] = frame[axis] }
  @filled += 1
}

// Filters the frames that are waiting, and visits their findings in order.
pub fn Filter.flush(edit self, visit: fn(Finding)) {
  if @done == @filled { return }
  if @frames_done == 0 { @fill_history_from_first_frame() }
  @drop_knocks()
  @smooth_tremor()
  @remove_gravity()
  @find_trends()

  // The first trends rest on the made-up history, so they're left flat.
  for slot in @done..min(@filled, @done + trend_span - @frames_done) { @trends[slot] = 0 }

  for slot in @done..@filled {
    frame = @frames_done + (slot - @done)
    if frame % frames_per_step == 0 {
      reading = [@smoothed[0][slot], @smoothed[1][slot], @smoothed[2][slot]]
      now = frame - trend_span / 2
      var moves = List<Move>()
      @moves.add(reading, @clipped_at(slot), move => moves.push(move))
      @visit_lapses(now, visit)
      for move in moves { visit(:move(move, now)) }
      for heading in Heading.all {
        if @moves.is_under_way(heading) { visit(:under_way(heading, now)) }
      }
    }

    if @trends[slot] != @trends[slot - 1] {
      visit(:turn(Turn {
        point: @point_at(slot - slope_window / 2),
        trends: Trends { bits: @trends[slot] },
      }))
    }
  }

  @frames_done += @filled - @done
  @done = @filled
}

// A lapse is visited two steps ahead. So are any forces in the two steps before a gap's are seen,
// and those in the two after.
fn Filter.visit_lapses(self, now: Int, visit: fn(Finding)) {
  step = @moves.latest_step()
  for lapse in @moves.lapses {
    (first, end) = steps_of(lapse)
    if step == first - 2 { visit(:lapse(lapse, now)) }
    if lapse.extent is :outage and @moves.is_steady() { continue }
    for heading in Heading.all {
      was_moving =
        lapse.extent is :gap and step == first - 2 and @moves.had_force(heading, first - 4)
      is_moving =
        lapse.extent is not :slip and step == end + 3 and @moves.had_force(heading, end + 2)
      if was_moving or is_moving { visit(:stirred(heading, now)) }
    }
  }
}

// What was dropped as a knock from the two frames at the middle of a slot's smoothed reading.
inline fn Filter.clipped_at(self, slot: Slot) -> [F32; 3] {
  middle = slot - (level_span - knock_span) / 2
  var clipped = [F32(0); 3]
  for axis in 0..3 {
    for at in middle - 1..=middle {
      clipped[axis] += 0.5 * (@raw[axis][at - knock_span / 2] - @steadied[axis][at])
    }
  }

  clipped
}

// No finding that's still to come will be before this frame.
pub fn Filter.frontier(self) -> Int { @frames_done - trend_span / 2 }

// The moves from this frame on have nothing to do with those before it.
pub fn Filter.break_off(edit self, frame: Int, is_named: Bool) { @moves.break_off(frame, is_named) }

pub fn Filter.expect_lapse(edit self, lapse: Lapse) { @moves.expect_lapse(lapse) }

// Ends the stream, and visits its remaining findings. The last of them is a turn that stops every
// axis.
pub fn Filter.finish(edit self, visit: fn(Finding)) {
  @flush(visit)

  // This draws out the frames that the median is waiting on. It repeats one that has been through
  // the median, since the very last might be a knock.
  padding = [@steadied[0][@done - 1], @steadied[1][@done - 1], @steadied[2][@done - 1]]
  for _ in 0..knock_span / 2 { @push(padding, visit) }
  @flush(visit)
  now = @frontier()
  @moves.finish(move => visit(:move(move, now)))
  if @last_turn() is some(turn) { visit(:turn(turn)) }
}

fn Filter.last_turn(self) -> Turn? {
  if @frames_done <= trend_span { return none }
  Turn { point: @point_at(@done - 1), trends: Trends {} }
}

// A slot's levels, with the frame that they describe once the filters' delay is undone.
fn Filter.point_at(self, slot: Int) -> Point {
  require history - slope_window <= slot < track_end

  var levels = [i32(0); 4]
  for axis in 0..4 {
    level = @levels[axis][slot].to_int() else panic("a level is finite")
    levels[axis] = i32(level)
  }

  Point { frame: @frames_done + (slot - @done) - level_span / 2, levels }
}

// Without this, the wrist would seem to have been weightless just before the stream began.
fn Filter.fill_history_from_first_frame(edit self) {
  for axis in 0..3 {
    first = @raw[axis][history]
    @raw[axis][..history].fill(first)
    @steadied[axis][..history].fill(first)
    @half_smoothed[axis][..history].fill(first)
  }
}

// Moves what each stage still needs to the front of its full track.
fn Filter.rewind(edit self) {
  for edit track in @raw { keep_last(edit track, knock_history) }
  for edit track in @steadied { keep_last(edit track, wide_window) }
  for edit track in @half_smoothed { keep_last(edit track, narrow_window) }
  for edit track in @levels { keep_last(edit track, slope_window) }
  keep_last(edit @weight, (gravity_taps - 1) * gravity_fine_step)
  keep_last(edit @short_gravity, (gravity_taps - 1) * gravity_coarse_step)
  @trends[history - 1] = @trends[track_end - 1]
  @done = history
  @filled = history
}

fn keep_last(edit track: Track, count: Int) {
  require 0 <= count <= history

  track.copy_items(track_end - count, history - count, count)
}

// A mean would only spread a knock out, into something that looks like a quick movement. Other
// frames are left as they are, since a median of tremor has slow waves in it.
simd fn Filter.drop_knocks(edit self) {
  for axis in 0..3 {
    for row in @done..@filled by lanes {
      var kept = [F32(0); lanes]
      for k in 0..lanes {
        kept[k] = without_knock(@raw[axis], row + k - knock_span / 2)
      }

      for k in 0..lanes { @steadied[axis][row + k] = kept[k] }
    }
  }
}

inline fn without_knock(raw: Track, at: Int) -> F32 {
  require 10 <= at < raw.size - 4

  // low and high are the middle two of the four neighbors.
  (a, b) = in_order(raw[at - 4], raw[at - 2])
  (c, d) = in_order(raw[at + 2], raw[at + 4])
  (low, high) = in_order(in_order(a, c).1, in_order(b, d).0)
  median = in_order(in_order(raw[at], low).1, high).0

  // The peak of a fast movement stands out too, so a restless signal raises the bar.
  unrest = (high - low) + (raw[at - 4] - raw[at - 7]).abs() + (raw[at - 7] - raw[at - 10]).abs()
  if (raw[at] - median).abs() > least_knock + unrest { median } else { raw[at] }
}

inline fn in_order(a: F32, b: F32) -> (F32, F32) {
  (if a < b { a } else { b }, if a > b { a } else { b })
}

simd fn Filter.smooth_tremor(edit self) {
  for axis in 0..3 {
    for row in @done..@filled by lanes {
      means = moving_means<wide_window, 1>(@steadied[axis], row)
      for k in 0..lanes { @half_smoothed[axis][row + k] = means[k] }
    }
  }

  for axis in 0..3 {
    for row in @done..@filled by lanes {
      means = moving_means<narrow_window, 1>(@half_smoothed[axis], row)
      for k in 0..lanes { @smoothed[axis][row + k] = means[k] }
    }
  }
}

// Splits each reading into a direction and a length. The length is gravity plus the acceleration
// along it. Gravity is measured and not assumed, since a sensor's error can be as large as a slow
// squat.
simd fn Filter.remove_gravity(edit self) {
  vertical = Int(Axis.vertical)
  for row in @done..@filled by lanes {
    var lengths = [F32(0); lanes]
    for k in 0..lanes {
      (x, y, z) = (@smoothed[0][row + k], @smoothed[1][row + k], @smoothed[2][row + k])
      lengths[k] = (x * x + y * y + z * z).sqrt()
    }

    var scales = [F32(0); lanes]
    for k in 0..lanes {
      scales[k] = standard_gravity
        / if lengths[k] > least_length { lengths[k] } else { least_length }
    }

    for axis in 0..3 {
      for k in 0..lanes {
        @levels[axis][row + k] = @smoothed[axis][row + k] * scales[k]
      }
    }

    for k in 0..lanes { @levels[vertical][row + k] = lengths[k] }
    for k in 0..lanes {
      @weight[row + k] =
        lengths[k].clamp(standard_gravity - gravity_pull, standard_gravity + gravity_pull)
    }
  }

  for row in @done..@filled by lanes {
    means = moving_means<gravity_taps, gravity_fine_step>(@weight, row)
    for k in 0..lanes { @short_gravity[row + k] = means[k] }
  }

  for row in @done..@filled by lanes {
    gravity = moving_means<gravity_taps, gravity_coarse_step>(@short_gravity, row)
    for k in 0..lanes { @levels[vertical][row + k] -= gravity[k] }
  }
}

simd fn Filter.find_trends(edit self) {
  for row in @done..@filled by lanes {
    var bits = [u32(0); lanes]
    for axis in 0..4 {
      flat = flat_slopes[axis]
      (rising, falling) = (u32(1) << (2 * axis), u32(2) << (2 * axis))
      for k in 0..lanes {
        slope = @levels[axis][row + k] - @levels[axis][row + k - slope_window]
        bits[k] |= if slope > flat { rising } else if slope < -flat { falling } else { 0 }
      }
    }

    for k in 0..lanes { @trends[row + k] = bits[k] }
  }
}

// For each slot of a row, the mean of `taps` numbers that are `step` apart and end at that slot.
inline fn moving_means<taps, step>(track: Track, row: Slot) -> [F32; lanes] {
  var sums = [F32(0); lanes]
  for tap in 0..taps {
    for k in 0..lanes { sums[k] += track[row + k - tap * step] }
  }

  for k in 0..lanes { sums[k] *= 1.0 / F32(taps) }
  sums
}
