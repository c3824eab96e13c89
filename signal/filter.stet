// The moving filters, which drop knocks, smooth tremor, remove gravity and find local highs and
// lows. They also feed the search for straight moves.
//
// They work on a row of four frames at a time, with four lanes for each. None keeps a running sum:
// every number is worked out afresh from a fixed window, in a fixed order, so its rounding can't
// depend on where a batch began.
//
// The newest four frames are only used to tell whether earlier ones were knocks, and that's usually
// clear without them. So a row can usually be finished as soon as its first frame has come, and a
// finding can be visited up to three frames before the frontier passes it.
import masks
import ./bridge { Bridge, Hold, Lapse, Reception }
import ./frames {
  Frame, Framer, Frames, Sample, checked_frames, copies, frames_per_second, most_frames,
}
import ./moves { Heading, Move, MoveFinder }
import ./rows {
  Quad, Row, all_four, bits_between, greater, lanes, lesser, put_row, quad_at, quad_bits, quad_by,
  row_at, row_by,
}
import ./spans { frames_per_step }

// x, y and z are the reading's direction on the sensor's own axes, and show the wrist turning, as
// in a curl. `vertical` is its length with gravity removed, and shows a straight lift such as a
// squat, whichever way the sensor faces.
pub type Axis = x | y | z | vertical

pub type Trend = flat | rising | falling

// That's more than the length of any 16-bit reading.
const most_level = 60_000

// In thousandths of g.
pub type Level = i32 where -most_level <= it <= most_level

// A frame's smoothed level on each axis.
pub data Point { frame: Frames, levels: [Level; 4] }

pub fn Point.level(self, axis: Axis) -> Int { @levels[Int(axis)] }

// Bits 0 to 3 are set for the axes that rise, and bits 16 to 19 for those that fall.
pub data Trends { bits: u32 = 0 }

const trend_bits: u32 = 0x000f_000f

pub fn Trends.on(self, axis: Axis) -> Trend {
  match (@bits >> Int(axis)) & 0x0001_0001 {
    0 => :flat
    1 => :rising
    else => :falling
  }
}

// A bit for each axis whose trend differs.
pub inline fn Trends.axes_unlike(self, other: Trends) -> u64 {
  bits = @bits ^ other.bits
  (bits | (bits >> 16)) & 15
}

// A point where some axis starts or stops rising or falling, and the trends from there on. A local
// high is where a rise stops, and a low is where a fall does.
pub data Turn { point: Point, trends: Trends }

// The frame that the filters have reached. Their delay makes it negative at first.
pub type Time = Int where -trend_span <= it <= most_frames

// A move is only found some time after its end, so it comes with the frame at which it was. One
// that's being followed is also `under_way` at each step until then. A `lapse` comes before
// anything that it could have changed, and `stirred` is a force just before or after a gap.
pub type Finding =
  | turn(Turn)
  | move(Move, Time)
  | under_way(Heading, Time)
  | lapse(Lapse, Time)
  | stirred(Heading, Time)

pub inline fn Finding.frame(self) -> Time {
  match self {
    :turn(turn) => turn.point.frame
    :move(_, now) | :under_way(_, now) | :lapse(_, now) | :stirred(_, now) => now
  }
}

// A frame is part of a knock if it's this far from the median of 5 frames around it, 2 apart.
const least_knock: F32 = 200.0
const knock_span = 8

// Two moving means in a row. The first cancels 4, 8 and 12 Hz and the second 6 Hz, which between
// them cover a hand's tremor.
const wide_window = 6
const narrow_window = 4

// Gravity is the mean of 6 means of 6 frames each, spread evenly over about 8 seconds.
const gravity_taps = 6
const gravity_fine_step = 6
const gravity_coarse_step = gravity_taps * gravity_fine_step
const standard_gravity: F32 = 1000.0

// A frame pulls on that mean by no more than this, or a knock would skew it for all 8 seconds.
const gravity_pull: F32 = 250.0

// A shorter reading is close to free fall, as in a jump, and its direction is mostly noise.
const least_length: F32 = 500.0

// A slope is the change over this many frames, so steady gravity cancels out of it on every axis.
const slope_window = 6

// A slope within these is flat. A straight lift is much fainter than a turn of the wrist.
const flat_slopes: [F32; 4] = [14.0, 14.0, 14.0, 6.0]

// How many earlier frames a level and a trend depend on. Each describes the middle one of them.
const level_span = knock_span + (wide_window - 1) + (narrow_window - 1)
const trend_span = level_span + slope_window

const frames_per_row = 4

// A track holds the frames that its windows reach back to, and then a slot for each of this many.
const room = 32
const raw_history = 16
const history = 8
const weight_history = 32

// The short means of gravity reach back much further, so they're kept in a ring.
const ring = 256

type RawTrack = [F32; 4 * (raw_history + room)]
type Track = [F32; 4 * (history + room)]
type TrendRows = [u32; room / frames_per_row + 1]
type FirstFrame = Int where 0 <= it <= most_frames - 2 * room
type Slot = Int where 0 <= it <= room
type RowStart = Int where 0 <= it <= room - frames_per_row

pub type Filter {
  raw: RawTrack = [0.0; 4 * (raw_history + room)],
  steadied: Track = [0.0; 4 * (history + room)],
  half_smoothed: [F32; 4 * room + lanes] = [0.0; 4 * room + lanes],
  // The smoothed x, y and z, and their length.
  readings: [F32; 4 * room] = [0.0; 4 * room],
  levels: Track = [0.0; 4 * (history + room)],
  // These have one number for each frame. A scale turns its reading into a direction.
  scales: [F32; room] = [0.0; room],
  gravity: [F32; room] = [0.0; room],
  weight: [F32; weight_history + room] = [standard_gravity; weight_history + room],
  short_gravity: [F32; ring] = [standard_gravity; ring],
  // The trends of each row's frames, four bits apart, after those of the row before the first.
  trends: TrendRows = [0; room / frames_per_row + 1],
  moves: MoveFinder = MoveFinder(),
  reception: Reception = Reception(),
  // No reading from this frame on has had anything dropped from it.
  knocks_until: Size = 0,
  // The frame in slot 0, and how many slots have a frame and have been filtered.
  first_frame: FirstFrame = 0,
  filled: Slot = 0,
  filtered: Slot = 0,
}
  // It only runs ahead to the end of a row that has begun.
  claim @filtered <= row_end(@filled)
  claim @first_frame % frames_per_row == 0
  claim @moves.is_flushed() and @moves.steps() == (@first_frame + @filtered + 1) / frames_per_step

spec fn row_end(slots: Int) -> Int {
  (slots + frames_per_row - 1) / frames_per_row * frames_per_row
}

pub spec fn Filter.frames(self) -> Int { @first_frame + @filled }

// Whether it has a frame for all of the framer's time, and has filtered them all.
pub spec fn Filter.keeps_up_with(self, framer: Framer) -> Bool {
  @frames() * framer.rate + framer.ticks == frames_per_second * framer.used.size
    and 0 <= @frames_ahead() < frames_per_row
}

pub fn Filter.new() -> Filter { Filter {} }

// Queues a frame. Its findings are only sure to have been visited after the next flush.
pub inline fn Filter.push(edit self, frame: Frame, visit: fn(Finding)) {
  if @filled == room {
    @flush(visit)
    @rewind()
  }

  @fill_slot(frame)
}

inline fn Filter.fill_slot(edit self, frame: Frame) {
  require @filled < room

  for k in 0..4 { @raw[4 * (raw_history + @filled) + k] = frame[min(k, 2)] }
  @filled += 1
}

// Frames and filters these samples, and visits their findings in order.
pub inline fn Filter.add(edit self, edit framer: Framer, samples: [Sample], visit: fn(Finding)) {
  proved require @keeps_up_with(framer)
  claim framer.used == old framer.used + samples and @keeps_up_with(framer)

  var left = samples
  while not left.is_empty() {
    invariant framer.used + left == old framer.used + samples and @keeps_up_with(framer)
    decreases left.size

    if not framer.fits(left.size, room - @filled) { @rewind() }
    batch = if framer.fits(left.size, room - @filled) {
      left
    } else {
      left[..framer.batch_size(room - @filled)]
    }

    @filled += framer.write(batch, edit @raw[4 * (raw_history + @filled)..])
    @flush(visit)
    left = left[batch.size..]
  }
}

// Makes up and filters the frames of some lost samples, given the one that follows them.
pub fn Filter.bridge(edit self, edit framer: Framer, lost: Size, next: Sample, visit: fn(Finding)) {
  proved require @keeps_up_with(framer)
  claim framer.used == old framer.used + copies(next, lost) and @keeps_up_with(framer)

  (start, to) = (@first_frame + @filled, next.as_frame())
  from = framer.mean_so_far() else @raw_frame(age: 0) else to
  bridge = Bridge {
    earlier: @raw_frame(age: 8) else from,
    from,
    to,
    frames: framer.skip(lost, next),
  }

  end = checked_frames(start + bridge.frames)
  @moves.expect_lapse(Lapse { start, end, extent: @reception.judge(lost, framer.rate, start, end) })
  for index in 0..bridge.frames {
    invariant @frames() == start + index

    @push(bridge.frame(index), visit)
  }

  @flush(visit)
}

// The frame that came this long before the latest, if the stream had begun.
fn Filter.raw_frame(self, age: Size) -> Frame? {
  require age < raw_history

  if @first_frame + @filled <= age { return none }
  at = 4 * (raw_history + @filled - 1 - age)
  [@raw[at], @raw[at + 1], @raw[at + 2]]
}

// Filters the frames that are waiting, and visits their findings in order.
pub inline fn Filter.flush(edit self, visit: fn(Finding)) {
  claim @filtered >= @filled

  if @filtered >= @filled { return }
  (turns, end) = @filter_rows()
  @visit_findings(turns, end, visit)
}

// Where the frames so far reach. No finding that's still to come will be before this frame.
pub fn Filter.frontier(self) -> Time { @time_of(@filled) }

// How many more frames have had their findings visited already.
pub fn Filter.frames_ahead(self) -> Int { @filtered - @filled }

// The frame that a slot's findings describe, once the filters' delay is undone.
fn Filter.time_of(self, slot: Slot) -> Time { @first_frame + slot - trend_span / 2 }

// The first frame that has none of the samples so far in it, nor of these that were lost since.
pub fn Filter.next_frame(self, framer: Framer, lost: Size = 0) -> Frames {
  ticks = framer.ticks + frames_per_second * lost
  checked_frames(@first_frame + @filled + ticks.ceil_div(framer.rate))
}

// The moves from this frame on have nothing to do with those before it. `is_named` is whether the
// app has named their exercise.
pub fn Filter.break_off(edit self, frame: Frames, is_named: Bool) {
  @moves.break_off(frame, is_named)
}

// Visits the findings that would remain if the stream ended here, or once its last frame had been
// held. The last of them is a turn that stops every axis.
pub fn Filter.finish(self, visit: fn(Finding), hold: Hold = 0) {
  var padded = copy self
  if @raw_frame(age: 0) is some(frame) {
    for _ in 0..hold { padded.push(frame, visit) }
  }

  padded.flush(visit)
  padded.pad()

  // The rest of the last row will never come, so the moves mustn't run ahead into it.
  (turns, _) = padded.filter_rows()
  padded.visit_findings(turns, padded.filled, visit)

  now = padded.frontier()
  last_turn = padded.last_turn()
  padded.moves.finish(move => visit(:move(move, now)))
  if last_turn is some(turn) { visit(:turn(turn)) }
}

// Draws out the frames that the median is waiting on. It repeats one that has been through the
// median, since the very last might be a knock.
fn Filter.pad(edit self) {
  proved require @filtered >= @filled
  claim @filtered < @filled

  @rewind()
  last = 4 * (history + @filled - 1)
  padding = [@steadied[last], @steadied[last + 1], @steadied[last + 2]]
  for _ in 0..knock_span / 2 { @fill_slot(padding) }
}

fn Filter.last_turn(self) -> Turn? {
  if @first_frame + @filled <= trend_span { return none }
  Turn { point: point_at(@levels, @first_frame, @filled - 1), trends: Trends {} }
}

// Takes a bit for each slot that has a turn.
inline fn Filter.visit_findings(edit self, turns: u64, end: Slot, visit: fn(Finding)) {
  proved require @filtered <= end <= row_end(@filled)
  claim @filtered == end

  var left = u32(turns & bits_between(@filtered, end))
  @moves.add(
    (@filtered + 1) / frames_per_step,
    (end + 1) / frames_per_step,
    step => quad_at(@readings, 4 * frames_per_step * step),
  )

  first = @first_frame
  first_knock = first + if first + @filtered < @knocks_until { @filtered } else { end }
  @filtered = end
  @moves.flush(
    (first_knock + 1) / frames_per_step,
    step => clipped_at(@raw, @steadied, slot_of(step, first)),
    (progress, step) => {
      // A slot's moves come before its turn.
      earlier = left & u32(bits_between(0, slot_of(step, first)))
      if earlier != 0 { visit_turns(@levels, @trends, first, earlier, visit) }
      left ^= earlier

      now = frames_per_step * step - trend_span / 2
      match progress {
        :settled(move) => visit(:move(move, now))
        :under_way(heading) => visit(:under_way(heading, now))
        :lapse(lapse) => visit(:lapse(lapse, now))
        :stirred(heading) => visit(:stirred(heading, now))
      }
    },
  )

  if left != 0 { visit_turns(@levels, @trends, first, left, visit) }
}

inline fn slot_of(step: Size, first_frame: FirstFrame) -> Slot {
  Slot.of(frames_per_step * step - first_frame) else panic("only the latest steps are asked about")
}

simd fn visit_turns(
  levels: Track,
  trends: TrendRows,
  first_frame: FirstFrame,
  slots: u32,
  visit: fn(Finding),
) {
  var left = slots
  while left != 0 {
    slot = left.trailing_zeros()
    bits = (trends[slot / frames_per_row + 1] >> (4 * (slot % frames_per_row))) & trend_bits
    point = point_at(levels, first_frame, slot - slope_window / 2)
    visit(:turn(Turn { point, trends: Trends { bits } }))
    left &= left - 1
  }
}

// A slot's levels, with the frame that they describe once the filters' delay is undone.
inline fn point_at(track: Track, first_frame: FirstFrame, slot: Int) -> Point {
  require -history <= slot < room

  var levels: [Level; 4] = [0; 4]
  exact = quad_at(track, 4 * (history + slot))
  if not all_four(k => exact[k].abs() < F32(most_level)) {
    panic("a level comes from 16-bit samples")
  }

  for k in 0..4 {
    levels[k] = i32(exact[k].to_int_clamped(-most_level, most_level))
  }

  frame = first_frame + slot - level_span / 2
  if frame < 0 { panic("the first frames have no turns") }
  Point { frame, levels }
}

// What was dropped as a knock from the two frames at the middle of a slot's smoothed reading.
inline fn clipped_at(raw: RawTrack, steadied: Track, slot: Slot) -> Quad {
  middle = slot - (level_span - knock_span) / 2
  (was, kept) = (4 * (raw_history + middle - knock_span / 2), 4 * (history + middle))
  quad_by(
    k => 0.5 * (raw[was - 4 + k] - steadied[kept - 4 + k])
      + 0.5 * (raw[was + k] - steadied[kept + k])
  )
}

// Moves the latest row and its history to the front of each track. That has to follow a flush.
simd fn Filter.rewind(edit self) {
  proved require @filtered >= @filled
  claim @frames() == (old self).frames() and @frames_ahead() == (old self).frames_ahead()
  claim @filled <= frames_per_row

  if @filled <= frames_per_row { return }
  slots = (@filled - 1) / frames_per_row * frames_per_row
  move_to_front(edit @raw, 4 * slots, 4 * raw_history + lanes)
  move_to_front(edit @steadied, 4 * slots, 4 * history + lanes)
  move_to_front(edit @half_smoothed, 4 * slots, 2 * lanes)
  move_to_front(edit @levels, 4 * slots, 4 * history + lanes)
  move_to_front(edit @weight, slots, weight_history)
  for k in weight_history..weight_history + frames_per_row { @weight[k] = @weight[slots + k] }
  for k in 0..2 { @trends[k] = @trends[slots / frames_per_row + k] }
  @first_frame = FirstFrame.of(@first_frame + slots) else panic("a stream lasts under 1,000 years")
  (@filled, @filtered) = (@filled - slots, @filtered - slots)
}

inline fn move_to_front<size>(edit track: [F32; size], from: Int, count: Int) {
  for at in 0..count by lanes { put_row(edit track, at, row_at(track, from + at)) }
}

// Filters each row that has a frame waiting. Returns a bit for each slot whose trends differ from
// the last one's, and how many slots are now final. Each stage has its own loop, so that the
// processor can overlap the rows' roots and divisions.
simd fn Filter.filter_rows(edit self) -> (u64, Slot) {
  require @filtered < @filled
  claim @filled <= result.1 <= row_end(@filled)

  if @first_frame + @filtered == 0 { @fill_history_from_first_frame() }
  (first, last) = (@filtered / frames_per_row, (@filled - 1) / frames_per_row)
  for row in first..=last {
    @smooth_tremor(frames_per_row * row, @drop_knocks(frames_per_row * row))
  }

  for row in first..=last { @measure_lengths(frames_per_row * row) }
  for row in first..=last { @measure_gravity(frames_per_row * row) }
  var turns: u64 = 0
  for row in first..=last {
    slot = frames_per_row * row
    turns |= @find_turns(row, @remove_gravity(slot)) << slot
  }

  slot = frames_per_row * last
  (turns, if @may_have_knock(slot) { @filled } else { slot + frames_per_row })
}

// Without this, the wrist would seem to have been weightless just before the stream began.
inline fn Filter.fill_history_from_first_frame(edit self) {
  first = row_by(k => @raw[4 * raw_history + k % 4])
  for at in 0..4 * raw_history by lanes { put_row(edit @raw, at, first) }
  for at in 0..4 * history by lanes { put_row(edit @steadied, at, first) }
  put_row(edit @half_smoothed, 0, first)
}

// The raw frames that came this long before a row's.
inline fn Filter.raw_row(self, slot: RowStart, age: Int) -> Row {
  row_at(@raw, 4 * (raw_history + slot - age))
}

// A mean would only spread a knock out, into something that looks like a quick movement. Other
// frames are left as they are, since a median of tremor has slow waves in it.
inline fn Filter.drop_knocks(edit self, slot: RowStart) -> Row {
  (oldest, older, middle) = (@raw_row(slot, 14), @raw_row(slot, 11), @raw_row(slot, 4))
  (a, b, c, d) = (@raw_row(slot, 8), @raw_row(slot, 6), @raw_row(slot, 2), @raw_row(slot, 0))

  // The median lies among any three of the five, so it's usually plain that there's no knock.
  deviations = row_by(k => greater((middle[k] - b[k]).abs(), (middle[k] - c[k]).abs()))
  if masks.bitmask_x16(k => deviations[k] > least_knock) == 0 { return middle }

  steadied = row_by(k => {
    // low and high are the middle two of the four neighbors.
    one = greater(lesser(a[k], b[k]), lesser(c[k], d[k]))
    other = lesser(greater(a[k], b[k]), greater(c[k], d[k]))
    (low, high) = (lesser(one, other), greater(one, other))
    median = lesser(greater(middle[k], low), high)

    // The peak of a fast movement stands out too, so a restless signal raises the bar.
    unrest = (high - low) + (a[k] - older[k]).abs() + (older[k] - oldest[k]).abs()
    if (middle[k] - median).abs() > least_knock + unrest { median } else { middle[k] }
  })

  if masks.bitmask_x16(k => steadied[k] != middle[k]) != 0 {
    @knocks_until = @first_frame + slot + frames_per_row + (level_span - knock_span)
  }

  steadied
}

// Whatever the two later neighbors are, the median is no further from a frame than one of the two
// earlier ones, and the bar is at least this high.
inline fn Filter.may_have_knock(self, slot: RowStart) -> Bool {
  (oldest, older, middle) = (@raw_row(slot, 14), @raw_row(slot, 11), @raw_row(slot, 4))
  (a, b) = (@raw_row(slot, 8), @raw_row(slot, 6))
  deviations = row_by(k => greater((middle[k] - a[k]).abs(), (middle[k] - b[k]).abs()))
  bars = row_by(k => least_knock + ((a[k] - older[k]).abs() + (older[k] - oldest[k]).abs()))
  masks.bitmask_x16(k => deviations[k] > bars[k]) != 0
}

inline fn Filter.smooth_tremor(edit self, slot: RowStart, steadied: Row) {
  put_row(edit @steadied, 4 * (history + slot), steadied)
  before = row_at(@steadied, 4 * (history + slot) - lanes)
  oldest = delayed<1>(row_at(@steadied, 4 * (history + slot) - 2 * lanes), before)
  newest = sums_of_four(before, steadied)
  half = row_by(k => (newest[k] + before[k] + oldest[k]) * (1.0 / F32(wide_window)))

  sums = sums_of_four(row_at(@half_smoothed, 4 * slot), half)
  put_row(edit @half_smoothed, 4 * slot + lanes, half)
  put_row(edit @readings, 4 * slot, row_by(k => sums[k] * (1.0 / F32(narrow_window))))
}

// For each frame of a row, the sum of it and the three before it, newest first.
inline fn sums_of_four(before: Row, row: Row) -> Row {
  (one, two, three) = (delayed<1>(before, row), delayed<2>(before, row), delayed<3>(before, row))
  row_by(k => row[k] + one[k] + two[k] + three[k])
}

// The row as it was a few frames ago.
inline fn delayed<age>(before: Row, row: Row) -> Row {
  row_by(k => {
    from = (k + lanes - 4 * age) % lanes
    if k < 4 * age { before[from] } else { row[from] }
  })
}

inline fn Filter.measure_lengths(edit self, slot: RowStart) {
  smoothed = row_at(@readings, 4 * slot)
  squares = row_by(k => smoothed[k] * smoothed[k])
  var lengths = [F32(0); 4]
  for k in 0..4 {
    lengths[k] = (squares[4 * k] + squares[4 * k + 1] + squares[4 * k + 2]).sqrt()
  }

  put_row(edit @readings, 4 * slot, row_by(k => if k % 4 == 3 {
    lengths[k / 4]
  } else {
    smoothed[k]
  }))

  for k in 0..4 {
    @scales[slot + k] = standard_gravity / greater(lengths[k], least_length)
  }

  for k in 0..4 {
    @weight[weight_history + slot + k] =
      lesser(greater(lengths[k], standard_gravity - gravity_pull), standard_gravity + gravity_pull)
  }
}

// Gravity is measured and not assumed, since a sensor's error can be as large as a slow squat.
inline fn Filter.measure_gravity(edit self, slot: RowStart) {
  var sums = @weights_at(slot, 0)
  for tap in 1..gravity_taps {
    weights = @weights_at(slot, tap * gravity_fine_step)
    for k in 0..4 { sums[k] += weights[k] }
  }

  for k in 0..4 { sums[k] *= 1.0 / F32(gravity_taps) }
  frame = @first_frame + slot
  for k in 0..4 { @short_gravity[(frame & (ring - 4)) + k] = sums[k] }
  for tap in 1..gravity_taps {
    at = (frame - tap * gravity_coarse_step) & (ring - 4)
    for k in 0..4 { sums[k] += @short_gravity[at + k] }
  }

  for k in 0..4 { @gravity[slot + k] = sums[k] * (1.0 / F32(gravity_taps)) }
}

// This reads weights in the fours that they were written in. A load that spans two recent stores
// would have to wait for both.
inline fn Filter.weights_at(self, slot: RowStart, age: Int) -> [F32; 4] {
  (at, late) = (weight_history + slot - age / 4 * 4, age % 4)
  var older = [F32(0); 4], newer = [F32(0); 4], weights = [F32(0); 4]
  for k in 0..4 { older[k] = @weight[at - 4 + k] }
  for k in 0..4 { newer[k] = @weight[at + k] }
  for k in 0..4 {
    weights[k] = if k < late { older[(k - late) & 3] } else { newer[(k - late) & 3] }
  }

  weights
}

// Splits each reading into a direction and a length. The length is gravity plus the acceleration
// along it.
inline fn Filter.remove_gravity(edit self, slot: RowStart) -> Row {
  readings = row_at(@readings, 4 * slot)
  var scales = [F32(0); 4], gravity = [F32(0); 4]
  for k in 0..4 { scales[k] = @scales[slot + k] }
  for k in 0..4 { gravity[k] = @gravity[slot + k] }
  levels =
    row_by(k => if k % 4 == 3 { readings[k] - gravity[k / 4] } else { readings[k] * scales[k / 4] })
  put_row(edit @levels, 4 * (history + slot), levels)
  levels
}

// Notes a row's trends, and returns a bit for each of its frames at which they change.
inline fn Filter.find_turns(edit self, row: Int, levels: Row) -> u64 {
  require 0 <= row < room / frames_per_row

  at = 4 * history + lanes * row
  earlier = delayed<slope_window - frames_per_row>(
    row_at(@levels, at - 2 * lanes),
    row_at(@levels, at - lanes),
  )
  slopes = row_by(k => levels[k] - earlier[k])
  rising = masks.bitmask_x16(k => slopes[k] > flat_slopes[k % 4])
  falling = masks.bitmask_x16(k => slopes[k] < -flat_slopes[k % 4])
  var trends = u32(rising) | (u32(falling) << 16)

  // The first trends rest on the made-up history, so they're left flat.
  made_up = trend_span - (@first_frame + frames_per_row * row)
  if made_up > 0 {
    trends &= [u32(0xfff0_fff0), 0xff00_ff00, 0xf000_f000, 0][min(made_up, 4) - 1]
  }

  before = ((trends <<% 4) & ~trend_bits) | ((@trends[row] >> 12) & trend_bits)
  @trends[row + 1] = trends
  frames_with_bits(trends ^ before)
}

// Folds each frame's eight bits into one.
inline fn frames_with_bits(trends: u32) -> u64 {
  var bits = u64(trends | (trends >> 16))
  bits |= bits >> 2
  quad_bits(bits | (bits >> 1))
}
