// Keeps track of what the wrist reads at rest, and of when it last read anything else.
//
// The first three lanes are for x, y and z together, and the fourth is for their length.
import masks
import ./history { History, part_of, set_part }
import ./rows { Quad, Row, all_four, greater, lesser, quad_bits, quad_by, row_by, square_apart }
import ./shift { ShiftWatch }

// A force is this far from rest. No move has a reading that's as far as the strongest, which is a
// turn of about 60 degrees.
const least_force: F32 = 10.0
const most_force: F32 = 1000.0

// A wrist is still while its readings stay this close to their mean. That has to last half a second
// to give a resting reading, and longer to replace a good one, since a slow push is steady too.
const stillness: F32 = 12.0
const shortest_rest: F32 = 6.0
const sure_rest: F32 = 18.0
const longest_mean: F32 = 35.0

// A mean of more steps than this is good enough to measure noise by.
const shortest_mean: F32 = 10.0
const noise_weight: F32 = 0.05

// A reading that's this close to the longest mean has neither stirred nor shown a force. Rounding
// can't change that while each part of the mean is under this.
const surely_resting: F32 = 9.0
const longest_sure: F32 = 1500.0

// A wrist that reads this far from rest may have a new posture, and so a new error in gravity.
const new_posture: F32 = 200.0

// `Times` has to reach back over a batch and the longest span.
pub const longest_batch = 16

// Which of the 64 steps before `end` something happened at. The latest has the highest bit.
pub data Times { bits: u64, end: Size }

// The last step before this one at which it happened, or 0 if that's been forgotten.
pub inline fn Times.last_before(self, step: Size) -> Int {
  proved require step <= @end < step + 64

  claim result <= step

  bits = @bits <<% (@end - step)
  if bits == 0 { 0 } else { step - 1 - bits.leading_zeros() }
}

// The steps that are fewer than five after one of these, or fewer than ten.
pub inline fn Times.within<steps>(self) -> u64 {
  var bits = @bits | (@bits <<% 1)
  bits |= (bits <<% 2) | (@bits <<% 4)
  bits | (bits <<% (steps - 5))
}

pub type Posture {
  // The mean of the readings since the wrist last stirred, and how many steps the next will have.
  still: Quad = [0.0; 4],
  next_steps: Quad = [1.0; 4],
  // The mean from when it was last still for long enough, and the steps that it takes to replace
  // it.
  pub readonly rest: Quad = [0.0; 4],
  needed_steps: Quad = [shortest_rest; 4],
  // The mean square of a still reading's error, on each axis. It begins at the worst that's usual.
  pub readonly noise: Quad = [8.0; 4],
  // The forces along gravity, those across it, and the wide turns.
  lift_bits: u64 = 0,
  push_bits: u64 = 0,
  turn_bits: u64 = 0,
  pub readonly steps: Size = 0,
  shifts: ShiftWatch = ShiftWatch(),
}

pub fn Posture.new() -> Posture { Posture {} }

pub inline fn Posture.lifts(self) -> Times { Times { bits: @lift_bits, end: @steps } }

pub inline fn Posture.pushes(self) -> Times { Times { bits: @push_bits, end: @steps } }

pub inline fn Posture.turns(self) -> Times { Times { bits: @turn_bits, end: @steps } }

// Takes in the next steps, and gives each its resting reading.
pub inline fn Posture.add(edit self, edit history: History, count: Int) {
  require 0 < count <= longest_batch
  proved require @steps + count <= history.steps
  claim @steps == old @steps + count

  end = @steps + count
  (stirred, turns) = @follow(edit history, @steps, end)
  (lifts, pushes) = if stirred < end { forces(history, stirred, end) } else { (0, 0) }
  @lift_bits = (@lift_bits >> count) | lifts
  @push_bits = (@push_bits >> count) | pushes
  @turn_bits = (@turn_bits >> count) | turns
  @steps = end
}

// Returns the first step that may have a force, and the wide turns, as `Times` has them.
simd fn Posture.follow(edit self, edit history: History, first: Size, end: Size) -> (Size, u64) {
  claim result.0 >= first

  stirred = @stay_at_rest(edit history, first, end)
  var turns: u64 = 0
  for step in stirred..end {
    reading = history.reading(step)
    history.set_rest(step, @rest)
    distance = square_apart(reading, @rest)
    turns >>= 1
    if distance > new_posture * new_posture {
      @next_steps = quad_by(k => lesser(@next_steps[k], @next_steps[0]))
      turns |= if distance > most_force * most_force { u64(1) << 63 } else { 0 }
    }

    @keep_mean(reading)
  }

  (stirred, turns)
}

// A quicker way to take the steps of a long rest. Returns the first step that it didn't take.
inline fn Posture.stay_at_rest(edit self, edit history: History, first: Size, end: Size) -> Size {
  if not all_four(k => (@next_steps[k] == longest_mean) & (@rest[k].abs() < longest_sure)) {
    return first
  }

  var rest = copy @rest, step = first
  while step < end {
    reading = history.reading(step)
    mean = quad_by(k => rest[k] + 1.0 / longest_mean * (reading[k] - rest[k]))
    errors = squares_of(quad_by(k => reading[k] - mean[k]))
    if not all_four(k => errors[k] < surely_resting * surely_resting) { break }

    history.set_rest(step, rest)
    @measure_noise(errors, [noise_weight; 4])
    rest = mean
    step += 1
  }

  (@still, @rest) = (rest, rest)
  step
}

inline fn Posture.keep_mean(edit self, reading: Quad) {
  change = quad_by(k => reading[k] - @still[k])
  squares = squares_of(change)
  steps = quad_by(k => if squares[k] > stillness * stillness { 1.0 } else { @next_steps[k] })
  nudge = quad_by(k => 1.0 / @next_steps[k] * change[k])
  mean =
    quad_by(k => @still[k] + if squares[k] > stillness * stillness { change[k] } else { nudge[k] })
  @still = mean
  @next_steps = quad_by(k => lesser(steps[k] + 1.0, longest_mean))
  if all_four(k => steps[k] < shortest_rest) { return }

  weights = quad_by(k => if steps[k] > shortest_mean { noise_weight } else { 0.0 })
  @measure_noise(squares_of(quad_by(k => reading[k] - mean[k])), weights)
  if shortest_rest <= steps[0] < @needed_steps[0] and @shifts.sees_shift(mean, steps[0], @rest) {
    @needed_steps = [shortest_rest; 4]
  }

  if steps[0] >= sure_rest { @shifts.confirm() }
  @rest = quad_by(k => if steps[k] >= @needed_steps[k] { mean[k] } else { @rest[k] })
  @needed_steps = quad_by(k => greater(lesser(steps[k], sure_rest), @needed_steps[k]))
}

inline fn Posture.measure_noise(edit self, errors: Quad, weights: Quad) {
  axes: Quad = [3.0, 3.0, 3.0, 1.0]
  @noise = quad_by(k => @noise[k] + weights[k] * (errors[k] / axes[k] - @noise[k]))
}

// Returns the forces along gravity and those across it, as `Times` has them.
simd fn forces(history: History, first: Size, end: Size) -> (u64, u64) {
  require first < end <= first + longest_batch

  var lifts: u64 = 0, pushes: u64 = 0
  for row in first / 4..(end + 3) / 4 {
    (readings, rests) = history.rows(row)
    (squares, products, gravity) =
      (dots(readings, readings), dots(readings, rests), dots(rests, rests))

    // The first is the square of the reading's part across gravity, times gravity's.
    sizes = row_by(k => if k % 4 < 3 {
      squares[k] * gravity[k] - products[k] * products[k]
    } else {
      (readings[k] - rests[k]).abs()
    })

    limits =
      row_by(k => if k % 4 < 3 { least_force * least_force * gravity[k] } else { least_force })
    bits = u64(masks.bitmask_x16(k => sizes[k] > limits[k]))
    (lifts, pushes) =
      ((lifts >> 4) | (quad_bits(bits >> 3) << 60), (pushes >> 4) | (quad_bits(bits) << 60))
  }

  // The rows may reach past both ends.
  (extra, wanted) = (-end & 3, ~(u64.max_value() >> (end - first)))
  ((lifts <<% extra) & wanted, (pushes <<% extra) & wanted)
}

// Each quad's first lane gets its `dot_of`.
inline fn dots(a: Row, b: Row) -> Row {
  products = row_by(k => a[k] * b[k])
  row_by(k => products[k] + products[k / 4 * 4 + 1] + products[k / 4 * 4 + 2])
}

// Whether the last three readings were much the same.
pub fn Posture.is_steady(self) -> Bool { all_four(k => @next_steps[k] > 3.0) }

// Whether the last five were, in x, y and z.
pub fn Posture.has_settled(self) -> Bool { @next_steps[0] > 5.0 }

pub fn Posture.enter_gap(edit self) {
  if @shifts.enter_gap() is some(rest) { @set_rest(part_of<3>(rest)) }
}

pub fn Posture.leave_gap(edit self) {
  @shifts.leave_gap()
  @next_steps = [1.0; 4]
}

// Takes the latest step for a wide turn, which no move reaches across.
pub fn Posture.mark_turn(edit self) { @turn_bits |= u64(1) << 63 }

// Lets the next short rest replace the resting reading, as at the start of a stream.
pub fn Posture.doubt(edit self) {
  (@next_steps, @needed_steps) = ([1.0; 4], [shortest_rest; 4])
}

pub fn Posture.set_rest<n>(edit self, rest: [F32; n]) {
  if n > 1 { @shifts.confirm() }
  set_part(edit @still, rest)
  set_part(edit @rest, rest)
  set_part(edit @next_steps, [longest_mean; n])
  set_part(edit @needed_steps, [sure_rest; n])
}

inline fn squares_of(change: Quad) -> Quad {
  squares = quad_by(k => change[k] * change[k])
  sum = squares[0] + squares[1] + squares[2]
  [sum, sum, sum, squares[3]]
}
