// Keeps track of what the wrist reads at rest, and of when it last read anything else.
//
// The first three lanes are for x, y and z together, and the fourth is for their length.
import ./history { set_part }
import ./rows { Quad, greater, lesser, quad_by }

// A force is this far from rest. No move has a reading that's as far as the strongest, which is a
// turn of about 60 degrees.
const least_force: F32 = 10.0
const most_force: F32 = 1000.0

// Rounding can't make a force of a reading that's this close to rest, unless it's longer than this.
const surely_resting: F32 = 9.5
const longest_sure: F32 = 2000.0

// A wrist is still while its readings stay this close to their mean. That has to last half a second
// to give a resting reading, and longer to replace a good one, since a slow push is steady too.
const stillness: F32 = 12.0
const shortest_rest: F32 = 6.0
const sure_rest: F32 = 18.0
const longest_mean: F32 = 35.0

// A mean of more steps than this is good enough to measure noise by.
const shortest_mean: F32 = 10.0

// A wrist that reads this far from rest may have a new posture, and so a new error in gravity.
const new_posture: F32 = 200.0

pub type Posture {
  // The mean of the readings since the wrist last stirred, and how many steps the next will have.
  still: Quad = [0.0; 4],
  next_steps: Quad = [1.0; 4],
  // The mean from when it was last still for long enough, and the steps that it takes to replace
  // it.
  pub readonly rest: Quad = [0.0; 4],
  needed_steps: Quad = [shortest_rest; 4],
  // The mean square of a still reading's error, on each axis. It begins at the worst that's usual.
  pub readonly noise: Quad = [8.0; 4],
  // The steps of the latest force along gravity and across it, and of the latest wide turn.
  pub readonly last_lift: Size = 0,
  pub readonly last_push: Size = 0,
  pub readonly last_turn: Size = 0,
}

pub fn Posture.new() -> Posture { Posture {} }

pub inline fn Posture.add(edit self, reading: Quad, step: Size) {
  @compare_with_rest(reading, step)

  change = quad_by(k => reading[k] - @still[k])
  squares = squares_of(change)
  steps = quad_by(k => if squares[k] > stillness * stillness { 1.0 } else { @next_steps[k] })
  nudge = quad_by(k => 1.0 / @next_steps[k] * change[k])
  mean =
    quad_by(k => @still[k] + if squares[k] > stillness * stillness { change[k] } else { nudge[k] })
  @still = mean
  @next_steps = quad_by(k => lesser(steps[k] + 1.0, longest_mean))
  if greater(steps[0], steps[3]) >= shortest_rest { @keep_still(reading, mean, steps) }
}

inline fn Posture.keep_still(edit self, reading: Quad, mean: Quad, steps: Quad) {
  axes: Quad = [3.0, 3.0, 3.0, 1.0]
  errors = squares_of(quad_by(k => reading[k] - mean[k]))
  noise = quad_by(k => @noise[k] + 0.05 * (errors[k] / axes[k] - @noise[k]))
  @noise = quad_by(k => if steps[k] > shortest_mean { noise[k] } else { @noise[k] })
  @rest = quad_by(k => if steps[k] >= @needed_steps[k] { mean[k] } else { @rest[k] })
  @needed_steps = quad_by(k => greater(lesser(steps[k], sure_rest), @needed_steps[k]))
}

inline fn Posture.compare_with_rest(edit self, reading: Quad, step: Size) {
  offset = quad_by(k => reading[k] - @rest[k])
  @last_lift = max(@last_lift, step * Int(offset[3].abs() > least_force))
  distance = dot_of(offset, offset)
  if distance < surely_resting * surely_resting and reading[3] < longest_sure { return }

  // These are the squares of the reading's parts along gravity and across it, times gravity's.
  (product, gravity) = (dot_of(reading, @rest), dot_of(@rest, @rest))
  across = dot_of(reading, reading) * gravity - product * product
  @last_push = max(@last_push, step * Int(across > least_force * least_force * gravity))
  if distance <= new_posture * new_posture { return }

  @next_steps = quad_by(k => lesser(@next_steps[k], @next_steps[0]))
  @needed_steps = [shortest_rest; 4]
  @last_turn = max(@last_turn, step * Int(distance > most_force * most_force))
}

pub fn Posture.set_rest<n>(edit self, rest: [F32; n]) {
  set_part(edit @still, rest)
  set_part(edit @rest, rest)
  set_part(edit @next_steps, [longest_mean; n])
  set_part(edit @needed_steps, [sure_rest; n])
}

// This is of x, y and z alone.
pub inline fn dot_of(a: Quad, b: Quad) -> F32 {
  products = quad_by(k => a[k] * b[k])
  products[0] + products[1] + products[2]
}

inline fn squares_of(change: Quad) -> Quad {
  squares = quad_by(k => change[k] * change[k])
  sum = squares[0] + squares[1] + squares[2]
  [sum, sum, sum, squares[3]]
}
