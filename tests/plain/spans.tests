// Fits a push and a brake to every span of readings that ends at the latest one.
//
// A move from standstill to standstill pushes as much as it brakes. So its readings average to the
// resting one, and their slope gives its distance. Taking the whole span at once finds a move
// that's too faint to have clear highs and lows.
//
// The weights here were tuned together, on simulated sets like those in tests/lifts.tests.
import masks
import ./frames { frames_per_second }

// There's a reading at each step, and a span begins at every one. The longest is nearly 4 seconds.
pub const frames_per_step = 2
pub const longest_span = 48

// Anything shorter could be a knock, as the filters spread it out.
const shortest_span: F32 = 8.0

// How far a thousandth of g carries, for each step that it acts and each step that follows.
const steps_per_second = F32(frames_per_second) / F32(frames_per_step)
pub const millimeters_per_moment: F32 = 9.81 / (steps_per_second * steps_per_second)

// A move's force falls in a line from push to brake, and a cubic bends its ends back toward rest.
// It has the least bend when it swings like a pendulum, and the most when it eases in and out.
const least_bend: F32 = 0.17
const most_bend: F32 = 0.6

// As shares of the energy that the fit explains: how much may be left over, and how much may lie in
// a mean that isn't the resting reading.
const most_misfit: F32 = 0.28
const most_imbalance: F32 = 0.06

// Smoothing spreads each move into the next, by up to this many steps.
const most_overlap = 5

const lanes = 16

type Lane = Int where 0 <= it < longest_span
type Row = [F32; longest_span]

// What the moves so far suggest of the next. `room` is the steps since the last of them ended.
pub data Expected {
  room: Int,
  least_score: F32,
  least_millimeters: F32,
  most_millimeters: F32 = F32.max_value(),
  millimeters: F32,
  bend: F32,
}

// `power` is the mean square of the move's force, and `scale` turns its moments into millimeters.
pub data Shape { score: F32, bend: F32, power: F32, scale: F32 }

pub data Fit<n> { start: Size, millimeters: [F32; n], shape: Shape }

// A reading is a length, which shows lifts, or it's x, y and z, which are left to show level moves.
pub type Spans<n> {
  // Each step has a lane, with its reading and the resting reading from just before it.
  readings: [[F32; n]; longest_span] = [[0.0; n]; longest_span],
  rests: [Row; n] = [[0.0; longest_span]; n],
  pub readonly steps: Size = 0,
  // The rest describes the span that begins at that step, and has taken in this many steps so far.
  summed: Size = 0,
  sizes: Row = unsummed,
  // For each axis, the sums of its readings times their index in the span, to the powers 0 to 3.
  sums: [[Row; 4]; n] = [[[0.0; longest_span]; 4]; n],
  squares: Row = [0.0; longest_span],
}

// The size of a span that has missed some readings, which is too long to be a move.
const unsummed: Row = [F32(longest_span + 1); longest_span]

pub fn Spans.new() -> Spans<n> { Spans<n> {} }

pub inline fn Spans.add(edit self, rest: [F32; n], reading: [F32; n]) {
  lane = @steps % longest_span
  for axis in 0..n {
    (@readings[lane][axis], @rests[axis][lane]) = (reading[axis], rest[axis])
  }

  @steps += 1
}

pub fn Spans.set_rests(edit self, rest: [F32; n]) {
  for axis in 0..n { @rests[axis] = [rest[axis]; longest_span] }
}

pub fn Spans.reading(self, step: Size) -> [F32; n] {
  require @steps - longest_span <= step < @steps

  @readings[step % longest_span]
}

// These two describe the span that begins at a step.
pub fn Spans.rest(self, start: Size) -> [F32; n] {
  require @steps - longest_span <= start < @steps

  var rest = [F32(0); n]
  for axis in 0..n { rest[axis] = @rests[axis][start % longest_span] }
  rest
}

pub fn Spans.mean(self, start: Size) -> [F32; n] {
  require @steps - longest_span <= start < @steps

  var mean = [F32(0); n]
  for step in start..@steps {
    for axis in 0..n { mean[axis] += @readings[step % longest_span][axis] }
  }

  for axis in 0..n { mean[axis] /= F32(@steps - start) }
  mean
}

// The span that's most like a whole move, if any is like one. The sums are most of the work, so
// they wait until this asks for them. `room` can't grow by more than the steps since the last call.
pub fn Spans.best_fit(edit self, expected: Expected) -> Fit<n>? {
  first = @steps - min(longest_span, expected.room + most_overlap)
  if first > @summed { (@summed, @sizes) = (first, unsummed) }
  @catch_up()
  @best_of_summed(expected)
}

simd fn Spans.catch_up(edit self) {
  for step in @summed..@steps {
    lane = step % longest_span
    reading = @readings[lane]
    square = square_of(reading)
    for row in 0..longest_span by lanes {
      var kept = [F32(0); lanes], indexes = [F32(0); lanes]
      for k in 0..lanes {
        kept[k] = if i32(k) == i32(lane - row) { 0.0 } else { 1.0 }
      }

      for k in 0..lanes { indexes[k] = kept[k] * @sizes[row + k] }
      for k in 0..lanes { @sizes[row + k] = indexes[k] + 1.0 }
      for k in 0..lanes { @squares[row + k] = kept[k] * @squares[row + k] + square }
      for axis in 0..n {
        var terms = [reading[axis]; lanes]
        for edit sums in @sums[axis] {
          for k in 0..lanes { sums[row + k] = kept[k] * sums[row + k] + terms[k] }
          for k in 0..lanes { terms[k] *= indexes[k] }
        }
      }
    }
  }

  @summed = @steps
}

simd fn Spans.best_of_summed(self, expected: Expected) -> Fit<n>? {
  longest = F32(min(longest_span, expected.room + most_overlap))
  least_moment = expected.least_millimeters / (2.0 * millimeters_per_moment)
  var best: Lane = 0, highest = expected.least_score
  for row in 0..longest_span by lanes {
    // This rules out most rows, for a fraction of the work.
    var hopeful = [u32(0); lanes], any: u32 = 0
    for k in 0..lanes {
      hopeful[k] = if @could_be_move(row + k, longest, least_moment) { 1 } else { 0 }
    }

    for k in 0..lanes { any |= hopeful[k] }
    if any == 0 { continue }

    var scores = [F32(0); lanes]
    for k in 0..lanes { scores[k] = @shape(row + k, expected).score }

    var better = u64(masks.bitmask_x16(k => hopeful[k] != 0 and scores[k] > highest))
    while better != 0 {
      k = masks.first_set_bit(better)
      if scores[k] > highest { (best, highest) = (row + k, scores[k]) }
      better = masks.clear_first_set_bit(better)
    }
  }

  if highest <= expected.least_score { return none }
  shape = @shape(best, expected)
  var millimeters = [F32(0); n]
  for axis in 0..n { millimeters[axis] = -shape.scale * @moment(axis, best) }
  Fit<n> { start: @steps - 1 - (@steps - 1 - best) % longest_span, millimeters, shape }
}

// A fit at most doubles the distance and the energy that the slope alone gives.
inline fn Spans.could_be_move(self, k: Lane, longest: F32, least_moment: F32) -> Bool {
  size = @sizes[k]
  var moments: F32 = 0.0, upward: F32 = 0.0
  for axis in 0..n {
    moment = @moment(axis, k)
    moments += moment * moment
    upward += moment * @rests[axis][k] * 0.001
  }

  shortest_span <= size <= longest
    and moments > least_moment * least_moment
    and @imbalance(k) * size * size < 2.0 * most_imbalance * 12.0 * moments
    and (n == 1 or 2.0 * upward * upward < moments)
}

// The score is 0 if the span isn't a move.
inline fn Spans.shape(self, k: Lane, expected: Expected) -> Shape {
  size = @sizes[k]
  var moments: F32 = 0.0, bending: F32 = 0.0, totals: F32 = 0.0
  for axis in 0..n {
    moment = @moment(axis, k)
    moments += moment * moment
    bending -= moment * @cubic_moment(axis, k)
    totals += @sums[axis][0][k] * @sums[axis][0][k]
  }

  // The line and the cubic are orthogonal polynomials. These are their sums of squares.
  line = size * (size * size - 1.0) * (1.0 / 12.0)
  cubic_over_line = (size * size - 4.0) * (size * size - 9.0) * (3.0 / 700.0)
  seen = bending / (moments * cubic_over_line.sqrt())
  bend = if seen < least_bend { least_bend } else if seen < most_bend { seen } else { most_bend }
  explained = moments * (1.0 + bend * seen) * (1.0 + bend * seen) / (line * (1.0 + bend * bend))
  share = 1.0 / (size * explained)
  misfit = (size * @squares[k] - totals) * share - 1.0
  imbalance = @imbalance(k) * share

  // Smoothing bends every move, so one with little bend has lost its ends to its neighbors.
  scale = millimeters_per_moment * (1.0 + most_bend - bend)
  distance = scale * moments.sqrt()

  is_move = misfit < most_misfit
    and imbalance < most_imbalance
    and expected.least_millimeters <= distance <= expected.most_millimeters

  doubt = 9.0 * (misfit + 2.0 * imbalance) + expected.surprise(distance, bend)
  score = if is_move { expected.credit(size) / (1.0 + doubt) } else { 0.0 }
  Shape { score, bend, power: explained / size, scale }
}

// The middle of a move fits as well as all of it, so a longer span is better, up to 3 seconds. But
// it shouldn't take its length from the move before.
inline fn Expected.credit(self, size: F32) -> F32 {
  overlap = if size > F32(@room) { size - F32(@room) } else { 0.0 }
  (if size < 36.0 { size } else { 36.0 }) - 5.0 * overlap
}

// Where one swing runs smoothly into the next, the readings hardly show where it ends. So a move is
// taken to be like the earlier ones, unless they show otherwise. Bend is doubted in itself, since a
// span that takes in its neighbors' forces has plenty.
inline fn Expected.surprise(self, millimeters: F32, bend: F32) -> F32 {
  change = (millimeters - @millimeters).abs() / (millimeters + @millimeters)
  2.2 * (if change < 0.35 { change } else { 0.35 }) + (bend - @bend).abs() + 0.7 * bend
}

// The square of the speed that the span would leave the wrist with.
inline fn Spans.imbalance(self, k: Lane) -> F32 {
  var squares: F32 = 0.0
  for axis in 0..n {
    speed = @sums[axis][0][k] - @sizes[k] * @rests[axis][k]
    squares += speed * speed
  }

  squares
}

// These two weigh the readings by a line and by a cubic through the middle of the span, so steady
// gravity cancels out of both.
inline fn Spans.moment(self, axis: Int, k: Lane) -> F32 {
  require 0 <= axis < n

  @sums[axis][1][k] - 0.5 * (@sizes[k] - 1.0) * @sums[axis][0][k]
}

inline fn Spans.cubic_moment(self, axis: Int, k: Lane) -> F32 {
  require 0 <= axis < n

  sums = @sums[axis]
  (size, middle) = (@sizes[k], 0.5 * (@sizes[k] - 1.0))
  cubes =
    sums[3][k] - middle * (3.0 * sums[2][k] - middle * (3.0 * sums[1][k] - middle * sums[0][k]))
  cubes - (3.0 * size * size - 7.0) * 0.05 * @moment(axis, k)
}

pub inline fn square_of<n>(vector: [F32; n]) -> F32 { dot(vector, vector) }

pub inline fn dot<n>(a: [F32; n], b: [F32; n]) -> F32 {
  var sum: F32 = 0.0
  for axis in 0..n { sum += a[axis] * b[axis] }
  sum
}
