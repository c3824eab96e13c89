// Fits a push and a brake to every span of readings that ends at the latest one.
//
// A move from standstill to standstill pushes as much as it brakes. So its readings average to the
// resting one, and their slope gives its distance. Taking the whole span at once finds a move
// that's too faint to have clear highs and lows.
//
// The weights here were tuned together, on simulated sets like those in tests/lifts.tests.
import masks
import ./frames { frames_per_second }
import ./history { History }
import ./rows { Lane, Row, bits_between, greater, lanes, lesser, row_at, row_by }
import ./vectors { square_of }

// There's a reading at each step, and a span begins at every one. The longest is nearly 4 seconds.
pub const frames_per_step = 2
pub const longest_span = 48

// Anything shorter could be a knock, as the filters spread it out.
const shortest_span = 8

// How far a thousandth of g carries, for each step that it acts and each step that follows.
const steps_per_second = F32(frames_per_second) / F32(frames_per_step)
pub const millimeters_per_moment: F32 = 9.81 / (steps_per_second * steps_per_second)

// A move's force falls in a line from push to brake, and a cubic bends its ends back toward rest.
// It has the least bend when it swings like a pendulum, and the most when it eases in and out.
const least_bend: F32 = 0.17
const most_bend: F32 = 0.6

// As shares of the energy that the fit explains: how much may be left over, and how much may lie in
// a mean that isn't the resting reading.
const most_misfit: F32 = 0.28
const most_imbalance: F32 = 0.06

// Smoothing spreads each move into the next, by up to this many steps.
const most_overlap = 5

// Each span has a lane in one of three rows, which it hands on when it gets too long.
const row_count = longest_span / lanes

type RowIndex = Int where 0 <= it < row_count
type Place = Int where 0 <= it < longest_span

inline fn after(place: Place) -> Place {
  if place == longest_span - 1 { 0 } else { place + 1 }
}

// A table of something that depends on a span's size. It's laid out so that the lanes of a row are
// side by side, whichever span is the newest.
type BySize = [F32; 2 * longest_span]

fn by_size(value: fn(F32) -> F32) -> BySize {
  var values: BySize = [0.0; 2 * longest_span]
  for i in 0..values.size { values[i] = value(F32(longest_span - i % longest_span)) }
  values
}

inline fn row_in(values: BySize, row: RowIndex, newest: Place) -> Row {
  row_at(values, longest_span - 1 - newest + lanes * row)
}

const sizes = by_size(size => size)
const last_indexes = by_size(size => size - 1.0)
const middles = by_size(size => 0.5 * (size - 1.0))
const cubic_slopes = by_size(size => (3.0 * size * size - 7.0) * 0.05)

// The newest span's sums start afresh.
const kept_shares = by_size(size => if size > 1.0 { 1.0 } else { 0.0 })

// The line and the cubic are orthogonal polynomials. These come from their sums of squares.
const lines = by_size(size => size * (size * size - 1.0) * (1.0 / 12.0))

const cubic_ratios =
  by_size(size => ((size * size - 4.0) * (size * size - 9.0) * (3.0 / 700.0)).sqrt())

// The quick tests multiply in another order than the full one, so they allow this much more.
const leeway: F32 = 1.001
const most_scale = scale_of(least_bend)
const least_moments_per_square: F32 = 1.0 / (most_scale * most_scale * leeway)
const balances = by_size(size => size * size / (2.0 * most_imbalance * 12.0 * leeway))

// What the moves so far suggest of the next. `start` is the step at which the last of them ended.
pub data Expected {
  start: Size,
  least_score: F32,
  least_millimeters: F32,
  most_millimeters: F32 = F32.max_value(),
  millimeters: F32,
  bend: F32,
}

// `power` is the mean square of the move's force.
pub data Shape { score: F32, bend: F32, power: F32 }

pub data Fit<n> { start: Size, end: Size, millimeters: [F32; n], shape: Shape }

pub spec fn Fit.is_a_span(self) -> Bool { @start < @end <= @start + longest_span }

// A reading is a length, which shows lifts, or it's x, y and z, which are left to show level moves.
pub type Spans<n> {
  // For each axis, the sums of a span's readings times their index in it, to the powers 0 and 1,
  // and to the powers 2 and 3.
  low: [[[Row; 2]; n]; row_count] = [[[[0.0; lanes]; 2]; n]; row_count],
  high: [[[Row; 2]; n]; row_count] = [[[[0.0; lanes]; 2]; n]; row_count],
  squares: [Row; row_count] = [[0.0; lanes]; row_count],
  rests: [[Row; n]; row_count] = [[[0.0; lanes]; n]; row_count],
  // The sums are most of the work, so each waits until it's needed. These are the steps that the
  // rests and the first two powers have reached, and that the other sums have.
  pub readonly low_summed: Size = 0,
  high_summed: Size = 0,
}

pub fn Spans.new() -> Spans<n> { Spans<n> {} }

pub fn Spans.set_rests(edit self, rest: [F32; n]) {
  for edit rests in @rests {
    for axis in 0..n { rests[axis] = [rest[axis]; lanes] }
  }
}

// Takes each step from `first` up to `end` as the last of a span. At the first where some span is
// like a whole move, it returns the one that's most so. The expected start can't go back between
// calls, because spans from before it may have missed some readings.
pub inline fn Spans.next_fit(
  edit self,
  history: History,
  first: Size,
  end: Size,
  expected: Expected,
) -> Fit<n>? {
  require @low_summed <= first < end <= history.steps
  proved require expected.start <= first
  claim @low_summed <= end
  claim if result is some(fit) { first < fit.end }
  claim if result is some(fit) { fit.end == @low_summed and fit.is_a_span() }

  earliest = max(0, expected.start - most_overlap)
  least_moments = expected.least_millimeters * expected.least_millimeters * least_moments_per_square
  var step = first
  while step < end {
    decreases end - step

    (hopeful, newest) = @scan(history, step, end, earliest, least_moments)
    if hopeful == 0 { break }
    step = @low_summed
    if @best_of(hopeful, history, step - 1, newest, expected) is some(fit) { return fit }
  }

  none
}

// Takes in steps until one leaves some hopeful spans, and returns those and the newest's lane.
simd fn Spans.scan(
  edit self,
  history: History,
  first: Size,
  end: Size,
  earliest: Size,
  least_moments: F32,
) -> (u64, Place) {
  require first < end
  proved require @low_summed <= first and earliest <= first
  claim first < @low_summed
  claim @low_summed <= end and have_begun(result.0, @low_summed - 1)

  var low = copy @low, step = max(@low_summed, max(earliest, first + 1 - longest_span))
  var newest: Place = step % longest_span, hopeful: u64 = 0
  loop {
    invariant newest == step % longest_span

    reading = history.parts<n>(step)
    for row in 0..row_count {
      (kept, index) = (row_in(kept_shares, row, newest), row_in(last_indexes, row, newest))
      for axis in 0..n {
        add_terms(edit low[row][axis][0], kept, [reading[axis]; lanes])
        add_terms(edit low[row][axis][1], kept, row_by(k => reading[axis] * index[k]))
      }
    }

    if step >= first {
      hopeful =
        hopeful_spans(low, @rests, spans_up_to(step + 1 - earliest, newest), newest, least_moments)
    }

    @note_rest(history, step, newest)
    step += 1
    if hopeful != 0 or step >= end { break }
    newest = after(newest)
  }

  (@low, @low_summed) = (low, step)
  (hopeful, newest)
}

// Whether each of these lanes has been given a span by this step.
spec fn have_begun(spans: Int, step: Int) -> Bool {
  step >= longest_span or (step >= 0 and spans < 1 << (step + 1))
}

proof fn first_has_begun(spans: u64, row: RowIndex, step: Size) {
  require 0 < spans < 1 << lanes and have_begun(spans << (lanes * row), step)
  claim lanes * row + masks.first_set_bit(spans) <= step
}

// A bit for each span from the shortest up to this size.
inline fn spans_up_to(size: Int, newest: Place) -> u64 {
  require size >= 0
  claim if size <= newest + 1 { result & bits_between(0, longest_span) < 1 << (newest + 1) }

  bits = bits_between(0, longest_span + 1 - shortest_span)
    & (u64.max_value() <<% max(0, longest_span - size))
  (bits <<% (newest + 1)) | (bits >> (longest_span - 1 - newest))
}

// Returns a bit for each span that may be a move, to judge by its slope and its mean. That usually
// rules them all out, for a fraction of the work.
inline fn hopeful_spans<n>(
  low: [[[Row; 2]; n]; row_count],
  rests: [[Row; n]; row_count],
  spans: u64,
  newest: Place,
  least_moments: F32,
) -> u64 {
  claim result <= spans & bits_between(0, longest_span)

  var moments = [[F32(0); lanes]; row_count], imbalance = [[F32(0); lanes]; row_count]
  for axis in 0..n {
    for row in 0..row_count {
      (size, middle) = (row_in(sizes, row, newest), row_in(middles, row, newest))
      moment = row_by(k => moment_of(low[row][axis], k, middle[k]))
      speed = row_by(k => low[row][axis][0][k] - size[k] * rests[row][axis][k])
      moments[row] = plus(axis, moments[row], k => moment[k] * moment[k])
      imbalance[row] = plus(axis, imbalance[row], k => speed[k] * speed[k])
    }
  }

  var hopeful: u64 = 0
  for row in 0..row_count {
    invariant hopeful < 1 << longest_span

    balance = row_in(balances, row, newest)
    bits = masks.bitmask_x16(
      k => moments[row][k] > greater(imbalance[row][k] * balance[k], least_moments)
    )
    hopeful |= u64(bits) << (lanes * row)
  }

  hopeful &= spans
  if n == 1 or hopeful == 0 { return hopeful }

  var level: u64 = 0
  for row in 0..row_count {
    middle = row_in(middles, row, newest)
    var upward = [F32(0); lanes]
    for axis in 0..n {
      upward =
        plus(axis, upward, k => moment_of(low[row][axis], k, middle[k]) * rests[row][axis][k])
    }

    bits = masks.bitmask_x16(k => upward[k] * upward[k] * (2e-6 / leeway) < moments[row][k])
    level |= u64(bits) << (lanes * row)
  }

  hopeful & level
}

// This writes a whole row, since the next step's load would have to wait for a store of one lane.
inline fn Spans.note_rest(edit self, history: History, step: Size, place: Place) {
  kept = row_in(kept_shares, place / lanes, place)
  for axis in 0..n {
    rest = history.rest_part<n>(step, axis)
    edit rests = @rests[place / lanes][axis]
    rests = row_by(k => if kept[k] > 0.0 { rests[k] } else { rest })
  }
}

inline fn add_terms(edit sums: Row, kept: Row, terms: Row) {
  sums = row_by(k => if kept[k] > 0.0 { sums[k] + terms[k] } else { terms[k] })
}

// Brings the higher powers and the squares up to `end`.
inline fn Spans.catch_up_high(edit self, history: History, first: Size, end: Size) {
  var high = copy @high, squares = copy @squares, newest: Place = first % longest_span
  for step in first..end {
    reading = history.parts<n>(step)
    square = square_of(reading)
    for row in 0..row_count {
      (kept, index) = (row_in(kept_shares, row, newest), row_in(last_indexes, row, newest))
      for axis in 0..n {
        terms = row_by(k => reading[axis] * index[k] * index[k])
        add_terms(edit high[row][axis][0], kept, terms)
        add_terms(edit high[row][axis][1], kept, row_by(k => terms[k] * index[k]))
      }

      add_terms(edit squares[row], kept, [square; lanes])
    }

    newest = after(newest)
  }

  (@high, @squares, @high_summed) = (high, squares, end)
}

// Fits the hopeful spans in full, and returns the best if it beats the expected score.
simd fn Spans.best_of(
  edit self,
  hopeful: u64,
  history: History,
  latest: Size,
  newest: Place,
  expected: Expected,
) -> Fit<n>? {
  proved require have_begun(hopeful, latest) and latest < history.steps
  claim if result is some(fit) { fit.end == latest + 1 and fit.is_a_span() }

  earliest = max(expected.start - most_overlap, latest + 1 - longest_span)
  @catch_up_high(history, max(@high_summed, earliest), latest + 1)

  var best: Fit<n>? = none, highest = expected.least_score
  for row in 0..row_count {
    // The claim holds of the best so far.
    invariant if best is some(fit) { fit.end == latest + 1 and fit.is_a_span() }

    var bits = u16.wrap(hopeful >> (lanes * row))
    if bits == 0 { continue }

    measures = @measures(row, newest)
    bits &= measures.may_be_moves(n, expected)
    if bits == 0 { continue }

    (bends, explained, scores) = measures.shapes(expected, room: F32(latest + 1 - expected.start))
    var better = u64(bits & masks.bitmask_x16(k => scores[k] > highest))
    if better == 0 { continue }

    var k = 0
    while better != 0 {
      // The chosen lane has been given a span, and so has each that's left.
      invariant 0 <= k < lanes and lanes * row + k <= latest
      invariant better < 1 << lanes and have_begun(better << (lanes * row), latest)

      // Without this, the first invariant takes a long search.
      proof first_has_begun(better, row, latest)
      next = masks.first_set_bit(better)
      k = if scores[next] > highest { next } else { k }
      highest = greater(scores[next], highest)
      better = masks.clear_first_set_bit(better)
    }

    (size, scale) = (measures.size[k], scale_of(bends[k]))
    var millimeters = [F32(0); n]
    for axis in 0..n {
      millimeters[axis] = -scale * moment_of(@low[row][axis], k, 0.5 * (size - 1.0))
    }

    best = Fit<n> {
      start: latest - (latest - lanes * row - k) % longest_span,
      end: latest + 1,
      millimeters,
      shape: Shape { score: highest, bend: bends[k], power: explained[k] / size },
    }
  }

  best
}

// What the fit needs to know of a row of spans. `spread` is their size times their energy, and
// `imbalance` is the square of the speed that they would leave the wrist with.
data Measures {
  size: Row,
  line: Row,
  cubic_ratio: Row,
  moments: Row,
  bending: Row,
  upward: Row,
  spread: Row,
  imbalance: Row,
}

inline fn Spans.measures(self, row: RowIndex, newest: Place) -> Measures {
  (size, middle) = (row_in(sizes, row, newest), row_in(middles, row, newest))
  cubic_slope = row_in(cubic_slopes, row, newest)
  var moments = [F32(0); lanes], bending = [F32(0); lanes], upward = [F32(0); lanes]
  var totals = [F32(0); lanes], imbalance = [F32(0); lanes]
  for axis in 0..n {
    (low, high, rests) = (@low[row][axis], @high[row][axis], @rests[row][axis])
    moment = row_by(k => moment_of(low, k, middle[k]))
    cubic = row_by(k => cubic_slope[k] * moment[k] - cubes_of(low, high, k, middle[k]))
    speed = row_by(k => low[0][k] - size[k] * rests[k])
    moments = plus(axis, moments, k => moment[k] * moment[k])
    bending = plus(axis, bending, k => moment[k] * cubic[k])
    upward = plus(axis, upward, k => moment[k] * rests[k] * 0.001)
    totals = plus(axis, totals, k => low[0][k] * low[0][k])
    imbalance = plus(axis, imbalance, k => speed[k] * speed[k])
  }

  Measures {
    size,
    line: row_in(lines, row, newest),
    cubic_ratio: row_in(cubic_ratios, row, newest),
    moments,
    bending,
    upward,
    spread: row_by(k => size[k] * @squares[row][k] - totals[k]),
    imbalance,
  }
}

inline fn plus(axis: Int, sums: Row, term: fn(Lane) -> F32) -> Row {
  row_by(k => if axis == 0 { term(k) } else { sums[k] + term(k) })
}

// A fit at most doubles the distance and the energy that the slope alone gives. Nor can it explain
// more than it would with any bend at all, which takes no division to work out.
inline fn Measures.may_be_moves(self, axes: Int, expected: Expected) -> u16 {
  least_moments = expected.least_moment() * expected.least_moment()
  needed = row_by(k => {
    energy =
      greater(@spread[k] * (1.0 / (1.0 + most_misfit)), @imbalance[k] * (1.0 / most_imbalance))
    energy * (@line[k] * @cubic_ratio[k]) * (@moments[k] * @cubic_ratio[k])
  })

  possible = row_by(k => {
    (slope, bending) =
      (@moments[k] * @cubic_ratio[k], greater(@bending[k], -least_bend * @bending[k]))
    (slope * slope + bending * bending) * (@size[k] * 1.001)
  })

  masks.bitmask_x16(k => {
    @moments[k] > least_moments
      and @imbalance[k] * @size[k] * @size[k] < 2.0 * most_imbalance * 12.0 * @moments[k]
      and (axes == 1 or 2.0 * @upward[k] * @upward[k] < @moments[k])
      and needed[k] < possible[k]
  })
}

// Each span's bend, the energy that its fit explains, and its score, which is 0 if it isn't a move.
inline fn Measures.shapes(self, expected: Expected, room: F32) -> (Row, Row, Row) {
  seen = row_by(k => @bending[k] / (@moments[k] * @cubic_ratio[k]))
  bends = row_by(k => lesser(greater(least_bend, seen[k]), most_bend))
  explained = row_by(k => {
    gain = 1.0 + bends[k] * seen[k]
    @moments[k] * gain * gain / (@line[k] * (1.0 + bends[k] * bends[k]))
  })

  scores = row_by(k => {
    share = 1.0 / (@size[k] * explained[k])
    (misfit, imbalance) = (@spread[k] * share - 1.0, @imbalance[k] * share)
    distance = scale_of(bends[k]) * @moments[k].sqrt()
    is_move = (misfit < most_misfit)
      & (imbalance < most_imbalance)
      & (distance >= expected.least_millimeters)
      & (distance <= expected.most_millimeters)
    doubt = 9.0 * (misfit + 2.0 * imbalance) + expected.surprise(distance, bends[k])
    score = credit(@size[k], room) / (1.0 + doubt)
    if is_move { score } else { 0.0 }
  })

  (bends, explained, scores)
}

// This turns a move's moments into millimeters. Smoothing bends every move, so one with little bend
// has lost its ends to its neighbors.
inline fn scale_of(bend: F32) -> F32 { millimeters_per_moment * (1.0 + most_bend - bend) }

inline fn Expected.least_moment(self) -> F32 { @least_millimeters / (2.0 * millimeters_per_moment) }

// The middle of a move fits as well as all of it, so a longer span is better, up to 3 seconds. But
// it shouldn't take its length from the move before.
inline fn credit(size: F32, room: F32) -> F32 {
  overlap = if size > room { size - room } else { 0.0 }
  (if size < 36.0 { size } else { 36.0 }) - 5.0 * overlap
}

// Where one swing runs smoothly into the next, the readings hardly show where it ends. So a move is
// taken to be like the earlier ones, unless they show otherwise. Bend is doubted in itself, since a
// span that takes in its neighbors' forces has plenty.
inline fn Expected.surprise(self, millimeters: F32, bend: F32) -> F32 {
  change = (millimeters - @millimeters).abs() / (millimeters + @millimeters)
  2.2 * (if change < 0.35 { change } else { 0.35 }) + (bend - @bend).abs() + 0.7 * bend
}

// These two weigh the readings by a line and by a cube through the middle of the span, so steady
// gravity cancels out of both.
inline fn moment_of(low: [Row; 2], k: Lane, middle: F32) -> F32 { low[1][k] - middle * low[0][k] }

inline fn cubes_of(low: [Row; 2], high: [Row; 2], k: Lane, middle: F32) -> F32 {
  high[1][k] - middle * (3.0 * high[0][k] - middle * (3.0 * low[1][k] - middle * low[0][k]))
}
