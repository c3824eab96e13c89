// Remembers the last few seconds of readings, one for each step.
import ./frames { most_frames }
import ./rows { Quad, Row, lanes, put_quad, quad_at, quad_by, row_at }

// Readings last as long as a follower can be left behind, and rests as long as a span. Each also
// has room for a batch, and is a power of two.
const kept_readings = 256
const kept_rests = 64

// There's a step for every other frame.
pub const most_steps = most_frames / 2
pub type Steps = Int where 0 <= it <= most_steps

// Readings lag this many steps behind the wrist, so the first of them describe nothing.
pub const lag = 5

// A reading is x, y and z, and then their length. Each has the resting reading from just before it.
pub type History {
  readings: [F32; 4 * kept_readings] = [0.0; 4 * kept_readings],
  rests: [F32; 4 * kept_rests] = [0.0; 4 * kept_rests],
  pub readonly steps: Steps = 0,
}

pub fn History.new() -> History { History {} }

// Adds a reading for each index from `first` up to `end`.
pub inline fn History.add(edit self, first: Size, end: Size, reading: fn(Size) -> Quad) {
  proved require first <= end and @steps + end - first <= most_steps
  claim @steps == old @steps + end - first

  offset = @steps - first
  for index in first..end {
    put_quad(edit @readings, 4 * ((offset + index) & (kept_readings - 1)), reading(index))
  }

  @steps = offset + end
}

pub fn History.set_reading(edit self, step: Size, reading: Quad) {
  put_quad(edit @readings, 4 * (step % kept_readings), reading)
}

pub inline fn History.reading(self, step: Size) -> Quad {
  quad_at(@readings, 4 * (step % kept_readings))
}

pub inline fn History.parts<n>(self, step: Size) -> [F32; n] {
  var parts = [F32(0); n]
  for axis in 0..n {
    parts[axis] = @readings[4 * (step % kept_readings) + index_of<n>(axis)]
  }

  parts
}

pub inline fn History.rest(self, step: Size) -> Quad { quad_at(@rests, 4 * (step % kept_rests)) }

pub inline fn History.rest_part<n>(self, step: Size, axis: Int) -> F32 {
  @rests[4 * (step % kept_rests) + index_of<n>(axis)]
}

// The readings and the rests of the four steps from `4 * row` on.
pub inline fn History.rows(self, row: Size) -> (Row, Row) {
  (
    row_at(@readings, lanes * (row % (kept_readings / 4))),
    row_at(@rests, lanes * (row % (kept_rests / 4))),
  )
}

pub inline fn History.set_rest(edit self, step: Size, rest: Quad) {
  put_quad(edit @rests, 4 * (step % kept_rests), rest)
}

pub simd fn History.set_rests<n>(edit self, rest: [F32; n]) {
  for at in 0..@rests.size by lanes {
    for k in 0..lanes {
      @rests[at + k] = if (k % 4 == 3) == (n == 1) { rest[k % 4 % n] } else { @rests[at + k] }
    }
  }
}

pub simd fn History.mean(self, start: Size, end: Size) -> Quad {
  require @steps - kept_readings <= start < end <= @steps

  var sums = [F32(0); 4]
  for step in start..end {
    reading = @reading(step)
    for k in 0..4 { sums[k] += reading[k] }
  }

  count = F32(end - start)
  quad_by(k => sums[k] / count)
}

// The search for lifts sees one part of a reading, which is its length. The search for level moves
// sees the other three.
pub inline fn index_of<n>(axis: Int) -> Int {
  if n == 1 { 3 } else { axis }
}

pub inline fn part_of<n>(reading: Quad) -> [F32; n] {
  var part = [F32(0); n]
  for axis in 0..n { part[axis] = reading[index_of<n>(axis)] }
  part
}

pub inline fn set_part<n>(edit reading: Quad, part: [F32; n]) {
  for axis in 0..n { reading[index_of<n>(axis)] = part[axis] }
}
