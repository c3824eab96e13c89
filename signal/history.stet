// Remembers the last few seconds of readings, one for each step.
import ./rows { Quad, quad_by }

// That's the longest span and the wait for a better one, rounded up to a power of two.
const kept = 64

// A reading is x, y and z, and then their length. Each has the resting reading from just before it.
pub type History {
  readings: [Quad; kept] = [[0.0; 4]; kept],
  rests: [Quad; kept] = [[0.0; 4]; kept],
  pub readonly steps: Size = 0,
}

pub fn History.new() -> History { History {} }

pub inline fn History.add(edit self, rest: Quad, reading: Quad) {
  (@readings[@steps % kept], @rests[@steps % kept]) = (reading, rest)
  @steps += 1
}

pub inline fn History.reading(self, step: Size) -> read Quad {
  require @steps - kept <= step < @steps

  @readings[step % kept]
}

pub inline fn History.rest(self, step: Size) -> read Quad {
  require @steps - kept <= step < @steps

  @rests[step % kept]
}

pub fn History.set_rests<n>(edit self, rest: [F32; n]) {
  for edit quad in @rests { set_part(edit quad, rest) }
}

pub simd fn History.mean(self, start: Size, end: Size) -> Quad {
  require @steps - kept <= start < end <= @steps

  var sums = [F32(0); 4]
  for step in start..end {
    for k in 0..4 { sums[k] += @readings[step % kept][k] }
  }

  count = F32(end - start)
  quad_by(k => sums[k] / count)
}

// The search for lifts sees one part of a reading, which is its length. The search for level moves
// sees the other three.
pub inline fn index_of<n>(axis: Int) -> Int {
  if n == 1 { 3 } else { axis }
}

pub inline fn part_of<n>(reading: Quad) -> [F32; n] {
  var part = [F32(0); n]
  for axis in 0..n { part[axis] = reading[index_of<n>(axis)] }
  part
}

pub inline fn set_part<n>(edit reading: Quad, part: [F32; n]) {
  for axis in 0..n { reading[index_of<n>(axis)] = part[axis] }
}
