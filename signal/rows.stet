// A row is sixteen numbers that are worked on together, as one vector or a few.

pub const lanes = 16

pub type Lane = Int where 0 <= it < lanes
pub type Row = [F32; lanes]

pub inline fn row_by(value: fn(Lane) -> F32) -> Row {
  var row = [F32(0); lanes]
  for k in 0..lanes { row[k] = value(k) }
  row
}

// A quarter of a row.
pub type QuadLane = Int where 0 <= it < 4
pub type Quad = [F32; 4]

pub inline fn quad_by(value: fn(QuadLane) -> F32) -> Quad {
  var quad = [F32(0); 4]
  for k in 0..4 { quad[k] = value(k) }
  quad
}

pub inline fn row_at<size>(track: [F32; size], at: Int) -> Row {
  require 0 <= at <= size - lanes

  row_by(k => track[at + k])
}

pub inline fn put_row<size>(edit track: [F32; size], at: Int, row: Row) {
  require 0 <= at <= size - lanes

  for k in 0..lanes { track[at + k] = row[k] }
}

pub inline fn quad_at<size>(track: [F32; size], at: Int) -> Quad {
  require 0 <= at <= size - 4

  quad_by(k => track[at + k])
}

pub inline fn put_quad<size>(edit track: [F32; size], at: Int, quad: Quad) {
  require 0 <= at <= size - 4

  for k in 0..4 { track[at + k] = quad[k] }
}

// These two are of x, y and z alone, which are a quad's first three lanes.
pub inline fn dot_of(a: Quad, b: Quad) -> F32 {
  products = quad_by(k => a[k] * b[k])
  products[0] + products[1] + products[2]
}

pub inline fn square_apart(a: Quad, b: Quad) -> F32 {
  offset = quad_by(k => a[k] - b[k])
  dot_of(offset, offset)
}

pub inline fn all_four(test: fn(QuadLane) -> Bool) -> Bool {
  var bits: u32 = 0
  for k in 0..4 {
    bits |= if test(k) { u32(1) << k } else { 0 }
  }

  bits == 0b1111
}

// Takes a bit for each lane, and returns that of each quad's first. The product brings them
// together.
pub inline fn quad_bits(bits: u64) -> u64 { (((bits & 0x1111) * 0x249) >> 9) & 15 }

// The bits from `start` up to `end`.
pub inline fn bits_between(start: Int, end: Int) -> u64 {
  require 0 <= start <= end < 64

  (u64(1) << end) - (u64(1) << start)
}

// These are one instruction each. `min` and `max` take several, since they look out for NaN.
pub inline fn lesser(a: F32, b: F32) -> F32 {
  if a < b { a } else { b }
}

pub inline fn greater(a: F32, b: F32) -> F32 {
  if a > b { a } else { b }
}
