// Arithmetic on short vectors, such as readings and headings.

pub inline fn square_of<n>(vector: [F32; n]) -> F32 { dot(vector, vector) }

pub inline fn dot<n>(a: [F32; n], b: [F32; n]) -> F32 {
  var sum: F32 = 0.0
  for axis in 0..n { sum += a[axis] * b[axis] }
  sum
}

pub inline fn toward<n>(from: [F32; n], to: [F32; n], share: F32) -> [F32; n] {
  var between = from
  for axis in 0..n { between[axis] += share * (to[axis] - from[axis]) }
  between
}

pub inline fn square_between<n>(a: [F32; n], b: [F32; n]) -> F32 {
  var difference = a
  for axis in 0..n { difference[axis] -= b[axis] }
  square_of(difference)
}
