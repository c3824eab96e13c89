// Works out the wrist's speed and place along one line, by adding up its forces.
//
// Errors add up too, so this is a Kalman filter. It knows how far off it may be, and corrects
// itself whenever the wrist stands still or comes back. Distances are in millimeters, and times in
// steps.
import ./rows { Row, quad_by, row_by }
import ./spans { millimeters_per_moment }

// How far the speed wanders in a step: for each thousandth of g of noise, and with none at all.
const wander_per_noise: F32 = 0.13
const least_wander: F32 = 0.08

// How far off gravity may be at first, and how far it wanders in a step.
const gravity_error: F32 = 0.15
const gravity_wander: F32 = 0.002

// How far off the speed may be at first.
const speed_error: F32 = 20.0

// Nobody stands quite still, or comes back to quite the same place.
const standstill_error: F32 = 1.2
const return_error: F32 = 42.0

// The indexes of what's estimated. `before` is how far the last move went, and `gone` is how far
// the wrist has gone since.
const gravity = 0
const speed = 1
const gone = 2
const before = 3

type Vector = [F32; 4]

// The covariance is four rows of four, in one vector.
pub type Reckoning { values: Vector, covariance: Row = [0.0; 16], wander: F32 }

inline fn cell(row: Int, column: Int) -> Int { 4 * row + column }

// `rest` is the resting reading, and `noise` is the mean square of its error.
pub fn Reckoning.new(rest: F32, noise: F32, last_move: F32) -> Reckoning {
  var reckoning = Reckoning {
    values: [rest * millimeters_per_moment, 0.0, 0.0, last_move],
    wander: noise * wander_per_noise * wander_per_noise + least_wander * least_wander,
  }

  reckoning.doubt()
  reckoning
}

pub fn Reckoning.rest(self) -> F32 { @values[gravity] * (1.0 / millimeters_per_moment) }

pub fn Reckoning.speed(self) -> F32 { @values[speed] }

pub fn Reckoning.gone(self) -> F32 { @values[gone] }

pub fn Reckoning.before(self) -> F32 { @values[before] }

// The likely error in the sum of `before` and `gone`. Rounding can take its square below 0.
pub fn Reckoning.error(self) -> F32 {
  shares = @round_trip_shares()
  max(0.0, shares[gone] + shares[before]).sqrt()
}

pub inline fn Reckoning.advance(edit self, reading: F32) {
  @values[speed] += reading * millimeters_per_moment - @values[gravity]
  @values[gone] += @values[speed]
  var cells = copy @covariance
  cells =
    row_by(k => if k % 4 == speed { cells[k] - cells[cell(k / 4, gravity)] } else { cells[k] })
  cells = row_by(k => if k % 4 == gone { cells[k] + cells[cell(k / 4, speed)] } else { cells[k] })
  cells =
    row_by(k => if k / 4 == speed { cells[k] - cells[cell(gravity, k % 4)] } else { cells[k] })
  cells = row_by(k => if k / 4 == gone { cells[k] + cells[cell(speed, k % 4)] } else { cells[k] })
  cells = row_by(k => if k == cell(speed, speed) { cells[k] + @wander } else { cells[k] })
  @covariance = row_by(k => if k == cell(gravity, gravity) {
    cells[k] + gravity_wander * gravity_wander
  } else {
    cells[k]
  })
}

pub inline fn Reckoning.stand_still(edit self) {
  cells = copy @covariance
  shares = quad_by(k => cells[cell(k, speed)])
  @correct(shares, shares[speed] + standstill_error * standstill_error, @values[speed])
}

// The wrist has come back to where the last move began, but was reckoned to be `miss` from there.
pub fn Reckoning.come_back(edit self, miss: F32) {
  shares = @round_trip_shares()
  @correct(shares, shares[gone] + shares[before] + return_error * return_error, miss)
}

// Ends a move that has gone this far. If it went the same way as the last, the two are one.
pub fn Reckoning.end_move(edit self, distance: F32, is_same_way: Bool) {
  kept: F32 = if is_same_way { 1.0 } else { 0.0 }
  (@values[before], @values[gone]) = (kept * @values[before] + distance, @values[gone] - distance)
  edit cells = @covariance
  for k in 0..4 {
    cells[cell(k, before)] = kept * cells[cell(k, before)] + cells[cell(k, gone)]
    cells[cell(k, gone)] = 0.0
  }

  for k in 0..4 {
    cells[cell(before, k)] = kept * cells[cell(before, k)] + cells[cell(gone, k)]
    cells[cell(gone, k)] = 0.0
  }
}

// The speed may have changed by about this much, unseen.
pub fn Reckoning.jog(edit self, error: F32) { @covariance[cell(speed, speed)] += error * error }

// Lets the next few corrections outweigh all that came before.
pub fn Reckoning.doubt(edit self) {
  @covariance[cell(gravity, gravity)] += gravity_error * gravity_error
  @covariance[cell(speed, speed)] += speed_error * speed_error
  @covariance[cell(before, before)] += @values[before] * @values[before]
}

// Takes in a measurement which says that a sum of the values is too high by `miss`. `shares` is how
// each value varies with that sum.
inline fn Reckoning.correct(edit self, shares: Vector, variance: F32, miss: F32) {
  gains = quad_by(k => shares[k] / variance)
  for k in 0..4 { @values[k] -= gains[k] * miss }
  @covariance = row_by(k => @covariance[k] - gains[k / 4] * shares[k % 4])
}

fn Reckoning.round_trip_shares(self) -> Vector {
  quad_by(k => @covariance[cell(k, gone)] + @covariance[cell(k, before)])
}
