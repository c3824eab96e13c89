// Works out the wrist's speed and place along one line, by adding up its forces.
//
// Errors add up too, so this is a Kalman filter. It knows how far off it may be, and corrects
// itself whenever the wrist stands still or comes back. Distances are in millimeters, and times in
// steps.
import ./spans { dot, millimeters_per_moment }

// How far the speed wanders in a step: for each thousandth of g of noise, and with none at all.
const wander_per_noise: F32 = 0.13
const least_wander: F32 = 0.08

// How far off gravity may be at first, and how far it wanders in a step.
const gravity_error: F32 = 0.15
const gravity_wander: F32 = 0.002

// How far off the speed may be at first.
const speed_error: F32 = 20.0

// Nobody stands quite still, or comes back to quite the same place.
const standstill_error: F32 = 1.2
const return_error: F32 = 42.0

// The indexes of what's estimated. `before` is how far the last move went, and `gone` is how far
// the wrist has gone since.
const gravity = 0
const speed = 1
const gone = 2
const before = 3

type Vector = [F32; 4]

const speed_only: Vector = [0.0, 1.0, 0.0, 0.0]
const round_trip: Vector = [0.0, 0.0, 1.0, 1.0]

pub type Reckoning { values: Vector, covariance: [Vector; 4] = [[0.0; 4]; 4], wander: F32 }

// `rest` is the resting reading, and `noise` is the mean square of its error.
pub fn Reckoning.new(rest: F32, noise: F32, last_move: F32) -> Reckoning {
  var reckoning = Reckoning {
    values: [rest * millimeters_per_moment, 0.0, 0.0, last_move],
    wander: noise * wander_per_noise * wander_per_noise + least_wander * least_wander,
  }

  reckoning.doubt()
  reckoning
}

pub fn Reckoning.rest(self) -> F32 { @values[gravity] * (1.0 / millimeters_per_moment) }

pub fn Reckoning.speed(self) -> F32 { @values[speed] }

pub fn Reckoning.gone(self) -> F32 { @values[gone] }

pub fn Reckoning.before(self) -> F32 { @values[before] }

// The likely error in the sum of `before` and `gone`. Rounding can take its square below 0.
pub fn Reckoning.error(self) -> F32 { max(0.0, dot(@shares(round_trip), round_trip)).sqrt() }

pub inline fn Reckoning.advance(edit self, reading: F32) {
  @values[speed] += reading * millimeters_per_moment - @values[gravity]
  @values[gone] += @values[speed]
  for edit row in @covariance {
    row[speed] -= row[gravity]
    row[gone] += row[speed]
  }

  for k in 0..4 {
    @covariance[speed][k] -= @covariance[gravity][k]
    @covariance[gone][k] += @covariance[speed][k]
  }

  @covariance[speed][speed] += @wander
  @covariance[gravity][gravity] += gravity_wander * gravity_wander
}

pub fn Reckoning.stand_still(edit self) { @correct(speed_only, @values[speed], standstill_error) }

// The wrist has come back to where the last move began, but was reckoned to be `miss` from there.
pub fn Reckoning.come_back(edit self, miss: F32) { @correct(round_trip, miss, return_error) }

// Ends a move that has gone this far. If it went the same way as the last, the two are one.
pub fn Reckoning.end_move(edit self, distance: F32, is_same_way: Bool) {
  kept: F32 = if is_same_way { 1.0 } else { 0.0 }
  (@values[before], @values[gone]) = (kept * @values[before] + distance, @values[gone] - distance)
  for edit row in @covariance {
    (row[before], row[gone]) = (kept * row[before] + row[gone], 0.0)
  }

  for k in 0..4 {
    @covariance[before][k] = kept * @covariance[before][k] + @covariance[gone][k]
  }

  @covariance[gone] = [0.0; 4]
}

// The speed may have changed by about this much, unseen.
pub fn Reckoning.jog(edit self, error: F32) { @covariance[speed][speed] += error * error }

// Lets the next few corrections outweigh all that came before.
pub fn Reckoning.doubt(edit self) {
  @covariance[gravity][gravity] += gravity_error * gravity_error
  @covariance[speed][speed] += speed_error * speed_error
  @covariance[before][before] += @values[before] * @values[before]
}

// Takes in a measurement of a weighted sum of the values, which says that it's too high by `miss`.
fn Reckoning.correct(edit self, weights: Vector, miss: F32, error: F32) {
  shares = @shares(weights)
  variance = dot(shares, weights) + error * error
  for i in 0..4 {
    gain = shares[i] / variance
    @values[i] -= gain * miss
    for k in 0..4 { @covariance[i][k] -= gain * shares[k] }
  }
}

fn Reckoning.shares(self, weights: Vector) -> Vector {
  var shares: Vector = [0.0; 4]
  for k in 0..4 { shares[k] = dot(@covariance[k], weights) }
  shares
}
