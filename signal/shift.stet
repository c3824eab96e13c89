// Tells a shift from a move.
//
// A shift is the wrist settling at a slightly new tilt. Part of gravity then lies across the old
// resting reading, so it reads like a level push that never ends. Each stage could be misled by
// that, and this module has the rule for each:
// - The posture takes a short rest at a new tilt for its resting reading (`ShiftWatch`).
// - The search drops a level fit that was only the shift (`is_only_shift`).
// - Later moves aren't reckoned across it (`has_shifted`), but keep their bearing
//   (`keeps_bearing`).
// - An opening's first turn may have been one (`turn_may_be_shift`).
//
// Tilts are in thousandths of g, which near rest are thousandths of a radian too.
import ./rows { Quad, dot_of, greater, square_apart }
import ./vectors { square_between }

// A wrist that's still this far from rest has shifted. After a long rest, less will do. Just after
// a gap it takes more, since no fit is there to show that a steady push was part of a move.
const least_tilt: F32 = 25.0
const long_rest: F32 = 12.0
const slightest_tilt: F32 = 8.0
const surest_tilt: F32 = 110.0

// A level fit with a lower score than this may be only a shift. One with this much sway has turned
// the wrist, so there's no need to wait for the reading to settle.
const poor_score: F32 = 3.0
const shift_sway: F32 = 30.0

// A wrist has shifted if its resting reading has moved this far since the last fit. Its moves keep
// their bearing through a shift of up to about 24 degrees.
const least_shift: F32 = 12.0
const most_shift: F32 = 420.0

// A turn that's really a shift is of up to about 23 degrees. The wait for the set to begin reads as
// its hold, which is over half a second longer than the set's own.
const widest_shift_turn = 400
const most_extra_held_frames = 12

pub type ShiftWatch {
  // Whether there has been a gap since the resting reading was last sure.
  is_wary: Bool = false,
  // The resting reading from before a slight shift, until that's sure.
  former: Quad? = none,
}

pub fn ShiftWatch.new() -> ShiftWatch { ShiftWatch {} }

// Takes the mean of a rest of so many steps, which is too short to replace the resting reading.
// Returns whether it should all the same, because the wrist has shifted.
pub fn ShiftWatch.sees_shift(edit self, mean: Quad, steps: F32, rest: Quad) -> Bool {
  least = if @is_wary {
    surest_tilt
  } else if steps < long_rest {
    least_tilt
  } else {
    slightest_tilt
  }

  if not is_tilt(mean, rest, least) { return false }
  is_slight = square_apart(mean, rest) < surest_tilt * surest_tilt
  @former = if is_slight { @former else rest } else { none }
  true
}

// A long rest or a level fit has made the resting reading sure.
pub inline fn ShiftWatch.confirm(edit self) { (@is_wary, @former) = (false, none) }

// A slight shift just before a gap may have been the start of a move, which no fit will now show.
// This returns the resting reading to go back to, if there was such a shift.
pub fn ShiftWatch.enter_gap(edit self) -> Quad? { @former.take() }

pub fn ShiftWatch.leave_gap(edit self) { @is_wary = true }

// Whether a reading is this far from rest, and about as long. A level push adds twice as much to
// its length as is allowed for here, but so can a tilted sensor's own errors.
fn is_tilt(reading: Quad, rest: Quad, least: F32 = least_tilt) -> Bool {
  square = square_apart(reading, rest)
  change = (dot_of(reading, reading).sqrt() - dot_of(rest, rest).sqrt()).abs()
  error = if least < surest_tilt { 0.03 * square.sqrt() + 3.0 } else { 0.0 }
  square > least * least and change < greater(square / 4000.0, error)
}

// What the wrist reads now that a fit is due: at rest, and at the latest step. It `has_settled` if
// the last few steps were much the same.
pub data Aftermath { rest: Quad, latest: Quad, has_settled: Bool }

// Whether a level fit with this score and sway was only a shift, from the resting reading `before`.
// A poor one was if the wrist has since rested at a tilt, or is plainly about to.
pub inline fn is_only_shift(score: F32, sway: F32, before: Quad, after: Aftermath) -> Bool {
  is_sure = after.has_settled or sway > shift_sway
  score < poor_score
    and (is_tilt(after.rest, before) or (is_sure and is_tilt(after.latest, before)))
}

// These two take the resting readings of one move and of the one before it. A lift's is only a
// length, which no shift changes.
pub inline fn has_shifted<n>(rest: [F32; n], last_rest: [F32; n]) -> Bool {
  n > 1 and square_between(rest, last_rest) > least_shift * least_shift
}

pub inline fn keeps_bearing<n>(rest: [F32; n], last_rest: [F32; n]) -> Bool {
  square_between(rest, last_rest) < most_shift * most_shift
}

// Takes the swing of an opening's first turn, and how much longer it was held than a later one.
pub fn turn_may_be_shift(swing: Int, extra_held_frames: Int) -> Bool {
  swing <= widest_shift_turn and extra_held_frames > most_extra_held_frames
}
