// Cuts a fit that's a whole cycle down to the move in its middle.
//
// After a gap in a set with no pauses, no rest shows where a move begins. So the best fit may run
// from halfway through one return to halfway through the next. What gives that away is that the
// wrist was already moving at the fit's start, or goes on after its end.
import ./candidate { Candidate }
import ./expectation { Expectation, least_millimeters, memory }
import ./history { History }
import ./spans { Fit, millimeters_per_moment }
import ./vectors { dot, toward }

// This many steps before a fit show whether it set off from rest, and it takes this many after it
// to show whether it stopped.
const run_up = 10
const least_run_out = 3

// A whole cycle fits as longer than its moves do. So a fit that's under this share of the usual
// distance is only a move.
const least_share_of_usual: F32 = 0.8

// A fit that begins within this many steps of a gap's reach has too little run-up to go by.
const hidden_start = 2

// These are multiples of the fit's own root mean square force. A clear force is more than noise.
// The wrist goes on if the forces after the fit add up to less braking than the second, and the
// last of them is a push of more than the third.
const clear_force: F32 = 0.5
const most_later_braking: F32 = 2.0
const least_next_push: F32 = 0.2

// A fit makes a move a fifth longer than it is, and this distance will be compared with those.
const fit_excess: F32 = 1.2

// Returns none unless the fit is such a cycle. `mean` is that of its readings.
pub fn middle_of<n>(
  whole: Candidate<n>,
  mean: [F32; n],
  expectation: Expectation,
  history: History,
  now: Size,
) -> Candidate<n>? {
  proved require whole.fit.is_a_span()
  claim if result is some(part) { whole.start <= part.start < part.fit.end <= whole.fit.end }

  Fit { start, end, millimeters, shape } = whole.fit
  gap = try expectation.gap
  if not (gap.reach_start() < start < gap.reach_end() + memory) { return none }
  if start < run_up or now < end + least_run_out { return none }
  distance = whole.distance()
  if distance < least_share_of_usual * (expectation.usual_at(end) else 0.0) { return none }

  heading = toward([F32(0); n], millimeters, 1.0 / distance)
  (rest, size) = (dot(mean, heading), shape.power.sqrt())
  forces = List.filled_by(
    now - start + run_up,
    i => dot(history.parts<n>(start - run_up + i), heading) - rest,
  )
  (before, after) = (forces[..run_up], forces[end - start + run_up..])
  since_gap = before[(gap.end - start + run_up).clamp(0, run_up)..]
  is_hidden = start < gap.reach_end() + hidden_start
  if not (was_moving(since_gap, size) or (is_hidden and goes_on(after, size))) { return none }

  (first, until, way) = try quickest_part(forces[run_up..end - start + run_up])
  fit = Fit<n> {
    start: start + first,
    end: min(end, start + until),
    millimeters: toward([F32(0); n], heading, way),
    shape,
  }

  part = Candidate<n> { ..whole, fit, start: max(fit.start, whole.start) }
  if way < least_millimeters or fit.end <= part.start { none } else { part }
}

// Whether the last clear force before a fit was the other way, as a return's push is.
fn was_moving(before: [F32], size: F32) -> Bool {
  (before.last_where(force => force.abs() > clear_force * size) else 0.0) < 0.0
}

// Whether the next push shows just after a fit.
fn goes_on(after: [F32], size: F32) -> Bool {
  after.sum() > -most_later_braking * size and (after.last() else 0.0) > least_next_push * size
}

// A cycle goes nowhere, so its move out is where its speed is above the mean. Returns the steps at
// which that begins and ends, and how far a fit would have it go.
fn quickest_part(forces: [F32]) -> (Size, Size, F32)? {
  var speed: F32 = 0.0
  speeds = forces.map(force => {
    speed += force
    speed
  })

  mean = speeds.sum() / F32(speeds.size)
  first = try speeds.find_where(each => each > mean)
  slowed = (try speeds.find_last_where(each => each > mean)) + 1
  way = speeds[first..slowed].sum(each => each - mean) * millimeters_per_moment * fit_excess

  // The step that slows it to the mean is its last.
  (first, slowed + 1, way)
}
