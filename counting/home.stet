// Checks that a turn really came back to where its set rests.
//
// One axis can't show that. Braking tilts the reading toward the way that the arm was going, so a
// brisk swing that stops halfway reads for a moment as if it were home. But that reading is light,
// and it falls away again. At home it's heavy, or it stays.
import ../signal/filter { Point }
import ../signal/frames { Frames }
import ../signal/moves { Measure }
import ../signal/rows { greater, lesser }
import ../signal/vectors { dot }
import ./pairing/cycle { Cycle }
import ./readings { direction_of, reading_at, tilt_between }
import ./trail { Step, Steps, Trail, is_steady }

// These are percentages of how far the set's turns go. A return has to pass this near to home, or
// this much further off than the set's own do.
const near = 35
const leeway = 18

// Moving this far out again is a dip.
const least_dip = 20

// A reading that's lighter than this says little of the posture, so it's held to be further away.
const least_weight: F32 = 750.0

// A return that passes home is sure once it has this share of the usual weight there, or hasn't
// come to rest anywhere else after this many frames.
const sure_weight: F32 = 0.85
const settling_frames = 10

// A return that takes more frames than this is too slow to fling the reading right past home.
const longest_brisk = 18

// A steady reading is only a posture while its force is under this.
const most_resting_force = 300

// One axis sees a turn end or begin within this many frames of when the wrist does.
const most_skew = 12

// The places that are tried between two marks. The last is repeated, to fill a vector.
const sixths: [F32; 8] = [1.0, 2.0, 3.0, 4.0, 5.0, 6.0, 6.0, 6.0]

// How near the reading came to a posture, and the most weight that it had in that direction.
data Approach { distance: F32 = 2000.0, weight: F32 = -2000.0 }

fn Approach.of(posture: Point, steps: Steps) -> Approach {
  var approach = Approach {}
  for step in copy steps { approach.add(posture, step) }
  approach
}

// The reading may pass the posture between two marks, so this tries several places on the way.
simd fn Approach.add(edit self, posture: Point, step: Step) {
  (from, to) = (reading_at(step.from), reading_at(step.to))
  direction = direction_of(posture)
  @weight = greater(@weight, dot(to, direction))

  var squares = [F32(0); 8]
  for k in 0..8 {
    x = from[0] + (to[0] - from[0]) * sixths[k] / 6.0
    y = from[1] + (to[1] - from[1]) * sixths[k] / 6.0
    z = from[2] + (to[2] - from[2]) * sixths[k] / 6.0
    length = greater((x * x + y * y + z * z).sqrt(), least_weight)
    (dx, dy, dz) = (x / length - direction[0], y / length - direction[1], z / length - direction[2])
    squares[k] = dx * dx + dy * dy + dz * dz
  }

  var least = [F32(0); 4]
  for k in 0..4 { least[k] = lesser(squares[k], squares[k + 4]) }
  nearest = lesser(lesser(least[0], least[1]), lesser(least[2], least[3]))
  @distance = lesser(@distance, 1000.0 * nearest.sqrt())
}

pub data Home {
  posture: Point,
  // Whether the wrist was seen to rest there.
  is_rest: Bool,
  // Where the set's turns go from there, and how far that is.
  far: Point,
  span: Measure,
  // The approach that a return has to make.
  needed: Approach,
}

// Takes the cycles that open a set, and any rest before them. The last may not be back yet.
pub fn Home.of(cycles: [Cycle], trail: Trail, rest: Point?) -> Home? {
  // Home is never put near the far end, where any turn would seem to be back.
  claim if result is some(home) {
    cycles.last() is some(last) and tilt_between(home.posture, home.far) * 3 >= last.out.sway * 2
  }

  [.., earlier, last] = cycles else return none

  // With no rest to go by, home is where the wrist was heaviest between two turns.
  between = trail.steps(earlier.back.end - 3, last.out.start + 2).map(step => step.to)
  heaviest = between
    .filter(point => point.frame <= last.out.start + 2)
    .max_by(point => point.level(:vertical))
  posture = try (rest else heaviest)

  far = try cycles.map(cycle => cycle.far).max_by(point => tilt_between(posture, point))
  span = tilt_between(posture, far)

  // A set that's paired from its far end is there, and not at its rest, after each cycle.
  if span * 3 < last.out.sway * 2 { return none }

  usual = Approach.of(posture, trail.steps(earlier.back.start, last.out.start + 3))
  needed = Approach {
    distance: max(F32(span * near / 100), usual.distance + F32(span * leeway / 100)),
    weight: usual.weight * sure_weight,
  }

  Home { posture, is_rest: rest is not none, far, span, needed }
}

// The way that I stand can drift during a set.
pub fn Home.follow(edit self, cycle: Cycle, trail: Trail) {
  if trail.rest_before(cycle.out.start) is some(rest) and @is_near(rest) { @posture = rest }
}

fn Home.is_near(self, point: Point) -> Bool { tilt_between(@posture, point) * 100 <= @span * near }

// Whether a cycle keeps to a part of the way between home and the far end, on whatever axis.
pub fn Home.spans(self, cycle: Cycle) -> Bool {
  detour = tilt_between(@posture, cycle.far) + tilt_between(cycle.far, @far)
  cycle.gauge is not :distance and cycle.out.sway < @span and detour * 2 <= @span * 3
}

pub fn Home.was_left_by(self, cycle: Cycle, trail: Trail) -> Bool {
  start = cycle.out.start
  Approach.of(@posture, trail.steps(start - most_skew, start + 1)).distance <= @needed.distance
    or trail.rest_before(start) == @posture
}

// What has become of a cycle's return so far. `end` is the frame at which it got home.
pub data Return { end: Frames? = none, has_dipped: Bool = false, is_overdue: Bool = false }

pub fn Home.return_of(self, cycle: Cycle, trail: Trail) -> Return {
  // A turn isn't home before its axis is back, nor after its last chance.
  claim if result.end is some(end) {
    cycle.back.end <= end <= cycle.last_chance() and not result.is_overdue
  }

  var approach = Approach {}, passed: Frames? = none
  var nearest = 2000, has_dipped = false
  for step in trail.steps(cycle.back.start, Int.max_value()) {
    invariant if passed is some(end) { cycle.back.end <= end <= cycle.last_chance() }

    (point, is_past_end) = (step.to, step.to.frame >= cycle.back.end)
    if point.frame > cycle.last_chance() { return Return { has_dipped, is_overdue: true } }

    approach.add(@posture, step)
    if passed is none and approach.distance <= @needed.distance {
      passed = max(point.frame, cycle.back.end)
    }

    // Where the wrist stays outweighs where it seemed to pass.
    if is_steady(step.trends)
        and is_past_end
        and point.level(:vertical).abs() < most_resting_force {
      if @is_near(point) or (passed is not none and not @is_rest) {
        return Return { end: passed else point.frame, has_dipped }
      }

      (approach, passed) = (Approach {}, none)
    }

    if passed is some(end) {
      is_plain = cycle.back.frames() > longest_brisk and 2.0 * approach.distance < @needed.distance
      if is_plain or approach.weight >= @needed.weight or point.frame >= end + settling_frames {
        return Return { end, has_dipped }
      }
    } else if is_past_end {
      tilt = tilt_between(@posture, point)
      nearest = min(nearest, tilt)
      if (tilt - nearest) * 100 > @span * least_dip { has_dipped = true }
    }
  }

  Return { has_dipped }
}

// The cycle as it really was, if it got home well after its axis seemed to.
pub fn Return.whole(self, cycle: Cycle) -> Cycle? {
  claim (result is none) == (@end is none)
  claim if result is some(whole) {
    whole == cycle or (@end is some(end) and whole == cycle.ending_at(end))
  }

  end = try @end
  if end > cycle.back.end + most_skew { cycle.ending_at(end) } else { cycle }
}
