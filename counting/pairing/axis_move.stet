// A straight move as one pairer sees it, and what its trip says of how far it went.
//
// A trip is a mean of a move and the one before it, in which each is weighed by the other's time.
import ../../signal/filter { Axis }
import ../../signal/frames { Frames }
import ../../signal/moves { Measure, Move, most_measure }
import ./cycle { Cycle, Leg, Outward }

// Two trips that are longer than this are too rough to compare.
const longest_reckoning = 110

// `outward` and a trip's `depth` are in millimeters, and are negative for a return.
pub data AxisTrip { start: Frames, depth: Measure }

pub data AxisMove {
  start: Frames,
  end: Frames,
  outward: Measure,
  sway: Measure,
  force: Measure,
  is_short: Bool,
  trip: AxisTrip?,
} where start <= end

pub inline fn AxisMove.of(move: Move, axis: Axis, way: Outward) -> AxisMove {
  Move { start, end, sway, force, is_short, .. } = move
  trip: AxisTrip? = if move.trip is some(whole) {
    AxisTrip { start: whole.start, depth: way.sign * whole.millimeters[Int(axis)] }
  } else {
    none
  }

  AxisMove {
    start,
    end,
    outward: way.sign * move.millimeters[Int(axis)],
    sway,
    force,
    is_short,
    trip,
  }
}

pub fn AxisMove.leg(self, at_least: Measure) -> Leg {
  Leg { start: @start, end: @end, swing: max(@outward.abs(), at_least), sway: @sway, force: @force }
}

// How far outward it went, as the end of a trip that began at this frame.
pub fn AxisMove.depth_since(self, start: Frames) -> Measure? {
  trip = try @trip
  if trip.start == start { trip.depth } else { none }
}

// How far it went by itself, given its trip's depth, and how far and when the move before it went.
pub fn AxisMove.share_of(
  self,
  trip: Measure,
  first: Measure,
  start: Frames,
  end: Frames,
) -> Measure {
  between = (end + @start) / 2
  way = i128(trip) + i128(trip - first) * (@end - between) / max(1, between - start)
  Int(way.clamp(-most_measure, most_measure))
}

// The least and the most that a move out can have gone, if it closely follows the last cycle. Its
// fit takes in the braking of that cycle's return, so a shallow one can seem full.
pub fn AxisMove.bounds_after(self, cycle: Cycle?) -> (Measure, Measure)? {
  claim if result is some((_, most)) { cycle?.depth is some(depth) and most >= depth / 4 * 7 / 8 }

  last = try cycle
  frames = @end - last.back.start
  if @outward < 0 or not (0 < frames <= min(longest_reckoning, last.back.frames() * 7 / 2)) {
    return none
  }

  (before, both) = (try last.depth, try @depth_since(last.back.start))
  home = ((last.back.end + @start) / 2 - last.back.start).clamp(1, frames)
  likely = max(before / 4, both + (both - before) * (frames - home) / home)

  // A fit that's far too long has also taken some of its return's push.
  is_far_too_long = likely * 3 < before * 2 or @outward > 2 * likely
  most = if is_far_too_long { likely * 7 / 8 } else { likely * 5 / 4 + 20 }
  (min(min(likely, before * 2) * 3 / 4, most_measure), min(most, most_measure))
}
