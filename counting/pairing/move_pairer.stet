// Pairs a straight move out along one axis with the move that brings it back.
import ../../signal/filter { Axis }
import ../../signal/frames { Frames, frames_per_second }
import ../../signal/moves { Measure, Move, most_measure }
import ./cycle { Cycle, Leg, Outcome, Outward, longest_cycle }

// A straight move that carries on within this long had only stalled. Its gentle ends go unseen, so
// a stall seems longer than it is.
const longest_stall = 2 * frames_per_second

// Two trips that are longer than this are too rough to compare.
const longest_reckoning = 110

// A half return only shows in a brief trip. Its lead only has to tell it from a shallow movement,
// so that can be longer.
const longest_lead = 140
const longest_half_return = 80

// A dip goes out again within this long.
const longest_dip_pause = frames_per_second

// Smoothing spreads a slip over this many more frames.
const slip_reach = 5

// A return that's this many millimeters short may only be a rough measure.
const least_shortfall = 125

// A lift that leans by more than about 35 degrees skews its trips.
const most_lean = 620

// The trip of a return and the move out that followed it, which began at `start`. In a dip, that
// return had stopped short.
data Lead { start: Frames, depth: Measure, is_dip: Bool } where depth > 0

pub type MovePairer {
  axis: Axis,
  outward: Outward,
  out: Leg? = none,
  // As much of the return as there has been.
  back: Leg? = none,
  // The most that the way out can have been, going by trips and not by its fit.
  at_most: Measure = most_measure,
  last: Cycle? = none,
  lead: Lead? = none,
}
  claim if @back is some(back) { @out is some(out) and out.end <= back.start }
  claim @out is none or @at_most == most_measure or @is_deep_enough(@at_most)

// Whether a way out is at least 7/32 of the last cycle's depth, in whole millimeters.
spec fn MovePairer.is_deep_enough(self, way: Int) -> Bool {
  @last?.depth is some(depth) and way >= depth / 4 * 7 / 8
}

// A way out is only shortened if the return is under 60% of it. It then keeps half of its length,
// or else is still deep enough beside the cycle before it.
spec fn MovePairer.has_way_out(self, cycle: Cycle, out: Leg) -> Bool {
  cycle.out == Leg { ..out, swing: cycle.out.swing }
    and (cycle.out.swing == out.swing
      or (cycle.out.swing < out.swing
        and cycle.back.swing * 100 < out.swing * 60
        and (cycle.out.swing * 2 >= out.swing or @is_deep_enough(cycle.out.swing))))
}

// Whether a return's trip, if it has one, is from 82% to 125% of the trip that led to its way out.
spec fn MovePairer.keeps_to_lead(self, move: Move) -> Bool {
  if @lead is some(lead) and move.trip is some(trip) {
    lead.depth * 82 <= -@outward.sign * trip.millimeters[Int(@axis)] * 100 <= lead.depth * 125
  }
}

pub fn MovePairer.new(axis: Axis, outward: Outward) -> MovePairer { MovePairer { axis, outward } }

// Moves along the axis have to come in order, and not overlap. Some readings were made up, as late
// as `slipped_until`.
pub fn MovePairer.add(edit self, move: Move, slipped_until: Frames = 0) -> Outcome? {
  // It takes an earlier move out, and this one back. The next cycle needs a new move out.
  claim if result is some(:returned(cycle)) {
    old @out is some(out)
      and cycle.out.end == out.end
      and @outward.sign * move.millimeters[Int(@axis)] < 0
      and cycle.back.end == move.end
      and @out is none
  }

  // Its way out is that move. But if the last cycle turns out to have been a dip, it's that one's.
  claim if result is some(:returned(cycle)) and old @out is some(out) {
    (old self).has_way_out(cycle, out)
      or (cycle.has_dipped
        and old @last is some(last)
        and (old self).has_way_out(cycle, Leg { ..last.out, end: out.end }))
  }

  claim if old @out is none {
    (@out is not none) == (@outward.sign * move.millimeters[Int(@axis)] > 0)
  }

  // A return that's in time, and as long as the way out, is credited whatever the pace of either,
  // unless the trips tell of a dip.
  claim if old @out is some(out)
      and old @back is none
      and (old self).keeps_to_lead(move)
      and move.end - out.start <= 12 * frames_per_second
      and -@outward.sign * move.millimeters[Int(@axis)] >= out.swing > 0 {
    result is some(:returned(_))
  }

  // One that's known to have stopped short never is, while it measures less than the way out.
  claim if move.is_short and result is some(:returned(cycle)) {
    cycle.back.swing >= cycle.out.swing
  }

  outward = @outward.sign * move.millimeters[Int(@axis)]
  if outward == 0 { return none }
  if (@back else @out) is some(last) and move.start < last.end {
    panic("an axis's moves come in order")
  }

  (at_least, at_most) = @bounds_of(move, outward) else (0, most_measure)
  leg = Leg {
    start: move.start,
    end: move.end,
    swing: max(outward.abs(), at_least),
    sway: move.sway,
    force: move.force,
  }

  if @out is some(out) and leg.end <= out.start + longest_cycle {
    if outward > 0 and @is_rest_of(out, leg) {
      @out = Leg { ..out, end: leg.end, swing: joined(out, leg) }
      (@at_most, @lead) = (most_measure, none)
      return none
    }

    // A small move is noise, unless it's the rest of a return.
    is_small = leg.swing * 4 < min(out.swing, @at_most)
    if is_small and (outward > 0 or @back is none) { return none }
    if outward < 0 {
      // A slip can skew a trip as much as a half return does.
      if slipped_until > max(0, out.start - slip_reach) and @lead?.is_dip == false { @lead = none }
      whole = @rejoined(out, leg, move) else return @come_back(out, leg, move)
      (@out, @at_most, @lead) =
        (whole, most_measure, @lead.map(lead => Lead { ..lead, is_dip: true }))
      return @come_back(whole, leg, move)
    }

    if @back.take() is some(given_up) {
      @out = Leg { ..out, end: leg.end, swing: max(out.swing, leg.swing) }
      (@at_most, @lead) = (most_measure, @lead_from(given_up, move, is_dip: true))
      return :unreturned(given_up)
    }
  }

  abandoned = @out
  @out = if outward > 0 { leg } else { none }
  (@back, @at_most) = (none, at_most)
  @lead = if @last is some(last) { @lead_from(last.back, move, is_dip: false) } else { none }
  abandoned.map(out => Outcome.unreturned(out))
}

// How far the two parts of a half went.
fn joined(first: Leg, second: Leg) -> Measure {
  (first.swing + second.swing).clamp(-most_measure, most_measure)
}

pub fn MovePairer.under_way(self) -> Leg? { @out }

pub fn MovePairer.deadline(self) -> Int? { @out.map(out => out.start + longest_cycle) }

// Two moves out are one that stalled, unless together they go far beyond the last cycle.
fn MovePairer.is_rest_of(self, out: Leg, leg: Leg) -> Bool {
  last = @last else return false
  @back is none
    and leg.start - out.end <= longest_stall
    and (out.swing + leg.swing) * 2 <= max(last.out.swing, last.back.swing) * 3
}

fn MovePairer.come_back(edit self, out: Leg, leg: Leg, move: Move) -> Outcome? {
  proved require @out == out and (@back else out).end <= leg.start

  var back = if @back is some(so_far) {
    Leg { ..leg, start: so_far.start, swing: joined(so_far, leg) }
  } else {
    leg
  }

  // A knock or a tilt can throw a trip right off.
  trip = @depth_since(out.start, move).map(depth => -depth)
  var depth = if (trip else 0) * 3 > max(0, min(out.swing, back.swing)) { trip } else { none }
  if depth is some(known) and @half_return(out, known, move) is some(swing) {
    @back = Leg { ..back, swing: min(back.swing, swing) }
    return none
  }

  // The fit of a return from a dip loses its push to the dip.
  rise = if @lead?.is_dip == true { @rise_after_lead(out, move) } else { none }
  if rise is some(swing) { (back.swing, depth) = (max(back.swing, swing), swing) }

  // A distance is only an estimate, so 60% of it is enough, unless the move is known to be short.
  way = if move.is_short { out.swing } else { @way_out(out, back, depth) }
  if way <= 0 or back.swing * 5 < way * if move.is_short { 5 } else { 3 } {
    @back = back
    return none
  }

  cycle =
    Cycle.of_moves(@axis, Leg { ..out, swing: way }, back, depth, has_dipped: rise is not none)
  (@out, @back, @last) = (none, none, cycle)
  :returned(cycle)
}

fn MovePairer.lead_from(self, back: Leg, move: Move, is_dip: Bool) -> Lead? {
  // A return that came in parts has its last in the trip.
  start = max(back.start, (try move.trip).start)
  depth = try @depth_since(start, move)
  is_sure =
    depth > 0 and start < back.end and move.end - start <= longest_lead and move.sway <= most_lean
  if is_sure { Lead { start: move.start, depth, is_dip } } else { none }
}

// How far this move came back, if the trips show that it was only about halfway. Its fit can't,
// since that takes in the push of a move that goes out again.
fn MovePairer.half_return(self, out: Leg, depth: Measure, move: Move) -> Measure? {
  claim if result is some(swing) { swing > 0 }

  (lead, last) = (try @lead, try @last)
  if lead.is_dip or @back is not none or move.is_short { return none }
  if move.end - out.start > longest_half_return { return none }

  // The way out has to have been a full one. An error in gravity skews a lead one way and a depth
  // the other, so the last cycle has a say, if it was a plain one.
  before = (if last.has_dipped { none } else { last.depth }) else lead.depth
  way = min(before, lead.depth)
  if lead.depth * 10 < before * 9 or depth * 100 >= way * 82 { return none }

  back = second_of(way, depth, out.start, out.end, move)
  if back * 100 < way * 65 and way - back > least_shortfall { max(1, back) } else { none }
}

// How far a return went, if that's well beyond the move out before it.
fn MovePairer.rise_after_lead(self, out: Leg, move: Move) -> Measure? {
  claim if result is some(swing) { swing > 0 }

  lead = try @lead
  depth = -(try @depth_since(lead.start, move))
  if depth * 4 <= lead.depth * 5 { return none }
  max(depth, second_of(lead.depth, depth, lead.start, out.end, move))
}

// A first movement has no lead, so its half return only shows once the whole one comes. This is
// then its way out, from the start of the last cycle.
fn MovePairer.rejoined(self, out: Leg, back: Leg, move: Move) -> Leg? {
  (lead, last) = (try @lead, try @last)
  was_dip = not (lead.is_dip or last.has_dipped)
    and @back is none
    and 0 <= out.start - last.back.end <= longest_dip_pause
    and (try last.depth) * 4 > lead.depth * 5
    and (last.back.swing + out.swing) * 5 < (last.out.swing + back.swing) * 4
    and @rise_after_lead(out, move) is not none
  if was_dip { Leg { ..last.out, end: out.end } } else { none }
}

// A trip is a mean of two moves, in which each is weighed by the other's time. This takes how far
// the first went and its frames, and returns how far the second did.
fn second_of(first: Measure, trip: Measure, start: Frames, end: Frames, second: Move) -> Measure {
  between = (end + second.start) / 2
  way = i128(trip) + i128(trip - first) * (second.end - between) / max(1, between - start)
  Int(way.clamp(-most_measure, most_measure))
}

// How far a return has to go. If it seems too short for the fit, the trips have their say.
fn MovePairer.way_out(self, out: Leg, back: Leg, depth: Measure?) -> Measure {
  proved require @out is not none
  claim result <= out.swing
  claim result == out.swing or back.swing * 5 < out.swing * 3
  claim result == out.swing or result * 2 >= out.swing or @is_deep_enough(result)

  if back.swing * 5 >= out.swing * 3 { return out.swing }

  // A trip is deeper than a return that stops short.
  is_whole = depth is some(known) and known <= back.swing and back.swing * 2 >= out.swing
  min(@at_most, if is_whole { min(back.swing, out.swing) } else { out.swing })
}

// The least and the most that a move out can have gone. Its fit takes in the braking of a return
// just before it, so a shallow one can seem full. But the trip of those two is a mean of both, in
// which each is weighed by the other's time.
fn MovePairer.bounds_of(self, move: Move, fit: Int) -> (Measure, Measure)? {
  claim if result is some((_, most)) { @is_deep_enough(most) }

  last = try @last
  frames = move.end - last.back.start
  if fit < 0 or not (0 < frames <= min(longest_reckoning, last.back.frames() * 7 / 2)) {
    return none
  }

  (before, both) = (try last.depth, try @depth_since(last.back.start, move))
  home = ((last.back.end + move.start) / 2 - last.back.start).clamp(1, frames)
  likely = max(before / 4, both + (both - before) * (frames - home) / home)

  // A fit that's far too long has also taken some of its return's push.
  is_far_too_long = likely * 3 < before * 2 or fit > 2 * likely
  most = if is_far_too_long { likely * 7 / 8 } else { likely * 5 / 4 + 20 }
  (min(min(likely, before * 2) * 3 / 4, most_measure), min(most, most_measure))
}

// How far outward a move went, as the end of a trip that began at this frame.
fn MovePairer.depth_since(self, start: Frames, move: Move) -> Measure? {
  trip = try move.trip
  if trip.start == start { @outward.sign * trip.millimeters[Int(@axis)] } else { none }
}
