// Pairs a straight move out along one axis with the move that brings it back.
//
// A plain movement goes through `set_off` and then `come_back`. Either half may stall and come in
// parts, which are joined, and dip.stet has the rules for a return that goes out again.
import ../../signal/filter { Axis }
import ../../signal/frames { Frames, frames_per_second }
import ../../signal/moves { Measure, Move, most_measure }
import ./axis_move { AxisMove }
import ./cycle { Cycle, Leg, Outcome, Outward, longest_cycle }
import ./dip { Dip }

// A straight move that carries on within this long had only stalled. Its gentle ends go unseen, so
// a stall seems longer than it is.
const longest_move_stall_frames = 2 * frames_per_second

pub type MovePairer {
  axis: Axis,
  outward: Outward,
  out: Leg? = none,
  // As much of the return as there has been.
  back: Leg? = none,
  // The most that the way out can have been, going by trips and not by its fit.
  at_most: Measure = most_measure,
  last: Cycle? = none,
  dip: Dip = :unknown,
}
  claim if @back is some(back) { @out is some(out) and out.end <= back.start }
  claim @out is none or @at_most == most_measure or @is_deep_enough(@at_most)

// Whether a way out is at least 7/32 of the last cycle's depth, in whole millimeters.
spec fn MovePairer.is_deep_enough(self, way: Int) -> Bool {
  @last?.depth is some(depth) and way >= depth / 4 * 7 / 8
}

// A way out is only shortened if the return is under 60% of it. It then keeps half of its length,
// or else is still deep enough beside the cycle before it.
spec fn MovePairer.has_way_out(self, cycle: Cycle, out: Leg) -> Bool {
  cycle.out == Leg { ..out, swing: cycle.out.swing }
    and (cycle.out.swing == out.swing
      or (cycle.out.swing < out.swing
        and cycle.back.swing * 100 < out.swing * 60
        and (cycle.out.swing * 2 >= out.swing or @is_deep_enough(cycle.out.swing))))
}

// Whether a return's trip, if it has one, is from 82% to 125% of the trip that led to its way out.
spec fn MovePairer.keeps_to_lead(self, move: Move) -> Bool {
  if @dip.lead() is some(lead) and move.trip is some(trip) {
    lead.depth * 82 <= -@outward.sign * trip.millimeters[Int(@axis)] * 100 <= lead.depth * 125
  }
}

pub fn MovePairer.new(axis: Axis, outward: Outward) -> MovePairer { MovePairer { axis, outward } }

pub fn MovePairer.under_way(self) -> Leg? { @out }

pub fn MovePairer.deadline(self) -> Int? { @out.map(out => out.start + longest_cycle) }

// Moves along the axis have to come in order, and not overlap. Some readings were made up, as late
// as `slipped_until`.
pub fn MovePairer.add(edit self, move: Move, slipped_until: Frames = 0) -> Outcome? {
  // It takes an earlier move out, and this one back. The next cycle needs a new move out.
  claim if result is some(:returned(cycle)) {
    old @out is some(out)
      and cycle.out.end == out.end
      and @outward.sign * move.millimeters[Int(@axis)] < 0
      and cycle.back.end == move.end
      and @out is none
  }

  // Its way out is that move. But if the last cycle turns out to have been a dip, it's that one's.
  claim if result is some(:returned(cycle)) and old @out is some(out) {
    (old self).has_way_out(cycle, out)
      or (cycle.has_dipped
        and old @last is some(last)
        and (old self).has_way_out(cycle, Leg { ..last.out, end: out.end }))
  }

  claim if old @out is none {
    (@out is not none) == (@outward.sign * move.millimeters[Int(@axis)] > 0)
  }

  // A return that's in time, and as long as the way out, is credited whatever the pace of either,
  // unless the trips tell of a dip.
  claim if old @out is some(out)
      and old @back is none
      and (old self).keeps_to_lead(move)
      and move.end - out.start <= 12 * frames_per_second
      and -@outward.sign * move.millimeters[Int(@axis)] >= out.swing > 0 {
    result is some(:returned(_))
  }

  // One that's known to have stopped short never is, while it measures less than the way out.
  claim if move.is_short and result is some(:returned(cycle)) {
    cycle.back.swing >= cycle.out.swing
  }

  along = AxisMove.of(move, @axis, @outward)
  if along.outward == 0 { return none }
  if (@back else @out) is some(last) and move.start < last.end {
    panic("an axis's moves come in order")
  }

  (at_least, at_most) = along.bounds_after(@last) else (0, most_measure)
  leg = along.leg(at_least)
  if @out is some(out) and leg.end <= out.start + longest_cycle {
    if along.outward < 0 { return @add_return(out, leg, along, slipped_until) }
    if @is_rest_of(out, leg) { return @carry_on(out, leg) }
    if @is_noise(out, leg) { return none }
    if @back is some(given_up) { return @go_out_again(out, given_up, leg, along) }
  }

  @set_off(leg, along, at_most)
}

// Gives up any movement that's out, and begins the next if this move is outward.
inline fn MovePairer.set_off(edit self, leg: Leg, move: AxisMove, at_most: Measure) -> Outcome? {
  proved require at_most == most_measure or @is_deep_enough(at_most)

  abandoned = @out
  @out = if move.outward > 0 { leg } else { none }
  (@back, @at_most, @dip) = (none, at_most, Dip.after_cycle(@last, move))
  abandoned.map(out => Outcome.unreturned(out))
}

// Takes the rest of a way out that had stalled.
inline fn MovePairer.carry_on(edit self, out: Leg, leg: Leg) -> Outcome? {
  proved require @back is none and out.end <= leg.start

  @out = Leg { ..out, end: leg.end, swing: joined(out, leg) }
  (@at_most, @dip) = (most_measure, :unknown)
  none
}

// A return that stopped short is given up, and its dip becomes part of the way out.
inline fn MovePairer.go_out_again(
  edit self,
  out: Leg,
  given_up: Leg,
  leg: Leg,
  move: AxisMove,
) -> Outcome? {
  proved require out.end <= leg.start

  (@out, @back) = (Leg { ..out, end: leg.end, swing: max(out.swing, leg.swing) }, none)
  (@at_most, @dip) = (most_measure, Dip.after_half_return(given_up, move))
  :unreturned(given_up)
}

inline fn MovePairer.add_return(
  edit self,
  out: Leg,
  leg: Leg,
  move: AxisMove,
  slipped_until: Frames,
) -> Outcome? {
  proved require @out == out and (@back else out).end <= leg.start

  // However small it is, it may be the rest of a return.
  if @back is none and @is_noise(out, leg) { return none }
  @dip.heed_slip(out, slipped_until)
  if @back is some(so_far) {
    return @come_back(out, Leg { ..leg, start: so_far.start, swing: joined(so_far, leg) }, move)
  }

  // Only the last cycle can show that a first return is part of a dip.
  last = @last else return @come_back(out, leg, move)
  if @dip.was_missed(last, out, leg, move) {
    whole = Leg { ..last.out, end: out.end }
    (@out, @at_most) = (whole, most_measure)
    return @come_back(whole, leg, move)
  }

  if depth_of(out, leg, move) is some(depth)
      and @dip.half_return(last, out, move, depth) is some(half) {
    @back = Leg { ..leg, swing: min(leg.swing, half) }
    return none
  }

  @come_back(out, leg, move)
}

// Pairs the way out with all of its return so far, if that's enough. It ended with this move.
fn MovePairer.come_back(edit self, out: Leg, so_far: Leg, move: AxisMove) -> Outcome? {
  proved require @out == out and out.end <= so_far.start

  from_dip = @dip.whole_return(out, move)
  back = Leg { ..so_far, swing: max(so_far.swing, from_dip else so_far.swing) }
  depth = from_dip else depth_of(out, so_far, move)

  // A distance is only an estimate, so 60% of it is enough, unless the move is known to be short.
  way = if move.is_short { out.swing } else { @way_out(out, back, depth) }
  if way <= 0 or back.swing * 5 < way * if move.is_short { 5 } else { 3 } {
    @back = back
    return none
  }

  has_dipped = from_dip is not none
  cycle = Cycle.of_moves(@axis, Leg { ..out, swing: way }, back, depth, has_dipped)
  (@out, @back, @last) = (none, none, cycle)
  :returned(cycle)
}

// How far a movement went as one trip, unless a knock or a tilt has thrown that right off.
fn depth_of(out: Leg, back: Leg, move: AxisMove) -> Measure? {
  depth = -(try move.depth_since(out.start))
  if depth * 3 > max(0, min(out.swing, back.swing)) { depth } else { none }
}

fn MovePairer.is_noise(self, out: Leg, leg: Leg) -> Bool {
  leg.swing * 4 < min(out.swing, @at_most)
}

// How far the two parts of a half went.
fn joined(first: Leg, second: Leg) -> Measure {
  (first.swing + second.swing).clamp(-most_measure, most_measure)
}

// Two moves out are one that stalled, unless together they go far beyond the last cycle.
fn MovePairer.is_rest_of(self, out: Leg, leg: Leg) -> Bool {
  last = @last else return false
  @back is none
    and leg.start - out.end <= longest_move_stall_frames
    and (out.swing + leg.swing) * 2 <= max(last.out.swing, last.back.swing) * 3
}

// How far a return has to go. If it seems too short for the fit, the trips have their say.
fn MovePairer.way_out(self, out: Leg, back: Leg, depth: Measure?) -> Measure {
  proved require @out is not none
  claim result <= out.swing
  claim result == out.swing or back.swing * 5 < out.swing * 3
  claim result == out.swing or result * 2 >= out.swing or @is_deep_enough(result)

  if back.swing * 5 >= out.swing * 3 { return out.swing }

  // A trip is deeper than a return that stops short.
  is_whole = depth is some(known) and known <= back.swing and back.swing * 2 >= out.swing
  min(@at_most, if is_whole { min(back.swing, out.swing) } else { out.swing })
}
