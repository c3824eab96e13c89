// Follows a dip in a straight movement, as in a "one and a half" squat. That has four moves: out,
// halfway back, out again, and all the way back.
//
// Fits misjudge both returns, since each runs into a move out. So this goes by trips, and compares
// a return's with the *lead*, which is the trip that ended in the latest move out.
// 1. As a movement sets off, its lead shows how deep it goes (`Dip.after_cycle`).
// 2. A return that's well short of that is only half of one (`Dip.half_return`), so it isn't
//    paired.
// 3. The next move out confirms the dip, and gives a new lead (`Dip.after_half_return`).
// 4. The last return is measured against that (`Dip.whole_return`), and its cycle `has_dipped`.
//
// A set's first movement has no lead, so its half return is paired as if it were whole. That only
// shows at the last return, which goes well beyond its lead. `Dip.was_missed` then stands in for
// steps 2 and 3, and the pairer joins the two cycles into one.
import ../../signal/frames { Frames, frames_per_second }
import ../../signal/moves { Measure }
import ./axis_move { AxisMove }
import ./cycle { Cycle, Leg }

// A half return only shows in a brief trip. Its lead only has to tell it from a shallow movement,
// so that can be longer.
const longest_lead = 140
const longest_half_return = 80

// A dip goes out again within this long.
const longest_dip_pause = frames_per_second

// Smoothing spreads a slip over this many more frames.
const slip_reach = 5

// A return that's this many millimeters short may only be a rough measure.
const least_shortfall = 125

// A lift that leans by more than about 35 degrees skews its trips.
const most_trip_sway = 620

// The trip of a return and the move out that followed it. That move began at `start`.
pub data Lead { start: Frames, depth: Measure } where depth > 0

// What's known of a dip in the movement that's out. With no sure lead, nothing is.
pub type Dip = unknown | none_yet(Lead) | seen(Lead)

pub spec fn Dip.lead(self) -> Lead? {
  match self {
    :unknown => none
    :none_yet(lead) | :seen(lead) => lead
  }
}

// Each of these two takes a move out, and what came just before it.
pub fn Dip.after_cycle(last: Cycle?, move: AxisMove) -> Dip {
  if last is some(cycle) and lead_of(cycle.back, move) is some(lead) {
    :none_yet(lead)
  } else {
    :unknown
  }
}

pub fn Dip.after_half_return(back: Leg, move: AxisMove) -> Dip {
  if lead_of(back, move) is some(lead) { :seen(lead) } else { :unknown }
}

fn lead_of(back: Leg, move: AxisMove) -> Lead? {
  // A return that came in parts has its last in the trip.
  start = max(back.start, (try move.trip).start)
  depth = try move.depth_since(start)
  is_sure = depth > 0
    and start < back.end
    and move.end - start <= longest_lead
    and move.sway <= most_trip_sway
  if is_sure { Lead { start: move.start, depth } } else { none }
}

// A slip can skew a trip as much as a half return does. So none is looked for if readings were made
// up during the movement, as late as `slipped_until`.
pub fn Dip.heed_slip(edit self, out: Leg, slipped_until: Frames) {
  if self is :none_yet(_) and slipped_until > max(0, out.start - slip_reach) { self = :unknown }
}

// How far a movement's first return came, if its trip's `depth` shows that it was only about
// halfway.
pub fn Dip.half_return(self, last: Cycle, out: Leg, move: AxisMove, depth: Measure) -> Measure? {
  claim if result is some(swing) { swing > 0 }

  :none_yet(lead) = self else return none
  if move.is_short or move.end - out.start > longest_half_return { return none }

  // The way out has to have been a full one. An error in gravity skews a lead one way and a depth
  // the other, so the last cycle has a say, if it was a plain one.
  before = (if last.has_dipped { none } else { last.depth }) else lead.depth
  way = min(before, lead.depth)
  if lead.depth * 10 < before * 9 or depth * 100 >= way * 82 { return none }

  back = move.share_of(depth, first: way, out.start, out.end)
  if back * 100 < way * 65 and way - back > least_shortfall { max(1, back) } else { none }
}

// Takes a movement's first return, and returns whether it shows that the `last` cycle was only this
// movement's way out and half return. If so, the dip has now been seen.
pub fn Dip.was_missed(edit self, last: Cycle, out: Leg, back: Leg, move: AxisMove) -> Bool {
  claim if result { last.back.end <= out.start and self is :seen(_) }

  :none_yet(lead) = self else return false
  was_missed = not last.has_dipped
    and 0 <= out.start - last.back.end <= longest_dip_pause
    and (last.depth else 0) * 4 > lead.depth * 5
    and (last.back.swing + out.swing) * 5 < (last.out.swing + back.swing) * 4
    and lead.rise_beyond(out, move) is not none
  if was_missed { self = :seen(lead) }
  was_missed
}

// How far the return from a dip came. Its fit loses its push to the dip.
pub fn Dip.whole_return(self, out: Leg, move: AxisMove) -> Measure? {
  claim if result is some(swing) { swing > 0 }

  if self is :seen(lead) { lead.rise_beyond(out, move) } else { none }
}

// How far a return came, if that's well beyond the move out that this lead ended in.
fn Lead.rise_beyond(self, out: Leg, move: AxisMove) -> Measure? {
  claim if result is some(swing) { swing > 0 }

  depth = -(try move.depth_since(@start))
  if depth * 4 <= @depth * 5 { return none }
  max(depth, move.share_of(depth, first: @depth, @start, out.end))
}
