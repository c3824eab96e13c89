// Tells whether straight moves have seen the same movements as an opening that was found in
// strokes.
//
// A straight move makes strokes too, which end sooner. But they miss a slow move and misread a
// level one. So if a chain of moves covers such an opening, the set waits for that chain instead.
import ../signal/frames { Frames, frames_per_second }
import ../signal/shift { turn_may_be_shift }
import ./gaps { Gaps }
import ./opening { Chain, Opening }
import ./pairing/cycle { Cycle, lift_distance }
import ./usual { Usual }

// A gap can hide straight moves that make this many cycles of strokes, within this long of it.
const most_hidden = 5
const longest_hiding = 6 * frames_per_second

// It does if it began with the opening, and accounts for all of its repetitions but the latest. Or
// a gap since frame `since` may have hidden the difference.
pub fn covers(moves: Chain, opposite: Chain, strokes: Opening, gaps: Gaps, since: Frames) -> Bool {
  proved require moves.cycles.size > 0

  earlier = strokes.movements.count(movement => movement.is_full) - 1
  may_be_hidden(moves, strokes, gaps, since)
    or (accounted_for(moves, opposite, strokes) >= earlier and began_with(moves, strokes))
}

// A gap hides more of the moves than of the strokes.
fn may_be_hidden(moves: Chain, strokes: Opening, gaps: Gaps, since: Frames) -> Bool {
  strokes.movements.size <= 2 * moves.cycles.size + most_hidden
    and gaps.cut(max(since, strokes.start() - longest_hiding), strokes.last_cycle().back.end)
}

// How many cycles of strokes these moves could have made.
fn accounted_for(moves: Chain, opposite: Chain, strokes: Opening) -> Int {
  proved require moves.cycles.size > 0

  // A level movement's pushes and brakes can look like two turns out and back, or two lifts.
  is_doubled = strokes.usual.gauge is :tilt or moves.axis is not :vertical
  2 * dips_in(moves, opposite) + if is_doubled { 2 * moves.cycles.size } else { moves.cycles.size }
}

// Each dip makes up to two more. From the far end, it's a short movement.
fn dips_in(moves: Chain, opposite: Chain) -> Size {
  proved require moves.cycles.size > 0

  usual = Usual.of(moves.streak.cycles)
  max(
    moves.cycles.count(cycle => cycle.has_dipped),
    opposite.cycles.count(cycle => cycle.swing() * 3 < usual.swing * 2),
  )
}

// Whether the moves began during the opening's first way out. If that was only getting into
// position, they may begin during its return.
fn began_with(moves: Chain, strokes: Opening) -> Bool {
  proved require moves.cycles.size > 0

  first = strokes.movements[0].cycle
  is_into_position = is_lopsided(first)
    or (moves.axis is not :vertical and may_be_shift(first, strokes.last_cycle()))
  moves.cycles[0].out.start < if is_into_position { first.back.end } else { first.out.end }
}

// A small move into position isn't the way out of the lift that follows it.
fn is_lopsided(cycle: Cycle) -> Bool {
  (out, back) = (cycle.out, cycle.back)
  cycle.gauge is :force
    and lift_distance(out.swing, out.frames()) * 3 < lift_distance(back.swing, back.frames())
}

fn may_be_shift(first: Cycle, later: Cycle) -> Bool {
  first.gauge is :tilt
    and turn_may_be_shift(first.out.swing, first.held_frames() - later.held_frames())
}
