// Every pairer that the tracker feeds. Nothing says which way is outward until a set opens, so each
// axis is paired both ways, by its strokes and by its straight moves.
import ../signal/filter { Axis, Point, Turn }
import ../signal/moves { Move }
import ./cueing { Cueing }
import ./gaps { Gaps }
import ./open_set { OpenSet }
import ./pairing/arc_pairer { ArcPairer }
import ./pairing/cycle { Cycle, Gauge, Leg, Outcome, Outward, stroke_gauge }
import ./pairing/move_pairer { MovePairer }
import ./pairing/stroke_pairer { StrokePairer }
import ./strokes { Stroke }
import ./trail { Trail }

pub type Pairers {
  strokes: [[StrokePairer; 2]; 4],
  moves: [[MovePairer; 2]; 4],
  // A set of wide turns is counted along its arc, and not on its axis.
  arc: ArcPairer? = none,
}

pub fn Pairers.new() -> Pairers {
  Pairers {
    strokes: by_axis(axis => [StrokePairer(axis, :rising), StrokePairer(axis, :falling)]),
    moves: by_axis(axis => [MovePairer(axis, :rising), MovePairer(axis, :falling)]),
  }
}

fn by_axis<T>(make: fn(Axis) -> T) -> [T; 4] { [make(:x), make(:y), make(:z), make(:vertical)] }

// It may leave out a cycle that began before `since`.
pub inline fn Pairers.add_stroke(
  edit self,
  axis: Axis,
  outward: Outward,
  stroke: Stroke,
  since: Int,
) -> Outcome? {
  edit pairer = @strokes[Int(axis)][Int(outward)]
  if pairer.skim(stroke, since) { none } else { pairer.add(stroke) }
}

pub inline fn Pairers.add_move(
  edit self,
  axis: Axis,
  outward: Outward,
  move: Move,
  edit gaps: Gaps,
) -> Outcome? {
  // A move out can't be paired with one after a gap, which may have hidden others.
  edit pairer = @moves[Int(axis)][Int(outward)]
  if not gaps.is_empty() and pairer.under_way() is some(out) and gaps.cut(out.start, move.end) {
    pairer = MovePairer(axis, outward)
    gaps.note_unpaired(axis, outward, out)
  }

  pairer.add(move, gaps.slipped_until)
}

pub inline fn Pairers.has_arc(self) -> Bool { @arc is not none }

// Takes the pairer that has followed a new set's arc so far, or none once that set has ended.
pub fn Pairers.set_arc(edit self, take pairer: ArcPairer?) { @arc = pairer }

pub inline fn Pairers.add_turn(edit self, turn: Turn, home: Point?, trail: Trail) -> Outcome? {
  edit pairer = @arc else return none
  if home is some(posture) { pairer.move_home(posture) }
  pairer.add(turn, trail)
}

// Returns a turn that's back along its arc, with no more waiting.
pub fn Pairers.finish_arc(edit self, trail: Trail) -> Cycle? {
  if edit @arc is some(pairer) { pairer.finish(trail) } else { none }
}

// The set's movement that hasn't come back yet, and the last frame at which it still can.
pub inline fn Pairers.under_way(self, set: OpenSet) -> (Leg, Int)? {
  if @arc is some(pairer) { return (try pairer.under_way(), try pairer.deadline()) }
  if set.usual.gauge is :distance {
    pairer = @moves[Int(set.usual.axis)][Int(set.outward)]
    return (try pairer.under_way(), try pairer.deadline())
  }

  pairer = @strokes[Int(set.usual.axis)][Int(set.outward)]
  (try pairer.under_way(), try pairer.deadline())
}

// Whatever seemed to set off during a late return mustn't take the next repetition with it.
pub inline fn Pairers.drop_false_start(edit self, set: OpenSet) {
  edit pairer = @strokes[Int(set.usual.axis)][Int(set.outward)]
  if pairer.set_off_before(set.end) { pairer = StrokePairer(set.usual.axis, set.outward) }
}

// Whatever some other movement left unpaired mustn't be joined to the turn that's setting off from
// a rest. If that rest `is_home`, no stroke is still out.
pub fn Pairers.drop_unwanted(edit self, is_home: Bool, cueing: Cueing, trail: Trail) {
  for axis in Axis.all {
    for outward in Outward.all {
      edit pairer = @strokes[Int(axis)][Int(outward)]
      if is_home or not is_wanted(stroke_gauge(axis), pairer.under_way(), cueing, trail) {
        pairer = StrokePairer(axis, outward)
      }
    }
  }

  if edit @arc is some(pairer) and not is_wanted(:tilt, pairer.under_way(), cueing, trail) {
    pairer.abandon()
  }
}

fn is_wanted(gauge: Gauge, out: Leg?, cueing: Cueing, trail: Trail) -> Bool {
  out is some(leg) and cueing.allows_leg(gauge, leg, trail)
}
