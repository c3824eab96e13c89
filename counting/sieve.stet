// Lets through only the kind of movement that a cue has named.
//
// The limits were tuned together, on simulated sets like those in tests/kinds.tests.
import ../signal/filter { Axis, Point }
import ../signal/frames { Frames, frames_per_second }
import ../signal/moves { Heading, Measure, Move }
import ./cues { Kind }
import ./opening { Opening }
import ./pairing/cycle { Gauge }
import ./sweep { Sweep }
import ./trail { Trail }
import ./usual { most_straight_sway }

// Angles are in thousandths of a radian. Only a turn sweeps the reading this far, and a flung one
// always does.
const sure_width = 1400

// A lift that leans by 30 degrees can read as this much, and a level move as this much.
const most_lift_sway = 850
const most_level_sway = 450

// A walk's stride takes at most this many frames, and a move that's found in it this many.
const longest_stride_frames = 32
const longest_step = 26

// The bobbing of a walk can read as a lift of up to this many millimeters.
const most_bob = 250

// A level move's readings keep this near to a line, or nearer if it's as quick as a step.
const most_bow: F32 = 60.0
const most_quick_bow: F32 = 25.0

// A reading that sweeps no further than this has hardly swung at all.
const least_swing = 120

// A slow sensor reads a tremor as a slow wave, which can sweep this far.
const most_ripple = 140

// What the wrist does this many frames before and after a move shows whether it was part of more.
const frames_before = 12
const frames_after = 16

// A gap changes what the wrist seems to do for this many frames, and can hide this many of a set.
const gap_reach = 20
const longest_hiding = 6 * frames_per_second

// Two moves with no more frames than this between them are back to back.
const most_frames_between = 6

// How far aside a turn has to go to be noticed, to be told from a stride if it's as quick as one,
// to open a set, and to be past all doubt.
const least_aside: F32 = 150.0
const stride_aside: F32 = 400.0
const opening_aside: F32 = 780.0
const sure_aside: F32 = 1100.0

// Two still seconds leave the reading steady for at least this many frames.
pub const least_parting = 30

// A rest from longer ago than this says nothing of the posture.
const longest_run = 120 * frames_per_second

data Span { start: Frames = 0, end: Frames = 0 }

fn Span.overlaps(self, start: Frames, end: Frames) -> Bool { @start < end and start < @end }

pub type Sieve {
  kind: Kind,
  // How far the reading may sweep while the wrist is still.
  ripple: u8,
  // The latest two level moves, or for the other kinds the latest two vertical ones. `taken` is the
  // latest that really was straight.
  earlier: Span = Span {},
  latest: Span = Span {},
  taken: Span = Span {},
  // Where the open set began from, if it has a home.
  pub home: Point? = none,
}

pub fn Sieve.new(kind: Kind, sees_tremor: Bool) -> Sieve {
  Sieve { kind, ripple: if sees_tremor { most_ripple } else { 0 } }
}

// Takes every straight move, and returns whether it's of the named kind.
pub fn Sieve.passes_move(edit self, move: Move, trail: Trail) -> Bool {
  height = move.millimeters[Int(Axis.vertical)].abs()
  if (height == 0) != (@kind is :level) { return false }

  is_straight = if height == 0 { @is_level(move, trail) } else { @is_lift(move, height, trail) }
  (@earlier, @latest) = (@latest, Span { start: move.start, end: move.end })
  if is_straight and (@kind is not :turn or height > most_bob) { @taken = @latest }
  is_straight and @kind is not :turn
}

fn Sieve.is_lift(self, move: Move, height: Measure, trail: Trail) -> Bool {
  // The start of a turn can read as a short lift, and the end of one can make a shallow turn seem
  // to be a long lift.
  start = move.start - if @kind is :turn { frames_before } else { 0 }
  end = move.end
    + if Sweep(trail, move.start, move.end).width() > most_straight_sway { frames_after } else { 0 }

  // A lift that leans far also goes far.
  lean = min(most_lift_sway, 2 * height + 200 + Int(@ripple))
  if move.sway > most_lift_sway or Sweep(trail, start, end).width() > lean { return false }

  // Bobbing takes more force to go as far as any lift does.
  is_bob = height <= most_bob and move.force * 2 > height * 5
  not (is_quick(move) and (is_bob or @is_step(move, trail)))
}

fn Sieve.is_level(self, move: Move, trail: Trail) -> Bool {
  sweep = Sweep(trail, move.start, move.end)
  bow = max(if is_quick(move) { most_quick_bow } else { most_bow }, F32(move.force) / 10.0)
  move.sway <= most_level_sway
    and sweep.width() < sure_width
    and sweep.bow() <= bow + F32(@ripple) / 2.0
    and not (is_quick(move) and @is_step(move, trail))
}

fn is_quick(move: Move) -> Bool { move.end - move.start <= longest_step }

// A move of a set follows a pause, or another. One in a walk follows swings that weren't taken.
fn Sieve.is_step(self, move: Move, trail: Trail) -> Bool {
  if move.start - @taken.end < frames_per_second { return false }

  // A gap may have hidden either of those.
  if trail.gaps.cut(max(0, move.start - gap_reach), move.start) { return false }
  if move.start - @taken.end < longest_hiding
      and trail.gaps.cut(max(0, @taken.end - gap_reach / 2), move.start) {
    return false
  }

  // A set that has had a move missed is picked up again by its rhythm.
  is_run = move.start - @latest.end <= most_frames_between
    and @latest.start - @earlier.end <= most_frames_between
  stride = (move.start + move.end - @earlier.start - @earlier.end) / 2
  if is_run and stride > longest_stride_frames + 1 { return false }

  before = Sweep(trail, move.start - frames_before - 2, move.start - frames_before + 2)
  before.width() > Int(@ripple)
    and before.width() * 4 > max(least_swing, Sweep(trail, move.start, move.end).width())
}

// Whether a move that's being followed at this frame may be of the named kind.
pub fn Sieve.passes_under_way(self, heading: Heading, now: Frames, trail: Trail) -> Bool {
  match heading {
    :vertical => @kind is :lift
      and @passes_strokes(:force, max(0, now - 2 * longest_stride_frames), now, trail)
    :level =>
      @kind is :level and Sweep(trail, now - longest_stride_frames, now).bow() <= most_quick_bow
  }
}

// Whether what strokes or an arc saw between these frames may be of the named kind. They're how a
// lift is counted if it leans a lot, or its moves can't be found.
pub fn Sieve.passes_strokes(self, gauge: Gauge, start: Frames, end: Frames, trail: Trail) -> Bool {
  if @kind is :level { return false }
  (width, aside) = @turning(start, end, trail)
  may_be_lean = width <= most_lift_sway and aside < sure_aside
  is_lift = may_be_lean and @taken.overlaps(start, end)
  if @kind is :turn { return aside >= least_aside and not is_lift }

  is_upright = gauge is :force and width <= least_swing + Int(@ripple)
  is_lift or (may_be_lean and (aside >= least_aside or is_upright))
}

// Whether a set may begin with these movements, which have all been let through.
pub fn Sieve.passes_opening(self, opening: Opening, trail: Trail) -> Bool {
  if opening.usual.gauge is :distance { return true }
  (start, last) = (opening.start(), opening.last_cycle())
  end = last.back.end
  if Sweep(trail, end - longest_stride_frames, end).width() >= sure_width { return @kind is :turn }

  // A walk that follows a turn with no rest seems to be aside too.
  are_quick = opening.cycles().count(cycle => cycle.frames() <= longest_stride_frames + 1) >= 2
  if are_quick and (is_brisk(opening) or trail.rest_before(start) is none) { return false }

  (width, aside) = @turning(start, end, trail)
  is_turn = aside >= if width > most_lift_sway { stride_aside } else { opening_aside }
  if @kind is :turn { return is_turn }
  @passes_strokes(last.gauge, start, end, trail)
    and (@taken.overlaps(last.out.start, end) or (last.gauge is :force and not is_turn))
}

// Whether its movements follow each other as quickly as strides do.
fn is_brisk(opening: Opening) -> Bool {
  ends = opening.movements.map(movement => movement.cycle.back.end)
  [first, .., last] = ends else return false
  2 * (last - first) <= (ends.size - 1) * (2 * longest_stride_frames + 1)
    or last - ends[ends.size - 2] < longest_stride_frames - 2
}

// How wide the reading swept, and about how far the wrist turned aside. That's 0 for a stride or a
// level move.
simd fn Sieve.turning(self, start: Frames, end: Frames, trail: Trail) -> (Int, F32) {
  sweep = Sweep(trail, min(start, end - longest_stride_frames), end)
  (width, is_stride) = (sweep.width(), end - start <= longest_stride_frames)
  if width >= sure_width { return (width, F32(width)) }

  rest = @rest_before(start, trail) else return (width, if is_stride { 0.0 } else { F32(width) })
  aside = sweep.aside(rest)
  is_other =
    (is_stride and aside < stride_aside) or (aside < sure_aside and sweep.keeps_weight(rest))
  (width, if is_other { 0.0 } else { aside })
}

// A short rest in a set of turns may only have been a stall.
fn Sieve.rest_before(self, frame: Frames, trail: Trail) -> Point? {
  home = @home else return trail.rest_before(frame, within: longest_run)
  trail.rest_before(frame, within: max(0, frame - home.frame), lasting: least_parting) else home
}
