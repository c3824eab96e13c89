// Keeps the counting to the latest cue. It drops what began before that cue or isn't of the kind
// that it names, and remembers what may have been out when it came.
import ../signal/filter { Point, Turn }
import ../signal/frames { Frames }
import ../signal/moves { Heading, Move, Trip, most_early }
import ./cues { Cue }
import ./gaps { Gaps }
import ./leftover { Leftover, Way }
import ./opening { Opener, Opening }
import ./pairing/cycle { Gauge, Leg, Outcome }
import ./sieve { Sieve, least_parting }
import ./strokes { Stroke }
import ./trail { Trail }

pub type Cueing {
  // The latest cue, and the first frame after it.
  pub readonly cue: Cue = :anything,
  pub readonly cued_at: Frames = 0,
  // There's one while an exercise is named.
  sieve: Sieve? = none,
  // A frame in the latest long rest since then, which no stroke may reach back across.
  parted_at: Frames = 0,
  // What may have been out at the cue.
  leftover: Leftover? = none,
  // The frame at which the latest straight move ended.
  moved_until: Frames = 0,
}
  claim if @cue is :break { @sieve is none }

pub fn Cueing.new() -> Cueing { Cueing {} }

// Follows a new cue from this frame on. `ended` is the way of any set that the cue ended, and
// `counted_until` is the end of the last set.
pub fn Cueing.take_cue(
  edit self,
  cue: Cue,
  frame: Frames,
  ended: Way?,
  counted_until: Frames,
  sees_tremor: Bool,
) {
  claim @cue == cue and @cued_at == frame

  leftover = Leftover { cued_at: frame, ended, counted_until, moved_until: @moved_until }
  @leftover = if frame > 0 { leftover } else { none }
  @sieve = cue.kind().map(kind => Sieve(kind, sees_tremor))
  (@cue, @cued_at, @parted_at) = (cue, frame, 0)
}

// An outage is a cue that lasts until this frame. The samples may resume in the middle of a
// movement, but nothing from before them can be undone after a rest.
pub fn Cueing.resume_at(edit self, frame: Frames) {
  claim @cued_at == frame

  ended = @leftover?.ended
  @leftover = Leftover { cued_at: frame, ended, counted_until: frame, moved_until: frame }
  @cued_at = frame
}

// There was a force beside the latest gap. If that was an outage, the samples resumed in the middle
// of a movement, and may yet show its return.
pub fn Cueing.note_stir(edit self, gaps: Gaps, counted_until: Frames) {
  if edit @leftover is some(leftover)
      and gaps.latest() is some(gap)
      and gap.end <= leftover.cued_at <= gap.end + 1 {
    leftover.counted_until = counted_until
  }
}

// If an opening begins with what was out at the cue, this is a frame in the middle of that.
pub fn Cueing.leftover_in(self, opening: Opening, opener: Opener, trail: Trail) -> Frames? {
  claim if result is some(frame) { frame >= opening.start() }

  @leftover?.middle(opening, opener, trail)
}

// Takes the home of a set that has just opened, or none once it has ended.
pub fn Cueing.set_home(edit self, home: Point?) {
  if edit @sieve is some(sieve) { sieve.home = home }
}

pub inline fn Cueing.names_exercise(self) -> Bool { @sieve is not none }

// While an exercise is named, a long rest parts its movements from any others. This takes each turn
// before the trail does, and returns whether it ends such a rest.
pub inline fn Cueing.parts_at(edit self, turn: Turn, trail: Trail) -> Bool {
  if @sieve is none or not trail.ends_rest(turn, frames: least_parting) { return false }
  @parted_at = max(0, turn.point.frame - least_parting / 2)
  true
}

// The stroke as it's to be paired, unless it began before the cue or the latest parting.
pub inline fn Cueing.admit_stroke(self, found: Stroke) -> Stroke? {
  var stroke = found
  if found.from.frame < max(@cued_at, @parted_at) {
    if found.from.frame < @parted_at or not @began_with_cue(found.from.frame, found.to.frame) {
      return none
    }

    stroke.from.frame = @cued_at
  }

  stroke
}

// The move as it's to be paired, unless it began before the cue or is of another kind.
pub fn Cueing.admit_move(edit self, found: Move, trail: Trail) -> Move? {
  @moved_until = max(@moved_until, found.end)
  if found.start < @cued_at and not @began_with_cue(found.start, found.end) {
    if edit @leftover is some(leftover) {
      leftover.moved_until = max(leftover.moved_until, @moved_until)
    }

    return none
  }

  trip = found.trip.map(trip => Trip { ..trip, start: max(trip.start, @cued_at) })
  move = Move { ..found, start: max(found.start, @cued_at), trip }
  if edit @sieve is some(sieve) and not sieve.passes_move(move, trail) { none } else { move }
}

// Smoothing spreads a movement that begins just after a cue back across it.
fn Cueing.began_with_cue(self, start: Frames, end: Frames) -> Bool {
  start >= @cued_at - most_early and end > @cued_at
}

pub inline fn Cueing.allows_outcome(self, gauge: Gauge, outcome: Outcome, trail: Trail) -> Bool {
  @cue is :anything or match outcome {
    :returned(cycle) => @allows(gauge, cycle.out.start, cycle.back.end, trail)
    :unreturned(leg) => @allows_leg(gauge, leg, trail)
  }
}

pub fn Cueing.allows_leg(self, gauge: Gauge, leg: Leg, trail: Trail) -> Bool {
  @allows(gauge, leg.start, leg.end, trail)
}

// Whether the cue allows for what was seen between these frames. A straight move has been sifted
// before it was paired.
fn Cueing.allows(self, gauge: Gauge, start: Frames, end: Frames, trail: Trail) -> Bool {
  claim if @cue is :break { not result }

  sieve = @sieve else return @cue is not :break
  gauge is :distance or sieve.passes_strokes(gauge, start, end, trail)
}

// Whether a move that's being followed at this frame may be of the named kind, if there's one.
pub inline fn Cueing.allows_under_way(self, heading: Heading, now: Frames, trail: Trail) -> Bool {
  @sieve?.passes_under_way(heading, now, trail) != false
}

// Whether an opening is of the named kind, if there's one.
pub fn Cueing.allows_opening(self, opening: Opening, trail: Trail) -> Bool {
  @sieve?.passes_opening(opening, trail) != false
}
