// Gives each finding to the pairers, and what they pair to the open set or else to the opener.
//
// cueing.stet, tremor.stet and gaps.stet say what to drop on the way. This module's two other parts
// begin sets and end them.
part tracker_begin, tracker_end

import masks
import ../signal/bridge { Hold }
import ../signal/filter { Axis, Filter, Finding, Point, Time, Turn }
import ../signal/frames { Frames, SampleRate, duration_of, frames_per_second, position_of }
import ../signal/moves { Heading, Move, move_delay }
import ./cueing { Cueing }
import ./cues { Cue }
import ./events { Event, Rest }
import ./home { Home }
import ./leftover { Way, left_by_gap }
import ./open_set { OpenSet }
import ./opening { Opener, Opening }
import ./options { Options }
import ./outbox { Outbox, all_begin_from }
import ./pairers { Pairers }
import ./pairing/arc_pairer { ArcPairer }
import ./pairing/cycle { Cycle, Gauge, Leg, Outcome, Outward, longest_cycle, stroke_gauge }
import ./readings { tilt_between }
import ./retrace { retrace }
import ./strokes { Stroke, StrokeFinder }
import ./trail { Trail }
import ./tremor { may_be_tremor, may_be_wave, sees_tremor }

// A wrist that rests this near to its set's home has no turn out.
const most_drift = 150

pub type Tracker {
  pub readonly rate: SampleRate,
  options: Options,
  rest_frames: Frames,
  finder: StrokeFinder = StrokeFinder(),
  pairers: Pairers = Pairers(),
  trail: Trail,
  opener: Opener,
  pub readonly outbox: Outbox = Outbox(),
  // The set that's about to begin, or else the one that's open.
  pending: Pending? = none,
  set: OpenSet? = none,
  sets_started: Int = 0,
  // A set of straight moves isn't over before this frame, though nothing may have come back.
  busy_until: Size = 0,
  // The frame at which the last set ended.
  resting_since: Frames = 0,
  pub readonly cueing: Cueing = Cueing(),
}
  claim @opener.needed == @options.opening_repetitions
  claim @resting_since <= @opener.announced_until
  // Whatever may still count begins after all that has been counted.
  claim @outbox.counted_until <= position_of(@opener.announced_until, @rate)
  claim if @set is some(set) { set.end == @opener.announced_until and set.rate == @rate }
  // And after the latest cue.
  claim @outbox.floor == position_of(@cueing.cued_at, @rate)
    and @cueing.cued_at <= @opener.announced_until
  claim if @set is some(set) { set.start >= @cueing.cued_at }
  // In a break there's nothing to announce, and nothing that could lead to it.
  claim if @cueing.cue is :break { @is_idle() }
  claim if @pending is some(pending) { @set is none and may_begin(pending.opening, @opener) }

pub spec fn Tracker.is_finished(self) -> Bool { @set is none and @outbox.events.is_empty() }

spec fn Tracker.is_idle(self) -> Bool { @is_finished() and @opener.is_empty() and @pending is none }

pub fn Tracker.new(rate: SampleRate, options: Options) -> Tracker {
  rest_frames = options.least_rest.ms() * frames_per_second / 1000
  Tracker {
    rate,
    options,
    rest_frames,
    trail: Trail(options.opening_repetitions),
    opener: Opener(options.opening_repetitions, rest_frames),
  }
}

pub inline fn Tracker.add(edit self, finding: Finding) {
  claim @outbox.taken == old @outbox.taken and @outbox.is_dated()

  now = finding.frame()
  @pass_time(now)
  match finding {
    :turn(turn) => @add_turn(turn)
    :move(move, _) => @add_move(move)
    :under_way(heading, _) => if @cueing.allows_under_way(heading, max(0, now), @trail) {
      @busy_until = max(@busy_until, now)
    }
    :lapse(lapse, _) => @trail.gaps.add(lapse)
    :stirred(heading, _) => @add_stir(heading, max(0, now))
  }

  @outbox.date(now)
}

// Its claim, and those of its steps, keep the prover from going through their bodies again in each
// caller.
inline fn Tracker.add_turn(edit self, turn: Turn) {
  claim @outbox.taken == old @outbox.taken

  if @cueing.parts_at(turn, @trail) { @drop_unwanted(turn.point) }
  @trail.add(turn)
  is_still_out = @pending is not none and @is_opening_still_out(turn)
  var ended = @finder.strokes_at(turn)
  while ended != 0 {
    invariant ended < 16

    axis = Axis.all[masks.first_set_bit(ended)]
    @add_stroke(axis, @finder.stroke_to(axis, turn.point))
    ended = masks.clear_first_set_bit(ended)
  }

  @finder.pass(turn)
  if @pairers.has_arc() { @follow_arc(turn) }
  @follow_return()
  if @pending is not none { @review_pending(is_still_out) }
}

fn Tracker.drop_unwanted(edit self, rest: Point) {
  is_home = @set?.home is some(home) and tilt_between(home.posture, rest) <= most_drift
  @pairers.drop_unwanted(is_home, @cueing, @trail)
}

inline fn Tracker.add_stroke(edit self, axis: Axis, found: Stroke) {
  claim @outbox.taken == old @outbox.taken

  stroke = @cueing.admit_stroke(found) else return

  // An open set watches every cycle since its latest repetition.
  since = @set?.repetition_end else @opener.announced_until
  @pair_stroke(axis, :rising, stroke, since)
  @pair_stroke(axis, :falling, stroke, since)
}

inline fn Tracker.pair_stroke(edit self, axis: Axis, outward: Outward, stroke: Stroke, since: Int) {
  outcome = @pairers.add_stroke(axis, outward, stroke, since) else return
  @add_outcome(axis, stroke_gauge(axis), outward, outcome)
}

fn Tracker.follow_arc(edit self, turn: Turn) {
  outcome = @pairers.add_turn(turn, @set?.home?.posture, @trail) else return
  if not @cueing.allows_outcome(:tilt, outcome, @trail) { return }
  match outcome {
    :returned(cycle) => @add_arc(cycle)
    :unreturned(leg) => if edit @set is some(set) { set.add_unreturned(leg, @trail, edit @outbox) }
  }
}

fn Tracker.add_arc(edit self, cycle: Cycle) {
  edit set = @set else return
  set.watch(cycle)
  if cycle.out.start >= set.end
      and cycle.gauge == set.usual.gauge
      and set.add_cycle(cycle, @trail, edit @outbox) {
    @opener.mark_announced(set.end)
  }
}

inline fn Tracker.follow_return(edit self) {
  claim @outbox.taken == old @outbox.taken

  edit set = @set else return
  if set.home is none { return }
  has_arrived = set.is_away() and set.follow_return(@trail, edit @outbox)
  @pairers.drop_false_start(set)
  if has_arrived { @opener.mark_announced(set.end) }
}

fn Tracker.add_move(edit self, found: Move) {
  move = @cueing.admit_move(found, @trail) else return
  if not @trail.gaps.is_empty() {
    @pass_gap(move)
    if @trail.gaps.cut(move.start, move.end) { return }
  }

  for axis in Axis.all {
    if move.millimeters[Int(axis)] == 0 { continue }
    for outward in Outward.all {
      outcome = @pairers.add_move(axis, outward, move, edit @trail.gaps) else continue
      @add_outcome(axis, :distance, outward, outcome)
    }
  }
}

fn Tracker.add_outcome(edit self, axis: Axis, gauge: Gauge, outward: Outward, outcome: Outcome) {
  if not @cueing.allows_outcome(gauge, outcome, @trail) { return }
  match outcome {
    :returned(cycle) => if not @may_be_made_up(cycle) { @add_returned(outward, cycle) }
    :unreturned(leg) => if not may_be_wave(gauge, leg, @rate) {
      @add_unreturned(axis, gauge, outward, leg)
    }
  }
}

// A cycle that slips may have made up can't open a set, though an open one judges it as usual.
inline fn Tracker.may_be_made_up(self, cycle: Cycle) -> Bool {
  may_be_tremor(cycle, @rate) or (@trail.gaps.slips_may_make_up(cycle) and @set is none)
}

// A cycle that a gap has spoiled only keeps its set open.
inline fn Tracker.add_returned(edit self, outward: Outward, cycle: Cycle) {
  proved require @cueing.cue is not :break

  if not @trail.gaps.spoil(cycle, opens_named_set: @cueing.names_exercise() and @set is none) {
    @add_cycle(outward, cycle)
  } else if @set is some(set)
      and set.is_on(cycle.axis, cycle.gauge, outward)
      and set.is_continued_by(cycle.out) {
    @trail.gaps.carry_on(cycle.back.end)
  }
}

fn Tracker.add_cycle(edit self, outward: Outward, cycle: Cycle) {
  proved require @cueing.cue is not :break

  if edit @set is some(set) { set.watch(cycle) }
  if cycle.out.start < @opener.announced_until { return }

  if edit @set is some(set)
      and not @pairers.has_arc()
      and set.is_on(cycle.axis, cycle.gauge, outward)
      and set.add_cycle(cycle, @trail, edit @outbox) {
    @opener.mark_announced(set.end)
    return
  }

  if @set is none and @trail.gaps.cut(cycle.out.start, cycle.back.end) {
    @trail.gaps.carry_on(cycle.back.end)
  }

  // The opener also listens during a set, in case another exercise follows it with no rest.
  if not @is_dip(cycle) { @opener.add(outward, cycle, @trail.gaps) }
  if @set is none { @try_to_begin_set() } else if @has_changed_exercise() { @end_set() }
}

// Other axes see the dips of a turn that hasn't come back, and mustn't make a set of them.
fn Tracker.is_dip(self, cycle: Cycle) -> Bool {
  set = @set else return false
  home = set.home else return false
  home.spans(cycle)
    and (set.is_away() or (@pairers.under_way(set) is some((out, _)) and set.is_continued_by(out)))
}

inline fn Tracker.add_unreturned(edit self, axis: Axis, gauge: Gauge, outward: Outward, leg: Leg) {
  edit set = @set else return
  if @pairers.has_arc() or not set.is_on(axis, gauge, outward) { return }
  set.add_unreturned(leg, @trail, edit @outbox)

  // This may be a stall that was too gentle to follow, whose parts mustn't open another set.
  if gauge is :distance and set.is_continued_by(leg) {
    @busy_until = max(@busy_until, leg.end + min(@rest_frames, longest_handover_frames))
    @opener.clear()
  }
}

// Gives up the events that are due by now.
pub inline fn Tracker.take_events(edit self, now: Int) -> List<Event> { @outbox.take_before(now) }

// Ends any set, and gives up all the events that are left.
pub fn Tracker.finish(edit self, is_lost: Bool) -> List<Event> {
  claim @is_finished() and @outbox.taken == old @outbox.taken + result
  claim all_begin_from(result, old @outbox.floor) and if @cueing.cue is :break { result.is_empty() }

  // If the stream ends in a loss, a movement that's still out may have come back unseen.
  @end_all_sets(still_out: if is_lost { :excused } else { :partial })
  @outbox.take_all()
}

// Ends any set as if the filter's stream did, gives up all the events that are left, and starts
// afresh from `frame`.
pub fn Tracker.take_cue(
  edit self,
  cue: Cue,
  frame: Frames,
  filter: Filter,
  hold: Hold,
) -> List<Event> {
  claim @is_finished() and @outbox.taken == old @outbox.taken + result
  claim all_begin_from(result, old @outbox.floor)
    and if old @cueing.cue is :break { result.is_empty() }
  claim @cueing.cue == cue and @outbox.floor == position_of(frame, @rate)

  // The stream doesn't really end, so what the wrist was doing mustn't seem to have stopped.
  (finder, trail) = (copy @finder, copy @trail)
  filter.finish(found => @add(found), hold)
  ended = @set.map(Way.of)

  // A movement that's still out may only be raising the watch.
  @end_all_sets(still_out: :excused)
  (@finder, @trail, @pairers, @pending) = (finder, trail, Pairers(), none)
  @cueing.take_cue(cue, frame, ended, @resting_since, sees_tremor(@rate))
  @opener.mark_announced(max(frame, @opener.announced_until))
  events = @outbox.take_all()
  @outbox.mark_cue(proof_only(position_of(frame, @rate)))
  events
}

// An outage is a cue that lasts until this frame.
pub fn Tracker.resume_at(edit self, frame: Frames) {
  proved require @is_finished()
  claim @is_finished() and @outbox.floor == position_of(frame, @rate)

  @cueing.resume_at(frame)
  @pending = none
  @opener.mark_announced(max(frame, @opener.announced_until))
  @outbox.mark_cue(proof_only(position_of(frame, @rate)))
}
