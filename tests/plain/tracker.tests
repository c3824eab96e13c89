// Follows the turning points and straight moves of every axis, and opens, counts and ends sets.
import ./filter { Axis, Filter, Finding, Point, Turn }
import ./frames { Frame, SampleRate, duration_of, frames_per_second, position_of }
import ./moves { Heading, Move, Trip, most_early, move_delay }
import /counting/cues { Cue }
import /counting/events { Event, Rest }
import ./arc_pairer { ArcPairer }
import ./home { Home }
import ./leftover { Leftover, Way, left_by_gap }
import ./open_set { OpenSet }
import ./opening { Opener, Opening }
import /counting/options { Options }
import ./pairing {
  Cycle, Gauge, Leg, MovePairer, Outcome, Outward, Pairer, longest_cycle, stroke_gauge,
  tilt_between,
}
import ./retrace { retrace }
import ./sieve { Sieve, least_parting }
import ./strokes { StrokeFinder }
import ./trail { Trail }

// A sensor that's no faster than the quickest tremor can read it as a slow wave, just like a gentle
// straight movement. With noise, that wave's force can seem this large, in thousandths of g.
const quickest_tremor = 12
const most_tremor_force = 155

// One that's a little faster reads it as a beat, which is too quick to be exercise. But noise hides
// some peaks of a faint beat, and a stroke of it may then be paired with a much later one.
const most_beating_rate = quickest_tremor + 2
const most_beat_force = 80
const longest_beat = 16

// The parts of a movement that stalls can look like a set of their own, until that movement comes
// back. So a set that's ready waits this long for the open one, unless it's plainly different.
const longest_handover_frames = 6 * frames_per_second

// A wrist that rests this near to its set's home has no turn out.
const most_drift = 150

// A set's axis may only see a slow turn this long after it began.
const most_lag = frames_per_second

// A gap can hide a part of a turn, but can't make one up. A reading that sweeps this far, which is
// about 60 degrees, is surely of a turn.
const least_sure_sway = 1000

// It can make a walk's swing seem slow, so one that's to open a named set has to be wider than
// that.
const least_named_sway = 1400

// What's left of a movement that a gap fell in begins within this long of it.
const longest_remainder = 4 * frames_per_second

// A gap loses track of a set's moves, and it can take this long to pick them up again.
const longest_recovery = 18 * frames_per_second

pub type Tracker {
  rate: SampleRate,
  options: Options,
  rest_frames: Int,
  finders: List<StrokeFinder>,
  // Nothing says which way is outward until a set opens, so each axis is paired both ways.
  pairers: List<[Pairer; 2]>,
  move_pairers: List<[MovePairer; 2]>,
  // A set of wide turns is counted along its arc, and not on its axis.
  arc_pairer: ArcPairer? = none,
  trail: Trail,
  opener: Opener,
  // A set of turns doesn't begin until the last turn of its opening is home.
  waiting: (Opening, Home)? = none,
  // Nor until that's home along its arc. The opener may have no opening to give by then.
  retracing: (Opening, ArcPairer)? = none,
  set: OpenSet? = none,
  sets_started: Int = 0,
  // What was announced last ended at this frame, so nothing that began earlier may count.
  announced_until: Size = 0,
  // A set of straight moves isn't over before this frame, though nothing may have come back.
  busy_until: Int = 0,
  // The frame at which the last set ended.
  resting_since: Int = 0,
  // The latest cue, and the first frame after it.
  cue: Cue = :anything,
  cued_at: Size = 0,
  // There's one while an exercise is named.
  sieve: Sieve? = none,
  // A frame in the latest long rest since then, which no stroke may reach back across.
  parted_at: Size = 0,
  // What may have been out at the cue.
  leftover: Leftover? = none,
  // The frame at which the latest straight move ended.
  moved_until: Size = 0,
}

pub fn Tracker.new(rate: SampleRate, options: Options) -> Tracker {
  rest_frames = options.least_rest.ms() * frames_per_second / 1000
  Tracker {
    rate,
    options,
    rest_frames,
    finders: Axis.all.map(axis => StrokeFinder(axis)),
    pairers: Axis.all.map(axis => [Pairer(axis, :rising), Pairer(axis, :falling)]),
    move_pairers: Axis.all.map(axis => [MovePairer(axis, :rising), MovePairer(axis, :falling)]),
    trail: Trail(options.opening_repetitions),
    opener: Opener(options.opening_repetitions, rest_frames),
  }
}

pub fn Tracker.add(edit self, finding: Finding, edit events: List<Event>) {
  match finding {
    :turn(turn) => @add_turn(turn, edit events)
    :move(move, now) => @add_move(move, now, edit events)
    :under_way(heading, now) => {
      @pass_time(now, edit events)
      if @sieve?.passes_under_way(heading, max(0, now), @trail) != false {
        @busy_until = max(@busy_until, now)
      }
    }
    :lapse(lapse, now) => {
      @pass_time(now, edit events)
      @trail.gaps.add(lapse)
    }
    :stirred(heading, now) => {
      @pass_time(now, edit events)
      @add_stir(heading, max(0, now))
    }
  }
}

fn Tracker.add_turn(edit self, turn: Turn, edit events: List<Event>) {
  @pass_time(turn.point.frame, edit events)
  if @sieve is not none and @trail.ends_rest(turn, frames: least_parting) {
    @drop_unwanted(turn.point)
  }

  @trail.add(turn)
  is_still_out = @retracing is not none and @is_opening_still_out(turn)
  for axis in Axis.all {
    var stroke = @finders[Int(axis)].add(turn) else continue
    if stroke.from.frame < @parted_at { continue }
    if not @is_since_cue(stroke.from.frame, stroke.to.frame) { continue }
    stroke.from.frame = max(stroke.from.frame, @cued_at)
    for outward in Outward.all {
      outcome = @pairers[Int(axis)][Int(outward)].add(stroke) else continue
      @add_outcome(axis, stroke_gauge(axis), outward, outcome, edit events)
    }
  }

  @follow_arc(turn, edit events)
  @follow_return(edit events)
  if @waiting is not none or (@retracing is not none and not is_still_out) {
    @begin_set_if_home(edit events)
    if @set is none { @try_to_begin_set(edit events) }
  }
}

// Smoothing spreads a movement that begins just after a cue back across it.
fn Tracker.is_since_cue(self, start: Int, end: Int) -> Bool {
  start >= @cued_at or (start >= @cued_at - most_early and end > @cued_at)
}

// There's no need to go over the whole opening again while its last turn is out.
fn Tracker.is_opening_still_out(edit self, turn: Turn) -> Bool {
  edit retracing = @retracing else return false
  retracing.1.add(turn, @trail) is none and retracing.1.under_way() is not none
}

fn Tracker.follow_arc(edit self, turn: Turn, edit events: List<Event>) {
  edit pairer = @arc_pairer else return
  if @set?.home is some(home) { pairer.move_home(home.posture) }
  outcome = pairer.add(turn, @trail) else return
  (start, end) = span_of(outcome)
  if not @is_wanted(:tilt, start, end) { return }
  match outcome {
    :returned(cycle) => @add_arc(cycle, edit events)
    :unreturned(leg) => if edit @set is some(set) { set.add_unreturned(leg, @trail, edit events) }
  }
}

fn Tracker.add_arc(edit self, cycle: Cycle, edit events: List<Event>) {
  edit set = @set else return
  set.watch(cycle)
  if cycle.out.start >= set.end and set.add_cycle(cycle, @trail, edit events) {
    @mark_announced(set.end)
  }
}

fn Tracker.follow_return(edit self, edit events: List<Event>) {
  edit set = @set else return
  if set.home is none { return }
  has_arrived = set.follow_return(@trail, edit events)

  // Whatever seemed to set off during a late return mustn't take the next repetition with it.
  edit pairer = @pairers[Int(set.usual.axis)][Int(set.outward)]
  if pairer.under_way() is some(out) and out.start < set.end {
    pairer = Pairer(set.usual.axis, set.outward)
  }

  if has_arrived { @mark_announced(set.end) }
}

fn Tracker.add_move(edit self, found: Move, now: Int, edit events: List<Event>) {
  @pass_time(now, edit events)
  @moved_until = max(@moved_until, found.end)
  if not @is_since_cue(found.start, found.end) {
    if edit @leftover is some(leftover) {
      leftover.moved_until = max(leftover.moved_until, @moved_until)
    }

    return
  }

  trip = found.trip.map(trip => Trip { ..trip, start: max(trip.start, @cued_at) })
  move = Move { ..found, start: max(found.start, @cued_at), trip }
  if edit @sieve is some(sieve) and not sieve.passes_move(move, @trail) { return }
  if @trail.gaps.latest() is not none {
    @pass_gap(move)
    if @trail.gaps.cut(move.start, move.end) { return }
  }

  for axis in Axis.all {
    for outward in Outward.all {
      if move.millimeters[Int(axis)] != 0 { @drop_cut_move(axis, outward, move) }
      outcome =
        @move_pairers[Int(axis)][Int(outward)].add(move, @trail.gaps.slipped_until) else continue
      @add_outcome(axis, :distance, outward, outcome, edit events)
    }
  }
}

// A movement that a gap fell in can't count, but it's no pause either.
fn Tracker.pass_gap(edit self, move: Move) {
  gap = @trail.gaps.last_before(move.end) else return
  if gap.end <= @announced_until or move.start >= gap.end + longest_remainder { return }
  if @set is some(set) {
    was_out = @under_way(set) is some((out, _)) and out.start < gap.start and @is_in_time(set, out)
    is_in_time = was_out or move.start <= @latest_start(set)
    if move.millimeters[Int(set.usual.axis)] == 0 or not is_in_time { return }
  }

  @trail.gaps.carry_on(move.end)
}

fn Tracker.add_stir(edit self, heading: Heading, now: Size) {
  // Samples that resume in the middle of a movement may yet show its return.
  if edit @leftover is some(leftover)
      and @trail.gaps.latest() is some(gap)
      and gap.end <= leftover.cued_at <= gap.end + 1 {
    leftover.counted_until = @resting_since
  }

  is_other = @set is some(set)
    and set.usual.gauge is :distance
    and (set.usual.axis is :vertical) != (heading is :vertical)
  if not is_other and @sieve?.passes_under_way(heading, now, @trail) != false {
    @trail.gaps.stir(now)
  }
}

// A move out can't be paired with one after a gap, which may have hidden others.
fn Tracker.drop_cut_move(edit self, axis: Axis, outward: Outward, next: Move) {
  edit pairer = @move_pairers[Int(axis)][Int(outward)]
  if pairer.under_way() is some(out) and @trail.gaps.cut(out.start, next.end) {
    pairer = MovePairer(axis, outward)
    @trail.gaps.note_unpaired(axis, outward, out)
  }
}

fn Tracker.add_outcome(
  edit self,
  axis: Axis,
  gauge: Gauge,
  outward: Outward,
  outcome: Outcome,
  edit events: List<Event>,
) {
  (start, end) = span_of(outcome)
  if not @is_wanted(gauge, start, end) { return }
  match outcome {
    :returned(cycle) if @may_be_tremor(gauge, cycle.out) and @may_be_tremor(gauge, cycle.back) => {}
    :returned(cycle) if @may_be_beat(cycle) => {}
    :returned(cycle) if @is_spoiled(cycle) => if @set is some(set)
        and set.is_on(axis, gauge, outward)
        and set.is_continued_by(cycle.out) {
      @trail.gaps.carry_on(cycle.back.end)
    }
    :unreturned(leg) if @may_be_tremor(gauge, leg) => {}
    :returned(cycle) => @add_cycle(outward, cycle, edit events)
    :unreturned(leg) => if edit @set is some(set)
        and @arc_pairer is none
        and set.is_on(axis, gauge, outward) {
      set.add_unreturned(leg, @trail, edit events)

      // This may be a stall that was too gentle to follow, whose parts mustn't open another set.
      if gauge is :distance and set.is_continued_by(leg) {
        @busy_until = max(@busy_until, leg.end + min(@rest_frames, longest_handover_frames))
        @opener.clear()
      }
    }
  }
}

// Whether the cue allows for what was seen between these frames. A straight move has been sifted
// before it was paired.
fn Tracker.is_wanted(self, gauge: Gauge, start: Size, end: Size) -> Bool {
  sieve = @sieve else return @cue is not :break
  gauge is :distance or sieve.passes_strokes(gauge, start, end, @trail)
}

// Whatever some other movement left unpaired mustn't be joined to the turn that's setting off.
fn Tracker.drop_unwanted(edit self, rest: Point) {
  is_home = @set?.home is some(home) and tilt_between(home.posture, rest) <= most_drift
  for axis in Axis.all {
    for outward in Outward.all {
      out = @pairers[Int(axis)][Int(outward)].under_way()
      if is_home or not @is_out(stroke_gauge(axis), out) {
        @pairers[Int(axis)][Int(outward)] = Pairer(axis, outward)
      }
    }
  }

  if not @is_out(:tilt, @arc_pairer?.under_way()) and edit @arc_pairer is some(pairer) {
    pairer.abandon()
  }

  @parted_at = max(0, rest.frame - least_parting / 2)
}

fn Tracker.is_out(self, gauge: Gauge, out: Leg?) -> Bool {
  out is some(leg) and @is_wanted(gauge, leg.start, leg.end)
}

fn span_of(outcome: Outcome) -> (Size, Size) {
  match outcome {
    :returned(cycle) => (cycle.out.start, cycle.back.end)
    :unreturned(leg) => (leg.start, leg.end)
  }
}

fn Tracker.is_spoiled(self, cycle: Cycle) -> Bool {
  least = if @sieve is not none and @set is none { least_named_sway } else { least_sure_sway }
  @trail.gaps.cut(cycle.out.start, cycle.back.end)
    and not (cycle.gauge is :tilt and cycle.out.sway >= least)
}

fn Tracker.may_be_tremor(self, gauge: Gauge, leg: Leg) -> Bool {
  force = match gauge {
    :tilt => return false
    :force => leg.swing
    :distance => leg.force
  }

  @rate <= quickest_tremor and force <= most_tremor_force
}

fn Tracker.may_be_beat(self, cycle: Cycle) -> Bool {
  if @set is none and @trail.gaps.may_make_up(cycle) { return true }
  @rate <= most_beating_rate
    and cycle.gauge is :force
    and cycle.swing() <= most_beat_force
    and min(cycle.out.frames(), cycle.back.frames()) <= longest_beat
}

// Ends the set if it's over by frame `now`, given that there's been no finding since the last one.
//
// This is the only step that runs where a batch happens to end. So `now` may decide whether a set
// has ended, but must leave no other trace: the next finding has to meet the same state either way.
pub fn Tracker.pass_time(edit self, now: Int, edit events: List<Event>) {
  while @set is some(set) and now > @deadline(set) { @end_set(edit events) }
}

pub fn Tracker.finish(edit self, edit events: List<Event>, is_cued: Bool = false) {
  if @retracing is not none and @set is none { @try_to_begin_set(edit events, has_ended: true) }
  while @set is not none { @end_set(edit events, is_cued) }
}

// Ends any set as if the filter's stream did, and starts afresh from `frame`.
pub fn Tracker.take_cue(
  edit self,
  cue: Cue,
  frame: Size,
  filter: Filter,
  held: [Frame],
  edit events: List<Event>,
) {
  var ending = copy filter, ended = copy self
  for last in held { ending.push(last, found => ended.add(found, edit events)) }
  ending.finish(found => ended.add(found, edit events))
  way = ended.set.map(Way.of)
  ended.finish(edit events, is_cued: true)
  leftover = Leftover {
    cued_at: frame,
    ended: way,
    counted_until: ended.resting_since,
    moved_until: ended.moved_until,
  }

  self = Tracker {
    ..Tracker(@rate, @options),
    finders: @finders,
    trail: @trail,
    sets_started: ended.sets_started,
    resting_since: ended.resting_since,
    announced_until: frame,
    cue,
    sieve: cue.kind().map(kind => Sieve(kind, sees_tremor: @rate <= most_beating_rate)),
    cued_at: frame,
    leftover: if frame > 0 { leftover } else { none },
    moved_until: ended.moved_until,
  }
}

// The samples are missing until this frame, and may resume in the middle of a movement.
pub fn Tracker.resume_at(edit self, frame: Size) {
  ended = @leftover?.ended
  @leftover = Leftover { cued_at: frame, ended, counted_until: frame, moved_until: frame }
  (@cued_at, @announced_until) = (frame, frame)
}

// The frame by which the set's next movement has to set off.
fn Tracker.latest_start(self, set: OpenSet) -> Int {
  busy_until = if set.usual.gauge is :distance { @busy_until } else { set.last_chance() else 0 }
  is_followed = @rest_frames > longest_handover_frames and @next_opening() is not none
  since = @trail.gaps.still_since(
    set.end,
    @rest_frames,
    next: @under_way(set).map(((out, _)) => out.start),
  )
  max(since + if is_followed { longest_handover_frames } else { @rest_frames }, busy_until)
}

// A repetition that set off in time gets a chance to come back.
fn Tracker.deadline(self, set: OpenSet) -> Int {
  delay = if set.usual.gauge is :distance { move_delay } else { 0 }
  latest = @latest_start(set)
  if @under_way(set) is some((out, last_chance))
      and @is_in_time(set, out)
      and @is_wanted(set.usual.gauge, out.start, out.end)
      and set.is_continued_by(out) {
    return max(latest, last_chance) + delay
  }

  // A turn is no stroke until it stops, so one that began in time may yet be the set's.
  if set.usual.is_turn() and @is_turning_since(latest) { return latest + longest_cycle }
  @shown_by(set, latest) + delay
}

// The frame by which a movement that set off in time would have shown, in spite of any gap.
fn Tracker.shown_by(self, set: OpenSet, latest: Int) -> Int {
  gap = @trail.gaps.latest() else return latest
  if @under_way(set) is some((out, _)) and out.start > latest and set.is_continued_by(out) {
    return latest
  }

  // A move that isn't being followed only shows once it has ended. A short rest leaves no time for
  // that.
  is_unfollowed = set.usual.gauge is :distance and gap.end > set.end - longest_recovery
  @trail.gaps.shown_by(latest)
    + if is_unfollowed { max(0, longest_handover_frames - @rest_frames) } else { 0 }
}

fn Tracker.is_in_time(self, set: OpenSet, out: Leg) -> Bool {
  out.start <= @latest_start(set) + if set.usual.is_turn() { most_lag } else { 0 }
}

fn Tracker.is_turning_since(self, frame: Int) -> Bool {
  [Axis.x, :y, :z].any(axis => @finders[Int(axis)].moving_since() is some(start) and start <= frame)
}

// The set's movement that hasn't come back yet, and the last frame at which it still can.
fn Tracker.under_way(self, set: OpenSet) -> (Leg, Int)? {
  if @arc_pairer is some(pairer) { return (try pairer.under_way(), try pairer.deadline()) }
  if set.usual.gauge is :distance {
    pairer = @move_pairers[Int(set.usual.axis)][Int(set.outward)]
    return (try pairer.under_way(), try pairer.deadline())
  }

  pairer = @pairers[Int(set.usual.axis)][Int(set.outward)]
  (try pairer.under_way(), try pairer.deadline())
}

fn Tracker.add_cycle(edit self, outward: Outward, cycle: Cycle, edit events: List<Event>) {
  if edit @set is some(set) { set.watch(cycle) }
  if cycle.out.start < @announced_until { return }

  if edit @set is some(set)
      and @arc_pairer is none
      and set.is_on(cycle.axis, cycle.gauge, outward)
      and set.add_cycle(cycle, @trail, edit events) {
    @mark_announced(set.end)
    return
  }

  if @set is none and @trail.gaps.cut(cycle.out.start, cycle.back.end) {
    @trail.gaps.carry_on(cycle.back.end)
  }

  // The opener also listens during a set, in case another exercise follows it with no rest.
  if not @is_dip(cycle) { @opener.add(outward, cycle, @trail.gaps) }
  if @set is none {
    @try_to_begin_set(edit events)
  } else if @has_changed_exercise() {
    @end_set(edit events)
  }
}

// The set that's ready to follow the open one.
fn Tracker.next_opening(self) -> Opening? {
  opening = try @opener.opening(@trail.gaps, @announced_until)
  if @sieve?.passes_opening(opening, @trail) == false { none } else { opening }
}

fn Tracker.has_changed_exercise(self) -> Bool {
  @set is some(set) and @next_opening() is some(next) and set.usual.gives_way_to(next.usual)
}

// Other axes see the dips of a turn that hasn't come back, and mustn't make a set of them.
fn Tracker.is_dip(self, cycle: Cycle) -> Bool {
  set = @set else return false
  is_out = set.last_chance() is not none
    or (@under_way(set) is some((out, _)) and set.is_continued_by(out))
  is_out and set.home?.spans(cycle) == true
}

fn Tracker.try_to_begin_set(edit self, edit events: List<Event>, has_ended: Bool = false) {
  if @waiting is not none { return }
  earlier = @retracing.take().map(((opening, _)) => opening)
  opening = @opener.opening(@trail.gaps, @announced_until) else earlier else return
  if @opener.is_overtaking(opening, @trail.gaps) {
    @opener.refuse(opening)
    return
  }

  match retrace(opening, @opener, @trail, @announced_until, has_ended) {
    :wide(retraced, home, pairer) => {
      @begin_set(retraced, home, edit events)
      if @set is not none { @arc_pairer = pairer }
    }
    :under_way(pairer) => @retracing = (opening, pairer)
    :too_few => {}
    :other => @begin_on_axis(opening, edit events)
  }
}

fn Tracker.begin_on_axis(edit self, opening: Opening, edit events: List<Event>) {
  if left_by_gap(opening, @trail, @resting_since, @cued_at) is some(frame) {
    @announced_until = max(@announced_until, frame)
    @opener.forget_before(@announced_until, @trail.gaps)
    return
  }

  rest = @trail.rest_before(opening.start())
  if opening.usual.is_turn() and Home.of(opening.cycles(), @trail, rest) is some(home) {
    @waiting = (opening, home)
    @begin_set_if_home(edit events)
  } else {
    @begin_set(opening, none, edit events)
  }
}

fn Tracker.begin_set_if_home(edit self, edit events: List<Event>) {
  var (opening, home) = @waiting.take() else return
  edit last = opening.movements[opening.movements.size - 1]
  so_far = home.return_of(last.cycle, @trail)
  if so_far.whole(last.cycle) is some(cycle) {
    last.cycle = cycle
    @begin_set(opening, home, edit events)
  } else if not so_far.is_overdue {
    @waiting = (opening, home)
  }
}

fn Tracker.begin_set(edit self, opening: Opening, home: Home?, edit events: List<Event>) {
  if @sieve?.passes_opening(opening, @trail) == false {
    if @opener.opening(@trail.gaps, @announced_until) is some(seen) { @opener.refuse(seen) }
    return
  }

  if @leftover?.middle(opening, @opener.opening(@trail.gaps, @announced_until), @trail)
      is some(frame) {
    @announced_until = max(@announced_until, frame)
    @opener.forget_before(@announced_until, @trail.gaps)
    return
  }

  if edit @sieve is some(sieve) { sieve.home = home?.posture }
  if @sets_started > 0 { events.push(:rest(@rest_until(opening.start()))) }
  @sets_started += 1
  options = Options { ..@options, first_move: @cue.first_move() else @options.first_move }
  set = OpenSet.begin(opening, home, @sets_started, @rate, options, @trail, edit events)
  @mark_announced(set.end)
  @set = set
}

fn Tracker.rest_until(self, end: Size) -> Rest {
  Rest {
    after_set: @sets_started,
    start: position_of(@resting_since, @rate),
    end: position_of(end, @rate),
    duration: duration_of(end - @resting_since),
  }
}

// A movement that's still out at a cue may only be raising the watch, so it isn't a partial.
fn Tracker.end_set(edit self, edit events: List<Event>, is_cued: Bool = false) {
  if edit @arc_pairer is some(pairer)
      and pairer.finish(@trail) is some(cycle)
      and @is_wanted(:tilt, cycle.out.start, cycle.back.end) {
    @add_arc(cycle, edit events)
  }

  var set = @set.take() else return

  // A set whose first move was hidden may have been counted from its far end, and then ends out.
  if not is_cued
      and @under_way(set) is some((leg, _))
      and @trail.gaps.hiding(set.start, within: longest_handover_frames, @resting_since) is none
      and @is_in_time(set, leg)
      and @is_wanted(set.usual.gauge, leg.start, leg.end)
      and not @may_be_tremor(set.usual.gauge, leg) {
    set.add_unreturned(leg, @trail, edit events)
  }

  (@arc_pairer, @resting_since) = (none, set.end)
  if edit @sieve is some(sieve) { sieve.home = none }
  if not is_cued { set.give_up(@trail, edit events) }
  events.push(:set_ended(set.summary()))
  @try_to_begin_set(edit events)
}

fn Tracker.mark_announced(edit self, end: Size) {
  @announced_until = end
  @opener.clear()
}
