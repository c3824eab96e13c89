// The set that's being counted.
import ../signal/filter { Axis }
import ../signal/frames { Frames, SampleRate, duration_of, position_of }
import ./events { Direction, Partial, Repetition, SetStart, SetSummary, Shortfall, Slowing }
import ./home { Home, Return }
import ./opening { Movement, Opening }
import ./options { Options }
import ./outbox { Outbox }
import ./pace { Pace, Timing }
import ./pairing/cycle { Cycle, Gauge, Leg, Outward }
import ./trail { Trail }
import ./usual { Usual, Verdict, median, stays_far_enough }

pub type OpenSet {
  pub readonly usual: Usual,
  pub readonly outward: Outward,
  number: Int,
  pub readonly rate: SampleRate,
  first_move: Direction,
  pace: Pace,
  // Only a set of turns has a home. `away` is a turn that came back on its axis, but isn't there
  // yet.
  pub readonly home: Home?,
  away: Cycle? = none,
  // The frames at which its first movement began and its latest ended.
  pub readonly start: Frames,
  pub readonly end: Frames,
  // The frame at which its latest repetition ended, and whether some other exercise has been seen
  // since.
  pub readonly repetition_end: Frames = 0,
  is_interrupted: Bool = false,
  // The frame at which a turn that dwarfs the set's own last ended.
  dwarfed_until: Frames = 0,
  // The position at which its latest repetition began.
  repetition_start: Int = 0,
  repetitions: Int = 0,
  partials: Int = 0,
  up: Duration = 0s,
  down: Duration = 0s,
}
  claim if @away is some(cycle) { cycle.out.start >= @end and cycle.gauge == @usual.gauge }
  claim @usual.is_turn() or @dwarfed_until == 0
  claim @start <= @end

// Whether every repetition so far had ended by the end of the set's latest movement, and the set
// began since the latest cue.
pub spec fn OpenSet.is_past(self, outbox: Outbox) -> Bool {
  outbox.counted_until <= position_of(@end, @rate) and outbox.floor <= position_of(@start, @rate)
}

// Announces the set, and then the movements that opened it.
pub fn OpenSet.begin(
  opening: Opening,
  home: Home?,
  number: Int,
  rate: SampleRate,
  options: Options,
  trail: Trail,
  edit outbox: Outbox,
) -> OpenSet {
  // No set begins with fewer repetitions than the options ask for.
  proved require opening.movements.count(each => each.is_full) >= options.opening_repetitions
  proved require max(outbox.counted_until, outbox.floor) <= position_of(opening.start(), rate)
  claim result.repetitions >= options.opening_repetitions
  claim result.is_past(outbox) and result.rate == rate

  first_move = options.first_move else first_move_of(opening)
  start = opening.start()
  axis = opening.usual.axis
  outbox.add(:set_started(SetStart {
    set: number,
    axis,
    first_move,
    start: position_of(start, rate),
  }))

  var set = OpenSet {
    usual: opening.usual,
    outward: opening.outward,
    number,
    rate,
    first_move,
    pace: Pace(timing_of(opening), options.slowing_percent),
    home,
    start,
    end: start,
  }

  for at, movement in opening.movements {
    // The next movement starts once the set so far has ended.
    invariant at == opening.movements.size or set.end <= opening.movements[at].cycle.out.start
    invariant set.repetitions == opening.movements[..at].count(each => each.is_full)

    set.add_movement(movement, trail, edit outbox)
  }

  set
}

fn first_move_of(opening: Opening) -> Direction {
  if opening.usual.gauge is :distance {
    // A level movement has no up or down, so its way out is called up.
    return if opening.usual.axis is :vertical and opening.outward is :falling { :down } else { :up }
  }

  lightening = opening.movements.sum(movement => i128(movement.cycle.out.lightening))
  if lightening > 0 { :up } else { :down }
}

fn timing_of(opening: Opening) -> Timing {
  ends = opening.movements.map(movement => movement.cycle.back.end)
  lengths = opening.movements.map(movement => movement.cycle.frames())
  length = median(lengths)

  // There may be only two periods, so a movement that was drawn out would set the standard.
  periods = List.filled_by(ends.size - 1, i => {
    extra = lengths[i + 1] - length
    ends[i + 1] - ends[i] - if 3 * extra > length { extra } else { 0 }
  })

  Timing { length, period: median(periods) }
}

pub fn OpenSet.is_on(self, axis: Axis, gauge: Gauge, outward: Outward) -> Bool {
  @usual.axis == axis and @usual.gauge == gauge and @outward == outward
}

// Takes every cycle, on any axis. The set's own axis sees pieces of another exercise too, and if
// they were partials they would keep that exercise from ever opening a set.
pub fn OpenSet.watch(edit self, cycle: Cycle) {
  if cycle.out.start < @repetition_end { return }
  if @usual.is_unlike(cycle) { @is_interrupted = true }
  if @usual.is_dwarfed_by(cycle) { @dwarfed_until = max(@dwarfed_until, cycle.back.end) }
}

// A piece of a much wider turn can even seem full.
fn OpenSet.is_piece_of_another(self, cycle: Cycle, verdict: Verdict) -> Bool {
  (@is_interrupted and verdict is not :full) or cycle.out.start + cycle.out.end < 2 * @dwarfed_until
}

// Returns whether the cycle was part of this set.
pub fn OpenSet.add_cycle(edit self, cycle: Cycle, trail: Trail, edit outbox: Outbox) -> Bool {
  proved require @is_past(outbox) and cycle.out.start >= @end and cycle.gauge == @usual.gauge
  claim @is_past(outbox) and @end >= old @end and (result or @end == old @end)

  // A cycle counts at most once, and a turn only if it has got home.
  claim @repetitions == old @repetitions
    or (@repetitions == old @repetitions + 1 and @end == cycle.back.end and @is_home(cycle, trail))

  // A full lift or level movement always counts, if the wrist came back too.
  claim if old @home is none
      and @usual.judge(cycle) is :full
      and not cycle.ends_elsewhere()
      and (not @usual.is_turn() or cycle.out.start >= @dwarfed_until) {
    @repetitions == old @repetitions + 1
  }

  verdict = @usual.judge(cycle)
  if verdict is :unrelated or @is_piece_of_another(cycle, verdict) { return false }

  // The rest of a return can take the axis out and back again.
  if @return_so_far(trail)?.has_dipped == false { return true }

  // A brisk swing that stops at the top can settle back along its axis, though the arm stays up.
  // And dropping the arms after a set of lifts has the force of a return.
  can_mislead = if cycle.gauge is :force { not @usual.is_turn() } else { cycle.is_flung() }
  if verdict is not :ripple and can_mislead and cycle.ends_elsewhere() {
    @add_unreturned(cycle.out, trail, edit outbox)
    return false
  }

  if @is_still_away(cycle, verdict, trail) {
    if verdict is :full or @away is none {
      @give_up(trail, edit outbox)
      @away = cycle
    }

    return true
  }

  if verdict is :ripple { return false }
  @give_up(trail, edit outbox)
  @complete(cycle, verdict, trail, edit outbox)
  true
}

spec fn OpenSet.is_home(self, cycle: Cycle, trail: Trail) -> Bool {
  if @home is some(home) { home.return_of(cycle, trail).end is not none }
}

fn OpenSet.is_still_away(edit self, cycle: Cycle, verdict: Verdict, trail: Trail) -> Bool {
  edit home = @home else return false
  if verdict is not :full and not @usual.fits(cycle.out) { return false }
  home.follow(cycle, trail)
  home.return_of(cycle, trail).end is none and (verdict is :full or home.was_left_by(cycle, trail))
}

fn OpenSet.return_so_far(self, trail: Trail) -> Return? { (try @home).return_of(try @away, trail) }

pub fn OpenSet.is_away(self) -> Bool { @away is not none }

// Follows the turn that isn't home yet, and returns whether it has just got there.
pub fn OpenSet.follow_return(edit self, trail: Trail, edit outbox: Outbox) -> Bool {
  proved require @is_past(outbox)
  claim @is_past(outbox) and @end >= old @end and (result or @end == old @end)

  // Only the turn that was away can count, once it has got home, and it's then forgotten.
  claim @repetitions == old @repetitions
    or (@repetitions == old @repetitions + 1
      and old @away is some(cycle)
      and @is_home(cycle, trail)
      and @away is none)

  away = @away else return false
  so_far = @return_so_far(trail) else return false
  if so_far.is_overdue { @give_up(trail, edit outbox) }
  cycle = so_far.whole(away) else return false
  if so_far.has_dipped { @give_up(trail, edit outbox) }
  @away = none

  // The force of a return that came in parts says nothing of how far the turn went.
  verdict = if @usual.is_matched_by(away.out) { Verdict.full } else { @usual.judge(away) }
  proof stays_far_enough(@usual, away, cycle.back.end)
  if verdict is :full | :short { @complete(cycle, verdict, trail, edit outbox) }
  true
}

// The last frame at which a turn that isn't home yet can still get there.
pub fn OpenSet.last_chance(self) -> Int? { @away.map(Cycle.last_chance) }

// Reports the turn that isn't home yet, if there's one, as a partial.
pub fn OpenSet.give_up(edit self, trail: Trail, edit outbox: Outbox) {
  proved require @is_past(outbox)

  cycle = @away.take() else return
  @report_partial(:no_return, cycle.out.start, cycle.back.end, trail, edit outbox)
}

fn OpenSet.complete(edit self, cycle: Cycle, verdict: Verdict, trail: Trail, edit outbox: Outbox) {
  proved require @is_past(outbox) and cycle.out.start >= @end and @away is none
  proved require verdict is not :full or @usual.is_far_enough(cycle)
  claim @is_past(outbox) and @end == cycle.back.end
  claim @repetitions == old @repetitions + if verdict is :full { 1 } else { 0 }

  timing = Timing { length: cycle.frames(), period: cycle.back.end - @end }
  is_timed = not trail.gaps.cut(@end, cycle.back.end)
  previous = Slowing { set: @number, repetition: @repetitions, start: @repetition_start }
  @add_movement(Movement { cycle, is_full: verdict is :full }, trail, edit outbox)
  if verdict is :full and is_timed and @pace.has_begun_to_slow(timing) {
    outbox.add(:slowing(previous))
  }
}

// While a turn is away, this is only some more of it.
pub fn OpenSet.add_unreturned(edit self, leg: Leg, trail: Trail, edit outbox: Outbox) {
  proved require @is_past(outbox)

  if @away is none and not @is_interrupted and @is_continued_by(leg) {
    @report_partial(:no_return, leg.start, leg.end, trail, edit outbox)
  }
}

pub fn OpenSet.is_continued_by(self, leg: Leg) -> Bool { leg.start >= @end and @usual.fits(leg) }

fn OpenSet.add_movement(edit self, movement: Movement, trail: Trail, edit outbox: Outbox) {
  proved require @is_past(outbox) and movement.cycle.out.start >= @end and @away is none
  proved require not movement.is_full or @usual.is_far_enough(movement.cycle)
  claim @is_past(outbox) and @end == movement.cycle.back.end
  claim @repetitions == old @repetitions + if movement.is_full { 1 } else { 0 }

  cycle = movement.cycle
  if movement.is_full {
    @count(cycle, edit outbox)
  } else {
    @report_partial(:too_short, cycle.out.start, cycle.back.end, trail, edit outbox)
  }

  @end = cycle.back.end
}

fn OpenSet.count(edit self, cycle: Cycle, edit outbox: Outbox) {
  proved require @usual.is_far_enough(cycle)
  proved require @is_past(outbox) and cycle.out.start >= @end
  claim outbox.counted_until == position_of(cycle.back.end, @rate)
  claim @repetitions == old @repetitions + 1

  // It adds one event, which has the next number and the cycle's own positions.
  claim outbox.events.size == old outbox.events.size + 1
  claim outbox.events.last() is some(:repetition(added))
    and added.set == @number
    and added.number == @repetitions
    and added.start == cycle.out.start * @rate / 25
    and added.turn == cycle.out.end * @rate / 25
    and added.end == cycle.back.end * @rate / 25

  (up, down) = match @first_move {
    :up => (cycle.out, cycle.back)
    :down => (cycle.back, cycle.out)
  }

  @repetitions += 1
  repetition = Repetition {
    set: @number,
    number: @repetitions,
    start: position_of(cycle.out.start, @rate),
    turn: position_of(cycle.out.end, @rate),
    end: position_of(cycle.back.end, @rate),
    up: duration_of(up.frames()),
    down: duration_of(down.frames()),
    hold: duration_of(cycle.held_frames()),
  }

  outbox.add_repetition(repetition)
  (@repetition_start, @repetition_end, @is_interrupted) = (repetition.start, cycle.back.end, false)
  @up += repetition.up
  @down += repetition.down
}

fn OpenSet.report_partial(
  edit self,
  shortfall: Shortfall,
  start: Frames,
  end: Frames,
  trail: Trail,
  edit outbox: Outbox,
) {
  proved require @is_past(outbox) and start >= @end

  // What seems to be missing may only have been lost.
  if trail.gaps.may_cut(start, if shortfall is :no_return { none } else { end }) { return }
  outbox.add(:partial(Partial {
    set: @number,
    shortfall,
    start: position_of(start, @rate),
    end: position_of(end, @rate),
  }))

  @partials += 1
}

pub fn OpenSet.summary(self) -> SetSummary {
  SetSummary {
    set: @number,
    start: position_of(@start, @rate),
    end: position_of(@end, @rate),
    repetitions: @repetitions,
    partials: @partials,
    up: @up,
    down: @down,
  }
}
