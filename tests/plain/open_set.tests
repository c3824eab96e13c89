// The set that's being counted.
import ./filter { Axis }
import ./frames { SampleRate, duration_of, position_of }
import /counting/events {
  Direction, Event, Partial, Repetition, SetStart, SetSummary, Shortfall, Slowing,
}
import ./home { Home, Return }
import ./opening { Movement, Opening }
import /counting/options { Options }
import /counting/pace { Pace, Timing }
import ./pairing { Cycle, Gauge, Leg, Outward }
import ./trail { Trail }
import ./usual { Usual, Verdict, median }

pub type OpenSet {
  pub readonly usual: Usual,
  pub readonly outward: Outward,
  number: Int,
  rate: SampleRate,
  first_move: Direction,
  pace: Pace,
  // Only a set of turns has a home. `away` is a turn that came back on its axis, but isn't there
  // yet.
  pub readonly home: Home?,
  away: Cycle? = none,
  // The frames at which its first movement began and its latest ended.
  pub readonly start: Size,
  pub readonly end: Size,
  // The frame at which its latest repetition ended, and whether some other exercise has been seen
  // since.
  repetition_end: Size = 0,
  is_interrupted: Bool = false,
  // The frame at which a turn that dwarfs the set's own last ended.
  dwarfed_until: Size = 0,
  // The position at which its latest repetition began.
  repetition_start: Int = 0,
  repetitions: Int = 0,
  partials: Int = 0,
  up: Duration = 0s,
  down: Duration = 0s,
}

// Announces the set, and then the movements that opened it.
pub fn OpenSet.begin(
  opening: Opening,
  home: Home?,
  number: Int,
  rate: SampleRate,
  options: Options,
  trail: Trail,
  edit events: List<Event>,
) -> OpenSet {
  first_move = options.first_move else first_move_of(opening)
  start = opening.start()
  axis = opening.usual.axis
  events.push(:set_started(SetStart {
    set: number,
    axis,
    first_move,
    start: position_of(start, rate),
  }))

  var set = OpenSet {
    usual: opening.usual,
    outward: opening.outward,
    number,
    rate,
    first_move,
    pace: Pace(timing_of(opening), options.slowing_percent),
    home,
    start,
    end: start,
  }

  for movement in opening.movements { set.add_movement(movement, trail, edit events) }
  set
}

fn first_move_of(opening: Opening) -> Direction {
  if opening.usual.gauge is :distance {
    // A level movement has no up or down, so its way out is called up.
    return if opening.usual.axis is :vertical and opening.outward is :falling { :down } else { :up }
  }

  if opening.movements.sum(movement => movement.cycle.out.lightening) > 0 { :up } else { :down }
}

fn timing_of(opening: Opening) -> Timing {
  ends = opening.movements.map(movement => movement.cycle.back.end)
  lengths = opening.movements.map(movement => movement.cycle.frames())
  length = median(lengths)

  // There may be only two periods, so a movement that was drawn out would set the standard.
  periods = List.filled_by(ends.size - 1, i => {
    extra = lengths[i + 1] - length
    ends[i + 1] - ends[i] - if 3 * extra > length { extra } else { 0 }
  })

  Timing { length, period: median(periods) }
}

pub fn OpenSet.is_on(self, axis: Axis, gauge: Gauge, outward: Outward) -> Bool {
  @usual.axis == axis and @usual.gauge == gauge and @outward == outward
}

// Takes every cycle, on any axis. The set's own axis sees pieces of another exercise too, and if
// they were partials they would keep that exercise from ever opening a set.
pub fn OpenSet.watch(edit self, cycle: Cycle) {
  if cycle.out.start < @repetition_end { return }
  if @usual.is_unlike(cycle) { @is_interrupted = true }
  if @usual.is_dwarfed_by(cycle) { @dwarfed_until = max(@dwarfed_until, cycle.back.end) }
}

// A piece of a much wider turn can even seem full.
fn OpenSet.is_piece_of_another(self, cycle: Cycle, verdict: Verdict) -> Bool {
  (@is_interrupted and verdict is not :full) or cycle.out.start + cycle.out.end < 2 * @dwarfed_until
}

// Returns whether the cycle was part of this set.
pub fn OpenSet.add_cycle(edit self, cycle: Cycle, trail: Trail, edit events: List<Event>) -> Bool {
  verdict = @usual.judge(cycle)
  if verdict is :unrelated or @is_piece_of_another(cycle, verdict) { return false }

  // The rest of a return can take the axis out and back again.
  if @return_so_far(trail)?.has_dipped == false { return true }

  // A brisk swing that stops at the top can settle back along its axis, though the arm stays up.
  // And dropping the arms after a set of lifts has the force of a return.
  can_mislead = if cycle.gauge is :force { not @usual.is_turn() } else { cycle.is_flung() }
  if verdict is not :ripple and can_mislead and cycle.ends_elsewhere() {
    @add_unreturned(cycle.out, trail, edit events)
    return false
  }

  if @is_still_away(cycle, verdict, trail) {
    if verdict is :full or @away is none {
      @give_up(trail, edit events)
      @away = cycle
    }

    return true
  }

  if verdict is :ripple { return false }
  @give_up(trail, edit events)
  @complete(cycle, verdict, trail, edit events)
  true
}

fn OpenSet.is_still_away(edit self, cycle: Cycle, verdict: Verdict, trail: Trail) -> Bool {
  edit home = @home else return false
  if verdict is not :full and not @usual.fits(cycle.out) { return false }
  home.follow(cycle, trail)
  home.return_of(cycle, trail).end is none and (verdict is :full or home.was_left_by(cycle, trail))
}

fn OpenSet.return_so_far(self, trail: Trail) -> Return? { (try @home).return_of(try @away, trail) }

// Follows the turn that isn't home yet, and returns whether it has just got there.
pub fn OpenSet.follow_return(edit self, trail: Trail, edit events: List<Event>) -> Bool {
  away = @away else return false
  so_far = @return_so_far(trail) else return false
  if so_far.is_overdue { @give_up(trail, edit events) }
  cycle = so_far.whole(away) else return false
  if so_far.has_dipped { @give_up(trail, edit events) }
  @away = none

  // The force of a return that came in parts says nothing of how far the turn went.
  verdict = if @usual.is_matched_by(away.out) { Verdict.full } else { @usual.judge(away) }
  if verdict is :full | :short { @complete(cycle, verdict, trail, edit events) }
  true
}

// The last frame at which a turn that isn't home yet can still get there.
pub fn OpenSet.last_chance(self) -> Int? { @away.map(Cycle.last_chance) }

// Reports the turn that isn't home yet, if there's one, as a partial.
pub fn OpenSet.give_up(edit self, trail: Trail, edit events: List<Event>) {
  cycle = @away.take() else return
  @report_partial(:no_return, cycle.out.start, cycle.back.end, trail, edit events)
}

fn OpenSet.complete(
  edit self,
  cycle: Cycle,
  verdict: Verdict,
  trail: Trail,
  edit events: List<Event>,
) {
  timing = Timing { length: cycle.frames(), period: cycle.back.end - @end }
  is_timed = not trail.gaps.cut(@end, cycle.back.end)
  previous = Slowing { set: @number, repetition: @repetitions, start: @repetition_start }
  @add_movement(Movement { cycle, is_full: verdict is :full }, trail, edit events)
  if verdict is :full and is_timed and @pace.has_begun_to_slow(timing) {
    events.push(:slowing(previous))
  }
}

// While a turn is away, this is only some more of it.
pub fn OpenSet.add_unreturned(edit self, leg: Leg, trail: Trail, edit events: List<Event>) {
  if @away is none and not @is_interrupted and @is_continued_by(leg) {
    @report_partial(:no_return, leg.start, leg.end, trail, edit events)
  }
}

pub fn OpenSet.is_continued_by(self, leg: Leg) -> Bool { leg.start >= @end and @usual.fits(leg) }

fn OpenSet.add_movement(edit self, movement: Movement, trail: Trail, edit events: List<Event>) {
  cycle = movement.cycle
  if movement.is_full {
    @count(cycle, edit events)
  } else {
    @report_partial(:too_short, cycle.out.start, cycle.back.end, trail, edit events)
  }

  @end = cycle.back.end
}

fn OpenSet.count(edit self, cycle: Cycle, edit events: List<Event>) {
  (up, down) = match @first_move {
    :up => (cycle.out, cycle.back)
    :down => (cycle.back, cycle.out)
  }

  repetition = Repetition {
    set: @number,
    number: @repetitions + 1,
    start: position_of(cycle.out.start, @rate),
    turn: position_of(cycle.out.end, @rate),
    end: position_of(cycle.back.end, @rate),
    up: duration_of(up.frames()),
    down: duration_of(down.frames()),
    hold: duration_of(cycle.held_frames()),
  }

  events.push(:repetition(repetition))
  (@repetition_start, @repetition_end, @is_interrupted) = (repetition.start, cycle.back.end, false)
  @repetitions += 1
  @up += repetition.up
  @down += repetition.down
}

fn OpenSet.report_partial(
  edit self,
  shortfall: Shortfall,
  start: Size,
  end: Size,
  trail: Trail,
  edit events: List<Event>,
) {
  // What seems to be missing may only have been lost.
  if trail.gaps.may_cut(start, if shortfall is :no_return { none } else { end }) { return }
  events.push(:partial(Partial {
    set: @number,
    shortfall,
    start: position_of(start, @rate),
    end: position_of(end, @rate),
  }))

  @partials += 1
}

pub fn OpenSet.summary(self) -> SetSummary {
  SetSummary {
    set: @number,
    start: position_of(@start, @rate),
    end: position_of(@end, @rate),
    repetitions: @repetitions,
    partials: @partials,
    up: @up,
    down: @down,
  }
}
