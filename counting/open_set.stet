// The set that's being counted.
import ../signal/filter { Axis }
import ../signal/frames { SampleRate, duration_of, position_of }
import ./events { Direction, Event, Repetition, SetStart, SetSummary }
import ./opening { Opening }
import ./options { Options }
import ./pairing { Cycle, Outward }
import ./usual { Usual }

pub type OpenSet {
  pub readonly usual: Usual,
  pub readonly outward: Outward,
  number: Int,
  rate: SampleRate,
  first_move: Direction,
  // The frames at which its first movement began and its latest ended.
  pub readonly start: Size,
  pub readonly end: Size,
  repetitions: Int = 0,
  up: Duration = 0s,
  down: Duration = 0s,
}

// Announces the set, and then the movements that opened it.
pub fn OpenSet.begin(
  opening: Opening,
  number: Int,
  rate: SampleRate,
  options: Options,
  edit events: List<Event>,
) -> OpenSet {
  first_move = options.first_move else first_move_of(opening)
  start = opening.start()
  axis = opening.usual.axis
  events.push(:set_started(SetStart {
    set: number,
    axis,
    first_move,
    start: position_of(start, rate),
  }))

  var set = OpenSet {
    usual: opening.usual,
    outward: opening.outward,
    number,
    rate,
    first_move,
    start,
    end: start,
  }

  for movement in opening.movements {
    if movement.is_full { set.count(movement.cycle, edit events) }
  }

  set
}

fn first_move_of(opening: Opening) -> Direction {
  if opening.movements.sum(movement => movement.cycle.lightening) > 0 { :up } else { :down }
}

pub fn OpenSet.is_on(self, axis: Axis, outward: Outward) -> Bool {
  @usual.axis == axis and @outward == outward
}

// Returns whether the cycle was part of this set.
pub fn OpenSet.add_cycle(edit self, cycle: Cycle, edit events: List<Event>) -> Bool {
  if @usual.judge(cycle) is not :full { return false }
  @count(cycle, edit events)
  true
}

fn OpenSet.count(edit self, cycle: Cycle, edit events: List<Event>) {
  (up, down) = match @first_move {
    :up => (cycle.out, cycle.back)
    :down => (cycle.back, cycle.out)
  }

  repetition = Repetition {
    set: @number,
    number: @repetitions + 1,
    start: position_of(cycle.out.start, @rate),
    turn: position_of(cycle.out.end, @rate),
    end: position_of(cycle.back.end, @rate),
    up: duration_of(up.frames()),
    down: duration_of(down.frames()),
    hold: duration_of(cycle.held_frames()),
  }

  events.push(:repetition(repetition))
  @repetitions += 1
  @up += repetition.up
  @down += repetition.down
  @end = cycle.back.end
}

pub fn OpenSet.summary(self) -> SetSummary {
  SetSummary {
    set: @number,
    start: position_of(@start, @rate),
    end: position_of(@end, @rate),
    repetitions: @repetitions,
    up: @up,
    down: @down,
  }
}
