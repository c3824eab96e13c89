// Follows the turning points of every axis, and opens, counts and ends sets.
import ../signal/filter { Axis, Finding }
import ../signal/frames { SampleRate, duration_of, frames_per_second, position_of }
import ./events { Event, Rest }
import ./open_set { OpenSet }
import ./opening { Opener }
import ./options { Options }
import ./pairing { Cycle, Outward, Pairer }
import ./strokes { StrokeFinder }

pub type Tracker {
  rate: SampleRate,
  options: Options,
  rest_frames: Int,
  finders: List<StrokeFinder>,
  // Nothing says which way is outward until a set opens, so each axis is paired both ways.
  pairers: List<[Pairer; 2]>,
  opener: Opener,
  set: OpenSet? = none,
  sets_started: Int = 0,
  // What was announced last ended at this frame, so nothing that began earlier may count.
  announced_until: Size = 0,
}

pub fn Tracker.new(rate: SampleRate, options: Options) -> Tracker {
  rest_frames = options.least_rest.ms() * frames_per_second / 1000
  Tracker {
    rate,
    options,
    rest_frames,
    finders: Axis.all.map(axis => StrokeFinder(axis)),
    pairers: Axis.all.map(axis => [Pairer(axis, :rising), Pairer(axis, :falling)]),
    opener: Opener(options.opening_repetitions, rest_frames),
  }
}

pub fn Tracker.add(edit self, finding: Finding, edit events: List<Event>) {
  :turn(turn) = finding else return
  @pass_time(turn.point.frame, edit events)
  for axis in Axis.all {
    stroke = @finders[Int(axis)].add(turn) else continue
    for outward in Outward.all {
      outcome = @pairers[Int(axis)][Int(outward)].add(stroke) else continue
      match outcome {
        :returned(cycle) => @add_cycle(outward, cycle, edit events)
        :unreturned(leg) => if edit @set is some(set) and set.is_on(axis, outward) {
          set.add_unreturned(leg, edit events)
        }
      }
    }
  }
}

// Ends the set if it's over by frame `now`, given that there's been no turn since the last one.
//
// This is the only step that runs where a batch happens to end. So `now` may decide whether a set
// has ended, but must leave no other trace: the next turn has to find the same state either way.
pub fn Tracker.pass_time(edit self, now: Int, edit events: List<Event>) {
  while @set is some(set) and now > @deadline(set) { @end_set(edit events) }
}

pub fn Tracker.finish(edit self, edit events: List<Event>) {
  while @set is not none { @end_set(edit events) }
}

// A repetition that set off in time gets a chance to come back.
fn Tracker.deadline(self, set: OpenSet) -> Int {
  deadline = set.end + @rest_frames
  pairer = @pairer_of(set)
  out = pairer.under_way() else return deadline
  if out.start > deadline or not set.is_continued_by(out) { return deadline }
  max(deadline, pairer.deadline() else deadline)
}

fn Tracker.pairer_of(self, set: OpenSet) -> read Pairer {
  @pairers[Int(set.usual.axis)][Int(set.outward)]
}

fn Tracker.add_cycle(edit self, outward: Outward, cycle: Cycle, edit events: List<Event>) {
  if cycle.out.start < @announced_until { return }

  if edit @set is some(set)
      and set.is_on(cycle.axis, outward)
      and set.add_cycle(cycle, edit events) {
    @mark_announced(cycle.back.end)
    return
  }

  // The opener also listens during a set, in case another exercise follows it with no rest.
  @opener.add(outward, cycle)
  if @set is none { @try_to_begin_set(edit events) }
}

fn Tracker.try_to_begin_set(edit self, edit events: List<Event>) {
  opening = @opener.opening() else return
  if @sets_started > 0 { events.push(:rest(@rest_until(opening.start()))) }
  @sets_started += 1
  set = OpenSet.begin(opening, @sets_started, @rate, @options, edit events)
  @mark_announced(set.end)
  @set = set
}

fn Tracker.rest_until(self, end: Size) -> Rest {
  Rest {
    after_set: @sets_started,
    start: position_of(@announced_until, @rate),
    end: position_of(end, @rate),
    duration: duration_of(end - @announced_until),
  }
}

fn Tracker.end_set(edit self, edit events: List<Event>) {
  var set = @set.take() else return
  if @pairer_of(set).under_way() is some(leg) { set.add_unreturned(leg, edit events) }
  events.push(:set_ended(set.summary()))
  @try_to_begin_set(edit events)
}

fn Tracker.mark_announced(edit self, end: Size) {
  @announced_until = end
  @opener.clear()
}
