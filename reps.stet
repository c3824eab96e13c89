// Counts exercise repetitions from a wrist's accelerometer.
//
// Give a Counter each batch of samples as it arrives, and it returns what happened. The events are
// the same however the stream is split into batches, and none is ever withdrawn.

pub module

// No stream of samples may crash or hang the app. README.md lists the calls of `panic`.
must only panic explicitly
must terminate

import hint
import ./counting/cues
import ./counting/events as announcements
import ./counting/open_set { OpenSet }
import ./counting/options as settings
import ./counting/outbox { Outbox, all_begin_from, counts_nothing_twice }
import ./counting/pairing/arc_pairer { ArcPairer }
import ./counting/pairing/cycle { Cycle }
import ./counting/pairing/move_pairer { MovePairer }
import ./counting/pairing/stroke_pairer { StrokePairer }
import ./counting/tracker { Tracker }
import ./signal/bridge { hold_for, is_outage }
import ./signal/filter { Filter }
import ./signal/frames { Framer, copies, size_of_copies }

// Every repetition comes from one cycle, which went far enough out and came back.
claim never uses Outbox.add_repetition except [OpenSet.count]
claim never uses Cycle.of_strokes except [StrokePairer.add]
claim never uses Cycle.of_moves except [MovePairer.add]
claim never uses Cycle.along_arc except [ArcPairer.add, ArcPairer.finish]

// One accelerometer reading, in thousandths of g, with gravity left in.
pub type Sample = frames.Sample
pub type SampleRate = frames.SampleRate

// There's room for an hour's worth at any rate.
pub type LostSamples = Int where 0 <= it <= 3600 * 100_000

pub type Options = settings.Options
pub type OpeningRepetitions = settings.OpeningRepetitions
pub type LeastRest = settings.LeastRest
pub type SlowingPercent = settings.SlowingPercent

pub type Cue = cues.Cue
pub type Exercise = cues.Exercise
pub type Kind = cues.Kind

pub type Axis = filter.Axis
pub type Direction = announcements.Direction
pub type Event = announcements.Event
pub type SetStart = announcements.SetStart
pub type Repetition = announcements.Repetition
pub type Partial = announcements.Partial
pub type Shortfall = announcements.Shortfall
pub type Slowing = announcements.Slowing
pub type SetSummary = announcements.SetSummary
pub type Rest = announcements.Rest

// That's a row of frames at 100 samples a second.
const most_held = 16

type HeldCount = Int where 0 <= it < most_held

// It's unique so that it can't be used after `finish`, which would announce things twice.
pub unique type Counter {
  framer: Framer,
  filter: Filter,
  tracker: Tracker,
  // Samples are held until there are enough of them that they might settle something.
  held: [Sample; most_held] = [Sample { x: 0, y: 0, z: 0 }; most_held],
  held_count: HeldCount = 0,
  can_hold: HeldCount = 0,
  // How many samples have been lost since the last one came. Nothing is made of them until the
  // next.
  lost: Size = 0,
  // How many repetitions have been announced, in all sets.
  pub readonly repetitions: Int = 0,
  // Every sample that has been pushed, after a copy for each that was lost just before it.
  received: ProofOnly<List<Sample>> = proof_only([]),
  // The position of the latest cue, or the end of the latest outage.
  cued_at: ProofOnly<Int> = proof_only(0),
}
  // Each sample is used once and in order, or is still held.
  claim @framer.used + @held[..@held_count] == @received
  claim @filter.keeps_up_with(@framer)
  // Held samples only complete frames that have been filtered, and none while an event waits.
  claim @held_count <= @can_hold and @framer.fits(@can_hold, @filter.frames_ahead())
  claim @tracker.outbox.events.is_empty() or @framer.fits(@can_hold, 0)
  claim @lost == 0 or @can_hold == 0
  claim if is_outage(@lost, @framer.rate) { @tracker.is_finished() }
  claim @repetitions == @announced().count(event => event is :repetition(_))
  // No movement is counted twice. The work of proving that is in counting/outbox.stet, whose own
  // claim covers every event that's queued. So `stet prove` calls this one empty, but it's kept to
  // say so of what a Counter returns. `finish` claims the same of its last events.
  claim counts_nothing_twice(@announced())
  claim @cued_at <= @tracker.outbox.floor and @tracker.rate == @framer.rate
  // Nothing that has been announced is ever taken back.
  claim every method { (old self).announced().is_prefix_of(@announced()) }

// Every event that the counter has returned, in order.
spec fn Counter.announced(self) -> [Event] { @tracker.outbox.taken }

// How many samples there have been, whether or not they came.
spec fn Counter.position(self) -> Int { @received.size + @lost }

// What takes the place of the lost samples, if these are the next to come.
spec fn Counter.stand_ins(self, samples: [Sample]) -> [Sample] {
  if samples is [next, ..] { copies(next, @lost) } else { [] }
}

// Nothing reaches back across the latest cue, and a break has no events.
spec fn Counter.may_return(self, events: [Event]) -> Bool {
  all_begin_from(events, @cued_at) and if @tracker.cueing.cue is :break { events.is_empty() }
}

pub fn Counter.new(samples_per_second: SampleRate, options: Options = Options {}) -> Counter {
  Counter {
    framer: Framer(samples_per_second),
    filter: Filter(),
    tracker: Tracker(samples_per_second, options),
  }
}

// Takes the stream's next samples, and returns the events that they settle, in order.
pub inline fn Counter.push(edit self, samples: [Sample]) -> List<Event> {
  claim @repetitions >= old @repetitions
  claim @repetitions == old @repetitions + result.count(event => event is :repetition(_))
  claim @announced() == (old self).announced() + result
  claim @received == old @received + (old self).stand_ins(samples) + samples
  claim @position() == (old self).position() + samples.size
  claim @may_return(result)
    and @cued_at == old @cued_at
    and @tracker.cueing.cue == old @tracker.cueing.cue

  if samples is [sample] and @held_count < @can_hold {
    @held[@held_count] = sample
    @held_count += 1
    @received = proof_only(@received + samples)
    return []
  }

  @settle(samples)
}

// Works through the samples that are held, and then these.
fn Counter.settle(edit self, samples: [Sample]) -> List<Event> {
  claim @repetitions == old @repetitions + result.count(event => event is :repetition(_))
  claim @announced() == (old self).announced() + result
  claim @received == old @received + (old self).stand_ins(samples) + samples
  claim @position() == (old self).position() + samples.size
  claim (old self).may_return(result)

  if @lost > 0 {
    hint.cold_path()
    @bridge_to(samples.first() else return [])
  }

  @follow(samples)
  @tracker.pass_time(@filter.frontier() + @filter.frames_ahead())
  if @tracker.outbox.events.is_empty() {
    @can_hold = min(most_held - 1, @framer.samples_within(@filter.frames_ahead()))
    return []
  }

  @can_hold = min(most_held - 1, @framer.samples_within(0))
  events = @tracker.take_events(@filter.frontier())
  add_repetitions(edit @repetitions, events)
  events
}

fn Counter.bridge_to(edit self, next: Sample) {
  proved require @lost > 0
  claim @received == old @received + copies(next, old @lost) and @lost == 0
  claim @position() == (old self).position()

  lost = replace(edit @lost, 0)
  proof size_of_copies(next, lost)
  @received = proof_only(@received + copies(next, lost))
  @filter.bridge(edit @framer, lost, next, found => @tracker.add(found))
}

fn add_repetitions(edit total: Int, events: [Event]) {
  claim total == old total + events.count(event => event is :repetition(_))

  for event in events {
    if event is :repetition(_) { total += 1 }
  }
}

// The held samples and the first new one make one batch, which is usually a whole row.
inline fn Counter.follow(edit self, samples: [Sample]) {
  proved require @lost == 0
  claim @received == old @received + samples and @can_hold == 0

  @received = proof_only(@received + samples)
  @can_hold = 0
  count = replace(edit @held_count, 0)
  var batch = samples, later = samples[..0]
  if count > 0 and samples is [first, ..] {
    @held[count] = first
    (batch, later) = (@held[..count + 1], samples[1..])
  } else if count > 0 {
    batch = @held[..count]
  }

  loop {
    invariant @framer.used + batch + later == @received and @filter.keeps_up_with(@framer)

    @filter.add(edit @framer, batch, found => @tracker.add(found))
    if later.is_empty() { return }
    (batch, later) = (later, later[..0])
  }
}

// None are held during a loss.
fn Counter.use_held(edit self) {
  claim @received == old @received and @can_hold == 0
  claim if @lost > 0 { identical(self, old self) }

  if @lost == 0 { @follow([]) }
}

// Says that this many samples are missing before the next, and returns the events that this
// settles. They count in positions and times as if they had come. Reports with no sample between
// them are one loss, and once that's over 2 seconds, it ends the set as a cue would.
pub fn Counter.lose(edit self, count: LostSamples) -> List<Event> {
  claim @repetitions == old @repetitions + result.count(event => event is :repetition(_))
  claim @announced() == (old self).announced() + result
  claim @received == old @received and @position() == (old self).position() + count
  claim (old self).may_return(result) and @tracker.cueing.cue == old @tracker.cueing.cue

  // Only the report that takes a loss past 2 seconds has events. No set is open from then on, and
  // nothing reaches back into the loss.
  claim result.is_empty() or old @lost <= 2 * @framer.rate < @lost
  claim if count > 0 and @lost > 2 * @framer.rate {
    @tracker.is_finished() and @cued_at == @position()
  }

  claim if @lost <= 2 * @framer.rate { @cued_at == old @cued_at }
  claim if count == 0 { identical(self, old self) }

  if count == 0 { return [] }
  @use_held()
  lost = Size.of(@lost + count) else panic("a stream lasts under 1,000 years")
  is_ending = is_outage(lost, @framer.rate) and not is_outage(@lost, @framer.rate)
  events = if is_ending { @cue_after(lost, @tracker.cueing.cue) } else { [] }
  @lost = lost
  if not is_outage(lost, @framer.rate) { return [] }
  @tracker.resume_at(@filter.next_frame(@framer, @lost))
  @cued_at = proof_only(@received.size + @lost)
  events
}

// Says what to count from the next sample on. Every cue ends the open set, and returns what
// `finish` would, less any partial for a movement that's still out. Nothing that began before it
// counts afterward.
pub fn Counter.cue(edit self, cue: Cue) -> List<Event> {
  claim @repetitions == old @repetitions + result.count(event => event is :repetition(_))
  claim @announced() == (old self).announced() + result
  claim @received == old @received and @lost == old @lost
  claim @cued_at == @position() and @tracker.cueing.cue == cue
  claim (old self).may_return(result) and @tracker.is_finished()

  @use_held()
  @cue_after(@lost, cue)
}

// Gives a cue this many lost samples after the last one that came.
inline fn Counter.cue_after(edit self, lost: Size, cue: Cue) -> List<Event> {
  proved require @can_hold == 0
  claim @repetitions == old @repetitions + result.count(event => event is :repetition(_))
  claim @announced() == (old self).announced() + result
  claim @cued_at == @received.size + lost and @tracker.cueing.cue == cue
  claim (old self).may_return(result) and @tracker.is_finished()

  frame = @filter.next_frame(@framer, lost)
  events = @tracker.take_cue(cue, frame, @filter, hold_for(lost, @framer.rate))
  @filter.break_off(@filter.next_frame(@framer), is_named: cue is :exercise(_))
  @cued_at = proof_only(@received.size + lost)
  add_repetitions(edit @repetitions, events)
  events
}

// Ends the stream. Returns a repetition that was just coming back, and the end of an open set.
pub fn Counter.finish(take self) -> List<Event> {
  // Every sample is made into frames, including any that were held.
  claim before Filter.finish(filter, _, _) {
    filter.frames() == frames.frames_per_second * old @received.size / old @framer.rate
  }

  // The filter is emptied, and then the result is all that the tracker had left.
  claim before Tracker.finish(tracker, _) {
    Filter.finish returned _ and tracker.outbox.taken == (old self).announced()
  }

  claim last Tracker.finish returned events and result == events
  claim counts_nothing_twice((old self).announced() + result)
  claim (old self).may_return(result)

  @use_held()
  @filter.finish(found => @tracker.add(found), hold_for(@lost, @framer.rate))
  @tracker.finish(is_lost: @lost > 0)
}
