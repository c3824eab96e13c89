// Counts exercise repetitions from a wrist's accelerometer.
//
// Give a Counter each batch of samples as it arrives, and it returns what happened. The events are
// the same however the stream is split into batches, and none is ever withdrawn.

pub module

import ./counting/events as announcements
import ./counting/options as settings
import ./counting/tracker { Tracker }
import ./signal/filter { Filter }
import ./signal/frames { Framer }

// One accelerometer reading, in thousandths of g, with gravity left in.
pub type Sample = frames.Sample
pub type SampleRate = frames.SampleRate

pub type Options = settings.Options
pub type OpeningRepetitions = settings.OpeningRepetitions
pub type LeastRest = settings.LeastRest
pub type SlowingPercent = settings.SlowingPercent

pub type Axis = filter.Axis
pub type Direction = announcements.Direction
pub type Event = announcements.Event
pub type SetStart = announcements.SetStart
pub type Repetition = announcements.Repetition
pub type Partial = announcements.Partial
pub type Shortfall = announcements.Shortfall
pub type Slowing = announcements.Slowing
pub type SetSummary = announcements.SetSummary
pub type Rest = announcements.Rest

// It's unique so that it can't be used after `finish`, which would announce things twice.
pub unique type Counter {
  framer: Framer,
  filter: Filter,
  tracker: Tracker,
  // How many repetitions have been announced, in all sets.
  pub readonly repetitions: Int = 0,
}

pub fn Counter.new(samples_per_second: SampleRate, options: Options = Options {}) -> Counter {
  Counter {
    framer: Framer(samples_per_second),
    filter: Filter(),
    tracker: Tracker(samples_per_second, options),
  }
}

// Takes the stream's next samples, and returns the events that they settle, in order.
pub fn Counter.push(edit self, samples: [Sample]) -> List<Event> {
  claim @repetitions >= old @repetitions
  claim @repetitions == old @repetitions + result.count(event => event is :repetition(_))

  var events = List<Event>()
  @framer.push(samples, frame => @filter.push(frame, found => @tracker.add(found, edit events)))
  @filter.flush(found => @tracker.add(found, edit events))
  @tracker.pass_time(@filter.frontier(), edit events)
  @repetitions += events.count(event => event is :repetition(_))
  events
}

// Ends the stream. Returns a repetition that was just coming back, and the end of an open set.
pub fn Counter.finish(take self) -> List<Event> {
  var events = List<Event>()
  @filter.finish(found => @tracker.add(found, edit events))
  @tracker.finish(edit events)
  events
}
