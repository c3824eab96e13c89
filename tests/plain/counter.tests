// This folder is an untuned version of the whole package, and tests/same_as_plain.tests compares
// the two. To change a rule, change it here first. Don't share code that the tuning replaced.
import reps { Event, Options, Sample, SampleRate }
import ./filter { Filter }
import ./frames { Framer }
import ./tracker { Tracker }

pub type PlainCounter { framer: Framer, filter: Filter, tracker: Tracker }

pub fn PlainCounter.new(rate: SampleRate, options: Options) -> PlainCounter {
  PlainCounter { framer: Framer(rate), filter: Filter(), tracker: Tracker(rate, options) }
}

pub fn PlainCounter.push(edit self, samples: [Sample]) -> List<Event> {
  var events = List<Event>()
  @framer.push(samples, frame => @filter.push(frame, found => @tracker.add(found, edit events)))
  @filter.flush(found => @tracker.add(found, edit events))
  @tracker.pass_time(@filter.frontier(), edit events)
  events
}

pub fn PlainCounter.finish(take self) -> List<Event> {
  var events = List<Event>()
  @filter.finish(found => @tracker.add(found, edit events))
  @tracker.finish(edit events)
  events
}
