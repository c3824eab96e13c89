// This folder is an untuned version of the whole package, and tests/same_as_plain.tests compares
// the two. To change a rule, change it here first. Don't share code that the tuning replaced.
import reps { Cue, Event, Options, Sample, SampleRate }
import ./filter { Filter }
import ./frames { Framer, frames_per_second }
import ./tracker { Tracker }

pub type PlainCounter {
  rate: SampleRate,
  framer: Framer,
  filter: Filter,
  tracker: Tracker,
  position: Int = 0,
}

pub fn PlainCounter.new(rate: SampleRate, options: Options) -> PlainCounter {
  PlainCounter { rate, framer: Framer(rate), filter: Filter(), tracker: Tracker(rate, options) }
}

pub fn PlainCounter.push(edit self, samples: [Sample]) -> List<Event> {
  var events = List<Event>()
  @position += samples.size
  @framer.push(samples, frame => @filter.push(frame, found => @tracker.add(found, edit events)))
  @filter.flush(found => @tracker.add(found, edit events))
  @tracker.pass_time(@filter.frontier(), edit events)
  events
}

pub fn PlainCounter.cue(edit self, cue: Cue) -> List<Event> {
  var events = List<Event>()
  frame = (@position * frames_per_second).ceil_div(@rate)
  @tracker.take_cue(cue, frame, @filter, edit events)
  @filter.break_off(frame, is_named: cue is :exercise(_))
  events
}

pub fn PlainCounter.finish(take self) -> List<Event> {
  var events = List<Event>()
  @filter.finish(found => @tracker.add(found, edit events))
  @tracker.finish(edit events)
  events
}
