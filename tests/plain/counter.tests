// This folder is an untuned version of the whole package, and tests/same_as_plain.tests compares
// the two. To change a rule, change it here first. Don't share code that the tuning replaced.
import reps { Cue, Event, Options, Sample, SampleRate }
import ./bridge { Lapse, Reception, bridge }
import ./filter { Filter }
import ./frames { Frame, Framer, frames_per_second }
import ./tracker { Tracker }

pub type PlainCounter {
  rate: SampleRate,
  framer: Framer,
  filter: Filter,
  tracker: Tracker,
  position: Int = 0,
  // Every frame, and how many samples have been lost since the last one came.
  frames: List<Frame> = [],
  lost: Int = 0,
  reception: Reception = Reception {},
  latest_cue: Cue = :anything,
}

pub fn PlainCounter.new(rate: SampleRate, options: Options) -> PlainCounter {
  PlainCounter { rate, framer: Framer(rate), filter: Filter(), tracker: Tracker(rate, options) }
}

pub fn PlainCounter.push(edit self, samples: [Sample]) -> List<Event> {
  var events = List<Event>()
  var frames = if @lost > 0 and samples is [next, ..] { @bridge_to(next) } else { [] }
  @position += samples.size
  @framer.push(samples, frame => frames.push(frame))
  @frames.extend(frames)
  for frame in frames {
    @filter.push(frame, found => @tracker.add(found, edit events))
  }

  @filter.flush(found => @tracker.add(found, edit events))
  @tracker.pass_time(@filter.frontier(), edit events)
  events
}

fn PlainCounter.bridge_to(edit self, next: Sample) -> List<Frame> {
  to = [F32(next.x), F32(next.y), F32(next.z)]
  from = @framer.mean_so_far() else @frames.last() else to
  (start, lost) = (@frames.size, replace(edit @lost, 0))
  end = start + @framer.skip(lost, next)
  @filter.expect_lapse(Lapse { start, end, extent: @reception.judge(lost, @rate, start, end) })
  bridge(@frames.get(start - 9) else from, from, to, end - start)
}

pub fn PlainCounter.lose(edit self, count: Int) -> List<Event> {
  ends_set = @lost <= 2 * @rate < @lost + count
  @position += count
  @lost += count
  events = if ends_set { @cue(@latest_cue) } else { [] }
  if count > 0 and @lost > 2 * @rate { @tracker.resume_at(@frame_at(@position)) }
  events
}

// If a cue or the end comes in a loss of up to 2 seconds, the last frame holds for up to five more.
fn PlainCounter.held_frames(self) -> List<Frame> {
  last = @frames.last() else return []
  List.filled(if @lost > 2 * @rate { 0 } else { min(5, @lost * frames_per_second / @rate) }, last)
}

fn PlainCounter.frame_at(self, position: Int) -> Int {
  (position * frames_per_second).ceil_div(@rate)
}

pub fn PlainCounter.cue(edit self, cue: Cue) -> List<Event> {
  var events = List<Event>()
  @latest_cue = cue
  @tracker.take_cue(cue, @frame_at(@position), @filter, @held_frames(), edit events)
  @filter.break_off(@frame_at(@position - @lost), is_named: cue is :exercise(_))
  events
}

pub fn PlainCounter.finish(take self) -> List<Event> {
  var events = List<Event>()
  for frame in @held_frames() {
    @filter.push(frame, found => @tracker.add(found, edit events))
  }

  @filter.finish(found => @tracker.add(found, edit events))
  @tracker.finish(edit events, is_cued: @lost > 0)
  events
}
