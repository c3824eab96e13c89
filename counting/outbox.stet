// Keeps each event until the stream has passed the frame that gave it. The filters often run a few
// frames ahead, and how far mustn't change when an event is announced.
import ./events { Event, Repetition }

pub type Outbox {
  // The events that are waiting, and the frame of each that has been dated.
  pub readonly events: List<Event> = [],
  frames: List<Int> = [],
  pub readonly latest: Int = 0,
  // The events that have left.
  pub readonly taken: ProofOnly<List<Event>> = proof_only([]),
  // The position at which the latest repetition ended.
  pub readonly counted_until: ProofOnly<Int> = proof_only(0),
  // The position of the latest cue.
  pub readonly floor: ProofOnly<Int> = proof_only(0),
} where frames.size <= events.size
  // No event is ever lost, changed or put out of order.
  claim every method { (old self).all().is_prefix_of(@all()) }
  claim counts_nothing_twice(@taken + @events)
  claim every event in @taken + @events {
    if event is :repetition(repetition) { repetition.end <= @counted_until }
  }
  claim all_begin_from(@events, @floor)

// Each repetition starts once all those before it have ended, even in an earlier set.
pub spec fn counts_nothing_twice(events: [Event]) -> Bool {
  every j in 0..events.size {
    every i in 0..j {
      if events[i] is :repetition(earlier) and events[j] is :repetition(later) {
        earlier.end <= later.start
      }
    }
  }
}

// Whether every set, repetition and partial among these begins at or after a position.
pub spec fn all_begin_from(events: [Event], position: Int) -> Bool {
  every event in events { begins_from(event, position) }
}

pub spec fn begins_from(event: Event, position: Int) -> Bool {
  match event {
    :set_started(set) => set.start >= position
    :set_ended(set) => set.start >= position
    :repetition(repetition) => repetition.start >= position
    :partial(partial) => partial.start >= position
    :slowing(_) | :rest(_) => true
  }
}

pub spec fn Outbox.all(self) -> [Event] { @taken + @events }

pub spec fn Outbox.is_dated(self) -> Bool { @frames.size == @events.size }

pub fn Outbox.new() -> Outbox { Outbox {} }

pub fn Outbox.add(edit self, event: Event) {
  proved require event is not :repetition(_) and begins_from(event, @floor)
  claim @all() == (old self).all() + [event]

  @events.push(event)
}

pub fn Outbox.add_repetition(edit self, repetition: Repetition) {
  proved require max(@counted_until, @floor) <= repetition.start <= repetition.end
  claim @events == old @events + [:repetition(repetition)] and @counted_until == repetition.end

  @events.push(:repetition(repetition))
  @counted_until = proof_only(repetition.end)
}

pub fn Outbox.mark_cue(edit self, position: ProofOnly<Int>) {
  proved require @events.is_empty()
  claim @floor == position

  @floor = position
}

// Says which frame gave the events that have been added since the last call.
pub inline fn Outbox.date(edit self, frame: Int) {
  claim @is_dated() and (old @frames).is_prefix_of(@frames)
  claim every i in old @frames.size..@frames.size { @frames[i] == frame }

  @latest = frame
  if @frames.size < @events.size { @frames.grow_to(@events.size, @latest) }
}

pub fn Outbox.take_before(edit self, frame: Int) -> List<Event> {
  claim result + @events == old @events and @taken == old @taken + result

  // It stops at the first event that isn't due, and no sooner.
  claim result.size <= old @frames.size and @frames == (old @frames)[result.size..]
  claim every i in 0..result.size { (old @frames)[i] < frame }
  claim @frames.is_empty() or @frames[0] >= frame

  count = @frames.find_where(dated => dated >= frame) else @frames.size
  if count == 0 { return [] }
  if count == @events.size { return @take_all() }
  @taken = proof_only(@taken + @events[..count])
  @frames.remove_range(0, count)
  later = @events.split_off(count)
  replace(edit @events, later)
}

pub fn Outbox.take_all(edit self) -> List<Event> {
  claim result == old @events and @events.is_empty() and @taken == old @taken + result

  @taken = proof_only(@taken + @events)
  @frames.clear()
  replace(edit @events, [])
}
