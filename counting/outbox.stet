// Keeps each event until the stream has passed the frame that gave it. The filters often run a few
// frames ahead, and how far mustn't change when an event is announced.
import ./events { Event }

// `frames` has the frame of each event that has been dated.
pub type Outbox {
  pub events: List<Event> = [],
  frames: List<Int> = [],
  pub readonly latest: Int = 0,
}

pub fn Outbox.new() -> Outbox { Outbox {} }

// Says which frame gave the events that have been added since the last call.
pub inline fn Outbox.date(edit self, frame: Int) {
  @latest = frame
  if @frames.size < @events.size { @frames.grow_to(@events.size, @latest) }
}

pub fn Outbox.take_before(edit self, frame: Int) -> List<Event> {
  count = @frames.find_where(dated => dated >= frame) else @frames.size
  if count == 0 { return [] }
  @frames.remove_range(0, count)
  if count == @events.size { return replace(edit @events, []) }
  later = @events.split_off(count)
  replace(edit @events, later)
}
