// Notices when a set's pace begins to slow, either in the movement or in the pauses around it.
import ../signal/frames { Frames }
import ./options { SlowingPercent }

// A repetition's frames: from its start to its end, and all since the end of the movement before
// it.
pub data Timing { length: Frames, period: Frames }

pub type Pace { usual: Timing, percent: SlowingPercent, state: State = :steady }

type State = steady | slow_once | noted

pub fn Pace.new(usual: Timing, percent: SlowingPercent) -> Pace { Pace { usual, percent } }

// Returns true at most once, at the second slow repetition in a row. One may be only a stumble.
pub fn Pace.has_begun_to_slow(edit self, timing: Timing) -> Bool {
  if @state is :noted { return false }
  is_slow = @exceeds(timing.length, @usual.length) or @exceeds(timing.period, @usual.period)
  @state = if not is_slow { :steady } else if @state is :steady { :slow_once } else { :noted }
  @state is :noted
}

fn Pace.exceeds(self, frames: Frames, usual: Frames) -> Bool {
  frames * 100 >= usual * (100 + @percent)
}
