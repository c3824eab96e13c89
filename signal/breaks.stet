// Remembers the latest cues, since the moves before one say nothing of those after it.
import ./expectation { memory }
import ./history { most_steps }

// The step of a cue, and whether it names an exercise.
pub data Break { step: Size, is_named: Bool }

// That's later than any step.
pub const no_break = 2 * most_steps

pub type Breaks {
  latest: List<Break> = [],
  // The step of the first cue since the last fit began.
  pub readonly broken_at: Size = no_break,
}

pub fn Breaks.new() -> Breaks { Breaks {} }

// No fit that's still to be settled began as long ago as `memory`, so one cue from then is enough.
pub fn Breaks.add(edit self, cue: Break) {
  oldest = @latest.last_where(earlier => earlier.step < cue.step - memory)?.step else 0
  @latest.retain(earlier => oldest <= earlier.step < cue.step)
  @latest.push(cue)
  @broken_at = min(@broken_at, cue.step)
}

// A fit that began at this step has been settled.
pub fn Breaks.pass_fit(edit self, start: Size) {
  @broken_at = @latest.first_where(cue => cue.step > start)?.step else no_break
}

pub fn Breaks.is_named_at(self, step: Size) -> Bool {
  @latest.last_where(cue => cue.step <= step)?.is_named else false
}
