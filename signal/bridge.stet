// Makes up the frames of lost samples, so that the filters see an unbroken stream.
import ./frames { Frame, Frames, SampleRate, frames_per_second }

// A set carries on across a loss of up to this many seconds.
const longest_gap = 2

pub fn is_outage(lost: Size, rate: SampleRate) -> Bool { lost > longest_gap * rate }

// It goes straight from the reading before a loss to the one after it, and stays there for the rest
// of an outage.
pub data Bridge { from: Frame, to: Frame, frames: Frames }

pub fn Bridge.frame(self, index: Frames) -> Frame {
  steps = min(@frames, longest_gap * frames_per_second) + 1
  share = F32(min(index + 1, steps)) / F32(steps)
  var frame = @from
  for k in 0..3 { frame[k] += share * (@to[k] - @from[k]) }
  frame
}
