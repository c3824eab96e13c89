// Makes up the frames of lost samples, so that the filters see an unbroken stream.
import ./frames { Frame, Frames }

// It goes straight from the reading before a loss to the one after it.
pub data Bridge { from: Frame, to: Frame, frames: Frames }

pub fn Bridge.frame(self, index: Frames) -> Frame {
  share = F32(index + 1) / F32(@frames + 1)
  var frame = @from
  for k in 0..3 { frame[k] += share * (@to[k] - @from[k]) }
  frame
}
