// Makes up the frames of lost samples, so that the filters see an unbroken stream.
import ./frames { Frame }
import ./spans { square_of }

pub type Extent = slip | gap | outage

pub data Lapse { start: Int, end: Int, extent: Extent }

// Each lost frame adds 4 to the strain, and each that comes takes 1 away.
pub data Reception { strain: Int = 0, since: Int = 0 }

pub fn Reception.judge(edit self, lost: Int, rate: Int, start: Int, end: Int) -> Extent {
  if lost * 25 < rate { return :slip }
  for _ in @since..start { @strain = max(0, @strain - 1) }
  for _ in start..end { @strain = min(50, @strain + 4) }
  @since = end
  if lost > 2 * rate { :outage } else if lost * 5 <= rate and @strain <= 40 { :slip } else { :gap }
}

// `from` and `to` are the readings on either side, and `earlier` is a third of a second before.
pub fn bridge(earlier: Frame, from: Frame, to: Frame, frames: Int) -> List<Frame> {
  way = distance(from, to)
  List.filled_by(frames, index => {
    (done, left) = (index + 1, frames - index)
    even = F32(done) / F32(frames + 1)
    share: F32 = if frames <= 6 {
      even * (1.0 + even) / 2.0
    } else if frames > 50 {
      F32(min(done, 51)) / 51.0
    } else if way < 450.0 {
      if done < 4 { F32(done) / 8.0 } else if left < 4 { 1.0 - F32(left) / 8.0 } else { 0.5 }
    } else if 4.0 * distance(earlier, from) < way {
      1.0 - F32(min(left, 7)) / 7.0
    } else {
      even
    }

    var frame = from
    for k in 0..3 { frame[k] += share * (to[k] - from[k]) }
    if done > 3 and left > 3 { without_force(frame) } else { frame }
  })
}

fn without_force(frame: Frame) -> Frame {
  length = max(1.0, square_of(frame).sqrt())
  scale = length.clamp(980.0, 1020.0) / length
  [frame[0] * scale, frame[1] * scale, frame[2] * scale]
}

fn distance(a: Frame, b: Frame) -> F32 { square_of([a[0] - b[0], a[1] - b[1], a[2] - b[2]]).sqrt() }
