// Makes up the frames of lost samples, so that the filters see an unbroken stream.
//
// The limits were tuned together, on simulated sets like those in tests/losses.tests.
import ./frames { Frame, Frames, SampleRate, frames_per_second }
import ./vectors { square_of }

// A `slip` is short enough for its made-up frames to be believed. Those of a `gap` only join up the
// postures on either side, and an `outage` is a gap that's too long for a set to outlast.
pub type Extent = slip | gap | outage

// The frames that ended while samples were being lost.
pub data Lapse { start: Frames, end: Frames, extent: Extent } where start <= end

const longest_gap = 2 * frames_per_second

pub fn is_outage(lost: Size, rate: SampleRate) -> Bool { lost > 2 * rate }

const longest_slip = frames_per_second / 5

pub type Hold = Int where 0 <= it <= longest_slip

// If a cue or the end comes in a loss, the last reading is taken to have held for this many frames.
pub fn hold_for(lost: Size, rate: SampleRate) -> Hold {
  if is_outage(lost, rate) { 0 } else { min(longest_slip, lost * frames_per_second / rate) }
}

// Slips that take a fifth of the time can turn a tremor into a slow wave. So each of their frames
// adds this much strain, and each frame that comes takes 1 away. There's room for two long slips,
// and one that's shorter than a frame adds none.
const strain_per_frame = 4
const most_strain = 40

type Strain = Int where 0 <= it <= longest_gap

// How well the samples have been coming, as of the end of the last lapse.
pub type Reception { strain: Strain = 0, since: Frames = 0 }

pub fn Reception.new() -> Reception { Reception {} }

pub fn Reception.judge(
  edit self,
  lost: Size,
  rate: SampleRate,
  start: Frames,
  end: Frames,
) -> Extent {
  proved require start <= end

  // A loss of up to a fifth of a second is believed, if there's been none for 2 seconds.
  claim if lost * 5 <= rate and end - start <= 5 and start - old @since >= 49 { result is :slip }

  if lost * frames_per_second < rate { return :slip }
  left = max(0, @strain - max(0, start - @since))
  (@strain, @since) = (min(longest_gap, left + strain_per_frame * (end - start)), end)
  if is_outage(lost, rate) { return :outage }
  if lost * 5 > rate or @strain > most_strain { :gap } else { :slip }
}

// The frames this near to either end of a gap carry on from the reading there.
const edge = 3

// Two readings that are this close may be one posture, under different forces.
const widest_posture: F32 = 450.0

// A still wrist's reading has about this length, whatever the sensor's error.
const least_weight: F32 = 980.0
const most_weight: F32 = 1020.0

// `from` and `to` are the readings on either side, and `earlier` is a third of a second before.
pub data Bridge { earlier: Frame, from: Frame, to: Frame, frames: Frames }

// It never turns beyond those two. Nor does it hold a force, which would skew the measure of
// gravity.
pub fn Bridge.frame(self, index: Frames) -> Frame {
  share = @share(index)
  var frame = @from
  for k in 0..3 { frame[k] += share * (@to[k] - @from[k]) }
  if edge <= index < @frames - edge {
    length = max(1.0, square_of(frame).sqrt())
    for k in 0..3 { frame[k] *= length.clamp(least_weight, most_weight) / length }
  }

  frame
}

// How much of the way a frame has come.
fn Bridge.share(self, index: Frames) -> F32 {
  (done, left) = (F32(index + 1), F32(@frames - index))
  even = done / (done + left)

  // `to` is only one sample, so it has less of a say.
  if @frames <= 2 * edge { return even * (1.0 + even) / 2.0 }
  if @frames > longest_gap { return min(1.0, done / F32(longest_gap + 1)) }

  // A slow drift across a pause would seem to be part of the movement beside it.
  way = distance(@from, @to)
  if way < widest_posture { return (min(done, 4.0) + 4.0 - min(left, 4.0)) / 8.0 }
  if 4.0 * distance(@earlier, @from) < way { max(0.0, 1.0 - left / 7.0) } else { even }
}

fn distance(a: Frame, b: Frame) -> F32 { square_of([a[0] - b[0], a[1] - b[1], a[2] - b[2]]).sqrt() }
