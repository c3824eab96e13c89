// Tells which movements a slow sensor may have made out of a tremor.
import ../signal/frames { SampleRate }
import ./pairing/cycle { Cycle, Gauge, Leg }

// A sensor that's no faster than the quickest tremor can read it as a slow wave, just like a gentle
// straight movement. With noise, that wave's force can seem this large, in thousandths of g.
const quickest_tremor = 12
const most_tremor_force = 155

// One that's a little faster reads it as a beat, which is too quick to be exercise. But noise hides
// some peaks of a faint beat, and a stroke of it may then be paired with a much later one.
const most_beating_rate = quickest_tremor + 2
const most_beat_force = 80
const longest_beat = 16

pub fn sees_tremor(rate: SampleRate) -> Bool { rate <= most_beating_rate }

pub inline fn may_be_tremor(cycle: Cycle, rate: SampleRate) -> Bool {
  (may_be_wave(cycle.gauge, cycle.out, rate) and may_be_wave(cycle.gauge, cycle.back, rate))
    or may_be_beat(cycle, rate)
}

// Whether half of a movement may be only a tremor's slow wave.
pub fn may_be_wave(gauge: Gauge, leg: Leg, rate: SampleRate) -> Bool {
  force = match gauge {
    :tilt => return false
    :force => leg.swing
    :distance => leg.force
  }

  rate <= quickest_tremor and force <= most_tremor_force
}

inline fn may_be_beat(cycle: Cycle, rate: SampleRate) -> Bool {
  rate <= most_beating_rate
    and cycle.gauge is :force
    and cycle.swing() <= most_beat_force
    and min(cycle.out.frames(), cycle.back.frames()) <= longest_beat
}
