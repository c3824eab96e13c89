import math { tau }
import reps { Counter, Sample }

test "tremor that's just quicker than the samples isn't a slow lift" {
  samples = List.filled_by(600, i => {
    tremor = 30.0 * (tau * 10.3 * F64(i) / 10.0).sin()
    Sample { x: 0, y: 0, z: i16(1000 + (tremor.round().to_int() else panic("it's finite"))) }
  })

  var counter = Counter(10)
  expect counter.push(samples) + counter.finish() == []
}
