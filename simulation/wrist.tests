fn length(sample: Sample) -> F64 { F64(sample.x).hypot(F64(sample.y)).hypot(F64(sample.z)) }

test "a still wrist reads 1 g, whichever way it faces" (seed: u32) {
  var wrist = Wrist { ..Wrist.anyone(seed), noise: 0.0, tremor: 0.0, offset: 0.0, yaw: F64(seed) }
  wrist.rest(1.0)
  expect wrist.samples.size == wrist.rate
  expect wrist.samples.all(sample => (length(sample) - 1000.0).abs() < 1.0)
}

test "the acceleration of a lift adds up to its height" {
  var wrist = Wrist { style: each(Style.all), noise: 0.0, tremor: 0.0 }
  wrist.move(1.0, meters: 0.5)
  var speed = 0.0, height = 0.0
  for sample in wrist.samples {
    speed += (length(sample) / 1000.0 - 1.0) * gravity / 50.0
    height += speed / 50.0
  }

  expect speed.abs() < 0.01 and (height - 0.5).abs() < 0.01
}

test "the acceleration of a level move adds up to its length, and leaves gravity alone" {
  var wrist = Wrist { style: each(Style.all), noise: 0.0, tremor: 0.0, degrees: 90.0 }
  wrist.move(1.0, forward: 0.4)
  var speed = 0.0, distance = 0.0
  for sample in wrist.samples {
    speed += F64(sample.x) / 1000.0 * gravity / 50.0
    distance += speed / 50.0
    expect (sample.y, sample.z) == (1000, 0)
  }

  expect speed.abs() < 0.01 and (distance - 0.4).abs() < 0.01
}

test "a walk leaves the arm where it was, and a bob adds up to nothing" {
  var wrist = Wrist { noise: 0.0, tremor: 0.0 }
  wrist.walk(5.0, Gait { degrees: 0.0 })
  expect wrist.degrees == 10.0 and wrist.arm_meters == 0.28
  expect (wrist.samples.sum(length) / 250.0 - 1000.0).abs() < 1.0

  // 2 cm each way, twice in 1.1 seconds.
  expect wrist.samples.map(length).max() is some(most) and (most - 1266.0).abs() < 10.0
}
