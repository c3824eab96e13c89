const level: Quad = [0.0, 0.0, 1000.0, 1000.0]

// Two seconds of rest, and then a lift, a push and a wide turn, which are ten steps apart.
fn posture_after_three_events(batch_size: Int) -> Posture {
  var readings = List.filled(50, level)
  readings[25] = [0.0, 0.0, 1050.0, 1050.0]
  readings[35] = [50.0, 0.0, 999.0, 1000.0]
  readings[45] = [0.0, 0.0, -1000.0, 1000.0]

  var posture = Posture(), history = History()
  for batch in readings.chunks(batch_size) {
    history.add(0, batch.size, index => batch[index])
    posture.add(edit history, batch.size)
  }

  posture
}

test "lifts, pushes and turns are noted at their steps, in batches of any size" {
  posture = posture_after_three_events(each(1..=longest_batch))
  expect posture.lifts().last_before(50) == 25
  expect posture.pushes().last_before(50) == 35
  expect posture.turns().last_before(50) == 45
  expect posture.rest == level
  expect posture == posture_after_three_events(1)
}

test "a time is only found from later steps, and reaches over the next few" {
  times = Times { bits: 1 << 20, end: 164 }
  expect times.last_before(121) == 120 and times.last_before(120) == 0
  expect times.within<5>() == 0b1_1111 << 20
  expect times.within<10>() == 0b11_1111_1111 << 20
}
