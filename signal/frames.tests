fn frames_of(xs: [i16], rate: SampleRate, batch_size: Int = 1000) -> List<F32> {
  var framer = Framer(rate), frames = List<F32>()
  samples = xs.map(x => Sample { x, y: 0, z: 0 })
  for batch in samples.chunks(batch_size) {
    var track = room_for(batch)
    for i in 0..framer.write(batch, edit track) { frames.push(track[4 * i]) }
  }

  frames
}

// A sample completes at most three frames.
fn room_for(samples: [Sample]) -> List<F32> { List.filled(4 * 3 * samples.size, F32(0)) }

test "a frame is the mean of its samples, and waits for the last of them" {
  expect frames_of([10, 20, 30, 50, 70], 50) == [15.0, 40.0]
}

test "a sample that crosses the end of a frame is shared" {
  expect frames_of([1, 2], 10) == [1.0, 1.0, 1.5, 2.0, 2.0]
}

test "a second has 25 frames at any rate" {
  rate = each(10, 13, 25, 32, 52, 100, 833, 100_000)
  expect frames_of(List.filled(rate, i16(-32_768)), rate).size == 25
  expect position_of(25, rate) == rate and duration_of(25) == 1s
}

test "batches don't change the frames" (xs: List<i16>, rate: u8, batch_size: u8) {
  expect frames_of(xs, Int(rate) + 10, Int(batch_size) + 1) == frames_of(xs, Int(rate) + 10)
}

test "frames that are written in rows are those that are made one by one" (samples: List<Sample>) {
  rate = each(10, 25, 50, 75, 100)
  var plain = Framer(rate), expected = room_for(samples)
  count = plain.write_singly(samples, edit expected)
  expected.truncate(4 * count)

  var framer = Framer(rate), track = List.filled(expected.size, F32(0))
  expect 4 * framer.write(samples, edit track) == expected.size
  expect track == expected and (framer.ticks, framer.sums) == (plain.ticks, plain.sums)
}
