import ./events { Slowing }

fn numbered(set: Int) -> Event { :slowing(Slowing { set, repetition: 1, start: 0 }) }

test "events wait for their frames, and keep their order" {
  var outbox = Outbox()
  for number, frame in [10, 12, 11] {
    outbox.add(numbered(number))
    outbox.date(frame)
  }

  expect outbox.take_before(10) == []
  expect outbox.take_before(12) == [numbered(0)]
  expect outbox.take_before(13) == [numbered(1), numbered(2)]
  expect outbox.take_before(99) == []
}
