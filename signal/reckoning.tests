import math { pi }

// Follows a move along half a cosine, with a sensor that reads 1000 at rest.
fn Reckoning.follow(edit self, millimeters: F32, steps: Size) {
  hardest = millimeters * F32(pi * pi / 2.0) / (F32(steps * steps) * millimeters_per_moment)
  for i in 0..steps {
    @advance(1000.0 + hardest * F32((pi * (F64(i) + 0.5) / F64(steps)).cos()))
  }
}

test "a move's distance is within 1%, and it ends at a standstill" {
  millimeters: F32 = each(-900.0, 150.0)
  var reckoning = Reckoning(rest: 1000.0, noise: 0.0, last_move: 0.0)
  reckoning.follow(millimeters, each(8..=40))
  expect 0.99 < reckoning.gone() / millimeters < 1.01
  expect reckoning.speed().abs() < 0.01
}

test "standing still corrects a wrong gravity and a wrong speed" {
  var reckoning = Reckoning(rest: 1003.0, noise: 4.0, last_move: 0.0)
  reckoning.advance(1200.0)
  for _ in 0..40 {
    reckoning.advance(1000.0)
    reckoning.stand_still()
  }

  expect (reckoning.rest() - 1000.0).abs() < 0.3 and reckoning.speed().abs() < 0.5
}

test "coming back corrects them too, in a set with no pauses" {
  var reckoning = Reckoning(rest: 1003.0, noise: 4.0, last_move: -500.0)
  reckoning.advance(1200.0)
  for i in 0..6 {
    reckoning.follow(if i % 2 == 0 { 500.0 } else { -500.0 }, 15)
    reckoning.come_back(reckoning.before() + reckoning.gone())
    reckoning.end_move(reckoning.gone(), is_same_way: false)
  }

  reckoning.follow(200.0, 10)
  expect (reckoning.before() + reckoning.gone() + 300.0).abs() < 30.0
  expect reckoning.error() < 50.0
  reckoning.doubt()
  expect reckoning.error() > 400.0
}

test "two moves the same way are one" {
  var reckoning = Reckoning(rest: 1000.0, noise: 0.0, last_move: 200.0)
  reckoning.follow(300.0, 12)
  reckoning.end_move(reckoning.gone(), is_same_way: true)
  expect (reckoning.before() - 500.0).abs() < 5.0 and reckoning.gone() == 0.0
}
