import math { pi }
import ./spans { millimeters_per_moment }

// A follower, and the lengths of the moves that it has given since it became sure.
type Trial { follower: Follower, step: Int = 0, given: List<Text> = [] }

// It has seen three repetitions of 500 mm, and a fourth has gone down.
fn Trial.new() -> Trial {
  first = Travel { start: -12, end: 0, millimeters: -500.0 }
  var trial = Trial { follower: Follower(first, rest: 1000.0, noise: 0.0, is_level: false) }
  for i in 0..6 {
    trial.fitted(if i % 2 == 0 { 500.0 } else { -500.0 })
  }

  trial.given.clear()
  trial
}

fn Trial.note(edit self, move: Travel?) {
  if move is some(travel) {
    centimeters = (travel.millimeters / 10.0).to_fixed(0)
    @given.push(if travel.is_short { "{centimeters} short" } else { centimeters })
  }
}

// Moves along half a cosine, with no fit.
fn Trial.go(edit self, millimeters: F32, steps: Size = 12) {
  hardest = millimeters * F32(pi * pi / 2.0) / (F32(steps * steps) * millimeters_per_moment)
  for i in 0..steps {
    @follower.add(1000.0 + hardest * F32((pi * (F64(i) + 0.5) / F64(steps)).cos()), 0.0)
    @step += 1
    @note(@follower.ended_move(expects_fit: false))
  }
}

fn Trial.fitted(edit self, millimeters: F32, seen: F32? = none) {
  start = @step
  @go(millimeters)
  @go(0.0, 5)
  @fit(start, seen else millimeters)
}

fn Trial.fit(edit self, start: Int, millimeters: F32) {
  @note(@follower.weigh(Travel { start, end: start + 12, millimeters }))
}

test "whole moves are given as they were fitted" {
  var trial = Trial()
  expect trial.follower.is_sure()
  trial.fitted(500.0, seen: 540.0)
  trial.fitted(-500.0, seen: -480.0)
  expect trial.given == ["54", "-48"]
}

test "two parts are one move, however the first is fitted, and a stall isn't a move" {
  var trial = Trial()
  trial.fitted(200.0, seen: each(150.0, 450.0))
  trial.go(300.0)
  trial.fit(trial.step - 23, -200.0)
  trial.go(0.0, 10)
  expect trial.given == ["50"]
}

test "a move that stops or sinks is given as far as it got" {
  var trial = Trial()
  trial.fitted(330.0, seen: 390.0)
  expect trial.given == []
  if each(false, true) { trial.go(-330.0) } else { trial.go(0.0, 25) }
  expect trial.given == ["33 short"]
}

test "after a knock, the fits are taken on trust" {
  var trial = Trial()
  trial.follower.add(1000.0, clipped: 800.0)
  trial.fitted(200.0, seen: 450.0)
  expect trial.given == ["45"]
}
