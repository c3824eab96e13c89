import math { pi }
import ./history { set_part }

const anything = Expected {
  start: 0,
  least_score: 0.0,
  least_millimeters: 80.0,
  millimeters: 0.0,
  bend: 0.0,
}

// The force at each step of a move on the minimum-jerk path, in thousandths of g.
fn forces(millimeters: F32, steps: Size) -> List<F32> {
  List.filled_by(steps, i => {
    (t, seconds) = ((F32(i) + 0.5) / F32(steps), F32(steps) * 0.08)
    millimeters * 60.0 * t * (1.0 - t) * (1.0 - 2.0 * t) / (seconds * seconds * 9.81)
  })
}

fn add<n>(edit history: History, rest: [F32; n], reading: [F32; n]) {
  var whole = [F32(0); 4]
  set_part(edit whole, rest)
  history.set_rest(history.steps, whole)
  set_part(edit whole, reading)
  history.add(0, 1, _ => whole)
}

fn Spans.latest_fit(edit self, history: History) -> Fit<n>? {
  @next_fit(history, history.steps - 1, history.steps, anything)
}

fn fit_of<n>(forces: [F32], rest: [F32; n], heading: [F32; n]) -> Fit<n>? {
  var spans = Spans<n> {}, history = History()
  for force in List.filled(longest_span, F32(0)) + forces {
    var reading = rest
    for axis in 0..n { reading[axis] += force * heading[axis] }
    add(edit history, rest, reading)
  }

  spans.latest_fit(history)
}

test "a lift's distance is within 5%, whatever its pace and whatever gravity reads" {
  millimeters: F32 = each(-900.0, -350.0, 350.0, 900.0)
  gravity: F32 = each(960.0, 1030.0)
  fit = fit_of(forces(millimeters, each(12..=38)), [gravity], [1.0]) else panic("it's a move")
  expect 0.95 < fit.millimeters[0] / millimeters < 1.05
}

test "a level move is shared among the axes, which leave a lift to the length" {
  rest: [F32; 3] = [600.0, 800.0, 0.0]
  fit = fit_of(forces(500.0, 20), rest, [0.8, -0.6, 0.0]) else panic("it's a move")
  for axis, part in [F32(400), -300.0, 0.0] { expect (fit.millimeters[axis] - part).abs() < 20.0 }
  expect fit_of(forces(500.0, 20), rest, [0.6, 0.8, 0.0]) is none
}

test "asking at every step, or only at the last, gives the same fit" {
  pushes = List.filled(each(0, 7, 100), F32(0)) + forces(500.0, 20)
  var eager = Spans<1> {}, lazy = Spans<1> {}, history = History(), eager_fit: Fit<1>? = none
  for push in pushes {
    add(edit history, [F32(1000)], [1000.0 + push])
    eager_fit = eager.latest_fit(history)
  }

  fit = lazy.latest_fit(history)
  expect fit is not none
  expect eager_fit == fit
}

test "a push isn't a move until it has been braked" {
  expect fit_of(forces(500.0, 30)[..each(0..=15)], [F32(1000)], [1.0]) is none
}

test "a reading that goes to a new level and stays there isn't a move" {
  turning = List.filled_by(20, i => F32(100.0 * (1.0 - (pi * F64(i) / 20.0).cos())))
  held = List.filled(each(0..30), F32(200))
  expect fit_of(turning + held, [F32(0), 0.0, 1000.0], [1.0, 0.0, 0.0]) is none
}
