import ./helpers/events { is_near, partials, tallies, time_of }
import ./helpers/people { ready }
import ./helpers/playing { events_of }
import ./helpers/survey { check, misses }

test "half curls are partial, and the set goes on" (seed: u32) {
  var wrist = ready(seed)
  wrist.curls(4)
  wrist.curls(3, degrees: 75.0)
  wrist.curls(2)
  wrist.rest(1.0)

  events = events_of(wrist)
  expect tallies(events) == [(6, 3)]
  expect partials(events).all(partial => partial.shortfall is :too_short)
}

test "a shallow squat is partial, though its force is much the same" {
  var wrist = ready(each(0..20))
  wrist.squats(4)
  wrist.squats(1, down: 0.9, up: 0.8, meters: 0.18)
  wrist.squats(2)
  wrist.rest(1.0)
  expect tallies(events_of(wrist)) == [(6, 1)]
}

test "a partial among the first repetitions doesn't lose them" {
  var wrist = ready(each(0..20))
  wrist.curls(2)
  wrist.curls(1, degrees: 70.0)
  wrist.curls(1)
  wrist.rest(1.0)
  expect tallies(events_of(wrist)) == [(3, 1)]
}

test "a last movement that stays out is partial" (seed: u32, is_cut_off: Bool, squats: Bool) {
  var wrist = ready(seed)
  if squats { wrist.squats(4, down: 1.25, up: 1.25) } else { wrist.curls(4) }
  if squats { wrist.move(1.25, meters: -0.45) } else { wrist.move(1.25, 130.0) }
  wrist.rest(if is_cut_off { 1.0 } else { 20.0 })

  events = events_of(wrist)
  expect tallies(events) == [(4, 1)]
  expect partials(events)[0].shortfall is :no_return
  expect is_near(time_of(partials(events)[0].start, wrist), 13s, 500ms)
}

test "a dip at the top of a curl is a partial, and not a second repetition" {
  set_time_limit(300s)
  expect misses(try_a_dip) == []
}

fn try_a_dip(seed: Int) {
  var wrist = ready(seed)
  wrist.curls(3)
  for degrees in [130.0, -60.0, 60.0, -130.0] { wrist.move(1.2, degrees) }
  wrist.rest(1.0)
  check(tallies(events_of(wrist)) == [(4, 1)], "4 repetitions and a partial")
}

test "clean sets have no partials" (seed: u32) {
  var wrist = ready(seed)
  wrist.curls(5)
  wrist.rest(15.0)
  wrist.squats(5)
  wrist.rest(15.0)
  expect tallies(events_of(wrist)) == [(5, 0), (5, 0)]
}

// These sensors sit at a slant, so that one axis barely sees the lower half of a curl.
test "half curls are noticed by a slanted sensor" {
  var wrist = ready(each(1_067_809_816, 4_014_875_825))
  wrist.curls(4)
  wrist.curls(3, degrees: 75.0)
  wrist.rest(1.0)
  expect tallies(events_of(wrist)) == [(4, 3)]
}

test "a dip that its axis makes very small or very large leaves the repetition whole" {
  var wrist = ready(each(342_942_114, 1_729_760_407, 3_617_571_325))
  wrist.curls(3)
  for degrees in [130.0, -60.0, 60.0, -130.0] { wrist.move(1.2, degrees) }
  wrist.rest(1.0)
  expect tallies(events_of(wrist)) == [(4, 1)]
}
