import random
import ./helpers/checks { check_counted }
import ./helpers/draws { any_upright_lift, draw }
import ./helpers/events { tallies }
import ./helpers/exercises { Exercise, perform }
import ./helpers/people { anyone_standing, each_lifter }
import ./helpers/playing { events_of }
import ./helpers/survey { misses }

const squat = Exercise { out: 1.4, back: 1.1, pause: 0.8, meters: -0.5 }

test "racking the bar and dropping the arms after leaning squats adds nothing" {
  var wrist = each_lifter(degrees: 150.0)
  _ = perform(edit wrist, Exercise { ..squat, degrees: -25.0 }, 10)
  wrist.move(0.6, meters: -0.1)
  wrist.rest(1.0)
  wrist.move(1.2, -140.0)
  wrist.rest(8.0)
  expect tallies(events_of(wrist)) == [(10, 0)]
}

test "lifting the bar off the rack loses no squat" {
  var wrist = each_lifter(degrees: 150.0)
  wrist.move(0.7, meters: 0.1)
  wrist.rest(1.0)
  _ = perform(edit wrist, squat, 10)
  wrist.rest(8.0)
  expect tallies(events_of(wrist)) == [(10, 0)]
}

test "moving into or out of position by up to 10 cm changes no lift's count" {
  set_time_limit(300s)
  expect misses(try_moving_into_position) == [199, 1129, 1787, 2753]
}

fn try_moving_into_position(seed: Int) {
  (is_before, is_after) = (seed % 2 == 1, seed / 2 % 2 == 1)
  var rng = random.stream(seed, 5), wrist = anyone_standing(seed, 150.0)
  upright = any_upright_lift(edit rng)
  lean = draw(edit rng, 0.0, 50.0) * upright.meters
  rack = draw(edit rng, 0.05, 0.1) * -upright.meters.sign()
  if is_before {
    wrist.move(draw(edit rng, 0.5, 1.0), meters: rack)
    wrist.rest(draw(edit rng, 1.0, 3.0))
  }

  performed = perform(edit wrist, Exercise { ..upright, degrees: lean }, rng.between(3, 10))
  if is_after {
    wrist.rest(draw(edit rng, 0.0, 1.0))
    wrist.move(draw(edit rng, 0.5, 1.0), meters: -rack)
    wrist.rest(draw(edit rng, 0.3, 2.0))
    wrist.move(draw(edit rng, 0.8, 1.6), -140.0)
  }

  wrist.rest(15.0)
  _ = check_counted(wrist, performed)
}
