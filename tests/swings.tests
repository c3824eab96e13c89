import random
import ../simulation/wrist { Style, Wrist }
import ./helpers/checks { check_counted }
import ./helpers/draws { draw }
import ./helpers/events { partials, tallies }
import ./helpers/exercises { Exercise, perform }
import ./helpers/people { anyone_standing, standing }
import ./helpers/playing { events_of }
import ./helpers/survey { misses }

const jumping_jack = Exercise { out: 0.5, back: 0.5, degrees: 160.0 }

test "brisk swings of a straight arm end with no partial" {
  var wrist = Wrist { ..standing(each(Style.all), each(false, true), 5.0), arm_meters: 0.55 }
  _ = perform(edit wrist, jumping_jack, 10)
  wrist.rest(8.0)
  expect tallies(events_of(wrist)) == [(10, 0)]
}

test "brisk swings are all counted with no partial, whichever way the watch faces" {
  set_time_limit(300s)
  expect misses(try_swings) == [2924]
}

test "swings count when their axis makes them seem short or uneven" {
  seed = each(49, 262_148, 691_462_357, 993_479_859, 1_254_297_553, 1_747_437_898)
  expect try_swings(seed) succeeds
}

fn try_swings(seed: Int) {
  var rng = random.stream(seed, 5)
  var wrist = Wrist { ..anyone_standing(seed, 5.0), arm_meters: draw(edit rng, 0.5, 0.6) }
  exercise = Exercise { ..jumping_jack, pause: draw(edit rng, 0.0, 2.0) }
  performed = perform(edit wrist, exercise, rng.between(3, 10))
  wrist.rest(15.0)
  _ = check_counted(wrist, performed)
}

test "a brisk swing that stays up is partial, whichever way the watch faces" (seed: u32) {
  var wrist = Wrist { ..anyone_standing(seed, 5.0), arm_meters: 0.55 }
  _ = perform(edit wrist, jumping_jack, 5)
  wrist.move(0.5, 160.0)
  wrist.rest(8.0)

  events = events_of(wrist)
  expect tallies(events) == [(5, 1)]
  expect partials(events)[0].shortfall is :no_return
}
