// A "one and a half" squat comes halfway up, and goes down again before it comes all the way.
import random
import reps { Counter }
import ../simulation/wrist { Wrist }
import ./helpers/draws { draw }
import ./helpers/events { partials, repetitions, tallies }
import ./helpers/exercises { Exercise, Performed, go, perform, squat }
import ./helpers/people { anyone_standing, each_style }
import ./helpers/playing { Plan, events_of, only }
import ./helpers/survey { Miss, check, misses }

// It comes back by a share of the way, and goes out again, in these times.
data Dip { share: F64 = 0.5, back: F64 = 0.8, out: F64 = 0.8 }

fn perform_dipping(edit wrist: Wrist, exercise: Exercise, dip: Dip, count: Int) -> List<Performed> {
  List.filled_by(count, _ => {
    start = wrist.samples.size
    go(edit wrist, exercise, 1.0, exercise.out)
    far = wrist.samples.size
    go(edit wrist, exercise, -dip.share, dip.back)
    go(edit wrist, exercise, dip.share, dip.out)
    returning = wrist.samples.size
    go(edit wrist, exercise, -1.0, exercise.back)
    end = wrist.samples.size
    wrist.rest(exercise.pause)
    Performed { start, far, returning, end }
  })
}

test "each counts once, at the top, whether or not plain squats came first" {
  var wrist = each_style(180.0)
  (plain, plan) = (each(4, 0), each<Plan>([], [(0, only(:lift))]))
  performed =
    perform(edit wrist, squat, plain) + perform_dipping(edit wrist, squat, Dip {}, 8 - plain)
  wrist.rest(8.0)

  events = events_of(wrist, plan: plan)
  expect tallies(events) is [(8, reported)] and reported <= 8 - plain
  for index, repetition in repetitions(events) {
    // A straight move's time leaves out its gentle ends, but the announcement waits for the top.
    Performed { start, returning, end, .. } = performed[index]
    expect (repetition.start - start).abs() <= 20 and (returning + end) / 2 < repetition.end <= end
    var counter = Counter(wrist.rate)
    for (_, cue) in plan { _ = counter.cue(cue) }
    expect repetitions(counter.push(wrist.samples[..end])).size <= index
  }
}

test "a dip is a partial, and so is its squat if that then stays down" {
  var wrist = each_style(180.0)
  _ = perform(edit wrist, squat, 4)
  (comes_up, tally) = each((true, (8, 1)), (false, (4, 2)))
  if comes_up {
    _ = perform_dipping(edit wrist, squat, Dip {}, 1)
    _ = perform(edit wrist, squat, 3)
  } else {
    go(edit wrist, squat, 1.0, squat.out)
    go(edit wrist, squat, -0.5, 0.8)
    go(edit wrist, squat, 0.5, 0.8)
  }

  wrist.rest(8.0)
  events = events_of(wrist)
  expect tallies(events) == [tally]
  expect partials(events).all(partial => partial.shortfall is :no_return)
  expect (partials(events)[0].start - 970).abs() <= 15
}

test "anyone's lift only counts once it's back, however many dip after the set has opened" {
  set_time_limit(300s)
  expect misses(seed => try_dipping(seed, plain: 3 + seed % 2), people: 1000)
    == [102, 178, 207, 656]
}

test "and mostly if the dips begin in its opening" {
  set_time_limit(300s)
  expect misses(seed => try_dipping(seed, plain: seed % 3), people: 600)
    == [15, 70, 138, 393, 413, 419, 442, 495, 556]
}

fn try_dipping(seed: Int, plain: Int) {
  var rng = random.stream(seed, 5), wrist = anyone_standing(seed, 180.0)
  (out, back, pause) = (draw(edit rng, 1.0, 1.6), draw(edit rng, 0.9, 1.5), 2.0 * rng.float())
  meters = draw(edit rng, 0.4, 0.7) * if rng.chance(0.5) { 1.0 } else { -1.0 }
  lift = Exercise { out, back, pause, meters }
  dip = Dip {
    share: draw(edit rng, 0.4, 0.5),
    back: draw(edit rng, 0.7, 1.1),
    out: draw(edit rng, 0.7, 1.1),
  }

  performed = perform(edit wrist, lift, plain) + perform_dipping(edit wrist, lift, dip, 8 - plain)
  wrist.rest(8.0)

  events = events_of(wrist, plan: if rng.chance(0.5) { [(0, only(:lift))] } else { [] })
  [(8, partials)] = tallies(events) else fail Miss { expected: "one set of 8" }
  check(partials <= 8 - plain, "at most a partial for each dip")
  for index, repetition in repetitions(events) {
    check(repetition.end > performed[index].returning, "no repetition until its whole return")
  }
}
