// A "one and a half" squat comes halfway up, and goes down again before it comes all the way.
import ../simulation/wrist { Wrist }
import ./exercises { Exercise, Performed, go, perform }
import ./guided { Plan, each_style, follow, only, squat }
import ./helpers { repetitions, tallies }

// It comes back by a share of the way, and goes out again, in these times.
data Dip { share: F64 = 0.5, back: F64 = 0.8, out: F64 = 0.8 }

fn perform_dipping(edit wrist: Wrist, exercise: Exercise, dip: Dip, count: Int) -> List<Performed> {
  List.filled_by(count, _ => {
    start = wrist.samples.size
    go(edit wrist, exercise, 1.0, exercise.out)
    far = wrist.samples.size
    go(edit wrist, exercise, -dip.share, dip.back)
    go(edit wrist, exercise, dip.share, dip.out)
    returning = wrist.samples.size
    go(edit wrist, exercise, -1.0, exercise.back)
    end = wrist.samples.size
    wrist.rest(exercise.pause)
    Performed { start, far, returning, end }
  })
}

test "each counts once, at the top, whether or not plain squats came first" {
  var wrist = each_style(180.0)
  (plain, plan) = (each(4, 0), each<Plan>([], [(0, only(:lift))]))
  performed =
    perform(edit wrist, squat, plain) + perform_dipping(edit wrist, squat, Dip {}, 8 - plain)
  wrist.rest(8.0)

  events = follow(wrist, plan).events
  expect tallies(events) is [(8, partials)] and partials <= 8 - plain
  for index, repetition in repetitions(events) {
    expect (repetition.start - performed[index].start).abs() <= 20
    expect (repetition.end - performed[index].end).abs() <= 15
  }
}
