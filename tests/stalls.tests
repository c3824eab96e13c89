import ./exercises { Exercise, Stall, each_lifter, expect_counted, perform }
import ./helpers { events_of, slowings, tallies }

const bench_press = Exercise { out: 1.5, back: 1.0, pause: 0.6, meters: -0.38 }
const overhead_press = Exercise { out: 1.0, back: 1.5, pause: 1.0, meters: 0.5 }

test "a lift that stalls on its way back or out is one repetition, and is slowing" {
  seconds = each(0.5, 0.0)
  (back_stall, out_stall) =
    (Stall { share: 15.0 / 38.0, seconds, finish: 1.0 }, Stall { share: 0.4, seconds, finish: 1.2 })

  (fresh, tired) = each(
    (bench_press, Exercise { ..bench_press, back: 0.8, back_stall, pause: 1.0 }),
    (overhead_press, Exercise { ..overhead_press, out: 0.8, out_stall }),
  )

  var wrist = each_lifter()
  performed = perform(edit wrist, fresh, 5) + perform(edit wrist, tired, 3)
  wrist.rest(8.0)
  expect slowings(expect_counted(wrist, performed)).map(slowing => slowing.repetition) == [6]
}

test "a bench press that stalls and sinks again doesn't count" {
  var wrist = each_lifter()
  _ = perform(edit wrist, bench_press, 5)
  wrist.move(1.5, meters: -0.38)
  wrist.move(0.8, meters: 0.15)
  wrist.rest(0.5)
  wrist.move(1.0, meters: -0.15)
  wrist.rest(8.0)

  [(repetitions, partials)] = tallies(events_of(wrist)) else panic("there was one set")
  expect repetitions == 5 and partials >= 1
}
