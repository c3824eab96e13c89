// Times an hour of each kind of recording, in batches of several sizes.
import reps { Counter, SampleRate }
import ../simulation/wrist { Wrist }

const hour = 3600.0
const rounds = 24

fn main() {
  time("exercise", exercise(50))
  time("exercise", exercise(800))

  var still = Wrist {}
  still.rest(hour)
  time("still", still)

  var fidgeting = Wrist {}
  fidgeting.fidget(hour)
  time("fidgeting", fidgeting)

  // This is the worst case, since nearly every frame is a turning point.
  var broken = Wrist { noise: 10_000.0 }
  broken.rest(hour)
  time("noise", broken)
}

fn exercise(rate: SampleRate) -> Wrist {
  var wrist = Wrist { rate }
  while wrist.samples.size < wrist.samples_in(hour) {
    wrist.rest(30.0)
    wrist.curls(10)
    wrist.rest(36.0)
    wrist.squats(10)
    wrist.rest(5.0)
  }

  wrist
}

// One counter takes every round, so it sees a whole day.
fn time(name: Str, wrist: Wrist) {
  for batch_size in [1, wrist.rate, wrist.samples.size] {
    var counter = Counter(wrist.rate)
    start = Clock.monotonic()
    for _ in 0..rounds {
      for batch in wrist.samples.chunks(batch_size) { _ = counter.push(batch) }
    }

    seconds = (Clock.monotonic() - start).float_seconds()
    nanoseconds = (seconds * 1e9 / F64(rounds * wrist.samples.size)).to_fixed(1)
    case = "{name} at {wrist.rate} Hz, batches of {batch_size}:".pad_end(42)
    Console.print("{case}{nanoseconds.pad_start(6)} ns a sample, {counter.repetitions} counted")
  }
}
