// Times 500 one-hour workouts: ten recordings, which are each played 50 times to a new counter.
// Give it a number to play them that many times instead.
import reps { Counter }
import ../simulation/gym
import ../simulation/wrist { Wrist }

fn main() {
  plays = Env.args().first()?.to_int() else 50
  recordings = List.filled_by(10, seed => gym.workout(seed, if seed % 2 == 0 { 50 } else { 100 }))
  by_second = time("in batches of a second", recordings[..8], plays, wrist => wrist.rate)
  by_sample = time("a sample at a time", recordings[8..], plays, _ => 1)
  Log.line("{(by_second + by_sample).ms()} ms in all")
}

fn time(name: Str, recordings: [Wrist], plays: Int, batch_size: fn(Wrist) -> Size) -> Duration {
  var events = 0
  start = Clock.monotonic()
  for _ in 0..plays {
    for wrist in recordings { events += play(wrist, batch_size(wrist)) }
  }

  elapsed = Clock.monotonic() - start
  Console.print("{name}: {events} events")
  Log.line("{elapsed.micros() / (plays * recordings.size)} us an hour {name}")
  elapsed
}

fn play(wrist: Wrist, batch_size: Size) -> Int {
  var counter = Counter(wrist.rate), events = 0
  for batch in wrist.samples.chunks(batch_size) { events += counter.push(batch).size }
  events + counter.finish().size
}
