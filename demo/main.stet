// Counts a simulated workout, which arrives half a second at a time as it would from a watch.
import reps { Counter, Event }
import ../simulation/wrist { Wrist }

const samples_per_second = 50

fn main() {
  var counter = Counter(samples_per_second)
  for batch in workout().samples.chunks(samples_per_second / 2) {
    for event in counter.push(batch) { Console.print(describe(event)) }
  }

  for event in counter.finish() { Console.print(describe(event)) }
}

fn describe(event: Event) -> Text {
  match event {
    :set_started(set) => "Set {set.set} starts at sample {set.start}, on the {set.axis} axis"
    :repetition(rep) => "  {rep.number}: up {seconds(rep.up)}, down {seconds(rep.down)}"
    :partial(partial) => match partial.shortfall {
      :too_short => "  partial: not far enough"
      :no_return => "  partial: didn't come back"
    }
    :slowing(slowing) => "  slowing since repetition {slowing.repetition}"
    :set_ended(set) => "Set {set.set} ends: {set.repetitions} full, {set.partials} partial"
    :rest(rest) => "Rest for {seconds(rest.duration)}"
  }
}

fn seconds(duration: Duration) -> Text { "{duration.float_seconds().to_fixed(1)} s" }

fn workout() -> Wrist {
  var wrist = Wrist { rate: samples_per_second }
  wrist.fidget(15.0)
  wrist.rest(3.0)
  wrist.squats(4)
  wrist.squats(2, up: 2.0)

  wrist.rest(20.0)
  wrist.knock(wrist.samples.size - 200, 8000.0)

  wrist.curls(3)
  wrist.curls(1, degrees: 60.0)
  wrist.curls(1)
  wrist.rest(2.0)
  wrist
}
