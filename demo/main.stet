// Counts two simulated workouts, which arrive half a second at a time as they would from a watch.
// The second follows a plan, so the app gives cues.
import reps { Counter, Cue, Event, Exercise, Sample }
import ../simulation/wrist { Wrist }

const samples_per_second = 50

fn main() {
  count_freely()
  Console.print("\nA guided workout")
  follow_plan()
}

fn count_freely() {
  var counter = Counter(samples_per_second)
  play(edit counter, workout().samples)
  show(counter.finish())
}

fn follow_plan() {
  var counter = Counter(samples_per_second), wrist = Wrist { rate: samples_per_second }
  for step in Step.all {
    show(counter.cue(step.cue()))
    Console.print("> {step.title}")
    step.perform(edit wrist)
    play(edit counter, wrist.samples)
    wrist.samples.clear()
  }

  show(counter.finish())
}

// Every 5 seconds, the radio drops the first fifth of a second of a batch.
fn play(edit counter: Counter, samples: [Sample]) {
  for index, batch in samples.chunks(samples_per_second / 2) {
    lost = if index % 10 == 9 { min(batch.size, samples_per_second / 5) } else { 0 }
    show(counter.lose(lost))
    show(counter.push(batch[lost..]))
  }
}

fn show(events: [Event]) {
  for event in events { Console.print(describe(event)) }
}

fn describe(event: Event) -> Text {
  match event {
    :set_started(set) => "Set {set.set} starts at sample {set.start}, on the {set.axis} axis"
    :repetition(rep) => "  {rep.number}: up {seconds(rep.up)}, down {seconds(rep.down)}"
    :partial(partial) => match partial.shortfall {
      :too_short => "  partial: not far enough"
      :no_return => "  partial: didn't come back"
    }
    :slowing(slowing) => "  slowing since repetition {slowing.repetition}"
    :set_ended(set) => "Set {set.set} ends: {set.repetitions} full, {set.partials} partial"
    :rest(rest) => "Rest for {seconds(rest.duration)}"
  }
}

fn seconds(duration: Duration) -> Text { "{duration.float_seconds().to_fixed(1)} s" }

fn workout() -> Wrist {
  var wrist = Wrist { rate: samples_per_second }
  wrist.fidget(15.0)
  wrist.rest(3.0)
  wrist.squats(4)
  wrist.squats(2, up: 2.0)

  wrist.rest(20.0)
  wrist.knock(wrist.samples.size - 200, 8000.0)

  wrist.curls(3)
  wrist.curls(1, degrees: 60.0)
  wrist.curls(1)
  wrist.rest(2.0)
  wrist
}

table Step | title: Str {
  squats   | "Walk to the rack, and do 4 squats"
  water    | "Take a break"
  curls    | "Do 4 curls"
  raises   | "Go straight on to 4 raises"
}

fn Step.cue(self) -> Cue {
  match self {
    :squats => :exercise(Exercise { kind: :lift, first_move: :down })
    :water => :break
    :curls | :raises => :exercise(Exercise { kind: :turn })
  }
}

// With no cues, the walks would be sets, and the raises would be partial curls.
fn Step.perform(self, edit wrist: Wrist) {
  // A set has to begin a quarter of a second or more after its cue.
  wrist.rest(0.5)
  match self {
    :squats => {
      wrist.walk(15.0)
      wrist.rest(2.0)
      wrist.squats(4)
    }
    :water => wrist.walk(20.0)
    :curls => wrist.curls(4)
    :raises => wrist.curls(4, degrees: 80.0)
  }

  wrist.rest(1.0)
}
