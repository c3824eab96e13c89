// Helpers for workouts in which the app gives cues, and the movements of the ticket's cases.
import reps { Counter, Cue, Event, Options, Rest }
import ../simulation/wrist { Style, Wrist }
import ./exercises { Exercise, standing }

pub const curl = Exercise { out: 1.0, back: 1.5, pause: 1.0, degrees: 125.0 }
pub const squat = Exercise { out: 1.4, back: 1.1, pause: 1.0, meters: -0.5 }

// A perfect sensor, whose first movement begins at sample 200.
pub fn each_style(degrees: F64 = 10.0) -> Wrist {
  standing(each(Style.all), is_noisy: false, degrees)
}

// Each cue comes with its position, and they're in order.
pub type Plan = List<(Int, Cue)>

// All of a workout's events, and those that each cue returned.
pub data Heard { events: List<Event>, at_cues: List<List<Event>> }

pub fn follow(wrist: Wrist, plan: Plan, options: Options = Options {}) -> Heard {
  var counter = Counter(wrist.rate, options), heard = Heard { events: [], at_cues: [] }, at = 0
  for (position, cue) in plan {
    heard.events.append(counter.push(wrist.samples[at..position]))
    returned = counter.cue(cue)
    heard.events.extend(returned)
    heard.at_cues.push(returned)
    at = position
  }

  heard.events.append(counter.push(wrist.samples[at..]))
  heard.events.append(counter.finish())
  heard
}

pub fn rests(events: [Event]) -> List<Rest> {
  events.filter_map(event => if event is :rest(rest) { rest } else { none })
}
