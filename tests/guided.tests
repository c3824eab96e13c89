// Helpers for workouts in which the app gives cues, and the movements of the ticket's cases.
import math { tau }
import random
import reps { Counter, Cue, Direction, Event, Kind, Options, Rest }
import ../simulation/wrist { Gait, Style, Wrist }
import ./exercises { Exercise, any_pause, anyone_standing, draw, perform, standing }
import ./helpers { events_of, tallies }

pub const curl = Exercise { out: 1.0, back: 1.5, pause: 1.0, degrees: 125.0 }
pub const raise = Exercise { ..curl, degrees: 80.0 }
pub const row = Exercise { out: 1.0, back: 1.5, pause: 1.0, forward: 0.45 }
pub const press = Exercise { out: 1.0, back: 1.5, pause: 1.0, meters: 0.5 }
pub const squat = Exercise { out: 1.4, back: 1.1, pause: 1.0, meters: -0.5 }

// A perfect sensor, whose first movement begins at sample 200.
pub fn each_style(degrees: F64 = 10.0) -> Wrist {
  standing(each(Style.all), is_noisy: false, degrees)
}

// An exercise, with where it holds the forearm at first and how far the sensor is from the joint.
pub data Routine { exercise: Exercise, posture: F64, arm_meters: F64 = 0.28 }

// Anyone at all, who has been still for four seconds and is ready for this.
pub fn Routine.anyone(self, seed: Int) -> Wrist {
  Wrist { ..anyone_standing(seed, @posture), arm_meters: @arm_meters }
}

table Turn  | posture: F64 | arm_meters: F64 | least: F64 | most: F64 {
  curl      | 10.0         | 0.28            | 70.0       | 140.0
  raise     | 5.0          | 0.55            | 70.0       | 100.0
  overhead  | 5.0          | 0.55            | 110.0      | 165.0
  fly       | 175.0        | 0.55            | -70.0      | -90.0
  pushdown  | 100.0        | 0.28            | -70.0      | -100.0
  extension | 180.0        | 0.28            | -70.0      | -120.0
}

// A turn of 70 degrees or more. Some of those of 110 or more are as quick as a jumping jack.
pub fn any_turn(edit rng: random.Rng) -> Routine {
  turn = Turn.all[rng.below(Turn.all.size)]
  var exercise = Exercise { ..any_pace(edit rng), degrees: draw(edit rng, turn.least, turn.most) }
  if exercise.degrees.abs() >= 110.0 and rng.chance(0.3) {
    seconds = draw(edit rng, 0.5, 0.7)
    (exercise.out, exercise.hold, exercise.back) = (seconds, 0.0, seconds)
  }

  Routine { exercise, posture: turn.posture, arm_meters: turn.arm_meters }
}

// Half of these lean, by up to 30 degrees either way.
pub fn any_lift(edit rng: random.Rng) -> Routine {
  degrees = if rng.chance(0.5) { draw(edit rng, -30.0, 30.0) } else { 0.0 }
  exercise = Exercise { ..any_pace(edit rng), degrees, meters: any_reach(edit rng) }
  Routine { exercise, posture: 180.0 * rng.float() }
}

pub fn any_level(edit rng: random.Rng) -> Routine {
  exercise = Exercise { ..any_pace(edit rng), forward: any_reach(edit rng) }
  Routine { exercise, posture: 180.0 * rng.float() }
}

// A turn, a lift or a level movement, by turns.
pub fn any_routine(seed: Int, edit rng: random.Rng) -> Routine {
  any_of(Kind.all[seed % 3], edit rng)
}

pub fn any_of(kind: Kind, edit rng: random.Rng) -> Routine {
  match kind {
    :turn => any_turn(edit rng)
    :lift => any_lift(edit rng)
    :level => any_level(edit rng)
  }
}

pub fn any_gait(edit rng: random.Rng) -> Gait {
  (degrees, seconds) = (draw(edit rng, 10.0, 30.0), draw(edit rng, 1.0, 1.25))
  Gait { degrees, seconds, meters: draw(edit rng, 0.0, 0.03), phase: tau * rng.float() }
}

pub fn only(kind: Kind, first_move: Direction? = none) -> Cue {
  :exercise(reps.Exercise { kind, first_move })
}

// Halves of 0.7 to 2.5 seconds. One in four holds at the far end.
fn any_pace(edit rng: random.Rng) -> Exercise {
  slowest = [1.0, 1.6, 2.5][rng.below(3)]
  (out, back) = (draw(edit rng, 0.7, slowest), draw(edit rng, 0.7, slowest))
  hold = if rng.chance(0.25) { 1.5 * rng.float() } else { 0.0 }
  Exercise { out, hold, back, pause: any_pause(edit rng, 1.5) }
}

fn any_reach(edit rng: random.Rng) -> F64 {
  draw(edit rng, 0.35, 0.7) * if rng.chance(0.5) { 1.0 } else { -1.0 }
}

// Whether a set of this many is counted with no cue, when there's nothing else in the stream.
pub fn is_counted_alone(routine: Routine, seed: Int, count: Int) -> Bool {
  var wrist = routine.anyone(seed)
  _ = perform(edit wrist, routine.exercise, count)
  wrist.rest(8.0)
  tallies(events_of(wrist)) == [(count, 0)]
}

// Each cue comes with its position, and they're in order.
pub type Plan = List<(Int, Cue)>

// All of a workout's events, and those that each cue returned.
pub data Heard { events: List<Event>, at_cues: List<List<Event>> }

pub fn follow(wrist: Wrist, plan: Plan, options: Options = Options {}) -> Heard {
  var counter = Counter(wrist.rate, options), heard = Heard { events: [], at_cues: [] }, at = 0
  for (position, cue) in plan {
    heard.events.append(counter.push(wrist.samples[at..position]))
    returned = counter.cue(cue)
    heard.events.extend(returned)
    heard.at_cues.push(returned)
    at = position
  }

  heard.events.append(counter.push(wrist.samples[at..]))
  heard.events.append(counter.finish())
  heard
}

pub fn rests(events: [Event]) -> List<Rest> {
  events.filter_map(event => if event is :rest(rest) { rest } else { none })
}
