// A span of readings that fits a straight move, but may yet turn out to be something else.
import ./history { part_of }
import ./posture { Posture }
import ./rows { Quad }
import ./shift { Aftermath, is_only_shift }
import ./spans { Fit }
import ./vectors { square_between, square_of, toward }

// A span with more sway than this, which is about 30 degrees, is a turn. But a lift may lean by
// this much for each millimeter that it goes, or that the last few went.
const most_sway: F32 = 500.0
const most_sway_per_millimeter: F32 = 2.5

// A span that may be a move, with the resting reading from before it. `start` leaves out any
// overlap with the last move.
pub data Candidate<n> { fit: Fit<n>, start: Size, rest: Quad }

pub fn Candidate.distance(self) -> F32 { square_of(@fit.millimeters).sqrt() }

// The sway of a wrist that turned to one side of its resting posture, and of one that rocked to
// both.
pub data Turning { aside: F32, around: F32 }

pub fn Turning.of(mean: [F32; 3], mean_length: F32, rest: [F32; 3]) -> Turning {
  // Rocking reads much like a level move. But a level force adds to the reading's length, and
  // rocking doesn't, so its mean sags below gravity.
  sag = min(mean_length, square_of(rest).sqrt()) - square_of(mean).sqrt()
  noise: F32 = 2.0
  Turning {
    aside: 2.0 * square_between(mean, rest).sqrt(),
    around: 4.0 * (1000.0 * max(sag - noise, 0.0)).sqrt(),
  }
}

pub fn Turning.sway(self) -> F32 { max(@aside, @around) }

// `usual` is how far the last few moves went, if that's known.
pub fn Candidate.is_turn(self, turning: Turning, usual: F32?) -> Bool {
  lift = if n == 1 { max(@distance(), usual else 0.0) } else { 0.0 }
  turning.aside > max(most_sway, most_sway_per_millimeter * lift)
}

// Only a level fit can be. `latest` is the reading at which it's settled.
pub inline fn Candidate.is_shift(self, turning: Turning, posture: Posture, latest: Quad) -> Bool {
  after = Aftermath { rest: posture.rest, latest, has_settled: posture.has_settled() }
  n > 1 and is_only_shift(@fit.shape.score, turning.aside, @rest, after)
}

// A move's mean is one more measure of the resting reading, and a good one if the move is gentle.
pub fn Candidate.rest_after(self, mean: Quad) -> [F32; n] {
  trust = 0.3 / (1.0 + @fit.shape.power / 900.0)
  toward(part_of<n>(@rest), part_of<n>(mean), trust)
}
