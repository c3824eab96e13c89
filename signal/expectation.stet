// What the moves so far lead a search to expect of the next one, and how cues and gaps change that.
import ./breaks { Break, Breaks, no_break }
import ./candidate { Candidate }
import ./history { lag }
import ./moves { GapSteps }
import ./rows { greater }
import ./spans { Expected }

pub const least_millimeters: F32 = 80.0

// After this many steps, which is about 6 seconds, earlier moves say nothing of the next.
pub const memory = 80

// Nor does a first move that's shorter than this, which may only be getting into position.
const least_example: F32 = 160.0

// While an exercise is named, a move of up to this many steps and millimeters may only be part of a
// walk. So it says nothing of the next after this many steps.
const longest_walk_move_steps = 14
const longest_walk_move_millimeters: F32 = 400.0
const short_memory = 38

// With no pauses, a whole cycle fits as one move that's about four times as long, and so does the
// next. After a gap, no fit may be more than this many times the usual.
const most_growth: F32 = 1.6

pub type Expectation {
  // The step at which the last fit that was settled ended.
  pub readonly last_end: Size = lag,
  last_bend: F32 = 0.0,
  usual_millimeters: F32? = none,
  // From this step on, not even the last fit's bend is expected.
  trusted_until: Size = no_break,
  pub readonly breaks: Breaks = Breaks(),
  // The latest gap, and whether no fit has begun since.
  pub readonly gap: GapSteps? = none,
  is_resuming: Bool = false,
}

pub fn Expectation.new() -> Expectation { Expectation {} }

// What's expected of a span that ends with this step, given the last wide turn and the score to
// beat. It also returns the step up to which that stays the same, which is at most `limit`.
pub inline fn Expectation.at(
  self,
  step: Size,
  limit: Size,
  turned_at: Int,
  least_score: F32,
) -> (Expected, Size) {
  proved require step < limit
  claim step < result.1 <= limit and result.0.start == max(@last_end, turned_at)

  var usual: F32 = 0.0, bend: F32 = 0.0, until = limit
  if step + 1 < @trusted_until {
    (until, bend) = (min(until, @trusted_until - 1), @last_bend)
    if step + 1 < @last_end + memory {
      (until, usual) = (min(until, @last_end + memory - 1), @usual_millimeters else 0.0)
    }
  }

  expected = Expected {
    start: max(@last_end, turned_at),
    least_score,
    // The edge of a move can look like one that's a fifth of its size.
    least_millimeters: greater(least_millimeters, usual / 4.5),
    most_millimeters: if @is_resuming and usual > 0.0 {
      most_growth * usual
    } else {
      F32.max_value()
    },
    millimeters: usual,
    bend,
  }

  (expected, until)
}

// How far a move that ends at this step usually goes, if that's still known.
pub fn Expectation.usual_at(self, step: Size) -> F32? {
  if step < min(@last_end + memory, @trusted_until) { @usual_millimeters } else { none }
}

pub fn Expectation.forget_usual(edit self) { @usual_millimeters = none }

pub fn Expectation.break_off(edit self, cue: Break) {
  @breaks.add(cue)
  @trusted_until = min(@trusted_until, cue.step)
}

// What's trusted as a gap begins is trusted until the next cue.
pub fn Expectation.enter_gap(edit self, gap: GapSteps) {
  (@gap, @is_resuming) = (gap, true)
  if gap.first < @trusted_until { @trusted_until = @breaks.broken_at }
}

// Takes each fit that's settled as a move. `followed` is how far the last move surely went, since
// the parts of one that stalls mustn't make the next moves seem small.
pub fn Expectation.learn<n>(edit self, move: Candidate<n>, followed: F32) {
  claim @last_end == move.fit.end

  (usual, distance) = (@usual_at(move.fit.end), move.distance())
  @last_end = move.fit.end
  @breaks.pass_fit(move.start)
  @trusted_until = @breaks.broken_at
  if @gap is some(gap) {
    if move.fit.start >= gap.reach_end() { @is_resuming = false }

    // This may be only what the gap left of a move, so it's no example.
    if move.fit.end > gap.reach_start() and move.fit.start < gap.reach_end() {
      (@usual_millimeters, @last_bend) = (usual, if usual is none { 0.0 } else { @last_bend })
      return
    }
  }

  if @may_be_walk(move) {
    @trusted_until = min(@trusted_until, move.fit.end + short_memory)
  }

  (@usual_millimeters, @last_bend) = if usual is none and distance < least_example {
    (none, 0.0)
  } else {
    (0.7 * (usual else distance) + 0.3 * max(distance, followed), move.fit.shape.bend)
  }
}

fn Expectation.may_be_walk<n>(self, move: Candidate<n>) -> Bool {
  @breaks.is_named_at(move.start)
    and move.fit.end - move.start <= longest_walk_move_steps
    and move.distance() <= longest_walk_move_millimeters
}
