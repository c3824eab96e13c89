// Finds straight moves, in which the wrist goes somewhere without turning, and measures them.
import ./spans { Expected, Fit, Spans, frames_per_step, square_of }

// A span is taken to be a move once no better one has ended for this many steps.
const patience = 5
pub const move_delay = patience * frames_per_step

// Readings lag this many steps behind the wrist, so the first of them describe nothing.
const lag = 5

const least_millimeters: F32 = 80.0

// A move ends within this many steps of a force. It has no reading that's as far from rest as the
// strongest, which is a turn of about 60 degrees.
const longest_easing = 10
const least_force: F32 = 10.0
const most_force: F32 = 1000.0

// After this many steps, which is about 6 seconds, earlier moves say nothing of the next.
const memory = 80

// A wrist is still while its readings stay this close to their mean. That has to last half a second
// to give a resting reading, and longer to replace a good one, since a slow push is steady too.
const stillness: F32 = 12.0
const shortest_rest = 6
const sure_rest = 18
const longest_mean = 35

// A wrist that reads this far from rest may have a new posture, and so a new error in gravity.
const new_posture: F32 = 200.0

// A span with more sway than this, which is about 30 degrees, is a turn.
const most_sway: F32 = 500.0

// A move runs between two frames. A level one has a distance on x, y and z, and a lift has one on
// the vertical axis. `sway` is roughly how far the wrist turned, in thousandths of a radian.
pub data Move { start: Size, end: Size, millimeters: [Int; 4], sway: Int } where start <= end

pub type MoveFinder {
  lifts: Search<1> = Search<1> {},
  level: Search<3> = Search<3> {},
  latest: [F32; 3] = [0.0; 3],
}

pub fn MoveFinder.new() -> MoveFinder { MoveFinder {} }

// Takes the next step's smoothed reading, with gravity left in, and visits any moves that it
// settles.
pub inline fn MoveFinder.add(edit self, reading: [F32; 3], visit: fn(Move)) {
  length = square_of(reading).sqrt()
  @notice(reading, length)
  @lifts.add([length])
  @level.add(reading)
  @latest = reading

  if @lifts.better_fit() is some(fit) { @lifts.propose(fit, @turning(fit.start)) }
  if @level.better_fit() is some(fit) { @level.propose(fit, @turning(fit.start)) }
  @settle(patience, visit)
}

// Compares a reading with the resting one, to tell which searches are worth making.
inline fn MoveFinder.notice(edit self, reading: [F32; 3], length: F32) {
  now = @level.spans.steps
  rest = @level.rest.reading
  if (length - @lifts.rest.reading[0]).abs() > least_force { @lifts.last_force = now }

  // These are the squares of the reading's parts along gravity and across it, times gravity's.
  var along: F32 = 0.0
  for axis in 0..3 { along += reading[axis] * rest[axis] }
  along *= along
  across = square_of(reading) * square_of(rest) - along
  if across > least_force * least_force * square_of(rest) { @level.last_force = now }

  distance = square_between(reading, rest)
  if distance > new_posture * new_posture {
    @lifts.still.steps = min(@lifts.still.steps, @level.still.steps)
    (@lifts.rest.steps, @level.rest.steps) = (0, 0)
  }

  if distance > most_force * most_force { (@lifts.last_turn, @level.last_turn) = (now, now) }
}

// Ends the stream. Smoothing hides the end of a move that only just finished, so that's drawn out.
pub fn MoveFinder.finish(edit self, visit: fn(Move)) {
  for _ in 0..2 { @add(@latest, visit) }
  @settle(0, visit)
}

inline fn MoveFinder.settle(edit self, wait: Int, visit: fn(Move)) {
  if @lifts.settle(wait) is some(move) { visit(move) }
  if @level.settle(wait) is some(move) { visit(move) }
}

// The sway of a wrist that turned to one side of its resting posture, and of one that rocked to
// both.
data Turning { aside: F32, around: F32 }

fn MoveFinder.turning(self, start: Size) -> Turning {
  (mean, rest) = (@level.spans.mean(start), @level.spans.rest(start))

  // Rocking reads much like a level move. But a level force adds to the reading's length, and
  // rocking doesn't, so its mean sags below gravity.
  sag = min(@lifts.spans.mean(start)[0], square_of(rest).sqrt()) - square_of(mean).sqrt()
  noise: F32 = 2.0
  Turning {
    aside: 2.0 * square_between(mean, rest).sqrt(),
    around: 4.0 * (1000.0 * max(sag - noise, 0.0)).sqrt(),
  }
}

data Mean<n> { reading: [F32; n] = [0.0; n], steps: Int = 0 }

// A span that may be a move, with the resting reading that it would leave.
data Candidate<n> { fit: Fit<n>, start: Int, end: Int, turning: Turning, rest: [F32; n] }

// The search for one kind of move.
type Search<n> {
  spans: Spans<n> = Spans<n>.new(),
  // The readings since the wrist last stirred, and those from when it was last still for long
  // enough.
  still: Mean<n> = Mean<n> {},
  rest: Mean<n> = Mean<n> {},
  best: Candidate<n>? = none,
  // The steps of the latest force, the latest wide turn and the end of the latest move.
  last_force: Int = 0,
  last_turn: Int = 0,
  last_end: Int = lag,
  last_bend: F32 = 0.0,
  usual_millimeters: F32? = none,
}

inline fn Search.add(edit self, reading: [F32; n]) {
  @spans.add(@rest.reading, reading)

  has_stirred = square_between(reading, @still.reading) > stillness * stillness
  steps = if has_stirred { 1 } else { min(@still.steps + 1, longest_mean) }
  mean = toward(@still.reading, reading, 1.0 / F32(steps))
  @still = Mean<n> { reading: mean, steps }
  if steps >= @rest.steps.clamp(shortest_rest, sure_rest) {
    @rest = Mean<n> { reading: mean, steps }
  }
}

inline fn Search.better_fit(edit self) -> Fit<n>? {
  now = @spans.steps
  room = now - max(@last_end, @last_turn)
  if now - @last_force > longest_easing or room <= patience { return none }

  usual = @usual_at(now) else 0.0
  @spans.best_fit(Expected {
    room,
    least_score: @best?.fit.shape.score else 0.0,
    // The edge of a move can look like one that's a fifth of its size.
    least_millimeters: max(least_millimeters, usual / 4.0),
    millimeters: usual,
    bend: @last_bend,
  })
}

fn Search.usual_at(self, step: Int) -> F32? {
  if step - @last_end < memory { @usual_millimeters } else { none }
}

fn Search.propose(edit self, fit: Fit<n>, turning: Turning) {
  // A move's mean is one more measure of the resting reading, and a good one if the move is gentle.
  trust = 0.3 / (1.0 + fit.shape.power / 900.0)
  rest = toward(@spans.rest(fit.start), @spans.mean(fit.start), trust)
  @best = Candidate<n> { fit, start: max(fit.start, @last_end), end: @spans.steps, turning, rest }
}

inline fn Search.settle(edit self, wait: Int) -> Move? {
  if (try @best?.end) + wait > @spans.steps { return none }
  best = try @best.take()
  if best.turning.aside > most_sway { return none }
  @follow(best)
  best.move()
}

fn Search.follow(edit self, move: Candidate<n>) {
  distance = square_of(move.fit.millimeters).sqrt()
  @usual_millimeters = 0.7 * (@usual_at(move.end) else distance) + 0.3 * distance
  (@last_end, @last_bend) = (move.end, move.fit.shape.bend)

  // Whatever seemed to be a rest during the move wasn't one.
  @rest = Mean<n> { reading: move.rest, steps: longest_mean }
  @still = @rest
  @spans.set_rests(move.rest)
}

fn Candidate.move(self) -> Move {
  var millimeters = [0; 4]
  for axis, part in @fit.millimeters {
    millimeters[if n == 1 { 3 } else { axis }] = whole(part)
  }

  Move {
    start: (@start - lag) * frames_per_step,
    end: (@end - 1 - lag) * frames_per_step,
    millimeters,
    sway: whole(max(@turning.aside, @turning.around)),
  }
}

fn whole(value: F32) -> Int { value.to_int() else panic("a move is finite") }

inline fn toward<n>(from: [F32; n], to: [F32; n], share: F32) -> [F32; n] {
  var between = from
  for axis in 0..n { between[axis] += share * (to[axis] - from[axis]) }
  between
}

inline fn square_between<n>(a: [F32; n], b: [F32; n]) -> F32 {
  var difference = a
  for axis in 0..n { difference[axis] -= b[axis] }
  square_of(difference)
}
