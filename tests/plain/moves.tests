// Finds straight moves, in which the wrist goes somewhere without turning, and measures them.
import ./bridge { Lapse }
import ./follower { Follower, Travel, reckoning_lag }
import ./spans { Expected, Fit, Spans, dot, frames_per_step, millimeters_per_moment, square_of }

// A span is taken to be a move once no better one has ended for this many steps.
const patience = 5
pub const move_delay = patience * frames_per_step

// Readings lag this many steps behind the wrist, so the first of them describe nothing.
const lag = 5

const least_millimeters: F32 = 80.0

// A move ends within this many steps of a force. It has no reading that's as far from rest as the
// strongest, which is a turn of about 60 degrees.
const longest_easing = 10
const least_force: F32 = 10.0
const most_force: F32 = 1000.0

// After this many steps, which is about 6 seconds, earlier moves say nothing of the next.
const memory = 80

// Nor does a first move that's shorter than this, which may only be getting into position.
const least_example: F32 = 160.0

// While an exercise is named, a move of up to this many steps and millimeters may only be part of a
// walk. So it says nothing of the next after this many steps.
const longest_walk_move_steps = 14
const longest_walk_move_millimeters: F32 = 400.0
const short_memory = 38

// A wrist has shifted if its resting reading has moved this far since the last fit. Its moves keep
// their bearing through a shift of up to about 24 degrees.
const least_shift: F32 = 12.0
const most_shift: F32 = 420.0

// A level fit with a lower score than this may be only a shift. It is if the wrist has since rested
// at a tilt. So it is if the latest reading is tilted, and has settled or shows as this much sway.
const poor_score: F32 = 3.0
const shift_sway: F32 = 30.0

// With no pauses, a whole cycle fits as one move that's about four times as long, and so does the
// next. After a gap, no fit may be more than this many times the usual.
const most_growth: F32 = 1.6

// These many steps before a fit show whether it set off from rest.
const run_up = 10

// A follower outlasts a hold or a pause of about 12 seconds.
const longest_idle_steps = 160

// A wrist is still while its readings stay this close to their mean. That has to last half a second
// to give a resting reading, and longer to replace a good one, since a slow push is steady too.
const stillness: F32 = 12.0
const shortest_rest = 6
const sure_rest = 18
const longest_mean = 35

// A wrist that reads this far from rest may have a new posture, and so a new error in gravity.
const new_posture: F32 = 200.0

// A wrist that's still this far from rest has shifted. After a long rest, less will do. Just after
// a gap it takes more, since no fit is there to show that a steady push was part of a move.
const least_tilt: F32 = 25.0
const long_rest = 12
const slightest_tilt: F32 = 8.0
const surest_tilt: F32 = 110.0

// A span with more sway than this, which is about 30 degrees, is a turn. But a lift may lean by
// this much for each millimeter that it goes, or that the last few went.
const most_sway: F32 = 500.0
const most_sway_per_millimeter: F32 = 2.5

// Over more than about 8 seconds, an error in gravity would outweigh a trip.
const longest_trip = 105

// A move that sets off a quarter of a second after a cue can seem to start this many frames before.
pub const most_early = 2

// A move and the one before it, if they're taken to go out and come back. It has the frame at which
// the first began, and how far the second had to go.
pub data Trip { start: Size, millimeters: [Int; 4] }

// A move runs between two frames. A level one has a distance on x, y and z, and a lift has one on
// the vertical axis. `sway` is roughly how far the wrist turned, in thousandths of a radian, and
// `force` is from its hardest push to its hardest braking, in thousandths of g. A short move is
// known not to have undone the one before it.
pub data Move {
  start: Size,
  end: Size,
  millimeters: [Int; 4],
  sway: Int,
  force: Int = 0,
  is_short: Bool = false,
  trip: Trip? = none,
} where start <= end

pub type MoveFinder {
  lifts: Search<1> = Search<1> {},
  level: Search<3> = Search<3> {},
  latest: [F32; 3] = [0.0; 3],
  pub readonly lapses: List<Lapse> = [],
}

pub fn MoveFinder.new() -> MoveFinder { MoveFinder {} }

// Takes the next step's smoothed reading, with gravity left in, and visits any moves that it
// settles. `clipped` is what was dropped from that reading as a knock.
pub inline fn MoveFinder.add(edit self, given: [F32; 3], clipped: [F32; 3], visit: fn(Move)) {
  step = @level.spans.steps
  var reading = given, length = square_of(given).sqrt()
  @lapses.retain(lapse => step <= steps_of(lapse).1 + 3)
  for lapse in copy @lapses {
    @lifts.pass(lapse)
    @level.pass(lapse)

    // The searches see the resting reading in a gap, and no move reaches across its middle.
    (first, end) = steps_of(lapse)
    if lapse.extent is :slip { continue }
    if first <= step < end {
      if @level.former is some(rest) { @level.set_rest(rest) }
      (reading, length) = (@level.rest.reading, @lifts.rest.reading[0])
    }

    if first + 3 <= step < end - 2 or step == min(first + 3, end - 1) {
      (@lifts.last_turn, @level.last_turn) = (step, step)
    }
  }

  @notice(reading, length)
  @lifts.add([length], [dot(clipped, reading) / max(length, 1.0)])
  @level.add(reading, clipped)
  if @level.heed_shift() { (@lifts.rest.steps, @level.rest.steps) = (0, 0) }
  @lifts.keep_rest()
  @level.keep_rest()
  @latest = reading
  if @lapses.any(lapse => lapse.extent is :gap and step == steps_of(lapse).1 - 1) {
    (@lifts.still.steps, @level.still.steps, @level.is_wary) = (0, 0, true)
  }

  if @lapses.any(lapse => lapse.extent is :outage and step == steps_of(lapse).1 - 1) {
    (@lifts.still.steps, @level.still.steps, @lifts.rest.steps, @level.rest.steps) = (0, 0, 0, 0)
  }

  if @lifts.better_fit() is some(fit) { @lifts.propose(fit, @turning(fit.start)) }
  if @level.better_fit() is some(fit) { @level.propose(fit, @turning(fit.start)) }
  @lifts.settle(visit)
  @level.settle(visit)
}

pub fn MoveFinder.expect_lapse(edit self, lapse: Lapse) { @lapses.push(lapse) }

pub fn MoveFinder.latest_step(self) -> Int { @level.spans.steps - 1 }

pub fn MoveFinder.is_steady(self) -> Bool { min(@lifts.still.steps, @level.still.steps) >= 3 }

// Whether there was a force at this step or the next.
pub fn MoveFinder.had_force(self, heading: Heading, step: Int) -> Bool {
  forces = if heading is :vertical { @lifts.forces } else { @level.forces }
  forces.last_items(4).any(at => at == step or at == step + 1)
}

// The first step that describes a lapse, and the first after it.
pub fn steps_of(lapse: Lapse) -> (Int, Int) { ((lapse.start + 9) / 2, (lapse.end + 9) / 2) }

pub type Heading = vertical | level

// Whether a move is known to have begun, and hasn't been visited yet.
pub inline fn MoveFinder.is_under_way(self, heading: Heading) -> Bool {
  (if heading is :vertical { @lifts.follower } else { @level.follower })?.is_under_way() else false
}

// Compares a reading with the resting one, to tell which searches are worth making.
inline fn MoveFinder.notice(edit self, reading: [F32; 3], length: F32) {
  now = @level.spans.steps
  rest = @level.rest.reading
  if (length - @lifts.rest.reading[0]).abs() > least_force { @lifts.forces.push(now) }

  // These are the squares of the reading's parts along gravity and across it, times gravity's.
  var along: F32 = 0.0
  for axis in 0..3 { along += reading[axis] * rest[axis] }
  along *= along
  across = square_of(reading) * square_of(rest) - along
  if across > least_force * least_force * square_of(rest) { @level.forces.push(now) }

  distance = square_between(reading, rest)
  if distance > new_posture * new_posture {
    @lifts.still.steps = min(@lifts.still.steps, @level.still.steps)
  }

  if distance > most_force * most_force { (@lifts.last_turn, @level.last_turn) = (now, now) }
}

// The moves that began before this frame say nothing of those after it.
pub fn MoveFinder.break_off(edit self, frame: Int, is_named: Bool) {
  step = (frame - most_early + 1) / frames_per_step + lag
  @lifts.breaks.push(Break { step, is_named })
  @level.breaks.push(Break { step, is_named })
}

// Ends the stream. Smoothing hides the end of a move that only just finished, so that's drawn out.
pub fn MoveFinder.finish(edit self, visit: fn(Move)) {
  for _ in 0..2 { @add(@latest, [0.0; 3], visit) }
  @lifts.finish(visit)
  @level.finish(visit)
}

// The sway of a wrist that turned to one side of its resting posture, and of one that rocked to
// both.
data Turning { aside: F32, around: F32 }

fn MoveFinder.turning(self, start: Size) -> Turning {
  (mean, rest) = (@level.spans.mean(start), @level.spans.rest(start))

  // Rocking reads much like a level move. But a level force adds to the reading's length, and
  // rocking doesn't, so its mean sags below gravity.
  sag = min(@lifts.spans.mean(start)[0], square_of(rest).sqrt()) - square_of(mean).sqrt()
  noise: F32 = 2.0
  Turning {
    aside: 2.0 * square_between(mean, rest).sqrt(),
    around: 4.0 * (1000.0 * max(sag - noise, 0.0)).sqrt(),
  }
}

data Mean<n> { reading: [F32; n] = [0.0; n], steps: Int = 0 }

// A span that may be a move, with the resting reading from before it and the one that it would
// leave.
data Candidate<n> {
  fit: Fit<n>,
  start: Int,
  end: Int,
  turning: Turning,
  before: [F32; n],
  mean: [F32; n],
  rest: [F32; n],
}

// What a move takes from the latest fit. `heading` is a unit vector along the follower's line.
data Manner<n> {
  heading: [F32; n] = [0.0; n],
  // What that heading was before the wrist shifted, if it has.
  bearing: [F32; n]? = none,
  rest: [F32; n] = [0.0; n],
  sway: F32 = 0.0,
  force: F32 = 0.0,
}

// The step of a cue, and whether it names an exercise.
data Break { step: Size, is_named: Bool }

// The search for one kind of move.
type Search<n> {
  spans: Spans<n> = Spans<n>.new(),
  readings: List<[F32; n]> = [],
  // The readings since the wrist last stirred, and those from when it was last still for long
  // enough.
  still: Mean<n> = Mean<n> {},
  rest: Mean<n> = Mean<n> {},
  // Whether there has been a gap since that was last sure, and what it was before a slight shift.
  is_wary: Bool = false,
  former: [F32; n]? = none,
  // The mean square of a still reading's error, on each axis. It begins at the worst that's usual.
  noise: F32 = 8.0,
  best: Candidate<n>? = none,
  // The steps of each force, the latest wide turn and the end of the latest fit.
  forces: List<Int> = [],
  last_turn: Int = 0,
  last_end: Int = lag,
  last_bend: F32 = 0.0,
  usual_millimeters: F32? = none,
  // The follower keeps to the heading of its first move.
  follower: Follower? = none,
  line: [F32; n] = [0.0; n],
  manner: Manner<n> = Manner<n> {},
  // The steps at which the last move that was reported began and ended.
  reported_from: Int = lag,
  reported_until: Int = lag,
  // Each cue, and the step at which the last fit began.
  breaks: List<Break> = [],
  last_start: Int = 0,
  last_distance: F32 = 0.0,
  // The steps of the latest gap.
  gap: (Int, Int)? = none,
  // Whether no fit has begun since, and whether it has kept the last from being taken for a stride.
  is_resuming: Bool = false,
  is_excused: Bool = false,
}

fn Search.pass(edit self, lapse: Lapse) {
  if @spans.steps != steps_of(lapse).0 { return }
  if lapse.extent is not :slip {
    (@gap, @is_resuming) = (steps_of(lapse), true)
    if @is_trusted_at(@spans.steps) { @is_excused = true }
  } else if edit @follower is some(follower) {
    follower.slip(lapse.end - lapse.start, @manner.force)
  }
}

inline fn Search.add(edit self, reading: [F32; n], clipped: [F32; n]) {
  @spans.add(@rest.reading, reading)
  @readings.push(reading)
  if edit @follower is some(follower) { follower.add(dot(reading, @line), dot(clipped, @line)) }

  has_stirred = square_between(reading, @still.reading) > stillness * stillness
  steps = if has_stirred { 1 } else { min(@still.steps + 1, longest_mean) }
  mean = toward(@still.reading, reading, 1.0 / F32(steps))
  @still = Mean<n> { reading: mean, steps }
  if steps > 10 {
    @noise += 0.05 * (square_between(reading, mean) / F32(n) - @noise)
  }
}

// Returns whether a short rest shows that the wrist has shifted.
fn Search.heed_shift(edit self) -> Bool {
  Mean { reading, steps } = @still
  least = if @is_wary {
    surest_tilt
  } else if steps < long_rest {
    least_tilt
  } else {
    slightest_tilt
  }

  is_short = shortest_rest <= steps < min(@rest.steps, sure_rest)
  if not (is_short and is_tilt(reading, @rest.reading, least)) { return false }

  is_slight = square_between(reading, @rest.reading) < surest_tilt * surest_tilt
  @former = if is_slight { @former else @rest.reading } else { none }
  true
}

fn is_tilt<n>(reading: [F32; n], rest: [F32; n], least: F32) -> Bool {
  square = square_between(reading, rest)
  change = (square_of(reading).sqrt() - square_of(rest).sqrt()).abs()
  error = if least < surest_tilt { 0.03 * square.sqrt() + 3.0 } else { 0.0 }
  square > least * least and change < max(square / 4000.0, error)
}

fn Search.keep_rest(edit self) {
  if @still.steps >= sure_rest { (@is_wary, @former) = (false, none) }
  if @still.steps >= @rest.steps.clamp(shortest_rest, sure_rest) { @rest = @still }
}

fn Search.set_rest(edit self, reading: [F32; n]) {
  @rest = Mean<n> { reading, steps: longest_mean }
  (@still, @is_wary, @former) = (@rest, false, none)
}

inline fn Search.better_fit(edit self) -> Fit<n>? {
  now = @spans.steps
  room = now - max(@last_end, @last_turn)
  if now - (@forces.last() else 0) > longest_easing or room <= patience { return none }

  usual = @usual_at(now) else 0.0
  @spans.best_fit(Expected {
    room,
    least_score: @best?.fit.shape.score else 0.0,
    // The edge of a move can look like one that's a fifth of its size.
    least_millimeters: max(least_millimeters, usual / 4.5),
    most_millimeters: if @is_resuming and usual > 0.0 {
      most_growth * usual
    } else {
      F32.max_value()
    },
    millimeters: usual,
    bend: if @is_trusted_at(now) { @last_bend } else { 0.0 },
  })
}

fn Search.usual_at(self, step: Int) -> F32? {
  if step - @last_end < memory and @is_trusted_at(step) { @usual_millimeters } else { none }
}

fn Search.is_broken_at(self, step: Int) -> Bool {
  @breaks.any(cue => @last_start < cue.step <= step)
}

fn Search.is_trusted_at(self, step: Int) -> Bool {
  is_named = @breaks.last_where(cue => cue.step <= @last_start)?.is_named else false
  may_be_walk = is_named
    and not @is_excused
    and @last_end - @last_start <= longest_walk_move_steps
    and @last_distance <= longest_walk_move_millimeters
  not @is_broken_at(step) and not (may_be_walk and step - @last_end >= short_memory)
}

fn Search.propose(edit self, fit: Fit<n>, turning: Turning) {
  // A move's mean is one more measure of the resting reading, and a good one if the move is gentle.
  trust = 0.3 / (1.0 + fit.shape.power / 900.0)
  (before, mean) = (@spans.rest(fit.start), @spans.mean(fit.start))
  rest = toward(before, mean, trust)
  @best = Candidate<n> {
    fit,
    start: max(fit.start, @last_end),
    end: @spans.steps,
    turning,
    before,
    mean,
    rest,
  }
}

inline fn Search.settle(edit self, visit: fn(Move)) {
  if @best is some(best) and best.end + patience <= @spans.steps { @settle_fit(visit) }

  is_broken = @is_broken_at(@spans.steps - 1)
  edit follower = @follower else return
  if @last_turn > @reported_until
      or @spans.steps - @reported_until > longest_idle_steps
      or is_broken {
    @stop_following(visit)
  } else if follower.ended_move(expects_fit: @best is not none) is some(travel) {
    visit(@report(travel))
  }
}

fn Search.finish(edit self, visit: fn(Move)) {
  if edit @follower is some(follower) {
    for _ in 0..reckoning_lag {
      follower.add(dot(@spans.reading(@spans.steps - 1), @line), 0.0)
    }
  }

  @settle_fit(visit)
  if edit @follower is some(follower) and follower.finish() is some(travel) {
    visit(@report(travel))
  }
}

fn Search.settle_fit(edit self, visit: fn(Move)) {
  var best = @best.take() else return
  if @middle_of(best, @readings.size) is some(middle) {
    (best, @usual_millimeters) = (middle, none)
  }

  distance = square_of(best.fit.millimeters).sqrt()
  lift = if n == 1 { max(distance, @usual_at(best.end) else 0.0) } else { 0.0 }
  if best.turning.aside > max(most_sway, most_sway_per_millimeter * lift) {
    @stop_following(visit)
    return
  }

  if n > 1 and best.fit.shape.score < poor_score {
    if is_tilt(@rest.reading, best.before, least_tilt) { return }
    is_sure = @still.steps >= 5 or best.turning.aside > shift_sway
    if is_sure and is_tilt(@readings[@readings.size - 1], best.before, least_tilt) { return }
  }

  @expect_more(best, distance)
  along = dot(best.fit.millimeters, @line)
  has_shifted = n > 1 and square_between(best.before, @manner.rest) > least_shift * least_shift
  if has_shifted or along.abs() < 0.8 * distance { @stop_following(visit) }
  if has_shifted { @reported_from = @reported_until }
  if edit @follower is some(follower) and follower.move_before(best.start) is some(travel) {
    visit(@report(travel))
  }

  // The follower may have given this move already.
  if best.start + best.end <= 2 * @reported_until { return }
  signed = if @follower is none { distance } else { distance * along.sign() }
  fit = Travel { start: max(best.start, @reported_until), end: best.end, millimeters: signed }
  heading = toward([F32(0); n], best.fit.millimeters, 1.0 / signed)
  is_recent = fit.start - @reported_until < memory
  @manner = Manner<n> {
    heading,
    bearing: if is_recent { @manner.bearing_of(heading, best.rest, has_shifted) } else { none },
    rest: best.rest,
    sway: max(best.turning.aside, best.turning.around),
    // A wave's height is the root of 8 times its mean square.
    force: (8.0 * best.fit.shape.power).sqrt(),
  }

  if edit @follower is some(follower) {
    visit(@report(follower.weigh(fit) else return))
  } else {
    @start_following(fit, best.rest)
    visit(@report(fit))
  }
}

// The move in the middle of a fit that's a whole cycle, from halfway through one return to halfway
// through the next. The wrist was then moving at the fit's start, and goes on after its end.
fn Search.middle_of(self, whole: Candidate<n>, now: Int) -> Candidate<n>? {
  (Fit { start, millimeters, shape }, end) = (whole.fit, whole.end)
  (gap_start, gap_end) = try @gap.map(gap => (gap.0 - 3, gap.1 + 3))
  if not (gap_start < start < gap_end + memory) { return none }
  distance = square_of(millimeters).sqrt()
  if now < end + 3 or start < run_up or distance < 0.8 * (@usual_at(end) else 0.0) { return none }

  heading = toward([F32(0); n], millimeters, 1.0 / distance)
  (rest, size) = (dot(whole.mean, heading), shape.power.sqrt())
  forces =
    List.filled_by(now - start + run_up, i => dot(@readings[start - run_up + i], heading) - rest)
  (before, after) = (forces[..run_up], forces[end - start + run_up..])
  seen = before[(gap_end - 3 - start + run_up).clamp(0, run_up)..]

  // The last clear force before it was the other way. If a gap hid that, the next push has to show.
  was_moving = (seen.last_where(force => force.abs() > 0.5 * size) else 0.0) < 0.0
  goes_on =
    start < gap_end + 2 and after.sum() > -2.0 * size and (after.last() else 0.0) > 0.2 * size
  if not (was_moving or goes_on) { return none }

  (first, last, way) = try quickest_part(forces[run_up..end - start + run_up])
  until = min(end, start + last + 2)
  if way < least_millimeters or until <= max(start + first, whole.start) { return none }
  fit = Fit<n> { start: start + first, millimeters: toward([F32(0); n], heading, way), shape }
  Candidate<n> { ..whole, fit, start: max(fit.start, whole.start), end: until }
}

// A cycle goes nowhere, so its move out is where its speed is above the mean. Returns the first and
// last steps of that, and how far a fit would have it go, which is a fifth further.
fn quickest_part(forces: [F32]) -> (Size, Size, F32)? {
  var speed: F32 = 0.0
  speeds = forces.map(force => {
    speed += force
    speed
  })

  mean = speeds.sum() / F32(speeds.size)
  (first, last) =
    (try speeds.find_where(each => each > mean), try speeds.find_last_where(each => each > mean))
  (first, last, speeds[first..last + 1].sum(each => each - mean) * millimeters_per_moment * 1.2)
}

fn Search.start_following(edit self, first: Travel, rest: [F32; n]) {
  @line = @manner.heading
  var follower = Follower(first, dot(rest, @line), @noise, is_level: n > 1)
  for step in first.end..@spans.steps { follower.add(dot(@spans.reading(step), @line), 0.0) }
  @follower = follower
}

// The reckoning may have gone astray by now, so a fit that it was holding is taken on trust.
fn Search.stop_following(edit self, visit: fn(Move)) {
  if @follower.take()?.held is some(fit) { visit(@report(fit)) }
}

fn Search.expect_more(edit self, move: Candidate<n>, distance: F32) {
  // The parts of a move that stalls mustn't make the next moves seem small.
  followed = if @follower is some(f) and f.is_sure() { f.last.millimeters.abs() } else { 0.0 }
  (usual, bend) = (@usual_at(move.end), @last_bend)
  @usual_millimeters = 0.7 * (usual else distance) + 0.3 * max(distance, followed)
  @last_distance = distance
  (@last_start, @last_end, @last_bend) = (move.start, move.end, move.fit.shape.bend)
  if usual is none and distance < least_example { (@usual_millimeters, @last_bend) = (none, 0.0) }

  // A gap may have left only a part of this move.
  @is_excused = false
  if @gap is some((_, end)) and move.fit.start >= end + 3 { @is_resuming = false }
  if @gap is some((first, end)) and move.end > first - 3 and move.fit.start < end + 3 {
    @is_excused = true
    (@usual_millimeters, @last_bend) = (usual, if usual is none { 0.0 } else { bend })
  }

  // Whatever seemed to be a rest during the move wasn't one.
  @set_rest(move.rest)
  @spans.set_rests(move.rest)
}

fn Search.report(edit self, travel: Travel) -> Move {
  trip = @trip_with(travel)
  (@reported_from, @reported_until) = (travel.start, travel.end)
  Move {
    start: (travel.start - lag) * frames_per_step,
    end: (travel.end - 1 - lag) * frames_per_step,
    millimeters: @manner.by_axis(travel.millimeters),
    sway: whole(@manner.sway),
    force: whole(@manner.force),
    is_short: travel.is_short,
    trip,
  }
}

// The forces of the two moves are weighed by a peak between them.
fn Search.trip_with(self, travel: Travel) -> Trip? {
  (start, end) = (@reported_from, min(travel.end, @readings.size))
  if start == @reported_until or @readings.size - start > longest_trip { return none }

  (size, far) = (F32(end - start), F32(@reported_until + travel.start - 2 * start) / 2.0)
  var moment: F32 = 0.0
  for index, reading in @readings[start..end] {
    time = F32(index) + 0.5
    force = dot(reading, @manner.heading) - dot(@manner.rest, @manner.heading)
    moment += force * min(time * (size - far), (size - time) * far)
  }

  millimeters = @manner.by_axis(moment * millimeters_per_moment / size)
  Trip { start: (start - lag) * frames_per_step, millimeters }
}

// A shift turns the sensor's axes, but the moves along the same line are still those of one set.
fn Manner.bearing_of(self, heading: [F32; n], rest: [F32; n], has_shifted: Bool) -> [F32; n]? {
  along = dot(heading, @heading)
  is_same_line = along.abs() >= 0.8 and square_between(rest, @rest) < most_shift * most_shift
  if not is_same_line or (@bearing is none and not has_shifted) { return none }
  toward([F32(0); n], @bearing else @heading, along.sign())
}

fn Manner.by_axis(self, distance: F32) -> [Int; 4] {
  var millimeters = [0; 4]
  for axis, part in (@bearing else @heading) {
    millimeters[if n == 1 { 3 } else { axis }] = whole(part * distance)
  }

  millimeters
}

fn whole(value: F32) -> Int { value.to_int() else panic("a move is finite") }

inline fn toward<n>(from: [F32; n], to: [F32; n], share: F32) -> [F32; n] {
  var between = from
  for axis in 0..n { between[axis] += share * (to[axis] - from[axis]) }
  between
}

inline fn square_between<n>(a: [F32; n], b: [F32; n]) -> F32 {
  var difference = a
  for axis in 0..n { difference[axis] -= b[axis] }
  square_of(difference)
}
