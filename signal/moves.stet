// Finds straight moves, in which the wrist goes somewhere without turning, and measures them.
import hint
import masks
import ./breaks { Break }
import ./bridge { Lapse }
import ./expectation { Expectation, least_millimeters, memory }
import ./follower { trail }
import ./frames { Frames }
import ./history { History, Steps, index_of, lag, most_steps, part_of }
import ./posture { Posture, Times, longest_batch }
import ./reporter { Reporter }
import ./rows { Quad, all_four, dot_of, greater }
import ./shift { Aftermath, is_only_shift }
import ./spans { Fit, Spans, frames_per_step, millimeters_per_moment }
import ./vectors { dot, square_between, square_of, toward }

// A span is taken to be a move once no better one has ended for this many steps.
const patience = 5
pub const move_delay = patience * frames_per_step

// A move ends within this many steps of a force.
const longest_easing = 10

// These many steps before a fit show whether it set off from rest.
const run_up = 10

// A span with more sway than this, which is about 30 degrees, is a turn. But a lift may lean by
// this much for each millimeter that it goes, or that the last few went.
const most_sway: F32 = 500.0
const most_lean: F32 = 2.5

// A move that sets off a quarter of a second after a cue can seem to start this many frames before.
pub const most_early = 2

// The step that describes a frame is this many frames later.
const frame_lag = 9

// A move can seem to reach this many steps into the start of a gap, and this many into its end.
const most_run_on = 3
const most_run_up = 2

// The readings this many steps from a gap have none of its frames in them.
const clear_steps = 3

// That's 1,000 km, which no wrist comes near. Only a reckoning that had run wild could.
pub const most_measure = 1_000_000_000

pub type Measure = Int where -most_measure <= it <= most_measure

// A move and the one before it, if they're taken to go out and come back. A fit can be half as long
// again as its move when the next follows at once, but this is seldom off by a tenth. It has the
// frame at which the first began, and how far the second had to go.
pub data Trip { start: Frames, millimeters: [Measure; 4] }

// A move runs between two frames. A level one has a distance on x, y and z, and a lift has one on
// the vertical axis. `sway` is roughly how far the wrist turned, in thousandths of a radian, and
// `force` is from its hardest push to its hardest braking, in thousandths of g. A short move is
// known not to have undone the one before it.
pub data Move {
  start: Frames,
  end: Frames,
  millimeters: [Measure; 4],
  sway: Measure,
  force: Measure = 0,
  is_short: Bool = false,
  trip: Trip? = none,
} where start <= end

// A move that's being followed is `under_way` at each step until it's settled. A `lapse` comes just
// before the steps that describe it, and `stirred` is a force just before or after a gap.
pub type Progress = settled(Move) | under_way(Heading) | lapse(Lapse) | stirred(Heading)
pub type Heading = vertical | level

pub type MoveFinder {
  lifts: Search<1> = Search<1> {},
  level: Search<3> = Search<3> {},
  history: History = History(),
  posture: Posture = Posture(),
  // The lapses that the searches haven't passed yet. While there's one, they go a step at a time.
  lapses: List<Lapse> = [],
}
  claim @posture.steps <= @history.steps <= @posture.steps + patience + longest_batch
  claim @lifts.is_at(@posture.steps, @history.steps)
    and @level.is_at(@posture.steps, @history.steps)

pub spec fn MoveFinder.steps(self) -> Int { @history.steps }

pub spec fn MoveFinder.is_flushed(self) -> Bool { @history.steps <= @posture.steps + patience }

pub fn MoveFinder.new() -> MoveFinder { MoveFinder {} }

// Queues the next steps' smoothed readings, with gravity left in.
pub inline fn MoveFinder.add(edit self, first: Size, end: Size, reading: fn(Size) -> Quad) {
  proved require @is_flushed() and 0 <= end - first <= min(longest_batch, most_steps - @steps())
  claim @steps() == (old self).steps() + end - first

  @history.add(first, end, reading)
}

// Visits what the readings so far settle, each with its step. `clipped` gives what was dropped from
// a step's reading as a knock. It's only asked about steps from `first_knock` on, which has to be
// the first new one that may have had a knock.
pub inline fn MoveFinder.flush(
  edit self,
  first_knock: Size,
  clipped: fn(Size) -> Quad,
  visit: fn(Progress, Steps),
) {
  claim @is_flushed() and @steps() == (old self).steps()

  // It takes a few steps to settle a new fit, and batches are quicker.
  is_early = @history.steps - @posture.steps <= patience and first_knock >= @history.steps
  if is_early and @lifts.can_wait() and @level.can_wait() and @lapses.is_empty() { return }
  @search(first_knock, clipped, visit)
}

// A fit changes the resting reading as it's settled, so each pass ends at the first that is. A
// level one changes what the search for lifts sees, but a lift changes nothing for the level
// search.
simd fn MoveFinder.search(
  edit self,
  first_knock: Size,
  clipped: fn(Size) -> Quad,
  visit: fn(Progress, Steps),
) {
  claim @posture.steps == @history.steps and @steps() == (old self).steps()

  while @posture.steps < @history.steps {
    // Between passes, both searches have caught up with the posture.
    invariant @lifts.is_at(@posture.steps, @history.steps)
      and @level.is_at(@posture.steps, @history.steps)

    before = copy @posture
    advance(edit @posture, edit @history, edit @lifts, edit @level, edit @lapses, visit)

    from: ProofOnly<Size> = proof_only(before.steps)
    level_end = @level.seek(@history, @posture.pushes(), @posture.turns(), @posture.steps, from)
    end = @lifts.seek(@history, @posture.lifts(), @posture.turns(), level_end, from)
    if end < @posture.steps {
      @posture = before
      @posture.add(edit @history, end - before.steps)
    }

    if not (@lifts.is_idle() and @level.is_idle()) {
      has_a_say = @lifts.reporter.has_a_say() or @level.reporter.has_a_say()
      for index in (if has_a_say or first_knock < end { before.steps } else { end - 1 })..end {
        invariant @history.steps == old @history.steps and @posture.steps == end
        invariant @lifts.is_at(index, @history.steps) and @lifts.searched >= end
        invariant @level.is_at(index, @history.steps) and @level.searched >= end

        step: Steps = index
        if step >= first_knock {
          follow_knock(edit @lifts, edit @level, @history, step, clipped(step))
        }

        is_lifting =
          @lifts.settle(step + 1, edit @history, edit @posture, move => visit(:settled(move), step))
        is_pushing =
          @level.settle(step + 1, edit @history, edit @posture, move => visit(:settled(move), step))
        if is_lifting { visit(:under_way(:vertical), step) }
        if is_pushing { visit(:under_way(:level), step) }
      }
    }
  }
}

// Gives the posture its next batch of steps.
inline fn advance(
  edit posture: Posture,
  edit history: History,
  edit lifts: Search<1>,
  edit level: Search<3>,
  edit lapses: List<Lapse>,
  visit: fn(Progress, Steps),
) {
  proved require lifts.is_at(posture.steps, history.steps)
    and level.is_at(posture.steps, history.steps)
  proved require posture.steps < history.steps
  claim old posture.steps < posture.steps <= old posture.steps + longest_batch
  claim posture.steps <= history.steps and history.steps == old history.steps
  claim lifts.is_at(old posture.steps, history.steps)
    and level.is_at(old posture.steps, history.steps)

  step: Steps = posture.steps
  if lapses.is_empty() {
    posture.add(edit history, min(history.steps - step, longest_batch))
  } else {
    hint.cold_path()
    step_near_lapses(edit lapses, edit posture, edit history, edit lifts, edit level)
    visit_lapses(edit lapses, posture, progress => visit(progress, step))
  }
}

// Readings lag by more than the filter runs ahead, so no search has got near it yet.
pub fn MoveFinder.expect_lapse(edit self, lapse: Lapse) { @lapses.push(lapse) }

// The first step that describes a lapse, and the first after it.
fn steps_of(lapse: Lapse) -> (Size, Size) {
  ((lapse.start + frame_lag) / frames_per_step, (lapse.end + frame_lag) / frames_per_step)
}

// The same two steps of a gap. A fit that ends or begins within its reach may be only what it left
// of a move.
pub data GapSteps { first: Size, end: Size }

pub fn GapSteps.reach_start(self) -> Int { @first - most_run_on }

pub fn GapSteps.reach_end(self) -> Int { @end + most_run_on }

// Gives the posture one more step. A gap's made-up forces would read as a move, or as a new rest.
// So the searches see the resting reading there, and no move reaches across it.
fn step_near_lapses(
  edit lapses: List<Lapse>,
  edit posture: Posture,
  edit history: History,
  edit lifts: Search<1>,
  edit level: Search<3>,
) {
  proved require lifts.is_at(posture.steps, history.steps)
    and level.is_at(posture.steps, history.steps)
  proved require posture.steps < history.steps
  claim posture.steps == old posture.steps + 1 and history.steps == old history.steps
  claim lifts.is_at(old posture.steps, history.steps)
    and level.is_at(old posture.steps, history.steps)

  step = posture.steps
  if lapses.any(
    lapse => lapse.extent is not :slip and steps_of(lapse).0 <= step < steps_of(lapse).1
  ) {
    posture.enter_gap()
    history.set_reading(step, posture.rest)
  }

  posture.add(edit history, 1)
  for lapse in lapses {
    lifts.pass(lapse, history, step)
    level.pass(lapse, history, step)
    (first, end) = steps_of(lapse)
    wall = min(first + most_run_on, end - 1)
    if lapse.extent is not :slip and wall <= step <= max(wall, end - 1 - most_run_up) {
      posture.mark_turn()
    }

    if lapse.extent is :gap and step == end - 1 { posture.leave_gap() }
    if lapse.extent is :outage and step == end - 1 { posture.doubt() }
  }
}

// Visits what the latest step shows of each lapse, and forgets those that are past.
fn visit_lapses(edit lapses: List<Lapse>, posture: Posture, visit: fn(Progress)) {
  step = posture.steps - 1
  for lapse in lapses {
    (first, end) = steps_of(lapse)
    is_before = step == first - clear_steps + 1
    if is_before { visit(:lapse(lapse)) }

    // After an outage, the wrist may only be resting in a new posture.
    is_after = step == end + clear_steps
    is_telling = match lapse.extent {
      :slip => false
      :gap => is_before or is_after
      :outage => is_after and not posture.is_steady()
    }

    // It takes two steps to tell, since the middle of a move has no force.
    if is_telling {
      steps: u64 = if is_before { 0b011 << 61 } else { 0b110 << 61 }
      if posture.lifts().bits & steps != 0 { visit(:stirred(:vertical)) }
      if posture.pushes().bits & steps != 0 { visit(:stirred(:level)) }
    }
  }

  lapses.retain(lapse => step < steps_of(lapse).1 + clear_steps)
}

fn follow_knock(
  edit lifts: Search<1>,
  edit level: Search<3>,
  history: History,
  step: Steps,
  clipped: Quad,
) {
  proved require lifts.is_at(step, history.steps) and level.is_at(step, history.steps)
  proved require step < history.steps
  claim lifts.is_in_order(history.steps) and lifts.reporter.followed <= step + 1
  claim level.is_in_order(history.steps) and level.reporter.followed <= step + 1

  if all_four(k => clipped[k] == 0.0) { return }
  reading = history.reading(step)
  lifts.reporter.follow_knock(history, step, [dot_of(clipped, reading) / greater(reading[3], 1.0)])
  level.reporter.follow_knock(history, step, part_of<3>(clipped))
}

// The moves that began before this frame say nothing of those after it. Readings lag by more than
// the filter runs ahead, so no search has got there yet.
pub fn MoveFinder.break_off(edit self, frame: Frames, is_named: Bool) {
  step = (frame - most_early + 1) / frames_per_step + lag
  @lifts.expectation.break_off(Break { step, is_named })
  @level.expectation.break_off(Break { step, is_named })
}

// Visits the moves that would remain if the stream ended here. Smoothing hides the end of one that
// only just finished, so that's drawn out.
pub fn MoveFinder.finish(self, visit: fn(Move)) {
  proved require @is_flushed() and 0 < @steps() <= most_steps - 2

  var padded = copy self
  latest = padded.history.reading(padded.history.steps - 1)
  padded.add(0, 2, _ => latest)
  padded.search(
    padded.history.steps,
    _ => [0.0; 4],
    (progress, _) => if progress is :settled(move) { visit(move) },
  )
  padded.lifts.finish(edit padded.history, edit padded.posture, visit)
  padded.level.finish(edit padded.history, edit padded.posture, visit)
}

// The sway of a wrist that turned to one side of its resting posture, and of one that rocked to
// both.
data Turning { aside: F32, around: F32 }

fn Turning.of(mean: [F32; 3], mean_length: F32, rest: [F32; 3]) -> Turning {
  // Rocking reads much like a level move. But a level force adds to the reading's length, and
  // rocking doesn't, so its mean sags below gravity.
  sag = min(mean_length, square_of(rest).sqrt()) - square_of(mean).sqrt()
  noise: F32 = 2.0
  Turning {
    aside: 2.0 * square_between(mean, rest).sqrt(),
    around: 4.0 * (1000.0 * max(sag - noise, 0.0)).sqrt(),
  }
}

// A span that may be a move, with the resting reading from before it. `start` leaves out any
// overlap with the last move.
pub data Candidate<n> { fit: Fit<n>, start: Size, rest: Quad }

pub fn Candidate.distance(self) -> F32 { square_of(@fit.millimeters).sqrt() }

// The search for one kind of move.
type Search<n> {
  spans: Spans<n> = Spans<n>.new(),
  best: Candidate<n>? = none,
  // The step since which there has been one.
  best_since: Size = 0,
  // The step that the fits have reached.
  searched: Size = lag + patience,
  expectation: Expectation = Expectation(),
  reporter: Reporter<n> = Reporter<n>.new(),
}

// Whether it has settled all that was due by this step, out of the steps that there are.
spec fn Search.is_at(self, now: Int, steps: Int) -> Bool {
  @is_in_order(steps) and @searched >= now and @reporter.followed <= now and @is_unsettled_at(now)
}

spec fn Search.is_unsettled_at(self, now: Int) -> Bool {
  if @best is some(best) { now < best.fit.end + patience }
}

spec fn Search.is_in_order(self, steps: Int) -> Bool {
  @spans.low_summed <= @searched
    and @expectation.last_end <= @searched
    and @reporter.is_in_step()
    and (if @best is some(best) {
      best.fit.is_a_span() and best.start < best.fit.end <= min(@searched, steps)
    })
}

inline fn Search.is_idle(self) -> Bool { @best is none and not @reporter.is_following() }

inline fn Search.can_wait(self) -> Bool { @best is none and not @reporter.has_a_say() }

// Takes note of a lapse, if this step is its first.
fn Search.pass(edit self, lapse: Lapse, history: History, step: Size) {
  proved require @is_at(step, history.steps) and step <= history.steps
  claim @is_at(step, history.steps)

  (first, end) = steps_of(lapse)
  if step != first { return }
  if lapse.extent is :slip {
    @reporter.follow_slip(history, step, frames: lapse.end - lapse.start)
  } else {
    @expectation.enter_gap(GapSteps { first, end })
  }
}

inline fn Search.has_lost_track(self, posture: Posture, now: Size) -> Bool {
  proved require now <= posture.steps < now + 64

  @reporter.has_lost_track(posture, now) or now > @expectation.breaks.broken_at
}

// Looks for better fits until the best is due to be settled, but not past `limit`. Returns the step
// that it reached.
inline fn Search.seek(
  edit self,
  history: History,
  forces: Times,
  turns: Times,
  limit: Size,
  from: ProofOnly<Size>,
) -> Size {
  proved require @is_at(from, history.steps) and turns.end == forces.end
  proved require from < limit <= forces.end <= min(from + longest_batch, history.steps)
  claim from < result <= min(limit, @searched)
  claim @is_in_order(history.steps) and @is_unsettled_at(result - 1)

  worthwhile = forces.within<longest_easing>() & ~turns.within<patience>()
  loop {
    invariant @is_in_order(history.steps) and @is_unsettled_at(from) and @searched >= from
    decreases limit - @searched

    end = if @best is some(best) { min(limit, best.fit.end + patience) } else { limit }
    if end <= @searched { return end }
    left = worthwhile >> (64 - (forces.end - @searched))
    skipped = masks.first_set_bit(left)
    first = @searched + skipped
    if first >= end {
      @searched = end
      return end
    }

    // What's expected stays the same through a run of steps, unless earlier moves are forgotten.
    (expected, until) = @expectation.at(
      first,
      limit: min(end, first + masks.first_set_bit(~(left >> skipped))),
      turned_at: turns.last_before(first),
      least_score: @best?.fit.shape.score else 0.0,
    )

    @searched = until
    fit = @spans.next_fit(history, first, @searched, expected) else continue
    if @best is none { @best_since = fit.end }
    @best = Candidate<n> {
      fit,
      start: max(fit.start, @expectation.last_end),
      rest: history.rest(fit.start),
    }

    @searched = fit.end
  }
}

// Returns whether a move is still under way.
inline fn Search.settle(
  edit self,
  now: Size,
  edit history: History,
  edit posture: Posture,
  visit: fn(Move),
) -> Bool {
  proved require @is_in_order(history.steps) and @is_unsettled_at(now - 1)
  proved require @reporter.followed <= now <= @searched
    and 0 < now <= posture.steps <= history.steps
  proved require history.steps <= now + patience + longest_batch
  claim @is_at(now, history.steps)

  if @reporter.has_a_say() { @reporter.follow_up_to(history, now) }
  if (@best?.fit.end else now) + patience <= now {
    // The steps before this one may have been skipped.
    if @has_lost_track(posture, now - 1) { @reporter.stop_following(history, now, visit) }
    @settle_fit(now, edit history, edit posture, visit)
  }

  if not @reporter.is_following() { return false }
  if @has_lost_track(posture, now) {
    @reporter.stop_following(history, now, visit)
    return false
  }

  @reporter.give_ended_move(
    history,
    now,
    expects_fit: @best is not none and @best_since <= now,
    visit,
  )
  @reporter.is_under_way()
}

fn Search.finish(edit self, edit history: History, edit posture: Posture, visit: fn(Move)) {
  proved require @is_at(history.steps, history.steps) and history.steps > 0

  end = history.steps + trail
  @reporter.follow_to_end(history)
  @settle_fit(end, edit history, edit posture, visit)
  @reporter.finish(history, end, visit)
}

fn Search.settle_fit(
  edit self,
  now: Size,
  edit history: History,
  edit posture: Posture,
  visit: fn(Move),
) {
  proved require @is_in_order(history.steps) and @reporter.followed <= now <= history.steps + trail
  proved require if @best is some(best) {
    history.steps - 2 * patience - longest_batch <= best.fit.end <= now - trail
  }

  claim @is_in_order(history.steps) and @reporter.followed <= now and @best is none

  var best = @best.take() else return
  mean = history.mean(best.fit.start, best.fit.end)
  if @middle_of(best, history, min(now, history.steps), part_of<n>(mean)) is some(middle) {
    best = middle
    @expectation.forget_usual()
  }

  turning = Turning.of(part_of<3>(mean), mean[3], part_of<3>(best.rest))
  distance = best.distance()
  lift = if n == 1 { max(distance, @expectation.usual_at(best.fit.end) else 0.0) } else { 0.0 }
  if turning.aside > max(most_sway, most_lean * lift) {
    @reporter.stop_following(history, now, visit)
    return
  }

  latest = history.reading(min(now, history.steps) - 1)
  after = Aftermath { rest: posture.rest, latest, has_settled: posture.has_settled() }
  if n > 1 and is_only_shift(best.fit.shape.score, turning.aside, best.rest, after) { return }

  // A move's mean is one more measure of the resting reading, and a good one if the move is gentle.
  trust = 0.3 / (1.0 + best.fit.shape.power / 900.0)
  rest = toward(part_of<n>(best.rest), part_of<n>(mean), trust)

  // Whatever seemed to be a rest during the move wasn't one.
  posture.set_rest(rest)
  @spans.set_rests(rest)
  history.set_rests(rest)

  @expectation.learn(best, followed: @reporter.sure_millimeters())
  sway = max(turning.aside, turning.around)
  @reporter.add_fit(history, now, best, sway, rest, posture.noise[index_of<n>(0)], visit)
}

// The move in the middle of a fit that's a whole cycle, from halfway through one return to halfway
// through the next. The wrist was then moving at the fit's start, and goes on after its end.
fn Search.middle_of(
  self,
  whole: Candidate<n>,
  history: History,
  now: Size,
  mean: [F32; n],
) -> Candidate<n>? {
  proved require whole.fit.is_a_span()
  claim if result is some(part) { whole.start <= part.start < part.fit.end <= whole.fit.end }

  Fit { start, end, millimeters, shape } = whole.fit
  gap = try @expectation.gap
  if not (gap.reach_start() < start < gap.reach_end() + memory) { return none }
  distance = square_of(millimeters).sqrt()
  if now < end + 3 or start < run_up or distance < 0.8 * (@expectation.usual_at(end) else 0.0) {
    return none
  }

  heading = toward([F32(0); n], millimeters, 1.0 / distance)
  (rest, size) = (dot(mean, heading), shape.power.sqrt())
  forces = List.filled_by(
    now - start + run_up,
    i => dot(history.parts<n>(start - run_up + i), heading) - rest,
  )
  (before, after) = (forces[..run_up], forces[end - start + run_up..])
  seen = before[(gap.end - start + run_up).clamp(0, run_up)..]

  // The last clear force before it was the other way. If a gap hid that, the next push has to show.
  was_moving = (seen.last_where(force => force.abs() > 0.5 * size) else 0.0) < 0.0
  goes_on = start < gap.reach_end() + 2
    and after.sum() > -2.0 * size
    and (after.last() else 0.0) > 0.2 * size
  if not (was_moving or goes_on) { return none }

  (first, last, way) = try quickest_part(forces[run_up..end - start + run_up])
  until = min(end, start + last + 2)
  if way < least_millimeters or until <= max(start + first, whole.start) { return none }
  fit = Fit<n> {
    start: start + first,
    end: until,
    millimeters: toward([F32(0); n], heading, way),
    shape,
  }

  Candidate<n> { ..whole, fit, start: max(fit.start, whole.start) }
}

// A cycle goes nowhere, so its move out is where its speed is above the mean. Returns the first and
// last steps of that, and how far a fit would have it go, which is a fifth further.
fn quickest_part(forces: [F32]) -> (Size, Size, F32)? {
  var speed: F32 = 0.0
  speeds = forces.map(force => {
    speed += force
    speed
  })

  mean = speeds.sum() / F32(speeds.size)
  (first, last) =
    (try speeds.find_where(each => each > mean), try speeds.find_last_where(each => each > mean))
  (first, last, speeds[first..last + 1].sum(each => each - mean) * millimeters_per_moment * 1.2)
}
