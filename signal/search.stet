// The search for one kind of straight move. It keeps the best fit until no better one is likely,
// and then settles whether that was a move. `n` is 1 for lifts, and 3 for level moves.
import masks
import ./breaks { Break }
import ./bridge { Lapse }
import ./candidate { Candidate, Turning }
import ./expectation { Expectation }
import ./follower { reckoning_lag }
import ./history { History, index_of, lag, part_of }
import ./moves { GapSteps, Move, steps_of }
import ./posture { Posture, Times, longest_batch }
import ./reporter { Reporter }
import ./rows { Quad }
import ./spans { Spans }
import ./whole_cycle { middle_of }

// A span is taken to be a move once no better one has ended for this many steps.
pub const patience = 5

// A move ends within this many steps of a force.
const longest_easing = 10

pub type Search<n> {
  spans: Spans<n> = Spans<n>.new(),
  pub readonly reporter: Reporter<n> = Reporter<n>.new(),
  best: Candidate<n>? = none,
  // The step since which there has been one.
  best_since: Size = 0,
  // The step that the fits have reached.
  pub readonly searched: Size = lag + patience,
  expectation: Expectation = Expectation(),
}

// Whether it has settled all that was due by this step, out of the steps that there are.
pub spec fn Search.is_at(self, now: Int, steps: Int) -> Bool {
  @is_in_order(steps) and @searched >= now and @reporter.followed <= now and @is_unsettled_at(now)
}

// Whether its fits have reached this step, with nothing due before it.
pub spec fn Search.has_sought_to(self, end: Int) -> Bool {
  @searched >= end and @is_unsettled_at(end - 1)
}

spec fn Search.is_unsettled_at(self, now: Int) -> Bool {
  if @best is some(best) { now < best.fit.end + patience }
}

pub spec fn Search.is_in_order(self, steps: Int) -> Bool {
  @spans.low_summed <= @searched
    and @expectation.last_end <= @searched
    and @reporter.is_in_step()
    and (if @best is some(best) {
      best.fit.is_a_span() and best.start < best.fit.end <= min(@searched, steps)
    })
}

pub fn Search.new() -> Search<n> { Search<n> {} }

pub inline fn Search.is_idle(self) -> Bool { @best is none and not @reporter.is_following() }

pub inline fn Search.can_wait(self) -> Bool { @best is none and not @reporter.has_a_say() }

pub fn Search.break_off(edit self, cue: Break) { @expectation.break_off(cue) }

pub inline fn Search.follow_knock(edit self, history: History, step: Size, clipped: [F32; n]) {
  proved require @is_in_order(history.steps) and @reporter.followed <= step <= history.steps
  claim @is_in_order(history.steps) and @reporter.followed <= step + 1

  @reporter.follow_knock(history, step, clipped)
}

// Takes note of a lapse, if this step is its first.
pub fn Search.pass(edit self, lapse: Lapse, history: History, step: Size) {
  proved require @is_at(step, history.steps) and step <= history.steps
  claim @is_at(step, history.steps)

  (first, end) = steps_of(lapse)
  if step != first { return }
  if lapse.extent is :slip {
    @reporter.follow_slip(history, step, frames: lapse.end - lapse.start)
  } else {
    @expectation.enter_gap(GapSteps { first, end })
  }
}

inline fn Search.has_lost_track(self, posture: Posture, now: Size) -> Bool {
  proved require now <= posture.steps < now + 64

  @reporter.has_lost_track(posture, now) or now > @expectation.breaks.broken_at
}

// Looks for better fits until the best is due to be settled, but not past `limit`. Returns the step
// that it reached.
pub inline fn Search.seek(
  edit self,
  history: History,
  forces: Times,
  turns: Times,
  limit: Size,
  from: ProofOnly<Size>,
) -> Size {
  proved require @is_at(from, history.steps) and turns.end == forces.end
  proved require from < limit <= forces.end <= min(from + longest_batch, history.steps)
  claim from < result <= min(limit, @searched)
  claim @is_in_order(history.steps) and @is_unsettled_at(result - 1)

  worthwhile = forces.within<longest_easing>() & ~turns.within<patience>()
  loop {
    invariant @is_in_order(history.steps) and @is_unsettled_at(from) and @searched >= from
    decreases limit - @searched

    end = if @best is some(best) { min(limit, best.fit.end + patience) } else { limit }
    if end <= @searched { return end }
    left = worthwhile >> (64 - (forces.end - @searched))
    skipped = masks.first_set_bit(left)
    first = @searched + skipped
    if first >= end {
      @searched = end
      return end
    }

    // What's expected stays the same through a run of steps, unless earlier moves are forgotten.
    (expected, until) = @expectation.at(
      first,
      limit: min(end, first + masks.first_set_bit(~(left >> skipped))),
      turned_at: turns.last_before(first),
      least_score: @best?.fit.shape.score else 0.0,
    )

    @searched = until
    fit = @spans.next_fit(history, first, @searched, expected) else continue
    if @best is none { @best_since = fit.end }
    @best = Candidate<n> {
      fit,
      start: max(fit.start, @expectation.last_end),
      rest: history.rest(fit.start),
    }

    @searched = fit.end
  }
}

// Returns whether a move is still under way.
pub inline fn Search.settle(
  edit self,
  now: Size,
  edit history: History,
  edit posture: Posture,
  visit: fn(Move),
) -> Bool {
  proved require @is_in_order(history.steps) and @is_unsettled_at(now - 1)
  proved require @reporter.followed <= now <= @searched
    and 0 < now <= posture.steps <= history.steps
  proved require history.steps <= now + patience + longest_batch
  claim @is_at(now, history.steps)

  if @reporter.has_a_say() { @reporter.follow_up_to(history, now) }
  if (@best?.fit.end else now) + patience <= now {
    // The steps before this one may have been skipped.
    if @has_lost_track(posture, now - 1) { @reporter.stop_following(history, now, visit) }
    @settle_fit(now, edit history, edit posture, visit)
  }

  if not @reporter.is_following() { return false }
  if @has_lost_track(posture, now) {
    @reporter.stop_following(history, now, visit)
    return false
  }

  @reporter.give_ended_move(
    history,
    now,
    expects_fit: @best is not none and @best_since <= now,
    visit,
  )
  @reporter.is_under_way()
}

pub fn Search.finish(edit self, edit history: History, edit posture: Posture, visit: fn(Move)) {
  proved require @is_at(history.steps, history.steps) and history.steps > 0

  end = history.steps + reckoning_lag
  @reporter.follow_to_end(history)
  @settle_fit(end, edit history, edit posture, visit)
  @reporter.finish(history, end, visit)
}

// Makes a move of the best fit, unless it was a turn or a shift.
fn Search.settle_fit(
  edit self,
  now: Size,
  edit history: History,
  edit posture: Posture,
  visit: fn(Move),
) {
  proved require @is_in_order(history.steps)
    and @reporter.followed <= now <= history.steps + reckoning_lag
  proved require if @best is some(best) {
    history.steps - 2 * patience - longest_batch <= best.fit.end <= now - reckoning_lag
  }

  claim @is_in_order(history.steps) and @reporter.followed <= now and @best is none

  found = @best.take() else return
  (mean, seen) = (history.mean(found.fit.start, found.fit.end), min(now, history.steps))
  best = @cut_down(found, mean, history, seen)
  turning = Turning.of(part_of<3>(mean), mean[3], part_of<3>(best.rest))
  if best.is_turn(turning, usual: @expectation.usual_at(best.fit.end)) {
    @reporter.stop_following(history, now, visit)
    return
  }

  if best.is_shift(turning, posture, latest: history.reading(seen - 1)) { return }

  rest = best.rest_after(mean)
  @reset_rest(rest, edit history, edit posture)
  @expectation.learn(best, followed: @reporter.sure_millimeters())
  @reporter.add_fit(history, now, best, turning.sway(), rest, posture.noise[index_of<n>(0)], visit)
}

// If a fit turns out to be a whole cycle, the usual distance may be a whole cycle's too.
inline fn Search.cut_down(
  edit self,
  found: Candidate<n>,
  mean: Quad,
  history: History,
  now: Size,
) -> Candidate<n> {
  proved require found.fit.is_a_span()

  middle = middle_of(found, part_of<n>(mean), @expectation, history, now) else return found
  @expectation.forget_usual()
  middle
}

// Whatever seemed to be a rest during a move wasn't one.
inline fn Search.reset_rest(
  edit self,
  rest: [F32; n],
  edit history: History,
  edit posture: Posture,
) {
  posture.set_rest(rest)
  @spans.set_rests(rest)
  history.set_rests(rest)
}
