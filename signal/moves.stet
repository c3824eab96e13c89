// Finds straight moves, in which the wrist goes somewhere without turning, and measures them.
//
// This module keeps the readings, the posture and the two searches in step, also across a loss.
// search.stet finds and settles the fits, and reporter.stet makes moves of them.
import hint
import ./breaks { Break }
import ./bridge { Lapse }
import ./frames { Frames }
import ./history { History, Steps, lag, most_steps, part_of }
import ./posture { Posture, longest_batch }
import ./rows { Quad, all_four, dot_of, greater }
import ./search { Search, patience }
import ./spans { frames_per_step }

// A move is settled about this many frames after its end.
pub const move_delay = patience * frames_per_step

// A move that sets off a quarter of a second after a cue can seem to start this many frames before.
pub const most_early = 2

// The step that describes a frame is this many frames later.
const frame_lag = 9

// A move can seem to reach this many steps into the start of a gap, and this many into its end.
const most_run_on = 3
const most_run_up = 2

// The readings this many steps from a gap have none of its frames in them.
const clear_steps = 3

// That's 1,000 km, which no wrist comes near. Only a reckoning that had run wild could.
pub const most_measure = 1_000_000_000

pub type Measure = Int where -most_measure <= it <= most_measure

// A move and the one before it, if they're taken to go out and come back. A fit can be half as long
// again as its move when the next follows at once, but this is seldom off by a tenth. It has the
// frame at which the first began, and how far the second had to go.
pub data Trip { start: Frames, millimeters: [Measure; 4] }

// A move runs between two frames. A level one has a distance on x, y and z, and a lift has one on
// the vertical axis. `sway` is roughly how far the wrist turned, in thousandths of a radian, and
// `force` is from its hardest push to its hardest braking, in thousandths of g. A short move is
// known not to have undone the one before it.
pub data Move {
  start: Frames,
  end: Frames,
  millimeters: [Measure; 4],
  sway: Measure,
  force: Measure = 0,
  is_short: Bool = false,
  trip: Trip? = none,
} where start <= end

// A move that's being followed is `under_way` at each step until it's settled. A `lapse` comes just
// before the steps that describe it, and `stirred` is a force just before or after a gap.
pub type Progress = settled(Move) | under_way(Heading) | lapse(Lapse) | stirred(Heading)
pub type Heading = vertical | level

pub type MoveFinder {
  lifts: Search<1> = Search<1>.new(),
  level: Search<3> = Search<3>.new(),
  history: History = History(),
  posture: Posture = Posture(),
  // The lapses that the searches haven't passed yet. While there's one, they go a step at a time.
  lapses: List<Lapse> = [],
}
  claim @posture.steps <= @history.steps <= @posture.steps + patience + longest_batch
  claim @lifts.is_at(@posture.steps, @history.steps)
    and @level.is_at(@posture.steps, @history.steps)

pub spec fn MoveFinder.steps(self) -> Int { @history.steps }

pub spec fn MoveFinder.is_flushed(self) -> Bool { @history.steps <= @posture.steps + patience }

pub fn MoveFinder.new() -> MoveFinder { MoveFinder {} }

// Queues the next steps' smoothed readings, with gravity left in.
pub inline fn MoveFinder.add(edit self, first: Size, end: Size, reading: fn(Size) -> Quad) {
  proved require @is_flushed() and 0 <= end - first <= min(longest_batch, most_steps - @steps())
  claim @steps() == (old self).steps() + end - first

  @history.add(first, end, reading)
}

// Visits what the readings so far settle, each with its step. `clipped` gives what was dropped from
// a step's reading as a knock. It's only asked about steps from `first_knock` on, which has to be
// the first new one that may have had a knock.
pub inline fn MoveFinder.flush(
  edit self,
  first_knock: Size,
  clipped: fn(Size) -> Quad,
  visit: fn(Progress, Steps),
) {
  claim @is_flushed() and @steps() == (old self).steps()

  // It takes a few steps to settle a new fit, and batches are quicker.
  is_early = @history.steps - @posture.steps <= patience and first_knock >= @history.steps
  if is_early and @lifts.can_wait() and @level.can_wait() and @lapses.is_empty() { return }
  @search(first_knock, clipped, visit)
}

// A fit changes the resting reading as it's settled, so each pass ends at the first that is. A
// level one changes what the search for lifts sees, but a lift changes nothing for the level
// search.
simd fn MoveFinder.search(
  edit self,
  first_knock: Size,
  clipped: fn(Size) -> Quad,
  visit: fn(Progress, Steps),
) {
  claim @posture.steps == @history.steps and @steps() == (old self).steps()

  while @posture.steps < @history.steps {
    // Between passes, both searches have caught up with the posture.
    invariant @lifts.is_at(@posture.steps, @history.steps)
      and @level.is_at(@posture.steps, @history.steps)

    before = copy @posture
    advance(edit @posture, edit @history, edit @lifts, edit @level, edit @lapses, visit)

    from: ProofOnly<Size> = proof_only(before.steps)
    level_end = @level.seek(@history, @posture.pushes(), @posture.turns(), @posture.steps, from)
    end = @lifts.seek(@history, @posture.lifts(), @posture.turns(), level_end, from)
    if end < @posture.steps {
      @posture = before
      @posture.add(edit @history, end - before.steps)
    }

    settle_steps(
      edit @posture,
      edit @history,
      edit @lifts,
      edit @level,
      before.steps,
      first_knock,
      clipped,
      visit,
    )
  }
}

// Settles what's due at each step, from this one up to the posture's latest.
inline fn settle_steps(
  edit posture: Posture,
  edit history: History,
  edit lifts: Search<1>,
  edit level: Search<3>,
  from: Size,
  first_knock: Size,
  clipped: fn(Size) -> Quad,
  visit: fn(Progress, Steps),
) {
  proved require from < posture.steps <= history.steps <= from + patience + longest_batch
  proved require lifts.is_at(from, history.steps) and lifts.has_sought_to(posture.steps)
  proved require level.is_at(from, history.steps) and level.has_sought_to(posture.steps)
  claim posture.steps == old posture.steps and history.steps == old history.steps
  claim lifts.is_at(posture.steps, history.steps) and level.is_at(posture.steps, history.steps)

  if lifts.is_idle() and level.is_idle() { return }
  end = posture.steps
  has_a_say = lifts.reporter.has_a_say() or level.reporter.has_a_say()
  for index in (if has_a_say or first_knock < end { from } else { end - 1 })..end {
    // No step is added here, and both searches are settled up to this one.
    invariant history.steps == old history.steps and posture.steps == end
    invariant lifts.is_at(index, history.steps) and lifts.searched >= end
    invariant level.is_at(index, history.steps) and level.searched >= end

    step: Steps = index
    if step >= first_knock {
      follow_knock(edit lifts, edit level, history, step, clipped(step))
    }

    is_lifting =
      lifts.settle(step + 1, edit history, edit posture, move => visit(:settled(move), step))
    is_pushing =
      level.settle(step + 1, edit history, edit posture, move => visit(:settled(move), step))
    if is_lifting { visit(:under_way(:vertical), step) }
    if is_pushing { visit(:under_way(:level), step) }
  }
}

// Gives the posture its next batch of steps.
inline fn advance(
  edit posture: Posture,
  edit history: History,
  edit lifts: Search<1>,
  edit level: Search<3>,
  edit lapses: List<Lapse>,
  visit: fn(Progress, Steps),
) {
  proved require lifts.is_at(posture.steps, history.steps)
    and level.is_at(posture.steps, history.steps)
  proved require posture.steps < history.steps
  claim old posture.steps < posture.steps <= old posture.steps + longest_batch
  claim posture.steps <= history.steps and history.steps == old history.steps
  claim lifts.is_at(old posture.steps, history.steps)
    and level.is_at(old posture.steps, history.steps)

  step: Steps = posture.steps
  if lapses.is_empty() {
    posture.add(edit history, min(history.steps - step, longest_batch))
  } else {
    hint.cold_path()
    step_near_lapses(edit lapses, edit posture, edit history, edit lifts, edit level)
    visit_lapses(edit lapses, posture, progress => visit(progress, step))
  }
}

// Readings lag by more than the filter runs ahead, so no search has got near it yet.
pub fn MoveFinder.expect_lapse(edit self, lapse: Lapse) { @lapses.push(lapse) }

// The first step that describes a lapse, and the first after it.
pub fn steps_of(lapse: Lapse) -> (Size, Size) {
  ((lapse.start + frame_lag) / frames_per_step, (lapse.end + frame_lag) / frames_per_step)
}

// The same two steps of a gap. A fit that ends or begins within its reach may be only what it left
// of a move.
pub data GapSteps { first: Size, end: Size }

pub fn GapSteps.reach_start(self) -> Int { @first - most_run_on }

pub fn GapSteps.reach_end(self) -> Int { @end + most_run_on }

// Gives the posture one more step. A gap's made-up forces would read as a move, or as a new rest.
// So the searches see the resting reading there, and no move reaches across it.
fn step_near_lapses(
  edit lapses: List<Lapse>,
  edit posture: Posture,
  edit history: History,
  edit lifts: Search<1>,
  edit level: Search<3>,
) {
  proved require lifts.is_at(posture.steps, history.steps)
    and level.is_at(posture.steps, history.steps)
  proved require posture.steps < history.steps
  claim posture.steps == old posture.steps + 1 and history.steps == old history.steps
  claim lifts.is_at(old posture.steps, history.steps)
    and level.is_at(old posture.steps, history.steps)

  step = posture.steps
  if lapses.any(
    lapse => lapse.extent is not :slip and steps_of(lapse).0 <= step < steps_of(lapse).1
  ) {
    posture.enter_gap()
    history.set_reading(step, posture.rest)
  }

  posture.add(edit history, 1)
  for lapse in lapses {
    lifts.pass(lapse, history, step)
    level.pass(lapse, history, step)
    (first, end) = steps_of(lapse)
    wall = min(first + most_run_on, end - 1)
    if lapse.extent is not :slip and wall <= step <= max(wall, end - 1 - most_run_up) {
      posture.mark_turn()
    }

    if lapse.extent is :gap and step == end - 1 { posture.leave_gap() }
    if lapse.extent is :outage and step == end - 1 { posture.doubt() }
  }
}

// Visits what the latest step shows of each lapse, and forgets those that are past.
fn visit_lapses(edit lapses: List<Lapse>, posture: Posture, visit: fn(Progress)) {
  step = posture.steps - 1
  for lapse in lapses {
    (first, end) = steps_of(lapse)
    is_before = step == first - clear_steps + 1
    if is_before { visit(:lapse(lapse)) }

    // After an outage, the wrist may only be resting in a new posture.
    is_after = step == end + clear_steps
    is_telling = match lapse.extent {
      :slip => false
      :gap => is_before or is_after
      :outage => is_after and not posture.is_steady()
    }

    // It takes two steps to tell, since the middle of a move has no force.
    if is_telling {
      steps: u64 = if is_before { 0b011 << 61 } else { 0b110 << 61 }
      if posture.lifts().bits & steps != 0 { visit(:stirred(:vertical)) }
      if posture.pushes().bits & steps != 0 { visit(:stirred(:level)) }
    }
  }

  lapses.retain(lapse => step < steps_of(lapse).1 + clear_steps)
}

fn follow_knock(
  edit lifts: Search<1>,
  edit level: Search<3>,
  history: History,
  step: Steps,
  clipped: Quad,
) {
  proved require lifts.is_at(step, history.steps) and level.is_at(step, history.steps)
  proved require step < history.steps
  claim lifts.is_in_order(history.steps) and lifts.reporter.followed <= step + 1
  claim level.is_in_order(history.steps) and level.reporter.followed <= step + 1

  if all_four(k => clipped[k] == 0.0) { return }
  reading = history.reading(step)
  lifts.follow_knock(history, step, [dot_of(clipped, reading) / greater(reading[3], 1.0)])
  level.follow_knock(history, step, part_of<3>(clipped))
}

// The moves that began before this frame say nothing of those after it. Readings lag by more than
// the filter runs ahead, so no search has got there yet.
pub fn MoveFinder.break_off(edit self, frame: Frames, is_named: Bool) {
  step = (frame - most_early + 1) / frames_per_step + lag
  @lifts.break_off(Break { step, is_named })
  @level.break_off(Break { step, is_named })
}

// Visits the moves that would remain if the stream ended here. Smoothing hides the end of one that
// only just finished, so that's drawn out.
pub fn MoveFinder.finish(self, visit: fn(Move)) {
  proved require @is_flushed() and 0 < @steps() <= most_steps - 2

  var padded = copy self
  latest = padded.history.reading(padded.history.steps - 1)
  padded.add(0, 2, _ => latest)
  padded.search(
    padded.history.steps,
    _ => [0.0; 4],
    (progress, _) => if progress is :settled(move) { visit(move) },
  )
  padded.lifts.finish(edit padded.history, edit padded.posture, visit)
  padded.level.finish(edit padded.history, edit padded.posture, visit)
}
