// Tells the start of a set from fidgeting, and picks the axis to count it on. A set opens when one
// axis shows several cycles in a row that are alike in size and, but for one, in time.
import ./filter { Axis }
import ./frames { frames_per_second }
import ./gaps { Gaps }
import /counting/options { OpeningRepetitions }
import ./pairing { Cycle, Gauge, Outward, lift_distance, longest_cycle, stroke_gauge, tilt_between }
import ./usual { Usual, Verdict, is_jolt, least_distance, most_straight_sway, median }

// Anything quicker is shaking or waving.
const shortest_cycle = frames_per_second * 4 / 5

// Except that a flung swing of over a right angle can seem this quick, when it isn't.
const least_wide_sway = 1400
const shortest_swing = 16

// A turn is brisk if it's out and back within this many frames.
const longest_brisk_cycle = 30

// The smallest movements that can open a set: a turn of about 12 degrees, or a very slow squat.
const least_turn = 200
const least_lift = 50

// About 10 cm. Vibration can be as strong as a lift, and fairly regular, but it goes nowhere.
const least_lift_distance = 125_000

// Noise can look like a small, slow move, so those need 16 cm to open a set.
const least_slow_distance = 160
const slow_cycle = 4 * frames_per_second

// A wrist that turns by more than `most_straight_sway` is counted by its strokes. So is a quick
// lift, whose force is clear and whose distance isn't.
const quick_lift = 32

// Neither holds for a lift of over 30 cm that goes further than turning an arm could carry it.
const long_lift = 300

// One repetition of an opening may be held for this long, or take twice as long as the others.
const longest_hold = 2 * frames_per_second

// A shallow movement is a set's first if the next begins within this long.
const longest_after_shallow = 3 * frames_per_second

// About this many of the quickest cycles fit in a set's wait for the last one to end.
const most_waiting = 7

// A gap can hide straight moves that make this many cycles of strokes, within this long of it.
const most_hidden = 5
const longest_hiding = 6 * frames_per_second

pub data Movement { cycle: Cycle, is_full: Bool }

// The movements that a set begins with, in order. The first is a full one.
pub data Opening { usual: Usual, outward: Outward, movements: List<Movement> }

pub fn Opening.start(self) -> Size { @movements[0].cycle.out.start }

pub fn Opening.cycles(self) -> List<Cycle> { @movements.map(movement => movement.cycle) }

pub fn Opening.last_cycle(self) -> Cycle { @movements[@movements.size - 1].cycle }

pub fn Opening.end_at(edit self, end: Size) {
  @movements[@movements.size - 1].cycle = @last_cycle().ending_at(end)
}

// The recent cycles in one direction of one axis, with no rest between them. `streak` has the
// latest ones that are alike, newest first.
type Chain {
  axis: Axis,
  gauge: Gauge,
  outward: Outward,
  cycles: List<Cycle> = [],
  streak: List<Cycle> = [],
}

pub type Opener {
  pub readonly needed: OpeningRepetitions,
  rest_frames: Int,
  // The chains of strokes, and then those of straight moves.
  chains: List<Chain>,
  // Where the latest cycle began, and where the latest one of strokes ended.
  latest_start: Size = 0,
  latest_end: Size = 0,
}

pub fn Opener.new(needed: OpeningRepetitions, rest_frames: Int) -> Opener {
  strokes = Axis.all.flat_map(axis => {
    Outward.all.map(outward => Chain { axis, gauge: stroke_gauge(axis), outward })
  })

  moves = strokes.map(chain => Chain { ..chain, gauge: :distance })
  Opener { needed, rest_frames, chains: strokes + moves }
}

pub fn Opener.add(edit self, outward: Outward, cycle: Cycle, gaps: Gaps) {
  if not could_be_exercise(cycle) { return }
  @latest_start = cycle.out.start
  if cycle.gauge is not :distance { @latest_end = cycle.back.end }

  first = if cycle.gauge is :distance { @chains.size / 2 } else { 0 }
  edit chain = @chains[first + 2 * Int(cycle.axis) + Int(outward)]

  // The last cycle may turn out to have been only the first part of this one.
  if chain.cycles.last()?.out.start == cycle.out.start {
    _ = chain.cycles.pop()
    chain.streak = streak_ending(chain.cycles)
  }

  if chain.cycles.last() is some(last)
      and (cycle.out.start < last.back.end
        or pause_after(last, cycle.out.start, @rest_frames, gaps) > @rest_frames) {
    chain.clear()
  }

  // A turn that a gap has changed mustn't stand between the others.
  is_unlike = chain.streak is [newest, ..] and not are_alike(cycle, newest)
  if is_unlike and gaps.cut(cycle.out.start, cycle.back.end) { return }

  // There's room for an uneven opening, after all that fits in the wait for the last set to end.
  if chain.cycles.size > 3 * @needed + most_waiting { chain.cycles.remove(0) }
  chain.cycles.push(cycle)

  // One lesser or longer movement doesn't end a streak, which may go on after it.
  streak = streak_ending(chain.cycles)
  is_odd = chain.streak.size > 1
    and (is_drawn_out(cycle, chain.streak)
      or Usual.of(chain.streak).judge(cycle) is :short | :ripple)
  if streak.size > 1 or not is_odd { chain.streak = streak }
}

// How many of its cycles go toward opening a set.
fn Chain.count(self) -> Int { @streak.size + Int(@is_one_drawn_out()) }

// The first cycle can't be the one. Getting into position, and then waiting, reads just like it.
fn Chain.is_one_drawn_out(self) -> Bool {
  [newest, .., oldest] = @streak else return false
  if @cycles.any(cycle => cycle.out.start > oldest.out.start and is_drawn_out(cycle, @streak)) {
    return true
  }

  // The streak may have taken it in, and then have had no room for the first.
  before = @cycles.last_where(cycle => cycle.out.start < oldest.out.start) else return false
  @streak.size == 2 and are_alike(before, newest) and is_drawn_out(oldest, [before, newest])
}

// Forgets every cycle so far, because that movement has been accounted for.
pub fn Opener.clear(edit self) {
  for edit chain in @chains { chain.clear() }
}

// Forgets the chain that made this opening, so that it doesn't stand in another's way.
pub fn Opener.refuse(edit self, opening: Opening) {
  for edit chain in @chains {
    if (chain.axis, chain.gauge, chain.outward)
        == (opening.usual.axis, opening.usual.gauge, opening.outward) {
      chain.clear()
    }
  }
}

// Forgets the cycles that began before this frame, and keeps the rest.
pub fn Opener.forget_before(edit self, frame: Size, gaps: Gaps) {
  (chains, start, end) = (copy @chains, @latest_start, @latest_end)
  @clear()
  for chain in chains {
    for cycle in chain.cycles {
      if cycle.out.start >= frame { @add(chain.outward, cycle, gaps) }
    }
  }

  (@latest_start, @latest_end) = (start, end)
}

fn Chain.clear(edit self) {
  @cycles.clear()
  @streak.clear()
}

pub fn Opener.opening(self, gaps: Gaps, since: Int) -> Opening? {
  // Near a limit, the direction that began later mustn't be the only one to pass it.
  live = @chains.filter(chain => chain.gauge is :distance and @live_count(chain, gaps) > 0)
  straight =
    live.filter(chain => live.any(other => other.axis == chain.axis and other.is_straight()))
  by_strokes = @clearest_opening(@chains[..@chains.size / 2], gaps)
    else return @clearest_opening(straight, gaps)

  // A straight move makes strokes too, which end sooner. But they miss a slow move and misread a
  // level one, so if the same movement has been seen as straight moves, the set waits for those.
  if live.any(
    chain => chain.is_straight() and chain.covers(by_strokes, @opposite_of(chain), gaps, since)
  ) {
    @clearest_opening(straight, gaps)
  } else {
    by_strokes
  }
}

fn Opener.opposite_of(self, chain: Chain) -> Chain {
  @chains.first_where(other => {
    (other.axis, other.gauge) == (chain.axis, chain.gauge) and other.outward != chain.outward
  }) else panic("each axis has two directions")
}

// Whether the other direction began first, and is only behind because a gap fell in its movements.
pub fn Opener.is_overtaking(self, opening: Opening, gaps: Gaps) -> Bool {
  other = @chains.first_where(chain => {
    (chain.axis, chain.gauge) == (opening.usual.axis, opening.usual.gauge)
      and chain.outward != opening.outward
  }) else return false

  other.cycles.any(cycle => {
    cycle.out.start + cycle.out.end < 2 * opening.start()
      and opening.usual.judge(cycle) is :full
      and gaps.cut(cycle.out.start, opening.last_cycle().back.end)
  })
}

// The opening that these turns would make, if they were all that one axis had seen.
pub fn Opener.opening_of(self, cycles: [Cycle], outward: Outward, gaps: Gaps) -> Opening? {
  var fresh = Opener(@needed, @rest_frames)
  for cycle in cycles { fresh.add(outward, cycle, gaps) }
  try fresh.chains.first_where(chain => chain.count() >= @needed)?.opening(@needed)
}

fn Opener.clearest_opening(self, chains: [Chain], gaps: Gaps) -> Opening? {
  longest = chains.map(chain => @live_count(chain, gaps)).max() else return none
  if longest < @needed { return none }

  // The axes finish a cycle at slightly different moments, so a clearer one may be one behind.
  enough = if longest == @needed { @needed - 1 } else { @needed }
  latest = @latest_true_start(chains, gaps)
  contenders = chains.filter(
    chain => @live_count(chain, gaps) >= enough and chain.cycles[0].out.start < latest
  )
  ready = contenders.filter(chain => chain.count() >= @needed)
  best = try ready.max_by(Chain.clarity)
  for chain in contenders {
    is_behind = ready.all(other => other.axis != chain.axis)
    if is_behind and chain.clarity() * 97 > best.clarity() * 100 { return none }
  }

  // Both directions see the same movement, half a cycle apart. The earlier began where it rests.
  live = chains.filter(chain => chain.axis == best.axis and @live_count(chain, gaps) > 0)
  directions = contenders.filter(chain => {
    chain.axis == best.axis and not live.any(other => other.began_before(chain, @needed))
  })

  openings = directions.filter_map(chain => chain.opening(@needed))
  openings.min_by(Opening.start)
}

// An axis may see a set's turns only from their far ends, half a cycle late. It can't be the one to
// count on, however clear it is.
fn Opener.latest_true_start(self, chains: [Chain], gaps: Gaps) -> Int {
  ready = chains.filter(chain => @live_count(chain, gaps) >= @needed)
  if ready.max_by(Chain.clarity) is some(lead)
      and shows_start(lead.streak[0])
      and lead.opening(@needed) is some(opening) {
    out = opening.movements[0].cycle.out
    return out.end - out.frames() / 3
  }

  Int.max_value()
}

fn Opener.live_count(self, chain: Chain, gaps: Gaps) -> Int {
  newest = (if chain.is_one_drawn_out() { chain.cycles.last() } else { chain.streak.first() })
    else return 0

  // A straight move is found late, so its chain may still be about to see the latest cycle.
  now = if chain.gauge is :distance { @latest_start } else { @latest_end }
  if pause_after(newest, now, @rest_frames, gaps) > @rest_frames { 0 } else { chain.count() }
}

// How long the wrist had paused by this frame, since a cycle and any movements that gaps fell in.
fn pause_after(cycle: Cycle, now: Int, rest_frames: Int, gaps: Gaps) -> Int {
  now - gaps.still_since(cycle.back.end, rest_frames + longest_cycle, next: none)
}

// Whether its axis can be trusted to show where a set begins. A brisk turn that doesn't read as
// flung has only been seen in part, and straight moves are found on all their axes at once.
fn shows_start(cycle: Cycle) -> Bool {
  cycle.is_flung() or (cycle.gauge is not :distance and cycle.frames() > longest_brisk_cycle)
}

fn could_be_exercise(cycle: Cycle) -> Bool {
  shortest = if is_wide_swing(cycle) { shortest_swing } else { shortest_cycle }
  if cycle.frames() < shortest or is_jolt(cycle) { return false }

  // Straight moves are judged as a streak, so that none is lost for being just under a limit.
  if cycle.gauge is :distance { return true }
  if cycle.ends_elsewhere() { return false }
  if cycle.gauge is :force {
    distance = lift_distance(cycle.swing(), cycle.moving_frames())
    return cycle.swing() >= least_lift and distance >= least_lift_distance
  }

  // Some axis always sees over half of a turn, so one that sees under a third isn't the clearest.
  // But a flung reading can swing past that axis, and leave only fainter ones to count on.
  is_clear = cycle.swing() * (if cycle.is_flung() { 5 } else { 3 }) >= cycle.out.sway
  is_clear and cycle.out.sway >= least_turn and cycle.moving_frames() >= shortest
}

// A small move into position isn't the way out of the lift that follows it.
fn is_lopsided(cycle: Cycle) -> Bool {
  (out, back) = (cycle.out, cycle.back)
  cycle.gauge is :force
    and lift_distance(out.swing, out.frames()) * 3 < lift_distance(back.swing, back.frames())
}

// An axis may leave out the moments near such a swing's home, or take in a pause there.
fn is_wide_swing(cycle: Cycle) -> Bool {
  cycle.gauge is :tilt and cycle.is_flung() and cycle.out.sway >= least_wide_sway
}

// The cycles that are like the last one, going back over any ripples and one movement that's short
// or drawn out.
fn streak_ending(cycles: [Cycle]) -> List<Cycle> {
  var streak = List<Cycle>(), has_skipped = false
  for cycle in reverse cycles {
    if streak.all(other => are_alike(cycle, other)) {
      streak.push(cycle)
      continue
    }

    match Usual.of(streak).judge(cycle) {
      :ripple => {}
      :short if not has_skipped => has_skipped = true
      :full if not has_skipped and is_drawn_out(cycle, streak) => has_skipped = true
      :full | :short | :unrelated => break
    }
  }

  streak
}

fn are_alike(a: Cycle, b: Cycle) -> Bool { are_timed_alike(a, b) and are_same_size(a, b) }

// Whether a cycle would be like all of these, but that it was held or slower. They have to keep
// good time, or it would take less fidgeting to open a set.
fn is_drawn_out(cycle: Cycle, others: [Cycle]) -> Bool {
  if not others.all(other => is_longer_than(cycle, other) and keep_time(other, others[0])) {
    return false
  }

  others.any(other => not are_alike(cycle, other)) and others.all(other => {
    // A slower lift takes less force.
    is_gentler = cycle.gauge is :force and cycle.swing() < other.swing()
    are_same_size(cycle, other) or (is_gentler and Usual.of([other]).judge(cycle) is :full)
  })
}

// But by no more than an opening allows, with a third to spare for the measuring.
fn is_longer_than(cycle: Cycle, other: Cycle) -> Bool {
  is_held = are_close(cycle.moving_frames(), other.moving_frames())
  most = if is_held { max(longest_hold, other.frames()) } else { other.frames() }
  0 < cycle.frames() - other.frames() <= most * 4 / 3
}

fn keep_time(a: Cycle, b: Cycle) -> Bool {
  are_close(frames_away(a), frames_away(b))
    and are_roughly_close(a.out.frames(), b.out.frames())
    and are_roughly_close(a.back.frames(), b.back.frames())
}

fn are_timed_alike(a: Cycle, b: Cycle) -> Bool {
  if is_wide_swing(a) and is_wide_swing(b) {
    min(a.frames(), b.frames()) * 2 >= max(a.frames(), b.frames())
  } else {
    are_close(a.frames(), b.frames())
  }
}

fn are_same_size(a: Cycle, b: Cycle) -> Bool {
  if a.gauge != b.gauge { return false }
  if a.gauge is :distance { return are_roughly_close(a.swing(), b.swing()) }

  is_same_size = if is_wide_swing(a) and is_wide_swing(b) {
    are_roughly_close(a.swing(), b.swing())
  } else {
    are_close(a.swing(), b.swing())
  }

  is_same_size
    and (a.gauge is :force or are_close(a.out.sway, b.out.sway))
    and tilt_between(a.far, b.far) <= max(250, a.out.sway / 2)
}

fn are_close(a: Int, b: Int) -> Bool { min(a, b) * 4 >= max(a, b) * 3 }

// Distances and flung swings are rougher measures than the others.
fn are_roughly_close(a: Int, b: Int) -> Bool { min(a, b) * 3 >= max(a, b) * 2 }

// A turn is clearest on an axis that swings widely, and whose turning points are the movement's
// real ends, where the sway is greatest. A lift is fainter than a turn, so it's given more weight.
fn Chain.clarity(self) -> Int {
  usual = Usual.of(@streak)
  if @axis is :vertical { return 3 * usual.swing }
  if @gauge is :distance { return usual.swing }

  // An axis that leaves out part of each swing is the last resort.
  is_cut_short = @streak.any(cycle => cycle.moving_frames() < shortest_cycle)
  (usual.swing + 3 * usual.sway) / if is_cut_short { 4 } else { 2 }
}

// Whether the streak is of straight moves that can open a set.
fn Chain.is_straight(self) -> Bool {
  if @gauge is not :distance { return false }
  usual = Usual.of(@streak)
  if @axis is :vertical {
    sway = median(@streak.map(cycle => (cycle.out.sway + cycle.back.sway) / 2))
    if usual.swing >= long_lift and sway * 5 <= usual.swing * 6 { return true }
    if median(@streak.map(Cycle.moving_frames)) < quick_lift { return false }
  }

  least = if usual.working_frames > slow_cycle { least_slow_distance } else { least_distance }
  usual.swing >= least and usual.sway <= most_straight_sway
}

// Whether this chain saw the opening from its first movement, and has missed none but the latest.
fn Chain.covers(self, opening: Opening, opposite: Chain, gaps: Gaps, since: Size) -> Bool {
  // A gap hides more of the moves than of the strokes.
  if opening.movements.size <= 2 * @cycles.size + most_hidden
      and gaps.cut(max(since, opening.start() - longest_hiding), opening.last_cycle().back.end) {
    return true
  }

  earlier = opening.movements.count(movement => movement.is_full) - 1

  // A level movement's pushes and brakes can look like two turns out and back, or two lifts.
  is_doubled = opening.usual.gauge is :tilt or @axis is not :vertical

  // A dip makes more strokes too. From the far end, it's a short movement.
  usual = Usual.of(@streak)
  dips = max(
    @cycles.count(cycle => cycle.has_dipped),
    opposite.cycles.count(cycle => cycle.swing() * 3 < usual.swing * 2),
  )

  seen = 2 * dips + if is_doubled { 2 * @cycles.size } else { @cycles.size }
  first = opening.movements[0].cycle
  is_into_position =
    is_lopsided(first) or (@axis is not :vertical and may_be_shift(first, opening.last_cycle()))
  seen >= earlier
    and @cycles[0].out.start < if is_into_position { first.back.end } else { first.out.end }
}

// Whether a first turn is under about 23 degrees, and waits half a second longer than a later one.
fn may_be_shift(first: Cycle, later: Cycle) -> Bool {
  first.gauge is :tilt and first.out.swing <= 400 and first.held_frames() - later.held_frames() > 12
}

// A shallow straight movement leaves this direction a cycle short. From the far end it's shared
// between two cycles, which both seem full, so the other direction is ready sooner.
fn Chain.began_before(self, other: Chain, needed: Int) -> Bool {
  @gauge is :distance
    and @streak.size >= needed - 1
    and @first_start() is some(start)
    and other.first_start() is some(later)
    and start < later
}

// Where its opening so far began, or a shallow movement just before that.
fn Chain.first_start(self) -> Int? {
  if @cycles.is_empty() { return none }
  opening = try @opening(needed: 2)
  before =
    @cycles.last_where(cycle => cycle.back.end <= opening.start()) else return opening.start()

  // A move into position isn't even with the first move of the set, which goes further.
  is_shallow = opening.usual.judge(before) is :short and before.swing() * 5 <= before.out.swing * 6
  is_first = is_shallow and opening.start() - before.back.end <= longest_after_shallow
  if is_first { before.out.start } else { opening.start() }
}

// Reaches back before the streak, since a set's first repetitions are often uneven.
fn Chain.opening(self, needed: Int) -> Opening? {
  usual = Usual.of(@streak)
  var movements = List<Movement>()
  for cycle in reverse @cycles {
    verdict: Verdict = if @streak.has(cycle) { :full } else { usual.judge(cycle) }
    if verdict is :ripple { continue }
    is_within = verdict is :full and @streak.any(other => other.out.start < cycle.out.start)
    if verdict is :unrelated or (not is_within and @is_late_to_return(cycle)) { break }
    movements.push(Movement { cycle, is_full: verdict is :full })
  }

  movements.truncate((try movements.find_last_where(movement => movement.is_full)) + 1)
  movements.reverse()
  if movements.count(movement => movement.is_full) < needed { return none }

  // Swings that only seem quick still take their time in all. The ringing of one hard jolt doesn't.
  frames = (try movements.last()).cycle.back.end - movements[0].cycle.out.start
  if frames < needed * shortest_cycle { return none }
  Opening { usual, outward: @outward, movements }
}

// Such a cycle is most likely a move into position, paired with the first stroke of the set.
fn Chain.is_late_to_return(self, cycle: Cycle) -> Bool {
  // Swings are uneven, but the jerk that ends them isn't one of a gentler set that follows.
  is_swing = cycle.is_flung() and @streak.any(Cycle.is_flung)
  not is_swing and @streak.all(other => frames_away(cycle) * 2 > frames_away(other) * 3)
}

fn frames_away(cycle: Cycle) -> Int { cycle.back.start - cycle.out.start }
