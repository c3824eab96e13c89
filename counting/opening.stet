// Tells the start of a set from fidgeting, and picks the axis to count it on. A set opens when one
// axis shows several cycles in a row that are alike in size and, but for one, in time.
import ../signal/filter { Axis }
import ../signal/frames { Frames, frames_per_second }
import ../signal/moves { Measure, most_measure }
import ./cover { covers }
import ./gaps { Gaps }
import ./likeness { are_alike, frames_away, is_wide_swing }
import ./options { OpeningRepetitions }
import ./pairing/cycle { Cycle, Gauge, Outward, lift_distance, longest_cycle, stroke_gauge }
import ./streak { Streak, push_snugly }
import ./usual {
  Usual, Verdict, is_jolt, least_distance, median_by, most_straight_sway, stays_far_enough,
}

// Anything quicker is shaking or waving.
const shortest_cycle = frames_per_second * 4 / 5

// Except that a wide swing can seem this quick, when it isn't.
const shortest_swing = 16

// A turn is brisk if it's out and back within this many frames.
const longest_brisk_cycle = 30

// The smallest movements that can open a set: a turn of about 12 degrees, or a very slow squat.
const least_turn = 200
const least_lift = 50

// About 10 cm. Vibration can be as strong as a lift, and fairly regular, but it goes nowhere.
const least_lift_distance = 125_000

// Noise can look like a small, slow move, so those need 16 cm to open a set.
const least_slow_distance = 160
const slow_cycle = 4 * frames_per_second

// A wrist that turns by more than `most_straight_sway` is counted by its strokes. So is a quick
// lift, whose force is clear and whose distance isn't.
const quick_lift = 32

// Neither holds for a lift of over 30 cm that goes further than turning an arm could carry it.
const long_lift = 300

// A shallow movement is a set's first if the next begins within this long.
const longest_after_shallow = 3 * frames_per_second

// About this many of the quickest cycles fit in a set's wait for the last one to end.
const most_waiting = 7

pub data Movement { cycle: Cycle, is_full: Bool }

// The movements that a set begins with, in order. The first is a full one.
pub type Opening {
  pub readonly usual: Usual,
  pub readonly outward: Outward,
  pub readonly movements: List<Movement>,
} where movements.size >= 2
  // No two of them overlap.
  claim every i in 1..@movements.size { @movements[i - 1].cycle.ends_before(@movements[i].cycle) }
  claim every movement in @movements { is_substantial(movement.cycle) }
  claim every movement in @movements {
    if movement.is_full { @usual.is_far_enough(movement.cycle) }
  }

// It moves for over 0.6 seconds, which a jolt doesn't, and a turn is of 0.2 radians or more.
pub spec fn is_substantial(cycle: Cycle) -> Bool {
  (cycle.out.end - cycle.out.start) + (cycle.back.end - cycle.back.start) > 15
    and (cycle.gauge is not :tilt or cycle.out.sway >= 200)
}

pub fn Opening.start(self) -> Frames { @movements[0].cycle.out.start }

pub fn Opening.cycles(self) -> List<Cycle> { @movements.map(movement => movement.cycle) }

pub fn Opening.last_cycle(self) -> Cycle { @movements[@movements.size - 1].cycle }

// For a last turn that got home after its axis had stopped showing it.
pub fn Opening.end_at(edit self, end: Frames) {
  claim @movements.count(each => each.is_full) == (old @movements).count(each => each.is_full)

  claim @start() == (old self).start()

  proof stays_far_enough(@usual, @last_cycle(), end)
  @movements[@movements.size - 1].cycle = @last_cycle().ending_at(end)
}

// The recent cycles in one direction of one axis, with no rest between them.
pub type Chain {
  pub readonly axis: Axis,
  pub readonly gauge: Gauge,
  pub readonly outward: Outward,
  pub readonly cycles: List<Cycle> = [],
  pub readonly streak: Streak = Streak(),
}
  claim @streak.cycles.is_empty() == @cycles.is_empty()
  claim every j in 0..@cycles.size {
    every i in 0..j { @cycles[i].ends_before(@cycles[j]) }
  }
  claim every cycle in @cycles { is_substantial(cycle) }

const chain_count = 16

type ChainIndex = Int where 0 <= it < chain_count
type Chains = List<Chain> where it.size == chain_count

// A set of chains has a bit for each.
type ChainSet = u16

const stroke_chains: ChainSet = 0x00ff

inline fn is_in(set: ChainSet, index: ChainIndex) -> Bool { (set >> index) & 1 == 1 }

spec fn is_subset(part: ChainSet, whole: ChainSet) -> Bool { part & ~whole == 0 }

proof fn subset_grows(part: ChainSet, whole: ChainSet, index: ChainIndex, is_added: Bool) {
  require is_subset(part, whole) and is_in(whole, index)
  claim is_subset(part | (u16(is_added) << index), whole) by bits
}

inline fn take_first(edit set: ChainSet) -> ChainIndex {
  require set != 0
  claim is_in(old set, result) and set == old set & ~(u16(1) << result) and set < old set

  index = set.trailing_zeros()
  set &= set - 1
  index
}

pub type Opener {
  pub readonly needed: OpeningRepetitions,
  rest_frames: Frames,
  // What was announced last ended at this frame, so nothing that began earlier may count.
  pub readonly announced_until: Frames = 0,
  // The chains of strokes, and then those of straight moves.
  chains: Chains,
  // The chains that have any cycles, and those that have enough to open a set.
  used: ChainSet = 0,
  long: ChainSet = 0,
  // Room to work out a streak in.
  spare: List<Cycle> = [],
  // Where the latest cycle began, and where the latest one of strokes ended.
  latest_start: Frames = 0,
  latest_end: Frames = 0,
}
  // Only the size of an opening decides how much is remembered, and so how long a cycle takes.
  claim every chain in @chains { chain.cycles.size <= 3 * @needed + 8 }
  claim every index in 0..chain_count { is_in(@used, index) == (@chains[index].cycles.size > 0) }
  claim every chain in @chains {
    every cycle in chain.cycles { cycle.out.start >= @announced_until }
  }

pub fn Opener.is_empty(self) -> Bool { @used == 0 }

pub fn Opener.new(needed: OpeningRepetitions, rest_frames: Frames) -> Opener {
  claim result.is_empty()

  strokes = Axis.all.flat_map(axis => {
    Outward.all.map(outward => Chain { axis, gauge: stroke_gauge(axis), outward })
  })

  moves = strokes.map(chain => Chain { ..chain, gauge: :distance })
  Opener { needed, rest_frames, chains: strokes + moves }
}

pub fn Opener.add(edit self, outward: Outward, cycle: Cycle, gaps: Gaps) {
  proved require cycle.out.start >= @announced_until

  if not could_be_exercise(cycle) { return }
  @latest_start = cycle.out.start
  if cycle.gauge is not :distance { @latest_end = cycle.back.end }

  index = index_of(cycle.axis, cycle.gauge, outward)
  @chains[index].add(cycle, @needed, @rest_frames, gaps, edit @spare)

  bit = u16(1) << index
  @used |= bit
  @long = if @chains[index].streak.count() >= @needed { @long | bit } else { @long & ~bit }
}

inline fn index_of(axis: Axis, gauge: Gauge, outward: Outward) -> ChainIndex {
  first = if gauge is :distance { chain_count / 2 } else { 0 }
  first + 2 * Int(axis) + Int(outward)
}

inline fn Chain.index(self) -> ChainIndex { index_of(@axis, @gauge, @outward) }

// The chain that made an opening.
inline fn source_of(opening: Opening) -> ChainIndex {
  index_of(opening.usual.axis, opening.usual.gauge, opening.outward)
}

// The chain that pairs the same axis in the same way, but takes the other direction for outward.
inline fn opposite_of(index: ChainIndex) -> ChainIndex { index ^ 1 }

inline fn Chain.add(
  edit self,
  cycle: Cycle,
  needed: OpeningRepetitions,
  rest_frames: Frames,
  gaps: Gaps,
  edit spare: List<Cycle>,
) {
  proved require is_substantial(cycle)
  claim 0 < @cycles.size <= max(old @cycles.size, 3 * needed + most_waiting + 1)
  claim every kept in @cycles { kept == cycle or (old @cycles).has(kept) }

  // The last cycle may turn out to have been only the first part of this one.
  if @cycles.last()?.out.start == cycle.out.start {
    _ = @cycles.pop()
    @streak.step_back(@cycles)
  }

  // A pairer's cycles don't overlap otherwise. Testing that here means that no count rests on it.
  if @cycles.last() is some(last)
      and (cycle.out.start < last.back.end
        or pause_after(last, cycle.out.start, rest_frames, gaps) > rest_frames) {
    @clear()
  }

  // A turn that a gap has changed mustn't stand between the others.
  if gaps.cut(cycle.out.start, cycle.back.end)
      and @streak.cycles is [newest, ..]
      and not are_alike(cycle, newest) {
    return
  }

  // There's room for an uneven opening, after all that fits in the wait for the last set to end.
  if @cycles.size > 3 * needed + most_waiting { @cycles.remove(0) }
  push_snugly(edit @cycles, cycle)
  @streak.advance(@cycles, edit spare)
}

// Forgets every cycle so far, because that movement has been accounted for.
pub fn Opener.clear(edit self) {
  claim @is_empty()

  while @used != 0 {
    invariant every index in 0..chain_count {
      is_in(@used, index) == (@chains[index].cycles.size > 0)
    }

    @chains[take_first(edit @used)].clear()
  }

  @long = 0
}

pub fn Opener.mark_announced(edit self, end: Frames) {
  claim @is_empty() and @announced_until == end

  @clear()
  @announced_until = end
}

// Forgets the chain that made this opening, so that it doesn't stand in another's way.
pub fn Opener.refuse(edit self, opening: Opening) {
  claim if (old self).is_empty() { @is_empty() }

  index = source_of(opening)
  @chains[index].clear()
  (@used, @long) = (@used & ~(u16(1) << index), @long & ~(u16(1) << index))
}

// Forgets the cycles that began before this frame, and keeps the rest.
pub fn Opener.forget_before(edit self, frame: Frames, gaps: Gaps) {
  claim @announced_until == max(frame, old @announced_until)

  (chains, start, end) = (copy @chains, @latest_start, @latest_end)
  @mark_announced(max(frame, @announced_until))
  for chain in chains {
    for cycle in chain.cycles {
      if cycle.out.start >= @announced_until { @add(chain.outward, cycle, gaps) }
    }
  }

  (@latest_start, @latest_end) = (start, end)
}

fn Chain.clear(edit self) {
  @cycles.clear()
  @streak.clear()
}

pub fn Opener.opening(self, gaps: Gaps) -> Opening? {
  claim if result is some(opening) { opening.start() >= @announced_until and not @is_empty() }

  claim if result is some(opening) { opening.movements.count(each => each.is_full) >= @needed }

  // One movement never starts a set, however large it is and however many axes saw it.
  claim if @chains.all(chain => chain.cycles.size <= 1) { result is none }

  if @long == 0 { return none }
  live = @those_of(@used, chain => @is_live(chain, gaps))

  // Near a limit, the direction that began later mustn't be the only one to pass it.
  passed = @those_of(live & ~stroke_chains, Chain.is_straight)
  straight = @those_of(
    live & ~stroke_chains,
    chain => is_in(passed, chain.index()) or is_in(passed, opposite_of(chain.index())),
  )
  by_strokes = @clearest_opening(live & stroke_chains) else return @clearest_opening(straight)

  covering = @those_of(
    passed,
    chain => covers(chain, @chains[opposite_of(chain.index())], by_strokes, gaps, @announced_until),
  )

  if covering != 0 { @clearest_opening(straight) } else { by_strokes }
}

// Whether the other direction began first, and is only behind because a gap fell in its movements.
pub fn Opener.is_overtaking(self, opening: Opening, gaps: Gaps) -> Bool {
  if gaps.is_empty() { return false }
  other = @chains[opposite_of(source_of(opening))]
  other.cycles.any(cycle => {
    cycle.out.start + cycle.out.end < 2 * opening.start()
      and opening.usual.judge(cycle) is :full
      and gaps.cut(cycle.out.start, opening.last_cycle().back.end)
  })
}

// The opening that these turns would make, if they were all that one axis had seen.
pub fn Opener.opening_of(self, cycles: [Cycle], outward: Outward, gaps: Gaps) -> Opening? {
  claim if result is some(opening) { opening.start() >= @announced_until }

  claim if result is some(opening) { opening.movements.count(each => each.is_full) >= @needed }

  var chain = Chain { axis: (try cycles.first()).axis, gauge: :tilt, outward }
  var spare = List<Cycle>()
  for cycle in cycles {
    invariant every kept in chain.cycles { kept.out.start >= @announced_until }

    if cycle.out.start >= @announced_until and could_be_exercise(cycle) {
      chain.add(cycle, @needed, @rest_frames, gaps, edit spare)
    }
  }

  if chain.streak.count() >= @needed { chain.opening(@needed) } else { none }
}

fn Opener.clearest_opening(self, live: ChainSet) -> Opening? {
  proved require is_subset(live, @used)
  claim if result is some(opening) { opening.start() >= @announced_until and not @is_empty() }

  claim if result is some(opening) { opening.movements.count(each => each.is_full) >= @needed }
  claim if @chains.all(chain => chain.cycles.size <= 1) { result is none }

  long = live & @long
  if long == 0 { return none }

  // The axes finish a cycle at slightly different moments, so a clearer one may be one behind.
  is_just_enough = @those_of(long, chain => chain.streak.count() > @needed) == 0
  enough = if is_just_enough { @needed - 1 } else { @needed }
  latest = @latest_true_start(long)
  contenders =
    @those_of(live, chain => chain.streak.count() >= enough and chain.cycles[0].out.start < latest)
  ready = contenders & long
  (best, clarity) = try @clearest(ready)
  rivals = @those_of(contenders & ~ready, chain => {
    is_behind = @those_of(ready, other => other.axis == chain.axis) == 0
    is_behind and chain.clarity() * 97 > clarity * 100
  })

  if rivals != 0 { return none }

  // Both directions see the same movement, half a cycle apart. The earlier began where it rests.
  var earliest: Opening? = none
  for outward in Outward.all {
    index = index_of(@chains[best].axis, @chains[best].gauge, outward)
    if not is_in(contenders, index) { continue }
    opening = @chains[index].opening(@needed) else continue
    if earliest is some(other) and other.start() <= opening.start() { continue }
    opposite = opposite_of(index)
    if is_in(live, opposite) and @chains[opposite].began_before(@chains[index], @needed) {
      continue
    }

    earliest = opening
  }

  earliest
}

inline fn Opener.those_of(self, set: ChainSet, test: fn(Chain) -> Bool) -> ChainSet {
  proved require is_subset(set, @used)
  claim is_subset(result, set) and is_subset(result, @used)

  var those: ChainSet = 0, left = set
  while left != 0 {
    invariant is_subset(left, set) and is_subset(those, set)

    index = take_first(edit left)
    is_one = test(@chains[index])

    // Only a chain of the set is ever added.
    proof subset_grows(those, set, index, is_one)
    those |= u16(is_one) << index
  }

  those
}

// The first of the clearest chains, and its clarity.
fn Opener.clearest(self, set: ChainSet) -> (ChainIndex, Clarity)? {
  proved require is_subset(set, @used)
  claim if result is some((index, _)) { is_in(set, index) }

  var best: (ChainIndex, Clarity)? = none, left = set
  while left != 0 {
    invariant is_subset(left, set)

    index = take_first(edit left)
    clarity = @chains[index].clarity()
    if not (best is some((_, highest)) and highest >= clarity) { best = (index, clarity) }
  }

  best
}

// An axis may see a set's turns only from their far ends, half a cycle late. It can't be the one to
// count on, however clear it is.
fn Opener.latest_true_start(self, ready: ChainSet) -> Int {
  proved require is_subset(ready, @used)

  if @clearest(ready) is some((lead, _))
      and shows_start(@chains[lead].streak.cycles[0])
      and @chains[lead].opening(@needed) is some(opening) {
    out = opening.movements[0].cycle.out
    return out.end - out.frames() / 3
  }

  Int.max_value()
}

fn Opener.is_live(self, chain: Chain, gaps: Gaps) -> Bool {
  newest = (if chain.streak.has_drawn_out {
    chain.cycles.last()
  } else {
    chain.streak.cycles.first()
  }) else return false

  // A straight move is found late, so its chain may still be about to see the latest cycle.
  now = if chain.gauge is :distance { @latest_start } else { @latest_end }
  pause_after(newest, now, @rest_frames, gaps) <= @rest_frames
}

// How long the wrist had paused by this frame, since a cycle and any movements that gaps fell in.
inline fn pause_after(cycle: Cycle, now: Frames, rest_frames: Frames, gaps: Gaps) -> Int {
  if gaps.is_empty() { return now - cycle.back.end }
  now - gaps.still_since(cycle.back.end, rest_frames + longest_cycle, next: none)
}

// Whether its axis can be trusted to show where a set begins. A brisk turn that doesn't read as
// flung has only been seen in part, and straight moves are found on all their axes at once.
fn shows_start(cycle: Cycle) -> Bool {
  cycle.is_flung() or (cycle.gauge is not :distance and cycle.frames() > longest_brisk_cycle)
}

fn could_be_exercise(cycle: Cycle) -> Bool {
  shortest = if is_wide_swing(cycle) { shortest_swing } else { shortest_cycle }
  if cycle.frames() < shortest or is_jolt(cycle) { return false }

  // Straight moves are judged as a streak, so that none is lost for being just under a limit.
  if cycle.gauge is :distance { return true }
  if cycle.ends_elsewhere() { return false }
  if cycle.gauge is :force {
    distance = lift_distance(cycle.swing(), cycle.moving_frames())
    return cycle.swing() >= least_lift and distance >= least_lift_distance
  }

  // Some axis always sees over half of a turn, so one that sees under a third isn't the clearest.
  // But a flung reading can swing past that axis, and leave only fainter ones to count on.
  is_clear = cycle.swing() * (if cycle.is_flung() { 5 } else { 3 }) >= cycle.out.sway
  is_clear and cycle.out.sway >= least_turn and cycle.moving_frames() >= shortest
}

type Clarity = Int where -3 * most_measure <= it <= 3 * most_measure

// A turn is clearest on an axis that swings widely, and whose turning points are the movement's
// real ends, where the sway is greatest. A lift is fainter than a turn, so it's given more weight.
fn Chain.clarity(self) -> Clarity {
  proved require @cycles.size > 0

  usual = Usual.of(@streak.cycles)
  if @axis is :vertical { return 3 * usual.swing }
  if @gauge is :distance { return usual.swing }

  // An axis that leaves out part of each swing is the last resort.
  is_cut_short = @streak.cycles.any(cycle => cycle.moving_frames() < shortest_cycle)
  (usual.swing + 3 * usual.sway) / if is_cut_short { 4 } else { 2 }
}

// Whether the streak is of straight moves that can open a set.
fn Chain.is_straight(self) -> Bool {
  proved require @cycles.size > 0

  usual = Usual.of(@streak.cycles)
  if @axis is :vertical {
    sway = median_by<Measure>(@streak.cycles, cycle => (cycle.out.sway + cycle.back.sway) / 2)
    if usual.swing >= long_lift and sway * 5 <= usual.swing * 6 { return true }
    if median_by(@streak.cycles, Cycle.moving_frames) < quick_lift { return false }
  }

  least = if usual.working_frames > slow_cycle { least_slow_distance } else { least_distance }
  usual.swing >= least and usual.sway <= most_straight_sway
}

// A shallow straight movement leaves this direction a cycle short. From the far end it's shared
// between two cycles, which both seem full, so the other direction is ready sooner.
fn Chain.began_before(self, other: Chain, needed: OpeningRepetitions) -> Bool {
  @gauge is :distance
    and @streak.cycles.size >= needed - 1
    and @first_start() is some(start)
    and other.first_start() is some(later)
    and start < later
}

// Where its opening so far began, or a shallow movement just before that.
fn Chain.first_start(self) -> Frames? {
  if @cycles.is_empty() { return none }
  opening = try @opening(needed: 2)
  before =
    @cycles.last_where(cycle => cycle.back.end <= opening.start()) else return opening.start()

  // A move into position isn't even with the first move of the set, which goes further.
  is_shallow = opening.usual.judge(before) is :short and before.swing() * 5 <= before.out.swing * 6
  is_first = is_shallow and opening.start() - before.back.end <= longest_after_shallow
  if is_first { before.out.start } else { opening.start() }
}

// Reaches back before the streak, since a set's first repetitions are often uneven.
fn Chain.opening(self, needed: Int) -> Opening? {
  proved require @cycles.size > 0 and 2 <= needed <= 100
  claim if result is some(opening) { @cycles.has(opening.movements[0].cycle) }

  claim if result is some(opening) {
    opening.movements.count(each => each.is_full) >= needed and @cycles.size >= needed
  }

  usual = Usual.of(@streak.cycles)

  // The usual size is that of one of the streak's cycles, and they all measure up to each other.
  prove every cycle in @streak.cycles { usual.is_far_enough(cycle) }

  var movements = List<Movement>()
  for at, cycle in reverse @cycles {
    invariant every each in movements { not each.is_full or usual.is_far_enough(each.cycle) }
    invariant every movement in movements { @cycles[at..].has(movement.cycle) }
    invariant every i in 1..movements.size {
      movements[i].cycle.ends_before(movements[i - 1].cycle)
    }

    verdict: Verdict = if @streak.cycles.has(cycle) { :full } else { usual.judge(cycle) }
    if verdict is :ripple { continue }
    is_within = verdict is :full and @streak.cycles.any(other => other.out.start < cycle.out.start)
    if verdict is :unrelated or (not is_within and @is_late_to_return(cycle)) { break }
    movements.push(Movement { cycle, is_full: verdict is :full })
  }

  movements.truncate((try movements.find_last_where(movement => movement.is_full)) + 1)
  movements.reverse()
  if movements.count(movement => movement.is_full) < needed { return none }

  // Swings that only seem quick still take their time in all. The ringing of one hard jolt doesn't.
  frames = (try movements.last()).cycle.back.end - movements[0].cycle.out.start
  if frames < needed * shortest_cycle { return none }
  Opening { usual, outward: @outward, movements }
}

// Such a cycle is most likely a move into position, paired with the first stroke of the set.
fn Chain.is_late_to_return(self, cycle: Cycle) -> Bool {
  // Swings are uneven, but the jerk that ends them isn't one of a gentler set that follows.
  is_swing = cycle.is_flung() and @streak.cycles.any(Cycle.is_flung)
  not is_swing and @streak.cycles.all(other => frames_away(cycle) * 2 > frames_away(other) * 3)
}
