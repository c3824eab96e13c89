// Tells the start of a set from fidgeting, and picks the axis to count it on. A set opens when one
// axis shows several cycles in a row that are alike in size and in time.
import ../signal/filter { Axis }
import ./pairing { Cycle, Outward }
import ./usual { Usual, shortest_cycle }

// The cycles that a set begins with. They may have short ones among them.
pub data Opening { usual: Usual, outward: Outward, cycles: List<Cycle> }

// The recent cycles in one direction of one axis, with no rest between them. `streak` has the ones
// at its end that are alike, newest first.
type Chain { axis: Axis, outward: Outward, cycles: List<Cycle> = [], streak: List<Cycle> = [] }

pub type Opener { needed: Int, rest_frames: Int, chains: List<Chain>, latest_end: Size = 0 }

pub fn Opener.new(needed: Int, rest_frames: Int) -> Opener {
  chains = Axis.all.flat_map(axis => Outward.all.map(outward => Chain { axis, outward }))
  Opener { needed, rest_frames, chains }
}

pub fn Opener.add(edit self, outward: Outward, cycle: Cycle) {
  if not could_be_exercise(cycle) { return }
  @latest_end = cycle.back.end

  edit chain = @chains[2 * Int(cycle.axis) + Int(outward)]
  if chain.cycles.last() is some(last) and cycle.out.start - last.back.end > @rest_frames {
    chain.cycles.clear()
  }

  // There's room for an uneven opening, after all that fits in the wait for the last set to end.
  if chain.cycles.size > 3 * @needed + @rest_frames / shortest_cycle { chain.cycles.remove(0) }
  chain.cycles.push(cycle)
  chain.find_streak()
}

// Forgets every cycle so far, because that movement has been accounted for.
pub fn Opener.clear(edit self) {
  for edit chain in @chains {
    chain.cycles.clear()
    chain.streak.clear()
  }
}

pub fn Opener.opening(self) -> Opening? {
  longest = @chains.map(chain => @live_streak(chain)).max() else return none
  if longest < @needed { return none }

  // The axes finish a cycle at slightly different moments, so a clearer one may be one behind.
  enough = if longest == @needed { @needed - 1 } else { @needed }
  axis = (try @chains.filter(chain => @live_streak(chain) >= enough).max_by(Chain.clarity)).axis

  // Both directions see the same movement, half a cycle apart. The earlier began where it rests.
  ready = @chains.filter(chain => chain.axis == axis and @live_streak(chain) >= @needed)
  openings = ready.filter_map(chain => chain.opening(@needed))
  openings.min_by(opening => opening.cycles[0].out.start)
}

fn Opener.live_streak(self, chain: Chain) -> Int {
  newest = chain.streak.first() else return 0
  if @latest_end - newest.back.end > @rest_frames { 0 } else { chain.streak.size }
}

// A turn of less than about 12 degrees is fidgeting. The wrist also has to end near where it began,
// since one wide turn takes a crossing axis out and back without coming back itself.
fn could_be_exercise(cycle: Cycle) -> Bool {
  least_swing = if cycle.axis is :vertical { 50 } else { 200 }
  cycle.frames() >= shortest_cycle
    and cycle.out.swing >= least_swing
    and cycle.drift <= max(250, cycle.out.swing / 3)
}

// A streak survives one short movement.
fn Chain.find_streak(edit self) {
  @streak.clear()
  var has_skipped = false
  for cycle in reverse @cycles {
    if @streak.all(other => are_alike(cycle, other)) {
      @streak.push(cycle)
    } else if not has_skipped and Usual.of(@streak).judge(cycle) is :short {
      has_skipped = true
    } else {
      return
    }
  }
}

fn are_alike(a: Cycle, b: Cycle) -> Bool {
  is_within(a.out.swing, b.out.swing, 75) and is_within(a.frames(), b.frames(), 70)
}

fn is_within(a: Int, b: Int, percent: Int) -> Bool { min(a, b) * 100 >= max(a, b) * percent }

// A lift also shows on the sensor's own axes, where a pause would be misread. So its swing counts
// double, and they win only if the wrist really turns.
fn Chain.clarity(self) -> Int {
  swing = Usual.of(@streak).swing
  if @axis is :vertical { 2 * swing } else { swing }
}

// Reaches back before the streak, since a set's first repetitions are often uneven.
fn Chain.opening(self, needed: Int) -> Opening? {
  usual = Usual.of(@streak)
  var first = @cycles.size
  for index, cycle in reverse @cycles {
    match usual.judge(cycle) {
      :full => first = index
      :short => {}
      :unrelated => break
    }
  }

  cycles = @cycles[first..]
  if cycles.count(cycle => usual.judge(cycle) is :full) < needed { return none }
  Opening { usual, outward: @outward, cycles }
}
