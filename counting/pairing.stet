// Pairs an outward stroke or move with its return. Only this module and the arc's pairer can make a
// Cycle, and only a Cycle can become a repetition.
import ../signal/filter { Axis, Point }
import ../signal/frames { Frames, frames_per_second }
import ../signal/moves { Measure, Move, most_measure }
import ./strokes { Stroke }

// A movement that hasn't come back after this long was a change of posture.
pub const longest_cycle = 12 * frames_per_second

// Two outward strokes that are this far apart may be separate movements.
const least_pause = frames_per_second * 2 / 5

// A straight move that carries on within this long had only stalled. Its gentle ends go unseen, so
// a stall seems longer than it is.
const longest_stall = 2 * frames_per_second

// Two trips that are longer than this are too rough to compare.
const longest_reckoning = 110

// A half return only shows in a brief trip. Its lead only has to tell it from a shallow movement,
// so that can be longer.
const longest_lead = 140
const longest_half_return = 80

// A dip goes out again within this long.
const longest_dip_pause = frames_per_second

// Smoothing spreads a slip over this many more frames.
const slip_reach = 5

// A return that's this many millimeters short may only be a rough measure.
const least_shortfall = 125

// A lift that leans by more than about 35 degrees skews its trips.
const most_lean = 620

// A reversal that's no longer than this is what's left of a knock.
const longest_bump = frames_per_second / 4

// An arm that turns around under this much more than gravity was flung. Its reading leans toward
// that force, so it swings past the posture that the arm is really in.
const least_fling = 500

fn is_flung_at(point: Point) -> Bool { point.level(:vertical) >= least_fling }

// What a swing measures. A stroke's is a change of level, which is a tilt on x, y or z and a force
// on the vertical axis. A straight move's is a distance in millimeters.
pub type Gauge = tilt | force | distance

pub fn stroke_gauge(axis: Axis) -> Gauge {
  if axis is :vertical { :force } else { :tilt }
}

// Half of a movement. It runs between two frames, goes `swing` along its axis, and turns the wrist
// by `sway`. A stroke also has `lightening`, which is how much lighter the wrist was at its end.
// It's always lighter at the top of a movement. A straight move has its `force`.
pub data Leg {
  start: Frames,
  end: Frames,
  swing: Measure,
  sway: Measure,
  lightening: Measure = 0,
  force: Measure = 0,
} where start <= end

pub fn Leg.frames(self) -> Frames { @end - @start }

// A movement that went out and came back.
pub type Cycle {
  pub readonly axis: Axis,
  pub readonly gauge: Gauge,
  pub readonly out: Leg,
  pub readonly back: Leg,
  // The levels at the far end. Straight moves have none, and leave these two at 0.
  pub readonly far: Point = Point { frame: 0, levels: [0; 4] },
  // How far the wrist had turned from where it began, at the finish.
  pub readonly drift: Measure = 0,
  // How far two straight moves went as one trip, if that's known.
  depth: Measure? = none,
  // Whether straight moves came part of the way back, and went out again.
  pub readonly has_dipped: Bool = false,
} where out.end <= back.start and out.swing > 0
  claim @out.swing > 0 and @back.swing > 0
  claim if @depth is some(depth) { depth > 0 and @gauge is :distance }
  claim if @gauge is :distance {
    @back.swing * 100 >= @out.swing * 60
  } else if @axis is :vertical {
    @back.swing * 100 >= @out.swing * 60
      or @back.swing * @back.frames() * @back.frames() * 100
        >= @out.swing * @out.frames() * @out.frames() * 60
  } else {
    @back.swing * 100 >= @out.swing * 75
  }

// A wide turn's swings are angles along its arc.
pub fn Cycle.along_arc(axis: Axis, out: Leg, back: Leg, far: Point, drift: Measure) -> Cycle {
  proved require out.end <= back.start and out.swing > 0 and back.swing * 4 >= out.swing * 3

  Cycle { axis, gauge: :tilt, out, back, far, drift }
}

pub fn Cycle.frames(self) -> Frames { @back.end - @out.start }

pub spec fn Cycle.ends_before(self, next: Cycle) -> Bool { @back.end <= next.out.start }

pub fn Cycle.swing(self) -> Measure {
  claim 0 < result <= (@depth else max(@out.swing, @back.swing))

  // The way back adds nothing to a turn, and at most a third to a straight movement.
  claim if @gauge is :tilt { result == @out.swing }
  claim if @gauge is :distance { result * 3 <= @out.swing * 4 }

  match @gauge {
    :tilt => @out.swing
    // A lift seems weaker than it is where it meets a standstill.
    :force => max(@out.swing, @back.swing)
    // Both legs measure the same way, but a long return can't make up for hardly going out.
    :distance => min(@depth else ((@out.swing + @back.swing) / 2), @out.swing * 4 / 3)
  }
}

pub fn Cycle.is_flung(self) -> Bool { @far.level(:vertical) + @out.lightening >= least_fling }

// The whole wrist has to come back, since one wide turn takes a crossing axis out and back.
pub fn Cycle.ends_elsewhere(self) -> Bool { @drift > max(250, @out.sway * 3 / 4) }

// For a return that went on after its axis had stopped showing it.
pub fn Cycle.ending_at(self, end: Frames) -> Cycle {
  Cycle { ..self, back: Leg { ..@back, end: max(end, @back.end) } }
}

// The last frame at which such a return can end. A cycle that paused on its way may be longer than
// `longest_cycle` already.
pub fn Cycle.last_chance(self) -> Int {
  max(@out.start + longest_cycle, @back.end + frames_per_second)
}

pub fn Cycle.held_frames(self) -> Frames { @back.start - @out.end }

// Leaves out any hold at the far end.
pub fn Cycle.moving_frames(self) -> Frames { @out.frames() + @back.frames() }

// A turn has to undo 75% of its swing. A lift's swing is a force, which is a rougher measure, so
// 60% is enough, and a slower return needs less force to go as far.
fn is_full_return(axis: Axis, out: Leg, back: Leg) -> Bool {
  if axis is not :vertical { return back.swing * 4 >= out.swing * 3 }
  back.swing * 5 >= out.swing * 3
    or lift_distance(back.swing, back.frames()) * 5 >= lift_distance(out.swing, out.frames()) * 3
}

// In no particular unit, so it's only good for comparing two lifts.
pub inline fn lift_distance(force: Measure, frames: Frames) -> i128 { force * frames * frames }

// `unreturned` spans a movement that never came back, or the part of a return that was given up.
pub type Outcome = returned(Cycle) | unreturned(Leg)

// A movement that has gone out and not yet come back.
type Attempt {
  home: Point,
  far: Point,
  // Where it last set off again. If it comes back only to here, what came before was getting into
  // position.
  resumed: Point? = none,
  // As much of the return as there has been.
  back: Stroke? = none,
  has_dipped: Bool = false,
}
  claim @home.frame <= @far.frame
  claim if @resumed is some(resumed) { resumed.frame <= @far.frame }
  claim if @back is some(back) { @far.frame <= back.from.frame }

fn Attempt.end(self) -> Frames { @back?.to.frame else @far.frame }

// Which way an axis's level goes when the wrist moves outward.
pub table Outward | sign: Int {
  rising          | 1
  falling         | -1
}

pub type Pairer {
  axis: Axis,
  outward: Outward,
  attempt: Attempt? = none,
  // If the last return was flung, this has its home's levels and the frame at which it ended.
  flung_from: Point? = none,
}

pub fn Pairer.new(axis: Axis, outward: Outward) -> Pairer { Pairer { axis, outward } }

// Does what `add` would, in the two commonest cases that leave nothing to report, and returns
// whether this was one. They are a first stroke out, and the plain return of a movement that began
// before `since`, which has been counted already on some other axis.
pub inline fn Pairer.skim(edit self, stroke: Stroke, since: Int) -> Bool {
  // It only begins a movement with a stroke out, and only drops one that began before `since`.
  claim @attempt == old @attempt
    or (result and old @attempt is none and @outward.sign * stroke.change(@axis) > 0)
    or (result and @attempt is none and old @attempt is some(began) and began.home.frame < since)

  swing = @swing(stroke.from, stroke.to)
  attempt = @attempt else {
    if swing <= 0 { return true }
    if @flung_from is not none { return false }
    @attempt = Attempt { home: stroke.from, far: stroke.to }
    return true
  }

  if swing > 0 or attempt.home.frame >= since or attempt.resumed is not none { return false }
  if stroke.to.frame > attempt.home.frame + longest_cycle or attempt.back is not none {
    return false
  }

  out = @swing(attempt.home, attempt.far)
  if @axis is :vertical {
    lift = min(out, 2 * attempt.far.level(:vertical).abs())
    if lift <= 0 or -swing * 5 < lift * 3 { return false }
  } else if out <= 0 or @swing(stroke.to, attempt.far) * 4 < out * 3 or is_flung_at(stroke.to) {
    return false
  }

  @attempt = none
  @flung_from = none
  true
}

// Strokes have to come in order, and not overlap.
pub fn Pairer.add(edit self, stroke: Stroke) -> Outcome? {
  // It takes an earlier stroke out, and this one back. The next cycle needs a new stroke out.
  claim if result is some(:returned(cycle)) {
    old @attempt is not none
      and @outward.sign * stroke.change(@axis) <= 0
      and cycle.back.end == stroke.to.frame
      and cycle.gauge is not :distance
      and @attempt is none
  }

  claim if old @attempt is none {
    (@attempt is not none) == (@outward.sign * stroke.change(@axis) > 0)
  }

  // A turning wrist is never credited while it's still far from where it set off.
  claim if result is some(:returned(_))
      and @axis is not :vertical
      and old @attempt is some(attempt) {
    @is_nearly_back(attempt.home, attempt.far, stroke.to)
      or (attempt.resumed is some(resumed) and @is_nearly_back(resumed, attempt.far, stroke.to))
  }

  // And it always is, if it went out with no pause and is back in time.
  claim if old @attempt is some(attempt)
      and @axis is not :vertical
      and attempt.resumed is none
      and stroke.to.frame - attempt.home.frame <= 12 * frames_per_second
      and @outward.sign * stroke.change(@axis) < 0
      and @is_nearly_back(attempt.home, attempt.far, stroke.to) {
    result is some(:returned(_))
  }

  if @attempt is some(attempt) and stroke.from.frame < attempt.end() {
    panic("an axis's strokes come in order")
  }

  is_outward = @swing(stroke.from, stroke.to) > 0
  if @attempt is some(attempt) and stroke.to.frame <= attempt.deadline() {
    if not is_outward { return @come_back(stroke) }

    // Turns add up to a longer turn, but the forces of two lifts don't.
    if @axis is not :vertical { return @go_further(attempt, stroke) }
  }

  abandoned = @under_way()
  @attempt = if is_outward { Attempt { home: @home_at(stroke.from), far: stroke.to } } else { none }
  abandoned.map(leg => Outcome.unreturned(leg))
}

// Whether `far` is outward of `home`, and at most a quarter of that way is left at `end`.
spec fn Pairer.is_nearly_back(self, home: Point, far: Point, end: Point) -> Bool {
  whole = @outward.sign * (far.level(@axis) - home.level(@axis))
  left = @outward.sign * (end.level(@axis) - home.level(@axis))
  whole > 0 and left * 4 <= whole
}

// The outward leg of the movement that hasn't come back yet.
pub fn Pairer.under_way(self) -> Leg? {
  @attempt.map(attempt => @leg_out(attempt.home, attempt.far))
}

pub fn Pairer.set_off_before(self, frame: Int) -> Bool {
  @attempt is some(attempt) and attempt.home.frame < frame
}

// The last frame at which that movement can still come back.
pub fn Pairer.deadline(self) -> Int? { @attempt.map(Attempt.deadline) }

fn Pairer.go_further(edit self, attempt: Attempt, stroke: Stroke) -> Outcome? {
  proved require attempt.end() <= stroke.from.frame

  // Anything small between one swing's brake and the next one's push was a pause at home.
  is_between_swings = is_flung_at(attempt.home) and is_flung_at(stroke.from)
  if is_between_swings
      and 2 * tilt_between(attempt.home, attempt.far) < tilt_between(stroke.from, stroke.to) {
    @attempt = Attempt { home: @home_at(stroke.from), far: stroke.to }
    return none
  }

  if attempt.back is some(back) {
    given_up = @leg_back(attempt.far, back)
    out = @leg_out(attempt.home, attempt.far)
    is_deep = given_up.swing * 4 >= out.swing
    if (is_deep or given_up.sway * 3 >= out.sway) and given_up.frames() > longest_bump {
      // Any ripple could come back to the level of a shallow dip, so that's no place to resume.
      resumed: Point? = if is_deep { stroke.from } else { attempt.resumed }

      // One dip can cross an axis's peak twice, so only the first near the far end is reported.
      has_dipped = @swing(attempt.home, stroke.to) < 2 * out.swing
      @attempt = Attempt { home: attempt.home, far: stroke.to, resumed, has_dipped }
      return if attempt.has_dipped { none } else { :unreturned(given_up) }
    }
  }

  // A wobble during a hold doesn't make the outward leg any longer.
  if @swing(attempt.far, stroke.to) * 10 < @swing(attempt.home, attempt.far) {
    @attempt = Attempt { ..attempt, back: none }
    return none
  }

  has_paused = stroke.from.frame - attempt.far.frame >= least_pause
  resumed: Point? = if has_paused { stroke.from } else { attempt.resumed }
  @attempt = Attempt { ..attempt, far: stroke.to, resumed, back: none }
  none
}

inline fn Pairer.come_back(edit self, stroke: Stroke) -> Outcome? {
  proved require if @attempt is some(attempt) { attempt.end() <= stroke.from.frame }

  attempt = try @attempt
  so_far = Stroke { from: attempt.back?.from else stroke.from, to: stroke.to }
  home = @nearest_home(attempt, stroke.to)
  out = @leg_out(home, attempt.far)
  back = @leg_back(attempt.far, so_far)
  if out.swing <= 0 or back.swing <= 0 or not is_full_return(@axis, out, back) {
    @attempt = Attempt { ..attempt, back: so_far }
    return none
  }

  is_flung = @axis is not :vertical and is_flung_at(stroke.to)
  is_whole = out.sway * 4 >= back.sway * 3
  flung_from: Point? = if is_flung and is_whole { Point { ..home, frame: back.end } } else { none }
  drift = tilt_between(home, stroke.to)
  cycle = Cycle { axis: @axis, gauge: stroke_gauge(@axis), out, back, far: attempt.far, drift }
  @flung_from = flung_from
  @attempt = none
  :returned(cycle)
}

// Swings that run on are all measured from where the first set off. The last one stops there, and
// would otherwise seem not to have come back.
fn Pairer.home_at(self, start: Point) -> Point {
  home = @flung_from else return start
  if start.frame - home.frame > least_pause or @swing(home, start) >= 0 { return start }

  var levels = home.levels
  levels[Int(Axis.vertical)] = start.levels[Int(Axis.vertical)]
  Point { frame: start.frame, levels }
}

fn Pairer.nearest_home(self, attempt: Attempt, end: Point) -> Point {
  resumed = attempt.resumed else return attempt.home
  if @swing(resumed, end).abs() < @swing(attempt.home, end).abs() { return resumed }

  // A twitch before the movement isn't part of it either. It has to be small enough that a full
  // movement is still full without it.
  is_twitch = @swing(attempt.home, resumed) * 6 < @swing(attempt.home, attempt.far)
  if is_twitch { resumed } else { attempt.home }
}

fn Attempt.deadline(self) -> Int { (@resumed else @home).frame + longest_cycle }

inline fn Pairer.leg_out(self, home: Point, far: Point) -> Leg {
  var swing = @swing(home, far)

  // A lift's push merges with the brake of the lift before it, which may have been much harder.
  if @axis is :vertical { swing = min(swing, 2 * far.level(:vertical).abs()) }
  lightening = home.level(:vertical) - far.level(:vertical)
  Leg { start: home.frame, end: far.frame, swing, sway: tilt_between(home, far), lightening }
}

inline fn Pairer.leg_back(self, far: Point, back: Stroke) -> Leg {
  // A turn is measured from as far as it got. A lift's return begins with a push of its own.
  from = if @axis is :vertical { back.from } else { far }
  Leg {
    start: back.from.frame,
    end: back.to.frame,
    swing: @swing(back.to, from),
    sway: tilt_between(from, back.to),
    lightening: from.level(:vertical) - back.to.level(:vertical),
  }
}

// How far outward `to` is from `from`.
fn Pairer.swing(self, from: Point, to: Point) -> Int {
  @outward.sign * (to.level(@axis) - from.level(@axis))
}

// The trip of a return and the move out that followed it, which began at `start`. In a dip, that
// return had stopped short.
data Lead { start: Frames, depth: Measure, is_dip: Bool } where depth > 0

// Pairs the straight moves along one axis.
pub type MovePairer {
  axis: Axis,
  outward: Outward,
  out: Leg? = none,
  // As much of the return as there has been.
  back: Leg? = none,
  // The most that the way out can have been, going by trips and not by its fit.
  at_most: Measure = most_measure,
  last: Cycle? = none,
  lead: Lead? = none,
}
  claim if @back is some(back) { @out is some(out) and out.end <= back.start }
  claim @out is none or @at_most == most_measure or @is_deep_enough(@at_most)

// Whether a way out is at least 7/32 of the last cycle's depth, in whole millimeters.
spec fn MovePairer.is_deep_enough(self, way: Int) -> Bool {
  @last?.depth is some(depth) and way >= depth / 4 * 7 / 8
}

// A way out is only shortened if the return is under 60% of it. It then keeps half of its length,
// or else is still deep enough beside the cycle before it.
spec fn MovePairer.has_way_out(self, cycle: Cycle, out: Leg) -> Bool {
  cycle.out == Leg { ..out, swing: cycle.out.swing }
    and (cycle.out.swing == out.swing
      or (cycle.out.swing < out.swing
        and cycle.back.swing * 100 < out.swing * 60
        and (cycle.out.swing * 2 >= out.swing or @is_deep_enough(cycle.out.swing))))
}

// Whether a return's trip, if it has one, is from 82% to 125% of the trip that led to its way out.
spec fn MovePairer.keeps_to_lead(self, move: Move) -> Bool {
  if @lead is some(lead) and move.trip is some(trip) {
    lead.depth * 82 <= -@outward.sign * trip.millimeters[Int(@axis)] * 100 <= lead.depth * 125
  }
}

pub fn MovePairer.new(axis: Axis, outward: Outward) -> MovePairer { MovePairer { axis, outward } }

// Moves along the axis have to come in order, and not overlap. Some readings were made up, as late
// as `slipped_until`.
pub fn MovePairer.add(edit self, move: Move, slipped_until: Frames = 0) -> Outcome? {
  // It takes an earlier move out, and this one back. The next cycle needs a new move out.
  claim if result is some(:returned(cycle)) {
    old @out is some(out)
      and cycle.out.end == out.end
      and @outward.sign * move.millimeters[Int(@axis)] < 0
      and cycle.back.end == move.end
      and @out is none
  }

  // Its way out is that move. But if the last cycle turns out to have been a dip, it's that one's.
  claim if result is some(:returned(cycle)) and old @out is some(out) {
    (old self).has_way_out(cycle, out)
      or (cycle.has_dipped
        and old @last is some(last)
        and (old self).has_way_out(cycle, Leg { ..last.out, end: out.end }))
  }

  claim if old @out is none {
    (@out is not none) == (@outward.sign * move.millimeters[Int(@axis)] > 0)
  }

  // A return that's in time, and as long as the way out, is credited whatever the pace of either,
  // unless the trips tell of a dip.
  claim if old @out is some(out)
      and old @back is none
      and (old self).keeps_to_lead(move)
      and move.end - out.start <= 12 * frames_per_second
      and -@outward.sign * move.millimeters[Int(@axis)] >= out.swing > 0 {
    result is some(:returned(_))
  }

  // One that's known to have stopped short never is, while it measures less than the way out.
  claim if move.is_short and result is some(:returned(cycle)) {
    cycle.back.swing >= cycle.out.swing
  }

  outward = @outward.sign * move.millimeters[Int(@axis)]
  if outward == 0 { return none }
  if (@back else @out) is some(last) and move.start < last.end {
    panic("an axis's moves come in order")
  }

  (at_least, at_most) = @bounds_of(move, outward) else (0, most_measure)
  leg = Leg {
    start: move.start,
    end: move.end,
    swing: max(outward.abs(), at_least),
    sway: move.sway,
    force: move.force,
  }

  if @out is some(out) and leg.end <= out.start + longest_cycle {
    if outward > 0 and @is_rest_of(out, leg) {
      @out = Leg { ..out, end: leg.end, swing: joined(out, leg) }
      (@at_most, @lead) = (most_measure, none)
      return none
    }

    // A small move is noise, unless it's the rest of a return.
    is_small = leg.swing * 4 < min(out.swing, @at_most)
    if is_small and (outward > 0 or @back is none) { return none }
    if outward < 0 {
      // A slip can skew a trip as much as a half return does.
      if slipped_until > max(0, out.start - slip_reach) and @lead?.is_dip == false { @lead = none }
      whole = @rejoined(out, leg, move) else return @come_back(out, leg, move)
      (@out, @at_most, @lead) =
        (whole, most_measure, @lead.map(lead => Lead { ..lead, is_dip: true }))
      return @come_back(whole, leg, move)
    }

    if @back.take() is some(given_up) {
      @out = Leg { ..out, end: leg.end, swing: max(out.swing, leg.swing) }
      (@at_most, @lead) = (most_measure, @lead_from(given_up, move, is_dip: true))
      return :unreturned(given_up)
    }
  }

  abandoned = @out
  @out = if outward > 0 { leg } else { none }
  (@back, @at_most) = (none, at_most)
  @lead = if @last is some(last) { @lead_from(last.back, move, is_dip: false) } else { none }
  abandoned.map(out => Outcome.unreturned(out))
}

// How far the two parts of a half went.
fn joined(first: Leg, second: Leg) -> Measure {
  (first.swing + second.swing).clamp(-most_measure, most_measure)
}

pub fn MovePairer.under_way(self) -> Leg? { @out }

pub fn MovePairer.deadline(self) -> Int? { @out.map(out => out.start + longest_cycle) }

// Two moves out are one that stalled, unless together they go far beyond the last cycle.
fn MovePairer.is_rest_of(self, out: Leg, leg: Leg) -> Bool {
  last = @last else return false
  @back is none
    and leg.start - out.end <= longest_stall
    and (out.swing + leg.swing) * 2 <= max(last.out.swing, last.back.swing) * 3
}

fn MovePairer.come_back(edit self, out: Leg, leg: Leg, move: Move) -> Outcome? {
  proved require @out == out and (@back else out).end <= leg.start

  var back = if @back is some(so_far) {
    Leg { ..leg, start: so_far.start, swing: joined(so_far, leg) }
  } else {
    leg
  }

  // A knock or a tilt can throw a trip right off.
  trip = @depth_since(out.start, move).map(depth => -depth)
  var depth = if (trip else 0) * 3 > max(0, min(out.swing, back.swing)) { trip } else { none }
  if depth is some(known) and @half_return(out, known, move) is some(swing) {
    @back = Leg { ..back, swing: min(back.swing, swing) }
    return none
  }

  // The fit of a return from a dip loses its push to the dip.
  rise = if @lead?.is_dip == true { @rise_after_lead(out, move) } else { none }
  if rise is some(swing) { (back.swing, depth) = (max(back.swing, swing), swing) }

  // A distance is only an estimate, so 60% of it is enough, unless the move is known to be short.
  way = if move.is_short { out.swing } else { @way_out(out, back, depth) }
  if way <= 0 or back.swing * 5 < way * if move.is_short { 5 } else { 3 } {
    @back = back
    return none
  }

  cycle = Cycle {
    axis: @axis,
    gauge: :distance,
    out: Leg { ..out, swing: way },
    back,
    depth,
    has_dipped: rise is not none,
  }

  (@out, @back, @last) = (none, none, cycle)
  :returned(cycle)
}

fn MovePairer.lead_from(self, back: Leg, move: Move, is_dip: Bool) -> Lead? {
  // A return that came in parts has its last in the trip.
  start = max(back.start, (try move.trip).start)
  depth = try @depth_since(start, move)
  is_sure =
    depth > 0 and start < back.end and move.end - start <= longest_lead and move.sway <= most_lean
  if is_sure { Lead { start: move.start, depth, is_dip } } else { none }
}

// How far this move came back, if the trips show that it was only about halfway. Its fit can't,
// since that takes in the push of a move that goes out again.
fn MovePairer.half_return(self, out: Leg, depth: Measure, move: Move) -> Measure? {
  claim if result is some(swing) { swing > 0 }

  (lead, last) = (try @lead, try @last)
  if lead.is_dip or @back is not none or move.is_short { return none }
  if move.end - out.start > longest_half_return { return none }

  // The way out has to have been a full one. An error in gravity skews a lead one way and a depth
  // the other, so the last cycle has a say, if it was a plain one.
  before = (if last.has_dipped { none } else { last.depth }) else lead.depth
  way = min(before, lead.depth)
  if lead.depth * 10 < before * 9 or depth * 100 >= way * 82 { return none }

  back = second_of(way, depth, out.start, out.end, move)
  if back * 100 < way * 65 and way - back > least_shortfall { max(1, back) } else { none }
}

// How far a return went, if that's well beyond the move out before it.
fn MovePairer.rise_after_lead(self, out: Leg, move: Move) -> Measure? {
  claim if result is some(swing) { swing > 0 }

  lead = try @lead
  depth = -(try @depth_since(lead.start, move))
  if depth * 4 <= lead.depth * 5 { return none }
  max(depth, second_of(lead.depth, depth, lead.start, out.end, move))
}

// A first movement has no lead, so its half return only shows once the whole one comes. This is
// then its way out, from the start of the last cycle.
fn MovePairer.rejoined(self, out: Leg, back: Leg, move: Move) -> Leg? {
  (lead, last) = (try @lead, try @last)
  was_dip = not (lead.is_dip or last.has_dipped)
    and @back is none
    and 0 <= out.start - last.back.end <= longest_dip_pause
    and (try last.depth) * 4 > lead.depth * 5
    and (last.back.swing + out.swing) * 5 < (last.out.swing + back.swing) * 4
    and @rise_after_lead(out, move) is not none
  if was_dip { Leg { ..last.out, end: out.end } } else { none }
}

// A trip is a mean of two moves, in which each is weighed by the other's time. This takes how far
// the first went and its frames, and returns how far the second did.
fn second_of(first: Measure, trip: Measure, start: Frames, end: Frames, second: Move) -> Measure {
  between = (end + second.start) / 2
  way = i128(trip) + i128(trip - first) * (second.end - between) / max(1, between - start)
  Int(way.clamp(-most_measure, most_measure))
}

// How far a return has to go. If it seems too short for the fit, the trips have their say.
fn MovePairer.way_out(self, out: Leg, back: Leg, depth: Measure?) -> Measure {
  proved require @out is not none
  claim result <= out.swing
  claim result == out.swing or back.swing * 5 < out.swing * 3
  claim result == out.swing or result * 2 >= out.swing or @is_deep_enough(result)

  if back.swing * 5 >= out.swing * 3 { return out.swing }

  // A trip is deeper than a return that stops short.
  is_whole = depth is some(known) and known <= back.swing and back.swing * 2 >= out.swing
  min(@at_most, if is_whole { min(back.swing, out.swing) } else { out.swing })
}

// The least and the most that a move out can have gone. Its fit takes in the braking of a return
// just before it, so a shallow one can seem full. But the trip of those two is a mean of both, in
// which each is weighed by the other's time.
fn MovePairer.bounds_of(self, move: Move, fit: Int) -> (Measure, Measure)? {
  claim if result is some((_, most)) { @is_deep_enough(most) }

  last = try @last
  frames = move.end - last.back.start
  if fit < 0 or not (0 < frames <= min(longest_reckoning, last.back.frames() * 7 / 2)) {
    return none
  }

  (before, both) = (try last.depth, try @depth_since(last.back.start, move))
  home = ((last.back.end + move.start) / 2 - last.back.start).clamp(1, frames)
  likely = max(before / 4, both + (both - before) * (frames - home) / home)

  // A fit that's far too long has also taken some of its return's push.
  is_far_too_long = likely * 3 < before * 2 or fit > 2 * likely
  most = if is_far_too_long { likely * 7 / 8 } else { likely * 5 / 4 + 20 }
  (min(min(likely, before * 2) * 3 / 4, most_measure), min(most, most_measure))
}

// How far outward a move went, as the end of a trip that began at this frame.
fn MovePairer.depth_since(self, start: Frames, move: Move) -> Measure? {
  trip = try move.trip
  if trip.start == start { @outward.sign * trip.millimeters[Int(@axis)] } else { none }
}

// Roughly the angle between two readings, in thousandths of a radian.
pub fn tilt_between(a: Point, b: Point) -> Measure {
  (x, y, z) = (a.level(:x) - b.level(:x), a.level(:y) - b.level(:y), a.level(:z) - b.level(:z))

  // A float's root is exact enough for any levels, and much quicker.
  F64(x * x + y * y + z * z).sqrt().to_int_clamped(0, most_measure)
}
