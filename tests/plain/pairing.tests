// Pairs an outward stroke or move with its return. Only this module and the arc's pairer can make a
// Cycle, and only a Cycle can become a repetition.
import ./filter { Axis, Point }
import ./frames { frames_per_second }
import ./moves { Move }
import ./strokes { Stroke }

// A movement that hasn't come back after this long was a change of posture.
pub const longest_cycle = 12 * frames_per_second

// Two outward strokes that are this far apart may be separate movements.
const least_pause = frames_per_second * 2 / 5

// A straight move that carries on within this long had only stalled. Its gentle ends go unseen, so
// a stall seems longer than it is.
const longest_move_stall_frames = 2 * frames_per_second

// Two trips that are longer than this are too rough to compare.
const longest_reckoning = 110

// A half return only shows in a brief trip. Its lead only has to tell it from a shallow movement,
// so that can be longer.
const longest_lead = 140
const longest_half_return = 80

// A dip goes out again within this long.
const longest_dip_pause = frames_per_second

// Smoothing spreads a slip over this many more frames.
const slip_reach = 5

// A return that's this many millimeters short may only be a rough measure.
const least_shortfall = 125

// A lift that leans by more than about 35 degrees skews its trips.
const most_trip_sway = 620

// A reversal that's no longer than this is what's left of a knock.
const longest_bump = frames_per_second / 4

// An arm that turns around under this much more than gravity was flung. Its reading leans toward
// that force, so it swings past the posture that the arm is really in.
const least_fling = 500

fn is_flung_at(point: Point) -> Bool { point.level(:vertical) >= least_fling }

// What a swing measures. A stroke's is a change of level, which is a tilt on x, y or z and a force
// on the vertical axis. A straight move's is a distance in millimeters.
pub type Gauge = tilt | force | distance

pub fn stroke_gauge(axis: Axis) -> Gauge {
  if axis is :vertical { :force } else { :tilt }
}

// Half of a movement. It runs between two frames, goes `swing` along its axis, and turns the wrist
// by `sway`. A stroke also has `lightening`, which is how much lighter the wrist was at its end.
// It's always lighter at the top of a movement. A straight move has its `force`.
pub data Leg { start: Size, end: Size, swing: Int, sway: Int, lightening: Int = 0, force: Int = 0 }
  where start <= end

pub fn Leg.frames(self) -> Int { @end - @start }

// A movement that went out and came back.
pub type Cycle {
  pub readonly axis: Axis,
  pub readonly gauge: Gauge,
  pub readonly out: Leg,
  pub readonly back: Leg,
  // The levels at the far end. Straight moves have none, and leave these two at 0.
  pub readonly far: Point = Point { frame: 0, levels: [0; 4] },
  // How far the wrist had turned from where it began, at the finish.
  pub readonly drift: Int = 0,
  // How far two straight moves went as one trip, if that's known.
  depth: Int? = none,
  // Whether straight moves came part of the way back, and went out again.
  pub readonly has_dipped: Bool = false,
} where out.end <= back.start

// A wide turn's swings are angles along its arc.
pub fn Cycle.along_arc(axis: Axis, out: Leg, back: Leg, far: Point, drift: Int) -> Cycle {
  Cycle { axis, gauge: :tilt, out, back, far, drift }
}

pub fn Cycle.frames(self) -> Int { @back.end - @out.start }

pub fn Cycle.swing(self) -> Int {
  match @gauge {
    :tilt => @out.swing
    // A lift seems weaker than it is where it meets a standstill.
    :force => max(@out.swing, @back.swing)
    // Both legs measure the same way, but a long return can't make up for hardly going out.
    :distance => min(@depth else ((@out.swing + @back.swing) / 2), @out.swing * 4 / 3)
  }
}

pub fn Cycle.is_flung(self) -> Bool { @far.level(:vertical) + @out.lightening >= least_fling }

// The whole wrist has to come back, since one wide turn takes a crossing axis out and back.
pub fn Cycle.ends_elsewhere(self) -> Bool { @drift > max(250, @out.sway * 3 / 4) }

// For a return that went on after its axis had stopped showing it.
pub fn Cycle.ending_at(self, end: Size) -> Cycle {
  Cycle { ..self, back: Leg { ..@back, end: max(end, @back.end) } }
}

// The last frame at which such a return can end. A cycle that paused on its way may be longer than
// `longest_cycle` already.
pub fn Cycle.last_chance(self) -> Int {
  max(@out.start + longest_cycle, @back.end + frames_per_second)
}

pub fn Cycle.held_frames(self) -> Int { @back.start - @out.end }

// Leaves out any hold at the far end.
pub fn Cycle.moving_frames(self) -> Int { @out.frames() + @back.frames() }

// A turn has to undo 75% of its swing. A lift's swing is a force, which is a rougher measure, so
// 60% is enough, and a slower return needs less force to go as far.
fn is_full_return(axis: Axis, out: Leg, back: Leg) -> Bool {
  if axis is not :vertical { return back.swing * 4 >= out.swing * 3 }
  back.swing * 5 >= out.swing * 3
    or lift_distance(back.swing, back.frames()) * 5 >= lift_distance(out.swing, out.frames()) * 3
}

// In no particular unit, so it's only good for comparing two lifts.
pub fn lift_distance(force: Int, frames: Int) -> Int { force * frames * frames }

// `unreturned` spans a movement that never came back, or the part of a return that was given up.
pub type Outcome = returned(Cycle) | unreturned(Leg)

// A movement that has gone out and not yet come back.
type Attempt {
  home: Point,
  far: Point,
  // Where it last set off again. If it comes back only to here, what came before was getting into
  // position.
  resumed: Point? = none,
  // As much of the return as there has been.
  back: Stroke? = none,
  has_dipped: Bool = false,
}

// Which way an axis's level goes when the wrist moves outward.
pub table Outward | sign: Int {
  rising          | 1
  falling         | -1
}

pub type Pairer {
  axis: Axis,
  outward: Outward,
  attempt: Attempt? = none,
  // If the last return was flung, this has its home's levels and the frame at which it ended.
  flung_from: Point? = none,
}

pub fn Pairer.new(axis: Axis, outward: Outward) -> Pairer { Pairer { axis, outward } }

// Strokes have to come in order, and not overlap.
pub fn Pairer.add(edit self, stroke: Stroke) -> Outcome? {
  is_outward = @swing(stroke.from, stroke.to) > 0
  if @attempt is some(attempt) and stroke.to.frame <= attempt.deadline() {
    if not is_outward { return @come_back(attempt, stroke) }

    // Turns add up to a longer turn, but the forces of two lifts don't.
    if @axis is not :vertical { return @go_further(attempt, stroke) }
  }

  abandoned = @under_way()
  @attempt = if is_outward { Attempt { home: @home_at(stroke.from), far: stroke.to } } else { none }
  abandoned.map(leg => Outcome.unreturned(leg))
}

// The outward leg of the movement that hasn't come back yet.
pub fn Pairer.under_way(self) -> Leg? {
  @attempt.map(attempt => @leg_out(attempt.home, attempt.far))
}

// The last frame at which that movement can still come back.
pub fn Pairer.deadline(self) -> Int? { @attempt.map(Attempt.deadline) }

fn Pairer.go_further(edit self, attempt: Attempt, stroke: Stroke) -> Outcome? {
  // Anything small between one swing's brake and the next one's push was a pause at home.
  is_between_swings = is_flung_at(attempt.home) and is_flung_at(stroke.from)
  if is_between_swings
      and 2 * tilt_between(attempt.home, attempt.far) < tilt_between(stroke.from, stroke.to) {
    @attempt = Attempt { home: @home_at(stroke.from), far: stroke.to }
    return none
  }

  if attempt.back is some(back) {
    given_up = @leg_back(attempt.far, back)
    out = @leg_out(attempt.home, attempt.far)
    is_deep = given_up.swing * 4 >= out.swing
    if (is_deep or given_up.sway * 3 >= out.sway) and given_up.frames() > longest_bump {
      // Any ripple could come back to the level of a shallow dip, so that's no place to resume.
      resumed: Point? = if is_deep { stroke.from } else { attempt.resumed }

      // One dip can cross an axis's peak twice, so only the first near the far end is reported.
      has_dipped = @swing(attempt.home, stroke.to) < 2 * out.swing
      @attempt = Attempt { home: attempt.home, far: stroke.to, resumed, has_dipped }
      return if attempt.has_dipped { none } else { :unreturned(given_up) }
    }
  }

  // A wobble during a hold doesn't make the outward leg any longer.
  if @swing(attempt.far, stroke.to) * 10 < @swing(attempt.home, attempt.far) {
    @attempt = Attempt { ..attempt, back: none }
    return none
  }

  has_paused = stroke.from.frame - attempt.far.frame >= least_pause
  resumed: Point? = if has_paused { stroke.from } else { attempt.resumed }
  @attempt = Attempt { ..attempt, far: stroke.to, resumed, back: none }
  none
}

fn Pairer.come_back(edit self, attempt: Attempt, stroke: Stroke) -> Outcome? {
  so_far = Stroke { from: attempt.back?.from else stroke.from, to: stroke.to }
  home = @nearest_home(attempt, stroke.to)
  out = @leg_out(home, attempt.far)
  back = @leg_back(attempt.far, so_far)
  if out.swing <= 0 or back.swing <= 0 or not is_full_return(@axis, out, back) {
    @attempt = Attempt { ..attempt, back: so_far }
    return none
  }

  is_flung = @axis is not :vertical and is_flung_at(stroke.to)
  is_whole = out.sway * 4 >= back.sway * 3
  @flung_from = if is_flung and is_whole { Point { ..home, frame: back.end } } else { none }

  @attempt = none
  :returned(Cycle {
    axis: @axis,
    gauge: stroke_gauge(@axis),
    out,
    back,
    far: attempt.far,
    drift: tilt_between(home, stroke.to),
  })
}

// Swings that run on are all measured from where the first set off. The last one stops there, and
// would otherwise seem not to have come back.
fn Pairer.home_at(self, start: Point) -> Point {
  home = @flung_from else return start
  if start.frame - home.frame > least_pause or @swing(home, start) >= 0 { return start }

  var levels = home.levels
  levels[Int(Axis.vertical)] = start.levels[Int(Axis.vertical)]
  Point { frame: start.frame, levels }
}

fn Pairer.nearest_home(self, attempt: Attempt, end: Point) -> Point {
  resumed = attempt.resumed else return attempt.home
  if @swing(resumed, end).abs() < @swing(attempt.home, end).abs() { return resumed }

  // A twitch before the movement isn't part of it either. It has to be small enough that a full
  // movement is still full without it.
  is_twitch = @swing(attempt.home, resumed) * 6 < @swing(attempt.home, attempt.far)
  if is_twitch { resumed } else { attempt.home }
}

fn Attempt.deadline(self) -> Int { (@resumed else @home).frame + longest_cycle }

fn Pairer.leg_out(self, home: Point, far: Point) -> Leg {
  var swing = @swing(home, far)

  // A lift's push merges with the brake of the lift before it, which may have been much harder.
  if @axis is :vertical { swing = min(swing, 2 * far.level(:vertical).abs()) }
  lightening = home.level(:vertical) - far.level(:vertical)
  Leg { start: home.frame, end: far.frame, swing, sway: tilt_between(home, far), lightening }
}

fn Pairer.leg_back(self, far: Point, back: Stroke) -> Leg {
  // A turn is measured from as far as it got. A lift's return begins with a push of its own.
  from = if @axis is :vertical { back.from } else { far }
  Leg {
    start: back.from.frame,
    end: back.to.frame,
    swing: @swing(back.to, from),
    sway: tilt_between(from, back.to),
    lightening: from.level(:vertical) - back.to.level(:vertical),
  }
}

// How far outward `to` is from `from`.
fn Pairer.swing(self, from: Point, to: Point) -> Int {
  @outward.sign * (to.level(@axis) - from.level(@axis))
}

// The trip of a return and the move out that followed it, which began at `start`. In a dip, that
// return had stopped short.
data Lead { start: Size, depth: Int, is_dip: Bool }

// Pairs the straight moves along one axis.
pub type MovePairer {
  axis: Axis,
  outward: Outward,
  out: Leg? = none,
  // As much of the return as there has been.
  back: Leg? = none,
  // The most that the way out can have been, going by trips and not by its fit.
  at_most: Int? = none,
  last: Cycle? = none,
  lead: Lead? = none,
}

pub fn MovePairer.new(axis: Axis, outward: Outward) -> MovePairer { MovePairer { axis, outward } }

// Moves along the axis have to come in order, and not overlap. Some readings were made up, as late
// as `slipped_until`.
pub fn MovePairer.add(edit self, move: Move, slipped_until: Int) -> Outcome? {
  outward = @outward.sign * move.millimeters[Int(@axis)]
  if outward == 0 { return none }
  bounds = if outward > 0 { @bounds_of(move, outward) } else { none }
  leg = Leg {
    start: move.start,
    end: move.end,
    swing: max(outward.abs(), bounds?.least else 0),
    sway: move.sway,
    force: move.force,
  }

  if @out is some(out) and leg.end <= out.start + longest_cycle {
    if outward > 0 and @is_rest_of(out, leg) {
      @out = Leg { ..out, end: leg.end, swing: out.swing + leg.swing }
      (@at_most, @lead) = (none, none)
      return none
    }

    // A small move is noise, unless it's the rest of a return.
    if leg.swing * 4 < @bounded(out.swing) and (outward > 0 or @back is none) { return none }
    if outward < 0 {
      // A slip can skew a trip as much as a half return does.
      if slipped_until > max(0, out.start - slip_reach) and @lead?.is_dip == false { @lead = none }
      if @rejoined(out, leg, move) is some(whole) and edit @lead is some(lead) {
        lead.is_dip = true
        (@out, @at_most) = (whole, none)
      }

      return @come_back(@out else out, leg, move)
    }

    if @back.take() is some(given_up) {
      @out = Leg { ..out, end: leg.end, swing: max(out.swing, leg.swing) }
      (@at_most, @lead) = (none, @lead_from(given_up, move, is_dip: true))
      return :unreturned(given_up)
    }
  }

  abandoned = @out
  @out = if outward > 0 { leg } else { none }
  (@back, @at_most) = (none, bounds?.most)
  @lead = if @last is some(last) { @lead_from(last.back, move, is_dip: false) } else { none }
  abandoned.map(out => Outcome.unreturned(out))
}

pub fn MovePairer.under_way(self) -> Leg? { @out }

pub fn MovePairer.deadline(self) -> Int? { @out.map(out => out.start + longest_cycle) }

// Two moves out are one that stalled, unless together they go far beyond the last cycle.
fn MovePairer.is_rest_of(self, out: Leg, leg: Leg) -> Bool {
  last = @last else return false
  @back is none
    and leg.start - out.end <= longest_move_stall_frames
    and (out.swing + leg.swing) * 2 <= max(last.out.swing, last.back.swing) * 3
}

// A distance is only an estimate, so 60% of it is enough, unless the move is known to be short.
fn MovePairer.come_back(edit self, out: Leg, leg: Leg, move: Move) -> Outcome? {
  var back = if @back is some(so_far) {
    Leg { ..leg, start: so_far.start, swing: so_far.swing + leg.swing }
  } else {
    leg
  }

  // A knock or a tilt can throw a trip right off.
  trip = -(@depth_since(out.start, move) else 0)
  var depth: Int? = if trip * 3 > min(out.swing, back.swing) { trip } else { none }
  if depth is some(known) and @half_return(out, known, move) is some(swing) {
    @back = Leg { ..back, swing: min(back.swing, swing) }
    return none
  }

  // The fit of a return from a dip loses its push to the dip.
  rise = if @lead?.is_dip == true { @rise_after_lead(out, move) } else { none }
  if rise is some(swing) { (back.swing, depth) = (max(back.swing, swing), swing) }

  // If the return seems too short for the fit, the trips have their say.
  var way = out.swing
  if not move.is_short and back.swing * 5 < way * 3 {
    if depth is some(known) and known <= back.swing and back.swing * 2 >= way { way = back.swing }
    way = @bounded(way)
  }

  if way <= 0 or back.swing * 5 < way * if move.is_short { 5 } else { 3 } {
    @back = back
    return none
  }

  cycle = Cycle {
    axis: @axis,
    gauge: :distance,
    out: Leg { ..out, swing: way },
    back,
    depth,
    has_dipped: rise is not none,
  }

  (@out, @back, @last) = (none, none, cycle)
  :returned(cycle)
}

fn MovePairer.lead_from(self, back: Leg, move: Move, is_dip: Bool) -> Lead? {
  // A return that came in parts has its last in the trip.
  start = max(back.start, (try move.trip).start)
  depth = try @depth_since(start, move)
  is_sure = depth > 0
    and start < back.end
    and move.end - start <= longest_lead
    and move.sway <= most_trip_sway
  if is_sure { Lead { start: move.start, depth, is_dip } } else { none }
}

// How far this move came back, if the trips show that it was only about halfway. Its fit can't,
// since that takes in the push of a move that goes out again.
fn MovePairer.half_return(self, out: Leg, depth: Int, move: Move) -> Int? {
  (lead, last) = (try @lead, try @last)
  if lead.is_dip or @back is not none or move.is_short { return none }
  if move.end - out.start > longest_half_return { return none }

  // The way out has to have been a full one. An error in gravity skews a lead one way and a depth
  // the other, so the last cycle has a say, if it was a plain one.
  before = (if last.has_dipped { none } else { last.depth }) else lead.depth
  way = min(before, lead.depth)
  if lead.depth * 10 < before * 9 or depth * 100 >= way * 82 { return none }

  back = second_of(way, depth, out.start, out.end, move)
  if back * 100 < way * 65 and way - back > least_shortfall { max(1, back) } else { none }
}

// How far a return went, if that's well beyond the move out before it.
fn MovePairer.rise_after_lead(self, out: Leg, move: Move) -> Int? {
  lead = try @lead
  depth = -(try @depth_since(lead.start, move))
  if depth * 4 <= lead.depth * 5 { return none }
  max(depth, second_of(lead.depth, depth, lead.start, out.end, move))
}

// A first movement has no lead, so its half return only shows once the whole one comes. This is
// then its way out, from the start of the last cycle.
fn MovePairer.rejoined(self, out: Leg, back: Leg, move: Move) -> Leg? {
  (lead, last) = (try @lead, try @last)
  was_dip = not (lead.is_dip or last.has_dipped)
    and @back is none
    and 0 <= out.start - last.back.end <= longest_dip_pause
    and (try last.depth) * 4 > lead.depth * 5
    and (last.back.swing + out.swing) * 5 < (last.out.swing + back.swing) * 4
    and @rise_after_lead(out, move) is not none
  if was_dip { Leg { ..last.out, end: out.end } } else { none }
}

// A trip is a mean of two moves, in which each is weighed by the other's time. This takes how far
// the first went and its frames, and returns how far the second did.
fn second_of(first: Int, trip: Int, start: Size, end: Size, second: Move) -> Int {
  between = (end + second.start) / 2
  trip + (trip - first) * (second.end - between) / max(1, between - start)
}

fn MovePairer.bounded(self, way: Int) -> Int { min(way, @at_most else way) }

data Bounds { least: Int, most: Int }

// The trip of the last return and this move is a mean of both, each weighed by the other's time.
fn MovePairer.bounds_of(self, move: Move, fit: Int) -> Bounds? {
  last = try @last
  frames = move.end - last.back.start
  if frames > longest_reckoning or frames * 2 > last.back.frames() * 7 { return none }

  (before, both) = (try last.depth, try @depth_since(last.back.start, move))
  home = (last.back.end + move.start) / 2
  likely =
    max(before / 4, both + (both - before) * (move.end - home) / max(1, home - last.back.start))
  is_far_too_long = likely * 3 < before * 2 or fit > 2 * likely
  Bounds {
    least: min(likely, before * 2) * 3 / 4,
    most: if is_far_too_long { likely * 7 / 8 } else { likely * 5 / 4 + 20 },
  }
}

fn MovePairer.depth_since(self, start: Int, move: Move) -> Int? {
  trip = try move.trip
  if trip.start == start { @outward.sign * trip.millimeters[Int(@axis)] } else { none }
}

// Roughly the angle between two readings, in thousandths of a radian.
pub fn tilt_between(a: Point, b: Point) -> Int {
  var squares = 0
  for axis in [Axis.x, :y, :z] {
    difference = a.level(axis) - b.level(axis)
    squares += difference * difference
  }

  squares.isqrt()
}
