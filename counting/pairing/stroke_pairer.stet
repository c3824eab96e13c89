// Pairs a stroke out along one axis with the stroke that brings it back.
import ../../signal/filter { Axis, Point }
import ../../signal/frames { Frames, frames_per_second }
import ../readings { tilt_between }
import ../strokes { Stroke }
import ./cycle { Cycle, Leg, Outcome, Outward, is_flung_at, is_full_return, longest_cycle }

// Two outward strokes that are this far apart may be separate movements.
const least_pause = frames_per_second * 2 / 5

// A reversal that's no longer than this is what's left of a knock.
const longest_bump = frames_per_second / 4

// A movement that has gone out and not yet come back.
type Attempt {
  home: Point,
  far: Point,
  // Where it last set off again. If it comes back only to here, what came before was getting into
  // position.
  resumed: Point? = none,
  // As much of the return as there has been.
  back: Stroke? = none,
  has_dipped: Bool = false,
}
  claim @home.frame <= @far.frame
  claim if @resumed is some(resumed) { resumed.frame <= @far.frame }
  claim if @back is some(back) { @far.frame <= back.from.frame }

fn Attempt.end(self) -> Frames { @back?.to.frame else @far.frame }

pub type StrokePairer {
  axis: Axis,
  outward: Outward,
  attempt: Attempt? = none,
  // If the last return was flung, this has its home's levels and the frame at which it ended.
  flung_from: Point? = none,
}

pub fn StrokePairer.new(axis: Axis, outward: Outward) -> StrokePairer {
  StrokePairer { axis, outward }
}

// Does what `add` would, in the two commonest cases that leave nothing to report, and returns
// whether this was one. They are a first stroke out, and the plain return of a movement that began
// before `since`, which has been counted already on some other axis.
pub inline fn StrokePairer.skim(edit self, stroke: Stroke, since: Int) -> Bool {
  // It only begins a movement with a stroke out, and only drops one that began before `since`.
  claim @attempt == old @attempt
    or (result and old @attempt is none and @outward.sign * stroke.change(@axis) > 0)
    or (result and @attempt is none and old @attempt is some(began) and began.home.frame < since)

  swing = @swing(stroke.from, stroke.to)
  attempt = @attempt else {
    if swing <= 0 { return true }
    if @flung_from is not none { return false }
    @attempt = Attempt { home: stroke.from, far: stroke.to }
    return true
  }

  if swing > 0 or attempt.home.frame >= since or attempt.resumed is not none { return false }
  if stroke.to.frame > attempt.home.frame + longest_cycle or attempt.back is not none {
    return false
  }

  out = @swing(attempt.home, attempt.far)
  if @axis is :vertical {
    lift = min(out, 2 * attempt.far.level(:vertical).abs())
    if lift <= 0 or -swing * 5 < lift * 3 { return false }
  } else if out <= 0 or @swing(stroke.to, attempt.far) * 4 < out * 3 or is_flung_at(stroke.to) {
    return false
  }

  @attempt = none
  @flung_from = none
  true
}

// Strokes have to come in order, and not overlap.
pub fn StrokePairer.add(edit self, stroke: Stroke) -> Outcome? {
  // It takes an earlier stroke out, and this one back. The next cycle needs a new stroke out.
  claim if result is some(:returned(cycle)) {
    old @attempt is not none
      and @outward.sign * stroke.change(@axis) <= 0
      and cycle.back.end == stroke.to.frame
      and cycle.gauge is not :distance
      and @attempt is none
  }

  claim if old @attempt is none {
    (@attempt is not none) == (@outward.sign * stroke.change(@axis) > 0)
  }

  // A turning wrist is never credited while it's still far from where it set off.
  claim if result is some(:returned(_))
      and @axis is not :vertical
      and old @attempt is some(attempt) {
    @is_nearly_back(attempt.home, attempt.far, stroke.to)
      or (attempt.resumed is some(resumed) and @is_nearly_back(resumed, attempt.far, stroke.to))
  }

  // And it always is, if it went out with no pause and is back in time.
  claim if old @attempt is some(attempt)
      and @axis is not :vertical
      and attempt.resumed is none
      and stroke.to.frame - attempt.home.frame <= 12 * frames_per_second
      and @outward.sign * stroke.change(@axis) < 0
      and @is_nearly_back(attempt.home, attempt.far, stroke.to) {
    result is some(:returned(_))
  }

  if @attempt is some(attempt) and stroke.from.frame < attempt.end() {
    panic("an axis's strokes come in order")
  }

  is_outward = @swing(stroke.from, stroke.to) > 0
  if @attempt is some(attempt) and stroke.to.frame <= attempt.deadline() {
    if not is_outward { return @come_back(stroke) }

    // Turns add up to a longer turn, but the forces of two lifts don't.
    if @axis is not :vertical { return @go_further(attempt, stroke) }
  }

  abandoned = @under_way()
  @attempt = if is_outward { Attempt { home: @home_at(stroke.from), far: stroke.to } } else { none }
  abandoned.map(leg => Outcome.unreturned(leg))
}

// Whether `far` is outward of `home`, and at most a quarter of that way is left at `end`.
spec fn StrokePairer.is_nearly_back(self, home: Point, far: Point, end: Point) -> Bool {
  whole = @outward.sign * (far.level(@axis) - home.level(@axis))
  left = @outward.sign * (end.level(@axis) - home.level(@axis))
  whole > 0 and left * 4 <= whole
}

// The outward leg of the movement that hasn't come back yet.
pub fn StrokePairer.under_way(self) -> Leg? {
  @attempt.map(attempt => @leg_out(attempt.home, attempt.far))
}

pub fn StrokePairer.set_off_before(self, frame: Int) -> Bool {
  @attempt is some(attempt) and attempt.home.frame < frame
}

// The last frame at which that movement can still come back.
pub fn StrokePairer.deadline(self) -> Int? { @attempt.map(Attempt.deadline) }

fn StrokePairer.go_further(edit self, attempt: Attempt, stroke: Stroke) -> Outcome? {
  proved require attempt.end() <= stroke.from.frame

  // Anything small between one swing's brake and the next one's push was a pause at home.
  is_between_swings = is_flung_at(attempt.home) and is_flung_at(stroke.from)
  if is_between_swings
      and 2 * tilt_between(attempt.home, attempt.far) < tilt_between(stroke.from, stroke.to) {
    @attempt = Attempt { home: @home_at(stroke.from), far: stroke.to }
    return none
  }

  if attempt.back is some(back) {
    given_up = @leg_back(attempt.far, back)
    out = @leg_out(attempt.home, attempt.far)
    is_deep = given_up.swing * 4 >= out.swing
    if (is_deep or given_up.sway * 3 >= out.sway) and given_up.frames() > longest_bump {
      // Any ripple could come back to the level of a shallow dip, so that's no place to resume.
      resumed: Point? = if is_deep { stroke.from } else { attempt.resumed }

      // One dip can cross an axis's peak twice, so only the first near the far end is reported.
      has_dipped = @swing(attempt.home, stroke.to) < 2 * out.swing
      @attempt = Attempt { home: attempt.home, far: stroke.to, resumed, has_dipped }
      return if attempt.has_dipped { none } else { :unreturned(given_up) }
    }
  }

  // A wobble during a hold doesn't make the outward leg any longer.
  if @swing(attempt.far, stroke.to) * 10 < @swing(attempt.home, attempt.far) {
    @attempt = Attempt { ..attempt, back: none }
    return none
  }

  has_paused = stroke.from.frame - attempt.far.frame >= least_pause
  resumed: Point? = if has_paused { stroke.from } else { attempt.resumed }
  @attempt = Attempt { ..attempt, far: stroke.to, resumed, back: none }
  none
}

inline fn StrokePairer.come_back(edit self, stroke: Stroke) -> Outcome? {
  proved require if @attempt is some(attempt) { attempt.end() <= stroke.from.frame }

  attempt = try @attempt
  so_far = Stroke { from: attempt.back?.from else stroke.from, to: stroke.to }
  home = @nearest_home(attempt, stroke.to)
  out = @leg_out(home, attempt.far)
  back = @leg_back(attempt.far, so_far)
  if out.swing <= 0 or back.swing <= 0 or not is_full_return(@axis, out, back) {
    @attempt = Attempt { ..attempt, back: so_far }
    return none
  }

  is_flung = @axis is not :vertical and is_flung_at(stroke.to)
  is_whole = out.sway * 4 >= back.sway * 3
  flung_from: Point? = if is_flung and is_whole { Point { ..home, frame: back.end } } else { none }
  drift = tilt_between(home, stroke.to)
  cycle = Cycle.of_strokes(@axis, out, back, attempt.far, drift)
  @flung_from = flung_from
  @attempt = none
  :returned(cycle)
}

// Swings that run on are all measured from where the first set off. The last one stops there, and
// would otherwise seem not to have come back.
fn StrokePairer.home_at(self, start: Point) -> Point {
  home = @flung_from else return start
  if start.frame - home.frame > least_pause or @swing(home, start) >= 0 { return start }

  var levels = home.levels
  levels[Int(Axis.vertical)] = start.levels[Int(Axis.vertical)]
  Point { frame: start.frame, levels }
}

fn StrokePairer.nearest_home(self, attempt: Attempt, end: Point) -> Point {
  resumed = attempt.resumed else return attempt.home
  if @swing(resumed, end).abs() < @swing(attempt.home, end).abs() { return resumed }

  // A twitch before the movement isn't part of it either. It has to be small enough that a full
  // movement is still full without it.
  is_twitch = @swing(attempt.home, resumed) * 6 < @swing(attempt.home, attempt.far)
  if is_twitch { resumed } else { attempt.home }
}

fn Attempt.deadline(self) -> Int { (@resumed else @home).frame + longest_cycle }

inline fn StrokePairer.leg_out(self, home: Point, far: Point) -> Leg {
  var swing = @swing(home, far)

  // A lift's push merges with the brake of the lift before it, which may have been much harder.
  if @axis is :vertical { swing = min(swing, 2 * far.level(:vertical).abs()) }
  lightening = home.level(:vertical) - far.level(:vertical)
  Leg { start: home.frame, end: far.frame, swing, sway: tilt_between(home, far), lightening }
}

inline fn StrokePairer.leg_back(self, far: Point, back: Stroke) -> Leg {
  // A turn is measured from as far as it got. A lift's return begins with a push of its own.
  from = if @axis is :vertical { back.from } else { far }
  Leg {
    start: back.from.frame,
    end: back.to.frame,
    swing: @swing(back.to, from),
    sway: tilt_between(from, back.to),
    lightening: from.level(:vertical) - back.to.level(:vertical),
  }
}

// How far outward `to` is from `from`.
fn StrokePairer.swing(self, from: Point, to: Point) -> Int {
  @outward.sign * (to.level(@axis) - from.level(@axis))
}
