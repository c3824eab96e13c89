// Follows a run of straight moves along one line, and puts together a move that stalls.
//
// The fits miss or misjudge the parts of such a move, and take its stall for a move the other way.
// Dead reckoning doesn't, but a knock or a tilt leads it astray. So it has no say until it has
// foreseen a few returns, and even then a fit stands unless the reckoning contradicts it.
//
// Distances are in millimeters, and times in steps. The limits were tuned together, on simulated
// sets like those in tests/stalls.tests.
import ./reckoning { Reckoning }
import ./spans { longest_span }

// The reckoning lags behind the readings by this many steps, so that it can see a standstill
// coming.
pub const reckoning_lag = 3

// The wrist stands still once its force has been under this for `reckoning_lag` steps. The middle
// of a slow move has no force either, so its speed has to be low too.
const most_resting_force: F32 = 7.0
const most_resting_speed: F32 = 7.0

// A run is faster than this, which is about 6 cm a second. It's noise until it has gone a little
// way, and further still before it shows that the wrist has turned around.
const least_speed: F32 = 5.0
const least_run: F32 = 14.0
const least_reversal: F32 = 62.0

// Going this much further after a move is another part of it.
const least_part: F32 = 80.0

// That's a second, and the gentle ends of the parts on either side.
const longest_stall_steps = 21

// A whole move waits this long for its fit. One that starts this much after the move is of a part.
const patience = 4
const late_start = 7

// It's sure after this many returns. The last two may each miss by at most this share of the way.
const sure_returns = 4
const most_miss: F32 = 0.19

// How far off the speed may be, for each made-up frame and each thousandth of g in the move.
const slip_error: F32 = 0.01

// A return can always miss by this much.
const least_slack: F32 = 80.0

// A fit agrees that a move fell short if it's under this share of the last move.
const short_fit: F32 = 0.8

// A move is short if it stops over 12 cm from where the last one began, and over a fifth of the
// way.
const least_shortfall: F32 = 125.0

// `millimeters` is signed. A short move didn't go far enough to undo the one before it.
pub data Travel { start: Int, end: Int, millimeters: F32, is_short: Bool = false }

pub type Follower {
  reckoning: Reckoning,
  is_level: Bool,
  // The step that the reckoning has reached, and the readings since.
  now: Int,
  waiting: [F32; reckoning_lag],
  quiet_steps: Int = 0,
  recent_force: F32 = 0.0,
  // The last move, or the last few if they went the same way.
  pub readonly last: Travel,
  is_last_in_parts: Bool = false,
  // The latest stretch of steps at speed in one direction.
  run: Travel = Travel { start: 0, end: 0, millimeters: 0.0 },
  // How the wrist has carried on since the last move, with no fit to show it.
  way_on: Travel? = none,
  // The steps from the first run back to the latest, and how far the wrist has gone since those.
  way_back: Travel? = none,
  beyond: F32 = 0.0,
  // Whether the wrist has turned around since the way back stopped.
  has_sunk: Bool = false,
  // The longest fit of the way back, while that's being followed to its end.
  pub readonly held: Travel? = none,
  returns: Int = 0,
  usual_miss: F32 = 0.0,
  // How much longer the fits make a move. Every distance that's given out is in their measure.
  scale: F32 = 1.0,
}

// It begins at the end of the first move.
pub fn Follower.new(first: Travel, rest: F32, noise: F32, is_level: Bool) -> Follower {
  Follower {
    reckoning: Reckoning(rest, noise, first.millimeters),
    is_level,
    now: first.end - reckoning_lag,
    waiting: [rest; reckoning_lag],
    last: first,
  }
}

pub fn Follower.is_sure(self) -> Bool { @returns >= sure_returns }

pub fn Follower.is_under_way(self) -> Bool {
  @is_sure() and (@way_back is not none or @run.end == @now)
}

// `clipped` is what was dropped from the reading as a knock. The peak of a hard move is sometimes
// dropped too, and the speed would be wrong without it.
pub fn Follower.add(edit self, reading: F32, clipped: F32) {
  force = (reading - @reckoning.rest()).abs()
  @recent_force = max(0.8 * @recent_force, force)
  is_knock = clipped.abs() > 0.7 * @recent_force
  if is_knock and clipped.abs() > 30.0 { @doubt() }

  @now += 1
  restored = if is_knock { reading } else { reading + clipped }
  @reckoning.advance(replace(edit @waiting[@now.floor_mod(reckoning_lag)], restored))
  @quiet_steps = if force < most_resting_force { @quiet_steps + 1 } else { 0 }
  if @quiet_steps >= reckoning_lag and @reckoning.speed().abs() < most_resting_speed {
    @reckoning.stand_still()
  }

  @add_speed(@reckoning.speed())
  if @is_sure() and @is_astray() { @doubt() }
}

fn Follower.add_speed(edit self, speed: F32) {
  @beyond += speed
  if speed.abs() < least_speed { return }
  if @run.end < @now - 1 or speed * @run.millimeters < 0.0 {
    @run = Travel { start: @now - 1, end: @now, millimeters: 0.0 }
  }

  @run.end = @now
  @run.millimeters += speed
  if @way_back is none and @onward(speed) > 0.0 and @onward(@reckoning.gone()) > least_part {
    @way_on = Travel { start: @last.end, end: @now, millimeters: @reckoning.gone() * @scale }
  }

  if @way_back is not none and @onward(@run.millimeters) > least_reversal { @has_sunk = true }
  if @onward(@run.millimeters) <= -least_run and not @has_sunk {
    @way_back = Travel { ..(@way_back else @run), end: @now }
    @beyond = 0.0
  }
}

// Whether the wrist seems to have passed either end of the last move, or to go on and on.
fn Follower.is_astray(self) -> Bool {
  slack = @slack()
  (@run.end == @now and @now - @run.start > longest_span)
    or @left() < -slack
    or (@held is not none and @onward(@reckoning.gone()) > slack)
}

// Returns the move that a fit shows. There's none if the fit is of a stall, or may be of a part.
pub fn Follower.weigh(edit self, fit: Travel) -> Travel? {
  require fit.start >= @last.end

  if not @is_sure() { return @learn(fit) }
  if @onward(fit.millimeters) > 0.0 {
    is_real = 2.0 * @onward(@reckoning.gone()) * @scale >= fit.millimeters.abs()
    return if is_real { @give(fit) } else { none }
  }

  if @has_missed(fit) {
    @doubt()
    return @give(fit)
  }

  if @falls_short(fit) or (@way_back is some(way) and way.start < fit.start - late_start) {
    if fit.millimeters.abs() > (@held?.millimeters else 0.0).abs() { @held = fit }
    if @way_back is none { (@way_back, @beyond) = (fit, 0.0) }
    return none
  }

  if @left() > @slack() {
    @doubt()
    return @give(fit)
  }

  // A fit that has lost its ends would make the next one lose them too.
  @come_back()
  @give(
    if @share_of(fit) < 0.85 { Travel { ..fit, millimeters: @reached() * @scale } } else { fit }
  )
}

// Returns a move that no fit gave as a whole, once it has ended. It waits if a fit may be coming.
pub fn Follower.ended_move(edit self, expects_fit: Bool) -> Travel? {
  if not @is_sure() { return @give(try @held) }
  way = try @way_back
  waited = @now - way.end
  running = if @run.end == @now { @onward(@run.millimeters) } else { 0.0 }
  if running < 0.0 and not @has_sunk { return none }
  if @held is none and (waited < patience or expects_fit) { return none }

  // A move that's held has to be more than its fit, and not just drift the rest of the way.
  is_only_fit = @held is some(fit)
    and way.start >= fit.start - late_start
    and way.end <= fit.end + reckoning_lag
  if @is_back() and not is_only_fit { return @finish() }

  // If the fit says that it came back, the next run may show that the reckoning is astray.
  if running > 0.0 and @held is some(fit) and @share_of(fit) >= short_fit { return none }
  if @has_sunk or waited >= longest_stall_steps { @finish() } else { none }
}

// Returns a move that no fit gave, if a fit that starts at this step is of the next one.
pub fn Follower.move_before(edit self, start: Int) -> Travel? {
  // The last part of a way out can be lost in the fit of a return that follows at once.
  if @is_sure() and @held is none and @way_on is some(way) and start > (way.start + way.end) / 2 {
    (@way_on, @last.end) = (none, min(way.end, start))
    return Travel { ..way, end: @last.end }
  }

  if start >= (try @held).end and @has_sunk { @finish() } else { none }
}

// Returns the way back as far as it has got, with no more waiting.
pub fn Follower.finish(edit self) -> Travel? {
  way = try @way_back.map(way => Travel { ..way, start: max(way.start, @last.end) })
  if @is_sure() and way.start < way.end {
    if @is_back() {
      @come_back()
      return @give(Travel { ..way, millimeters: @reached() * @scale })
    }

    if @held is some(fit) and @falls_short(fit) and @left() < @whole() - least_slack {
      millimeters = @reached() * @last.millimeters.abs() / @whole()
      is_short = @left() > max(least_shortfall, @whole() / 5.0)
      return @give(Travel { ..way, millimeters, is_short })
    }
  }

  held = @held else {
    (@way_back, @has_sunk) = (none, false)
    return none
  }

  @doubt()
  @give(held)
}

fn Follower.is_back(self) -> Bool {
  @left() <= min(@slack(), @whole() / 2.0) and not (@held is some(fit) and @falls_short(fit))
}

// Half of a slow move can pass for a whole return, and correcting by that throws the reckoning off.
// Its slack is then wider than the move, and it hardly sees the next one.
fn Follower.has_missed(self, fit: Travel) -> Bool {
  @is_last_in_parts
    and @slack() > @whole()
    and @usual_miss > least_slack
    and fit.millimeters.abs() >= short_fit * @last.millimeters.abs()
    and 4.0 * @reckoning.gone().abs() * @scale < fit.millimeters.abs()
}

// The reckoning needs less of a margin if the fit agrees with it. Otherwise it needs a wide one on
// the level, where a tilt of one degree reads as a push.
fn Follower.falls_short(self, fit: Travel) -> Bool {
  margin: F32 = if @share_of(fit) < short_fit { 0.6 } else if @is_level { 3.0 } else { 0.85 }
  @left() > max(least_slack, margin * @slack())
}

// Takes a fit on trust, and corrects the reckoning by it if it's much like a return.
fn Follower.learn(edit self, fit: Travel) -> Travel {
  if 0.5 < -fit.millimeters / @last.millimeters < 2.0 {
    miss = @left().abs()
    if miss > 2.0 * @slack() { @doubt() }
    is_foreseen = miss < most_miss * fit.millimeters.abs()
    @returns = if @returns < 2 or is_foreseen { @returns + 1 } else { 2 }
    @come_back()
    @scale += ((fit.millimeters / @reached()).clamp(0.8, 1.4) - @scale) / F32(@returns)
  } else {
    @returns = 0
  }

  @give(fit)
}

fn Follower.come_back(edit self) {
  if @returns > 2 { @usual_miss += 0.65 * (@left().abs() - @usual_miss) }
  @reckoning.come_back(@reckoning.before() + @reached())
}

// Some frames of a move with this force had to be made up.
pub fn Follower.slip(edit self, frames: Int, force: F32) {
  @reckoning.jog(slip_error * F32(frames) * force)
}

fn Follower.doubt(edit self) {
  @returns = 0
  @reckoning.doubt()
}

// Gives out a move, and follows the next from its end.
fn Follower.give(edit self, move: Travel) -> Travel {
  is_same_way = @onward(move.millimeters) > 0.0
  @reckoning.end_move(if is_same_way { @reckoning.gone() } else { @reached() }, is_same_way)
  earlier = if is_same_way { @last.millimeters } else { 0.0 }
  @last = Travel { ..move, millimeters: earlier + move.millimeters }
  @is_last_in_parts = is_same_way
  (@way_on, @way_back, @held, @has_sunk) = (none, none, none, false)
  move
}

// A distance in the direction of the last move.
fn Follower.onward(self, millimeters: F32) -> F32 { millimeters * @last.millimeters.sign() }

// These three are the reckoning's: the last move's length, where the way back has got to, and how
// much of it is left.
fn Follower.whole(self) -> F32 { @reckoning.before().abs() }

fn Follower.reached(self) -> F32 {
  @reckoning.gone() - if @way_back is none { 0.0 } else { @beyond }
}

fn Follower.left(self) -> F32 { @onward(@reckoning.before() + @reached()) }

// How far off `left` may be.
fn Follower.slack(self) -> F32 {
  max(least_slack + 1.5 * @usual_miss, 2.5 * @reckoning.error())
}

fn Follower.share_of(self, fit: Travel) -> F32 { fit.millimeters.abs() / (@scale * @whole()) }
