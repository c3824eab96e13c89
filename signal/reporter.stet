// Turns one search's fits into moves. A follower goes over them, which may put together the parts
// of a move that stalls, and each move is given its trip.
import ./candidate { Candidate }
import ./expectation { memory }
import ./follower { Follower, Travel, reckoning_lag }
import ./history { History, Steps, lag, most_steps, part_of }
import ./moves { Measure, Move, Trip, most_measure }
import ./posture { Posture }
import ./shift { has_shifted, keeps_bearing }
import ./spans { frames_per_step, millimeters_per_moment }
import ./vectors { dot, toward }

// A follower outlasts a hold or a pause of about 12 seconds.
const longest_idle_steps = 160

// Over more than about 8 seconds, an error in gravity would outweigh a trip. The history holds this
// many steps, however far a batch has run ahead.
const longest_trip = 105

// A move is along a line if it has this share of its length there, which is within 37 degrees.
const least_along: F32 = 0.8

// What a move takes from the latest fit. `heading` is a unit vector along the follower's line, and
// `rest` is the resting reading.
data Manner<n> {
  heading: [F32; n] = [0.0; n],
  // What that heading was before the wrist shifted, if it has.
  bearing: [F32; n]? = none,
  rest: [F32; n] = [0.0; n],
  sway: F32 = 0.0,
  force: F32 = 0.0,
}

pub type Reporter<n> {
  // The follower keeps to the heading of its first move.
  follower: Follower? = none,
  line: [F32; n] = [0.0; n],
  // The step that it has been given. Most followers are dropped before they have to catch up.
  pub readonly followed: Size = 0,
  manner: Manner<n> = Manner<n> {},
  // The steps at which the last move that was reported began and ended.
  reported_from: Size = lag,
  reported_until: Size = lag,
}

pub spec fn Reporter.is_in_step(self) -> Bool {
  lag <= @reported_from <= @reported_until
    and (if @follower is some(follower) {
      follower.last.end == @reported_until
        and follower.now == @followed - reckoning_lag
        and follower.now <= most_steps
    })
}

pub fn Reporter.new() -> Reporter<n> { Reporter<n> {} }

pub inline fn Reporter.is_following(self) -> Bool { @follower is not none }

pub inline fn Reporter.has_a_say(self) -> Bool { @follower?.has_a_say() else false }

pub inline fn Reporter.is_under_way(self) -> Bool { @follower?.is_under_way() else false }

// How far the last move went with all of its parts, or 0 if the follower isn't sure of that.
pub fn Reporter.sure_millimeters(self) -> F32 {
  if @follower is some(f) and f.is_sure() { f.last.millimeters.abs() } else { 0.0 }
}

// Whether a wide turn or a long wait has come since the last move.
pub inline fn Reporter.has_lost_track(self, posture: Posture, now: Size) -> Bool {
  proved require now <= posture.steps < now + 64

  posture.turns().last_before(now) > @reported_until or now - @reported_until > longest_idle_steps
}

pub inline fn Reporter.follow_up_to(edit self, history: History, now: Size) {
  proved require @is_in_step() and @followed <= now <= history.steps + reckoning_lag
  claim @is_in_step() and @followed <= now
  claim (@follower is none) == (old @follower is none) and (@follower is none or @followed == now)

  edit follower = @follower else return
  for step in @followed..now { follower.add(dot(history.parts<n>(step), @line), 0.0) }
  @followed = now
}

// So many frames were made up, from this step on.
pub fn Reporter.follow_slip(edit self, history: History, step: Size, frames: Int) {
  proved require @is_in_step() and @followed <= step <= history.steps
  claim @is_in_step() and @followed <= step

  @follow_up_to(history, step)
  if edit @follower is some(follower) { follower.slip(frames, @manner.force) }
}

pub fn Reporter.follow_knock(edit self, history: History, step: Size, clipped: [F32; n]) {
  proved require @is_in_step() and @followed <= step <= history.steps
  claim @is_in_step() and @followed <= step + 1

  @follow_up_to(history, step)
  edit follower = @follower else return
  follower.add(dot(history.parts<n>(step), @line), dot(clipped, @line))
  @followed = step + 1
}

// At the end of a stream, this repeats the last reading until the reckoning has caught up with it.
pub fn Reporter.follow_to_end(edit self, history: History) {
  proved require @is_in_step() and @followed <= history.steps and history.steps > 0
  claim @is_in_step() and @followed <= history.steps + reckoning_lag

  end = history.steps + reckoning_lag
  @follow_up_to(history, history.steps)
  edit follower = @follower else return
  for step in history.steps..end {
    invariant follower.last.end == @reported_until and follower.now == step - reckoning_lag

    follower.add(dot(history.parts<n>(history.steps - 1), @line), 0.0)
  }

  @followed = end
}

// Takes a fit that has been settled as a move, with the resting reading that it showed and the
// sensor's noise.
pub inline fn Reporter.add_fit(
  edit self,
  history: History,
  now: Size,
  best: Candidate<n>,
  sway: F32,
  rest: [F32; n],
  noise: F32,
  visit: fn(Move),
) {
  proved require @is_in_step() and @followed <= now <= history.steps + reckoning_lag
  proved require best.start < best.fit.end <= now - reckoning_lag
  claim @is_in_step() and @followed <= now

  // Neither the follower nor a trip can reckon across a shift.
  (distance, along) = (best.distance(), dot(best.fit.millimeters, @line))
  is_shifted = has_shifted(part_of<n>(best.rest), @manner.rest)
  if is_shifted or along.abs() < least_along * distance { @stop_following(history, now, visit) }
  if is_shifted { @reported_from = @reported_until }
  @follow_up_to(history, now)
  @give_move_before(history, now, best.start, visit)

  // The follower may have given this move already.
  if best.start + best.fit.end <= 2 * @reported_until { return }
  signed = if @follower is none { distance } else { distance * along.sign() }
  fit = Travel { start: max(best.start, @reported_until), end: best.fit.end, millimeters: signed }
  heading = toward([F32(0); n], best.fit.millimeters, 1.0 / signed)
  is_recent = fit.start - @reported_until < memory
  @manner = Manner<n> {
    heading,
    bearing: if is_recent { @manner.bearing_of(heading, rest, is_shifted) } else { none },
    rest,
    sway,
    // A wave's height is the root of 8 times its mean square.
    force: (8.0 * best.fit.shape.power).sqrt(),
  }

  @give_fit(history, now, fit, rest, noise, visit)
}

// Visits a move that no fit gave as a whole, once it has ended. It waits if a fit may be coming.
pub inline fn Reporter.give_ended_move(
  edit self,
  history: History,
  now: Size,
  expects_fit: Bool,
  visit: fn(Move),
) {
  proved require @is_in_step()
  claim @is_in_step()

  if edit @follower is some(follower)
      and follower.has_way_back()
      and follower.ended_move(expects_fit) is some(travel) {
    visit(@report(history, now, travel))
  }
}

// Visits the way back as far as it has got, with no more waiting.
pub fn Reporter.finish(edit self, history: History, now: Size, visit: fn(Move)) {
  proved require @is_in_step()

  if edit @follower is some(follower) and follower.finish() is some(travel) {
    visit(@report(history, now, travel))
  }
}

inline fn Reporter.give_move_before(
  edit self,
  history: History,
  now: Size,
  start: Steps,
  visit: fn(Move),
) {
  proved require @is_in_step()
  claim @is_in_step()

  if edit @follower is some(follower) and follower.move_before(start) is some(travel) {
    visit(@report(history, now, travel))
  }
}

inline fn Reporter.give_fit(
  edit self,
  history: History,
  now: Size,
  fit: Travel,
  rest: [F32; n],
  noise: F32,
  visit: fn(Move),
) {
  proved require @is_in_step() and @reported_until <= fit.start < fit.end <= most_steps
  proved require @follower is none or fit.end <= @followed - reckoning_lag
  claim @is_in_step() and @followed <= max(old @followed, fit.end)

  if edit @follower is some(follower) {
    visit(@report(history, now, follower.weigh(fit) else return))
  } else {
    @start_following(fit, rest, noise)
    visit(@report(history, now, fit))
  }
}

fn Reporter.start_following(edit self, first: Travel, rest: [F32; n], noise: F32) {
  proved require first.end >= 0

  (@line, @followed) = (@manner.heading, first.end)
  @follower = Follower(first, dot(rest, @line), noise, is_level: n > 1)
}

// The reckoning may have gone astray by now, so a fit that it was holding is taken on trust.
pub fn Reporter.stop_following(edit self, history: History, now: Size, visit: fn(Move)) {
  proved require @is_in_step()
  claim @is_in_step() and @follower is none

  if @follower.take()?.held is some(fit) { visit(@report(history, now, fit)) }
}

fn Reporter.report(edit self, history: History, now: Size, travel: Travel) -> Move {
  // Each move starts once the last of its kind has ended.
  proved require lag
    <= @reported_from
    <= @reported_until
    <= travel.start
    < travel.end
    <= most_steps + reckoning_lag
  claim @reported_from == travel.start and @reported_until == travel.end

  trip = @trip_with(history, min(now, history.steps), travel)
  (@reported_from, @reported_until) = (travel.start, travel.end)
  Move {
    start: (travel.start - lag) * frames_per_step,
    end: (travel.end - 1 - lag) * frames_per_step,
    millimeters: @manner.by_axis(travel.millimeters),
    sway: whole(@manner.sway),
    force: whole(@manner.force),
    is_short: travel.is_short,
    trip,
  }
}

// Adds up the forces from the start of the last move to the end of this one. They are weighed by a
// peak between the two, which gives the far end's distance whatever the speed is at either end.
fn Reporter.trip_with(self, history: History, now: Size, travel: Travel) -> Trip? {
  proved require lag
    <= @reported_from
    <= @reported_until
    <= travel.start
    < travel.end
    <= most_steps + reckoning_lag

  (start, end) = (@reported_from, min(travel.end, now))
  if start == @reported_until or now - start > longest_trip { return none }

  far = 0.5 * F32(@reported_until + travel.start - 2 * start)
  (size, rest) = (F32(end - start), dot(@manner.rest, @manner.heading))
  var moment: F32 = 0.0
  for step in start..end {
    time = F32(step - start) + 0.5
    force = dot(history.parts<n>(step), @manner.heading) - rest
    moment += force * min(time * (size - far), (size - time) * far)
  }

  millimeters = @manner.by_axis(moment * millimeters_per_moment / size)
  Trip { start: (start - lag) * frames_per_step, millimeters }
}

// A shift turns the sensor's axes, but the moves along the same line are still those of one set.
fn Manner.bearing_of(self, heading: [F32; n], rest: [F32; n], is_shifted: Bool) -> [F32; n]? {
  along = dot(heading, @heading)
  is_same_line = along.abs() >= least_along and keeps_bearing(rest, @rest)
  if not is_same_line or (@bearing is none and not is_shifted) { return none }
  toward([F32(0); n], @bearing else @heading, along.sign())
}

fn Manner.by_axis(self, distance: F32) -> [Measure; 4] {
  var millimeters: [Measure; 4] = [0; 4]
  for axis, part in (@bearing else @heading) {
    millimeters[if n == 1 { 3 } else { axis }] = whole(part * distance)
  }

  millimeters
}

// Nothing bounds the reckoning, so a stream that drove it wild mustn't be able to crash the app.
fn whole(value: F32) -> Measure { value.to_int_clamped(-most_measure, most_measure) }
