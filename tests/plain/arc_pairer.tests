// Pairs a wide turn's way out with its return, by where the whole reading is on the set's arc.
//
// A turn is one movement from when it leaves home until it's back, so a stall is just part of it.
import ./filter { Axis, Point, Trends, Turn }
import ./frames { frames_per_second }
import ./arc { Arc, Place, settled }
import ./halves { Course, Halves }
import ./pairing { Cycle, Leg, Outcome, longest_cycle, tilt_between }
import ./trail { Trail, is_steady }

// These are percentages of the arc's span. A turn has to go this far to be out, and surely come
// this far to be back. A dip surely comes back this far, and then goes this far out again.
const least_out = 17
const least_return = 10
const least_dip = 20
const least_rise = 12

// The forces that a resting wrist can seem to have. Brisk turns skew the measure of gravity.
const least_resting_force = -200
const most_resting_force = 100

// A steady stretch is more than a moment after this many frames, and surely a rest after this many.
const shortest_pause = 4
const sure_rest = 8

// That's a second, and the gentle ends of the parts on either side.
const longest_turn_stall_frames = frames_per_second * 9 / 5

// A reading is plainly home within the first mismatch, and may be within the second. A return has
// likely ended if it has no more than the third over the usual one's.
const plain_mismatch = 300
const near_mismatch = 450
const likely_mismatch = 350

// A slow sensor reads a tremor as a slow wave, with up to this mismatch. Even a slow turn gets
// further than that in this many frames.
const ripple_mismatch = 85
const ripple_frames = 11

// What the wrist is doing at a mark. The pull of a quick swing leans the reading toward home while
// the arm is only `passing`. A hanging arm turns around in a `trough` between two such pulls.
type Phase = resting | trough | moving | passing

data Mark { place: Place, phase: Phase }

fn Mark.frame(self) -> Size { @place.point.frame }

fn Mark.is_nearer(self, other: Mark) -> Bool {
  (@phase is :passing, @place.mismatch) < (other.phase is :passing, other.place.mismatch)
}

// A turn that has gone out and not yet come back.
type Outing {
  start: Mark,
  far: Place,
  // Where it set off again after more than a stall. If it comes back only to here, what came before
  // was getting into position.
  resumed: Mark? = none,
  has_stalled: Bool = false,
  // The furthest that it has surely come back, and the likeliest end of its return so far.
  lowest: Place? = none,
  nearest: Mark? = none,
  dipped_at: Size = 0,
}

pub type ArcPairer {
  axis: Axis,
  arc: Arc,
  // The latest mark. Of a steady stretch, it's the first.
  last: Mark,
  trends: Trends,
  // Where the next turn would set off from, and where the last one did or ended.
  start: Mark,
  usual: Mark? = none,
  outing: Outing? = none,
}

// It begins as the wrist leaves its rest at home. Its cycles are said to be on `axis`.
pub fn ArcPairer.new(axis: Axis, arc: Arc) -> ArcPairer {
  place = arc.place_of(arc.home)
  ArcPairer {
    axis,
    arc,
    last: Mark { place, phase: :moving },
    trends: Trends { bits: 1 },
    start: Mark { place, phase: :resting },
  }
}

pub fn ArcPairer.move_home(edit self, home: Point) { @arc.home = home }

pub fn ArcPairer.abandon(edit self) { @outing = none }

// The outward leg of the turn that hasn't come back yet.
pub fn ArcPairer.under_way(self) -> Leg? {
  Outing { start, far, .. } = try @outing
  @leg(start.place, far, start.frame(), max(start.frame(), far.point.frame))
}

// The last frame at which that turn can still come back.
pub fn ArcPairer.deadline(self) -> Int? {
  @outing.map(outing => (outing.resumed else outing.start).frame() + longest_cycle)
}

// Takes every turning point, in order, once the trail has it.
pub fn ArcPairer.add(edit self, turn: Turn, trail: Trail) -> Outcome? {
  var outcome = if is_steady(@trends) { @look_back(turn, trail) } else { none }
  if is_steady(@trends) and is_steady(turn.trends) { return outcome }

  mark = @mark_at(turn)
  if @deadline() is some(deadline) and mark.frame() > deadline {
    outcome = outcome else @under_way().map(leg => Outcome.unreturned(leg))
    (@outing, @start) = (none, mark)
  } else if outcome is none {
    @note_pause(mark)
    outcome = @follow(mark, @arc.is_left_by(turn.trends), trail)
  }

  if @outing is none { @wait_at_home(mark) }
  (@last, @trends) = (mark, turn.trends)
  outcome
}

// Returns a turn that's back, with no more waiting for it to rest or to set off again.
pub fn ArcPairer.finish(edit self, trail: Trail) -> Cycle? {
  outing = try @outing
  end = try outing.nearest
  is_home = end.phase is not :passing and @is_heavy(end.place)
  if is_home and outing.is_back(end.place, @arc) { @come_home(outing, end, trail) } else { none }
}

fn ArcPairer.mark_at(self, turn: Turn) -> Mark {
  place = @arc.place_of(turn.point)
  (before, after) = (@trends.on(:vertical), turn.trends.on(:vertical))
  change = (place.force() - @last.place.force()).abs()
  frames = turn.point.frame - @last.frame()
  is_forced = place.mismatch > plain_mismatch and (place.force() > 150 or change > 40 * frames)

  phase: Phase = if before == after and after is not :flat and (is_forced or change > 90 * frames) {
    :passing
  } else if is_steady(turn.trends) and least_resting_force < place.force() < most_resting_force {
    :resting
  } else if before is :falling and after is not :falling {
    :trough
  } else {
    :moving
  }

  Mark { place, phase }
}

// The trail has no marks within a steady stretch, so only its length shows what it was.
fn ArcPairer.look_back(edit self, turn: Turn, trail: Trail) -> Outcome? {
  outing = try @outing
  (place, frames) = (@last.place, turn.point.frame - @last.frame())
  if place.force() >= most_resting_force {
    if frames < shortest_pause or is_steady(turn.trends) { return none }

    // The arm turned around in the middle of it, and was nearer home there than at its start.
    point = Point { ..place.point, frame: (place.point.frame + turn.point.frame) / 2 }
    middle = Place { ..place, point, mismatch: max(0, place.mismatch - 100) }
    return @follow(Mark { place: middle, phase: :trough }, false, trail)
  }

  // A rest is where it points, unless that's well off the arc.
  least = if place.angle == 0 and place.most > @arc.share(40) { place.most } else { place.angle }
  rest = Mark { place: Place { ..place, least }, phase: :resting }
  if frames < sure_rest or place.force() <= -300 or not outing.is_back(rest.place, @arc) {
    return none
  }

  @last = rest
  :returned(@come_home(outing, rest, trail))
}

// The way out may stall once.
fn ArcPairer.note_pause(edit self, mark: Mark) {
  edit outing = @outing else return
  frames = mark.frame() - @last.frame()
  is_on_the_way = outing.lowest is none and mark.place.least < @arc.share(75)
  if @last.phase is :resting and frames >= shortest_pause and is_on_the_way {
    if outing.has_stalled or frames >= longest_turn_stall_frames {
      outing.resumed = Mark { ..mark, phase: :resting }
    }

    outing.has_stalled = true
  }
}

// Takes a mark between two turns.
fn ArcPairer.wait_at_home(edit self, mark: Mark) {
  if @has_rested_until(mark) {
    @start = Mark { ..mark, phase: :resting }
  } else if mark.phase is not :passing and @is_still_home(mark) {
    @start = mark
  }

  if mark.place.least - @start.place.least < @arc.share(least_out) { return }

  // A small angle is mostly the sensor's error in weight.
  if @start.place.least * 6 < @arc.span { @start.place.least = 0 }
  @outing = Outing { start: @start, far: mark.place }
  if @usual is not none and @start.phase is not :passing and @start.place.least * 4 < @arc.span {
    @usual = @start
  }
}

fn ArcPairer.has_rested_until(self, mark: Mark) -> Bool {
  @last.phase is :resting
    and @last.frame() >= @start.frame()
    and (mark.frame() - @last.frame() >= shortest_pause or @arc.is_settled(mark.place))
}

fn ArcPairer.is_still_home(self, mark: Mark) -> Bool {
  (mismatch, frames) = (mark.place.mismatch, mark.frame() - @start.frame())
  if mismatch > near_mismatch and frames > shortest_pause { return false }

  mark.is_nearer(@start)
    or (mismatch <= @start.place.mismatch + 20 and @arc.is_settled(mark.place))
    or (mismatch <= ripple_mismatch and frames >= ripple_frames)
}

// Takes a mark of the turn that's out.
fn ArcPairer.follow(edit self, mark: Mark, is_leaving: Bool, trail: Trail) -> Outcome? {
  outing = try @outing
  if outing.nearest is some(nearest) and outing.lowest is some(lowest) {
    has_risen = mark.place.least - lowest.most >= @arc.share(least_rise)
    if outing.is_back(nearest.place, @arc) {
      if @has_turned_around(nearest, mark.place, has_risen)
          or (has_risen and outing.is_repeated_by(mark.place, @arc)) {
        return :returned(@come_home(outing, nearest, trail))
      }
    } else if has_risen and outing.far.least - lowest.most >= @arc.share(least_dip) {
      @outing = outing.after_dip(lowest, mark.place)
      return if outing.dipped_at == 0 { :unreturned(given_up(outing.far, lowest)) } else { none }
    }
  }

  further = outing.after(mark, @arc)
  if further.is_back(mark.place, @arc) and @is_plainly_home(further, mark, is_leaving) {
    return :returned(@come_home(further, mark, trail))
  }

  @outing = further
  none
}

// Whether a return can be ended at this mark, with no wait to see what follows.
fn ArcPairer.is_plainly_home(self, outing: Outing, mark: Mark, is_leaving: Bool) -> Bool {
  place = mark.place
  if mark.phase is :passing { return false }
  if mark.phase is :resting and outing.is_back(Place { ..place, least: place.most }, @arc) {
    return true
  }

  if is_leaving and place.mismatch <= plain_mismatch and place.weight >= 900 { return true }

  // If the last turn ran straight on, this one will probably get no nearer than that did.
  usual = @usual else return false
  usual.phase is not :resting
    and @is_heavy(place)
    and place.mismatch <= min(400, usual.place.mismatch * 11 / 10 + settled)
}

// Whether a return ended at `end`, now that the reading has gone on to `next`. The brisk part of a
// stall can fling the reading home too, but not as the set's turns get there.
fn ArcPairer.has_turned_around(self, end: Mark, next: Place, has_risen: Bool) -> Bool {
  place = end.place
  is_usual = @usual.map(usual => place.mismatch <= usual.place.mismatch + likely_mismatch) else true
  is_likely =
    end.phase is not :passing and (is_usual or (end.phase is :trough and place.weight >= 950))

  // A light reading may yet swing on past home.
  has_left = next.mismatch > place.mismatch + 60
    and (place.weight >= 850 or next.least - place.least > @arc.share(5))
  is_likely and @is_heavy(place) and (has_risen or has_left)
}

fn ArcPairer.is_heavy(self, place: Place) -> Bool {
  @usual is none or place.weight * 10 >= @arc.lightest * 9
}

fn ArcPairer.come_home(edit self, outing: Outing, end: Mark, trail: Trail) -> Cycle {
  (start, far) = (outing.start_for(end.place), outing.far)
  course = Course {
    start: start.place,
    has_rested: start.phase is :resting,
    far,
    dipped_at: outing.dipped_at,
    end: end.place,
  }

  halves = Halves.of(course, @arc, trail)
  out = Leg { ..@leg(start.place, far, halves.start, halves.far), lightening: halves.lightening }
  back = @leg(end.place, far, halves.returning, halves.end)
  (@outing, @start) = (none, end)
  if (far.least - end.place.least) * 3 >= @arc.span * 2 {
    @usual = end
    @arc.note_arrival(end.place)
  }

  Cycle.along_arc(
    @axis,
    out,
    back,
    far.point,
    drift: tilt_between(start.place.point, end.place.point),
  )
}

fn ArcPairer.leg(self, near: Place, far: Place, start: Size, end: Size) -> Leg {
  Leg { start, end, swing: far.least - near.least, sway: tilt_between(@arc.home, far.point) }
}

fn given_up(far: Place, lowest: Place) -> Leg {
  Leg {
    start: far.point.frame,
    end: max(far.point.frame, lowest.point.frame),
    swing: far.least - lowest.least,
    sway: tilt_between(far.point, lowest.point),
  }
}

fn Outing.start_for(self, end: Place) -> Mark {
  resumed = @resumed else return @start
  is_nearer = 2 * end.least > resumed.place.least + @start.place.least
  if is_nearer and resumed.place.least < @far.least { resumed } else { @start }
}

// Whether at most a quarter of the way out is left.
fn Outing.is_back(self, end: Place, arc: Arc) -> Bool {
  out = @far.least - @start_for(end).place.least
  out > 0
    and out >= arc.share(least_out)
    and (@far.least - end.least) * 4 >= out * 3
    and @far.least - (@lowest else end).most >= arc.share(least_return)
}

// Whether the wrist is at the far end again, after a whole turn.
fn Outing.is_repeated_by(self, place: Place, arc: Arc) -> Bool {
  place.least * 10 >= @far.least * 9 and @far.least * 3 >= arc.span * 2
}

fn Outing.after(self, mark: Mark, arc: Arc) -> Outing {
  place = mark.place
  if place.least > @far.least {
    return Outing { ..self, far: place, lowest: none, nearest: none }
  }

  if @lowest is none and place.least * 10 > @far.least * 9 { return self }

  var next = self
  if not (@lowest is some(lowest) and lowest.most <= place.most) { next.lowest = place }

  // Where the wrist stays outweighs where it seemed to pass.
  is_kept = @nearest is some(nearest)
    and mark.phase is not :resting
    and next.is_back(nearest.place, arc)
    and not (next.is_back(place, arc) and mark.is_nearer(nearest))
  if not is_kept { next.nearest = mark }
  next
}

fn Outing.after_dip(self, lowest: Place, place: Place) -> Outing {
  earlier = Place { ..@far, point: Point { ..@far.point, frame: place.point.frame } }
  far = if place.least < @far.least { earlier } else { place }
  Outing { ..self, far, lowest: none, nearest: none, dipped_at: lowest.point.frame }
}
