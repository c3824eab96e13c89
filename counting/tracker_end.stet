// Works out when the open set is over, and ends it.
part of tracker

// The parts of a movement that stalls can look like a set of their own, until that movement comes
// back. So a set that's ready waits this long for the open one, unless it's plainly different.
const longest_handover_frames = 6 * frames_per_second

// A set's axis may only see a slow turn this long after it began.
const most_lag = frames_per_second

// What's left of a movement that a gap fell in begins within this long of it.
const longest_remainder = 4 * frames_per_second

// A gap loses track of a set's moves, and it can take this long to pick them up again.
const longest_recovery = 18 * frames_per_second

// The open set, and one that the opener may have ready to follow it.
const most_sets_in_hand = 2

spec fn Tracker.sets_in_hand(self) -> Int { Int(@set is not none) + Int(not @opener.is_empty()) }

// What to make of a movement that's still out when its set ends.
type StillOut = partial | excused

// Ends the set if it's over by frame `now`, given that there's been no finding since the last one.
//
// This is the only step that runs where a batch happens to end. So `now` may decide whether a set
// has ended, but must leave no other trace: the next finding has to meet the same state either way.
pub inline fn Tracker.pass_time(edit self, now: Int) {
  if @set is some(set) and now > set.end + min(@rest_frames, longest_handover_frames) {
    @end_overdue_sets(now)
  }
}

fn Tracker.end_overdue_sets(edit self, now: Int) {
  claim if @set is some(set) { now <= @deadline(set) }

  for ended in 0..most_sets_in_hand {
    invariant @sets_in_hand() <= most_sets_in_hand - ended

    set = @set else return
    deadline = @deadline(set)
    if now <= deadline { return }
    @end_set()

    // The latest finding may have shown that the set was over some time before it.
    @outbox.date(max(deadline, @outbox.latest))
  }
}

fn Tracker.end_all_sets(edit self, still_out: StillOut) {
  claim @set is none

  if @pending is not none and @set is none { @try_to_begin_set(has_ended: true) }
  for ended in 0..most_sets_in_hand {
    invariant @set is none or @sets_in_hand() <= most_sets_in_hand - ended

    @end_set(still_out)
  }
}

fn Tracker.end_set(edit self, still_out: StillOut = :partial) {
  claim if old @set is none { @set is none } else { @sets_in_hand() < (old self).sets_in_hand() }

  @finish_arc()
  if @set is none { return }
  @close_set(still_out)
  @try_to_begin_set()
}

// A turn that's back along its arc still counts.
fn Tracker.finish_arc(edit self) {
  claim (@set is none) == (old @set is none) and @sets_in_hand() <= (old self).sets_in_hand()

  if @pairers.finish_arc(@trail) is some(cycle)
      and @cueing.allows_outcome(:tilt, :returned(cycle), @trail) {
    @add_arc(cycle)
  }
}

// Announces the end of the open set.
fn Tracker.close_set(edit self, still_out: StillOut) {
  claim @set is none

  var set = @set.take() else return
  if still_out is :partial {
    if @left_out(set) is some(leg) { set.add_unreturned(leg, @trail, edit @outbox) }
    set.give_up(@trail, edit @outbox)
  }

  @resting_since = set.end
  @pairers.set_arc(none)
  @cueing.set_home(none)
  @outbox.add(:set_ended(set.summary()))
}

// The set's last movement, if that's still out. A set whose first move was hidden may have been
// counted from its far end, and then only seems to end out.
fn Tracker.left_out(self, set: OpenSet) -> Leg? {
  (leg, _) = try @pairers.under_way(set)
  is_partial = @trail.gaps.hiding(set.start, within: longest_handover_frames, @resting_since)
      is none
    and @is_in_time(set, leg)
    and @cueing.allows_leg(set.usual.gauge, leg, @trail)
    and not may_be_wave(set.usual.gauge, leg, @rate)
  if is_partial { leg } else { none }
}

fn Tracker.has_changed_exercise(self) -> Bool {
  @set is some(set) and @next_opening() is some(next) and set.usual.gives_way_to(next.usual)
}

// The set that's ready to follow the open one.
fn Tracker.next_opening(self) -> Opening? {
  opening = try @opener.opening(@trail.gaps)
  if @cueing.allows_opening(opening, @trail) { opening } else { none }
}

// A repetition that set off in time gets a chance to come back.
fn Tracker.deadline(self, set: OpenSet) -> Int {
  delay = if set.usual.gauge is :distance { move_delay } else { 0 }
  latest = @latest_start(set)
  if @pairers.under_way(set) is some((out, last_chance))
      and @is_in_time(set, out)
      and @cueing.allows_leg(set.usual.gauge, out, @trail)
      and set.is_continued_by(out) {
    return max(latest, last_chance) + delay
  }

  // A turn is no stroke until it stops, so one that began in time may yet be the set's.
  if set.usual.is_turn() and @is_turning_since(latest) { return latest + longest_cycle }
  @shown_by(set, latest) + delay
}

// The frame by which the set's next movement has to set off.
inline fn Tracker.latest_start(self, set: OpenSet) -> Size {
  busy_until = if set.usual.gauge is :distance { @busy_until } else { set.last_chance() else 0 }
  is_followed = @rest_frames > longest_handover_frames and @next_opening() is not none
  since = if @trail.gaps.is_empty() { set.end } else { @still_since(set) }
  max(since + if is_followed { longest_handover_frames } else { @rest_frames }, busy_until)
}

fn Tracker.still_since(self, set: OpenSet) -> Frames {
  @trail.gaps.still_since(
    set.end,
    @rest_frames,
    next: @pairers.under_way(set).map(((out, _)) => out.start),
  )
}

// The frame by which a movement that set off in time would have shown, in spite of any gap.
fn Tracker.shown_by(self, set: OpenSet, latest: Size) -> Int {
  claim result <= Size.largest() + longest_handover_frames

  gap = @trail.gaps.latest() else return latest
  if @pairers.under_way(set) is some((out, _)) and out.start > latest and set.is_continued_by(out) {
    return latest
  }

  // A move that isn't being followed only shows once it has ended. A short rest leaves no time for
  // that.
  is_unfollowed = set.usual.gauge is :distance and gap.end > set.end - longest_recovery
  @trail.gaps.shown_by(latest)
    + if is_unfollowed { max(0, longest_handover_frames - @rest_frames) } else { 0 }
}

fn Tracker.is_in_time(self, set: OpenSet, out: Leg) -> Bool {
  out.start <= @latest_start(set) + if set.usual.is_turn() { most_lag } else { 0 }
}

fn Tracker.is_turning_since(self, frame: Int) -> Bool {
  [Axis.x, :y, :z].any(axis => @finder.moving_since(axis) is some(start) and start <= frame)
}

// A movement that a gap fell in can't count, but it's no pause either.
fn Tracker.pass_gap(edit self, move: Move) {
  gap = @trail.gaps.last_before(move.end) else return
  if gap.end <= @opener.announced_until or move.start >= gap.end + longest_remainder { return }
  if @set is some(set) {
    was_out =
      @pairers.under_way(set) is some((out, _)) and out.start < gap.start and @is_in_time(set, out)
    is_in_time = was_out or move.start <= @latest_start(set)
    if move.millimeters[Int(set.usual.axis)] == 0 or not is_in_time { return }
  }

  @trail.gaps.carry_on(move.end)
}

// A force beside a gap is a sign of a movement that it fell in, unless that's of another kind.
fn Tracker.add_stir(edit self, heading: Heading, now: Frames) {
  @cueing.note_stir(@trail.gaps, counted_until: @resting_since)
  is_other = @set is some(set)
    and set.usual.gauge is :distance
    and (set.usual.axis is :vertical) != (heading is :vertical)
  if not is_other and @cueing.allows_under_way(heading, now, @trail) { @trail.gaps.stir(now) }
}
