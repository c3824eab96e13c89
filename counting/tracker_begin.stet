// Begins a set once the opener has one ready, and its last turn is home.
part of tracker

// A set of turns that's about to begin. It doesn't until the last turn of its opening is home.
data Pending { opening: Opening, watch: Watch }

// What will show that. On an axis, the opening is settled and only its end can change. Along an arc
// it's gone over again, and is kept in case the opener has none to give by then.
type Watch = on_axis(Home) | along_arc(ArcPairer)

spec fn may_begin(opening: Opening, opener: Opener) -> Bool {
  opening.start() >= opener.announced_until
    and opening.movements.count(each => each.is_full) >= opener.needed
}

fn Tracker.try_to_begin_set(edit self, has_ended: Bool = false) {
  proved require @set is none

  // A set that begins uses up all that the opener had, and none begins out of nothing.
  claim @set is none or @opener.is_empty()
  claim if old @pending is none and (old self).opener.is_empty() { @sets_in_hand() == 0 }

  if @pending?.watch is some(:on_axis(_)) { return }
  earlier = @pending.take().map(pending => pending.opening)
  opening = @opener.opening(@trail.gaps) else earlier else return
  if @opener.is_overtaking(opening, @trail.gaps) {
    @opener.refuse(opening)
    return
  }

  match retrace(opening, @opener, @trail, has_ended) {
    :wide(retraced, home, pairer) => {
      @begin_set(retraced, home)
      if @set is not none { @pairers.set_arc(pairer) }
    }
    :under_way(pairer) => @pending = Pending { opening, watch: :along_arc(pairer) }
    :too_few => {}
    :other => @begin_on_axis(opening)
  }
}

fn Tracker.begin_on_axis(edit self, opening: Opening) {
  proved require @set is none and @pending is none
  proved require may_begin(opening, @opener) and @cueing.cue is not :break

  if left_by_gap(opening, @trail, @resting_since, @cueing.cued_at) is some(frame) {
    @opener.forget_before(frame, @trail.gaps)
    return
  }

  if opening.usual.is_turn()
      and Home.of(opening.cycles(), @trail, @trail.rest_before(opening.start())) is some(home) {
    @begin_set_once_home(opening, home)
  } else {
    @begin_set(opening, none)
  }
}

// Leaves the set pending if its last turn may yet get home.
fn Tracker.begin_set_once_home(edit self, take opening: Opening, home: Home) {
  proved require @set is none and @pending is none
  proved require may_begin(opening, @opener) and @cueing.cue is not :break

  so_far = home.return_of(opening.last_cycle(), @trail)
  if so_far.whole(opening.last_cycle()) is some(cycle) {
    opening.end_at(cycle.back.end)
    @begin_set(opening, home)
  } else if not so_far.is_overdue {
    @pending = Pending { opening, watch: :on_axis(home) }
  }
}

// Gives a turn to the pairer of a set that's pending along its arc, if there's one. Returns whether
// that shows the opening's last turn to be still out.
fn Tracker.is_opening_still_out(edit self, turn: Turn) -> Bool {
  edit pending = @pending else return false
  edit pending.watch is :along_arc(pairer)
    and pairer.add(turn, @trail) is none
    and pairer.under_way() is not none
}

// Begins the pending set if its last turn has got home.
fn Tracker.review_pending(edit self, is_still_out: Bool) {
  if @pending?.watch is some(:on_axis(home)) and @pending.take() is some(pending) {
    @begin_set_once_home(pending.opening, home)
  } else if is_still_out {
    // There's no need to go over the whole opening again yet.
    return
  }

  if @set is none { @try_to_begin_set() }
}

fn Tracker.begin_set(edit self, opening: Opening, home: Home?) {
  proved require @set is none and @pending is none
  proved require may_begin(opening, @opener) and @cueing.cue is not :break

  if not @cueing.allows_opening(opening, @trail) {
    if @opener.opening(@trail.gaps) is some(seen) { @opener.refuse(seen) }
    return
  }

  if @cueing.leftover_in(opening, @opener, @trail) is some(frame) {
    @opener.forget_before(frame, @trail.gaps)
    return
  }

  @cueing.set_home(home?.posture)
  if @sets_started > 0 { @outbox.add(:rest(@rest_until(opening.start()))) }
  @sets_started += 1
  options = Options { ..@options, first_move: @cueing.cue.first_move() else @options.first_move }
  set = OpenSet.begin(opening, home, @sets_started, @rate, options, @trail, edit @outbox)
  @opener.mark_announced(set.end)
  @set = set
}

fn Tracker.rest_until(self, end: Frames) -> Rest {
  proved require end >= @opener.announced_until

  Rest {
    after_set: @sets_started,
    start: position_of(@resting_since, @rate),
    end: position_of(end, @rate),
    duration: duration_of(end - @resting_since),
  }
}
