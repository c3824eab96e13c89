// Goes over an opening again along its arc, to see whether the set is one of wide turns.
//
// One axis is enough to tell exercise from fidgeting. But it may have seen such turns from their
// far ends, only in part, or as nothing but their force.
import ../signal/filter { Turn }
import ../signal/frames { frames_per_second }
import ./arc { Arc }
import ./home { Home }
import ./opening { Opener, Opening }
import ./pairing/arc_pairer { ArcPairer }
import ./pairing/cycle { Cycle }
import ./trail { Trail }
import ./usual { median_by }

// That's 40 degrees. A quick raise reads much narrower than it is.
const least_span = 700

// A quicker turn flings the reading too far for its arc to be followed.
const least_moving_frames = 30

// So does one with this much force, unless it takes longer. Its pauses blur into its time.
const hard_force = 1700
const least_hard_frames = 40

// There's room for a shallow turn between the rest and the opening.
const longest_from_rest = 4 * frames_per_second

// Smaller movements that go on for this long after the last wide turn aren't part of it.
const longest_pause = 2 * frames_per_second

pub type Retraced =
  | wide(Opening, Home, ArcPairer)
  // The turns are wide, but the opening's last isn't home, or it needs more.
  | under_way(ArcPairer)
  | too_few
  | other

pub fn retrace(seen: Opening, opener: Opener, trail: Trail, has_ended: Bool) -> Retraced {
  if seen.usual.gauge is :distance { return :other }
  rest = trail.rest_before(seen.start(), within: longest_from_rest) else return :other
  arc = Arc.of(rest, trail.steps(rest.frame, seen.last_cycle().back.end))
  if arc.span < least_span { return :other }

  var pairer = ArcPairer(seen.usual.axis, arc), cycles = List<Cycle>()
  for step in trail.steps(rest.frame, Int.max_value()) {
    match pairer.add(Turn { point: step.to, trends: step.trends }, trail) else continue {
      :returned(cycle) => cycles.push(cycle)
      :unreturned(leg) => if not trail.gaps.cut(leg.start, step.to.frame) { return :other }
    }
  }

  if has_ended and pairer.finish(trail) is some(cycle) { cycles.push(cycle) }
  if cycles.is_empty() or are_flung(cycles, trail) { return :other }

  var opening = opener.opening_of(cycles, seen.outward, trail.gaps) else {
    cut = cycles.count(cycle => trail.gaps.cut(cycle.out.start, cycle.back.end))
    if cut > 0 and cycles.size - cut < 2 * opener.needed { return :too_few }
    full = cycles.count(cycle => cycle.swing() * 3 >= arc.span * 2)
    if full >= opener.needed or cycles.size > opener.needed { return :other }
    if pairer.under_way() is not none { return :under_way(pairer) }
    pause = seen.last_cycle().out.start - cycles[cycles.size - 1].back.end
    return if pause <= longest_pause { :too_few } else { :other }
  }

  if opening.usual.swing < least_span or not agree(opening, seen, arc) { return :other }

  // A gap can hide from the arc that a turn got home, when the axis saw it.
  first = seen.movements[0].cycle
  if first.back.end < opening.start()
      and not trail.gaps.cut(first.out.start, first.back.end)
      and trail.gaps.cut(first.back.end, opening.start()) {
    return :other
  }

  home = Home.of(opening.cycles(), trail, rest) else return :other
  so_far = home.return_of(opening.last_cycle(), trail)
  last = so_far.whole(opening.last_cycle())
    else return if so_far.is_overdue { :other } else { :under_way(pairer) }
  opening.end_at(last.back.end)
  :wide(opening, home, pairer)
}

// They do if the axis saw the arc's far end, or only a later or narrower part of the same turns.
fn agree(retraced: Opening, seen: Opening, arc: Arc) -> Bool {
  (retraced.start() < seen.movements[0].cycle.out.end
      and seen.usual.sway * 3 <= retraced.usual.sway * 4)
    or seen.movements.any(movement => arc.place_of(movement.cycle.far).least > arc.share(50))
}

fn are_flung(cycles: [Cycle], trail: Trail) -> Bool {
  proved require not cycles.is_empty()

  is_hard = median_by(cycles, cycle => hardest_force(cycle, trail)) > hard_force
  median_by(cycles, Cycle.moving_frames)
    < if is_hard { least_hard_frames } else { least_moving_frames }
}

fn hardest_force(cycle: Cycle, trail: Trail) -> Int {
  var hardest = 0
  for step in trail.steps(cycle.out.start, cycle.back.end) {
    hardest = max(hardest, step.to.level(:vertical))
  }

  hardest
}
