// What every cue does, whatever it says.
import reps { Counter, Cue }
import ./exercises { Exercise, perform }
import ./guided { curl, each_style, follow, rests, squat }
import ./helpers { events_of, starts, summaries, tallies }

test "a cue ends a set at once, and the numbers and the rest carry on" {
  var wrist = each_style()
  _ = perform(edit wrist, each(curl, squat), 12)
  wrist.rest(8.0)

  heard = follow(wrist, [(1225, :anything)])
  expect tallies(heard.events) == [(6, 0), (6, 0)]
  expect summaries(heard.at_cues[0]).map(set => set.set) == [1]
  [first, second] = summaries(heard.events) else panic("there are two")
  expect second.set == 2
  expect rests(heard.events).map(rest => (rest.start, rest.end)) == [(first.end, second.start)]
}

test "a rest runs across a break, and over whatever was done in it" {
  var wrist = each_style()
  _ = perform(edit wrist, curl, 12)
  wrist.rest(8.0)

  events = follow(wrist, [(875, :break), (1200, :break), (1575, :anything)]).events
  expect tallies(events) == [(4, 0), (4, 0)]
  expect rests(events) is [rest] and 14.6s <= rest.duration <= 15.4s
}

test "raising the watch for a break isn't a partial, and a break announces nothing" {
  var wrist = each_style()
  _ = perform(edit wrist, curl, 6)
  wrist.move(1.0, 100.0)
  wrist.rest(1.0)
  expect wrist.samples.size == 1350 and tallies(events_of(wrist)) == [(6, 1)]

  wrist.move(1.0, -100.0)
  wrist.rest(1.0)
  _ = perform(edit wrist, curl, 8)
  wrist.rest(8.0)

  var counter = Counter(50)
  _ = counter.push(wrist.samples[..1350])
  expect counter.cue(:break) is [:set_ended(set)] and (set.repetitions, set.partials) == (6, 0)
  expect counter.push(wrist.samples[1350..]) == []
  expect counter.repetitions == 6
  expect counter.finish() == []
}

test "two repetitions before a cue and two after make no set" {
  var wrist = each_style()
  _ = perform(edit wrist, each(curl, squat), 4)
  wrist.rest(8.0)
  expect follow(wrist, [(525, :anything)]).events == []
  expect tallies(events_of(wrist)) == [(4, 0)]
}

test "a set that begins a quarter of a second after a break is counted whole" {
  var wrist = each_style()
  _ = perform(edit wrist, each(curl, squat), 8)
  wrist.rest(8.0)

  events = follow(wrist, [(0, :break), (187, :anything)]).events
  expect tallies(events) == [(8, 0)]
  expect starts(events)[0].start >= 187
}
