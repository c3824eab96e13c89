# Notes

## Open questions
None.

## Rules that must always hold
**What's in bold has no exception.** The rest holds within README.md's limits.

1. A repetition counts only after I've moved all the way out and come back, also among my first three. One that I finish counts exactly once, even if I stall on the way, in a turn as in a lift. **No movement of mine is counted twice.**
2. **A repetition that has been announced is never taken back.**
3. Keeping still never starts a set, and nor does a single jolt or one movement, whatever the options. My fidgeting isn't counted.
4. **With the same cues and losses at the same positions, my events are the same however the samples and the reports are split.**
5. Every repetition of a steady set is counted, whichever way the watch faces, also when I lower slowly or move level. If I finished every repetition, I'm not told of a partial.
6. One uneven repetition, small shift or short loss never costs me the rest of my set. A loss of up to 2 seconds doesn't itself end the set, and costs at most the repetitions that it falls in. Before the set has opened, it may cost one more and add a partial. A loss of up to a fifth of a second, with no other within 2 seconds, costs nothing, even in a repetition whose halves take a second or more.
7. **No set, repetition or partial reaches across a cue, or lies in a break.**
8. A set that begins a quarter of a second or more after a cue, or at any time after a loss of more than 2 seconds, is counted whole if the samples that arrived show me still for the second before it.
9. While an exercise is named, its sets are counted as they are alone. The other kinds and walking open no set, add no repetition or partial, and neither end a set nor keep it open.
10. **Lost samples count in positions and times as if they had arrived, and the latest cue still holds after them. A loss of more than 2 seconds ends my set as repeating the latest cue where it began would, in the report that takes it past 2 seconds.**
11. **An app that adds the package can prove all of it, with only what it was given.**

## Other rules

### Opening a set
- Positions and times come in steps of a 25th of a second. The stream's first half second isn't examined.
- To open a set, a movement has to last at least 0.8 seconds, and turn about 12 degrees or lift about 10 cm. The opening movements have to be within 25% of each other in size and time, or a third in the size of a straight movement or a brisk swing, and may have one partial among them. One of them may only be held or slower if the others keep good time in each half. Wide, brisk swings may seem a little quicker, and up to twice as long as each other.
- When a set opens, the uneven repetitions and partials just before it are announced too. A shallow movement among them is judged as it would be later in the set, but one before the first full repetition isn't reported.
- A straight movement on a slope is a lift if it's steeper than about 15 degrees, and otherwise it's level. A lift of 35 cm or more is straight even if the forearm leans by about half a degree for each centimeter.
- At up to 14 samples a second, a lift of 0.08 g or less is taken for tremor if one of its halves takes under two thirds of a second.
- A set of wide turns names the axis that first saw it, though it's counted along its arc. A set of level movements keeps its axis when the wrist shifts by up to about 24 degrees.

### Repetitions and partials
- A set's opening repetitions are the measure of "full". A turn is full at 75% of their size, and a straight movement at 60% of their distance, at any tempo. A movement under about a quarter of that size isn't reported, and nor is a turn that's much wider or quicker.
- A straight move that doesn't come back, such as onto a rack, is only reported if it's about 8 cm more than a quarter of the set's distance.
- A movement has 12 seconds to come back, and its set stays open for it.
- A return that goes out again is a partial (in a turn, only the first), and the movement around it can still count once. In a straight movement that dip is part of the way out, and isn't reported if it came before the set opened or is found too small. While a turn is out, smaller movements along its way are its dips, and don't open another set.
- Once a set has opened, a stall is part of its half's time, in a straight movement as in a wide turn, so stalled repetitions can be slow ones.
- A straight return is announced late if it stops more than about 8 cm short. If it stays or sinks more than 12 cm and a fifth of the way short, it doesn't count.
- A turn that stops on its way out for nearly 2 seconds, or twice, may count from there, if that's where it comes back to.
- A set of turns has a home, which is where the wrist rested before it, or else where it turns around. A turn that rests short of home counts when it gets there, and ends then. A set isn't announced until the last turn of its opening is home.
- In a set of turns, a jerk of under half a second that turns less than 60% of the usual way isn't reported, since a brisk swing starts and stops with one.
- A turn doesn't count if it sets off during one that's three times as wide as the set's.
- Partials aren't reported outside a set. Nor are they between some other exercise and the set's next repetition. That's a much wider turn, or a level movement in a set of turns.
- A repetition is slow by its own time, including any hold, or by that time and the pause before it. A set's opening repetitions are never slow.

### Ending a set
- Partials keep a set open. So does a turn that has begun when `least_rest` runs out in a set of turns, until it has been judged.
- An exercise that looks different starts a new set even with no rest. If it's a much wider turn, or another kind of straight movement, the first set ends as soon as it's ready to open. Otherwise the first ends as it would if `least_rest` were at most 6 seconds.
- There's no rest before the first set or after the last.

### Cues
- A movement whose 12 seconds ran out before a cue is still a partial. A repetition that begins under a quarter of a second after a cue may be lost.
- For 6 seconds after a cue, what looks like the return of a movement that was out at it doesn't start a set. Getting into position before a cue isn't such a movement, if the set's first repetition is like its second.
- While turns are named, one of under about 10 degrees isn't reported as a partial, nor one of under about 25 that's as quick as a stride.
- A first move, whether it's a cue's or the option's, only says which half is called up.

### Losses
- If a cue or the end comes in a loss of up to 2 seconds, the last reading is taken to have held for up to a fifth of a second. A movement that's still out when the stream ends in any loss isn't a partial.
- A turn that a loss of over a fifth of a second falls in counts if it's seen to go out and back by about 60 degrees, or 80 while it opens a named set.
- If such a loss may have hidden a set's first move, the set's last movement isn't a partial for staying out.
- With a `least_rest` of under 6 seconds, the end of a straight set may be announced as late as with 6 after such a loss.
- A lift that's measured by its force doesn't open a set if it has 0.12 g or less and a short loss may have fallen in it. Nor does a straight move of 0.05 g or less, among short losses that are under 2 seconds apart.
