# Workings, timings and surveys
This page is for someone who is changing the package, or wants its measurements. [README.md](README.md) says how to use it, what's proved, and what its limits are.

## How it works
Samples are averaged into 25 frames a second. SIMD moving filters (signal/filter.stet) drop knocks and smooth tremor. They split each reading into a direction, which shows a **turn** such as a curl on x, y or z, and a length with gravity removed, which shows a **lift** such as a squat on a fourth axis, `vertical`. Then they find each axis's highs and lows.

counting/strokes.stet joins those into **strokes,** and the pairers in counting/pairing/ make a **cycle** of each way out and its return. counting/tracker.stet gives each cycle to the open set, or else to counting/opening.stet, which opens a set on the clearest axis. counting/streak.stet has the rule for an opening's one uneven repetition.

Highs and lows miss a slow lift and misread a level push. So while the wrist doesn't turn, signal/search.stet also fits a push and a brake to the last few seconds, which finds each **straight move** and its distance. A set of lifts or level movements is counted from those, except for lifts that are short and also quick or leaning, or very small. counting/cover.stet tells when strokes and moves have seen the same set. A fit takes in its neighbours' forces, so a movement's depth is measured over both of its moves together, as a **trip**. Trips also show a return that only came halfway, as in a "one and a half" squat, and counting/pairing/dip.stet follows such a **dip.**

A **shift** of the wrist reads like a level push that never ends. So a short rest at a new tilt becomes the new resting reading, and later moves keep the bearing that they had. signal/shift.stet has all of those rules.

Fits misread a move that **stalls**. So signal/follower.stet also keeps track of the wrist's speed and place by dead reckoning, and puts the parts of such a move together. And one axis misreads a brisk swing that stops halfway, since braking tilts the reading toward where the arm was going. So counting/home.stet holds each turn until the whole reading shows that the wrist is back at its set's **home** posture.

One axis also stalls or reverses as it passes the line of gravity. So when turns of 40 degrees or more open a set, counting/retrace.stet goes over them again by the whole reading's angle from home, and the set is counted and timed along that **arc**. Swings that fling the reading, with halves of under about 0.6 seconds or 0.8 to overhead, stay on their axis. So does a set that the wrist didn't rest before.

A cue finishes a copy of the filters, so they carry on undisturbed, and counting/cueing.stet drops what began before it. counting/leftover.stet then keeps the return of a movement that was out from starting the next set. While an exercise is named, counting/sieve.stet lets through only the movements whose readings sweep as that kind's do.

signal/bridge.stet makes up the frames of a loss from the readings on either side. Those of a **slip,** of up to a fifth of a second, are believed. Those of a longer **gap** only join up the two postures, so the search for moves skips them, and counting/gaps.stet remembers which movements they cut. With no pauses, the search could then take a whole cycle for one move, so it keeps to the size that was usual (signal/expectation.stet) and cuts such a fit down (signal/whole_cycle.stet). A loss of over 2 seconds is an **outage.**

## Keeping the proofs short
An app that adds the package isn't given proofs/found/, where `stet prove` saves any proof that took a long search. So no proof here may take one. test/no_saved_proofs.sh fails the gate if one was saved, and names its function. slow/as_an_app.sh checks the same of an app's copy, with an empty cache.

To shorten a proof, give the helpers that the function calls claims of their own. Without one, the prover works through a helper's body again in each caller. A loop can move into such a helper, and a fact about bits into a lemma. Then delete proofs/found/ and run `stet prove --fresh`, since either it or the cache may keep the long proof.

## Timings
An hour at the gym, at 50 or 100 samples a second, takes about 9 ms on a shared server core in batches of a second, and about 14 ms a sample at a time (bench/workouts.stet). Without AVX-512, it takes about a quarter longer. An hour of keeping still takes under 2 ms in batches, and one of pure noise about 25 (bench/main.stet). Naming an exercise can double the time at the gym, and an hour's walk then takes up to 50 ms. A cue takes a few microseconds, or 20 with an opening of 100. The batch after an hour's loss takes about 4 ms, and README.md's limits have the calls that take longer.

A counter needs 27 KB at first, and about 53 KB after such a workout, or 600 KB with an opening of 100. It only remembers the latest movements, so a longer stream doesn't keep adding to that.

## Surveys
A **survey** tries the same simulated people each time (tests/helpers/survey.tests). It lists the very ones that are miscounted, and fails if that list changes. Each row gives how many are miscounted, and how many people that survey has.

These surveys are of sets with nothing lost.

| A survey checks that | Misses |
|-|-|
| steady lifts of 35 to 120 cm, with halves of 1 to 3 seconds, are all counted promptly and with no partial, whichever way the watch faces | 0 in 3,000 |
| so are level movements | 2 in 3,000 |
| so are brisk arm swings | 1 in 3,000 |
| curls, raises, pushdowns and extensions with halves of 0.9 to 1.5 seconds are all counted, with no partial | 0 in 3,000 |
| so are flies and raises with halves of 0.7 to 1.1 seconds | 5 in 3,000 |
| raises to overhead with halves of 1 to 2 seconds are timed to within a quarter, with no false hold or slowing | 54 in 3,000 |
| a shallow lift or level movement among the first three is the only partial, and the set is the right way up | 24 in 3,000 |
| so is a shallow turn | 2 in 3,000 |
| a set with a held or slower second or third is counted as the steady one is | 4 in 3,000 |
| so is a quicker one | 12 in 600 |
| steady squats that lean are the right way up | 0 in 3,000 |
| a lift that dips on its way back counts once, at the top, in an open set | 4 in 1,000 |
| so it does if the dips begin in the opening | 9 in 600 |
| a shift of up to 20 degrees and a still second change no count of level movements | 27 in 600 |
| nor of lifts | 6 in 300 |
| nor of turns | 17 in 300 |
| a change of tempo or depth loses no lift | 0 in 3,000 |
| a straight movement that comes a third of the way back is a partial | 0 in 3,000 |
| a lift that stalls counts once | 3 in 3,000 |
| its stall is in its time | 3 in 3,000 |
| gentler parts add no set or repetition | 9 in 3,000 |
| a lift that stalls and sinks again doesn't count | 0 in 3,000 |
| a wide turn that stalls counts once, with the stall in its half, when the set's halves take 1 to 2 seconds | 4 in 3,000 |
| so it does when they take 0.7 to 1 second | 11 in 300 |
| moving the bar onto or off a rack changes no count | 4 in 3,000 |
| a turn that stays halfway back doesn't count | 0 in 3,000 |
| dips from the top of a turn, or of a curl, are partials and add no repetition | 0 in 3,000 |
| a rest has the right time | 0 in 3,000 |
| a pause ends a set of turns if it's a second over `least_rest`, and not if it's 1.5 under, with halves of up to 2.5 seconds | 0 in 3,000 |
| a level set just after a set of turns is a set of its own, less at most its first repetition | 0 in 3,000 |
| so are curls just after a walk | 5 in 3,000 |
| leaning presses 2 seconds after brisk swings are a set of their own, with no partial (this one only fixes the number) | 51 in 300 |
| each set of a circuit of curls, squats and rows is counted as it happens, whatever `least_rest` is | 0 in 3,000 |
| a still wrist on a slow sensor starts no set | 0 in 3,000 |
| nor does one turn or one lift | 0 in 3,000 |
| nor does one movement that goes any way and turns as it goes | 0 in 3,000 |

These surveys are of cues, with turns, lifts and level movements in equal numbers. Most excuse a set that's also miscounted alone, with no cue.

| A survey checks that | Misses |
|-|-|
| a set that begins a quarter of a second after a break is counted whole | 7 in 600 |
| after a cue in the middle of a set with pauses, just the later repetitions count | 23 in 600 |
| lowering the watch after a cue changes no count | 26 in 600 |
| nor does getting into position before one | 9 in 600 |
| a steady set of the named kind is counted as with no cue, and within a fifth of a second of then | 1 in 1,500 |
| one with a shallow movement, a stall, or a last one that stays out has the same tally too | 14 in 1,500 |
| a named set between two walks is the only one | 0 in 1,500 |
| the other two kinds open no set | 0 in 1,500 |
| nor does a walk | 0 in 1,500 |
| they don't keep a set open, or spoil the next | 7 in 900 |
| nor do they end one, or add to it | 6 in 900 |

These are of losses, with the three kinds in equal numbers too. Most excuse a set that's also miscounted with nothing lost.

| A survey checks that | Misses |
|-|-|
| a fifth of a second, lost anywhere in a set with halves of a second or more, changes no tally | 3 in 1,500 |
| nor does it just before a cue or the end | 1 in 600 |
| a loss of up to 2 seconds in an open set only costs the repetitions that it falls in | 13 in 1,500 |
| so does one among the first three, in a set with pauses | 10 in 600 |
| and in a set with none | 29 in 300 |
| a straight set with no pauses goes on after such a loss, less only the repetitions that it falls in | 6 in 600 |
| one in its opening costs at most one more repetition and a partial | 2 in 600 |
| a loss doesn't complete a movement that was shallow, or stayed out | 0 in 1,500 |
| a set is counted whole after a longer loss and a still second | 3 in 1,500 |
| losses at a steady beat start no set on a still wrist | 0 in 1,500 |
| nor do many losses with one movement and a jolt | 0 in 1,500 |
| nor with a walk, while an exercise is named | 0 in 600 |

A 0 doesn't mean never. Most of those have missed a few among 10,000 or more other people.
