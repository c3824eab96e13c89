# Reviews

## 2027-01-08, after "Carry on when samples are lost"
I drove the built package from a caller of my own, with simulated recordings whose answers are known. I swept losses of each length across sets with and without pauses, holds, cues and other options. I also tried days of lost samples, 100,000 samples a second, sets of 300 and an opening of 100. In 12,000 random streams with losses, cues and saturated readings, nothing panicked, and splitting the batches and reports changed no event.

### Bugs
The recordings are the ticket's: 50 samples a second, no noise, the default options, 4 seconds still before and 8 after. A row goes 45 cm level in 1 s and back in 1.5, with the forearm at 90 degrees. A squat goes 50 cm down in 1.4 s and up in 1.1, at 180. Each is followed by 1 s still, unless it says otherwise. "Cosine" and "minimum jerk" are `Wrist`'s `:swinging` and `:deliberate`. **Every one is counted exactly when nothing is lost.**

In bugs 1 to 4, the right answer is one set with no partial, and with every repetition that the loss didn't fall in (the ticket, and rules 7 and 14 of NOTES.md). README.md's limits allow for losing a neighbour, a split, a partial or a set counted from its far end, but not for losing most of a set.

1. **While `:level` is named, one loss can stop the count for the rest of the set, however long that is.** Take 30 rows with no pauses, and that cue at 0.
   - Cosine, 15 lost at 450: it should count 29 or 30. There are **no events at all.** So it is with 15 lost at 210, on either path.
   - Cosine, 15 lost at 580: it should count 29 or 30, and gives one set of 3.
   - Minimum jerk, 100 lost at 867: it should count 28 or more, as it does with no cue, and gives one set of 5.
   - Minimum jerk, 101 lost at 870: README.md says that the rest is a new set, and with no cue there are sets of 5 and 23. With the cue, there's only the 5.
   - It isn't rare. With ordinary noise, any facing and 15 lost at random in the first half of 20 cosine rows, 21 sets in 300 counted 10 or fewer, and 11 of those counted none.
2. **After one loss, squats with no pauses that were finished are reported as partials, or not at all.** These are all cosine.
   - 30 squats with the cue `:lift` at 0, and 100 lost at 940: it should count 28 or more. It gives **5 repetitions and 23 partials.** With no cue, it gives 22 and 6.
   - 12 squats with no cue, and 15 lost at 775: it should count 11 or 12. It gives 6, and 5 partials that "didn't come back".
   - 8 squats with no cue, and 15 lost at 525: it should count 7 or 8. There are no events.
3. **Two losses in an opening make half of a row count as a repetition.** Take 10 minimum-jerk rows, with 50 lost at 249 and 50 at 424. It should count 8 or more. It gives 10 repetitions, **8 partials and a `slowing`,** with up and down swapped. The first repetition is samples 190 to 238, when the wrist was still on its way out, which rule 1 forbids.
4. **One loss can cost several repetitions in a set with pauses too.** These are minimum-jerk squats.
   - 4 squats, with 11 lost at 274, inside the first: it should count the other 3. There are no events.
   - 8 squats with pauses of 4.5 s, and 100 lost at 1585, which only touches the fifth: it should count 7 or 8. It gives one set of 4.
5. **A loss in a pause hides a slowing pace.** Take 4 repetitions and then 5 whose halves take half as long again, of curls, squats or rows on either path. Lose 20 samples in each pause, from 15 after the repetition's end. No loss touches a movement, so `slowing` should come as it does with nothing lost. All 9 count, and it never comes.
6. **A lone fifth of a second can cost a repetition or split a set,** though the ticket and rule 15 say that it costs nothing. These are rare, at about 1% of positions or fewer, and README.md's survey has 3 such in 1,500. Both are cosine.
   - 8 rows that hold for 2 s at the far end, with 10 lost at 1065: it should count 8. It gives 7, and 2 partials.
   - 10 squats with a `least_rest` of 2 s, and 10 lost at 540: it should be one set of 10. It gives sets of 3 and 7, with a rest of 1.1 s between them.

### For the owner to decide
These look deliberate, and README.md or NOTES.md names most of them. I saw each one, and each could hurt a user.
- **A poor radio counts no squats or rows, and no event says why.** With 11 samples lost every 2 seconds, or 8 in every 25, ten squats give no events, and ten rows give 3 at most. Curls are all counted.
- A set of three squats or rows is lost whole to 15 samples lost in the second.
- A sixth repetition that goes out and stays there isn't reported as a partial if 11 samples are lost 9 seconds later, with the wrist still on both sides of the loss.
- `lose` accepts 360 million samples at any rate. At 10 a second, the next `push` then takes over a minute, so a garbled count can freeze an app. A day's loss takes a fifth of a second.
- Six raises 2 seconds after six curls are 6 partials of the curls' set.
- With no cue, 20 strides of a walk are a set of 21, and rising in 8 even steps is a set of 7, though the wrist never came back.
- If the stream begins as the first of 8 squats or rows does, 7 count.
- Eight rows in which the forearm also turns by 3 degrees can be 6 and a partial.
- At 10 samples a second, cosine squats and rows that take 4.25 s each give no events. At 25 they all count.
