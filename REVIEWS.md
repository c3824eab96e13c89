# Reviews

## 2027-01-08, after "Carry on when samples are lost"
I drove the built package from a caller of my own, with simulated recordings whose answers are known. I swept losses of each length across sets with and without pauses, holds, cues and other options. I also tried days of lost samples, 100,000 samples a second, sets of 300 and an opening of 100. In 12,000 random streams with losses, cues and saturated readings, nothing panicked, and splitting the batches and reports changed no event.

### Bugs
The recordings are the ticket's: 50 samples a second, no noise, the default options, 4 seconds still before and 8 after. A row goes 45 cm level in 1 s and back in 1.5, with the forearm at 90 degrees. A squat goes 50 cm down in 1.4 s and up in 1.1, at 180. Each is followed by 1 s still, unless it says otherwise. "Cosine" and "minimum jerk" are `Wrist`'s `:swinging` and `:deliberate`. **Every one is counted exactly when nothing is lost.**

In bugs 1 to 4, the right answer is one set with no partial, and with every repetition that the loss didn't fall in (the ticket, and rules 7 and 14 of NOTES.md). README.md's limits allow for losing a neighbour, a split, a partial or a set counted from its far end, but not for losing most of a set.

1. **While `:level` is named, one loss can stop the count for the rest of the set, however long that is.** Take 30 rows with no pauses, and that cue at 0.
   - Cosine, 15 lost at 450: it should count 29 or 30. There are **no events at all.** So it is with 15 lost at 210, on either path.
   - Cosine, 15 lost at 580: it should count 29 or 30, and gives one set of 3.
   - Minimum jerk, 100 lost at 867: it should count 28 or more, as it does with no cue, and gives one set of 5.
   - Minimum jerk, 101 lost at 870: README.md says that the rest is a new set, and with no cue there are sets of 5 and 23. With the cue, there's only the 5.
   - It isn't rare. With ordinary noise, any facing and 15 lost at random in the first half of 20 cosine rows, 21 sets in 300 counted 10 or fewer, and 11 of those counted none.
2. **After one loss, squats with no pauses that were finished are reported as partials, or not at all.** These are all cosine.
   - 30 squats with the cue `:lift` at 0, and 100 lost at 940: it should count 28 or more. It gives **5 repetitions and 23 partials.** With no cue, it gives 22 and 6.
   - 12 squats with no cue, and 15 lost at 775: it should count 11 or 12. It gives 6, and 5 partials that "didn't come back".
   - 8 squats with no cue, and 15 lost at 525: it should count 7 or 8. There are no events.
3. **Two losses in an opening make half of a row count as a repetition.** Take 10 minimum-jerk rows, with 50 lost at 249 and 50 at 424. It should count 8 or more. It gives 10 repetitions, **8 partials and a `slowing`,** with up and down swapped. The first repetition is samples 190 to 238, when the wrist was still on its way out, which rule 1 forbids.
4. **One loss can cost several repetitions in a set with pauses too.** These are minimum-jerk squats.
   - 4 squats, with 11 lost at 274, inside the first: it should count the other 3. There are no events.
   - 8 squats with pauses of 4.5 s, and 100 lost at 1585, which only touches the fifth: it should count 7 or 8. It gives one set of 4.
5. **A loss in a pause hides a slowing pace.** Take 4 repetitions and then 5 whose halves take half as long again, of curls, squats or rows on either path. Lose 20 samples in each pause, from 15 after the repetition's end. No loss touches a movement, so `slowing` should come as it does with nothing lost. All 9 count, and it never comes.
6. **A lone fifth of a second can cost a repetition or split a set,** though the ticket and rule 15 say that it costs nothing. These are rare, at about 1% of positions or fewer, and README.md's survey has 3 such in 1,500. Both are cosine.
   - 8 rows that hold for 2 s at the far end, with 10 lost at 1065: it should count 8. It gives 7, and 2 partials.
   - 10 squats with a `least_rest` of 2 s, and 10 lost at 540: it should be one set of 10. It gives sets of 3 and 7, with a rest of 1.1 s between them.

### For the owner to decide
These look deliberate, and README.md or NOTES.md names most of them. I saw each one, and each could hurt a user.
- **A poor radio counts no squats or rows, and no event says why.** With 11 samples lost every 2 seconds, or 8 in every 25, ten squats give no events, and ten rows give 3 at most. Curls are all counted.
- A set of three squats or rows is lost whole to 15 samples lost in the second.
- A sixth repetition that goes out and stays there isn't reported as a partial if 11 samples are lost 9 seconds later, with the wrist still on both sides of the loss.
- `lose` accepts 360 million samples at any rate. At 10 a second, the next `push` then takes over a minute, so a garbled count can freeze an app. A day's loss takes a fifth of a second.
- Six raises 2 seconds after six curls are 6 partials of the curls' set.
- With no cue, 20 strides of a walk are a set of 21, and rising in 8 even steps is a set of 7, though the wrist never came back.
- If the stream begins as the first of 8 squats or rows does, 7 count.
- Eight rows in which the forearm also turns by 3 degrees can be 6 and a partial.
- At 10 samples a second, cosine squats and rows that take 4.25 s each give no events. At 25 they all count.

## 2027-01-08, a second review, with nothing lost
The review above looked at losses, so I lost no samples. From a caller of my own, I tried uneven openings, holds and pauses of up to 15 seconds, slopes, narrow turns, compound movements, changes of posture in a set, and paths in three dimensions. Many of those were also run for 300 or more people from `Wrist.anyone`.

I found nothing wrong with steady turns of 50 to 160 degrees (10,000 people), sets of 100, openings of up to 100, rates from 13 to 1,000, a sensor's offset of up to 0.12 g, curls that twist, presses that twist or curve, or `slowing` in a set that slows steadily. Nothing panicked. The slowest stream took 11 seconds, for an hour of narrow turns after a set of curls, with `:turn` named, an opening of 100 and a `least_rest` of an hour.

### Bugs
The recordings are as in the review above, and hold on both paths unless one is named. A curl goes from 10 degrees to 135 in 1 s and back in 1.5. A press goes 50 cm up in the same times, with the forearm at 180. A raise is a curl to 90 degrees on a straight arm, with the sensor 55 cm from the shoulder.

1. **One slower repetition among the first three turns the whole set over.** Take 8 curls, squats or rows, and hold the second for 1.5 s at its far end, or take half as long again over it. It should be 8 with no partial (rule 7, and NOTES.md's line on uneven repetitions before an opening), as it is when the fourth is held. It gives **7 and a partial that "didn't come back".** Each repetition runs from the far end of one movement to that of the next, so up and down are swapped and pauses are called holds. README.md's limit on far ends names neither cause.
   - With the hold, 400 people in 400 got that answer, for each of curls, squats and rows. Naming the exercise and its first move doesn't help.
   - It doesn't take much. With every hold drawn from 0 to 1 s, it was 4% of sets of ten squats, presses or rows.
   - **It can nearly double the count.** For `Wrist.anyone(35)`, 8 raises with the second held give 13 and a partial. That was 8 people in 2,000.
   - With no pauses, and the third taking twice as long, 8 curls, squats or rows give 5.
2. **Shifting the wrist between two rows splits the set, or loses the rest of it.** Take 4 rows, lower the forearm by 5 degrees in 1 s, keep still for 1 s, and do 8 more. No row turns, and the pause is 3 s, so it should be one set of 12, as it is with no shift or one of 20 degrees.
   - Cosine, with `:level` named at 0: it gives **4 and a partial, and nothing for the other 8.**
   - Cosine, with no cue: it gives 4 and two partials, and then a set of 7. Minimum jerk gives sets of 4 and 7, with or without the cue.
   - A shift of 10 degrees between 4 rows and 4 more split the set for 300 people in 300. Squats and presses weren't affected.
3. **A squat that comes only halfway up counts, in every repetition.** Take 8 "one and a half" squats: 50 cm down in 1.4 s, 25 up in 0.8, 25 down in 0.8, and 50 up in 1.1. It should count 8, with a partial for each half return at most (rule 1, and NOTES.md's line on a return that goes out again). Minimum jerk gives **15, a partial and a `slowing`.** Its first repetition ends at sample 308, with the wrist still 25 cm down. Cosine gives **no events.** Naming `:lift` changes neither.
4. **A steady set of narrow turns with holds is cut into threes.** Take 10 turns of a straight arm from 50 degrees to 80 in 1 s, held for 2 s, back in 2 s, and still for 2 s. It should be one set of 10 (rule 6). It gives **three sets of 3, with rests of 2.9 s,** though `least_rest` is 6. With a hold or a pause of 1 s it's right. Of 720 such sets of 20 to 45 degrees, with halves of 1 to 2 s, 129 were miscounted.
5. **Pauses just over `least_rest` make a set that never happened.** Take 8 curls, squats or rows, each followed by 7 s still. Every pause ends a set, and a set takes three, so there should be no events. It gives **one set of 7 and a partial,** counted from the far end. The squats are said to begin up and to hold for 7 s each. So it is with pauses of up to 9 s, or with 3 s and a `least_rest` of 2.
6. **A steady push on a slope is turned over.** Take 8 cosine moves of 50 cm that rise at 30 degrees, out in 1 s and back in 1.5, with the forearm at 90. NOTES.md calls that a lift, so it should be 8 that begin up (rules 6 and 7). It gives 7 and a partial, beginning down. With 40 to 60 cm and halves of 1 to 2 s, 19% of 1,000 people were miscounted at 15 degrees, 10% at 20, 4% at 25 and at 30, and none at 45.
7. **A glance at the watch can split a set of presses and lose one.** Take 4 cosine presses, turn the forearm down by 70 degrees in 0.8 s, wait 1 s, turn it back in 0.8 s, wait 1 s, and do 4 more. The pause is 4.6 s, so it should be one set of 8, as it is with no glance. It gives 4, and then a set of 3 and a partial that begins down. That was 146 people in 300. With `:lift` named it's right.

### For the owner to decide
I saw each of these. An accelerometer may not be able to do better, or README.md comes near to naming them, but each could hurt a user.
- **A level sweep of the arm, as in a standing fly, isn't counted properly.** A straight arm of 55 cm sweeps 90 degrees about the vertical, out in 1 s and back in 1.5. Eight give 7 or 8, and 6 partials. With 120 degrees and halves of 2 s, minimum jerk gives 16. With `:turn` or `:level` named there are no events, though README.md's turn is any of 70 degrees or more. `Wrist` can't make this movement: x reads the radius times the spin squared, y the radius times its change, and z gravity.
- Eight thrusters count as 15. Each goes 50 cm down in 1.3 s, 1 m up in 1.3 and 50 cm down in 1.
- Getting into position counts. Raising the forearm from 10 degrees to 100, waiting 2 s, doing 8 pushdowns and dropping the arm gives 9 that begin up. Lowering a straight arm from 90 degrees to 5, a second before 8 minimum-jerk raises to 165, adds 6 partials.
- A hold of 10 s in the fifth of ten repetitions is over the 12 seconds allowed, but it spoils the rest too. It gives 4 and a partial, and then 5 and a partial that are counted from the far end.
- Glancing at the watch during raises or pushdowns adds a repetition, and during curls a partial.
