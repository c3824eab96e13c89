# Notes

## Open questions
- **Which sensor?** The spec says "three-axis motion samples". They're taken to be an accelerometer's, in thousandths of g, with gravity left in, at a steady rate.
- **How full is "full"?** The package isn't told the exercise, so a set's opening repetitions are the measure for the rest of it.
- **Are the thresholds right for real people?** No recordings came with the spec. They were chosen on a simulated wrist, and should be tried on real ones.

## Rules that must always hold
1. A repetition counts only after I've moved all the way out and come back.
2. A repetition that has been announced is never taken back.
3. A single jolt never starts a set.
4. My counts and their sample positions are the same however the stream is split into batches.
5. No movement of mine is counted twice.
6. Every repetition of a steady set is counted, whichever way the watch faces, and my fidgeting isn't.
