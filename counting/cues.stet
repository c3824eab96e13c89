// What an app can tell a Counter between batches. A cue holds until the next one.

pub type Cue =
  // Count any exercise. A new counter begins so.
  | anything
  // Announce nothing.
  | break
