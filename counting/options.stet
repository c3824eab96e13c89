import ./events { Direction }

// With fewer than three, a single movement could start a set. A hard reach reads like two turns.
pub type OpeningRepetitions = Int where 3 <= it <= 100
pub type LeastRest = Duration where 1s <= it <= 1h
pub type SlowingPercent = Int where 1 <= it <= 1000

pub data Options {
  // How many similar repetitions it takes to start a set. With more, less fidgeting gets through.
  opening_repetitions: OpeningRepetitions = 3,
  // A longer pause than this ends a set.
  least_rest: LeastRest = 6s,
  // A repetition is slow if it takes this much longer than the set's opening ones.
  slowing_percent: SlowingPercent = 20,
  // Which way a repetition begins, if the app knows the exercise. Otherwise it's worked out.
  first_move: Direction? = none,
}
