test "a workout takes 144 seconds for each set" (seed: u32) {
  expect workout(seed, 50, sets: 2).samples.size == 2 * 144 * 50
}
