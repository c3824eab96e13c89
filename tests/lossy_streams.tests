// The rules that hold for any losses and cues in any stream at all.
import ../simulation/hostile { hostile_stream }
import ../simulation/wrist { Wrist }
import ./helpers/checks { expect_rules_kept }
import ./helpers/playing { Plan }
import ./helpers/streams { any_losses, any_plan, any_recording }

test "any losses in any recording keep the rules" (seed: u32) {
  expect_kept_with_losses(any_recording(seed), seed)
}

test "so do any in a hostile stream" {
  set_time_limit(300s)
  for seed in 0..300 { expect_kept_with_losses(hostile_stream(seed), seed) }
}

fn expect_kept_with_losses(wrist: Wrist, seed: Int) {
  plan: Plan = if seed % 2 == 0 { any_plan(wrist, seed) } else { [] }
  expect_rules_kept(wrist, seed, plan, any_losses(wrist, seed))
}
