// Compares the inliner with the plain version.

import random
import ../bytecode { Module }
import ../counts { Profile }
import ../inliner { Reason }
import ./plain
import ./programs

// Returns the reasons that came up.
fn expect_agreement(seed: Int) -> List<Reason> {
  var rng = random.new(seed)
  module = programs.module(edit rng, is_wide: rng.chance(0.3))
  profile = programs.profile(edit rng, module)
  expect_agreement_on(module, programs.allowance(edit rng), profile)
}

fn expect_agreement_on(module: Module, allowance: Size, profile: Profile) -> List<Reason> {
  outcome = inliner.inline_calls(module, allowance, profile)
  (functions, decisions) = plain.inline_calls(module, allowance, profile)
  expect outcome.decisions == decisions
  expect outcome.module.functions == functions
  decisions.map(decision => decision.reason)
}

test "it makes the plain version's decisions, in the same order, and the same code" (seed: u32) {
  set_time_limit(120s)
  _ = expect_agreement(seed)
}

test "they agree on modules that between them give every reason many times" {
  set_time_limit(120s)
  reasons = List.filled_by(2000, seed => expect_agreement(seed)).flat_map(each => each)
  for reason in Reason.all { expect reasons.count(each => each == reason) >= 20 }
}

test "they agree with many parameters and registers, and with counts up to the largest" (
  seed: u32,
) {
  set_time_limit(120s)
  var rng = random.new(seed)
  for module in [programs.roomy_module(edit rng), programs.module(edit rng)] {
    for profile in [programs.huge_profile(edit rng, module), programs.profile(edit rng, module)] {
      _ = expect_agreement_on(module, programs.allowance(edit rng), profile)
    }
  }
}
