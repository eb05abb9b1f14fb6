// Compares the inliner with the plain version.

import random { Rng }
import ../bytecode { Module }
import ../counts { Profile }
import ../inliner { Reason }
import ./plain
import ./programs

// Returns the reasons that came up.
fn expect_agreement(seed: Int) -> List<Reason> {
  var rng = random.new(seed)
  module = programs.module(edit rng, is_wide: rng.chance(0.3))
  profile = programs.profile(edit rng, module)
  expect_agreement_on(edit rng, module, profile)
}

// It tries a stack limit that's too high to matter, and one that's drawn.
fn expect_agreement_on(edit rng: Rng, module: Module, profile: Profile) -> List<Reason> {
  allowance = programs.allowance(edit rng)
  var reasons = List<Reason>()
  for stack_limit in [65_535, programs.stack_limit(edit rng)] {
    outcome = inliner.inline_calls(module, allowance, profile, stack_limit)
    (functions, decisions) = plain.inline_calls(module, allowance, profile, stack_limit)
    expect outcome.decisions == decisions
    expect outcome.module.functions == functions
    reasons.append(decisions.map(decision => decision.reason))
  }

  reasons
}

test "it makes the plain version's decisions, in the same order, and the same code" (seed: u32) {
  set_time_limit(120s)
  _ = expect_agreement(seed)
}

test "they agree on modules that between them give every reason many times" {
  set_time_limit(120s)
  reasons = List.filled_by(2000, seed => expect_agreement(seed)).flat_map(each => each)
  for reason in Reason.all { expect reasons.count(each => each == reason) >= 40 }
}

test "they agree with many parameters and registers, and with counts up to the largest" (
  seed: u32,
) {
  set_time_limit(120s)
  var rng = random.new(seed)
  for module in [programs.roomy_module(edit rng), programs.module(edit rng)] {
    for profile in [programs.huge_profile(edit rng, module), programs.profile(edit rng, module)] {
      _ = expect_agreement_on(edit rng, module, profile)
    }
  }
}
