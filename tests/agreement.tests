// Compares the inliner with the plain version.

import random { Rng }
import ../bytecode { Module }
import ../counts { Profile }
import ../inliner { Reason }
import ./plain
import ./plain_counts
import ./programs

// Returns the reasons that came up.
fn expect_agreement(seed: Int) -> List<Reason> {
  var rng = random.new(seed)
  module = programs.module(edit rng, is_wide: rng.chance(0.3))
  profile = programs.profile(edit rng, module)
  expect_agreement_on(edit rng, module, profile)
}

// It tries a stack limit that's too high to matter, and one that's drawn.
fn expect_agreement_on(edit rng: Rng, module: Module, profile: Profile) -> List<Reason> {
  allowance = programs.allowance(edit rng)
  var reasons = List<Reason>()
  for stack_limit in [65_535, programs.stack_limit(edit rng)] {
    outcome = inliner.inline_calls(module, allowance, profile, stack_limit)
    plain.Answer { functions, decisions, .. } =
      plain.inline_calls(module, none, allowance, profile, stack_limit)
    expect outcome.decisions == decisions
    expect outcome.module.functions == functions
    reasons.append(decisions.map(decision => decision.reason))
  }

  reasons
}

test "it makes the plain version's decisions, in the same order, and the same code" (seed: u32) {
  set_time_limit(120s)
  _ = expect_agreement(seed)
}

test "they agree on modules that between them give every reason many times" {
  set_time_limit(120s)
  reasons = List.filled_by(2000, seed => expect_agreement(seed)).flat_map(each => each)
  for reason in Reason.all {
    count = reasons.count(each => each == reason)
    expect if reason == :last_call { count == 0 } else { count >= 40 }
  }
}

test "they agree with many parameters and registers, and with counts up to the largest" (
  seed: u32,
) {
  set_time_limit(120s)
  var rng = random.new(seed)
  for module in [programs.roomy_module(edit rng), programs.module(edit rng)] {
    for profile in [programs.huge_profile(edit rng, module), programs.profile(edit rng, module)] {
      _ = expect_agreement_on(edit rng, module, profile)
    }
  }
}

// The same with a list of exports, and with or without a profile.
fn expect_agreement_with_exports(edit rng: Rng, module: Module, given: Profile) -> List<Reason> {
  exports = programs.exports(edit rng, module)
  profile = if rng.chance(0.7) { given } else { none }
  allowance = programs.allowance(edit rng)
  stack_limit = if rng.chance(0.5) { 65_535 } else { programs.stack_limit(edit rng) }
  pruned = inliner.inline_and_prune(module, exports, allowance, profile, stack_limit)
  counted = profile else plain_counts.guess(module, exports)
  expected = plain.inline_calls(module, exports, allowance, counted, stack_limit)
  expect pruned.decisions == expected.decisions
  expect pruned.fates == expected.fates and pruned.module.functions == expected.functions
  pruned.decisions.map(decision => decision.reason)
}

test "they agree when there's a list of exports" (seed: u32) {
  set_time_limit(120s)
  var rng = random.new(seed)
  for module in [programs.roomy_module(edit rng), programs.module(edit rng, is_wide: true)] {
    for profile in [programs.huge_profile(edit rng, module), programs.profile(edit rng, module)] {
      _ = expect_agreement_with_exports(edit rng, module, profile)
    }
  }
}

test "with exports, they agree on modules that between them give every reason many times" {
  set_time_limit(120s)
  var reasons = List<Reason>()
  for seed in 0..6000 {
    var rng = random.new(seed)
    module = programs.module(edit rng, is_wide: rng.chance(0.3))
    profile = programs.profile(edit rng, module)
    reasons.append(expect_agreement_with_exports(edit rng, module, profile))
  }

  for reason in Reason.all { expect reasons.count(each => each == reason) >= 40 }
}
