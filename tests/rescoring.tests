// Counts the scores that the inliner computes.

import random
import ../assembly
import ../bytecode { Module }
import ../counts { Profile }
import ../inliner
import ./profiles
import ./programs

fn side_by_side(first: Module, second: Module) -> Module {
  var moved = copy second.functions
  for edit function in moved {
    for edit instruction in function.code {
      if edit instruction is :call(_, callee, _) { callee += u32(first.functions.size) }
    }
  }

  Module.new(first.functions + moved)
}

fn scores_for(module: Module, profile: Profile? = none) -> Int {
  inliner.inline_calls(module, Int.max_value(), profile).scores_computed
}

test "inlining in one part of a module costs an unrelated part no scores" (seed: u32) {
  var rng = random.new(seed)
  first = programs.module(edit rng)
  second = programs.module(edit rng)
  first_counts = programs.profile(edit rng, first)
  second_counts = programs.profile(edit rng, second)

  both_counts = Profile { functions: first_counts.functions + second_counts.functions }
  expect scores_for(side_by_side(first, second), both_counts)
    == scores_for(first, first_counts) + scores_for(second, second_counts)
}

test "a caller's other calls aren't rescored as it grows" {
  var source = "fn main(1) \{"
  for n in 0..500 { source.add(" r0 = call f{n}(r0)") }
  source.add(" ret r0 }")
  for n in 0..500 { source.add("fn f{n}(1) \{ r1 = mul r0, r0  ret r1 }") }
  expect scores_for(assembly.parse(source)) == 500
}

test "a function's growth costs one score, however many calls there are to it" {
  module = assembly.parse(
    "fn main(1) \{ {"r0 = call hub(r0) ".repeat(500)} ret r0 }"
      + "fn hub(1) \{ {"r1 = call leaf(r0) ".repeat(500)} ret r1 }"
      + "fn leaf(1) \{ r1 = mul r0, r0  ret r1 }"
  )

  // There's just room for the calls in hub. Each is scored once, and rescores the calls to hub.
  outcome = inliner.inline_calls(module, 500 * 3)
  expect outcome.decisions.count(each => each.reason.is_inlined) == 500
  expect outcome.scores_computed == 1 + 500 * 2
}

test "freeing bytes doesn't rescore all the calls that then fit" {
  var source = "fn main(1) \{"
  for n in 0..500 { source.add(" r0 = call hot{n}(r0)  r0 = call cold{n}(r0)") }
  source.add(" ret r0 }")
  for n in 0..500 {
    source.add("fn hot{n}(1) \{ {"r1 = mul r0, r0 ".repeat(3)} ret r1 }")
  }

  for n in 0..500 { source.add("fn cold{n}(1) \{ r1 = mul r0, r0  ret r1 }") }
  module = assembly.parse(source)

  var profile = profiles.unrun(module)
  profile.functions[0].calls = List.filled_by(1000, nth => if nth % 2 == 0 { 100 } else { 1 })

  // Each cold function frees the bytes for any one of the hot ones, which are exported.
  pruned = inliner.inline_and_prune(module, List.filled_by(501, n => n), 0, profile)
  expect pruned.decisions.first_items(4).map(made => made.reason)
    == [:last_call, :best_score, :last_call, :best_score]
  expect pruned.decisions.all(made => made.reason.is_inlined)
  expect pruned.scores_computed <= 2 * 1000
}

test "calls that lose constants of the same size share a score" {
  var source = "fn main(1) \{"
  for n in 0..300 {
    source.add(" r0 = call hub({[1, 1000, 1 << 40][n % 3] + n / 3}, r0)")
  }

  source.add(" ret r0 }  fn hub(2) \{ {"r2 = call leaf(r1) ".repeat(500)} ret r2 }")
  module = assembly.parse(source + "fn leaf(1) \{ r1 = mul r0, r0  ret r1 }")

  // Each call in hub is scored once, and rescores one call to hub for each size of constant.
  outcome = inliner.inline_calls(module, 500 * 3)
  expect outcome.decisions.count(each => each.reason.is_inlined) == 500
  expect outcome.scores_computed == 3 + 500 * (1 + 3)
}
