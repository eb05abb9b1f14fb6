// Runs the benchmark's module of 100,000 functions through every core, and compares the answers
// with recorded ones. The stack limit for those is too high to matter.
//
// A digest guards the output's bytes and every field of every decision, at a size that the plain
// inliner can't manage. A number of scores guards against rescoring more calls. Which of them
// change says where to look:
// - Those with no profile also guard the guessed counts, and so the rule for loops.
// - Those for the module as it's drawn also guard the rule on unread parameters. Those for the
//   module with every parameter read don't depend on that rule.
// - Those with exports also guard last calls, and the removal and renumbering of functions.
//
// `check_with_exports` needs no recorded answer. It checks what's kept and how much is scored.

import graph { Graph }
import random
import ../bench/digest
import ../bench/large_programs
import ../bytecode { Module }
import ../counts { Profile }
import ../encoding
import ../inliner

fn check(
  bytes: [u8],
  percent: Int,
  profile: Profile?,
  scores: Int,
  expected: u64,
  exports: [Int]? = none,
) {
  allowance = bytes.size * percent / 100
  outcome = inliner.inline_and_prune(encoding.decode(bytes), exports, allowance, profile, 65_535)
  found = digest.of(encoding.encode(outcome.module), outcome.decisions)
  if found != expected or outcome.scores_computed != scores {
    panic("at {percent}%, the digest is {found.hex(16)}, with {outcome.scores_computed} scores")
  }
}

fn check_with_exports(module: Module, percent: Int, profile: Profile?) {
  exports = large_programs.uncalled(module)
  allowance = module.size * percent / 100
  pruned = inliner.inline_and_prune(module, exports, allowance, profile)

  is_exported = Set.of(exports)
  var limit = module.size + allowance, new_exports = List<Int>()
  for index, fate in pruned.fates {
    if fate == :unreachable { limit -= module.functions[index].encoded_size() }
    if is_exported.has(index) and fate is :kept(number) { new_exports.push(number) }
  }

  if encoding.encode(pruned.module).size > limit { panic("at {percent}%, it grew too much") }
  if new_exports.size != exports.size { panic("at {percent}%, an export was removed") }
  calls = Graph.of(pruned.module.functions, (edit edges, function) => {
    for instruction in function.code {
      if instruction is :call(_, callee, _) { edges.add(callee) }
    }
  })

  // allow(slow-guard): It's checked once for each module.
  if calls.reached(new_exports).has(false) { panic("at {percent}%, a function isn't needed") }

  // Tens of thousands of calls free bytes, so scoring the others again would take billions.
  freeing = pruned.decisions.count(made => made.reason == :last_call and made.growth < 0)
  if freeing < 10_000 or pruned.scores_computed > 2 * pruned.decisions.size {
    panic("at {percent}%, {freeing} calls freed bytes, with {pruned.scores_computed} scores")
  }
}

fn main() {
  var rng = random.new(1)
  module = large_programs.whole_program(edit rng, 100_000)
  skewed = large_programs.skewed_counts(edit rng, module)
  bytes = encoding.encode(module)

  check(bytes, 5, none, 240_712, 0xd8e0_e45b_b579_c435)
  check(bytes, 20, none, 418_518, 0x7d60_6b1a_f179_19fe)
  check(bytes, 100, none, 833_317, 0xf2be_f81c_ceb4_42ba)
  check(bytes, 5, skewed, 208_635, 0xdca9_1e56_1c11_5c80)
  check(bytes, 20, skewed, 355_019, 0x322b_ee48_d88d_c470)
  check(bytes, 100, skewed, 650_440, 0x0661_d2e7_62c5_cec6)

  for percent in [0, 5, 100] {
    check_with_exports(module, percent, none)
    check_with_exports(module, percent, skewed)
  }

  all_read = encoding.encode(large_programs.reading_every_parameter(module))
  check(all_read, 5, none, 207_784, 0xeefb_6eb7_795b_92e9)
  check(all_read, 20, none, 380_758, 0x2a5e_57dc_97f2_3864)
  check(all_read, 100, none, 807_109, 0x6978_73fb_5ca4_2ae1)
  check(all_read, 5, skewed, 182_099, 0x594a_8491_0793_c723)
  check(all_read, 20, skewed, 324_467, 0xef1e_acc4_28bd_3370)
  check(all_read, 100, skewed, 631_049, 0x42be_aec1_ee2d_a706)

  exports = large_programs.uncalled(module)
  check(all_read, 5, none, 581_857, 0xdf91_60c6_6c7d_2ac0, exports)
  check(all_read, 100, skewed, 708_890, 0x52cb_8aa2_01b7_5725, exports)
}
