// Inlines chains of calls that never ran, with only `main` exported, under a limit on memory. Each
// call is a last call, and they all tie, so a long part of a chain may be copied again and again.

import tasks
import ../assembly
import ../bench/digest
import ../bytecode { Module }
import ../counts { FunctionCounts, Profile }
import ../encoding
import ../inliner { Pruned }

const step = `fn step(1) { r1 = mul r0, 3  r1 = add r1, 1  ret r1 }`

// `main` is the last function. The host entered it once, and nothing else ran.
fn pruned_within(name: Str, module: Module, memory: Int) -> Pruned {
  var functions = module.functions.map(function => {
    FunctionCounts { calls: List.filled(function.code.count(each => each is :call(_, _, _)), 0) }
  })

  main = functions.size - 1
  functions[main].entries = 1
  profile = Profile { functions }
  tasks.isolated(limits: tasks.Limits { memory }, () => {
    inliner.inline_and_prune(module, [main], 0, profile)
  }) catch tasks.StopReport(report) {
    panic("{name} didn't finish in {memory >> 20} MB: {report}")
  }
}

// Each function comes before its caller, and calls `step` this many times.
fn rising_chain(length: Size, steps: Size) -> Module {
  var source = copy step
  for n in 0..length {
    source.add("fn f{n}(0) \{ {"r0 = call step(r0) ".repeat(steps)}")
    source.add(if n == 0 { " ret r0 }" } else { " r0 = call f{n - 1}()  ret r0 }" })
  }

  assembly.parse(
    source + "fn main(0) \{ jump_if input, done  r0 = call f{length - 1}()  done: ret r0 }"
  )
}

// The digests and the scores are from before the inliner freed anything.
fn expect_answer(name: Str, pruned: Pruned, scores: Int, expected: u64) {
  found = digest.of(encoding.encode(pruned.module), pruned.decisions)
  if found != expected or pruned.scores_computed != scores {
    panic("{name} has the digest {found.hex(16)}, with {pruned.scores_computed} scores")
  }
}

fn check_rising_chains() {
  module = rising_chain(6000, 10)
  pruned = pruned_within("a chain with steps", module, 100 << 20)
  last_calls = pruned.decisions.count(made => made.reason == :last_call)
  left = pruned.decisions.count(made => made.reason == :never_runs)
  if (module.size, last_calls, left, pruned.module.size) != (898_960, 6000, 60_000, 786_070) {
    panic("a chain with steps has the wrong figures")
  }

  expect_answer("a chain with steps", pruned, 12_000, 0xb226_d18f_f4ae_f1ab)
  bare = pruned_within("a bare chain", rising_chain(10_000, 0), 100 << 20)
  expect_answer("a bare chain", bare, 19_999, 0x88e1_4733_f862_c2f6)
}

fn main() { check_rising_chains() }
