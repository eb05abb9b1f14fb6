// Inlines chains of calls that never ran, with only `main` exported, under a limit on memory. Each
// call is a last call, and they all tie, so a long part of a chain may be copied again and again.
//
// The limit guards the freeing of the sites that those copies leave behind. Each recorded digest
// guards against that freeing changing the output or a decision, and each number of scores against
// its causing calls to be rescored. The rising chains have the order that copies the most, and the
// drawn ones have other orders, and calls that are left for various reasons.

import random { Rng }
import tasks
import ../assembly
import ../bench/digest
import ../bytecode { Module }
import ../encoding
import ../inliner { Pruned }
import ../tests/profiles

const step = `fn step(1) { r1 = mul r0, 3  r1 = add r1, 1  ret r1 }`

// `main` is the last function. The host entered it once, and nothing else ran.
fn pruned_unrun(module: Module) -> Pruned {
  main = module.functions.size - 1
  var profile = profiles.unrun(module)
  profile.functions[main].entries = 1
  inliner.inline_and_prune(module, [main], 0, profile)
}

fn pruned_within(name: Str, module: Module, memory: Int) -> Pruned {
  tasks.isolated(
    limits: tasks.Limits { memory },
    () => pruned_unrun(module),
  ) catch tasks.StopReport(report) {
    panic("{name} didn't finish in {memory >> 20} MB: {report}")
  }
}

// Each function comes before its caller, and calls `step` this many times.
fn rising_chain(length: Size, steps: Size) -> Module {
  var source = copy step
  for n in 0..length {
    source.add("fn f{n}(0) \{ {"r0 = call step(r0) ".repeat(steps)}")
    source.add(if n == 0 { " ret r0 }" } else { " r0 = call f{n - 1}()  ret r0 }" })
  }

  assembly.parse(
    source + "fn main(0) \{ jump_if input, done  r0 = call f{length - 1}()  done: ret r0 }"
  )
}

fn expect_answer(name: Str, pruned: Pruned, scores: Int, expected: u64) {
  found = digest.of(encoding.encode(pruned.module), pruned.decisions)
  if found != expected or pruned.scores_computed != scores {
    panic("{name} has the digest {found.hex(16)}, with {pruned.scores_computed} scores")
  }
}

fn check_rising_chains() {
  module = rising_chain(6000, 10)
  pruned = pruned_within("a chain with steps", module, 100 << 20)
  last_calls = pruned.decisions.count(made => made.reason == :last_call)
  left = pruned.decisions.count(made => made.reason == :never_runs)
  if (module.size, last_calls, left, pruned.module.size) != (898_960, 6000, 60_000, 786_070) {
    panic("a chain with steps has the wrong figures")
  }

  expect_answer("a chain with steps", pruned, 12_000, 0xb226_d18f_f4ae_f1ab)
  bare = pruned_within("a bare chain", rising_chain(10_000, 0), 100 << 20)
  expect_answer("a bare chain", bare, 19_999, 0x88e1_4733_f862_c2f6)

  // Under a limit, the inliner only has one core.
  if pruned_unrun(rising_chain(10_000, 0)) != bare { panic("a bare chain differs with more cores") }
}

// ## Drawn chains

const links = 3000

// Calls to these are left, are inlined for nothing, are never queued, or lack the registers.
const helpers = step + `
  fn same(1) { ret r0 }
  fn again(1) { r0 = call again(r0)  ret r0 }
  fn wide(1, 65535) { ret r0 }
  `

// One chain or several, whose functions may take turns. Each link also calls helpers: those above,
// one that it shares with `main`, and one of its own.
fn drawn_chains(edit rng: Rng) -> Module {
  chains = [1, 1, 2, 3, 8][rng.below(5)]
  calls_per_link = rng.below(5)
  var main = "fn main(0) \{ jump_if input, done ", pieces = List<(Int, Text)>()
  for n in 0..links {
    callees: List<Text> = ["step", "step", "same", "again", "shared{n}", "own{n}"]
    var body = List.filled_by(calls_per_link, _ => {
      "r0 = call {if rng.chance(0.001) { "wide" } else { callees[rng.below(callees.size)] }}(r0)"
    })

    if n >= chains {
      body.insert(rng.below(body.size + 1), "r0 = call f{n - chains}()")
    }

    var piece = "fn f{n}(0) \{ {body.join(" ")} ret r0 }"
    for name in ["shared{n}", "own{n}"] { piece.add(step.replace("step", name)) }
    pieces.push((n % chains, piece))
    main.add(" r0 = call shared{n}(r0)")
    if n >= links - chains { main.add(" r0 = call f{n}()") }
  }

  // They start out rising, and are disturbed in runs of some length.
  if rng.chance(0.5) { pieces.sort_by(piece => piece.0) }
  run = [1, 2, 5, 50, links][rng.below(5)]
  is_shuffled = rng.chance(0.5)
  for first in 0..links by run {
    edit part = pieces[first..first + run]
    if is_shuffled { rng.shuffle(edit part) } else { part.reverse() }
  }

  assembly.parse(helpers + pieces.map(piece => piece.1).join("\n") + main + " done: ret r0 }")
}

// However the functions are ordered, the memory goes with the size of the module.
fn check_drawn_chains() {
  var all: u64 = 0, scores = 0
  for seed in 0..24 {
    var rng = random.new(seed)
    module = drawn_chains(edit rng)
    pruned = pruned_within("seed {seed}", module, 40 * module.size)
    all = all.rotate_left(1) ^ digest.of(encoding.encode(pruned.module), pruned.decisions)
    scores += pruned.scores_computed
  }

  if (all, scores) != (0xf5d7_5d18_e03b_9513, 487_969) {
    panic("drawn chains have the digest {all.hex(16)}, with {scores} scores")
  }
}

fn main() {
  check_drawn_chains()
  check_rising_chains()
}
