// What a user would see go wrong, checked on random modules with no knowledge of the ranking.

import random { Rng }
import ../assembly
import ../bytecode { Function, Module }
import ../encoding
import ../inliner { Fate }
import ../machine { Limits, Run }
import ./programs

const modules_per_seed = 20

fn was_cut_off(run: Run) -> Bool { run.ending is :out_of_steps | :out_of_stack }

// The parameters, and the locals that are read.
fn registers_in_use(function: Function) -> Int {
  var used = Set.of(List.filled_by(function.parameters, each => u16(each)))
  for instruction in function.code {
    instruction.each_operand(operand => if operand is :register(from) { used.add(from) })
  }

  used.size
}

// Reading an argument twice, out of order or not at all shifts the input that the program sees.
fn expect_same_behavior(edit rng: Rng, before: Module, after: Module, fates: [Fate]? = none) {
  // A call becomes at most one instruction for each of its target's registers, and a ret two.
  slowdown = 1 + max(before.functions.map(function => registers_in_use(function)).max() else 0, 6)
  most_parameters = before.functions.map(function => Int(function.parameters)).max() else 0
  for entry, function in before.functions {
    fate = if fates is some(all) { all[entry] } else { Fate.kept(u32(entry)) }
    :kept(new_entry) = fate else continue
    expect after.functions[new_entry].name == function.name
    arguments = programs.values(edit rng, function.parameters)
    input = programs.values(edit rng, rng.below(20 * max(most_parameters, 3)))
    expected = machine.run(before, entry, arguments, input, Limits { steps: 500 })
    actual = machine.run(after, new_entry, arguments, input, Limits { steps: 500 * slowdown })
    if was_cut_off(expected) {
      expect actual.output.first_items(expected.output.size) == expected.output
    } else {
      expect actual.ending == expected.ending and actual.output == expected.output
      expect actual.calls <= expected.calls
    }
  }
}

test "every function does what it did before" (seed: u32) {
  set_time_limit(120s)
  var rng = random.new(seed)
  for _ in 0..modules_per_seed {
    module = programs.module(edit rng)
    profile = if rng.chance(0.5) { programs.profile(edit rng, module) } else { none }
    allowance = programs.allowance(edit rng)
    for stack_limit in [65_535, programs.stack_limit(edit rng)] {
      outcome = inliner.inline_calls(module, allowance, profile, stack_limit)
      expect_same_behavior(edit rng, module, outcome.module)
    }
  }
}

test "so does one with many parameters and registers, whatever the counts" (seed: u32) {
  set_time_limit(120s)
  var rng = random.new(seed)
  for _ in 0..modules_per_seed / 4 {
    module = programs.roomy_module(edit rng)
    profile = if rng.chance(0.5) { programs.huge_profile(edit rng, module) } else { none }
    outcome = inliner.inline_calls(module, 10 * programs.allowance(edit rng), profile, 65_535)
    expect_same_behavior(edit rng, module, outcome.module)
  }
}

test "the bytes grow by what the decisions say, and never by more than the allowance" (seed: u32) {
  var rng = random.new(seed)
  for _ in 0..modules_per_seed {
    module = programs.module(edit rng)
    allowance = programs.allowance(edit rng)
    outcome = inliner.inline_calls(module, allowance, stack_limit: 65_535)
    bytes = encoding.encode(outcome.module)
    growth = bytes.size - encoding.encode(module).size
    expect growth <= allowance
    expect growth
      == outcome.decisions.filter(each => each.reason.is_inlined).sum(each => each.growth)
    expect encoding.decode(bytes).functions == outcome.module.functions
  }
}

test "a module that's decoded or inlined is the one that Module.new makes of its functions" (
  seed: u32,
) {
  var rng = random.new(seed)
  for _ in 0..modules_per_seed {
    decoded = encoding.decode(encoding.encode(programs.module(edit rng, is_wide: true)))
    inlined = inliner.inline_calls(decoded, programs.allowance(edit rng)).module
    expect Module.new(decoded.functions) == decoded and Module.new(inlined.functions) == inlined
  }
}

fn reaches(module: Module, from: u32, goal: u32, edit seen: Set<u32>) -> Bool {
  for instruction in module.functions[from].code {
    :call(_, callee, _) = instruction else continue
    if callee == goal { return true }
    if seen.has(callee) { continue }
    seen.add(callee)
    if reaches(module, callee, goal, edit seen) { return true }
  }

  false
}

test "exports do what they did, and just the functions that they still reach are kept" (seed: u32) {
  set_time_limit(120s)
  var rng = random.new(seed)
  for _ in 0..modules_per_seed {
    module = if rng.chance(0.1) {
      programs.roomy_module(edit rng)
    } else {
      programs.module(edit rng)
    }

    exports = programs.exports(edit rng, module)
    profile = if rng.chance(0.5) { programs.profile(edit rng, module) } else { none }
    pruned = inliner.inline_and_prune(module, exports, programs.allowance(edit rng), profile)
    expect_same_behavior(edit rng, module, pruned.module, pruned.fates)

    new_exports = exports.map(old_number => {
      :kept(number) = pruned.fates[old_number] else panic("an export was removed")
      Int(number)
    })

    expect reachable(pruned.module, new_exports) == pruned.module.functions
  }
}

test "the bytes of unreachable functions are never spent" (seed: u32) {
  var rng = random.new(seed)
  for _ in 0..modules_per_seed {
    module = programs.module(edit rng)
    exports = programs.exports(edit rng, module)
    allowance = programs.allowance(edit rng)
    pruned = inliner.inline_and_prune(module, exports, allowance)
    growth = encoding.encode(pruned.module).size
      - 8
      - reachable(module, exports).sum(each => each.encoded_size())
    expect growth <= allowance
    expect growth
      == pruned.decisions.filter(each => each.reason.is_inlined).sum(each => each.growth)
  }
}

fn reachable(module: Module, exports: [Int]) -> List<Function> {
  List
    .filled_by(module.functions.size, goal => goal)
    .filter(goal => exports.any(start => {
      var seen = Set<u32>()
      start == goal or reaches(module, u32(start), u32(goal), edit seen)
    }))
    .map(index => module.functions[index])
}

test "however large the allowance, no function that can reach itself is copied" (seed: u32) {
  var rng = random.new(seed)
  for _ in 0..modules_per_seed {
    module = programs.module(edit rng)
    for decision in inliner.inline_calls(module, Int.max_value(), stack_limit: 65_535).decisions {
      var seen = Set<u32>()
      expect (decision.reason == :recursive)
        == reaches(module, decision.callee, decision.callee, edit seen)
    }
  }
}

test "an inlined module's listing reads back the same" (seed: u32) {
  var rng = random.new(seed)
  module = inliner.inline_calls(programs.module(edit rng), programs.allowance(edit rng)).module
  expect assembly.parse(assembly.listing(module)).functions == module.functions
}

// A new field, even a private one, would stop a caller's pattern like this from compiling.
test "a module is just its functions and its size" {
  empty = Module.new([])
  Module { functions, size } = empty
  expect functions.is_empty() and size == 8
}
