// What inlining may add to a recursion's stack.

import random { Rng }
import ../assembly
import ../bytecode { Module }
import ../inliner { Decision, Outcome, Reason }
import ../machine { Limits }
import ./helpers { story }
import ./profiles
import ./programs

const summing = `
  fn main(0) {
    r0 = call sum(input)
    ret r0
  }
  fn sum(1) {
    jump_if r0, more
    ret 0
  more:
    r1 = sub r0, 1
    r1 = call sum(r1)
    r2 = call leaf(r0)
    r1 = add r1, r2
    ret r1
  }
  fn leaf(1) { r19 = add r0, 1  ret r19 }
  `

const leaf_body = "r19 = add r0, 1  ret r19"
const leaf_call = "r2 = call leaf(r0)"

// Leaves out the decisions for calls to `sum`, which always have to be left as recursive.
fn others(outcome: Outcome) -> Outcome {
  for made in outcome.decisions { expect made.callee != 1 or made.reason == :recursive }
  Outcome { ..outcome, decisions: outcome.decisions.filter(made => made.callee != 1) }
}

fn registers(outcome: Outcome) -> List<u16> {
  outcome.module.functions.map(function => function.registers)
}

test "a call that needs more than the limit is left, and spends nothing" {
  module = assembly.parse(summing)
  expect module.size == 137
  for outcome in [
    inliner.inline_calls(module, 100),
    inliner.inline_calls(module, 100, stack_limit: 19),
  ] {
    expect outcome.module == module
    expect others(outcome).decisions is [
      Decision { reason: :too_much_stack, count: 8, savings: 72, growth: 2, bytes_left: 100, .. },
    ]
  }

  expect Reason.too_much_stack.explanation == "its recursive caller would gain too many registers"
}

test "any limit that's high enough lets it in" {
  limit = each(20, 65_535, 65_536, 1 << 32, Int.max_value())
  outcome = inliner.inline_calls(assembly.parse(summing), 100, stack_limit: limit)
  expect story(others(outcome)) == ["sum>leaf best_score"]
  expect registers(outcome) == [1, 23, 20] and outcome.module.size == 139
}

test "the limit is 8 unless it's given, and copies that aren't nested share their registers" {
  twice = summing.replace(leaf_call, "{leaf_call}  {leaf_call}")
  module = assembly.parse(twice.replace("r19", "r7"))
  outcome = inliner.inline_calls(module, 100)
  expect story(others(outcome)) == ["sum>leaf best_score", "sum>leaf best_score"]
  expect registers(outcome) == [1, 11, 8] and (module.size, outcome.module.size) == (149, 153)

  expect story(others(inliner.inline_calls(assembly.parse(twice.replace("r19", "r8")), 100)))
    == ["sum>leaf too_much_stack", "sum>leaf too_much_stack"]
}

fn nested() -> Module {
  assembly.parse(
    summing.replace(leaf_body, "r4 = call inner(r0)  ret r4")
      + `fn inner(1) { r3 = add r0, 1  ret r3 }`
  )
}

test "a target counts with what's been inlined into it" {
  outcome = inliner.inline_calls(nested(), 100, profiles.of([[1, 1], [0, 10, 10], [0, 5], [0]]))
  expect story(others(outcome)) == ["leaf>inner best_score", "sum>leaf too_much_stack"]
  expect others(outcome).decisions[1].growth == 8
  expect registers(outcome) == [1, 3, 9, 4] and (nested().size, outcome.module.size) == (170, 172)
}

test "a copied call is held to the limit of the function that it's now in" {
  outcome = inliner.inline_calls(nested(), 100, profiles.of([[1, 1], [0, 10, 10], [0, 1], [0]]))
  expect story(others(outcome))
    == ["sum>leaf best_score", "sum>inner too_much_stack", "leaf>inner never_runs"]
  expect others(outcome).decisions[0].growth == 6 and others(outcome).decisions[1].count == 1
  expect registers(outcome) == [1, 8, 5, 4] and outcome.module.size == 176
}

test "the limit holds even for a call that adds no bytes" {
  module = assembly.parse(summing.replace(leaf_body, "ret r0"))
  expect others(inliner.inline_calls(module, 0, stack_limit: 0)).decisions
    is [Decision { reason: :too_much_stack, growth: -6, .. }]

  outcome = inliner.inline_calls(module, 0, stack_limit: 1)
  expect story(others(outcome)) == ["sum>leaf adds_no_bytes"]
  expect registers(outcome) == [1, 4, 1] and (module.size, outcome.module.size) == (129, 123)
}

test "a caller that's on no cycle has no limit" {
  module = assembly.parse(summing.replace("call sum(input)", "call leaf(input)  r0 = call sum(r0)"))
  outcome = inliner.inline_calls(module, 100, stack_limit: 0)
  expect story(others(outcome)) == ["main>leaf best_score", "sum>leaf too_much_stack"]
  expect registers(outcome) == [21, 3, 20] and (module.size, outcome.module.size) == (149, 157)
}

test "too_much_stack comes after never_runs and too_many_registers, and before over_budget" {
  module = assembly.parse(summing)
  expect story(others(inliner.inline_calls(module, 0))) == ["sum>leaf too_much_stack"]
  expect story(others(inliner.inline_calls(module, 0, profiles.of([[1, 1], [0, 10, 0], [0]]))))
    == ["sum>leaf never_runs"]
  expect story(others(inliner.inline_calls(assembly.parse(summing.replace("r19", "r65534")), 0)))
    == ["sum>leaf too_many_registers"]
}

test "each function on a cycle has the limit, and has all of it to itself" {
  module = assembly.parse(
    summing.replace("call sum(r1)", "call step(r1)")
      + `fn step(1) { r1 = call leaf(r0)  r1 = call sum(r0)  ret r1 }`
  )

  outcome = inliner.inline_calls(module, 100)
  expect story(others(outcome))
    == ["sum>step recursive", "sum>leaf too_much_stack", "step>leaf too_much_stack"]
  expect outcome.module == module
  expect registers(inliner.inline_calls(module, 100, stack_limit: 20)) == [1, 23, 20, 22]
}

test "the bytes that a call can't use go to the best one that fits" {
  module = assembly.parse(
    summing.replace(leaf_call, "{leaf_call}  r2 = call small(r0)")
      + `fn small(1) { r1 = add r0, 1  ret r1 }`
  )

  profile = profiles.of([[1, 1], [0, 10, 1000, 1], [0], [0]])
  expect story(others(inliner.inline_calls(module, 2, profile)))
    == ["sum>small best_score", "sum>leaf too_much_stack"]
  expect story(others(inliner.inline_calls(module, 2, profile, 20)))
    == ["sum>leaf best_score", "sum>small over_budget"]
}

test "a recursion a million deep still returns" {
  set_time_limit(120s)
  before = assembly.parse(summing)
  for module in [before, inliner.inline_calls(before, 100).module] {
    expect machine.run(module, 0, input: [1_000_000]).ending == :returned(500_001_500_000)
  }
}

// A function's last lines, which call some of the helpers from `first` on.
fn helper_calls(edit rng: Rng, first: Int, helpers: Int) -> Text {
  var code = ""
  for _ in 0..rng.below(3) {
    if first < helpers {
      code.add("r0 = call helper{rng.between(first, helpers - 1)}(r0)  ")
    }
  }

  last = rng.below([3, 12, 40][rng.below(3)])
  code + "r{last} = add r0, 1  ret r{last}"
}

// The first few functions form a cycle, and go as many calls deep as the first one's argument.
fn recursion(edit rng: Rng) -> Module {
  var source = ""
  (length, helpers) = (rng.between(1, 3), rng.between(1, 5))
  for n in 0..length {
    source.add("fn turn{n}(1) \{ jump_if r0, more  ret 0  more: r0 = sub r0, 1  ")
    source.add("r0 = call turn{(n + 1) % length}(r0)  {helper_calls(edit rng, 0, helpers)} }")
  }

  for n in 0..helpers {
    source.add("fn helper{n}(1) \{ {helper_calls(edit rng, n + 1, helpers)} }")
  }

  assembly.parse(source)
}

test "a recursion's stack grows by no more than the limit at each level" (seed: u32) {
  set_time_limit(120s)
  var rng = random.new(seed)
  before = recursion(edit rng)
  profile = if rng.chance(0.5) { programs.profile(edit rng, before) } else { none }
  limit = rng.below(20)
  after = inliner.inline_calls(before, programs.allowance(edit rng), profile, limit).module

  // Each level has the frame that it had and the limit, and each helper is on top at most once.
  depth = 200
  turns = before.functions.filter(function => function.name.starts_with("turn"))
  var room = after.functions[turns.size..].sum(helper => Int(helper.registers))
  for level in 0..=depth { room += turns[level % turns.size].registers + limit }

  expected = machine.run(before, 0, [depth]).ending
  expect expected is :returned(_)
  expect machine.run(after, 0, [depth], limits: Limits { stack_registers: room }).ending == expected
}
