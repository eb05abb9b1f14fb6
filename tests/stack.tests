// What inlining may add to a recursion's stack.

import random { Rng }
import ../assembly
import ../bytecode { Module }
import ../inliner
import ../machine { Limits }
import ./programs

const summing = `
  fn main(0) {
    r0 = call sum(input)
    ret r0
  }
  fn sum(1) {
    jump_if r0, more
    ret 0
  more:
    r1 = sub r0, 1
    r1 = call sum(r1)
    r2 = call leaf(r0)
    r1 = add r1, r2
    ret r1
  }
  fn leaf(1) { r19 = add r0, 1  ret r19 }
  `

test "a recursion a million deep still returns" {
  set_time_limit(120s)
  before = assembly.parse(summing)
  for module in [before, inliner.inline_calls(before, 100).module] {
    expect machine.run(module, 0, input: [1_000_000]).ending == :returned(500_001_500_000)
  }
}

// A function's last lines, which call some of the helpers from `first` on.
fn helper_calls(edit rng: Rng, first: Int, helpers: Int) -> Text {
  var code = ""
  for _ in 0..rng.below(3) {
    if first < helpers {
      code.add("r0 = call helper{rng.between(first, helpers - 1)}(r0)  ")
    }
  }

  last = rng.below([3, 12, 40][rng.below(3)])
  code + "r{last} = add r0, 1  ret r{last}"
}

// The first few functions form a cycle, and go as many calls deep as the first one's argument.
fn recursion(edit rng: Rng) -> Module {
  var source = ""
  (length, helpers) = (rng.between(1, 3), rng.between(1, 5))
  for n in 0..length {
    source.add("fn turn{n}(1) \{ jump_if r0, more  ret 0  more: r0 = sub r0, 1  ")
    source.add("r0 = call turn{(n + 1) % length}(r0)  {helper_calls(edit rng, 0, helpers)} }")
  }

  for n in 0..helpers {
    source.add("fn helper{n}(1) \{ {helper_calls(edit rng, n + 1, helpers)} }")
  }

  assembly.parse(source)
}

test "a recursion's stack grows by no more than the limit at each level" (seed: u32) {
  set_time_limit(120s)
  var rng = random.new(seed)
  before = recursion(edit rng)
  profile = if rng.chance(0.5) { programs.profile(edit rng, before) } else { none }
  limit = rng.below(20)
  after = inliner.inline_calls(before, programs.allowance(edit rng), profile, limit).module

  // Each level has the frame that it had and the limit, and each helper is on top at most once.
  depth = 200
  turns = before.functions.filter(function => function.name.starts_with("turn"))
  var room = after.functions[turns.size..].sum(helper => Int(helper.registers))
  for level in 0..=depth { room += turns[level % turns.size].registers + limit }

  expected = machine.run(before, 0, [depth]).ending
  expect expected is :returned(_)
  expect machine.run(after, 0, [depth], limits: Limits { stack_registers: room }).ending == expected
}
