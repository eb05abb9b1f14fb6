// The loops that guessed counts go by.

import ../assembly
import ../bytecode { Module }
import ../counts { Count }
import ../inliner { Decision }
import ../machine

// A copy of `step` adds 10 bytes.
fn with_step(source: Str) -> Module {
  assembly.parse(source + ` fn step(1) { r1 = mul r0, 3  r1 = add r1, 1  ret r1 }`)
}

// Each function's entries, and then its calls' counts.
fn guessed(module: Module) -> List<List<Count>> {
  counts.guess(module).functions.map(function => [function.entries] + function.calls)
}

// Each decision as "function:instruction reason count growth", by the call's place in the input.
fn story(decisions: [Decision]) -> List<Text> {
  decisions.map(made => {
    Decision { reason, origin, count, growth, .. } = made
    "{origin.function}:{origin.instruction} {reason.name} {count} {growth}"
  })
}

const rare_blocks = `
  fn main(0) {
    r0 = call setup()  r1 = input
    again: r0 = call step(r0)  r1 = sub r1, 1  jump_if r1, again
    ret r0
  }
  fn setup(0) {
    jump_if input, x
    a: jump_if input, y
    b: ret r0
    x: r0 = call step(r0)  jump a
    y: r0 = call step(r0)  jump b
  }
  `

test "rare blocks after the ret don't take the allowance from a real loop" {
  module = with_step(rare_blocks)
  expect guessed(module) == [[1, 1, 8], [0, 1, 1], [0]]

  outcome = inliner.inline_calls(module, 10)
  expect story(outcome.decisions)[0] == "0:2 best_score 8 10" and outcome.decisions[0].savings == 72
  expect outcome.decisions[1..].map(made => made.reason) == List.filled(3, :over_budget)
  expect (module.size, outcome.module.size) == (172, 182)
  expect machine.run(outcome.module, 0, input: [0, 0, 1000]).calls == 1
}

test "nor do they if there's a list of exports" {
  pruned = inliner.inline_and_prune(with_step(rare_blocks), [0], 10)
  expect story(pruned.decisions)
    == ["0:2 best_score 8 10", "0:0 last_call 1 -14", "1:3 best_score 1 10", "1:5 last_call 1 -26"]
  expect pruned.module.size == 152
}

test "a way out of a loop isn't part of it, and a rare block that goes back into it is" {
  module = with_step(`
    fn main(0) {
      top: jump_if input, on  r0 = call step(r0)  ret r0
      on: jump_if input, rare
      back: jump_if input, top  ret r0
      rare: r0 = call step(r0)  jump back
    }
    `)

  outcome = inliner.inline_calls(module, 10)
  expect story(outcome.decisions) == ["0:6 best_score 8 10", "0:1 over_budget 1 10"]
  expect (module.size, outcome.module.size) == (115, 125)
}

// CALL stands for a call to `step`.
fn counts_in(body: Str) -> List<Count> {
  module = with_step("fn main(0) \{ {body.replace("CALL", "r0 = call step(r0)")} }")
  counts.guess(module).functions[0].calls
}

test counts_in {
  "top: jump_if input, rare  back: CALL  jump_if input, top  ret r0  rare: CALL  jump back" => [8, 8]
  "ret r0  dead: CALL  jump dead"                                   => [1]
  "jump t  outer: CALL  inner: CALL  jump_if input, inner  t: jump_if input, outer  ret r0" => [8, 64]
  "top: CALL  jump_if input, top  CALL  jump_if input, top  ret r0" => [8, 8]
  "jump_if input, b  a: CALL  b: CALL  jump_if input, a  ret r0"    => [8, 8]
  "top: CALL  jump_if 0, top  ret r0"                               => [8]
  "outer: r0 = input  in: CALL  jump_if input, in  jump_if input, outer  ret r0  jump in" => [64]
}
