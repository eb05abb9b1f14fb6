// The loops that guessed counts go by.

import random { Rng }
import ../assembly
import ../bytecode { Function, Instruction, Module }
import ../counts { Count }
import ../inliner { Outcome }
import ../machine
import ./helpers { Detail, pruned_story, story }
import ./plain_counts

// A copy of `step` adds 10 bytes.
fn with_step(source: Str) -> Module {
  assembly.parse(source + ` fn step(1) { r1 = mul r0, 3  r1 = add r1, 1  ret r1 }`)
}

// Each function's entries, and then its calls' counts.
fn guessed(module: Module) -> List<List<Count>> {
  counts.guess(module).functions.map(function => [function.entries] + function.calls)
}

const details: List<Detail> = [:origin, :count, :growth]

const rare_blocks = `
  fn main(0) {
    r0 = call setup()  r1 = input
    again: r0 = call step(r0)  r1 = sub r1, 1  jump_if r1, again
    ret r0
  }
  fn setup(0) {
    jump_if input, x
    a: jump_if input, y
    b: ret r0
    x: r0 = call step(r0)  jump a
    y: r0 = call step(r0)  jump b
  }
  `

test "rare blocks after the ret don't take the allowance from a real loop" {
  module = with_step(rare_blocks)
  expect guessed(module) == [[1, 1, 8], [0, 1, 1], [0]]

  outcome = inliner.inline_calls(module, 10)
  expect story(outcome, details)[0] == "main>step best_score origin=0:2 count=8 growth=10"
  expect outcome.decisions[0].savings == 72
  expect outcome.decisions[1..].map(made => made.reason) == List.filled(3, :over_budget)
  expect (module.size, outcome.module.size) == (172, 182)
  expect machine.run(outcome.module, 0, input: [0, 0, 1000]).calls == 1
}

test "nor do they if there's a list of exports" {
  module = with_step(rare_blocks)
  pruned = inliner.inline_and_prune(module, [0], 10)
  expect pruned_story(module, pruned, details) == [
    "main>step best_score origin=0:2 count=8 growth=10",
    "main>setup last_call origin=0:0 count=1 growth=-14",
    "main>step best_score origin=1:3 count=1 growth=10",
    "main>step last_call origin=1:5 count=1 growth=-26",
  ]
  expect pruned.module.size == 152
}

test "a way out of a loop isn't part of it, and a rare block that goes back into it is" {
  module = with_step(`
    fn main(0) {
      top: jump_if input, on  r0 = call step(r0)  ret r0
      on: jump_if input, rare
      back: jump_if input, top  ret r0
      rare: r0 = call step(r0)  jump back
    }
    `)

  outcome = inliner.inline_calls(module, 10)
  expect story(outcome, details) == [
    "main>step best_score origin=0:6 count=8 growth=10",
    "main>step over_budget origin=0:1 count=1 growth=10",
  ]
  expect (module.size, outcome.module.size) == (115, 125)
}

// CALL stands for a call to `step`.
fn counts_in(body: Str) -> List<Count> {
  module = with_step("fn main(0) \{ {body.replace("CALL", "r0 = call step(r0)")} }")
  counts.guess(module).functions[0].calls
}

test counts_in {
  "top: jump_if input, rare  back: CALL  jump_if input, top  ret r0  rare: CALL  jump back" => [8, 8]
  "ret r0  dead: CALL  jump dead"                                   => [1]
  "jump t  outer: CALL  inner: CALL  jump_if input, inner  t: jump_if input, outer  ret r0" => [8, 64]
  "top: CALL  jump_if input, top  CALL  jump_if input, top  ret r0" => [8, 8]
  "jump_if input, b  a: CALL  b: CALL  jump_if input, a  ret r0"    => [8, 8]
  "top: CALL  jump_if 0, top  ret r0"                               => [8]
  "outer: r0 = input  in: CALL  jump_if input, in  jump_if input, outer  ret r0  jump in" => [64]
}

test "inside 16 loops, a call in one more ties with one outside it, unless there's a profile" {
  var source = ""
  for n in 0..16 {
    source.add("fn f{n}(0) \{ again: r0 = call f{n + 1}()  jump_if input, again  ret r0 }")
  }

  module = with_step(
    source
      + `fn f16(0) { r0 = call step(r0)  again: r0 = call step(r0)  jump_if input, again  ret r0 }`
  )
  expect module.size == 627 and guessed(module)[16] == [0, 281_474_976_710_656, 281_474_976_710_656]
  expect story(only_inlined(inliner.inline_calls(module, 10)), details)
    == ["f16>step best_score origin=16:0 count=281474976710656 growth=10"]

  var profile = counts.guess(module)
  profile.functions[16].calls[1] *= 8
  expect story(only_inlined(inliner.inline_calls(module, 10, profile)), details)
    == ["f16>step best_score origin=16:1 count=2251799813685248 growth=10"]
}

fn only_inlined(outcome: Outcome) -> Outcome {
  Outcome { ..outcome, decisions: outcome.decisions.filter(made => made.reason.is_inlined) }
}

// ## Drawn functions

const call = Instruction.call(0, 1, [])

// Its jumps go anywhere, or only nearby, which makes deeper nests. Some code can't be reached.
fn tangle(edit rng: Rng) -> List<Instruction> {
  length = rng.between(1, [6, 20, 120][rng.below(3)])
  reach = [3, 8, length][rng.below(3)]
  List<Instruction>.filled_by(length, position => {
    target = u32(rng.between(max(position - reach, 0), min(position + reach / 2, length - 1)))
    match rng.below(if position == length - 1 { 2 } else { 24 }) {
      0 => :ret(:input)
      1 => :jump(target)
      2 => :jump_if(:constant(rng.below(2)), target)
      3..=11 => :jump_if(:input, target)
      else => call
    }
  })
}

// Each of these functions is entered once, and its calls go to the second.
fn module_of(bodies: [List<Instruction>]) -> Module {
  var functions = bodies.map(code => Function { name: "", parameters: 0, registers: 1, code })
  functions.insert(1, Function { name: "", parameters: 0, registers: 0, code: [:ret(:input)] })
  Module.new(functions)
}

fn counts_of(code: List<Instruction>) -> List<Count> {
  counts.guess(module_of([code])).functions[0].calls
}

fn call_positions(code: [Instruction]) -> List<Int> {
  List.filled_by(code.size, position => position).filter(position => code[position] == call)
}

test "a call is guessed to run more than once exactly if it can" (seed: u32) {
  var rng = random.new(seed)
  code = tangle(edit rng)
  flow = plain_counts.flow_of(code)
  can_run_twice =
    call_positions(code).map(at => flow.reached([0])[at] and flow.reached([at + 1])[at])
  expect counts_of(code).map(count => count > 1) == can_run_twice
}

test "the order of the code makes no difference to a call's count" (seed: u32) {
  var rng = random.new(seed)
  code = tangle(edit rng)
  var places = List.filled_by(code.size, nth => u32(1 + 2 * nth))
  rng.shuffle(edit places)

  // Each instruction is followed by a jump to the one that used to come next.
  var moved = List.filled(1 + 2 * code.size, Instruction.jump(places[0]))
  for position, instruction in code {
    moved[places[position]] = instruction
    if instruction.jump_target() is some(old_target) {
      moved[places[position]].retarget(places[old_target])
    }

    if places.get(position + 1) is some(next) { moved[places[position] + 1] = :jump(next) }
  }

  (calls, moved_calls, moved_counts) =
    (call_positions(code), call_positions(moved), counts_of(moved))
  expect counts_of(code) == calls.map(at => {
    moved_counts[moved_calls.find(places[at]) else panic("every call was moved")]
  })
}

test "the guesses for tangled code are those of the plain version" (seed: u32) {
  var rng = random.new(seed)
  module = module_of(List.filled_by(10, _ => tangle(edit rng)))
  expect counts.guess(module) == plain_counts.guess(module)

  exports = [0, rng.below(11)]
  allowance = rng.below(20)
  expect inliner.inline_and_prune(module, exports, allowance)
    == inliner.inline_and_prune(module, exports, allowance, plain_counts.guess(module, exports))
  expect inliner.inline_calls(module, allowance)
    == inliner.inline_calls(module, allowance, plain_counts.guess(module))
}
