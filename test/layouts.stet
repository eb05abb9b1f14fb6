// Times the inliner on large functions whose locals live across branches. The order of their blocks
// mustn't make much difference. Times are only compared with each other, so any machine will do.

import random { Rng }
import ../bytecode { Function, Instruction, Module }
import ../inliner

const locals = 6000
const max_slowdown = 10

// Other work on the machine can only add time, so the quickest of a few tries is the true one.
const tries = 5

const done = Instruction.ret(:input)

// A module whose first function calls one that has this code.
fn module_of(code: [Instruction]) -> Module {
  Module.new([
    Function { name: "caller", parameters: 0, registers: 1, code: [:call(0, 1, []), done] },
    Function { name: "large", parameters: 0, registers: locals, code: code + [done] },
  ])
}

fn time_of(module: Module) -> Duration {
  start = Clock.monotonic()
  outcome = inliner.inline_calls(module, 0)
  elapsed = Clock.monotonic() - start
  if outcome.decisions[0].reason != :over_budget { panic("the large function wasn't measured") }
  elapsed
}

// The time for code with no jumps back, in which every local has to be followed.
fn yardstick() -> Duration {
  var code = List<Instruction>()
  for local in 0..u16(locals) {
    code.push(:jump_if(:input, u32(code.size + 2)))
    code.push(:move(local, :input))
  }

  for local in 0..u16(locals) { code.push(:output(:register(local))) }
  module = module_of(code)
  var quickest = time_of(module)
  for _ in 1..tries { quickest = min(quickest, time_of(module)) }
  quickest
}

fn expect_quick(name: Str, module: Module, usual: Duration) {
  for _ in 1..tries {
    if time_of(module) <= usual * max_slowdown { return }
  }

  elapsed = time_of(module)
  if elapsed <= usual * max_slowdown { return }
  Log.line("{name} took {elapsed.ms()} ms, where {usual.ms()} ms is usual")
  panic("a function's layout made the inliner slow")
}

// Each step may give up before it sets its local, and go by a stub to shared code that reads them
// all. That code is at the top, and the stubs are at the bottom, from the last.
fn shared_exit_first() -> List<Instruction> {
  var code: List<Instruction> = [:jump(locals + 2)]
  for local in 0..u16(locals) { code.push(:output(:register(local))) }
  code.push(done)
  last_stub = code.size + 3 * locals
  for local in 0..u16(locals) {
    code.push(:jump_if(:input, u32(last_stub - local)))
    code.push(:move(local, :input))
  }

  code + [done] + List.filled(locals, Instruction.jump(1))
}

// ## Drawn functions

// A block ends with a jump or a ret, and its jumps go to the numbers of blocks.
type Block = List<Instruction>

// There are three sections, each with a block for every local. A step may leave by its stub before
// it sets its local, and the readers then read them all. The last block returns.
const steps = 0
const stubs = locals
const readers = 2 * locals
const last_block = 3 * locals

fn drawn_blocks(edit rng: Rng) -> List<Block> {
  stub_kind = rng.below(4)
  after_steps = [readers, last_block, steps][rng.below(3)]
  after_readers = [last_block, steps][rng.below(2)]
  List<Block>.filled_by(last_block + 1, block => {
    nth = block % locals
    is_last = nth == locals - 1
    match block / locals {
      0 => [
        :jump_if(:input, u32(stubs + nth)),
        :move(u16(nth), :input),
        :jump(u32(if is_last { after_steps } else { block + 1 })),
      ]
      1 => [:jump(u32([readers, readers + nth, block + 1, steps][stub_kind]))]
      2 => [
        :output(:register(u16(nth))),
        :jump(u32(if is_last { after_readers } else { block + 1 })),
      ]
      else => [done]
    }
  })
}

// The sections go in any order, and each runs forward, backward or at random.
fn drawn_order(edit rng: Rng) -> List<Int> {
  var sections: List<Int> = [steps, stubs, readers], order = List<Int>()
  rng.shuffle(edit sections)
  for first in sections {
    var section = List.filled_by(locals, nth => first + nth)
    match rng.below(3) {
      0 => section.reverse()
      1 => rng.shuffle(edit section)
      else => {}
    }

    order.append(section)
  }

  order + [last_block]
}

fn laid_out(blocks: [Block], order: [Int]) -> List<Instruction> {
  var code: List<Instruction> = [:jump(steps)], starts = List.filled(blocks.size, u32(0))
  for block in order {
    starts[block] = u32(code.size)
    code.extend(blocks[block])
  }

  for edit instruction in code {
    if instruction.jump_target() is some(block) { instruction.retarget(starts[block]) }
  }

  code
}

fn growth_of(module: Module) -> Int { inliner.inline_calls(module, 0).decisions[0].growth }

fn main() {
  usual = yardstick()
  for seed in 0..40 {
    var rng = random.new(seed)
    blocks = drawn_blocks(edit rng)
    module = module_of(laid_out(blocks, drawn_order(edit rng)))
    expect_quick("seed {seed}", module, usual)

    in_order = module_of(laid_out(blocks, List.filled_by(blocks.size, block => block)))
    if growth_of(module) != growth_of(in_order) { panic("a layout changed the size of a copy") }
  }

  expect_quick("a shared exit at the top", module_of(shared_exit_first()), usual)
}
