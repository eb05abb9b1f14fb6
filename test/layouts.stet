// Times the inliner on large functions whose locals live across branches. The order of their blocks
// mustn't make much difference. Times are only compared with each other, so any machine will do.

import ../bytecode { Function, Instruction, Module }
import ../inliner

const locals = 6000
const max_slowdown = 10

// Other work on the machine can only add time, so the quickest of a few tries is the true one.
const tries = 5

const done = Instruction.ret(:input)

// A module whose first function calls one that has this code.
fn module_of(code: [Instruction]) -> Module {
  Module.new([
    Function { name: "caller", parameters: 0, registers: 1, code: [:call(0, 1, []), done] },
    Function { name: "large", parameters: 0, registers: locals, code: code + [done] },
  ])
}

fn time_of(module: Module) -> Duration {
  start = Clock.monotonic()
  outcome = inliner.inline_calls(module, 0)
  elapsed = Clock.monotonic() - start
  if outcome.decisions[0].reason != :over_budget { panic("the large function wasn't measured") }
  elapsed
}

// The time for code with no jumps back, in which every local has to be followed.
fn yardstick() -> Duration {
  var code = List<Instruction>()
  for local in 0..u16(locals) {
    code.push(:jump_if(:input, u32(code.size + 2)))
    code.push(:move(local, :input))
  }

  for local in 0..u16(locals) { code.push(:output(:register(local))) }
  module = module_of(code)
  var quickest = time_of(module)
  for _ in 1..tries { quickest = min(quickest, time_of(module)) }
  quickest
}

fn expect_quick(name: Str, module: Module, usual: Duration) {
  for _ in 1..tries {
    if time_of(module) <= usual * max_slowdown { return }
  }

  elapsed = time_of(module)
  if elapsed <= usual * max_slowdown { return }
  Log.line("{name} took {elapsed.ms()} ms, where {usual.ms()} ms is usual")
  panic("a function's layout made the inliner slow")
}

// Each step may give up before it sets its local, and go by a stub to shared code that reads them
// all. That code is at the top, and the stubs are at the bottom, from the last.
fn shared_exit_first() -> List<Instruction> {
  var code: List<Instruction> = [:jump(locals + 2)]
  for local in 0..u16(locals) { code.push(:output(:register(local))) }
  code.push(done)
  last_stub = code.size + 3 * locals
  for local in 0..u16(locals) {
    code.push(:jump_if(:input, u32(last_stub - local)))
    code.push(:move(local, :input))
  }

  code + [done] + List.filled(locals, Instruction.jump(1))
}

fn main() {
  usual = yardstick()
  expect_quick("a shared exit at the top", module_of(shared_exit_first()), usual)
}
