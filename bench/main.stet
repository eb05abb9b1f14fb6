// Times the inliner on a typical large module, and on shapes that make a simple inliner quadratic.
// The one argument is roughly how many calls each module has, or for the last two, how many
// instructions. It's 1,000,000 if it's left out. Each module is inlined again with a list that
// exports the functions that nothing calls.

import random
import ../bytecode { Function, Instruction, Module }
import ../encoding
import ../inliner
import ./large_programs

type Scale = Int where 100 <= it <= 10_000_000

table Workload | description: Str {
  typical      | "many small functions, with branches and loops"
  one_caller   | "one function that calls all the others"
  hub          | "a function that's often called, and grows often"
  chain        | "each function calls the next"
  doubling     | "each function calls the next twice"
  temporaries  | "functions with 60,000 temporaries"
  many_locals  | "functions with 60,000 locals and as many branches"
}

fn main() -> u8 {
  calls = requested_scale() else {
    Log.line("usage: bench [CALLS], from 100 to 10,000,000")
    return 2
  }

  for workload in Workload.all {
    module = Module.new(functions_for(workload, calls))
    allowance = 10 * calls
    start = Clock.monotonic()
    outcome = inliner.inline_calls(module, allowance)
    elapsed = Clock.monotonic() - start

    growth = encoding.encode(outcome.module).size - encoding.encode(module).size
    if growth > allowance { panic("{workload.name} grew by {growth} bytes") }
    inlined = outcome.decisions.count(decision => decision.reason.is_inlined)
    Console.print("{workload.name}: {workload.description}")
    Console.print(
      "  {module.size.with_commas()} bytes grew by {growth.with_commas()}, with {inlined.with_commas()} calls inlined and {outcome.scores_computed.with_commas()} scores, in {elapsed.ms()} ms"
    )
    time_with_exports(module, allowance)
  }

  0
}

fn time_with_exports(module: Module, allowance: Size) {
  exports = large_programs.uncalled(module)
  start = Clock.monotonic()
  pruned = inliner.inline_and_prune(module, exports, allowance)
  elapsed = Clock.monotonic() - start

  removed = module.functions.size - pruned.module.functions.size
  Console.print(
    "  with exports, it became {pruned.module.size.with_commas()}, with {removed.with_commas()} functions removed and {pruned.scores_computed.with_commas()} scores, in {elapsed.ms()} ms"
  )
}

fn requested_scale() -> Scale? {
  match Env.args() {
    [] => 1_000_000
    [calls] => Scale.of(try calls.to_int())
    else => none
  }
}

const square = Instruction.compute(:mul, 1, :register(0), :register(0))

fn functions_for(workload: Workload, calls: Scale) -> List<Function> {
  leaf = function([square])
  match workload {
    :typical => typical(calls / 4)
    :one_caller => [function(List.filled_by(calls, n => call(n + 1)))] + List.filled(calls, leaf)
    :hub => [
      function(List.filled(calls / 2, call(1))),
      function(List.filled(calls / 2, call(2))),
      leaf,
    ]
    :chain => List.filled_by(calls, n => function([call(n + 1)])) + [leaf]
    :doubling => List.filled_by(calls / 2, n => function([call(n + 1), call(n + 1)])) + [leaf]
    :temporaries => called_once(calls, temporaries(min(calls, 60_000)))
    :many_locals => called_once(calls, many_locals(min(calls, 60_000)))
  }
}

// Copies of a large function, with about `size` instructions between them, and their one caller.
fn called_once(size: Scale, large: Function) -> List<Function> {
  count = size.ceil_div(large.code.size)
  [function(List.filled_by(count, n => call(n + 1)))] + List.filled(count, large)
}

fn call(callee: Int) -> Instruction { :call(1, u32(callee), [:register(0)]) }

fn function(take body: List<Instruction>, registers: u16 = 2) -> Function {
  Function { name: "", parameters: 1, registers, code: body + [:ret(:register(1))] }
}

// Half of the functions are leaves, and each of the others makes 8 calls to later ones.
fn typical(count: Size) -> List<Function> {
  var rng = random.new(1)
  List.filled_by(count, index => {
    var body = List.filled(rng.between(1, 6), square)
    if index < count / 2 {
      for _ in 0..8 {
        body.push(call(rng.between(index + 1, count - 1)))
        body.push(:compute(:add, u16(rng.between(1, 7)), :register(1), :constant(rng.below(999))))
        if rng.chance(0.2) {
          body.push(:jump_if(:register(1), u32(rng.below(body.size + 2))))
        }
      }
    }

    function(body, 8)
  })
}

fn temporaries(count: Size) -> Function {
  body = List<Instruction>.filled_by(
    count - 1,
    n => :compute(:add, u16(n + 1), :register(u16(n)), :input),
  )
  function(body, u16(count))
}

// Each local is written on only one side of a branch, so all of them have to be followed.
fn many_locals(count: Size) -> Function {
  var body = List<Instruction>()
  for local in 1..count {
    body.push(:jump_if(:input, u32(body.size + 2)))
    body.push(:move(u16(local), :input))
  }

  for local in 1..count { body.push(:output(:register(u16(local)))) }
  function(body, u16(count))
}
