// Times the inputs that README.md gives figures for as slow, at a few sizes. The allowance is 0.

import random { Rng }
import ../bytecode { Function, Instruction, Module, Operand }
import ../inliner

const done = Instruction.ret(:constant(0))

const operands: [Operand; 5] = [
  :constant(1),
  :constant(1000),
  :constant(1 << 40),
  :register(0),
  :input,
]

// `main` calls `f` this many times, and `f` makes as many calls that add no bytes. It reads none of
// its parameters. If `is_varied`, each call favors different arguments, so fewer share a score.
fn unread_parameters(edit rng: Rng, parameters: u16, calls: Size, is_varied: Bool) -> Module {
  code = List<Instruction>.filled_by(calls, _ => {
    choices = if is_varied {
      List.filled_by(8, _ => operands[rng.below(5)])
    } else {
      copy operands[..]
    }

    :call(0, 1, List.filled_by(parameters, _ => choices[rng.below(choices.size)]))
  })

  inner = List<Instruction>.filled(calls, :call(0, 2, []))
  Module.new([
    Function { name: "main", parameters: 0, registers: 1, code: code + [done] },
    Function { name: "f", parameters, registers: parameters, code: inner + [done] },
    Function { name: "zero", parameters: 0, registers: 0, code: [done] },
  ])
}

// Short jumps forward alternate with writes to drawn locals, and then each local is read.
fn many_locals(edit rng: Rng, locals: u16, length: Size) -> Module {
  var code = List<Instruction>.filled_by(length - locals, position => if position % 2 == 0 {
    :jump_if(:input, u32(position + rng.between(1, 8)))
  } else {
    :move(u16(rng.below(locals)), :constant(1))
  })

  for local in 0..locals { code.push(:output(:register(local))) }
  Module.new([
    Function { name: "main", parameters: 0, registers: 1, code: [:call(0, 1, []), done] },
    Function { name: "large", parameters: 0, registers: locals, code: code + [done] },
  ])
}

fn time(description: Str, module: Module) {
  start = Clock.monotonic()
  scores = inliner.inline_calls(module, 0).scores_computed
  elapsed = Clock.monotonic() - start
  Console.print(
    "{description}: {module.size.with_commas()} bytes, {scores.with_commas()} scores, {elapsed.ms()} ms"
  )
}

fn main() {
  var rng = random.new(1)
  for (parameters, calls) in [(3, 100_000), (16, 100_000), (70, 100_000), (70, 10_000)] {
    for is_varied in [false, true] {
      time(
        "{parameters} unread parameters, {calls} {if is_varied { "varied" } else { "even" }} calls",
        unread_parameters(edit rng, u16(parameters), calls, is_varied),
      )
    }
  }

  for (locals, length) in [
    (6000, 200_000),
    (6000, 1_000_000),
    (60_000, 200_000),
    (60_000, 1_000_000),
  ] {
    time("{locals} locals, {length} instructions", many_locals(edit rng, u16(locals), length))
  }
}
