// Runs a small program to count its calls, inlines it within an allowance, and runs it again.
// Only its `main` is exported. The one argument is the allowance in bytes, which is 64 if it's left
// out.

import ../assembly
import ../bytecode { Module }
import ../inliner { Allowance, Decision, Fate }
import ../machine { Run }

const source: Str = embed "circle.rbc"
const radius = 20

fn main() -> u8 {
  allowance = requested_allowance() else {
    Log.line("usage: demo [ALLOWANCE_IN_BYTES]")
    return 2
  }

  module = assembly.parse(source)
  entry = module.find("main") else panic("the program has a main")
  before = machine.run(module, entry, input: [radius])
  outcome = inliner.inline_and_prune(module, [entry], allowance, before.profile)
  :kept(new_entry) = outcome.fates[entry] else panic("an export is kept")
  after = machine.run(outcome.module, new_entry, input: [radius])

  Console.print(assembly.listing(outcome.module))
  for decision in outcome.decisions { Console.print(describe(module, decision)) }
  Console.print("")
  for index, fate in outcome.fates {
    Console.print("{module.functions[index].name} {describe_fate(fate)}")
  }

  Console.print("\nbefore: {summary(module, before)}")
  Console.print("after:  {summary(outcome.module, after)}")
  0
}

fn requested_allowance() -> Allowance? {
  match Env.args() {
    [] => 64
    [bytes] => Allowance.of(try bytes.to_int())
    else => none
  }
}

fn describe(module: Module, decision: Decision) -> Text {
  Decision { reason, callee, place, count, growth, .. } = decision
  verb = if reason.is_inlined { "inlined" } else { "left   " }
  call = "{module.functions[callee].name} in {module.functions[place.function].name}"
  figures = "{count.with_noun("run", "runs")}, {growth} bytes"
  "{verb} {call.pad_end(28)} {figures.pad_start(20)}: {reason.explanation}"
}

fn describe_fate(fate: Fate) -> Text {
  match fate {
    :kept(number) => "is now function {number}"
    :unreachable => "was removed as unreachable"
    :inlined => "was inlined and removed"
  }
}

fn summary(module: Module, run: Run) -> Text {
  "{module.size} bytes, {run.calls} calls, {run.steps} instructions run, output {run.output}"
}
