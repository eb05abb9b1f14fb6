// Inlines modules far larger and deeper than generated tests reach, and runs the results.

import ../assembly
import ../encoding
import ../inliner { Outcome, Reason }
import ../machine

fn checked(name: Str, source: Str, allowance: Int) -> Outcome {
  module = assembly.parse(source)
  before = machine.run(module, 0, [3])
  outcome = inliner.inline_calls(module, allowance, before.profile)

  bytes = encoding.encode(outcome.module)
  if bytes.size > encoding.encode(module).size + allowance { panic("{name} grew too much") }
  after = machine.run(encoding.decode(bytes), 0, [3])
  if before.ending is not :returned(_) or after.ending != before.ending { panic("{name} changed") }
  Console.print("{name}: {before.calls} calls became {after.calls}")

  // The same, if only the first function is exported.
  pruned = inliner.inline_and_prune(module, [0], allowance, before.profile)
  pruned_bytes = encoding.encode(pruned.module)
  if pruned_bytes.size > module.size + allowance { panic("{name} grew too much with a list") }
  pruned_run = machine.run(encoding.decode(pruned_bytes), 0, [3])
  if pruned_run.ending != before.ending { panic("{name} changed with a list") }
  Console.print("{name}: {module.functions.size} functions became {pruned.module.functions.size}")
  outcome
}

fn expect_reason(outcome: Outcome, reason: Reason) {
  if not outcome.decisions.any(each => each.reason == reason) { panic("no call is {reason.name}") }
}

// Each of `depth` functions has this body, in which NEXT is the next function.
fn chain(depth: Size, body: Str) -> Text {
  var source = ""
  for n in 0..depth {
    source.add("fn f{n}(1) \{ {body.replace("NEXT", "f{n + 1}")} }\n")
  }

  source + "fn f{depth}(1) \{ r0 = add r0, 1  ret r0 }"
}

// As many unread parameters as a copy has registers for, given constants of each size.
fn check_unread_parameters() {
  var source = "fn main(1) \{"
  for constant in [1, 1000, 1 << 40] {
    source.add(" r0 = call last({"{constant}, ".repeat(65_533)} r0)")
  }

  outcome = checked("unread", source + " ret r0 }  fn last(65534) \{ ret r65533 }", 0)
  if outcome.decisions.map(each => (each.savings, each.growth))
      != [2, 5, 9].map(size => (i128(8 + 65_534), -6 - 65_533 * size)) {
    panic("unread has the wrong figures")
  }

  if outcome.module.functions[0].code.size != 3 + 1 { panic("unread still has moves") }
}

// Each loop starts with a call. Looking for the loops at every depth would take hours.
fn check_deep_nesting() {
  depth = 300_000
  var source = "fn leaf(0) \{ ret 0 }  fn main(0) \{"
  for n in 0..depth { source.add(" top{n}: r0 = call leaf()") }
  for n in reverse 0..depth { source.add(" jump_if input, top{n}") }
  outcome = inliner.inline_calls(assembly.parse(source + " ret 0 }"), 0)
  if outcome.decisions.size != depth
      or outcome.decisions.any(each => each.count != 8.pow(min(each.origin.instruction + 1, 16))) {
    panic("nested loops have the wrong counts")
  }
}

fn main() {
  // Copies nest until they've used every register.
  deep = checked("deep", chain(100_000, "r0 = call NEXT(r0)  r0 = mul r0, 3  ret r0"), 1 << 30)
  expect_reason(deep, :too_many_registers)
  if deep.module.functions[0].registers != 65_535 { panic("deep stopped early") }

  // Inlining all of this would take two million copies.
  twice = "r0 = call NEXT(r0)  r0 = call NEXT(r0)  ret r0"
  expect_reason(checked("doubling", chain(20, twice), 2_000_000), :over_budget)

  // More copies than there are registers go into one caller.
  wide = checked("wide", chain(1, "r0 = call NEXT(r0) ".repeat(200_000) + "ret r0"), 1 << 30)
  if not wide.decisions.all(each => each.reason.is_inlined) { panic("wide still has a call") }

  // A cycle of 100,000 functions, each of which has the stack for one of its helpers.
  var ring = `fn start(1) { r0 = call f0(300000)  ret r0 }`
  turn = "jump_if r0, more  ret 0  more: r0 = sub r0, 1  r0 = call NEXT(r0)"
  ring.add(
    chain(100_000, "{turn}  r0 = call nine(r0)  r0 = call eight(r0)  ret r0")
      .replace("call f100000(", "call f0(")
  )
  ring.add(`fn eight(1) { r7 = add r0, 1  ret r7 }  fn nine(1) { r8 = add r0, 1  ret r8 }`)
  limited = checked("ring", ring, 1 << 30)
  expect_reason(limited, :too_much_stack)
  if not limited.module.functions[1..100_001].all(each => each.registers == 1 + 8) {
    panic("ring has the wrong registers")
  }

  check_unread_parameters()
  check_deep_nesting()
}
