import system { FakeEnv, FakeLog, FakeStdout }
import ../bytecode { Place }

fn run_demo(take arguments: List<Text>) -> (u8, Text) {
  var stdout = FakeStdout.new()
  code = with Console = edit stdout, Log = FakeLog.new(), Env = FakeEnv { arguments } { main() }
  (code, stdout.out.utf8_lossy())
}

test "the demo's program prints the same digits with far fewer calls" {
  (code, printed) = run_demo([])
  expect code == 0
  expect printed.lines().last_items(2) == [
    "before: 437 bytes, 6446 calls, 27474 instructions run, output [1, 2, 4, 5]",
    "after:  302 bytes, 4 calls, 21034 instructions run, output [1, 2, 4, 5]",
  ]
}

test "the allowance can be given, and has to be a count of bytes" {
  expect run_demo(["0"]).1.contains("after:  302 bytes, 4 calls")
  expect run_demo([each("-1", "lots")]) == (2, "")
}

test "with no allowance, the program only changes if there's a list of exports" {
  module = assembly.parse(source)
  before = machine.run(module, 0, input: [radius])
  unlisted = inliner.inline_calls(module, 0, before.profile).module
  expect unlisted.size == 437 and machine.run(unlisted, 0, input: [radius]).calls == 6446

  pruned = inliner.inline_and_prune(module, [0], 0, before.profile)
  after = machine.run(pruned.module, 0, input: [radius])
  expect pruned.module.functions.map(function => function.name) == ["main", "print_digits"]
  expect pruned.module.size == 302 and after.calls == 4 and after.output == before.output

  inlined = pruned.decisions.filter(made => made.reason.is_inlined)
  expect inlined[0] is Decision {
    reason: :last_call,
    callee: 2,
    growth: -37,
    place: Place { function: 1, instruction: 0 },
    ..,
  }

  expect inlined.last()
    is some(Decision { reason: :last_call, callee: 6, count: 0, growth: -27, .. })
}

test "with its default allowance and no list, it makes 5 calls" {
  module = assembly.parse(source)
  inlined = inliner.inline_calls(module, 64, machine.run(module, 0, input: [radius]).profile).module
  expect summary(inlined, machine.run(inlined, 0, input: [radius]))
    == "501 bytes, 5 calls, 21033 instructions run, output [1, 2, 4, 5]"
}
