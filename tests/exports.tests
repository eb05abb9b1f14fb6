// Lists of exports, and the functions that are removed.

import random
import ../assembly
import ../bytecode { Module, Place }
import ../counts { Mismatch }
import ../inliner { NoSuchFunction, Reason }
import ../machine
import ./helpers { Detail, module_of_size, pruned_story }
import ./profiles
import ./programs

const details: List<Detail> = [:count, :growth, :bytes_left]

const squares = `
  fn unused(0) { r0 = call square(3)  r0 = call unused()  ret r0 }
  fn square(1) { r1 = mul r0, r0  ret r1 }
  fn main(0) { r0 = call square(input)  output r0  r0 = call square(7)  ret r0 }
  `

test "an unreachable function is removed, and its bytes can't be spent" {
  module = assembly.parse(squares)
  pruned = inliner.inline_and_prune(module, [2], 8)
  expect pruned.fates == [:unreachable, :kept(0), :kept(1)]
  expect (module.size, pruned.module.size) == (126, 84)
  expect pruned.module == assembly.parse(squares.lines()[1..].join("\n"))
  expect pruned_story(module, pruned, details) == [
    "main>square over_budget count=1 growth=9 bytes_left=8",
    "main>square over_budget count=1 growth=9 bytes_left=8",
  ]
  expect pruned.decisions[1].place == Place { function: 2, instruction: 2 }
}

test "a call becomes the last one, and inlining it removes its target" {
  module = assembly.parse(squares)
  pruned = inliner.inline_and_prune(module, [2], 9)
  expect pruned_story(module, pruned, details) == [
    "main>square best_score count=1 growth=9 bytes_left=9",
    "main>square last_call count=1 growth=-22 bytes_left=0",
  ]
  expect pruned.fates == [:unreachable, :inlined, :kept(0)] and pruned.module.size == 71
  run = machine.run(pruned.module, 0, input: [5])
  expect run.output == [25] and run.ending == :returned(49)
  expect Reason.last_call.explanation == "it was the last call to its target, which was removed"
}

test "an export is kept though nothing calls it any more" {
  module = assembly.parse(squares)
  pruned = inliner.inline_and_prune(module, each([2, 1, 2], [1, 2]), 100)
  expect pruned_story(module, pruned, details) == [
    "main>square best_score count=1 growth=9 bytes_left=100",
    "main>square best_score count=1 growth=9 bytes_left=91",
  ]
  expect pruned.fates == [:unreachable, :kept(0), :kept(1)] and pruned.module.size == 102
}

test "an empty list leaves nothing, and no list leaves every function under its number" {
  module = assembly.parse(squares)
  nothing = inliner.inline_and_prune(module, [], 100)
  expect nothing.module.functions.is_empty() and nothing.module.size == 8
  expect nothing.decisions.is_empty() and nothing.fates.all(fate => fate == :unreachable)

  everything = inliner.inline_and_prune(module, none, 100)
  expect everything.fates == [:kept(0), :kept(1), :kept(2)] and everything.module.size == 153
  expect everything.module == inliner.inline_calls(module, 100).module
}

test "the first export that's no function's is an error, even if the profile is wrong too" {
  module = assembly.parse(squares)
  number = each(7, 3, -1, 1 << 32, Int.min_value())
  expect inliner.inline_and_prune(module, [2, number, 3], 100) fails NoSuchFunction { number }
  expect inliner.inline_and_prune(module, [number], 100, profiles.of([])) fails NoSuchFunction {
    number,
  }

  expect "{NoSuchFunction { number: 7 }}" == "there's no function 7 to export"
}

test "a profile has the shape of the whole input" {
  module = assembly.parse(squares)
  expect inliner.inline_and_prune(module, [2], 0, profiles.of([[0], [1, 1, 1]])) fails Mismatch {
    function: 0,
  }

  expect inliner.inline_and_prune(module, [2], 0, profiles.of([[0, 0, 0], [0], [1, 1, 1]])).fates[0]
    == :unreachable
}

test "the guess is that the host calls each export once, and nothing else" {
  module = assembly.parse(`
    fn unused(0) { top: r0 = call ping()  jump top }
    fn main(0) { r0 = call ping()  ret r0 }
    fn ping(0) { r0 = call pong()  ret r0 }
    fn pong(0) { r0 = call ping()  ret r0 }
    `)

  (exports, count) = each<(List<Int>, Int)>(([1], 8), ([1, 1], 8), ([1, 2], 16), ([1, 2, 3], 24))
  expect inliner.inline_and_prune(module, exports, 0).decisions.map(made => made.count)
    == [1, count, count]
}

test "freed bytes go to a call that didn't fit" {
  module = assembly.parse(`
    fn main(0) { r0 = call tiny(input)  r0 = call tiny(input)  r0 = call once(r0)  ret r0 }
    fn tiny(1) { r1 = mul r0, r0  ret r1 }
    fn once(1) { output r0  output r0  output r0  output r0  ret r0 }
    `)

  pruned = inliner.inline_and_prune(module, [0], 0, profiles.of([[1, 100, 100, 1], [0], [0]]))
  expect pruned_story(module, pruned, details) == [
    "main>once last_call count=1 growth=-26 bytes_left=0",
    "main>tiny best_score count=100 growth=9 bytes_left=26",
    "main>tiny last_call count=100 growth=-20 bytes_left=17",
  ]
  expect pruned.decisions.map(made => made.origin.instruction) == [2, 0, 1]
  expect (module.size, pruned.module.size) == (125, 88)
}

test "the README's example gives the answer that it shows" {
  module = assembly.parse(`
    fn main(0) {
      again: r0 = call square(input)  output r0  jump_if r0, again
      r0 = call square(7)  r0 = call report(r0)  ret r0
    }
    fn square(1) { r1 = mul r0, r0  ret r1 }
    fn report(1) { output r0  ret 0 }
    fn unused(0) { ret 0 }
    `)

  pruned = inliner.inline_and_prune(module, [0], 0, profiles.of([[1, 100, 1, 1], [0], [0], [0]]))
  expect pruned_story(module, pruned, [:origin]) == [
    "main>report last_call origin=0:4",
    "main>square best_score origin=0:0",
    "main>square last_call origin=0:3",
  ]

  expect pruned.fates == [:kept(0), :inlined, :inlined, :unreachable]
  expect (module.size, pruned.module.size) == (150, 88)
}

test "a last call waits its turn, and a copy ends its being last" {
  module = assembly.parse(
    `
      fn main(0) { r0 = input  r1 = call check(r0)  r1 = call check(r1)  ret r1 }
      fn check(1) { jump_if r0, fine  r1 = call report()  fine: ret r0 }
      `
      + "fn report(0) \{ {"output -1 ".repeat(50)} ret 0 }"
  )

  pruned = inliner.inline_and_prune(module, [0], 30, profiles.of([[1, 100, 100], [0, 2], [0]]))
  expect pruned_story(module, pruned, details) == [
    "main>check best_score count=100 growth=11 bytes_left=30",
    "main>check last_call count=100 growth=-27 bytes_left=19",
    "main>report over_budget count=1 growth=146 bytes_left=46",
    "main>report over_budget count=1 growth=146 bytes_left=46",
  ]

  expect pruned.fates == [:kept(0), :inlined, :kept(1)]
  expect (module.size, pruned.module.size) == (265, 249)
}

test "a last call that still costs bytes has to fit, and has to run" {
  module = assembly.parse(`
    fn main(0) { r0 = call pick(input)  ret r0 }
    fn pick(1) {
      jump_if r0, a  ret 1
      a: jump_if input, b  ret 2
      b: jump_if input, c  ret 3
      c: jump_if input, d  ret 4
      d: ret 5
    }
    `)

  expect pruned_story(module, inliner.inline_and_prune(module, [0], 7), details)
    == ["main>pick over_budget count=1 growth=8 bytes_left=7"]
  pruned = inliner.inline_and_prune(module, [0], 8)
  expect pruned_story(module, pruned, details)
    == ["main>pick last_call count=1 growth=8 bytes_left=8"]
  expect (module.size, pruned.module.size) == (95, 103)
  unrun = inliner.inline_and_prune(module, [0], 100, profiles.of([[1, 0], [0]]))
  expect pruned_story(module, unrun, details)
    == ["main>pick never_runs count=0 growth=8 bytes_left=100"]
}

fn wrapped() -> Module {
  assembly.parse(
    `
      fn main(0) { r0 = call wrap(input)  ret r0 }
      fn wrap(1) { r1 = call work(r0)  ret r1 }
      `
      + "fn work(1) \{ {"output r0 ".repeat(20)} ret r0 }"
  )
}

test "the host's entries to a function that isn't exported count as 0" {
  module = wrapped()
  pruned = inliner.inline_and_prune(module, [0], 20, profiles.of([[1, 10], [90, 10], [0]]))
  expect pruned_story(module, pruned, details) == [
    "main>wrap last_call count=10 growth=-20 bytes_left=20",
    "main>work last_call count=10 growth=-26 bytes_left=40",
  ]
  expect (module.size, pruned.module.size) == (170, 124)
}

test "an export's entries keep their share of its calls' counts" {
  module = wrapped()
  counted = inliner.inline_and_prune(module, [0, 1], 20, profiles.of([[1, 10], [90, 10], [0]]))
  expect pruned_story(module, counted, details) == [
    "main>wrap best_score count=10 growth=12 bytes_left=20",
    "main>work over_budget count=1 growth=74 bytes_left=8",
    "wrap>work over_budget count=9 growth=74 bytes_left=8",
  ]

  guessed = inliner.inline_and_prune(module, [0, 1], 20)
  expect pruned_story(module, guessed, details) == [
    "main>wrap best_score count=1 growth=12 bytes_left=20",
    "main>work over_budget count=1 growth=74 bytes_left=8",
    "wrap>work over_budget count=1 growth=74 bytes_left=8",
  ]
  expect counted.module.size == 182 and guessed.module == counted.module
}

test "the stack limit holds for a last call" {
  module = assembly.parse(`
    fn main(0) { r0 = call sum(input)  ret r0 }
    fn sum(1) {
      jump_if r0, more  ret 0
      more: r1 = sub r0, 1  r1 = call sum(r1)  r2 = call leaf(r0)  r1 = add r1, r2  ret r1
    }
    fn leaf(1) { r19 = add r0, 1  ret r19 }
    `)

  left = inliner.inline_and_prune(module, [0], 0)
  expect pruned_story(module, left, details)[2]
    == "sum>leaf too_much_stack count=8 growth=-26 bytes_left=0"
  expect left.module == module
  expect pruned_story(module, inliner.inline_and_prune(module, [0, 1], 0), details)[2]
    == "sum>leaf too_much_stack count=16 growth=-26 bytes_left=0"

  pruned = inliner.inline_and_prune(module, [0], 0, stack_limit: 20)
  expect pruned_story(module, pruned, details)[0]
    == "sum>leaf last_call count=8 growth=-26 bytes_left=0"
  expect (module.size, pruned.module.size) == (137, 111)
}

test "the counts in a function that's inlined and never runs are no longer runs of their targets" {
  module = assembly.parse(`
    fn main(0) { r0 = call cold()  r0 = call shared()  ret r0 }
    fn cold(0) { r0 = call shared()  ret r0 }
    fn shared(0) { r0 = call forever()  ret r0 }
    fn forever(0) { r0 = call forever()  ret r0 }
    `)

  // The copy of `shared` has to wait for the bytes of `cold`, and then takes all of its runs.
  pruned =
    inliner.inline_and_prune(module, [0, 2], 0, profiles.of([[1, 0, 1], [99, 99], [0, 50], [0, 0]]))
  expect pruned_story(module, pruned, details).first_items(2) == [
    "main>cold last_call count=0 growth=-23 bytes_left=0",
    "main>shared best_score count=1 growth=6 bytes_left=23",
  ]
  expect pruned_story(module, pruned, details)
    .has("main>forever recursive count=50 growth=6 bytes_left=17")
}

test "a last call's target needn't ever return" {
  source = `
    fn main(0) { output 1  r0 = call echo()  ret r0 }
    fn echo(0) { top: output input  jump top }
    `

  module = module_of_size(source, 63)
  pruned = inliner.inline_and_prune(module, [0], 0)
  expect pruned_story(module, pruned, [:growth]) == ["main>echo last_call growth=-25"]
  expect pruned.module
    == module_of_size(`fn main(0) { output 1  top: output input  jump top  ret r0 }`, 38)
  run = machine.run(each(module, pruned.module), 0, input: [4, 5])
  expect run.output == [1, 4, 5] and run.ending == :out_of_input
}

fn listed_lines(module: Module) -> List<Text> {
  assembly.listing(module).lines().map(line => copy line.trim())
}

fn listed_names(lines: [Text]) -> List<Text> {
  lines.filter_map(line => copy (try line.strip_prefix("fn ")).cut('(').0)
}

test "the numbers after shared names follow the module" {
  module = assembly.parse(`
    fn f#9(0) { r0 = call f#4()  r0 = call g#1()  ret r0 }
    fn g#2(0) { ret 2 }
    fn f#4(0) { ret 3 }
    fn g#1(0) { ret 4 }
    `)

  before = listed_lines(module)
  expect listed_names(before) == ["f#0", "g#1", "f#2", "g#3"]
  expect before[1..3] == ["r0 = call f#2()", "r0 = call g#3()"]

  pruned = inliner.inline_and_prune(module, [0, 2], 0)
  expect pruned.fates == [:kept(0), :unreachable, :kept(1), :inlined]
  after = listed_lines(pruned.module)
  expect listed_names(after) == ["f#0", "f#1"]
  expect after[1..5] == ["r0 = 3", "r0 = 4", "ret r0", "}"]
}

test "with a profile, exporting every function is the same as giving no list" (seed: u32) {
  var rng = random.new(seed)
  module = programs.module(edit rng)
  counted = programs.profile(edit rng, module)
  allowance = programs.allowance(edit rng)
  all = List.filled_by(module.functions.size, index => index)
  pruned = inliner.inline_and_prune(module, all, allowance, counted)
  outcome = inliner.inline_calls(module, allowance, counted)
  expect pruned.module == outcome.module and pruned.decisions == outcome.decisions
}

// A new field in Outcome, or a new failure, would stop a caller like this from compiling.
fn size_without_a_list(input: Module) -> Int fails Mismatch {
  inliner.Outcome { module, decisions: _, scores_computed: _ } = inliner.inline_calls(input, 100)
  module.size
}

expect size_without_a_list(assembly.parse(squares)) == 153
