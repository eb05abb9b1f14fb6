// Parameters that their functions never read.

import ../assembly
import ../inliner
import ../machine
import ./helpers { Detail, first_function, module_of_size, pruned_story, story }
import ./profiles

const details: List<Detail> = [:origin, :savings, :growth]

test "a call fits once its constant needs no move" {
  module = module_of_size(
    `
      fn main(0) { r0 = input  r0 = call next(1000, r0)  ret r0 }
      fn next(2) { r2 = add r1, 1  ret r2 }
      `,
    77,
  )

  outcome = inliner.inline_calls(module, 0)
  expect story(outcome, details) == ["main>next adds_no_bytes origin=0:1 savings=10 growth=-3"]
  expect outcome.module.size == 74
  expect outcome.module.functions[0]
    == first_function(`fn main(0, 4) { r0 = input  r3 = add r0, 1  r0 = r3  ret r0 }`)
  expect outcome.module.functions[1] == module.functions[1]
}

const three_logs = `
  fn main(0) {
    r0 = input
    r0 = call log(r0, r0)
    r0 = call log(1, r0)
    r0 = call log(5000000000, r0)
    ret r0
  }
  fn log(2) { output r1  output r1  output r1  output r1  ret r1 }
  `

test "calls are ranked by the sizes of the constants that they lose" {
  outcome = inliner.inline_calls(module_of_size(three_logs, 117), 100)
  expect story(outcome, details) == [
    "main>log best_score origin=0:3 savings=10 growth=1",
    "main>log best_score origin=0:1 savings=10 growth=7",
    "main>log best_score origin=0:2 savings=10 growth=8",
  ]
  expect outcome.module.size == 133
}

test "a call that's left keeps all of its arguments" {
  module = module_of_size(three_logs, 117)
  outcome = inliner.inline_calls(module, 7)
  expect story(outcome, details) == [
    "main>log best_score origin=0:3 savings=10 growth=1",
    "main>log over_budget origin=0:1 savings=10 growth=7",
    "main>log over_budget origin=0:2 savings=10 growth=8",
  ]
  expect outcome.decisions.map(made => made.bytes_left) == [7, 6, 6] and outcome.module.size == 118
  expect outcome.module.functions[0].code[..3] == module.functions[0].code[..3]
}

test "a write to an unread parameter goes to the copy's own register" {
  module = module_of_size(
    `
      fn main(0) { r0 = input  r1 = call reset(r0)  output r0  ret r1 }
      fn reset(1) { r0 = 9  ret 1 }
      `,
    73,
  )

  outcome = inliner.inline_calls(module, 0)
  expect story(outcome, details) == ["main>reset adds_no_bytes origin=0:1 savings=9 growth=-2"]
  expect outcome.module.size == 71
  expect outcome.module.functions[0]
    == first_function(`fn main(0) { r0 = input  r2 = 9  r1 = 1  output r0  ret r1 }`)
}

test "a read counts after a write, and in dead code" {
  module = module_of_size(
    `
      fn main(0) { r0 = call late(3)  r0 = call dead(3)  ret r0 }
      fn late(1) { r0 = 9  ret r0 }
      fn dead(1) { ret 1  ret r0 }
      `,
    98,
  )

  outcome = inliner.inline_calls(module, 100)
  expect story(outcome, details) == [
    "main>late best_score origin=0:0 savings=8 growth=5",
    "main>dead best_score origin=0:1 savings=8 growth=10",
  ]
  expect outcome.module.size == 113
  for made in outcome.decisions {
    expect outcome.module.functions[0].code[made.place.instruction] == :move(1, :constant(3))
  }
}

test "a parameter that's passed on is read, even once that call is inlined" {
  module = module_of_size(
    `
      fn main(0) { r0 = call pass(4)  ret r0 }
      fn pass(1) { r1 = call one(r0)  ret r1 }
      fn one(1) { ret 1 }
      `,
    89,
  )

  outcome = inliner.inline_calls(module, 100)
  expect story(outcome, details) == [
    "pass>one adds_no_bytes origin=1:0 savings=9 growth=-7",
    "main>pass best_score origin=0:0 savings=8 growth=5",
  ]
  expect outcome.module.functions[0].code[0] == :move(1, :constant(4)) and outcome.module.size == 87
}

test "a call whose count is 0 is taken once it adds no bytes, and so is a last call" {
  module = module_of_size(
    `
      fn main(0) { r0 = call stub(1, 2)  ret r0 }
      fn stub(2) { output 7  output 8  ret 0 }
      `,
    66,
  )

  profile = profiles.of([[1, 0], [0]])
  outcome = inliner.inline_calls(module, 0, profile)
  expect story(outcome, details) == ["main>stub adds_no_bytes origin=0:0 savings=0 growth=-2"]
  expect outcome.module.size == 64
  pruned = inliner.inline_and_prune(module, [0], 0, profile)
  expect pruned_story(module, pruned, details)
    == ["main>stub last_call origin=0:0 savings=0 growth=-27"]
  expect pruned.module.size == 39
}

test "unread parameters count toward the stack limit" {
  module = module_of_size(
    `
      fn main(0) { r0 = call stub(1, 2)  jump_if r0, again  ret r0  again: r0 = call main()  ret r0 }
      fn stub(2) { ret 0 }
      `,
    81,
  )

  tight = inliner.inline_calls(module, 100, stack_limit: 1)
  expect story(tight, details)[0] == "main>stub too_much_stack origin=0:0 savings=80 growth=-8"
  expect tight.module == module
  roomy = inliner.inline_calls(module, 100, stack_limit: 2)
  expect story(roomy, details)[0] == "main>stub adds_no_bytes origin=0:0 savings=80 growth=-8"
  expect roomy.module.functions[0].registers == 3 and roomy.module.size == 73
  expect tight.decisions[0].count == 8 and roomy.decisions[0].count == 8
}

test "input is still consumed for an unread parameter, and can still run out" {
  module = assembly.parse(`
    fn main(0) { r0 = call third(input, 7, input, input)  ret r0 }
    fn third(4) { ret r2 }
    `)

  outcome = inliner.inline_calls(module, 100)
  expect story(outcome, details) == ["main>third best_score origin=0:0 savings=9 growth=4"]
  expect outcome.module.functions[0]
    == first_function(`fn main(0) { r1 = input  r3 = input  r4 = input  r0 = r3  ret r0 }`)
  expect machine.run(outcome.module, 0, input: [5, 6, 7]).ending == :returned(6)
  expect machine.run(outcome.module, 0, input: [5, 6]).ending == :out_of_input
}

// Two of the smallest constants and one of the next size take as many bytes as three registers.
test "each mix of arguments has its own growth, on both sides of the mask's limit" {
  kinds = ["r0", "input", "1", "1000", "5000000000"]
  move_sizes = [6, 0, 5, 8, 12]
  shared = each(0, 13, 14, 16, 67)
  var source = "fn main(1) \{", expected = List<(i128, Int)>()
  for mix in 0..125 {
    picks = [mix % 5, mix / 5 % 5, mix / 25]
    source.add(" r0 = call f({"r0, ".repeat(shared)} {picks.map(pick => kinds[pick]).join(", ")})")
    savings = 8 + shared + picks.count(pick => pick != 1)
    expected.push((savings, 5 + shared - picks.sum(pick => move_sizes[pick])))
  }

  source.add(" ret r0 }  fn f({shared + 3}) \{")
  for parameter in 0..shared { source.add(" output r{parameter}") }
  module = assembly.parse(source + " ret 0 }")
  outcome = inliner.inline_calls(module, 1_000_000)
  in_order = outcome.decisions.sorted_by(made => made.origin.instruction)
  expect in_order.map(made => (made.savings, made.growth)) == expected
  expect outcome.module.size == module.size + expected.sum(each => each.1)
}
