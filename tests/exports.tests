// Lists of exports, and the functions that are removed.

import random
import ../assembly
import ../bytecode { Place }
import ../counts { Count, FunctionCounts, Mismatch, Profile }
import ../inliner { Decision, NoSuchFunction, Pruned }
import ./programs

// Each function's entries, and then its calls' counts.
fn profile(numbers: [List<Count>]) -> Profile {
  Profile {
    functions: numbers.map(each => FunctionCounts { entries: each[0], calls: copy each[1..] }),
  }
}

// Each decision as "caller>callee reason count growth bytes_left".
fn story(pruned: Pruned) -> List<Text> {
  pruned.decisions.map(made => {
    Decision { reason, callee, place, count, growth, bytes_left, .. } = made
    "{place.function}>{callee} {reason.name} {count} {growth} {bytes_left}"
  })
}

const squares = `
  fn unused(0) { r0 = call square(3)  r0 = call unused()  ret r0 }
  fn square(1) { r1 = mul r0, r0  ret r1 }
  fn main(0) { r0 = call square(input)  output r0  r0 = call square(7)  ret r0 }
  `

test "an unreachable function is removed, and its bytes can't be spent" {
  module = assembly.parse(squares)
  pruned = inliner.inline_and_prune(module, [2], 8)
  expect pruned.fates == [:unreachable, :kept(0), :kept(1)]
  expect (module.size, pruned.module.size) == (126, 84)
  expect pruned.module == assembly.parse(squares.lines()[1..].join("\n"))
  expect story(pruned) == ["2>1 over_budget 1 9 8", "2>1 over_budget 1 9 8"]
  expect pruned.decisions[1].place == Place { function: 2, instruction: 2 }
}

test "an export is kept though nothing calls it any more" {
  pruned = inliner.inline_and_prune(assembly.parse(squares), each([2, 1, 2], [1, 2]), 100)
  expect story(pruned) == ["2>1 best_score 1 9 100", "2>1 best_score 1 9 91"]
  expect pruned.fates == [:unreachable, :kept(0), :kept(1)] and pruned.module.size == 102
}

test "an empty list leaves nothing, and no list leaves every function under its number" {
  module = assembly.parse(squares)
  nothing = inliner.inline_and_prune(module, [], 100)
  expect nothing.module.functions.is_empty() and nothing.module.size == 8
  expect nothing.decisions.is_empty() and nothing.fates.all(fate => fate == :unreachable)

  everything = inliner.inline_and_prune(module, none, 100)
  expect everything.fates == [:kept(0), :kept(1), :kept(2)] and everything.module.size == 153
  expect everything.module == inliner.inline_calls(module, 100).module
}

test "the first export that's no function's is an error, even if the profile is wrong too" {
  module = assembly.parse(squares)
  number = each(7, 3, -1, 1 << 32, Int.min_value())
  expect inliner.inline_and_prune(module, [2, number, 3], 100) fails NoSuchFunction { number }
  expect inliner.inline_and_prune(module, [number], 100, profile([])) fails NoSuchFunction {
    number,
  }

  expect "{NoSuchFunction { number: 7 }}" == "there's no function 7 to export"
}

test "a profile has the shape of the whole input" {
  module = assembly.parse(squares)
  expect inliner.inline_and_prune(module, [2], 0, profile([[0], [1, 1, 1]])) fails Mismatch {
    function: 0,
  }

  expect inliner.inline_and_prune(module, [2], 0, profile([[0, 0, 0], [0], [1, 1, 1]])).fates[0]
    == :unreachable
}

test "the guess is that the host calls each export once, and nothing else" {
  module = assembly.parse(`
    fn unused(0) { top: r0 = call ping()  jump top }
    fn main(0) { r0 = call ping()  ret r0 }
    fn ping(0) { r0 = call pong()  ret r0 }
    fn pong(0) { r0 = call ping()  ret r0 }
    `)

  (exports, count) = each<(List<Int>, Int)>(([1], 8), ([1, 1], 8), ([1, 2], 16), ([1, 2, 3], 24))
  expect inliner.inline_and_prune(module, exports, 0).decisions.map(made => made.count)
    == [1, count, count]
}

test "with a profile, exporting every function is the same as giving no list" (seed: u32) {
  var rng = random.new(seed)
  module = programs.module(edit rng)
  counted = programs.profile(edit rng, module)
  allowance = programs.allowance(edit rng)
  all = List.filled_by(module.functions.size, index => index)
  pruned = inliner.inline_and_prune(module, all, allowance, counted)
  outcome = inliner.inline_calls(module, allowance, counted)
  expect pruned.module == outcome.module and pruned.decisions == outcome.decisions
}
