import random
import ./assembly
import ./bench/large_programs
import ./tests/plain_counts
import ./tests/profiles
import ./tests/programs

fn check_rows(rows: [List<Count>]) {
  module = assembly.parse(`fn f(0) { ret 0 }  fn g(0) { r0 = call f()  ret r0 }`)
  profiles.of(rows).check(module)
}

test "a profile has to have a count for each call, and no others" {
  expect check_rows([[0], [0, 5]]) succeeds
  expect check_rows([[0, 5], [0]]) fails Mismatch { function: 0 }
  expect check_rows([[0], [0]]) fails Mismatch { function: 1 }
  expect check_rows([[0]]) fails Mismatch { function: 1 }
  expect check_rows([[0], [0, 5], [0]]) fails Mismatch { function: 2 }
}

test "a call in a loop is guessed to run 8 times as often, and so is all that it calls" {
  module = assembly.parse(`
    fn leaf(0) { ret 0 }
    fn middle(0) { r0 = call leaf()  ret 0 }
    fn main(0) {
      r0 = call leaf()
    outer:
      r0 = call leaf()
      jump_if input, outer  // A second way back doesn't make a second loop.
    inner:
      r0 = call middle()
      jump_if input, inner
      jump_if input, outer
      r0 = call middle()
      ret 0
    }
    `)

  expect guess(module).functions == [
    FunctionCounts {},
    FunctionCounts { calls: [65] },
    FunctionCounts { entries: 1, calls: [1, 8, 64, 1] },
  ]
}

test "a recursive cycle counts as a loop, even if nothing calls it" {
  module = assembly.parse(`
    fn ping(0) { r0 = call pong()  ret 0 }
    fn pong(0) { r0 = call ping()  r0 = call leaf()  ret 0 }
    fn leaf(0) { ret 0 }
    `)

  expect guess(module).functions.map(function => function.calls) == [[8], [8, 8], []]
}

test "guesses stop growing along a long chain" {
  var source = "fn f100(0) \{ ret 0 }"
  for n in 0..100 {
    source.add("fn f{n}(0) \{ top: r0 = call f{n + 1}()  jump top }")
  }

  expect guess(assembly.parse(source)).functions[100].calls == [max_guess]
}

test "the guesses are those of the plain version" (seed: u32) {
  var rng = random.new(seed)
  for module in [programs.module(edit rng), large_programs.whole_program(edit rng, 20)] {
    expect guess(module) == plain_counts.guess(module)
  }
}

test "a call can be in more loops than a byte counts" {
  var source = "fn leaf(0) \{ ret 0 }  fn f(0) \{"
  for n in 0..300 { source.add(" top{n}: r0 = call leaf()") }
  for n in reverse 0..300 { source.add(" jump_if input, top{n}") }
  module = assembly.parse(source + " ret 0 }")
  expect guess(module) == plain_counts.guess(module)
}
