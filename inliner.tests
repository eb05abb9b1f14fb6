import random
import ./assembly
import ./tests/helpers { module_of_size, story }
import ./tests/profiles
import ./tests/programs

fn inlined(source: Str, allowance: Allowance, rows: [List<Count>]) -> Outcome {
  inline_calls(assembly.parse(source), allowance, profiles.of(rows))
}

// A copy of small adds 3 bytes, and one of large adds 21.
const two_sizes = `
  fn main(1) {
    r0 = call small(r0)
    r0 = call large(r0)
    ret r0
  }
  fn small(1) { r1 = mul r0, r0  ret r1 }
  fn large(1) { r1 = mul r0, r0  r1 = mul r1, r1  r1 = mul r1, r1  ret r1 }
  `

test "calls are ranked by savings per byte, and not by savings or size" {
  expect story(inlined(two_sizes, 21, [[1, 10, 69], [0], [0]]))
    == ["main>small best_score", "main>large over_budget"]
  expect story(inlined(two_sizes, 21, [[1, 10, 71], [0], [0]]))
    == ["main>large best_score", "main>small over_budget"]
}

test "a better call that doesn't fit is passed over, and the decisions have the figures" {
  small = Place { function: 0, instruction: 0 }
  expect inlined(two_sizes, 20, [[1, 1, 1000], [0], [0]]).decisions == [
    Decision {
      reason: :best_score,
      callee: 1,
      origin: small,
      place: small,
      count: 1,
      savings: 9,
      growth: 3,
      bytes_left: 20,
    },
    Decision {
      reason: :over_budget,
      callee: 2,
      origin: Place { function: 0, instruction: 1 },
      place: Place { function: 0, instruction: 2 },
      count: 1000,
      savings: 9000,
      growth: 21,
      bytes_left: 17,
    },
  ]
}

test "no bytes are spent on a call that never runs" {
  expect story(inlined(two_sizes, Int.max_value(), [[1, 0, 1], [0], [0]]))
    == ["main>large best_score", "main>small never_runs"]
}

test "bytes that one copy frees can pay for another" {
  source = `
    fn main(1) { r0 = call square(r0)  r0 = call same(r0)  ret r0 }
    fn square(1) { r1 = mul r0, r0  ret r1 }
    fn same(1) { ret r0 }
    `

  expect story(inlined(source, 0, [[1, 100, 0], [0], [0]]))
    == ["main>same adds_no_bytes", "main>square best_score"]
}

test "a call drops in the ranking when its target grows" {
  source = `
    fn main(1) { r0 = call middle(r0)  r0 = call rival(r0)  ret r0 }
    fn middle(1) { r1 = call leaf(r0)  ret r1 }
    fn rival(1) { r1 = mul r0, r0  ret r1 }
    fn leaf(1) { r1 = mul r0, r0  ret r1 }
    `

  // A copy of middle adds 6 bytes, and then 9, so it scores 9 * 9 / 6, and then 9 * 9 / 9.
  expect story(inlined(source, 99, [[1, 9, 4], [0, 90], [0], [0]]))
    == ["middle>leaf best_score", "main>rival best_score", "main>middle best_score"]
}

test "a copied call is ranked in turn, and takes its runs from the original" {
  source = `
    fn main(1) { r0 = call middle(r0)  ret r0 }
    fn middle(1) { r1 = call leaf(r0)  ret r1 }
    fn leaf(1) { r1 = mul r0, r0  ret r1 }
    `

  outcome = inlined(source, 99, [[1, 100], [0, 2], [0]])
  expect story(outcome)
    == ["main>middle best_score", "main>leaf best_score", "middle>leaf never_runs"]
  expect outcome.decisions[1].origin == Place { function: 1, instruction: 0 }
    and outcome.decisions[1].count == 2
}

const wrap_and_square = `
  fn wrap(1) { r1 = call square(r0)  ret r1 }
  fn square(1) { r1 = mul r0, r0  ret r1 }
  `

test "a tie goes to the older call, wherever it is in the code" {
  main = `fn main(1) { r0 = call wrap(r0)  r0 = call square(r0)  ret r0 }`
  module = module_of_size(main + wrap_and_square, 115)
  outcome = inline_calls(module, 9, profiles.of([[1, 100, 5], [0, 5], [0]]))
  expect story(outcome, [:origin, :count, :savings, :growth]) == [
    "main>wrap best_score origin=0:0 count=100 savings=900 growth=6",
    "main>square best_score origin=0:1 count=5 savings=45 growth=3",
    "main>square over_budget origin=1:0 count=5 savings=45 growth=3",
    "wrap>square never_runs origin=1:0 count=0 savings=0 growth=3",
  ]

  expect outcome.decisions[2].place == Place { function: 0, instruction: 0 }
  expect outcome.module.size == 124
}

test "a copied count rounds down, and the last copy takes what's left" {
  main = `fn main(1) { r0 = call wrap(r0)  r0 = call wrap(r0)  ret r0 }`
  module = module_of_size(main + wrap_and_square, 115)
  outcome = inline_calls(module, 100, profiles.of([[1, 10, 10], [0, 1], [0]]))
  expect story(outcome, [:origin, :count, :bytes_left]) == [
    "main>wrap best_score origin=0:0 count=10 bytes_left=100",
    "main>wrap best_score origin=0:1 count=10 bytes_left=94",
    "main>square best_score origin=1:0 count=1 bytes_left=88",
    "main>square never_runs origin=1:0 count=0 bytes_left=85",
    "wrap>square never_runs origin=1:0 count=0 bytes_left=85",
  ]

  // The call that's left in main is the first copy's.
  expect outcome.decisions[3].place == Place { function: 0, instruction: 0 }
  expect outcome.module.size == 130
}

test "calls that add no bytes go by their savings, and not by the bytes that they free" {
  source = `
    fn main(1) { r0 = call same(r0)  r0 = call zero(5000000000)  r0 = call same(r0)  ret r0 }
    fn same(1) { ret r0 }
    fn zero(1) { ret 0 }
    `

  outcome = inline_calls(module_of_size(source, 109), 0, profiles.of([[1, 2, 1, 3], [0], [0]]))
  expect story(outcome, [:origin, :savings, :growth, :bytes_left]) == [
    "main>same adds_no_bytes origin=0:2 savings=27 growth=-6 bytes_left=0",
    "main>same adds_no_bytes origin=0:0 savings=18 growth=-6 bytes_left=6",
    "main>zero adds_no_bytes origin=0:1 savings=9 growth=-13 bytes_left=12",
  ]

  expect outcome.module.size == 84
}

test "a cycle counts even if it can't run" {
  source = `
    fn main(0) { r0 = call odd(input)  ret r0 }
    fn odd(1) { r1 = call big(r0)  ret r1  r1 = call odd(r0)  ret r1 }
    fn big(1) { r8 = add r0, 1  ret r8 }
    `

  module = module_of_size(source, 112)
  outcome = inline_calls(module, 100, profiles.of([[1, 1], [0, 1, 0], [0]]))
  expect story(outcome) == ["main>odd recursive", "odd>big too_much_stack", "odd>odd recursive"]
  expect outcome.module == module
}

test "no function on a cycle is copied, though others are copied into it" {
  source = `
    fn main(1) { r0 = call even(r0)  r0 = call own(r0)  ret r0 }
    fn even(1) { r0 = call odd(r0)  ret r0 }
    fn odd(1) { r0 = call leaf(r0)  r0 = call even(r0)  ret r0 }
    fn own(1) { r0 = call own(r0)  ret r0 }
    fn leaf(1) { r1 = mul r0, r0  ret r1 }
    `

  expect story(inlined(source, Int.max_value(), [[1, 9, 9], [0, 9], [0, 1, 9], [0, 9], [0]])) == [
    "odd>leaf best_score",
    "main>even recursive",
    "main>own recursive",
    "even>odd recursive",
    "odd>even recursive",
    "own>own recursive",
  ]
}

test "a caller can use the last register, and no more" {
  source = `
    fn main(0, 65530) { r0 = call six()  r0 = call five()  ret r0 }
    fn five(0) { r4 = input  ret r4 }
    fn six(0) { r5 = input  ret r5 }
    `

  outcome = inlined(source, 99, [[1, 9, 1], [0], [0]])
  expect story(outcome) == ["main>five best_score", "main>six too_many_registers"]
  expect outcome.module.functions[0].registers == 65535
}

test "a caller that has every register takes no copy, even one that adds no bytes" {
  source = `fn n(1) { r1 = call f(input, 0, input, 0)  ret r65534 }  fn f(4) { ret 4 }`
  expect story(inlined(source, 99, [[1, 1], [0]])) == ["n>f too_many_registers"]
  expect story(inlined(source.replace("input, 0, input, 0", "r0, r0, r0, r0"), 0, [[1, 1], [0]]))
    == ["n>f too_many_registers"]
}

test "the largest counts are ranked exactly" {
  source = `
    fn main(1) { r0 = call square(r0)  r0 = call square(r0)  r0 = call square(r0)  ret r0 }
    fn square(1) { r1 = mul r0, r0  ret r1 }
    `

  most = Int.max_value()
  expect inlined(source, 99, [[1, most - 1, most, most], [0]]).decisions
      .map(each => each.origin.instruction)
    == [1, 2, 0]
}

test "an empty module stays empty, and another module's counts are refused" {
  expect inlined("", 99, []).module.functions.is_empty()
  expect inlined(two_sizes, 99, [[1, 1], [0], [0]]) fails counts.Mismatch { function: 0 }
  expect inlined(two_sizes, 99, [[1, 1, 1, 1], [0], [0]]) fails counts.Mismatch { function: 0 }
  expect inlined(two_sizes, 99, [[1, 1, 1], [0], [0, 1]]) fails counts.Mismatch { function: 2 }
}

test "without counts, a call in a loop is preferred" {
  module = assembly.parse(`
    fn main(1) {
      r0 = call square(r0)
    top:
      r0 = call square(r0)
      jump top
    }
    fn square(1) { r1 = mul r0, r0  ret r1 }
    `)

  expect inline_calls(module, 3).decisions.map(each => (each.origin.instruction, each.reason))
    == [(1, :best_score), (0, :over_budget)]
}

test "the outcome is the same however the functions are divided among cores" (seed: u32) {
  var rng = random.new(seed)
  module = programs.module(edit rng)
  allowance = programs.allowance(edit rng)
  for size in [0, rng.below(30)] {
    Pruned { module: output, decisions, scores_computed, .. } =
      inline_in_stretches(module, none, allowance, none, default_stack_limit, size)
    expect Outcome { module: output, decisions, scores_computed } == inline_calls(module, allowance)

    exports = programs.exports(edit rng, module)
    expect inline_in_stretches(module, exports, allowance, none, default_stack_limit, size)
      == inline_and_prune(module, exports, allowance)
  }
}

test "arguments are shared however many parameters there are" {
  module = assembly.parse(
    "fn leaf(0) \{ ret 0 }  fn main(1) \{ r0 = call wide({"r0, ".repeat(18)} 7, r0)  ret r0 }"
      + "fn wide(20) \{ r2 = add r2, r17  r17 = r18  ret r19 }"
  )

  // Of the parameters that are read, two are written, and one is given a constant.
  outcome = inline_calls(module, 99)
  expect outcome.decisions.map(each => (each.reason, each.savings)) == [(:adds_no_bytes, 8 + 17)]
  expect outcome.module.functions[1].code.size == 3 + 3 + 1
}

test "an allowance is cut to what the format can hold, to the byte" {
  module = assembly.parse(two_sizes)
  (room, grown) = each((0, 0), (2, 0), (3, 3), (23, 3), (24, 24))
  allowance = each(room, room + 1, Int.max_value())
  outcome = inline_in_stretches(
    module,
    none,
    allowance,
    none,
    default_stack_limit,
    stretches.usual_length,
    module.size + room,
  )
  expect outcome.module.size == module.size + grown
  expect outcome.decisions[0].bytes_left == room
}

test "the format holds one byte less than 4 GiB" {
  module = assembly.parse(two_sizes)
  room = (1 << 32) - 1 - module.size
  expect inline_calls(module, room - 1).decisions[0].bytes_left == room - 1
  allowance = each(room, room + 1, 1 << 32, (1 << 32) + 5, Int.max_value())
  expect inline_calls(module, allowance).decisions.map(made => made.bytes_left) == [room, room - 3]
}

test "unreachable functions take none of the room that the format has" {
  module = assembly.parse(two_sizes + "fn spare(0) \{ ret 0 }")
  room = (1 << 32) - 1 - assembly.parse(two_sizes).size
  expect inline_and_prune(module, [0, 1, 2], Int.max_value()).decisions.map(made => made.bytes_left)
    == [room, room - 3]
}
