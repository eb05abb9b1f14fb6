// What inlining may add to a recursion's stack.

import ../assembly
import ../inliner
import ../machine

const summing = `
  fn main(0) {
    r0 = call sum(input)
    ret r0
  }
  fn sum(1) {
    jump_if r0, more
    ret 0
  more:
    r1 = sub r0, 1
    r1 = call sum(r1)
    r2 = call leaf(r0)
    r1 = add r1, r2
    ret r1
  }
  fn leaf(1) { r19 = add r0, 1  ret r19 }
  `

test "a recursion a million deep still returns" {
  set_time_limit(120s)
  before = assembly.parse(summing)
  for module in [before, inliner.inline_calls(before, 100).module] {
    expect machine.run(module, 0, input: [1_000_000]).ending == :returned(500_001_500_000)
  }
}
