import ./assembly

fn run_source(source: Str, input: [Int] = [], limits: Limits = Limits { steps: 999 }) -> Run {
  run(assembly.parse(source), 0, [], input, limits)
}

test apply {
  :add, Int.max_value(), 1  => Int.min_value()
  :sub, 2, 5                => -3
  :mul, 1 << 62, 4          => 0
  :div, -7, 2               => -3
  :div, Int.min_value(), -1 => Int.min_value()
  :rem, -7, 2               => -1
  :rem, Int.min_value(), -1 => 0
  :less, 1, 1               => 0
  :less, 0, 1               => 1
  :equal, 1, 1              => 1
}

test "a recursive function runs, and its calls are counted" {
  module = assembly.parse(`
    fn main(1) {
      r0 = call factorial(r0)
      ret r0
    }
    fn factorial(1) {
      jump_if r0, more
      ret 1
    more:
      r1 = sub r0, 1
      r1 = call factorial(r1)
      r1 = mul r0, r1
      ret r1
    }
    `)

  expect run(module, 0, [5]) == Run {
    ending: :returned(120),
    output: [],
    steps: 29,
    calls: 6,
    profile: Profile {
      functions: [FunctionCounts { entries: 1, calls: [1] }, FunctionCounts { calls: [5] }],
    },
  }
}

test "operands and arguments are evaluated from left to right" {
  source = `
    fn main(0) {
      r0 = sub input, input
      output r0
      r0 = call second(input, input)
      ret r0
    }
    fn second(2) { ret r1 }
    `

  ran = run_source(source, [10, 3, 4, 5])
  expect ran.output == [7] and ran.ending == :returned(5)
}

test "each call starts with locals of 0, and can't change its caller's registers" {
  source = `
    fn main(0) {
      r0 = 7
      r1 = call bump(r0)
      r1 = call bump(r0)
      output r0
      ret r1
    }
    fn bump(1) {
      r0 = 0
      r1 = add r1, 1
      ret r1
    }
    `

  ran = run_source(source)
  expect ran.output == [7] and ran.ending == :returned(1)
}

test "a run that stops early says why, and keeps its output" {
  trapped = run_source(`fn f(0) { output 1  r0 = rem 1, 0  ret 0 }`)
  expect trapped.ending == :divided_by_zero and trapped.output == [1]
  expect run_source(`fn f(0) { ret input }`).ending == :out_of_input

  limits = Limits { steps: 100, stack_registers: 10 }
  expect run_source(`fn f(0) { top: jump top }`, limits: limits).ending == :out_of_steps
  expect run_source(`fn f(0) { r0 = call f()  ret 0 }`, limits: limits).ending == :out_of_stack
}

test "a run may use all that its limits allow, and no more" {
  // It takes 3 steps, and 5 registers while g is running.
  source = `fn f(0, 2) { r0 = call g()  ret r0 }  fn g(0, 3) { ret 7 }`
  expect run_source(source, limits: Limits { steps: 3, stack_registers: 5 }).ending == :returned(7)
  expect run_source(source, limits: Limits { steps: 2 }).ending == :out_of_steps
  expect run_source(source, limits: Limits { stack_registers: 4 }).ending == :out_of_stack
}
