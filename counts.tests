import ./assembly

fn check_calls(calls: [List<Count>]) {
  module = assembly.parse(`fn f(0) { ret 0 }  fn g(0) { r0 = call f()  ret r0 }`)
  Profile { functions: calls.map(each => FunctionCounts { calls: each }) }.check(module)
}

test "a profile has to have a count for each call, and no others" {
  expect check_calls([[], [5]]) succeeds
  expect check_calls([[5], []]) fails Mismatch { function: 0 }
  expect check_calls([[], []]) fails Mismatch { function: 1 }
  expect check_calls([[]]) fails Mismatch { function: 1 }
  expect check_calls([[], [5], []]) fails Mismatch { function: 2 }
}
