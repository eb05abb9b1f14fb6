// How often each call in a module is made.

pub module

import ./bytecode { Function, Module }

pub type Count = Int where it >= 0

// `entries` is how often the host calls the function from outside the module. `calls` has a count
// for each of the function's call instructions, in order.
pub data FunctionCounts { entries: Count = 0, calls: List<Count> = [] }

// It has the counts for each of a module's functions, in order.
pub data Profile { functions: List<FunctionCounts> }

// A profile doesn't belong to the module. `function` is the first position at which they differ.
pub data Mismatch { function: Size }

Mismatch is Shown {
  fn text(self) -> Text {
    "the call counts don't match the module at function {@function}"
  }
}

pub fn Profile.check(self, module: Module) fails Mismatch {
  for index, function in module.functions {
    counts = @functions.get(index) else fail Mismatch { function: index }
    if counts.calls.size != count_calls(function) { fail Mismatch { function: index } }
  }

  if @functions.size > module.functions.size { fail Mismatch { function: module.functions.size } }
}

fn count_calls(function: Function) -> Int {
  function.code.count(instruction => instruction is :call(_, _, _))
}
