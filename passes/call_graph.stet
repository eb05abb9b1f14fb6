// A module's calls and its cycles, as claims speak of them. Nothing here runs.

import ../bytecode { Function, Instruction, Operand }

pub spec data Found { position: Int, callee: u32, arguments: List<Operand> }

pub spec fn call_count(code: [Instruction]) -> Int {
  code.count(instruction => instruction is :call(_, _, _))
}

pub spec fn calls_in(code: [Instruction]) -> [Found] {
  claim result.size == call_count(code)

  last = code.last() else return []
  earlier = calls_in(code[..code.size - 1])
  :call(_, callee, arguments) = last else return earlier
  earlier + [Found { position: code.size - 1, callee, arguments }]
}

// Calls are numbered in order through the module.
pub spec fn all_calls(functions: [Function]) -> [Found] {
  functions.flat_map(function => calls_in(function.code))
}

pub spec fn first_call(functions: [Function], function: Int) -> Int {
  all_calls(functions[..function.clamp(0, functions.size)]).size
}

pub spec fn Found.is_in(self, code: [Instruction]) -> Bool {
  code.get(@position) is some(:call(_, callee, arguments))
    and callee == @callee
    and arguments == @arguments
}

// Whether each function on the path has a call to the next.
pub spec fn is_path(functions: [Function], path: [u32]) -> Bool {
  every step in 1..path.size {
    functions.get(path[step - 1]) is some(caller) and any instruction in caller.code {
      instruction is :call(_, callee, _) and callee == path[step]
    }
  }
}

pub spec fn is_on_cycle(functions: [Function], function: u32) -> Bool {
  opaque
  any path: List<u32> {
    path.size > 1
      and path[0] == function
      and path[path.size - 1] == function
      and is_path(functions, path)
  }
}

// It's a record so that its path can be of any length.
pub spec data Chain { path: List<u32> }

pub spec fn Chain.leads_to(self, function: Int, functions: [Function], exports: [Int]) -> Bool {
  @path.size > 0
    and exports.has(@path[0])
    and @path[@path.size - 1] == function
    and is_path(functions, @path)
}

// Whether it's an export, or a chain of calls from one reaches it.
pub spec fn is_reached(functions: [Function], exports: [Int], function: Int) -> Bool {
  opaque
  any chain: Chain { chain.leads_to(function, functions, exports) }
}

pub proof fn nth_call(code: [Instruction], nth: Int) {
  require 0 <= nth < call_count(code)
  claim calls_in(code)[nth].is_in(code), call_count(code[..calls_in(code)[nth].position]) == nth

  if nth < call_count(code[..code.size - 1]) { nth_call(code[..code.size - 1], nth) }
}

pub proof fn call_at(code: [Instruction], position: Int) {
  require code.get(position) is some(:call(_, _, _))
  claim calls_in(code).get(call_count(code[..position])) is some(found)
    and found.position == position
    and found.is_in(code)

  if position < code.size - 1 { call_at(code[..code.size - 1], position) }
}

pub proof fn calls_of_function(functions: [Function], function: Int) {
  require 0 <= function < functions.size

  first = first_call(functions, function)
  end = first_call(functions, function + 1)
  claim end == first + call_count(functions[function].code), end <= all_calls(functions).size
  claim all_calls(functions)[first..end] == calls_in(functions[function].code)
}

// In a valid module, each call in the first `count` functions has an argument for each parameter.
pub proof fn calls_have_their_arguments(functions: [Function], count: Int) {
  require bytecode.are_valid(functions), 0 <= count <= functions.size
  claim every call in all_calls(functions[..count]) { call.matches(functions) }

  if count == 0 { return }
  calls_have_their_arguments(functions, count - 1)
  code = functions[count - 1].code
  prove every nth, call in calls_in(code) { call.matches(functions) } by { nth_call(code, nth) }
}

pub spec fn Found.matches(self, functions: [Function]) -> Bool {
  @callee < functions.size and @arguments.size == functions[@callee].parameters
}
