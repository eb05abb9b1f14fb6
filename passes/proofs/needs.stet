// Why the search from the exports finds exactly the functions that they reach.

part of needs

// Whether all the functions that this one calls have been found.
spec fn is_visited(needs: [Need], functions: [Function], caller: Int) -> Bool {
  every call in calls_of(functions, caller) { is_found(needs, call.callee) }
}

spec fn is_found(needs: [Need], function: Int) -> Bool {
  needs.get(function) is some(need) and need.standing != :unreachable
}

spec fn calls_of(functions: [Function], caller: Int) -> [Found] {
  opaque
  function = functions.get(caller) else return []
  call_graph.calls_in(function.code)
}

// What's true of each function at every point in the search.
spec fn are_sound(needs: [Need], functions: [Function], exports: [Int]) -> Bool {
  needs.size == functions.size and every function, need in needs {
    need.size == bytecode.function_size(functions[function])
      and need.standing != :inlined
      and (need.standing == :exported) == exports.has(function)
      and (need.standing != :called or need.calls > 0)
      and (need.standing == :unreachable or is_reached(functions, exports, function))
  }
}

proof fn callees_are_listed(surveyed: Survey, functions: [Function], caller: u32) {
  require surveyed.lists(functions), caller < functions.size
  claim surveyed.callees.slice(surveyed.first_calls[caller], surveyed.first_calls[caller + 1])
    == calls_of(functions, caller).map(call => call.callee)
}

proof fn export_is_reached(functions: [Function], exports: [Int], function: u32) {
  require exports.has(function)
  claim is_reached(functions, exports, function)

  prove Chain { path: [function] }.leads_to(function, functions, exports)
}

proof fn callee_is_reached(functions: [Function], exports: [Int], caller: u32, nth: Int) {
  require is_reached(functions, exports, caller), 0 <= nth < calls_of(functions, caller).size

  callee = calls_of(functions, caller)[nth].callee
  claim is_reached(functions, exports, callee)

  call_graph.nth_call(functions[caller].code, nth)
  prove every chain: Chain {
    if chain.leads_to(caller, functions, exports) { is_reached(functions, exports, callee) }
  } by {
    prove Chain { path: chain.path + [callee] }.leads_to(callee, functions, exports)
  }
}

proof fn nothing_else_is_reached(needs: [Need], functions: [Function], exports: [Int]) {
  require every function in exports { is_found(needs, function) }
  require every caller in 0..needs.size {
    not is_found(needs, caller) or is_visited(needs, functions, caller)
  }

  claim every function in 0..functions.size {
    if is_reached(functions, exports, function) { is_found(needs, function) }
  }

  prove every caller, function in functions {
    every position, instruction in function.code {
      if instruction is :call(_, callee, _) and is_found(needs, caller) { is_found(needs, callee) }
    }
  } by {
    call_graph.call_at(function.code, position)
  }

  prove every function in 0..functions.size {
    every chain: Chain {
      if chain.leads_to(function, functions, exports) { is_found(needs, function) }
    }
  } by {
    path_is_found(needs, functions, chain.path, chain.path.size - 1)
  }
}

spec fn are_closed(needs: [Need], functions: [Function]) -> Bool {
  every caller, function in functions {
    every instruction in function.code {
      if instruction is :call(_, callee, _) and is_found(needs, caller) { is_found(needs, callee) }
    }
  }
}

proof fn path_is_found(needs: [Need], functions: [Function], path: [u32], step: Int) {
  require are_closed(needs, functions), is_path(functions, path)
  require 0 <= step < path.size, is_found(needs, path[0])
  claim is_found(needs, path[step])

  if step > 0 { path_is_found(needs, functions, path, step - 1) }
}
