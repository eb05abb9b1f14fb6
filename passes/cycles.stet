// Finds the recursive cycles among a module's functions.

import graph { Components, Graph }
import ../bytecode { Function }
import ./call_graph { is_on_cycle, is_path }
import ./survey { Survey }

pub data Cycles {
  components: Components,  // Those of the call graph.

  // Whether each function can reach a call to itself. Inlining the others never changes this, since
  // it only shortens paths that no cycle goes along.
  is_recursive: List<Bool>,
}

pub spec fn marks_every_cycle(is_recursive: [Bool], functions: [Function]) -> Bool {
  opaque
  every function: u32 {
    if is_on_cycle(functions, function) { is_recursive.get(function) == true }
  }
}

pub fn Cycles.new(surveyed: Survey) -> Cycles {
  claim result.is_recursive.size == surveyed.first_calls.size - 1
  claim every functions: List<Function> {
    if surveyed.lists(functions) { marks_every_cycle(result.is_recursive, functions) }
  } by {
    layers_find_cycles(surveyed, functions, result.components.labels, result.is_recursive)
  }

  calls = Graph.filled_by(surveyed.first_calls.size - 1, (edit edges, function) => {
    for callee in surveyed.callees_of(function) { edges.add(callee) }
  })

  components = calls.strongly_connected_components()
  is_recursive = find_recursive(surveyed, components.labels)
  Cycles { components, is_recursive }
}

// The graph package doesn't prove its components. It's enough that no call goes to a later one,
// since a call that goes to an earlier one can then never lead back.
fn find_recursive(surveyed: Survey, labels: [u32]) -> List<Bool> {
  claim is_layered(surveyed, labels, result)

  List.filled_by(surveyed.first_calls.size - 1, function => {
    stays_in_component(surveyed.callees_of(function), labels, labels[function])
  })
}

inline fn stays_in_component(callees: [u32], labels: [u32], own: u32) -> Bool {
  claim go_down(callees, labels, own, result)

  var latest = -1
  for callee in callees { latest = max(latest, labels[callee]) }
  if latest > own { panic("a component comes after those that it calls") }
  latest == own
}

spec fn go_down(callees: [u32], labels: [u32], own: u32, may_stay: Bool) -> Bool {
  every callee in callees {
    callee < labels.size and labels[callee] < own + Int(may_stay)
  }
}

spec fn is_layered(surveyed: Survey, labels: [u32], is_recursive: [Bool]) -> Bool {
  is_recursive.size == surveyed.first_calls.size - 1 and every function, may_stay in is_recursive {
    function < labels.size
      and surveyed.callees.slice(surveyed.first_calls[function], surveyed.first_calls[function + 1])
        is some(callees)
      and go_down(callees, labels, labels[function], may_stay)
  }
}

proof fn layers_find_cycles(
  surveyed: Survey,
  functions: [Function],
  labels: [u32],
  is_recursive: [Bool],
) {
  require surveyed.lists(functions), is_layered(surveyed, labels, is_recursive)
  claim marks_every_cycle(is_recursive, functions)

  prove every caller, function in functions {
    every position, instruction in function.code {
      if instruction is :call(_, callee, _) {
        caller < labels.size
          and callee < labels.size
          and labels[callee] < labels[caller] + Int(is_recursive[caller])
      }
    }
  } by {
    call_graph.calls_of_function(functions, caller)
    call_graph.call_at(function.code, position)
  }

  prove every path: List<u32> {
    if is_path(functions, path) {
      every step in 1..path.size {
        path[0] < min(labels.size, functions.size)
          and path[step] < labels.size
          and labels[path[step]] < labels[path[0]] + Int(is_recursive[path[0]])
      }
    }
  }
}
