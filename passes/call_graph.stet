// Which functions call which.

import graph { Graph }
import ../bytecode { Module }

// A function's successors are the targets of its calls, in order.
pub fn of(module: Module) -> Graph {
  Graph.of(module.functions, (edit edges, function) => {
    for instruction in function.code {
      if instruction is :call(_, callee, _) { edges.add(callee) }
    }
  })
}

// Whether each function can reach a call to itself. Inlining the others never changes this, since
// it only shortens paths that no cycle goes along.
pub fn find_recursive(module: Module) -> List<Bool> {
  calls = of(module)
  components = calls.strongly_connected_components()
  List.filled_by(calls.node_count, function => calls.is_on_cycle(components, function))
}
