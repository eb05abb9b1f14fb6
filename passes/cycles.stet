// Finds the recursive cycles among a module's functions.

import graph { Components, Graph }
import ./survey { Survey }

pub data Cycles {
  components: Components,  // Those of the call graph.

  // Whether each function can reach a call to itself. Inlining the others never changes this, since
  // it only shortens paths that no cycle goes along.
  is_recursive: List<Bool>,
}

pub fn Cycles.new(surveyed: Survey) -> Cycles {
  calls = Graph.filled_by(surveyed.first_calls.size - 1, (edit edges, function) => {
    for callee in surveyed.callees_of(function) { edges.add(callee) }
  })

  components = calls.strongly_connected_components()
  is_recursive =
    List.filled_by(calls.node_count, function => calls.is_on_cycle(components, function))
  Cycles { components, is_recursive }
}
