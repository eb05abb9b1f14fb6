// Why a plan's figures for growth are those of its trees of calls.

part of plan

// Whether each outline's growth is its tree's.
pub spec fn Forest.has_growth_of(self, outlines: [Outline], input: Input) -> Bool {
  opaque
  @trees.size == outlines.size == input.functions.size
    and every function, outline in outlines { outline.has_tree(@trees[function], function, input) }
}

pub spec fn Outline.has_tree(self, nodes: [Node], function: Int, input: Input) -> Bool {
  input.is_tree(nodes, function)
    and input.expands_no_cycle(nodes)
    and @growth == input.growth(nodes)
}

// Whether each function that's kept has a site for each node.
pub spec fn Forest.has_sizes_of(self, sites: Sites, needs: Needs) -> Bool {
  opaque
  every function: u32 {
    if @trees.get(function) is some(nodes) {
      needs.drops(function) or sites.size_of(function) == nodes.size
    }
  }
}

// Whether each site agrees with its node, and its shape has the growth that inlining it would add.
pub spec fn Forest.has_nodes_for(
  self,
  sites: Sites,
  shapes: [Shape],
  outlines: [Outline],
  input: Input,
) -> Bool {
  opaque
  every id: SiteId {
    if sites.at(id) is some(site) {
      @node_at(site.home) is some(node)
        and site.is_node(node)
        and is_priced(site.shape, node, shapes, outlines, input)
    }
  }
}

pub spec fn Forest.node_at(self, id: SiteId) -> Node? {
  nodes = try @trees.get(id.caller)
  nodes.get(id.number)
}

spec fn is_priced(
  shape: u32,
  node: Node,
  shapes: [Shape],
  outlines: [Outline],
  input: Input,
) -> Bool {
  shapes.get(shape) is some(found)
    and found.callee == node.call.callee
    and outlines.get(found.callee) is some(callee)
    and found.growth == input.growth_at(node.call) + callee.growth
}

spec fn initial_forest(input: Input) -> Forest {
  Forest { trees: range_list(0, input.functions.size).map(function => input.roots(function)) }
}

spec fn Forest.after_inlining(self, call: SiteId, callee: u32) -> Forest {
  nodes = @trees.get(call.caller) else return self
  copied = @trees.get(callee) else return self
  Forest { trees: @trees.with_item_at(call.caller, call_trees.grafted(nodes, call.number, copied)) }
}

proof fn starts_with_roots(sites: Sites, outlines: [Outline], sources: Sources, input: Input) {
  functions = sources.module.functions
  shapes = sources.grouping.shapes

  require identical(input, Input { functions, templates: sources.surveyed.templates })
  require sources.grouping.describes(functions, sources.surveyed), sources.surveyed.lists(functions)
  require sites.own.size == sources.surveyed.calls.size, are_initial_sites(sites.own, 0, sources)
  require sites.is_initial(),
    every function in 0..functions.size {
      sites.size_of(function)
        == sources.surveyed.first_calls[function + 1] - sources.surveyed.first_calls[function]
    }

  require outlines.size == functions.size
  require every function, outline in outlines { is_initial_outline(outline, function, sources) }

  forest = initial_forest(input)
  claim forest.has_growth_of(outlines, input), forest.has_nodes_for(sites, shapes, outlines, input)
  claim total_growth(outlines) == 0, forest.has_sizes_of(sites, sources.needs)

  prove every call, site in sites.own {
    forest.node_at(site.home) is some(node)
      and site.is_node(node)
      and is_priced(site.shape, node, shapes, outlines, input)
  } by {
    caller = site.origin.function
    call_graph.calls_of_function(functions, caller)
    found = call_graph.all_calls(functions)[call]
    prove input.calls_of(caller) == call_graph.calls_in(functions[caller].code)
    prove forest.node_at(site.home) == Node { call: found, base: input.registers_of(caller) }
  }
}

// What inlining a call does to the outlines.
spec fn have_grown(outlines: [Outline], before: Plan, id: SiteId) -> Bool {
  call = before.sites.at(id) else return false
  shape = before.shapes.get(call.shape) else return false
  outlines.size == before.outlines.size and every function, was in before.outlines {
    outlines[function].growth == was.growth + (if function == id.caller { shape.growth } else { 0 })
  }
}

proof fn graft_has_growth(before: Plan, id: SiteId, call: Site, outlines: [Outline]) {
  require before.can_inline(id), before.sites.at(id) == call, have_grown(outlines, before, id)

  callee = before.shapes[call.shape].callee
  forest = before.forest.after_inlining(call.home, callee)
  claim forest.has_growth_of(outlines, before.input)

  trees = before.forest.trees
  prove before.forest.node_at(call.home) is some(node)
    and call.is_node(node)
    and is_priced(call.shape, node, before.shapes, before.outlines, before.input)
  call_trees.graft_expands_no_cycle(before.input, trees[id.caller], call.home.number, trees[callee])
  call_trees.graft_keeps_tree(
    before.input,
    trees[id.caller],
    id.caller,
    call.home.number,
    trees[callee],
  )
}

proof fn graft_has_nodes(
  before: Plan,
  id: SiteId,
  call: Site,
  after: Sites,
  shapes: [Shape],
  outlines: [Outline],
) {
  require before.can_inline(id), before.sites.at(id) == call, have_grown(outlines, before, id)

  shape = before.shapes[call.shape]

  require shape.callee != id.caller, not before.needs.drops(shape.callee)
  require after.follows_from(before.sites, id, shape.callee), shapes.size == before.shapes.size
  require every number, was in before.shapes {
    shapes[number].callee == was.callee
      and shapes[number].growth
        == was.growth + (if was.callee == id.caller { shape.growth } else { 0 })
  }

  forest = before.forest.after_inlining(call.home, shape.callee)
  claim forest.has_nodes_for(after, shapes, outlines, before.input)
  claim forest.has_sizes_of(after, before.needs)
}

// A removed function takes what it had grown by with it.
pub proof fn growth_adds_up(planned: Plan, end: Int) {
  require 0 <= end <= planned.outlines.size
  claim planned.growth_between(0, end)
    == total_growth(planned.outlines[..end])
      - removed_bytes(planned.needs.functions().first_items(end))

  if end > 0 { growth_adds_up(planned, end - 1) }
}
