// Why a plan's figures for growth are those of its trees of calls.

part of plan

// Whether each outline's growth is its tree's, and its first sites are its function's own calls.
pub spec fn Forest.has_growth_of(self, outlines: [Outline], input: Input) -> Bool {
  opaque
  @trees.size == outlines.size == input.functions.size
    and every function, outline in outlines { outline.has_tree(@trees[function], function, input) }
}

pub spec fn Outline.has_tree(self, nodes: [Node], function: Int, input: Input) -> Bool {
  input.is_tree(nodes, function)
    and input.expands_no_cycle(nodes)
    and @growth == input.growth(nodes)
    and @site_count == nodes.size
    and every nth in 0..input.calls_of(function).size {
      @newest.listed.get(nth) == call_graph.first_call(input.functions, function) + nth
    }
}

// Whether each site agrees with its node, and its shape has the growth that inlining it would add.
pub spec fn Forest.has_nodes_for(
  self,
  sites: [Site],
  shapes: [Shape],
  outlines: [Outline],
  input: Input,
) -> Bool {
  opaque
  every site in sites {
    @node_at(site.home) is some(node)
      and site.is_node(node)
      and is_priced(site.shape, node, shapes, outlines, input)
  }
}

pub spec fn Forest.node_at(self, home: Home) -> Node? {
  nodes = try @trees.get(home.function)
  nodes.get(home.number)
}

pub spec fn Site.is_node(self, node: Node) -> Bool {
  @origin.instruction == node.call.position
    and @base == node.base
    and if @inner is some(inner) { node.inner == Int(inner) } else { node.inner is none }
}

spec fn is_priced(
  shape: u32,
  node: Node,
  shapes: [Shape],
  outlines: [Outline],
  input: Input,
) -> Bool {
  shapes.get(shape) is some(found)
    and found.callee == node.call.callee
    and outlines.get(found.callee) is some(callee)
    and found.growth == input.growth_at(node.call) + callee.growth
}

spec fn initial_forest(input: Input) -> Forest {
  Forest { trees: range_list(0, input.functions.size).map(function => input.roots(function)) }
}

spec fn Forest.after_inlining(self, call: Home, callee: u32) -> Forest {
  nodes = @trees.get(call.function) else return self
  copied = @trees.get(callee) else return self
  Forest {
    trees: @trees.with_item_at(call.function, call_trees.grafted(nodes, call.number, copied)),
  }
}

proof fn starts_with_roots(sites: [Site], outlines: [Outline], sources: Sources, input: Input) {
  functions = sources.module.functions
  shapes = sources.grouping.shapes

  require identical(input, Input { functions, templates: sources.surveyed.templates })
  require sources.grouping.describes(functions, sources.surveyed), sources.surveyed.lists(functions)
  require sites.size == sources.surveyed.calls.size, are_initial_sites(sites, 0, sources)
  require outlines.size == functions.size
  require every function, outline in outlines { is_initial_outline(outline, function, sources) }

  forest = initial_forest(input)
  claim forest.has_growth_of(outlines, input), forest.has_nodes_for(sites, shapes, outlines, input)
  claim total_growth(outlines) == 0

  prove every function, outline in outlines {
    outline.has_tree(forest.trees[function], function, input)
  }

  prove every call, site in sites {
    forest.node_at(site.home) is some(node)
      and site.is_node(node)
      and is_priced(site.shape, node, shapes, outlines, input)
  } by {
    prove is_initial_site(site, call, sources)
    caller = site.origin.function
    call_graph.calls_of_function(functions, caller)
    found = call_graph.all_calls(functions)[call]
    prove input.calls_of(caller) == call_graph.calls_in(functions[caller].code)
    prove input.calls_of(caller).get(site.home.number) == found
    prove forest.node_at(site.home) == Node { call: found, base: input.registers_of(caller) }
    prove shapes.get(site.shape) is some(shape) and shape.is_shape_of(found, input.templates)
    prove shapes[site.shape].growth == input.growth_at(found)
  }
}

// What inlining a call does to the outlines.
spec fn have_grown(outlines: [Outline], before: Plan, id: SiteId) -> Bool {
  call = before.sites.get(id.index) else return false
  shape = before.shapes.get(call.shape) else return false
  callee = before.outlines.get(shape.callee) else return false
  outlines.size == before.outlines.size and every function, was in before.outlines {
    now = outlines[function]
    was.newest.listed.is_prefix_of(now.newest.listed)
      and now.growth == was.growth + (if function == id.caller { shape.growth } else { 0 })
      and now.site_count
        == was.site_count + (if function == id.caller { callee.site_count } else { 0 })
  }
}

proof fn graft_has_growth(before: Plan, id: SiteId, outlines: [Outline]) {
  require before.can_inline(id), have_grown(outlines, before, id)

  call = before.sites[id.index]
  callee = before.shapes[call.shape].callee
  forest = before.forest.after_inlining(call.home, callee)
  claim forest.has_growth_of(outlines, before.input)

  trees = before.forest.trees
  prove before.forest.node_at(call.home) is some(node)
    and call.is_node(node)
    and is_priced(call.shape, node, before.shapes, before.outlines, before.input)
  call_trees.graft_expands_no_cycle(before.input, trees[id.caller], call.home.number, trees[callee])
  call_trees.graft_keeps_tree(
    before.input,
    trees[id.caller],
    id.caller,
    call.home.number,
    trees[callee],
  )
}

proof fn graft_has_nodes(
  before: Plan,
  id: SiteId,
  sites: [Site],
  shapes: [Shape],
  outlines: [Outline],
) {
  require before.can_inline(id), have_grown(outlines, before, id)

  call = before.sites[id.index]
  shape = before.shapes[call.shape]
  first = before.sites.size
  copied = before.outlines[shape.callee].newest.listed
  copying = Copying { call, caller: id.caller, offset: before.outlines[id.caller].site_count }

  require shape.callee != id.caller,
    shapes.size == before.shapes.size,
    sites.size == first + copied.size
  require every number, was in before.shapes {
    shapes[number].callee == was.callee
      and shapes[number].growth
        == was.growth + (if was.callee == id.caller { shape.growth } else { 0 })
  }

  require every index, was in before.sites {
    sites[index].is_still(was)
      and if index == id.index {
        sites[index].inner == copying.offset
      } else {
        sites[index].inner == was.inner
      }
  }

  require every index in first..sites.size {
    before.sites.get(copied[index - first]) is some(original)
      and copying.makes(sites[index], original, index - first)
  }

  forest = before.forest.after_inlining(call.home, shape.callee)
  claim forest.has_nodes_for(sites, shapes, outlines, before.input)
}

// A removed function takes what it had grown by with it.
pub proof fn growth_adds_up(planned: Plan, end: Int) {
  require 0 <= end <= planned.outlines.size
  claim planned.growth_between(0, end)
    == total_growth(planned.outlines[..end])
      - removed_bytes(planned.needs.functions.first_items(end))

  if end > 0 { growth_adds_up(planned, end - 1) }
}
