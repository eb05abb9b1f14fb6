// A function's calls once some are inlined, as claims speak of them. Nothing here runs.
//
// They form a tree, in which an inlined call's children are the calls in its copy. The plan adds up
// growth one step at a time, and the renderer walks down the tree. This is why the two agree.

import ../bytecode { Function }
import ./call_graph { Found, calls_in, is_on_cycle }
import ./template { Template }

// The functions before anything is inlined.
pub spec data Input { functions: List<Function>, templates: List<Template?> }

pub spec fn Input.calls_of(self, function: Int) -> [Found] {
  opaque
  found = @functions.get(function) else return []
  calls_in(found.code)
}

pub spec fn Input.registers_of(self, function: Int) -> Int {
  @functions.get(function)?.registers else 0
}

// The bytes that inlining a call adds, if nothing is inlined into its copy.
pub spec fn Input.growth_at(self, call: Found) -> Int {
  opaque
  some(some(made)) = @templates.get(call.callee) else return 0
  made.exact_growth(made.omitted_size(call.arguments))
}

// A tree is a list of these, which starts with the function's own calls. Their parent is -1. The
// children of a call that's inlined are together, from `inner`. `base` is the first register
// that's free at the call.
pub spec data Node { call: Found, base: Int, parent: Int = -1, inner: Int? = none }

pub spec fn Input.is_tree(self, nodes: [Node], function: Int) -> Bool {
  opaque
  @has_children(nodes, -1, 0, function)
    and (every number in 0..nodes.size { @is_child(nodes, number, function) })
    and every number, node in nodes {
      if node.inner is some(inner) {
        number < inner and @has_children(nodes, number, inner, node.call.callee)
      }
    }
}

// Whether the nodes from `first` are the calls in `function`, and have this parent.
pub spec fn Input.has_children(
  self,
  nodes: [Node],
  parent: Int,
  first: Int,
  function: Int,
) -> Bool {
  calls = @calls_of(function)
  base = (nodes.get(parent)?.base else 0) + @registers_of(function)
  0 <= first and first + calls.size <= nodes.size and every number in first..first + calls.size {
    nodes[number].parent == parent
      and nodes[number].call == calls[number - first]
      and nodes[number].base == base
  }
}

// Whether a node is among its parent's children.
spec fn Input.is_child(self, nodes: [Node], number: Int, function: Int) -> Bool {
  node = nodes.get(number) else return false
  if node.parent == -1 { return number < @calls_of(function).size }
  nodes.get(node.parent) is some(parent)
    and parent.inner is some(inner)
    and inner <= number < inner + @calls_of(parent.call.callee).size
}

pub spec fn Input.expands_no_cycle(self, nodes: [Node]) -> Bool {
  opaque
  every node in nodes {
    node.inner is none or not is_on_cycle(@functions, node.call.callee)
  }
}

// ## Growing a tree

pub spec fn Input.roots(self, function: Int) -> [Node] {
  @calls_of(function).map(call => Node { call, base: @registers_of(function) })
}

// Inlines the call at `number`, whose target has the tree `copied`.
pub spec fn grafted(nodes: [Node], number: Int, copied: [Node]) -> [Node] {
  node = nodes.get(number) else return nodes
  nodes.with_item_at(number, Node { ..node, inner: nodes.size })
    + copied.map(each => each.moved(number, node.base, nodes.size))
}

pub spec fn Node.moved(self, root: Int, root_base: Int, offset: Int) -> Node {
  Node {
    ..self,
    base: root_base + @base,
    parent: if @parent == -1 { root } else { offset + @parent },
    inner: if @inner is some(inner) { offset + inner } else { none },
  }
}

pub proof fn graft_keeps_tree(
  input: Input,
  nodes: [Node],
  function: Int,
  number: Int,
  copied: [Node],
) {
  require input.is_tree(nodes, function), 0 <= number < nodes.size, nodes[number].inner is none
  require input.is_tree(copied, nodes[number].call.callee)

  after = grafted(nodes, number, copied)
  claim input.is_tree(after, function)
  claim input.growth(after)
    == input.growth(nodes) + input.growth_at(nodes[number].call) + input.growth(copied)

  prove after.size == nodes.size + copied.size
  prove every at in 0..nodes.size {
    after[at] == if at == number { Node { ..nodes[at], inner: nodes.size } } else { nodes[at] }
  }

  prove every at in nodes.size..after.size {
    after[at] == copied[at - nodes.size].moved(number, nodes[number].base, nodes.size)
  }

  prove input.has_children(after, -1, 0, function)
  prove every at in 0..after.size { input.is_child(after, at, function) } by {
    if at < nodes.size {
      prove input.is_child(nodes, at, function)
    } else {
      prove input.is_child(copied, at - nodes.size, nodes[number].call.callee)
    }
  }

  prove every at, node in after {
    if node.inner is some(inner) {
      at < inner and input.has_children(after, at, inner, node.call.callee)
    }
  } by {
    if at == number {
      prove input.has_children(copied, -1, 0, node.call.callee)
    } else if at < nodes.size {
      prove if nodes[at].inner is some(inner) {
        at < inner and input.has_children(nodes, at, inner, node.call.callee)
      }
    } else {
      prove if copied[at - nodes.size].inner is some(inner) {
        at - nodes.size < inner
          and input.has_children(copied, at - nodes.size, inner, node.call.callee)
      }
    }
  }
}

pub proof fn graft_expands_no_cycle(input: Input, nodes: [Node], number: Int, copied: [Node]) {
  require input.expands_no_cycle(nodes), input.expands_no_cycle(copied)
  require 0 <= number < nodes.size, not is_on_cycle(input.functions, nodes[number].call.callee)
  claim input.expands_no_cycle(grafted(nodes, number, copied))
}

// ## Two ways to add up its growth

pub spec fn Input.growth(self, nodes: [Node]) -> Int {
  nodes.sum(node => if node.inner is none { 0 } else { @growth_at(node.call) })
}

// The bytes that the calls from `first` up to `end` add, with all the copies inside theirs.
pub spec fn Input.growth_below(self, nodes: [Node], first: Int, end: Int) -> Int {
  decreases max(nodes.size - first, 0)

  if first < 0 or first >= min(end, nodes.size) { return 0 }
  later = @growth_below(nodes, first + 1, end)
  node = nodes[first]
  inner = node.inner else return later
  if inner <= first { return later }
  @growth_at(node.call)
    + @growth_below(nodes, inner, inner + @calls_of(node.call.callee).size)
    + later
}

// A walk down from the function's own calls meets each inlined call exactly once.
pub proof fn walk_meets_all(input: Input, nodes: [Node], function: Int) {
  require input.is_tree(nodes, function)
  claim input.growth_below(nodes, 0, input.calls_of(function).size) == input.growth(nodes)

  cut_adds_up(input, nodes, function, 0)
  first_cut(input, nodes, function, nodes.size)
}

// Without the first `cut` nodes, a tree falls into smaller ones. This is the growth below those of
// their roots that come before `end`.
spec fn growth_after_cut(input: Input, nodes: [Node], cut: Int, end: Int) -> Int {
  last = nodes.get(end - 1) else return 0
  is_root = last.parent < cut <= end - 1
  growth_after_cut(input, nodes, cut, end - 1)
    + if is_root { input.growth_below(nodes, end - 1, end) } else { 0 }
}

pub proof fn runs_join(input: Input, nodes: [Node], first: Int, middle: Int, end: Int) {
  require 0 <= first <= middle <= end
  decreases middle - first
  claim input.growth_below(nodes, first, end)
    == input.growth_below(nodes, first, middle) + input.growth_below(nodes, middle, end)

  if first < middle { runs_join(input, nodes, first + 1, middle, end) }
}

proof fn first_cut(input: Input, nodes: [Node], function: Int, end: Int) {
  require input.is_tree(nodes, function), 0 <= end <= nodes.size
  claim growth_after_cut(input, nodes, 0, end)
    == input.growth_below(nodes, 0, min(end, input.calls_of(function).size))

  if end == 0 { return }
  first_cut(input, nodes, function, end - 1)
  runs_join(input, nodes, 0, end - 1, end)
}

// Cutting one more node off puts its children in its place.
proof fn next_cut(input: Input, nodes: [Node], function: Int, cut: Int, end: Int) {
  require input.is_tree(nodes, function), 0 <= cut < nodes.size, 0 <= end <= nodes.size

  inner = nodes[cut].inner else nodes.size
  inner_end = inner + input.calls_of(nodes[cut].call.callee).size
  claim growth_after_cut(input, nodes, cut + 1, end)
    == growth_after_cut(input, nodes, cut, end)
      - (if cut < end { input.growth_below(nodes, cut, cut + 1) } else { 0 })
      + input.growth_below(nodes, inner, min(end, inner_end))

  if end == 0 { return }
  next_cut(input, nodes, function, cut, end - 1)
}

proof fn cut_adds_up(input: Input, nodes: [Node], function: Int, cut: Int) {
  require input.is_tree(nodes, function), 0 <= cut <= nodes.size
  decreases nodes.size - cut
  claim growth_after_cut(input, nodes, cut, nodes.size) == input.growth(nodes[cut..])

  if cut < nodes.size {
    cut_adds_up(input, nodes, function, cut + 1)
    next_cut(input, nodes, function, cut, nodes.size)
    prove if nodes[cut].inner is some(inner) {
      cut < inner and inner + input.calls_of(nodes[cut].call.callee).size <= nodes.size
    }
  }
}
