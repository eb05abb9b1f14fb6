// Why the code that's written has the size that the plan predicts. At each point, what's been
// written and what each open copy has left come to the same total.

part of render

// The calls in the function that's being written.
spec data Tree { input: Input, function: u32, nodes: List<Node> }

spec fn no_tree() -> Tree {
  Tree { input: Input { functions: [], templates: [] }, function: 0, nodes: [] }
}

spec fn tree_of(plan: Plan, function: u32) -> Tree {
  Tree { input: plan.input, function, nodes: plan.forest.trees.get(function) else [] }
}

spec fn Tree.has_templates(self, surveyed: Survey) -> Bool {
  opaque
  identical(@input.templates, surveyed.templates)
    and survey.are_templates_of(@input.templates, @input.functions)
    and bytecode.are_valid(@input.functions)
    and @input.is_tree(@nodes, @function)
    and @input.expands_no_cycle(@nodes)
}

spec fn Tree.is_for(self, module: Module, surveyed: Survey) -> Bool {
  @input.functions == module.functions and @has_templates(surveyed)
}

spec fn Tree.code_of(self, function: u32) -> [Instruction] {
  found = @input.functions.get(function) else return []
  found.code
}

spec fn Tree.growth(self, first: Int, end: Int) -> Int { @input.growth_below(@nodes, first, end) }

// Whether the node at `number` is this site's, and is for this call.
spec fn Tree.has_site(self, number: Int, site: Site, call: Instruction) -> Bool {
  opaque
  node = @nodes.get(number) else return false
  site.home.number == number
    and site.is_node(node)
    and call is :call(_, callee, arguments)
    and node.call.callee == callee
    and node.call.arguments == arguments
    and node.call.matches(@input.functions)
}

// The size of all that stands for a call in the output.
spec fn Tree.copy_size(self, site: Site, call: Instruction) -> Int {
  bytecode.instruction_size(call) + @growth(site.home.number, site.home.number + 1)
}

// Whether the nodes from `next_site` are the calls that it has yet to reach.
spec fn Body.is_in(self, tree: Tree) -> Bool {
  opaque
  code = tree.code_of(@source)
  if not 0 <= @position <= code.size { return false }
  first = @next_site - call_count(code[..@position])
  bytecode.are_valid(tree.input.functions)
    and first >= 0
    and every nth, call in call_graph.calls_in(code) {
      tree.nodes.get(first + nth) is some(node)
        and node.call == call
        and node.base == @registers.base + tree.input.registers_of(@source)
    }
}

// The size of the rest of a copy, with all the copies inside it.
spec fn Body.unwritten(self, tree: Tree) -> Int {
  opaque
  code = tree.code_of(@source)
  rest = code[@position.clamp(0, code.size)..]
  templates.body_size(rest) + tree.growth(@next_site, @next_site + call_count(rest))
}

spec fn unwritten_in(bodies: [Body], tree: Tree) -> Int { bodies.sum(body => body.unwritten(tree)) }

proof fn own_sites_are_roots(
  tree: Tree,
  module: Module,
  surveyed: Survey,
  plan: Plan,
  function: u32,
) {
  require surveyed.describes(module.functions), plan.is_for(module, surveyed)
  require function < module.functions.size, identical(tree, tree_of(plan, function))

  code = module.functions[function].code
  claim tree.is_for(module, surveyed)
  claim surveyed.first_calls.get(function) is some(start)
    and surveyed.first_calls.get(function + 1) is some(end)
    and end == start + call_count(code)
  claim plan.outlines.get(function) is some(outline)
    and outline.growth == tree.growth(0, call_count(code))
  claim every nth in 0..call_count(code) {
    every site: Site {
      if site.home.number == nth and tree.nodes.get(nth) is some(node) and site.is_node(node) {
        code.get(site.origin.instruction) is some(call)
          and tree.has_site(nth, site, call)
          and site.base == module.functions[function].registers
      }
    }
  } by {
    call_graph.nth_call(code, nth)
  }

  call_graph.calls_of_function(module.functions, function)
  call_trees.walk_meets_all(tree.input, tree.nodes, function)
}

proof fn copy_starts(tree: Tree, site: Site, call: Instruction, template: Template, body: Body) {
  require tree.has_site(site.home.number, site, call), tree.input.is_tree(tree.nodes, tree.function)
  require bytecode.are_valid(tree.input.functions),
    survey.are_templates_of(tree.input.templates, tree.input.functions)
  require site.inner is some(inner) and body.next_site == inner,
    body.position == 0,
    body.registers.base == site.base
  require call is :call(_, callee, _) and body.source == callee
  require tree.input.templates.get(body.source) is some(some(made)) and identical(made, template)

  claim body.is_in(tree)
  claim call is :call(_, _, arguments)
    and moves_size(template, arguments, arguments.size)
        + 5 * template.cleared.size
        + body.unwritten(tree)
      == tree.copy_size(site, call)

  node = tree.nodes[site.home.number]
  code = tree.code_of(body.source)
  prove tree.growth(site.home.number, site.home.number + 1)
    == tree.input.growth_at(node.call)
      + tree.growth(body.next_site, body.next_site + call_count(code))
}

// What's left of a copy after its next instruction.
proof fn passes_one(tree: Tree, body: Body) {
  code = tree.code_of(body.source)

  require body.is_in(tree), 0 <= body.position < code.size

  instruction = code[body.position]
  claim every after: Body {
    if after.source == body.source
        and after.registers == body.registers
        and after.position == body.position + 1
        and after.next_site == body.next_site + Int(instruction is :call(_, _, _)) {
      after.is_in(tree)
        and body.unwritten(tree)
          == after.unwritten(tree) + bytecode.instruction_size(instruction) + match instruction {
            :call(_, _, _) => tree.growth(body.next_site, body.next_site + 1)
            :ret(_) => if after.position == code.size { 2 } else { 2 + 5 }
            else => 0
          }
    }
  }

  claim if instruction is :call(_, _, _) {
    tree.nodes.get(body.next_site) is some(node)
      and node.call.position == body.position
      and node.base == body.registers.base + tree.input.registers_of(body.source)
      and node.call.is_in(code)
      and node.call.matches(tree.input.functions)
  }

  prove code[..body.position + 1] == code[..body.position] + [instruction]
  prove code[body.position..] == [instruction] + code[body.position + 1..]
  if instruction is :call(_, _, _) {
    call_graph.call_at(code, body.position)
    prove bytecode.calls_match(tree.input.functions[body.source], tree.input.functions)
  }
}
