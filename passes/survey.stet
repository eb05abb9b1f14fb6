// All that the inliner needs to know of a module's code, gathered in one pass on every core.

import graph { Components, Graph }
import parallel
import ../bytecode { Function, Instruction, Module }
import ./stretches
import ./template { ParameterMask, Sweeper, Template }

pub data Call {
  position: u32 = 0,
  register_mask: ParameterMask = 0,  // Which of its first few arguments are registers.

  // How many loops it's in, up to 255. A loop reaches from an instruction to the last jump back to
  // it.
  loop_depth: u8 = 0,
}

pub data Survey {
  calls: List<Call>,
  templates: List<Template?>,  // A function that nothing calls has none.
  components: Components,      // Those of the call graph.

  // Whether each function can reach a call to itself. Inlining the others never changes this, since
  // it only shortens paths that no cycle goes along.
  is_recursive: List<Bool>,
}

pub fn Survey.new(
  module: Module,
  should_make_templates: Bool = true,
  stretch_size: Size = stretches.usual_size,
) -> Survey {
  ((components, is_recursive), (calls, templates)) = stretches.both(
    module.callees.size,
    () => find_cycles(module),
    () => read_code(module, should_make_templates, stretch_size),
  )

  Survey { calls, templates, components, is_recursive }
}

pub fn Survey.template(self, callee: u32) -> read Template {
  @templates[callee] else panic("a function that's called has a template")
}

fn find_cycles(module: Module) -> (Components, List<Bool>) {
  calls = Graph.filled_by(module.functions.size, (edit edges, function) => {
    for callee in module.callees_of(function) { edges.add(callee) }
  })

  components = calls.strongly_connected_components()
  is_recursive =
    List.filled_by(calls.node_count, function => calls.is_on_cycle(components, function))
  (components, is_recursive)
}

fn read_code(
  module: Module,
  should_make_templates: Bool,
  stretch_size: Size,
) -> (List<Call>, List<Template?>) {
  var needs_template = List.filled(module.functions.size, false)
  for callee in module.callees { needs_template[callee] = should_make_templates }

  firsts =
    stretches.of(module.functions.size, stretch_size, index => module.function_sizes[index]).firsts
  bounds = firsts.map(function => Int(module.first_calls[function]))
  var calls = List.filled(module.callees.size, Call {})
  parts = parallel.map_parts(edit calls, bounds, (number, edit part) => {
    var sweeper = Sweeper.new(), finder = CallFinder {}, templates = List<Template?>()
    templates.reserve_exact(firsts[number + 1] - firsts[number])
    for index in firsts[number]..firsts[number + 1] {
      module.prefetch_code(index + 2)
      function = module.functions[index]
      first = Int(module.first_calls[index]) - bounds[number]
      finder.find(function.code, edit part[first..first + module.callees_of(index).size])
      templates.push(
        if needs_template[index] {
          Template.new(function, module.code_size(index), edit sweeper)
        } else {
          none
        }
      )
    }

    templates
  })

  var templates = List<Template?>()
  templates.reserve_exact(module.functions.size)
  for part in take parts { templates.append(part) }
  (calls, templates)
}

// Its lists are kept only for their memory.
type CallFinder {
  call_positions: List<u32> = [],
  jump_positions: List<u32> = [],
  is_loop_start: List<Bool> = [],
  depth_changes: List<i32> = [],
}

// `calls` has a place for each call in the code.
fn CallFinder.find(edit self, code: [Instruction], edit calls: [Call]) {
  if calls.is_empty() { return }

  // Every position is stored, and only those of the right kind are kept, since a branch on an
  // instruction's kind often goes the wrong way.
  @call_positions.grow_to(code.size, 0)
  @jump_positions.grow_to(code.size, 0)
  var call_count = 0, jump_count = 0
  for position, instruction in code {
    @call_positions[call_count] = u32(position)
    @jump_positions[jump_count] = u32(position)
    call_count += Int(instruction is :call(_, _, _))
    jump_count += Int(instruction is :jump(_)) + Int(instruction is :jump_if(_, _))
  }

  for index, edit call in calls {
    call.position = @call_positions[index]
    :call(_, _, arguments) = code[call.position] else panic("it was found to be a call")
    for parameter, argument in arguments.first_items(template.masked_parameters) {
      call.register_mask |= u16(argument is :register(_)) << parameter
    }
  }

  @find_depths(code, jump_count, edit calls)
}

fn CallFinder.find_depths(edit self, code: [Instruction], jump_count: Int, edit calls: [Call]) {
  var has_loop = false
  for position in reverse @jump_positions[..jump_count] {
    start = code[position].jump_target() else panic("it was found to be a jump")
    if start > position { continue }
    if not has_loop {
      has_loop = true
      @is_loop_start.clear()
      @is_loop_start.grow_to(code.size, false)
      @depth_changes.clear()
      @depth_changes.grow_to(code.size + 1, 0)
    }

    is_last = i32(not replace(edit @is_loop_start[start], true))
    @depth_changes[start] += is_last
    @depth_changes[position + 1] -= is_last
  }

  if not has_loop { return }
  var depth: i32 = 0
  for edit change in @depth_changes {
    depth += change
    change = depth
  }

  for edit call in calls {
    call.loop_depth = u8(min(@depth_changes[call.position], 255))
  }
}
