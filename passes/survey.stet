// All that the inliner needs to know of a module's code, gathered in one pass on every core.

import parallel
import ../bytecode { Instruction, Module }
import ./stretches
import ./template { ParameterMask, Sweeper, Template }

pub data Call {
  position: u32,
  register_mask: ParameterMask,  // Which of its first few arguments are registers.

  // How many loops it's in, up to 255. A loop reaches from an instruction to the last jump back to
  // it.
  loop_depth: u8 = 0,
}

// Calls are numbered in order through the module.
pub data Survey {
  calls: List<Call> = [],
  callees: List<u32> = [],          // For each call.
  first_calls: List<u32> = [],      // For each function, and then the number of calls.
  templates: List<Template?> = [],  // For each function. Those that are called all have one.
}

pub fn Survey.new(module: Module, stretch_length: Size = stretches.usual_length) -> Survey {
  var surveyed = Survey.read(module, stretch_length, should_make_templates: true)

  // The general way to make a template can be slow, so it's only used where one is needed.
  var is_called = List.filled(module.functions.size, false), missing = List<Int>()
  for callee in surveyed.callees { is_called[callee] = true }
  for index, made in surveyed.templates {
    if is_called[index] & (made is none) { missing.push(index) }
  }

  var made = parallel.map(missing, index => Template.new(module.functions[index]))
  for index in reverse missing { surveyed.templates[index] = made.pop() }
  surveyed
}

// A survey that has no templates.
pub fn Survey.of_calls(module: Module) -> Survey {
  Survey.read(module, stretches.usual_length, should_make_templates: false)
}

// The targets of a function's calls, in order.
pub fn Survey.callees_of(self, function: Int) -> [u32] {
  @callees[@first_calls[function]..@first_calls[function + 1]]
}

pub fn Survey.calls_of(self, function: Int) -> [Call] {
  @calls[@first_calls[function]..@first_calls[function + 1]]
}

pub fn Survey.template(self, callee: u32) -> read Template {
  @templates[callee] else panic("a function that's called has a template")
}

fn Survey.read(module: Module, stretch_length: Size, should_make_templates: Bool) -> Survey {
  firsts = stretches.by_length(module, stretch_length).firsts
  parts = parallel.filled_by(firsts.size - 1, number => {
    var part = Survey {}, sweeper = Sweeper.new(), finder = CallFinder {}
    part.templates.reserve_exact(firsts[number + 1] - firsts[number])
    for index in firsts[number]..firsts[number + 1] {
      module.prefetch_code(index + 2)
      function = module.functions[index]
      part.first_calls.push(u32(part.calls.size))
      finder.find(function.code, edit part.calls, edit part.callees)
      if should_make_templates { part.templates.push(Template.swept(function, edit sweeper)) }
    }

    part
  })

  var whole = Survey {}
  call_count = parts.sum(part => part.calls.size)
  whole.calls.reserve_exact(call_count)
  whole.callees.reserve_exact(call_count)
  whole.first_calls.reserve_exact(module.functions.size + 1)
  whole.templates.reserve_exact(module.functions.size)
  for part in take parts {
    for first in part.first_calls { whole.first_calls.push(u32(whole.calls.size) + first) }
    whole.calls.extend(part.calls)
    whole.callees.extend(part.callees)
    whole.templates.append(take part.templates)
  }

  whole.first_calls.push(u32(call_count))
  whole
}

// Its lists are kept only for their memory.
type CallFinder {
  call_positions: List<u32> = [],
  jump_positions: List<u32> = [],
  is_loop_start: List<Bool> = [],
  depth_changes: List<i32> = [],
}

// Appends the code's calls, and their targets.
fn CallFinder.find(
  edit self,
  code: [Instruction],
  edit calls: List<Call>,
  edit callees: List<u32>,
) {
  // Every position is stored, and only those of the right kind are kept, since a branch on an
  // instruction's kind often goes the wrong way.
  @call_positions.grow_to(code.size, 0)
  @jump_positions.grow_to(code.size, 0)
  var call_count = 0, jump_count = 0
  for position, instruction in code {
    @call_positions[call_count] = u32(position)
    @jump_positions[jump_count] = u32(position)
    call_count += Int(instruction is :call(_, _, _))
    jump_count += Int(instruction is :jump(_)) + Int(instruction is :jump_if(_, _))
  }

  if call_count == 0 { return }
  first = calls.size
  for position in @call_positions[..call_count] {
    :call(_, callee, arguments) = code[position] else panic("it was found to be a call")
    register_mask = template.mask_of(arguments, argument => argument is :register(_))
    calls.push(Call { position, register_mask })
    callees.push(callee)
  }

  @find_depths(code, jump_count, edit calls[first..])
}

fn CallFinder.find_depths(edit self, code: [Instruction], jump_count: Int, edit calls: [Call]) {
  var has_loop = false
  for position in reverse @jump_positions[..jump_count] {
    start = code[position].jump_target() else panic("it was found to be a jump")
    if start > position { continue }
    if not has_loop {
      has_loop = true
      @is_loop_start.clear()
      @is_loop_start.grow_to(code.size, false)
      @depth_changes.clear()
      @depth_changes.grow_to(code.size + 1, 0)
    }

    is_last = i32(not replace(edit @is_loop_start[start], true))
    @depth_changes[start] += is_last
    @depth_changes[position + 1] -= is_last
  }

  if not has_loop { return }
  var depth: i32 = 0
  for edit change in @depth_changes {
    depth += change
    change = depth
  }

  for edit call in calls {
    call.loop_depth = u8(min(@depth_changes[call.position], 255))
  }
}
