// All that the inliner needs to know of a module's code, gathered in one pass on every core.

part proofs/survey

import parallel
import ../bytecode { Function, Instruction, Module }
import ./call_graph { Found, all_calls, calls_in, first_call }
import ./loops { LoopFinder }
import ./parameters { ParameterMask }
import ./stretches
import ./sweep { Sweeper }
import ./template { Template }

pub data Call {
  position: u32,
  register_mask: ParameterMask,  // Which of its first few arguments are registers.

  // How many loops it's in, up to `loops.max_depth`, or 0 if the survey didn't look for them.
  loop_depth: u8 = 0,
}

// What a survey is for. Only inlining needs templates, and only guessing counts needs loops.
pub table Purpose     | needs_templates: Bool | needs_loops: Bool {
  guessing            | false                 | true
  inlining_by_guesses | true                  | true
  inlining_by_profile | true                  | false
}

// Calls are numbered in order through the module.
pub data Survey {
  calls: List<Call> = [],
  callees: List<u32> = [],          // For each call.
  first_calls: List<u32> = [],      // For each function, and then the number of calls.
  templates: List<Template?> = [],  // For each function. Those that are called all have one.
}

// Whether it has each of the functions' calls, and no others.
pub spec fn Survey.lists(self, functions: [Function]) -> Bool {
  are_listed(all_calls(functions), @calls, @callees)
    and @first_calls.size == functions.size + 1
    and every index, first in @first_calls { first == first_call(functions, index) }
}

pub spec fn Survey.describes(self, functions: [Function]) -> Bool {
  opaque
  @lists(functions)
    and are_templates_of(@templates, functions)
    and every callee in @callees { @templates.get(callee) is some(some(_)) }
}

pub spec fn are_listed(found: [Found], calls: [Call], callees: [u32]) -> Bool {
  calls.size == found.size
    and callees.size == found.size
    and every nth, each in found { calls[nth].describes(each) and callees[nth] == each.callee }
}

pub spec fn Call.describes(self, found: Found) -> Bool {
  @position == found.position and marks_registers(@register_mask, found)
}

pub spec fn marks_registers(mask: ParameterMask, found: Found) -> Bool {
  opaque
  every nth in 0..parameters.masked_parameters {
    parameters.has_bit(mask, nth) == (found.arguments.get(nth) is some(:register(_)))
  }
}

pub spec fn are_templates_of(templates: [Template?], functions: [Function]) -> Bool {
  templates.size == functions.size and every index, each in templates {
    if each is some(made) { made.describes(functions[index]) }
  }
}

pub fn Survey.new(
  module: Module,
  purpose: Purpose = :inlining_by_guesses,
  stretch_length: Size = stretches.usual_length,
) -> Survey {
  claim if purpose.needs_templates { result.describes(module.functions) }

  var surveyed = Survey.read(module, purpose, stretch_length)
  if not purpose.needs_templates { return surveyed }

  // The general way to make a template can be slow, so it's only used where one is needed.
  missing = find_missing(surveyed.callees, surveyed.templates)
  var made = parallel.map(missing, index => Template.new(module.functions[index]))
  for left, index in reverse missing {
    invariant are_templates_of(surveyed.templates, module.functions), made.size == left
    invariant lack_only(surveyed.callees, surveyed.templates, missing[..left])

    surveyed.templates[index] = made.pop()
  }

  surveyed
}

// The functions that are called, and have no template.
fn find_missing(callees: [u32], templates: [Template?]) -> List<Int> {
  claim lack_only(callees, templates, result), every index in result { 0 <= index < templates.size }

  var is_called = List.filled(templates.size, false), missing = List<Int>()
  for done, callee in callees {
    invariant every each in callees[..done] { is_called.get(each) == true }

    is_called[callee] = true
  }

  for index, made in templates {
    if is_called[index] & (made is none) { missing.push(index) }
  }

  missing
}

// The targets of a function's calls, in order.
pub fn Survey.callees_of(self, function: Int) -> [u32] {
  @callees[@first_calls[function]..@first_calls[function + 1]]
}

pub fn Survey.calls_of(self, function: Int) -> [Call] {
  @calls[@first_calls[function]..@first_calls[function + 1]]
}

pub fn Survey.template(self, callee: u32) -> read Template {
  @templates[callee] else panic("a function that's called has a template")
}

fn Survey.read(module: Module, purpose: Purpose, stretch_length: Size) -> Survey {
  claim result.lists(module.functions)
  claim if purpose.needs_templates { are_templates_of(result.templates, module.functions) }

  firsts = stretches.by_length(module, stretch_length).firsts
  parts = parallel.filled_by(firsts.size - 1, number => {
    read_stretch(module, purpose, firsts[number], firsts[number + 1])
  })

  var whole = Survey {}
  call_count = parts.sum(part => part.calls.size)
  whole.calls.reserve_exact(call_count)
  whole.callees.reserve_exact(call_count)
  whole.first_calls.reserve_exact(module.functions.size + 1)
  whole.templates.reserve_exact(module.functions.size)
  for number, part in take parts {
    spec done = module.functions[..firsts[number]]
    spec next = module.functions[firsts[number]..firsts[number + 1]]
    whole.append(part, proof_only(done), proof_only(next))
  }

  whole.first_calls.push(u32(whole.calls.size))
  whole
}

fn read_stretch(module: Module, purpose: Purpose, first: Int, end: Int) -> Survey {
  require 0 <= first <= end <= module.functions.size
  claim result.is_part_for(module.functions[first..end], purpose.needs_templates)

  var part = Survey {}, sweeper = Sweeper.new(), finder = CallFinder { purpose }
  part.templates.reserve_exact(end - first)
  for index in first..end {
    invariant part.has_calls_of(module.functions[first..index])
    invariant if purpose.needs_templates {
      are_templates_of(part.templates, module.functions[first..index])
    }

    module.prefetch_code(index + 2)
    function = module.functions[index]
    spec done = module.functions[first..index]
    part.first_calls.push(u32(part.calls.size))
    finder.find(function.code, edit part.calls, edit part.callees, proof_only(all_calls(done)))
    if purpose.needs_templates { part.templates.push(Template.swept(function, edit sweeper)) }
  }

  part
}

// Adds the survey of the `next` functions to that of those that are `done`.
fn Survey.append(
  edit self,
  take part: Survey,
  done: ProofOnly<List<Function>>,
  next: ProofOnly<List<Function>>,
) {
  proved require @has_calls_of(done), part.has_calls_of(next)
  claim @has_calls_of(done + next), @templates == old @templates + old part.templates

  for first in part.first_calls { @first_calls.push(u32(@calls.size) + first) }

  proof firsts_join(old @first_calls, done, part.first_calls, next, @first_calls)
  @calls.extend(part.calls)
  @callees.extend(part.callees)
  @templates.append(take part.templates)
}

// Its lists are kept only for their memory.
type CallFinder {
  purpose: Purpose,
  call_positions: List<u32> = [],
  branch_positions: List<u32> = [],  // Those of the jumps and the rets.
  loop_finder: LoopFinder = LoopFinder.new(),
}

// Appends the code's calls, and their targets.
fn CallFinder.find(
  edit self,
  code: [Instruction],
  edit calls: List<Call>,
  edit callees: List<u32>,
  earlier: ProofOnly<List<Found>>,
) {
  proved require are_listed(earlier, calls, callees)
  claim are_listed(earlier + calls_in(code), calls, callees)

  // Every position is stored, and only those of the right kind are kept, since a branch on an
  // instruction's kind often goes the wrong way.
  @call_positions.grow_to(code.size, 0)
  @branch_positions.grow_to(code.size, 0)
  var call_count = 0, branch_count = 0
  for position, instruction in code {
    invariant 0 <= call_count <= position,
      are_call_positions(@call_positions[..call_count], code[..position])

    @call_positions[call_count] = u32(position)
    @branch_positions[branch_count] = u32(position)
    call_count += Int(instruction is :call(_, _, _))
    branch_count += Int(instruction is :jump(_) | :jump_if(_, _) | :ret(_))
  }

  if call_count == 0 { return }
  first = calls.size
  for nth, position in @call_positions[..call_count] {
    invariant are_listed(earlier + calls_in(code)[..nth], calls, callees)

    proof call_graph.nth_call(code, nth)
    :call(_, callee, arguments) = code[position] else panic("it was found to be a call")
    register_mask = parameters.mask_of(arguments, argument => argument is :register(_))
    calls.push(Call { position, register_mask })
    callees.push(callee)
  }

  if @purpose.needs_loops { @find_depths(code, branch_count, edit calls[first..]) }
}

fn CallFinder.find_depths(edit self, code: [Instruction], branch_count: Int, edit calls: [Call]) {
  claim every nth, call in calls {
    call == Call { ..(old calls)[nth], loop_depth: call.loop_depth }
  }

  if not @loop_finder.find(code, @branch_positions[..branch_count]) { return }
  for edit call in calls { call.loop_depth = @loop_finder.depth_at(call.position) }
}
