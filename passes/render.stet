// Writes out the code that a plan describes. Each instruction goes straight from the input to its
// final place and registers, however deeply its copy is nested.

part proofs/registers, proofs/render

import ../bytecode { Draft, Instruction, Module, Operand, Register }
import ./call_graph { call_count }
import ./call_trees { Input, Node }
import ./parameters { writes }
import ./plan { Plan }
import ./sites { Site, SiteId }
import ./survey { Survey }
import ./template as templates { Template }

// A copy that's being written.
type Body {
  source: u32,        // The function in the input that it comes from.
  position: Int = 0,  // The next of the source's instructions.
  next_site: Int,
  result: Register,  // Where a `ret` puts its value.
  registers: Renaming,

  // Where this copy's part of each of the Renderer's stacks begins.
  first_start: Int,
  first_jump: Int,
}

// The first `parameters` registers are looked up in `renames`, from `first`, and the rest are
// offset by `base`.
type Renaming { first: Size, parameters: u16, base: u16 }

const unchanged = Renaming { first: 0, parameters: 0, base: 0 }

// A jump in the output, and the position in its source that it has to reach.
type Jump { at: Int, target: Int }

// Its stacks are empty between functions, and are kept only for their memory.
pub type Renderer {
  // Where each of the last function's sites is in the code, from the oldest: its call, or the start
  // of the copy that replaced it.
  pub readonly positions: List<u32> = [],

  function: u32 = 0,
  suspended: List<Body> = [],
  renames: List<Register> = [0],  // Each body's part ends with a spare entry.
  starts: List<u32> = [],         // Where each source instruction begins in the output.
  jumps: List<Jump> = [],
  copied: List<u32> = [],      // The shapes of the calls that `prefetch` found to be inlined.
  own_starts: List<u32> = [],  // The same as `starts`, for the function's own code.

  tree: ProofOnly<Tree> = proof_only(no_tree()),  // It has a node for each of the function's sites.
}

pub spec fn Renderer.is_idle(self) -> Bool { @suspended.is_empty() }

pub fn Renderer.new() -> Renderer { Renderer {} }

// Starts to fetch what it takes to write the functions from `first` up to `end`. Each loop reads
// what the last one asked for, so the waits for memory overlap.
pub fn Renderer.prefetch(
  edit self,
  module: Module,
  surveyed: Survey,
  plan: Plan,
  first: u32,
  end: u32,
) {
  var count = 0
  for function in first..end {
    if plan.needs.is_removed(function) { continue }
    @copied.grow_to(count + plan.sites.count(function), 0)
    plan.sites.each_in(function, site => {
      plan.shapes.prefetch(site.shape)
      @copied[count] = site.shape
      count += Int(site.inner is not none)
    })
  }

  for shape in @copied[..count] {
    module.functions.prefetch(plan.shapes[shape].callee)
    surveyed.templates.prefetch(plan.shapes[shape].callee)
  }

  for shape in @copied[..count] {
    module.prefetch_code(plan.shapes[shape].callee)
    surveyed.template(plan.shapes[shape].callee).cleared.prefetch(0)
  }
}

// Writes the function at `index` to a draft that's revising it.
pub fn Renderer.render(
  edit self,
  module: Module,
  surveyed: Survey,
  plan: Plan,
  index: u32,
  edit draft: Draft,
) {
  proved require surveyed.describes(module.functions), plan.is_for(module, surveyed)
  proved require index < module.functions.size, draft.is_start_of(module.functions[index])
  proved require @is_idle()
  claim @is_idle()

  // The predicted growth is the real growth.
  claim draft.size == plan.outlines[index].growth

  code = module.functions[index].code
  @tree = proof_only(tree_of(plan, index))
  @function = index
  @positions.clear()
  @positions.grow_to(plan.sites.count(index), 0)
  draft.reserve(code.size + added_length(surveyed, plan, index))
  @own_starts.clear()

  // The function's own calls are its first sites. Each copy moves what follows it down.
  var shift = 0
  proof own_sites_are_roots(@tree, module, surveyed, plan, index)
  for nth in 0..surveyed.calls_of(index).size {
    invariant @own_starts.size <= code.size, draft.pending == code[@own_starts.size..]
    invariant draft.size == @tree.growth(0, nth), @suspended.is_empty()

    proof call_trees.runs_join(@tree.input, @tree.nodes, 0, nth, nth + 1)
    site = plan.sites.get_kept(SiteId { caller: index, number: u32(nth) })
    position = site.origin.instruction
    @positions[nth] = u32(position + shift)
    if site.inner is none { continue }
    draft.keep(position - @own_starts.size)
    draft.skip()
    @note_own_starts(position + 1, shift)
    @write_copy(module, surveyed, plan, site, code[position], edit draft)
    shift = draft.code.size - @own_starts.size
  }

  draft.keep(draft.pending.size)
  if @own_starts.is_empty() { return }
  @note_own_starts(code.size, shift)
  for position, instruction in code {
    if instruction.jump_target() is some(target) {
      draft.retarget(@own_starts[position], @own_starts[target])
    }
  }
}

fn Renderer.note_own_starts(edit self, end: Size, shift: Int) {
  claim @own_starts.size == max(old @own_starts.size, end)

  for position in @own_starts.size..end { @own_starts.push(u32(position + shift)) }
}

// How many instructions a function's copies add.
fn added_length(surveyed: Survey, plan: Plan, index: u32) -> Int {
  var added = 0
  plan.sites.each_in(index, site => {
    if site.inner is none { return }
    shape = plan.shapes[site.shape]
    added += surveyed.template(shape.callee).added_length(shape.omitted_count)
  })

  added
}

// Writes the copy that replaces one of a function's own calls, with all the copies inside it.
fn Renderer.write_copy(
  edit self,
  module: Module,
  surveyed: Survey,
  plan: Plan,
  site: Site,
  call: Instruction,
  edit draft: Draft,
) {
  proved require @tree.is_for(module, surveyed),
    identical(@tree, tree_of(plan, @function)),
    @suspended.is_empty()
  proved require site.inner is not none, @tree.has_site(site.home.number, site, call)
  proved require bytecode.uses_only(call, site.base)
  claim @suspended.is_empty()
  claim draft.size == old draft.size + @tree.copy_size(site, call)

  // Of its caller's registers, a copy only writes the call's destination.
  claim spares(old draft.code, draft.code, site.base, except: call.destination())

  var body = @open(surveyed, site, call, unchanged, edit draft)
  loop {
    invariant body.is_in(@tree), every each in @suspended { each.is_in(@tree) }

    // What's been written, and what the open copies have left, always come to the predicted size.
    invariant draft.size + body.unwritten(@tree) + unwritten_in(@suspended, @tree)
      == old draft.size + @tree.copy_size(site, call)
    invariant body.has_registers(@tree, @renames), body.is_within(site, call)
    invariant are_stacked(@suspended, @tree, @renames[..body.registers.first])
    invariant every each in @suspended { each.is_within(site, call) }

    source = module.functions[body.source].code
    spec waiting = @suspended
    if @write_until_copy(edit body, plan, source, edit draft) is some(nested) {
      proof renames_in_range(@tree, body, @renames, body.position - 1)
      copied = @open(surveyed, nested, source[body.position - 1], body.registers, edit draft)
      @suspended.push(replace(edit body, copied))
    } else {
      @close(body, edit draft)
      body = @suspended.pop() else return
      proof stack_shrinks(waiting, @tree, @renames)
    }
  }
}

// Binds a copy's parameters and clears its locals.
inline fn Renderer.open(
  edit self,
  surveyed: Survey,
  site: Site,
  call: Instruction,
  caller: Renaming,
  edit draft: Draft,
) -> Body {
  proved require @tree.has_templates(surveyed),
    site.inner is not none,
    @tree.has_site(site.home.number, site, call)
  proved require call is :call(_, _, passed) and are_below(passed, @renames, caller, site.base)

  // Every copy starts here, and none is of a function that's on a cycle.
  claim not call_graph.is_on_cycle(@tree.input.functions, result.source)

  // It starts with the moves for the call's own arguments.
  claim call is :call(_, target, given)
    and surveyed.templates.get(target) is some(some(made))
    and (
      old draft.code
        + moves_for(made, given.map(each => as_renamed(old @renames, caller, each)), site.base)
    ).is_prefix_of(draft.code)

  claim result.is_in(@tree), result.has_registers(@tree, @renames)
  claim (old @renames).is_prefix_of(@renames), result.registers.first == old @renames.size
  claim result.registers.base == site.base,
    spares(old draft.code, draft.code, site.base, except: none)
  claim call is :call(destination, _, _)
    and is_renamed(old @renames, caller, destination, result.result)
  claim draft.size + result.unwritten(@tree) == old draft.size + @tree.copy_size(site, call)

  :call(to, callee, arguments) = call else panic("a site is a call")
  template = surveyed.template(callee)
  registers = Renaming { first: @renames.size, parameters: u16(arguments.size), base: site.base }
  @bind(template, arguments, caller, site.base, edit draft)
  @renames.push(0)
  spec bound_size = draft.size
  spec bound = draft.code
  for nth, local in template.cleared {
    invariant draft.size == bound_size + 5 * nth,
      bound.is_prefix_of(draft.code),
      spares(old draft.code, draft.code, site.base, except: none)

    draft.push(:move(site.base + local, :constant(0)))
  }

  body = Body {
    source: callee,
    next_site: site.inner else panic("it's been inlined"),
    result: @rename(caller, to),
    registers,
    first_start: @starts.size,
    first_jump: @jumps.size,
  }

  proof copy_starts(@tree, site, call, template, body)
  prove template.describes(@tree.input.functions[callee]),
    arguments.size == @tree.input.functions[callee].parameters
  body
}

// This is the only place where an inlined call's arguments are written.
inline fn Renderer.bind(
  edit self,
  template: Template,
  arguments: [Operand],
  caller: Renaming,
  base: u16,
  edit draft: Draft,
) {
  require caller.first + caller.parameters < @renames.size

  // No move changes a register that an argument is read from.
  proved require are_below(arguments, @renames, caller, base)
  claim spares(old draft.code, draft.code, base, except: none)

  // Each argument is moved once and in order, unless it's a register that the copy reads in place,
  // or a register or a constant that it never reads.
  spec passed = arguments.map(argument => as_renamed(old @renames, caller, argument))
  claim draft.code == old draft.code + moves_for(template, passed, base)
  claim (old @renames).is_prefix_of(@renames), @renames.size == old @renames.size + arguments.size
  claim every parameter, argument in passed {
    @renames[old @renames.size + parameter] == bound_to(template, parameter, argument, base)
  }

  claim draft.size == old draft.size + moves_size(template, arguments, arguments.size)

  // Whatever is left out, the moves consume as much input as the call did, and a parameter that's
  // read has its argument.
  claim input_moves(draft.code)
    == input_moves(old draft.code) + passed.count(each => each == :input)
  claim every parameter, argument in passed {
    bound = @renames[old @renames.size + parameter]
    template.parameters.is_unread(parameter)
      or argument == :register(bound)
      or draft.code[old draft.code.size..].has(:move(bound, argument))
  }

  for parameter, written in arguments {
    invariant draft.code == old draft.code + moves_for(template, passed[..parameter], base)
    invariant (old @renames).is_prefix_of(@renames), @renames.size == old @renames.size + parameter
    invariant every done in 0..parameter {
      @renames[old @renames.size + done] == bound_to(template, done, passed[done], base)
    }

    invariant draft.size == old draft.size + moves_size(template, arguments, parameter)

    argument = @operand(caller, written)
    if template.shared_register(parameter, argument) is some(shared) {
      @renames.push(shared)
    } else {
      own = base + u16(parameter)
      @renames.push(own)
      if template.needs_move(parameter, argument) { draft.push(:move(own, argument)) }
    }
  }

  proof no_move_is_lost(template, passed, base)
}

// Whether these arguments only read registers below `base`.
spec fn are_below(arguments: [Operand], renames: [Register], names: Renaming, base: Int) -> Bool {
  every argument in arguments {
    bytecode.reads_only(as_renamed(renames, names, argument), base)
  }
}

// Whether the code has gained no write to a register below `base`.
spec fn spares(before: [Instruction], after: [Instruction], base: Int, except: Register?) -> Bool {
  every register: Register {
    register >= base
      or register == except
      or writes_to(after, register) == writes_to(before, register)
  }
}

spec fn writes_to(code: [Instruction], register: Register) -> Int {
  code.count(
    instruction => instruction is :move(to, _) | :compute(_, to, _, _) | :call(to, _, _)
      and to == register
  )
}

spec fn moves_for(template: Template, arguments: [Operand], base: u16) -> [Instruction] {
  last = arguments.last() else return []
  parameter = arguments.size - 1
  earlier = moves_for(template, arguments[..parameter], base)
  if template.omits(parameter, last) { return earlier }
  earlier + [Instruction.move(u16((base + parameter) % 65_536), last)]
}

spec fn input_moves(code: [Instruction]) -> Int {
  code.count(instruction => instruction is :move(_, :input))
}

proof fn no_move_is_lost(template: Template, arguments: [Operand], base: u16) {
  moves = moves_for(template, arguments, base)
  claim input_moves(moves) == arguments.count(each => each == :input)
  claim every parameter, argument in arguments {
    template.omits(parameter, argument)
      or moves.has(:move(u16((base + parameter) % 65_536), argument))
  }

  if arguments.size > 0 {
    no_move_is_lost(template, arguments[..arguments.size - 1], base)
  }
}

// The register that a copy uses for a parameter.
spec fn bound_to(template: Template, parameter: Int, argument: Operand, base: u16) -> Int {
  if argument is :register(from) and template.parameters.is_unwritten(parameter) {
    from
  } else {
    base + parameter
  }
}

// The bytes in the moves for the first `count` arguments.
spec fn moves_size(template: Template, arguments: [Operand], count: Int) -> Int {
  require 0 <= count <= arguments.size

  3 * count + bytecode.operands_size(arguments[..count]) - template.omitted_size(arguments[..count])
}

spec fn as_renamed(renames: [Register], names: Renaming, operand: Operand) -> Operand {
  :register(from) = operand else return operand
  if from >= names.parameters { return :register(names.base +% from) }
  bound = renames.get(names.first + from) else return operand
  :register(bound)
}

// Writes a copy up to its end, or passes its next call that's inlined and returns that one's site.
inline fn Renderer.write_until_copy(
  edit self,
  edit body: Body,
  plan: Plan,
  source: [Instruction],
  edit draft: Draft,
) -> Site? {
  proved require identical(@tree, tree_of(plan, @function)),
    body.is_in(@tree),
    source == @tree.code_of(body.source)
  proved require body.has_registers(@tree, @renames)
  claim body.is_in(@tree), body.source == old body.source
  claim spares(old draft.code, draft.code, body.registers.base, except: body.result)
  claim if result is some(site) {
    site.inner is not none
      and site.base == body.registers.base + @tree.input.registers_of(body.source)
      and source.get(body.position - 1) is some(call)
      and @tree.has_site(site.home.number, site, call)
      and draft.size + @tree.copy_size(site, call) + body.unwritten(@tree)
        == old draft.size + (old body).unwritten(@tree)
  } else {
    draft.size == old draft.size + (old body).unwritten(@tree)
  }

  names = body.registers
  while body.position < source.size {
    invariant body.is_in(@tree), body.source == old body.source
    invariant draft.size + body.unwritten(@tree) == old draft.size + (old body).unwritten(@tree)
    invariant spares(old draft.code, draft.code, names.base, except: body.result)

    spec before = body
    @starts.push(u32(draft.code.size))
    instruction = source[body.position]
    body.position += 1
    proof passes_one(@tree, before)
    proof renames_in_range(@tree, old body, @renames, before.position)
    match instruction {
      :compute(operator, to, left, right) => draft.push(
        :compute(operator, @rename(names, to), @operand(names, left), @operand(names, right))
      )
      :move(to, value) => draft.push(:move(@rename(names, to), @operand(names, value)))
      :output(value) => draft.push(:output(@operand(names, value)))
      :jump(target) => @write_jump(:jump(0), target, edit draft)
      :jump_if(condition, target) =>
        @write_jump(:jump_if(@operand(names, condition), 0), target, edit draft)
      :call(to, callee, arguments) => {
        @positions[body.next_site] = u32(draft.code.size)
        site = plan.sites.get_kept(SiteId { caller: @function, number: u32(body.next_site) })
        body.next_site += 1
        if site.inner is not none { return site }
        renamed = @operands(names, arguments)
        draft.push(:call(@rename(names, to), callee, renamed))
      }
      :ret(value) => {
        draft.push(:move(body.result, @operand(names, value)))
        if body.position == source.size { break }
        @write_jump(:jump(0), source.size, edit draft)
      }
    }
  }

  @starts.push(u32(draft.code.size))
  none
}

inline fn Renderer.write_jump(edit self, take jump: Instruction, target: Int, edit draft: Draft) {
  @jumps.push(Jump { at: draft.code.size, target })
  draft.push(jump)
}

// Points a finished copy's jumps at their targets, which all have places by now.
fn Renderer.close(edit self, body: Body, edit draft: Draft) {
  claim draft.size == old draft.size,
    spares(old draft.code, draft.code, bytecode.max_registers + 1, except: none)
  claim @renames == (old @renames).first_items(body.registers.first)

  for jump in @jumps[body.first_jump..] {
    draft.retarget(jump.at, @starts[body.first_start + jump.target])
  }

  @renames.truncate(body.registers.first)
  @starts.truncate(body.first_start)
  @jumps.truncate(body.first_jump)
}

// It works out both answers, since a branch would often go the wrong way.
inline fn Renderer.rename(self, names: Renaming, register: Register) -> Register {
  claim is_renamed(@renames, names, register, result)

  bound = @renames[names.first + min(register, names.parameters)]
  local = names.base + register
  if register < names.parameters { bound } else { local }
}

inline fn Renderer.operand(self, names: Renaming, operand: Operand) -> Operand {
  claim result == as_renamed(@renames, names, operand)
  claim bytecode.operand_size(result) == bytecode.operand_size(operand)

  if operand is :register(from) { :register(@rename(names, from)) } else { operand }
}

// A call that's left in a copy keeps each of its arguments, in order.
inline fn Renderer.operands(self, names: Renaming, operands: [Operand]) -> List<Operand> {
  claim result == operands.map(operand => as_renamed(@renames, names, operand))
  claim bytecode.operands_size(result) == bytecode.operands_size(operands)

  var renamed = List<Operand>()
  renamed.reserve_exact(operands.size)
  for operand in operands { renamed.push(@operand(names, operand)) }
  renamed
}
