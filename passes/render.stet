// Writes out the code that a plan describes. Each instruction goes straight from the input to its
// final place and registers, however deeply its copy is nested.

import ../bytecode { Batch, Draft, Instruction, Module, Operand, Register }
import ./plan { Plan, Site }
import ./survey { Survey }
import ./template { Template }

// A body that's being written: the function's own, or a copy of another.
type Body {
  source: u32,        // The function in the input that it comes from.
  position: Int = 0,  // The next of the source's instructions.
  next_site: Int,
  result: Register?,  // Where a copy's `ret` puts its value. It's none for the function's own body.

  // The first `parameters` registers are looked up in `renames`, and the rest are offset by `base`.
  parameters: u16,
  base: u16,

  // Where this body's part of each of the Renderer's stacks begins.
  first_rename: Int,
  first_start: Int,
  first_jump: Int,
}

// A jump in the output, and the position in its source that it has to reach.
type Jump { at: Int, target: Int }

// Its stacks are empty between functions, and are kept only for their memory.
pub type Renderer {
  pub readonly placed: List<Placed> = [],  // The last function's sites, from the oldest.
  draft: Draft = Draft.new(),
  suspended: List<Body> = [],
  renames: List<Register> = [],
  starts: List<u32> = [],  // Where each source instruction begins in the output.
  jumps: List<Jump> = [],
}

// A site, and where it is in the code: its call, or the start of the copy that replaced it.
pub data Placed { site: u32, position: u32 = 0 }

pub fn Renderer.new() -> Renderer { Renderer {} }

// Adds the function at `index` to the batch.
pub fn Renderer.render(
  edit self,
  module: Module,
  surveyed: Survey,
  plan: Plan,
  index: u32,
  edit batch: Batch,
) {
  original = module.functions[index]
  added = @gather(module, surveyed, plan, index)
  @draft.reserve(original.code.size + added)
  var body = @open(index, next_site: 0, result: none, base: 0)
  loop {
    source = module.functions[body.source].code
    if @write_until_copy(edit body, plan, source) is some(site) {
      :call(to, callee, arguments) = source[body.position - 1] else panic("a site is a call")
      inner = site.inner else panic("it's been inlined")
      var copied = @open(callee, inner, @rename(body, to), site.base)
      @set_up(edit copied, surveyed.template(callee), body, arguments)
      @suspended.push(replace(edit body, copied))
    } else {
      @close(body)
      body = @suspended.pop() else break
    }
  }

  batch.add(original.name, original.parameters, plan.outlines[index].registers, edit @draft)
}

// Lists a function's sites, and returns how many instructions its copies add.
fn Renderer.gather(edit self, module: Module, surveyed: Survey, plan: Plan, index: u32) -> Int {
  @placed.clear()
  @placed.grow_to(plan.outlines[index].site_count, Placed { site: 0 })
  var added = 0
  plan.each_block(index, (block, before) => {
    for nth in 0..block.size {
      @placed[before + nth].site = block.first + nth
      site = plan.sites[block.first + nth]
      if site.inner is none { continue }
      shape = plan.shapes[site.shape]
      module.functions[shape.callee].code.prefetch(0)
      added += surveyed.template(shape.callee).added_length(shape.shared_count)
    }
  })

  added
}

// Writes a body up to its end, or passes its next call that's inlined and returns that one's site.
inline fn Renderer.write_until_copy(
  edit self,
  edit body: Body,
  plan: Plan,
  source: [Instruction],
) -> Site? {
  while body.position < source.size {
    @starts.push(u32(@draft.code.size))
    instruction = source[body.position]
    body.position += 1
    if instruction is :compute(operator, to, left, right) {
      @draft.push(
        :compute(operator, @rename(body, to), @operand(body, left), @operand(body, right))
      )
    } else if instruction is :call(to, callee, arguments) {
      edit placed = @placed[body.next_site]
      placed.position = u32(@draft.code.size)
      body.next_site += 1
      site = plan.sites[placed.site]
      if site.inner is not none { return site }
      var renamed = List<Operand>()
      renamed.reserve_exact(arguments.size)
      for argument in arguments { renamed.push(@operand(body, argument)) }
      @draft.push(:call(@rename(body, to), callee, renamed))
    } else {
      @write(body, instruction, source.size)
    }
  }

  @starts.push(u32(@draft.code.size))
  none
}

fn Renderer.open(self, source: u32, next_site: Int, result: Register?, base: u16) -> Body {
  Body {
    source,
    next_site,
    result,
    parameters: 0,
    base,
    first_rename: @renames.size,
    first_start: @starts.size,
    first_jump: @jumps.size,
  }
}

// Binds a copy's parameters and clears its locals. This is the only place where an inlined call's
// arguments are written, and each is written at most once, in order. The moves only write registers
// above the caller's, so they can't change a later argument.
fn Renderer.set_up(
  edit self,
  edit copied: Body,
  template: Template,
  caller: Body,
  arguments: [Operand],
) {
  for parameter, written in arguments {
    argument = @operand(caller, written)
    if template.shared_register(parameter, argument) is some(shared) {
      @renames.push(shared)
    } else {
      own = copied.base + u16(parameter)
      @renames.push(own)
      @draft.push(:move(own, argument))
    }
  }

  copied.parameters = u16(arguments.size)
  for local in template.cleared { @draft.push(:move(copied.base + local, :constant(0))) }
}

// `end` is the length of the body's source.
inline fn Renderer.write(edit self, body: Body, instruction: Instruction, end: Int) {
  match instruction {
    :move(to, value) => @draft.push(:move(@rename(body, to), @operand(body, value)))
    :output(value) => @draft.push(:output(@operand(body, value)))
    :jump(target) => @write_jump(:jump(0), target)
    :jump_if(condition, target) => @write_jump(:jump_if(@operand(body, condition), 0), target)
    :compute(_, _, _, _) | :call(_, _, _) => panic("these are written in the loop")
    :ret(value) => if body.result is some(result) {
      @draft.push(:move(result, @operand(body, value)))
      if body.position < end { @write_jump(:jump(0), end) }
    } else {
      @draft.push(:ret(value))
    }
  }
}

inline fn Renderer.write_jump(edit self, take jump: Instruction, target: Int) {
  @jumps.push(Jump { at: @draft.code.size, target })
  @draft.push(jump)
}

// Points a finished body's jumps at their targets, which all have places by now.
fn Renderer.close(edit self, body: Body) {
  for jump in @jumps[body.first_jump..] {
    @draft.retarget(jump.at, @starts[body.first_start + jump.target])
  }

  @renames.truncate(body.first_rename)
  @starts.truncate(body.first_start)
  @jumps.truncate(body.first_jump)
}

inline fn Renderer.rename(self, body: Body, register: Register) -> Register {
  if register < body.parameters {
    @renames[body.first_rename + register]
  } else {
    body.base + register
  }
}

inline fn Renderer.operand(self, body: Body, operand: Operand) -> Operand {
  if operand is :register(from) { :register(@rename(body, from)) } else { operand }
}
