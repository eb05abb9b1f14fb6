// Writes out the code that a plan describes. Each instruction goes straight from the input to its
// final place and registers, however deeply its copy is nested.

import ../bytecode { Function, Instruction, Module, Operand, Register }
import ./plan { Plan }
import ./survey { Survey }
import ./template { Template }

// A body that's being written: the function's own, or a copy of another.
type Body {
  source: u32,        // The function in the input that it comes from.
  position: Int = 0,  // The next of the source's instructions.
  next_site: Int,
  result: Register?,  // Where a copy's `ret` puts its value. It's none for the function's own body.

  // The first `parameters` registers are looked up in `renames`, and the rest are offset by `base`.
  parameters: u16,
  base: u16,

  // Where this body's part of each of the Renderer's stacks begins.
  first_rename: Int,
  first_start: Int,
  first_jump: Int,
}

// A jump in the output, and the position in its source that it has to reach.
type Jump { at: Int, target: Int }

// Its stacks are empty between functions, and are kept only for their memory.
pub type Renderer {
  code: List<Instruction> = [],
  suspended: List<Body> = [],
  renames: List<Register> = [],
  starts: List<u32> = [],  // Where each source instruction begins in the output.
  jumps: List<Jump> = [],
}

// `positions` says where each of the function's sites is in the code: its call, or the start of the
// copy that replaced it.
pub data Rendered { function: Function, sites: List<u32>, positions: List<u32> }

pub fn Renderer.new() -> Renderer { Renderer {} }

pub fn Renderer.render(
  edit self,
  module: Module,
  surveyed: Survey,
  plan: Plan,
  index: u32,
) -> Rendered {
  outline = plan.outlines[index]
  var sites = List.filled(outline.site_count, u32(0))
  var positions = List.filled(outline.site_count, u32(0))
  plan.each_block(index, (block, before) => {
    for nth in 0..block.size { sites[before + nth] = block.first + nth }
  })

  var body = @open(index, next_site: 0, result: none, base: 0)
  @code.reserve(module.functions[index].code.size)

  loop {
    source = module.functions[body.source].code
    @starts.push(u32(@code.size))
    if body.position == source.size {
      @close(body)
      body = @suspended.pop() else break
      continue
    }

    instruction = source[body.position]
    body.position += 1
    if instruction is :call(to, callee, arguments) {
      site = plan.sites[sites[body.next_site]]
      positions[body.next_site] = u32(@code.size)
      body.next_site += 1
      if site.inner is some(inner) {
        var copied = @open(callee, inner, @rename(body, to), site.base)
        @set_up(edit copied, surveyed.template(callee), body, arguments)
        @suspended.push(replace(edit body, copied))
        continue
      }
    }

    @write(body, instruction, source.size)
  }

  original = module.functions[index]
  function = Function {
    name: original.name,
    parameters: original.parameters,
    registers: outline.registers,
    code: replace(edit @code, []),
  }

  Rendered { function, sites, positions }
}

fn Renderer.open(self, source: u32, next_site: Int, result: Register?, base: u16) -> Body {
  Body {
    source,
    next_site,
    result,
    parameters: 0,
    base,
    first_rename: @renames.size,
    first_start: @starts.size,
    first_jump: @jumps.size,
  }
}

// Binds a copy's parameters and clears its locals. This is the only place where an inlined call's
// arguments are written, and each is written at most once, in order. The moves only write registers
// above the caller's, so they can't change a later argument.
fn Renderer.set_up(
  edit self,
  edit copied: Body,
  template: Template,
  caller: Body,
  arguments: [Operand],
) {
  for parameter, written in arguments {
    argument = @operand(caller, written)
    if template.shared_register(parameter, argument) is some(shared) {
      @renames.push(shared)
    } else {
      own = copied.base + u16(parameter)
      @renames.push(own)
      @code.push(:move(own, argument))
    }
  }

  copied.parameters = u16(arguments.size)
  for local in template.cleared { @code.push(:move(copied.base + local, :constant(0))) }
}

// `end` is the length of the body's source.
fn Renderer.write(edit self, body: Body, instruction: Instruction, end: Int) {
  match instruction {
    :move(to, value) => @code.push(:move(@rename(body, to), @operand(body, value)))
    :compute(operator, to, left, right) => {
      @code.push(:compute(operator, @rename(body, to), @operand(body, left), @operand(body, right)))
    }
    :output(value) => @code.push(:output(@operand(body, value)))
    :jump(target) => @write_jump(:jump(0), target)
    :jump_if(condition, target) => @write_jump(:jump_if(@operand(body, condition), 0), target)
    :call(to, callee, arguments) => {
      @code.push(:call(@rename(body, to), callee, arguments.map(each => @operand(body, each))))
    }
    :ret(value) => if body.result is some(result) {
      @code.push(:move(result, @operand(body, value)))
      if body.position < end { @write_jump(:jump(0), end) }
    } else {
      @code.push(:ret(value))
    }
  }
}

fn Renderer.write_jump(edit self, take jump: Instruction, target: Int) {
  @jumps.push(Jump { at: @code.size, target })
  @code.push(jump)
}

// Points a finished body's jumps at their targets, which all have places by now.
fn Renderer.close(edit self, body: Body) {
  for jump in @jumps[body.first_jump..] {
    @code[jump.at].retarget(@starts[body.first_start + jump.target])
  }

  @renames.truncate(body.first_rename)
  @starts.truncate(body.first_start)
  @jumps.truncate(body.first_jump)
}

fn Renderer.rename(self, body: Body, register: Register) -> Register {
  if register < body.parameters {
    @renames[body.first_rename + register]
  } else {
    body.base + register
  }
}

fn Renderer.operand(self, body: Body, operand: Operand) -> Operand {
  if operand is :register(from) { :register(@rename(body, from)) } else { operand }
}
