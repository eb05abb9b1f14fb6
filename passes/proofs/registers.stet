// Why a copy leaves its caller's registers alone. It reads some of them in place, as parameters,
// but each register that it writes is its own.

part of render

spec fn is_renamed(renames: [Register], names: Renaming, from: Register, to: Register) -> Bool {
  if from < names.parameters {
    renames.get(names.first + from) == to
  } else {
    to == names.base + from
  }
}

// Whether no parameter is above the copy's registers, and none that's written is below them.
spec fn Body.has_registers(self, tree: Tree, renames: [Register]) -> Bool {
  opaque
  function = tree.input.functions.get(@source) else return false
  Renaming { first, parameters, base } = @registers
  parameters == function.parameters
    and first + parameters < renames.size
    and every parameter in 0..parameters {
      renames[first + parameter] < base + function.registers
        and (renames[first + parameter] >= base or not writes(function.code, parameter))
    }
}

// Whether it's the copy for this call, or could be inside that one.
spec fn Body.is_within(self, site: Site, call: Instruction) -> Bool {
  @registers.base >= site.base and (@result >= site.base or @result == call.destination())
}

// Whether each body's part of `renames` comes after those of the bodies before it.
spec fn are_stacked(bodies: [Body], tree: Tree, renames: [Register]) -> Bool {
  top = bodies.last() else return true
  top.has_registers(tree, renames)
    and are_stacked(bodies[..bodies.size - 1], tree, renames.first_items(top.registers.first))
}

proof fn stack_shrinks(bodies: [Body], tree: Tree, renames: [Register]) {
  require bodies.size > 0, are_stacked(bodies, tree, renames)

  top = bodies[bodies.size - 1]
  claim top.has_registers(tree, renames), top.registers.first <= renames.size
  claim are_stacked(bodies[..bodies.size - 1], tree, renames[..top.registers.first])
}

// Where a copy's instruction writes, and where its arguments are read from.
proof fn renames_in_range(tree: Tree, body: Body, renames: [Register], position: Int) {
  code = tree.code_of(body.source)
  names = body.registers

  require body.has_registers(tree, renames), body.is_in(tree), 0 <= position < code.size

  claim if code[position] is :move(from, _) | :compute(_, from, _, _) | :call(from, _, _) {
    every to: Register {
      if is_renamed(renames, names, from, to) { to >= names.base }
    }
  }

  claim if code[position] is :call(_, _, arguments) {
    are_below(arguments, renames, names, names.base + tree.input.registers_of(body.source))
  }

  function = tree.input.functions[body.source]
  prove bytecode.is_well_formed(function)
}
