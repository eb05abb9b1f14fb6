// Builds a module on several cores, and makes the checks of `Module.new` as each instruction is
// written. Going over the code a second time would take nearly as long as writing it.

part of bytecode

// A call's target, and how many arguments it's given.
type Arity { callee: u32, arguments: u16 }

spec fn has_every_call(calls: [Arity], code: [Instruction]) -> Bool {
  opaque
  every instruction in code { has_call(calls, instruction) }
}

spec fn has_call(calls: [Arity], instruction: Instruction) -> Bool {
  :call(_, callee, arguments) = instruction else return true
  arguments.size <= 0xffff and calls.has(Arity { callee, arguments: u16(arguments.size) })
}

// A function's code so far, and what that code asks of its function and its module. If it revises a
// function, `pending` is the rest of the original, and `size` is only the change in size.
internal type Draft {
  internal readonly code: List<Instruction> = [],
  internal readonly pending: [Instruction] = [],
  internal readonly size: Int = 0,
  highest_register: Int = -1,
  furthest_target: u32 = 0,
  calls: List<Arity> = [],
  internal readonly original: ProofOnly<List<Instruction>> = proof_only([]),
}
  claim @size == code_size(@code) + code_size(@pending) - code_size(@original)
  claim all_stay_within(@code, @highest_register + 1, @furthest_target + 1)
  claim all_stay_within(@pending, @highest_register + 1, @furthest_target + 1)
  claim has_every_call(@calls, @code)

// Whether it isn't revising a function.
internal spec fn Draft.is_new(self) -> Bool { @original.is_empty() and @pending.is_empty() }

internal spec fn Draft.is_blank(self) -> Bool { @is_new() and @code.is_empty() }

internal spec fn Draft.is_start_of(self, function: Function) -> Bool {
  @code.is_empty() and @pending == function.code and @original == function.code
}

internal fn Draft.new() -> Draft { Draft {} }

internal fn Draft.reserve(edit self, instructions: Int) { @code.reserve_exact(instructions) }

internal inline fn Draft.push(edit self, take instruction: Instruction) {
  claim @code == old @code + [old instruction]
  claim @size == old @size + instruction_size(old instruction)

  @highest_register = highest_register(instruction, @highest_register)
  if instruction.jump_target() is some(target) { @furthest_target = max(@furthest_target, target) }
  if instruction is :call(_, callee, arguments) {
    @calls.push(Arity { callee, arguments: u16(arguments.size) })
  }

  @size += instruction.encoded_size()
  @code.push(instruction)
}

inline fn highest_register(instruction: Instruction, so_far: Int) -> Int {
  claim result >= so_far, uses_only(instruction, result + 1)

  var highest = if instruction.destination() is some(to) { max(so_far, to) } else { so_far }
  instruction.each_operand(operand => if operand is :register(from) {
    highest = max(highest, from)
  })

  highest
}

// Starts on a revision of a module's function. That has passed its checks and been measured, so the
// instructions that are kept only have to be copied.
internal fn Draft.revise(edit self, module: Module, function: Int) {
  from module
  require @code.is_empty(), @pending.is_empty()
  claim @is_start_of(module.functions[function])

  @pending = module.functions[function].code
  @original = proof_only(@pending)
  @size = 0
  @highest_register = Int(module.functions[function].registers) - 1
  @furthest_target = u32(@pending.size - 1)
}

// Copies the next `count` of the pending instructions.
internal fn Draft.keep(edit self, count: Size) {
  for kept, instruction in @pending[..count] {
    invariant @code == old @code + @pending[..kept], has_every_call(@calls, @code)

    if instruction is :call(_, callee, arguments) {
      @calls.push(Arity { callee, arguments: u16(arguments.size) })
    }

    @code.push(instruction)
  }

  @pending = @pending[count..]
}

// Leaves out the next pending instruction.
internal fn Draft.skip(edit self) {
  @size -= @pending[0].encoded_size()
  @pending = @pending[1..]
}

// Changes where the jump at `position` goes.
internal fn Draft.retarget(edit self, position: Int, target: u32) {
  claim @code.size == old @code.size

  @furthest_target = max(@furthest_target, target)
  @code[position].retarget(target)
}

// Gives the target of each call that's been written a new number.
internal fn Draft.renumber(edit self, number_of: fn(u32) -> u32) {
  claim @size == old @size

  @calls.clear()
  for edit instruction in @code {
    if edit instruction is :call(_, callee, arguments) {
      callee = number_of(callee)
      @calls.push(Arity { callee, arguments: u16(arguments.size) })
    }
  }
}

// Functions that follow each other in a module. Either all of them are new, or all are revisions.
internal unique type Batch {
  internal readonly functions: List<Function> = [],
  internal readonly is_sound: Bool = true,  // Whether none of them has a flaw of its own.
  calls: List<Arity> = [],                  // These can only be checked against the whole module.
  internal readonly size: Int = 0,          // The bytes that they add.

  // The functions that they're revisions of, and those that are left out.
  internal readonly originals: ProofOnly<List<Function>> = proof_only([]),
}
  claim @size == total_size(@functions) - total_size(@originals)
  claim if @is_sound {
    every function in @functions { is_well_formed(function) }
  }
  claim every function in @functions { has_every_call(@calls, function.code) }

internal fn Batch.new() -> Batch { Batch {} }

internal fn Batch.reserve(edit self, functions: Int, calls: Int) {
  @functions.reserve_exact(functions)
  @calls.reserve_exact(calls)
}

// Adds a new function with the draft's code, and leaves the draft empty.
internal fn Batch.add(edit self, name: Str, parameters: u16, registers: u16, edit draft: Draft) {
  proved require draft.is_new()
  claim draft.is_blank(), @originals == old @originals
  claim @size == old @size + function_header_size + name.size + old draft.size

  @finish(name, parameters, registers, edit draft, function_header_size + name.size, proof_only([]))
}

// The same for a draft that has revised all of `original`.
internal fn Batch.add_revision(edit self, original: Function, registers: u16, edit draft: Draft) {
  require draft.pending.is_empty()
  proved require draft.original == original.code
  claim @originals == old @originals + [original], @size == old @size + old draft.size

  @finish(original.name, original.parameters, registers, edit draft, 0, proof_only([original]))
}

// Revises a function by leaving it out.
internal fn Batch.omit(edit self, original: Function) {
  claim @originals == old @originals + [original], @size == old @size - function_size(original)

  @size -= original.encoded_size()
  @originals = proof_only(@originals + [original])
}

// `header_growth` is what the function adds apart from its code.
fn Batch.finish(
  edit self,
  name: Str,
  parameters: u16,
  registers: u16,
  edit draft: Draft,
  header_growth: Int,
  replaced: ProofOnly<List<Function>>,
) {
  proved require draft.pending.is_empty()
  proved require total_size(replaced) + header_growth
    == function_header_size + name.size + code_size(draft.original)
  claim draft.is_blank(), @originals == old @originals + replaced
  claim @size == old @size + header_growth + old draft.size

  @is_sound = @is_sound
    and parameters <= registers
    and draft.highest_register < registers
    and draft.furthest_target < draft.code.size
    and draft.code.last() is some(:ret(_) | :jump(_))

  @size += header_growth + draft.size
  @calls.extend(draft.calls)
  @functions.push(Function { name, parameters, registers, code: draft.code.take() })
  @originals = proof_only(@originals + replaced)
  draft.calls.clear()
  (draft.size, draft.highest_register, draft.furthest_target) = (0, -1, 0)
  draft.original = proof_only([])
}

// It's `Module.new` of the batches' new functions, in order.
internal fn Module.join(take batches: List<Batch>) -> Module fails Invalid {
  proved require every batch in batches { batch.originals.is_empty() }
  proved require added_size(batches) <= 1 << 56
  claim if succeeds { result.size == module_header_size + added_size(old batches) }

  joined(module_header_size, batches)
}

// The same for batches that have revised or left out each of this module's functions.
internal fn Module.revised(self, take batches: List<Batch>) -> Module fails Invalid {
  proved require replaced_size(batches) == total_size(@functions)
  claim if succeeds { result.size == @size + added_size(old batches) }
  claim if succeeds { result.functions == functions_in(old batches) }

  joined(@size, batches)
}

// The size of the functions that the batches have revised.
internal spec fn replaced_size(batches: [Batch]) -> Int {
  batches.sum(batch => total_size(batch.originals))
}

internal spec fn added_size(batches: [Batch]) -> Int { batches.sum(batch => batch.size) }

internal spec fn functions_in(batches: [Batch]) -> [Function] {
  batches.flat_map(batch => batch.functions)
}

fn joined(size_before: Int, take batches: List<Batch>) -> Module fails Invalid {
  proved require size_before == module_header_size + replaced_size(batches)
  claim if succeeds { result.size == size_before + added_size(old batches) }
  claim if succeeds { result.functions == functions_in(old batches) }

  count = batches.sum(batch => batch.functions.size)
  var functions = List<Function>(), parameters = List<u16>(), size = size_before
  functions.reserve_exact(count)
  parameters.reserve_exact(count)
  var calls = List<List<Arity>>(), are_all_sound = true
  for done, batch in take batches {
    invariant size == size_before + total_size(functions) - replaced_size((old batches)[..done])
    invariant size == size_before + added_size((old batches)[..done])
    invariant functions == functions_in((old batches)[..done])
    invariant parameters.size == functions.size
    invariant every index, function in functions { parameters[index] == function.parameters }
    invariant if are_all_sound {
      every function in functions { is_well_formed(function) }
    }

    invariant every function in functions {
      any made in calls { has_every_call(made, function.code) }
    }

    Batch { functions: added, calls: made, is_sound, size: growth, .. } = take batch
    push_parameters(edit parameters, added)
    functions.append(added)
    calls.push(made)
    are_all_sound = are_all_sound and is_sound
    size += growth
  }

  is_valid = size <= max_module_size and are_all_sound and calls.all(made => {
    made.all(call => parameters.get(call.callee) == call.arguments)
  })

  // Module.new finds which flaw comes first.
  if is_valid { Module { functions, size } } else { Module.new(functions) }
}

fn push_parameters(edit parameters: List<u16>, functions: [Function]) {
  claim parameters == old parameters + functions.map(function => function.parameters)

  for function in functions { parameters.push(function.parameters) }
}
