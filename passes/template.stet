// What a copy of a function is made of, and how many bytes it adds.
//
// A copy stands where the call was. It moves the arguments that need it into its parameters, in
// order, clears the locals that rely on starting at 0, and runs the body. Each `ret` becomes a move
// into the call's destination, with a jump past the copy unless it's the last instruction.
//
// A template is worked out once, from the input. It stays right as calls are inlined into its
// function, since a copy writes only the call's destination and registers that it sets up itself.

import graph { Graph }
import ../bytecode { Function, Instruction, Operand, Register }
import ./parameters {
  ParameterMask, Parameters, Usage, has_bit, has_register, is_register, masked_parameters, reads,
  writes,
}

pub type Template {
  pub readonly cleared: List<Register>,
  growth_with_moves: Int,
  length_with_moves: u32,
  pub readonly function_size: u32,  // The whole function's encoded size.
  pub readonly parameters: Parameters,
}

// The moves that a copy does without: how many, and the bytes that they would have taken.
pub data Omitted { count: u16, size: u32 }

pub inline fn Omitted.of_registers(count: u16) -> Omitted {
  Omitted { count, size: u32(Int(count) * (move_size + register_size)) }
}

// These are the sizes of instructions apart from their operands.
const register_size = Operand.register(0).encoded_size()
const move_size = Instruction.move(0, :register(0)).encoded_size() - register_size
const ret_size = Instruction.ret(:register(0)).encoded_size() - register_size
const call_size = Instruction.call(0, 0, []).encoded_size()

const jump_size = Instruction.jump(0).encoded_size()
const clear_size = Instruction.move(0, :constant(0)).encoded_size()

// Whether it has the function's true size, and is right about its parameters.
pub spec fn Template.describes(self, function: Function) -> Bool {
  opaque
  @parameters.are_those_of(function)
    and @function_size == bytecode.function_size(function)
    and @growth_with_moves
      == move_size * @parameters.count
        + clear_size * @cleared.size
        + body_size(function.code)
        - call_size
}

// The size of a copy of some code, which ends where its function does.
pub spec fn body_size(code: [Instruction]) -> Int {
  jumps = ret_count(code) - Int(code.last() is some(:ret(_)))
  bytecode.code_size(code) + ret_count(code) * (move_size - ret_size) + jumps * jump_size
}

spec fn ret_count(code: [Instruction]) -> Int { code.count(instruction => instruction is :ret(_)) }

// Whether an argument needs no move.
pub spec fn Template.omits(self, parameter: Int, argument: Operand) -> Bool {
  match argument {
    :register(_) => @parameters.is_unwritten(parameter) or @parameters.is_unread(parameter)
    :constant(_) => @parameters.is_unread(parameter)
    :input => false
  }
}

pub spec fn Template.omitted_count(self, arguments: [Operand]) -> Int {
  claim 0 <= result <= arguments.size

  last = arguments.last() else return 0
  parameter = arguments.size - 1
  @omitted_count(arguments[..parameter]) + Int(@omits(parameter, last))
}

pub spec fn Template.omitted_size(self, arguments: [Operand]) -> Int {
  last = arguments.last() else return 0
  parameter = arguments.size - 1
  @omitted_size(arguments[..parameter])
    + if @omits(parameter, last) { bytecode.instruction_size(:move(0, last)) } else { 0 }
}

pub spec fn Omitted.is_for(self, made: Template, arguments: [Operand]) -> Bool {
  @count == made.omitted_count(arguments) and @size == made.omitted_size(arguments)
}

// It's `growth`, in exact arithmetic.
pub spec fn Template.exact_growth(self, omitted_size: Int) -> Int {
  @growth_with_moves - omitted_size
}

pub fn Template.new(function: Function) -> Template {
  claim result.describes(function)

  from_facts(function, find_facts(function))
}

// It's much quicker, but returns none for a function that's very large or tangled.
pub fn Template.swept(function: Function, edit sweeper: Sweeper) -> Template? {
  claim if result is some(made) { made.describes(function) }

  from_facts(function, try sweeper.sweep(function))
}

fn from_facts(function: Function, take facts: Facts) -> Template {
  proved require facts.are_true_of(function)
  claim result.describes(function)

  jumps = facts.rets - Int(function.code.last() is some(:ret(_)))
  copied_size = facts.code_size + facts.rets * (move_size - ret_size) + jumps * jump_size

  // An argument's own bytes go from the call to its move, so they cancel out.
  setup_size = move_size * Int(function.parameters) + clear_size * facts.cleared.size
  Template {
    growth_with_moves: setup_size + copied_size - call_size,
    length_with_moves: u32(
      Int(function.parameters) + facts.cleared.size + function.code.size + jumps - 1
    ),
    function_size: u32(bytecode.function_header_size + function.name.size + facts.code_size),
    cleared: facts.cleared,
    parameters: facts.parameters,
  }
}

// The caller's register that the copy uses as this parameter, if it doesn't use one of its own.
// That takes a parameter that's never written, and an argument that can be read again with no
// effect.
pub fn Template.shared_register(self, parameter: Int, argument: Operand) -> Register? {
  claim if result is some(shared) { argument == :register(shared) }
  claim (result is not none) == (@parameters.is_unwritten(parameter) and argument is :register(_))

  if @parameters.usage(parameter).is_unwritten and argument is :register(from) {
    from
  } else {
    none
  }
}

// Evaluating `input` consumes a value or traps, so it's moved even to a parameter that's never
// read.
pub inline fn Template.needs_move(self, parameter: Int, argument: Operand) -> Bool {
  claim result == not @omits(parameter, argument)

  usage = @parameters.usage(parameter)
  match argument {
    :register(_) => not (usage.is_unwritten | usage.is_unread)
    :constant(_) => not usage.is_unread
    :input => true
  }
}

pub fn Template.omitted(self, arguments: [Operand]) -> Omitted {
  claim result.is_for(self, arguments)

  var omitted = Omitted { count: 0, size: 0 }
  for parameter, argument in arguments {
    if @needs_move(parameter, argument) { continue }
    omitted.count += 1
    omitted.size += u32(move_size + argument.encoded_size())
  }

  omitted
}

// The bytes that replacing a call adds, if its copy does without these moves and nothing has been
// inlined into the function. It's negative if the copy is smaller than the call.
pub fn Template.growth(self, omitted: Omitted) -> Int {
  claim result == @exact_growth(omitted.size)

  @growth_with_moves - omitted.size
}

// The same for the instructions that it adds.
pub fn Template.added_length(self, omitted_count: Int) -> Int {
  Int(@length_with_moves) - omitted_count
}

// What a template needs to know of a function's code.
type Facts { cleared: List<Register>, code_size: Int, rets: Int, parameters: Parameters }

// It says nothing of `cleared`, which is only tested.
spec fn Facts.are_true_of(self, function: Function) -> Bool {
  @code_size == bytecode.code_size(function.code)
    and @rets == ret_count(function.code)
    and @parameters.are_those_of(function)
}

// ## Most functions, in one sweep

// Its lists are kept only for their memory. For each instruction, they have a bit for each register
// that some path reaches it without writing.
pub type Sweeper { narrow: List<[u64; 1]> = [], wide: List<[u64; 4]> = [] }

pub fn Sweeper.new() -> Sweeper { Sweeper {} }

// Only a loop that's entered in its middle takes a second sweep.
const max_sweeps = 6

fn Sweeper.sweep(edit self, function: Function) -> Facts? {
  claim if result is some(facts) { facts.are_true_of(function) }

  if function.parameters > masked_parameters { return none }
  if function.registers <= 64 { return sweep_with(function, edit @narrow) }
  if function.registers <= 256 { sweep_with(function, edit @wide) } else { none }
}

fn sweep_with<words>(function: Function, edit arriving: List<[u64; words]>) -> Facts? {
  proved require function.parameters <= masked_parameters
  claim if result is some(facts) { facts.are_true_of(function) }

  arriving.clear()
  arriving.grow_to(function.code.size, [0; words])
  parameter_bits = (u64(1) << function.parameters) - 1
  arriving[0] = [u64.max_value(); words]
  arriving[0][0] = ~parameter_bits

  var read_early = [u64(0); words], tally = Tally {}, start = 0
  for sweep in 0..max_sweeps {
    invariant if sweep == 0 { start == 0 and tally.covers([]) } else { tally.covers(function.code) }

    var still = [u64(0); words], restart = function.code.size
    for position in start..function.code.size {
      invariant tally.covers(if sweep == 0 { function.code[..position] } else { function.code })

      edit here = arriving[position]
      for k in 0..words {
        still[k] |= here[k]
        here[k] = still[k]
      }

      instruction = function.code[position]
      if sweep == 0 {
        tally.add(instruction, proof_only(function.code[..position]))
      }

      instruction.each_operand(operand => {
        if operand is :register(from) {
          read_early[from / 64] |= still[from / 64] & (u64(1) << (from % 64))
        }
      })

      if instruction.destination() is some(to) {
        still[to / 64] &= ~(u64(1) << (to % 64))
        continue
      }

      if instruction.jump_target() is some(target) {
        edit there = arriving[target]
        var added: u64 = 0
        for k in 0..words {
          added |= still[k] & ~there[k]
          there[k] |= still[k]
        }

        if (target <= position) & (added != 0) { restart = min(restart, target) }
      }

      if instruction is :jump(_) | :ret(_) { still = [0; words] }
    }

    if restart == function.code.size {
      var cleared = List<Register>()
      for k in 0..words { push_registers(edit cleared, 64 * k, read_early[k]) }
      return Facts {
        cleared,
        code_size: tally.code_size,
        rets: tally.rets,
        parameters: Parameters {
          count: function.parameters,
          unwritten_mask: tally.unwritten(parameter_bits),
          unread_mask: tally.unread(function.parameters),
        },
      }
    }

    start = restart
  }

  none
}

// What the first sweep adds up. `written` and `read` have a bit for each of the first registers.
type Tally { code_size: Int = 0, rets: Int = 0, written: u64 = 0, read: u64 = 0 }

spec fn Tally.covers(self, code: [Instruction]) -> Bool {
  @code_size == bytecode.code_size(code)
    and @rets == ret_count(code)
    and every register in 0..masked_parameters {
      (not writes(code, register) or (@written >> register) & 1 == 1)
        and reads(code, register) == ((@read >> register) & 1 == 1)
    }
}

inline fn Tally.add(edit self, instruction: Instruction, earlier: ProofOnly<List<Instruction>>) {
  proved require @covers(earlier)
  claim @covers(earlier + [instruction])

  @code_size += instruction.encoded_size()
  @rets += Int(instruction is :ret(_))
  if instruction.destination() is some(to) { @written |= u64(1) << min(to, 63) }
  match instruction {
    :move(_, value) | :output(value) | :jump_if(value, _) | :ret(value) => @read |= bit_of(value)
    :compute(_, _, left, right) => @read |= bit_of(left) | bit_of(right)
    :call(_, _, arguments) => @read |= bits_of(arguments)
    :jump(_) => {}
  }
}

inline fn bit_of(operand: Operand) -> u64 {
  claim every register in 0..masked_parameters {
    is_register(operand, register) == ((result >> register) & 1 == 1)
  }

  if operand is :register(from) { u64(1) << min(from, 63) } else { 0 }
}

inline fn bits_of(operands: [Operand]) -> u64 {
  claim every register in 0..masked_parameters {
    has_register(operands, register) == ((result >> register) & 1 == 1)
  }

  var bits: u64 = 0
  for operand in operands { bits |= bit_of(operand) }

  bits
}

inline fn Tally.unread(self, parameters: u16) -> ParameterMask {
  proved require parameters <= masked_parameters
  claim every parameter in 0..parameters {
    has_bit(result, parameter) == ((@read >> parameter) & 1 == 0)
  }

  u16(((u64(1) << parameters) - 1) & ~@read)
}

inline fn Tally.unwritten(self, parameter_bits: u64) -> ParameterMask {
  claim every parameter in 0..masked_parameters {
    if has_bit(result, parameter) { (@written >> parameter) & 1 == 0 }
  }

  u16(parameter_bits & ~@written)
}

fn push_registers(edit registers: List<Register>, first: Int, mask: u64) {
  var left = mask
  while left != 0 {
    registers.push(u16(first + left.trailing_zeros()))
    left &= left - 1
  }
}

// ## Any function

fn find_facts(function: Function) -> Facts {
  claim result.are_true_of(function)

  var usages = List.filled(function.parameters, Usage {})
  for position, instruction in function.code {
    invariant every parameter, usage in usages {
      usage.is_unwritten != writes(function.code[..position], parameter)
        and usage.is_unread != reads(function.code[..position], parameter)
    }

    if instruction.destination() is some(to) and to < function.parameters {
      usages[to].is_unwritten = false
    }

    match instruction {
      :move(_, value) | :output(value) | :jump_if(value, _) | :ret(value) =>
        note_reads(edit usages, [value])
      :compute(_, _, left, right) => note_reads(edit usages, [left, right])
      :call(_, _, arguments) => note_reads(edit usages, arguments)
      :jump(_) => {}
    }
  }

  Facts {
    cleared: locals_read_before_written(function),
    code_size: function.code.sum(instruction => instruction.encoded_size()),
    rets: function.code.count(instruction => instruction is :ret(_)),
    parameters: Parameters.of(usages),
  }
}

inline fn note_reads(edit usages: [Usage], operands: [Operand]) {
  claim every parameter, was in old usages {
    usages[parameter].is_unwritten == was.is_unwritten
      and usages[parameter].is_unread == (was.is_unread and not has_register(operands, parameter))
  }

  for operand in operands {
    if operand is :register(from) and from < usages.size { usages[from].is_unread = false }
  }
}

// Follows the suspects, 64 at a time, along every path from the entry until they're written.
//
// In reverse postorder, however the code is laid out, an instruction comes after all that lead to
// it, apart from the ends of loops. Those bring nothing new to a loop that's only entered at its
// top, so one sweep does nearly everything. An instruction is only visited again if it gains a bit.
fn locals_read_before_written(function: Function) -> List<Register> {
  all_suspects = find_suspects(function)
  if all_suspects.all(suspects => suspects == 0) { return [] }

  order = reverse_postorder(function.code)
  var found = List<Register>(), unwritten = List<u64>(), is_due = List<Bool>(), due = Deque<u32>()
  for group, suspects in all_suspects {
    if suspects == 0 { continue }
    first = 64 * group
    var read_early: u64 = 0, swept = 0
    unwritten.clear()
    unwritten.grow_to(function.code.size, 0)
    unwritten[0] = suspects
    is_due.clear()
    is_due.grow_to(function.code.size, true)

    // After the sweep, `due` has the instructions that have gained a bit since their last visit.
    while (order.get(swept) else due.pop_front()) is some(position) {
      swept += 1
      is_due[position] = false
      var still = unwritten[position]
      if still == 0 { continue }
      instruction = function.code[position]
      instruction.each_operand(operand => {
        if operand is :register(from) { read_early |= still & bit(from, first) }
      })

      if instruction.destination() is some(to) { still &= ~bit(to, first) }
      each_successor(instruction, position, next => {
        if (still & ~unwritten[next]) != 0 {
          unwritten[next] |= still
          if not replace(edit is_due[next], true) { due.push_back(u32(next)) }
        }
      })
    }

    push_registers(edit found, first, read_early)
  }

  found
}

// The positions of the instructions that can be reached from the entry.
fn reverse_postorder(code: [Instruction]) -> List<u32> {
  require not code.is_empty()

  flow = Graph.filled_by(code.size, (edit edges, position) => {
    each_successor(code[position], position, next => edges.add(next))
  })

  flow.postorder([0]).reversed()
}

// A bit for each local that has a read with no write before it in the same block, where each jump
// target starts a new block. Most locals are temporaries that have none, and one pass rules them
// all out.
fn find_suspects(function: Function) -> List<u64> {
  var is_target = List.filled(function.code.size, false)
  for instruction in function.code {
    if instruction.jump_target() is some(target) { is_target[target] = true }
  }

  var suspects = List.filled(Int(function.registers).ceil_div(64), u64(0))
  var written_in = List.filled(function.registers, u32(0)), block: u32 = 1
  for position, instruction in function.code {
    if is_target[position] { block += 1 }
    instruction.each_operand(operand => {
      if operand is :register(from) and from >= function.parameters and written_in[from] != block {
        suspects[from / 64] |= u64(1) << (from % 64)
      }
    })

    if instruction.destination() is some(to) { written_in[to] = block }
  }

  suspects
}

// A register's bit in the mask for the 64 registers from `first`, or 0 if it's not among them.
fn bit(register: Register, first: Int) -> u64 {
  offset = Int(register) - first
  if 0 <= offset < 64 { u64(1) << offset } else { 0 }
}

fn each_successor(instruction: Instruction, position: Int, visit: fn(Int)) {
  if instruction is not (:jump(_) | :ret(_)) { visit(position + 1) }
  if instruction.jump_target() is some(target) { visit(target) }
}
