// What a copy of a function is made of, and how many bytes it adds.
//
// A copy stands where the call was. It moves the arguments into its parameters, in order, clears
// the locals that rely on starting at 0, and runs the body. Each `ret` becomes a move into the
// call's destination, with a jump past the copy unless it's the last instruction.
//
// A template is worked out once, from the input. It stays right as calls are inlined into its
// function, since a copy writes only the call's destination and registers that it sets up itself.

import ../bytecode { Function, Instruction, Operand, Register }

pub type Template {
  pub readonly cleared: List<Register>,
  growth_with_moves: Int,
  length_with_moves: u32,
  pub readonly parameters: u16,

  // The parameters that are never written: a bit for each of the first few, and then a list.
  pub readonly unwritten_mask: ParameterMask,
  is_unwritten_beyond_mask: List<Bool>,
}

pub type ParameterMask = u16
pub const masked_parameters = 16

// These are the sizes of instructions apart from their operands.
const register_size = Operand.register(0).encoded_size()
const move_size = Instruction.move(0, :register(0)).encoded_size() - register_size
const ret_size = Instruction.ret(:register(0)).encoded_size() - register_size
const call_size = Instruction.call(0, 0, []).encoded_size()

const jump_size = Instruction.jump(0).encoded_size()
const clear_size = Instruction.move(0, :constant(0)).encoded_size()

pub fn Template.new(function: Function) -> Template { from_facts(function, find_facts(function)) }

// It's much quicker, but returns none for a function that's very large or tangled.
pub fn Template.swept(function: Function, edit sweeper: Sweeper) -> Template? {
  from_facts(function, try sweeper.sweep(function))
}

fn from_facts(function: Function, take facts: Facts) -> Template {
  jumps = facts.rets - Int(function.code.last() is some(:ret(_)))
  body_size = facts.code_size + facts.rets * (move_size - ret_size) + jumps * jump_size

  // An argument's own bytes go from the call to its move, so they cancel out.
  setup_size = move_size * Int(function.parameters) + clear_size * facts.cleared.size
  Template {
    growth_with_moves: setup_size + body_size - call_size,
    length_with_moves: u32(
      Int(function.parameters) + facts.cleared.size + function.code.size + jumps - 1
    ),
    parameters: function.parameters,
    cleared: facts.cleared,
    unwritten_mask: facts.unwritten_mask,
    is_unwritten_beyond_mask: facts.is_unwritten_beyond_mask,
  }
}

// The caller's register that the copy uses as this parameter, if the argument needs no move. That
// takes a parameter that's never written, and an argument that can be read again with no effect.
pub fn Template.shared_register(self, parameter: Int, argument: Operand) -> Register? {
  is_unwritten = if parameter < masked_parameters {
    (@unwritten_mask >> parameter) & 1 == 1
  } else {
    @is_unwritten_beyond_mask[parameter - masked_parameters]
  }

  if is_unwritten and argument is :register(from) { from } else { none }
}

// Whether the mask covers every parameter.
pub fn Template.is_masked(self) -> Bool { @parameters <= masked_parameters }

pub fn Template.count_shared(self, arguments: [Operand]) -> Int {
  var count = 0
  for parameter, argument in arguments {
    count += Int(@shared_register(parameter, argument) is not none)
  }

  count
}

// The bytes that replacing a call adds, if `shared_count` of its arguments need no move and nothing
// has been inlined into the function. It's negative if the copy is smaller than the call.
pub fn Template.growth(self, shared_count: Int) -> Int {
  @growth_with_moves - shared_count * (move_size + register_size)
}

// The same for the instructions that it adds.
pub fn Template.added_length(self, shared_count: Int) -> Int {
  Int(@length_with_moves) - shared_count
}

// What a template needs to know of a function's code.
type Facts {
  cleared: List<Register>,
  code_size: Int,
  rets: Int,
  unwritten_mask: ParameterMask,
  is_unwritten_beyond_mask: List<Bool> = [],
}

// ## Most functions, in one sweep

// Its lists are kept only for their memory. For each instruction, they have a bit for each register
// that some path reaches it without writing.
pub type Sweeper { narrow: List<[u64; 1]> = [], wide: List<[u64; 4]> = [] }

pub fn Sweeper.new() -> Sweeper { Sweeper {} }

// Only a loop that's entered in its middle takes a second sweep.
const max_sweeps = 6

fn Sweeper.sweep(edit self, function: Function) -> Facts? {
  if function.parameters > masked_parameters { return none }
  if function.registers <= 64 { return sweep_with(function, edit @narrow) }
  if function.registers <= 256 { sweep_with(function, edit @wide) } else { none }
}

fn sweep_with<words>(function: Function, edit arriving: List<[u64; words]>) -> Facts? {
  arriving.clear()
  arriving.grow_to(function.code.size, [0; words])
  parameter_bits = (u64(1) << function.parameters) - 1
  arriving[0] = [u64.max_value(); words]
  arriving[0][0] = ~parameter_bits

  var read_early = [u64(0); words], written: u64 = 0, code_size = 0, rets = 0, start = 0
  for sweep in 0..max_sweeps {
    var still = [u64(0); words], restart = function.code.size
    for position in start..function.code.size {
      edit here = arriving[position]
      for k in 0..words {
        still[k] |= here[k]
        here[k] = still[k]
      }

      instruction = function.code[position]
      if sweep == 0 { code_size += instruction.encoded_size() }
      instruction.each_operand(operand => {
        if operand is :register(from) {
          read_early[from / 64] |= still[from / 64] & (u64(1) << (from % 64))
        }
      })

      if instruction.destination() is some(to) {
        still[to / 64] &= ~(u64(1) << (to % 64))
        written |= u64(1) << min(to, 63)
        continue
      }

      if instruction.jump_target() is some(target) {
        edit there = arriving[target]
        var added: u64 = 0
        for k in 0..words {
          added |= still[k] & ~there[k]
          there[k] |= still[k]
        }

        if (target <= position) & (added != 0) { restart = min(restart, target) }
      }

      if instruction is :jump(_) | :ret(_) { still = [0; words] }
      rets += Int((sweep == 0) & (instruction is :ret(_)))
    }

    if restart == function.code.size {
      var cleared = List<Register>()
      for k in 0..words { push_registers(edit cleared, 64 * k, read_early[k]) }
      return Facts { cleared, code_size, rets, unwritten_mask: u16(parameter_bits & ~written) }
    }

    start = restart
  }

  none
}

fn push_registers(edit registers: List<Register>, first: Int, mask: u64) {
  var left = mask
  while left != 0 {
    registers.push(u16(first + left.trailing_zeros()))
    left &= left - 1
  }
}

// ## Any function

fn find_facts(function: Function) -> Facts {
  var is_unwritten = List.filled(function.parameters, true), unwritten_mask: ParameterMask = 0
  for instruction in function.code {
    if instruction.destination() is some(to) and to < function.parameters {
      is_unwritten[to] = false
    }
  }

  masked = is_unwritten.first_items(masked_parameters)
  for parameter, is_set in masked { unwritten_mask |= u16(is_set) << parameter }
  Facts {
    cleared: locals_read_before_written(function),
    code_size: function.code.sum(instruction => instruction.encoded_size()),
    rets: function.code.count(instruction => instruction is :ret(_)),
    unwritten_mask,
    is_unwritten_beyond_mask: is_unwritten[masked.size..],
  }
}

// Follows the suspects, 64 at a time, along every path from the entry until they're written. Taking
// the earliest instruction first visits code that has no backward jumps in one sweep.
fn locals_read_before_written(function: Function) -> List<Register> {
  var found = List<Register>(), unwritten = List<u64>(), due = Heap<Int>()
  for group, suspects in find_suspects(function) {
    if suspects == 0 { continue }
    first = 64 * group
    var read_early: u64 = 0
    unwritten.clear()
    unwritten.grow_to(function.code.size, 0)
    unwritten[0] = suspects
    due.push(0, is_earlier)
    while due.pop(is_earlier) is some(position) {
      instruction = function.code[position]
      var still = unwritten[position]
      instruction.each_operand(operand => {
        if operand is :register(from) { read_early |= still & bit(from, first) }
      })

      if instruction.destination() is some(to) { still &= ~bit(to, first) }
      each_successor(instruction, position, next => {
        if (still & ~unwritten[next]) != 0 {
          unwritten[next] |= still
          due.push(next, is_earlier)
        }
      })
    }

    push_registers(edit found, first, read_early)
  }

  found
}

// A bit for each local that has a read with no write before it since the last jump target. Most
// locals are temporaries that have none, and one pass rules them all out.
fn find_suspects(function: Function) -> List<u64> {
  var is_target = List.filled(function.code.size, false)
  for instruction in function.code {
    if instruction.jump_target() is some(target) { is_target[target] = true }
  }

  var suspects = List.filled(Int(function.registers).ceil_div(64), u64(0))
  var written_in = List.filled(function.registers, u32(0)), stretch: u32 = 1
  for position, instruction in function.code {
    if is_target[position] { stretch += 1 }
    instruction.each_operand(operand => {
      if operand is :register(from)
          and from >= function.parameters
          and written_in[from] != stretch {
        suspects[from / 64] |= u64(1) << (from % 64)
      }
    })

    if instruction.destination() is some(to) { written_in[to] = stretch }
  }

  suspects
}

fn is_earlier(a: Int, b: Int) -> Bool { a < b }

// A register's bit in the mask for the 64 registers from `first`, or 0 if it's not among them.
fn bit(register: Register, first: Int) -> u64 {
  offset = Int(register) - first
  if 0 <= offset < 64 { u64(1) << offset } else { 0 }
}

fn each_successor(instruction: Instruction, position: Int, visit: fn(Int)) {
  if instruction is not (:jump(_) | :ret(_)) { visit(position + 1) }
  if instruction.jump_target() is some(target) { visit(target) }
}
