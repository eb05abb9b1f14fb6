// What a copy of a function is made of, and how many bytes it adds.
//
// A copy stands where the call was. It moves the arguments into its parameters, in order, clears
// the locals that rely on starting at 0, and runs the body. Each `ret` becomes a move into the
// call's destination, with a jump past the copy unless it's the last instruction.
//
// A template is worked out once, from the input. It stays right as calls are inlined into its
// function, since a copy writes only the call's destination and registers that it sets up itself.

import ../bytecode { Function, Instruction, Operand, Register }

pub type Template {
  is_written: List<Bool>,  // For each parameter.
  pub readonly cleared: List<Register>,
  growth_with_moves: Int,
}

// These are the sizes of instructions apart from their operands.
const register_size = Operand.register(0).encoded_size()
const move_size = Instruction.move(0, :register(0)).encoded_size() - register_size
const ret_size = Instruction.ret(:register(0)).encoded_size() - register_size
const call_size = Instruction.call(0, 0, []).encoded_size()

const jump_size = Instruction.jump(0).encoded_size()
const clear_size = Instruction.move(0, :constant(0)).encoded_size()

pub fn Template.new(function: Function) -> Template {
  var is_written = List.filled(function.parameters, false), body_size = 0
  for position, instruction in function.code {
    if instruction.destination() is some(to) and to < function.parameters { is_written[to] = true }
    body_size += instruction.encoded_size()
    if instruction is :ret(_) {
      body_size += move_size - ret_size
      if position + 1 < function.code.size { body_size += jump_size }
    }
  }

  // An argument's own bytes go from the call to its move, so they cancel out.
  cleared = locals_read_before_written(function)
  setup_size = move_size * Int(function.parameters) + clear_size * cleared.size
  Template { is_written, cleared, growth_with_moves: setup_size + body_size - call_size }
}

// The caller's register that the copy uses as this parameter, if the argument needs no move. That
// takes a parameter that's never written, and an argument that can be read again with no effect.
pub fn Template.shared_register(self, parameter: Int, argument: Operand) -> Register? {
  if argument is :register(from) and not @is_written[parameter] { from } else { none }
}

pub fn Template.count_shared(self, arguments: [Operand]) -> Int {
  var count = 0
  for parameter, argument in arguments {
    count += Int(@shared_register(parameter, argument) is not none)
  }

  count
}

// The bytes that replacing a call adds, if `shared_count` of its arguments need no move and nothing
// has been inlined into the function. It's negative if the copy is smaller than the call.
pub fn Template.growth(self, shared_count: Int) -> Int {
  @growth_with_moves - shared_count * (move_size + register_size)
}

// Follows the suspects, 64 at a time, along every path from the entry until they're written. Taking
// the earliest instruction first visits code that has no backward jumps in one sweep.
fn locals_read_before_written(function: Function) -> List<Register> {
  var found = List<Register>(), unwritten = List<u64>(), due = Heap<Int>()
  for group, suspects in find_suspects(function) {
    if suspects == 0 { continue }
    first = 64 * group
    var read_early: u64 = 0
    unwritten.clear()
    unwritten.grow_to(function.code.size, 0)
    unwritten[0] = suspects
    due.push(0, is_earlier)
    while due.pop(is_earlier) is some(position) {
      instruction = function.code[position]
      var still = unwritten[position]
      instruction.each_operand(operand => {
        if operand is :register(from) { read_early |= still & bit(from, first) }
      })

      if instruction.destination() is some(to) { still &= ~bit(to, first) }
      each_successor(instruction, position, next => {
        if (still & ~unwritten[next]) != 0 {
          unwritten[next] |= still
          due.push(next, is_earlier)
        }
      })
    }

    while read_early != 0 {
      found.push(u16(first + read_early.trailing_zeros()))
      read_early &= read_early - 1
    }
  }

  found
}

// A bit for each local that has a read with no write before it since the last jump target. Most
// locals are temporaries that have none, and one pass rules them all out.
fn find_suspects(function: Function) -> List<u64> {
  var is_target = List.filled(function.code.size, false)
  for instruction in function.code {
    if instruction.jump_target() is some(target) { is_target[target] = true }
  }

  var suspects = List.filled(Int(function.registers).ceil_div(64), u64(0))
  var written_in = List.filled(function.registers, u32(0)), stretch: u32 = 1
  for position, instruction in function.code {
    if is_target[position] { stretch += 1 }
    instruction.each_operand(operand => {
      if operand is :register(from)
          and from >= function.parameters
          and written_in[from] != stretch {
        suspects[from / 64] |= u64(1) << (from % 64)
      }
    })

    if instruction.destination() is some(to) { written_in[to] = stretch }
  }

  suspects
}

fn is_earlier(a: Int, b: Int) -> Bool { a < b }

// A register's bit in the mask for the 64 registers from `first`, or 0 if it's not among them.
fn bit(register: Register, first: Int) -> u64 {
  offset = Int(register) - first
  if 0 <= offset < 64 { u64(1) << offset } else { 0 }
}

fn each_successor(instruction: Instruction, position: Int, visit: fn(Int)) {
  if instruction is not (:jump(_) | :ret(_)) { visit(position + 1) }
  if instruction.jump_target() is some(target) { visit(target) }
}
