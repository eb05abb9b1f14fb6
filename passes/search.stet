// Finds the facts of any function, however large or tangled. It's slower than sweep.stet, so it's
// only used where that gives up. A test checks that the two agree.

import graph { Graph }
import ../bytecode { Function, Instruction, Operand, Register }
import ./facts { Facts, push_registers }
import ./parameters { Parameters, Usage, has_register, reads, writes }

pub fn find_facts(function: Function) -> Facts {
  claim result.are_true_of(function)

  var usages = List.filled(function.parameters, Usage {})
  for position, instruction in function.code {
    invariant every parameter, usage in usages {
      usage.is_unwritten != writes(function.code[..position], parameter)
        and usage.is_unread != reads(function.code[..position], parameter)
    }

    if instruction.destination() is some(to) and to < function.parameters {
      usages[to].is_unwritten = false
    }

    match instruction {
      :move(_, value) | :output(value) | :jump_if(value, _) | :ret(value) =>
        note_reads(edit usages, [value])
      :compute(_, _, left, right) => note_reads(edit usages, [left, right])
      :call(_, _, arguments) => note_reads(edit usages, arguments)
      :jump(_) => {}
    }
  }

  Facts {
    cleared: locals_read_before_written(function),
    code_size: function.code.sum(instruction => instruction.encoded_size()),
    rets: function.code.count(instruction => instruction is :ret(_)),
    parameters: Parameters.of(usages),
  }
}

inline fn note_reads(edit usages: [Usage], operands: [Operand]) {
  claim every parameter, was in old usages {
    usages[parameter].is_unwritten == was.is_unwritten
      and usages[parameter].is_unread == (was.is_unread and not has_register(operands, parameter))
  }

  for operand in operands {
    if operand is :register(from) and from < usages.size { usages[from].is_unread = false }
  }
}

// Follows the suspects, 64 at a time, along every path from the entry until they're written.
//
// In reverse postorder, however the code is laid out, an instruction comes after all that lead to
// it, apart from the ends of loops. Those bring nothing new to a loop that's only entered at its
// top, so one sweep does nearly everything. An instruction is only visited again if it gains a bit.
fn locals_read_before_written(function: Function) -> List<Register> {
  all_suspects = find_suspects(function)
  if all_suspects.all(suspects => suspects == 0) { return [] }

  order = reverse_postorder(function.code)
  var found = List<Register>(), unwritten = List<u64>(), is_due = List<Bool>(), due = Deque<u32>()
  for group, suspects in all_suspects {
    if suspects == 0 { continue }
    first = 64 * group
    var read_early: u64 = 0, swept = 0
    unwritten.clear()
    unwritten.grow_to(function.code.size, 0)
    unwritten[0] = suspects
    is_due.clear()
    is_due.grow_to(function.code.size, true)

    // After the sweep, `due` has the instructions that have gained a bit since their last visit.
    while (order.get(swept) else due.pop_front()) is some(position) {
      swept += 1
      is_due[position] = false
      var still = unwritten[position]
      if still == 0 { continue }
      instruction = function.code[position]
      instruction.each_operand(operand => {
        if operand is :register(from) { read_early |= still & bit(from, first) }
      })

      if instruction.destination() is some(to) { still &= ~bit(to, first) }
      each_successor(instruction, position, next => {
        if (still & ~unwritten[next]) != 0 {
          unwritten[next] |= still
          if not replace(edit is_due[next], true) { due.push_back(u32(next)) }
        }
      })
    }

    push_registers(edit found, first, read_early)
  }

  found
}

// The positions of the instructions that can be reached from the entry.
fn reverse_postorder(code: [Instruction]) -> List<u32> {
  require not code.is_empty()

  flow = Graph.filled_by(code.size, (edit edges, position) => {
    each_successor(code[position], position, next => edges.add(next))
  })

  flow.postorder([0]).reversed()
}

// A bit for each local that has a read with no write before it in the same block, where each jump
// target starts a new block. Most locals are temporaries that have none, and one pass rules them
// all out.
fn find_suspects(function: Function) -> List<u64> {
  var is_target = List.filled(function.code.size, false)
  for instruction in function.code {
    if instruction.jump_target() is some(target) { is_target[target] = true }
  }

  var suspects = List.filled(Int(function.registers).ceil_div(64), u64(0))
  var written_in = List.filled(function.registers, u32(0)), block: u32 = 1
  for position, instruction in function.code {
    if is_target[position] { block += 1 }
    instruction.each_operand(operand => {
      if operand is :register(from) and from >= function.parameters and written_in[from] != block {
        suspects[from / 64] |= u64(1) << (from % 64)
      }
    })

    if instruction.destination() is some(to) { written_in[to] = block }
  }

  suspects
}

// A register's bit in the mask for the 64 registers from `first`, or 0 if it's not among them.
fn bit(register: Register, first: Int) -> u64 {
  offset = Int(register) - first
  if 0 <= offset < 64 { u64(1) << offset } else { 0 }
}

fn each_successor(instruction: Instruction, position: Int, visit: fn(Int)) {
  if instruction is not (:jump(_) | :ret(_)) { visit(position + 1) }
  if instruction.jump_target() is some(target) { visit(target) }
}
