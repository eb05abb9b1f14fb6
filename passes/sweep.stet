// Finds the facts of most functions quickly, by going through the code in order with a bit for each
// register. It gives up on a function that's very large or tangled, which is left to search.stet.

import ../bytecode { Function, Instruction, Operand, Register }
import ./facts { Facts, push_registers, ret_count }
import ./parameters {
  ParameterMask, Parameters, has_bit, has_register, is_register, masked_parameters, reads, writes,
}

// Its lists are kept only for their memory. For each instruction, they have a bit for each register
// that some path reaches it without writing.
pub type Sweeper { narrow: List<[u64; 1]> = [], wide: List<[u64; 4]> = [] }

pub fn Sweeper.new() -> Sweeper { Sweeper {} }

// Only a loop that's entered in its middle takes a second sweep.
const max_sweeps = 6

pub fn Sweeper.sweep(edit self, function: Function) -> Facts? {
  claim if result is some(facts) { facts.are_true_of(function) }

  if function.parameters > masked_parameters { return none }
  if function.registers <= 64 { return sweep_with(function, edit @narrow) }
  if function.registers <= 256 { sweep_with(function, edit @wide) } else { none }
}

fn sweep_with<words>(function: Function, edit arriving: List<[u64; words]>) -> Facts? {
  proved require function.parameters <= masked_parameters
  claim if result is some(facts) { facts.are_true_of(function) }

  arriving.clear()
  arriving.grow_to(function.code.size, [0; words])
  parameter_bits = (u64(1) << function.parameters) - 1
  arriving[0] = [u64.max_value(); words]
  arriving[0][0] = ~parameter_bits

  var read_early = [u64(0); words], tally = Tally {}, start = 0
  for sweep in 0..max_sweeps {
    invariant if sweep == 0 { start == 0 and tally.covers([]) } else { tally.covers(function.code) }

    var still = [u64(0); words], restart = function.code.size
    for position in start..function.code.size {
      invariant tally.covers(if sweep == 0 { function.code[..position] } else { function.code })

      edit here = arriving[position]
      for k in 0..words {
        still[k] |= here[k]
        here[k] = still[k]
      }

      instruction = function.code[position]
      if sweep == 0 {
        tally.add(instruction, proof_only(function.code[..position]))
      }

      instruction.each_operand(operand => {
        if operand is :register(from) {
          read_early[from / 64] |= still[from / 64] & (u64(1) << (from % 64))
        }
      })

      if instruction.destination() is some(to) {
        still[to / 64] &= ~(u64(1) << (to % 64))
        continue
      }

      if instruction.jump_target() is some(target) {
        edit there = arriving[target]
        var added: u64 = 0
        for k in 0..words {
          added |= still[k] & ~there[k]
          there[k] |= still[k]
        }

        if (target <= position) & (added != 0) { restart = min(restart, target) }
      }

      if instruction is :jump(_) | :ret(_) { still = [0; words] }
    }

    if restart == function.code.size {
      var cleared = List<Register>()
      for k in 0..words { push_registers(edit cleared, 64 * k, read_early[k]) }
      return Facts {
        cleared,
        code_size: tally.code_size,
        rets: tally.rets,
        parameters: Parameters {
          count: function.parameters,
          unwritten_mask: tally.unwritten(parameter_bits),
          unread_mask: tally.unread(function.parameters),
        },
      }
    }

    start = restart
  }

  none
}

// What the first sweep adds up. `written` and `read` have a bit for each of the first registers.
type Tally { code_size: Int = 0, rets: Int = 0, written: u64 = 0, read: u64 = 0 }

spec fn Tally.covers(self, code: [Instruction]) -> Bool {
  @code_size == bytecode.code_size(code)
    and @rets == ret_count(code)
    and every register in 0..masked_parameters {
      (not writes(code, register) or (@written >> register) & 1 == 1)
        and reads(code, register) == ((@read >> register) & 1 == 1)
    }
}

inline fn Tally.add(edit self, instruction: Instruction, earlier: ProofOnly<List<Instruction>>) {
  proved require @covers(earlier)
  claim @covers(earlier + [instruction])

  @code_size += instruction.encoded_size()
  @rets += Int(instruction is :ret(_))
  if instruction.destination() is some(to) { @written |= u64(1) << min(to, 63) }
  match instruction {
    :move(_, value) | :output(value) | :jump_if(value, _) | :ret(value) => @read |= bit_of(value)
    :compute(_, _, left, right) => @read |= bit_of(left) | bit_of(right)
    :call(_, _, arguments) => @read |= bits_of(arguments)
    :jump(_) => {}
  }
}

inline fn bit_of(operand: Operand) -> u64 {
  claim every register in 0..masked_parameters {
    is_register(operand, register) == ((result >> register) & 1 == 1)
  }

  if operand is :register(from) { u64(1) << min(from, 63) } else { 0 }
}

inline fn bits_of(operands: [Operand]) -> u64 {
  claim every register in 0..masked_parameters {
    has_register(operands, register) == ((result >> register) & 1 == 1)
  }

  var bits: u64 = 0
  for operand in operands { bits |= bit_of(operand) }

  bits
}

inline fn Tally.unread(self, parameters: u16) -> ParameterMask {
  proved require parameters <= masked_parameters
  claim every parameter in 0..parameters {
    has_bit(result, parameter) == ((@read >> parameter) & 1 == 0)
  }

  u16(((u64(1) << parameters) - 1) & ~@read)
}

inline fn Tally.unwritten(self, parameter_bits: u64) -> ParameterMask {
  claim every parameter in 0..masked_parameters {
    if has_bit(result, parameter) { (@written >> parameter) & 1 == 0 }
  }

  u16(parameter_bits & ~@written)
}
