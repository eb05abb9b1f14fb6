// What a template needs to know of a function's code. sweep.stet and search.stet each find it.

import ../bytecode { Function, Instruction, Register }
import ./parameters { Parameters }

pub data Facts {
  cleared: List<Register>,  // The locals that may be read before they're written, in order.
  code_size: Int,
  rets: Int,
  parameters: Parameters,
}

// It says nothing of `cleared`, which is only tested.
pub spec fn Facts.are_true_of(self, function: Function) -> Bool {
  @code_size == bytecode.code_size(function.code)
    and @rets == ret_count(function.code)
    and @parameters.are_those_of(function)
}

pub spec fn ret_count(code: [Instruction]) -> Int {
  code.count(instruction => instruction is :ret(_))
}

// Appends a register for each bit of the mask, whose lowest bit stands for `first`.
pub fn push_registers(edit registers: List<Register>, first: Int, mask: u64) {
  var left = mask
  while left != 0 {
    registers.push(u16(first + left.trailing_zeros()))
    left &= left - 1
  }
}
