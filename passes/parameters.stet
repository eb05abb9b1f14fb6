// Which of a function's parameters are never written, and which are never read.

import ../bytecode { Function, Instruction, Operand }

pub data Usage { is_unwritten: Bool = true, is_unread: Bool = true }

// The first few parameters have a bit in each mask, so that most calls can be priced without going
// through their arguments. The rest are in the list.
pub data Parameters {
  count: u16,
  unwritten_mask: ParameterMask,
  unread_mask: ParameterMask,
  beyond_masks: List<Usage> = [],
}

pub type ParameterMask = u16
pub const masked_parameters = 16

// A bit for each of the first few items that passes the test.
pub inline fn mask_of<T>(items: [T], passes: fn(T) -> Bool) -> ParameterMask {
  claim every nth in 0..masked_parameters {
    has_bit(result, nth) == (nth < items.size and passes(items[nth]))
  }

  var mask: ParameterMask = 0
  for parameter, item in items.first_items(masked_parameters) {
    mask |= u16(passes(item)) << parameter
  }

  mask
}

pub fn Parameters.of(usages: [Usage]) -> Parameters {
  claim result.count == usages.size
  claim every parameter, usage in usages {
    result.is_unwritten(parameter) == usage.is_unwritten
      and result.is_unread(parameter) == usage.is_unread
  }

  masked = usages.first_items(masked_parameters)
  Parameters {
    count: u16(usages.size),
    unwritten_mask: mask_of(usages, usage => usage.is_unwritten),
    unread_mask: mask_of(usages, usage => usage.is_unread),
    beyond_masks: usages[masked.size..],
  }
}

pub inline fn Parameters.usage(self, parameter: Int) -> Usage {
  claim result.is_unwritten == @is_unwritten(parameter), result.is_unread == @is_unread(parameter)

  if parameter >= masked_parameters { return @beyond_masks[parameter - masked_parameters] }
  Usage {
    is_unwritten: (@unwritten_mask >> parameter) & 1 == 1,
    is_unread: (@unread_mask >> parameter) & 1 == 1,
  }
}

// ## What claims say of parameters

// Whether none that the function writes is marked as unwritten, and exactly those that it doesn't
// read are marked as unread.
pub spec fn Parameters.are_those_of(self, function: Function) -> Bool {
  @count == function.parameters and every parameter in 0..@count {
    not (@is_unwritten(parameter) and writes(function.code, parameter))
      and @is_unread(parameter) != reads(function.code, parameter)
  }
}

pub spec fn Parameters.is_unwritten(self, parameter: Int) -> Bool {
  has_bit(@unwritten_mask, parameter)
    or @beyond_masks.get(parameter - masked_parameters)?.is_unwritten == true
}

pub spec fn Parameters.is_unread(self, parameter: Int) -> Bool {
  has_bit(@unread_mask, parameter)
    or @beyond_masks.get(parameter - masked_parameters)?.is_unread == true
}

pub spec fn has_bit(mask: ParameterMask, parameter: Int) -> Bool {
  0 <= parameter < masked_parameters and (mask >> parameter) & 1 == 1
}

pub spec fn writes(code: [Instruction], register: Int) -> Bool {
  any instruction in code {
    instruction is :move(to, _) | :compute(_, to, _, _) | :call(to, _, _) and to == register
  }
}

// Any operand counts, even one that can't run or that comes after a write.
pub spec fn reads(code: [Instruction], register: Int) -> Bool {
  any instruction in code { has_operand(instruction, register) }
}

spec fn has_operand(instruction: Instruction, register: Int) -> Bool {
  match instruction {
    :move(_, value) | :output(value) | :jump_if(value, _) | :ret(value) =>
      is_register(value, register)
    :compute(_, _, left, right) => is_register(left, register) or is_register(right, register)
    :call(_, _, arguments) => has_register(arguments, register)
    :jump(_) => false
  }
}

pub spec fn has_register(operands: [Operand], register: Int) -> Bool {
  any operand in operands { is_register(operand, register) }
}

pub spec fn is_register(operand: Operand, register: Int) -> Bool {
  operand is :register(from) and from == register
}
