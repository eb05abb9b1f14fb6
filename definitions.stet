// What the claims about modules mean. These are written from the format, and share nothing with
// the code that measures and checks a module.

part of bytecode

// ## Functions that have no flaws

pub spec fn are_valid(functions: [Function]) -> Bool {
  opaque
  every function in functions {
    is_well_formed(function) and calls_match(function, functions)
  }
}

// All that can be asked of a function without its module.
pub spec fn is_well_formed(function: Function) -> Bool {
  function.parameters <= function.registers
    and function.code.last() is some(:ret(_) | :jump(_))
    and all_stay_within(function.code, function.registers, function.code.size)
}

// Each call goes to one of the functions, with an argument for each parameter.
pub spec fn calls_match(function: Function, functions: [Function]) -> Bool {
  every instruction in function.code {
    if instruction is :call(_, callee, arguments) {
      callee < functions.size and arguments.size == functions[callee].parameters
    }
  }
}

pub spec fn all_stay_within(code: [Instruction], registers: Int, length: Int) -> Bool {
  opaque
  every instruction in code { stays_within(instruction, registers, length) }
}

// Whether it can be in a function that has this many registers and instructions.
pub spec fn stays_within(instruction: Instruction, registers: Int, length: Int) -> Bool {
  uses_only(instruction, registers)
    and if instruction is :jump(target) | :jump_if(_, target) { target < length } else { true }
}

pub spec fn uses_only(instruction: Instruction, registers: Int) -> Bool {
  match instruction {
    :move(to, value) => to < registers and reads_only(value, registers)
    :compute(_, to, left, right) =>
      to < registers and reads_only(left, registers) and reads_only(right, registers)
    :output(value) | :jump_if(value, _) | :ret(value) => reads_only(value, registers)
    :jump(_) => true
    :call(to, _, arguments) => to < registers
      and every argument in arguments { reads_only(argument, registers) }
  }
}

pub spec fn reads_only(operand: Operand, registers: Int) -> Bool {
  if operand is :register(from) { from < registers } else { true }
}

// ## Encoded sizes, in exact arithmetic

pub spec fn total_size(functions: [Function]) -> Int {
  claim result >= functions.size

  functions.sum(function => function_size(function))
}

pub spec fn function_size(function: Function) -> Int {
  claim result >= 12

  12 + function.name.size + code_size(function.code)
}

pub spec fn code_size(code: [Instruction]) -> Int {
  claim result >= code.size

  code.sum(instruction => instruction_size(instruction))
}

pub spec fn instruction_size(instruction: Instruction) -> Int {
  claim result >= 2

  match instruction {
    :move(_, value) => 1 + 2 + operand_size(value)
    :compute(_, _, left, right) => 1 + 2 + operand_size(left) + operand_size(right)
    :output(value) | :ret(value) => 1 + operand_size(value)
    :jump(_) => 1 + 4
    :jump_if(condition, _) => 1 + operand_size(condition) + 4
    :call(_, _, arguments) => 1 + 2 + 4 + 2 + operands_size(arguments)
  }
}

pub spec fn operands_size(operands: [Operand]) -> Int {
  claim operands.size <= result <= 9 * operands.size

  operands.sum(operand => operand_size(operand))
}

pub spec fn operand_size(operand: Operand) -> Int {
  claim 1 <= result <= 9

  match operand {
    :register(_) => 1 + 2
    :constant(value) if -(1 << 7) <= value < 1 << 7 => 1 + 1
    :constant(value) if -(1 << 31) <= value < 1 << 31 => 1 + 4
    :constant(_) => 1 + 8
    :input => 1
  }
}
