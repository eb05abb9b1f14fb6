// What the claims about modules mean. These are written from the format, and share nothing with
// the code that measures and checks a module.

part of bytecode

// ## Encoded sizes, in exact arithmetic

pub spec fn total_size(functions: [Function]) -> Int {
  claim result >= functions.size

  functions.sum(function => function_size(function))
}

pub spec fn function_size(function: Function) -> Int {
  claim result >= 12

  12 + function.name.size + code_size(function.code)
}

pub spec fn code_size(code: [Instruction]) -> Int {
  claim result >= code.size

  code.sum(instruction => instruction_size(instruction))
}

pub spec fn instruction_size(instruction: Instruction) -> Int {
  claim result >= 2

  match instruction {
    :move(_, value) => 1 + 2 + operand_size(value)
    :compute(_, _, left, right) => 1 + 2 + operand_size(left) + operand_size(right)
    :output(value) | :ret(value) => 1 + operand_size(value)
    :jump(_) => 1 + 4
    :jump_if(condition, _) => 1 + operand_size(condition) + 4
    :call(_, _, arguments) => 1 + 2 + 4 + 2 + operands_size(arguments)
  }
}

pub spec fn operands_size(operands: [Operand]) -> Int {
  claim operands.size <= result <= 9 * operands.size

  operands.sum(operand => operand_size(operand))
}

pub spec fn operand_size(operand: Operand) -> Int {
  claim 1 <= result <= 9

  match operand {
    :register(_) => 1 + 2
    :constant(value) if -(1 << 7) <= value < 1 << 7 => 1 + 1
    :constant(value) if -(1 << 31) <= value < 1 << 31 => 1 + 4
    :constant(_) => 1 + 8
    :input => 1
  }
}
