// What a copy of a function is made of, and how many bytes it adds.
//
// A copy stands where the call was. It moves the arguments that need it into its parameters, in
// order, clears the locals that rely on starting at 0, and runs the body. Each `ret` becomes a move
// into the call's destination, with a jump past the copy unless it's the last instruction.
//
// A template is worked out once, from the input. It stays right as calls are inlined into its
// function, since a copy writes only the call's destination and registers that it sets up itself.
// The facts that it needs come from a quick sweep of the code, or failing that, a general search.

import ../bytecode { Function, Instruction, Operand, Register }
import ./facts { Facts, ret_count }
import ./parameters { Parameters }
import ./search
import ./sweep { Sweeper }

pub type Template {
  pub readonly cleared: List<Register>,
  growth_with_moves: Int,
  length_with_moves: u32,
  pub readonly function_size: u32,  // The whole function's encoded size.
  pub readonly parameters: Parameters,
}

// The moves that a copy does without: how many, and the bytes that they would have taken.
pub data Omitted { count: u16, size: u32 }

pub inline fn Omitted.of_registers(count: u16) -> Omitted {
  Omitted { count, size: u32(Int(count) * (move_size + register_size)) }
}

// These are the sizes of instructions apart from their operands.
const register_size = Operand.register(0).encoded_size()
const move_size = Instruction.move(0, :register(0)).encoded_size() - register_size
const ret_size = Instruction.ret(:register(0)).encoded_size() - register_size
const call_size = Instruction.call(0, 0, []).encoded_size()

const jump_size = Instruction.jump(0).encoded_size()
const clear_size = Instruction.move(0, :constant(0)).encoded_size()

// Whether it has the function's true size, and is right about its parameters.
pub spec fn Template.describes(self, function: Function) -> Bool {
  opaque
  @parameters.are_those_of(function)
    and @function_size == bytecode.function_size(function)
    and @growth_with_moves
      == move_size * @parameters.count
        + clear_size * @cleared.size
        + body_size(function.code)
        - call_size
}

// The size of a copy of some code, which ends where its function does.
pub spec fn body_size(code: [Instruction]) -> Int {
  jumps = ret_count(code) - Int(code.last() is some(:ret(_)))
  bytecode.code_size(code) + ret_count(code) * (move_size - ret_size) + jumps * jump_size
}

// Whether an argument needs no move.
pub spec fn Template.omits(self, parameter: Int, argument: Operand) -> Bool {
  match argument {
    :register(_) => @parameters.is_unwritten(parameter) or @parameters.is_unread(parameter)
    :constant(_) => @parameters.is_unread(parameter)
    :input => false
  }
}

pub spec fn Template.omitted_count(self, arguments: [Operand]) -> Int {
  claim 0 <= result <= arguments.size

  last = arguments.last() else return 0
  parameter = arguments.size - 1
  @omitted_count(arguments[..parameter]) + Int(@omits(parameter, last))
}

pub spec fn Template.omitted_size(self, arguments: [Operand]) -> Int {
  last = arguments.last() else return 0
  parameter = arguments.size - 1
  @omitted_size(arguments[..parameter])
    + if @omits(parameter, last) { bytecode.instruction_size(:move(0, last)) } else { 0 }
}

pub spec fn Omitted.is_for(self, made: Template, arguments: [Operand]) -> Bool {
  @count == made.omitted_count(arguments) and @size == made.omitted_size(arguments)
}

// It's `growth`, in exact arithmetic.
pub spec fn Template.exact_growth(self, omitted_size: Int) -> Int {
  @growth_with_moves - omitted_size
}

pub fn Template.new(function: Function) -> Template {
  claim result.describes(function)

  from_facts(function, search.find_facts(function))
}

// It's much quicker, but returns none for a function that's very large or tangled.
pub fn Template.swept(function: Function, edit sweeper: Sweeper) -> Template? {
  claim if result is some(made) { made.describes(function) }

  from_facts(function, try sweeper.sweep(function))
}

fn from_facts(function: Function, take facts: Facts) -> Template {
  proved require facts.are_true_of(function)
  claim result.describes(function)

  jumps = facts.rets - Int(function.code.last() is some(:ret(_)))
  copied_size = facts.code_size + facts.rets * (move_size - ret_size) + jumps * jump_size

  // An argument's own bytes go from the call to its move, so they cancel out.
  setup_size = move_size * Int(function.parameters) + clear_size * facts.cleared.size
  Template {
    growth_with_moves: setup_size + copied_size - call_size,
    length_with_moves: u32(
      Int(function.parameters) + facts.cleared.size + function.code.size + jumps - 1
    ),
    function_size: u32(bytecode.function_header_size + function.name.size + facts.code_size),
    cleared: facts.cleared,
    parameters: facts.parameters,
  }
}

// The caller's register that the copy uses as this parameter, if it doesn't use one of its own.
// That takes a parameter that's never written, and an argument that can be read again with no
// effect.
pub fn Template.shared_register(self, parameter: Int, argument: Operand) -> Register? {
  claim if result is some(shared) { argument == :register(shared) }
  claim (result is not none) == (@parameters.is_unwritten(parameter) and argument is :register(_))

  if @parameters.usage(parameter).is_unwritten and argument is :register(from) {
    from
  } else {
    none
  }
}

// Evaluating `input` consumes a value or traps, so it's moved even to a parameter that's never
// read.
pub inline fn Template.needs_move(self, parameter: Int, argument: Operand) -> Bool {
  claim result == not @omits(parameter, argument)

  usage = @parameters.usage(parameter)
  match argument {
    :register(_) => not (usage.is_unwritten | usage.is_unread)
    :constant(_) => not usage.is_unread
    :input => true
  }
}

pub fn Template.omitted(self, arguments: [Operand]) -> Omitted {
  claim result.is_for(self, arguments)

  var omitted = Omitted { count: 0, size: 0 }
  for parameter, argument in arguments {
    if @needs_move(parameter, argument) { continue }
    omitted.count += 1
    omitted.size += u32(move_size + argument.encoded_size())
  }

  omitted
}

// The bytes that replacing a call adds, if its copy does without these moves and nothing has been
// inlined into the function. It's negative if the copy is smaller than the call.
pub fn Template.growth(self, omitted: Omitted) -> Int {
  claim result == @exact_growth(omitted.size)

  @growth_with_moves - omitted.size
}

// The same for the instructions that it adds.
pub fn Template.added_length(self, omitted_count: Int) -> Int {
  Int(@length_with_moves) - omitted_count
}
