// The register bytecode that the inliner works on, and how many bytes each part of it encodes to.
//
// Every value is a 64-bit integer. Each call gets registers of its own: the first hold its
// arguments, and the rest start at 0. An instruction evaluates its operands from left to right.

pub module

part batches, definitions

// The encoding has two bytes for a function's count of registers.
pub const max_registers = 0xffff

// A module is smaller than 4 GiB, so that four bytes can hold any position or count in it.
pub const max_module_size = 0xffff_ffff

pub type ModuleSize = Int where 0 <= it <= max_module_size
pub type Register = u16

// Each evaluation of `input` consumes the next value of the program's input.
pub type Operand = register(Register) | constant(Int) | input

// Arithmetic wraps, dividing by 0 traps, and a comparison gives 1 or 0.
pub type Operator = add | sub | mul | div | rem | less | equal

// A Register that comes before the operands receives the instruction's result.
pub type Instruction =
  | move(Register, Operand)
  | compute(Operator, Register, Operand, Operand)
  | output(Operand)
  | jump(u32)  // Goes to the instruction at that position in the same function.
  | jump_if(Operand, u32)  // Does the same if the operand isn't 0.
  | call(Register, u32, List<Operand>)  // Calls the function at that position in the module.
  | ret(Operand)

// `registers` includes the parameters. The name is only for people to read.
pub data Function { name: Text, parameters: u16, registers: u16, code: List<Instruction> }

// An instruction, by its function's position in the module and its own position in that function.
pub data Place { function: u32, instruction: u32 }

// Functions that have passed the checks in `Module.new`. `size` is their encoded size in bytes.
pub type Module { pub readonly functions: List<Function>, pub readonly size: ModuleSize }
  claim @size == module_header_size + total_size(@functions)
  claim are_valid(@functions)

pub type Flaw =
  | too_few_registers
  | runs_off_the_end
  | no_such_register(Place)
  | no_such_instruction(Place)
  | no_such_function(Place)
  | wrong_argument_count(Place)
  | too_large

// `function` is the name of the function in which the flaw was found.
pub data Invalid { function: Text, flaw: Flaw }

Invalid is Shown {
  fn text(self) -> Text {
    problem = match @flaw {
      :too_few_registers => "it has fewer registers than parameters"
      :runs_off_the_end => "it doesn't end with a ret or a jump"
      :no_such_register(at) => "instruction {at.instruction} uses a register that isn't there"
      :no_such_instruction(at) => "instruction {at.instruction} jumps past the end"
      :no_such_function(at) => "instruction {at.instruction} calls a function that isn't there"
      :wrong_argument_count(at) => "instruction {at.instruction} has the wrong number of arguments"
      :too_large => "it takes the module to 4 GiB"
    }

    "function {@function}: {problem}"
  }
}

pub fn Module.new(take functions: List<Function>) -> Module fails Invalid {
  spec fits = module_header_size + total_size(old functions) < 1 << 32

  claim never panics
  claim succeeds == (fits and are_valid(old functions))
  claim if succeeds { result.functions == old functions }
  claim if are_valid(old functions) and not fits { fails Invalid { flaw: :too_large, .. } }

  var size: ModuleSize = module_header_size
  for index, function in functions {
    invariant size == module_header_size + total_size(functions[..index])

    size = size_with(size, function) else fail Invalid { function: function.name, flaw: :too_large }
    if find_flaw(functions, index) is some(flaw) { fail Invalid { function: function.name, flaw } }
  }

  Module { functions, size }
}

// A module's size with one more function, if that fits. It stops at the limit, so that no amount of
// code can overflow it.
fn size_with(size: ModuleSize, function: Function) -> ModuleSize? {
  claim if result is some(total) {
    total == size + function_size(function)
  } else {
    size + function_size(function) > max_module_size
  }

  var total = size + function_header_size + function.name.size
  for position, instruction in function.code {
    invariant total
      == size + function_header_size + function.name.size + code_size(function.code[..position])

    if total > max_module_size { return none }
    total += instruction.encoded_size()
  }

  ModuleSize.of(total)
}

// Starts to fetch the beginning of a function's code from memory, if there's such a function.
internal fn Module.prefetch_code(self, function: Int) {
  if @functions.get(function) is some(ahead) {
    for position in 0..16 by 2 { ahead.code.prefetch(position) }
  }
}

// The position of the first function that has this name.
pub fn Module.find(self, name: Str) -> Int? {
  @functions.find_where(function => function.name == name)
}

fn find_flaw(functions: [Function], index: Int) -> Flaw? {
  require 0 <= index < functions.size
  claim (result is none)
    == (is_well_formed(functions[index]) and calls_match(functions[index], functions))

  function = functions[index]
  if function.registers < function.parameters { return :too_few_registers }
  if function.code.last() is not some(:ret(_) | :jump(_)) { return :runs_off_the_end }

  for position, instruction in function.code {
    at = Place { function: u32(index), instruction: u32(position) }
    if instruction.registers_needed() > function.registers { return :no_such_register(at) }
    if instruction.jump_target() is some(target) and target >= function.code.size {
      return :no_such_instruction(at)
    }

    if instruction is :call(_, target, arguments) {
      callee = functions.get(target) else return :no_such_function(at)
      if arguments.size != callee.parameters { return :wrong_argument_count(at) }
    }
  }

  none
}

// ## What an instruction touches

pub inline fn Instruction.destination(self) -> Register? {
  match self {
    :move(to, _) | :compute(_, to, _, _) | :call(to, _, _) => to
    :output(_) | :jump(_) | :jump_if(_, _) | :ret(_) => none
  }
}

pub inline fn Instruction.jump_target(self) -> u32? {
  match self {
    :jump(target) | :jump_if(_, target) => target
    :move(_, _) | :compute(_, _, _, _) | :output(_) | :call(_, _, _) | :ret(_) => none
  }
}

// Changes where a jump goes.
pub fn Instruction.retarget(edit self, position: u32) {
  require @jump_target() is not none
  claim self
    == if old self is :jump_if(condition, _) {
      Instruction.jump_if(condition, position)
    } else {
      Instruction.jump(position)
    }

  if edit self is :jump(target) | :jump_if(_, target) { target = position }
}

// Visits the operands in the order that they're evaluated.
pub inline fn Instruction.each_operand(self, visit: fn(Operand)) {
  match self {
    :move(_, value) | :output(value) | :jump_if(value, _) | :ret(value) => visit(value)
    :compute(_, _, left, right) => {
      visit(left)
      visit(right)
    }
    :call(_, _, arguments) => for argument in arguments { visit(argument) }
    :jump(_) => {}
  }
}

// One more than the highest register that the instruction reads or writes.
pub fn Instruction.registers_needed(self) -> Int {
  claim every registers: u16 { (result <= registers) == uses_only(self, registers) }

  var needed = if @destination() is some(to) { Int(to) + 1 } else { 0 }
  @each_operand(operand => if operand is :register(from) { needed = max(needed, Int(from) + 1) })
  needed
}

// ## Encoded sizes
// Registers and jump targets have a fixed width, so code keeps its size when it's renumbered or
// moved. That's what lets the inliner know a copy's exact cost without making it.

internal const module_header_size = 8
internal const function_header_size = 12

pub inline fn Operand.encoded_size(self) -> Int {
  claim result == operand_size(self)

  match self {
    :register(_) => 3
    :constant(-0x80..=0x7f) => 2
    :constant(-0x8000_0000..=0x7fff_ffff) => 5
    :constant(_) => 9
    :input => 1
  }
}

pub inline fn Instruction.encoded_size(self) -> Int {
  claim result == instruction_size(self)

  match self {
    :move(_, value) => 3 + value.encoded_size()
    :compute(_, _, left, right) => 3 + left.encoded_size() + right.encoded_size()
    :output(value) | :ret(value) => 1 + value.encoded_size()
    :jump(_) => 5
    :jump_if(condition, _) => 5 + condition.encoded_size()
    :call(_, _, arguments) => 9 + arguments.sum(argument => argument.encoded_size())
  }
}

pub fn Function.encoded_size(self) -> Int {
  claim result == function_size(self)

  function_header_size + @name.size + @code.sum(instruction => instruction.encoded_size())
}
