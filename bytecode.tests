fn with_code(take code: List<Instruction>) -> Module {
  Module.new([Function { name: "f", parameters: 1, registers: 2, code }])
}

const first = Place { function: 0, instruction: 0 }
const done = Instruction.ret(:constant(0))

test "a sound module is accepted, and its functions are found by name" {
  module = with_code([:call(1, 0, [:input]), :jump_if(:register(1), 2), :jump(0)])
  expect module.find("f") == 0 and module.find("g") is none
  expect Module.new([]).functions.is_empty()
}

test "a function has to hold its parameters" {
  expect Module.new([
    Function { name: "f", parameters: 2, registers: 1, code: [done] },
  ]) fails Invalid { flaw: :too_few_registers, .. }
}

test "control can't run off the end of a function" {
  expect with_code([]) fails Invalid { flaw: :runs_off_the_end, .. }
  expect with_code([done, :jump_if(:input, 0)]) fails Invalid { flaw: :runs_off_the_end, .. }
  expect with_code([each(Instruction.jump(2), :jump_if(:input, 2)), done]) fails Invalid {
    flaw: :no_such_instruction(_),
    ..,
  }
}

test "a register is checked wherever it appears" {
  outside = Operand.register(2)
  instruction = each(
    Instruction.move(2, :input),
    :move(0, outside),
    :compute(:add, 2, :input, :input),
    :compute(:add, 0, outside, :input),
    :compute(:add, 0, :input, outside),
    :output(outside),
    :jump_if(outside, 0),
    :call(2, 0, [:input]),
    :call(0, 0, [outside]),
    :ret(outside),
  )

  expect with_code([instruction, done]) fails Invalid { flaw: :no_such_register(_), .. }
}

test "a call has to match its target" {
  expect with_code([:call(0, 1, [:input]), done]) fails Invalid { flaw: :no_such_function(_), .. }
  expect with_code([:call(0, 0, []), done]) fails Invalid { flaw: :wrong_argument_count(_), .. }
}

test "a flaw says where it is" {
  invalid = Invalid { function: "f", flaw: :no_such_instruction(first) }
  expect "{invalid}" == "function f: instruction 0 jumps past the end"
}

// slow/four_gib.stet does this with a real module.
test "a function fits if it leaves its module under 4 GiB" {
  function = Function { name: "f", parameters: 0, registers: 0, code: [done, done] }
  expect function.encoded_size() == 19
  expect size_with((1 << 32) - 20, function) == (1 << 32) - 1
  expect size_with((1 << 32) - each(1..=19), function) is none
  expect "{Invalid { function: "f", flaw: :too_large }}"
    == "function f: it takes the module to 4 GiB"
}

test "a name finds the first function that has it" {
  module = Module.new(["f", "g", "g"].map(name => Function {
    name,
    parameters: 0,
    registers: 0,
    code: [:ret(:input)],
  }))

  expect module.find("g") == 1 and module.find("h") is none
}
