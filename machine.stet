// A plain interpreter. It defines what the bytecode means, and counts the calls that a run makes.

pub module

import ./bytecode { Module, Operand, Operator, Register }
import ./counts { Count, FunctionCounts, Profile }

// Bytecode can loop or recurse forever, so a run has limits. `stack_registers` is for the
// registers of all the calls that are in progress.
pub data Limits { steps: Size = 1_000_000_000, stack_registers: Size = 1 << 24 }

pub type Ending = returned(Int) | divided_by_zero | out_of_input | out_of_steps | out_of_stack

// `steps` counts the instructions that were run, and `calls` those of them that were calls.
pub data Run { ending: Ending, output: List<Int>, steps: Int, calls: Int, profile: Profile }

// `base` is where the call's registers begin on the stack.
type Frame { function: Int, position: Int, base: Int }

// A call that's waiting for a result, and the register that will get it.
type Suspended { frame: Frame, result: Register }

data Stop { ending: Ending }

type Machine {
  frame: Frame,
  unread: [Int],
  stack: List<Int>,
  callers: List<Suspended> = [],
  output: List<Int> = [],
  visits: List<List<Count>>,
}

// Calls the function at position `entry` in the module.
pub fn run(
  module: Module,
  entry: Size,
  arguments: [Int] = [],
  input: [Int] = [],
  limits: Limits = Limits {},
) -> Run {
  require entry < module.functions.size, arguments.size == module.functions[entry].parameters

  var machine = Machine {
    frame: Frame { function: entry, position: 0, base: 0 },
    unread: input,
    stack: copy arguments,
    visits: module.functions.map(function => List<Count>.filled(function.code.size, 0)),
  }

  ending = machine.finish(module, limits)
  var profile = Profile { functions: [] }
  for index, function in module.functions {
    var calls = List<Count>()
    for position, instruction in function.code {
      if instruction is :call(_, _, _) { calls.push(machine.visits[index][position]) }
    }

    profile.functions.push(FunctionCounts { entries: Int(index == entry), calls })
  }

  Run {
    ending,
    output: machine.output,
    steps: machine.visits.sum(visits => visits.sum()),
    calls: profile.functions.sum(function => function.calls.sum()),
    profile,
  }
}

fn Machine.finish(edit self, module: Module, limits: Limits) -> Ending {
  {
    @make_room(module, limits)
    for _ in 0..limits.steps { @step(module, limits) }
    Ending.out_of_steps
  } catch stop {
    stop.ending
  }
}

fn Machine.step(edit self, module: Module, limits: Limits) fails Stop {
  instruction = module.functions[@frame.function].code[@frame.position]
  @visits[@frame.function][@frame.position] += 1
  @frame.position += 1

  match instruction {
    :move(to, value) => @set(to, @evaluate(value))
    :compute(operator, to, left, right) =>
      @set(to, apply(operator, @evaluate(left), @evaluate(right)))
    :output(value) => @output.push(@evaluate(value))
    :jump(target) => @frame.position = target
    :jump_if(condition, target) => if @evaluate(condition) != 0 { @frame.position = target }
    :call(result, callee, arguments) => {
      base = @stack.size
      for argument in arguments { @stack.push(@evaluate(argument)) }
      @callers.push(Suspended { frame: @frame, result })
      @frame = Frame { function: callee, position: 0, base }
      @make_room(module, limits)
    }
    :ret(operand) => {
      value = @evaluate(operand)
      caller = @callers.pop() else fail Stop { ending: :returned(value) }
      @stack.truncate(@frame.base)
      @frame = caller.frame
      @set(caller.result, value)
    }
  }
}

// Gives a call whose arguments are on the stack the rest of its registers.
fn Machine.make_room(edit self, module: Module, limits: Limits) fails Stop {
  top = @frame.base + module.functions[@frame.function].registers
  if top > limits.stack_registers { fail Stop { ending: :out_of_stack } }
  @stack.grow_to(top, 0)
}

fn Machine.set(edit self, register: Register, value: Int) { @stack[@frame.base + register] = value }

fn Machine.evaluate(edit self, operand: Operand) -> Int fails Stop {
  match operand {
    :register(from) => @stack[@frame.base + from]
    :constant(value) => value
    :input => {
      value = @unread.first() else fail Stop { ending: :out_of_input }
      @unread = @unread[1..]
      value
    }
  }
}

fn apply(operator: Operator, left: Int, right: Int) -> Int fails Stop {
  match operator {
    :add => left +% right
    :sub => left -% right
    :mul => left *% right
    :div | :rem if right == 0 => fail Stop { ending: :divided_by_zero }
    :div => if right == -1 { 0 -% left } else { left / right }
    :rem => if right == -1 { 0 } else { left % right }
    :less => Int(left < right)
    :equal => Int(left == right)
  }
}
