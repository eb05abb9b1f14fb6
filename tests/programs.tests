// Makes small random modules and profiles for the other tests.

import random { Rng }
import ../bytecode { Function, Instruction, Module, Operand, Operator }
import ../counts { Count, Profile }
import ./profiles

// Most calls go to a later function and most jumps go forward, so that most runs end. If `is_wide`,
// some functions have so many registers that two or three of them fill a caller.
pub fn module(edit rng: Rng, is_wide: Bool = false) -> Module {
  parameters = List.filled_by(rng.between(2, 8), _ => u16(rng.below(4)))
  Module.new(List.filled_by(parameters.size, index => {
    used = max(1, parameters[index] + u16(rng.below(4)))
    length = rng.between(1, if rng.chance(0.4) { 3 } else { 10 })
    code = body(edit rng, parameters, index, List.filled_by(used, each => u16(each)), length)
    spare = if is_wide and rng.chance(0.5) { u16(rng.between(20_000, 35_000)) } else { 0 }
    Function { name: "f{index}", parameters: parameters[index], registers: used + spare, code }
  }))
}

// The inliner changes its method above 16 parameters, and above 64 and 256 registers.
const parameter_counts = [0, 1, 2, 5, 15, 16, 17, 18, 33, 70]
const register_counts = [8, 40, 63, 64, 65, 128, 129, 255, 256, 257, 1000, 30_000]

// Like `module`, with parameters and registers on both sides of those limits. Each function uses a
// few scattered registers, including its last, so that its reads often meet its writes.
pub fn roomy_module(edit rng: Rng) -> Module {
  parameters = List.filled_by(rng.between(2, 8), _ => u16(one_of(edit rng, parameter_counts)))
  Module.new(List.filled_by(parameters.size, index => {
    registers = max(parameters[index], u16(one_of(edit rng, register_counts)))
    var used: List<u16> = [registers - 1, max(parameters[index], 1) - 1]
    for _ in 0..rng.between(1, 4) {
      used.push(u16(rng.below(registers)))
      used.push(u16(rng.below(max(parameters[index], 1))))
    }

    length = rng.between(1, if rng.chance(0.3) { 3 } else { 14 })
    code = body(edit rng, parameters, index, used, length)
    Function { name: "f{index}", parameters: parameters[index], registers, code }
  }))
}

fn one_of(edit rng: Rng, choices: [Int]) -> Int { choices[rng.below(choices.size)] }

// Where an instruction goes. `parameters` is for each function, and `used` lists registers.
data Spot { parameters: [u16], function: Int, used: [u16], position: Int, length: Int }

fn body(
  edit rng: Rng,
  parameters: [u16],
  function: Int,
  used: [u16],
  length: Size,
) -> List<Instruction> {
  List.filled_by(length, position => {
    instruction(edit rng, Spot { parameters, function, used, position, length })
  })
}

fn register(edit rng: Rng, spot: Spot) -> u16 { spot.used[rng.below(spot.used.size)] }

fn instruction(edit rng: Rng, spot: Spot) -> Instruction {
  if spot.position == spot.length - 1 {
    return if rng.chance(0.1) {
      :jump(u32(rng.below(spot.length)))
    } else {
      :ret(operand(edit rng, spot))
    }
  }

  to = register(edit rng, spot)
  ahead = u32(rng.between(spot.position + 1, spot.length - 1))
  match rng.below(20) {
    0 => :ret(operand(edit rng, spot))
    1 => :jump(ahead)
    2 => :jump_if(:input, u32(rng.below(spot.length)))
    3 | 4 => :jump_if(operand(edit rng, spot), ahead)
    5 => :move(to, operand(edit rng, spot))
    6..=8 => :output(operand(edit rng, spot))
    9..=11 => {
      operator = Operator.all[rng.below(Operator.all.size)]
      :compute(operator, to, operand(edit rng, spot), operand(edit rng, spot))
    }
    else => {
      first = if rng.chance(0.05) { 0 } else { spot.function + 1 }
      if first == spot.parameters.size { return :compute(:add, to, :register(to), :constant(1)) }
      callee = rng.between(first, spot.parameters.size - 1)
      :call(to, u32(callee), List.filled_by(spot.parameters[callee], _ => operand(edit rng, spot)))
    }
  }
}

fn operand(edit rng: Rng, spot: Spot) -> Operand {
  match rng.below(10) {
    0 => :constant(rng.between(-2, 9) * [1, 1000, 1 << 40][rng.below(3)])
    1 | 2 => :input
    else => :register(register(edit rng, spot))
  }
}

// The counts needn't be ones that a run could give. Small ones make ties.
pub fn profile(edit rng: Rng, of: Module) -> Profile {
  limit = [3, 20, 100_000][rng.below(3)]
  var drawn = profiles.unrun(of)
  for edit function in drawn.functions {
    function.entries = rng.below(3)
    for edit count in function.calls { count = rng.below(limit) }
  }

  drawn
}

// Counts of every width, up to the largest. Many are nearly equal, or next to a power of two.
pub fn huge_profile(edit rng: Rng, of: Module) -> Profile {
  spread = one_of(edit rng, [1, 4, 64])
  var drawn = profiles.unrun(of)
  for edit function in drawn.functions {
    if not rng.chance(0.5) { function.entries = huge_count(edit rng, spread) }
    for edit count in function.calls { count = huge_count(edit rng, spread) }
  }

  drawn
}

fn huge_count(edit rng: Rng, spread: Int) -> Count {
  most = Int.max_value() >> rng.below(spread)
  max(most - rng.below(if rng.chance(0.5) { 3 } else { max(most, 1) }), 0)
}

pub fn allowance(edit rng: Rng) -> Size { rng.below([1, 30, 200, 2000][rng.below(4)]) }

// It's usually the first function and a few others, in any order and with repeats.
pub fn exports(edit rng: Rng, of: Module) -> List<Int> {
  var numbers = List.filled_by(rng.below(3), _ => rng.below(of.functions.size))
  if rng.chance(0.9) { numbers.push(0) }
  numbers
}

// Most are close to the registers that a copy of a small function needs.
pub fn stack_limit(edit rng: Rng) -> Size { rng.below([1, 6, 12, 300, 65_535][rng.below(5)]) }

// Half of the values are 0, so that branches go both ways, and the rest are all different.
pub fn values(edit rng: Rng, size: Size) -> List<Int> {
  List.filled_by(size, index => if rng.chance(0.5) { 0 } else { 100 + index })
}
