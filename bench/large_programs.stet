// Makes a module like a compiler's whole program, and call counts like a profiler's.

import random { Rng }
import ../bytecode { Function, Instruction, Module, Operand, Operator }
import ../counts { Count, FunctionCounts, Profile }

table Kind | shortest: Int | longest: Int | call_chance: F64 | branch_chance: F64 {
  accessor | 2             | 4            | 0.03             | 0.0
  helper   | 5             | 25           | 0.22             | 0.12
  body     | 30            | 200          | 0.28             | 0.12
}

// Functions have ranks, and nearly all calls go to a lower one. The accessors have the lowest and
// the bodies the highest, but the module has them in no order.
type Layout { position_of: List<u32>, parameters: List<u16> }

fn kind_of(rank: Int, count: Int) -> Kind {
  if rank * 100 < count * 40 {
    :accessor
  } else if rank * 100 < count * 85 {
    :helper
  } else {
    :body
  }
}

// It has about 25 instructions, 6 calls and 300 bytes for each function.
pub fn whole_program(edit rng: Rng, count: Size) -> Module {
  var layout = Layout {
    position_of: List.filled_by(count, rank => u32(rank)),
    parameters: List.filled_by(count, rank => {
      u16(if kind_of(rank, count) == :accessor { rng.between(1, 2) } else { rng.between(0, 4) })
    }),
  }

  rng.shuffle(edit layout.position_of)
  var functions = List.filled(count, Function { name: "", parameters: 0, registers: 0, code: [] })
  for rank in 0..count {
    functions[layout.position_of[rank]] = function(edit rng, layout, rank)
  }

  Module.new(functions)
}

fn function(edit rng: Rng, layout: Layout, rank: Int) -> Function {
  kind = kind_of(rank, layout.parameters.size)
  length = rng.between(kind.shortest, kind.longest)
  var code = List<Instruction>(), registers = max(1, layout.parameters[rank])
  for position in 0..length - 1 {
    if rng.chance(kind.branch_chance) {
      ahead = u32(min(position + rng.between(2, 12), length - 1))
      code.push(match rng.below(20) {
        0..=2 => :jump_if(operand(edit rng, registers), u32(max(0, position - rng.between(1, 20))))
        3..=5 => :jump(ahead)
        6 => :ret(operand(edit rng, registers))
        7 | 8 => :output(operand(edit rng, registers))
        else => :jump_if(operand(edit rng, registers), ahead)
      })

      continue
    }

    // Most results go to a new temporary.
    to = if rng.chance(0.8) { registers } else { u16(rng.below(registers)) }
    code.push(
      if rank > 0 and rng.chance(kind.call_chance / (1.0 - kind.branch_chance) * 0.96) {
        callee = target(edit rng, rank, layout.parameters.size)
        arguments = List.filled_by(layout.parameters[callee], _ => operand(edit rng, registers))
        :call(to, layout.position_of[callee], arguments)
      } else if rng.chance(0.12) {
        :move(to, operand(edit rng, registers))
      } else {
        operator = Operator.all[rng.below(Operator.all.size)]
        :compute(operator, to, operand(edit rng, registers), operand(edit rng, registers))
      }
    )
    registers = max(registers, to + 1)
  }

  code.push(:ret(:register(registers - 1)))
  name = "com.example.package{rank % 97}.module{rank % 1009}.{kind.name}{rank}"
  Function { name, parameters: layout.parameters[rank], registers, code }
}

// Over half of the calls go to a few hundred accessors and helpers.
fn target(edit rng: Rng, caller: Int, count: Int) -> Int {
  if kind_of(caller, count) != :accessor and rng.chance(0.002) {
    return min(caller + rng.below(3), count - 1)
  }

  popular = (F64(count).sqrt().pow(rng.float())).to_int_clamped(1, count) - 1
  favorite = popular / 2 + (popular % 2) * count * 40 / 100
  if favorite < caller and rng.chance(0.6) { favorite } else { rng.below(caller) }
}

// Most are recent temporaries.
fn operand(edit rng: Rng, registers: u16) -> Operand {
  match rng.below(100) {
    0 => :input
    1 => :constant(rng.below(1 << 40))
    2..=7 => :constant(rng.below(100_000))
    8..=21 => :constant(rng.between(-8, 64))
    22..=39 => :register(u16(rng.below(registers)))
    else => :register(registers - 1 - u16(rng.below(min(registers, 3))))
  }
}

// Half of the calls never run, and about one in a thousand runs a million times or more.
pub fn skewed_counts(edit rng: Rng, module: Module) -> Profile {
  Profile {
    functions: module.functions.map(function => {
      calls = function.code.count(each => each is :call(_, _, _))
      FunctionCounts {
        entries: Int(rng.chance(0.01)),
        calls: List<Count>.filled_by(calls, _ => if rng.chance(0.5) {
          0
        } else {
          (1.0 - rng.float()).pow(-2.2).to_int_clamped(1, 1 << 40)
        }),
      }
    }),
  }
}

// The numbers of the functions that have no calls to them.
pub fn uncalled(module: Module) -> List<Int> {
  var is_called = List.filled(module.functions.size, false)
  for function in module.functions {
    for instruction in function.code {
      if instruction is :call(_, callee, _) { is_called[callee] = true }
    }
  }

  List.filled_by(is_called.size, index => index).filter(index => not is_called[index])
}

// The same module with no unread parameters. Each gets a `ret` that reads it, and never runs.
pub fn reading_every_parameter(module: Module) -> Module {
  var functions = copy module.functions
  for edit function in functions {
    var is_read = List.filled(function.registers, false)
    for instruction in function.code {
      instruction.each_operand(operand => if operand is :register(from) { is_read[from] = true })
    }

    for parameter in 0..function.parameters {
      if not is_read[parameter] { function.code.push(:ret(:register(parameter))) }
    }
  }

  Module.new(functions)
}
