// A slow, plain inliner to compare the real one with. At each step it splices every call in turn,
// encodes the module to see how much it grew, and keeps the best. It uses nothing in passes/.

import ../bytecode { Function, Instruction, Module, Operand, Place }
import ../counts { Profile }
import ../encoding
import ../inliner { Decision, Fate, Reason }

// What's known of a call. A lower `age` has been in its function longer.
data Note { origin: Place, count: Int, base: Int, age: List<Int> }

// `notes` has an entry for each instruction, which is none unless that's a call. A function that's
// been removed has no notes, and `removal` says why.
data Body { function: Function, notes: List<Note?>, removal: Fate? = none }

data World {
  input: Module,
  exports: List<Int>,
  profile: Profile,
  stack_limit: Int,
  bodies: List<Body>,
  decisions: List<Decision>,
  bytes_left: Int,
}

// The decision for a call if it came up now, and the caller's new body if it can be inlined. It's
// ranked by `caller_growth`.
data Trial { decision: Decision, caller_growth: Int, age: List<Int>, spliced: Body }

pub data Answer { functions: List<Function>, fates: List<Fate>, decisions: List<Decision> }

pub fn inline_calls(
  input: Module,
  exports: [Int]?,
  allowance: Int,
  profile: Profile,
  stack_limit: Int,
) -> Answer {
  var world = World {
    input,
    exports: if exports is some(listed) {
      copy listed
    } else {
      List.filled_by(input.functions.size, index => index)
    },
    profile,
    stack_limit,
    bodies: [],
    decisions: [],
    bytes_left: allowance,
  }

  for index, function in input.functions {
    var notes = List<Note?>(), counts = profile.functions[index].calls.reversed()
    for position, instruction in function.code {
      origin = Place { function: u32(index), instruction: u32(position) }
      count = if instruction is :call(_, _, _) { counts.pop() } else { none }
      notes.push(count.map(n => Note {
        origin,
        count: n,
        base: function.registers,
        age: [0, position],
      }))
    }

    world.bodies.push(Body { function, notes })
  }

  reached = world.reached_from(world.exports.map(each => u32(each)))
  for index in 0..input.functions.size {
    if not reached.has(u32(index)) { world.remove(index, :unreachable) }
  }

  loop {
    trials = world.try_every_call()
    var best: Trial? = none
    for trial in trials {
      if not trial.decision.reason.is_inlined { continue }
      if best is some(holder) and not is_better(trial, holder) { continue }
      best = trial
    }

    chosen = best else return world.answer(trials.map(trial => trial.decision))
    world.apply(chosen)
  }
}

fn World.remove(edit self, function: Int, why: Fate) {
  @bodies[function].notes.clear()
  @bodies[function].removal = why
  for edit earlier in @decisions {
    if earlier.place.function == function { earlier.place.instruction = 0 }
  }
}

fn World.answer(self, left: [Decision]) -> Answer {
  var functions = @bodies.filter(body => body.removal is none).map(body => body.function)
  for edit function in functions {
    for edit instruction in function.code {
      if edit instruction is :call(_, callee, _) { callee = @new_number(callee) }
    }
  }

  fates = List<Fate>.filled_by(
    @bodies.size,
    index => @bodies[index].removal else :kept(@new_number(index)),
  )
  Answer { functions, fates, decisions: @decisions + left }
}

fn World.new_number(self, function: Int) -> u32 {
  u32(@bodies[..function].count(body => body.removal is none))
}

fn is_better(a: Trial, b: Trial) -> Bool {
  match (a.caller_growth <= 0, b.caller_growth <= 0) {
    (true, true) => a.decision.savings > b.decision.savings
    (true, false) => true
    (false, true) => false
    (false, false) => a.decision.savings * b.caller_growth > b.decision.savings * a.caller_growth
  }
}

// In the order that breaks ties.
fn World.try_every_call(self) -> List<Trial> {
  var trials = List<Trial>()
  for caller, body in @bodies {
    for position, note in body.notes {
      if note is some(call) { trials.push(@try_call(caller, position, call)) }
    }
  }

  trials.sorted_by(trial => (trial.decision.place.function, trial.age))
}

fn World.try_call(self, caller: Int, position: Int, note: Note) -> Trial {
  :call(_, callee, arguments) = @bodies[caller].function.code[position] else panic("not a call")
  registers = note.base + @bodies[callee].function.registers
  has_room = registers <= 65_535

  // A copy that lacks registers is still measured, by putting it over the caller's own.
  spliced = @splice(caller, position, if has_room { note } else { Note { ..note, base: 0 } })
  caller_growth = @encoded_size_with(caller, spliced.function)
    - @encoded_size_with(caller, @bodies[caller].function)
  is_last = @is_last_call_to(callee)
  growth = caller_growth - if is_last { @encoded_size_of(callee) } else { 0 }
  gained = Int(spliced.function.registers) - @input.functions[caller].registers

  reason: Reason = if @is_recursive(callee) {
    :recursive
  } else if note.count == 0 and growth > 0 {
    :never_runs
  } else if not has_room {
    :too_many_registers
  } else if gained > @stack_limit and @is_recursive(u32(caller)) {
    :too_much_stack
  } else if growth > @bytes_left {
    :over_budget
  } else if is_last {
    :last_call
  } else if growth <= 0 {
    :adds_no_bytes
  } else {
    :best_score
  }

  var unmoved = 0
  for parameter, argument in arguments {
    unmoved += Int(
      @is_shared(callee, parameter, argument) or @is_dropped(callee, parameter, argument)
    )
  }

  decision = Decision {
    reason,
    callee,
    origin: note.origin,
    place: Place { function: u32(caller), instruction: u32(position) },
    count: note.count,
    savings: i128(note.count) * (8 + unmoved),
    growth,
    bytes_left: @bytes_left,
  }

  Trial { decision, caller_growth, age: note.age, spliced }
}

fn World.apply(edit self, trial: Trial) {
  Decision { callee, place, count, growth, .. } = trial.decision
  runs = @runs(callee)
  for edit note in @bodies[callee].notes {
    if edit note is some(call) { call.count -= share(call.count, count, runs) }
  }

  added = trial.spliced.notes.size - @bodies[place.function].notes.size
  for edit earlier in @decisions {
    if earlier.place.function == place.function and earlier.place.instruction > place.instruction {
      earlier.place.instruction += u32(added)
    }
  }

  @bodies[place.function] = trial.spliced
  @decisions.push(trial.decision)
  @bytes_left -= growth
  if trial.decision.reason == :last_call { @remove(callee, :inlined) }
}

fn World.is_last_call_to(self, function: u32) -> Bool {
  var calls = 0
  for caller, body in @bodies {
    if body.removal is none {
      calls += @callees(u32(caller)).count(callee => callee == function)
    }
  }

  calls == 1 and not @exports.has(function) and not @is_recursive(function)
}

fn share(count: Int, taken: Int, runs: i128) -> Int {
  if runs == 0 { 0 } else { Int(i128(count) * taken / runs) }
}

fn World.splice(self, caller: Int, position: Int, note: Note) -> Body {
  host = @bodies[caller]
  :call(result, callee, arguments) = host.function.code[position] else panic("not a call")
  guest = @bodies[callee]

  var lines = List<(Instruction, Note?)>(), shared = Map<u16, Operand>()
  for parameter, argument in arguments {
    if @is_shared(callee, parameter, argument) {
      shared[u16(parameter)] = argument
    } else if not @is_dropped(callee, parameter, argument) {
      lines.push((:move(u16(note.base + parameter), argument), none))
    }
  }

  original = @input.functions[callee]
  for local in locals_that_are_read(original) {
    var seen = Set<Int>()
    if is_read_first(original.code, local, 0, edit seen) {
      lines.push((:move(u16(note.base + local), :constant(0)), none))
    }
  }

  code = guest.function.code
  first = position + lines.size
  runs = @runs(callee)
  for at, instruction in code {
    moved = rewritten(
      instruction,
      register => u16(note.base + register),
      shared,
      target => first + copied_length(code, target),
    )

    if moved is :ret(value) {
      lines.push((:move(result, value), none))
      if at < code.size - 1 {
        lines.push((:jump(u32(first + copied_length(code, code.size))), none))
      }
    } else {
      lines.push(
        (
          moved,
          guest.notes[at].map(inner => Note {
            origin: inner.origin,
            count: share(inner.count, note.count, runs),
            base: note.base + inner.base,
            age: [@decisions.size + 1] + inner.age,
          }),
        )
      )
    }
  }

  around = host.function.code.map(instruction => {
    rewritten(instruction, same => same, Map(), target => if target > position {
      target + lines.size - 1
    } else {
      target
    })
  })

  Body {
    function: Function {
      ..host.function,
      registers: max(host.function.registers, u16(note.base + guest.function.registers)),
      code: around[..position] + lines.map(line => line.0) + around[position + 1..],
    },
    notes: host.notes[..position] + lines.map(line => line.1) + host.notes[position + 1..],
  }
}

// How many instructions the first `end` of these turn into.
fn copied_length(code: [Instruction], end: Int) -> Int {
  end + code[..min(end, code.size - 1)].count(instruction => instruction is :ret(_))
}

fn rewritten(
  instruction: Instruction,
  rename: fn(u16) -> u16,
  shared: Map<u16, Operand>,
  relocate: fn(Int) -> Int,
) -> Instruction {
  match instruction {
    :move(to, a) => :move(rename(to), substituted(a, rename, shared))
    :compute(operator, to, a, b) =>
      :compute(operator, rename(to), substituted(a, rename, shared), substituted(b, rename, shared))
    :output(a) => :output(substituted(a, rename, shared))
    :jump(target) => :jump(u32(relocate(target)))
    :jump_if(a, target) => :jump_if(substituted(a, rename, shared), u32(relocate(target)))
    :call(to, callee, all) =>
      :call(rename(to), callee, all.map(a => substituted(a, rename, shared)))
    :ret(a) => :ret(substituted(a, rename, shared))
  }
}

fn substituted(operand: Operand, rename: fn(u16) -> u16, shared: Map<u16, Operand>) -> Operand {
  :register(from) = operand else return operand
  shared.get(from) else :register(rename(from))
}

fn World.is_shared(self, callee: u32, parameter: Int, argument: Operand) -> Bool {
  argument is :register(_)
    and not @input.functions[callee].code.any(each => writes(each, u16(parameter)))
}

// Whether nothing reads the parameter, and evaluating the argument has no effect.
fn World.is_dropped(self, callee: u32, parameter: Int, argument: Operand) -> Bool {
  argument != :input
    and not @input.functions[callee].code.any(
      each => operands_of(each).has(:register(u16(parameter)))
    )
}

fn writes(instruction: Instruction, register: u16) -> Bool {
  instruction is :move(to, _) | :compute(_, to, _, _) | :call(to, _, _) and to == register
}

// In order, and each once.
fn locals_that_are_read(function: Function) -> List<u16> {
  var locals = Set<u16>()
  for operand in function.code.flat_map(instruction => operands_of(instruction)) {
    if operand is :register(from) and from >= function.parameters { locals.add(from) }
  }

  locals.keys().sorted()
}

fn operands_of(instruction: Instruction) -> List<Operand> {
  match instruction {
    :move(_, a) | :output(a) | :jump_if(a, _) | :ret(a) => [a]
    :compute(_, _, a, b) => [a, b]
    :jump(_) => []
    :call(_, _, all) => all
  }
}

// Whether some path from `position` reads the register before it writes it.
fn is_read_first(code: [Instruction], register: u16, position: Int, edit seen: Set<Int>) -> Bool {
  if seen.has(position) { return false }
  seen.add(position)
  next: List<Int> = match code[position] {
    :jump(target) => [target]
    :jump_if(_, target) => [position + 1, target]
    :ret(_) => []
    else => [position + 1]
  }

  if operands_of(code[position]).has(:register(register)) { return true }
  not writes(code[position], register)
    and next.any(at => is_read_first(code, register, at, edit seen))
}

fn World.runs(self, function: u32) -> i128 {
  var total = i128(if @exports.has(function) { @profile.functions[function].entries } else { 0 })
  for body in @bodies {
    for position, note in body.notes {
      if note is some(call)
          and body.function.code[position] is :call(_, callee, _)
          and callee == function {
        total += call.count
      }
    }
  }

  total
}

fn World.is_recursive(self, function: u32) -> Bool {
  @reached_from(@callees(function)).has(function)
}

// These functions, and all that a chain of calls from them reaches.
fn World.reached_from(self, starts: [u32]) -> List<u32> {
  var reached = copy starts
  for _ in @bodies {
    reached = Set.of(reached + reached.flat_map(each => @callees(each))).keys()
  }

  reached
}

fn World.callees(self, function: u32) -> List<u32> {
  @bodies[function].function.code.filter_map(each => if each is :call(_, callee, _) {
    callee
  } else {
    none
  })
}

fn World.encoded_size_with(self, index: Int, function: Function) -> Int {
  var functions = @bodies.map(body => body.function)
  functions[index] = function
  encoding.encode(Module.new(functions)).size
}

// It's what a second copy of the function would add to the module.
fn World.encoded_size_of(self, index: Int) -> Int {
  functions = @bodies.map(body => body.function)
  encoding.encode(Module.new(functions + [functions[index]])).size
    - encoding.encode(Module.new(functions)).size
}
