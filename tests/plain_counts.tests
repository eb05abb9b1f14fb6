// A plain way to guess counts, to compare the real one with.

import graph { Graph }
import ../bytecode { Function, Module }
import ../counts { Count, FunctionCounts, Profile }

const turns_per_loop = 8

// Guesses multiply along chains of calls, and beyond this they only mean "very often".
const max_guess = 1 << 48

type Guess = Int where 0 <= it <= max_guess

fn capped(guess: Size) -> Guess { min(guess, max_guess) }

// Counts for a module that hasn't been run. The host calls each function that nothing else calls,
// once, or if there's a list, each export. Every branch is taken, and a loop or a recursive cycle
// goes around 8 times.
pub fn guess(module: Module, exports: [Int]? = none) -> Profile {
  calls = Graph.of(module.functions, (edit edges, function) => {
    for instruction in function.code {
      if instruction is :call(_, callee, _) { edges.add(callee) }
    }
  })

  components = calls.strongly_connected_components()
  var functions = List.filled(module.functions.size, FunctionCounts {})
  var arrivals = List<Guess>.filled(components.count, 0)

  for function in Set.of(exports else []) { arrivals[components.labels[function]] += 1 }

  // Callers come before their targets in this order.
  for component in reverse 0..components.count {
    members = components.members(component)
    is_root = exports is none and arrivals[component] == 0
    var runs: Guess = if is_root { 1 } else { arrivals[component] }
    if calls.is_on_cycle(components, members[0]) { runs = capped(runs * turns_per_loop) }

    for member in members {
      guesses = guess_calls(module.functions[member], runs)
      for index, callee in calls.successors(member) {
        edit arrived = arrivals[components.labels[callee]]
        arrived = capped(arrived + guesses[index])
      }

      is_entered = is_root or (exports else []).has(member)
      functions[member] = FunctionCounts { entries: Int(is_entered), calls: guesses }
    }
  }

  Profile { functions }
}

// A loop reaches from an instruction to the last jump back to it.
fn guess_calls(function: Function, runs: Guess) -> List<Count> {
  var depth_changes = List.filled(function.code.size + 1, 0)
  var is_loop_start = List.filled(function.code.size, false)
  for position, instruction in reverse function.code {
    if instruction.jump_target() is some(start) and start <= position and not is_loop_start[start] {
      is_loop_start[start] = true
      depth_changes[start] += 1
      depth_changes[position + 1] -= 1
    }
  }

  var guesses = List<Count>(), depth = 0
  for position, instruction in function.code {
    depth += depth_changes[position]
    if instruction is :call(_, _, _) { guesses.push(runs_at_depth(runs, depth)) }
  }

  guesses
}

fn runs_at_depth(runs: Guess, depth: Int) -> Guess {
  var total = runs
  for _ in 0..depth {
    if total == max_guess { break }
    total = capped(total * turns_per_loop)
  }

  total
}
