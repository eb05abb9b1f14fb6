// A plain way to guess counts, to compare the real one with.

import graph { Graph }
import ../bytecode { Function, Instruction, Module }
import ../counts { Count, FunctionCounts, Profile }

const turns_per_loop = 8

// Guesses multiply along chains of calls, and beyond this they only mean "very often".
const max_guess = 1 << 48

type Guess = Int where 0 <= it <= max_guess

fn capped(guess: Size) -> Guess { min(guess, max_guess) }

// Counts for a module that hasn't been run. The host calls each function that nothing else calls,
// once, or if there's a list, each export. Every branch is taken, and a loop or a recursive cycle
// goes around 8 times.
pub fn guess(module: Module, exports: [Int]? = none) -> Profile {
  calls = Graph.of(module.functions, (edit edges, function) => {
    for instruction in function.code {
      if instruction is :call(_, callee, _) { edges.add(callee) }
    }
  })

  components = calls.strongly_connected_components()
  var functions = List.filled(module.functions.size, FunctionCounts {})
  var arrivals = List<Guess>.filled(components.count, 0)

  for function in Set.of(exports else []) { arrivals[components.labels[function]] += 1 }

  // Callers come before their targets in this order.
  for component in reverse 0..components.count {
    members = components.members(component)
    is_root = exports is none and arrivals[component] == 0
    var runs: Guess = if is_root { 1 } else { arrivals[component] }
    if calls.is_on_cycle(components, members[0]) { runs = capped(runs * turns_per_loop) }

    for member in members {
      guesses = guess_calls(module.functions[member], runs)
      for index, callee in calls.successors(member) {
        edit arrived = arrivals[components.labels[callee]]
        arrived = capped(arrived + guesses[index])
      }

      is_entered = is_root or (exports else []).has(member)
      functions[member] = FunctionCounts { entries: Int(is_entered), calls: guesses }
    }
  }

  Profile { functions }
}

fn guess_calls(function: Function, runs: Guess) -> List<Count> {
  flow = flow_of(function.code)
  is_reached = flow.reached([0])
  var depths = List.filled(function.code.size, 0), guesses = List<Count>()
  count_loops(flow.filter_edges((from, _) => is_reached[from]), is_reached, edit depths)
  for position, instruction in function.code {
    if instruction is :call(_, _, _) { guesses.push(runs_at_depth(runs, depths[position])) }
  }

  guesses
}

// Where control can go from each instruction.
pub fn flow_of(code: [Instruction]) -> Graph {
  Graph.filled_by(code.size, (edit edges, position) => {
    match code[position] {
      :ret(_) => {}
      :jump(target) => edges.add(target)
      :jump_if(_, target) => edges.add_all([position + 1, target])
      else => edges.add(position + 1)
    }
  })
}

// Adds 1 to an instruction's depth for each loop that it's in, among the instructions that remain.
fn count_loops(flow: Graph, remains: [Bool], edit depths: [Int]) {
  among = flow.filter_edges((from, edge) => remains[from] and remains[edge.target])
  components = among.strongly_connected_components()
  sources = flow.reversed()
  for component in 0..components.count {
    members = components.members(component)
    if not among.is_on_cycle(components, members[0]) { continue }

    var without_heads = List.filled(remains.size, false)
    for member in members {
      depths[member] += 1
      is_head =
        member == 0 or sources.successors(member).any(from => components.labels[from] != component)
      without_heads[member] = not is_head
    }

    // allow(may-not-terminate): Every loop has a head, so fewer instructions remain each time.
    count_loops(flow, without_heads, edit depths)
  }
}

fn runs_at_depth(runs: Guess, depth: Int) -> Guess {
  var total = runs
  for _ in 0..depth {
    if total == max_guess { break }
    total = capped(total * turns_per_loop)
  }

  total
}
