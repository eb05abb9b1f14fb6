// How often each call in a module is made.

pub module

import ./bytecode { Module }
import ./passes/cycles { Cycles }
import ./passes/loops
import ./passes/needs { Needs }
import ./passes/survey { Call, Survey }

pub type Count = Int where it >= 0

// `entries` is how often the host calls the function from outside the module. `calls` has a count
// for each of the function's call instructions, in order.
pub data FunctionCounts { entries: Count = 0, calls: List<Count> = [] }

// It has the counts for each of a module's functions, in order.
pub data Profile { functions: List<FunctionCounts> }

// A profile doesn't belong to the module. `function` is the first position at which they differ.
pub data Mismatch { function: Size }

Mismatch is Shown {
  fn text(self) -> Text {
    "the call counts don't match the module at function {@function}"
  }
}

pub fn Profile.check(self, module: Module) fails Mismatch {
  @check_sizes(module.functions.size, index => {
    module.functions[index].code.count(instruction => instruction is :call(_, _, _))
  })
}

// `calls_in` says how many calls a function has.
internal fn Profile.check_sizes(self, function_count: Size, calls_in: fn(Int) -> Int)
    fails Mismatch {
  for index in 0..function_count {
    counts = @functions.get(index) else fail Mismatch { function: index }
    if counts.calls.size != calls_in(index) { fail Mismatch { function: index } }
  }

  if @functions.size > function_count { fail Mismatch { function: function_count } }
}

// Where the inliner gets its counts.
internal type Source = given(read Profile) | guessed(Guesses)

internal inline fn Source.entries(self, function: Int) -> Count {
  match self {
    :given(profile) => profile.functions[function].entries
    :guessed(guesses) => guesses.entries(function)
  }
}

// The count of a function's `nth` call.
internal inline fn Source.count(self, function: Int, nth: Int, call: Call) -> Count {
  match self {
    :given(profile) => profile.functions[function].calls[nth]
    :guessed(guesses) => guesses.count(function, call.loop_depth)
  }
}

// ## Guessing

const doublings_per_loop = 3

// Guesses multiply along chains of calls, and beyond 2^48 they only mean "very often". A call in
// the deepest loop that's looked for already gets that.
const max_doublings = doublings_per_loop * loops.max_depth
const max_guess = 1 << max_doublings

type Guess = Int where 0 <= it <= max_guess

// Counts for a module that hasn't been run. The host calls each function that nothing else calls,
// once. Every branch can go both ways, and a loop or a recursive cycle goes around 8 times. No
// count is over 2^48. README.md says what a loop is.
pub fn guess(module: Module) -> Profile {
  surveyed = Survey.new(module, :guessing)
  guesses = Guesses.new(surveyed, Cycles.new(surveyed), :keep_all)
  Profile {
    functions: List.filled_by(module.functions.size, function => FunctionCounts {
      entries: guesses.entries(function),
      calls: surveyed.calls_of(function).map(call => guesses.count(function, call.loop_depth)),
    }),
  }
}

// What `guess` works out for each function, from which its calls' counts follow.
internal type Guesses { runs: List<Guess>, is_root: List<Bool> }

// If there's a list of exports, the host calls each of those once, and nothing else.
internal fn Guesses.new(surveyed: Survey, found: Cycles, needs: Needs) -> Guesses {
  components = found.components
  count = found.is_recursive.size
  var guesses = Guesses { runs: List.filled(count, 0), is_root: List.filled(count, false) }

  // Callers come before their targets in this order, and each function's arrivals are complete by
  // the time that it comes up.
  var arrivals = List<Guess>.filled(count, 0), unvisited = components.order.size
  for component in reverse 0..components.count {
    members = components.members(component)
    unvisited -= members.size
    if components.order.get(unvisited - 8) is some(ahead) {
      surveyed.callees.prefetch(surveyed.first_calls[ahead])
      surveyed.calls.prefetch(surveyed.first_calls[ahead])
    }

    var arrived: Guess = 0
    for member in members { arrived = min(arrived + arrivals[member], max_guess) }
    entries = if needs.has_list() {
      members.count(each => needs.is_exported(each))
    } else {
      Int(arrived == 0)
    }

    runs = in_loops(min(arrived + entries, max_guess), u8(found.is_recursive[members[0]]))
    for member in members {
      guesses.runs[member] = runs
      guesses.is_root[member] = entries > 0 and needs.is_exported(member)
      for call in surveyed.first_calls[member]..surveyed.first_calls[member + 1] {
        edit total = arrivals[surveyed.callees[call]]
        total = min(total + in_loops(runs, surveyed.calls[call].loop_depth), max_guess)
      }
    }
  }

  guesses
}

fn Guesses.entries(self, function: Int) -> Count { Int(@is_root[function]) }

fn Guesses.count(self, function: Int, loop_depth: u8) -> Count {
  in_loops(@runs[function], loop_depth)
}

fn in_loops(runs: Guess, depth: u8) -> Guess {
  doublings = Int(depth) * doublings_per_loop
  min(runs, max_guess >> doublings) << doublings
}
