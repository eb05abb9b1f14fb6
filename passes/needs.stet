// Says what keeps each function in a module, once the host's exports are known.

part proofs/needs

import ../bytecode { Function, Module }
import ./call_graph { Chain, Found, is_path, is_reached }
import ./stretches
import ./survey { Survey }

pub table Standing | is_removed: Bool {
  exported         | false
  called           | false
  unreachable      | true
  inlined          | true
}

// `calls` counts the calls to it in the functions that are kept, copies included. `size` is its
// encoded size now, or when it was removed.
pub data Need { standing: Standing, calls: u32, size: u32 }

// Without a list of exports, the host may call any function, so all are kept. With one, even an
// empty one, there's a Need for each function.
pub type Needs = keep_all | listed(List<Need>)

// What became of a function. One that's kept has its number in the output.
pub type Fate = kept(u32) | unreachable | inlined

// Whether it's right for these functions, before anything is inlined.
pub spec fn Needs.describes(self, functions: [Function], exports: [Int]) -> Bool {
  @functions().size == functions.size and every function, need in @functions() {
    need.standing != :inlined
      and (need.standing == :exported) == exports.has(function)
      and (need.standing == :unreachable) == not is_reached(functions, exports, function)
  }
}

// Whether each function has its size in the input, and each that's kept for its calls has some.
pub spec fn Needs.is_initial(self, functions: [Function]) -> Bool {
  (@functions().size == 0 or @functions().size == functions.size)
    and every function, need in @functions() {
      need.size == bytecode.function_size(functions[function])
        and (need.standing != :called or need.calls > 0)
    }
}

// Whether no standing has changed, except that functions that were called may have been inlined.
pub spec fn Needs.follows_from(self, before: Needs) -> Bool {
  @has_list() == before.has_list()
    and @functions().size == before.functions().size
    and every function, was in before.functions() {
      @functions()[function].standing == was.standing
        or (was.standing == :called and @functions()[function].standing == :inlined)
    }
}

pub spec fn removed_bytes(needs: [Need]) -> Int {
  needs.sum(need => if need.standing is :unreachable | :inlined { need.size } else { 0 })
}

// How many of the functions before this one are kept.
pub spec fn Needs.kept_before(self, function: Int) -> Int {
  claim 0 <= result <= max(function, 0)

  if function <= 0 { 0 } else { @kept_before(function - 1) + Int(not @drops(function - 1)) }
}

pub spec fn Needs.drops(self, function: Int) -> Bool {
  @functions().get(function)?.standing is some(:unreachable | :inlined)
}

pub spec fn Needs.has_fate(self, function: Int, fate: Fate) -> Bool {
  match fate {
    :kept(number) => not @drops(function) and number == @kept_before(function)
    :unreachable => @functions().get(function)?.standing == :unreachable
    :inlined => @functions().get(function)?.standing == :inlined
  }
}

// Follows every call from the exports, whether or not it can run.
pub fn Needs.new(module: Module, surveyed: Survey, exports: [Int]) -> Needs {
  proved require surveyed.describes(module.functions)
  proved require every function in exports { 0 <= function < module.functions.size }
  claim result.describes(module.functions, exports), result.is_initial(module.functions)

  spec input = module.functions
  var functions = stretches.filled_by(module.functions.size, index => {
    size = surveyed.templates[index]?.function_size else u32(module.functions[index].encoded_size())
    Need { standing: :unreachable, calls: 0, size }
  })

  var unvisited = List<u32>()
  for done, function in exports {
    invariant functions.size == input.size
    invariant every each, need in functions {
      need.size == bytecode.function_size(input[each])
        and need.standing
          == if exports[..done].has(each) { Standing.exported } else { Standing.unreachable }
        and (need.standing == :unreachable or unvisited.has(u32(each)))
    }

    if functions[function].standing == :unreachable { unvisited.push(u32(function)) }
    functions[function].standing = :exported
  }

  prove every function in exports { is_reached(input, exports, function) } by {
    export_is_reached(input, exports, u32(function))
  }

  while unvisited.pop() is some(caller) {
    invariant are_sound(functions, input, exports),
      every each in unvisited { is_found(functions, each) }
    invariant every each: u32 {
      if is_found(functions, each) { unvisited.has(each) or is_visited(functions, input, each) }
    }

    proof callees_are_listed(surveyed, input, caller)
    for nth, callee in surveyed.callees_of(caller) {
      // The outer loop's facts still hold, except that this caller is only partly visited.
      invariant are_sound(functions, input, exports),
        every each in unvisited { is_found(functions, each) }
      invariant every each: u32 {
        if is_found(functions, each) {
          each == caller or unvisited.has(each) or is_visited(functions, input, each)
        }
      }

      invariant every done in 0..nth { is_found(functions, calls_of(input, caller)[done].callee) }

      proof callee_is_reached(input, exports, caller, nth)
      edit need = functions[callee]
      need.calls += 1
      if need.standing == :unreachable {
        need.standing = :called
        unvisited.push(callee)
      }
    }
  }

  proof nothing_else_is_reached(functions, input, exports)
  :listed(functions)
}

pub fn Needs.has_list(self) -> Bool { self is :listed(_) }

// Each function's Need, if there's a list. Otherwise nothing is tracked.
pub inline fn Needs.functions(self) -> [Need] {
  if self is :listed(needs) { needs } else { [] }
}

pub fn Needs.standing(self, function: Int) -> Standing {
  @functions().get(function)?.standing else :exported
}

pub fn Needs.is_exported(self, function: Int) -> Bool { @standing(function) == :exported }

pub fn Needs.is_removed(self, function: Int) -> Bool {
  claim result == @drops(function)

  @standing(function).is_removed
}

pub fn Needs.removed_size(self) -> Int {
  claim result == removed_bytes(@functions())

  @functions().sum(need => if need.standing.is_removed { Int(need.size) } else { 0 })
}

// Whether a single call is all that keeps it.
pub fn Needs.has_one_call(self, function: Int) -> Bool {
  @functions().get(function) is some(Need { standing: :called, calls: 1, .. })
}

// The functions that are kept are numbered from 0, in order.
pub fn Needs.fates(self, function_count: Size) -> List<Fate> {
  claim result.size == function_count, every function, fate in result { @has_fate(function, fate) }

  var fates = List<Fate>(), kept: u32 = 0
  fates.reserve_exact(function_count)
  for function in 0..function_count {
    invariant fates.size == function, kept == @kept_before(function)

    fates.push(match @standing(function) {
      :exported | :called => :kept(kept)
      :unreachable => :unreachable
      :inlined => :inlined
    })

    kept += u32(not @is_removed(function))
  }

  fates
}
