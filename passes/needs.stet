// Says what keeps each function in a module, once the host's exports are known.

import ../bytecode { Module }
import ./stretches
import ./survey { Survey }

pub table Standing | is_removed: Bool {
  exported         | false
  called           | false
  unreachable      | true
  inlined          | true
}

// `calls` counts the calls to it in the functions that are kept, copies included. `size` is its
// encoded size now, or when it was removed.
pub data Need { standing: Standing, calls: u32, size: u32 }

// Without a list of exports it's empty, and the host may call every function.
pub data Needs { functions: List<Need> = [] }

// What became of a function. One that's kept has its number in the output.
pub type Fate = kept(u32) | unreachable | inlined

// Follows every call from the exports, whether or not it can run.
pub fn Needs.new(module: Module, surveyed: Survey, exports: [Int]) -> Needs {
  var functions = stretches.filled_by(module.functions.size, index => {
    size = surveyed.templates[index]?.function_size else u32(module.functions[index].encoded_size())
    Need { standing: :unreachable, calls: 0, size }
  })

  var unread = List<u32>()
  for function in exports {
    if functions[function].standing == :unreachable { unread.push(u32(function)) }
    functions[function].standing = :exported
  }

  while unread.pop() is some(caller) {
    for callee in surveyed.callees_of(caller) {
      edit need = functions[callee]
      need.calls += 1
      if need.standing == :unreachable {
        need.standing = :called
        unread.push(callee)
      }
    }
  }

  Needs { functions }
}

pub fn Needs.has_list(self) -> Bool { not @functions.is_empty() }

pub fn Needs.standing(self, function: Int) -> Standing {
  @functions.get(function)?.standing else :exported
}

pub fn Needs.is_exported(self, function: Int) -> Bool { @standing(function) == :exported }

pub fn Needs.is_removed(self, function: Int) -> Bool { @standing(function).is_removed }

pub fn Needs.removed_size(self) -> Int {
  @functions.sum(need => if need.standing.is_removed { Int(need.size) } else { 0 })
}

// Whether a single call is all that keeps it.
pub fn Needs.has_one_call(self, function: Int) -> Bool {
  @functions.get(function) is some(Need { standing: :called, calls: 1, .. })
}

// The functions that are kept are numbered from 0, in order.
pub fn Needs.fates(self, function_count: Size) -> List<Fate> {
  var fates = List<Fate>(), kept: u32 = 0
  fates.reserve_exact(function_count)
  for function in 0..function_count {
    fates.push(match @standing(function) {
      :exported | :called => :kept(kept)
      :unreachable => :unreachable
      :inlined => :inlined
    })

    kept += u32(not @is_removed(function))
  }

  fates
}
