// What the claims of `inline_calls` and `inline_and_prune` mean. Nothing here runs.

part of inliner

// Whether it has the name and parameters of the input's function at `index`, and if that's on a
// recursive cycle, has gained no more than `limit` registers.
spec fn is_revision(function: Function, input: Module, index: Int, limit: Int) -> Bool {
  original = input.functions.get(index) else return false
  function.name == original.name
    and function.parameters == original.parameters
    and (function.registers <= original.registers + limit
      or not is_on_cycle(input.functions, u32(index)))
}

spec fn kept_count(fates: [Fate]) -> Int { fates.count(fate => fate is :kept(_)) }

// Whether the output has just the functions that are kept, in order, under their new numbers.
spec fn are_revisions(input: Module, pruned: Pruned, limit: Int) -> Bool {
  pruned.module.functions.size == kept_count(pruned.fates) and every index, fate in pruned.fates {
    if fate is :kept(number) {
      number == kept_count(pruned.fates[..index])
        and pruned.module.functions.get(number) is some(function)
        and is_revision(function, input, index, limit)
    }
  }
}

// Whether every export is kept, and a function is `unreachable` exactly if no export reaches it.
spec fn has_true_fates(input: Module, exports: [Int]?, fates: [Fate]) -> Bool {
  fates.size == input.functions.size and every index, fate in fates {
    if exports is some(listed) {
      (fate is :kept(_) or not listed.has(index))
        and (fate == :unreachable) == not is_reached(input.functions, listed, index)
    } else {
      fate is :kept(number) and number == index
    }
  }
}

spec fn size_without_unreachable(input: Module, fates: [Fate]) -> Int {
  input.size
    - range_list(0, input.functions.size).sum(index => unreachable_size(input, fates, index))
}

spec fn unreachable_size(input: Module, fates: [Fate], index: Int) -> Int {
  function = input.functions.get(index) else return 0
  if fates.get(index) == :unreachable { bytecode.function_size(function) } else { 0 }
}
