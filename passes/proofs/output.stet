// Why the stretches' batches make up the whole output.

part of output

// Whether they're the functions from `first` up to `end` that the plan keeps, in order, with the
// registers that it gives them.
pub spec fn are_kept(functions: [Function], planned: Plan, first: Int, end: Int) -> Bool {
  start = planned.needs.kept_before(first)
  functions.size == planned.needs.kept_before(end) - start and every index in first..end {
    planned.needs.drops(index)
      or (functions.get(planned.needs.kept_before(index) - start) is some(function)
        and planned.input.functions.get(index) is some(original)
        and function.name == original.name
        and function.parameters == original.parameters
        and planned.outlines.get(index)?.registers == function.registers)
  }
}

// What's true of each stretch's batch is true of the first `count` together.
proof fn batches_join(batches: [Batch], firsts: [Int], planned: Plan, count: Int) {
  functions = planned.input.functions

  require stretches.divides(firsts, functions.size), 0 <= count <= batches.size == firsts.size - 1
  require every k, batch in batches {
    batch.originals == functions[firsts[k]..firsts[k + 1]]
      and batch.size == planned.growth_between(firsts[k], firsts[k + 1])
      and are_kept(batch.functions, planned, firsts[k], firsts[k + 1])
  }

  claim bytecode.replaced_size(batches[..count]) == bytecode.total_size(functions[..firsts[count]])
  claim bytecode.added_size(batches[..count]) == planned.growth_between(0, firsts[count])
  claim are_kept(bytecode.functions_in(batches[..count]), planned, 0, firsts[count])

  if count > 0 { batches_join(batches, firsts, planned, count - 1) }
}
