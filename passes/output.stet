// Writes the functions that a finished plan keeps, with a stretch of them for each core at a time.

part proofs/output

import parallel
import ../bytecode { Batch, Draft, Function, Module }
import ./needs { Fate }
import ./plan { Plan }
import ./positions { Positions }
import ./render { Renderer }
import ./stretches
import ./survey { Survey }

// Returns a batch for each stretch, and where each site ended up.
pub fn write(
  module: Module,
  surveyed: Survey,
  planned: Plan,
  fates: [Fate],
  stretch_length: Size,
) -> (List<Batch>, Positions) {
  proved require surveyed.describes(module.functions), planned.is_for(module, surveyed)
  claim bytecode.replaced_size(result.0) == bytecode.total_size(module.functions)
  claim bytecode.added_size(result.0) == planned.growth()
  claim are_kept(bytecode.functions_in(result.0), planned, 0, module.functions.size)

  count = module.functions.size
  firsts = stretches.of(count, stretch_length, index => work_for(module, planned, index)).firsts
  var placed = Positions.blank(planned)
  bounds = firsts.map(first => placed.starts[first])
  batches = parallel.map_parts(edit placed.all, bounds, (number, edit part) => {
    write_stretch(module, surveyed, planned, fates, firsts[number], firsts[number + 1], edit part)
  })

  proof batches_join(batches, firsts, planned, batches.size)
  proof plan.growth_adds_up(planned, count)
  (batches, placed)
}

const typical_instruction_size = 10

// About how many instructions it takes to write a function.
inline fn work_for(module: Module, planned: Plan, index: Int) -> Int {
  if planned.needs.is_removed(index) { return 1 }
  added = max(planned.outlines[index].growth, 0) / typical_instruction_size
  module.functions[index].code.size + added
}

const functions_per_prefetch = 32

// Returns the functions from `first` up to `end` that are kept, and fills in their sites'
// positions.
fn write_stretch(
  module: Module,
  surveyed: Survey,
  planned: Plan,
  fates: [Fate],
  first: Int,
  end: Int,
  edit placed: [u32],
) -> Batch {
  require 0 <= first <= end <= module.functions.size
  proved require surveyed.describes(module.functions), planned.is_for(module, surveyed)
  claim result.originals == module.functions[first..end]
  claim result.size == planned.growth_between(first, end)
  claim are_kept(result.functions, planned, first, end)

  var renderer = Renderer.new(), batch = Batch.new(), draft = Draft.new(), filled = 0
  batch.reserve(end - first, planned.calls_left_between(first, end))
  for function in u32(first)..u32(end) {
    // Each function that's been written grew as the plan predicted.
    invariant batch.size == planned.growth_between(first, function)
    invariant are_kept(batch.functions, planned, first, function)

    if (function - first) % functions_per_prefetch == 0 {
      prefetch_end = u32(min(function + functions_per_prefetch, end))
      renderer.prefetch(module, surveyed, planned, function, prefetch_end)
    }

    module.prefetch_code(function + 2)
    if planned.needs.is_removed(function) {
      batch.omit(module.functions[function])
      continue
    }

    draft.revise(module, function)
    renderer.render(module, surveyed, planned, function, edit draft)
    if planned.needs.has_list() { draft.renumber(callee => new_number(fates[callee])) }
    batch.add_revision(module.functions[function], planned.outlines[function].registers, edit draft)
    placed[filled..filled + renderer.positions.size].copy_from(renderer.positions)
    filled += renderer.positions.size
  }

  batch
}

fn new_number(target: Fate) -> u32 {
  :kept(number) = target else panic("a function that's still called was removed")
  number
}
