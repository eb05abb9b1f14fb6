// Replaces a module's most rewarding calls with copies of their targets, within a byte budget.

pub module

import parallel
import ./bytecode { Batch, Draft, Function, Module, ModuleSize, Place }
import ./counts { Count, Profile }
import ./passes/call_graph { is_on_cycle, is_reached }
import ./passes/decisions
import ./passes/needs { Needs }
import ./passes/plan { Plan }
import ./passes/positions { Positions }
import ./passes/render { Renderer }
import ./passes/schedule { Choices }
import ./passes/sites { Site, SiteId }
import ./passes/stretches
import ./passes/survey { Survey }

// How many bytes the encoded module may grow by.
pub type Allowance = Int where it >= 0

// How many registers a function that's on a recursive cycle may gain.
pub type StackLimit = Int where it >= 0

pub const default_stack_limit = 8

// If several reasons for leaving a call apply, it gets the first.
pub table Reason     | is_inlined: Bool | explanation: Str {
  adds_no_bytes      | true             | "its copy is no larger than the call"
  best_score         | true             | "it saved the most per byte of the calls that fit"
  recursive          | false            | "its target is on a recursive cycle"
  never_runs         | false            | "it isn't expected to run"
  too_many_registers | false            | "its caller would need more than 65,535 registers"
  too_much_stack     | false            | "its recursive caller would gain too many registers"
  over_budget        | false            | "its copy is larger than the allowance that's left"
  last_call          | true             | "it was the last call to its target, which was removed"
}

// What became of one call. The numbers are those from when it was inlined, or if it wasn't, from
// the end. Functions have the numbers that they had in the input.
pub data Decision {
  reason: Reason,
  callee: u32,
  origin: Place,  // The call in the input that this is, or is a copy of.

  // Where it is in the output, or where the code that replaced it begins. If its caller was
  // removed, the instruction is 0.
  place: Place,

  count: Count,  // How often it's expected to run.
  savings: i128,  // The instructions that inlining it is expected to save, over all of those runs.
  growth: Int,  // The bytes that inlining it adds, less its target's size if it's a last call.
  bytes_left: Int,  // What was left of the allowance.
}

pub data Outcome {
  module: Module,

  // The calls that were inlined, in the order that they were taken, and then each call that's left.
  decisions: List<Decision>,

  // How many scores it took to keep the ranking up to date.
  scores_computed: Int,
}

// What became of one of the input's functions: `kept` with its new number, or why it was removed.
pub type Fate = needs.Fate

// An Outcome, and the fate of each of the input's functions.
pub data Pruned {
  module: Module,
  fates: List<Fate>,
  decisions: List<Decision>,
  scores_computed: Int,
}

// `number` is the first export in the list that's no function's.
pub data NoSuchFunction { number: Int }

NoSuchFunction is Shown {
  fn text(self) -> Text { "there's no function {@number} to export" }
}

// Inlines the call that saves the most per added byte, among those that fit in what's left of the
// allowance, and repeats that until there are none. A call doesn't fit if it would leave a function
// that's on a recursive cycle with over `stack_limit` more registers than it had in the input.
// Functions keep their positions and parameters. Without a profile, the counts come from
// `counts.guess`, and the call can't fail.
pub fn inline_calls(
  module: Module,
  allowance: Allowance,
  profile: Profile? = none,
  stack_limit: StackLimit = default_stack_limit,
) -> Outcome fails counts.Mismatch {
  claim if succeeds { result.module.size <= module.size + allowance }
  claim if succeeds { result.module.functions.size == module.functions.size }
  claim if succeeds {
    every index, function in result.module.functions {
      is_revision(function, module, index, stack_limit)
    }
  }

  claim if profile is none { succeeds }

  pruned =
    inline_in_stretches(module, none, allowance, profile, stack_limit, stretches.usual_length)
  Pruned { module: inlined, decisions, scores_computed, .. } = take pruned
  Outcome { module: inlined, decisions, scores_computed }
}

// The same for a module in which the host only calls the functions whose numbers are in `exports`.
// Those that no export reaches are removed first, and the allowance is measured from what remains.
// Inlining the last call to any other function that's on no cycle removes that too, and its bytes
// can be spent. Without a profile, the guess is that the host calls each export once. If `exports`
// is none, every function is kept, and the answers are those of `inline_calls`.
pub fn inline_and_prune(
  module: Module,
  exports: [Int]?,
  allowance: Allowance,
  profile: Profile? = none,
  stack_limit: StackLimit = default_stack_limit,
) -> Pruned fails NoSuchFunction | counts.Mismatch {
  spec stray =
    (exports else []).first_where(number => number < 0 or number >= module.functions.size)

  claim if stray is some(number) {
    fails NoSuchFunction { number }
  } else {
    succeeds or profile is not none
  }

  claim if succeeds {
    result.module.size <= size_without_unreachable(module, result.fates) + allowance
  }

  claim if succeeds { has_true_fates(module, exports, result.fates) }
  claim if succeeds { are_revisions(module, result, stack_limit) }

  for number in exports else [] {
    if not 0 <= number < module.functions.size { fail NoSuchFunction { number } }
  }

  inline_in_stretches(module, exports, allowance, profile, stack_limit, stretches.usual_length)
}

// Whether it has the name and parameters of the input's function at `index`, and if that's on a
// recursive cycle, has gained no more than `limit` registers.
spec fn is_revision(function: Function, input: Module, index: Int, limit: Int) -> Bool {
  original = input.functions.get(index) else return false
  function.name == original.name
    and function.parameters == original.parameters
    and (function.registers <= original.registers + limit
      or not is_on_cycle(input.functions, u32(index)))
}

spec fn kept_count(fates: [Fate]) -> Int { fates.count(fate => fate is :kept(_)) }

// Whether the output has just the functions that are kept, in order, under their new numbers.
spec fn are_revisions(input: Module, pruned: Pruned, limit: Int) -> Bool {
  pruned.module.functions.size == kept_count(pruned.fates) and every index, fate in pruned.fates {
    if fate is :kept(number) {
      number == kept_count(pruned.fates[..index])
        and pruned.module.functions.get(number) is some(function)
        and is_revision(function, input, index, limit)
    }
  }
}

// Whether every export is kept, and a function is `unreachable` exactly if no export reaches it.
spec fn has_true_fates(input: Module, exports: [Int]?, fates: [Fate]) -> Bool {
  fates.size == input.functions.size and every index, fate in fates {
    if exports is some(listed) {
      (fate is :kept(_) or not listed.has(index))
        and (fate == :unreachable) == not is_reached(input.functions, listed, index)
    } else {
      fate is :kept(number) and number == index
    }
  }
}

spec fn size_without_unreachable(input: Module, fates: [Fate]) -> Int {
  input.size
    - range_list(0, input.functions.size).sum(index => unreachable_size(input, fates, index))
}

spec fn unreachable_size(input: Module, fates: [Fate], index: Int) -> Int {
  function = input.functions.get(index) else return 0
  if fates.get(index) == :unreachable { bytecode.function_size(function) } else { 0 }
}

// The outcome doesn't depend on how much a core is given at a time. Only tests lower `size_limit`.
fn inline_in_stretches(
  module: Module,
  exports: [Int]?,
  allowance: Allowance,
  profile: Profile?,
  stack_limit: StackLimit,
  stretch_length: Size,
  size_limit: ModuleSize = bytecode.max_module_size,
) -> Pruned fails counts.Mismatch {
  require module.size <= size_limit
  proved require every number in exports else [] { 0 <= number < module.functions.size }
  claim if succeeds {
    result.module.size <= size_without_unreachable(module, result.fates) + allowance
  }

  claim if succeeds { has_true_fates(module, exports, result.fates) }
  claim if succeeds { are_revisions(module, result, stack_limit) }
  claim if succeeds and exports is none { result.module.functions.size == module.functions.size }

  surveyed = Survey.new(module, stretch_length, should_find_loops: profile is none)
  if profile is some(given) {
    given.check_sizes(module.functions.size, function => surveyed.calls_of(function).size)
  }

  needed = if exports is some(listed) { Needs.new(module, surveyed, listed) } else { Needs {} }
  spec unpruned = needed
  reachable_size = module.size - needed.removed_size()
  room = u32(min(allowance, size_limit - reachable_size))
  chosen = schedule.run(Plan.new(module, surveyed, profile, stack_limit, needed), room)
  fates = chosen.plan.needs.fates(module.functions.size)
  (batches, placed) = carry_out(module, surveyed, chosen, fates, stretch_length)
  inlined = module.revised(batches) catch e { panic("inlining made an invalid module: {e}") }

  proof removed_bytes_match(module, unpruned, fates, module.functions.size)
  proof numbers_are_counts(chosen.plan.needs, fates)
  proof if exports is none { all_are_kept(chosen.plan.needs) }

  // The module grew by exactly the bytes that were spent.
  prove inlined.size - reachable_size == room - chosen.bytes_left

  // "Fits" goes by the allowance and the stack limit that the user gave.
  prove chosen.bytes_left == min(reachable_size + allowance, size_limit) - inlined.size,
    chosen.plan.stack_limit == stack_limit

  // No call that's worth taking still fits.
  prove every id: SiteId {
    schedule.candidate(chosen.plan, chosen.bytes_left, id) is none
  }

  Pruned {
    module: inlined,
    fates,
    decisions: decisions.list(chosen, placed, stretch_length),
    scores_computed: chosen.scores_computed,
  }
}

const typical_instruction_size = 10

proof fn removed_bytes_match(input: Module, initial: Needs, fates: [Fate], end: Int) {
  require initial.is_initial(input.functions), 0 <= end <= fates.size == input.functions.size
  require every index, fate in fates { (fate == :unreachable) == initial.drops(index) }
  claim needs.removed_bytes(initial.functions.first_items(end))
    == range_list(0, end).sum(index => unreachable_size(input, fates, index))

  if end > 0 { removed_bytes_match(input, initial, fates, end - 1) }
}

proof fn numbers_are_counts(needed: Needs, fates: [Fate]) {
  require every index, fate in fates { needed.has_fate(index, fate) }
  claim every end in 0..=fates.size { needed.kept_before(end) == kept_count(fates[..end]) }
}

proof fn all_are_kept(unlisted: Needs) {
  require unlisted.functions.is_empty()
  claim every index: Size { unlisted.kept_before(index) == index }
}

// Whether they're the functions from `first` up to `end` that the plan keeps, in order, with the
// registers that it gives them.
spec fn are_kept(functions: [Function], planned: Plan, first: Int, end: Int) -> Bool {
  start = planned.needs.kept_before(first)
  functions.size == planned.needs.kept_before(end) - start and every index in first..end {
    planned.needs.drops(index)
      or (functions.get(planned.needs.kept_before(index) - start) is some(function)
        and planned.input.functions.get(index) is some(original)
        and function.name == original.name
        and function.parameters == original.parameters
        and planned.outlines.get(index)?.registers == function.registers)
  }
}

// Writes the code, on every core.
fn carry_out(
  module: Module,
  surveyed: Survey,
  chosen: Choices,
  fates: [Fate],
  stretch_length: Size,
) -> (List<Batch>, Positions) {
  proved require surveyed.describes(module.functions), chosen.plan.is_for(module, surveyed)
  claim bytecode.replaced_size(result.0) == bytecode.total_size(module.functions)
  claim bytecode.added_size(result.0) == chosen.plan.growth()
  claim are_kept(bytecode.functions_in(result.0), chosen.plan, 0, module.functions.size)

  outlines = chosen.plan.outlines
  firsts = stretches.of(
    module.functions.size,
    stretch_length,
    index => if chosen.plan.needs.is_removed(index) {
      1
    } else {
      module.functions[index].code.size + max(outlines[index].growth, 0) / typical_instruction_size
    },
  ).firsts

  var placed = Positions.blank(chosen.plan)
  bounds = firsts.map(first => placed.starts[first])
  batches = parallel.map_parts(edit placed.all, bounds, (number, edit part) => {
    write_stretch(module, surveyed, chosen, fates, firsts[number], firsts[number + 1], edit part)
  })

  proof batches_join(batches, firsts, chosen.plan, batches.size)
  proof plan.growth_adds_up(chosen.plan, outlines.size)
  (batches, placed)
}

// What's true of each stretch's batch is true of the first `count` together.
proof fn batches_join(batches: [Batch], firsts: [Int], planned: Plan, count: Int) {
  functions = planned.input.functions

  require stretches.divides(firsts, functions.size), 0 <= count <= batches.size == firsts.size - 1
  require every k, batch in batches {
    batch.originals == functions[firsts[k]..firsts[k + 1]]
      and batch.size == planned.growth_between(firsts[k], firsts[k + 1])
      and are_kept(batch.functions, planned, firsts[k], firsts[k + 1])
  }

  claim bytecode.replaced_size(batches[..count]) == bytecode.total_size(functions[..firsts[count]])
  claim bytecode.added_size(batches[..count]) == planned.growth_between(0, firsts[count])
  claim are_kept(bytecode.functions_in(batches[..count]), planned, 0, firsts[count])

  if count > 0 { batches_join(batches, firsts, planned, count - 1) }
}

const functions_per_prefetch = 32

// Returns the functions from `first` up to `end` that are kept, and fills in their sites'
// positions.
fn write_stretch(
  module: Module,
  surveyed: Survey,
  chosen: Choices,
  fates: [Fate],
  first: Int,
  end: Int,
  edit placed: [u32],
) -> Batch {
  require 0 <= first <= end <= module.functions.size
  proved require surveyed.describes(module.functions), chosen.plan.is_for(module, surveyed)
  claim result.originals == module.functions[first..end]
  claim result.size == chosen.plan.growth_between(first, end)
  claim are_kept(result.functions, chosen.plan, first, end)

  var renderer = Renderer.new(), batch = Batch.new(), draft = Draft.new(), filled = 0
  var calls = 0
  for function in u32(first)..u32(end) { calls += chosen.plan.calls_left_in(function) }
  batch.reserve(end - first, calls)
  for function in u32(first)..u32(end) {
    // Each function that's been written grew as the plan predicted.
    invariant batch.size == chosen.plan.growth_between(first, function)
    invariant are_kept(batch.functions, chosen.plan, first, function)

    if (function - first) % functions_per_prefetch == 0 {
      renderer.prefetch(
        module,
        surveyed,
        chosen.plan,
        function,
        u32(min(function + functions_per_prefetch, end)),
      )
    }

    module.prefetch_code(function + 2)
    if chosen.plan.needs.is_removed(function) {
      batch.omit(module.functions[function])
      continue
    }

    draft.revise(module, function)
    renderer.render(module, surveyed, chosen.plan, function, edit draft)
    if chosen.plan.needs.has_list() { draft.renumber(callee => new_number(fates[callee])) }
    batch.add_revision(
      module.functions[function],
      chosen.plan.outlines[function].registers,
      edit draft,
    )
    placed[filled..filled + renderer.positions.size].copy_from(renderer.positions)
    filled += renderer.positions.size
  }

  batch
}

fn new_number(target: Fate) -> u32 {
  :kept(number) = target else panic("a function that's still called was removed")
  number
}
