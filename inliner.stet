// Replaces a module's most rewarding calls with copies of their targets, within a byte budget.

pub module

part guarantees, passes/proofs/inliner

import ./bytecode { Function, Module, ModuleSize, Place }
import ./counts { Count, Profile }
import ./passes/call_graph { is_on_cycle, is_reached }
import ./passes/decisions
import ./passes/needs { Needs }
import ./passes/output
import ./passes/plan { Plan }
import ./passes/schedule
import ./passes/sites { SiteId }
import ./passes/stretches
import ./passes/survey { Purpose, Survey }

// How many bytes the encoded module may grow by.
pub type Allowance = Int where it >= 0

// How many registers a function that's on a recursive cycle may gain.
pub type StackLimit = Int where it >= 0

pub const default_stack_limit = 8

// If several reasons for leaving a call apply, it gets the first.
pub table Reason     | is_inlined: Bool | explanation: Str {
  adds_no_bytes      | true             | "its copy is no larger than the call"
  best_score         | true             | "it saved the most per byte of the calls that fit"
  recursive          | false            | "its target is on a recursive cycle"
  never_runs         | false            | "it isn't expected to run"
  too_many_registers | false            | "its caller would need more than 65,535 registers"
  too_much_stack     | false            | "its recursive caller would gain too many registers"
  over_budget        | false            | "its copy is larger than the allowance that's left"
  last_call          | true             | "it was the last call to its target, which was removed"
}

// What became of one call. The numbers are those from when it was inlined, or if it wasn't, from
// the end. Functions have the numbers that they had in the input.
pub data Decision {
  reason: Reason,
  callee: u32,
  origin: Place,  // The call in the input that this is, or is a copy of.

  // Where it is in the output, or where the code that replaced it begins. If its caller was
  // removed, the instruction is 0.
  place: Place,

  count: Count,  // How often it's expected to run.
  savings: i128,  // The instructions that inlining it is expected to save, over all of those runs.
  growth: Int,  // The bytes that inlining it adds, less its target's size if it's a last call.
  bytes_left: Int,  // What was left of the allowance.
}

pub data Outcome {
  module: Module,

  // The calls that were inlined, in the order that they were taken, and then each call that's left.
  decisions: List<Decision>,

  // How many scores it took to keep the ranking up to date.
  scores_computed: Int,
}

// What became of one of the input's functions: `kept` with its new number, or why it was removed.
pub type Fate = needs.Fate

// An Outcome, and the fate of each of the input's functions.
pub data Pruned {
  module: Module,
  fates: List<Fate>,
  decisions: List<Decision>,
  scores_computed: Int,
}

// `number` is the first export in the list that's no function's.
pub data NoSuchFunction { number: Int }

NoSuchFunction is Shown {
  fn text(self) -> Text { "there's no function {@number} to export" }
}

// Inlines the call that saves the most per added byte, among those that fit in what's left of the
// allowance, and repeats that until there are none. A call doesn't fit if it would leave a function
// that's on a recursive cycle with over `stack_limit` more registers than it had in the input.
// Functions keep their positions and parameters. Without a profile, the counts come from
// `counts.guess`, and the call can't fail.
pub fn inline_calls(
  module: Module,
  allowance: Allowance,
  profile: Profile? = none,
  stack_limit: StackLimit = default_stack_limit,
) -> Outcome fails counts.Mismatch {
  claim if succeeds { result.module.size <= module.size + allowance }
  claim if succeeds { result.module.functions.size == module.functions.size }
  claim if succeeds {
    every index, function in result.module.functions {
      is_revision(function, module, index, stack_limit)
    }
  }

  claim if profile is none { succeeds }

  pruned =
    inline_in_stretches(module, none, allowance, profile, stack_limit, stretches.usual_length)
  Pruned { module: inlined, decisions, scores_computed, .. } = take pruned
  Outcome { module: inlined, decisions, scores_computed }
}

// The same for a module in which the host only calls the functions whose numbers are in `exports`.
// Those that no export reaches are removed first, and the allowance is measured from what remains.
// Inlining the last call to any other function that's on no cycle removes that too, and its bytes
// can be spent. Without a profile, the guess is that the host calls each export once. If `exports`
// is none, every function is kept, and the answers are those of `inline_calls`.
pub fn inline_and_prune(
  module: Module,
  exports: [Int]?,
  allowance: Allowance,
  profile: Profile? = none,
  stack_limit: StackLimit = default_stack_limit,
) -> Pruned fails NoSuchFunction | counts.Mismatch {
  spec stray =
    (exports else []).first_where(number => number < 0 or number >= module.functions.size)

  claim if stray is some(number) {
    fails NoSuchFunction { number }
  } else {
    succeeds or profile is not none
  }

  claim if succeeds {
    result.module.size <= size_without_unreachable(module, result.fates) + allowance
  }

  claim if succeeds { has_true_fates(module, exports, result.fates) }
  claim if succeeds { are_revisions(module, result, stack_limit) }

  for number in exports else [] {
    if not 0 <= number < module.functions.size { fail NoSuchFunction { number } }
  }

  inline_in_stretches(module, exports, allowance, profile, stack_limit, stretches.usual_length)
}

// Runs the passes in order. The outcome doesn't depend on how much a core is given at a time. Only
// tests lower `size_limit`.
fn inline_in_stretches(
  module: Module,
  exports: [Int]?,
  allowance: Allowance,
  profile: Profile?,
  stack_limit: StackLimit,
  stretch_length: Size,
  size_limit: ModuleSize = bytecode.max_module_size,
) -> Pruned fails counts.Mismatch {
  require module.size <= size_limit
  proved require every number in exports else [] { 0 <= number < module.functions.size }
  claim if succeeds {
    result.module.size <= size_without_unreachable(module, result.fates) + allowance
  }

  claim if succeeds { has_true_fates(module, exports, result.fates) }
  claim if succeeds { are_revisions(module, result, stack_limit) }
  claim if succeeds and exports is none { result.module.functions.size == module.functions.size }

  purpose: Purpose = if profile is none { :inlining_by_guesses } else { :inlining_by_profile }
  surveyed = Survey.new(module, purpose, stretch_length)
  if profile is some(given) {
    given.check_sizes(module.functions.size, function => surveyed.calls_of(function).size)
  }

  needed = if exports is some(listed) {
    Needs.new(module, surveyed, listed)
  } else {
    Needs.keep_all
  }

  spec unpruned = needed
  reachable_size = module.size - needed.removed_size()
  room = u32(min(allowance, size_limit - reachable_size))
  chosen = schedule.run(Plan.new(module, surveyed, profile, stack_limit, needed), room)
  fates = chosen.plan.needs.fates(module.functions.size)
  (batches, placed) = output.write(module, surveyed, chosen.plan, fates, stretch_length)
  explained = decisions.list(chosen, placed, stretch_length)
  inlined = module.revised(batches) catch e { panic("inlining made an invalid module: {e}") }

  proof removed_bytes_match(module, unpruned, fates, module.functions.size)
  proof numbers_are_counts(chosen.plan.needs, fates)
  proof if exports is none { all_are_kept(chosen.plan.needs) }

  // The module grew by exactly the bytes that were spent.
  prove inlined.size - reachable_size == room - chosen.bytes_left

  // "Fits" goes by the allowance and the stack limit that the user gave.
  prove chosen.bytes_left == min(reachable_size + allowance, size_limit) - inlined.size,
    chosen.plan.stack_limit == stack_limit

  // No call that's worth taking still fits.
  prove every id: SiteId {
    schedule.candidate(chosen.plan, chosen.bytes_left, id) is none
  }

  Pruned { module: inlined, fates, decisions: explained, scores_computed: chosen.scores_computed }
}
