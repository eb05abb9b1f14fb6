// Replaces a module's most rewarding calls with copies of their targets, within a byte budget.

pub module

import ./bytecode { Function, Module, Place }
import ./counts { Count, Profile }
import ./passes/plan { Plan, SiteId }
import ./passes/render { Renderer }
import ./passes/schedule { Schedule }
import ./passes/survey { Survey }

// How many bytes the encoded module may grow by.
pub type Allowance = Int where it >= 0

// If several reasons for leaving a call apply, it gets the first.
pub table Reason     | is_inlined: Bool | explanation: Str {
  adds_no_bytes      | true             | "its copy is no larger than the call"
  best_score         | true             | "it saved the most per byte of the calls that fit"
  recursive          | false            | "its target is on a recursive cycle"
  never_runs         | false            | "it isn't expected to run"
  too_many_registers | false            | "its caller would need more than 65,535 registers"
  over_budget        | false            | "its copy is larger than the allowance that's left"
}

// What became of one call. The numbers are those from when it was inlined, or if it wasn't, from
// the end.
pub data Decision {
  reason: Reason,
  callee: u32,
  origin: Place,  // The call in the input that this is, or is a copy of.
  place: Place,  // Where it is in the output, or where the code that replaced it begins.
  count: Count,  // How often it's expected to run.
  savings: i128,  // The instructions that inlining it is expected to save, over all of those runs.
  growth: Int,  // The bytes that inlining it adds.
  bytes_left: Int,  // What was left of the allowance.
}

pub data Outcome {
  module: Module,

  // The calls that were inlined, in the order that they were taken, and then each call that's left.
  decisions: List<Decision>,

  // How many scores it took to keep the ranking up to date.
  scores_computed: Int,
}

// Inlines the call that saves the most per added byte, among those that fit in what's left of the
// allowance, and repeats that until there are none. Functions keep their positions and parameters.
// Without a profile, the counts come from `counts.guess`, and the call can't fail.
pub fn inline_calls(module: Module, allowance: Allowance, profile: Profile? = none) -> Outcome
    fails counts.Mismatch {
  claim if succeeds { result.module.size <= module.size + allowance }

  if profile is some(given) { given.check(module) }
  surveyed = Survey.new(module)
  initial = Plan.new(module, surveyed, profile)
  room = u32(min(allowance, bytecode.max_module_size - module.size))
  chosen = schedule.run(initial, room)

  var renderer = Renderer.new(), functions = List<Function>(), left = List<SiteId>()
  var positions = List.filled(chosen.plan.sites.size, u32(0))
  for index in 0..module.functions.size {
    rendered = renderer.render(module, surveyed, chosen.plan, u32(index))
    functions.push(rendered.function)
    for nth, site in rendered.sites {
      positions[site] = rendered.positions[nth]
      if chosen.plan.sites[site].inner is none {
        left.push(SiteId { caller: u32(index), index: site })
      }
    }
  }

  // The plan's sizes are only predictions, so the real code is measured against them.
  inlined = Module.new(functions) catch e { panic("inlining made an invalid module: {e}") }
  if inlined.size - module.size != Int(room) - Int(chosen.bytes_left) {
    panic("the module didn't grow by the bytes that were spent")
  }

  Outcome {
    module: inlined,
    decisions: explain(chosen, left, positions),
    scores_computed: chosen.scores_computed,
  }
}

fn explain(chosen: Schedule, left: [SiteId], positions: [u32]) -> List<Decision> {
  var decisions = List<Decision>()
  for step in chosen.steps {
    reason: Reason = if step.score.growth <= 0 { :adds_no_bytes } else { :best_score }
    decisions.push(
      decision(chosen.plan, positions, step.score.site, reason, step.score.growth, step.bytes_left)
    )
  }

  for id in left {
    site = chosen.plan.sites[id.index]
    growth = chosen.plan.shapes[site.shape].growth
    reason = reason_to_leave(chosen, site, growth) else panic("a call that fits was left")
    decisions.push(decision(chosen.plan, positions, id, reason, growth, chosen.bytes_left))
  }

  decisions
}

fn reason_to_leave(chosen: Schedule, site: plan.Site, growth: Int) -> Reason? {
  if chosen.plan.shapes[site.shape].is_recursive { return :recursive }
  if not schedule.is_worthwhile(site.count, growth) { return :never_runs }
  if not chosen.plan.has_registers_for(site) { return :too_many_registers }
  if growth > chosen.bytes_left { :over_budget } else { none }
}

fn decision(
  planned: Plan,
  positions: [u32],
  id: SiteId,
  reason: Reason,
  growth: Int,
  bytes_left: Int,
) -> Decision {
  site = planned.sites[id.index]
  shape = planned.shapes[site.shape]
  Decision {
    reason,
    callee: shape.callee,
    origin: site.origin,
    place: Place { function: id.caller, instruction: positions[id.index] },
    count: site.count,
    savings: schedule.savings(shape, site.count),
    growth,
    bytes_left,
  }
}
