// Says what became of each call, and why.

import parallel
import ../bytecode { Place }
import ../inliner { Decision, Reason }
import ./positions { Positions }
import ./schedule { Choices, Step }
import ./sites { Site, SiteId }
import ./stretches

const nowhere = Place { function: 0, instruction: 0 }

const blank_decision = Decision {
  reason: :adds_no_bytes,
  callee: 0,
  origin: nowhere,
  place: nowhere,
  count: 0,
  savings: 0,
  growth: 0,
  bytes_left: 0,
}

// The calls that were inlined, in the order that they were taken, and then each call that's left,
// function by function. A core is given about `stretch_length` sites at a time.
pub fn list(chosen: Choices, placed: Positions, stretch_length: Size) -> List<Decision> {
  firsts = stretches.of(
    chosen.plan.outlines.size,
    stretch_length,
    function => placed.in_function(u32(function)).size,
  ).firsts

  // Each stretch has its own part of the list, for the calls that are left in it.
  taken = chosen.steps.size
  left = parallel.filled_by(firsts.size - 1, number => {
    chosen.plan.calls_left_between(firsts[number], firsts[number + 1])
  })

  var bounds: List<Int> = [taken], end = taken
  for count in left {
    end += count
    bounds.push(end)
  }

  var decisions = List.filled(end, blank_decision)
  decisions[..taken].parallel_chunks(stretches.usual_calls, (start, edit part) => {
    for nth, edit made in part {
      made = for_inlined(chosen, placed, chosen.steps[start + nth])
    }
  })

  parallel.parts(edit decisions, bounds, (number, edit part) => {
    explain_left(edit part, u32(firsts[number]), u32(firsts[number + 1]), chosen, placed)
  })

  decisions
}

// `part` is for the calls that are left in the functions from `first` up to `end`.
fn explain_left(edit part: [Decision], first: u32, end: u32, chosen: Choices, placed: Positions) {
  var explained = 0
  for caller in first..end {
    instructions = placed.in_function(caller)
    if instructions.is_empty() { continue }  // It has no calls, or was removed.
    var number = 0
    chosen.plan.sites.each_in(caller, site => {
      if site.inner is none {
        place = Place { function: caller, instruction: instructions[number] }
        part[explained] = for_left(chosen, site, place)
        explained += 1
      }

      number += 1
    })
  }

  if explained != part.size { panic("the calls that are left were miscounted") }
}

inline fn for_inlined(chosen: Choices, placed: Positions, step: Step) -> Decision {
  SiteId { caller, number } = step.site
  is_removed = chosen.plan.needs.is_removed(caller)
  shape = chosen.plan.shapes[step.shape]
  Decision {
    reason: reason_to_inline(step),
    callee: shape.callee,
    origin: step.origin,
    place: Place {
      function: caller,
      instruction: if is_removed { 0 } else { placed.in_function(caller)[number] },
    },
    count: step.count,
    savings: schedule.savings(shape, step.count),
    growth: step.growth,
    bytes_left: step.bytes_left,
  }
}

inline fn for_left(chosen: Choices, site: Site, place: Place) -> Decision {
  shape = chosen.plan.shapes[site.shape]
  growth = chosen.plan.cost(shape)
  Decision {
    reason: reason_to_leave(chosen, place.function, site, growth),
    callee: shape.callee,
    origin: site.origin,
    place,
    count: site.count,
    savings: schedule.savings(shape, site.count),
    growth,
    bytes_left: chosen.bytes_left,
  }
}

// ## Reasons

fn reason_to_inline(step: Step) -> Reason {
  if step.is_last { return :last_call }
  if step.growth <= 0 { :adds_no_bytes } else { :best_score }
}

inline fn reason_to_leave(chosen: Choices, caller: u32, site: Site, growth: Int) -> Reason {
  if chosen.plan.is_recursive[chosen.plan.shapes[site.shape].callee] { return :recursive }
  if not schedule.is_worthwhile(site.count, growth) { return :never_runs }
  if not chosen.plan.has_registers_for(site) { return :too_many_registers }
  if not chosen.plan.has_stack_for(caller, site) { return :too_much_stack }
  if growth <= chosen.bytes_left { panic("a call that fits was left") }
  :over_budget
}
