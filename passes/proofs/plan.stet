// How a plan's lists fit together.

part of plan

spec fn is_initial_site(site: Site, call: Int, sources: Sources) -> Bool {
  opaque
  firsts = sources.surveyed.first_calls
  caller = site.origin.function
  site.inner is none
    and sources.grouping.shape_of.get(call) == site.shape
    and sources.surveyed.calls.get(call)?.position == site.origin.instruction
    and sources.module.functions.get(caller)?.registers == site.base
    and caller + 1 < firsts.size
    and firsts[caller] <= call < firsts[caller + 1]
    and site.home.caller == caller
    and site.home.number == call - firsts[caller]
}

spec fn is_initial_outline(outline: Outline, function: Int, sources: Sources) -> Bool {
  outline.growth == 0
    and sources.grouping.first_shapes.get(function) == outline.first_shape
    and sources.grouping.first_shapes.get(function + 1) == outline.shapes_end
    and sources.module.functions.get(function)?.registers == outline.registers
    and outline.input_registers == outline.registers
}

spec fn are_initial_sites(sites: [Site], offset: Int, sources: Sources) -> Bool {
  every nth, site in sites { is_initial_site(site, offset + nth, sources) }
}

proof fn starts_sound(sites: [Site], outlines: [Outline], sources: Sources) {
  functions = sources.module.functions

  require sources.grouping.describes(functions, sources.surveyed), sources.surveyed.lists(functions)
  require sites.size == sources.surveyed.calls.size, are_initial_sites(sites, 0, sources)
  require outlines.size == functions.size
  require every function, outline in outlines { is_initial_outline(outline, function, sources) }

  claim are_at_home(sites, sources.surveyed.first_calls)
  claim shapes_are_current(sources.grouping.shapes, outlines)
  claim sites.map(site => site.shape) == sources.grouping.shape_of
  claim are_in_input_order(sites)
}

spec fn only_gain_calls(before: [Need], after: [Need]) -> Bool {
  after.size == before.size and every function, was in before {
    now = after[function]
    now.standing == was.standing and now.size == was.size and now.calls >= was.calls
  }
}

spec fn differ_only_in_runs(before: [Outline], after: [Outline]) -> Bool {
  after.size == before.size and every function, was in before {
    identical(after[function], Outline { ..was, runs: after[function].runs })
  }
}
