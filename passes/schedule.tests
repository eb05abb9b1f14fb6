// The plain inliner in tests/ can only manage modules that are too small to fill the ranking's
// buckets. This compares the choices on larger ones, with a scheduler that looks at every call.

import random
import ../assembly
import ../bench/large_programs
import ../bytecode { Module }
import ../tests/profiles
import ../tests/programs
import ./needs { Needs }
import ./survey { Survey }

fn plain_best(planned: Plan, ids: [SiteId], bytes_left: Int) -> Score? {
  var best: Score? = none
  for id in ids {
    site = planned.sites.get_kept(id)
    if site.inner is not none { continue }
    Shape { callee, omitted_count, growth, .. } = planned.shapes[site.shape]
    cost = planned.cost(planned.shapes[site.shape])
    if planned.is_recursive[callee] or cost > bytes_left or (site.count == 0 and cost > 0) {
      continue
    }

    if planned.needs.is_removed(id.caller) { continue }

    if not (planned.has_registers_for(site) and planned.has_stack_for(id.caller, site)) { continue }

    score = Score { savings: i128(site.count) * (8 + omitted_count), growth, site: id }
    if best is some(holder) and holder.beats(score) { continue }
    best = score
  }

  best
}

fn plain_steps(take initial: Plan, allowance: u32) -> List<Step> {
  var planned = initial, steps = List<Step>(), bytes_left = allowance
  var ids = List.filled_by(planned.sites.own.size, call => planned.sites.id_of_call(u32(call)))
  while plain_best(planned, ids, bytes_left) is some(best) {
    call = planned.sites.get_kept(best.site)
    shape = planned.shapes[call.shape]
    (growth, is_last) = (planned.cost(shape), planned.has_last_call(shape.callee))
    steps.push(Step {
      site: best.site,
      origin: call.origin,
      shape: call.shape,
      count: call.count,
      growth,
      bytes_left,
      is_last,
    })

    bytes_left = u32(bytes_left - growth)
    caller = best.site.caller
    first_copied = planned.sites.count(caller)
    planned.inline_call(best.site)
    for number in first_copied..planned.sites.count(caller) { ids.push(SiteId { caller, number }) }
  }

  steps
}

test "it takes the calls that a search of every site does" {
  set_time_limit(120s)
  for seed in 0..12 {
    var rng = random.new(seed)
    module = large_programs.whole_program(edit rng, 150)
    profile = if seed % 2 == 0 { large_programs.skewed_counts(edit rng, module) } else { none }
    allowance = u32(module.size * [5, 20, 100][seed % 3] / 100)
    surveyed = Survey.new(module)
    initial = Plan.new(module, surveyed, profile, bytecode.max_registers)
    expect initial.shapes.size > 4 * ranking.horizon
    expect run(initial, allowance).steps == plain_steps(initial, allowance)
  }
}

test "it does so with counts up to the largest, and registers that run out" {
  set_time_limit(120s)
  for seed in 0..12 {
    var rng = random.new(seed)
    var functions = large_programs.whole_program(edit rng, 150).functions
    for edit function in functions {
      if rng.chance(0.3) { function.registers += u16(rng.between(20_000, 35_000)) }
    }

    module = Module.new(functions)
    allowance = u32(module.size * [0, 20, 100][seed % 3] / 100)
    profile = programs.huge_profile(edit rng, module)
    initial = Plan.new(module, Survey.new(module), profile, bytecode.max_registers)
    expect run(initial, allowance).steps == plain_steps(initial, allowance)
  }
}

test "it does so when many functions are recursive, and reach the stack limit" {
  set_time_limit(120s)
  for seed in 0..12 {
    var rng = random.new(seed)
    var functions = large_programs.whole_program(edit rng, 150).functions
    for index, edit function in functions {
      if not rng.chance(0.2) { continue }
      function.code.push(:call(0, u32(index), List.filled(function.parameters, :input)))
      function.code.push(:ret(:register(0)))
    }

    module = Module.new(functions)
    allowance = u32(module.size * [5, 20, 100][seed % 3] / 100)
    initial = Plan.new(module, Survey.new(module), none, [0, 3, 8, 12][seed % 4])
    chosen = run(initial, allowance)
    expect chosen.steps == plain_steps(initial, allowance)

    unlimited = Plan.new(module, Survey.new(module), none, bytecode.max_registers)
    expect chosen.steps != run(unlimited, allowance).steps
  }
}

test "it does so when last calls give bytes back" {
  set_time_limit(120s)
  for seed in 0..18 {
    var rng = random.new(seed)
    module = large_programs.whole_program(edit rng, 200)
    profile = if seed % 2 == 0 { large_programs.skewed_counts(edit rng, module) } else { none }
    allowance = u32(module.size * [0, 5, 50][seed % 3] / 100)
    surveyed = Survey.new(module)
    needs = Needs.new(module, surveyed, large_programs.uncalled(module)[seed % 4..])
    initial = Plan.new(module, surveyed, profile, 8, needs)
    steps = run(initial, allowance).steps
    expect steps == plain_steps(initial, allowance)
    expect steps.count(step => step.is_last) > 10
  }
}

test "it does so when a call comes up after its site has been freed" {
  set_time_limit(120s)
  var source = "fn large(1) \{ {"output r0 ".repeat(750)} ret r0 }"
  for n in 1..200 {
    source.add("fn f{n}(0) \{ {"r0 = call step(r0) ".repeat(10)} r0 = call f{n - 1}()  ret r0 }")
  }

  source.add(`fn f0(0) { r0 = call large(r0)  ret r0 }  fn step(1) { r1 = mul r0, 3  ret r1 }`)
  module = assembly.parse(source + `fn main(0) { r0 = call large(7)  r0 = call f199()  ret r0 }`)

  // The copy of f0's call in f1 stays first in its queue. It comes up once the chain has freed
  // enough bytes for main's call to `large`, which is the only one that ran.
  surveyed = Survey.new(module)
  main = module.functions.size - 1
  var profile = profiles.unrun(module)
  profile.functions[main].calls[0] = 1
  initial = Plan.new(module, surveyed, profile, 8, Needs.new(module, surveyed, [main]))
  chosen = run(initial, 0)
  expect chosen.steps == plain_steps(initial, 0)
  expect chosen.steps[0].site.caller == 1 and chosen.plan.sites.copied_in(1).is_empty()
  expect chosen.plan.needs.is_removed(0)
}
