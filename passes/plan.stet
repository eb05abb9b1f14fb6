// Records which calls are inlined, and keeps each function's size, registers and call counts up to
// date. No code moves until the plan is complete, so inlining a call takes time for the calls in
// its target, however long the caller has become.

import ../bytecode { Module, Place }
import ../counts { Count, Guesses, Profile }
import ./survey { Survey }
import ./template { Template }

// Calls of one shape add the same bytes and save the same work each time that they run.
// `shared_count` is how many of their arguments need no move.
pub data Shape { callee: u32, shared_count: u16 }

// A call that's in the input, or a copy of one.
pub data Site {
  origin: Place,  // The call in the input.
  shape: u32,
  count: Count,

  // The first register that's free at the call. A copy's registers are dead once it has returned,
  // so copies that aren't nested use the same ones.
  base: u16,

  // Once the call is inlined, this is where the copy's calls begin in the same list of sites.
  inner: u32? = none,
}

// A site, by the function that holds it and its position in that function's list.
pub data SiteId { caller: u32, index: u32 }

pub data Outline {
  sites: List<Site> = [],      // The function's own calls in order, and then those of each copy.
  shapes: List<u32> = [],      // The shapes of the calls to this function.
  template: Template? = none,  // This is none if nothing calls the function.
  registers: u16,
  growth: Int = 0,
  runs: i128,  // How often the host and the calls that remain enter the function.
}

pub type Plan { pub readonly outlines: List<Outline>, pub readonly shapes: List<Shape> = [] }

// The profile has to match the module.
pub fn Plan.new(module: Module, surveyed: Survey, profile: Profile?) -> Plan {
  if profile is some(given) {
    return Plan.with_counts(
      module,
      surveyed,
      function => given.functions[function].entries,
      (function, call) => given.functions[function].calls[call - module.first_calls[function]],
    )
  }

  guesses = Guesses.new(module, surveyed)
  Plan.with_counts(
    module,
    surveyed,
    function => guesses.entries(function),
    (function, call) => guesses.count(function, surveyed.calls[call].loop_depth),
  )
}

fn Plan.with_counts(
  module: Module,
  surveyed: Survey,
  entries_of: pure fn(Int) -> Count,
  count_of: pure fn(Int, Int) -> Count,
) -> Plan {
  var plan = Plan {
    outlines: List.filled_by(module.functions.size, index => {
      Outline {
        registers: module.functions[index].registers,
        runs: entries_of(index),
        template: surveyed.templates[index],
      }
    }),
  }

  for caller, function in module.functions {
    var sites = List<Site>()
    sites.reserve(module.callees_of(caller).size)
    for call in module.first_calls[caller]..module.first_calls[caller + 1] {
      callee = module.callees[call]
      count = count_of(caller, call)
      plan.outlines[callee].runs += count
      shared_count = surveyed.count_shared(module, caller, call)
      sites.push(Site {
        origin: Place { function: u32(caller), instruction: surveyed.calls[call].position },
        shape: plan.find_or_add(Shape { callee, shared_count }),
        count,
        base: function.registers,
      })
    }

    plan.outlines[caller].sites = sites
  }

  plan
}

fn Plan.find_or_add(edit self, shape: Shape) -> u32 {
  for id in @outlines[shape.callee].shapes {
    if @shapes[id] == shape { return id }
  }

  id = u32(@shapes.size)
  @shapes.push(shape)
  @outlines[shape.callee].shapes.push(id)
  id
}

pub fn Plan.site(self, id: SiteId) -> Site { @outlines[id.caller].sites[id.index] }

pub fn Plan.template(self, callee: u32) -> read Template {
  @outlines[callee].template else panic("a function that's called has a template")
}

// The bytes that inlining a call of this shape would add now.
pub fn Plan.growth(self, shape: Shape) -> Int {
  @template(shape.callee).growth(shape.shared_count) + @outlines[shape.callee].growth
}

// How many registers the caller needs for a copy at this site.
fn Plan.registers_for(self, site: Site) -> Int {
  Int(site.base) + Int(@outlines[@shapes[site.shape].callee].registers)
}

pub fn Plan.has_registers_for(self, site: Site) -> Bool {
  @registers_for(site) <= bytecode.max_registers
}

// Replaces a call with a copy of its target as that is now, with all that's been inlined into it.
// The copy's sites go at the end of the caller's list.
pub fn Plan.inline_call(edit self, id: SiteId) {
  require id.caller < @outlines.size, id.index < @outlines[id.caller].sites.size
  require @site(id).inner is none, @shapes[@site(id).shape].callee != id.caller

  site = @site(id)
  shape = @shapes[site.shape]
  growth = @growth(shape)
  registers = u16(@registers_for(site))

  @outlines.edit_two(id.caller, shape.callee, (edit caller, edit callee) => {
    offset = u32(caller.sites.size)
    caller.sites[id.index].inner = offset
    caller.growth += growth
    caller.registers = max(caller.registers, registers)

    for edit original in callee.sites {
      var copied = Site { ..original, base: site.base + original.base }
      if original.inner is some(inner) {
        copied.inner = offset + inner
      } else {
        copied.count = share(original.count, site.count, callee.runs)
        original.count -= copied.count
      }

      caller.sites.push(copied)
    }

    callee.runs -= site.count
  })
}

// The part of a call's count that goes with `taken` of its function's runs, rounded down.
fn share(count: Count, taken: Count, runs: i128) -> Count {
  require taken <= runs

  // Copying a call never makes up runs of it, and a function's last caller takes all that are left.
  claim result <= count
  claim if taken > 0 and taken == runs { result == count }

  if taken == 0 { 0 } else { Int(i128(count) * taken / runs) }
}
