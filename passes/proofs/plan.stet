// How a plan's lists fit together.

part of plan

spec fn indexes(first: u32, size: u32) -> [Int] {
  claim result.size == size, every nth, index in result { index == first + nth }

  range_list(first, first + size)
}

spec fn Block.is_linked_to(self, older: [Block]) -> Bool {
  earlier = @earlier else return @listed == indexes(@first, @size)
  earlier < older.size and @listed == older[earlier].listed + indexes(@first, @size)
}

spec fn Outline.is_linked_to(self, older: [Block]) -> Bool {
  @newest.is_linked_to(older) and @newest.listed.size == @site_count
}

spec fn blocks_are_linked(outlines: [Outline], older: [Block]) -> Bool {
  opaque
  (every outline in outlines { outline.is_linked_to(older) })
    and every block in older { block.is_linked_to(older) }
}

// Each site is listed at its home, and nowhere else.
spec fn sites_are_listed(sites: [Site], outlines: [Outline]) -> Bool {
  opaque
  (every index, site in sites {
    outlines.get(site.home.function) is some(outline)
      and outline.newest.listed.get(site.home.number) == index
  })
    and every function, outline in outlines {
      every number, index in outline.newest.listed {
        sites.get(index) is some(site)
          and site.home.function == function
          and site.home.number == number
      }
    }
}

spec fn is_initial_site(site: Site, call: Int, sources: Sources) -> Bool {
  opaque
  firsts = sources.surveyed.first_calls
  caller = site.origin.function
  site.inner is none
    and sources.grouping.shape_of.get(call) == site.shape
    and sources.surveyed.calls.get(call)?.position == site.origin.instruction
    and sources.module.functions.get(caller)?.registers == site.base
    and caller + 1 < firsts.size
    and firsts[caller] <= call < firsts[caller + 1]
    and site.home == Home { function: caller, number: call - firsts[caller] }
}

spec fn is_initial_outline(outline: Outline, function: Int, sources: Sources) -> Bool {
  Block { first, size, earlier, .. } = outline.newest
  outline.growth == 0
    and earlier is none
    and outline.is_linked_to([])
    and sources.surveyed.first_calls.get(function) == first
    and sources.surveyed.first_calls.get(function + 1) is some(end)
    and end == first + size
    and sources.grouping.first_shapes.get(function) == outline.first_shape
    and sources.grouping.first_shapes.get(function + 1) == outline.shapes_end
    and sources.module.functions.get(function)?.registers == outline.registers
    and outline.input_registers == outline.registers
}

spec fn only_lose_counts(before: [Site], after: [Site]) -> Bool {
  before.size <= after.size and every index, was in before {
    after[index].is_still(was) and after[index].inner == was.inner
  }
}

spec fn Copying.makes(self, copied: Site, original: Site, nth: Int) -> Bool {
  copied.is_copy_of(original)
    and copied.base == @call.base + original.base
    and copied.home == Home { function: @caller, number: @offset + nth }
    and if original.inner is some(inner) and copied.inner is some(moved) {
      moved == @offset + inner
    } else {
      true
    }
}

proof fn copies_are_listed(
  sites: [Site],
  outlines: [Outline],
  new_sites: [Site],
  new_outlines: [Outline],
  caller: u32,
) {
  require sites_are_listed(sites, outlines),
    caller < outlines.size == new_outlines.size,
    sites.size <= new_sites.size
  require every function, outline in outlines {
    new_outlines[function].newest.listed
      == outline.newest.listed
        + if function == caller { range_list(sites.size, new_sites.size) } else { [] }
  }

  require every index, site in new_sites {
    site.home
      == if index < sites.size {
        sites[index].home
      } else {
        Home { function: caller, number: outlines[caller].newest.listed.size + index - sites.size }
      }
  }

  claim sites_are_listed(new_sites, new_outlines)
}

spec fn are_initial_sites(sites: [Site], offset: Int, sources: Sources) -> Bool {
  every nth, site in sites { is_initial_site(site, offset + nth, sources) }
}

proof fn starts_sound(sites: [Site], outlines: [Outline], sources: Sources) {
  functions = sources.module.functions

  require sources.grouping.describes(functions, sources.surveyed), sources.surveyed.lists(functions)
  require sites.size == sources.surveyed.calls.size, are_initial_sites(sites, 0, sources)
  require outlines.size == functions.size
  require every function, outline in outlines { is_initial_outline(outline, function, sources) }

  claim blocks_are_linked(outlines, []), sites_are_listed(sites, outlines)
  claim shapes_are_current(sources.grouping.shapes, outlines)
  claim sites.map(site => site.shape) == sources.grouping.shape_of
  claim are_in_input_order(sites)

  firsts = sources.surveyed.first_calls
  prove every later, first in firsts {
    every earlier in 0..later { firsts[earlier] <= first <= sites.size }
  }
}

spec fn only_gain_calls(before: [Need], after: [Need]) -> Bool {
  after.size == before.size and every function, was in before {
    now = after[function]
    now.standing == was.standing and now.size == was.size and now.calls >= was.calls
  }
}

spec fn differ_only_in_runs(before: [Outline], after: [Outline]) -> Bool {
  after.size == before.size and every function, was in before {
    identical(after[function], Outline { ..was, runs: after[function].runs })
  }
}
