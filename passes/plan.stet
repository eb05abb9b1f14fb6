// Records which calls are inlined, and keeps each function's size, registers and call counts up to
// date. No code moves until the plan is complete, so inlining a call takes time for the calls in
// its target, however long the caller has become.

import parallel
import ../bytecode { Module, Place }
import ../counts { Count, Guesses, Profile }
import ./cycles { Cycles }
import ./shapes { Grouping, Shape }
import ./stretches
import ./survey { Survey }

// A call that's in the input, or a copy of one.
pub data Site {
  origin: Place,  // The call in the input.
  shape: u32,
  count: Count,

  // The first register that's free at the call. A copy's registers are dead once it has returned,
  // so copies that aren't nested use the same ones.
  base: u16,

  // Once the call is inlined, this is how many of its function's sites come before the copy's.
  inner: u32? = none,
}

const blank_site = Site {
  origin: Place { function: 0, instruction: 0 },
  shape: 0,
  count: 0,
  base: 0,
}

// A site, by the function that holds it and its position in the plan's list. Of a function's sites,
// the later ones are the newer.
pub data SiteId { caller: u32, index: u32 }

// Sites that are together in the list: a function's own calls, or those of one copy. `earlier` is
// the function's block before this one.
pub data Block { first: u32, size: u32, earlier: u32? = none }

pub data Outline {
  runs: i128,  // How often the host and the calls that remain enter the function.
  growth: Int = 0,
  newest: Block,
  site_count: u32,
  inlined_count: u32 = 0,

  // The shapes of the calls to this function.
  first_shape: u32,
  shapes_end: u32,

  registers: u16,
}

pub type Plan {
  pub readonly outlines: List<Outline>,
  pub readonly is_recursive: List<Bool>,  // For each function.
  pub readonly shapes: List<Shape>,
  pub readonly sites: List<Site>,  // The input's calls in order, and then those of each copy.
  older_blocks: List<Block> = [],

  // The input's calls of each shape in turn, and where each shape's begin.
  pub readonly members: List<u32>,
  pub readonly first_members: List<u32>,
}

// The profile has to match the module.
pub fn Plan.new(module: Module, surveyed: Survey, profile: Profile?) -> Plan {
  proved require surveyed.describes(module.functions)

  var ((grouping, sites), (guesses, is_recursive)) = stretches.both(
    surveyed.calls.size,
    () => (Grouping.new(module, surveyed), blank_sites(surveyed.calls.size)),
    () => {
      found = Cycles.new(surveyed)
      (
        if profile is none { Guesses.new(surveyed, found) } else { Guesses.empty() },
        found.is_recursive,
      )
    },
  )

  parts = stretches.of(module.functions.size, 8192, index => surveyed.callees_of(index).size)
  parallel.parts(edit sites, parts.offsets, (number, edit part) => {
    for caller in parts.firsts[number]..parts.firsts[number + 1] {
      first = Int(surveyed.first_calls[caller])
      for nth, call in surveyed.calls_of(caller) {
        part[first + nth - parts.offsets[number]] = Site {
          origin: Place { function: u32(caller), instruction: call.position },
          shape: grouping.shape_of[first + nth],
          count: if profile is some(given) {
            given.functions[caller].calls[nth]
          } else {
            guesses.count(caller, call.loop_depth)
          },
          base: module.functions[caller].registers,
        }
      }
    }
  })

  outlines = stretches.filled_by(module.functions.size, function => {
    first_shape = grouping.first_shapes[function]
    shapes_end = grouping.first_shapes[function + 1]
    var runs = i128(
      if profile is some(given) {
        given.functions[function].entries
      } else {
        guesses.entries(function)
      }
    )
    for call in grouping.members[
      grouping.first_members[first_shape]..grouping.first_members[shapes_end]
    ] {
      runs += sites[call].count
    }

    size = u32(surveyed.callees_of(function).size)
    Outline {
      runs,
      newest: Block { first: surveyed.first_calls[function], size },
      site_count: size,
      first_shape,
      shapes_end,
      registers: module.functions[function].registers,
    }
  })

  Grouping { shapes, members, first_members, .. } = take grouping
  Plan { outlines, is_recursive, shapes, sites, members, first_members }
}

// The spare room is for the sites of copies, and takes no memory until it's used.
fn blank_sites(count: Size) -> List<Site> {
  var sites = List<Site>()
  sites.reserve(3 * count)
  sites.grow_to(count, blank_site)
  sites
}

// Visits a function's blocks from the newest to the oldest, each with the number of sites before
// it.
pub inline fn Plan.each_block(self, function: u32, visit: fn(Block, u32)) {
  var block = @outlines[function].newest, before = @outlines[function].site_count
  loop {
    before -= block.size
    visit(block, before)
    earlier = block.earlier else break
    block = @older_blocks[earlier]
  }
}

// Starts to fetch the first sites that a copy of this function would read.
pub fn Plan.prefetch_sites(self, function: u32) {
  newest = @outlines[function].newest
  for nth in 0..6 by 2 { @sites.prefetch(newest.first + min(nth, newest.size)) }
  @older_blocks.prefetch(newest.earlier else 0)
}

// How many registers the caller needs for a copy at this site.
fn Plan.registers_for(self, site: Site) -> Int {
  Int(site.base) + Int(@shapes[site.shape].registers)
}

pub fn Plan.has_registers_for(self, site: Site) -> Bool {
  @registers_for(site) <= bytecode.max_registers
}

// Replaces a call with a copy of its target as that is now, with all that's been inlined into it.
// The copy's sites go at the end of the list.
pub fn Plan.inline_call(edit self, id: SiteId) {
  require id.index < @sites.size, @sites[id.index].inner is none
  require @shapes[@sites[id.index].shape].callee != id.caller

  site = @sites[id.index]
  shape = @shapes[site.shape]
  callee = @outlines[shape.callee]
  registers = u16(@registers_for(site))
  offset = @outlines[id.caller].site_count
  @sites[id.index].inner = offset
  @outlines[shape.callee].runs -= site.count

  edit caller = @outlines[id.caller]
  caller.growth += shape.growth
  caller.registers = max(caller.registers, registers)
  caller.inlined_count += 1 + callee.inlined_count
  for edit affected in @shapes[caller.first_shape..caller.shapes_end] {
    affected.growth += shape.growth
    affected.registers = caller.registers
  }

  if callee.site_count == 0 { return }
  first = u32(@sites.size)
  @older_blocks.push(caller.newest)
  caller.newest = Block { first, size: callee.site_count, earlier: u32(@older_blocks.size - 1) }
  caller.site_count += callee.site_count

  @sites.grow_by(callee.site_count, blank_site)
  var block = callee.newest, end = @sites.size
  loop {
    end -= block.size
    for nth in 0..block.size {
      edit original = @sites[block.first + nth]
      var copied = Site { ..original, base: site.base + original.base }
      if original.inner is some(inner) {
        copied.inner = offset + inner
      } else {
        copied.count = share(original.count, site.count, callee.runs)
        original.count -= copied.count
      }

      @sites[end + nth] = copied
    }

    earlier = block.earlier else break
    block = @older_blocks[earlier]
  }
}

// The part of a call's count that goes with `taken` of its function's runs, rounded down.
fn share(count: Count, taken: Count, runs: i128) -> Count {
  require taken <= runs

  // Copying a call never makes up runs of it, and a function's last caller takes all that are left.
  claim result <= count
  claim if taken > 0 and taken == runs { result == count }

  if taken == 0 { 0 } else { Int(i128(count) * taken / runs) }
}
