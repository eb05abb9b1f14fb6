// Records which calls are inlined, and keeps each function's size, registers and call counts up to
// date. No code moves until the plan is complete, so inlining a call takes time for the calls in
// its target, however long the caller has become.

part proofs/plan, proofs/growth

import parallel
import ../bytecode { Module, Place }
import ../counts { Count, Guesses, Profile }
import ./call_trees { Input, Node }
import ./cycles { Cycles }
import ./needs { Need, Needs, removed_bytes }
import ./shapes { Grouping, Shape, are_members }
import ./stretches { Stretches }
import ./survey { Survey }
import ./call_graph

// A call that's in the input, or a copy of one.
pub data Site {
  origin: Place,  // The call in the input.
  shape: u32,
  count: Count,

  // The first register that's free at the call. A copy's registers are dead once it has returned,
  // so copies that aren't nested use the same ones.
  base: u16,

  // Once the call is inlined, this is how many of its function's sites come before the copy's.
  inner: u32? = none,

  home: ProofOnly<Home> = proof_only(Home { function: 0, number: 0 }),
}

// The function that holds a site, and how many of that function's sites are older.
pub spec data Home { function: u32, number: Int }

const blank_site = Site {
  origin: Place { function: 0, instruction: 0 },
  shape: 0,
  count: 0,
  base: 0,
}

// A site, by the function that holds it and its position in the plan's list. Of a function's sites,
// the later ones are the newer.
pub data SiteId { caller: u32, index: u32 }

// Sites that are together in the list: a function's own calls, or those of one copy. `earlier` is
// the function's block before this one, and `listed` is the function's sites up to this block's
// end.
pub data Block { first: u32, size: u32, earlier: u32? = none, listed: ProofOnly<List<Int>> }

pub data Outline {
  runs: i128,  // How often the host and the calls that remain enter the function.
  growth: Int = 0,
  newest: Block,
  site_count: u32,
  inlined_count: u32 = 0,

  // The shapes of the calls to this function.
  first_shape: u32,
  shapes_end: u32,

  registers: u16,
  input_registers: u16,  // How many it had before anything was inlined.
}

pub type Plan {
  pub readonly outlines: List<Outline>,
  pub readonly is_recursive: List<Bool>,  // For each function.
  pub readonly stack_limit: Int,          // How many registers a recursive function may gain.
  pub readonly needs: Needs,
  pub readonly shapes: List<Shape>,
  pub readonly sites: List<Site>,  // The input's calls in order, and then those of each copy.
  older_blocks: List<Block> = [],

  // The input's calls of each shape in turn, and where each shape's begin.
  pub readonly members: List<u32>,
  pub readonly first_members: List<u32>,

  pub readonly input: ProofOnly<Input>,
  pub readonly forest: ProofOnly<Forest>,
}
  claim @is_recursive.size == @outlines.size, shapes_are_current(@shapes, @outlines)
  claim every site in @sites { site.shape < @shapes.size }
  claim blocks_are_linked(@outlines, @older_blocks), sites_are_listed(@sites, @outlines)
  claim cycles.marks_every_cycle(@is_recursive, @input.functions)
  claim are_within_limit(@outlines, @is_recursive, @input, @stack_limit)
  claim needs_are_current(@needs.functions, @outlines, @input)
  claim @forest.has_growth_of(@outlines, @input)
  claim @forest.has_nodes_for(@sites, @shapes, @outlines, @input)

// Each function's tree of calls, which has a node for each of its sites, from the oldest.
pub spec data Forest { trees: List<List<Node>> }

pub spec fn Plan.is_for(self, module: Module, surveyed: Survey) -> Bool {
  identical(@input, Input { functions: module.functions, templates: surveyed.templates })
}

// Whether they're for the same module, stack limit and exports. `other` is the earlier.
pub spec fn Plan.has_terms_of(self, other: Plan) -> Bool {
  identical(@input, other.input)
    and @stack_limit == other.stack_limit
    and @needs.follows_from(other.needs)
}

// The bytes that the whole module is predicted to grow by, less those of the functions that are
// removed.
pub spec fn Plan.growth(self) -> Int { total_growth(@outlines) - removed_bytes(@needs.functions) }

// The same for the functions from `first` up to `end`.
pub spec fn Plan.growth_between(self, first: Int, end: Int) -> Int {
  range_list(first, end).sum(function => @growth_in(function))
}

pub spec fn Plan.growth_in(self, function: Int) -> Int {
  if not @needs.drops(function) { return @outlines.get(function)?.growth else 0 }
  removed = @input.functions.get(function) else return 0
  -bytecode.function_size(removed)
}

// The bytes that inlining a call to this function would free.
pub spec fn Plan.freed_by(self, function: u32) -> Int {
  need = @needs.functions.get(function) else return 0
  is_last = need.calls == 1 and need.standing == :called and @is_recursive.get(function) == false
  if is_last { need.size } else { 0 }
}

pub spec fn total_growth(outlines: [Outline]) -> Int { outlines.sum(outline => outline.growth) }

// Each shape has its callee's registers, and an outline has all the shapes of the calls to it.
pub spec fn shapes_are_current(shapes: [Shape], outlines: [Outline]) -> Bool {
  opaque
  every number, shape in shapes {
    shape.callee < outlines.size
      and shape.registers == outlines[shape.callee].registers
      and every function, outline in outlines {
        (shape.callee == function) == (outline.first_shape <= number < outline.shapes_end)
      }
  }
}

// Each function has the size that it's grown to, and each that's kept for its calls has some.
pub spec fn needs_are_current(needs: [Need], outlines: [Outline], input: Input) -> Bool {
  opaque
  (needs.size == 0 or needs.size == outlines.size == input.functions.size)
    and every function, need in needs {
      need.size == bytecode.function_size(input.functions[function]) + outlines[function].growth
        and (need.standing != :called or need.calls > 0)
    }
}

// No recursive function has gained more registers than the limit.
pub spec fn are_within_limit(
  outlines: [Outline],
  is_recursive: [Bool],
  input: Input,
  limit: Int,
) -> Bool {
  opaque
  every function, outline in outlines {
    outline.input_registers == input.registers_of(function)
      and (is_recursive.get(function) != true
        or outline.registers <= outline.input_registers + limit)
  }
}

pub spec fn Plan.is_recursive_shape(self, shape: Int) -> Bool {
  @shapes.get(shape) is some(found) and @is_recursive.get(found.callee) == true
}

pub spec fn Plan.has_site(self, id: SiteId) -> Bool {
  id.index < @sites.size and @sites[id.index].home.function == id.caller
}

// Whether it's still a call in the module, its target isn't recursive, and its caller has the
// registers and the stack for it.
pub spec fn Plan.is_open(self, site: Site) -> Bool {
  site.inner is none
    and not @needs.drops(site.home.function)
    and site.shape < @shapes.size
    and not @is_recursive_shape(site.shape)
    and site.base + @shapes[site.shape].registers <= 65_535
    and if @is_recursive.get(site.home.function) == true {
      site.base + @shapes[site.shape].registers
        <= @input.registers_of(site.home.function) + @stack_limit
    }
}

pub spec fn Plan.can_inline(self, id: SiteId) -> Bool {
  @has_site(id) and @is_open(@sites[id.index])
}

// Whether nothing has been inlined.
pub spec fn Plan.is_initial(self) -> Bool {
  opaque
  are_in_input_order(@sites)
    and @first_members.size == @shapes.size + 1
    and are_members(@members, @first_members, @sites.map(site => site.shape))
}

pub spec fn are_in_input_order(sites: [Site]) -> Bool {
  opaque
  (every site in sites {
    site.inner is none and site.home.function == site.origin.function
  })
    and every later, site in sites {
      every earlier in 0..later { sites[earlier].origin.function <= site.origin.function }
    }
}

// The profile has to match the module.
pub fn Plan.new(
  module: Module,
  surveyed: Survey,
  profile: Profile?,
  stack_limit: Int,
  take needs: Needs = Needs {},
) -> Plan {
  require stack_limit >= 0
  proved require surveyed.describes(module.functions)
  proved require needs.is_initial(module.functions)
  claim result.is_initial(), result.is_for(module, surveyed), total_growth(result.outlines) == 0
  claim result.stack_limit == stack_limit, result.needs == old needs

  var ((grouping, sites), (guesses, is_recursive)) = stretches.both(
    surveyed.calls.size,
    () => (Grouping.new(module, surveyed), blank_sites(surveyed.calls.size)),
    () => {
      found = Cycles.new(surveyed)
      (
        if profile is none { Guesses.new(surveyed, found, needs) } else { Guesses.empty() },
        found.is_recursive,
      )
    },
  )

  sources = Sources { module, surveyed, grouping, profile, guesses, needs }
  fill_sites(edit sites, sources)
  outlines =
    stretches.filled_by(module.functions.size, function => outline_of(function, sites, sources))
  proof starts_sound(sites, outlines, sources)
  spec input = Input { functions: module.functions, templates: surveyed.templates }
  proof starts_with_roots(sites, outlines, sources, input)

  Grouping { shapes, members, first_members, .. } = take grouping
  Plan {
    outlines,
    is_recursive,
    stack_limit,
    needs,
    shapes,
    sites,
    members,
    first_members,
    input: proof_only(input),
    forest: proof_only(initial_forest(input)),
  }
}

// What a new plan is made from. The guesses are only used if there's no profile.
type Sources {
  module: read Module,
  surveyed: read Survey,
  grouping: read Grouping,
  profile: read Profile?,
  guesses: read Guesses,
  needs: read Needs,
}

fn fill_sites(edit sites: [Site], sources: Sources) {
  spec first_calls = sources.surveyed.first_calls
  proved require first_calls.size == sources.module.functions.size + 1
  proved require first_calls[0] == 0, first_calls[first_calls.size - 1] == sites.size
  claim are_initial_sites(sites, 0, sources)

  Stretches { firsts, offsets } = stretches.by_starts(sources.surveyed.first_calls, 8192)
  parallel.parts(edit sites, offsets, (number, edit part) => {
    fill_stretch(edit part, firsts[number], firsts[number + 1], offsets[number], sources)
  })
}

// `part` is for the calls in the functions from `first` up to `end`, and `offset` calls come
// before.
fn fill_stretch(edit part: [Site], first: Int, end: Int, offset: Int, sources: Sources) {
  proved require 0 <= first <= end < sources.surveyed.first_calls.size
  proved require offset == sources.surveyed.first_calls[first],
    offset + part.size == sources.surveyed.first_calls[end]
  claim are_initial_sites(part, offset, sources)

  for caller in first..end {
    first_call = Int(sources.surveyed.first_calls[caller])
    is_removed = sources.needs.is_removed(caller)
    for nth, call in sources.surveyed.calls_of(caller) {
      part[first_call + nth - offset] = Site {
        origin: Place { function: u32(caller), instruction: call.position },
        shape: sources.grouping.shape_of[first_call + nth],
        count: if is_removed {
          0
        } else if sources.profile is some(given) {
          given.functions[caller].calls[nth]
        } else {
          sources.guesses.count(caller, call.loop_depth)
        },
        base: sources.module.functions[caller].registers,
        home: proof_only(Home { function: u32(caller), number: nth }),
      }
    }
  }
}

inline fn outline_of(function: Int, sites: [Site], sources: Sources) -> Outline {
  claim is_initial_outline(result, function, sources)

  grouping = sources.grouping
  first_shape = grouping.first_shapes[function]
  shapes_end = grouping.first_shapes[function + 1]
  var runs = i128(
    if not sources.needs.is_exported(function) {
      0
    } else if sources.profile is some(given) {
      given.functions[function].entries
    } else {
      sources.guesses.entries(function)
    }
  )
  for call in grouping.members[
    grouping.first_members[first_shape]..grouping.first_members[shapes_end]
  ] {
    runs += sites[call].count
  }

  first = sources.surveyed.first_calls[function]
  size = u32(sources.surveyed.callees_of(function).size)
  registers = sources.module.functions[function].registers
  Outline {
    runs,
    newest: Block { first, size, listed: proof_only(indexes(first, size)) },
    site_count: size,
    first_shape,
    shapes_end,
    registers,
    input_registers: registers,
  }
}

// The spare room is for the sites of copies, and takes no memory until it's used.
fn blank_sites(count: Size) -> List<Site> {
  claim result.size == count

  var sites = List<Site>()
  sites.reserve(3 * count)
  sites.grow_to(count, blank_site)
  sites
}

// Visits a function's blocks from the newest to the oldest, each with the number of sites before
// it.
pub inline fn Plan.each_block(self, function: u32, visit: fn(Block, u32)) {
  var block = @outlines[function].newest, before = @outlines[function].site_count
  loop {
    invariant before <= @outlines[function].site_count, block.is_linked_to(@older_blocks)
    invariant block.listed == @outlines[function].newest.listed[..before]

    before -= block.size
    visit(block, before)
    earlier = block.earlier else break
    block = @older_blocks[earlier]
  }
}

// Starts to fetch the first sites that a copy of this function would read.
pub fn Plan.prefetch_sites(self, function: u32) {
  newest = @outlines[function].newest
  for nth in 0..6 by 2 { @sites.prefetch(newest.first + min(nth, newest.size)) }
  @older_blocks.prefetch(newest.earlier else 0)
}

// How many registers the caller needs for a copy at this site.
fn Plan.registers_for(self, site: Site) -> Int {
  Int(site.base) + Int(@shapes[site.shape].registers)
}

pub fn Plan.has_registers_for(self, site: Site) -> Bool {
  @registers_for(site) <= bytecode.max_registers
}

// Whether a copy at this site keeps the function that holds it within the stack limit.
pub fn Plan.has_stack_for(self, caller: u32, site: Site) -> Bool {
  not @is_recursive[caller]
    or @registers_for(site) - @outlines[caller].input_registers <= @stack_limit
}

// Whether the function that holds a site is still in the module, and can take a copy there.
pub fn Plan.can_hold(self, caller: u32, site: Site) -> Bool {
  not @needs.is_removed(caller) and @has_registers_for(site) and @has_stack_for(caller, site)
}

// Whether inlining a call to this function would remove it.
pub fn Plan.has_last_call(self, function: u32) -> Bool {
  @needs.has_one_call(function) and @is_recursive.get(function) == false
}

// What inlining a call of this shape would take from the allowance. That's the growth of its
// caller, less its target's size if it's a last call.
pub fn Plan.cost(self, shape: Shape) -> Int {
  claim result == shape.growth - @freed_by(shape.callee)

  if @has_last_call(shape.callee) {
    shape.growth - @needs.functions[shape.callee].size
  } else {
    shape.growth
  }
}

// All that inlining a call does to the sites and the shapes.
pub spec fn Plan.follows_from(self, before: Plan, id: SiteId) -> Bool {
  call = before.sites.get(id.index) else return false
  @shapes.size == before.shapes.size
    and @sites.size >= before.sites.size
    and (every number, was in before.shapes {
      if was.callee == id.caller {
        @shapes[number].has_grown(was, before.shapes[call.shape].growth)
      } else {
        @shapes[number] == was
      }
    })
    and (every index, was in before.sites {
      @sites[index].is_still(was)
        and if index == id.index {
          @sites[index].inner is not none
        } else {
          @sites[index].inner == was.inner
        }
    })
    and every index in before.sites.size..@sites.size {
      @sites[index].home.function == id.caller and any original in 0..before.sites.size {
        @sites[index].is_copy_of(@sites[original])
          and @sites[original].home.function == before.shapes[call.shape].callee
      }
    }
}

pub spec fn Site.is_still(self, was: Site) -> Bool {
  @origin == was.origin
    and @shape == was.shape
    and @base == was.base
    and @home == was.home
    and @count <= was.count
}

pub spec fn Site.is_copy_of(self, original: Site) -> Bool {
  @origin == original.origin
    and @shape == original.shape
    and @base >= original.base
    and (@inner is none) == (original.inner is none)
}

// Replaces a call with a copy of its target as that is now, with all that's been inlined into it.
// The copy's sites go at the end of the list. If it was a last call, the target is removed.
pub fn Plan.inline_call(edit self, id: SiteId) {
  require id.index < @sites.size, @sites[id.index].inner is none
  require @shapes[@sites[id.index].shape].callee != id.caller
  proved require @can_inline(id)

  spec taken = (old @shapes)[(old @sites)[id.index].shape]
  claim @follows_from(old self, id), old @sites.size <= u32.max_value()
  claim @has_terms_of(old self), @is_recursive == old @is_recursive
  claim @growth() == (old self).growth() + taken.growth - (old self).freed_by(taken.callee)

  // Only calls to the target and the caller can come to cost less.
  claim every function: u32 {
    function == taken.callee
      or (function == id.caller and taken.growth != 0)
      or @freed_by(function) <= (old self).freed_by(function)
  }

  site = @sites[id.index]
  callee = @shapes[site.shape].callee
  first_copied = @sites.size
  @copy_target(id)
  if not @needs.has_list() { return }

  if @has_last_call(callee) {
    // The copy's calls take the place of the target's, so no other function gains or loses any.
    @needs.functions[callee].standing = :inlined

    // They've taken all of the counts too, unless the call had none.
    if site.count == 0 { @forget_runs_from(callee) }
  } else {
    spec uncounted = @needs.functions
    for copied in @sites[first_copied..] {
      invariant only_gain_calls(uncounted, @needs.functions)

      if copied.inner is none { @needs.functions[@shapes[copied.shape].callee].calls += 1 }
    }
  }

  @needs.functions[callee].calls -= 1
}

// Takes the counts of a removed function's calls out of their targets' runs.
fn Plan.forget_runs_from(edit self, function: u32) {
  claim differ_only_in_runs(old @outlines, @outlines),
    total_growth(@outlines) == total_growth(old @outlines)

  var block = @outlines[function].newest
  loop {
    invariant differ_only_in_runs(old @outlines, @outlines)

    for site in @sites[block.first..block.first + block.size] {
      if site.inner is none { @outlines[@shapes[site.shape].callee].runs -= site.count }
    }

    earlier = block.earlier else break
    block = @older_blocks[earlier]
  }
}

fn Plan.copy_target(edit self, id: SiteId) {
  proved require @can_inline(id), @shapes[@sites[id.index].shape].callee != id.caller
  claim @follows_from(old self, id), old @sites.size <= u32.max_value()
  claim @growth() == (old self).growth() + (old @shapes)[(old @sites)[id.index].shape].growth
  claim @needs.functions.size == old @needs.functions.size
  claim every function, was in old @needs.functions {
    now = @needs.functions[function]
    now.standing == was.standing
      and now.calls == was.calls
      and now.size
        == was.size
          + if function == id.caller {
            (old @shapes)[(old @sites)[id.index].shape].growth
          } else {
            0
          }
  }

  site = @sites[id.index]
  shape = @shapes[site.shape]
  callee = @outlines[shape.callee]
  registers = u16(@registers_for(site))
  offset = @outlines[id.caller].site_count
  first = u32(@sites.size)
  @sites[id.index].inner = offset
  @outlines[shape.callee].runs -= site.count
  if edit @needs.functions.get(id.caller) is some(need) {
    need.size = u32(need.size + shape.growth)
  }

  edit caller = @outlines[id.caller]
  caller.growth += shape.growth
  caller.registers = max(caller.registers, registers)
  caller.inlined_count += 1 + callee.inlined_count
  grow_shapes(edit @shapes, caller, shape.growth)
  if callee.site_count > 0 {
    add_block(edit caller, edit @older_blocks, first, callee.site_count)
    copy_sites(edit @sites, @older_blocks, callee, Copying {
      call: site,
      caller: id.caller,
      offset,
    })

    proof copies_are_listed(old @sites, old @outlines, @sites, @outlines, id.caller)
    prove every index in first..@sites.size {
      @sites[index].is_copy_of(@sites[callee.newest.listed[index - first]])
    }
  }

  @forest = proof_only(@forest.after_inlining(site.home, shape.callee))
  proof graft_has_growth(old self, id, @outlines)
  proof graft_has_nodes(old self, id, @sites, @shapes, @outlines)
}

// Updates the shapes of the calls to a function that has grown.
inline fn grow_shapes(edit all: [Shape], grown: Outline, growth: Int) {
  claim every number, shape in all {
    was = (old all)[number]
    if grown.first_shape <= number < grown.shapes_end {
      shape == Shape { ..was, growth: shape.growth, registers: grown.registers }
        and shape.growth == was.growth + growth
    } else {
      shape == was
    }
  }

  for edit affected in all[grown.first_shape..grown.shapes_end] {
    affected.growth += growth
    affected.registers = grown.registers
  }
}

inline fn add_block(edit outline: Outline, edit older: List<Block>, first: u32, size: u32) {
  spec listed = outline.newest.listed + indexes(first, size)
  older.push(outline.newest)
  outline.newest = Block { first, size, earlier: u32(older.size - 1), listed: proof_only(listed) }
  outline.site_count += size
}

// A call that's being inlined. `offset` is how many sites its caller had.
type Copying { call: Site, caller: u32, offset: u32 }

// Appends a copy of each of the callee's sites, from the oldest.
inline fn copy_sites(edit sites: List<Site>, older: [Block], callee: Outline, copying: Copying) {
  proved require callee.is_linked_to(older), every block in older { block.is_linked_to(older) }
  proved require every index in callee.newest.listed { 0 <= index < sites.size }
  claim sites.size == old sites.size + callee.site_count, only_lose_counts(old sites, sites)
  claim every index in old sites.size..sites.size {
    copying.makes(
      sites[index],
      (old sites)[callee.newest.listed[index - old sites.size]],
      index - old sites.size,
    )
  }

  spec first = sites.size
  spec listed = callee.newest.listed
  sites.grow_by(callee.site_count, blank_site)
  var block = callee.newest, end = sites.size
  loop {
    invariant block.is_linked_to(older), block.listed == listed[..end - first]
    invariant only_lose_counts(old sites, sites)

    end -= block.size
    for nth in 0..block.size {
      invariant every index in end..sites.size {
        end + nth <= index < end + block.size
          or copying.makes(sites[index], (old sites)[listed[index - first]], index - first)
      }

      edit original = sites[block.first + nth]
      var copied = Site {
        ..original,
        base: copying.call.base + original.base,
        home: proof_only(
          Home { function: copying.caller, number: copying.offset + end + nth - first }
        ),
      }

      if original.inner is some(inner) {
        copied.inner = copying.offset + inner
      } else {
        copied.count = share(original.count, copying.call.count, callee.runs)
        original.count -= copied.count
      }

      sites[end + nth] = copied
    }

    earlier = block.earlier else break
    block = older[earlier]
  }
}

// The part of a call's count that goes with `taken` of its function's runs, rounded down.
fn share(count: Count, taken: Count, runs: i128) -> Count {
  require taken <= runs

  // Copying a call never makes up runs of it, and a function's last caller takes all that are left.
  claim result <= count
  claim if taken > 0 and taken == runs { result == count }

  if taken == 0 { 0 } else { Int(i128(count) * taken / runs) }
}
