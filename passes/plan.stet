// Records which calls are inlined, and keeps each function's size, registers and call counts up to
// date. No code moves until the plan is complete, so inlining a call takes time for the calls in
// its target, however long the caller has become.

part proofs/plan, proofs/growth

import parallel
import ../bytecode { Module, Place }
import ../counts { Guesses, Profile }
import ./call_trees { Input, Node }
import ./cycles { Cycles }
import ./needs { Need, Needs, removed_bytes }
import ./shapes { Grouping, Shape, are_members }
import ./sites { Site, SiteId, Sites, are_at_home }
import ./stretches { Stretches }
import ./survey { Survey }
import ./call_graph

const blank_site = Site {
  origin: Place { function: 0, instruction: 0 },
  shape: 0,
  count: 0,
  base: 0,
}

pub data Outline {
  runs: i128,  // How often the host and the calls that remain enter the function.
  growth: Int = 0,
  inlined_count: u32 = 0,

  // The shapes of the calls to this function.
  first_shape: u32,
  shapes_end: u32,

  registers: u16,
  input_registers: u16,  // How many it had before anything was inlined.
}

pub type Plan {
  pub readonly outlines: List<Outline>,
  pub readonly is_recursive: List<Bool>,  // For each function.
  pub readonly stack_limit: Int,          // How many registers a recursive function may gain.
  pub readonly needs: Needs,
  pub readonly shapes: List<Shape>,
  pub readonly sites: Sites,

  // The input's calls of each shape in turn, and where each shape's begin.
  pub readonly members: List<u32>,
  pub readonly first_members: List<u32>,

  pub readonly input: ProofOnly<Input>,
  pub readonly forest: ProofOnly<Forest>,
}
  claim @is_recursive.size == @outlines.size, shapes_are_current(@shapes, @outlines)
  claim cycles.marks_every_cycle(@is_recursive, @input.functions)
  claim are_within_limit(@outlines, @is_recursive, @input, @stack_limit)
  claim needs_are_current(@needs.functions(), @outlines, @input)
  claim @forest.has_growth_of(@outlines, @input)
  claim @forest.has_sizes_of(@sites, @needs)
  claim @forest.has_nodes_for(@sites, @shapes, @outlines, @input)

// Each function's tree of calls, which has a node for each of its sites, from the oldest.
pub spec data Forest { trees: List<List<Node>> }

pub spec fn Plan.is_for(self, module: Module, surveyed: Survey) -> Bool {
  identical(@input, Input { functions: module.functions, templates: surveyed.templates })
}

// Whether they're for the same module, stack limit and exports. `other` is the earlier.
pub spec fn Plan.has_terms_of(self, other: Plan) -> Bool {
  identical(@input, other.input)
    and @stack_limit == other.stack_limit
    and @needs.follows_from(other.needs)
}

// The bytes that the whole module is predicted to grow by, less those of the functions that are
// removed.
pub spec fn Plan.growth(self) -> Int { total_growth(@outlines) - removed_bytes(@needs.functions()) }

// The same for the functions from `first` up to `end`.
pub spec fn Plan.growth_between(self, first: Int, end: Int) -> Int {
  range_list(first, end).sum(function => @growth_in(function))
}

pub spec fn Plan.growth_in(self, function: Int) -> Int {
  if not @needs.drops(function) { return @outlines.get(function)?.growth else 0 }
  removed = @input.functions.get(function) else return 0
  -bytecode.function_size(removed)
}

// The bytes that inlining a call to this function would free.
pub spec fn Plan.freed_by(self, function: u32) -> Int {
  need = @needs.functions().get(function) else return 0
  is_last = need.calls == 1 and need.standing == :called and @is_recursive.get(function) == false
  if is_last { need.size } else { 0 }
}

pub spec fn total_growth(outlines: [Outline]) -> Int { outlines.sum(outline => outline.growth) }

// Each shape has its callee's registers, and an outline has all the shapes of the calls to it.
pub spec fn shapes_are_current(shapes: [Shape], outlines: [Outline]) -> Bool {
  opaque
  every number, shape in shapes {
    shape.callee < outlines.size
      and shape.registers == outlines[shape.callee].registers
      and every function, outline in outlines {
        (shape.callee == function) == (outline.first_shape <= number < outline.shapes_end)
      }
  }
}

// Each function has the size that it's grown to, and each that's kept for its calls has some.
pub spec fn needs_are_current(needs: [Need], outlines: [Outline], input: Input) -> Bool {
  opaque
  (needs.size == 0 or needs.size == outlines.size == input.functions.size)
    and every function, need in needs {
      need.size == bytecode.function_size(input.functions[function]) + outlines[function].growth
        and (need.standing != :called or need.calls > 0)
    }
}

// No recursive function has gained more registers than the limit.
pub spec fn are_within_limit(
  outlines: [Outline],
  is_recursive: [Bool],
  input: Input,
  limit: Int,
) -> Bool {
  opaque
  every function, outline in outlines {
    outline.input_registers == input.registers_of(function)
      and (is_recursive.get(function) != true
        or outline.registers <= outline.input_registers + limit)
  }
}

pub spec fn Plan.is_recursive_shape(self, shape: Int) -> Bool {
  @shapes.get(shape) is some(found) and @is_recursive.get(found.callee) == true
}

// Whether it's still a call in the module, its target isn't recursive, and its caller has the
// registers and the stack for it.
pub spec fn Plan.is_open(self, site: Site) -> Bool {
  site.inner is none
    and not @needs.drops(site.home.caller)
    and site.shape < @shapes.size
    and not @is_recursive_shape(site.shape)
    and site.base + @shapes[site.shape].registers <= 65_535
    and if @is_recursive.get(site.home.caller) == true {
      site.base + @shapes[site.shape].registers
        <= @input.registers_of(site.home.caller) + @stack_limit
    }
}

pub spec fn Plan.can_inline(self, id: SiteId) -> Bool {
  @sites.at(id) is some(site) and @is_open(site)
}

// Whether nothing has been inlined.
pub spec fn Plan.is_initial(self) -> Bool {
  opaque
  @sites.is_initial()
    and are_in_input_order(@sites.own)
    and @first_members.size == @shapes.size + 1
    and are_members(@members, @first_members, @sites.own.map(site => site.shape))
}

pub spec fn are_in_input_order(sites: [Site]) -> Bool {
  opaque
  (every site in sites {
    site.inner is none and site.home.caller == site.origin.function
  })
    and every later, site in sites {
      every earlier in 0..later { sites[earlier].origin.function <= site.origin.function }
    }
}

// The profile has to match the module. Without one, the survey has to have found the loops.
pub fn Plan.new(
  module: Module,
  surveyed: Survey,
  profile: Profile?,
  stack_limit: Int,
  take needs: Needs = :keep_all,
) -> Plan {
  require stack_limit >= 0
  proved require surveyed.describes(module.functions)
  proved require needs.is_initial(module.functions)
  claim result.is_initial(), result.is_for(module, surveyed), total_growth(result.outlines) == 0
  claim result.stack_limit == stack_limit, result.needs == old needs

  var ((grouping, own), (guesses, is_recursive)) = stretches.both(
    surveyed.calls.size,
    () => (Grouping.new(module, surveyed), List.filled(surveyed.calls.size, blank_site)),
    () => {
      found = Cycles.new(surveyed)
      (if profile is none { Guesses.new(surveyed, found, needs) } else { none }, found.is_recursive)
    },
  )

  // Another core can't return a borrow, so it only made the guesses.
  counted: counts.Source = if profile is some(given) {
    :given(given)
  } else {
    :guessed(guesses else panic("they're made if there's no profile"))
  }

  sources = Sources { module, surveyed, grouping, counted, needs }
  fill_sites(edit own, sources)
  outlines =
    stretches.filled_by(module.functions.size, function => outline_of(function, own, sources))
  proof starts_sound(own, outlines, sources)
  all = Sites.new(own, surveyed.first_calls)
  spec input = Input { functions: module.functions, templates: surveyed.templates }
  proof starts_with_roots(all, outlines, sources, input)

  Grouping { shapes, members, first_members, .. } = take grouping
  Plan {
    outlines,
    is_recursive,
    stack_limit,
    needs,
    shapes,
    sites: all,
    members,
    first_members,
    input: proof_only(input),
    forest: proof_only(initial_forest(input)),
  }
}

// What a new plan is made from.
type Sources {
  module: read Module,
  surveyed: read Survey,
  grouping: read Grouping,
  counted: read counts.Source,
  needs: read Needs,
}

fn fill_sites(edit sites: [Site], sources: Sources) {
  spec first_calls = sources.surveyed.first_calls
  proved require first_calls.size == sources.module.functions.size + 1
  proved require first_calls[0] == 0, first_calls[first_calls.size - 1] == sites.size
  claim are_initial_sites(sites, 0, sources)

  Stretches { firsts, offsets } =
    stretches.by_starts(sources.surveyed.first_calls, stretches.usual_calls)
  parallel.parts(edit sites, offsets, (number, edit part) => {
    fill_stretch(edit part, firsts[number], firsts[number + 1], offsets[number], sources)
  })
}

// `part` is for the calls in the functions from `first` up to `end`, and `offset` calls come
// before.
fn fill_stretch(edit part: [Site], first: Int, end: Int, offset: Int, sources: Sources) {
  proved require 0 <= first <= end < sources.surveyed.first_calls.size
  proved require offset == sources.surveyed.first_calls[first],
    offset + part.size == sources.surveyed.first_calls[end]
  claim are_initial_sites(part, offset, sources)

  for caller in first..end {
    first_call = Int(sources.surveyed.first_calls[caller])
    is_removed = sources.needs.is_removed(caller)
    for nth, call in sources.surveyed.calls_of(caller) {
      part[first_call + nth - offset] = Site {
        origin: Place { function: u32(caller), instruction: call.position },
        shape: sources.grouping.shape_of[first_call + nth],
        count: if is_removed { 0 } else { sources.counted.count(caller, nth, call) },
        base: sources.module.functions[caller].registers,
        home: proof_only(SiteId { caller: u32(caller), number: u32(nth) }),
      }
    }
  }
}

inline fn outline_of(function: Int, sites: [Site], sources: Sources) -> Outline {
  claim is_initial_outline(result, function, sources)

  grouping = sources.grouping
  first_shape = grouping.first_shapes[function]
  shapes_end = grouping.first_shapes[function + 1]
  is_exported = sources.needs.is_exported(function)
  var runs = i128(if is_exported { sources.counted.entries(function) } else { 0 })
  for call in grouping.members[
    grouping.first_members[first_shape]..grouping.first_members[shapes_end]
  ] {
    runs += sites[call].count
  }

  registers = sources.module.functions[function].registers
  Outline { runs, first_shape, shapes_end, registers, input_registers: registers }
}

// How many calls are left in the functions from `first` up to `end`, copies included.
pub fn Plan.calls_left_between(self, first: Int, end: Int) -> Int {
  var calls = 0
  for function in u32(first)..u32(end) {
    if @needs.is_removed(function) { continue }
    calls += @sites.count(function) - @outlines[function].inlined_count
  }

  calls
}

// How many registers the caller needs for a copy at this site.
fn Plan.registers_for(self, site: Site) -> Int {
  Int(site.base) + Int(@shapes[site.shape].registers)
}

pub fn Plan.has_registers_for(self, site: Site) -> Bool {
  @registers_for(site) <= bytecode.max_registers
}

// Whether a copy at this site keeps the function that holds it within the stack limit.
pub fn Plan.has_stack_for(self, caller: u32, site: Site) -> Bool {
  not @is_recursive[caller]
    or @registers_for(site) - @outlines[caller].input_registers <= @stack_limit
}

// Whether the function that holds a site is still in the module, and can take a copy there.
pub fn Plan.can_hold(self, caller: u32, site: Site) -> Bool {
  not @needs.is_removed(caller) and @has_registers_for(site) and @has_stack_for(caller, site)
}

// Whether inlining a call to this function would remove it.
pub inline fn Plan.has_last_call(self, function: u32) -> Bool {
  @needs.has_one_call(function) and @is_recursive.get(function) == false
}

// What inlining a call of this shape would take from the allowance. That's the growth of its
// caller, less its target's size if it's a last call.
pub inline fn Plan.cost(self, shape: Shape) -> Int {
  claim result == shape.growth - @freed_by(shape.callee)

  if @has_last_call(shape.callee) {
    shape.growth - @needs.functions()[shape.callee].size
  } else {
    shape.growth
  }
}

// All that inlining a call does to the sites and the shapes.
pub spec fn Plan.follows_from(self, before: Plan, id: SiteId) -> Bool {
  call = before.sites.at(id) else return false
  taken = before.shapes.get(call.shape) else return false
  @sites.follows_from(before.sites, id, taken.callee)
    and @shapes.size == before.shapes.size
    and every number, was in before.shapes {
      if was.callee == id.caller {
        @shapes[number].has_grown(was, taken.growth)
      } else {
        @shapes[number] == was
      }
    }
}

// Replaces a call with a copy of its target as that is now, with all that's been inlined into it.
// The copy's sites are its caller's newest. If it was a last call, the target is removed.
pub fn Plan.inline_call(edit self, id: SiteId) {
  require @sites.get(id) is some(call)
    and call.inner is none
    and @shapes[call.shape].callee != id.caller
  proved require @can_inline(id)

  spec taken = (old @shapes)[(old @sites).at(id)?.shape else 0]
  claim @follows_from(old self, id)
  claim @has_terms_of(old self), @is_recursive == old @is_recursive
  claim @growth() == (old self).growth() + taken.growth - (old self).freed_by(taken.callee)

  // Only calls to the target and the caller can come to cost less.
  claim every function: u32 {
    function == taken.callee
      or (function == id.caller and taken.growth != 0)
      or @freed_by(function) <= (old self).freed_by(function)
  }

  site = @sites.get(id) else panic("it's required")
  callee = @shapes[site.shape].callee
  first_copied = @sites.next_id(id.caller)
  @copy_target(id, site)
  is_last = @has_last_call(callee)
  :listed(needs) = edit @needs else return
  if is_last {
    // The copy's calls take the place of the target's, so no other function gains or loses any.
    needs[callee].standing = :inlined
  } else {
    spec uncounted = needs
    for copied in @sites.copied_from(first_copied) {
      invariant only_gain_calls(uncounted, needs)

      if copied.inner is none { needs[@shapes[copied.shape].callee].calls += 1 }
    }
  }

  needs[callee].calls -= 1

  // A last call's copy has taken all of its target's counts too, unless the call had none.
  if is_last and site.count == 0 { @forget_runs_from(callee) }
}

// Frees the sites of the copies in functions that have been removed.
pub fn Plan.free_sites(edit self, removed: [u32]) {
  claim identical(self, Plan { ..old self, sites: @sites })
  claim @sites.only_loses(old @sites, function => @needs.drops(function))

  for function in removed {
    if not @needs.is_removed(function) { panic("a function that's kept needs its sites") }
    @sites.free(function)
  }
}

// Takes the counts of a removed function's calls out of their targets' runs.
fn Plan.forget_runs_from(edit self, function: u32) {
  claim differ_only_in_runs(old @outlines, @outlines),
    total_growth(@outlines) == total_growth(old @outlines)

  @sites.each_in(function, site => {
    if site.inner is none { @outlines[@shapes[site.shape].callee].runs -= site.count }
  })
}

fn Plan.copy_target(edit self, id: SiteId, site: Site) {
  proved require @can_inline(id), @sites.at(id) == site, @shapes[site.shape].callee != id.caller
  claim @follows_from(old self, id)
  claim @growth() == (old self).growth() + (old @shapes)[site.shape].growth
  claim @needs.has_list() == (old @needs).has_list()
  claim @needs.functions().size == (old @needs).functions().size
  claim every function, was in (old @needs).functions() {
    now = @needs.functions()[function]
    now.standing == was.standing
      and now.calls == was.calls
      and now.size
        == was.size + if function == id.caller { (old @shapes)[site.shape].growth } else { 0 }
  }

  shape = @shapes[site.shape]
  if @needs.is_removed(shape.callee) { panic("a function that's still called was removed") }
  callee = @outlines[shape.callee]
  registers = u16(@registers_for(site))
  @sites.inline_call(id, shape.callee, callee.runs)
  @outlines[shape.callee].runs -= site.count
  if edit @needs is :listed(needs) {
    needs[id.caller].size = u32(needs[id.caller].size + shape.growth)
  }

  edit caller = @outlines[id.caller]
  caller.growth += shape.growth
  caller.registers = max(caller.registers, registers)
  caller.inlined_count += 1 + callee.inlined_count
  grow_shapes(edit @shapes, caller, shape.growth)
  @forest = proof_only(@forest.after_inlining(site.home, shape.callee))
  proof graft_has_growth(old self, id, site, @outlines)
  proof graft_has_nodes(old self, id, site, @sites, @shapes, @outlines)
}

// Updates the shapes of the calls to a function that has grown.
inline fn grow_shapes(edit all: [Shape], grown: Outline, growth: Int) {
  claim every number, shape in all {
    was = (old all)[number]
    if grown.first_shape <= number < grown.shapes_end {
      shape == Shape { ..was, growth: shape.growth, registers: grown.registers }
        and shape.growth == was.growth + growth
    } else {
      shape == was
    }
  }

  for edit affected in all[grown.first_shape..grown.shapes_end] {
    affected.growth += growth
    affected.registers = grown.registers
  }
}
