// Groups a module's calls by their shapes. The calls are sorted into bins, and each bin that gets
// any calls becomes a shape.

part proofs/shapes

import parallel
import ../bytecode { Function, Module }
import ./call_graph { Found, all_calls }
import ./parameters { has_bit, masked_parameters }
import ./stretches
import ./survey { Survey }
import ./template { Omitted, Template }

// It's far wider than any module.
pub type Growth = Int where -(1 << 40) < it < 1 << 40

// Calls of one shape add the same bytes and save the same work each time that they run.
pub data Shape {
  callee: u32,
  omitted_count: u16,  // How many of their arguments need no move.
  registers: u16,      // How many the callee has now.
  growth: Growth,      // The bytes that inlining one would add now.
}

pub spec fn Shape.has_grown(self, was: Shape, growth: Int) -> Bool {
  @callee == was.callee
    and @omitted_count == was.omitted_count
    and @registers >= was.registers
    and @growth == was.growth + growth
}

// Shapes are in the order of their callees. Each list of firsts ends with the total.
pub data Grouping {
  shapes: List<Shape>,
  first_shapes: List<u32>,  // For each function.
  shape_of: List<u32>,      // For each call.
  members: List<u32>,       // The calls of each shape in turn, in order.
  first_members: List<u32>,
}

// A function that's called has a bin for each number of registers whose moves a call could omit,
// and then one for each of its extras. This is all that it takes to find most calls' bins.
type Target {
  first_bin: u32,
  first_extra: u32 = 0,
  parameters: u16 = 0,
  omitting_mask: u16 = 0,  // The parameters for which a register needs no move.
  unread_mask: u16 = 0,
}

// What a call omits, if constants make that a different size from as many registers' moves. There
// are too many that a function could have, so only those that some call does have get bins.
type Extra { callee: u32, omitted: Omitted }

// `next` first counts the bin's calls, and then says where in `members` the next of them goes.
type Bin { next: u32 = 0, shape: u32 = 0 }

// Whether it has the true figures for this call, before anything has been inlined.
pub spec fn Shape.is_shape_of(self, call: Found, templates: [Template?]) -> Bool {
  @callee == call.callee
    and templates.get(@callee) is some(some(made))
    and @omitted_count == made.omitted_count(call.arguments)
    and @growth == made.exact_growth(made.omitted_size(call.arguments))
}

// Whether each shape's members are exactly the calls that have that shape, in order.
pub spec fn are_members(members: [u32], firsts: [u32], shape_of: [u32]) -> Bool {
  opaque
  are_rising(firsts)
    and (every shape in 0..firsts.size - 1 {
      every at in firsts[shape]..firsts[shape + 1] {
        at < members.size
          and members[at] < shape_of.size
          and shape_of[members[at]] == shape
          and every earlier in firsts[shape]..at { members[earlier] < members[at] }
      }
    })
    and every call, shape in shape_of {
      shape < firsts.size - 1 and any at in firsts[shape]..firsts[shape + 1] {
        members.get(at) is some(member) and member == call
      }
    }
}

pub spec fn are_rising(firsts: [u32]) -> Bool {
  firsts.first() == 0 and every later in 0..firsts.size {
    every earlier in 0..later { firsts[earlier] < firsts[later] }
  }
}

// Whether `firsts` says exactly where the shapes of the calls to each function are.
pub spec fn are_by_callee(shapes: [Shape], firsts: [u32]) -> Bool {
  every callee in 0..firsts.size - 1 {
    every number, shape in shapes {
      (shape.callee == callee) == (firsts[callee] <= number < firsts[callee + 1])
    }
  }
}

pub spec fn Grouping.describes(self, functions: [Function], surveyed: Survey) -> Bool {
  opaque
  @first_shapes.size == functions.size + 1
    and are_by_callee(@shapes, @first_shapes)
    and (every shape in @shapes { shape.is_initial(functions) })
    and @first_members.size == @shapes.size + 1
    and are_members(@members, @first_members, @shape_of)
    and @shape_of.size == all_calls(functions).size
    and every number, call in all_calls(functions) {
      @shapes.get(@shape_of[number]) is some(shape) and shape.is_shape_of(call, surveyed.templates)
    }
}

pub spec fn Shape.is_initial(self, functions: [Function]) -> Bool {
  @callee < functions.size and @registers == functions[@callee].registers
}

// It's a counting sort of the calls.
pub fn Grouping.new(module: Module, surveyed: Survey) -> Grouping {
  proved require surveyed.describes(module.functions)
  claim result.describes(module.functions, surveyed)

  var targets = find_targets(surveyed.templates)
  omissions = find_omissions(module, surveyed, targets)
  extras = find_extras(surveyed.callees, omissions)
  add_extra_bins(edit targets, extras, proof_only(surveyed.templates))
  proof call_graph.calls_have_their_arguments(module.functions, module.functions.size)
  var numbers = find_bins(surveyed.callees, omissions, targets, extras)
  spec bin_of = numbers
  var bins = count_calls(numbers, targets[module.functions.size].first_bin)
  Layout { shapes, first_shapes, first_members, used } =
    lay_out(module, surveyed, targets, extras, edit bins, proof_only(bin_of))
  members = place_calls(edit numbers, bins, used, proof_only(first_members))

  Grouping { shapes, first_shapes, shape_of: numbers, members, first_members }
}

// The last only says how many bins there are.
fn find_targets(templates: [Template?]) -> List<Target> {
  claim are_targets(result, templates), every target in result { target.first_extra == 0 }

  var targets = List<Target>(), first_bin: u32 = 0
  targets.reserve_exact(templates.size + 1)
  for each in templates {
    if each is some(found) {
      targets.push(Target {
        first_bin,
        parameters: found.parameters.count,
        omitting_mask: found.parameters.unwritten_mask | found.parameters.unread_mask,
        unread_mask: found.parameters.unread_mask,
      })

      first_bin += u32(found.parameters.count) + 1
    } else {
      targets.push(Target { first_bin })
    }
  }

  targets.push(Target { first_bin })
  targets
}

// What each call's copy would omit.
fn find_omissions(module: Module, surveyed: Survey, targets: [Target]) -> List<Omitted> {
  proved require surveyed.describes(module.functions), are_targets(targets, surveyed.templates)
  claim result.size == all_calls(module.functions).size
  claim every call, omitted in result {
    is_omitted_by(omitted, all_calls(module.functions)[call], surveyed)
  }

  stretches.filled_by(surveyed.callees.size, call => find_omitted(module, surveyed, targets, call))
}

inline fn find_omitted(module: Module, surveyed: Survey, targets: [Target], call: Int) -> Omitted {
  proved require surveyed.describes(module.functions), are_targets(targets, surveyed.templates)
  claim all_calls(module.functions).get(call) is some(found)
    and is_omitted_by(result, found, surveyed)

  target = targets[surveyed.callees[call]]
  registers = surveyed.calls[call].register_mask
  if target.parameters > masked_parameters or (target.unread_mask & ~registers) != 0 {
    return read_omitted(module, surveyed, call)
  }

  spec found = all_calls(module.functions)[call]
  proof call_graph.calls_have_their_arguments(module.functions, module.functions.size)
  prove surveyed.templates[found.callee] is some(made)
    and made.parameters.count == found.arguments.size
  proof if surveyed.templates[found.callee] is some(made) {
    masks_count_omitted(made, found, registers)
  }

  Omitted.of_registers(u16((registers & target.omitting_mask).count_ones()))
}

fn read_omitted(module: Module, surveyed: Survey, call: Int) -> Omitted {
  proved require surveyed.lists(module.functions)
  claim all_calls(module.functions).get(call) is some(found)
    and is_omitted_by(result, found, surveyed)

  caller = surveyed.first_calls.partition_point(first => first <= call) - 1
  module.prefetch_code(caller + 2)
  if surveyed.callees.get(call + 8) is some(ahead) { surveyed.templates.prefetch(ahead) }
  :call(_, callee, arguments) = module.functions[caller].code[surveyed.calls[call].position]
    else panic("it was found to be a call")
  proof call_graph.calls_of_function(module.functions, caller)
  proof call_graph.nth_call(module.functions[caller].code, call - surveyed.first_calls[caller])
  surveyed.template(callee).omitted(arguments)
}

inline fn is_extra(omitted: Omitted) -> Bool { omitted != Omitted.of_registers(omitted.count) }

// They're in order of their callees and then their keys, with no repeats.
fn find_extras(callees: [u32], omissions: [Omitted]) -> List<Extra> {
  var extras = List<Extra>()
  for call, omitted in omissions {
    if is_extra(omitted) { extras.push(Extra { callee: callees[call], omitted }) }
  }

  // Two stable sorts by an Int are quicker than one by a pair.
  parallel.sort_by_int(edit extras, extra => sort_key(extra.omitted))
  parallel.sort_by_int(edit extras, extra => extra.callee)
  extras.dedup()
  extras
}

inline fn sort_key(omitted: Omitted) -> Int { (Int(omitted.count) << 32) + omitted.size }

fn add_extra_bins(edit targets: [Target], extras: [Extra], templates: ProofOnly<List<Template?>>) {
  proved require are_targets(targets, templates),
    every target in targets { target.first_extra == 0 }
  claim are_targets(targets, templates)

  var earlier: u32 = 0
  for callee, edit target in targets {
    invariant if callee == 0 { earlier == 0 } else { targets[0].first_extra == 0 }
    invariant every nth, was in old targets {
      now = targets[nth]
      if nth < callee {
        now.first_extra <= earlier
          and now.first_bin == was.first_bin + now.first_extra
          and now == Target { ..was, first_bin: now.first_bin, first_extra: now.first_extra }
          and every before in 0..nth { targets[before].first_extra <= now.first_extra }
      } else {
        now == was
      }
    }

    while extras.get(earlier) is some(extra) and extra.callee < callee { earlier += 1 }
    target.first_extra = earlier
    target.first_bin += earlier
  }
}

fn find_bins(
  callees: [u32],
  omissions: [Omitted],
  targets: [Target],
  extras: [Extra],
) -> List<u32> {
  proved require omissions.size == callees.size
  proved require every call, callee in callees { can_omit(callee, omissions[call], targets) }
  claim result.size == callees.size
  claim every call, bin in result {
    is_bin_of(bin, callees[call], omissions[call], targets, extras)
  }

  stretches.filled_by(
    callees.size,
    call => find_bin(callees[call], omissions[call], targets, extras),
  )
}

inline fn find_bin(callee: u32, omitted: Omitted, targets: [Target], extras: [Extra]) -> u32 {
  proved require can_omit(callee, omitted, targets)
  claim is_bin_of(result, callee, omitted, targets, extras)

  target = targets[callee]
  if not is_extra(omitted) { return target.first_bin + omitted.count }
  own = extras[target.first_extra..targets[callee + 1].first_extra]
  nth = own.partition_point(extra => sort_key(extra.omitted) < sort_key(omitted))
  if own[nth].omitted != omitted { panic("a call's extra wasn't listed") }
  target.first_bin + target.parameters + 1 + u32(nth)
}

// What the calls in one of its bins omit.
inline fn Target.omitted_in(self, bin: u32, extras: [Extra]) -> Omitted {
  claim @has_bin(bin, result.count, result.size, extras)

  nth = bin - @first_bin
  if nth <= @parameters { return Omitted.of_registers(u16(nth)) }
  extras[@first_extra + (nth - @parameters - 1)].omitted
}

fn count_calls(bin_of: [u32], bin_count: u32) -> List<Bin> {
  claim result.size == bin_count, every number in bin_of { number < bin_count }
  claim every number, bin in result { bin.next == calls_with(bin_of, number) }

  var bins = List.filled(bin_count, Bin {})
  for number in bin_of { bins[number].next += 1 }

  bins
}

type Layout {
  shapes: List<Shape> = [],
  first_shapes: List<u32> = [0],
  first_members: List<u32> = [0],
  used: ProofOnly<List<Int>> = proof_only([]),  // Each shape's bin.
}

// Gives each bin that has calls a shape, and room for its members.
fn lay_out(
  module: Module,
  surveyed: Survey,
  targets: [Target],
  extras: [Extra],
  edit bins: [Bin],
  bin_of: ProofOnly<List<u32>>,
) -> Layout {
  proved require are_targets(targets, surveyed.templates), targets.size == module.functions.size + 1
  proved require bins.size == targets[module.functions.size].first_bin
  proved require every number, bin in bins { bin.next == calls_with(bin_of, number) }
  claim result.is_done_up_to(module.functions.size),
    result.has_true_shapes(module.functions, surveyed, targets, extras)
  claim have_room(bins, bins.size, bin_of, result.used, result.first_members)

  var layout = Layout {}
  for callee, function in module.functions {
    for number in targets[callee].first_bin..targets[callee + 1].first_bin {
      if not make_room(edit bins, number, edit layout.first_members, bin_of, layout.used) {
        continue
      }

      omitted = targets[callee].omitted_in(number, extras)
      layout.used = proof_only(layout.used + [Int(number)])
      layout.shapes.push(Shape {
        callee: u32(callee),
        omitted_count: omitted.count,
        registers: function.registers,
        growth: surveyed.template(u32(callee)).growth(omitted),
      })
    }

    layout.first_shapes.push(u32(layout.shapes.size))
  }

  layout
}

// Returns whether the bin has any calls. `used` is the earlier bins that do.
inline fn make_room(
  edit bins: [Bin],
  number: u32,
  edit firsts: List<u32>,
  bin_of: ProofOnly<List<u32>>,
  used: ProofOnly<List<Int>>,
) -> Bool {
  proved require have_room(bins, number, bin_of, used, firsts)
  claim have_room(
    bins,
    number + 1,
    bin_of,
    if result { used + [Int(number)] } else { used },
    firsts,
  )

  count = bins[number].next
  if count == 0 { return false }
  placed = firsts[firsts.size - 1]
  bins[number] = Bin { next: placed, shape: u32(firsts.size - 1) }
  firsts.push(placed + count)
  true
}

// Changes each call's number from that of its bin to that of its shape, and returns the members.
fn place_calls(
  edit numbers: [u32],
  take bins: List<Bin>,
  used: ProofOnly<List<Int>>,
  firsts: ProofOnly<List<u32>>,
) -> List<u32> {
  proved require have_room(bins, bins.size, numbers, used, firsts),
    every number in numbers { number < bins.size }
  claim are_members(result, firsts, numbers)
  claim every call, shape in numbers { shape < used.size and used[shape] == (old numbers)[call] }

  var members = List.filled(numbers.size, u32(0))
  spec bin_of = numbers
  spec var places = List<Int>()
  for call in 0..numbers.size {
    invariant every number, bin in bins {
      bin.shape == (old bins)[number].shape
        and bin.next == (old bins)[number].next + calls_with(bin_of[..call], number)
    }

    invariant every shape, number in used {
      every at in firsts[shape]..bins[number].next {
        at < members.size
          and members[at] < call
          and numbers[members[at]] == shape
          and every earlier in firsts[shape]..at { members[earlier] < members[at] }
      }
    }

    invariant every done, at in places {
      numbers[done] < used.size
        and used[numbers[done]] == bin_of[done]
        and firsts[numbers[done]] <= at < bins[bin_of[done]].next
        and at < members.size
        and members[at] == done
    }

    prove every number in 0..bins.size {
      calls_with(bin_of[..call], number) + Int(number == bin_of[call])
        == calls_with(bin_of[..call + 1], number)
        <= calls_with(bin_of, number)
    }

    edit bin = bins[numbers[call]]
    spec places += [Int(bin.next)]
    members[bin.next] = u32(call)
    bin.next += 1
    numbers[call] = bin.shape
  }

  members
}
