// What's true between the stages of grouping the calls.

part of shapes

spec fn are_targets(targets: [Target], templates: [Template?]) -> Bool {
  targets.size == templates.size + 1
    and targets[0].first_bin == 0
    and (every later in 0..targets.size {
      every earlier in 0..later { targets[earlier].first_bin <= targets[later].first_bin }
    })
    and every callee, each in templates {
      if each is some(made) {
        target = targets[callee]
        target.has_bins_up_to(targets[callee + 1])
          and target.parameters == made.parameters.count
          and target.omitting_mask == (made.parameters.unwritten_mask | made.parameters.unread_mask)
          and target.unread_mask == made.parameters.unread_mask
      }
    }
}

spec fn Target.has_bins_up_to(self, next: Target) -> Bool {
  @first_extra <= next.first_extra
    and next.first_bin - @first_bin == @parameters + 1 + next.first_extra - @first_extra
}

// Whether this bin is for the calls that omit `count` moves, of `size` bytes in all.
spec fn Target.has_bin(self, bin: Int, count: Int, size: Int, extras: [Extra]) -> Bool {
  nth = bin - @first_bin
  if nth <= @parameters { return count == nth and size == 6 * count }
  extras.get(@first_extra + nth - @parameters - 1) is some(extra)
    and extra.omitted.count == count
    and extra.omitted.size == size
}

spec fn is_omitted_by(omitted: Omitted, call: Found, surveyed: Survey) -> Bool {
  surveyed.templates.get(call.callee) is some(some(made)) and omitted.is_for(made, call.arguments)
}

// Whether a call to this function could omit that many moves, and has bins for it to be in.
spec fn can_omit(callee: u32, omitted: Omitted, targets: [Target]) -> Bool {
  callee + 1 < targets.size
    and omitted.count <= targets[callee].parameters
    and targets[callee].has_bins_up_to(targets[callee + 1])
}

spec fn is_bin_of(
  bin: Int,
  callee: u32,
  omitted: Omitted,
  targets: [Target],
  extras: [Extra],
) -> Bool {
  callee + 1 < targets.size
    and targets[callee].first_bin <= bin < targets[callee + 1].first_bin
    and targets[callee].has_bin(bin, omitted.count, omitted.size, extras)
}

spec fn calls_with(bin_of: [u32], bin: Int) -> Int { bin_of.count(each => each == bin) }

spec fn Layout.is_done_up_to(self, callee: Int) -> Bool {
  callee >= 0
    and @first_shapes.size == callee + 1
    and @first_shapes[callee] == @shapes.size
    and (every first in @first_shapes { first <= @shapes.size })
    and (every shape in @shapes { shape.callee < callee })
    and are_by_callee(@shapes, @first_shapes)
}

spec fn Layout.has_true_shapes(
  self,
  functions: [Function],
  surveyed: Survey,
  targets: [Target],
  extras: [Extra],
) -> Bool {
  @used.size == @shapes.size and every number, shape in @shapes {
    shape.is_initial(functions)
      and surveyed.templates.get(shape.callee) is some(some(made))
      and targets.get(shape.callee) is some(target)
      and targets.get(shape.callee + 1) is some(next)
      and target.first_bin <= @used[number] < next.first_bin
      and target.has_bin(
        @used[number],
        shape.omitted_count,
        made.exact_growth(0) - shape.growth,
        extras,
      )
  }
}

// Of the first `done` bins, those that have calls are `used`, in order, and each has exactly the
// room for its calls. The later bins still hold their counts.
spec fn have_room(bins: [Bin], done: Int, bin_of: [u32], used: [Int], firsts: [u32]) -> Bool {
  opaque
  firsts.size == used.size + 1
    and are_rising(firsts)
    and (every shape, number in used {
      0 <= number < min(done, bins.size)
        and bins[number].shape == shape
        and bins[number].next == firsts[shape]
        and firsts[shape + 1] == firsts[shape] + calls_with(bin_of, number)
    })
    and every number, bin in bins {
      if number < done {
        calls_with(bin_of, number) == 0 or used.get(bin.shape) == number
      } else {
        bin.next == calls_with(bin_of, number)
      }
    }
}

proof fn masks_count_omitted(made: Template, call: Found, register_mask: u16) {
  require call.arguments.size <= 16, survey.marks_registers(register_mask, call)
  require (made.parameters.unread_mask & ~register_mask) == 0

  both = register_mask & (made.parameters.unwritten_mask | made.parameters.unread_mask)
  claim made.omitted_count(call.arguments) == both.count_ones()
  claim made.omitted_size(call.arguments) == 6 * both.count_ones()

  prove every end in 0..=16 {
    first = call.arguments.first_items(end)
    made.omitted_count(first) == bits_below(both, end)
      and made.omitted_size(first) == 6 * bits_below(both, end)
  }

  ones_are_bits(both)
}

spec fn bits_below(mask: u16, end: Int) -> Int {
  if end <= 0 { 0 } else { bits_below(mask, end - 1) + Int(has_bit(mask, end - 1)) }
}

proof fn ones_are_bits(mask: u16) { claim mask.count_ones() == bits_below(mask, 16) }
