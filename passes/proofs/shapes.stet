// What's true between the stages of grouping the calls.

part of shapes

spec fn are_targets(targets: [Target], templates: [Template?]) -> Bool {
  targets.size == templates.size + 1
    and targets[0].first_slot == 0
    and (every later in 0..targets.size {
      every earlier in 0..later { targets[earlier].first_slot <= targets[later].first_slot }
    })
    and every callee, each in templates {
      if each is some(made) {
        targets[callee + 1].first_slot == targets[callee].first_slot + made.parameters + 1
          and targets[callee].unwritten_mask == made.unwritten_mask
          and targets[callee].is_masked == made.is_masked()
      }
    }
}

spec fn is_slot_of(slot: Int, call: Found, surveyed: Survey, targets: [Target]) -> Bool {
  call.callee < targets.size - 1
    and surveyed.templates.get(call.callee) is some(some(made))
    and targets[call.callee].first_slot + made.shared_count(call.arguments)
      == slot
      < targets[call.callee + 1].first_slot
}

spec fn slot_for(shape: Shape, targets: [Target]) -> Int {
  claim 0 <= result < 1 << 33

  (targets.get(shape.callee)?.first_slot else 0) + shape.shared_count
}

spec fn calls_with(slot_of: [u32], slot: Int) -> Int { slot_of.count(each => each == slot) }

spec fn Layout.is_done_up_to(self, callee: Int) -> Bool {
  callee >= 0
    and @first_shapes.size == callee + 1
    and @first_shapes[callee] == @shapes.size
    and (every first in @first_shapes { first <= @shapes.size })
    and (every shape in @shapes { shape.callee < callee })
    and are_by_callee(@shapes, @first_shapes)
}

spec fn Layout.has_true_shapes(
  self,
  functions: [Function],
  surveyed: Survey,
  targets: [Target],
) -> Bool {
  every shape in @shapes {
    shape.is_initial(functions, surveyed)
      and targets.get(shape.callee + 1) is some(next)
      and slot_for(shape, targets) < next.first_slot
  }
}

// Of the first `done` slots, those that have calls are `used`, in order, and each has exactly the
// room for its calls. The later slots still hold their counts.
spec fn have_room(slots: [Slot], done: Int, slot_of: [u32], used: [Int], firsts: [u32]) -> Bool {
  opaque
  firsts.size == used.size + 1
    and are_rising(firsts)
    and (every shape, number in used {
      0 <= number < min(done, slots.size)
        and slots[number].shape == shape
        and slots[number].next == firsts[shape]
        and firsts[shape + 1] == firsts[shape] + calls_with(slot_of, number)
    })
    and every number, slot in slots {
      if number < done {
        calls_with(slot_of, number) == 0 or used.get(slot.shape) == number
      } else {
        slot.next == calls_with(slot_of, number)
      }
    }
}

proof fn masks_count_shared(made: Template, call: Found, register_mask: u16) {
  require call.arguments.size <= 16, survey.marks_registers(register_mask, call)
  claim (register_mask & made.unwritten_mask).count_ones() == made.shared_count(call.arguments)

  both = register_mask & made.unwritten_mask
  prove every end in 0..=16 {
    bits_below(both, end)
      == range_list(0, min(end, call.arguments.size)).count(nth => made.shares(call.arguments, nth))
  }

  ones_are_bits(both)
}

spec fn bits_below(mask: u16, end: Int) -> Int {
  if end <= 0 { 0 } else { bits_below(mask, end - 1) + Int(has_bit(mask, end - 1)) }
}

proof fn ones_are_bits(mask: u16) { claim mask.count_ones() == bits_below(mask, 16) }
