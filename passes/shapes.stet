// Groups a module's calls by their shapes.

import ../bytecode { Module }
import ./survey { Survey }

// Calls of one shape add the same bytes and save the same work each time that they run.
pub data Shape {
  callee: u32,
  shared_count: u16,  // How many of their arguments need no move.
  registers: u16,     // How many the callee has now.
  growth: Int,        // The bytes that inlining one would add now.
}

// Shapes are in the order of their callees. Each list of firsts ends with the total.
pub data Grouping {
  shapes: List<Shape> = [],
  first_shapes: List<u32> = [],  // For each function.
  shape_of: List<u32>,           // For each call.
  members: List<u32>,            // The calls of each shape in turn, in order.
  first_members: List<u32> = [],
}

// A function that's called has a slot for every shape that a call to it could have. This is all
// that it takes to find a call's slot, unless the function has more parameters than a mask holds.
type Target { first_slot: u32, unwritten_mask: u16, is_masked: Bool }

// `next` first counts the slot's calls, and then says where in `members` the next of them goes.
type Slot { next: u32 = 0, shape: u32 = 0 }

pub fn Grouping.new(module: Module, surveyed: Survey) -> Grouping {
  var slot_count: u32 = 0
  targets = List.filled_by(module.functions.size + 1, function => {
    first_slot = slot_count
    some(some(found)) = surveyed.templates.get(function)
      else return Target { first_slot, unwritten_mask: 0, is_masked: true }
    slot_count += u32(found.parameters) + 1
    Target { first_slot, unwritten_mask: found.unwritten_mask, is_masked: found.is_masked() }
  })

  var grouping = Grouping {
    shape_of: find_slots(module, surveyed, targets),
    members: List.filled(surveyed.callees.size, 0),
  }

  var slots = List.filled(slot_count, Slot {}), placed: u32 = 0
  for slot in grouping.shape_of { slots[slot].next += 1 }
  for callee, function in module.functions {
    grouping.first_shapes.push(u32(grouping.shapes.size))
    first_slot = targets[callee].first_slot
    for shared_count, edit slot in slots[first_slot..targets[callee + 1].first_slot] {
      count = slot.next
      if count == 0 { continue }
      slot = Slot { next: placed, shape: u32(grouping.shapes.size) }
      grouping.first_members.push(placed)
      grouping.shapes.push(Shape {
        callee: u32(callee),
        shared_count: u16(shared_count),
        registers: function.registers,
        growth: surveyed.template(u32(callee)).growth(shared_count),
      })

      placed += count
    }
  }

  grouping.first_shapes.push(u32(grouping.shapes.size))
  grouping.first_members.push(placed)
  for call, edit number in grouping.shape_of {
    edit slot = slots[number]
    grouping.members[slot.next] = u32(call)
    slot.next += 1
    number = slot.shape
  }

  grouping
}

fn find_slots(module: Module, surveyed: Survey, targets: [Target]) -> List<u32> {
  var slots = List.filled(surveyed.callees.size, u32(0))
  slots.parallel_chunks(16_384, (start, edit part) => {
    for nth, edit slot in part {
      call = start + nth
      target = targets[surveyed.callees[call]]
      slot = target.first_slot + u32(
        if target.is_masked {
          (surveyed.calls[call].register_mask & target.unwritten_mask).count_ones()
        } else {
          count_shared(module, surveyed, call)
        }
      )
    }
  })

  slots
}

fn count_shared(module: Module, surveyed: Survey, call: Int) -> Int {
  caller = surveyed.first_calls.partition_point(first => first <= call) - 1
  :call(_, callee, arguments) = module.functions[caller].code[surveyed.calls[call].position]
    else panic("it was found to be a call")
  surveyed.template(callee).count_shared(arguments)
}
