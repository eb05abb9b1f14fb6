// What each queue keeps true, and how it starts out that way.

part of queues

spec fn Queue.has(self, call: Waiting, sorted: [Waiting]) -> Bool {
  opaque
  @first == call or @late.items().has(call) or any at in @next..@end { sorted.get(at) == call }
}

spec fn Queue.is_sound(self, sorted: [Waiting]) -> Bool {
  opaque
  first = @first else return @next == @end <= sorted.size and @late.items().is_empty()
  0 < @end
    and @next <= @end <= sorted.size
    and (every later in @next..@end {
      not goes_first(sorted[later], first)
        and every earlier in @next..later { not goes_first(sorted[later], sorted[earlier]) }
    })
    and is_heap(@late.items(), goes_first)
    and every call in @late.items() { not goes_first(call, first) }
}

spec fn is_in_order(calls: [Waiting]) -> Bool {
  every later in 0..calls.size {
    every earlier in 0..later { not goes_first(calls[later], calls[earlier]) }
  }
}

spec fn is_in_tie_order(calls: [Waiting]) -> Bool {
  every later in 0..calls.size {
    every earlier in 0..later { ranking.wins_tie(calls[earlier].site, calls[later].site) }
  }
}

spec fn is_queue_for(calls: [Waiting], shape: Int, initial: Plan) -> Bool {
  opaque
  calls.size > 0
    and is_in_order(calls)
    and every call: Waiting { calls.has(call) == is_call_of(call, shape, initial) }
}

spec fn is_sorted_for(part: [Waiting], offset: Int, shape: Int, initial: Plan) -> Bool {
  starts = initial.first_members
  0 <= shape < starts.size - 1
    and offset <= starts[shape] <= starts[shape + 1] <= offset + part.size
    and is_queue_for(part[starts[shape] - offset..starts[shape + 1] - offset], shape, initial)
}

spec fn are_sorted_for(part: [Waiting], offset: Int, first: Int, end: Int, initial: Plan) -> Bool {
  opaque
  every shape in first..end { is_sorted_for(part, offset, shape, initial) }
}

proof fn stretches_join(part: [Waiting], first: Int, end: Int, offset: Int, initial: Plan) {
  require are_sorted_for(part, offset, first, end, initial), offset >= 0
  claim every whole: List<Waiting> {
    if offset <= whole.size
        and whole[offset..] == part
        and are_sorted_for(whole[..offset], 0, 0, first, initial) {
      are_sorted_for(whole, 0, 0, end, initial)
    }
  }
}

spec fn is_call_at(call: Waiting, member: u32, initial: Plan) -> Bool {
  initial.sites.call_of(call.site) == member
    and initial.sites.own.get(member) is some(site)
    and is_call_of(call, site.shape, initial)
}

spec fn Queue.is_initial(self, sorted: [Waiting], shape: Int, initial: Plan) -> Bool {
  @is_sound(sorted) and (@end == 0) == initial.is_recursive_shape(shape) and every call: Waiting {
    @has(call, sorted) == (@end > 0 and is_call_of(call, shape, initial))
  }
}
