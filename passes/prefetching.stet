// Asks for what the scheduler will soon read. Most of its time would otherwise go on waiting for
// memory. Nothing here changes a choice.

part of schedule

// The calls that are likely to come soon are the ranking's next few, and those next in this shape's
// queue. What's fetched for one that's far off says where to find the rest once it's near.
inline fn Schedule.prefetch_next_turns(self, shape: u32) {
  if @ranking.ahead(16) is some(far) {
    prefetch_function(@plan, far.score.site.caller)
    @prefetch_target(far.slot)
  }

  if @ranking.ahead(8) is some(near) {
    @prefetch_site(near.score.site)
    @plan.sites.prefetch_first(@plan.shapes[near.slot].callee)
  }

  if @queues.ahead(shape, 5) is some(far) { prefetch_function(@plan, far.site.caller) }
  if @queues.ahead(shape, 2) is some(near) { @prefetch_site(near.site) }
}

inline fn prefetch_function(planned: Plan, function: u32) {
  planned.sites.prefetch_holder(function)
  planned.outlines.prefetch(function)
  planned.needs.functions().prefetch(function)
}

inline fn Schedule.prefetch_target(self, shape: u32) {
  prefetch_function(@plan, @plan.shapes[shape].callee)
  @queues.prefetch_second(shape)
}

inline fn Schedule.prefetch_site(self, id: SiteId) {
  @plan.sites.prefetch(id)
  prefetch_shape(@plan, @queues, @plan.outlines[id.caller].first_shape)
}

inline fn prefetch_shape(planned: Plan, waiting: Queues, shape: u32) {
  planned.shapes.prefetch(shape)
  waiting.prefetch(shape)
}

// `first` is the oldest site of a copy. What's fetched for all of a long one would be gone again
// before it was needed.
inline fn Schedule.prefetch_copies(self, first: SiteId) {
  for site in @plan.sites.copied_from(first).first_items(256) {
    if site.inner is none { prefetch_shape(@plan, @queues, site.shape) }
  }
}
