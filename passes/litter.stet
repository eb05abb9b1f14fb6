// Frees the sites that chains of calls that never ran leave behind.
//
// Last calls that never ran all tie, so a chain of them may be taken from the bottom up, and each
// step then copies all the sites below it. Other last calls go by savings per byte, which joins
// small functions before large ones.

part of schedule

// The functions that were removed by calls that never ran, and how many copied sites they still
// have. Freeing those means going through every queue, so it waits until they're over the limit.
type Litter { functions: List<u32> = [], sites: Int = 0, limit: Int }

// `queued` is how many calls are left in the queues' heaps. Under 2 MB isn't worth freeing.
fn Litter.new(planned: Plan, queued: Int) -> Litter {
  Litter { limit: 65_536 + planned.sites.own.size + queued }
}

// Notes that a call that never ran has removed this function.
inline fn Schedule.add_litter(edit self, removed: u32) {
  proved require @is_consistent(), every id: SiteId { is_waiting(@plan, @queues, id) }

  @litter.functions.push(removed)
  @litter.sites += @plan.sites.copied_in(removed).size
  if @litter.sites > @litter.limit { @free_litter() }
}

fn Schedule.free_litter(edit self) {
  proved require @is_consistent(), every id: SiteId { is_waiting(@plan, @queues, id) }
  claim @is_consistent(), every id: SiteId { is_waiting(@plan, @queues, id) }
  claim @keeps_ranked(old self), @keeps_budget(old self), @has_limits_of(old self)

  @plan.free_sites(@litter.functions)
  queued = @queues.drop_freed(@plan.sites)
  @litter = Litter.new(@plan, queued)
}
