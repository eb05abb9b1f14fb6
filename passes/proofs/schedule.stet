// Why the call that comes up is the best. Each call that can be inlined waits in its shape's queue,
// with a count that's at least its true one, and the first of each queue is in the ranking or
// on a shelf. No shelved score that fits is better than all those in the ranking that do.

part of schedule

spec fn Schedule.is_sound(self) -> Bool {
  @is_consistent()
    and (every id: SiteId { is_waiting(@plan, @queues, id) })
    // A call that's dropped for being over `max_growth` doesn't fit, and nothing can make room.
    and @bytes_left <= @misfits.max_growth()
    and (@misfits.max_growth() == Int.max_value() or has_no_free_call(@plan))
}

spec fn Schedule.is_consistent(self) -> Bool {
  @ranking.slot_count() == @queues.count() == @plan.shapes.size
    and are_queues_of(@plan, @queues)
    and (@misfits is :shelved(_)) == @plan.needs.has_list()
}

spec fn Schedule.has_limits_of(self, before: Schedule) -> Bool {
  @ranking.slot_count() == before.ranking.slot_count() and @misfits.have_limits_of(before.misfits)
}

// Whether they're dealt with in the same way, with as many slots or the same limit on growth.
spec fn Misfits.have_limits_of(self, other: Misfits) -> Bool {
  match self {
    :dropped(growth) => other is :dropped(was) and growth == was
    :shelved(shelves) => other is :shelved(was) and shelves.slot_count() == was.slot_count()
  }
}

spec fn Misfits.on_shelf(self, shape: u32) -> Shelved? {
  if self is :shelved(shelves) { shelves.get(shape) } else { none }
}

spec fn Misfits.differ_only_in(self, other: Misfits, changed: u32) -> Bool {
  @have_limits_of(other) and every shape: u32 {
    shape == changed or @on_shelf(shape) == other.on_shelf(shape)
  }
}

spec fn are_queues_of(planned: Plan, waiting: Queues) -> Bool {
  opaque
  every shape: u32 {
    waiting.takes_calls(shape)
        == (shape < planned.shapes.size and not planned.is_recursive_shape(shape))
      and every call: Waiting {
        if waiting.has(shape, call) { is_or_was_of_shape(planned, call.site, shape) }
      }
  }
}

// A removed function's site may have been freed, and no other will ever have its id.
spec fn is_or_was_of_shape(planned: Plan, id: SiteId, shape: u32) -> Bool {
  site = planned.sites.at(id) else return planned.needs.drops(id.caller)
  site.shape == shape
}

// It's also true of a call that has no need to wait.
spec fn is_waiting(planned: Plan, waiting: Queues, id: SiteId) -> Bool {
  opaque
  site = planned.sites.at(id) else return true
  not planned.is_open(site) or any call: Waiting {
    waiting.has(site.shape, call) and call.site == id and call.count >= site.count
  }
}

// Whether all are waiting, apart from the caller's sites from this number on.
spec fn are_waiting_before(planned: Plan, waiting: Queues, caller: u32, number: Int) -> Bool {
  every id: SiteId {
    (id.caller == caller and id.number >= number) or is_waiting(planned, waiting, id)
  }
}

spec fn is_free(planned: Plan, id: SiteId) -> Bool {
  planned.sites.at(id) is some(site)
    and planned.is_open(site)
    and planned.shapes[site.shape].growth <= 0
}

spec fn has_no_free_call(planned: Plan) -> Bool {
  opaque
  not planned.needs.has_list() and every id: SiteId { not is_free(planned, id) }
}

spec fn Schedule.exact_cost(self, shape: u32) -> Int {
  found = @plan.shapes.get(shape) else return 0
  found.growth - @plan.freed_by(found.callee)
}

spec fn Schedule.fitting_score(self, shape: u32) -> Score? {
  if @exact_cost(shape) <= @bytes_left { @score(shape) } else { none }
}

// Whether each shelved score that fits has one in the ranking that fits too, and is no worse.
spec fn Schedule.has_shelves_covered(self) -> Bool {
  every shape: u32 {
    if @misfits.on_shelf(shape) is not none and @fitting_score(shape) is some(score) {
      any other: u32 {
        @misfits.on_shelf(other) is none
          and @fitting_score(other) is some(rival)
          and not score.beats(rival)
      }
    }
  }
}

spec fn Schedule.score(self, shape: u32) -> Score? {
  if shape >= @plan.shapes.size { return none }
  score_of(@plan, shape, @queues.head(shape), @misfits.max_growth())
}

spec fn Schedule.is_ranked(self, shape: u32) -> Bool {
  score = @score(shape) else return true
  item = @misfits.on_shelf(shape) else return @ranking.holds(shape, score)
  item.score == score and item.cost <= @exact_cost(shape)
}

spec fn Schedule.keeps_ranked(self, before: Schedule) -> Bool {
  every shape: u32 {
    if before.is_ranked(shape) { @is_ranked(shape) }
  }
}

// The bytes that are spent, and those that are left.
spec fn Schedule.budget(self) -> Int { @plan.growth() + @bytes_left }

spec fn Schedule.keeps_budget(self, before: Schedule) -> Bool {
  @budget() == before.budget() and @plan.has_terms_of(before.plan)
}

spec fn Schedule.has_come_up(self, best: Entry) -> Bool {
  @score(best.slot) == best.score
    and (every shape: u32 { shape == best.slot or @is_ranked(shape) })
    and every shape: u32 {
      if @fitting_score(shape) is some(other) { not other.beats(best.score) }
    }
}

proof fn starts_queued(initial: Plan, waiting: Queues) {
  require initial.is_initial(), waiting.are_initial(initial)
  claim are_queues_of(initial, waiting)
  claim every id: SiteId { is_waiting(initial, waiting, id) } by {
    if initial.sites.at(id) is some(site) and initial.is_open(site) {
      prove waiting.has(site.shape, Waiting { count: site.count, site: id })
    }
  }
}

// No call beats the score that stands for its queue.
proof fn is_stood_for(schedule: Schedule, id: SiteId) {
  require schedule.is_sound()
  claim if candidate(schedule.plan, schedule.bytes_left, id) is some(own) {
    schedule.plan.sites.at(id) is some(site)
      and schedule.fitting_score(site.shape) is some(first)
      and not own.beats(first)
  }
}

proof fn shelves_are_no_better(schedule: Schedule, best: Score) {
  require schedule.has_shelves_covered()
  require every shape: u32 {
    if schedule.misfits.on_shelf(shape) is none and schedule.fitting_score(shape) is some(score) {
      not score.beats(best)
    }
  }

  claim every shape: u32 {
    if schedule.fitting_score(shape) is some(score) { not score.beats(best) }
  } by {
    if schedule.fitting_score(shape) is some(score) {
      prove every other: u32 {
        if schedule.fitting_score(other) is some(rival) {
          score.beats(rival) or rival.beats(best) or not score.beats(best)
        }
      } by {
        if schedule.fitting_score(other) is some(rival) { ranking.no_better(score, rival, best) }
      }
    }
  }
}

proof fn nothing_is_left(schedule: Schedule) {
  require schedule.is_sound(), every shape: u32 { schedule.fitting_score(shape) is none }
  claim every id: SiteId { candidate(schedule.plan, schedule.bytes_left, id) is none }
}

proof fn is_unbeaten(schedule: Schedule, best: Entry, id: SiteId) {
  require schedule.is_sound(), schedule.has_come_up(best)
  claim if candidate(schedule.plan, schedule.bytes_left, id) is some(rival) {
    not rival.beats(best.score)
  } by {
    is_stood_for(schedule, id)
  }
}

proof fn free_calls_come_first(schedule: Schedule, best: Entry) {
  require schedule.is_sound(), schedule.has_come_up(best), best.score.growth > 0
  require not schedule.plan.needs.has_list()
  claim has_no_free_call(schedule.plan)

  planned = schedule.plan

  // A call that added no bytes would fit, and would beat the one that came up.
  prove every id: SiteId { not is_free(planned, id) }
}

proof fn first_of_all(schedule: Schedule, best: Entry, first: Waiting) {
  require schedule.is_sound(), schedule.has_come_up(best), schedule.queues.head(best.slot) == first
  require schedule.plan.sites.at(best.score.site) is some(site)
    and site.inner is none
    and site.count == first.count
    and schedule.plan.can_hold(best.score.site.caller, site)
  require schedule.exact_cost(best.slot) <= schedule.bytes_left
  claim is_best(best.score, schedule.plan, schedule.bytes_left)

  queues.first_is_best(schedule.queues, best.slot)
  prove every id: SiteId {
    if id != best.score.site and candidate(schedule.plan, schedule.bytes_left, id) is some(rival) {
      best.score.beats(rival)
    }
  } by {
    is_unbeaten(schedule, best, id)
  }
}

proof fn one_has_left(before: Schedule, after: Schedule, best: Entry, first: Waiting) {
  require before.is_sound(), before.has_come_up(best), before.queues.head(best.slot) == first
  require identical(after, Schedule { ..before, queues: after.queues })
  require after.queues.differ_only_in(before.queues, best.slot)
  require every other: Waiting {
    other == first or after.queues.has(best.slot, other) == before.queues.has(best.slot, other)
  }

  claim after.is_consistent(), is_or_was_of_shape(after.plan, best.score.site, best.slot)
  claim every id: SiteId {
    id == best.score.site or is_waiting(after.plan, after.queues, id)
  }

  claim every shape: u32 { shape == best.slot or after.is_ranked(shape) }
}

proof fn inlining_keeps_queues(before: Plan, after: Plan, waiting: Queues, inlined: SiteId) {
  require after.follows_from(before, inlined),
    after.is_recursive == before.is_recursive,
    after.has_terms_of(before),
    before.can_inline(inlined)
  require are_queues_of(before, waiting),
    every id: SiteId { id == inlined or is_waiting(before, waiting, id) }
  claim are_queues_of(after, waiting)
  claim are_waiting_before(after, waiting, inlined.caller, before.sites.size_of(inlined.caller))
}

// A copied call can only be inlined if its original can, and it adds the same bytes. The stack
// limit can't have stopped the original, since a function that's copied isn't recursive.
proof fn inlining_frees_no_call(before: Plan, after: Plan, inlined: SiteId) {
  require after.follows_from(before, inlined),
    after.is_recursive == before.is_recursive,
    after.has_terms_of(before),
    before.can_inline(inlined)
  claim if has_no_free_call(before) { has_no_free_call(after) }
}
