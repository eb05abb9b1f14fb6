// Chooses the calls to inline, best first.
//
// Calls of one shape differ only in their counts, so they wait in one queue, and only the first of
// each queue has a score. When a function grows, that's one new score for each shape of call to it,
// however many calls there are.
//
// A call's count falls when its function is copied. It keeps its old place in its queue, which can
// only be too good, and is moved back if it ever comes up as the best.
//
// Three parts keep side matters out of that story. misfits.stet deals with the calls that don't
// fit, litter.stet frees the sites that removed functions leave behind, and prefetching.stet asks
// for memory before it's needed.

part litter, misfits, prefetching, proofs/schedule

import ../bytecode { Place }
import ../counts { Count }
import ./plan { Plan }
import ./queues { Queues, Waiting }
import ./ranking { Entry, Ranking, Savings, Score }
import ./shapes { Shape }
import ./shelves { Shelved, Shelves }
import ./sites { Site, SiteId }

// What a call and its return are reckoned to cost, in instructions, beyond the work of a copy.
const call_overhead = 8

// An inlined call, with the bytes that it added to the module and the allowance that was left
// before that. It has what a decision needs of the site, which may be freed with its function.
pub data Step {
  site: SiteId,
  origin: Place,
  shape: u32,
  count: Count,
  growth: Int,
  bytes_left: u32,
  is_last: Bool,
}

pub data Choices { plan: Plan, steps: List<Step>, bytes_left: u32, scores_computed: Int }

type Schedule {
  plan: Plan,
  bytes_left: u32,
  steps: List<Step> = [],
  scores_computed: Int = 0,
  queues: Queues,
  ranking: Ranking,  // It has a slot for each shape.
  misfits: Misfits,
  litter: Litter,
}

// A call's score, if it's worth taking and fits. This looks only at the plan.
pub spec fn candidate(planned: Plan, bytes_left: u32, id: SiteId) -> Score? {
  site = try planned.sites.at(id)
  if not planned.is_open(site) { return none }
  Shape { callee, growth, omitted_count, .. } = planned.shapes[site.shape]
  cost = growth - planned.freed_by(callee)
  if cost > bytes_left or (site.count == 0 and cost > 0) { return none }
  Score { savings: site.count * (8 + omitted_count), growth, site: id }
}

// Whether it's the true score of a call that fits, and beats those of all the others that do.
spec fn is_best(score: Score, planned: Plan, bytes_left: u32) -> Bool {
  opaque
  candidate(planned, bytes_left, score.site) == score and every id: SiteId {
    if id != score.site and candidate(planned, bytes_left, id) is some(rival) { score.beats(rival) }
  }
}

// Inlines calls until none that's worth taking fits.
pub fn run(take initial: Plan, allowance: u32) -> Choices {
  proved require initial.is_initial()
  claim every id: SiteId { candidate(result.plan, result.bytes_left, id) is none }
  claim result.plan.growth() + result.bytes_left == (old initial).growth() + allowance
  claim result.plan.has_terms_of(old initial)
  claim never uses Plan.inline_call except [Schedule.take_step]

  queues = Queues.new(initial)
  shape_count = initial.shapes.size
  misfits = Misfits.new(initial)
  litter = Litter.new(initial, 0)
  var schedule = Schedule {
    plan: initial,
    bytes_left: allowance,
    queues,
    ranking: Ranking.new(shape_count),
    misfits,
    litter,
  }

  proof starts_queued(schedule.plan, schedule.queues)
  for shape in 0..u32(shape_count) {
    invariant every done: u32 { done >= shape or schedule.is_ranked(done) }

    schedule.rescore(shape)
  }

  while schedule.take_best() is some(best) {
    // Every call that can be inlined is waiting, and every queue's first is ranked or shelved.
    invariant schedule.is_sound(), every shape: u32 { schedule.is_ranked(shape) }

    // Each byte of the allowance is either in the plan's growth or still left.
    invariant schedule.budget() == (old initial).growth() + allowance

    schedule.take_turn(best)
  }

  proof nothing_is_left(schedule)
  Schedule { plan, steps, bytes_left, scores_computed, .. } = take schedule
  Choices { plan, steps, bytes_left, scores_computed }
}

// Takes the best score that fits out of the ranking, and sets aside any better ones.
inline fn Schedule.take_best(edit self) -> Entry? {
  proved require @is_sound(), every shape: u32 { @is_ranked(shape) }
  claim @is_sound()
  claim if result is some(best) {
    @has_come_up(best) and @exact_cost(best.slot) <= @bytes_left
  } else {
    every shape: u32 { @fitting_score(shape) is none }
  }

  @recall_misfit()
  loop {
    invariant @is_sound(), every shape: u32 { @is_ranked(shape) }
    invariant @has_shelves_covered()

    max_growth = @misfits.max_growth()
    best = try @ranking.take_best(
      shape => if @misfits.is_shelved(shape) {
        none
      } else {
        score_of(@plan, shape, @queues.first(shape), max_growth)
      },
      shape => prefetch_shape(@plan, @queues, shape),
    )

    proof shelves_are_no_better(self, best.score)
    if @fits(best.slot) { return best }
    @set_aside(best)
  }
}

inline fn Schedule.cost(self, shape: u32) -> Int { @plan.cost(@plan.shapes[shape]) }

inline fn Schedule.fits(self, shape: u32) -> Bool { @cost(shape) <= @bytes_left }

// Deals with the call that has the best score that fits, which is the first in its shape's queue.
fn Schedule.take_turn(edit self, best: Entry) {
  proved require @is_sound(), @has_come_up(best), @exact_cost(best.slot) <= @bytes_left
  claim @is_sound(), every shape: u32 { @is_ranked(shape) }
  claim @keeps_budget(old self)

  Entry { slot: shape, score } = best
  @prefetch_next_turns(shape)
  first = @queues.pop(shape)
  proof one_has_left(old self, self, best, first)
  if @plan.sites.get(score.site) is some(site) {
    if first.count != site.count {
      _ = @enqueue(score.site, site)
    } else if @plan.can_hold(score.site.caller, site) {
      if site.inner is not none { panic("a call that's been inlined was still in its queue") }
      proof first_of_all(old self, best, first)
      @take_step(score, site)
    }
  }

  // Functions never lose registers or come back, so a call that can't be held is dropped for good.
  prove every id: SiteId { is_waiting(@plan, @queues, id) }
  @rescore(shape)
}

inline fn Schedule.take_step(edit self, score: Score, site: Site) {
  // The call that's taken next is always the best scoring one that still fits.
  proved require is_best(score, @plan, @bytes_left), @plan.sites.at(score.site) == site
  proved require @is_consistent(),
    every id: SiteId { id == score.site or is_waiting(@plan, @queues, id) }
  claim @is_consistent(),
    @keeps_ranked(old self),
    every id: SiteId { is_waiting(@plan, @queues, id) }
  claim @keeps_budget(old self), @has_limits_of(old self)
  claim if has_no_free_call(old @plan) {
    has_no_free_call(@plan) and @bytes_left <= old @bytes_left
  }

  shape = @plan.shapes[site.shape]
  cost = @plan.cost(shape)
  is_last = @plan.has_last_call(shape.callee)
  @steps.push(Step {
    site: score.site,
    origin: site.origin,
    shape: site.shape,
    count: site.count,
    growth: cost,
    bytes_left: @bytes_left,
    is_last,
  })

  @bytes_left = u32(@bytes_left - cost)

  caller = score.site.caller
  first_copied = @plan.sites.next_id(caller)
  @plan.inline_call(score.site)
  proof inlining_keeps_queues(old @plan, @plan, @queues, score.site)
  proof inlining_frees_no_call(old @plan, @plan, score.site)

  // The scores that can change are those of the copied calls, and of calls to the caller.
  @enqueue_copies(first_copied)
  if score.growth != 0 { @rescore_calls_to(caller) }

  // If the target has one call left, that now costs less.
  if @plan.has_last_call(shape.callee) { @rescore_calls_to(shape.callee) }
  if is_last and site.count == 0 { @add_litter(shape.callee) }
}

// `first` is the oldest site of the copy.
inline fn Schedule.enqueue_copies(edit self, first: SiteId) {
  proved require @is_consistent(), are_waiting_before(@plan, @queues, first.caller, first.number)
  claim @is_consistent(),
    @keeps_ranked(old self),
    every id: SiteId { is_waiting(@plan, @queues, id) }
  claim @has_limits_of(old self)

  @prefetch_copies(first)
  for nth in 0..@plan.sites.copied_from(first).size {
    invariant are_waiting_before(@plan, @queues, first.caller, first.number + nth)

    site = @plan.sites.copied_from(first)[nth]
    if @enqueue(SiteId { ..first, number: u32(first.number + nth) }, site) { @rescore(site.shape) }
  }
}

inline fn Schedule.rescore_calls_to(edit self, function: u32) {
  claim @has_limits_of(old self), @keeps_ranked(old self)
  claim every shape: u32 {
    if @plan.shapes.get(shape)?.callee == function { @is_ranked(shape) }
  }

  first = @plan.outlines[function].first_shape
  for shape in first..@plan.outlines[function].shapes_end { @rescore(shape) }
}

// Puts a call in its queue, unless it's been inlined or its target is recursive. Returns whether
// it's now the first there.
inline fn Schedule.enqueue(edit self, id: SiteId, site: Site) -> Bool {
  proved require @is_consistent(), @plan.sites.at(id) == site
  claim @is_consistent(), is_waiting(@plan, @queues, id)
  claim every other: SiteId {
    if is_waiting(@plan, old @queues, other) { is_waiting(@plan, @queues, other) }
  }

  claim every shape: u32 {
    if (old self).is_ranked(shape) { @is_ranked(shape) or (result and shape == site.shape) }
  }

  if site.inner is not none { return false }
  @queues.push(site.shape, Waiting { count: site.count, site: id })
}

fn Schedule.rescore(edit self, shape: u32) {
  claim @has_limits_of(old self), @keeps_ranked(old self)
  claim @is_ranked(shape),
    @misfits.on_shelf(shape) is none,
    @misfits.differ_only_in(old @misfits, shape)

  first = @queues.first(shape)
  @scores_computed += Int(first is not none)
  @misfits.forget(shape)
  if score_of(@plan, shape, first, @misfits.max_growth()) is some(score) {
    @ranking.note(shape, score)
  }
}

// Scores the first call in a shape's queue, if there's one that's worth taking and might fit.
// A last call is ranked by its caller's growth, like any other.
inline fn score_of(planned: Plan, number: u32, first: Waiting?, max_growth: Int) -> Score? {
  call = try first
  shape = planned.shapes[number]
  if shape.growth > max_growth { return none }

  // This is `is_worthwhile`, but only looks up the cost if it matters. That often waits for memory.
  if call.count == 0 and planned.cost(shape) > 0 { return none }
  Score { savings: savings(shape, call.count), growth: shape.growth, site: call.site }
}

// The instructions that inlining a call is likely to save.
pub fn savings(shape: Shape, count: Count) -> Savings {
  i128(count) * (call_overhead + Int(shape.omitted_count))
}

// No bytes are spent on a call that never runs.
pub fn is_worthwhile(count: Count, growth: Int) -> Bool { count > 0 or growth <= 0 }
