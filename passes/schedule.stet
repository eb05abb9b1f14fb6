// Chooses the calls to inline, best first.
//
// Calls of one shape differ only in their counts, so they wait in one queue, and only the first of
// each queue has a score. When a function grows, that's one new score for each shape of call to it,
// however many calls there are.
//
// A call's count falls when its function is copied. It keeps its old place in its queue, which can
// only be too good, and is moved back if it ever comes up as the best.

import ../counts { Count }
import ./plan { Plan, SiteId }
import ./queues { Queues, Waiting }
import ./ranking { Entry, Ranking, Savings, Score }
import ./shapes { Shape }

// What a call and its return are reckoned to cost, in instructions, beyond the work of a copy.
const call_overhead = 8

// An inlined call, with the bytes that it added and the allowance that was left before that.
pub data Step { site: SiteId, growth: Int, bytes_left: u32 }

pub data Choices { plan: Plan, steps: List<Step>, bytes_left: u32, scores_computed: Int }

type Schedule {
  plan: Plan,
  bytes_left: u32,
  steps: List<Step> = [],
  scores_computed: Int = 0,
  queues: Queues,

  // Once a call that adds bytes has come up, a call that doesn't fit never will. Only a call that
  // adds none can shrink a function or give bytes back, and those have all been dealt with by then.
  max_growth: Int = Int.max_value(),

  ranking: Ranking,  // It has a slot for each shape.
}

// Inlines calls until none that's worth taking fits.
pub fn run(take initial: Plan, allowance: u32) -> Choices {
  proved require initial.is_initial()

  queues = Queues.new(initial)
  shape_count = initial.shapes.size
  var schedule = Schedule {
    plan: initial,
    bytes_left: allowance,
    queues,
    ranking: Ranking.new(shape_count),
  }

  for shape in 0..u32(shape_count) { schedule.rescore(shape) }
  while schedule.take_best() is some(Entry { slot, score }) {
    schedule.prefetch(slot)
    schedule.consider(slot, score)
    if score.growth > 0 { schedule.max_growth = schedule.bytes_left }
  }

  Schedule { plan, steps, bytes_left, scores_computed, .. } = take schedule
  Choices { plan, steps, bytes_left, scores_computed }
}

inline fn Schedule.take_best(edit self) -> Entry? {
  @ranking.take_best(
    shape => score_of(@plan.shapes[shape], @queues.first(shape), @max_growth),
    shape => prefetch_shape(@plan, @queues, shape),
  )
}

// Most of the time would otherwise go on waiting for memory. The calls that are likely to come soon
// are the ranking's next few, and those next in this shape's queue.
inline fn Schedule.prefetch(self, shape: u32) {
  if @ranking.ahead(16) is some(far) {
    @prefetch_site(far.score.site)
    @plan.outlines.prefetch(@plan.shapes[far.slot].callee)
    @queues.prefetch_second(far.slot)
  }

  if @ranking.ahead(8) is some(near) {
    @prefetch_caller(near.score.site)
    @plan.prefetch_sites(@plan.shapes[near.slot].callee)
  }

  if @queues.ahead(shape, 5) is some(far) { @prefetch_site(far.site) }
  if @queues.ahead(shape, 2) is some(near) { @prefetch_caller(near.site) }
}

inline fn Schedule.prefetch_site(self, id: SiteId) {
  @plan.sites.prefetch(id.index)
  @plan.outlines.prefetch(id.caller)
}

inline fn Schedule.prefetch_caller(self, id: SiteId) {
  prefetch_shape(@plan, @queues, @plan.outlines[id.caller].first_shape)
}

inline fn prefetch_shape(planned: Plan, waiting: Queues, shape: u32) {
  planned.shapes.prefetch(shape)
  waiting.prefetch(shape)
}

// Deals with the call that has the best score, which is the first in its shape's queue.
fn Schedule.consider(edit self, shape: u32, score: Score) {
  if score.growth > @bytes_left { return }

  site = @plan.sites[score.site.index]
  first = @queues.pop(shape)
  if first.count != site.count {
    _ = @enqueue(score.site)
  } else if @plan.has_registers_for(site) {
    @take_step(score)
  }

  // Functions never lose registers, so a call that lacks them is dropped for good.
  @rescore(shape)
}

fn Schedule.take_step(edit self, score: Score) {
  proved require score.growth <= @bytes_left

  @steps.push(Step { site: score.site, growth: score.growth, bytes_left: @bytes_left })
  @bytes_left = u32(@bytes_left - score.growth)

  caller = score.site.caller
  first_copied = @plan.sites.size
  @plan.inline_call(score.site)

  for site in @plan.sites[first_copied..] { prefetch_shape(@plan, @queues, site.shape) }

  // The scores that can change are those of the copied calls, and of calls to the caller.
  for index in first_copied..@plan.sites.size {
    id = SiteId { caller, index: u32(index) }
    if @enqueue(id) { @rescore(@plan.sites[id.index].shape) }
  }

  if score.growth != 0 {
    for shape in @plan.outlines[caller].first_shape..@plan.outlines[caller].shapes_end {
      @rescore(shape)
    }
  }
}

// Puts a call in its queue, unless it's been inlined or its target is recursive. Returns whether
// it's now the first there.
fn Schedule.enqueue(edit self, id: SiteId) -> Bool {
  site = @plan.sites[id.index]
  if site.inner is not none { return false }
  @queues.push(site.shape, Waiting { count: site.count, site: id })
}

fn Schedule.rescore(edit self, shape: u32) {
  first = @queues.first(shape)
  @scores_computed += Int(first is not none)
  if score_of(@plan.shapes[shape], first, @max_growth) is some(score) {
    @ranking.note(shape, score)
  }
}

// Scores the first call in a shape's queue, if there's one that's worth taking and might fit.
inline fn score_of(shape: Shape, first: Waiting?, max_growth: Int) -> Score? {
  call = try first
  if shape.growth > max_growth or not is_worthwhile(call.count, shape.growth) { return none }
  Score { savings: savings(shape, call.count), growth: shape.growth, site: call.site }
}

// The instructions that inlining a call is likely to save.
pub fn savings(shape: Shape, count: Count) -> Savings {
  i128(count) * (call_overhead + Int(shape.shared_count))
}

// No bytes are spent on a call that never runs.
pub fn is_worthwhile(count: Count, growth: Int) -> Bool { count > 0 or growth <= 0 }
