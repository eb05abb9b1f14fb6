// Chooses the calls to inline, best first.
//
// Calls of one shape differ only in their counts, so they wait in one queue, and only the first of
// each queue has a score. When a function grows, that's one new score for each shape of call to it,
// however many calls there are.
//
// A call's count falls when its function is copied. It keeps its old place in its queue, which can
// only be too good, and is moved back if it ever comes up as the best.

import ../counts { Count }
import ./plan { Plan, Shape, SiteId }
import ./queues { Queues, Waiting }
import ./ranking { Entry, Ranking, Savings, Score }

// What a call and its return are reckoned to cost, in instructions, beyond the work of a copy.
const call_overhead = 8

// An inlined call, with the bytes that it added and the allowance that was left before that.
pub data Step { site: SiteId, growth: Int, bytes_left: u32 }

pub data Choices { plan: Plan, steps: List<Step>, bytes_left: u32, scores_computed: Int }

type Schedule {
  plan: Plan,
  bytes_left: u32,
  steps: List<Step> = [],
  scores_computed: Int = 0,
  queues: Queues,
  ranking: Ranking,  // It has a slot for each shape.
}

// Inlines calls until none that's worth taking fits.
pub fn run(take initial: Plan, is_recursive: [Bool], allowance: u32) -> Choices {
  queues = Queues.new(initial, is_recursive)
  shape_count = initial.shapes.size
  var schedule = Schedule {
    plan: initial,
    bytes_left: allowance,
    queues,
    ranking: Ranking.new(shape_count),
  }

  for shape in 0..u32(shape_count) { schedule.rescore(shape) }
  while schedule.ranking.take_best() is some(Entry { slot, score }) {
    schedule.ranking.look_ahead(
      upcoming => prefetch(upcoming, schedule.plan, schedule.queues, schedule.bytes_left)
    )
    schedule.consider(slot, score)
  }

  Schedule { plan, steps, bytes_left, scores_computed, .. } = take schedule
  Choices { plan, steps, bytes_left, scores_computed }
}

// Starts to fetch what the next calls will need. Each loop reads what the last one asked for, so
// the waits for memory overlap.
fn prefetch(upcoming: [Entry], planned: Plan, waiting: Queues, bytes_left: u32) {
  outlines = planned.outlines
  for entry in upcoming {
    if entry.score.growth > bytes_left { continue }
    planned.sites.prefetch(entry.score.site.index)
    planned.shapes.prefetch(entry.slot)
    outlines.prefetch(entry.score.site.caller)
    waiting.prefetch(entry.slot)
  }

  for entry in upcoming {
    if entry.score.growth > bytes_left { continue }
    outlines.prefetch(planned.shapes[entry.slot].callee)
    waiting.prefetch_second(entry.slot)
    shape = outlines[entry.score.site.caller].first_shape
    planned.shapes.prefetch(shape)
    waiting.prefetch(shape)
  }

  for entry in upcoming {
    if entry.score.growth > bytes_left { continue }
    planned.sites.prefetch(outlines[planned.shapes[entry.slot].callee].newest.first)
  }
}

// Deals with the call that has the best score, which is the first in its shape's queue.
fn Schedule.consider(edit self, shape: u32, score: Score) {
  // It won't fit later either. Only a call that adds no bytes can shrink a function or give bytes
  // back, and those have all been dealt with, or this one wouldn't be the best.
  if score.growth > @bytes_left { return }

  site = @plan.sites[score.site.index]
  first = @queues.pop(shape)
  if first.count != site.count {
    _ = @enqueue(score.site)
  } else if @plan.has_registers_for(site) {
    @take_step(score)
  }

  // Functions never lose registers, so a call that lacks them is dropped for good.
  @rescore(shape)
}

fn Schedule.take_step(edit self, score: Score) {
  proved require score.growth <= @bytes_left

  @steps.push(Step { site: score.site, growth: score.growth, bytes_left: @bytes_left })
  @bytes_left = u32(@bytes_left - score.growth)

  caller = score.site.caller
  first_copied = @plan.sites.size
  @plan.inline_call(score.site)

  // The scores that can change are those of the copied calls, and of calls to the caller.
  for index in first_copied..@plan.sites.size {
    id = SiteId { caller, index: u32(index) }
    if @enqueue(id) { @rescore(@plan.sites[id.index].shape) }
  }

  if score.growth != 0 {
    for shape in @plan.outlines[caller].first_shape..@plan.outlines[caller].shapes_end {
      @rescore(shape)
    }
  }
}

// Puts a call in its queue, unless it's been inlined or its target is recursive. Returns whether
// it's now the first there.
fn Schedule.enqueue(edit self, id: SiteId) -> Bool {
  site = @plan.sites[id.index]
  if site.inner is not none { return false }
  @queues.push(site.shape, Waiting { count: site.count, site: id })
}

fn Schedule.rescore(edit self, shape: u32) { @ranking.set(shape, @score_first(shape)) }

// Scores the first call in a shape's queue, if there's one that's worth taking.
fn Schedule.score_first(edit self, id: u32) -> Score? {
  first = try @queues.first(id)
  @scores_computed += 1
  shape = @plan.shapes[id]
  growth = shape.growth
  if not is_worthwhile(first.count, growth) { return none }
  Score { savings: savings(shape, first.count), growth, site: first.site }
}

// The instructions that inlining a call is likely to save.
pub fn savings(shape: Shape, count: Count) -> Savings {
  i128(count) * (call_overhead + Int(shape.shared_count))
}

// No bytes are spent on a call that never runs.
pub fn is_worthwhile(count: Count, growth: Int) -> Bool { count > 0 or growth <= 0 }
