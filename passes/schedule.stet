// Chooses the calls to inline, best first.
//
// Calls of one shape differ only in their counts, so they wait in one queue, and only the first of
// each queue has a score. When a function grows, that's one new score for each shape of call to it,
// however many calls there are.
//
// A call's count falls when its function is copied. It keeps its old place in its queue, which can
// only be too good, and is moved back if it ever comes up as the best.

import ../counts { Count }
import ./plan { Plan, Shape, SiteId }
import ./ranking { Ranking, Savings, Score }

// What a call and its return are reckoned to cost, in instructions, beyond the work of a copy.
const call_overhead = 8

type Waiting { count: Count, site: SiteId }

fn goes_first(a: Waiting, b: Waiting) -> Bool {
  a.count > b.count or (a.count == b.count and ranking.wins_tie(a.site, b.site))
}

// An inlined call, with its score and the allowance that was left when it was taken.
pub data Step { score: Score, bytes_left: u32 }

pub type Schedule {
  pub readonly plan: Plan,
  pub readonly is_recursive: List<Bool>,
  pub readonly bytes_left: u32,
  pub readonly steps: List<Step> = [],
  pub readonly scores_computed: Int = 0,
  queues: List<Heap<Waiting>>,  // For each shape.
  ranking: Ranking,             // It has a slot for each shape.
}

// Inlines calls until none that's worth taking fits.
pub fn run(take initial: Plan, take is_recursive: List<Bool>, allowance: u32) -> Schedule {
  queues = List.filled_by(initial.shapes.size, _ => Heap<Waiting>())
  var schedule = Schedule {
    plan: initial,
    is_recursive,
    bytes_left: allowance,
    queues,
    ranking: Ranking.new([]),
  }

  for caller in 0..schedule.plan.outlines.size {
    for index in 0..schedule.plan.outlines[caller].sites.size {
      _ = schedule.enqueue(SiteId { caller: u32(caller), index: u32(index) })
    }
  }

  schedule.ranking =
    Ranking.new(List.filled_by(schedule.queues.size, shape => schedule.score_first(u32(shape))))
  while schedule.ranking.best() is some((shape, score)) { schedule.consider(shape, score) }
  schedule
}

// Deals with the call that has the best score, which is the first in its shape's queue.
fn Schedule.consider(edit self, shape: u32, score: Score) {
  // It won't fit later either. Only a call that adds no bytes can shrink a function or give bytes
  // back, and those have all been dealt with, or this one wouldn't be the best.
  if score.growth > @bytes_left {
    @ranking.set(shape, none)
    return
  }

  site = @plan.site(score.site)
  first = @queues[shape].pop(goes_first) else panic("a shape that has a score has a call waiting")
  if first.count != site.count {
    _ = @enqueue(score.site)
  } else if @plan.has_registers_for(site) {
    @take_step(score)
  }

  // Functions never lose registers, so a call that lacks them is dropped for good.
  @rescore(shape)
}

fn Schedule.take_step(edit self, score: Score) {
  proved require score.growth <= @bytes_left

  @steps.push(Step { score, bytes_left: @bytes_left })
  @bytes_left = u32(@bytes_left - score.growth)

  caller = score.site.caller
  first_copied = @plan.outlines[caller].sites.size
  @plan.inline_call(score.site)

  // The scores that can change are those of the copied calls, and of calls to the caller.
  for index in first_copied..@plan.outlines[caller].sites.size {
    id = SiteId { caller, index: u32(index) }
    if @enqueue(id) { @rescore(@plan.site(id).shape) }
  }

  if score.growth != 0 {
    for at in 0..@plan.outlines[caller].shapes.size { @rescore(@plan.outlines[caller].shapes[at]) }
  }
}

// Puts a call in its queue, unless it's been inlined or its target is recursive. Returns whether
// it's now the first there.
fn Schedule.enqueue(edit self, id: SiteId) -> Bool {
  site = @plan.site(id)
  if site.inner is not none or @is_recursive[@plan.shapes[site.shape].callee] { return false }
  edit queue = @queues[site.shape]
  queue.push(Waiting { count: site.count, site: id }, goes_first)
  queue.peek()?.site == id
}

fn Schedule.rescore(edit self, shape: u32) { @ranking.set(shape, @score_first(shape)) }

// Scores the first call in a shape's queue, if there's one that's worth taking.
fn Schedule.score_first(edit self, id: u32) -> Score? {
  first = try @queues[id].peek()
  @scores_computed += 1
  shape = @plan.shapes[id]
  growth = @plan.growth(shape)
  if not is_worthwhile(first.count, growth) { return none }
  Score { savings: savings(shape, first.count), growth, site: first.site }
}

// The instructions that inlining a call is likely to save.
pub fn savings(shape: Shape, count: Count) -> Savings {
  i128(count) * (call_overhead + Int(shape.shared_count))
}

// No bytes are spent on a call that never runs.
pub fn is_worthwhile(count: Count, growth: Int) -> Bool { count > 0 or growth <= 0 }
