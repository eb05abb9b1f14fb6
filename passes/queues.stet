// A queue of waiting calls for each shape, with the most frequent first.
//
// The input's calls are sorted beforehand, on every core, so most calls leave a queue by moving an
// index. Only those that join later go through a heap.

part proofs/queues

import parallel
import ../counts { Count }
import ./plan { Plan }
import ./ranking
import ./sites { SiteId, Sites }
import ./stretches { Stretches }

pub data Waiting { count: Count, site: SiteId }

pub fn goes_first(a: Waiting, b: Waiting) -> Bool {
  (a.count > b.count) | ((a.count == b.count) & ranking.wins_tie(a.site, b.site))
}

// The calls behind `first` are those from `next` up to `end` in the sorted list, and the late ones.
// `end` is 0 only for a recursive shape, whose queue takes no calls.
type Queue { first: Waiting?, next: u32, end: u32, late: Heap<Waiting> = Heap() }

pub type Queues { queues: List<Queue>, sorted: List<Waiting> }
  claim every queue in @queues { queue.is_sound(@sorted) }

pub spec fn Queues.count(self) -> Int { @queues.size }

pub spec fn Queues.takes_calls(self, shape: u32) -> Bool {
  @queues.get(shape) is some(queue) and queue.end > 0
}

pub spec fn Queues.has(self, shape: u32, call: Waiting) -> Bool {
  @queues.get(shape) is some(queue) and queue.has(call, @sorted)
}

pub spec fn Queues.head(self, shape: u32) -> Waiting? { (try @queues.get(shape)).first }

// Whether they differ only in the calls that one shape has.
pub spec fn Queues.differ_only_in(self, other: Queues, changed: u32) -> Bool {
  @count() == other.count() and every shape: u32 {
    @takes_calls(shape) == other.takes_calls(shape)
      and if shape == changed {
        true
      } else {
        @head(shape) == other.head(shape)
          and every call: Waiting { @has(shape, call) == other.has(shape, call) }
      }
  }
}

// Whether they have exactly the input's calls whose targets aren't recursive.
pub spec fn Queues.are_initial(self, initial: Plan) -> Bool {
  @count() == initial.shapes.size and every shape: u32 {
    @takes_calls(shape) == (shape < initial.shapes.size and not initial.is_recursive_shape(shape))
      and every call: Waiting {
        @has(shape, call) == (@takes_calls(shape) and is_call_of(call, shape, initial))
      }
  }
}

// No call in a queue should go before its first.
pub proof fn first_is_best(all: Queues, shape: u32) {
  claim if all.head(shape) is some(first) { all.has(shape, first) and all.takes_calls(shape) }
  claim every call: Waiting {
    if all.has(shape, call) {
      all.head(shape) is some(first) and not goes_first(call, first)
    }
  }
}

// The queues of recursive shapes are left empty.
pub fn Queues.new(initial: Plan) -> Queues {
  proved require initial.is_initial()
  claim result.are_initial(initial)

  starts = initial.first_members
  sorted = sorted_calls(initial)
  queues = stretches.filled_by(initial.shapes.size, shape => {
    if initial.is_recursive[initial.shapes[shape].callee] {
      Queue { first: none, next: 0, end: 0 }
    } else {
      Queue { first: sorted[starts[shape]], next: starts[shape] + 1, end: starts[shape + 1] }
    }
  })

  prove every shape, queue in queues { queue.is_initial(sorted, shape, initial) } by {
    prove is_sorted_for(sorted, 0, shape, initial)
  }

  Queues { queues, sorted }
}

// Whether it's one of the input's calls, and has this shape.
pub spec fn is_call_of(call: Waiting, shape: Int, initial: Plan) -> Bool {
  initial.sites.own.get(initial.sites.call_of(call.site)) is some(site)
    and site.shape == shape
    and site.count == call.count
    and site.home == call.site
}

fn sorted_calls(initial: Plan) -> List<Waiting> {
  proved require initial.is_initial()
  claim every shape in 0..initial.shapes.size { is_sorted_for(result, 0, shape, initial) }

  starts = initial.first_members
  var sorted =
    List.filled(initial.members.size, Waiting { count: 0, site: SiteId { caller: 0, number: 0 } })
  Stretches { firsts, offsets } = stretches.by_starts(starts, stretches.usual_calls)
  parallel.parts(edit sorted, offsets, (number, edit part) => {
    invariant are_sorted_for(sorted[..offsets[number]], 0, 0, firsts[number], initial)

    sort_stretch(edit part, firsts[number], firsts[number + 1], offsets[number], initial)
    proof stretches_join(part, firsts[number], firsts[number + 1], offsets[number], initial)
  })

  sorted
}

// `part` is for the calls of the shapes from `first` up to `end`, and `offset` calls come before.
fn sort_stretch(edit part: [Waiting], first: Int, end: Int, offset: Int, initial: Plan) {
  proved require initial.is_initial()
  claim are_sorted_for(part, offset, first, end, initial)

  starts = initial.first_members
  for shape in first..end {
    sort_shape(edit part[starts[shape] - offset..starts[shape + 1] - offset], shape, initial)
  }
}

inline fn sort_shape(edit calls: [Waiting], shape: Int, initial: Plan) {
  proved require initial.is_initial(), 0 <= shape < initial.first_members.size - 1
  proved require calls.size == initial.first_members[shape + 1] - initial.first_members[shape]
  claim is_queue_for(calls, shape, initial)

  members = initial.members[initial.first_members[shape]..initial.first_members[shape + 1]]
  for nth, call in members {
    invariant every done in 0..nth { is_call_at(calls[done], members[done], initial) }

    calls[nth] = Waiting {
      count: initial.sites.own[call].count,
      site: initial.sites.id_of_call(call),
    }
  }

  sort_by_count(edit calls)
}

// The sort is stable, and the calls are already in the order that breaks ties.
inline fn sort_by_count(edit calls: [Waiting]) {
  proved require is_in_tie_order(calls)
  claim is_in_order(calls), every call: Waiting { calls.has(call) == (old calls).has(call) }

  if calls.size > 1 { calls.sort_by_int(call => -call.count) }
}

pub fn Queues.first(self, shape: u32) -> Waiting? { @queues[shape].first }

pub fn Queues.prefetch(self, shape: u32) { @queues.prefetch(shape) }

pub fn Queues.prefetch_second(self, shape: u32) {
  @sorted.prefetch(@queues[shape].next)
  @queues[shape].late.unordered().prefetch(0)
}

// A guess at the call that's this far behind the second in a queue.
pub fn Queues.ahead(self, shape: u32, distance: Size) -> read Waiting? {
  @sorted[..@queues[shape].end].get(@queues[shape].next + distance)
}

// Returns whether the call is now the first in its queue.
pub inline fn Queues.push(edit self, shape: u32, call: Waiting) -> Bool {
  claim @differ_only_in(old self, shape), result or @head(shape) == (old self).head(shape)
  claim every other: Waiting {
    @has(shape, other) == ((old self).has(shape, other) or (other == call and @takes_calls(shape)))
  }

  @queues[shape].push(call, proof_only(@sorted))
}

inline fn Queue.push(edit self, call: Waiting, sorted: ProofOnly<List<Waiting>>) -> Bool {
  proved require @is_sound(sorted)
  claim @is_sound(sorted), @end == old @end, result or @first == old @first
  claim every other: Waiting {
    @has(other, sorted) == ((old self).has(other, sorted) or (other == call and @end > 0))
  }

  if @end == 0 { return false }
  first = @first else {
    @first = call
    return true
  }

  is_first = goes_first(call, first)
  @late.push(if is_first { first } else { call }, goes_first)
  if is_first { @first = call }
  is_first
}

pub fn Queues.pop(edit self, shape: u32) -> Waiting {
  claim @differ_only_in(old self, shape), (old self).head(shape) == result
  claim every other: Waiting {
    other == result or @has(shape, other) == (old self).has(shape, other)
  }

  @queues[shape].pop(@sorted)
}

inline fn Queue.pop(edit self, sorted: [Waiting]) -> Waiting {
  proved require @is_sound(sorted)
  claim @is_sound(sorted), @end == old @end, old @first == result
  claim every other: Waiting {
    other == result or @has(other, sorted) == (old self).has(other, sorted)
  }

  first = @first else panic("a shape that has a score has a call waiting")
  if @next == @end or (@late.peek() is some(late) and goes_first(late, sorted[@next])) {
    @first = @late.pop(goes_first)
  } else {
    @first = sorted[@next]
    @next += 1
  }

  first
}

// Drops the calls that joined late and whose sites are gone, unless they're first. So no score
// changes. Returns how many of the late ones remain.
pub fn Queues.drop_freed(edit self, all: Sites) -> Int {
  claim @count() == (old self).count()
  claim every shape: u32 {
    @takes_calls(shape) == (old self).takes_calls(shape)
      and @head(shape) == (old self).head(shape)
      and every call: Waiting {
        @has(shape, call) == (old self).has(shape, call)
          or (not @has(shape, call) and all.at(call.site) is none)
      }
  }

  for edit queue in @queues { queue.drop_freed(all, proof_only(@sorted)) }
  @queues.sum(queue => queue.late.size)
}

inline fn Queue.drop_freed(edit self, all: Sites, sorted: ProofOnly<List<Waiting>>) {
  proved require @is_sound(sorted)
  claim @is_sound(sorted), @end == old @end, @first == old @first
  claim every call: Waiting {
    @has(call, sorted) == (old self).has(call, sorted)
      or (not @has(call, sorted) and all.at(call.site) is none)
  }

  @late.retain(call => all.get(call.site) is not none, goes_first)
  @late.shrink_to_fit()
}
