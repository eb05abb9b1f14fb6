// A queue of waiting calls for each shape, with the most frequent first.
//
// The input's calls are sorted beforehand, on every core, so most calls leave a queue by moving an
// index. Only those that join later go through a heap.

import parallel
import ../counts { Count }
import ./plan { Plan, SiteId }
import ./ranking
import ./stretches

pub data Waiting { count: Count, site: SiteId }

fn goes_first(a: Waiting, b: Waiting) -> Bool {
  (a.count > b.count) | ((a.count == b.count) & ranking.wins_tie(a.site, b.site))
}

// The calls behind `first` are those from `next` up to `end` in the sorted list, and the late ones.
// `end` is 0 only for a recursive shape, whose queue takes no calls.
type Queue { first: Waiting?, next: u32, end: u32, late: Heap<Waiting> = Heap() }

pub type Queues { queues: List<Queue>, sorted: List<Waiting> }

// Nothing has been inlined in the plan yet. The queues of recursive shapes are left empty.
pub fn Queues.new(initial: Plan) -> Queues {
  starts = initial.first_members
  var sorted =
    List.filled(initial.members.size, Waiting { count: 0, site: SiteId { caller: 0, index: 0 } })
  parts = stretches.of(initial.shapes.size, 4096, shape => starts[shape + 1] - starts[shape])
  parallel.parts(edit sorted, parts.offsets, (number, edit part) => {
    offset = parts.offsets[number]
    for nth, index in initial.members[offset..offset + part.size] {
      site = initial.sites[index]
      part[nth] = Waiting {
        count: site.count,
        site: SiteId { caller: site.origin.function, index },
      }
    }

    // The sort is stable, and the calls are already in the order that breaks ties.
    for shape in parts.firsts[number]..parts.firsts[number + 1] {
      edit calls = part[starts[shape] - offset..starts[shape + 1] - offset]
      if calls.size > 1 { calls.sort_by_int(call => -call.count) }
    }
  })

  queues = stretches.filled_by(initial.shapes.size, shape => {
    if initial.is_recursive[initial.shapes[shape].callee] {
      Queue { first: none, next: 0, end: 0 }
    } else {
      Queue { first: sorted[starts[shape]], next: starts[shape] + 1, end: starts[shape + 1] }
    }
  })

  Queues { queues, sorted }
}

pub fn Queues.first(self, shape: u32) -> Waiting? { @queues[shape].first }

pub fn Queues.prefetch(self, shape: u32) { @queues.prefetch(shape) }

pub fn Queues.prefetch_second(self, shape: u32) {
  @sorted.prefetch(@queues[shape].next)
  @queues[shape].late.unordered().prefetch(0)
}

// A guess at the call that's this far behind the second in a queue.
pub fn Queues.ahead(self, shape: u32, distance: Size) -> read Waiting? {
  @sorted[..@queues[shape].end].get(@queues[shape].next + distance)
}

// Returns whether the call is now the first in its queue.
pub fn Queues.push(edit self, shape: u32, call: Waiting) -> Bool {
  edit queue = @queues[shape]
  if queue.end == 0 { return false }
  first = queue.first else {
    queue.first = call
    return true
  }

  is_first = goes_first(call, first)
  queue.late.push(if is_first { first } else { call }, goes_first)
  if is_first { queue.first = call }
  is_first
}

pub fn Queues.pop(edit self, shape: u32) -> Waiting {
  edit queue = @queues[shape]
  first = queue.first else panic("a shape that has a score has a call waiting")
  if queue.next == queue.end
      or (queue.late.peek() is some(late) and goes_first(late, @sorted[queue.next])) {
    queue.first = queue.late.pop(goes_first)
  } else {
    queue.first = @sorted[queue.next]
    queue.next += 1
  }

  first
}
