// Keeps the scores of calls that didn't fit, and finds the best of those that cost at most a given
// number of bytes. So freeing bytes doesn't mean going through all the calls that now fit.
//
// There's a shelf for each cost. The shelves form a search tree, in which each knows the best score
// that's on it or below it.

import ./ranking { Score }

pub data Shelved { slot: u32, cost: Int, score: Score }

fn goes_first(a: Shelved, b: Shelved) -> Bool { a.score.beats(b.score) }

// Each slot has at most one score. An old one stays in the tree, and is passed over if it comes up.
pub type Shelves {
  slots: List<Shelved?>,
  is_filled: List<Bool>,  // This is asked often, and is small enough to stay in the cache.
  tree: Tree = :empty,
  added: Int = 0,  // How many scores have been put in since the old ones were cleared out.
}

type Tree = empty | shelf(Shelf)

type Shelf {
  cost: Int,
  items: Heap<Shelved> = Heap(),
  cheaper: Tree = :empty,
  dearer: Tree = :empty,
  best: Shelved? = none,
}

pub fn Shelves.new(size: Size) -> Shelves {
  Shelves { slots: List.filled(size, none), is_filled: List.filled(size, false) }
}

pub fn Shelves.has(self, slot: u32) -> Bool { @is_filled.get(slot) == true }

// It replaces any score that the slot had.
pub fn Shelves.put(edit self, item: Shelved) {
  if @added > 2 * @slots.size { @purge() }
  @slots[item.slot] = item
  @is_filled[item.slot] = true
  _ = @tree.add(item)
  @added += 1
}

pub fn Shelves.remove(edit self, slot: u32) {
  if not @has(slot) { return }
  @slots[slot] = none
  @is_filled[slot] = false
}

// Removes the best score that costs no more than `limit`. `prefetch` is told of it beforehand.
pub inline fn Shelves.take_best(edit self, limit: Int, prefetch: fn(Shelved)) -> Shelved? {
  loop {
    best = try @tree.best_within(limit)
    @slots.prefetch(best.slot)
    prefetch(best)
    item = @tree.pop(best.cost)
    if @slots[item.slot] == item {
      @remove(item.slot)
      return item
    }
  }
}

fn Shelves.purge(edit self) {
  @tree = :empty
  @added = 0
  for each in @slots {
    if each is some(item) { _ = @tree.add(item) }
  }
}

inline fn better(a: Shelved?, b: Shelved?) -> Shelved? {
  first = a else return b
  second = b else return a
  if goes_first(second, first) { second } else { first }
}

fn Tree.best(self) -> Shelved? {
  if self is :shelf(top) { top.best } else { none }
}

fn Tree.best_within(self, limit: Int) -> Shelved? {
  :shelf(top) = self else return none
  if top.cost > limit { return top.cheaper.best_within(limit) }
  better(better(top.cheaper.best(), top.items.peek()), top.dearer.best_within(limit))
}

// The tree is for the costs from `low` to `high`. A cost's place in it is fixed, so it needs no
// balancing. It leans so that a cost is about twice as deep as it has bits. Returns whether the
// score is now the tree's best.
fn Tree.add(edit self, item: Shelved, low: Int = 1, high: Int = 1 << 40) -> Bool {
  require low <= item.cost <= high

  if self is :empty {
    self = :shelf(Shelf { cost: min((low + high) / 2, 2 * low) })
  }

  :shelf(top) = edit self else panic("it was just made")
  may_be_best = if item.cost < top.cost {
    top.cheaper.add(item, low, top.cost - 1)
  } else if item.cost > top.cost {
    top.dearer.add(item, top.cost + 1, high)
  } else {
    top.items.push(item, goes_first)
    true
  }

  if not may_be_best or (top.best is some(best) and not goes_first(item, best)) { return false }
  top.best = item
  true
}

// Removes the best score that has exactly this cost.
fn Tree.pop(edit self, cost: Int) -> Shelved {
  :shelf(top) = edit self else panic("a score's cost has a shelf")
  item = if cost < top.cost {
    top.cheaper.pop(cost)
  } else if cost > top.cost {
    top.dearer.pop(cost)
  } else {
    top.items.pop(goes_first) else panic("a score is on its shelf")
  }

  if top.best == item {
    top.best = better(better(top.cheaper.best(), top.items.peek()), top.dearer.best())
  }

  item
}
