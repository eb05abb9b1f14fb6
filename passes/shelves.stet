// Keeps the scores of calls that didn't fit, and finds the best of those that cost at most a given
// number of bytes. So freeing bytes doesn't mean going through all the calls that now fit.
//
// There's a shelf for each cost. The shelves form a search tree, in which each knows the best score
// that's on it or below it.

part proofs/shelves

import ./ranking { Score }

pub data Shelved { slot: u32, cost: Int, score: Score }

fn goes_first(a: Shelved, b: Shelved) -> Bool { a.score.beats(b.score) }

// Each slot has at most one score. An old one stays in the tree, and is passed over if it comes up.
pub type Shelves {
  slots: List<Shelved?>,
  is_filled: List<Bool>,  // This is asked often, and is small enough to stay in the cache.
  tree: Tree = :empty,
  added: Int = 0,  // How many scores have been put in since the old ones were cleared out.
}
  claim @is_filled.size == @slots.size
  claim every slot, each in @slots {
    @is_filled[slot] == (each is not none)
      and if each is some(item) { item.slot == slot and @tree.has(item) } else { true }
  }

type Tree = empty | shelf(Shelf)

type Shelf {
  cost: Int,
  items: Heap<Shelved> = Heap(),
  cheaper: Tree = :empty,
  dearer: Tree = :empty,
  best: Shelved? = none,
}
  claim is_heap(@items.items(), goes_first), every item in @items.items() { item.cost == @cost }
  claim every item: Shelved {
    if @cheaper.has(item) { item.cost < @cost }
  }
  claim every item: Shelved {
    if @dearer.has(item) { item.cost > @cost }
  }
  claim if @best is some(best) {
    @items.items().has(best) or @cheaper.has(best) or @dearer.has(best)
  }
  claim every item: Shelved {
    if @items.items().has(item) or @cheaper.has(item) or @dearer.has(item) {
      is_behind(item, @best)
    }
  }

pub spec fn Shelves.slot_count(self) -> Int { @slots.size }

pub spec fn Shelves.get(self, slot: u32) -> Shelved? { try @slots.get(slot) }

pub spec fn Shelves.differ_only_in(self, other: Shelves, changed: u32) -> Bool {
  @slot_count() == other.slot_count()
    and every slot: u32 { slot == changed or @get(slot) == other.get(slot) }
}

pub fn Shelves.new(size: Size) -> Shelves {
  claim result.slot_count() == size, every slot: u32 { result.get(slot) is none }

  Shelves { slots: List.filled(size, none), is_filled: List.filled(size, false) }
}

pub fn Shelves.has(self, slot: u32) -> Bool {
  claim result == (@get(slot) is not none)

  @is_filled.get(slot) == true
}

// It replaces any score that the slot had.
pub fn Shelves.put(edit self, item: Shelved) {
  claim @get(item.slot) == item, @differ_only_in(old self, item.slot)

  if @added > 2 * @slots.size { @purge() }
  @slots[item.slot] = item
  @is_filled[item.slot] = true
  _ = @tree.add(item)
  @added += 1
}

pub fn Shelves.remove(edit self, slot: u32) {
  claim @get(slot) is none, @differ_only_in(old self, slot)

  if not @has(slot) { return }
  @slots[slot] = none
  @is_filled[slot] = false
}

// Removes the best score that costs no more than `limit`. `prefetch` is told of it beforehand.
pub inline fn Shelves.take_best(edit self, limit: Int, prefetch: fn(Shelved)) -> Shelved? {
  claim if result is some(best) {
    @get(best.slot) is none
      and @differ_only_in(old self, best.slot)
      and (old self).get(best.slot) == best
  } else {
    @slots == old @slots
  }

  claim every slot: u32 {
    if (old self).get(slot) is some(item) and item.cost <= limit {
      result is some(best) and not item.score.beats(best.score)
    }
  }

  loop {
    best = try @tree.best_within(limit)
    @slots.prefetch(best.slot)
    prefetch(best)
    spec before = @tree
    item = @tree.pop(best.cost)
    prove every other: Shelved {
      if before.has(other) and other.cost <= limit { is_behind(other, item) }
    } by {
      stays_behind(other, best, item)
    }

    if @slots[item.slot] == item {
      @slots[item.slot] = none
      @is_filled[item.slot] = false
      return item
    }
  }
}

fn Shelves.purge(edit self) {
  var tree = Tree.empty
  for each in @slots {
    if each is some(item) { _ = tree.add(item) }
  }

  @tree = tree
  @added = 0
}

inline fn better(a: Shelved?, b: Shelved?) -> Shelved? {
  claim result == a or result == b
  claim every item: Shelved {
    if is_behind(item, a) or is_behind(item, b) { is_behind(item, result) }
  } by {
    // Neither of them beats the result, so nothing that's behind either does.
    stays_behind(item, a, result)
    stays_behind(item, b, result)
  }

  first = a else return b
  second = b else return a
  if goes_first(second, first) { second } else { first }
}

fn Tree.best(self) -> Shelved? {
  if self is :shelf(top) { top.best } else { none }
}

fn Tree.best_within(self, limit: Int) -> Shelved? {
  claim if result is some(best) { @has(best) and best.cost <= limit }
  claim every item: Shelved {
    if @has(item) and item.cost <= limit { is_behind(item, result) }
  }

  :shelf(top) = self else return none
  proof is_an_order(top.items.items())
  if top.cost > limit { return top.cheaper.best_within(limit) }
  better(better(top.cheaper.best(), top.items.peek()), top.dearer.best_within(limit))
}

// The tree is for the costs from `low` to `high`. A cost's place in it is fixed, so it needs no
// balancing. It leans so that a cost is about twice as deep as it has bits. Returns whether the
// score is now the tree's best.
fn Tree.add(edit self, item: Shelved, low: Int = 1, high: Int = 1 << 40) -> Bool {
  require low <= item.cost <= high
  claim every other: Shelved { @has(other) == (other == item or (old self).has(other)) }
  claim result or is_behind(item, (old self).best())

  if self is :empty {
    self = :shelf(Shelf { cost: min((low + high) / 2, 2 * low) })
  }

  :shelf(top) = edit self else panic("it was just made")
  proof is_an_order(top.items.items() + [item])

  // A score that isn't the best on its own side isn't the best here.
  proof stays_behind(item, top.cheaper.best(), top.best)
  proof stays_behind(item, top.dearer.best(), top.best)
  prove every other: Shelved {
    if is_behind(other, top.best) and not is_behind(item, top.best) { is_behind(other, item) }
  }

  may_be_best = if item.cost < top.cost {
    // allow(may-not-terminate): Each shelf's cost is in its range, so the range gets smaller.
    top.cheaper.add(item, low, top.cost - 1)
  } else if item.cost > top.cost {
    top.dearer.add(item, top.cost + 1, high)
  } else {
    top.items.push(item, goes_first)
    true
  }

  if not may_be_best or (top.best is some(best) and not goes_first(item, best)) { return false }
  top.best = item
  true
}

// Removes the best score that has exactly this cost.
fn Tree.pop(edit self, cost: Int) -> Shelved {
  claim (old self).has(result), result.cost == cost
  claim every other: Shelved {
    if @has(other) { (old self).has(other) }
  }

  claim every other: Shelved {
    if (old self).has(other) {
      (other == result or @has(other)) and (other.cost != cost or is_behind(other, result))
    }
  }

  :shelf(top) = edit self else panic("a score's cost has a shelf")
  proof is_an_order(top.items.items())
  item = if cost < top.cost {
    top.cheaper.pop(cost)
  } else if cost > top.cost {
    top.dearer.pop(cost)
  } else {
    top.items.pop(goes_first) else panic("a score is on its shelf")
  }

  if top.best == item {
    proof best_is_best(top.cheaper)
    proof best_is_best(top.dearer)
    proof is_an_order(top.items.items())
    top.best = better(better(top.cheaper.best(), top.items.peek()), top.dearer.best())
  }

  item
}
