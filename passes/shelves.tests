import random
import ./sites { SiteId }

fn shelved(slot: u32, cost: Int, savings: u8) -> Shelved {
  site = SiteId { caller: 0, number: slot }
  Shelved { slot, cost, score: Score { savings, growth: 10, site } }
}

fn Tree.size(self) -> Int {
  if self is :shelf(top) { top.items.size + top.cheaper.size() + top.dearer.size() } else { 0 }
}

fn Tree.depth(self) -> Int {
  if self is :shelf(top) { 1 + max(top.cheaper.depth(), top.dearer.depth()) } else { 0 }
}

test "it takes the score that a search of every slot does" (seed: u32) {
  var rng = random.new(seed)
  size = rng.between(1, 30)
  highest = [3, 40, 1 << 40][rng.below(3)]
  var shelves = Shelves.new(size), model = List<Shelved?>.filled(size, none)
  for _ in 0..300 {
    slot = u32(rng.below(size))
    match rng.below(6) {
      0 => {
        shelves.remove(slot)
        model[slot] = none
      }
      1 | 2 => {
        limit = rng.between(0, highest)
        fitting = model.filter_map(each => each).filter(each => each.cost <= limit)
        best = fitting.min_by(each => (-Int(each.score.savings), each.slot))
        expect shelves.take_best(limit, _ => {}) == best
        if best is some(taken) { model[taken.slot] = none }
      }
      else => {
        item = shelved(slot, rng.between(1, highest), u8(rng.below(5)))
        shelves.put(item)
        model[slot] = item
      }
    }

    expect shelves.has(slot) == (model[slot] is not none)
  }
}

test "old scores don't pile up" {
  var shelves = Shelves.new(10)
  for cost in 1..1000 { shelves.put(shelved(u32(cost % 10), cost, 1)) }
  expect shelves.tree.size() <= 31
}

test "the tree is shallow, whatever order the costs come in" {
  var shelves = Shelves.new(1024)
  is_rising = each(true, false)
  for slot in 0..1024 {
    shelves.put(shelved(u32(slot), if is_rising { 1 + slot } else { 1024 - slot }, 1))
  }

  expect shelves.tree.depth() <= 20
}
