// What each shelf keeps true.

part of shelves

spec fn Tree.has(self, item: Shelved) -> Bool {
  :shelf(top) = self else return false
  top.items.items().has(item) or top.cheaper.has(item) or top.dearer.has(item)
}

// Whether there's a `best`, and the item doesn't beat it.
spec fn is_behind(item: Shelved, best: Shelved?) -> Bool {
  best is some(first) and not goes_first(item, first)
}

proof fn is_an_order(items: [Shelved]) { claim is_strict_weak_order(items, goes_first) }

proof fn stays_behind(item: Shelved, middle: Shelved?, best: Shelved?) {
  claim if is_behind(item, middle) and middle is some(between) and is_behind(between, best) {
    is_behind(item, best)
  }

  if middle is some(between) and best is some(first) {
    ranking.no_better(item.score, between.score, first.score)
  }
}

proof fn best_is_best(tree: Tree) {
  claim if tree.best() is some(best) { tree.has(best) }
  claim every item: Shelved {
    if tree.has(item) { is_behind(item, tree.best()) }
  }
}
