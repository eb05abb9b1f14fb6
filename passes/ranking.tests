fn score(savings: Savings, growth: Growth, caller: u32 = 0, index: u32 = 0) -> Score {
  Score { savings, growth, site: SiteId { caller, index } }
}

test "the order of scores, from best to worst" {
  huge: Savings = (1 << 80) - 1
  scores = [
    score(5, 0),
    score(4, -6),
    score(0, 0),
    score(huge, 1),
    score(huge - 1, 1),  // Floats couldn't tell this from the last.
    score(10, 1),
    score(90, 10, 0, 5),
    score(9, 1, 1, 0),
    score(18, 2, 1, 1),
    score(1, (1 << 40) - 1),
  ]

  for i, a in scores {
    for j, b in scores { expect a.beats(b) == (i < j) }
  }
}

data Change { slot: u8, numbers: (u8, i8)? }

fn score_in(slot: Int, numbers: (u8, i8)?) -> Score? {
  (savings, growth) = try numbers
  score(savings, growth, u32(slot))
}

test "the best is the one that beats all the others" (
  initial: List<(u8, i8)?>,
  changes: List<Change>,
) {
  var scores = List.filled_by(initial.size, slot => score_in(slot, initial[slot]))
  var ranking = Ranking.new(scores)
  expect is_best(ranking, scores)
  if scores.is_empty() { return }

  for change in changes {
    slot = Int(change.slot) % scores.size
    scores[slot] = score_in(slot, change.numbers)
    ranking.set(u32(slot), scores[slot])
    expect is_best(ranking, scores)
  }
}

fn is_best(ranking: Ranking, scores: [Score?]) -> Bool {
  present = scores.filter_map(each => each)
  (slot, best) = ranking.best() else return present.is_empty()
  scores[slot] == best and present.all(other => other == best or best.beats(other))
}
