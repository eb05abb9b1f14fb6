import random { Rng }

fn score(savings: Savings, growth: Growth, caller: u32 = 0, number: u32 = 0) -> Score {
  Score { savings, growth, site: SiteId { caller, number } }
}

test "the order of scores, from best to worst" {
  huge: Savings = (1 << 80) - 1
  scores = [
    score(5, 0),
    score(4, -6),
    score(0, 0),
    score(huge, 1),
    score(huge - 1, 1),  // Floats couldn't tell this from the last.
    score(10, 1),
    score(90, 10, 0, 5),
    score(9, 1, 1, 0),
    score(18, 2, 1, 1),
    score(1, (1 << 40) - 1),
  ]

  for i, a in scores {
    for j, b in scores { expect a.beats(b) == (i < j) }
  }
}

data Change { slot: u8, numbers: (u8, i8)? }

fn score_in(slot: Int, numbers: (u8, i8)?) -> Score? {
  (savings, growth) = try numbers
  score(savings, growth, u32(slot))
}

test "the best is the one that beats all the others" (
  initial: List<(u8, i8)?>,
  changes: List<Change>,
) {
  var scores = List.filled_by(initial.size, slot => score_in(slot, initial[slot]))
  var ranking = Ranking.new(scores.size)
  for slot, each in scores { ranking.note_any(slot, each) }
  expect_best(edit ranking, scores)
  if scores.is_empty() { return }

  for change in changes {
    slot = Int(change.slot) % scores.size
    scores[slot] = score_in(slot, change.numbers)
    ranking.note_any(slot, scores[slot])
    expect_best(edit ranking, scores)
  }
}

fn Ranking.note_any(edit self, slot: Int, new: Score?) {
  if new is some(given) { @note(u32(slot), given) }
}

// It puts the best back afterward.
fn expect_best(edit ranking: Ranking, scores: [Score?]) {
  present = scores.filter_map(each => each)
  Entry { slot, score: best } = ranking.take_best(at => scores[at], _ => {}) else {
    expect present.is_empty()
    return
  }

  expect scores[slot] == best and present.all(other => other == best or best.beats(other))
  ranking.note(slot, best)
}

// Small numbers make ties, and those just below a power of two are at the edge of a bucket.
fn any_score(edit rng: Rng, caller: Int) -> Score {
  savings = (i128(1) << rng.below([4, 81][rng.below(2)])) - 1 - rng.below(3)
  growth = (1 << rng.below([4, 41][rng.below(2)])) - 1 - rng.below(3)
  score(max(savings, 0) / rng.between(1, 3), growth, u32(caller))
}

test "a score's bucket is never below that of one that it beats" (seed: u32) {
  var rng = random.new(seed)
  precision = rng.below(7)
  var scores = List.filled_by(200, caller => any_score(edit rng, caller))
  scores.sort_with((a, b) => b.beats(a))
  buckets = scores.map(each => each.bucket(precision))
  expect buckets.is_sorted() and buckets.all(bucket => 0 <= bucket < octave_count << precision)
}

test "a large ranking gives up its scores in order while others change" (seed: u32) {
  var rng = random.new(seed)
  size = rng.between(horizon, if rng.chance(0.1) { 1100 } else { 100 })
  var scores = List<Score?>.filled_by(size, slot => any_score(edit rng, slot))
  var ranking = Ranking.new(size)
  for slot, each in scores { ranking.note_any(slot, each) }
  for _ in 0..150 {
    expect_best(edit ranking, scores)
    if ranking.take_best(at => scores[at], _ => {}) is some(best) { scores[best.slot] = none }
    slot = rng.below(size)
    scores[slot] = if rng.chance(0.2) { none } else { any_score(edit rng, slot) }
    ranking.note_any(slot, scores[slot])
  }
}

test "old entries don't pile up behind a better score" {
  var scores: List<Score?> = [score(1000, 1), none], ranking = Ranking.new(2)
  ranking.note_any(0, scores[0])
  for growth in 1..100 {
    scores[1] = score(1, growth, 1)
    ranking.note_any(1, scores[1])
    expect_best(edit ranking, scores)
    expect ranking.late.size < 10
  }
}
