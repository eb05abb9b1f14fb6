// Scores, and a tournament tree that finds the best of them as they change.

import ./plan { SiteId }

// These are wide enough for any count in any module, and narrow enough to multiply exactly.
pub type Savings = i128 where 0 <= it < 1 << 80
pub type Growth = Int where -(1 << 40) < it < 1 << 40

pub data Score { savings: Savings, growth: Growth, site: SiteId }

// Calls that add no bytes come first, by their savings, and then the rest by savings per byte.
pub fn Score.beats(self, other: Score) -> Bool {
  claim if result and other.growth <= 0 { @growth <= 0 and @savings >= other.savings }
  claim if result and @growth > 0 { @savings * other.growth >= other.savings * @growth }

  is_free = @growth <= 0
  if is_free != (other.growth <= 0) { return is_free }
  mine = if is_free { @savings } else { @savings * other.growth }
  theirs = if is_free { other.savings } else { other.savings * @growth }
  if mine != theirs { mine > theirs } else { wins_tie(@site, other.site) }
}

// The earlier function wins, and within one, the call that's been there longer.
pub fn wins_tie(a: SiteId, b: SiteId) -> Bool {
  (a.caller < b.caller) | ((a.caller == b.caller) & (a.index < b.index))
}

// Holds at most one score in each of a fixed number of slots.
pub type Ranking {
  scores: List<Score?>,

  // The slot that wins at each node. Node n's children are 2n and 2n + 1, the root is 1, and the
  // leaves begin at scores.size.
  winners: List<u32>,
}

pub fn Ranking.new(take scores: List<Score?>) -> Ranking {
  size = scores.size
  var ranking = Ranking {
    scores,
    winners: List.filled(size, u32(0)) + List.filled_by(size, slot => u32(slot)),
  }

  for node in reverse 1..size { ranking.winners[node] = ranking.play(node) }
  ranking
}

// The slot that has the best score, and that score.
pub fn Ranking.best(self) -> (u32, Score)? {
  slot = try @winners.get(1)
  (slot, try @scores[slot])
}

pub fn Ranking.set(edit self, slot: u32, score: Score?) {
  @scores[slot] = score
  var node = (@scores.size + slot) / 2
  while node > 0 {
    winner = @play(node)
    if winner == @winners[node] and winner != slot { return }  // Nothing above here has changed.
    @winners[node] = winner
    node /= 2
  }
}

fn Ranking.play(self, node: Int) -> u32 {
  left = @winners[2 * node]
  right = @winners[2 * node + 1]
  challenger = @scores[right] else return left
  holder = @scores[left] else return right
  if challenger.beats(holder) { right } else { left }
}

// The order is strict and total, so there's always exactly one best call.
pub proof fn order_is_total(a: Score, b: Score, c: Score) {
  claim not (a.beats(b) and b.beats(a))
  claim a.site == b.site or a.beats(b) or b.beats(a)
  claim if a.beats(b) and b.beats(c) { a.beats(c) }
}
