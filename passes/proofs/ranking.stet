// What a Ranking keeps true, and why that puts the best score first.

part of ranking

// It keeps the arithmetic of `Score.bucket` out of the other proofs.
spec fn bucket_for(score: Score, precision: Precision) -> Int {
  opaque

  claim 0 <= result < no_bucket

  score.bucket(precision)
}

spec fn is_among(slot: Int, members: [u32]) -> Bool {
  any member in members { member == slot }
}

// A slot that's said to be in a closed bucket is there.
spec fn are_filed(bucket_of: [u16], closed: [List<u32>]) -> Bool {
  every slot, bucket in bucket_of {
    bucket == no_bucket or (bucket < closed.size and is_among(slot, closed[bucket]))
  }
}

spec fn is_in_order(entries: [Entry]) -> Bool {
  every later in 0..entries.size {
    every earlier in 0..later { not goes_first(entries[later], entries[earlier]) }
  }
}

spec fn have_come_up(entries: [Entry], precision: Precision, closed: Int, slots: Int) -> Bool {
  every entry in entries {
    entry.slot < slots and bucket_for(entry.score, precision) >= closed
  }
}

pub spec fn keeps_others(before: Ranking, after: Ranking, changed: u32) -> Bool {
  every slot: u32 {
    every score: Score {
      if slot != changed and before.holds(slot, score) { after.holds(slot, score) }
    }
  }
}

// If a doesn't beat b, and b doesn't beat c, then a doesn't beat c.
pub proof fn no_better(a: Score, b: Score, c: Score) {
  claim a.beats(b) or b.beats(c) or not a.beats(c)

  if a.growth > 0 and b.growth > 0 and c.growth > 0 {
    ratios_chain(a.savings, a.growth, b.savings, b.growth, c.savings, c.growth)
  }
}

// If a/x is at most b/y, and that's at most c/z, then the ends are only equal if all three are.
proof fn ratios_chain(a: Int, x: Int, b: Int, y: Int, c: Int, z: Int) {
  require x > 0, y > 0, z > 0
  claim if a * y <= b * x and b * z <= c * y {
    a * z < c * x or (a * z == c * x and a * y == b * x and b * z == c * y)
  }
}

proof fn is_an_order(entries: [Entry]) { claim is_strict_weak_order(entries, goes_first) }

proof fn higher_bucket_wins(a: Score, b: Score, precision: Precision) {
  claim if bucket_for(a, precision) < bucket_for(b, precision) { not a.beats(b) }

  if a.beats(b) { buckets_are_in_order(a, b, precision) }
}

proof fn none_held_beats(ranking: Ranking, first: Entry) {
  require bucket_for(first.score, ranking.precision) >= ranking.closed.size
  require every other in ranking.opened[ranking.next..] { not goes_first(other, first) }
  require every other in ranking.late.items() { not goes_first(other, first) }
  claim every slot: u32 {
    every score: Score {
      if ranking.holds(slot, score) { not score.beats(first.score) }
    }
  } by {
    higher_bucket_wins(score, first.score, ranking.precision)
  }
}

proof fn lower_bucket_follows(earlier: [Entry], later: [Entry], precision: Precision, bucket: Int) {
  require is_in_order(earlier),
    every entry in earlier { bucket_for(entry.score, precision) > bucket }
  require is_in_order(later), every entry in later { bucket_for(entry.score, precision) == bucket }
  claim is_in_order(earlier + later)

  prove every a in later {
    every b in earlier { not goes_first(a, b) }
  } by {
    higher_bucket_wins(a.score, b.score, precision)
  }
}
