// Sums up an answer in one number, so that two builds can be compared on large modules.

import ../inliner { Decision, Reason }

// A new reason takes the next number, so that older digests stay good.
table number_of(reason: Reason) -> Int {
  :adds_no_bytes      => 0
  :best_score         => 1
  :recursive          => 2
  :never_runs         => 3
  :too_many_registers => 4
  :over_budget        => 5
  :too_much_stack     => 6
  :last_call          => 7
}

pub fn of(bytes: [u8], decisions: [Decision]) -> u64 {
  var hash: u64 = 0
  for piece in bytes.chunks(8) { hash = mixed(hash, piece.load_le64_padded()) }
  for each in decisions {
    for number in [
      number_of(each.reason),
      Int(each.callee),
      Int(each.origin.function),
      Int(each.origin.instruction),
      Int(each.place.function),
      Int(each.place.instruction),
      each.count,
      Int.wrap(each.savings),
      each.growth,
      each.bytes_left,
    ] {
      hash = mixed(hash, u64.wrap(number))
    }
  }

  hash
}

fn mixed(hash: u64, word: u64) -> u64 { ((hash ^ word) *% 0x9e37_79b9_7f4a_7c15).rotate_left(29) }
