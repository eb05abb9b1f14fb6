// Sums up an answer in one number, so that two builds can be compared on large modules.

import ../inliner { Decision }

pub fn of(bytes: [u8], decisions: [Decision]) -> u64 {
  var hash: u64 = 0
  for piece in bytes.chunks(8) { hash = mixed(hash, piece.load_le64_padded()) }
  for each in decisions {
    for number in [
      Int(each.reason),
      Int(each.callee),
      Int(each.origin.function),
      Int(each.origin.instruction),
      Int(each.place.function),
      Int(each.place.instruction),
      each.count,
      Int.wrap(each.savings),
      each.growth,
      each.bytes_left,
    ] {
      hash = mixed(hash, u64.wrap(number))
    }
  }

  hash
}

fn mixed(hash: u64, word: u64) -> u64 { ((hash ^ word) *% 0x9e37_79b9_7f4a_7c15).rotate_left(29) }
