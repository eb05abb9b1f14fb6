// Divides a module's functions into stretches, for cores to work on side by side.

import parallel
import ../bytecode { Module }

// How many instructions a stretch should have. It's enough to be worth handing to a core, and
// little enough that the cores finish together.
pub const usual_length = 10_000

// The same for work that only goes through the calls. About one instruction in four is a call, and
// there's less to do for each, so a stretch has the calls of somewhat more code.
pub const usual_calls = 4096

// Stretch k is the functions from `firsts[k]` up to `firsts[k + 1]`. `offsets` has the total size
// of the functions before each of those.
pub data Stretches { firsts: List<Int>, offsets: List<Int> }

// Each of `count` functions is in exactly one stretch.
pub spec fn divides(firsts: [Int], count: Int) -> Bool {
  firsts.size > 0
    and firsts[0] == 0
    and firsts[firsts.size - 1] == count
    and every k in 1..firsts.size { 0 <= firsts[k - 1] < firsts[k] <= count }
}

pub spec fn Stretches.has_offsets(self, size_of: fn(Int) -> Int) -> Bool {
  @offsets.size == @firsts.size
    and every k, first in @firsts { @offsets[k] == range_list(0, first).sum(size_of) }
}

// Each stretch but the last is the fewest functions that have at least `size` between them.
pub fn of(count: Size, size: Size, size_of: fn(Int) -> Int) -> Stretches {
  claim divides(result.firsts, count), result.has_offsets(size_of)

  var stretches = Stretches { firsts: [0], offsets: [0] }, offset = 0, start = 0
  for function in 0..count {
    invariant stretches.has_offsets(size_of), offset == range_list(0, function).sum(size_of)
    invariant stretches.firsts.last() is some(last)
      and divides(stretches.firsts, last)
      and 0 <= last <= function
      and (function < count or last == count)

    offset += size_of(function)
    if offset - start >= size or function == count - 1 {
      stretches.firsts.push(function + 1)
      stretches.offsets.push(offset)
      start = offset
    }
  }

  stretches
}

pub fn by_length(module: Module, length: Size) -> Stretches {
  claim divides(result.firsts, module.functions.size)

  of(module.functions.size, length, index => module.functions[index].code.size)
}

// Divides runs of items that follow each other from 0. `starts` ends with the number of items.
pub fn by_starts(starts: [u32], size: Size) -> Stretches {
  require starts.first() == 0
  claim result.offsets.size == result.firsts.size > 0
  claim result.firsts[0] == 0, result.firsts[result.firsts.size - 1] == starts.size - 1
  claim every k in 1..result.firsts.size { result.firsts[k - 1] <= result.firsts[k] }
  claim every k, first in result.firsts {
    0 <= first < starts.size and result.offsets[k] == starts[first]
  }

  prove every end in 0..starts.size {
    range_list(0, end).sum(nth => run_size(starts, nth)) == starts[end]
  }

  of(starts.size - 1, size, nth => run_size(starts, nth))
}

inline fn run_size(starts: [u32], nth: Int) -> Int { Int(starts[nth + 1]) - starts[nth] }

pub fn Stretches.count(self) -> Size { @firsts.size - 1 }

// Waking another core takes longer than all the work on a module with fewer items than this.
const worth_sharing = 256

// It's `parallel.both_complete`, if the jobs have enough `items` between them.
pub inline fn both<A: Owned, B: Owned>(
  items: Size,
  first: nonblocking fn() -> A,
  second: pure fn() -> B,
) -> (A, B) {
  if items < worth_sharing { (first(), second()) } else { parallel.both_complete(first, second) }
}

// It's `parallel.filled_by`, if the list is long enough.
pub inline fn filled_by<T>(size: Size, item: pure fn(Int) -> T) -> List<T> {
  if size < worth_sharing { List.filled_by(size, item) } else { parallel.filled_by(size, item) }
}

expect of(5, 4, n => [1, 3, 9, 2, 1][n])
  == Stretches { firsts: [0, 2, 3, 5], offsets: [0, 4, 13, 16] }

expect of(0, 4, _ => 1).count() == 0
