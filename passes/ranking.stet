// Scores, and a ranking that finds the best of them as they change.
//
// Most scores change again, or the allowance runs out, before they're anywhere near the best. So a
// score is only dropped into a bucket of similar ones, and the buckets are sorted as they come up.
// That also tells the scheduler which calls are next, in time to fetch what they need from memory.

import ./plan { SiteId }

// These are wide enough for any count in any module, and narrow enough to multiply exactly.
pub type Savings = i128 where 0 <= it < 1 << 80
pub type Growth = Int where -(1 << 40) < it < 1 << 40

pub data Score { savings: Savings, growth: Growth, site: SiteId }

// Calls that add no bytes come first, by their savings, and then the rest by savings per byte.
pub fn Score.beats(self, other: Score) -> Bool {
  claim if result and other.growth <= 0 { @growth <= 0 and @savings >= other.savings }
  claim if result and @growth > 0 { @savings * other.growth >= other.savings * @growth }

  is_free = @growth <= 0
  if is_free != (other.growth <= 0) { return is_free }
  mine = if is_free { @savings } else { @savings * other.growth }
  theirs = if is_free { other.savings } else { other.savings * @growth }
  (mine > theirs) | ((mine == theirs) & wins_tie(@site, other.site))
}

// The earlier function wins, and within one, the call that's been there longer.
pub fn wins_tie(a: SiteId, b: SiteId) -> Bool {
  (a.caller < b.caller) | ((a.caller == b.caller) & (a.index < b.index))
}

// A bucket holds the scores that agree in their highest bit and this many after it.
type Precision = Int where 0 <= it <= 8

// Savings per byte are between 2^-40 and 2^80, and the calls that add no bytes go above all those.
const lowest_octave = -41
const free_octaves = 122
const octave_count = 2 * free_octaves

// A score never has a lower bucket than one that it beats, since nothing here is rounded up.
fn Score.bucket(self, precision: Precision) -> Int {
  is_free = @growth <= 0
  first_octave = if is_free { free_octaves } else { 0 }
  if @savings == 0 { return first_octave << precision }

  high = u64(@savings >> 64)
  width = if high == 0 { u64(@savings).bit_width() } else { 64 + high.bit_width() }
  scaled = u64((@savings << (80 - width)) >> 16)
  ratio = scaled / u64(max(@growth, 1))
  octave = first_octave + ratio.bit_width() + width - 65 - lowest_octave
  ((octave - 1) << precision) + Int(ratio >> (ratio.bit_width() - 1 - precision))
}

pub data Entry { slot: u32, score: Score }

fn goes_first(a: Entry, b: Entry) -> Bool { a.score.beats(b.score) }

// `bucket` is the closed bucket that the slot was last put in.
type Slot { score: Score? = none, bucket: u32? = none }

// Holds at most one score in each of a fixed number of slots. When a slot's score changes, its old
// entry stays where it is, and is passed over when it comes up.
pub type Ranking {
  slots: List<Slot>,
  precision: Precision,
  closed: List<List<u32>>,  // The slots in each bucket that hasn't come up. The best is last.

  // What was in the buckets that came up last, from the best. Those before `next` are gone, and
  // those before `announced` have been shown by `look_ahead`.
  opened: List<Entry> = [],
  next: Size = 0,
  announced: Size = 0,

  // The scores that were set after their bucket had come up.
  late: Heap<Entry> = Heap(),
}

// A small ranking gets few buckets, since each takes time even if it's empty.
pub fn Ranking.new(size: Size) -> Ranking {
  precision = (u64(size).bit_width() - 9).clamp(0, 8)
  Ranking {
    slots: List.filled(size, Slot {}),
    precision,
    closed: List.filled(if size <= few { 0 } else { octave_count << precision }, []),
  }
}

// How many entries are worth sorting, or fetching, together.
const few = 24

pub fn Ranking.set(edit self, slot: u32, score: Score?) {
  edit held = @slots[slot]
  held.score = score
  new = score else return
  bucket = u32(new.bucket(@precision))
  if bucket >= @closed.size {
    @late.push(Entry { slot, score: new }, goes_first)
  } else if held.bucket != bucket {
    held.bucket = bucket
    @closed[bucket].push(slot)
  }
}

pub fn Ranking.prefetch(self, slot: u32) { @slots.prefetch(slot) }

// Removes the best score, and leaves its slot empty.
pub fn Ranking.take_best(edit self) -> Entry? {
  loop {
    if @next == @opened.size { @open_buckets() }
    is_late =
      @next == @opened.size or (@late.peek() is some(late) and goes_first(late, @opened[@next]))
    entry = if is_late { try @late.pop(goes_first) } else { @opened[@next] }
    @next += Int(not is_late)
    edit held = @slots[entry.slot]
    if held.score == entry.score {
      held.score = none
      return entry
    }
  }
}

// Now and then, it shows `visit` some entries that are likely to be the best soon.
pub inline fn Ranking.look_ahead(edit self, visit: fn([Entry])) {
  if @next < @announced or @announced == @opened.size { return }
  end = min(@next + few, @opened.size)
  visit(@opened[@next..end])
  @announced = end
}

fn Ranking.open_buckets(edit self) {
  @opened.clear()
  (@next, @announced) = (0, 0)
  while @opened.size < few and @closed.pop() is some(members) {
    for slot in members { @slots.prefetch(slot) }
    for slot in members {
      edit held = @slots[slot]
      if held.bucket != u32(@closed.size) { continue }
      held.bucket = none
      if held.score is some(score) { @opened.push(Entry { slot, score }) }
    }
  }

  @opened.sort_with(goes_first)
}

// The order is strict and total, so there's always exactly one best call.
pub proof fn order_is_total(a: Score, b: Score, c: Score) {
  claim not (a.beats(b) and b.beats(a))
  claim a.site == b.site or a.beats(b) or b.beats(a)
  claim if a.beats(b) and b.beats(c) { a.beats(c) }
}
