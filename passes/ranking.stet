// Scores, and a ranking that finds the best of them as they change.
//
// Most scores change again, or the allowance runs out, before they're anywhere near the best. So a
// score is only dropped into a bucket of similar ones, and the buckets are sorted as they come up.
// That also tells the scheduler which calls are next, in time to fetch what they need from memory.

part proofs/buckets, proofs/ranking

import ./shapes { Growth }
import ./sites { SiteId }

// It's wide enough for any count in any module, and narrow enough to multiply by a Growth exactly.
pub type Savings = i128 where 0 <= it < 1 << 80

pub data Score { savings: Savings, growth: Growth, site: SiteId }

// Calls that add no bytes come first, by their savings, and then the rest by savings per byte.
pub fn Score.beats(self, other: Score) -> Bool {
  claim if result and other.growth <= 0 { @growth <= 0 and @savings >= other.savings }
  claim if result and @growth > 0 { @savings * other.growth >= other.savings * @growth }

  is_free = @growth <= 0
  if is_free != (other.growth <= 0) { return is_free }
  mine = if is_free { @savings } else { @savings * other.growth }
  theirs = if is_free { other.savings } else { other.savings * @growth }
  (mine > theirs) | ((mine == theirs) & wins_tie(@site, other.site))
}

// The earlier function wins, and within one, the call that's been there longer.
pub fn wins_tie(a: SiteId, b: SiteId) -> Bool {
  (a.caller < b.caller) | ((a.caller == b.caller) & (a.number < b.number))
}

// A bucket holds the scores that agree in their highest bit and this many after it.
type Precision = Int where 0 <= it <= 6

// Savings per byte are between 2^-40 and 2^80, and the calls that add no bytes go above all those.
const lowest_octave = -41
const free_octaves = 122
const octave_count = 2 * free_octaves

fn Score.bucket(self, precision: Precision) -> Int {
  claim never panics
  claim 0 <= result < octave_count << precision

  is_free = @growth <= 0
  first_octave = if is_free { free_octaves } else { 0 }
  if @savings == 0 { return first_octave << precision }

  Rounded { octave, digits } = rounded_down(@savings, max(@growth, 1), precision)
  ((first_octave + octave - 1) << precision) + digits
}

// A quotient's highest bits, and where they are.
type Rounded { octave: Int, digits: Int }

inline fn rounded_down(savings: Savings, bytes: Growth, precision: Precision) -> Rounded {
  require savings > 0, bytes > 0
  claim never panics
  claim result.is_floor_of(savings, bytes, precision)

  (width, scaled) = highest_bits(savings)
  ratio = scaled / u64(bytes)
  dropped = ratio.bit_width() - 1 - precision
  prove 1 << precision <= ratio >> dropped < 2 << precision by { leading_bits(ratio, precision) }
  proof floors_combine(savings << 64, width, scaled, bytes, dropped)
  Rounded { octave: ratio.bit_width() + width - 65 - lowest_octave, digits: Int(ratio >> dropped) }
}

// How many bits it has, and the highest 64 of them.
inline fn highest_bits(savings: Savings) -> (Int, u64) {
  require savings > 0
  claim never panics
  claim 1 <= result.0 <= 80, result.1 >= 1 << 63
  claim result.1 == (savings << 64) / (1 << result.0)

  high = u64(savings >> 64)
  width = if high == 0 { u64(savings).bit_width() } else { 64 + high.bit_width() }
  proof scaling(savings, width)
  (width, u64((savings << (80 - width)) >> 16))
}

pub data Entry { slot: u32, score: Score }

fn goes_first(a: Entry, b: Entry) -> Bool { a.score.beats(b.score) }

// Ranks a fixed number of slots, each of which has at most one score. Its user keeps the scores,
// and calls `note` with each new one. An old entry stays where it is, and is passed over if it
// comes up.
pub type Ranking {
  precision: Precision,
  closed: List<List<u32>>,  // The slots in each bucket that hasn't come up. The best is last.
  bucket_of: List<u16>,     // The closed bucket that each slot was last put in, or `no_bucket`.

  // What was in the buckets that have come up, from the best. Those before `next` are gone.
  opened: List<Entry> = [],
  next: Size = 0,

  // The scores that were noted after their bucket had come up.
  late: Heap<Entry> = Heap(),
  purge_at: Int,  // The size at which the old ones are cleared out of it.
}
  claim @closed.size < no_bucket, are_filed(@bucket_of, @closed)
  claim @next <= @opened.size, is_in_order(@opened), is_heap(@late.items(), goes_first)
  claim have_come_up(@opened, @precision, @closed.size, @bucket_of.size)
  claim have_come_up(@late.items(), @precision, @closed.size, @bucket_of.size)

pub spec fn Ranking.slot_count(self) -> Int { @bucket_of.size }

// Whether this score is waiting its turn in this slot.
pub spec fn Ranking.holds(self, slot: u32, score: Score) -> Bool {
  opaque
  if slot >= @bucket_of.size { return false }
  bucket = bucket_for(score, @precision)
  if bucket < @closed.size { return @bucket_of[slot] == bucket }
  entry = Entry { slot, score }
  @bucket_of[slot] == no_bucket and (@opened[@next..].has(entry) or @late.items().has(entry))
}

pub spec fn Ranking.is_up_to_date(self, score_of: fn(u32) -> Score?) -> Bool {
  every slot: u32 {
    if slot < @slot_count() and score_of(slot) is some(score) { @holds(slot, score) }
  }
}

const no_bucket = 0xffff

// How many entries it tries to have ready for `ahead`.
pub const horizon = 24

// A small ranking gets few buckets, since each takes time even if it's empty.
pub fn Ranking.new(size: Size) -> Ranking {
  claim result.slot_count() == size

  precision = (u64(size).bit_width() - 9).clamp(0, 6)
  Ranking {
    precision,
    closed: List.filled(if size <= 2 * horizon { 0 } else { octave_count << precision }, []),
    bucket_of: List.filled(size, no_bucket),
    purge_at: 2 * size,
  }
}

pub fn Ranking.note(edit self, slot: u32, score: Score) {
  claim @holds(slot, score), @slot_count() == (old self).slot_count()
  claim keeps_others(old self, self, slot)

  proof is_an_order(@late.items() + [Entry { slot, score }])
  prove score.bucket(@precision) == bucket_for(score, @precision)
  bucket = u16(score.bucket(@precision))
  if bucket >= @closed.size {
    @bucket_of[slot] = no_bucket
    @late.push(Entry { slot, score }, goes_first)
  } else if replace(edit @bucket_of[slot], bucket) != bucket {
    @closed[bucket].push(slot)
  }
}

// Returns the best score, and doesn't return it again unless it's been noted twice. `score_of`
// gives a slot's score, and `prefetch` is told of a slot shortly before that's asked for.
pub inline fn Ranking.take_best(
  edit self,
  score_of: fn(u32) -> Score?,
  prefetch: fn(u32),
) -> Entry? {
  proved require @is_up_to_date(score_of)
  claim @slot_count() == (old self).slot_count()

  // What's returned is a slot's present score, no slot's score beats it, and the others still wait.
  claim if result is some(best) {
    best.slot < @slot_count() and score_of(best.slot) == best.score
  }

  claim every slot: u32 {
    if slot < @slot_count() and score_of(slot) is some(score) {
      result is some(best)
        and not score.beats(best.score)
        and (slot == best.slot or @holds(slot, score))
    }
  }

  if @late.size > @purge_at { @purge(score_of) }
  loop {
    invariant @is_up_to_date(score_of), @slot_count() == (old self).slot_count()

    if @opened.size - @next < horizon and not @closed.is_empty() {
      @open_buckets(score_of, prefetch)
    }

    entry = try @take_first()
    if score_of(entry.slot) == entry.score { return entry }
  }
}

// Removes the best entry, which may be an old one.
inline fn Ranking.take_first(edit self) -> Entry? {
  proved require @next < @opened.size or @closed.is_empty()
  claim @slot_count() == (old self).slot_count()
  claim if result is some(first) { first.slot < @slot_count() }
  claim every slot: u32 {
    every score: Score {
      if (old self).holds(slot, score) {
        result is some(first)
          and not score.beats(first.score)
          and (first == Entry { slot, score } or @holds(slot, score))
      }
    }
  }

  proof is_an_order(@late.items())
  spec before = self
  is_late =
    @next == @opened.size or (@late.peek() is some(late) and goes_first(late, @opened[@next]))
  entry = if is_late { try @late.pop(goes_first) } else { @opened[@next] }
  @next += Int(not is_late)
  prove every other in before.opened[before.next..] { not goes_first(other, entry) } by {
    order_is_total(other.score, entry.score, before.opened[before.next].score)
  }

  prove every other in before.late.items() { not goes_first(other, entry) } by {
    no_better(other.score, before.late.items()[0].score, entry.score)
  }

  proof none_held_beats(before, entry)
  entry
}

inline fn Ranking.purge(edit self, score_of: fn(u32) -> Score?) {
  proved require @is_up_to_date(score_of)
  claim @is_up_to_date(score_of), @slot_count() == (old self).slot_count()

  prove every kept: List<Entry> { is_strict_weak_order(kept, goes_first) } by { is_an_order(kept) }
  @late.retain(entry => score_of(entry.slot) == entry.score, goes_first)
  @purge_at = 2 * (@late.size + @bucket_of.size)
}

// A guess at the entry that will be the best after this many others.
pub fn Ranking.ahead(self, distance: Size) -> read Entry? { @opened.get(@next + distance) }

fn Ranking.open_buckets(edit self, score_of: fn(u32) -> Score?, prefetch: fn(u32)) {
  proved require @is_up_to_date(score_of)
  claim @is_up_to_date(score_of), @slot_count() == (old self).slot_count()
  claim @next < @opened.size or @closed.is_empty()

  @opened.remove_range(0, @next)
  @next = 0
  while @opened.size < 2 * horizon and not @closed.is_empty() {
    invariant @is_up_to_date(score_of), @slot_count() == (old self).slot_count(), @next == 0

    @open_bucket(score_of, prefetch)
  }
}

inline fn Ranking.open_bucket(edit self, score_of: fn(u32) -> Score?, prefetch: fn(u32)) {
  proved require @is_up_to_date(score_of), @next == 0
  claim @is_up_to_date(score_of), @slot_count() == (old self).slot_count(), @next == 0

  members = @closed.pop() else return
  if members.is_empty() { return }
  for slot in members { prefetch(slot) }
  first = @opened.size
  gather(members, @closed.size, score_of, edit @bucket_of, edit @opened)
  prove every entry in @opened[first..] { bucket_for(entry.score, @precision) == @closed.size }
  proof lower_bucket_follows(old @opened, @opened[first..], @precision, @closed.size)
  prove @opened == old @opened + @opened[first..]
  prove every slot: u32 {
    if slot < @slot_count() and score_of(slot) is some(score) { @holds(slot, score) }
  } by {
    if score_of(slot) is some(score) {
      prove (old self).holds(slot, score)
      if bucket_for(score, @precision) == @closed.size {
        prove is_among(slot, members), @opened[first..].has(Entry { slot, score })
      }
    }
  }
}

// Appends the scores of the members that are still in this bucket, from the best.
inline fn gather(
  members: [u32],
  bucket: Int,
  score_of: fn(u32) -> Score?,
  edit bucket_of: [u16],
  edit opened: List<Entry>,
) {
  proved require bucket != no_bucket
  claim (old opened).is_prefix_of(opened), is_in_order(opened[old opened.size..])
  claim every slot in 0..bucket_of.size {
    bucket_of[slot]
      == if (old bucket_of)[slot] == bucket and is_among(slot, members) {
        no_bucket
      } else {
        (old bucket_of)[slot]
      }
  }

  claim every entry: Entry {
    opened[old opened.size..].has(entry)
      == (is_among(entry.slot, members)
        and (old bucket_of).get(entry.slot) is some(filed)
        and filed == bucket
        and score_of(entry.slot) == entry.score)
  }

  first = opened.size
  for done, slot in members {
    invariant (old opened).is_prefix_of(opened)
    invariant every each in 0..bucket_of.size {
      bucket_of[each]
        == if (old bucket_of)[each] == bucket and is_among(each, members[..done]) {
          no_bucket
        } else {
          (old bucket_of)[each]
        }
    }

    invariant every entry: Entry {
      opened[first..].has(entry)
        == (is_among(entry.slot, members[..done])
          and (old bucket_of).get(entry.slot) is some(filed)
          and filed == bucket
          and score_of(entry.slot) == entry.score)
    }

    if bucket_of[slot] != bucket { continue }
    bucket_of[slot] = no_bucket
    if score_of(slot) is some(score) { opened.push(Entry { slot, score }) }
  }

  sort_entries(edit opened[first..])
}

inline fn sort_entries(edit entries: [Entry]) {
  claim is_in_order(entries), every entry: Entry { entries.has(entry) == (old entries).has(entry) }

  proof is_an_order(entries)
  entries.sort_with(goes_first)
}

// The order is strict and total, so there's always exactly one best call.
pub proof fn order_is_total(a: Score, b: Score, c: Score) {
  claim not (a.beats(b) and b.beats(a))
  claim a.site == b.site or a.beats(b) or b.beats(a)
  claim if a.beats(b) and b.beats(c) { a.beats(c) }
}

// A score never has a lower bucket than one that it beats, since nothing is rounded up.
pub proof fn buckets_are_in_order(a: Score, b: Score, precision: Precision) {
  require a.beats(b)
  claim a.bucket(precision) >= b.bucket(precision)

  if a.savings > 0 and b.savings > 0 and (a.growth <= 0) == (b.growth <= 0) {
    rounding_keeps_order(a.savings, max(a.growth, 1), b.savings, max(b.growth, 1), precision)
  }
}
