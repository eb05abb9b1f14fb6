// Holds each function's calls: those that it had in the input, and then those of each copy in it.
//
// The input's are all in one list, which is quick to make. Each function has its own list for the
// rest, so that it can be freed without moving any other function's.

part proofs/sites

import ../bytecode { Place }
import ../counts { Count }
import ./call_trees { Node }
import ./stretches

// A call that's in the input, or a copy of one.
pub data Site {
  origin: Place,  // The call in the input.
  shape: u32,
  count: Count,

  // The first register that's free at the call. A copy's registers are dead once it has returned,
  // so copies that aren't nested use the same ones.
  base: u16,

  // Once the call is inlined, this is the number of the copy's first site.
  inner: u32? = none,

  home: ProofOnly<SiteId> = proof_only(SiteId { caller: 0, number: 0 }),
}

// A site's address. Each function's sites are numbered from 0, from the oldest, so its own calls
// come first.
pub data SiteId { caller: u32, number: u32 }

// A function's own calls are together among the input's, from `first_call`.
type Holder { first_call: u32, own_count: u32, copied: List<Site> = [] }

pub type Sites { pub readonly own: List<Site>, holders: List<Holder> }
  claim are_divided(@own, @holders)

pub fn Sites.new(take own: List<Site>, first_calls: [u32]) -> Sites {
  proved require are_at_home(own, first_calls)
  claim result.own == old own, result.is_initial()
  claim every function in 0..first_calls.size - 1 {
    result.size_of(function) == first_calls[function + 1] - first_calls[function]
  }

  holders = stretches.filled_by(first_calls.size - 1, function => {
    first_call = first_calls[function]
    Holder { first_call, own_count: first_calls[function + 1] - first_call }
  })

  Sites { own, holders }
}

// It's none once the site has been freed.
pub inline fn Sites.get(self, id: SiteId) -> Site? {
  claim result == @at(id)

  holder = try @holders.get(id.caller)
  if id.number < holder.own_count { return @own[holder.first_call + id.number] }
  holder.copied.get(id.number - holder.own_count)
}

// The same for a site in a function that's still in the module.
pub inline fn Sites.get_kept(self, id: SiteId) -> Site {
  claim @at(id) == result, result.home == id

  @get(id) else panic("a function that's kept has all of its sites")
}

// The id of one of the input's calls, which are numbered in order through the module.
pub inline fn Sites.id_of_call(self, call: u32) -> SiteId {
  caller = @own[call].origin.function
  SiteId { caller, number: call - @holders[caller].first_call }
}

pub inline fn Sites.count(self, function: u32) -> u32 {
  claim result == @size_of(function)

  holder = @holders[function]
  holder.own_count + u32(holder.copied.size)
}

pub inline fn Sites.own_in(self, function: u32) -> [Site] {
  holder = @holders[function]
  @own[holder.first_call..holder.first_call + holder.own_count]
}

pub inline fn Sites.copied_in(self, function: u32) -> [Site] { @holders[function].copied }

// The id that a function's next site will have.
pub inline fn Sites.next_id(self, function: u32) -> SiteId {
  claim result.caller == function, result.number == @size_of(function)

  SiteId { caller: function, number: @count(function) }
}

// The sites that a function has gained since this was its next id.
pub inline fn Sites.copied_from(self, first: SiteId) -> [Site] {
  holder = @holders[first.caller]
  holder.copied[first.number - holder.own_count..]
}

// Visits a function's sites, from the oldest.
pub inline fn Sites.each_in(self, function: u32, visit: fn(Site)) {
  for site in @own_in(function) { visit(site) }
  for site in @copied_in(function) { visit(site) }
}

// Starts to fetch what it takes to find a function's sites. The next two read that.
pub inline fn Sites.prefetch_holder(self, function: u32) { @holders.prefetch(function) }

// Starts to fetch a site, and the place where its function's next site would go.
pub inline fn Sites.prefetch(self, id: SiteId) {
  holder = @holders[id.caller]
  @own.prefetch(holder.first_call + min(id.number, holder.own_count))
  holder.copied.prefetch(Int(id.number) - holder.own_count)
  holder.copied.prefetch(holder.copied.size - 1)
}

// Starts to fetch the first sites that a copy of this function would read.
pub fn Sites.prefetch_first(self, function: u32) {
  holder = @holders[function]
  for nth in u32(0)..6 by 2 {
    @own.prefetch(holder.first_call + min(nth, holder.own_count))
  }

  holder.copied.prefetch(0)
}

// Frees the sites of the copies in a function.
pub fn Sites.free(edit self, function: u32) {
  claim @only_loses(old self, each => each == function)

  @holders[function].copied = []
}

// Marks a call as inlined, and gives its function a copy of each of the target's sites. `runs` is
// how often the target was entered.
pub fn Sites.inline_call(edit self, id: SiteId, callee: u32, runs: i128) {
  require callee != id.caller
  claim @follows_from(old self, id, callee)

  call = @get(id) else panic("a call that's inlined has a site")
  offset = @count(id.caller)
  edit holder = @holders[id.caller]
  if id.number < holder.own_count {
    @own[holder.first_call + id.number].inner = offset
  } else {
    holder.copied[id.number - holder.own_count].inner = offset
  }

  added = @count(callee)
  if added == 0 { return }
  if offset > u32.max_value() - added { panic("a function has too many calls") }

  var copied = replace(edit @holders[id.caller].copied, [])
  copied.reserve(added)
  edit target = @holders[callee]
  own_end = target.first_call + target.own_count
  copy_sites(edit @own[target.first_call..own_end], call, offset, runs, edit copied)
  copy_sites(edit target.copied, call, offset, runs, edit copied)
  spec first = (old @holders)[id.caller].copied.size
  prove every nth in first..copied.size {
    (old self).has_original_of(copied[nth], callee, call, offset)
  }

  @holders[id.caller].copied = copied
}

// Appends a copy of each site, which takes its share of the original's count.
inline fn copy_sites(
  edit originals: [Site],
  call: Site,
  offset: u32,
  runs: i128,
  edit copies: List<Site>,
) {
  proved require every site in originals { offset + site.home.number <= u32.max_value() }
  claim (old copies).is_prefix_of(copies), copies.size == old copies.size + originals.size
  claim every nth, was in old originals {
    originals[nth].is_still(was)
      and originals[nth].inner == was.inner
      and copies[old copies.size + nth].is_copy_of(was, call, offset)
  }

  first = copies.size
  copies.extend(originals)
  for nth, edit copied in copies[first..] {
    copied.base += call.base
    copied.home =
      proof_only(SiteId { caller: call.home.caller, number: offset + copied.home.number })
    if edit copied.inner is some(inner) {
      inner += offset
    } else if call.count == 0 {
      copied.count = 0  // This leaves the originals unwritten, which is quicker for a long chain.
    } else {
      copied.count = share(copied.count, call.count, runs)
      originals[nth].count -= copied.count
    }
  }
}

// The part of a call's count that goes with `taken` of its function's runs, rounded down.
inline fn share(count: Count, taken: Count, runs: i128) -> Count {
  require taken <= runs

  // Copying a call never makes up runs of it, and a function's last caller takes all that are left.
  claim result <= count
  claim if taken > 0 and taken == runs { result == count }

  if taken == 0 { 0 } else { Int(i128(count) * taken / runs) }
}
