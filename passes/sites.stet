// Holds each function's calls: those that it had in the input, and then those of each copy in it.
//
// The input's are all in one list, which is quick to make. Each function has its own list for the
// rest, so that it can be freed without moving any other function's.

import ../bytecode { Place }
import ../counts { Count }
import ./call_trees { Node }
import ./stretches

// A call that's in the input, or a copy of one.
pub data Site {
  origin: Place,  // The call in the input.
  shape: u32,
  count: Count,

  // The first register that's free at the call. A copy's registers are dead once it has returned,
  // so copies that aren't nested use the same ones.
  base: u16,

  // Once the call is inlined, this is how many of its function's sites come before the copy's.
  inner: u32? = none,

  home: ProofOnly<Home> = proof_only(Home { function: 0, number: 0 }),
}

// The function that holds a site, and how many of that function's sites are older.
pub spec data Home { function: u32, number: Int }

// A site, by the function that holds it. A function's own calls have their numbers in the input as
// their indexes, and its newer sites go on from there. So two functions may use the same index.
pub data SiteId { caller: u32, index: u32 }

// A function's own calls are those from `first` up to `own_end`.
type Holder { first: u32, own_end: u32, copied: List<Site> = [] }

pub type Sites { pub readonly own: List<Site>, holders: List<Holder> }
  claim are_divided(@own, @holders)

// Each site is at its home, and has an index.
spec fn are_divided(own: [Site], holders: [Holder]) -> Bool {
  every function, holder in holders {
    holder.first <= holder.own_end <= own.size
      and holder.own_end + holder.copied.size <= u32.max_value()
      and (every index in holder.first..holder.own_end {
        own[index].home.function == function and own[index].home.number == index - holder.first
      })
      and every nth, site in holder.copied {
        site.home.function == function and site.home.number == holder.own_end - holder.first + nth
      }
  }
}

pub spec fn Sites.at(self, id: SiteId) -> Site? {
  holder = try @holders.get(id.caller)
  if id.index < holder.first { return none }
  if id.index < holder.own_end {
    @own.get(id.index)
  } else {
    holder.copied.get(id.index - holder.own_end)
  }
}

// The indexes of a function's sites are those from `start` up to `end`.
pub spec fn Sites.start(self, function: Int) -> Int { @holders.get(function)?.first else 0 }

pub spec fn Sites.end(self, function: Int) -> Int {
  holder = @holders.get(function) else return 0
  holder.own_end + holder.copied.size
}

pub spec fn Sites.size_of(self, function: Int) -> Int { @end(function) - @start(function) }

pub proof fn is_at_home(all: Sites, id: SiteId) {
  claim if all.at(id) is some(site) {
    site.home.function == id.caller
      and 0 <= site.home.number < all.size_of(id.caller)
      and id.index < all.end(id.caller)
  }
}

// Whether its only sites are the input's.
pub spec fn Sites.is_initial(self) -> Bool {
  every id: SiteId {
    @at(id)
      == if @own.get(id.index) is some(site) and site.home.function == id.caller {
        site
      } else {
        none
      }
  }
}

// Whether the calls are in order, and `firsts` says where each function's begin.
pub spec fn are_at_home(own: [Site], firsts: [u32]) -> Bool {
  firsts.size > 0
    and (every later, first in firsts {
      first <= own.size and every earlier in 0..later { firsts[earlier] <= first }
    })
    and every index, site in own {
      Home { function, number } = site.home
      function + 1 < firsts.size
        and firsts[function] <= index < firsts[function + 1]
        and number == index - firsts[function]
    }
}

pub fn Sites.new(take own: List<Site>, first_calls: [u32]) -> Sites {
  proved require are_at_home(own, first_calls)
  claim result.own == old own, result.is_initial()
  claim every function in 0..first_calls.size - 1 {
    result.size_of(function) == first_calls[function + 1] - first_calls[function]
  }

  holders = stretches.filled_by(first_calls.size - 1, function => {
    Holder { first: first_calls[function], own_end: first_calls[function + 1] }
  })

  Sites { own, holders }
}

pub inline fn Sites.get(self, id: SiteId) -> Site? {
  claim result == @at(id)

  holder = try @holders.get(id.caller)
  if id.index >= holder.own_end { return holder.copied.get(id.index - holder.own_end) }
  if id.index >= holder.first { @own[id.index] } else { none }
}

// A function's site that has this many older ones.
pub inline fn Sites.id(self, function: u32, number: Int) -> SiteId {
  SiteId { caller: function, index: u32(@holders[function].first + number) }
}

pub inline fn Sites.number(self, id: SiteId) -> Int { Int(id.index) - @holders[id.caller].first }

pub inline fn Sites.nth(self, function: u32, number: Int) -> Site {
  claim result.home == Home { function, number }, @at(@id(function, number)) == result

  @get(@id(function, number)) else panic("a function that's kept has all of its sites")
}

pub inline fn Sites.count(self, function: u32) -> u32 {
  claim result == @size_of(function)

  holder = @holders[function]
  holder.own_end - holder.first + u32(holder.copied.size)
}

pub inline fn Sites.own_in(self, function: u32) -> [Site] {
  @own[@holders[function].first..@holders[function].own_end]
}

pub inline fn Sites.copied_in(self, function: u32) -> [Site] { @holders[function].copied }

// The id that a function's next site will have.
pub inline fn Sites.next_id(self, function: u32) -> SiteId {
  claim result.caller == function, result.index == @end(function)

  @id(function, @count(function))
}

// The sites that a function has gained since this was its next id.
pub inline fn Sites.copied_from(self, first: SiteId) -> [Site] {
  holder = @holders[first.caller]
  holder.copied[first.index - holder.own_end..]
}

// Visits a function's sites, from the oldest.
pub inline fn Sites.each_in(self, function: u32, visit: fn(Site)) {
  for site in @own_in(function) { visit(site) }
  for site in @copied_in(function) { visit(site) }
}

// Starts to fetch a site, if it's one of the input's, and what it takes to find any other.
pub inline fn Sites.prefetch(self, id: SiteId) {
  @own.prefetch(id.index)
  @prefetch_holder(id.caller)
}

pub inline fn Sites.prefetch_holder(self, function: u32) { @holders.prefetch(function) }

// Starts to fetch a site that's a copy, and the place where its function's next site would go.
pub inline fn Sites.prefetch_copied(self, id: SiteId) {
  holder = @holders[id.caller]
  holder.copied.prefetch(Int(id.index) - holder.own_end)
  holder.copied.prefetch(holder.copied.size - 1)
}

// Starts to fetch the first sites that a copy of this function would read.
pub fn Sites.prefetch_first(self, function: u32) {
  holder = @holders[function]
  for nth in u32(0)..6 by 2 { @own.prefetch(min(holder.first + nth, holder.own_end)) }
  holder.copied.prefetch(0)
}

// Whether the only change is that sites of the functions that pass the test may have gone.
pub spec fn Sites.only_loses(self, before: Sites, may_lose: fn(u32) -> Bool) -> Bool {
  (every function: u32 {
    may_lose(function) or @size_of(function) == before.size_of(function)
  })
    and every id: SiteId {
      @at(id) == before.at(id) or (@at(id) is none and may_lose(id.caller))
    }
}

// Frees the sites of the copies in a function.
pub fn Sites.free(edit self, function: u32) {
  claim @only_loses(old self, each => each == function)

  @holders[function].copied = []
}

// All that inlining a call to `callee` does to the sites.
pub spec fn Sites.follows_from(self, before: Sites, id: SiteId, callee: u32) -> Bool {
  call = before.at(id) else return false
  offset = before.size_of(id.caller)
  (every function: u32 {
    @start(function) == before.start(function)
      and @size_of(function)
        == before.size_of(function) + if function == id.caller { before.size_of(callee) } else { 0 }
  })
    and every other: SiteId {
      if before.at(other) is some(was) {
        @at(other) is some(now)
          and now.is_still(was)
          and if other == id {
            now.inner is some(inner) and inner == offset
          } else {
            now.inner == was.inner
          }
      } else if @at(other) is some(made) {
        other.caller == id.caller
          and other.index >= before.end(id.caller)
          and before.has_original_of(made, callee, call, offset)
      } else {
        true
      }
    }
}

pub spec fn Sites.has_original_of(self, made: Site, callee: u32, call: Site, offset: Int) -> Bool {
  any source: SiteId {
    source.caller == callee
      and @at(source) is some(original)
      and made.is_copy_of(original, call, offset)
  }
}

proof fn is_original(all: Sites, source: SiteId, made: Site, call: Site, offset: Int) {
  require all.at(source) is some(original) and made.is_copy_of(original, call, offset)
  claim all.has_original_of(made, source.caller, call, offset)
}

pub spec fn Site.is_node(self, node: Node) -> Bool {
  @origin.instruction == node.call.position
    and @base == node.base
    and if @inner is some(inner) { node.inner == Int(inner) } else { node.inner is none }
}

pub spec fn Site.is_still(self, was: Site) -> Bool {
  @origin == was.origin
    and @shape == was.shape
    and @base == was.base
    and @home == was.home
    and @count <= was.count
}

// Whether it's in the copy that replaced `call`, whose function had `offset` sites.
pub spec fn Site.is_copy_of(self, original: Site, call: Site, offset: Int) -> Bool {
  @origin == original.origin
    and @shape == original.shape
    and @base == call.base + original.base
    and @home == Home { function: call.home.function, number: offset + original.home.number }
    and if original.inner is some(inner) {
      @inner is some(moved) and moved == offset + inner
    } else {
      @inner is none
    }
}

// Marks a call as inlined, and gives its function a copy of each of the target's sites. `runs` is
// how often the target was entered.
pub fn Sites.inline_call(edit self, id: SiteId, callee: u32, runs: i128) {
  require callee != id.caller
  claim @follows_from(old self, id, callee)

  call = @get(id) else panic("a call that's inlined has a site")
  offset = @count(id.caller)
  edit holder = @holders[id.caller]
  if id.index < holder.own_end {
    @own[id.index].inner = offset
  } else {
    holder.copied[id.index - holder.own_end].inner = offset
  }

  added = @count(callee)
  if added == 0 { return }
  if @next_id(id.caller).index > u32.max_value() - added { panic("a function has too many calls") }

  var copied = replace(edit @holders[id.caller].copied, [])
  copied.reserve(added)
  edit target = @holders[callee]
  copy_sites(edit @own[target.first..target.own_end], call, offset, runs, edit copied)
  copy_sites(edit target.copied, call, offset, runs, edit copied)
  spec first = (old @holders)[id.caller].copied.size
  prove every nth in first..copied.size {
    (old self).has_original_of(copied[nth], callee, call, offset)
  } by {
    source = SiteId { caller: callee, index: u32((old self).start(callee) + nth - first) }
    is_original(old self, source, copied[nth], call, offset)
  }

  @holders[id.caller].copied = copied
}

// Appends a copy of each site, which takes its share of the original's count.
inline fn copy_sites(
  edit originals: [Site],
  call: Site,
  offset: u32,
  runs: i128,
  edit copies: List<Site>,
) {
  claim (old copies).is_prefix_of(copies), copies.size == old copies.size + originals.size
  claim every nth, was in old originals {
    originals[nth].is_still(was)
      and originals[nth].inner == was.inner
      and copies[old copies.size + nth].is_copy_of(was, call, offset)
  }

  first = copies.size
  copies.extend(originals)
  for nth, edit copied in copies[first..] {
    copied.base += call.base
    copied.home =
      proof_only(Home { function: call.home.function, number: offset + copied.home.number })
    if edit copied.inner is some(inner) {
      inner += offset
    } else {
      copied.count = share(copied.count, call.count, runs)
      originals[nth].count -= copied.count
    }
  }
}

// The part of a call's count that goes with `taken` of its function's runs, rounded down.
inline fn share(count: Count, taken: Count, runs: i128) -> Count {
  require taken <= runs

  // Copying a call never makes up runs of it, and a function's last caller takes all that are left.
  claim result <= count
  claim if taken > 0 and taken == runs { result == count }

  if taken == 0 { 0 } else { Int(i128(count) * taken / runs) }
}
