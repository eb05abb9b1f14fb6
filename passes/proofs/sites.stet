// Where each site is, and what inlining and freeing do to the sites.

part of sites

// Each site is at its home, and has an index.
spec fn are_divided(own: [Site], holders: [Holder]) -> Bool {
  every function, holder in holders {
    holder.first <= holder.own_end <= own.size
      and holder.own_end + holder.copied.size <= u32.max_value()
      and (every index in holder.first..holder.own_end {
        own[index].home.function == function and own[index].home.number == index - holder.first
      })
      and every nth, site in holder.copied {
        site.home.function == function and site.home.number == holder.own_end - holder.first + nth
      }
  }
}

pub spec fn Sites.at(self, id: SiteId) -> Site? {
  holder = try @holders.get(id.caller)
  if id.index < holder.first { return none }
  if id.index < holder.own_end {
    @own.get(id.index)
  } else {
    holder.copied.get(id.index - holder.own_end)
  }
}

// The indexes of a function's sites are those from `start` up to `end`.
pub spec fn Sites.start(self, function: Int) -> Int { @holders.get(function)?.first else 0 }

pub spec fn Sites.end(self, function: Int) -> Int {
  holder = @holders.get(function) else return 0
  holder.own_end + holder.copied.size
}

pub spec fn Sites.size_of(self, function: Int) -> Int { @end(function) - @start(function) }

// Whether its only sites are the input's.
pub spec fn Sites.is_initial(self) -> Bool {
  every id: SiteId {
    @at(id)
      == if @own.get(id.index) is some(site) and site.home.function == id.caller {
        site
      } else {
        none
      }
  }
}

// Whether the calls are in order, and `firsts` says where each function's begin.
pub spec fn are_at_home(own: [Site], firsts: [u32]) -> Bool {
  firsts.size > 0
    and (every later, first in firsts {
      first <= own.size and every earlier in 0..later { firsts[earlier] <= first }
    })
    and every index, site in own {
      Home { function, number } = site.home
      function + 1 < firsts.size
        and firsts[function] <= index < firsts[function + 1]
        and number == index - firsts[function]
    }
}

// Whether the only change is that sites of the functions that pass the test may have gone.
pub spec fn Sites.only_loses(self, before: Sites, may_lose: fn(u32) -> Bool) -> Bool {
  (every function: u32 {
    may_lose(function) or @size_of(function) == before.size_of(function)
  })
    and every id: SiteId {
      @at(id) == before.at(id) or (@at(id) is none and may_lose(id.caller))
    }
}

// All that inlining a call to `callee` does to the sites.
pub spec fn Sites.follows_from(self, before: Sites, id: SiteId, callee: u32) -> Bool {
  call = before.at(id) else return false
  offset = before.size_of(id.caller)
  (every function: u32 {
    @start(function) == before.start(function)
      and @size_of(function)
        == before.size_of(function) + if function == id.caller { before.size_of(callee) } else { 0 }
  })
    and every other: SiteId {
      if before.at(other) is some(was) {
        @at(other) is some(now)
          and now.is_still(was)
          and if other == id {
            now.inner is some(inner) and inner == offset
          } else {
            now.inner == was.inner
          }
      } else if @at(other) is some(made) {
        other.caller == id.caller
          and other.index >= before.end(id.caller)
          and before.has_original_of(made, callee, call, offset)
      } else {
        true
      }
    }
}

pub spec fn Sites.has_original_of(self, made: Site, callee: u32, call: Site, offset: Int) -> Bool {
  any source: SiteId {
    source.caller == callee
      and @at(source) is some(original)
      and made.is_copy_of(original, call, offset)
  }
}

proof fn is_original(all: Sites, source: SiteId, made: Site, call: Site, offset: Int) {
  require all.at(source) is some(original) and made.is_copy_of(original, call, offset)
  claim all.has_original_of(made, source.caller, call, offset)
}

pub spec fn Site.is_node(self, node: Node) -> Bool {
  @origin.instruction == node.call.position
    and @base == node.base
    and if @inner is some(inner) { node.inner == Int(inner) } else { node.inner is none }
}

pub spec fn Site.is_still(self, was: Site) -> Bool {
  @origin == was.origin
    and @shape == was.shape
    and @base == was.base
    and @home == was.home
    and @count <= was.count
}

// Whether it's in the copy that replaced `call`, whose function had `offset` sites.
pub spec fn Site.is_copy_of(self, original: Site, call: Site, offset: Int) -> Bool {
  @origin == original.origin
    and @shape == original.shape
    and @base == call.base + original.base
    and @home == Home { function: call.home.function, number: offset + original.home.number }
    and if original.inner is some(inner) {
      @inner is some(moved) and moved == offset + inner
    } else {
      @inner is none
    }
}
