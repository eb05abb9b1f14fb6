// Where each site is, and what inlining and freeing do to the sites.

part of sites

// Each site is at its home, and has a number.
spec fn are_divided(own: [Site], holders: [Holder]) -> Bool {
  every function, holder in holders {
    holder.first_call + holder.own_count <= own.size
      and holder.own_count + holder.copied.size <= u32.max_value()
      and (every call in holder.first_call..holder.first_call + holder.own_count {
        own[call].home.caller == function and own[call].home.number == call - holder.first_call
      })
      and every nth, site in holder.copied {
        site.home.caller == function and site.home.number == holder.own_count + nth
      }
  }
}

pub spec fn Sites.at(self, id: SiteId) -> Site? {
  holder = try @holders.get(id.caller)
  if id.number < holder.own_count {
    @own.get(holder.first_call + id.number)
  } else {
    holder.copied.get(id.number - holder.own_count)
  }
}

pub spec fn Sites.size_of(self, function: Int) -> Int {
  holder = @holders.get(function) else return 0
  holder.own_count + holder.copied.size
}

// Which of the input's calls a site is, if it's one of them.
pub spec fn Sites.call_of(self, id: SiteId) -> Int {
  (@holders.get(id.caller)?.first_call else 0) + id.number
}

// Whether its only sites are the input's.
pub spec fn Sites.is_initial(self) -> Bool {
  (every call, site in @own { @call_of(site.home) == call }) and every id: SiteId {
    @at(id) == if @own.get(@call_of(id)) is some(site) and site.home == id { site } else { none }
  }
}

// Whether the calls are in order, and `firsts` says where each function's begin.
pub spec fn are_at_home(own: [Site], firsts: [u32]) -> Bool {
  firsts.size > 0
    and (every later, first in firsts {
      first <= own.size and every earlier in 0..later { firsts[earlier] <= first }
    })
    and every call, site in own {
      SiteId { caller, number } = site.home
      caller + 1 < firsts.size
        and firsts[caller] <= call < firsts[caller + 1]
        and number == call - firsts[caller]
    }
}

// Whether the only change is that sites of the functions that pass the test may have gone.
pub spec fn Sites.only_loses(self, before: Sites, may_lose: fn(u32) -> Bool) -> Bool {
  (every function: u32 {
    may_lose(function) or @size_of(function) == before.size_of(function)
  })
    and every id: SiteId {
      @at(id) == before.at(id) or (@at(id) is none and may_lose(id.caller))
    }
}

// All that inlining a call to `callee` does to the sites.
pub spec fn Sites.follows_from(self, before: Sites, id: SiteId, callee: u32) -> Bool {
  call = before.at(id) else return false
  offset = before.size_of(id.caller)
  (every function: u32 {
    @size_of(function)
      == before.size_of(function) + if function == id.caller { before.size_of(callee) } else { 0 }
  })
    and every other: SiteId {
      if before.at(other) is some(was) {
        @at(other) is some(now)
          and now.is_still(was)
          and if other == id {
            now.inner is some(inner) and inner == offset
          } else {
            now.inner == was.inner
          }
      } else if @at(other) is some(made) {
        other.caller == id.caller
          and other.number >= offset
          and before.has_original_of(made, callee, call, offset)
      } else {
        true
      }
    }
}

pub spec fn Sites.has_original_of(self, made: Site, callee: u32, call: Site, offset: Int) -> Bool {
  any source: SiteId {
    source.caller == callee
      and @at(source) is some(original)
      and made.is_copy_of(original, call, offset)
  }
}

pub spec fn Site.is_node(self, node: Node) -> Bool {
  @origin.instruction == node.call.position
    and @base == node.base
    and if @inner is some(inner) { node.inner == Int(inner) } else { node.inner is none }
}

pub spec fn Site.is_still(self, was: Site) -> Bool {
  @origin == was.origin
    and @shape == was.shape
    and @base == was.base
    and @home == was.home
    and @count <= was.count
}

// Whether it's in the copy that replaced `call`, whose function had `offset` sites.
pub spec fn Site.is_copy_of(self, original: Site, call: Site, offset: Int) -> Bool {
  @origin == original.origin
    and @shape == original.shape
    and @base == call.base + original.base
    and @home.caller == call.home.caller
    and @home.number == offset + original.home.number
    and if original.inner is some(inner) {
      @inner is some(moved) and moved == offset + inner
    } else {
      @inner is none
    }
}
