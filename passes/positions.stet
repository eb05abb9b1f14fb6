// Where each site is in its function's output: its call, or the start of the copy that replaced it.

import ./plan { Plan }

// The functions' positions follow each other in `all`. `starts` says where each function's begin,
// and ends with the total. A function that was removed has none.
pub data Positions { all: List<u32>, starts: List<Int> }

// It has room for each site, and 0 in each place.
pub fn Positions.blank(planned: Plan) -> Positions {
  var starts: List<Int> = [0], total = 0
  starts.reserve_exact(planned.outlines.size)
  for function in 0..u32(planned.outlines.size) {
    if not planned.needs.is_removed(function) { total += planned.sites.count(function) }
    starts.push(total)
  }

  Positions { all: List.filled(total, 0), starts }
}

// The positions of a function's sites, by their numbers.
pub inline fn Positions.in_function(self, function: u32) -> [u32] {
  @all[@starts[function]..@starts[function + 1]]
}
