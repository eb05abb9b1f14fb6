// Finds how many loops each of a function's instructions is in, however its code is laid out.
//
// A loop is a strongly connected component of the blocks that the start can reach, and its heads
// are where control comes into it. Its inner loops are the components that remain without those.
// So there's one search for each depth, which starts from the heads that the last one found.

import ../bytecode { Instruction }

// Loops that are nested deeper aren't looked for, which keeps the time linear in the code's length.
pub const max_depth = 16

// Instructions that always run together. A jump can only go to the first, so that's the only one
// that can be a head, and the others can't be in an inner loop without it.
type Block {
  successors: [u32; 2],  // By running on, and by a jump.
  mark: u32 = unseen,    // While its component is incomplete, this is its place in `open`.
  depth: u8 = 0,
  is_entered: Bool = false,         // Whether control comes to it from outside its component.
  is_jumped_back_to: Bool = false,  // Every loop has such a block.
}

const unseen = u32.max_value()
const done = unseen - 1

// A block that the search is passing through. `lowest` is the first place in `open` that it's been
// found to reach.
type Visit { block: u32, followed: u32 = 0, lowest: u32 }

// Apart from the last function's blocks, its lists are kept only for their memory.
pub type LoopFinder {
  block_at: List<u32> = [],  // For each instruction.
  blocks: List<Block> = [],
  starts: List<u32> = [],  // Where the next search begins.
  path: List<Visit> = [],
  open: List<u32> = [],     // The blocks that have been seen, and whose components are incomplete.
  members: List<u32> = [],  // The blocks of the loops at the depth that's being searched.
}

pub fn LoopFinder.new() -> LoopFinder { LoopFinder {} }

// `branches` has the position of each of the code's jumps and rets. If nothing jumps back, there
// are no loops, and it just returns false.
pub fn LoopFinder.find(edit self, code: [Instruction], branches: [u32]) -> Bool {
  if not branches.any(at => code[at].jump_target() is some(target) and target <= at) {
    return false
  }

  @divide(code, branches)
  @path.grow_to(@blocks.size, Visit { block: 0, lowest: 0 })
  @open.grow_to(@blocks.size, 0)
  @starts.clear()
  @starts.push(0)
  for _ in 0..max_depth {
    @members.clear()
    search(edit @blocks, @starts, edit @path, edit @open, edit @members)

    // Each block of a loop can be reached from a head, without passing another.
    @starts.clear()
    var may_have_inner_loop = false
    for member in @members {
      edit block = @blocks[member]
      if block.is_entered {
        @starts.extend(block.successors)
      } else {
        block.mark = unseen
        may_have_inner_loop |= block.is_jumped_back_to
      }
    }

    if not may_have_inner_loop { break }
  }

  true
}

// How many loops an instruction is in, up to `max_depth`, once `find` has returned true.
pub fn LoopFinder.depth_at(self, position: u32) -> u8 { @blocks[@block_at[position]].depth }

// Divides the code into blocks. One more, which is never searched, stands for leaving the function.
fn LoopFinder.divide(edit self, code: [Instruction], branches: [u32]) {
  // Each block's start is marked with a 1, and a running total then numbers them from 0.
  @block_at.clear()
  @block_at.grow_to(code.size + 1, 0)
  for position in branches {
    @block_at[position + 1] = 1
    if code[position].jump_target() is some(target) { @block_at[target] = 1 }
  }

  @block_at[0] = 0
  var outside: u32 = 0
  for edit each in @block_at {
    outside += each
    each = outside
  }

  @blocks.clear()
  for block in 0..outside { @blocks.push(Block { successors: [block + 1, outside] }) }
  @blocks.push(Block { successors: [outside, outside], mark: done })
  for position in branches {
    edit successors = @blocks[@block_at[position]].successors
    if code[position] is not :jump_if(_, _) { successors[0] = outside }
    if code[position].jump_target() is some(target) {
      successors[1] = @block_at[target]
      @blocks[@block_at[target]].is_jumped_back_to |= target <= position
    }
  }
}

// Tarjan's search, of the unseen blocks that control can reach if it comes to the `starts`. Those
// that are in loops get one level deeper, and are added to `members`. `path` and `open` are its
// two stacks, and have room for every block.
fn search(
  edit blocks: [Block],
  starts: [u32],
  edit path: [Visit],
  edit open: [u32],
  edit members: List<u32>,
) {
  for start in starts {
    blocks[start].is_entered = true
    if blocks[start].mark != unseen { continue }
    blocks[start].mark = 0
    open[0] = start
    var visit = Visit { block: start, lowest: 0 }, path_size = 0, open_size: u32 = 1
    loop {
      if visit.followed < 2 {
        next = blocks[visit.block].successors[visit.followed]
        visit.followed += 1
        edit there = blocks[next]
        if there.mark == unseen {
          path[path_size] = visit
          path_size += 1
          visit = Visit { block: next, lowest: open_size }
          there.mark = open_size
          open[open_size] = next
          open_size += 1
        } else {
          there.is_entered |= there.mark == done
          visit.lowest = min(visit.lowest, there.mark)
        }

        continue
      }

      lowest = visit.lowest
      if lowest == blocks[visit.block].mark {
        close_component(edit blocks, open[lowest..open_size], edit members)
        open_size = lowest
      }

      if path_size == 0 { break }
      path_size -= 1
      visit = path[path_size]
      visit.lowest = min(visit.lowest, lowest)
    }
  }
}

// The search came into the component by its first block.
inline fn close_component(edit blocks: [Block], component: [u32], edit members: List<u32>) {
  edit first = blocks[component[0]]
  first.is_entered = true
  first.mark = done
  if component.size == 1 and first.successors[1] != component[0] { return }
  for member in component {
    blocks[member].mark = done
    blocks[member].depth += 1
    members.push(member)
  }
}
