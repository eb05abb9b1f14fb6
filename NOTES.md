# Notes

## Rules that must always hold
1. My encoded module never grows by more than the allowance that I gave. If I list exports,
   that's measured from the input less its unreachable functions.
2. My program does what it did before, with the same result, output and traps. So each argument is
   evaluated exactly once, and in the order that I wrote. A register or a constant has no effect, so
   a copy needn't evaluate one that it has no use for.
3. The call that's taken next is always the best scoring one that still fits.
4. A function on a recursive cycle is never copied, even into a caller outside its cycle, and never
   gains more registers than the stack limit. A cycle counts even if it can't run.
5. I get a decision for every call that was inlined, and for every call that's left. Its reason is
   true, and its growth is exact.
6. Inlining one call doesn't rescore the calls that it has no effect on, even if it frees bytes.
7. Every export is kept. Every other function is kept exactly when an export can still reach it.
8. A call that can't run twice in one run of its function is never guessed to be in a loop.
9. Any valid module's listing reads back as that module.
10. The memory for a chain of calls that never ran goes with the size of the input and the output,
    in any order of its functions.

## Other rules that a user would notice
- An allowance that would take the module to 4 GiB is cut to what the format can hold, and a
  decision's `bytes_left` shows the smaller figure. Unreachable functions take none of that room.
- Calls that add no bytes are taken in order of their savings.
- A call whose count is 0 gets no bytes, so some of the allowance may go unspent. It's still taken
  if its copy adds none.
- Without a profile, each export on a cycle adds one to the times that the whole cycle is entered.
- A last call whose count is 0 gives its copy's calls counts of 0. The counts that its target's
  calls had go with the target, and are no longer runs of the functions that those called.
- A profile's counts needn't be ones that a run could give.
- A copy's register r becomes the caller's first free register plus r.
- Whether a copy has to clear a local goes by the input. So a local that's only passed on to an
  unread parameter is still cleared.
- Nothing but calls is optimized. A copy keeps its dead code, and the move that returns its result.
- Inlining changes how many steps and how much stack a run takes, so a run may reach one of the
  interpreter's limits sooner or later than it did.
