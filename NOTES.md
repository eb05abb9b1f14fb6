# Notes

## Open questions about the spec
- With a profile, every answer should be as it was. Does that include `scores_computed`, which
  counts work? It's taken not to, where that would cost rule 13. A removed function's calls each
  take a score if they come up, and those that a long chain leaves behind are freed first. So the
  figure can differ if such a chain frees the bytes for a call to something that the chain also
  calls. The module, the fates and the decisions are the same.

## Rules that must always hold
1. My encoded module never grows by more than the allowance that I gave. If I list exports,
   that's measured from the input less its unreachable functions.
2. My program does what it did before: the same result, the same output and the same traps.
3. Each argument is evaluated exactly once, and in the order that I wrote. A register or a constant
   has no effect, so a copy needn't evaluate one that it has no use for.
4. The call that's taken next is always the best scoring one that still fits.
5. A recursive cycle is never expanded.
6. I get a true reason for every call that was inlined, and for every call that's left.
7. Inlining one call doesn't rescore the calls that it has no effect on, even if it frees bytes.
8. No function on a recursive cycle ever gains more registers than the stack limit.
9. Every export is kept. Every other function is kept exactly when an export can still reach it.
10. The growth in a decision is exact.
11. A call that can't run twice in one run of its function is never guessed to be in a loop.
12. Any valid module's listing reads back as that module.
13. The memory for a chain of calls that never ran goes with the size of the input and the output,
    in any order of its functions.

## Other rules that a user would notice
- An allowance that would take the module to 4 GiB is cut to what the format can hold, and a
  decision's `bytes_left` shows the smaller figure. Unreachable functions take none of that room.
- Calls that add no bytes are taken in order of their savings.
- A call whose count is 0 gets no bytes, so some of the allowance may go unspent. It's still taken
  if its copy adds none.
- A function on a cycle is never copied, even into a caller outside its cycle. Other functions are
  still copied into recursive ones.
- A cycle counts even if it can't run, both for the reason `recursive` and for the stack limit.
- Without a list of exports, every function is kept, under the same number, whether or not anything
  still calls it.
- A negative export is no function's number, and is the same error as one that's too large.
- Without a profile, each export on a cycle adds one to the times that the whole cycle is entered.
- A last call whose count is 0 gives its copy's calls counts of 0. The counts that its target's
  calls had go with the target, and are no longer runs of the functions that those called.
- The inliner needn't be quick on a module that's built to be slow.
- A profile has to have the module's shape, but its counts needn't be ones that a run could give.
- A copy's register r becomes the caller's first free register plus r. Copies that aren't nested
  reuse the same registers.
- Inlining changes how many steps and how much stack a run takes, so a run may reach one of the
  interpreter's limits sooner or later than it did.
- A copy has no move for a register or a constant that's passed to an unread parameter. Whether a
  parameter is unread, and whether a local has to be cleared, both go by the input. So a value
  that's only passed on to an unread parameter is still set up.
- In a text, a call has to spell a name just as its function does, so `"f"` isn't a call to `f`.
- Nothing else is optimized. A copy keeps its dead code, its writes to unread parameters, and the
  move that returns its result.
