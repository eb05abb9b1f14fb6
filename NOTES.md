# Notes

## Open questions about the spec
- **Is a call that never runs worth taking?** The spec says that the best call that fits is always
  taken. A call whose count is 0 saves nothing, so here it's left alone, unless its copy adds no
  bytes. So some of the allowance may go unspent. A copied call's count is rounded down, so this
  also leaves calls that do run, but less than once each on average, and says `never_runs` of them.
- **May a recursive function be copied into a caller outside its cycle?** That would peel off one
  turn of the cycle, so here it may not. Other functions are still copied into recursive ones.
- **Should a function be dropped once all its calls are inlined?** The spec has no exports, so the
  host may call any function. All are kept, under the same numbers.
- **Should a caller's registers have a budget too?** Only bytes do. A copy's registers are added to
  every call of its caller, so a deep recursion can run out of stack where it didn't before. One of
  a million levels does in the interpreter, once it has a copy of a function with 20 registers. The
  alternative is to limit the registers that are added to a recursive function.
- **Does it have to be quick on a module that's built to be slow?** The spec sets no time, and the
  README has two kinds that take half a minute. One could be cut short by clearing more locals than
  a copy needs, which costs bytes. The other needs a new reason to leave a call, or a renderer that
  only looks an argument up when it's read.

## Rules that must always hold
1. My encoded module never grows by more than the allowance that I gave.
2. My program does what it did before: the same result, the same output and the same traps.
3. Each argument is evaluated exactly once, and in the order that I wrote.
4. The call that's taken next is always the best scoring one that still fits.
5. A recursive cycle is never expanded.
6. I get a true reason for every call that was inlined, and for every call that's left.
7. Inlining one call doesn't rescore the calls that it has no effect on.

## Other rules that a user would notice
- An allowance that would take the module to 4 GiB is cut to what the format can hold, and a
  decision's `bytes_left` shows the smaller figure.
- Calls that add no bytes are taken in order of their savings.
- Only a call's target is asked whether it's recursive, and a cycle counts even if it can't run.
- A profile has to have the module's shape, but its counts needn't be ones that a run could give.
- A copy's register r becomes the caller's first free register plus r. Copies that aren't nested
  reuse the same registers.
- Inlining changes how many steps and how much stack a run takes, so a run may reach one of the
  interpreter's limits sooner or later than it did.
- Nothing else is optimized. A copy keeps its dead code, and the move that returns its result.
