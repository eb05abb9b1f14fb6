# Reviews

## 2027-01-07, of 077fac1
**One bug was found,** in the guessed counts. It wastes the allowance, but programs still behave as
before, and the allowance still holds.

### Bug: without a profile, code that has no loop is counted as if it had
`setup` has two rare blocks after its `ret`, where compilers often put them. Each goes back to where
it left off, so no instruction in `setup` can run twice. The module's only loop is in `main`.

```
fn main(0) {
  r0 = call setup()
  r1 = input
again:
  r0 = call step(r0)
  r1 = sub r1, 1
  jump_if r1, again
  ret r0
}
fn setup(0) {
  jump_if input, fix_a
a:
  jump_if input, fix_b
b:
  ret r0
fix_a:
  r0 = call step(r0)
  jump a
fix_b:
  r0 = call step(r0)
  jump b
}
fn step(1) {
  r1 = mul r0, 3
  r1 = add r1, 1
  ret r1
}
```

Inline it with an allowance of 10, no profile and no list of exports. Each copy of `step` adds 10.

- **The right answer.** README.md's guess is that a loop or a recursive cycle goes around 8 times,
  and `counts.guess` adds that every branch is taken. `setup` is entered once and has no loop or
  cycle, so its calls have counts of 1 and 1. The call in `main`'s loop has 8, and is the one to
  inline. That's what the program does if each rare block is put just after its branch.
- **What it did.** `counts.guess` gives `setup`'s calls **64 and 8**. The call at `fix_a`, which
  runs at most once, is inlined as `best_score`, with count 64 and savings 576. The call in the loop
  is left as `over_budget`. On the input `[0, 0, 1000000]`, the result still makes 1,000,001 calls,
  where the right choice leaves 1.
- **It compounds.** With 16 such blocks in a function that's entered once, the first one's call has
  a count of 281,474,976,710,656. The counts are as wrong with a list of exports.
- **What it costs.** Six drawn programs of 1,000 functions were each laid out both ways, and inlined
  at 5%. With the rare blocks at the end, the results made 1.4 to 3.3 times as many calls when they
  ran. With a real profile, the two layouts were within 1% of each other.

A comment in passes/survey.stet says that a loop "reaches from an instruction to the last jump back
to it". Neither README.md nor NOTES.md tells a user that. tests/plain_counts.tests has the same
rule, so its agreement says nothing about this case.

### What was tried
It was through a separate program that added the package by `stet add`, and looked where the last
review didn't. Nothing else was wrong.
- 20,000 drawn texts with known bytes, for `assembly.parse`, `listing` and `encode`. They had CR LF,
  comments that look like code, and functions and labels named `fn`, `ret`, `r0` or `-1`. Then
  60,000 cut, damaged or doubled ones, and about 40 by hand, at the limits of numbers and registers.
- 60,000 runs of `machine.run` against a separate interpreter, with each ending, and at the edges of
  both limits. The output, steps, calls and profiles agreed.
- Each of those modules was then inlined three times over, through bytes and text, and behaved as
  before. Many had tangled jumps, or blocks in reverse order. Passing `counts.guess` as the profile
  gave the same answers as passing none.
- Eight calls at once, from tasks and from `parallel.map`, with `STET_CORES` from 1 to 64. The
  answers were the same. `tasks.isolated` does stop a call at its limit on time or memory.
- Twelve kinds of call graph of 100,000 functions, at three allowances, with and without exports.
  None took half a second to inline.
- The demo's arguments, bench/whole_program.stet, slow/four_gib.stet and `stet release`.

### For the owner to decide
1. **Guesses stop at 2^48, and then a loop counts for nothing.** Put a function below a chain
   of 16 calls, each in a loop, and have it call `step` once before a loop and once inside it. Both
   calls get the same count, so an allowance of 10 goes to the one outside the loop. Some limit is
   needed, but README.md and NOTES.md don't give this one.
2. **A huge function's time goes with its length as well as its locals.** README.md gives about a
   second for 60,000 locals that live across branches. With a million instructions (7 MB) and only
   forward jumps, it took 8.5 s, at an allowance of 0.

The last review's three cases, and NOTES.md's question on `input`, are still open.

## 2027-01-07, of d92d92f
**No bug was found.** Two slow cases that README.md already names are worse than its figures
suggest, and are listed below for the owner.

### What was tried
All of it was through a separate program that added the package by `stet add`.
- 227,000 drawn modules, against a new model written from README.md and NOTES.md. The output bytes,
  the fates and every field of every decision agreed. They had ties, cycles, unread parameters, up
  to 66 parameters and 65,535 registers, and constants at each size's edge. Counts, allowances and
  stack limits went from 0 to the largest, with and without exports and profiles.
- 820,000 runs of those, before and after, in a separate interpreter. Results, output, traps and
  the input consumed were the same.
- A module of 30,000 functions, on one core and on four. The answers were the same, its programs
  behaved as before, and the decisions' growths added up to the change in size.
- 30,000 damaged, cut or doubled encodings, a name that holds 40,000 encoded functions, empty
  modules, bad exports and profiles, README.md's examples and the demo.
- Long chains and rings, deep call graphs, 900,000 exports, huge functions, and each kind of module
  that README.md calls slow.

### For the owner to decide
1. **With exports, a long chain of calls that never ran can take gigabytes.** Take 6,000 functions,
   each of which calls one shared helper 10 times and then the function before it. `main` comes
   last, is the only export, and skips the chain in the run that gives the profile. That's 690 KB,
   and with an allowance of 0 it took 5.6 s and **8.8 GB**. Without the profile, it took 0.09 s and
   40 MB. A chain of 3,000 took 2.2 GB, so one of 10,000, in 1.2 MB, would need about 24 GB.
   README.md's own case, 20,000 with no other calls, took 6.1 GB as it says. Generated code that
   defines each function before its use could look like this, and a small allowance doesn't protect
   it. Is that acceptable?
2. **Unread parameters can make inlining take seconds.** `main` calls `f` 100,000 times, and `f`
   reads none of its parameters and makes 100,000 calls to a function that just returns 0. Each
   argument is drawn from `1`, `1000`, `1099511627776`, `r0` and `input`, and the allowance is 0.
   With 16 parameters that took 2 s, and with 70 it took 8.6 s, or 15 s if the mix differs from call
   to call. README.md gives 0.3 s and 1.3 s for those sizes, so they aren't the worst. It takes a
   function that's both huge and often called, so few users should meet it.
3. **A listing can't always be read back.** `assembly.parse` refuses the `listing` of a valid module
   that has a function named `Vec::push` or `é`, one with no name, or two with the same name. It
   gives an error, and a comment on `listing` allows for that. The bytes do read back.

NOTES.md's open question stands: `input` keeps its move, even to an unread parameter. That's the
safe choice, since dropping it would change what the program reads next.
