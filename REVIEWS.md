# Reviews

## 2027-01-07, of d92d92f
**No bug was found.** Two slow cases that README.md already names are worse than its figures
suggest, and are listed below for the owner.

### What was tried
All of it was through a separate program that added the package by `stet add`.
- 227,000 drawn modules, against a new model written from README.md and NOTES.md. The output bytes,
  the fates and every field of every decision agreed. They had ties, cycles, unread parameters, up
  to 66 parameters and 65,535 registers, and constants at each size's edge. Counts, allowances and
  stack limits went from 0 to the largest, with and without exports and profiles.
- 820,000 runs of those, before and after, in a separate interpreter. Results, output, traps and
  the input consumed were the same.
- A module of 30,000 functions, on one core and on four. The answers were the same, its programs
  behaved as before, and the decisions' growths added up to the change in size.
- 30,000 damaged, cut or doubled encodings, a name that holds 40,000 encoded functions, empty
  modules, bad exports and profiles, README.md's examples and the demo.
- Long chains and rings, deep call graphs, 900,000 exports, huge functions, and each kind of module
  that README.md calls slow.

### For the owner to decide
1. **With exports, a long chain of calls that never ran can take gigabytes.** Take 6,000 functions,
   each of which calls one shared helper 10 times and then the function before it. `main` comes
   last, is the only export, and skips the chain in the run that gives the profile. That's 690 KB,
   and with an allowance of 0 it took 5.6 s and **8.8 GB**. Without the profile, it took 0.09 s and
   40 MB. A chain of 3,000 took 2.2 GB, so one of 10,000, in 1.2 MB, would need about 24 GB.
   README.md's own case, 20,000 with no other calls, took 6.1 GB as it says. Generated code that
   defines each function before its use could look like this, and a small allowance doesn't protect
   it. Is that acceptable?
2. **Unread parameters can make inlining take seconds.** `main` calls `f` 100,000 times, and `f`
   reads none of its parameters and makes 100,000 calls to a function that just returns 0. Each
   argument is drawn from `1`, `1000`, `1099511627776`, `r0` and `input`, and the allowance is 0.
   With 16 parameters that took 2 s, and with 70 it took 8.6 s, or 15 s if the mix differs from call
   to call. README.md gives 0.3 s and 1.3 s for those sizes, so they aren't the worst. It takes a
   function that's both huge and often called, so few users should meet it.
3. **A listing can't always be read back.** `assembly.parse` refuses the `listing` of a valid module
   that has a function named `Vec::push` or `é`, one with no name, or two with the same name. It
   gives an error, and a comment on `listing` allows for that. The bytes do read back.

NOTES.md's open question stands: `input` keeps its move, even to an unread parameter. That's the
safe choice, since dropping it would change what the program reads next.
