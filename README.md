# inliner
This is a Stet package for people who write compilers and interpreters. Small functions make a
program readable, but each call costs time. The inliner replaces the most rewarding calls in a
module of register bytecode with copies of their targets, and never lets the encoded module grow by
more bytes than you allow. It gives a reason for every call that it inlines or leaves.

It's proved that the module stays within your allowance, and that every export is kept. That a
program still does what it did before is only tested, on many random modules. The section
[What's proved and what's tested](#whats-proved-and-whats-tested) has the full lists.

## Inlining a module
Add the package to your project with `stet add PATH/TO/THIS/FOLDER you/inliner`. Then put this in
src/main.stet, and run it with `stet run src/main.stet`:

```stet
import you/inliner
import you/inliner/assembly
import you/inliner/counts { FunctionCounts, Profile }
import you/inliner/encoding

fn main() {
  module = assembly.parse(`
    fn main(0) {
    again:
      r0 = call square(input)
      output r0
      jump_if r0, again
      r0 = call square(7)
      r0 = call report(r0)
      ret r0
    }
    fn square(1) { r1 = mul r0, r0  ret r1 }
    fn report(1) { output r0  ret 0 }
    fn unused(0) { ret 0 }
    `)

  // Each function has a count for each of its calls, in order, and one for the host's entries.
  profile = Profile {
    functions: [
      FunctionCounts { entries: 1, calls: [100, 1, 1] },
      FunctionCounts {},
      FunctionCounts {},
      FunctionCounts {},
    ],
  }

  exports = [0]  // The host only calls main.
  allowance = 0  // The module may not grow at all.
  pruned = inliner.inline_and_prune(module, exports, allowance, profile)
  for decision in pruned.decisions {
    callee = module.functions[decision.callee].name
    Console.print("{callee} at {decision.origin.instruction}: {decision.reason.explanation}")
  }

  bytes = encoding.encode(pruned.module)
  Console.print("{pruned.fates}")
  Console.print("{module.size} bytes became {bytes.size}")
}
```
```text
report at 4: it was the last call to its target, which was removed
square at 0: it saved the most per byte of the calls that fit
square at 3: it was the last call to its target, which was removed
[kept(0), inlined, inlined, unreachable]
150 bytes became 88
```

No export reaches `unused`, so it's removed first. Inlining the only call to `report` removes that
function too, and the bytes that this frees pay for a copy of `square` in the loop. The other call
to `square` is then its last, so only `main` is left.

`inline_and_prune` takes these arguments, of which the last two are optional:
1. **The module** can come from `assembly.parse`, from `encoding.decode` or from `Module.new`.
2. **The exports** are the numbers of the functions that the host calls, where the host is whatever
   runs the module. Functions are numbered from 0.
3. **The allowance** is how many bytes the encoded module may grow by.
4. **The profile** says how often each call is made. Write one from your own profiler, or take one
   from a run, as in `machine.run(module, 0, input: [3, 0]).profile`. It has to have a count for
   each call, or the inliner fails with `counts.Mismatch`. Without one, the counts are guessed.
5. **The stack limit** is how many registers a recursive function may gain, as in `stack_limit: 0`.

If the host may call any function, use `inliner.inline_calls(module, allowance)`, which also takes a
profile and a stack limit. It keeps every function, under the same number.

The demo counts a program's calls, inlines it within the allowance that you give, with only `main`
exported, and runs it again. To try it, run this in the package's folder:

    stet build demo/main.stet -o tmp/demo && tmp/demo 64

These are the modules that you can import:

| Module | What it has |
|-|-|
| inliner | `inline_calls` and `inline_and_prune`, and their decisions and reasons |
| bytecode | The instructions, and `Module.new`, which checks a list of functions |
| encoding | `encode` and `decode`, and the layout of the bytes |
| assembly | `parse` and `listing`, for the text form in the example |
| counts | `Profile`, and `guess` |
| machine | `run`, an interpreter that defines what the bytecode means |

## The bytecode
The instructions are a move, seven operators (`add sub mul div rem less equal`), `output`, `jump`,
`jump_if`, `call` and `ret`. An operand is a register, a constant or `input`, which consumes a value
each time that it's evaluated. The format holds 65,535 registers a function, and under 4 GiB in all.

## How calls are chosen
- **Savings** are a call's count times 8 instructions, plus 1 for each argument that needs no move.
  That's a register passed to a parameter that the target never writes, which the copy reads in
  place, or a register or a constant passed to one that it never reads. An argument counts once.
- **Growth** is the exact change in encoded size, for the target as it is now.
- **The order** is by savings per byte of growth, after the calls that add no bytes. Bytes that
  those free can be spent. A tie goes to the earlier caller, and then to its older call.
- **A copy's calls** join the ranking. They take a share of the originals' counts, in proportion to
  the target's runs that came from the inlined call, rounded down. So `never_runs` can be said of
  a copied call that's expected to run less than once.
- **A call is left** if it's `recursive`, if it `never_runs`, if it needs `too_many_registers` or
  `too_much_stack`, or if it's `over_budget`. It gets the first of those reasons that applies.

## Exports
`inline_and_prune` takes a list of the functions that the host calls, and removes the others once
nothing needs them.

The list's order and repeats don't matter, and it may be empty. With `none` in its place, every
function is kept and the answers are those of `inline_calls`. The first number in it that's no
function's, being negative or too large, fails with `NoSuchFunction`, before the profile is checked.

A profile still has the whole input's shape, but the host's entries to a function that isn't
exported count as 0. Without a profile, the guess is that the host calls each export once, and
nothing else.

**Unreachable functions** go first. Those are the ones that no chain of calls from an export
reaches, even if they're on a cycle. A call is a link even if it can't run. Their calls and counts
play no further part, and their bytes can't be spent: the allowance is measured from the module that
remains.

**A last call** is the only one to its target in the module as it is now, copies included, where
that target is neither exported nor on a cycle. A call can become one, and stop being one.
- Inlining it removes its target, and always has the reason `last_call`.
- Its growth is the usual figure less the target's whole encoded size, as it is now. That's what has
  to fit, what's spent or given back, and what its decision shows, even if it's left.
- It's ranked by the usual figure, so a large function that seldom runs doesn't jump the queue.
- With a count of 0, it's only taken if its growth is 0 or less.
- The reasons for leaving a call, and the limits on registers and the stack, apply as to any other.
- The bytes that it frees can be spent, even on a call that didn't fit earlier.

**In the result,** the functions that are kept stay in order, with their names and parameters.
They're numbered from 0, and calls use the new numbers. `fates` has an entry for each function of
the input: `kept` with its new number, `unreachable` or `inlined`. Every function number in a
decision is the input's. Each inlined call keeps its decision, and if its caller was later removed,
its place's instruction is 0. Only calls in the output are listed as left.

## The stack limit
A copy's registers are on the stack at every level of a recursion. So a function that's on a
recursive cycle of the input may end with at most `stack_limit` more registers than it had. That's
any number from 0 up, and 8 if you leave it out. At 65,535 or more, it has no effect.

Each function has the whole limit to itself. Copies that aren't nested share their registers, nested
ones add up, and a target counts as it is now, with whatever has been inlined into it. A call that
would take its caller past the limit doesn't fit, even if it adds no bytes. It spends nothing, and
is left as `too_much_stack`.

This doesn't promise that a program that had enough stack still does. A recursion may still take up
to the limit more at each level. The frames of other functions may still grow too, since one that's
on no cycle has no such limit, even if a recursive function calls it.

## Guessed counts
Without a profile, the inliner uses the counts that `counts.guess` gives. The host calls each
function that nothing else calls, once, and a loop or a recursive cycle goes around 8 times. Loops
go by one rule, however the blocks are laid out, and with or without exports:
- **A loop** is a set of a function's instructions, as large as it can be, in which control can pass
  from each to each, itself included. Every branch can go both ways, even on a constant.
- **Its heads** are those of its instructions that start the function, or that control can come to
  directly from outside the loop. Its inner loops are those that remain, by the same rule, once its
  heads are left out.
- **Code that the function's start can't reach** is in no loop, and makes nothing a head.
- **A call's count** is its function's runs, times 8 for each loop that it's in.

**A guess stops at 2^48,** which is 281,474,976,710,656. Sixteen nested loops reach that, whether
they're in one function or along a chain of calls. In code that's already inside sixteen loops, a
further loop counts for nothing. So a call in that loop has the same count as one just outside it,
and may lose the allowance to it. A profile avoids this, since its counts can be as large as any
Int.

## Unread parameters
A parameter is unread if no instruction of its function, as it is in the input, has that register as
an operand. Any such operand is a read, even one in dead code, after a write, or passed to a call
that's later inlined.

A copy has no move for a register or a constant that's passed to an unread parameter, so the move's
bytes come off the growth, the constant's included. The function may still write the parameter, and
those writes go to the copy's own register.

`input` is the exception. Evaluating it consumes a value, or traps if there's none, so it keeps its
move of 4 bytes and adds nothing to the savings.

Functions keep their parameters, and a call that's left keeps all of its arguments. An unread
parameter still has its register in a copy, which counts toward the register and stack limits.

## What's proved and what's tested
### Proved
The compiler proves these for every input. Only `decode` and `Module.new` are proved not to panic.
The rest is about calls that return.

These are proved of modules and their bytes:
- Every `Module` is valid and has its true size, however it was made. definitions.stet says what
  "valid" and "size" mean.
- `Module.new` accepts exactly the valid functions that come to under 4 GiB, and never panics.
- `encode` writes exactly `module.size` bytes. Which bytes they are is only tested.
- `decode` ends without a panic on any bytes, if memory lasts, and its module is no larger than they
  are. Which bytes it accepts, and what it reads from them, is only tested.

These are proved of the result of inlining. guarantees.stet defines the terms that their claims use.
- The module grows by exactly the bytes that were spent, and so by no more than the allowance. With
  exports, that's measured from the input less its unreachable functions.
- No function that's on a cycle of the input is copied, even inside another copy. That only calls to
  those are left as `recursive` is tested.
- No function that's on a cycle of the input gains more registers than the stack limit. That the
  limit applies to no other function is only tested.
- Every export is kept, and a function is `unreachable` exactly if no export reaches it in the
  input. That an export still reaches every kept function is only tested.
- The output has just the functions that are `kept`, in order, under their new numbers, with their
  names and parameters. That calls use the new numbers is only tested.
- The first export that's no function's number is the error, whatever the profile. With no such
  export and no profile, there's no error.

These are proved of the choice of calls:
- Each call that's taken fits, and scores best of those that fit and are worth taking.
- At the end, no call that's worth taking still fits, even with the bytes that were freed.

Both go by the inliner's own record of counts, savings, registers, cycles and last calls. That this
record is right is only tested. So are the way that ties go, and the list of decisions, with its
reasons and figures.

These are proved of the arguments of an inlined call:
- A copy starts with one move for each argument, in order, and never leaves out an `input`.
- It always leaves out a register or a constant whose parameter is unread. Otherwise it only leaves
  out a register whose parameter is never written.
- No move changes a register that an argument is read from. Of its caller's registers, a copy only
  writes the call's destination.

Those three are proved of a copy as it's first written. That each argument is evaluated exactly once
and in order when the program runs is only tested. It also needs the moves to read the right
registers and reach the output unchanged, jumps to land in the right places, and a call that's left
to keep its arguments, and none of that is proved.

### Checked on every call
`inline_calls` and `inline_and_prune` check these as they run, and panic if one fails:
- The output is a valid module, and has no call to a function that was removed.
- No call is inlined twice, and each that's left has one of the five reasons.
- The search for cycles missed none. The two proofs about cycles rest on this.
- Calls that share a score leave out the same number of moves and bytes.

### Only tested
- Programs behave as before, and so does each export. Random modules are run before and after, with
  up to 70 parameters, 30,000 registers and the largest counts.
- A recursion still returns on a stack that has the limit more at each level, and room for the
  functions that it calls.
- The reasons and figures are true. A plain inliner that splices and encodes every candidate at
  every step has to give the same decisions, fates and code, with and without exports. On larger
  modules, a search of every call has to make the same choices.
- Unaffected calls aren't rescored, even when bytes are freed. That goes by `scores_computed`, which
  doesn't count the ranking's checks that a score it holds is still current.
- A call that can't run twice in one run of its function is never guessed to be in a loop, and the
  order of a function's blocks changes no guess.
- Chains of calls that never ran stay within a limit on memory, in drawn orders of their functions,
  and get the answers that are on record.
- The order of a large function's blocks makes little difference to the time.
- An allowance is cut to what the format holds. slow/four_gib.stet tries that, and `too_large`, on a
  real module. It needs 9 GB, so it's run by hand. The other tests use a lower limit, or just sizes.
- `encode`, `decode` and the guessed counts agree with plain versions, on damaged bytes too, and
  it makes no difference how the work is divided among cores.
- With a stack limit of 65,535, the benchmark's module gets the answers that are on record, both as
  it's drawn and with every parameter read.
- Bytes read back as the module that was written. So does a listing, whatever the names.
- The interpreter is right.

## Speed
The choices are made on sizes and counts alone, and the code is written once, at the end. When a
function grows, only the calls to it are rescored, and those that leave out as many moves and bytes
share one score. Calls that don't fit are kept by what they cost, so freed bytes go straight to the
best that now does.

Decoding, reading the code, writing it and encoding all use every core, and only the choosing
doesn't. The answers are the same on any number of cores, and `STET_CORES` limits how many are used.

bench/whole_program.stet decodes, inlines and encodes a module of 100,000 functions (2.5 million
instructions, 600,000 calls, 30 MB). On four cores, that takes:

| Allowance | Guessed counts | Skewed counts |
|-|-|-|
| 5% | 0.18 s | 0.16 s |
| 20% | 0.20 s | 0.21 s |
| 100% | 0.32 s | 0.35 s |

With the uncalled functions exported, the inlining alone takes about two and a half times as long at
5%, where it inlines over three times as many calls, and a quarter longer at 100%.

To guess counts, a function is searched once for each depth of its loops, up to 16. That's too
little to notice in that module. For one that's nothing but loops, nested that deep or more, the
searches can make the inlining take nearly three times as long.

Constants that are passed to unread parameters have to be measured, and give a function more scores.
If every call in that module passes one or two, the inlining takes about 50 ms longer.

One core takes a little over twice as long. The peak is 600 MB, and about three quarters of that is
what the caller holds: the two modules, at 32 bytes an instruction, their bytes and the decisions.
So memory goes with the size of the output, and an allowance of gigabytes can be too much for a
machine. Even a module of 1 KB can use all that it's allowed.

bench/main.stet inlines awkward call graphs of a million calls in 0.1 to 0.65 s.

The next two tables are from bench/slow_inputs.stet, with an allowance of 0. They were measured on a
shared machine, and a quicker one took from a half to three quarters as long. So time your own
before you set a limit.

**A function whose locals live across branches** takes time for its instructions times those locals,
in whatever order its blocks are laid out. That's about 0.3 s for each billion. Here, short jumps
forward alternate with writes to drawn locals, and then each local is read:

| Locals | 200,000 instructions | 1,000,000 instructions |
|-|-|-|
| 6,000 | 0.4 s | 1.9 s |
| 60,000 | 2.8 s | 17 s |

**A function with unread parameters** takes time for the calls that are inlined into it, times the
kinds of call to it. That's about 60 ms for each million. Calls are of one kind if they leave out as
many moves and bytes, so there are more kinds with more parameters and more varied arguments, up to
one for each call. Here there are 100,000 calls to it, and as many are inlined into it. Each
argument is drawn from a register, `input` and constants of the three sizes:

| Unread parameters | Every call draws evenly | Each call favors a few |
|-|-|-|
| 3 | 0.3 s, with 33 kinds | 0.3 s, with 33 kinds |
| 16 | 3.9 s, with 600 kinds | 5.3 s, with 900 kinds |
| 70 | 16 s, with 2,500 kinds | 50 s, with 11,000 kinds |

The inliner isn't meant to be quick on a module that's built to be slow, so limit the time and
memory for one that you don't trust. Three other kinds take far longer than their size suggests, and
a little over 1 MB of any of them can take half a minute:
- A function with tens of thousands of locals, and as many ways into one loop.
- A call with tens of thousands of arguments, inside a function that's copied many times. Each copy
  goes through all of them, even if they need no moves.
- With exports, a chain of thousands of last calls whose counts are 0, in which each function comes
  before its caller, or nearly so. Ties take those from the bottom up, and each step copies the
  record of all the calls below it. So the time goes with the chain's length times the calls in it.
  A bare chain of 10,000 takes 0.3 s. With ten other calls in each function, one of 6,000 (900 KB)
  takes 5 s, and one of 12,000 takes 25 s. The memory only goes with the size of the input and the
  output, in any order of the functions: those three take 16, 50 and 130 MB.

## Names in a listing
`assembly.parse` reads any module's `listing` back as that module.

| A name that | Is written | As in |
|-|-|-|
| is a word of ASCII letters, digits, `_`, `-` and `.` | as it is | `fn square(1)` |
| is anything else, or is empty | as a JSON string | `fn "Vec::push"(2)`, `fn ""(0)`, `fn "a\"b\n"(0)` |
| several functions share | the same, and then `#` and the function's number | `fn max#3(2)`, `fn "Vec::new"#4(0)` |

A call spells the name just as its function does, as in `r0 = call max#3(r0, 1)`, so `"f"` isn't a
call to `f`. The number isn't part of the name, and in a text that you write, it can be any that
tells the functions apart.

## Working on the package
`inline_in_stretches`, in inliner.stet, runs the passes in this order. They're all in passes/.

| Pass | What it does | What helps it |
|-|-|-|
| survey | It reads the code once, lists the calls and their loops, and prices a copy of each function. | loops, template, facts, parameters, sweep, search |
| needs | It finds the functions that the exports reach. | |
| plan | It finds the cycles, gives each call a count, and groups the calls that cost the same. | cycles, shapes, sites, and ../counts |
| schedule | It chooses the calls, best first, and records each in the plan. No code moves yet. | queues, ranking, misfits, shelves, litter, prefetching |
| output | It writes the code that the plan describes. | render, positions, and ../batches |
| decisions | It gives each call its reason and its figures. | |

passes/stretches.stet divides the work among cores. Only proofs use call_graph.stet, call_trees.stet
and passes/proofs/. NOTES.md has the rules that a change must keep.

A module's own tests are beside it. tests/ has those for the whole inliner, with the plain versions
that they compare it with, and test/ has scripts that use large inputs. To check a change, run
`stet prove --thorough`, and then `stet test --thorough --scripts`.
