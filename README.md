# inliner
A Stet package that replaces a bytecode module's most rewarding calls with copies of their targets,
while holding the module's growth to a byte budget. It gives a reason for every call.

Add it to a project with `stet add PATH/TO/THIS/FOLDER you/inliner`, and then:

```stet
import you/inliner
import you/inliner/assembly

fn main() {
  module = assembly.parse(`
    fn main(0) {
    again:
      r0 = call square(input)
      output r0
      jump_if r0, again
      r0 = call square(7)
      ret r0
    }
    fn square(1) {
      r1 = mul r0, r0
      ret r1
    }
    `)

  outcome = inliner.inline_calls(module, 10)  // The module may grow by 10 bytes.
  for decision in outcome.decisions {
    Console.print("call at {decision.origin.instruction}: {decision.reason.explanation}")
  }

  Console.print("{module.size} bytes became {outcome.module.size}")
}
```
```text
call at 0: it saved the most per byte of the calls that fit
call at 3: its copy is larger than the allowance that's left
92 bytes became 101
```

Call counts are an optional third argument. Write a `counts.Profile` from your own profiler, or
take one from a run, as in `machine.run(module, 0, input: [3, 0]).profile`. Without one, the inliner
guesses that a loop or a recursive cycle goes around 8 times.

The demo counts a program's calls, inlines it within the allowance that you give, and runs it again:

    stet build demo/main.stet -o tmp/demo && tmp/demo 64

| Module | What it has |
|-|-|
| inliner | `inline_calls`, and its decisions and reasons |
| bytecode | The instructions, and `Module.new`, which checks a list of functions |
| encoding | `encode` and `decode`, and the layout of the bytes |
| assembly | `parse` and `listing`, for the text form above |
| counts | `Profile`, and `guess` |
| machine | `run`, an interpreter that defines what the bytecode means |

The instructions are a move, seven operators (`add sub mul div rem less equal`), `output`, `jump`,
`jump_if`, `call` and `ret`. An operand is a register, a constant or `input`, which consumes a value
each time that it's evaluated. The format holds 65,535 registers a function, and under 4 GiB in all.

## How calls are chosen
- **Savings** are a call's count times 8 instructions, plus 1 for each argument that needs no move.
  That's a register passed to a parameter that the target never writes, which the copy reads in place.
- **Growth** is the exact change in encoded size, for the target as it is now.
- **The order** is by savings per byte of growth, after the calls that add no bytes. Bytes that those
  free can be spent. A tie goes to the earlier caller, and then to its older call.
- **A copy's calls** join the ranking. They take a share of the originals' counts, in proportion to
  the target's runs that came from the inlined call, rounded down.
- **A call is left** if it's `recursive`, if it `never_runs`, if it needs `too_many_registers`, or if
  it's `over_budget`.

## Speed
The choices are made on sizes and counts alone, and the code is written once, at the end. When a
function grows, only the calls to it are rescored, and those with the same growth share one score.

Decoding, reading the code, writing it and encoding all use every core, and only the choosing
doesn't. The answers are the same on any number of cores, and `STET_CORES` limits how many are used.

bench/whole_program.stet decodes, inlines and encodes a module of 100,000 functions (2.5 million
instructions, 600,000 calls, 30 MB). On four cores, that takes:

| Allowance | Guessed counts | Skewed counts |
|-|-|-|
| 5% | 0.18 s | 0.16 s |
| 20% | 0.20 s | 0.21 s |
| 100% | 0.32 s | 0.35 s |

One core takes a little over twice as long. The peak is 600 MB, and about three quarters of that is
what the caller holds: the two modules, at 32 bytes an instruction, their bytes and the decisions.
So memory goes with the size of the output, and an allowance of gigabytes can be too much for a
machine.

bench/main.stet inlines awkward call graphs of a million calls in 0.1 to 0.65 s. The slow case is a
huge function whose locals live across branches, which takes over half a second for 60,000 locals.

## What's checked
**Proved**
- `Module.new` gives a module the total size of its functions. For a module from `decode` or
  `inline_calls`, which add up sizes as they write, that's only tested.
- Reading the bytes in `decode` never panics. Measuring and checking what's read is only tested.
- Scores are in a strict, total order, in which a call that adds bytes never beats one that adds
  none, or one that saves more per byte. That the ranking follows this order is only tested.
- A call is only taken if its predicted growth fits in what's left of the allowance.

**Checked on every call,** which panics if one of these fails
- The result is a valid module that grew by exactly the predicted bytes, and so by no more than the
  allowance. Instructions that are kept from the input aren't checked or measured again.
- Each call that's left has one of the four reasons.
- `encode` writes exactly `module.size` bytes.

**Only tested**
- Programs behave as before, with each argument evaluated once and in order. Random modules are run
  before and after.
- The best call that fits is taken next, and the reasons and figures are true. A plain inliner that
  splices and encodes every candidate at every step has to give the same decisions and code. On
  larger modules, a search of every call has to make the same choices.
- No recursive cycle is expanded, and unaffected calls aren't rescored.
- `encode`, `decode` and the guessed counts agree with plain versions, on damaged bytes too, and
  it makes no difference how the work is divided among cores.
- The benchmark's module gets the answers that it got before the package was tuned.
- Bytes and text read back as the module that was written, and the interpreter is right.
