// Times what a compiler does with a whole program: decode it, inline it and encode it again, at
// three allowances, with and without call counts. Then it does the same with a list that exports
// the functions that nothing calls.
//
// The arguments are how many functions the module has, and how many rounds to run. The times go to
// the log. What's printed depends only on the answers, so two builds should print the same.

import random
import ../counts { Profile }
import ../encoding
import ../inliner
import ./digest
import ./large_programs

type Times { decode: Duration = 0s, inline: Duration = 0s, encode: Duration = 0s }

fn main() -> u8 {
  (functions, rounds) = requested_sizes() else {
    Log.line("usage: whole_program [FUNCTIONS ROUNDS]")
    return 2
  }

  (bytes, skewed, uncalled) = load(functions)
  run_all(bytes, skewed, none, rounds)
  Console.print("with {uncalled.size} exports")
  run_all(bytes, skewed, uncalled, rounds)
  0
}

fn run_all(bytes: [u8], skewed: Profile, exports: [Int]?, rounds: Size) {
  var total = 0s
  for profile in [none, skewed] {
    for percent in [5, 20, 100] {
      var times = Times {}, checking = 0s
      start = Clock.monotonic()
      for round in 0..rounds {
        checking += run(bytes, exports, percent, profile, round == 0, edit times)
      }

      elapsed = Clock.monotonic() - start - checking
      total += elapsed
      Log.line(
        "  {(elapsed / rounds).ms()} ms: decode {(times.decode / rounds).ms()}, inline {(times.inline / rounds).ms()}, encode {(times.encode / rounds).ms()}"
      )
    }
  }

  Log.line("{total / rounds} a round")
}

fn requested_sizes() -> (Size, Size)? {
  match Env.args() {
    [] => (100_000, 3)
    [functions, rounds] if rounds != "0" =>
      (try Size.of(try functions.to_int()), try Size.of(try rounds.to_int()))
    else => none
  }
}

fn load(functions: Size) -> (List<u8>, Profile, List<Int>) {
  var rng = random.new(1)
  module = large_programs.whole_program(edit rng, functions)
  instructions = module.functions.sum(function => function.code.size)
  profile = large_programs.skewed_counts(edit rng, module)
  calls = profile.functions.sum(function => function.calls.size)
  Console.print(
    "{functions} functions, {instructions} instructions, {calls} calls, {module.size} bytes"
  )
  (encoding.encode(module), profile, large_programs.uncalled(module))
}

// Returns the time that it spent on describing the answer, which isn't part of the load.
fn run(
  bytes: [u8],
  exports: [Int]?,
  percent: Int,
  profile: Profile?,
  should_describe: Bool,
  edit times: Times,
) -> Duration {
  start = Clock.monotonic()
  module = encoding.decode(bytes)
  decoded = Clock.monotonic()
  outcome = inliner.inline_and_prune(module, exports, bytes.size * percent / 100, profile)
  inlined = Clock.monotonic()
  output = encoding.encode(outcome.module)
  encoded = Clock.monotonic()

  times.decode += decoded - start
  times.inline += inlined - decoded
  times.encode += encoded - inlined
  if not should_describe { return 0s }

  taken = outcome.decisions.count(decision => decision.reason.is_inlined)
  Console.print(
    "{percent}% {if profile is none { "guessed" } else { "skewed" }}: {output.size} bytes, {taken} of {outcome.decisions.size} calls inlined, {outcome.scores_computed} scores, digest {digest.of(output, outcome.decisions).hex(16)}"
  )
  Clock.monotonic() - encoded
}
