// Takes a real module to the format's limit. It needs about 9 GB, so the gate doesn't run it.
//
//     stet build slow/four_gib.stet -o tmp/four_gib && tmp/four_gib

import ../assembly
import ../bytecode { Function, Invalid, Module }
import ../encoding
import ../inliner { Reason }

const largest = (1 << 32) - 1

// Names fill most of it, and each of its two calls would add 3 bytes.
fn functions_of_size(size: Size) -> List<Function> {
  start = assembly.parse(`
    fn main(1) { r0 = call square(r0)  r0 = call square(r0)  ret r0 }
    fn square(1) { r1 = mul r0, r0  ret r1 }
    `)

  var functions = copy start.functions, left = size - start.size
  nameless = Function {
    name: "",
    parameters: 0,
    registers: 0,
    code: List.filled(10_000, :ret(:input)),
  }

  for count in reverse 1..=1024 {
    share = left / count
    functions.push(Function { ..nameless, name: "x".repeat(share - nameless.encoded_size()) })
    left -= share
  }

  functions
}

fn inlined_to_the_limit() -> Module {
  outcome = inliner.inline_calls(Module.new(functions_of_size(largest - 3)), Int.max_value())
  story = outcome.decisions.map(each => (each.reason, each.bytes_left))
  if story != [(Reason.best_score, 3), (:over_budget, 0)] { panic("the allowance wasn't cut") }
  take outcome.module
}

// The module is at the limit when the second call becomes the last.
fn prune_at_the_limit() {
  module = Module.new(functions_of_size(largest - 3))
  exports = List.filled_by(module.functions.size, index => index).filter(index => index != 1)
  pruned = inliner.inline_and_prune(module, exports, Int.max_value())
  story = pruned.decisions.map(each => (each.reason, each.bytes_left))
  if story != [(Reason.best_score, 3), (:last_call, 0)] or pruned.module.size != largest - 28 {
    panic("the last call wasn't taken")
  }
}

fn expect_too_large<E>(make: fn() -> Module fails Invalid | E) {
  _ = make() catch Invalid { flaw: :too_large, .. } { return }
  panic("a module of 4 GiB was accepted")
}

fn main() {
  expect_too_large(() => Module.new(functions_of_size(largest + 1)))
  prune_at_the_limit()

  var bytes = encoding.encode(inlined_to_the_limit())
  if bytes.size != largest or encoding.decode(bytes).size != largest {
    panic("the largest module doesn't read back")
  }

  // The last `ret input` becomes `ret 0`, which is a byte longer.
  bytes[largest - 1] = 1
  bytes.push(0)
  expect_too_large(() => encoding.decode(bytes))
  Console.print("a module can have {largest} bytes, and no more")
}
