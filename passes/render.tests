import ../assembly
import ../bytecode { Function }
import ../tests/helpers { first_function }
import ../tests/profiles
import ./sites { SiteId }

data Rendered { function: Function, positions: List<u32> }

// Inlines these sites in turn, and returns the first function.
fn rendered(source: Str, sites: [(u32, u32)]) -> Rendered {
  module = assembly.parse(source)
  surveyed = Survey.new(module)
  var planned = Plan.new(module, surveyed, profiles.unrun(module), bytecode.max_registers)
  var renderer = Renderer.new()
  for (caller, number) in sites {
    // The scheduler asks this first, and `inline_call` relies on it.
    id = SiteId { caller, number }
    expect planned.sites.get(id) is some(site) and planned.has_registers_for(site)
    planned.inline_call(id)
  }

  var draft = Draft.new()
  draft.revise(module, 0)
  renderer.render(module, surveyed, planned, 0, edit draft)
  result = Rendered {
    function: Function {
      ..module.functions[0],
      registers: planned.outlines[0].registers,
      code: draft.code,
    },
    positions: renderer.positions,
  }

  expect result.function.encoded_size()
    == module.functions[0].encoded_size() + planned.outlines[0].growth
  result
}

test "arguments are moved once and in order, even an input that the copy never reads" {
  source = `
    fn main(1) {
      r1 = call f(input, r0, input, r0)
      ret r1
    }
    fn f(4) {
      r3 = sub r2, r3
      r4 = mul r1, r3
      ret r4
    }
    `

  expect rendered(source, [(0, 0)]).function == first_function(`
    fn main(1) {
      r2 = input
      r4 = input
      r5 = r0
      r5 = sub r4, r5
      r6 = mul r0, r5
      r1 = r6
      ret r1
    }
    `)
}

test "a jump to the call reaches the setup, and a jump to the target's top doesn't" {
  source = `
    fn main(0) {
    again:
      r0 = call f()
      jump_if r0, again
      jump end
    end:
      ret 0
    }
    fn f(0) {
    top:
      r0 = add r0, 1
      jump_if input, more
      ret r0
    more:
      jump top
    }
    `

  expect rendered(source, [(0, 0)]).function == first_function(`
    fn main(0) {
    again:
      r1 = 0
    top:
      r1 = add r1, 1
      jump_if input, more
      r0 = r1
      jump after
    more:
      jump top
    after:
      jump_if r0, again
      jump end
    end:
      ret 0
    }
    `)
}

const nested = `
  fn main(1) {
    output r0
    r0 = call middle(r0)
    ret r0
  }
  fn middle(1) {
    output 1
    r1 = call leaf(r0)
    ret r1
  }
  fn leaf(1) { ret r0 }
  `

test "nested copies come out the same from the inside or the outside" {
  expect rendered(nested, each([(1, 0), (0, 0)], [(0, 0), (0, 1)])) == Rendered {
    function: first_function(`fn main(1, 4) { output r0  output 1  r2 = r0  r0 = r2  ret r0 }`),
    positions: [1, 2],
  }
}

test "a copy doesn't get what's inlined into its target afterward" {
  expect rendered(nested, [(0, 0), (1, 0)]).function.code[2] == :call(2, 2, [:register(0)])
}
