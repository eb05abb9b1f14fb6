// What's true of a survey while it's being made.

part of survey

spec fn Survey.has_calls_of(self, functions: [Function]) -> Bool {
  are_listed(all_calls(functions), @calls, @callees) and are_firsts(@first_calls, functions)
}

spec fn are_firsts(firsts: [u32], functions: [Function]) -> Bool {
  opaque
  firsts.size == functions.size
    and every index, first in firsts { first == first_call(functions, index) }
}

proof fn firsts_join(
  firsts: [u32],
  functions: [Function],
  later: [u32],
  more: [Function],
  joined: [u32],
) {
  require are_firsts(firsts, functions), are_firsts(later, more)
  require firsts.is_prefix_of(joined), joined.size == firsts.size + later.size
  require every nth, first in later {
    joined[firsts.size + nth] == all_calls(functions).size + first
  }

  claim are_firsts(joined, functions + more)

  prove every index, first in joined { first == first_call(functions + more, index) } by {
    if index >= functions.size {
      prove (functions + more)[..index] == functions + more[..index - functions.size]
      prove first == all_calls(functions).size + later[index - functions.size]
    }
  }
}

// Whether they're the positions of the code's calls.
spec fn are_call_positions(positions: [u32], code: [Instruction]) -> Bool {
  positions.size == calls_in(code).size
    and every nth, position in positions { position == calls_in(code)[nth].position }
}

spec fn Survey.is_part_for(self, functions: [Function], has_templates: Bool) -> Bool {
  opaque
  @has_calls_of(functions) and (not has_templates or are_templates_of(@templates, functions))
}

spec fn lack_only(callees: [u32], templates: [Template?], missing: [Int]) -> Bool {
  every callee in callees {
    callee < templates.size and (templates[callee] is not none or missing.has(callee))
  }
}
