// Puts the inliner's answers in forms that are short enough to write out in a test.

import ../assembly
import ../bytecode { Function, Module }
import ../inliner { Decision, Outcome, Pruned }

// The fields of a decision that a story only tells if it's asked to.
pub type Detail = origin | count | savings | growth | bytes_left

// Each decision as "caller>callee reason", and then each of the details, as in "growth=3".
pub fn story(outcome: Outcome, details: [Detail] = []) -> List<Text> {
  outcome.decisions.map(made => told(made, outcome.module, details))
}

// The same with a list of exports. A function that was removed only has a name in the input.
pub fn pruned_story(input: Module, pruned: Pruned, details: [Detail] = []) -> List<Text> {
  pruned.decisions.map(made => told(made, input, details))
}

fn told(made: Decision, module: Module, details: [Detail]) -> Text {
  caller = module.functions[made.place.function]
  var line = "{caller.name}>{module.functions[made.callee].name} {made.reason.name}"
  for detail in details { line.add(" {detail.name}={value_of(made, detail)}") }
  line
}

fn value_of(made: Decision, detail: Detail) -> Text {
  match detail {
    :origin => "{made.origin.function}:{made.origin.instruction}"
    :count => "{made.count}"
    :savings => "{made.savings}"
    :growth => "{made.growth}"
    :bytes_left => "{made.bytes_left}"
  }
}

pub fn first_function(source: Str) -> Function { assembly.parse(source).functions[0] }

// Parses a module, and checks its encoded size.
pub fn module_of_size(source: Str, size: Int) -> Module {
  module = assembly.parse(source)
  expect module.size == size
  module
}
