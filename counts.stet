// How often each call in a module is made.

pub module

pub type Count = Int where it >= 0

// `entries` is how often the host calls the function from outside the module. `calls` has a count
// for each of the function's call instructions, in order.
pub data FunctionCounts { entries: Count = 0, calls: List<Count> = [] }

// It has the counts for each of a module's functions, in order.
pub data Profile { functions: List<FunctionCounts> }
