// Makes profiles for the tests. It isn't a .tests file, since the scripts in test/ use it too.

import ../bytecode { Module }
import ../counts { Count, FunctionCounts, Profile }

// Each row is a function's entries, and then its calls' counts.
pub fn of(rows: [List<Count>]) -> Profile {
  Profile { functions: rows.map(row => FunctionCounts { entries: row[0], calls: copy row[1..] }) }
}

// Every count in it is 0.
pub fn unrun(module: Module) -> Profile {
  Profile {
    functions: module.functions.map(function => {
      calls = function.code.count(instruction => instruction is :call(_, _, _))
      FunctionCounts { calls: List<Count>.filled(calls, 0) }
    }),
  }
}
