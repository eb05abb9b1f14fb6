// Replaces a module's most rewarding calls with copies of their targets, within a byte budget.

pub module
