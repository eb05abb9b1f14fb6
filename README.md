# inliner
A bytecode inliner that replaces the most rewarding calls with copies of their targets, while
holding the module's growth to a byte budget.
