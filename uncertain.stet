// Finds the cheapest grammatical readings through a lattice of alternative tokens.

pub module
