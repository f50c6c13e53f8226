# uncertain

A Stet package that finds the cheapest grammatical readings through a lattice of alternative tokens.
