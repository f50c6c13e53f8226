// Finds the cheapest grammatical readings through a lattice of alternative tokens.

pub module

import ./src/tokens

pub type Token = tokens.Token
pub type Lattice = tokens.Lattice
pub type LatticeError = tokens.LatticeError
