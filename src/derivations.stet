// Records how each match of a symbol was made, so that a tree can be built from it later.

pub type DerivationId = index of Derivations.all

// The number in `token` is an index in the lattice's tokens. A token that's `skipped` adds nothing
// to a tree.
pub type Derivation = token(Int) | skipped | joined(Parts)

// With no rule, this is the first few symbols of a longer rule, and will be the left of the rest.
pub data Parts { rule: Int?, left: DerivationId?, right: DerivationId? }

// A derivation never changes, and refers only to earlier ones, so none can contain itself.
pub type Derivations { pub readonly all: List<Derivation> = [] }

pub fn Derivations.new() -> Derivations { Derivations {} }

pub fn Derivations.add(edit self, take derivation: Derivation) -> DerivationId {
  @all.push(derivation)
  DerivationId(@all.size - 1)
}
