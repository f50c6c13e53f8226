// Why one pass over the tokens, in order of position, finds every position that a path reaches.

part of tokens

spec fn is_followed(lattice: Lattice, reached: Set<Int>, token: Token) -> Bool {
  not (token.from < token.to <= lattice.end and reached.has(token.from)) or reached.has(token.to)
}

proof fn one_more_token(lattice: Lattice, at: Int) {
  require 0 <= at < lattice.tokens.size

  spec token = lattice.tokens[at]
  claim if token.from < token.to <= lattice.end and is_reached(lattice, token.from) {
    is_reached(lattice, token.to)
  }

  prove every walk: Walk {
    if reaches(lattice, walk) and walk.to == token.from < token.to <= lattice.end {
      reaches(lattice, Walk { path: walk.path + [at], to: token.to })
    }
  }
}

proof fn has_every_walk(lattice: Lattice, reached: Set<Int>, walk: Walk) {
  require reached.has(lattice.start), reaches(lattice, walk)
  require every token in lattice.tokens { is_followed(lattice, reached, token) }
  claim reached.has(walk.to)
  decreases walk.path.size

  last = walk.path.last() else return
  shorter = Walk { path: walk.path[..walk.path.size - 1], to: lattice.tokens[last].from }
  has_every_walk(lattice, reached, shorter)
}
