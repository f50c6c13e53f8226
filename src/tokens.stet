// A recognizer's guesses, as the caller gives them and as the parser walks them.

// A guess that the input between two positions says `text`. A grammar's rules name its `kind`.
pub data Token { from: Int, to: Int, kind: Text, text: Text, cost: Int = 0 }

// A reading has to cover all of the input from `start` to `end`. Positions may be any numbers that
// rise through the input, and the tokens may be in any order.
pub data Lattice { start: Int, end: Int, tokens: List<Token> }

// Joins the texts of a path's tokens, which are given by their indexes.
pub fn Lattice.text(self, path: [Int], separator: Str = " ") -> Text {
  path.map(token => @tokens[token].text[..]).join(separator)
}

// The number in `not_forward` is an index in the lattice's tokens.
pub type LatticeError = ends_before_start | not_forward(Int)

LatticeError is Shown {
  fn text(self) -> Text {
    match self {
      :ends_before_start => "the lattice ends before it starts"
      :not_forward(token) => "token {token} doesn't end after it starts"
    }
  }
}

// A token that a reading may use. It runs between columns, which are the lattice's positions
// renumbered from 0 with no gaps. `token` is its index in the lattice's tokens.
pub data Edge { token: Int, from: Int, to: Int }

// The edges are ordered by where they start, and then as their tokens were listed. So the edges'
// indexes rise along any path. `arriving` has the indexes of those that end at each column.
pub data Columns { edges: List<Edge>, arriving: List<List<Int>> }

pub fn Columns.leaving(self, column: Int) -> [Edge] {
  first = @edges.partition_point(edge => edge.from < column)
  @edges[first..@edges.partition_point(edge => edge.from <= column)]
}

pub fn columns_of(lattice: Lattice) -> Columns fails LatticeError {
  if lattice.end < lattice.start { fail :ends_before_start }

  // A token that doesn't move forward could be part of a loop, which has endless paths.
  if lattice.tokens.find_where(token => token.to <= token.from) is some(at) {
    fail :not_forward(at)
  }

  usable = usable_tokens(lattice)
  var positions: List<Int> = [lattice.start, lattice.end]
  for at in usable {
    positions.extend([lattice.tokens[at].from, lattice.tokens[at].to])
  }

  positions.sort()
  positions.dedup()

  var edges = List<Edge>(), arriving = List.filled(positions.size, List<Int>())
  for at in usable {
    from = positions.partition_point(position => position < lattice.tokens[at].from)
    to = positions.partition_point(position => position < lattice.tokens[at].to)
    arriving[to].push(edges.size)
    edges.push(Edge { token: at, from, to })
  }

  Columns { edges, arriving }
}

// Returns the indexes of the tokens that lie between start and end, in the order of their edges.
// Tokens that differ only in cost are one guess, so only the first of the cheapest is kept.
fn usable_tokens(lattice: Lattice) -> List<Int> {
  var cheapest = Map<(Int, Int, Text, Text), Int>()
  for at, token in lattice.tokens {
    if token.from < lattice.start or token.to > lattice.end { continue }
    edit kept = cheapest.get_or_insert((token.from, token.to, token.kind, token.text), at)
    if token.cost < lattice.tokens[kept].cost { kept = at }
  }

  cheapest.values().sorted_by(at => (lattice.tokens[at].from, at))
}
