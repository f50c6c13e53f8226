// A recognizer's guesses, as the caller gives them and as the parser walks them.

import ./promises { Walk, is_reached, reaches, runs_forward }

part proofs/tokens

// A guess that the input between two positions says `text`. A grammar's rules name its `kind`.
pub data Token { from: Int, to: Int, kind: Text, text: Text, cost: Int = 0 }

// A reading has to cover all of the input from `start` to `end`. Positions may be any numbers that
// rise through the input, and the tokens may be in any order.
pub data Lattice { start: Int, end: Int, tokens: List<Token> }

// Joins the texts of a path's tokens, which are given by their indexes.
pub fn Lattice.text(self, path: [Int], separator: Str = " ") -> Text {
  path.map(token => @tokens[token].text[..]).join(separator)
}

// Returns the furthest position that an unbroken path from the start reaches without passing the
// end. If that's short of the end, there's a gap, which no repair can bridge.
pub fn Lattice.furthest_position(self) -> Int {
  claim is_reached(self, result)
  claim every walk: Walk {
    if reaches(self, walk) { walk.to <= result }
  }

  order = List.filled_by(@tokens.size, at => at).sorted_by(at => @tokens[at].from)
  var reached = Set.of([@start]), furthest = @start
  prove reaches(self, Walk { path: [], to: @start })
  for done, at in order {
    invariant every position in reached { position <= furthest and is_reached(self, position) }
    invariant every each in order[..done] { is_followed(self, reached, @tokens[each]) }

    Token { from, to, .. } = @tokens[at]
    if not (from < to <= @end and reached.has(from)) { continue }
    proof one_more_token(self, at)
    reached.add(to)
    furthest = max(furthest, to)
  }

  prove every walk: Walk {
    if reaches(self, walk) { reached.has(walk.to) }
  } by {
    has_every_walk(self, reached, walk)
  }

  furthest
}

// The number in `not_forward` is an index in the lattice's tokens.
pub type LatticeError = ends_before_start | not_forward(Int)

LatticeError is Shown {
  fn text(self) -> Text {
    match self {
      :ends_before_start => "the lattice ends before it starts"
      :not_forward(token) => "token {token} doesn't end after it starts"
    }
  }
}

// A token that a reading may use. It runs between columns, which are the lattice's positions
// renumbered from 0 with no gaps. `token` is its index in the lattice's tokens.
pub data Edge { token: Int, from: Int, to: Int }

// The edges are ordered by where they start, and then as their tokens were listed. So the edges'
// indexes rise along any path. `arriving` has the indexes of those that end at each column.
pub type Columns {
  pub readonly edges: List<Edge>,
  pub readonly arriving: List<List<Int>>,
  pub readonly positions: ProofOnly<List<Int>>,
}
  claim @positions.size == @arriving.size > 0 and is_rising(@positions)
  claim every later in 0..@edges.size {
    every earlier in 0..later { @edges[earlier].from <= @edges[later].from }
  }
  claim every at, edge in @edges {
    0 <= edge.from < edge.to < @arriving.size and @arriving[edge.to].has(at)
  }

// Each edge runs where its token does, and each token within the lattice has an edge.
pub spec fn Columns.is_for(self, lattice: Lattice) -> Bool {
  @positions[0] == lattice.start
    and @positions[@positions.size - 1] == lattice.end
    and (every edge in @edges {
      lattice.tokens.get(edge.token) is some(token)
        and @positions[edge.from] == token.from
        and @positions[edge.to] == token.to
    })
    and every token in lattice.tokens {
      if lattice.start <= token.from and token.to <= lattice.end {
        any edge in @edges { stands_for(lattice.tokens, edge.token, token) }
      }
    }
}

// The token at `kept` is the same guess as the other, and costs no more.
pub spec fn stands_for(tokens: [Token], kept: Int, other: Token) -> Bool {
  tokens.get(kept) is some(token)
    and token.from == other.from
    and token.to == other.to
    and token.kind == other.kind
    and token.text == other.text
    and token.cost <= other.cost
}

pub fn Columns.leaving(self, column: Int) -> [Edge] {
  claim every edge in @edges {
    if edge.from == column { result.has(edge) }
  }

  @edges[@first_leaving(column)..@first_leaving(column + 1)]
}

// The index of the first edge that leaves this column or a later one.
pub fn Columns.first_leaving(self, column: Int) -> Size {
  claim result <= @edges.size and every at, edge in @edges { (at < result) == (edge.from < column) }

  @edges.partition_point(edge => edge.from < column)
}

pub fn columns_of(lattice: Lattice) -> Columns fails LatticeError {
  claim (fails :ends_before_start) == (lattice.end < lattice.start)
  claim succeeds == runs_forward(lattice)
  claim if fails :not_forward(at) {
    lattice.tokens.get(at) is some(token) and token.to <= token.from
  }

  claim if succeeds { result.is_for(lattice) }

  if lattice.end < lattice.start { fail :ends_before_start }

  // A token that doesn't move forward could be part of a loop, which has endless paths.
  if lattice.tokens.find_where(token => token.to <= token.from) is some(at) {
    fail :not_forward(at)
  }

  usable = usable_tokens(lattice)
  positions = positions_of(lattice, usable)
  var edges = List<Edge>(), arriving = List.filled(positions.size, List<Int>())
  for done, at in usable {
    invariant edges.size == done and arriving.size == positions.size
    invariant every index, edge in edges {
      edge.token == usable[index]
        and 0 <= edge.from < edge.to < positions.size
        and arriving[edge.to].has(index)
        and positions[edge.from] == lattice.tokens[edge.token].from
        and positions[edge.to] == lattice.tokens[edge.token].to
    }

    from = column_at(positions, lattice.tokens[at].from)
    to = column_at(positions, lattice.tokens[at].to)
    arriving[to].push(edges.size)
    edges.push(Edge { token: at, from, to })
  }

  Columns { edges, arriving, positions: proof_only(positions) }
}

// Returns the lattice's start and end, and those of some of its tokens, in order and once each.
fn positions_of(lattice: Lattice, usable: [Int]) -> List<Int> {
  proved require runs_forward(lattice) and every at in usable { lies_within(lattice, at) }
  claim is_rising(result) and result.first() == lattice.start and result.last() == lattice.end
  claim every at in usable {
    result.has(lattice.tokens[at].from) and result.has(lattice.tokens[at].to)
  }

  var positions: List<Int> = [lattice.start, lattice.end]
  for at in usable {
    invariant positions.has(lattice.start) and positions.has(lattice.end)
    invariant every position in positions { lattice.start <= position <= lattice.end }

    positions.extend([lattice.tokens[at].from, lattice.tokens[at].to])
  }

  positions.sort()
  positions.dedup()
  positions
}

fn column_at(positions: [Int], position: Int) -> Size {
  proved require is_rising(positions) and positions.has(position)
  claim positions.get(result) == position

  positions.partition_point(each => each < position)
}

spec fn is_rising(positions: [Int]) -> Bool {
  every later in 0..positions.size {
    every earlier in 0..later { positions[earlier] < positions[later] }
  }
}

spec fn lies_within(lattice: Lattice, at: Int) -> Bool {
  lattice.tokens.get(at) is some(token) and lattice.start <= token.from and token.to <= lattice.end
}

// Returns the indexes of the tokens that lie between start and end, in the order of their edges.
// Tokens that differ only in cost are one guess, so only the first of the cheapest is kept.
fn usable_tokens(lattice: Lattice) -> List<Int> {
  claim every at in result { lies_within(lattice, at) }
  claim every later in 0..result.size {
    every earlier in 0..later {
      lattice.tokens[result[earlier]].from <= lattice.tokens[result[later]].from
    }
  }

  claim every at, token in lattice.tokens {
    if lies_within(lattice, at) {
      any kept in result { stands_for(lattice.tokens, kept, token) }
    }
  }

  var cheapest = Map<(Int, Int, Text, Text), Int>()
  for at, token in lattice.tokens {
    invariant every guess, kept in cheapest {
      lies_within(lattice, kept) and guess == guess_of(lattice.tokens[kept])
    }

    invariant every done in 0..at {
      if lies_within(lattice, done) {
        cheapest.get(guess_of(lattice.tokens[done])) is some(kept)
          and stands_for(lattice.tokens, kept, lattice.tokens[done])
      }
    }

    if token.from < lattice.start or token.to > lattice.end { continue }
    edit kept = cheapest.get_or_insert(guess_of(token), at)
    if token.cost < lattice.tokens[kept].cost { kept = at }
  }

  cheapest.values().sorted_by(at => (lattice.tokens[at].from, at))
}

fn guess_of(token: Token) -> (Int, Int, Text, Text) {
  (token.from, token.to, token.kind, token.text)
}
