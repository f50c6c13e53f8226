// Gives each path through a lattice one id, however it was pieced together. An ambiguous grammar
// builds the same path in many ways, and this lets the chart notice that by comparing two numbers.
//
// The indexes of a path's edges rise, so a path is just a set of numbers. It's stored as a binary
// trie of their bits, whose shape depends only on the set, and no node is ever stored twice.
// Joining or ordering two paths takes a few steps for each bit of an index.

pub type PathId = index of Paths.nodes

// A node with no halves is a single edge. Otherwise `low` has the edges with a 0 at the highest bit
// where `first` and `last` differ, and `high` has the rest.
type Node { first: u32, last: u32, halves: Halves? }
type Halves { low: PathId, high: PathId }

pub type Paths { nodes: List<Node>, ids: Map<Halves, PathId> }

pub fn Paths.new(edge_count: Size) -> Paths {
  nodes =
    List.filled_by(edge_count, edge => Node { first: u32(edge), last: u32(edge), halves: none })
  Paths { nodes, ids: Map() }
}

pub fn Paths.single(self, edge: Int) -> PathId { PathId.at(@nodes, edge) }

// Returns the path that follows `a` and then `b`.
// allow(may-not-terminate): each call goes down one of two tries, which are at most 32 levels deep.
pub fn Paths.join(edit self, a: PathId, b: PathId) -> PathId {
  require a.last < b.first

  height = (a.first ^ b.last).bit_width()
  if a.halves is some(halves) and a.height() == height {
    @node_of(halves.low, @join(halves.high, b))
  } else if b.halves is some(halves) and b.height() == height {
    @node_of(@join(a, halves.low), halves.high)
  } else {
    @node_of(a, b)
  }
}

// Says whether `a` has the lowest edge that's in only one of the two paths. For paths between the
// same positions, that's the one whose token was listed first, at the point where they part.
// allow(may-not-terminate): each call goes down one of two tries, which are at most 32 levels deep.
pub fn Paths.is_before(self, a: PathId, b: PathId) -> Bool {
  if a == b { return false }
  if a.first != b.first { return a.first < b.first }

  // A shorter trie lies within the low half of a taller one, which has more edges after that.
  match (a.halves, b.halves) {
    (some(x), _) if a.height() > b.height() => x.low == b or @is_before(x.low, b)
    (_, some(y)) if a.height() < b.height() => @is_before(a, y.low)
    (some(x), some(y)) if x.low == y.low => @is_before(x.high, y.high)
    (some(x), some(y)) => @is_before(x.low, y.low)
    else => panic("an edge has only one node")
  }
}

fn Node.height(self) -> Int { (@first ^ @last).bit_width() }

fn Paths.node_of(edit self, low: PathId, high: PathId) -> PathId {
  halves = Halves { low, high }
  unused = PathId(@nodes.size)
  id = @ids.get_or_insert(halves, unused)
  if id == unused {
    @nodes.push(Node { first: low.first, last: high.last, halves })
  }

  id
}
