// Gives each path through a lattice one id, however it was pieced together. An ambiguous grammar
// builds the same path in many ways, and this lets the chart notice that by comparing two numbers.
//
// The indexes of a path's edges rise, so a path is just a set of numbers. It's stored as a binary
// trie of their bits, whose shape depends only on the set, and no node is ever stored twice.
// Joining or ordering two paths takes a few steps for each bit of an index.

part proofs/paths

pub type PathId = index of Paths.nodes

// A node with no halves is a single edge. Otherwise `low` has the edges with a 0 at the highest bit
// where `first` and `last` differ, and `high` has the rest.
type Node { first: u32, last: u32, halves: Halves?, edges: ProofOnly<List<Int>> }
type Halves { low: PathId, high: PathId }

// The first `edge_count` nodes are the single edges.
pub type Paths { edge_count: Size, nodes: List<Node>, ids: Map<Halves, PathId> }
  claim @edge_count <= @nodes.size
  claim every at in 0..@nodes.size { is_well_formed(@nodes, @edge_count, at) }
  claim every at, node in @nodes {
    if node.halves is some(halves) { @ids.get(halves) is some(id) and Int(id) == at }
  }
  claim every halves, id in @ids { @nodes.get(Int(id)) is some(node) and node.halves == halves }

pub spec fn Paths.has(self, id: PathId) -> Bool { 0 <= Int(id) < @nodes.size }

// The path that an id stands for.
pub spec fn Paths.edges(self, id: PathId) -> [Int] {
  if @nodes.get(Int(id)) is some(node) { node.edges } else { [] }
}

// Every id of an earlier state still stands for the same path.
pub spec fn Paths.extends(self, earlier: Paths) -> Bool {
  earlier.nodes.size <= @nodes.size
    and every at, node in earlier.nodes { identical(@nodes[at], node) }
}

// Two paths have one id exactly when they're the same path.
pub proof fn ids_are_exact(paths: Paths, a: PathId, b: PathId) {
  require paths.has(a), paths.has(b)
  claim (a == b) == (paths.edges(a) == paths.edges(b))

  if paths.edges(a) == paths.edges(b) { has_one_node(paths, Int(a), Int(b)) }
}

pub fn Paths.new(edge_count: Size) -> Paths {
  nodes = List.filled_by(edge_count, edge => Node.single(u32(edge)))
  Paths { edge_count, nodes, ids: Map() }
}

pub fn Paths.single(self, edge: Int) -> PathId {
  require 0 <= edge < @edge_count
  claim @has(result) and @edges(result) == [edge]

  PathId.at(@nodes, edge)
}

// Returns the path that follows `a` and then `b`.
// allow(may-not-terminate): each call goes down one of two tries, which are at most 32 levels deep.
pub fn Paths.join(edit self, a: PathId, b: PathId) -> PathId {
  require a.last < b.first
  claim @extends(old self) and @has(result)
  claim @edges(result) == (old self).edges(a) + (old self).edges(b)

  proof splits_of_join(self, a, b)
  height = height_of(a.first, b.last)
  if a.halves is some(halves) and a.height() == height {
    @node_of(halves.low, @join(halves.high, b))
  } else if b.halves is some(halves) and b.height() == height {
    @node_of(@join(a, halves.low), halves.high)
  } else {
    @node_of(a, b)
  }
}

// Adds a path's edges to a list, in order.
// allow(may-not-terminate): each call goes down a trie, which is at most 32 levels deep.
pub fn Paths.list_edges(self, id: PathId, edit edges: List<Int>) {
  claim edges == old edges + @edges(id)

  halves = id.halves else return edges.push(id.first)
  @list_edges(halves.low, edit edges)
  @list_edges(halves.high, edit edges)
}

// Says whether `a` has the lowest edge that's in only one of the two paths. For paths between the
// same positions, that's the one whose token was listed first, at the point where they part.
// allow(may-not-terminate): each call goes down one of two tries, which are at most 32 levels deep.
pub fn Paths.is_before(self, a: PathId, b: PathId) -> Bool {
  if a == b { return false }
  if a.first != b.first { return a.first < b.first }

  // A shorter trie lies within the low half of a taller one, which has more edges after that.
  match (a.halves, b.halves) {
    (some(x), _) if a.height() > b.height() => x.low == b or @is_before(x.low, b)
    (_, some(y)) if a.height() < b.height() => @is_before(a, y.low)
    (some(x), some(y)) if x.low == y.low => @is_before(x.high, y.high)
    (some(x), some(y)) => @is_before(x.low, y.low)
    else => panic("an edge has only one node")
  }
}

fn Node.single(edge: u32) -> Node {
  Node { first: edge, last: edge, halves: none, edges: proof_only([Int(edge)]) }
}

fn Node.height(self) -> Int { height_of(@first, @last) }

fn height_of(first: u32, last: u32) -> Int { (first ^ last).bit_width() }

fn Paths.node_of(edit self, low: PathId, high: PathId) -> PathId {
  proved require @has(low) and @has(high) and are_halves(@nodes[low], @nodes[high])
  claim @extends(old self) and @has(result)
  claim @edges(result) == (old self).edges(low) + (old self).edges(high)

  halves = Halves { low, high }
  unused = PathId(@nodes.size)
  id = @ids.get_or_insert(halves, unused)
  if id == unused {
    @nodes.push(Node {
      first: low.first,
      last: high.last,
      halves,
      edges: proof_only(@nodes[low].edges + @nodes[high].edges),
    })
  }

  id
}
