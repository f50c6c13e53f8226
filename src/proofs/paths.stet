// Why a path has only one node in src/paths.stet.

part of paths

spec fn is_well_formed(nodes: [Node], edge_count: Int, at: Int) -> Bool {
  node = nodes.get(at) else return false
  (node.edges.size > 0
      and node.edges[0] == node.first
      and node.edges[node.edges.size - 1] == node.last)
    and (every edge in node.edges { node.first <= edge <= node.last })
    and match node.halves {
      none => at < edge_count and node.edges == [at]
      some(halves) => edge_count <= at
        and 0 <= Int(halves.low) < at
        and 0 <= Int(halves.high) < at
        and is_made_of(node, nodes[Int(halves.low)], nodes[Int(halves.high)])
    }
}

spec fn is_made_of(node: Node, low: Node, high: Node) -> Bool {
  are_halves(low, high)
    and node.first == low.first
    and node.last == high.last
    and low.edges.size > 0
    and high.edges.size > 0
    and node.edges == low.edges + high.edges
}

// The highest bit where their edges differ is the same all through each of the two.
spec fn are_halves(low: Node, high: Node) -> Bool {
  low.first <= low.last < high.first <= high.last
    and spread(low.first, low.last) < spread(low.first, high.last)
    and spread(high.first, high.last) < spread(low.first, high.last)
}

spec fn spread(first: u32, last: u32) -> Int {
  opaque

  height_of(first, last)
}

// Going up through three numbers, the highest bit that changes does so only once.
proof fn changes_once(x: u32, y: u32, z: u32) {
  require x <= y <= z
  claim spread(x, z) == max(spread(x, y), spread(y, z))
  claim if x < z { spread(x, y) != spread(y, z) }
  claim spread(x, x) == 0 and spread(z, z) == 0 and spread(x, y) >= 0 and spread(y, z) >= 0

  prove if x < z { height_of(x, y) != height_of(y, z) } by bits
  prove (x ^ z) == ((x ^ y) ^ (y ^ z))

  wider_wins(x ^ y, y ^ z)
  wider_wins(y ^ z, x ^ y)
}

proof fn wider_wins(a: u32, b: u32) {
  claim if a.bit_width() > b.bit_width() { (a ^ b).bit_width() == a.bit_width() } by bits
}

// Each of the three ways to join two paths gives two halves.
proof fn splits_of_join(paths: Paths, a: PathId, b: PathId) {
  require paths.has(a), paths.has(b), paths.nodes[a].last < paths.nodes[b].first

  spec left = paths.nodes[a]
  spec right = paths.nodes[b]
  spec whole = spread(left.first, right.last)
  claim whole == height_of(left.first, right.last)
  claim spread(left.first, left.last) == left.height() <= whole
  claim spread(right.first, right.last) == right.height() <= whole
  claim if left.height() == whole {
    left.halves is some(halves)
      and paths.has(halves.high)
      and spread(paths.nodes[Int(halves.high)].first, right.last) < whole
  }

  claim if right.height() == whole {
    right.halves is some(halves)
      and paths.has(halves.low)
      and spread(left.first, paths.nodes[Int(halves.low)].last) < whole
  }

  prove is_well_formed(paths.nodes, paths.edge_count, Int(b))
  changes_once(left.first, left.last, right.last)
  changes_once(left.first, right.first, right.last)
  if left.halves is some(halves) {
    changes_once(left.first, paths.nodes[Int(halves.high)].first, left.last)
    changes_once(left.first, paths.nodes[Int(halves.high)].first, right.last)
  }

  if right.halves is some(halves) {
    changes_once(right.first, paths.nodes[Int(halves.low)].last, right.last)
    changes_once(left.first, paths.nodes[Int(halves.low)].last, right.last)
  }
}

// If one low half were shorter, the edge after it would be in both a low half and a high one.
proof fn has_one_split(a: Node, a_low: Node, a_high: Node, b: Node, b_low: Node, b_high: Node) {
  require is_made_of(a, a_low, a_high), is_made_of(b, b_low, b_high)
  require a.edges == b.edges, a.first == b.first, a.last == b.last, a_high.edges[0] == a_high.first
  require every edge in b_low.edges { b_low.first <= edge <= b_low.last }
  claim a_low.edges.size >= b_low.edges.size

  if a_low.edges.size < b_low.edges.size {
    changes_once(a.first, a_high.first, b_low.last)
    changes_once(a.first, a_high.first, a.last)
  }
}

proof fn has_one_node(paths: Paths, a: Int, b: Int) {
  require 0 <= a < paths.nodes.size, 0 <= b < paths.nodes.size
  require paths.nodes[a].edges == paths.nodes[b].edges
  claim a == b
  decreases a

  nodes = paths.nodes
  if nodes[a].halves is some(x) and nodes[b].halves is some(y) {
    has_one_split(
      nodes[a],
      nodes[Int(x.low)],
      nodes[Int(x.high)],
      nodes[b],
      nodes[Int(y.low)],
      nodes[Int(y.high)],
    )
    has_one_split(
      nodes[b],
      nodes[Int(y.low)],
      nodes[Int(y.high)],
      nodes[a],
      nodes[Int(x.low)],
      nodes[Int(x.high)],
    )
    has_one_node(paths, Int(x.low), Int(y.low))
    has_one_node(paths, Int(x.high), Int(y.high))
  }
}
