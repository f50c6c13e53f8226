type EdgeIndex = Int where 0 <= it < 70

// Joins the edges in an order that the cuts choose.
fn Paths.assembled(edit self, edges: [Int], cuts: [u8]) -> PathId {
  if edges.size == 1 { return @single(edges[0]) }
  cut = 1 + Int(cuts.get(edges.size) else 0) % (edges.size - 1)
  @join(@assembled(edges[..cut], cuts), @assembled(edges[cut..], cuts))
}

fn rising(edges: [EdgeIndex]) -> List<Int> { Set.of(edges.map(edge => Int(edge))).keys().sorted() }

test "a path has one id, however it was joined" (
  first: EdgeIndex,
  rest: List<EdgeIndex>,
  some_cuts: [u8; 16],
  other_cuts: [u8; 16],
) {
  edges = rising(rest + [first])
  var paths = Paths.new(70)
  expect paths.assembled(edges, some_cuts) == paths.assembled(edges, other_cuts)
}

test "every pair of small sets is told apart, and ordered by the lowest edge that one lacks" {
  // These straddle several powers of two.
  edges: List<Int> = [0, 3, 4, 5, 8, 64]
  var paths = Paths.new(70), sets = List<(List<Int>, PathId)>()
  for mask in 1..64 {
    var chosen = List<Int>()
    for bit, edge in edges {
      if ((mask >> bit) & 1) == 1 { chosen.push(edge) }
    }

    sets.push((chosen, paths.assembled(chosen, [])))
  }

  for (a, a_id) in sets {
    for (b, b_id) in sets {
      lowest = edges.first_where(edge => a.has(edge) != b.has(edge))
      expect (a_id == b_id) == (lowest is none)
      expect paths.is_before(a_id, b_id) == (lowest is some(edge) and a.has(edge))
    }
  }
}
