// Adds up the way across a path, given a way for each of its tokens.

import ../shortlist { Way }
import ./enough { joined }

// A number that isn't a token's has an edge that isn't one either, so it's on no route.
pub spec fn way_at(ways: [Way], token: Int) -> Way { ways.get(token) else no_way() }

pub spec fn no_way() -> Way { Way { cost: 0, edges: [-1] } }

pub spec fn along(ways: [Way], path: [Int]) -> Way {
  decreases path.size

  last = path.last() else return Way { cost: 0, edges: [] }
  joined(along(ways, path[..path.size - 1]), way_at(ways, last), 0)
}

pub proof fn along_both(ways: [Way], a: [Int], b: [Int]) {
  claim along(ways, a + b) == joined(along(ways, a), along(ways, b), 0)
  decreases b.size

  if b.size > 0 { along_both(ways, a, b[..b.size - 1]) }
}
