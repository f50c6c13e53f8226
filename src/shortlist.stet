// Keeps the best few paths that one symbol matches over one span.
//
// A few are enough. If a reading used a path that isn't among its span's best n, then swapping in
// each of those would give n better readings, all with different paths.

import ./derivations { Derivation, DerivationId, Derivations }
import ./paths { PathId, Paths }

// A cost is wider than an Int here, so that a dear match that no reading uses can't overflow.
pub data Match { cost: i128, path: PathId, derivation: DerivationId }

// What all the shortlists of one parse share. A shortlist is a list of at most `capacity` matches,
// best first, in which no path appears twice.
pub data Ranking { capacity: Int, paths: Paths, derivations: Derivations }

// A quick test that spares the work of joining a path that `offer` would refuse.
pub fn Ranking.is_too_dear(self, shortlist: [Match], cost: i128) -> Bool {
  shortlist.size == @capacity and shortlist.last() is some(worst) and cost > worst.cost
}

// An offer is `known` if its path is already there at no greater cost, and `outranked` if the
// shortlist is full of better paths.
pub type Outcome = added | known | outranked

pub fn Ranking.offer(
  edit self,
  edit shortlist: List<Match>,
  cost: i128,
  path: PathId,
  take derivation: Derivation,
) -> Outcome {
  spec was_valid = is_valid(old shortlist, old @capacity)
  claim @capacity == old @capacity
  claim if was_valid { is_valid(shortlist, @capacity) }

  // Nothing is ever dropped in favor of something dearer.
  claim if was_valid { accounts_for(shortlist, @capacity, cost, path) }
  claim if was_valid {
    every held in old shortlist { accounts_for(shortlist, @capacity, held.cost, held.path) }
  }

  if shortlist.find_where(held => held.path == path) is some(at) {
    if shortlist[at].cost <= cost { return :known }
    _ = shortlist.remove(at)
  }

  rank = shortlist.partition_point(held => {
    held.cost < cost or (held.cost == cost and @paths.is_before(held.path, path))
  })

  if rank >= @capacity { return :outranked }
  shortlist.truncate(@capacity - 1)
  shortlist.insert(rank, Match { cost, path, derivation: @derivations.add(derivation) })
  :added
}

spec fn is_valid(shortlist: [Match], capacity: Int) -> Bool {
  shortlist.size <= capacity and every later in 0..shortlist.size {
    every earlier in 0..later {
      shortlist[earlier].cost <= shortlist[later].cost
        and shortlist[earlier].path != shortlist[later].path
    }
  }
}

// The path is there at no greater cost, or the shortlist is full of paths that cost no more.
spec fn accounts_for(shortlist: [Match], capacity: Int, cost: i128, path: PathId) -> Bool {
  (any held in shortlist { held.path == path and held.cost <= cost })
    or (shortlist.size == capacity and every held in shortlist { held.cost <= cost })
}
