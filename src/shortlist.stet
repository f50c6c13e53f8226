// Keeps the best few paths that one symbol matches over one span.
//
// A few are enough. If a reading used a path that isn't among its span's best n, then swapping in
// each of those would give n better readings, all with different paths. src/proofs/enough.stet
// proves that.

import ./derivations { Derivation, DerivationId, Derivations }
import ./paths { PathId, Paths, ids_are_exact }

// A cost is wider than an Int here, so that a dear match that no reading uses can't overflow.
pub data Match {
  cost: i128,
  path: PathId,
  derivation: DerivationId,
  is_unused: Bool = false,
  edges: ProofOnly<List<Int>>,
}

// What all the shortlists of one parse share. A shortlist is a list of at most `capacity` matches,
// best first, in which no path appears twice.
pub data Ranking { capacity: Int, paths: Paths, derivations: Derivations }

// A shortlist is unused if no reading has its symbol over its span. Its paths aren't ranked, and
// its one match only says that the symbol matches somehow. It's a bug to make anything of it but
// another unused one.
pub fn is_unused(shortlist: [Match]) -> Bool { shortlist.size == 1 and shortlist[0].is_unused }

// Returns whether the shortlist changed. Any of the others will do for its one match.
pub fn Ranking.mark_unused(self, edit shortlist: List<Match>, others: [Match]) -> Bool {
  proved require @is_valid(shortlist) and @is_valid(others)
  claim @is_valid(shortlist) and (result or identical(shortlist, old shortlist))
  claim every way: Way { accounts_for(shortlist, @capacity, way) }

  if is_unused(shortlist) { return false }
  shortlist = [Match { ..others[0], is_unused: true }]
  true
}

// A quick test that spares the work of joining a path that `offer` would refuse.
pub fn Ranking.is_too_dear(self, shortlist: [Match], cost: i128) -> Bool {
  claim if result and @is_valid(shortlist) { is_full(shortlist, @capacity, cost) }

  shortlist.size == @capacity and shortlist.last() is some(worst) and cost > worst.cost
}

// An offer is `known` if its path is already there at no greater cost, and `outranked` if the
// shortlist is full of better paths.
pub type Outcome = added | known | outranked

pub fn Ranking.offer(
  edit self,
  edit shortlist: List<Match>,
  cost: i128,
  path: PathId,
  take derivation: Derivation,
) -> Outcome {
  spec was_valid = (old self).is_valid(old shortlist) and (old self).paths.has(path)
  require not is_unused(shortlist)
  claim @capacity == old @capacity and identical(@paths, old @paths)
  claim if was_valid { @is_valid(shortlist) and not has_unused(shortlist) }

  // Nothing is ever dropped in favor of something dearer.
  claim if was_valid {
    accounts_for(shortlist, @capacity, Way { cost, edges: @paths.edges(path) })
  }

  claim if was_valid { loses_nothing(old shortlist, shortlist, @capacity) }

  claim every way: Way {
    if has_way(shortlist, way) {
      has_way(old shortlist, way) or way == Way { cost, edges: @paths.edges(path) }
    }
  }

  claim if was_valid and result is not :added { identical(shortlist, old shortlist) }
  claim if was_valid and result is :outranked { is_full(shortlist, @capacity, cost) }

  prove if was_valid {
    every held in shortlist { (held.path == path) == (held.edges == @paths.edges(path)) }
  } by {
    prove every held in shortlist { (held.path == path) == (held.edges == @paths.edges(path)) } by {
      ids_are_exact(@paths, held.path, path)
    }
  }

  if shortlist.find_where(held => held.path == path) is some(at) {
    if shortlist[at].cost <= cost { return :known }
    _ = shortlist.remove(at)
  }

  rank = shortlist.partition_point(held => {
    held.cost < cost or (held.cost == cost and @paths.is_before(held.path, path))
  })

  if rank >= @capacity { return :outranked }
  shortlist.truncate(@capacity - 1)
  edges: ProofOnly<List<Int>> = proof_only(@paths.edges(path))
  shortlist.insert(rank, Match { cost, path, derivation: @derivations.add(derivation), edges })
  :added
}

pub spec fn Ranking.is_valid(self, shortlist: [Match]) -> Bool {
  is_ranked(shortlist, @capacity)
    and has_true_ids(shortlist, @paths)
    and (shortlist.size == 1 or not has_unused(shortlist))
}

pub spec fn has_unused(shortlist: [Match]) -> Bool {
  any held in shortlist { held.is_unused }
}

// A shortlist that was valid in the earlier state is valid in this one.
pub spec fn follows(ranking: Ranking, earlier: Ranking) -> Bool {
  ranking.capacity == earlier.capacity and ranking.paths.extends(earlier.paths)
}

pub spec fn is_ranked(shortlist: [Match], capacity: Int) -> Bool {
  shortlist.size <= capacity and every later in 0..shortlist.size {
    every earlier in 0..later {
      shortlist[earlier].cost <= shortlist[later].cost
        and shortlist[earlier].edges != shortlist[later].edges
    }
  }
}

pub spec fn has_true_ids(shortlist: [Match], paths: Paths) -> Bool {
  every held in shortlist {
    paths.has(held.path) and paths.edges(held.path) == held.edges
  }
}

// A path that a symbol could match, and what that would cost.
pub spec data Way { cost: Int, edges: List<Int> }

pub spec fn has_way(shortlist: [Match], way: Way) -> Bool {
  opaque

  any held in shortlist { held.cost == way.cost and held.edges == way.edges }
}

// The path is there at no greater cost, or the shortlist is full of paths that cost no more. An
// unused one accounts for every path.
pub spec fn accounts_for(shortlist: [Match], capacity: Int, way: Way) -> Bool {
  opaque

  (any held in shortlist { held.edges == way.edges and held.cost <= way.cost })
    or is_full(shortlist, capacity, way.cost)
    or has_unused(shortlist)
}

pub spec fn is_full(shortlist: [Match], capacity: Int, cost: Int) -> Bool {
  shortlist.size == capacity and every held in shortlist { held.cost <= cost }
}

pub spec fn loses_nothing(before: [Match], after: [Match], capacity: Int) -> Bool {
  every way: Way {
    if accounts_for(before, capacity, way) { accounts_for(after, capacity, way) }
  }
}
