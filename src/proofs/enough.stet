// Why a few paths for each span are enough. Whatever a shortlist accounts for without holding it,
// the shortlists that are built from it account for too.

import ../shortlist { Match, Way, accounts_for, has_unused, is_full, is_ranked }

pub spec fn way_of(held: Match) -> Way { Way { cost: held.cost, edges: held.edges } }

pub spec fn lifted(way: Way, cost: Int) -> Way { Way { cost: way.cost + cost, edges: way.edges } }

pub spec fn joined(left: Way, right: Way, cost: Int) -> Way {
  Way { cost: left.cost + right.cost + cost, edges: left.edges + right.edges }
}

// The parent accounts for all that the child does, at an extra cost.
pub spec fn covers_lift(parent: [Match], capacity: Int, child: [Match], cost: Int) -> Bool {
  every way: Way {
    if accounts_for(child, capacity, way) { accounts_for(parent, capacity, lifted(way, cost)) }
  }
}

pub spec fn covers_pair(
  parent: [Match],
  capacity: Int,
  lefts: [Match],
  rights: [Match],
  cost: Int,
) -> Bool {
  every left: Way {
    every right: Way {
      if accounts_for(lefts, capacity, left) and accounts_for(rights, capacity, right) {
        accounts_for(parent, capacity, joined(left, right, cost))
      }
    }
  }
}

pub proof fn enough_for_lift(parent: [Match], capacity: Int, child: [Match], cost: Int) {
  require is_ranked(child, capacity), not has_unused(child), parent.size <= capacity
  require every held in child { accounts_for(parent, capacity, lifted(way_of(held), cost)) }
  claim covers_lift(parent, capacity, child, cost)

  prove every way: Way {
    if accounts_for(child, capacity, way) { accounts_for(parent, capacity, lifted(way, cost)) }
  } by {
    if is_full(child, capacity, way.cost) {
      fills_up(parent, capacity, child.map(held => lifted(way_of(held), cost)), way.cost + cost)
    }
  }
}

pub proof fn enough_for_pair(
  parent: [Match],
  capacity: Int,
  lefts: [Match],
  rights: [Match],
  cost: Int,
) {
  require is_ranked(lefts, capacity),
    not has_unused(lefts),
    is_ranked(rights, capacity),
    not has_unused(rights),
    parent.size <= capacity
  require every left in lefts {
    every right in rights {
      accounts_for(parent, capacity, joined(way_of(left), way_of(right), cost))
    }
  }

  claim covers_pair(parent, capacity, lefts, rights, cost)

  prove every right: Way {
    if accounts_for(rights, capacity, right) {
      every left in lefts {
        accounts_for(parent, capacity, joined(way_of(left), right, cost))
      }
    }
  } by {
    prove every left in lefts {
      accounts_for(parent, capacity, joined(way_of(left), right, cost))
    } by {
      enough_rights(parent, capacity, way_of(left), rights, right, cost)
    }
  }

  prove every left: Way {
    every right: Way {
      if accounts_for(lefts, capacity, left) and accounts_for(rights, capacity, right) {
        accounts_for(parent, capacity, joined(left, right, cost))
      }
    }
  } by {
    enough_lefts(parent, capacity, lefts, left, right, cost)
  }
}

proof fn enough_rights(
  parent: [Match],
  capacity: Int,
  left: Way,
  rights: [Match],
  right: Way,
  cost: Int,
) {
  require is_ranked(rights, capacity),
    not has_unused(rights),
    parent.size <= capacity,
    accounts_for(rights, capacity, right)
  require every held in rights {
    accounts_for(parent, capacity, joined(left, way_of(held), cost))
  }

  claim accounts_for(parent, capacity, joined(left, right, cost))

  if is_full(rights, capacity, right.cost) {
    ways = rights.map(held => joined(left, way_of(held), cost))
    fills_up(parent, capacity, ways, left.cost + right.cost + cost)
  }
}

proof fn enough_lefts(
  parent: [Match],
  capacity: Int,
  lefts: [Match],
  left: Way,
  right: Way,
  cost: Int,
) {
  require is_ranked(lefts, capacity),
    not has_unused(lefts),
    parent.size <= capacity,
    accounts_for(lefts, capacity, left)
  require every held in lefts {
    accounts_for(parent, capacity, joined(way_of(held), right, cost))
  }

  claim accounts_for(parent, capacity, joined(left, right, cost))

  if is_full(lefts, capacity, left.cost) {
    ways = lefts.map(held => joined(way_of(held), right, cost))

    fills_up(parent, capacity, ways, left.cost + right.cost + cost)
  }
}

pub proof fn enough_between(
  parent: [Match],
  capacity: Int,
  before: Way,
  middles: [Match],
  middle: Way,
  after: Way,
) {
  require is_ranked(middles, capacity),
    not has_unused(middles),
    parent.size <= capacity,
    accounts_for(middles, capacity, middle)
  require every held in middles {
    accounts_for(parent, capacity, joined(joined(before, way_of(held), 0), after, 0))
  }

  claim accounts_for(parent, capacity, joined(joined(before, middle, 0), after, 0))

  if is_full(middles, capacity, middle.cost) {
    ways = middles.map(held => joined(joined(before, way_of(held), 0), after, 0))
    fills_up(parent, capacity, ways, before.cost + middle.cost + after.cost)
  }
}

// A shortlist that accounts for as many different paths as it can hold has no room for a dearer
// one.
proof fn fills_up(shortlist: [Match], capacity: Int, ways: [Way], cost: Int) {
  require shortlist.size <= capacity, ways.size == capacity, ways.all_distinct(way => way.edges)
  require every way in ways { way.cost <= cost and accounts_for(shortlist, capacity, way) }
  claim is_full(shortlist, capacity, cost) or has_unused(shortlist)

  if has_unused(shortlist) or any way in ways { is_full(shortlist, capacity, way.cost) } { return }
  cheap = shortlist.filter(held => held.cost <= cost)
  keys = cheap.map(held => way_of(held).edges)

  pigeonhole(ways, way => way.edges, keys)
}
