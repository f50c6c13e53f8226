// What a shortlist gains from the offers of src/offers.stet.

part of offers

// A shortlist is still valid, and has lost nothing.
spec fn improves(was: Ranking, before: [Match], ranking: Ranking, after: [Match]) -> Bool {
  follows(ranking, was)
    and ranking.is_valid(after)
    and has_unused(after) == has_unused(before)
    and loses_nothing(before, after, ranking.capacity)
}

spec fn adds_only_lifts(before: [Match], after: [Match], children: [Match], cost: Int) -> Bool {
  every way: Way {
    if has_way(after, way) {
      has_way(before, way) or any child in children { way == lifted(way_of(child), cost) }
    }
  }
}

spec fn adds_only_pairs(
  before: [Match],
  after: [Match],
  lefts: [Match],
  rights: [Match],
  cost: Int,
) -> Bool {
  every way: Way {
    if has_way(after, way) {
      has_way(before, way) or any left in lefts {
        any right in rights { way == joined(way_of(left), way_of(right), cost) }
      }
    }
  }
}

// The shortlist accounts for each combination before `lefts[at]` with `rights[rank]`, and for each
// with a right that's no longer usable.
spec fn has_combined(
  shortlist: [Match],
  capacity: Int,
  rule_cost: Int,
  lefts: [Match],
  rights: [Match],
  at: Int,
  rank: Int,
  usable: Int,
) -> Bool {
  every row, left in lefts {
    every column, right in rights {
      if row < at or (row == at and column < rank) or column >= usable {
        accounts_for(shortlist, capacity, joined(way_of(left), way_of(right), rule_cost))
      }
    }
  }
}
