// Offers a shortlist the matches that a lift or a pair makes from other shortlists.

import ./derivations { Parts }
import ./proofs/enough {
  covers_lift, covers_pair, enough_for_lift, enough_for_pair, joined, lifted, way_of,
}
import ./shortlist {
  Match, Ranking, Way, accounts_for, follows, has_unused, has_way, is_unused, loses_nothing,
}
import ./tables { Lift }

part proofs/offers

// Offers each child, and returns whether the shortlist changed. The children are sorted, so once
// one is outranked, so are the rest.
pub fn apply_lift(
  edit ranking: Ranking,
  edit shortlist: List<Match>,
  lift: Lift,
  children: [Match],
) -> Bool {
  proved require ranking.is_valid(shortlist) and ranking.is_valid(children)
  require not is_unused(children)
  claim improves(old ranking, old shortlist, ranking, shortlist)
  claim covers_lift(shortlist, ranking.capacity, children, lift.cost)
  claim result or identical(shortlist, old shortlist)
  claim adds_only_lifts(old shortlist, shortlist, children, lift.cost)

  var has_changed = false
  for at, child in children {
    invariant every done in 0..at {
      accounts_for(shortlist, ranking.capacity, lifted(way_of(children[done]), lift.cost))
    }

    parts = lift.parts(child.derivation)
    match ranking.offer(edit shortlist, child.cost + lift.cost, child.path, :joined(parts)) {
      :added => has_changed = true
      :known => {}
      :outranked => break
    }
  }

  proof enough_for_lift(shortlist, ranking.capacity, children, lift.cost)
  has_changed
}

// Offers each left match followed by each right one. Both are sorted, so once a combination is
// outranked, so is every one that's as far down both lists.
pub fn combine(
  edit ranking: Ranking,
  edit shortlist: List<Match>,
  rule: Int?,
  rule_cost: Int,
  lefts: [Match],
  rights: [Match],
) {
  proved require ranking.is_valid(shortlist)
    and ranking.is_valid(lefts)
    and ranking.is_valid(rights)
  require not is_unused(lefts) and not is_unused(rights)
  claim improves(old ranking, old shortlist, ranking, shortlist)
  claim covers_pair(shortlist, ranking.capacity, lefts, rights, rule_cost)
  claim adds_only_pairs(old shortlist, shortlist, lefts, rights, rule_cost)

  var usable = rights.size
  for at, left in lefts {
    invariant adds_only_pairs(old shortlist, shortlist, lefts, rights, rule_cost)
    invariant improves(old ranking, old shortlist, ranking, shortlist)
    invariant has_combined(shortlist, ranking.capacity, rule_cost, lefts, rights, at, 0, usable)

    var rank = 0
    while rank < usable {
      invariant adds_only_pairs(old shortlist, shortlist, lefts, rights, rule_cost)
      invariant improves(old ranking, old shortlist, ranking, shortlist)
      invariant has_combined(
        shortlist, ranking.capacity, rule_cost, lefts, rights, at, rank, usable,
      )

      right = rights[rank]
      cost = left.cost + right.cost + rule_cost
      if ranking.is_too_dear(shortlist, cost) { break }

      path = ranking.paths.join(left.path, right.path)
      parts = Parts { rule, left: left.derivation, right: right.derivation }
      if ranking.offer(edit shortlist, cost, path, :joined(parts)) is :outranked { break }
      rank += 1
    }

    usable = rank
    if usable == 0 { break }
  }

  proof enough_for_pair(shortlist, ranking.capacity, lefts, rights, rule_cost)
}
