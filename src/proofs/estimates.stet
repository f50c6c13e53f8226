// Why a path's floor is never more than a repaired reading of it costs. A tree's rules cost at
// least its leaves' shares, and each leaf is a kept token or a supply.

import ../prices { Price, Prices }
import ../promises {
  leaves, leaves_of_children, node_fits, rule_costs, rule_costs_of_children, token_costs,
}
import ../readings { Node }
import ../repair_promises { but_last, gives, is_priced }
import ../repairs { Repair }
import ../rules { Rule }
import ../shares { Shares }
import ../tokens { Columns, Lattice, Token, stands_for }
import ./rivals { are_skip_prices }

// A Floor whose numbers may be of any size.
pub spec data Bound { least: Int?, repaired: Int? }

pub spec fn Bound.then(self, next: Bound) -> Bound {
  Bound {
    least: total(@least, next.least),
    repaired: lesser(total(@repaired, next.least), total(@least, next.repaired)),
  }
}

pub spec fn Bound.is_under(self, other: Bound) -> Bool {
  is_at_most(@least, other.least) and is_at_most(@repaired, other.repaired)
}

// None counts as more than any number.
pub spec fn is_at_most(a: Int?, b: Int?) -> Bool {
  limit = b else return true
  a is some(cost) and cost <= limit
}

spec fn total(a: Int?, b: Int?) -> Int? { (try a) + (try b) }

spec fn lesser(a: Int?, b: Int?) -> Int? {
  if is_at_most(a, b) { a } else { b }
}

// `prices` has the price of skipping each token.
pub spec data Estimate { shares: Shares, lattice: Lattice, columns: Columns, prices: List<Int?> }

pub spec fn Estimate.across(self, at: Int) -> Bound {
  token = @lattice.tokens.get(at) else return Bound { least: none, repaired: none }
  skipped = total(token.cost, @prices.get(at) else none)
  if not @shares.by_symbol.has(token.kind) { return Bound { least: skipped, repaired: skipped } }
  Bound { least: lesser(token.cost + @shares.of(token.kind), skipped), repaired: skipped }
}

pub spec fn Estimate.along(self, path: [Int]) -> Bound {
  decreases path.size

  if path.last() is some(token) { return @along(but_last(path)).then(@across(token)) }
  supply = @shares.supply else return Bound { least: @shares.root, repaired: none }
  Bound { least: @shares.root, repaired: @shares.root + supply }
}

pub spec fn leaf_shares(shares: Shares, tokens: [Token], some_leaves: [Int]) -> Int {
  some_leaves.sum(leaf => if tokens.get(leaf) is some(token) { shares.of(token.kind) } else { 0 })
}

pub spec fn have_shares(shares: Shares, tokens: [Token], some_leaves: [Int]) -> Bool {
  every leaf in some_leaves {
    tokens.get(leaf) is some(token) and shares.by_symbol.has(token.kind)
  }
}

pub proof fn node_pays_shares(
  shares: Shares,
  rules: [Rule],
  tokens: [Token],
  tree: [Node],
  at: Int,
) {
  require shares.fit_rules(rules), 0 <= at < tree.size, shares.by_symbol.has(tree[at].symbol)
  require every each in 0..tree.size { node_fits(rules, tokens, tree, each) }
  claim have_shares(shares, tokens, leaves(tree, at))
  claim leaf_shares(shares, tokens, leaves(tree, at))
    <= rule_costs(rules, tree, at) + shares.of(tree[at].symbol)
  decreases (at + 1, 0)

  if tree[at].source is :branch(rule, children) {
    children_pay_shares(shares, rules, tokens, tree, at, children, rules[rule].body)
  }
}

proof fn children_pay_shares(
  shares: Shares,
  rules: [Rule],
  tokens: [Token],
  tree: [Node],
  parent: Int,
  children: [Int],
  body: [Text],
) {
  require shares.fit_rules(rules), 0 <= parent < tree.size, body.size == children.size
  require every each in 0..tree.size { node_fits(rules, tokens, tree, each) }
  require every place, child in children {
    0 <= child < parent and tree[child].symbol == body[place] and shares.by_symbol.has(body[place])
  }

  spec under = leaves_of_children(tree, parent, children)
  claim have_shares(shares, tokens, under)
  claim leaf_shares(shares, tokens, under)
    <= rule_costs_of_children(rules, tree, parent, children) + shares.of_all(body)

  decreases (parent, children.size)

  last = children.last() else return
  children_pay_shares(shares, rules, tokens, tree, parent, but_last(children), but_last(body))
  node_pays_shares(shares, rules, tokens, tree, last)
}

// `cheapest` is the path with the cheapest copy of each of its guesses.
pub proof fn repairs_pay_floor(
  estimate: Estimate,
  prices: Prices,
  tokens: [Token],
  cheapest: [Int],
  path: [Int],
  repairs: [Repair],
  all_leaves: [Int],
  may_end_in_skip: Bool,
) {
  spec shares = estimate.shares
  spec lattice = estimate.lattice

  require lattice.tokens.is_prefix_of(tokens)
  require are_skip_prices(estimate.prices, lattice.tokens, prices),
    shares.fit_supplies(prices.supplies)
  require path.size <= cheapest.size,
    every at, token in path {
      0 <= token < lattice.tokens.size
        and stands_for(lattice.tokens, cheapest[at], lattice.tokens[token])
    }

  require gives(lattice, tokens, path, repairs, all_leaves, may_end_in_skip)
  require have_shares(shares, tokens, all_leaves)
  require every repair in repairs { is_priced(prices, lattice, repair) }

  spec floor = estimate.along(cheapest[..path.size])
  spec cost = shares.root
    + leaf_shares(shares, tokens, all_leaves)
    + token_costs(lattice.tokens, path)
    + repairs.sum(repair => repair.price)
  claim is_at_most(floor.least, cost)
  claim repairs.size == 0 or is_at_most(floor.repaired, cost)
  claim if shares.supply is some(supply) { is_at_most(floor.repaired, cost + supply) }

  decreases path.size + repairs.size

  (shorter, earlier, fewer) = (but_last(path), but_last(repairs), but_last(all_leaves))
  prove but_last(cheapest[..path.size]) == cheapest[..shorter.size]
  if path.last() is some(token)
      and all_leaves.last() == token
      and gives(lattice, tokens, shorter, repairs, fewer, true) {
    repairs_pay_floor(estimate, prices, tokens, cheapest, shorter, repairs, fewer, true)
    return
  }

  repair = repairs.last() else return
  match repair.fix {
    :skip(_) =>
      repairs_pay_floor(estimate, prices, tokens, cheapest, shorter, earlier, all_leaves, true)
    :supply(_, _) =>
      repairs_pay_floor(estimate, prices, tokens, cheapest, path, earlier, fewer, false)
  }
}
