// What the package promises about repairs. These definitions are only used by claims, and share no
// code with the parser.

import ./lists { but_last }
import ./prices { Price, Prices }
import ./promises {
  CostedPath, end_of, fits_grammar, is_one_tree, is_returned_or_outranked, is_unbroken, leaves,
  node_cost, overflows, rule_costs, same_guesses, token_costs,
}
import ./readings { Node, Reading, Source }
import ./repairs { Mending, Repair, RepairedNode, RepairedReading, RepairedSource }
import ./rules { Rule }
import ./tokens { Lattice, Token }

// A kind's price is negative, or with none, the price for skipping other kinds is.
pub spec fn is_negative(prices: Prices, kind: Text?) -> Bool {
  name = kind else return prices.other_skips is some(amount) and amount < 0
  has_negative(prices.skips, name) or has_negative(prices.supplies, name)
}

pub spec fn has_negative(listed: [Price], kind: Str) -> Bool {
  any price in listed { price.kind == kind and price.amount < 0 }
}

pub spec fn is_lowest(listed: [Price], kind: Str, amount: Int) -> Bool {
  (any price in listed { price.kind == kind and price.amount == amount })
    and every price in listed { price.kind != kind or amount <= price.amount }
}

pub spec fn is_skip_price(prices: Prices, kind: Str, amount: Int) -> Bool {
  if any price in prices.skips { price.kind == kind } {
    return is_lowest(prices.skips, kind, amount)
  }

  prices.other_skips is some(other) and other == amount
}

pub spec fn is_priced(prices: Prices, lattice: Lattice, repair: Repair) -> Bool {
  match repair.fix {
    :skip(at) =>
      lattice.tokens.get(at) is some(token) and is_skip_price(prices, token.kind, repair.price)
    :supply(kind, _) => is_lowest(prices.supplies, kind, repair.price)
  }
}

// The path is unbroken, each repair is priced, and making just those gives leaves that fit the
// grammar.
pub spec fn is_allowed(
  start: Str,
  rules: [Rule],
  prices: Prices,
  lattice: Lattice,
  mending: Mending,
) -> Bool {
  is_unbroken(lattice, mending.path)
    and (every repair in mending.repairs { is_priced(prices, lattice, repair) })
    and lattice.tokens.is_prefix_of(mending.tokens)
    and gives(lattice, mending.tokens, mending.path, mending.repairs, mending.mended.path, true)
    and fits_grammar(start, rules, mending.tokens, mending.mended)
}

// Making these repairs to the path, in order, gives these leaves. The last thing to happen is that
// a token is kept, a token is skipped or a kind is supplied. A supply never comes just after a
// skip, so it's at the end of a kept token or at the lattice's start.
pub spec fn gives(
  lattice: Lattice,
  tokens: [Token],
  path: [Int],
  repairs: [Repair],
  all_leaves: [Int],
  may_end_in_skip: Bool,
) -> Bool {
  decreases path.size + repairs.size

  if path.last() is some(token)
      and all_leaves.last() == token
      and gives(lattice, tokens, but_last(path), repairs, but_last(all_leaves), true) {
    return true
  }

  repair = repairs.last() else return path.size == 0 and all_leaves.size == 0
  match repair.fix {
    :skip(token) => may_end_in_skip
      and path.last() == token
      and gives(lattice, tokens, but_last(path), but_last(repairs), all_leaves, true)
    :supply(kind, position) => all_leaves.last() is some(leaf)
      and lattice.tokens.size <= leaf < tokens.size
      and tokens[leaf].kind == kind
      and tokens[leaf].cost == repair.price
      and position == end_of_path(lattice, path)
      and gives(lattice, tokens, path, but_last(repairs), but_last(all_leaves), false)
  }
}

pub spec fn end_of_path(lattice: Lattice, path: [Int]) -> Int {
  if path.last() is some(token) { end_of(lattice, token) } else { lattice.start }
}

// The sum of the tokens, the repairs and the rules, however large that is.
pub spec fn total_cost(rules: [Rule], lattice: Lattice, mending: Mending) -> Int {
  token_costs(lattice.tokens, mending.path)
    + mending.repairs.sum(repair => repair.price)
    + rule_costs(rules, mending.mended.tree, mending.mended.tree.size - 1)
}

// The main promise holds for any path, with any priced repairs or with none.
pub spec fn leaves_out_no_cheaper_mending(
  start: Str,
  rules: [Rule],
  prices: Prices,
  lattice: Lattice,
  answer: [CostedPath],
  count: Int,
) -> Bool {
  every rival: Mending {
    if is_allowed(start, rules, prices, lattice, rival) {
      is_returned_or_outranked(
        lattice.tokens,
        answer,
        count,
        mending_added_up(rules, lattice, rival),
      )
    }
  }
}

pub spec fn mending_added_up(rules: [Rule], lattice: Lattice, mending: Mending) -> CostedPath {
  CostedPath { path: mending.path, cost: total_cost(rules, lattice, mending) }
}

// The paths and costs that the caller sees.
pub spec fn repaired_paths(readings: [RepairedReading]) -> [CostedPath] {
  readings.map(each => CostedPath { path: each.path, cost: each.cost })
}

// These would be a right answer, if a cost could be of any size.
pub spec fn are_cheapest_mendings(
  start: Str,
  rules: [Rule],
  prices: Prices,
  lattice: Lattice,
  mendings: [Mending],
  count: Int,
) -> Bool {
  mendings.size <= count
    and (every at, mending in mendings {
      is_allowed(start, rules, prices, lattice, mending)
        and is_one_tree(mending.mended.tree)
        and every earlier in mendings[..at] {
          not same_guesses(lattice.tokens, earlier.path, mending.path)
        }
    })
    and leaves_out_no_cheaper_mending(
      start,
      rules,
      prices,
      lattice,
      mendings.map(each => mending_added_up(rules, lattice, each)),
      count,
    )
}

// The total doesn't fit in 64 bits, or a node's cost doesn't.
pub spec fn mending_overflows(rules: [Rule], lattice: Lattice, mending: Mending) -> Bool {
  not Int.min_value() <= total_cost(rules, lattice, mending) <= Int.max_value()
    or overflows(rules, mending.tokens, mending.mended)
}

// The reading has the mending's path, repairs and tree, with the right costs and stretches.
pub spec fn shows(
  rules: [Rule],
  lattice: Lattice,
  reading: RepairedReading,
  mending: Mending,
) -> Bool {
  tree = mending.mended.tree
  reading.path == mending.path
    and reading.repairs == mending.repairs
    and reading.cost == total_cost(rules, lattice, mending)
    and reading.tree.size == tree.size
    and every at, node in reading.tree {
      node.symbol == tree[at].symbol
        and is_same_source(lattice, node.source, tree[at].source)
        and node.cost == node_cost(rules, mending.tokens, tree, at)
        and runs_over(reading.path, node.first, node.end, kept_among(lattice, leaves(tree, at)))
    }
}

// The reading has no repairs, and is the plain one in every other way.
pub spec fn is_unrepaired(reading: RepairedReading, plain: Reading) -> Bool {
  reading.repairs.size == 0
    and reading.cost == plain.cost
    and reading.path == plain.path
    and reading.tree.size == plain.tree.size
    and every at, node in reading.tree { is_same_node(node, plain.tree[at]) }
}

pub spec fn is_same_node(node: RepairedNode, plain: Node) -> Bool {
  node.symbol == plain.symbol
    and (node.first, node.end, node.cost) == (plain.first, plain.end, plain.cost)
    and match plain.source {
      :leaf(token) => node.source == :kept(token)
      :branch(rule, children) => node.source == :branch(rule, children)
    }
}

pub spec fn is_same_source(lattice: Lattice, shown: RepairedSource, source: Source) -> Bool {
  match shown {
    :kept(token) => source is :leaf(leaf) and leaf == token and leaf < lattice.tokens.size
    :supplied => source is :leaf(leaf) and leaf >= lattice.tokens.size
    :branch(rule, children) => source is :branch(same_rule, same_children)
      and same_rule == rule
      and same_children == children
  }
}

pub spec fn kept_among(lattice: Lattice, some_leaves: [Int]) -> [Int] {
  some_leaves.filter(leaf => leaf < lattice.tokens.size)
}

// `path[first..end]` runs from the first of these tokens to the last, and is empty if they are.
pub spec fn runs_over(path: [Int], first: Int, end: Int, kept: [Int]) -> Bool {
  0 <= first <= end <= path.size
    and (first == end) == (kept.size == 0)
    and (first == end or (path[first] == kept[0] and path[end - 1] == kept[kept.size - 1]))
}
