// Checks the parser's answer before the caller gets it. Each test here is local and quick, and is
// proved to imply the promises, so the parser itself can be as clever as it likes.

import ./chart { Candidate }
import ./promises {
  fits_grammar, has_exact_cost, has_exact_nodes, is_unbroken, runs_between, leaves,
  leaves_of_children, node_fits, rule_costs, rule_costs_of_children, same_guesses, token_costs,
}
import ./readings { Node, Reading }
import ./rules { Rule }
import ./tokens { Lattice, Token }

pub fn is_sound(start: Str, rules: [Rule], lattice: Lattice, reading: Reading) -> Bool {
  claim if result { is_unbroken(lattice, reading.path) }
  claim if result { fits_grammar(start, rules, lattice.tokens, reading) }
  claim if result { has_exact_cost(rules, lattice.tokens, reading) }
  claim if result { has_exact_nodes(rules, lattice.tokens, reading) }

  Reading { cost, path, tree } = reading
  if not connects(lattice, path) { return false }
  for at in 0..tree.size {
    // Children come first, so checking one node at a time is an induction over the tree.
    invariant every done in 0..at { is_right(rules, lattice.tokens, path, tree, done) }

    if not is_sound_node(rules, lattice.tokens, path, tree, at) { return false }
  }

  root = tree.last() else return false
  root.symbol == start and root.first == 0 and root.end == path.size and root.cost == cost
}

fn connects(lattice: Lattice, path: [Int]) -> Bool {
  claim result == is_unbroken(lattice, path)

  var position = lattice.start
  for at, index in path {
    // The tokens so far are an unbroken path to `position`.
    invariant runs_between(lattice.tokens, path[..at], lattice.start, position)

    token = lattice.tokens.get(index) else return false
    if token.from != position { return false }
    position = token.to
  }

  position == lattice.end
}

// A node fits the grammar, and its range and its cost are those of what's under it.
spec fn is_right(rules: [Rule], tokens: [Token], path: [Int], tree: [Node], at: Int) -> Bool {
  node = tree.get(at) else return false
  node_fits(rules, tokens, tree, at)
    and 0 <= node.first <= node.end <= path.size
    and leaves(tree, at) == path[node.first..node.end]
    and node.cost == token_costs(tokens, path[node.first..node.end]) + rule_costs(rules, tree, at)
}

// Checks a node against its children, which have been checked already.
fn is_sound_node(rules: [Rule], tokens: [Token], path: [Int], tree: [Node], at: Size) -> Bool {
  require at < tree.size
  proved require every done in 0..at { is_right(rules, tokens, path, tree, done) }
  claim if result { is_right(rules, tokens, path, tree, at) }

  node = tree[at]
  if not 0 <= node.first <= node.end <= path.size { return false }
  match node.source {
    :leaf(index) => {
      token = tokens.get(index) else return false
      path[node.first..node.end] == [index]
        and token.kind == node.symbol
        and token.cost == node.cost
    }
    :branch(index, children) => {
      rule = rules.get(index) else return false
      if rule.head != node.symbol or rule.body.size != children.size { return false }

      var end = node.first, cost = i128(rule.cost)
      for place, child in children {
        invariant leaves_of_children(tree, at, children[..place]) == path[node.first..end]
        invariant cost
          == rule.cost
            + token_costs(tokens, path[node.first..end])
            + rule_costs_of_children(rules, tree, at, children[..place])

        if not 0 <= child < at { return false }
        if tree[child].symbol != rule.body[place] or tree[child].first != end { return false }
        end = tree[child].end
        cost += tree[child].cost
      }

      end == node.end and cost == node.cost
    }
  }
}

// Checks that each tree was built for the path that the chart ranked.
pub fn has_paths(readings: [Reading], candidates: [Candidate]) -> Bool {
  require readings.size == candidates.size
  claim result == every at, reading in readings { reading.path == candidates[at].path }

  for at, reading in readings {
    if reading.path != candidates[at].path { return false }
  }

  true
}

// Checks that the readings are cheapest first, and that no two have the same path.
pub fn is_ranked(tokens: [Token], readings: [Reading]) -> Bool {
  claim result == every later in 0..readings.size {
    every earlier in 0..later {
      readings[earlier].cost <= readings[later].cost
        and not same_guesses(tokens, readings[earlier].path, readings[later].path)
    }
  }

  for at, later in readings {
    for earlier in readings[..at] {
      if earlier.cost > later.cost or looks_same(tokens, earlier.path, later.path) { return false }
    }
  }

  true
}

fn looks_same(tokens: [Token], a: [Int], b: [Int]) -> Bool {
  claim result == same_guesses(tokens, a, b)

  if a.size != b.size { return false }
  for at in 0..a.size {
    x = tokens.get(a[at]) else return false
    y = tokens.get(b[at]) else return false
    if a[at] == b[at] { continue }
    if x.from != y.from or x.to != y.to or x.kind != y.kind or x.text != y.text { return false }
  }

  true
}
