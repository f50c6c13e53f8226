// Checks the parser's answer before the caller gets it. Each test here is local and quick, and is
// proved to imply the promises, so the parser itself can be as clever as it likes.

import ./promises {
  cost_of, fits_grammar, has_exact_cost, has_exact_nodes, has_exact_range, is_one_tree,
  is_returned_or_outranked, is_unbroken, leaves_of_children, node_cost, node_fits, overflows,
  rule_costs_of_children, runs_between, same_guesses, times_a_child, token_costs,
}
import ./proofs/best { ranked_path }
import ./proofs/mendings { costs_add_up }
import ./readings { Node, Reading }
import ./repair_promises { mending_overflows, repaired_paths, total_cost }
import ./repairs { Mender, Mending, RepairedReading, skipped_cost }
import ./rules { Rule }
import ./search { Candidate }
import ./tokens { Lattice, Token }

// A reading that `overflows` has a sound path and tree, but a cost that an Int can't hold.
pub type Verdict = sound | overflows | broken

// `total` is the cost that the chart ranked the reading by.
pub fn judge(
  start: Str,
  rules: [Rule],
  lattice: Lattice,
  reading: Reading,
  total: i128,
) -> Verdict {
  claim if result is not :broken {
    is_unbroken(lattice, reading.path)
      and fits_grammar(start, rules, lattice.tokens, reading)
      and is_one_tree(reading.tree)
      and cost_of(rules, lattice.tokens, reading) == total
  }

  claim if result is :sound {
    has_exact_cost(rules, lattice.tokens, reading)
      and has_exact_nodes(rules, lattice.tokens, reading)
  }

  claim if result is :overflows { overflows(rules, lattice.tokens, reading) }

  if not connects(lattice, reading.path) { return :broken }
  judge_tree(start, rules, lattice.tokens, reading, total)
}

// The repairs are known to give the tree's leaves, so this checks the rest.
pub fn judge_mending(start: Str, mender: Mender, mending: Mending, total: i128) -> Verdict {
  proved require mender.has_mended(mending.path, mending)
  claim if result is not :broken {
    is_unbroken(mender.lattice, mending.path)
      and fits_grammar(start, mender.rules, mending.tokens, mending.mended)
      and is_one_tree(mending.mended.tree)
      and total_cost(mender.rules, mender.lattice, mending) == total
  }

  claim if result is :sound {
    has_exact_nodes(mender.rules, mending.tokens, mending.mended)
      and Int.min_value() <= total <= Int.max_value()
  }

  claim if result is :overflows { mending_overflows(mender.rules, mender.lattice, mending) }

  Mender { rules, lattice, leaf_tokens, .. } = mender
  Mending { path, repairs, mended, .. } = mending
  if not connects(lattice, path) { return :broken }
  proof costs_add_up(lattice, leaf_tokens, path, repairs, mended.path, true)
  verdict = judge_tree(start, rules, leaf_tokens, mended, total - skipped_cost(lattice, repairs))
  if verdict is :sound and Int.of(total) is none { :overflows } else { verdict }
}

// This doesn't ask whether the leaves are an unbroken path.
fn judge_tree(
  start: Str,
  rules: [Rule],
  tokens: [Token],
  reading: Reading,
  total: i128,
) -> Verdict {
  claim if result is not :broken {
    fits_grammar(start, rules, tokens, reading)
      and is_one_tree(reading.tree)
      and cost_of(rules, tokens, reading) == total
  }

  claim if result is :sound {
    has_exact_cost(rules, tokens, reading) and has_exact_nodes(rules, tokens, reading)
  }

  claim if result is :overflows { overflows(rules, tokens, reading) }

  Reading { path, tree, .. } = reading
  root = tree.last() else return :broken
  if root.symbol != start or root.first != 0 or root.end != path.size { return :broken }
  for at in 0..tree.size {
    // Children come first, so checking one node at a time is an induction over the tree.
    invariant every done in 0..at { is_in_place(rules, tokens, reading, done) }

    if not has_sound_shape(rules, tokens, reading, at) { return :broken }
  }

  if not uses_each_node_once(tree) { return :broken }

  var costs = List<i128>()
  for at in 0..tree.size {
    // The costs so far are exact, so this one can be added up from its children's.
    invariant costs.size == at
    invariant every done, cost in costs { cost == node_cost(rules, tokens, tree, done) }

    costs.push(cost_from_children(rules, tokens, tree, at, costs))
  }

  if costs.last() != total { return :broken }
  for at, node in tree {
    cost = Int.of(costs[at]) else return :overflows
    if cost != node.cost { return :broken }
  }

  if root.cost == reading.cost { :sound } else { :broken }
}

fn connects(lattice: Lattice, path: [Int]) -> Bool {
  claim result == is_unbroken(lattice, path)

  var position = lattice.start
  for at, index in path {
    // The tokens so far are an unbroken path to `position`.
    invariant runs_between(lattice.tokens, path[..at], lattice.start, position)

    token = lattice.tokens.get(index) else return false
    if token.from != position { return false }
    position = token.to
  }

  position == lattice.end
}

spec fn is_in_place(rules: [Rule], tokens: [Token], reading: Reading, at: Int) -> Bool {
  node_fits(rules, tokens, reading.tree, at) and has_exact_range(reading, at)
}

// Checks a node against its children, which have been checked already.
fn has_sound_shape(rules: [Rule], tokens: [Token], reading: Reading, at: Size) -> Bool {
  require at < reading.tree.size
  proved require every done in 0..at { is_in_place(rules, tokens, reading, done) }
  claim if result { is_in_place(rules, tokens, reading, at) }

  Reading { path, tree, .. } = reading
  node = tree[at]
  if not 0 <= node.first <= node.end <= path.size { return false }
  match node.source {
    :leaf(index) => {
      token = tokens.get(index) else return false
      path[node.first..node.end] == [index] and token.kind == node.symbol
    }
    :branch(index, children) => {
      rule = rules.get(index) else return false
      if rule.head != node.symbol or rule.body.size != children.size { return false }

      var end = node.first
      for place, child in children {
        invariant leaves_of_children(tree, at, children[..place]) == path[node.first..end]

        if not 0 <= child < at { return false }
        if tree[child].symbol != rule.body[place] or tree[child].first != end { return false }
        end = tree[child].end
      }

      end == node.end
    }
  }
}

fn uses_each_node_once(tree: [Node]) -> Bool {
  require not tree.is_empty()
  claim result == is_one_tree(tree)

  var counts = List.filled(tree.size, 0)
  for at, node in tree {
    :branch(_, children) = node.source else continue
    for place, child in children {
      invariant every each, count in counts {
        count == times_a_child(tree[..at], each) + children[..place].count(done => done == each)
      }

      counts[child] += 1
    }
  }

  counts[..tree.size - 1].all(count => count == 1)
}

fn cost_from_children(
  rules: [Rule],
  tokens: [Token],
  tree: [Node],
  at: Size,
  costs: [i128],
) -> i128 {
  proved require node_fits(rules, tokens, tree, at)
  proved require costs.size == at
  proved require every done, cost in costs { cost == node_cost(rules, tokens, tree, done) }
  claim result == node_cost(rules, tokens, tree, at)

  match tree[at].source {
    :leaf(index) => tokens[index].cost
    :branch(index, children) => {
      var cost = i128(rules[index].cost)
      for place, child in children {
        invariant cost
          == rules[index].cost
            + token_costs(tokens, leaves_of_children(tree, at, children[..place]))
            + rule_costs_of_children(rules, tree, at, children[..place])

        cost += costs[child]
      }

      cost
    }
  }
}

// Checks that each reading has the path that the chart ranked it by.
pub fn are_as_ranked(readings: [Reading], candidates: [Candidate]) -> Bool {
  require readings.size == candidates.size
  claim result == every at, reading in readings { reading.path == candidates[at].path }

  for at, reading in readings {
    if reading.path != candidates[at].path { return false }
  }

  true
}

// Checks that the candidates are cheapest first, and that no two have the same path.
pub fn is_ranked(tokens: [Token], candidates: [Candidate]) -> Bool {
  claim result == every later in 0..candidates.size {
    every earlier in 0..later {
      candidates[earlier].cost <= candidates[later].cost
        and not same_guesses(tokens, candidates[earlier].path, candidates[later].path)
    }
  }

  for at, later in candidates {
    for earlier in candidates[..at] {
      if earlier.cost > later.cost or looks_same(tokens, earlier.path, later.path) { return false }
    }
  }

  true
}

// Says whether these readings leave out no candidate that's cheaper.
pub fn are_unbeaten(lattice: Lattice, readings: [RepairedReading], rivals: [Candidate]) -> Bool {
  claim result == every rival in rivals {
    is_returned_or_outranked(
      lattice.tokens,
      repaired_paths(readings),
      readings.size,
      ranked_path(rival),
    )
  }

  dearest = readings.map(reading => reading.cost).max() else return true
  rivals.all(
    rival => dearest <= rival.cost or readings.any(reading => {
      reading.cost <= rival.cost and looks_same(lattice.tokens, reading.path, rival.path)
    })
  )
}

fn looks_same(tokens: [Token], a: [Int], b: [Int]) -> Bool {
  claim result == same_guesses(tokens, a, b)

  if a.size != b.size { return false }
  for at in 0..a.size {
    x = tokens.get(a[at]) else return false
    y = tokens.get(b[at]) else return false
    if a[at] == b[at] { continue }
    if x.from != y.from or x.to != y.to or x.kind != y.kind or x.text != y.text { return false }
  }

  true
}
