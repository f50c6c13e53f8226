// What the package promises about a reading, in the spec's terms. These definitions are only used
// by claims, and share no code with the parser.

import ./disagreements { Choice, Disagreement }
import ./readings { Node, Reading }
import ./rules { Rule }
import ./tokens { Lattice, Token }

pub spec fn has_empty_body(rules: [Rule]) -> Bool {
  any rule in rules { rule.body.size == 0 }
}

pub spec fn has_bonus(rules: [Rule]) -> Bool {
  any rule in rules { rule.cost < 0 }
}

pub spec fn runs_forward(lattice: Lattice) -> Bool {
  lattice.start <= lattice.end and every token in lattice.tokens { token.from < token.to }
}

pub spec fn is_unbroken(lattice: Lattice, path: [Int]) -> Bool {
  runs_between(lattice.tokens, path, lattice.start, lattice.end)
}

pub spec fn runs_between(tokens: [Token], path: [Int], start: Int, end: Int) -> Bool {
  if path.size == 0 { return start == end }

  (every token in path { 0 <= token < tokens.size })
    and tokens[path[0]].from == start
    and tokens[path[path.size - 1]].to == end
    and every at in 1..path.size { tokens[path[at - 1]].to == tokens[path[at]].from }
}

pub spec data Walk { path: List<Int>, to: Int }

// An unbroken path leads forward from the lattice's start, and never passes its end.
pub spec fn reaches(lattice: Lattice, walk: Walk) -> Bool {
  runs_between(lattice.tokens, walk.path, lattice.start, walk.to) and every token in walk.path {
    start_of(lattice, token) < end_of(lattice, token) <= lattice.end
  }
}

pub spec fn is_reached(lattice: Lattice, position: Int) -> Bool {
  any walk: Walk { reaches(lattice, walk) and walk.to == position }
}

// The root is the start symbol, every node is a token or follows a rule, and the leaves are the
// path.
pub spec fn fits_grammar(start: Str, rules: [Rule], tokens: [Token], reading: Reading) -> Bool {
  tree = reading.tree
  tree.size > 0
    and tree[tree.size - 1].symbol == start
    and (every at in 0..tree.size { node_fits(rules, tokens, tree, at) })
    and leaves(tree, tree.size - 1) == reading.path
}

pub spec fn node_fits(rules: [Rule], tokens: [Token], tree: [Node], at: Int) -> Bool {
  node = tree.get(at) else return false
  match node.source {
    :leaf(token) => 0 <= token < tokens.size and tokens[token].kind == node.symbol
    :branch(rule, children) => 0 <= rule < rules.size
      and rules[rule].head == node.symbol
      and rules[rule].body.size == children.size
      and every place, child in children {
        0 <= child < at and tree[child].symbol == rules[rule].body[place]
      }
  }
}

// Each node before the root is a child just once, so none is stray or shared.
pub spec fn is_one_tree(tree: [Node]) -> Bool {
  every at in 0..tree.size - 1 { times_a_child(tree, at) == 1 }
}

pub spec fn times_a_child(parents: [Node], at: Int) -> Int {
  parents.sum(parent => match parent.source {
    :leaf(_) => 0
    :branch(_, children) => children.count(child => child == at)
  })
}

// The tokens under a node, from left to right.
pub spec fn leaves(tree: [Node], at: Int) -> [Int] {
  decreases (max(at + 1, 0), 0)

  node = tree.get(at) else return []
  match node.source {
    :leaf(token) => [token]
    :branch(_, children) => leaves_of_children(tree, at, children)
  }
}

pub spec fn leaves_of_children(tree: [Node], parent: Int, children: [Int]) -> [Int] {
  decreases (max(parent, 0), children.size)

  last = children.last() else return []
  if not 0 <= last < parent { return [] }
  leaves_of_children(tree, parent, children[..children.size - 1]) + leaves(tree, last)
}

// Two paths look the same to a person, even if they name different entries of the lattice.
pub spec fn same_guesses(tokens: [Token], a: [Int], b: [Int]) -> Bool {
  a.size == b.size and every at in 0..a.size {
    tokens.get(a[at]) is some(x)
      and tokens.get(b[at]) is some(y)
      and x.from == y.from
      and x.to == y.to
      and x.kind == y.kind
      and x.text == y.text
  }
}

pub spec fn has_exact_cost(rules: [Rule], tokens: [Token], reading: Reading) -> Bool {
  reading.cost == cost_of(rules, tokens, reading)
}

// What a reading's tokens and rules add up to, whatever its `cost` says, and however large that is.
pub spec fn cost_of(rules: [Rule], tokens: [Token], reading: Reading) -> Int {
  token_costs(tokens, reading.path) + rule_costs(rules, reading.tree, reading.tree.size - 1)
}

// All that the main promise needs to know of a reading, repaired or not.
pub spec data CostedPath { path: List<Int>, cost: Int }

// The main promise. The rival's path is returned at no greater cost, or else `count` paths are
// returned and none costs more than the rival does.
pub spec fn is_returned_or_outranked(
  tokens: [Token],
  answer: [CostedPath],
  count: Int,
  rival: CostedPath,
) -> Bool {
  (any each in answer {
    same_guesses(tokens, each.path, rival.path) and each.cost <= rival.cost
  }) or (answer.size == count and every each in answer { each.cost <= rival.cost })
}

// The promise holds for any path and tree that fit the lattice and the grammar.
pub spec fn leaves_out_no_cheaper(
  start: Str,
  rules: [Rule],
  lattice: Lattice,
  answer: [CostedPath],
  count: Int,
) -> Bool {
  every rival: Reading {
    if is_unbroken(lattice, rival.path) and fits_grammar(start, rules, lattice.tokens, rival) {
      is_returned_or_outranked(
        lattice.tokens,
        answer,
        count,
        added_up(rules, lattice.tokens, rival),
      )
    }
  }
}

pub spec fn added_up(rules: [Rule], tokens: [Token], reading: Reading) -> CostedPath {
  CostedPath { path: reading.path, cost: cost_of(rules, tokens, reading) }
}

// The paths and costs that the caller sees.
pub spec fn plain_paths(readings: [Reading]) -> [CostedPath] {
  readings.map(each => CostedPath { path: each.path, cost: each.cost })
}

// These would be a right answer, if a cost could be of any size.
pub spec fn are_cheapest(
  start: Str,
  rules: [Rule],
  lattice: Lattice,
  readings: [Reading],
  count: Int,
) -> Bool {
  readings.size <= count
    and (every at, reading in readings {
      is_unbroken(lattice, reading.path)
        and fits_grammar(start, rules, lattice.tokens, reading)
        and is_one_tree(reading.tree)
        and every earlier in readings[..at] {
          not same_guesses(lattice.tokens, earlier.path, reading.path)
        }
    })
    and leaves_out_no_cheaper(
      start,
      rules,
      lattice,
      readings.map(each => added_up(rules, lattice.tokens, each)),
      count,
    )
}

// Each node names the part of the path that's under it, and has the cost of all that's under it.
pub spec fn has_exact_nodes(rules: [Rule], tokens: [Token], reading: Reading) -> Bool {
  every at, node in reading.tree {
    has_exact_range(reading, at) and node.cost == node_cost(rules, tokens, reading.tree, at)
  }
}

pub spec fn has_exact_range(reading: Reading, at: Int) -> Bool {
  node = reading.tree.get(at) else return false
  0 <= node.first <= node.end <= reading.path.size
    and leaves(reading.tree, at) == reading.path[node.first..node.end]
}

pub spec fn node_cost(rules: [Rule], tokens: [Token], tree: [Node], at: Int) -> Int {
  token_costs(tokens, leaves(tree, at)) + rule_costs(rules, tree, at)
}

// A node over some part of the path has a cost that doesn't fit in 64 bits.
pub spec fn overflows(rules: [Rule], tokens: [Token], reading: Reading) -> Bool {
  any at in 0..reading.tree.size {
    has_exact_range(reading, at)
      and not Int.min_value() <= node_cost(rules, tokens, reading.tree, at) <= Int.max_value()
  }
}

pub spec fn token_costs(tokens: [Token], path: [Int]) -> Int {
  path.sum(token => tokens.get(token)?.cost else 0)
}

// The cost of each rule at or under a node, once for each time that it's used.
pub spec fn rule_costs(rules: [Rule], tree: [Node], at: Int) -> Int {
  decreases (max(at + 1, 0), 0)

  node = tree.get(at) else return 0
  :branch(rule, children) = node.source else return 0
  (rules.get(rule)?.cost else 0) + rule_costs_of_children(rules, tree, at, children)
}

pub spec fn rule_costs_of_children(
  rules: [Rule],
  tree: [Node],
  parent: Int,
  children: [Int],
) -> Int {
  decreases (max(parent, 0), children.size)

  last = children.last() else return 0
  if not 0 <= last < parent { return 0 }
  rule_costs_of_children(rules, tree, parent, children[..children.size - 1])
    + rule_costs(rules, tree, last)
}

// The places are in order. A reading's token lies in one of them just if another reading lacks it.
pub spec fn are_right_disagreements(
  lattice: Lattice,
  paths: [List<Int>],
  places: [Disagreement],
) -> Bool {
  (every place in places {
    is_stretch(lattice, paths, place.from, place.to)
      and place.choices.size >= 2
      and has_right_choices(lattice, paths, place.from, place.to, place.choices)
  })
    and (every at in 1..places.size { places[at - 1].to <= places[at].from })
    and every path in paths {
      every token in path {
        is_contested(paths, token)
          == any place in places { lies_in(lattice, token, place.from, place.to) }
      }
    }
}

pub spec fn is_contested(paths: [List<Int>], token: Int) -> Bool {
  any path in paths { not path.has(token) }
}

pub spec fn lies_in(lattice: Lattice, token: Int, from: Int, to: Int) -> Bool {
  from <= start_of(lattice, token) and end_of(lattice, token) <= to
}

// The readings all meet at `from`, and next at `to`.
pub spec fn is_stretch(lattice: Lattice, paths: [List<Int>], from: Int, to: Int) -> Bool {
  from < to
    and is_shared(lattice, paths, from)
    and is_shared(lattice, paths, to)
    and every position in from + 1..to { not is_shared(lattice, paths, position) }
}

pub spec fn is_shared(lattice: Lattice, paths: [List<Int>], position: Int) -> Bool {
  every path in paths { passes(lattice, path, position) }
}

pub spec fn passes(lattice: Lattice, path: [Int], position: Int) -> Bool {
  position == lattice.start or any token in path { end_of(lattice, token) == position }
}

// Each way across that a reading takes is listed once, with just the readings that take it.
pub spec fn has_right_choices(
  lattice: Lattice,
  paths: [List<Int>],
  from: Int,
  to: Int,
  choices: [Choice],
) -> Bool {
  choices.all_distinct(choice => choice.path)
    and (every path in paths {
      any choice in choices { choice.path == tokens_between(lattice, path, from, to) }
    })
    and every choice in choices {
      choice.readings.size > 0
        and choice.readings == range_list(0, paths.size)
          .filter(rank => tokens_between(lattice, paths[rank], from, to) == choice.path)
    }
}

pub spec fn tokens_between(lattice: Lattice, path: [Int], from: Int, to: Int) -> [Int] {
  path.filter(token => from < end_of(lattice, token) <= to)
}

pub spec fn start_of(lattice: Lattice, token: Int) -> Int { lattice.tokens.get(token)?.from else 0 }
pub spec fn end_of(lattice: Lattice, token: Int) -> Int { lattice.tokens.get(token)?.to else 0 }
