import ./derivations { DerivationId }
import ./prices { PriceList, Prices }
import ./repairs { Repair }

const sample_rules: List<Rule> = [Rule("s", "t b", 100), Rule("t", "a", 10), Rule("u", "t b", 100)]

fn lattice() -> Lattice {
  tokens: List<Token> = [
    Token { from: 0, to: 1, kind: "a", text: "a", cost: 1 },
    Token { from: 1, to: 2, kind: "b", text: "b", cost: 2 },
    Token { from: 0, to: 2, kind: "b", text: "b", cost: 2 },
  ]

  Lattice { start: 0, end: 2, tokens }
}

fn right_reading() -> Reading {
  tree: List<Node> = [
    Node { symbol: "a", first: 0, end: 1, cost: 1, source: :leaf(0) },
    Node { symbol: "t", first: 0, end: 1, cost: 11, source: :branch(1, [0]) },
    Node { symbol: "b", first: 1, end: 2, cost: 2, source: :leaf(1) },
    Node { symbol: "s", first: 0, end: 2, cost: 113, source: :branch(0, [1, 2]) },
  ]

  Reading { cost: 113, path: [0, 1], tree }
}

expect judge("s", sample_rules, lattice(), right_reading(), 113) is :sound
expect judge("u", sample_rules, lattice(), right_reading(), 113) is :broken
expect judge("s", sample_rules, Lattice { ..lattice(), end: 3 }, right_reading(), 113) is :broken

type Damage =
  | total
  | node_cost
  | node_range
  | broken_path
  | other_leaf
  | other_rule
  | swapped
  | cycle
  | stray_node
  | no_tree

test "a damaged reading is caught" {
  var reading = right_reading()
  match each(Damage.all) {
    :total => reading.cost -= 1
    :node_cost => reading.tree[1].cost += 1
    :node_range => reading.tree[1].end = 2
    :broken_path => {
      reading.path[1] = 2
      reading.tree[2].source = :leaf(2)
    }
    :other_leaf => reading.tree[2].source = :leaf(2)
    :other_rule => reading.tree[3].source = :branch(2, [1, 2])
    :swapped => reading.tree[3].source = :branch(0, [2, 1])
    :cycle => reading.tree[1].source = :branch(1, [1])
    :stray_node => reading.tree.insert(3, reading.tree[1])
    :no_tree => reading.tree.clear()
  }

  expect judge("s", sample_rules, lattice(), reading, 113) is :broken
}

test "an empty node that's used twice is caught" {
  rules = [Rule("s", "t t"), Rule("t", "", 1)]
  tree: List<Node> = [
    Node { symbol: "t", first: 0, end: 0, cost: 1, source: :branch(1, []) },
    Node { symbol: "s", first: 0, end: 0, cost: 2, source: :branch(0, [0, 0]) },
  ]

  nothing = Lattice { start: 0, end: 0, tokens: [] }
  expect judge("s", rules, nothing, Reading { cost: 2, path: [], tree }, 2) is :broken
}

fn ranked() -> Candidate {
  Candidate { cost: 113, path: [0, 1], derivation: DerivationId(0) }
}

test "readings that are out of order or look the same are caught" {
  repeat = Token { from: 1, to: 2, kind: "b", text: "b", cost: 9 }
  tokens = lattice().tokens + [repeat]
  first = ranked()
  expect is_ranked(tokens, [first, Candidate { ..first, path: [2] }])
  expect not is_ranked(tokens, [first, Candidate { ..first, path: [2], cost: 0 }])
  expect not is_ranked(tokens, [first, first])
  expect not is_ranked(tokens, [first, Candidate { ..first, path: [0, 3], cost: 120 }])
}

test "a reading with another path or cost than it was ranked by is caught" {
  expect are_as_ranked([right_reading()], [ranked()])
  expect not are_as_ranked([right_reading()], [Candidate { ..ranked(), path: [2] }])
  expect judge("s", sample_rules, lattice(), right_reading(), 112) is :broken
}

test "a cost that doesn't fit is an overflow, but only in a tree that's otherwise sound" {
  var dear = lattice()
  dear.tokens[1].cost = Int.max_value()
  var reading = right_reading()
  reading.tree[2].cost = Int.max_value()
  total = i128(Int.max_value()) + 111
  expect judge("s", sample_rules, dear, reading, total - 1) is :broken
  expect judge("s", sample_rules, dear, reading, total) is :overflows
  expect judge("u", sample_rules, dear, reading, total) is :broken
}

test "a repaired reading with a broken path or the wrong total is caught" {
  // The second b is skipped, for its own cost of 2 and a price of 5.
  var longer = Lattice { ..lattice(), end: 3 }
  longer.tokens[2] = Token { from: 2, to: 3, kind: "b", text: "b", cost: 2 }
  mending = Mending {
    path: [0, 1, 2],
    repairs: [Repair { fix: :skip(2), price: 5 }],
    mended: right_reading(),
    tokens: proof_only(longer.tokens),
  }

  list = PriceList(Prices { other_skips: 5 })
  expect judge_mending("s", Mender(sample_rules, list, longer), mending, 120) is :sound
  expect judge_mending("s", Mender(sample_rules, list, longer), mending, each(113, 115, 118))
    is :broken

  longer.tokens[2].from = 1
  expect judge_mending("s", Mender(sample_rules, list, longer), mending, 120) is :broken
}
