// Compares repairs with a slow model that lists every path, and every set of its tokens to skip.

import random
import uncertain {
  CostOverflow, Grammar, GrammarError, Lattice, Price, Prices, RepairedParse, RepairedReading,
  Repairer, Rule, Token,
}
import ./helpers { expect_plain }
import ./model {
  all_readings, expect_right_places, has_negative_loop, is_on_negative_loop, lattice_of_size,
  path_cost, paths_from, random_rules,
}

fn lowest(prices: [Price], kind: Str) -> Int? {
  prices.filter(price => price.kind == kind).map(price => price.amount).min()
}

pub fn skip_price(prices: Prices, kind: Str) -> Int? {
  lowest(prices.skips, kind) else prices.other_skips
}

pub fn with_supplies(rules: [Rule], prices: Prices) -> List<Rule> {
  rules + prices.supplies.map(price => Rule(price.kind, "", price.amount))
}

// The lowest cost of a path whose tokens before `rest` have been kept or paid for already.
fn repaired_cost(rules: [Rule], prices: Prices, kept: [Token], rest: [Token]) -> Int? {
  token = rest.first() else return path_cost(with_supplies(rules, prices), kept)
  keeping = repaired_cost(rules, prices, kept + [token], rest[1..])
  price = skip_price(prices, token.kind) else return keeping
  skipping = repaired_cost(rules, prices, kept, rest[1..]) else return keeping
  min(skipping + token.cost + price, keeping else Int.max_value())
}

fn tokens_of(lattice: Lattice, path: [Int]) -> List<Token> { path.map(at => lattice.tokens[at]) }

// A leaf's kind, with its token if it's kept.
type Leaf = (Text, Int?)

// Makes a reading's repairs to its path, checking their prices and their order on the way.
fn mend(prices: Prices, lattice: Lattice, reading: RepairedReading) -> List<Leaf> {
  var leaves = List<Leaf>(), due = reading.repairs.reversed(), position: Int? = lattice.start
  for at in 0..=reading.path.size {
    while due.last() is some(repair) and repair.fix is :supply(kind, here) and position == here {
      expect lowest(prices.supplies, kind) == repair.price
      leaves.push((kind, none))
      _ = due.pop()
    }

    token = reading.path.get(at) else break
    if due.last() is some(repair) and repair.fix == :skip(token) {
      expect skip_price(prices, lattice.tokens[token].kind) == repair.price
      position = none
      _ = due.pop()
    } else {
      leaves.push((lattice.tokens[token].kind, token))
      position = lattice.tokens[token].to
    }
  }

  expect due == []
  leaves
}

// Checks each node against its children, and returns the root's leaves.
fn leaves_of(
  rules: [Rule],
  prices: Prices,
  lattice: Lattice,
  reading: RepairedReading,
) -> List<Leaf> {
  var under = List<List<Leaf>>()
  for node in reading.tree {
    var leaves = List<Leaf>()
    match node.source {
      :kept(token) => {
        expect node.cost == lattice.tokens[token].cost
        leaves.push((node.symbol, token))
      }
      :supplied => {
        expect lowest(prices.supplies, node.symbol) == node.cost
        leaves.push((node.symbol, none))
      }
      :branch(rule, children) => {
        body = children.map(child => reading.tree[child].symbol)
        cost = node.cost - children.sum(child => reading.tree[child].cost)
        expect rules[rule] == Rule { head: node.symbol, body, cost }
        leaves = children.flat_map(child => under[child])
      }
    }

    (stretch, kept) = (reading.path[node.first..node.end], leaves.filter_map(leaf => leaf.1))
    expect stretch.first() == kept.first() and stretch.last() == kept.last()
    under.push(leaves)
  }

  under[under.size - 1]
}

pub fn expect_sound(rules: [Rule], prices: Prices, lattice: Lattice, found: RepairedParse) {
  for reading in found.readings {
    expect reading.tree.last()?.symbol == "s"
    expect leaves_of(rules, prices, lattice, reading) == mend(prices, lattice, reading)
    rule_costs =
      reading.tree.sum(node => if node.source is :branch(rule, _) { rules[rule].cost } else { 0 })
    expect reading.cost
      == rule_costs
        + reading.path.sum(token => lattice.tokens[token].cost)
        + reading.repairs.sum(repair => repair.price)
  }

  expect_right_places(lattice, found.readings.map(reading => reading.path), found.disagreements)
}

// Prices are low, so that they often tie with rules and with each other.
pub fn random_prices(edit rng: random.Rng, kinds: [Text]) -> Prices {
  (skip_count, supply_count) = (rng.below(4), rng.below(4))
  Prices {
    skips: List.filled_by(skip_count, _ => Price(kinds[rng.below(kinds.size)], rng.below(4))),
    other_skips: if rng.below(3) == 0 { rng.below(4) } else { none },
    supplies: List.filled_by(supply_count, _ => Price(kinds[rng.below(kinds.size)], rng.below(4))),
  }
}

fn random_world(seed: Int) -> (List<Rule>, Prices, Lattice) {
  var rng = random.new(seed)
  size = rng.below(5)
  prices = random_prices(edit rng, ["s", "u", "a", "b", "c"])
  (random_rules(edit rng), prices, lattice_of_size(edit rng, size))
}

fn refusal_of(grammar: Grammar, prices: Prices) -> GrammarError? {
  _ = Repairer(grammar, prices) catch GrammarError(refusal) { return refusal }
  none
}

// Costs with their paths, best first.
pub type Ways = List<(Int, List<Int>)>

// A clean lattice gets the plain answer, unless that would leave out a cheaper reading.
pub fn gets_plain_answer(plain: Ways, repaired: Ways, count: Int) -> Bool {
  plain.size == count
    and repaired.all(way => plain.has(way) or plain.all(other => other.0 <= way.0))
}

// Returns whether there were both repaired and unrepaired readings.
fn compare_with_model(seed: Int) -> Bool {
  (rules, prices, lattice) = random_world(seed)
  if has_negative_loop(rules) { return false }

  grammar = Grammar("s", rules)
  if has_negative_loop(with_supplies(rules, prices)) {
    expect refusal_of(grammar, prices) is some(:negative_loop(symbol))
      and is_on_negative_loop(with_supplies(rules, prices), symbol)
    return false
  }

  expected = paths_from(lattice, lattice.start)
    .filter_map(path => (try repaired_cost(rules, prices, [], tokens_of(lattice, path)), path))
    .sorted()
  needs_none = expected.map(((cost, path)) => path_cost(rules, tokens_of(lattice, path)) == cost)
  plain = all_readings(rules, lattice)
  for count in [0, 1, 2, 3, 7, 1000] {
    found = Repairer(grammar, prices).parse(lattice, count)
    if gets_plain_answer(plain.first_items(count), expected, count) {
      expect_plain(found, grammar.parse(lattice, count))
    } else {
      expect found.readings.map(reading => (reading.cost, reading.path))
        == expected.first_items(count)
      expect found.readings.map(reading => reading.repairs.is_empty())
        == needs_none.first_items(count)
    }

    expect_sound(rules, prices, lattice, found)
  }

  needs_none.has(true) and needs_none.has(false)
}

test "the repaired readings are the model's best" (seed: Int) { _ = compare_with_model(seed) }

test "the repaired readings are the model's best, on worlds of which many have both sorts" {
  set_time_limit(120s)
  expect List.filled_by(2000, seed => compare_with_model(seed)).count(has_both => has_both) > 200
}

test "an empty price list gives the plain answers, down to their trees" (seed: Int) {
  (rules, _, lattice) = random_world(seed)
  if has_negative_loop(rules) { return }

  grammar = Grammar("s", rules)
  expect_plain(Repairer(grammar, Prices {}).parse(lattice, 4), grammar.parse(lattice, 4))
}

// Multiplying every cost and price changes no choice, so it's known just which costs will overflow.
// Returns whether the parse was refused for that.
fn compare_near_overflow(seed: Int) -> Bool {
  (rules, prices, lattice) = random_world(seed)
  if has_negative_loop(with_supplies(rules, prices)) { return false }

  scale = Int.max_value() / 4
  dear_rules = rules.map(rule => Rule { ..rule, cost: rule.cost * scale })
  dear_prices = Prices {
    skips: prices.skips.map(price => Price(price.kind, price.amount * scale)),
    other_skips: prices.other_skips.map(amount => amount * scale),
    supplies: prices.supplies.map(price => Price(price.kind, price.amount * scale)),
  }

  grammar = Grammar("s", dear_rules) catch :empty_cost_overflow(_) { return false }
  _ = Grammar("s", with_supplies(dear_rules, dear_prices)) catch refusal {
    expect refusal_of(grammar, dear_prices) == refusal
    return false
  }

  tokens = lattice.tokens.map(token => Token { ..token, cost: token.cost * scale })

  // The dear lattice isn't clean if its plain parse overflows. Nor is any that's asked for too
  // many.
  var count = 3
  _ = grammar.parse(Lattice { ..lattice, tokens }, 3) catch CostOverflow(_) { count = 1000 }
  cheap = Repairer(Grammar("s", rules), prices).parse(lattice, count).readings.first_items(3)
  costs = cheap.flat_map(reading => reading.tree.map(node => node.cost) + [reading.cost])
  if costs.any(cost => cost.checked_mul(scale) is none) {
    expect Repairer(grammar, dear_prices)
      .parse(Lattice { ..lattice, tokens }, 3) fails CostOverflow {}
    return true
  }

  dear = Repairer(grammar, dear_prices).parse(Lattice { ..lattice, tokens }, 3).readings
  expect dear.map(reading => (reading.cost, reading.path))
    == cheap.map(reading => (reading.cost * scale, reading.path))
  false
}

test "a repaired cost is refused just when it overflows, on worlds of which many do" {
  set_time_limit(120s)
  expect 200 < List.filled_by(4000, seed => compare_near_overflow(seed)).count(was => was) < 2000
}
