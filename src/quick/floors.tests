// Compares just when the quick answer is given with slow models.

import random
import ../../tests/long_model { best_readings }
import ../../tests/model { has_negative_loop, lattice_of_size, paths_from, random_rules }
import ../../tests/repair_model { random_prices, skip_price }
import ../../uncertain { Grammar }
import ../prices { PriceList }
import ../repairs { unrepaired }
import ./shares { Shares }
import ./sketch { sketches_of }
import ../tokens { Token, columns_of }

// What the path costs in shares, for each set of its tokens to skip, and whether that set has any.
fn estimates(shares: Shares, tokens: [Token], prices: [Int?], path: [Int]) -> List<(i128, Bool)> {
  var all: List<(i128, Bool)> = [(shares.root, false)]
  for at in path {
    var longer = List<(i128, Bool)>()
    for (cost, has_skip) in all {
      if prices[at] is some(price) { longer.push((cost + tokens[at].cost + price, true)) }
      share = shares.by_symbol.get(tokens[at].kind) else continue
      longer.push((cost + tokens[at].cost + share, has_skip))
    }

    all = longer
  }

  all
}

// Returns whether the answer is quick, or none if the world isn't clean or has no shares.
fn compare_with_model(seed: Int) -> Bool? {
  var rng = random.new(seed)
  (size, count) = (rng.below(4), 1 + rng.below(3))
  prices = random_prices(edit rng, ["s", "u", "a", "b", "c"])
  (rules, lattice) = (random_rules(edit rng), lattice_of_size(edit rng, size))
  if has_negative_loop(rules) { return none }

  sketch =
    try sketches_of("s", rules, PriceList(prices)).last_where(each => each.order is :any_order)
  shares = sketch.shares
  supply =
    prices.supplies.filter_map(each => (try shares.by_symbol.get(each.kind)) + each.amount).min()
  readings = Grammar("s", rules).parse(lattice, count).readings.map(unrepaired)
  last = try readings.get(count - 1)
  by_token = lattice.tokens.map(token => skip_price(prices, token.kind))
  is_quick = paths_from(lattice, lattice.start).all(path => {
    to_beat = readings.first_where(reading => reading.path == path)?.cost else last.cost
    estimates(shares, lattice.tokens, by_token, path)
      .filter_map(((cost, has_skip)) => if has_skip { cost } else { cost + (try supply) })
      .all(cost => cost >= to_beat)
  })

  skip_prices = SkipPrices(PriceList(prices), lattice.tokens)
  expect rules_out_repairs(sketch, lattice, columns_of(lattice), skip_prices, readings) == is_quick
  is_quick
}

test "with kinds in any order, repairs are ruled out just when no path's floor beats the answer" {
  set_time_limit(120s)
  outcomes = List.filled_by(6000, seed => compare_with_model(seed))
  expect outcomes.count(is_quick => is_quick == true) > 200
  expect outcomes.count(is_quick => is_quick == false) > 200
}

// A head may begin with itself, and otherwise only uses heads that come later in the alphabet.
// Returns whether no repair is cheaper, or none if the world isn't clean.
fn compare_without_nesting(seed: Int) -> Bool? {
  var rng = random.new(seed)
  (size, count) = (rng.below(8), 1 + rng.below(3))
  prices = random_prices(edit rng, ["s", "u", "a", "b", "c"])
  (drawn, lattice) = (random_rules(edit rng), lattice_of_size(edit rng, size))
  heads = Set.of(drawn.map(rule => rule.head))
  rules = drawn.filter(rule => {
    used = if rule.body.first() == rule.head { rule.body[1..] } else { rule.body[..] }
    rule.cost >= 0 and used.all(symbol => not heads.has(symbol) or symbol > rule.head)
  })

  grammar = Grammar("s", rules)
  readings = grammar.parse(lattice, count).readings.map(unrepaired)
  last = try readings.get(count - 1)
  best = best_readings(rules, lattice, count, prices)
  is_unbeaten = best.all(
    ((cost, path)) => cost >= last.cost
      or readings.any(each => each.cost == cost and each.path == path)
  )

  skip_prices = SkipPrices(PriceList(prices), lattice.tokens)
  expect is_unbeaten == sketches_of("s", rules, PriceList(prices))
    .any(sketch => rules_out_repairs(sketch, lattice, columns_of(lattice), skip_prices, readings))
  is_unbeaten
}

test "where no phrase nests, repairs are ruled out just when none is cheaper" {
  set_time_limit(120s)
  outcomes = List.filled_by(3000, seed => compare_without_nesting(seed))
  expect outcomes.count(is_unbeaten => is_unbeaten == true) > 100
  expect outcomes.count(is_unbeaten => is_unbeaten == false) > 100
}
