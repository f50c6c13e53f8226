// Shares out the rules' costs among the kinds that they mention, so that a tree's leaves show the
// least that its rules can cost. With `sum = sum plus term` at 2, each plus has a share of 2.

import ../prices { Price, PriceList }
import ../rules { Rule }

// A tree's rules cost at least `root` and the shares of its leaves.
pub data Shares { by_symbol: Map<Text, i128>, root: i128 }

pub spec fn Shares.of(self, symbol: Str) -> Int { @by_symbol.get(symbol) else 0 }
pub spec fn Shares.of_all(self, symbols: [Text]) -> Int { symbols.sum(symbol => @of(symbol)) }

pub spec fn Shares.left_of(self, rule: Rule) -> Int {
  rule.cost + @of(rule.head) - @of_all(rule.body)
}

pub spec fn Shares.fit_rules(self, rules: [Rule]) -> Bool {
  every rule in rules {
    @left_of(rule) >= 0 and every symbol in rule.body { @by_symbol.has(symbol) }
  }
}

pub spec fn Shares.are_for(self, start: Str, rules: [Rule]) -> Bool {
  @by_symbol.has(start) and @root == -@of(start) and @fit_rules(rules)
}

// What's left of a rule's cost, once its symbols have paid their shares.
pub fn Shares.rest_of(self, rule: Rule) -> i128 {
  claim result == @left_of(rule)
  claim every symbol in rule.body { @by_symbol.has(symbol) }

  @by_symbol[rule.head] + rule.cost - rule.body.sum(symbol => @by_symbol[symbol])
}

// There are two ways to try, and neither is always closer. Giving the heads no share suits a list
// of words. Paying ahead for each head's cheapest tree also counts a rule such as `sum = term`.
pub fn ways_to_share(start: Str, rules: [Rule], supplies: [Price]) -> List<Shares> {
  require rules.any(rule => rule.head == start)
  claim every shares in result { shares.are_for(start, rules) }

  unpaid = Map.of(rules, rule => (rule.head, i128(0)))
  var prepaid = unpaid
  for head, cost in cheapest_trees(rules) { prepaid[head] = -i128(cost) }

  var ways: List<Map<Text, i128>> = [unpaid]
  ways.push_unique(prepaid)
  ways.filter_map(heads => checked_shares(start, rules, supplies, share_out(rules, heads)))
}

// A tree has as many opening brackets as closing ones, so it costs the same if an amount moves from
// one's share to the other's. But guesses that leave brackets unmatched then have to pay for them.
// Too much would reward the opposite guesses, so these try a small and a large amount each way.
pub fn ways_to_tilt(start: Str, rules: [Rule], list: PriceList, shares: Shares) -> List<Shares> {
  require rules.any(rule => rule.head == start)
  claim every tilted in result { tilted.are_for(start, rules) }

  brackets = priced_brackets(rules, list)
  if brackets.is_empty() { return [] }

  [8, -8, 2, -2].filter_map(divisor => {
    var by_symbol = shares.by_symbol
    for pair in brackets {
      by_symbol[pair.open] += pair.price / divisor
      by_symbol[pair.close] -= pair.price / divisor
    }

    checked_shares(start, rules, list.supplies, by_symbol)
  })
}

// Two kinds that are in just the same rules, and the lower price of supplying the first or
// skipping the second. Those are the repairs that make a search slow.
data Brackets { open: Text, close: Text, price: Int }

fn priced_brackets(rules: [Rule], list: PriceList) -> List<Brackets> {
  heads = Set.of(rules.map(rule => rule.head))
  var uses = Map<Text, List<Int>>()
  for at, rule in rules {
    for symbol in rule.body {
      if not heads.has(symbol) { uses.get_or_insert(symbol, []).push(at) }
    }
  }

  supplies = Map.of(list.supplies, price => (price.kind, price.amount))
  uses.keys().group_by(kind => uses[kind]).values().filter_map(kinds => {
    [open, .., close] = kinds else return none
    prices = [
      list.skip_price(open),
      list.skip_price(close),
      supplies.get(open),
      supplies.get(close),
    ]
    Brackets { open, close, price: try prices.filter_map(price => price).min() }
  })
}

// Returns none if a tree could cost less than its shares, or if more supplies could lower them
// without end.
fn checked_shares(
  start: Str,
  rules: [Rule],
  supplies: [Price],
  take by_symbol: Map<Text, i128>,
) -> Shares? {
  claim if result is some(shares) { shares.are_for(start, rules) }

  supply = supplies.filter_map(price => (try by_symbol.get(price.kind)) + price.amount).min()
  if supply is some(least) and least < 0 { return none }

  shares = Shares { root: -by_symbol[start], by_symbol }
  if rules.any(rule => shares.rest_of(rule) < 0) { none } else { shares }
}

// Given the heads' shares, each rule charges the rest of its cost to the first kind in its body
// that isn't a head. A kind's share is the least that it's charged anywhere.
fn share_out(rules: [Rule], heads: Map<Text, i128>) -> Map<Text, i128> {
  var by_symbol = heads
  for rule in rules {
    var charge = heads[rule.head] + rule.cost - rule.body.sum(symbol => heads.get(symbol) else 0)
    for symbol in rule.body {
      if heads.has(symbol) { continue }
      edit share = by_symbol.get_or_insert(symbol, charge)
      share = min(share, charge)
      charge = 0
    }
  }

  by_symbol
}

// What the rules of each head's cheapest tree cost, by Knuth's form of Dijkstra's method. Negative
// costs can mislead it, which is safe because the shares are checked.
fn cheapest_trees(rules: [Rule]) -> Map<Text, Int> {
  var users = Map.of(rules, rule => (rule.head, List<Int>()))
  var unsettled = List.filled(rules.size, 0), costs = rules.map(rule => i128(rule.cost))
  var ready = Heap<(i128, Int)>(), cheapest = Map<Text, Int>()
  for at, rule in rules {
    for symbol in rule.body {
      edit waiting = users.get(symbol) else continue
      waiting.push(at)
      unsettled[at] += 1
    }

    if unsettled[at] == 0 { ready.push((costs[at], at), (a, b) => a < b) }
  }

  while ready.pop((a, b) => a < b) is some((cost, at)) {
    head = rules[at].head
    if cheapest.has(head) { continue }
    cheapest[head] = Int.of(cost) else continue
    for user in users[head] {
      costs[user] += cost
      unsettled[user] -= 1
      if unsettled[user] == 0 { ready.push((costs[user], user), (a, b) => a < b) }
    }
  }

  cheapest
}
