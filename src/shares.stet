// Shares out the rules' costs among the kinds that they mention, so that a tree's leaves show the
// least that its rules can cost. With `sum = sum plus term` at 2, each plus has a share of 2.

import ./prices { Price }
import ./rules { Rule }

// A tree's rules cost at least `root` and the shares of its leaves. `supply` is the least that a
// supply's price and share come to, or none if no tree can have one.
pub data Shares { by_symbol: Map<Text, i128>, root: i128, supply: i128? }

pub spec fn Shares.of(self, symbol: Str) -> Int { @by_symbol.get(symbol) else 0 }
pub spec fn Shares.of_all(self, symbols: [Text]) -> Int { symbols.sum(symbol => @of(symbol)) }

pub spec fn Shares.fit_rules(self, rules: [Rule]) -> Bool {
  every rule in rules {
    @of_all(rule.body) <= rule.cost + @of(rule.head)
      and every symbol in rule.body { @by_symbol.has(symbol) }
  }
}

pub spec fn Shares.fit_supplies(self, supplies: [Price]) -> Bool {
  every price in supplies {
    if @by_symbol.has(price.kind) {
      @supply is some(least) and 0 <= least <= price.amount + @of(price.kind)
    }
  }
}

pub spec fn Shares.are_for(self, start: Str, rules: [Rule], supplies: [Price]) -> Bool {
  @by_symbol.has(start) and @root == -@of(start) and @fit_rules(rules) and @fit_supplies(supplies)
}

// There are two ways to try, and neither is always closer. Giving the heads no share suits a list
// of words. Paying ahead for each head's cheapest tree also counts a rule such as `sum = term`.
pub fn ways_to_share(start: Str, rules: [Rule], supplies: [Price]) -> List<Shares> {
  require rules.any(rule => rule.head == start)
  claim every shares in result { shares.are_for(start, rules, supplies) }

  unpaid = Map.of(rules, rule => (rule.head, i128(0)))
  var prepaid = unpaid
  for head, cost in cheapest_trees(rules) { prepaid[head] = -i128(cost) }

  var ways: List<Map<Text, i128>> = [unpaid]
  ways.push_unique(prepaid)
  ways.filter_map(heads => checked_shares(start, rules, supplies, share_out(rules, heads)))
}

// Returns none if a tree could cost less than its shares, or if more supplies could lower them
// without end.
fn checked_shares(
  start: Str,
  rules: [Rule],
  supplies: [Price],
  take by_symbol: Map<Text, i128>,
) -> Shares? {
  claim if result is some(shares) { shares.are_for(start, rules, supplies) }

  if rules.any(rule => unshared_cost(by_symbol, rule) < 0) { return none }

  supply = supplies.filter_map(price => (try by_symbol.get(price.kind)) + price.amount).min()
  if supply is some(least) and least < 0 { return none }
  Shares { root: -by_symbol[start], by_symbol, supply }
}

// Given the heads' shares, each rule charges the rest of its cost to the first kind in its body
// that isn't a head. A kind's share is the least that it's charged anywhere.
fn share_out(rules: [Rule], heads: Map<Text, i128>) -> Map<Text, i128> {
  var by_symbol = heads
  for rule in rules {
    var charge = heads[rule.head] + rule.cost - rule.body.sum(symbol => heads.get(symbol) else 0)
    for symbol in rule.body {
      if heads.has(symbol) { continue }
      edit share = by_symbol.get_or_insert(symbol, charge)
      share = min(share, charge)
      charge = 0
    }
  }

  by_symbol
}

fn unshared_cost(by_symbol: Map<Text, i128>, rule: Rule) -> i128 {
  by_symbol[rule.head] + rule.cost - rule.body.sum(symbol => by_symbol[symbol])
}

// What the rules of each head's cheapest tree cost, by Knuth's form of Dijkstra's method. Negative
// costs can mislead it, which is safe because the shares are checked.
fn cheapest_trees(rules: [Rule]) -> Map<Text, Int> {
  var users = Map.of(rules, rule => (rule.head, List<Int>()))
  var unsettled = List.filled(rules.size, 0), costs = rules.map(rule => i128(rule.cost))
  var ready = Heap<(i128, Int)>(), cheapest = Map<Text, Int>()
  for at, rule in rules {
    for symbol in rule.body {
      edit waiting = users.get(symbol) else continue
      waiting.push(at)
      unsettled[at] += 1
    }

    if unsettled[at] == 0 { ready.push((costs[at], at), (a, b) => a < b) }
  }

  while ready.pop((a, b) => a < b) is some((cost, at)) {
    head = rules[at].head
    if cheapest.has(head) { continue }
    cheapest[head] = Int.of(cost) else continue
    for user in users[head] {
      costs[user] += cost
      unsettled[user] -= 1
      if unsettled[user] == 0 { ready.push((costs[user], user), (a, b) => a < b) }
    }
  }

  cheapest
}
