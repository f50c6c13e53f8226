// Shares out the rules' costs among the kinds that they mention, so that a tree's leaves show the
// least that its rules can cost. With `sum = sum plus term` at 2, each plus has a share of 2.

import ./prices { Price }
import ./rules { Rule }

// A tree's rules cost at least `root` and the shares of its leaves. `supply` is the least that a
// supply's price and share come to, or none if no tree can have one.
pub data Shares { by_symbol: Map<Text, i128>, root: i128, supply: i128? }

// Returns none if a tree could cost less than its shares, or if more supplies could lower them
// without end. Only a rule with a negative cost can cause either.
pub fn shares_of(start: Str, rules: [Rule], supplies: [Price]) -> Shares? {
  by_symbol = share_out(rules)
  if rules.any(rule => unshared_cost(by_symbol, rule) < 0) { return none }

  supply = supplies.filter_map(price => (try by_symbol.get(price.kind)) + price.amount).min()
  if supply is some(least) and least < 0 { return none }
  Shares { root: -by_symbol[start], by_symbol, supply }
}

// Each rule charges its cost to the first kind in its body that isn't a head. A kind's share is the
// least that it's charged anywhere.
fn share_out(rules: [Rule]) -> Map<Text, i128> {
  heads = Map.of(rules, rule => (rule.head, i128(0)))
  var by_symbol = heads
  for rule in rules {
    var charge = i128(rule.cost)
    for symbol in rule.body {
      if heads.has(symbol) { continue }
      edit share = by_symbol.get_or_insert(symbol, charge)
      share = min(share, charge)
      charge = 0
    }
  }

  by_symbol
}

fn unshared_cost(by_symbol: Map<Text, i128>, rule: Rule) -> i128 {
  by_symbol[rule.head] + rule.cost - rule.body.sum(symbol => by_symbol[symbol])
}
