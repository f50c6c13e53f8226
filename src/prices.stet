// What a caller will pay for each repair, as they list it and as the parser looks it up.

import ./repair_promises { has_negative, is_lowest, is_negative, is_skip_price }
import ./rules { Rule }

pub data Price { kind: Text, amount: Int }

pub fn Price.new(kind: Str, amount: Int) -> Price { Price { kind, amount } }

// A skip keeps a token on the path but out of the tree, and a supply puts a kind in the tree with
// no token for it. `other_skips` is the price for skipping any kind that isn't in `skips`. A repair
// that has no price isn't allowed, and a kind that's listed twice has its lower price.
pub data Prices { skips: List<Price> = [], other_skips: Int? = none, supplies: List<Price> = [] }

// `kind` is none if it's the price of `other_skips`.
pub data NegativePrice { kind: Text? }

NegativePrice is Shown {
  fn text(self) -> Text {
    kind = @kind else return "the price for skipping other kinds is negative"
    "a price for {kind} is negative"
  }
}

// `supplies` has an entry for each one that was listed, at its kind's lowest price.
pub data PriceList { skips: Map<Text, Int>, other_skips: Int?, supplies: List<Price> }

pub spec fn PriceList.is_for(self, prices: Prices) -> Bool {
  has_lowest(@skips, prices.skips)
    and @other_skips == prices.other_skips
    and @supplies.size == prices.supplies.size
    and every at, price in @supplies {
      price.kind == prices.supplies[at].kind
        and is_lowest(prices.supplies, price.kind, price.amount)
    }
}

spec fn has_lowest(lowest: Map<Text, Int>, listed: [Price]) -> Bool {
  (every price in listed { lowest.has(price.kind) })
    and every kind, amount in lowest { is_lowest(listed, kind, amount) }
}

pub fn PriceList.new(prices: Prices) -> PriceList fails NegativePrice {
  claim if succeeds {
    result.is_for(prices) and every kind: Text? { not is_negative(prices, kind) }
  }

  claim if fails NegativePrice(refusal) { is_negative(prices, refusal.kind) }

  skips = lowest_by_kind(prices.skips)
  if prices.other_skips is some(amount) and amount < 0 { fail NegativePrice { kind: none } }
  lowest = lowest_by_kind(prices.supplies)
  supplies = prices.supplies.map(price => Price(price.kind, lowest[price.kind]))
  PriceList { skips, other_skips: prices.other_skips, supplies }
}

fn lowest_by_kind(prices: [Price]) -> Map<Text, Int> fails NegativePrice {
  claim if succeeds {
    has_lowest(result, prices) and every price in prices { price.amount >= 0 }
  }

  claim if fails NegativePrice(refusal) {
    refusal.kind is some(kind) and has_negative(prices, kind)
  }

  var lowest = Map<Text, Int>()
  for price in prices {
    if price.amount < 0 { fail NegativePrice { kind: price.kind } }
    lowest[price.kind] = min(price.amount, lowest.get(price.kind) else price.amount)
  }

  lowest
}

pub fn PriceList.skip_price(self, kind: Str) -> Int? {
  claim every prices: Prices {
    every amount: Int {
      if @is_for(prices) { (result == amount) == is_skip_price(prices, kind, amount) }
    }
  }

  @skips.get(kind) else @other_skips
}

// To the chart, a supply is an empty rule.
pub fn PriceList.supply_rules(self) -> List<Rule> {
  @supplies.map(price => Rule { head: price.kind, body: [], cost: price.amount })
}
