// The price of skipping each of a lattice's tokens.

import ./prices { PriceList, Prices }
import ./repair_promises { is_skip_price }
import ./tokens { Token }

// The list is empty just when no token can be skipped, whether or not any kind has a price.
pub type SkipPrices { by_token: List<Int?> }
  claim @by_token.is_empty() or any price in @by_token { price is not none }

pub fn no_skips() -> SkipPrices {
  claim every token: Int { result.price_of(token) is none }

  SkipPrices { by_token: [] }
}

pub fn SkipPrices.new(list: PriceList, tokens: [Token]) -> SkipPrices {
  claim every prices: Prices {
    if list.is_for(prices) { result.are_for(tokens, prices) }
  }

  by_token = tokens.map(token => list.skip_price(token.kind))
  if by_token.all(price => price is none) { no_skips() } else { SkipPrices { by_token } }
}

pub fn SkipPrices.is_empty(self) -> Bool {
  claim if result {
    every token: Int { @price_of(token) is none }
  }

  @by_token.is_empty()
}

// Returns none if the token can't be skipped.
pub fn SkipPrices.get(self, token: Int) -> Int? {
  claim result == @price_of(token)

  if @is_empty() { none } else { @by_token[token] }
}

pub spec fn SkipPrices.price_of(self, token: Int) -> Int? { try @by_token.get(token) }

// Each token has the price that the caller listed for skipping its kind.
pub spec fn SkipPrices.are_for(self, tokens: [Token], prices: Prices) -> Bool {
  every at, token in tokens {
    every amount: Int {
      (@price_of(at) == amount) == is_skip_price(prices, token.kind, amount)
    }
  }
}
