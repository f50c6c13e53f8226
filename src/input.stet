// What a search is given: an indexed grammar, a lattice, and the prices of skipping its tokens.

import ./context { Context }
import ./proofs/pieces { Scene }
import ./skip_prices { SkipPrices }
import ./tables { Tables }
import ./tokens { Columns, Token }

pub data Input {
  tables: read Tables,
  context: read Context,
  tokens: [Token],
  columns: read Columns,
  skip_prices: read SkipPrices,
}

// The token's own cost and the price of skipping it, or none if it can't be skipped.
pub fn Input.skip_cost(self, token: Int) -> i128? {
  i128(@tokens[token].cost) + (try @skip_prices.get(token))
}

pub spec fn Input.scene(self) -> Scene {
  Scene { tables: @tables, tokens: @tokens, columns: @columns, skip_prices: @skip_prices }
}
