// The matches that skips allow. A lead is a route from the first column on which every token is
// skipped. A piece has one kept token, then any skips, and may begin with a lead.

import ../shortlist { Way }
import ../skip_prices { SkipPrices }
import ../spans { Item }
import ../tables { Tables }
import ../tokens { Columns, Token }
import ./history { token_item }

// What one chart is given.
pub spec data Scene {
  tables: Tables,
  tokens: List<Token>,
  columns: Columns,
  skip_prices: SkipPrices,
}

// The match that an edge's token makes if it's kept.
pub spec fn Scene.kept(self, at: Int) -> Item? { token_item(@tables, @tokens, @columns, at) }

// The way across an edge if its token is skipped.
pub spec fn Scene.skipped(self, at: Int) -> Way? {
  edge = try @columns.edges.get(at)
  Way {
    cost: (try @tokens.get(edge.token)).cost + (try @skip_prices.price_of(edge.token)),
    edges: [at],
  }
}

pub spec fn last_edge(way: Way) -> Int { way.edges.last() else -1 }

// What's left of a way without its last edge, which is crossed like this.
pub spec fn without(way: Way, last: Way) -> Way {
  Way { cost: way.cost - last.cost, edges: way.edges[..max(way.edges.size - 1, 0)] }
}

pub spec fn Scene.is_lead(self, to: Int, way: Way) -> Bool {
  decreases way.edges.size

  edge = @columns.edges.get(last_edge(way)) else return false
  skip = @skipped(last_edge(way)) else return false
  edge.to == to and ((edge.from == 0 and way == skip) or @is_lead(edge.from, without(way, skip)))
}

pub spec fn Scene.is_piece(self, to: Int, item: Item) -> Bool {
  decreases item.way.edges.size

  at = last_edge(item.way)
  edge = @columns.edges.get(at) else return false
  edge.to == to
    and (@kept(at) == item
      or (@kept(at) is some(kept)
        and item.origin == 0
        and item.symbol == kept.symbol
        and @is_lead(edge.from, without(item.way, kept.way)))
      or (@skipped(at) is some(skip)
        and @is_piece(edge.from, Item { ..item, way: without(item.way, skip) })))
}
