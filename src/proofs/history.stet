// A record of all that a chart has matched, which only proofs keep. It's closed if the chart has
// taken every step that its context allowed.

import bitset { BitSet }
import ../context { Lookahead, expects_first_heads }
import ../shortlist { Match, Way, accounts_for }
import ../spans { Item, Span, spans_hold }
import ../tables { Tables }
import ../tokens { Columns, Token }
import ./chains { Half, Waits }
import ./enough { joined, lifted }
import ./pieces { Scene }

// The spans that end at a column, by origin, with what may come next and which rules may start.
pub spec data Column { spans: SpecMap<Int, Span>, lookahead: Lookahead, heads: BitSet }

pub spec data History { waits: Waits, columns: List<Column> = [] }

pub spec fn History.new(tables: Tables, capacity: Int) -> History {
  History { waits: Waits { tables, capacity, waiting: Map(), lefts: [] } }
}

pub spec fn History.with_column(self, column: Column, waits: Waits) -> History {
  History { waits, columns: @columns + [column] }
}

pub spec fn History.holds(self, to: Int, item: Item) -> Bool {
  @columns.get(to) is some(column) and spans_hold(column.spans, @waits.capacity, item)
}

pub spec fn History.expects(self, at: Int, head: Int) -> Bool {
  @columns.get(at) is some(column) and column.heads.has(head)
}

pub spec fn History.starts(self, at: Int, symbol: Int) -> Bool {
  @columns.get(at) is some(column) and column.lookahead.starts(symbol)
}

pub spec fn History.ends(self, at: Int, symbol: Int) -> Bool {
  @columns.get(at) is some(column) and column.lookahead.ends(symbol)
}

pub spec fn completed(half: Half, right: Way) -> Item {
  Item {
    origin: half.left.origin,
    symbol: half.pair.parent,
    way: joined(half.left.way, right, half.pair.cost),
  }
}

pub spec fn right_of(half: Half, way: Way) -> Item {
  Item { origin: half.column, symbol: half.pair.right, way }
}

// The left half was matched, and the context allowed its pair.
pub spec fn History.begins(self, tables: Tables, half: Half) -> Bool {
  half.left.origin < half.column
    and @holds(half.column, half.left)
    and tables.pairs_of(half.left.symbol).has(half.pair)
    and @expects(half.left.origin, half.pair.head)
    and @starts(half.column, half.pair.right)
}

pub spec fn History.is_closed(self, tables: Tables) -> Bool {
  (every column in @columns {
    column.lookahead.follows_steps(tables) and expects_first_heads(tables, column.heads)
  })
    and identical(@waits.tables, tables)
    and @has_lifts(tables)
    and @has_halves(tables)
    and @has_pairs()
    and @expects_right_halves(tables)
}

pub spec fn History.has_lifts(self, tables: Tables) -> Bool {
  every to in 0..@columns.size {
    every item: Item {
      if item.origin < to and @holds(to, item) {
        every lift in tables.lifts_of(item.symbol) {
          if @expects(item.origin, lift.head) and @ends(to, lift.parent) {
            @holds(to, Item {
              origin: item.origin,
              symbol: lift.parent,
              way: lifted(item.way, lift.cost),
            })
          }
        }
      }
    }
  }
}

pub spec fn History.has_halves(self, tables: Tables) -> Bool {
  every half: Half {
    if @begins(tables, half) { @waits.covers(half) }
  }
}

pub spec fn History.has_pairs(self) -> Bool {
  every half: Half {
    every to in half.column + 1..@columns.size {
      every right: Way {
        if @waits.has(half) and @holds(to, right_of(half, right)) and @ends(to, half.pair.parent) {
          @holds(to, completed(half, right))
        }
      }
    }
  }
}

pub spec fn History.expects_right_halves(self, tables: Tables) -> Bool {
  every half: Half {
    if @waits.has(half)
        and 0 <= half.column < @columns.size
        and half.pair.right < tables.head_count {
      @expects(half.column, half.pair.right)
    }
  }
}

// Each token was looked ahead to and matched, as far as the history goes.
pub spec fn History.has_tokens(self, tables: Tables, tokens: [Token], columns: Columns) -> Bool {
  every at, edge in columns.edges {
    if token_item(tables, tokens, columns, at) is some(item) {
      (edge.from >= @columns.size or @starts(edge.from, item.symbol))
        and (edge.to >= @columns.size or @holds(edge.to, item))
    }
  }
}

// The match that an edge's token makes by itself, if the grammar has its kind.
pub spec fn token_item(tables: Tables, tokens: [Token], columns: Columns, at: Int) -> Item? {
  edge = try columns.edges.get(at)
  token = try tokens.get(edge.token)
  Item {
    origin: edge.from,
    symbol: try tables.names.get(token.kind),
    way: Way { cost: token.cost, edges: [at] },
  }
}

// Each token was also matched with its skips, as far as the history goes.
pub spec fn History.has_pieces(self, scene: Scene) -> Bool {
  every to in 0..@columns.size {
    every item: Item {
      if scene.is_piece(to, item) { @holds(to, item) }
    }
  }
}

// The chart went through the whole lattice, looking for the start symbol.
pub spec fn History.is_complete(self, tables: Tables, tokens: [Token], columns: Columns) -> Bool {
  @columns.size == columns.arriving.size
    and @is_closed(tables)
    and @has_tokens(tables, tokens, columns)
    and (tables.start >= tables.head_count or @expects(0, tables.start))
    and @ends(@columns.size - 1, tables.start)
}

// A shortlist accounts for the start symbol's matches from the first column to the latest.
pub spec fn has_roots(history: History, tables: Tables, roots: [Match], capacity: Int) -> Bool {
  every way: Way {
    if history.holds(history.columns.size - 1, Item { origin: 0, symbol: tables.start, way }) {
      accounts_for(roots, capacity, way)
    }
  }
}

// Any such shortlist accounts for this way.
pub spec fn History.yields(self, tables: Tables, way: Way) -> Bool {
  opaque

  every roots: List<Match> {
    if roots.size <= @waits.capacity and has_roots(self, tables, roots, @waits.capacity) {
      accounts_for(roots, @waits.capacity, way)
    }
  }
}

// A shortlist accounts for each way to skip every token, if the start symbol can be empty.
pub spec fn has_empty_roots(scene: Scene, roots: [Match], capacity: Int) -> Bool {
  cost = scene.tables.empties.cost_of(scene.tables.start) else return true
  every way: Way {
    if scene.is_lead(scene.columns.arriving.size - 1, way) {
      accounts_for(roots, capacity, lifted(way, cost))
    }
  }
}
