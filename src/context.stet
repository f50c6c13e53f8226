// Says which symbols are worth matching at a column, given what comes before and after it. This
// changes no answer. It keeps the chart from holding a match for every pair of columns when the
// grammar describes a list.

import bitset { BitSet }
import graph { Graph }
import ./tables { Tables }

pub type Context {
  head_count: Size,
  symbol_count: Size,
  start: Size,
  // This has an edge from each head to the heads that its rules can begin with.
  first_heads: Graph,
  // Node s stands for "symbol s may start here", and node symbol_count + s for "s may end here".
  // Each edge leads to something that follows from that.
  implications: Graph,
}

pub fn Context.new(tables: Tables) -> Context {
  Context {
    head_count: tables.head_count,
    symbol_count: tables.lifts.size,
    start: tables.start,
    first_heads: first_heads_of(tables),
    implications: implications_of(tables),
  }
}

fn first_heads_of(tables: Tables) -> Graph {
  var first_heads = List.filled(tables.head_count, List<Int>())
  for symbol in 0..tables.head_count {
    for lift in tables.lifts[symbol] { first_heads[lift.head].push(symbol) }
    for pair in tables.pairs[symbol] { first_heads[pair.head].push(symbol) }
  }

  Graph.of_lists(first_heads)
}

// Nothing asks where a token may end, so those edges are left out. With a large lexicon, following
// them would visit every word at every column.
fn implications_of(tables: Tables) -> Graph {
  ends = tables.lifts.size
  var implied = List.filled(2 * ends, List<Int>())
  for symbol in 0..ends {
    for lift in tables.lifts[symbol] {
      implied[symbol].push(lift.parent)
      if tables.is_built(symbol) { implied[ends + lift.parent].push(ends + symbol) }
    }

    for pair in tables.pairs[symbol] {
      implied[symbol].push(pair.parent)
      if tables.is_built(symbol) { implied[pair.right].push(ends + symbol) }
      if tables.is_built(pair.right) { implied[ends + pair.parent].push(ends + pair.right) }
    }
  }

  Graph.of_lists(implied)
}

// Returns the heads whose rules may start at a column where one of these symbols is needed.
pub fn Context.expected_heads(self, needed: [Int]) -> BitSet {
  var heads = BitSet.new()

  // allow(slow-guard): it checks each starting node once, which the search then visits anyway.
  for head in @first_heads.reachable(needed.filter(symbol => symbol < @head_count)) {
    heads.add(head)
  }

  heads
}

// What's possible at one column, given what comes next.
pub type Lookahead { symbol_count: Size, holds: List<Bool> }

// For a column that tokens of these kinds start from.
pub fn Context.before_tokens(self, kinds: [Int]) -> Lookahead {
  // allow(slow-guard): it checks each starting node once, which the search then visits anyway.
  Lookahead { symbol_count: @symbol_count, holds: @implications.reached(kinds) }
}

pub fn Context.before_end(self) -> Lookahead {
  // allow(slow-guard): the list has one item.
  Lookahead { symbol_count: @symbol_count, holds: @implications.reached([@symbol_count + @start]) }
}

pub fn Lookahead.may_start(self, symbol: Size) -> Bool { @holds[symbol] }

// This only answers for a symbol that steps build.
pub fn Lookahead.may_end(self, symbol: Size) -> Bool { @holds[@symbol_count + symbol] }
