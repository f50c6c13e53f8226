// Says which symbols are worth matching at a column, given what comes before and after it. This
// changes no answer. It keeps the chart from holding a match for every pair of columns when the
// grammar describes a list.

import bitset { BitSet }
import graph { Graph }
import ./tables { Lift, Pair, Tables }

part proofs/context

pub type Context {
  head_count: Size,
  symbol_count: Size,
  start: Size,
  // This has an edge from each head to the heads that its rules can begin with.
  first_heads: Graph,
  // Node s stands for "symbol s may start here", and node symbol_count + s for "s may end here".
  // Each edge leads to something that follows from that.
  implications: Graph,
}

pub fn Context.new(tables: Tables) -> Context {
  claim result.is_for(tables)

  Context {
    head_count: tables.head_count,
    symbol_count: tables.lifts.size,
    start: tables.start,
    first_heads: graph_of(first_heads_of(tables)),
    implications: graph_of(implications_of(tables)),
  }
}

fn first_heads_of(tables: Tables) -> List<List<Int>> {
  claim has_first_heads(result, tables, tables.head_count)

  var first_heads = List.filled(tables.head_count, List<Int>())
  for symbol in 0..tables.head_count {
    spec before = first_heads
    for at, lift in tables.lifts[symbol] {
      invariant keeps_edges(before, first_heads)
      invariant every done in 0..at {
        has_edge(first_heads, tables.lifts[symbol][done].head, symbol)
      }

      add_edge(edit first_heads, lift.head, symbol)
    }

    spec with_lifts = first_heads
    for at, pair in tables.pairs[symbol] {
      invariant keeps_edges(with_lifts, first_heads)
      invariant every done in 0..at {
        has_edge(first_heads, tables.pairs[symbol][done].head, symbol)
      }

      add_edge(edit first_heads, pair.head, symbol)
    }
  }

  first_heads
}

// Nothing asks where a token may end, so those edges are left out. With a large lexicon, following
// them would visit every word at every column.
fn implications_of(tables: Tables) -> List<List<Int>> {
  claim has_implications(result, tables, tables.lifts.size)

  ends = tables.lifts.size
  var implied = List.filled(2 * ends, List<Int>())
  for symbol in 0..ends {
    spec before = implied
    for at, lift in tables.lifts[symbol] {
      invariant keeps_edges(before, implied)
      invariant every done in 0..at {
        has_lift_edges(implied, tables, symbol, tables.lifts[symbol][done])
      }

      add_edge(edit implied, symbol, lift.parent)
      if tables.is_built(symbol) { add_edge(edit implied, ends + lift.parent, ends + symbol) }
    }

    spec with_lifts = implied
    for at, pair in tables.pairs[symbol] {
      invariant keeps_edges(with_lifts, implied)
      invariant every done in 0..at {
        has_pair_edges(implied, tables, symbol, tables.pairs[symbol][done])
      }

      add_edge(edit implied, symbol, pair.parent)
      if tables.is_built(symbol) { add_edge(edit implied, pair.right, ends + symbol) }
      if tables.is_built(pair.right) {
        add_edge(edit implied, ends + pair.parent, ends + pair.right)
      }
    }
  }

  implied
}

fn add_edge(edit lists: List<List<Int>>, from: Int, to: Int) {
  claim has_edge(lists, from, to) and keeps_edges(old lists, lists)

  lists[from].push(to)
}

fn graph_of(lists: [List<Int>]) -> Graph {
  claim keeps_edges(lists, lists_of(result))

  Graph.of_lists(lists)
}

// Returns the heads whose rules may start at a column where one of these symbols is needed.
pub fn Context.expected_heads(self, needed: [Int]) -> BitSet {
  claim every tables: Tables {
    if @is_for(tables) {
      expects_first_heads(tables, result) and every symbol in needed {
        if symbol < tables.head_count { result.has(symbol) }
      }
    }
  }

  // allow(slow-guard): it checks each starting node once, which the search then visits anyway.
  reached = @first_heads.reachable(needed.filter(symbol => symbol < @head_count))
  var heads = BitSet.new()
  for at, head in reached {
    invariant every symbol: Int {
      heads.has(symbol) == any done in 0..at { reached[done] == symbol }
    }

    heads.add(head)
  }

  prove every from: Int {
    every to: Int {
      if has_edge(lists_of(@first_heads), from, to) and heads.has(from) { heads.has(to) }
    }
  }

  heads
}

// What's possible at one column, given what comes next.
pub type Lookahead { symbol_count: Size, holds: List<Bool> }

// For a column that tokens of these kinds start from.
pub fn Context.before_tokens(self, kinds: [Int]) -> Lookahead {
  claim every tables: Tables {
    if @is_for(tables) { result.follows_steps(tables) }
  }

  claim every kind in kinds { result.starts(kind) }

  @lookahead_from(kinds)
}

pub fn Context.before_end(self) -> Lookahead {
  claim every tables: Tables {
    if @is_for(tables) { result.follows_steps(tables) and result.ends(tables.start) }
  }

  @lookahead_from([@symbol_count + @start])
}

fn Context.lookahead_from(self, nodes: [Int]) -> Lookahead {
  claim every tables: Tables {
    if @is_for(tables) { result.follows_steps(tables) }
  }

  claim result.symbol_count == @symbol_count and every node in nodes { result.starts(node) }

  // allow(slow-guard): it checks each starting node once, which the search then visits anyway.
  lookahead = Lookahead { symbol_count: @symbol_count, holds: @implications.reached(nodes) }
  prove every from: Int {
    every to: Int {
      if has_edge(lists_of(@implications), from, to) and lookahead.starts(from) {
        lookahead.starts(to)
      }
    }
  }

  lookahead
}

pub fn Lookahead.may_start(self, symbol: Size) -> Bool {
  claim result == @starts(symbol)

  @holds[symbol]
}

// This only answers for a symbol that steps build.
pub fn Lookahead.may_end(self, symbol: Size) -> Bool {
  claim result == @ends(symbol)

  @holds[@symbol_count + symbol]
}

pub spec fn Lookahead.starts(self, symbol: Int) -> Bool { @holds.get(symbol) else false }

pub spec fn Lookahead.ends(self, symbol: Int) -> Bool { @starts(@symbol_count + symbol) }

// Whatever a step needs of its parts at this column is allowed there too.
pub spec fn Lookahead.follows_steps(self, tables: Tables) -> Bool {
  every symbol in 0..tables.lifts.size {
    (every lift in tables.lifts_of(symbol) {
      (not @starts(symbol) or @starts(lift.parent))
        and (not tables.is_built(symbol) or not @ends(lift.parent) or @ends(symbol))
    })
      and every pair in tables.pairs_of(symbol) {
        (not @starts(symbol) or @starts(pair.parent))
          and (not tables.is_built(symbol) or not @starts(pair.right) or @ends(symbol))
          and (not tables.is_built(pair.right) or not @ends(pair.parent) or @ends(pair.right))
      }
  }
}

// With each head, the set has every head that its rules can begin with.
pub spec fn expects_first_heads(tables: Tables, heads: BitSet) -> Bool {
  every symbol in 0..tables.head_count {
    (every lift in tables.lifts_of(symbol) { not heads.has(lift.head) or heads.has(symbol) })
      and every pair in tables.pairs_of(symbol) { not heads.has(pair.head) or heads.has(symbol) }
  }
}
