// Says which symbols are worth matching at a column, given what comes before and after it. This
// changes no answer. It keeps the chart from holding a match for every pair of columns when the
// grammar describes a list.

import bitset { BitSet }
import graph { Graph }
import ./tables { Tables }

// `first_heads` has an edge from each head to the heads that its rules can begin with.
pub type Context { head_count: Size, first_heads: Graph }

pub fn Context.new(tables: Tables) -> Context {
  var first_heads = List.filled(tables.head_count, List<Int>())
  for symbol in 0..tables.head_count {
    for lift in tables.lifts[symbol] { first_heads[lift.head].push(symbol) }
    for pair in tables.pairs[symbol] { first_heads[pair.head].push(symbol) }
  }

  Context { head_count: tables.head_count, first_heads: Graph.of_lists(first_heads) }
}

// Returns the heads whose rules may start at a column where one of these symbols is needed.
pub fn Context.expected_heads(self, needed: [Int]) -> BitSet {
  var heads = BitSet.new()
  for head in @first_heads.reachable(needed.filter(symbol => symbol < @head_count)) {
    heads.add(head)
  }

  heads
}
