// What the graphs in src/context.stet have to hold, for its pruning to lose nothing.

part of context

pub spec fn Context.is_for(self, tables: Tables) -> Bool {
  @head_count == tables.head_count
    and @symbol_count == tables.lifts.size
    and @start == tables.start
    and has_first_heads(lists_of(@first_heads), tables, tables.head_count)
    and has_implications(lists_of(@implications), tables, tables.lifts.size)
}

spec fn lists_of(graph: Graph) -> [List<Int>] {
  range_list(0, graph.node_count).map(from => targets_of(graph, from))
}

spec fn targets_of(graph: Graph, from: Int) -> [Int] {
  if 0 <= from < graph.node_count { graph.successors(from).map(to => Int(to)) } else { [] }
}

spec fn has_edge(lists: [List<Int>], from: Int, to: Int) -> Bool {
  opaque

  0 <= from < lists.size and lists[from].has(to)
}

spec fn keeps_edges(before: [List<Int>], after: [List<Int>]) -> Bool {
  every from: Int {
    every to: Int {
      if has_edge(before, from, to) { has_edge(after, from, to) }
    }
  }
}

// The graph has the edges for the first `count` symbols.
spec fn has_first_heads(lists: [List<Int>], tables: Tables, count: Int) -> Bool {
  every symbol in 0..count {
    (every lift in tables.lifts_of(symbol) { has_edge(lists, lift.head, symbol) })
      and every pair in tables.pairs_of(symbol) { has_edge(lists, pair.head, symbol) }
  }
}

spec fn has_implications(lists: [List<Int>], tables: Tables, count: Size) -> Bool {
  every symbol in 0..count {
    (every lift in tables.lifts_of(symbol) { has_lift_edges(lists, tables, symbol, lift) })
      and every pair in tables.pairs_of(symbol) { has_pair_edges(lists, tables, symbol, pair) }
  }
}

spec fn has_lift_edges(lists: [List<Int>], tables: Tables, symbol: Size, lift: Lift) -> Bool {
  ends = tables.lifts.size
  has_edge(lists, symbol, lift.parent)
    and (not tables.is_built(symbol) or has_edge(lists, ends + lift.parent, ends + symbol))
}

spec fn has_pair_edges(lists: [List<Int>], tables: Tables, symbol: Size, pair: Pair) -> Bool {
  ends = tables.lifts.size
  has_edge(lists, symbol, pair.parent)
    and (not tables.is_built(symbol) or has_edge(lists, pair.right, ends + symbol))
    and (not tables.is_built(pair.right) or has_edge(lists, ends + pair.parent, ends + pair.right))
}
