// What each stage of src/chart.stet achieves, in terms of the ways that its shortlists account for.

part of chart

// The span has all that the allowed lifts make of a symbol's matches.
spec fn is_lifted(
  tables: Tables,
  capacity: Int,
  span: Span,
  symbol: Size,
  heads: BitSet,
  lookahead: Lookahead,
) -> Bool {
  every lift in tables.lifts_of(symbol) {
    if heads.has(lift.head) and lookahead.ends(lift.parent) {
      has_lift(span, capacity, symbol, lift)
    }
  }
}

spec fn has_lift(span: Span, capacity: Int, symbol: Size, lift: Lift) -> Bool {
  every way: Way {
    if span_holds(span, capacity, symbol, way) {
      span_holds(span, capacity, lift.parent, lifted(way, lift.cost))
    }
  }
}

spec fn is_all_lifted(
  tables: Tables,
  capacity: Int,
  span: Span,
  heads: BitSet,
  lookahead: Lookahead,
) -> Bool {
  every symbol: Size { is_lifted(tables, capacity, span, symbol, heads, lookahead) }
}
