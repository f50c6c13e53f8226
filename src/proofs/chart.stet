// What each stage of src/chart.stet achieves, in terms of the ways that its shortlists account for.

part of chart

// The span has all that the allowed lifts make of a symbol's matches.
spec fn is_lifted(
  tables: Tables,
  capacity: Int,
  span: Span,
  symbol: Size,
  heads: BitSet,
  lookahead: Lookahead,
) -> Bool {
  every lift in tables.lifts_of(symbol) {
    if heads.has(lift.head) and lookahead.ends(lift.parent) {
      has_lift(span, capacity, symbol, lift)
    }
  }
}

spec fn has_lift(span: Span, capacity: Int, symbol: Size, lift: Lift) -> Bool {
  every way: Way {
    if span_holds(span, capacity, symbol, way) {
      span_holds(span, capacity, lift.parent, lifted(way, lift.cost))
    }
  }
}

spec fn is_all_lifted(
  tables: Tables,
  capacity: Int,
  span: Span,
  heads: BitSet,
  lookahead: Lookahead,
) -> Bool {
  every symbol: Size { is_lifted(tables, capacity, span, symbol, heads, lookahead) }
}

// One way for a pair to have its left half, which ends at `column`.
pub spec data Half { left: Item, column: Int, pair: Pair }

pub spec fn completed(half: Half, right: Way) -> Item {
  Item {
    origin: half.left.origin,
    symbol: half.pair.parent,
    way: joined(half.left.way, right, half.pair.cost),
  }
}

spec fn is_waiting(waiting: WaitingPairs, lefts: [List<Match>], capacity: Int, half: Half) -> Bool {
  opaque

  waiting.get((half.column, half.pair.right)) is some(others)
    and any each in others { stands_in(each, lefts, capacity, half) }
}

spec fn stands_in(waiting: Waiting, lefts: [List<Match>], capacity: Int, half: Half) -> Bool {
  waiting.pair == half.pair
    and waiting.origin == half.left.origin
    and lefts.get(waiting.left) is some(shortlist)
    and accounts_for(shortlist, capacity, half.left.way)
}

spec fn Chart.awaits(self, half: Half) -> Bool {
  is_waiting(@waiting, @lefts, @ranking.capacity, half)
}

spec fn keeps_waiting(before: Chart, after: Chart) -> Bool {
  every half: Half {
    if before.awaits(half) { after.awaits(half) }
  }
}

// The open spans have lost nothing, and any new one starts before `origin`.
spec fn keeps_open(before: OpenSpans, after: OpenSpans, capacity: Int, origin: Int) -> Bool {
  (every item: Item {
    if before.holds(capacity, item) { after.holds(capacity, item) }
  }) and every other, _ in after.spans { before.spans.has(other) or other < origin }
}

// The pair may begin with a match from `origin` to the current column.
spec fn Chart.allows(self, pair: Pair, origin: Int, lookahead: Lookahead) -> Bool {
  @expected.get(origin) is some(heads) and heads.has(pair.head) and lookahead.starts(pair.right)
}

// The open spans have each pair that was waiting for this shortlist.
spec fn has_completed(
  was: Chart,
  open: OpenSpans,
  symbol: Size,
  origin: Int,
  rights: [Match],
  lookahead: Lookahead,
) -> Bool {
  capacity = was.ranking.capacity
  every half: Half {
    every right: Way {
      if was.awaits(half)
          and half.column == origin
          and half.pair.right == symbol
          and lookahead.ends(half.pair.parent)
          and accounts_for(rights, capacity, right) {
        open.holds(capacity, completed(half, right))
      }
    }
  }
}

// Each of these pairs that's allowed is waiting, with this shortlist as its left half.
spec fn Chart.has_begun(
  self,
  pairs: [Pair],
  symbol: Size,
  origin: Int,
  shortlist: [Match],
  lookahead: Lookahead,
) -> Bool {
  every half: Half {
    if half.column == @expected.size
        and half.left.origin == origin
        and half.left.symbol == symbol
        and pairs.has(half.pair)
        and @allows(half.pair, origin, lookahead)
        and accounts_for(shortlist, @ranking.capacity, half.left.way) {
      @awaits(half)
    }
  }
}
