// What each stage of src/chart.stet achieves, in terms of the ways that its shortlists account for.

part of chart

// The span has all that the allowed lifts make of a symbol's matches.
spec fn is_lifted(
  tables: Tables,
  capacity: Int,
  span: Span,
  symbol: Size,
  heads: BitSet,
  lookahead: Lookahead,
) -> Bool {
  every lift in tables.lifts_of(symbol) {
    if heads.has(lift.head) and lookahead.ends(lift.parent) {
      has_lift(span, capacity, symbol, lift)
    }
  }
}

spec fn has_lift(span: Span, capacity: Int, symbol: Size, lift: Lift) -> Bool {
  every way: Way {
    if span_holds(span, capacity, symbol, way) {
      span_holds(span, capacity, lift.parent, lifted(way, lift.cost))
    }
  }
}

spec fn is_all_lifted(
  tables: Tables,
  capacity: Int,
  span: Span,
  heads: BitSet,
  lookahead: Lookahead,
) -> Bool {
  every symbol: Size { is_lifted(tables, capacity, span, symbol, heads, lookahead) }
}

spec fn Chart.waits(self) -> Waits {
  Waits { tables: @tables, capacity: @ranking.capacity, waiting: @waiting, lefts: @lefts }
}

spec fn Chart.awaits(self, half: Half) -> Bool {
  is_waiting(@waiting, @lefts, @ranking.capacity, half)
}

spec fn keeps_waiting(before: Chart, after: Chart) -> Bool {
  (every half: Half {
    if before.awaits(half) or half.column < before.expected.size {
      after.awaits(half) == before.awaits(half)
    }
  }) and every symbol in before.needed { after.needed.has(symbol) }
}

// The open spans have lost nothing, and any new one starts before `origin`.
spec fn keeps_open(before: OpenSpans, after: OpenSpans, capacity: Int, origin: Int) -> Bool {
  (every item: Item {
    if open_holds(before, capacity, item) { open_holds(after, capacity, item) }
  }) and every other, _ in after.spans { before.spans.has(other) or other < origin }
}

// The pair may begin with a match from `origin` to the current column.
spec fn Chart.allows(self, pair: Pair, origin: Int, lookahead: Lookahead) -> Bool {
  @expected.get(origin) is some(heads) and heads.has(pair.head) and lookahead.starts(pair.right)
}

// The open spans have each pair that was waiting for this shortlist.
spec fn has_completed(
  was: Chart,
  open: OpenSpans,
  symbol: Size,
  origin: Int,
  rights: [Match],
  lookahead: Lookahead,
) -> Bool {
  capacity = was.ranking.capacity
  every half: Half {
    every right: Way {
      if was.awaits(half)
          and half.column == origin
          and half.pair.right == symbol
          and lookahead.ends(half.pair.parent)
          and accounts_for(rights, capacity, right) {
        open_holds(open, capacity, completed(half, right))
      }
    }
  }
}

// Each of these pairs that's allowed is waiting, with this shortlist as its left half.
spec fn Chart.has_begun(
  self,
  pairs: [Pair],
  symbol: Size,
  origin: Int,
  shortlist: [Match],
  lookahead: Lookahead,
) -> Bool {
  every half: Half {
    if half.column == @expected.size
        and half.left.origin == origin
        and half.left.symbol == symbol
        and pairs.has(half.pair)
        and @allows(half.pair, origin, lookahead)
        and accounts_for(shortlist, @ranking.capacity, half.left.way) {
      @awaits(half)
    }
  }
}

// Since `was`, each span that has been finished has been lifted, and used as both halves of pairs.
spec fn Chart.has_used_finished(self, was: Chart, lookahead: Lookahead) -> Bool {
  capacity = @ranking.capacity
  (every item: Item {
    if open_holds(was.open, capacity, item) { @has_matched(item) }
  })
    and (every origin, span in @finished {
      @expected.get(origin) is some(heads)
        and is_all_lifted(@tables, capacity, span, heads, lookahead)
    })
    and (every half: Half {
      every right: Way {
        if was.awaits(half)
            and lookahead.ends(half.pair.parent)
            and spans_hold(@finished, capacity, right_of(half, right)) {
          @has_matched(completed(half, right))
        }
      }
    })
    and every half: Half {
      if half.column == @expected.size
          and spans_hold(@finished, capacity, half.left)
          and @tables.pairs_of(half.left.symbol).has(half.pair)
          and @allows(half.pair, half.left.origin, lookahead) {
        @awaits(half)
      }
    }
}

spec fn Chart.has_matched(self, item: Item) -> Bool {
  spans_hold(@finished, @ranking.capacity, item) or open_holds(@open, @ranking.capacity, item)
}

// Between columns, the history is closed, and has the pairs that are waiting.
spec fn Chart.agrees_with(self, history: History) -> Bool {
  identical(history.waits, @waits())
    and history.columns.size == @expected.size
    and (every at, heads in @expected { identical(history.columns[at].heads, heads) })
    and history.is_closed(@tables)
}

// Each finished column expects the heads that its pairs wait for.
spec fn Chart.expects_rights(self) -> Bool {
  every half: Half {
    if @awaits(half)
        and half.pair.right < @tables.head_count
        and @expected.get(half.column) is some(heads) {
      heads.has(half.pair.right)
    }
  }
}

// The pairs that wait for one symbol have been thinned.
proof fn thins_one(past: Past, waits: Waits, column: Int, symbol: Size) {
  spec key = (column, symbol)

  require past.is_whole(), identical(waits, Waits { ..past.waits, waiting: waits.waiting })
  require past.waiting.has(key), waits.waiting.has(key)
  require every other: (Int, Size) {
    other == key or waits.waiting.get(other) == past.waiting.get(other)
  }

  require every rival in waits.waiting[key] { past.waiting[key].has(rival) }
  require every goal: Goal {
    if past.waits.allows(goal) and past.all_meet(goal, waits.waiting[key]) {
      past.all_meet(goal, past.waiting[key])
    }
  }

  claim waits.is_thinner(past.waits, column)

  prove every goal: Goal {
    if waits.allows(goal) and waits.all_meet(goal, column) { past.waits.all_meet(goal, column) }
  } by {
    prove every half: Half {
      if half.left.origin < half.column == column and waits.has(half) {
        past.waits.meets(goal, half.thread())
      }
    } by {
      meets_alike(waits, past.waits, column, goal, half.thread())
    }

    prove every rival in waits.waiting[key] { past.meets(goal, rival) } by {
      meets_by_halves(past, goal, rival, column)
    }

    prove every half: Half {
      every rival in past.waiting[key] {
        if half.column == column and stands_in(rival, past.lefts, waits.capacity, half) {
          past.waits.meets(goal, half.thread())
        }
      }
    } by {
      meets_by_halves(past, goal, rival, column)
    }
  }
}

// A column whose spans have all been used keeps the history closed, even if it's then thinned.
proof fn closes_column(history: History, was: Chart, now: Chart, waits: Waits, column: Column) {
  require was.agrees_with(history),
    keeps_waiting(was, now),
    now.has_used_finished(was, column.lookahead)
  require waits.is_thinner(now.waits(), was.expected.size)
  require now.open.spans.is_empty(), identical(column.spans, now.finished)
  require identical(now.tables, was.tables),
    identical(now.expected, was.expected),
    now.ranking.capacity == was.ranking.capacity
  require column.lookahead.follows_steps(now.tables), expects_first_heads(now.tables, column.heads)
  require every symbol in now.needed {
    if symbol < now.tables.head_count { column.heads.has(symbol) }
  }

  spec next = history.with_column(column, waits)
  claim next.is_closed(now.tables)

  last = history.columns.size
  prove every at: Int {
    every item: Item {
      next.holds(at, item)
        == if at == last {
          spans_hold(now.finished, waits.capacity, item)
        } else {
          history.holds(at, item)
        }
    }
  }

  prove every half: Half {
    if next.begins(now.tables, half) { waits.covers(half) }
  } by {
    if half.column == last {
      thinner_covers(waits, now.waits(), half)
    } else {
      still_covers(waits, history.waits, last, half)
    }
  }

  prove next.has_lifts(now.tables)
  prove next.has_pairs()
  prove every half: Half {
    if now.awaits(half) and half.column == last { now.needed.has(half.pair.right) }
  }
}

spec fn are_kinds(kinds: [Size?], tables: Tables, tokens: [Token]) -> Bool {
  kinds.size == tokens.size
    and every at, token in tokens { kinds[at] == tables.names.get(token.kind) }
}
