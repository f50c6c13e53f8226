// Why following each edge in turn finds every lead and every piece.

part of skips

pub spec fn Skips.is_valid(self, ranking: Ranking) -> Bool {
  ranking.capacity > 0
    and (every _, shortlist in @leads { ranking.is_valid(shortlist) })
    and every _, open in @ahead { are_valid_spans(ranking, open) }
}

// The spans are still valid, and have lost nothing.
spec fn grows(was: Ranking, before: OpenSpans, ranking: Ranking, after: OpenSpans) -> Bool {
  follows(ranking, was) and are_valid_spans(ranking, after) and every item: Item {
    if open_holds(before, ranking.capacity, item) { open_holds(after, ranking.capacity, item) }
  }
}

spec fn has_joined(
  spans: OpenSpans,
  capacity: Int,
  origin: Int,
  symbol: Size,
  lefts: [Match],
  rights: [Match],
) -> Bool {
  every left: Way {
    every right: Way {
      if accounts_for(lefts, capacity, left) and accounts_for(rights, capacity, right) {
        open_holds(spans, capacity, Item { origin, symbol, way: joined(left, right, 0) })
      }
    }
  }
}

pub spec fn Skips.has_lead(self, capacity: Int, to: Int, way: Way) -> Bool {
  @leads.get(to) is some(shortlist) and accounts_for(shortlist, capacity, way)
}

pub spec fn Skips.has_piece(self, capacity: Int, to: Int, item: Item) -> Bool {
  @ahead.get(to) is some(open) and open_holds(open, capacity, item)
}

spec fn keeps_leads(before: Skips, after: Skips, capacity: Int) -> Bool {
  every to: Int {
    every way: Way {
      if before.has_lead(capacity, to, way) { after.has_lead(capacity, to, way) }
    }
  }
}

spec fn keeps_pieces(before: Skips, after: Skips, capacity: Int) -> Bool {
  every to: Int {
    every item: Item {
      if before.has_piece(capacity, to, item) { after.has_piece(capacity, to, item) }
    }
  }
}

// Each lead is here if its last edge comes before `next`.
pub spec fn Skips.has_leads(self, scene: Scene, capacity: Int, next: Int) -> Bool {
  every to: Int {
    every way: Way {
      if scene.is_lead(to, way) and last_edge(way) < next { @has_lead(capacity, to, way) }
    }
  }
}

// So is each piece that has a skip, unless it ends before `column`.
pub spec fn Skips.has_pieces(self, scene: Scene, capacity: Int, next: Int, column: Int) -> Bool {
  every to: Int {
    every item: Item {
      if scene.is_piece(to, item)
          and scene.kept(last_edge(item.way)) != item
          and last_edge(item.way) < next
          and to >= column {
        @has_piece(capacity, to, item)
      }
    }
  }
}

// The chart has followed every edge that leaves an earlier column.
pub spec fn Skips.has_reached(self, scene: Scene, capacity: Int, column: Int) -> Bool {
  next = scene.columns.first_leaving(column)
  @has_leads(scene, capacity, next) and @has_pieces(scene, capacity, next, column)
}

pub spec fn holds_pieces(open: OpenSpans, scene: Scene, capacity: Int, column: Int) -> Bool {
  every item: Item {
    if scene.is_piece(column, item) { open_holds(open, capacity, item) }
  }
}

// With no prices, the only pieces are single tokens.
proof fn has_no_skips(scene: Scene) {
  require every token: Int { scene.skip_prices.price_of(token) is none }
  claim every to: Int {
    every way: Way { not scene.is_lead(to, way) }
  }

  claim every to: Int {
    every item: Item {
      if scene.is_piece(to, item) { scene.kept(last_edge(item.way)) == item }
    }
  }
}
