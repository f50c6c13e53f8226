// The unfinished spans that end at the current column.

import ./shortlist { Match, Ranking, Way, accounts_for, has_way }

// The shortlist of each symbol that matches one span.
pub type Span = Map<Size, List<Match>>

// `spans` is keyed by the column where each starts, which is its origin.
pub type OpenSpans { pub readonly spans: Map<Int, Span> = Map(), origins: Heap<Int> = Heap() }
  claim is_heap(@origins.items(), is_later)
  claim every origin, _ in @spans { @origins.items().has(origin) }

fn is_later(a: Int, b: Int) -> Bool { a > b }

pub fn OpenSpans.new() -> OpenSpans { OpenSpans {} }

// Returns a symbol's shortlist for the span from `origin` to the current column.
pub fn OpenSpans.shortlist(edit self, origin: Int, symbol: Size) -> edit List<Match> {
  if not @spans.has(origin) { @origins.push(origin, is_later) }
  @spans.get_or_insert(origin, Span()).get_or_insert(symbol, [])
}

// Takes out the shortest span, and returns it with its origin.
pub fn OpenSpans.pop(edit self) -> (Int, Span)? {
  claim if result is none { @spans.is_empty() and (old @spans).is_empty() }
  claim if result is some((origin, span)) {
    (old @spans).has(origin)
      and identical(span, (old @spans)[origin])
      and (every other, _ in @spans { other < origin })
      and every other: Int {
        other == origin or identical(@spans.get(other), (old @spans).get(other))
      }
  }

  origin = try @origins.pop(is_later)
  (origin, @spans.swap_remove(origin) else panic("an open origin has a span"))
}

pub spec fn is_valid_span(ranking: Ranking, span: Span) -> Bool {
  every _, shortlist in span { ranking.is_valid(shortlist) }
}

pub spec fn are_valid_spans(ranking: Ranking, open: OpenSpans) -> Bool {
  every _, span in open.spans { is_valid_span(ranking, span) }
}

pub spec fn span_holds(span: Span, capacity: Int, symbol: Size, way: Way) -> Bool {
  span.get(symbol) is some(shortlist) and accounts_for(shortlist, capacity, way)
}

pub spec fn keeps_span(before: Span, after: Span, capacity: Int) -> Bool {
  every symbol: Size {
    every way: Way {
      if span_holds(before, capacity, symbol, way) { span_holds(after, capacity, symbol, way) }
    }
  }
}

// One way to match a symbol from `origin` to some column.
pub spec data Item { origin: Int, symbol: Size, way: Way }

pub spec fn OpenSpans.holds(self, capacity: Int, item: Item) -> Bool {
  @spans.get(item.origin) is some(span) and span_holds(span, capacity, item.symbol, item.way)
}

// The item itself is in its shortlist.
pub spec fn OpenSpans.lists(self, item: Item) -> Bool {
  @spans.get(item.origin) is some(span)
    and span.get(item.symbol) is some(shortlist)
    and has_way(shortlist, item.way)
}

pub spec fn spans_hold(spans: SpecMap<Int, Span>, capacity: Int, item: Item) -> Bool {
  spans.get(item.origin) is some(span) and span_holds(span, capacity, item.symbol, item.way)
}
