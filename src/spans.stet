// The unfinished spans that end at the current column.

import ./frontier { Frontier }
import ./shortlist { Match, Ranking, Way, accounts_for }

// The shortlist of each symbol that matches one span.
pub type Span = Map<Size, List<Match>>

// A frontier whose labels are symbols.
pub type OpenSpans = Frontier<Size>

pub spec fn is_valid_span(ranking: Ranking, span: Span) -> Bool {
  every _, shortlist in span { ranking.is_valid(shortlist) }
}

pub spec fn are_valid_spans(ranking: Ranking, open: OpenSpans) -> Bool {
  every _, span in open.spans { is_valid_span(ranking, span) }
}

pub spec fn span_holds(span: Span, capacity: Int, symbol: Size, way: Way) -> Bool {
  span.get(symbol) is some(shortlist) and accounts_for(shortlist, capacity, way)
}

pub spec fn keeps_span(before: Span, after: Span, capacity: Int) -> Bool {
  every symbol: Size {
    every way: Way {
      if span_holds(before, capacity, symbol, way) { span_holds(after, capacity, symbol, way) }
    }
  }
}

// One way to match a symbol from `origin` to some column.
pub spec data Item { origin: Int, symbol: Size, way: Way }

pub spec fn open_holds(open: OpenSpans, capacity: Int, item: Item) -> Bool {
  open.spans.get(item.origin) is some(span) and span_holds(span, capacity, item.symbol, item.way)
}

pub spec fn spans_hold(spans: SpecMap<Int, Span>, capacity: Int, item: Item) -> Bool {
  spans.get(item.origin) is some(span) and span_holds(span, capacity, item.symbol, item.way)
}
