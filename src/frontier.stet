// Unfinished shortlists that all end at the current column, and are taken out shortest first.

import ./shortlist { Match }

// `spans` is keyed by the column where each starts, which is its origin. Within a span, each
// shortlist has a label that says what it matches.
pub type Frontier<Label: Key + Plain> {
  pub readonly spans: Map<Int, Map<Label, List<Match>>> = Map(),
  origins: Heap<Int> = Heap(),
}
  claim is_heap(@origins.items(), is_later)
  claim every origin, _ in @spans { @origins.items().has(origin) }

fn is_later(a: Int, b: Int) -> Bool { a > b }

pub fn Frontier.new() -> Frontier<Label> { Frontier {} }

// Returns a label's shortlist for the span from `origin` to the current column.
pub fn Frontier.shortlist(edit self, origin: Int, label: Label) -> edit List<Match> {
  if not @spans.has(origin) { @origins.push(origin, is_later) }
  @spans.get_or_insert(origin, Map()).get_or_insert(label, [])
}

// Takes out the shortest span, and returns it with its origin.
pub fn Frontier.pop(edit self) -> (Int, Map<Label, List<Match>>)? {
  claim if result is none { @spans.is_empty() and (old @spans).is_empty() }
  claim if result is some((origin, span)) {
    (old @spans).has(origin)
      and identical(span, (old @spans)[origin])
      and (every other, _ in @spans { other < origin })
      and every other: Int {
        other == origin or identical(@spans.get(other), (old @spans).get(other))
      }
  }

  origin = try @origins.pop(is_later)
  (origin, @spans.swap_remove(origin) else panic("an open origin has a span"))
}
