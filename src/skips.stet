// Lets the chart skip tokens, with no change to the grammar. A skipped token joins the match of the
// kept token before it, and those at the start of a path join the first one that's kept. So to the
// rest of the chart, a kept token with its skips is just a longer token.

import ./chart { apply_lift, combine }
import ./derivations { Derivation }
import ./shortlist { Match, Ranking }
import ./spans { OpenSpans }
import ./tables { Lift, Tables }
import ./tokens { Columns, Token }

// `kinds` has each token's symbol, and `prices` the price of skipping it. A plain parse has no
// prices at all.
pub data Input { tokens: [Token], columns: read Columns, kinds: [Size?], prices: [Int?] }

// Both maps are keyed by the column where their matches end.
pub type Skips {
  // The best paths from the first column on which every token is skipped.
  leads: Map<Int, List<Match>> = Map(),
  // The matches of kept tokens that have skips joined to them.
  ahead: Map<Int, OpenSpans> = Map(),
}

pub fn Skips.new() -> Skips { Skips {} }

// Takes out the matches that end at a column, which the chart has now reached.
pub fn Skips.arrive(edit self, column: Int) -> OpenSpans? { @ahead.swap_remove(column) }

// Follows each edge that leaves a column. `open` has the matches of kept tokens that end there, and
// nothing that rules have made of them yet.
pub fn Skips.leave(edit self, edit ranking: Ranking, input: Input, column: Int, open: OpenSpans) {
  if input.prices.is_empty() { return }

  for at in input.columns.first_leaving(column)..input.columns.first_leaving(column + 1) {
    @keep_after_leads(edit ranking, input, at)
    @skip_after_leads(edit ranking, input, at)
    @skip_after_kept(edit ranking, input, at, open)
  }
}

fn Skips.keep_after_leads(edit self, edit ranking: Ranking, input: Input, at: Int) {
  edge = input.columns.edges[at]
  leads = @leads.get(edge.from) else return
  kind = input.kinds[edge.token] else return
  kept = only_match(edit ranking, at, input.tokens[edge.token].cost, :token(edge.token))
  edit spans = @ahead.get_or_insert(edge.to, OpenSpans.new())
  combine(edit ranking, edit spans.shortlist(0, kind), none, 0, leads, kept)
}

fn Skips.skip_after_leads(edit self, edit ranking: Ranking, input: Input, at: Int) {
  edge = input.columns.edges[at]
  cost = input.skip_cost(edge.token) else return
  if edge.from == 0 {
    path = ranking.paths.single(at)
    _ = ranking.offer(edit @leads.get_or_insert(edge.to, []), cost, path, :skipped)
    return
  }

  leads = @leads.get(edge.from) else return
  skipped = only_match(edit ranking, at, cost, :skipped)
  combine(edit ranking, edit @leads.get_or_insert(edge.to, []), none, 0, leads, skipped)
}

fn Skips.skip_after_kept(edit self, edit ranking: Ranking, input: Input, at: Int, open: OpenSpans) {
  edge = input.columns.edges[at]
  cost = input.skip_cost(edge.token) else return
  skipped = only_match(edit ranking, at, cost, :skipped)
  edit spans = @ahead.get_or_insert(edge.to, OpenSpans.new())
  for origin, span in open.spans {
    for kind, shortlist in span {
      combine(edit ranking, edit spans.shortlist(origin, kind), none, 0, shortlist, skipped)
    }
  }
}

// If the start symbol can be empty, a reading may skip every token up to the last column.
pub fn Skips.add_empty_roots(
  self,
  edit ranking: Ranking,
  tables: Tables,
  last: Int,
  edit roots: List<Match>,
) {
  leads = @leads.get(last) else return
  empty = tables.empties.cheapest[tables.start] else return
  lift = Lift {
    parent: tables.start,
    head: tables.start,
    rule: none,
    cost: empty.cost,
    sibling: :empty_left(tables.empties.root_of(tables.start)),
  }

  _ = apply_lift(edit ranking, edit roots, lift, leads)
}

fn Input.skip_cost(self, token: Int) -> i128? { i128(@tokens[token].cost) + (try @prices[token]) }

// A shortlist with just one edge's match.
fn only_match(
  edit ranking: Ranking,
  at: Int,
  cost: i128,
  take derivation: Derivation,
) -> List<Match> {
  var shortlist = List<Match>()
  _ = ranking.offer(edit shortlist, cost, ranking.paths.single(at), derivation)
  shortlist
}
