// Lets the chart skip tokens, with no change to the grammar. A skipped token joins the match of the
// kept token before it, and those at the start of a path join the first one that's kept. So to the
// rest of the chart, a kept token with its skips is just a longer token.

import ./derivations { Derivation }
import ./input { Input }
import ./offers { apply_lift, combine }
import ./proofs/enough { joined, lifted }
import ./proofs/pieces { Scene, last_edge }
import ./shortlist { Match, Ranking, Way, accounts_for, follows, loses_nothing }
import ./spans { Item, OpenSpans, are_valid_spans, open_holds }
import ./tables { Lift, Tables }

part proofs/skips

// Both maps are keyed by the column where their matches end.
pub type Skips {
  // The best paths from the first column on which every token is skipped.
  leads: Map<Int, List<Match>> = Map(),
  // The matches of kept tokens that have skips joined to them.
  ahead: Map<Int, OpenSpans> = Map(),
}

pub fn Skips.new() -> Skips { Skips {} }

// Takes out the matches that end at a column, which the chart has now reached.
pub fn Skips.arrive(edit self, column: Int) -> OpenSpans? {
  claim identical(result, (old @ahead).get(column)) and identical(@leads, old @leads)
  claim not @ahead.has(column) and every other: Int {
    other == column or identical(@ahead.get(other), (old @ahead).get(other))
  }

  @ahead.swap_remove(column)
}

// Follows each edge that leaves a column. `open` has the matches of kept tokens that end there, and
// nothing that rules have made of them yet.
pub fn Skips.leave(edit self, edit ranking: Ranking, input: Input, column: Size, open: OpenSpans) {
  spec scene = input.scene()
  spec capacity = old ranking.capacity
  proved require @is_valid(ranking) and are_valid_spans(ranking, open)
  proved require @has_leads(scene, ranking.capacity, input.columns.first_leaving(column))
    and @has_pieces(scene, ranking.capacity, input.columns.first_leaving(column), column + 1)
    and holds_pieces(open, scene, ranking.capacity, column)
  claim follows(ranking, old ranking) and @is_valid(ranking)
  claim @has_reached(scene, capacity, column + 1)

  if input.skip_prices.is_empty() {
    proof has_no_skips(scene)
    return
  }

  for at in input.columns.first_leaving(column)..input.columns.first_leaving(column + 1) {
    invariant follows(ranking, old ranking) and @is_valid(ranking)
    invariant @has_leads(scene, capacity, at)
    invariant @has_pieces(scene, capacity, at, column + 1)

    prove every way: Way {
      if scene.is_lead(column, way) { @has_lead(capacity, column, way) }
    }

    @keep_after_leads(edit ranking, input, at)
    @skip_after_leads(edit ranking, input, at)
    @skip_after_kept(edit ranking, input, at, open)
  }
}

fn Skips.keep_after_leads(edit self, edit ranking: Ranking, input: Input, at: Int) {
  spec capacity = old ranking.capacity
  proved require @is_valid(ranking) and 0 <= at < input.columns.edges.size
  claim follows(ranking, old ranking) and @is_valid(ranking)
  claim identical(@leads, old @leads) and keeps_pieces(old self, self, capacity)
  claim every way: Way {
    if input.scene().kept(at) is some(item) and @has_lead(capacity, item.origin, way) {
      @has_piece(capacity, input.columns.edges[at].to, Item {
        origin: 0,
        symbol: item.symbol,
        way: joined(way, item.way, 0),
      })
    }
  }

  edge = input.columns.edges[at]
  leads = @leads.get(edge.from) else return
  token = input.tokens[edge.token]
  kind = input.tables.names.get(token.kind) else return
  kept = only_match(edit ranking, at, token.cost, :token(edge.token))
  join_into(edit ranking, edit @ahead.get_or_insert(edge.to, OpenSpans.new()), 0, kind, leads, kept)
}

fn Skips.skip_after_leads(edit self, edit ranking: Ranking, input: Input, at: Int) {
  spec capacity = old ranking.capacity
  spec crossed = input.columns.edges[at]
  proved require @is_valid(ranking) and 0 <= at < input.columns.edges.size
  claim follows(ranking, old ranking) and @is_valid(ranking)
  claim identical(@ahead, old @ahead) and keeps_leads(old self, self, capacity)
  claim if input.scene().skipped(at) is some(skip) {
    if crossed.from == 0 {
      @has_lead(capacity, crossed.to, skip)
    } else {
      every way: Way {
        if (old self).has_lead(capacity, crossed.from, way) {
          @has_lead(capacity, crossed.to, joined(way, skip, 0))
        }
      }
    }
  }

  edge = input.columns.edges[at]
  cost = input.skip_cost(edge.token) else return
  if edge.from == 0 {
    path = ranking.paths.single(at)
    _ = ranking.offer(edit @leads.get_or_insert(edge.to, []), cost, path, :skipped)
    return
  }

  leads = @leads.get(edge.from) else return
  skipped = only_match(edit ranking, at, cost, :skipped)
  combine(edit ranking, edit @leads.get_or_insert(edge.to, []), none, 0, leads, skipped)
}

fn Skips.skip_after_kept(edit self, edit ranking: Ranking, input: Input, at: Int, open: OpenSpans) {
  spec capacity = old ranking.capacity
  proved require @is_valid(ranking)
    and are_valid_spans(ranking, open)
    and 0 <= at < input.columns.edges.size
  claim follows(ranking, old ranking) and @is_valid(ranking)
  claim identical(@leads, old @leads) and keeps_pieces(old self, self, capacity)
  claim every item: Item {
    if input.scene().skipped(at) is some(skip) and open_holds(open, capacity, item) {
      @has_piece(capacity, input.columns.edges[at].to, Item {
        ..item,
        way: joined(item.way, skip, 0),
      })
    }
  }

  edge = input.columns.edges[at]
  cost = input.skip_cost(edge.token) else return
  skipped = only_match(edit ranking, at, cost, :skipped)
  join_all(edit ranking, edit @ahead.get_or_insert(edge.to, OpenSpans.new()), open, skipped)
}

// Offers each of the open matches followed by a skip, as a longer match of the same kind.
fn join_all(edit ranking: Ranking, edit spans: OpenSpans, open: OpenSpans, skipped: [Match]) {
  spec capacity = old ranking.capacity
  proved require ranking.capacity > 0
    and are_valid_spans(ranking, spans)
    and are_valid_spans(ranking, open)
    and ranking.is_valid(skipped)
  claim grows(old ranking, old spans, ranking, spans)
  claim every origin, span in open.spans {
    every kind, shortlist in span {
      has_joined(spans, capacity, origin, kind, shortlist, skipped)
    }
  }

  for origin, span in open.spans {
    invariant grows(old ranking, old spans, ranking, spans)
    invariant every each, done in open.spans {
      _rest.has(each) or every kind, shortlist in done {
        has_joined(spans, capacity, each, kind, shortlist, skipped)
      }
    }

    spec was = ranking
    spec before = spans
    for kind, shortlist in span {
      invariant grows(was, before, ranking, spans)
      invariant every each, matches in span {
        _rest.has(each) or has_joined(spans, capacity, origin, each, matches, skipped)
      }

      join_into(edit ranking, edit spans, origin, kind, shortlist, skipped)
    }
  }
}

fn join_into(
  edit ranking: Ranking,
  edit spans: OpenSpans,
  origin: Int,
  kind: Size,
  lefts: [Match],
  rights: [Match],
) {
  proved require ranking.capacity > 0
    and are_valid_spans(ranking, spans)
    and ranking.is_valid(lefts)
    and ranking.is_valid(rights)
  claim grows(old ranking, old spans, ranking, spans)
  claim has_joined(spans, ranking.capacity, origin, kind, lefts, rights)

  combine(edit ranking, edit spans.shortlist(origin, kind), none, 0, lefts, rights)
}

// If the start symbol can be empty, a reading may skip every token up to the last column.
pub fn Skips.add_empty_roots(
  self,
  edit ranking: Ranking,
  tables: Tables,
  last: Int,
  edit roots: List<Match>,
) {
  proved require @is_valid(ranking) and ranking.is_valid(roots)
  claim follows(ranking, old ranking) and ranking.is_valid(roots)
  claim loses_nothing(old roots, roots, ranking.capacity)
  claim every way: Way {
    if tables.empties.cost_of(tables.start) is some(cost)
        and @has_lead(ranking.capacity, last, way) {
      accounts_for(roots, ranking.capacity, lifted(way, cost))
    }
  }

  leads = @leads.get(last) else return
  empty = tables.empties.cheapest[tables.start] else return
  lift = Lift {
    parent: tables.start,
    head: tables.start,
    rule: none,
    cost: empty.cost,
    sibling: :empty_left(tables.empties.root_of(tables.start)),
  }

  _ = apply_lift(edit ranking, edit roots, lift, leads)
}

// A shortlist with just one edge's match.
fn only_match(
  edit ranking: Ranking,
  at: Int,
  cost: i128,
  take derivation: Derivation,
) -> List<Match> {
  proved require ranking.capacity > 0
  claim follows(ranking, old ranking) and ranking.is_valid(result)
  claim accounts_for(result, ranking.capacity, Way { cost, edges: [at] })

  var shortlist = List<Match>()
  _ = ranking.offer(edit shortlist, cost, ranking.paths.single(at), derivation)
  shortlist
}
