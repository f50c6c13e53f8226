// Fills in one chart, which has a shortlist of matches for each symbol over each span of the
// lattice.
//
// It goes through the columns in order, and finishes the spans that end at each one from the
// shortest to the longest. So both halves of a pair are final before they're combined.

import bitset { BitSet }
import ./context { Context, Lookahead, expects_first_heads }
import ./input { Input }
import ./offers { apply_lift, combine }
import ./paths { Paths }
import ./proofs/chains { Goal, Half, Waits, meets_alike, still_covers, thinner_covers }
import ./proofs/enough { lifted }
import ./proofs/history {
  Column, History, completed, has_empty_roots, has_roots, right_of, token_item,
}
import ./proofs/pieces { Scene }
import ./shortlist { Match, Ranking, Way, accounts_for, follows }
import ./skips { Skips, holds_pieces }
import ./spans {
  Item, OpenSpans, Span, is_valid_span, keeps_span, open_holds, span_holds, spans_hold,
}
import ./tables { Lift, Pair, Tables }
import ./thinning { Past, Schedule, meets_by_halves, thinned }
import ./tokens { Columns, Token }
import ./unused { Cell, Finished }
import ./waiting { Waiting, WaitingPairs, is_filed, is_waiting, stands_in }

part proofs/chart

// What one chart is to do. It doesn't rank the paths of the `unused` cells. A survey lists its
// cells, so that the unused ones can be found for a later chart.
pub data Plan {
  capacity: Int,
  may_thin: Bool = false,
  is_survey: Bool = false,
  unused: Set<Cell> = Set(),
}

type Chart {
  tables: read Tables,
  ranking: Ranking,
  open: OpenSpans = OpenSpans.new(),
  // The spans that have been taken out of `open` at this column, by origin.
  finished: ProofOnly<SpecMap<Int, Span>> = proof_only(SpecMap<Int, Span>()),
  history: ProofOnly<History>,
  waiting: WaitingPairs = Map(),
  lefts: List<List<Match>> = [],
  // The symbols that pairs need to start at the current column.
  needed: List<Int>,
  // For each finished column, the heads whose rules may start there. So its size is the current
  // column.
  expected: List<BitSet> = [],
  schedule: Schedule = Schedule(),
  plan: read Plan,
  // This is only kept in a survey.
  cells: List<Finished> = [],
}
  claim every _, span in @open.spans { is_valid_span(@ranking, span) }
  claim every shortlist in @lefts { @ranking.is_valid(shortlist) }
  claim @ranking.capacity > 0 and is_filed(@waiting)
  claim every (column, symbol), others in @waiting {
    column <= @expected.size
      and (every each in others { each.left < @lefts.size })
      and (column < @expected.size or others.is_empty() or @needed.has(symbol))
  }

// What's left of a chart once it's filled. `roots` has the start symbol's matches over the whole
// lattice.
pub data Filled {
  roots: List<Match>,
  ranking: Ranking,
  waiting: WaitingPairs,
  cells: List<Finished>,
  has_dropped: Bool,
  history: ProofOnly<History>,
}

// The chart took every allowed step, and its roots account for all that those gave.
pub spec fn Filled.is_complete(self, scene: Scene) -> Bool {
  capacity = @ranking.capacity
  @ranking.is_valid(@roots)
    and @history.is_complete(scene.tables, scene.tokens, scene.columns)
    and @history.has_pieces(scene)
    and @history.waits.capacity == capacity
    and has_roots(@history, scene.tables, @roots, capacity)
    and has_empty_roots(scene, @roots, capacity)
}

pub fn fill_chart(input: Input, plan: Plan) -> Filled {
  proved require input.context.is_for(input.tables) and plan.capacity > 0
  claim result.is_complete(input.scene()) and result.ranking.capacity == plan.capacity

  Input { tables, columns, .. } = input
  spec history = History.new(tables, plan.capacity)
  paths = Paths.new(columns.edges.size)
  ranking = Ranking { capacity: plan.capacity, paths, derivations: tables.empties.derivations }
  var chart = Chart { tables, ranking, needed: [tables.start], plan, history: proof_only(history) }
  roots = chart.fill(input)
  Filled {
    roots,
    has_dropped: chart.schedule.has_dropped,
    history: proof_only(chart.history),
    ranking: take chart.ranking,
    waiting: take chart.waiting,
    cells: take chart.cells,
  }
}

// Goes through all the columns, and returns the start symbol's matches from the first to the last.
fn Chart.fill(edit self, input: Input) -> List<Match> {
  spec scene = input.scene()
  proved require identical(input.tables, @tables)
    and input.context.is_for(@tables)
    and @agrees_with(@history)
    and @expected.is_empty()
    and @needed.has(@tables.start)
  claim @history.is_complete(@tables, input.tokens, input.columns) and @ranking.is_valid(result)
  claim @history.waits.capacity == @ranking.capacity == old @ranking.capacity
    and has_roots(@history, @tables, result, @ranking.capacity)
  claim @history.has_pieces(scene) and has_empty_roots(scene, result, @ranking.capacity)

  Input { context, tokens, columns, .. } = input
  kinds = tokens.map(token => @tables.names.get(token.kind))
  var matches = List<Match>(), skips = Skips.new()
  for column in 0..columns.arriving.size {
    invariant @agrees_with(@history) and @expected.size == column
    invariant @history.has_tokens(@tables, tokens, columns)
    invariant @tables.start >= @tables.head_count
      or if column == 0 { @needed.has(@tables.start) } else { @history.expects(0, @tables.start) }
    invariant column < columns.arriving.size or @history.ends(column - 1, @tables.start)
    invariant @ranking.capacity == old @ranking.capacity and @ranking.is_valid(matches)
    invariant has_roots(@history, @tables, matches, @ranking.capacity)
    invariant skips.is_valid(@ranking) and skips.has_reached(scene, @ranking.capacity, column)
    invariant @history.has_pieces(scene)

    if skips.arrive(column) is some(spans) { @open = spans }
    @scan(tokens, kinds, columns, column)
    prove holds_pieces(@open, scene, @ranking.capacity, column)
    skips.leave(edit @ranking, input, column, @open)
    lookahead = lookahead_at(context, kinds, columns, column)
    matches = @finish_column(context, lookahead)
  }

  skips.add_empty_roots(edit @ranking, @tables, columns.arriving.size - 1, edit matches)
  matches
}

fn lookahead_at(context: Context, kinds: [Size?], columns: Columns, column: Int) -> Lookahead {
  claim every tables: Tables {
    if context.is_for(tables) {
      result.follows_steps(tables)
        and (column != columns.arriving.size - 1 or result.ends(tables.start))
    }
  }

  claim every edge in columns.edges {
    if edge.from == column and kinds.get(edge.token) is some(some(kind)) { result.starts(kind) }
  }

  if column == columns.arriving.size - 1 { return context.before_end() }
  context.before_tokens(columns.leaving(column).filter_map(edge => Int(try kinds[edge.token])))
}

// Matches the tokens that end at a column.
fn Chart.scan(edit self, tokens: [Token], kinds: [Size?], columns: Columns, column: Int) {
  proved require are_kinds(kinds, @tables, tokens)
  claim follows(@ranking, old @ranking)
    and keeps_open(old @open, @open, @ranking.capacity, columns.arriving.size)
  claim every at, edge in columns.edges {
    if edge.to == column and token_item(@tables, tokens, columns, at) is some(item) {
      open_holds(@open, @ranking.capacity, item)
    }
  }

  for done, at in columns.arriving[column] {
    invariant follows(@ranking, old @ranking)
      and keeps_open(old @open, @open, @ranking.capacity, columns.arriving.size)
    invariant every each in columns.arriving[column][..done] {
      if token_item(@tables, tokens, columns, each) is some(item) {
        open_holds(@open, @ranking.capacity, item)
      }
    }

    edge = columns.edges[at]
    kind = kinds[edge.token] else continue
    path = @ranking.paths.single(at)
    spec before = @open
    edit shortlist = @open.shortlist(edge.from, kind)
    _ = @ranking.offer(edit shortlist, tokens[edge.token].cost, path, :token(edge.token))
    prove keeps_open(before, @open, @ranking.capacity, edge.from + 1)
  }
}

// Finishes the current column and moves on to the next. It returns what `finish_spans` does.
fn Chart.finish_column(edit self, context: Context, lookahead: Lookahead) -> List<Match> {
  spec column = old @expected.size
  proved require context.is_for(@tables)
    and lookahead.follows_steps(@tables)
    and @agrees_with(@history)
  claim @agrees_with(@history) and follows(@ranking, old @ranking)
  claim @history.columns.size == column + 1
    and identical(@history.columns[..column], old @history.columns)
  claim identical(@history.columns[column].lookahead, lookahead)
  claim every item: Item {
    if open_holds(old @open, @ranking.capacity, item) { @history.holds(column, item) }
  }

  claim every symbol in old @needed {
    symbol >= @tables.head_count or @history.expects(column, symbol)
  }

  claim @ranking.is_valid(result) and has_roots(@history, @tables, result, @ranking.capacity)

  matches = @finish_spans(lookahead)
  spec unthinned = self
  if @plan.may_thin { @thin_all(context) }
  heads = context.expected_heads(@needed)
  spec finished = Column { spans: @finished, lookahead, heads }
  proof closes_column(@history, old self, unthinned, @waits(), finished)
  @history = proof_only(@history.with_column(finished, @waits()))
  @expected.push(heads)
  @needed.clear()

  matches
}

fn Chart.thin_all(edit self, context: Context) {
  proved require context.is_for(@tables) and @expects_rights()
  claim follows(@ranking, old @ranking) and @waits().is_thinner((old self).waits(), @expected.size)

  for at in 0..@needed.size { @thin(context, @needed[at]) }
}

// Thins the pairs that need a symbol at the current column, if enough have built up.
fn Chart.thin(edit self, context: Context, symbol: Size) {
  proved require context.is_for(@tables) and @expects_rights()
  claim follows(@ranking, old @ranking) and @waits().is_thinner((old self).waits(), @expected.size)

  key = (Int(@expected.size), symbol)
  rivals = @waiting.get(key) else return
  if not @schedule.is_due(symbol, rivals) { return }

  past = Past {
    context,
    expected: @expected,
    waiting: @waiting,
    lefts: @lefts,
    waits: proof_only(@waits()),
  }

  kept = thinned(edit @ranking, past, rivals)
  spec before = past
  @schedule.record(symbol, rivals, kept)
  @waiting[key] = kept
  proof thins_one(before, @waits(), key.0, symbol)
}

// Finishes every span that ends at the current column, and returns the start symbol's matches from
// the first column to that one.
fn Chart.finish_spans(edit self, lookahead: Lookahead) -> List<Match> {
  claim follows(@ranking, old @ranking) and @ranking.is_valid(result) and @open.spans.is_empty()
  claim keeps_waiting(old self, self) and @has_used_finished(old self, lookahead)
  claim every way: Way {
    if spans_hold(@finished, @ranking.capacity, Item { origin: 0, symbol: @tables.start, way }) {
      accounts_for(result, @ranking.capacity, way)
    }
  }

  @finished = proof_only(SpecMap<Int, Span>())
  var from_start = List<Match>()
  loop {
    invariant @ranking.is_valid(from_start) and follows(@ranking, old @ranking)
    invariant keeps_waiting(old self, self) and @has_used_finished(old self, lookahead)
    invariant every done, _ in @finished {
      every origin, _ in @open.spans { origin < done }
    }

    invariant every way: Way {
      if spans_hold(@finished, @ranking.capacity, Item { origin: 0, symbol: @tables.start, way }) {
        accounts_for(from_start, @ranking.capacity, way)
      }
    }

    spec before = self
    var (origin, span) = @open.pop() else break
    prove not @finished.has(origin)
    @lift_all(origin, edit span, lookahead)
    @use_span(origin, span, lookahead)
    @finished = proof_only(@finished.with_entry(origin, span))
    prove every item: Item {
      if before.has_matched(item) { @has_matched(item) }
    }

    if origin == 0 { from_start = span.swap_remove(@tables.start) else [] }
  }

  from_start
}

// Uses each of a finished span's shortlists as both halves of pairs.
fn Chart.use_span(edit self, origin: Int, span: Span, lookahead: Lookahead) {
  proved require is_valid_span(@ranking, span)
  claim follows(@ranking, old @ranking) and keeps_open(old @open, @open, @ranking.capacity, origin)
  claim keeps_waiting(old self, self)
  claim every symbol, shortlist in span {
    has_completed(old self, @open, symbol, origin, shortlist, lookahead)
      and @has_begun(@tables.pairs_of(symbol), symbol, origin, shortlist, lookahead)
  }

  for symbol, shortlist in span {
    invariant every each, matches in span {
      _rest.has(each) or @has_begun(@tables.pairs_of(each), each, origin, matches, lookahead)
    }

    @complete_pairs(symbol, origin, shortlist, lookahead)
    left = @lefts.size
    @begin_pairs(symbol, origin, shortlist, lookahead)
    if @plan.is_survey {
      cell = Cell { origin, column: @expected.size, symbol }
      @cells.push(Finished { cell, left: if @lefts.size > left { left } else { none } })
    }
  }
}

// Applies lifts within a span until no shortlist improves. Rules may form a loop, but a grammar is
// refused if going around one makes a path cheaper, so this ends.
fn Chart.lift_all(edit self, origin: Int, edit span: Span, lookahead: Lookahead) {
  proved require is_valid_span(@ranking, span)
  require 0 <= origin < @expected.size
  claim follows(@ranking, old @ranking) and is_valid_span(@ranking, span)
  claim keeps_span(old span, span, @ranking.capacity)
  claim is_all_lifted(@tables, @ranking.capacity, span, @expected[origin], lookahead)

  spec capacity = @ranking.capacity
  var due = Deque<Size>(), is_due = Set<Size>()
  for symbol, _ in span {
    invariant every each, _ in span { _rest.has(each) or is_due.has(each) }
    invariant every each in is_due { due.items().has(each) }

    due.push_back(symbol)
    is_due.add(symbol)
  }

  while due.pop_front() is some(symbol) {
    invariant follows(@ranking, old @ranking) and is_valid_span(@ranking, span)
    invariant keeps_span(old span, span, capacity)
    invariant every each in is_due { due.items().has(each) }
    invariant every each: Size {
      is_due.has(each) or is_lifted(@tables, capacity, span, each, @expected[origin], lookahead)
    }

    _ = is_due.swap_remove(symbol)
    if @tables.lifts[symbol].is_empty() { continue }
    children = copy span[symbol]
    for at, lift in @tables.lifts[symbol] {
      invariant follows(@ranking, old @ranking)
        and is_valid_span(@ranking, span)
        and @ranking.is_valid(children)
      invariant keeps_span(old span, span, capacity)
      invariant every each in is_due { due.items().has(each) }
      invariant every each: Size {
        each == symbol
          or is_due.has(each)
          or is_lifted(@tables, capacity, span, each, @expected[origin], lookahead)
      }

      invariant is_due.has(symbol)
        or (span.has(symbol)
          and identical(span[symbol], children)
          and every done in @tables.lifts[symbol][..at] {
            if @expected[origin].has(done.head) and lookahead.ends(done.parent) {
              has_lift(span, capacity, symbol, done)
            }
          })

      if not (@expected[origin].has(lift.head) and lookahead.may_end(lift.parent)) { continue }
      spec before = span
      is_unused_cell = @is_unused_cell(origin, lift.parent)
      edit parents = span.get_or_insert(lift.parent, [])
      has_changed = if is_unused_cell {
        @ranking.mark_unused(edit parents, children)
      } else {
        apply_lift(edit @ranking, edit parents, lift, children)
      }

      prove keeps_span(before, span, capacity)
      prove every each: Size {
        every way: Way {
          if span_holds(span, capacity, each, way) and not (has_changed and each == lift.parent) {
            span_holds(before, capacity, each, way)
          }
        }
      }

      if has_changed and is_due.add(lift.parent) { due.push_back(lift.parent) }
    }
  }
}

// Uses a finished shortlist as the right half of each pair that was waiting for it.
fn Chart.complete_pairs(
  edit self,
  symbol: Size,
  origin: Int,
  rights: [Match],
  lookahead: Lookahead,
) {
  proved require @ranking.is_valid(rights)
  claim follows(@ranking, old @ranking) and keeps_open(old @open, @open, @ranking.capacity, origin)
  claim has_completed(old self, @open, symbol, origin, rights, lookahead)

  spec capacity = @ranking.capacity
  all_waiting = @waiting.get((origin, symbol)) else return
  for at, waiting in all_waiting {
    invariant follows(@ranking, old @ranking) and keeps_open(old @open, @open, capacity, origin)
    invariant every done in 0..at {
      every half: Half {
        every right: Way {
          if stands_in(all_waiting[done], @lefts, capacity, half)
              and lookahead.ends(half.pair.parent)
              and accounts_for(rights, capacity, right) {
            open_holds(@open, capacity, completed(half, right))
          }
        }
      }
    }

    pair = waiting.pair
    if not lookahead.may_end(pair.parent) { continue }
    spec before = @open
    is_unused_cell = @is_unused_cell(waiting.origin, pair.parent)
    edit shortlist = @open.shortlist(waiting.origin, pair.parent)
    if is_unused_cell {
      _ = @ranking.mark_unused(edit shortlist, rights)
    } else {
      combine(edit @ranking, edit shortlist, pair.rule, pair.cost, @lefts[waiting.left], rights)
    }

    prove keeps_open(before, @open, capacity, origin)
  }
}

// Says whether a survey found that no reading has this symbol from `origin` to the current column.
fn Chart.is_unused_cell(self, origin: Int, symbol: Size) -> Bool {
  @plan.unused.has(Cell { origin, column: @expected.size, symbol })
}

// Uses a finished shortlist as the left half of each pair that starts with its symbol.
fn Chart.begin_pairs(
  edit self,
  symbol: Size,
  origin: Int,
  shortlist: [Match],
  lookahead: Lookahead,
) {
  proved require @ranking.is_valid(shortlist)
  claim keeps_waiting(old self, self)
  claim @has_begun(@tables.pairs_of(symbol), symbol, origin, shortlist, lookahead)

  left = @lefts.size
  for at, pair in @tables.pairs[symbol] {
    // Each allowed pair so far is waiting, and they all share one copy of the shortlist.
    invariant @has_begun(@tables.pairs[symbol][..at], symbol, origin, shortlist, lookahead)
    invariant @lefts.size == left
      or (@lefts.size == left + 1 and identical(@lefts[left], shortlist))

    if not (@expected[origin].has(pair.head) and lookahead.may_start(pair.right)) { continue }
    if @lefts.size == left { @lefts.push(copy shortlist) }
    @add_waiting(Waiting { pair, origin, left })
  }
}

fn Chart.add_waiting(edit self, waiting: Waiting) {
  proved require waiting.origin < @expected.size and waiting.left < @lefts.size
  claim keeps_waiting(old self, self)
  claim every half: Half {
    if half.column == @expected.size and stands_in(waiting, @lefts, @ranking.capacity, half) {
      @awaits(half)
    }
  }

  edit others = @waiting.get_or_insert((@expected.size, waiting.pair.right), [])
  if others.is_empty() { @needed.push(waiting.pair.right) }
  others.push(waiting)
}
