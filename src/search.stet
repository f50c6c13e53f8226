// Finds the best paths through a lattice, and plans the charts that it takes to do so.
//
// A phrase that no reading uses may have countless paths, and would fill a shortlist of any size.
// So a large count starts with a survey, which is a small chart that shows where those phrases are.

import ./census { has_more_paths }
import ./chart { Filled, Plan, fill_chart }
import ./derivations { DerivationId, Derivations }
import ./input { Input }
import ./proofs/best { answers_way, has_every_root }
import ./proofs/history { History }
import ./proofs/routes { path_of }
import ./shortlist { Match, Ranking, Way, accounts_for, is_unused }
import ./tables { Tables }
import ./tokens { Columns }
import ./unused { Cell, unused_cells }

// A count up to this takes one chart, with no survey.
const small_count = 5
const growth = 8

// The start symbol's best matches over the whole lattice, and what they refer to.
pub data Found { best: List<Candidate>, derivations: Derivations, history: ProofOnly<History> }

// `path` has the indexes of the tokens that the match was ranked by.
pub data Candidate { cost: i128, path: List<Int>, derivation: DerivationId }

// A survey may find all that was asked for. Otherwise it shows which cells are unused, unless
// thinning dropped a pair, which a larger count may need.
type Survey = enough(Found) | unused(Set<Cell>) | thinned

// Thinning changes no path or cost, but may change which of a path's equally cheap trees is found.
pub fn find_best(input: Input, count: Int, may_thin: Bool = false) -> Found {
  proved require input.context.is_for(input.tables)
  claim has_every_root(result, input.scene(), count)

  if count <= 0 {
    spec history = History.new(input.tables, count)
    return Found { best: [], derivations: Derivations.new(), history: proof_only(history) }
  }

  if input.columns.arriving.size == 1 { return find_empty(input.tables) }
  if count <= small_count {
    return find_by_plan(input, Plan { capacity: count, may_thin })
  }

  capacity = survey_capacity(input.columns)
  match survey(input, count, capacity, may_thin) {
    :enough(found) => found
    :thinned => find_by_growing(input, count, Plan { capacity, may_thin })
    :unused(unused) => if input.skip_prices.is_empty() {
      find_by_plan(input, Plan { capacity: count, unused })
    } else {
      // Runs of skips are never marked unused, so they could still fill a shortlist of any size.
      find_by_growing(input, count, Plan { capacity, unused })
    }
  }
}

// If the paths are few, the survey can find them all. Otherwise it's as small as it can be, and
// still show that there's only one reading.
fn survey_capacity(columns: Columns) -> Int {
  if has_more_paths(columns, small_count) { 2 } else { small_count + 1 }
}

fn survey(input: Input, count: Int, capacity: Int, may_thin: Bool) -> Survey {
  proved require needs_chart(input) and 0 < capacity <= count
  claim if result is :enough(found) {
    has_every_root(found, input.scene(), count)
  } else {
    capacity < count
  }

  filled = fill_chart(input, Plan { capacity, may_thin, is_survey: true })
  if capacity == count or filled.roots.size < capacity { return :enough(found_in(input, filled)) }
  if filled.has_dropped { return :thinned }

  root = Cell { origin: 0, column: input.columns.arriving.size - 1, symbol: input.tables.start }
  :unused(unused_cells(input.tables, filled.waiting, filled.cells, root))
}

// The plan's capacity is known to be too small. This fills larger and larger charts, but only while
// there are readings to fill them.
fn find_by_growing(input: Input, count: Int, take plan: Plan) -> Found {
  proved require needs_chart(input) and 0 < plan.capacity < count
  claim has_every_root(result, input.scene(), count)

  while plan.capacity <= count / growth / growth {
    decreases count - plan.capacity

    plan.capacity *= growth
    found = find_by_plan(input, plan)
    if found.best.size < plan.capacity { return found }
  }

  plan.capacity = count
  find_by_plan(input, plan)
}

fn find_by_plan(input: Input, plan: Plan) -> Found {
  proved require needs_chart(input) and plan.capacity > 0
  claim has_every_root(result, input.scene(), plan.capacity)

  found_in(input, fill_chart(input, plan))
}

fn found_in(input: Input, take filled: Filled) -> Found {
  proved require needs_chart(input)
    and filled.ranking.capacity > 0
    and filled.is_complete(input.scene())
  claim has_every_root(result, input.scene(), old filled.ranking.capacity)
  claim result.best.size == old filled.roots.size

  best = candidates_of(filled.ranking, input.columns, filled.roots)
  spec capacity = filled.ranking.capacity
  prove every way: Way {
    if accounts_for(filled.roots, capacity, way) { answers_way(best, input.scene(), capacity, way) }
  }

  Found { best, history: proof_only(filled.history), derivations: take filled.ranking.derivations }
}

fn candidates_of(ranking: Ranking, columns: Columns, matches: [Match]) -> List<Candidate> {
  proved require ranking.is_valid(matches)
  require not is_unused(matches)
  claim result.size == matches.size and every at, each in result {
    each.cost == matches[at].cost and each.path == path_of(columns, matches[at].edges)
  }

  var best = List<Candidate>()
  for at, found in matches {
    invariant best.size == at and every done, each in best {
      each.cost == matches[done].cost and each.path == path_of(columns, matches[done].edges)
    }

    var edges = List<Int>()
    ranking.paths.list_edges(found.path, edit edges)
    path = edges.map(edge => columns.edges[edge].token)
    best.push(Candidate { cost: found.cost, path, derivation: found.derivation })
  }

  best
}

// A lattice that ends where it starts has one path, with no tokens.
fn find_empty(tables: Tables) -> Found {
  var best = List<Candidate>()
  if tables.empties.cheapest[tables.start] is some(empty) {
    derivation = tables.empties.root_of(tables.start)
    best.push(Candidate { cost: empty.cost, path: [], derivation })
  }

  Found {
    best,
    derivations: tables.empties.derivations,
    history: proof_only(History.new(tables, 1)),
  }
}

// The grammar is indexed, and the lattice doesn't end where it starts.
spec fn needs_chart(input: Input) -> Bool {
  input.context.is_for(input.tables) and input.columns.arriving.size > 1
}
