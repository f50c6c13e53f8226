// Why no cheaper reading is left out. This ties what the chart found to any reading of the lattice.

import ../promises {
  cost_of, fits_grammar, is_returned_or_outranked, is_unbroken, runs_forward, same_guesses,
  token_costs,
}
import ../readings { Reading }
import ../rules { Rule }
import ../search { Candidate, Found }
import ../shortlist { Way }
import ../skip_prices { no_skips }
import ../tables { Tables }
import ../tokens { Columns, Lattice, Token }
import ./phrases { Phrase, Run, has_every_node, has_token, token_way, yields_root }
import ./pieces { Scene }
import ./routes { has_route, path_of, route_of }
import ./ways { along }

// The candidates account for every way that the start symbol was matched over the whole lattice,
// or can be empty with every token skipped.
pub spec fn has_every_root(found: Found, scene: Scene, count: Int) -> Bool {
  Scene { tables, tokens, columns, .. } = scene
  if count <= 0 { return found.best.size == 0 }
  if columns.arriving.size == 1 {
    cost = tables.empties.cost_of(tables.start) else return true
    return has_path(found.best, count, [], cost)
  }

  last = columns.arriving.size - 1
  found.history.is_complete(tables, tokens, columns)
    and found.history.has_pieces(scene)
    and (every way: Way {
      if found.history.yields(tables, way) {
        has_path(found.best, count, path_of(columns, way.edges), way.cost)
      }
    })
    and every way: Way {
      if scene.is_lead(last, way) and tables.empties.cost_of(tables.start) is some(cost) {
        has_path(found.best, count, path_of(columns, way.edges), way.cost + cost)
      }
    }
}

pub spec fn has_path(best: [Candidate], count: Int, path: [Int], cost: Int) -> Bool {
  (any each in best { each.path == path and each.cost <= cost })
    or (best.size == count and every each in best { each.cost <= cost })
}

// The same, for a path that may name other copies of its guesses.
pub spec fn has_guesses(
  tokens: [Token],
  best: [Candidate],
  count: Int,
  path: [Int],
  cost: Int,
) -> Bool {
  (any each in best { same_guesses(tokens, each.path, path) and each.cost <= cost })
    or (best.size == count and every each in best { each.cost <= cost })
}

proof fn along_tokens(columns: Columns, tokens: [Token], ways: [Way], path: [Int]) {
  require every token in path { ways.get(token) == token_way(columns, tokens, token) }
  claim along(ways, path)
    == Way { cost: token_costs(tokens, path), edges: route_of(columns, tokens, path) }
  decreases path.size

  if path.size > 0 { along_tokens(columns, tokens, ways, path[..path.size - 1]) }
}

pub proof fn leaves_nothing_out(
  start: Str,
  rules: [Rule],
  tables: Tables,
  lattice: Lattice,
  columns: Columns,
  count: Int,
  found: Found,
  readings: [Reading],
  rival: Reading,
) {
  require tables.is_for(start, rules), runs_forward(lattice), columns.is_for(lattice), count >= 0
  require has_every_root(
    found,
    Scene { tables, tokens: lattice.tokens, columns, skip_prices: no_skips() },
    count,
  ),
    readings.size == found.best.size
  require every at, reading in readings {
    reading.path == found.best[at].path
      and cost_of(rules, lattice.tokens, reading) == found.best[at].cost
  }

  require is_unbroken(lattice, rival.path), fits_grammar(start, rules, lattice.tokens, rival)
  claim is_returned_or_outranked(rules, lattice.tokens, readings, count, rival)

  if count == 0 { return }
  ways = range_list(0, lattice.tokens.size).map(token => token_way(columns, lattice.tokens, token))
  run = Run { tables, tokens: lattice.tokens, columns, history: found.history, ways }
  prove every leaf in 0..lattice.tokens.size { run.has_leaf(lattice.tokens, leaf) } by {
    if tables.names.get(lattice.tokens[leaf].kind) is some(symbol) { has_token(run, leaf, symbol) }
  }

  along_tokens(columns, lattice.tokens, ways, rival.path)
  root = Phrase {
    symbol: tables.start,
    head: tables.start,
    way: run.way_of_node(rules, rival.tree, rival.tree.size - 1),
  }

  has_every_node(run, start, rules, rules, lattice.tokens, rival.tree, rival.tree.size - 1)
  has_route(lattice, columns, rival.path)
  yields_root(run, root)
  prove has_path(found.best, count, path_of(columns, root.way.edges), root.way.cost)
}
