// What a search finds, in terms of its chart. rivals.stet ties that to any reading of the lattice.

import ../promises { CostedPath, is_returned_or_outranked, same_guesses }
import ../search { Candidate, Found }
import ../shortlist { Way }
import ./enough { lifted }
import ./pieces { Scene }
import ./routes { path_of }

// The candidates account for every way that the start symbol was matched over the whole lattice,
// or can be empty with every token skipped.
pub spec fn has_every_root(found: Found, scene: Scene, count: Int) -> Bool {
  Scene { tables, tokens, columns, .. } = scene
  if count <= 0 { return found.best.size == 0 }
  if columns.arriving.size == 1 {
    cost = tables.empties.cost_of(tables.start) else return true
    return answers_way(found.best, scene, count, Way { cost, edges: [] })
  }

  last = columns.arriving.size - 1
  found.history.is_complete(tables, tokens, columns)
    and found.history.has_pieces(scene)
    and (every way: Way {
      if found.history.yields(tables, way) { answers_way(found.best, scene, count, way) }
    })
    and every way: Way {
      if scene.is_lead(last, way) and tables.empties.cost_of(tables.start) is some(cost) {
        answers_way(found.best, scene, count, lifted(way, cost))
      }
    }
}

// The main promise holds for any rival that takes this way's guesses, and costs no less.
pub spec fn answers_way(best: [Candidate], scene: Scene, count: Int, way: Way) -> Bool {
  every rival: CostedPath {
    if same_guesses(scene.tokens, path_of(scene.columns, way.edges), rival.path)
        and way.cost <= rival.cost {
      is_returned_or_outranked(scene.tokens, ranked_paths(best), count, rival)
    }
  }
}

pub spec fn ranked_path(found: Candidate) -> CostedPath {
  CostedPath { path: found.path, cost: found.cost }
}

pub spec fn ranked_paths(best: [Candidate]) -> [CostedPath] { best.map(ranked_path) }
