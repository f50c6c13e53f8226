// A route is a path as the chart sees it, made of edges and not tokens.

import ../lists { but_last }
import ../promises { Walk, end_of, is_unbroken, runs_forward, same_guesses, start_of }
import ../tokens { Columns, Lattice, Token, stands_for }

// The edge that stands for a token, or -1 if there's none.
pub spec fn edge_for(columns: Columns, tokens: [Token], at: Int) -> Int {
  token = tokens.get(at) else return -1
  columns.edges.find_where(edge => stands_for(tokens, edge.token, token)) else -1
}

pub spec fn route_of(columns: Columns, tokens: [Token], path: [Int]) -> [Int] {
  path.map(token => edge_for(columns, tokens, token))
}

pub spec fn path_of(columns: Columns, route: [Int]) -> [Int] {
  route.map(at => columns.edges.get(at)?.token else -1)
}

pub spec fn is_route(columns: Columns, route: [Int]) -> Bool {
  (every at in route { 0 <= at < columns.edges.size }) and every at in 1..route.size {
    columns.edges[route[at - 1]].to == columns.edges[route[at]].from
  }
}

pub spec fn from_of(columns: Columns, route: [Int]) -> Int {
  columns.edges.get(route.first() else -1)?.from else 0
}

pub spec fn to_of(columns: Columns, route: [Int]) -> Int {
  columns.edges.get(route.last() else -1)?.to else 0
}

pub proof fn runs_on(columns: Columns, route: [Int]) {
  require is_route(columns, route), route.size > 0
  claim 0 <= from_of(columns, route) < to_of(columns, route) < columns.arriving.size
  decreases route.size

  if route.size > 1 { runs_on(columns, route[..route.size - 1]) }
}

pub proof fn route_splits(columns: Columns, left: [Int], right: [Int]) {
  require is_route(columns, left + right), left.size > 0, right.size > 0
  claim is_route(columns, left)
    and is_route(columns, right)
    and to_of(columns, left) == from_of(columns, right)
  claim from_of(columns, left + right) == from_of(columns, left)
    and to_of(columns, left + right) == to_of(columns, right)
}

// Every unbroken path has a route through all the columns, with the same guesses.
pub proof fn has_route(lattice: Lattice, columns: Columns, path: [Int]) {
  require runs_forward(lattice), columns.is_for(lattice), is_unbroken(lattice, path)

  spec route = route_of(columns, lattice.tokens, path)
  claim is_route(columns, route) and same_guesses(lattice.tokens, path_of(columns, route), path)
  claim (route.size == 0) == (columns.arriving.size == 1)
  claim if route.size > 0 {
    from_of(columns, route) == 0 and to_of(columns, route) == columns.arriving.size - 1
  }

  unbroken_path_rises(lattice, path)
  prove every at, token in path {
    columns.edges.get(route[at]) is some(edge)
      and stands_for(lattice.tokens, edge.token, lattice.tokens[token])
      and columns.positions[edge.from] == start_of(lattice, token)
      and columns.positions[edge.to] == end_of(lattice, token)
  }
}

// An unbroken path whose tokens all move forward, so that it has them in order.
pub spec fn rises(lattice: Lattice, path: [Int]) -> Bool {
  is_unbroken(lattice, path)
    and (every token in path {
      lattice.start <= start_of(lattice, token) < end_of(lattice, token) <= lattice.end
    })
    and every later in 0..path.size {
      every earlier in 0..later {
        end_of(lattice, path[earlier]) <= start_of(lattice, path[later])
      }
    }
}

pub proof fn unbroken_path_rises(lattice: Lattice, path: [Int]) {
  require runs_forward(lattice), is_unbroken(lattice, path)
  claim rises(lattice, path)
}

// The walk's tokens are those of edges that lead from the first column to column `to`.
pub spec fn is_walk(columns: Columns, walk: Walk) -> Bool {
  decreases walk.path.size

  token = walk.path.last() else return walk.to == 0
  any edge in columns.edges {
    edge.token == token
      and edge.to == walk.to
      and is_walk(columns, Walk { path: but_last(walk.path), to: edge.from })
  }
}

pub proof fn route_is_walk(columns: Columns, route: [Int]) {
  require is_route(columns, route), from_of(columns, route) == 0
  claim is_walk(columns, Walk { path: path_of(columns, route), to: to_of(columns, route) })
  decreases route.size

  if route.size == 0 { return }
  route_is_walk(columns, but_last(route))
}
