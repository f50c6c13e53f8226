// Shows that no repair beats a plain answer, without searching for one. It asks what a path would
// cost if its kinds could come in any order, which is never more than the grammar allows.

import ./promises { is_unbroken, runs_forward, start_of }
import ./proofs/estimates { Bound, Estimate, is_at_most }
import ./proofs/routes { from_of, is_route, path_of, to_of, unbroken_path_rises }
import ./repair_promises { but_last, end_of_path }
import ./repairs { RepairedReading }
import ./shares { Shares }
import ./tokens { Columns, Edge, Lattice, Token }

part proofs/floors

// The least that a part of a reading can cost, at all and with a repair in it. Either is none if
// there's no such way.
type Floor { least: i128? = none, repaired: i128? = none }

fn Floor.followed_by(self, next: Floor) -> Floor {
  claim result.bound() == @bound().then(next.bound())

  Floor {
    least: plus(@least, next.least),
    repaired: lower(plus(@repaired, next.least), plus(@least, next.repaired)),
  }
}

fn Floor.lowered_to(self, other: Floor) -> Floor {
  Floor { least: lower(@least, other.least), repaired: lower(@repaired, other.repaired) }
}

fn Floor.may_beat(self, cost: Int) -> Bool { @repaired is some(floor) and floor < cost }

fn plus(a: i128?, b: i128?) -> i128? { (try a) + (try b) }
fn lower(a: i128?, b: i128?) -> i128? { min(a else return b, b else return a) }

// `first` is for what a reading pays apart from its tokens, and so includes any supply. `rest` is
// for all the paths from each column to the last.
type Floors {
  first: Floor,
  by_token: List<Floor>,
  rest: List<Floor>,
  estimate: ProofOnly<Estimate>,
}
  claim @first.bound() == @estimate.along([]) and are_token_floors(@estimate, @by_token)
  claim are_floors_to_end(@rest, @estimate.columns, @by_token)

// Says whether it's sure that these readings, which are cheapest first, leave out no repaired one
// that's cheaper.
pub fn rules_out_repairs(
  shares: Shares,
  lattice: Lattice,
  columns: Columns,
  skip_prices: [Int?],
  readings: [RepairedReading],
) -> Bool {
  spec estimate = Estimate { shares, lattice, columns, prices: skip_prices }
  proved require columns.is_for(lattice)
  claim if result { have_floors(estimate, readings) }

  tokens = lattice.tokens
  first = Floor { least: shares.root, repaired: plus(shares.root, shares.supply) }
  by_token = List.filled_by(tokens.size, at => token_floor(shares, tokens[at], skip_prices[at]))
  floors = Floors {
    first,
    rest: floors_to_end(columns, by_token),
    by_token,
    estimate: proof_only(estimate),
  }

  for at, reading in readings {
    invariant every done in readings[..at] { floors.hold_for(readings, done) }

    if not floors.hold_along(columns, readings, reading) { return false }
  }

  true
}

// A kind that no rule mentions has no share, and can only be skipped.
fn token_floor(shares: Shares, token: Token, skip_price: Int?) -> Floor {
  kept = shares.by_symbol.get(token.kind).map(share => share + token.cost)
  skipped = skip_price.map(price => i128(price) + token.cost)
  Floor { least: lower(kept, skipped), repaired: skipped }
}

fn floors_to_end(columns: Columns, by_token: [Floor]) -> List<Floor> {
  claim are_floors_to_end(result, columns, by_token)

  var rest = List.filled(columns.arriving.size, Floor {})
  rest[rest.size - 1].least = 0
  for at, edge in reverse columns.edges {
    invariant rest.size == columns.arriving.size and rest[rest.size - 1].least == 0
    invariant every done in at..columns.edges.size {
      has_followed(rest, by_token, columns.edges[done])
    }

    rest[edge.from] = rest[edge.from].lowered_to(by_token[edge.token].followed_by(rest[edge.to]))
  }

  rest
}

// Checks that no repair makes this reading's path cheaper, and that none beats the last reading on
// a path that turns off it. Where another reading takes the same turn, it's left to that one.
fn Floors.hold_along(
  self,
  columns: Columns,
  readings: [RepairedReading],
  reading: RepairedReading,
) -> Bool {
  spec lattice = @estimate.lattice
  proved require identical(columns, @estimate.columns) and columns.is_for(lattice)
  proved require any each in readings { each.path == reading.path }
  claim if result { @hold_for(readings, reading) }

  dearest = readings[readings.size - 1].cost
  turns = turns_off(reading.path, readings)
  var so_far = @first, column = 0
  for at, token in reading.path {
    invariant so_far.bound() == @estimate.along(reading.path[..at])
    invariant columns.positions.get(column) == end_of_path(lattice, reading.path[..at])
    invariant every done in 0..at { @settle_turns(readings, reading.path[..done]) }

    edges = columns.leaving(column)
    for place, edge in edges {
      invariant every done in edges[..place] {
        @settle(readings, dearest, reading.path[..at] + [done.token], done.to)
      }

      if edge.token == token { continue }
      onward = @by_token[edge.token].followed_by(@rest[edge.to])
      if so_far.followed_by(onward).may_beat(dearest) and not turns.has((at, edge.token)) {
        return false
      }
    }

    taken = edges.first_where(edge => edge.token == token) else panic("a path follows the edges")
    column = taken.to
    so_far = so_far.followed_by(@by_token[token])
  }

  not so_far.may_beat(reading.cost)
}

// For each reading that leaves this path, the index where it first does, and the token it takes.
fn turns_off(path: [Int], readings: [RepairedReading]) -> Set<(Int, Int)> {
  claim every turn in result {
    0 <= turn.0 < path.size
      and any other in readings { (path[..turn.0] + [turn.1]).is_prefix_of(other.path) }
  }

  var turns = Set<(Int, Int)>()
  for other in readings {
    at = path.common_prefix(other.path).size
    if at < path.size { turns.add((at, other.path[at])) }
  }

  turns
}
