// Shows that no repair beats a plain answer, without searching for one. It asks what a path would
// cost if its kinds could come in any order, which is never more than the grammar allows.

import ./repairs { RepairedReading }
import ./shares { Shares }
import ./tokens { Columns, Token }

// The least that a part of a reading can cost, at all and with a repair in it. Either is none if
// there's no such way.
type Floor { least: i128? = none, repaired: i128? = none }

fn Floor.followed_by(self, next: Floor) -> Floor {
  Floor {
    least: plus(@least, next.least),
    repaired: lower(plus(@repaired, next.least), plus(@least, next.repaired)),
  }
}

fn Floor.lowered_to(self, other: Floor) -> Floor {
  Floor { least: lower(@least, other.least), repaired: lower(@repaired, other.repaired) }
}

fn Floor.may_beat(self, cost: Int) -> Bool { @repaired is some(floor) and floor < cost }

fn plus(a: i128?, b: i128?) -> i128? { (try a) + (try b) }
fn lower(a: i128?, b: i128?) -> i128? { min(a else return b, b else return a) }

// `first` is for what a reading pays apart from its tokens, and so includes any supply. `rest` is
// for all the paths from each column to the last.
type Floors { first: Floor, by_token: List<Floor>, rest: List<Floor> }

// Says whether it's sure that these readings, which are cheapest first, leave out no repaired one
// that's cheaper.
pub fn rules_out_repairs(
  shares: Shares,
  tokens: [Token],
  columns: Columns,
  skip_prices: [Int?],
  readings: [RepairedReading],
) -> Bool {
  first = Floor { least: shares.root, repaired: plus(shares.root, shares.supply) }
  by_token = List.filled_by(tokens.size, at => token_floor(shares, tokens[at], skip_prices[at]))
  floors = Floors { first, rest: floors_to_end(columns, by_token), by_token }
  readings.all(reading => floors.hold_along(columns, readings, reading))
}

// A kind that no rule mentions has no share, and can only be skipped.
fn token_floor(shares: Shares, token: Token, skip_price: Int?) -> Floor {
  kept = shares.by_symbol.get(token.kind).map(share => share + token.cost)
  skipped = skip_price.map(price => i128(price) + token.cost)
  Floor { least: lower(kept, skipped), repaired: skipped }
}

fn floors_to_end(columns: Columns, by_token: [Floor]) -> List<Floor> {
  var rest = List.filled(columns.arriving.size, Floor {})
  rest[rest.size - 1].least = 0
  for edge in reverse columns.edges {
    rest[edge.from] = rest[edge.from].lowered_to(by_token[edge.token].followed_by(rest[edge.to]))
  }

  rest
}

// Checks that no repair makes this reading's path cheaper, and that none beats the last reading on
// a path that turns off it. Where another reading takes the same turn, it's left to that one.
fn Floors.hold_along(
  self,
  columns: Columns,
  readings: [RepairedReading],
  reading: RepairedReading,
) -> Bool {
  dearest = readings[readings.size - 1].cost
  turns = turns_off(reading.path, readings)
  var so_far = @first, column = 0
  for at, token in reading.path {
    edges = columns.leaving(column)
    for edge in edges {
      if edge.token == token { continue }
      onward = @by_token[edge.token].followed_by(@rest[edge.to])
      if so_far.followed_by(onward).may_beat(dearest) and not turns.has((at, edge.token)) {
        return false
      }
    }

    taken = edges.first_where(edge => edge.token == token) else panic("a path follows the edges")
    column = taken.to
    so_far = so_far.followed_by(@by_token[token])
  }

  not so_far.may_beat(reading.cost)
}

// For each reading that leaves this path, the index where it first does, and the token it takes.
fn turns_off(path: [Int], readings: [RepairedReading]) -> Set<(Int, Int)> {
  var turns = Set<(Int, Int)>()
  for other in readings {
    at = path.common_prefix(other.path).size
    if at < path.size { turns.add((at, other.path[at])) }
  }

  turns
}
