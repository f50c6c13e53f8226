// Why following each reading, and then the others, covers every path. A path is either a reading's,
// or has a first token at which it leaves them all and joins the others.

part of floors

spec fn Estimator.estimate(self) -> Estimate {
  Estimate { sketch: @sketch, lattice: @lattice, skip_prices: @skip_prices }
}

proof fn walk_ends(lattice: Lattice, columns: Columns, walk: Walk) {
  require columns.is_for(lattice), is_walk(columns, walk)
  claim columns.positions.get(walk.to) == end_of_path(lattice, walk.path)
}

spec fn is_read(readings: [RepairedReading], path: [Int]) -> Bool {
  any reading in readings { path.is_prefix_of(reading.path) }
}

// A reading starts with these tokens, or the others' floors allow for them.
spec fn Estimator.settles(
  self,
  readings: [RepairedReading],
  others: [Floors],
  path: [Int],
  column: Int,
) -> Bool {
  is_read(readings, path)
    or (others.get(column) is some(floors) and @estimate().arrives(path, floors))
}

// The same for each way to go on from a walk, if that leads to `first` or a later column.
spec fn Estimator.settles_turns(
  self,
  readings: [RepairedReading],
  others: [Floors],
  walk: Walk,
  first: Int,
) -> Bool {
  opaque

  every edge in @columns.edges {
    if edge.from == walk.to and edge.to >= first {
      @settles(readings, others, walk.path + [edge.token], edge.to)
    }
  }
}

spec data Tokens { path: List<Int> }

// From column `first` on, the floors allow for every path that they did.
spec fn Estimator.keeps(self, before: [Floors], after: [Floors], first: Int) -> Bool {
  before.size == after.size and every column, floors in before {
    every tokens: Tokens {
      if column >= first and @estimate().arrives(tokens.path, floors) {
        @estimate().arrives(tokens.path, after[column])
      }
    }
  }
}

proof fn stays_settled(
  estimator: Estimator,
  readings: [RepairedReading],
  before: [Floors],
  after: [Floors],
  was: Int,
  first: Int,
) {
  require estimator.keeps(before, after, first), was <= first
  claim every walk: Walk {
    if estimator.settles_turns(readings, before, walk, was) {
      estimator.settles_turns(readings, after, walk, first)
    }
  }
}

// No repair of this path costs less than this.
pub spec fn costs_at_least(estimate: Estimate, path: [Int], cost: Int) -> Bool {
  opaque

  any floors: Floors {
    estimate.arrives(path, floors)
      and estimate.is_spread(floors)
      and not has_floor(
        floors,
        State { place: Place { node: estimate.sketch.network.last }, is_repaired: true },
        cost - 1,
      )
  }
}

// No repair of any path can beat the reading that has that path, or else the last one.
pub spec fn have_floors(estimate: Estimate, columns: Columns, readings: [RepairedReading]) -> Bool {
  opaque

  last = readings.last() else return true
  (every reading in readings { costs_at_least(estimate, reading.path, reading.cost) })
    and every walk: Walk {
      if is_walk(columns, walk) and walk.to == columns.arriving.size - 1 {
        is_read(readings, walk.path) or costs_at_least(estimate, walk.path, last.cost)
      }
    }
}

// The floors allow for each path to a column that no reading takes.
spec fn Estimator.has_others(
  self,
  readings: [RepairedReading],
  floors: Floors,
  column: Int,
) -> Bool {
  @estimate().is_spread(floors) and every walk: Walk {
    if is_walk(@columns, walk) and walk.to == column {
      is_read(readings, walk.path) or @estimate().arrives(walk.path, floors)
    }
  }
}

proof fn last_turn_is_settled(
  estimator: Estimator,
  readings: [RepairedReading],
  others: [Floors],
  walk: Walk,
) {
  spec columns = estimator.columns

  require is_walk(columns, walk), walk.to > 0 or estimator.settles(readings, others, [], 0)
  require every shorter: Walk {
    if is_walk(columns, shorter) and shorter.to < walk.to {
      estimator.settles_turns(readings, others, shorter, walk.to)
    }
  }

  claim estimator.settles(readings, others, walk.path, walk.to)
}

spec fn has_crossed(
  onward: Floors,
  spot: Spot,
  cost: Int,
  moves: [Move],
  skip_price: Int?,
) -> Bool {
  (every move in moves {
    move.from != spot.node or covers(onward, Spot { ..spot, node: move.to }, cost + move.cost)
  })
    and if skip_price is some(price) {
      covers(onward, Spot { node: spot.node, is_repaired: true }, cost + price)
    } else {
      true
    }
}
