// Shows that no repair beats a plain answer, without searching for one. It asks what each path
// would cost in a sketch of the grammar, which is never more than the grammar itself allows.

import ../promises { Walk, is_unbroken }
import ../proofs/routes { is_walk }
import ../repair_promises { end_of_path }
import ../repairs { RepairedReading }
import ../skip_prices { SkipPrices }
import ../tokens { Columns, Lattice }
import ./moves { Floors, Move, Place, Spot, State, covers, has_floor, is_under, lower, spread }
import ./proofs/estimates { Estimate, arrives_at_once, arrives_lower }
import ./sketch { Sketch }

part proofs/floors

// `crossings` has the moves that each kind of token can make if it's kept.
type Estimator {
  sketch: read Sketch,
  depth: Size,
  lattice: read Lattice,
  columns: read Columns,
  skip_prices: read SkipPrices,
  crossings: read Map<Text, List<Move>>,
}
  claim @columns.is_for(@lattice)
  claim every kind, moves in @crossings { @sketch.are_crossings(moves, kind, 0) }

// Says whether it's sure that these readings, which are cheapest first, leave out no repaired one
// that's cheaper.
pub fn rules_out_repairs(
  sketch: Sketch,
  lattice: Lattice,
  columns: Columns,
  skip_prices: SkipPrices,
  readings: [RepairedReading],
) -> Bool {
  spec estimate = Estimate { sketch, lattice, skip_prices }
  proved require columns.is_for(lattice)
    and every reading in readings { is_unbroken(lattice, reading.path) }
  claim if result { have_floors(estimate, columns, readings) }

  if readings.is_empty() { return true }
  var crossings = Map<Text, List<Move>>()
  for token in lattice.tokens {
    if crossings.has(token.kind) { continue }
    crossings[token.kind] = sketch.crossings_if_kept(token.kind)
  }

  sketch.depths.any(
    depth => Estimator { sketch, depth, lattice, columns, skip_prices, crossings }.rules_out(
      readings
    )
  )
}

fn Estimator.rules_out(self, readings: [RepairedReading]) -> Bool {
  proved require readings.size > 0
    and every reading in readings { is_unbroken(@lattice, reading.path) }
  claim if result { have_floors(@estimate(), @columns, readings) }

  // For each column, the floors of the paths to it that no reading takes.
  var others = List.filled(@columns.arriving.size, Floors())
  for at, reading in readings {
    invariant others.size == @columns.arriving.size
    invariant every done in readings[..at] { costs_at_least(@estimate(), done.path, done.cost) }
    invariant every walk: Walk {
      if is_walk(@columns, walk) and is_read(readings[..at], walk.path) {
        @settles_turns(readings, others, walk, 0)
      }
    }

    spec before = others
    floors = @follow_reading(readings, reading.path, edit others)
    proof stays_settled(self, readings, before, others, 0, 0)
    if @may_beat(floors, reading.cost) { return false }
  }

  not @may_beat(@follow_others(proof_only(readings), others), readings[readings.size - 1].cost)
}

fn Estimator.may_beat(self, floors: Floors, cost: Int) -> Bool {
  floors.get(Spot { node: @sketch.network.last, is_repaired: true }) is some(floor) and floor < cost
}

// Returns the floors at the end of a reading's path. Each path that turns off it joins the others,
// unless another reading takes the same turn.
fn Estimator.follow_reading(
  self,
  readings: [RepairedReading],
  path: [Int],
  edit others: List<Floors>,
) -> Floors {
  proved require is_unbroken(@lattice, path) and is_read(readings, path)
  claim @estimate().arrives(path, result)
    and @estimate().is_spread(result)
    and @keeps(old others, others, 0)
  claim every walk: Walk {
    if is_walk(@columns, walk) and walk.path.is_prefix_of(path) {
      @settles_turns(readings, others, walk, 0)
    }
  }

  prove every walk: Walk {
    if is_walk(@columns, walk) {
      @columns.positions.get(walk.to) == end_of_path(@lattice, walk.path)
    }
  } by {
    walk_ends(@lattice, @columns, walk)
  }

  turns = turns_off(path, readings)
  var floors = Floors(), column = 0
  floors[Spot { node: 0 }] = @sketch.shares.root
  spread(edit floors, @sketch.network.moves, @depth)
  proof arrives_at_once(@estimate(), floors)
  for at, token in path {
    invariant @estimate().arrives(path[..at], floors) and @estimate().is_spread(floors)
    invariant @columns.positions.get(column) == end_of_path(@lattice, path[..at])
    invariant @keeps(old others, others, 0)
    invariant every walk: Walk {
      if is_walk(@columns, walk) and walk.path.size < at and walk.path.is_prefix_of(path) {
        @settles_turns(readings, others, walk, 0)
      }
    }

    spec before = others
    prove path[..at] + [token] == path[..at + 1]
    edges = @columns.leaving(column)
    for place, edge in edges {
      invariant @keeps(before, others, 0)
      invariant every done in edges[..place] {
        @settles(readings, others, path[..at] + [done.token], done.to)
      }

      if edge.token == token or turns.has((at, edge.token)) { continue }
      @cross(floors, edge.token, edit others[edge.to])
    }

    proof stays_settled(self, readings, before, others, 0, 0)
    prove @settles_turns(readings, others, Walk { path: path[..at], to: column }, 0)
    var onward = Floors()
    @cross(floors, token, edit onward)
    spec crossed = onward
    spread(edit onward, @sketch.network.moves, @depth)
    proof arrives_lower(@estimate(), path[..at + 1], crossed, onward)
    floors = onward
    taken = edges.first_where(edge => edge.token == token) else panic("a path follows the edges")
    column = taken.to
  }

  floors
}

// Returns the floors at the end of all the other paths.
fn Estimator.follow_others(
  self,
  readings: ProofOnly<List<RepairedReading>>,
  take others: List<Floors>,
) -> Floors {
  proved require others.size == @columns.arriving.size and @settles(readings, others, [], 0)
  proved require every walk: Walk {
    if is_walk(@columns, walk) and is_read(readings, walk.path) {
      @settles_turns(readings, others, walk, 0)
    }
  }

  claim @has_others(readings, result, @columns.arriving.size - 1)

  var floors = Floors()
  for column in 0..@columns.arriving.size {
    invariant if column == 0 {
      @settles(readings, others, [], 0)
    } else {
      @has_others(readings, floors, column - 1)
    }

    invariant every walk: Walk {
      if is_walk(@columns, walk) and (walk.to < column or is_read(readings, walk.path)) {
        @settles_turns(readings, others, walk, column)
      }
    }

    spec before = others
    prove every walk: Walk {
      if is_walk(@columns, walk) and walk.to == column {
        @settles(readings, others, walk.path, column)
      }
    } by {
      last_turn_is_settled(self, readings, others, walk)
    }

    floors = replace(edit others[column], Floors())
    spread(edit floors, @sketch.network.moves, @depth)
    prove every tokens: Tokens {
      if @estimate().arrives(tokens.path, before[column]) {
        @estimate().arrives(tokens.path, floors)
      }
    } by {
      arrives_lower(@estimate(), tokens.path, before[column], floors)
    }

    edges = @columns.leaving(column)
    for place, edge in edges {
      invariant every done in edges[..place] {
        every tokens: Tokens {
          if @estimate().arrives(tokens.path, floors) {
            @settles(readings, others, tokens.path + [done.token], done.to)
          }
        }
      }

      @cross(floors, edge.token, edit others[edge.to])
    }

    proof stays_settled(self, readings, before, others, column, column + 1)
  }

  floors
}

// Lowers the floors at a token's end, given those at its start.
fn Estimator.cross(self, floors: Floors, at: Int, edit onward: Floors) {
  spec estimate = @estimate()
  proved require estimate.is_spread(floors)
  claim every tokens: Tokens {
    if estimate.arrives(tokens.path, floors) { estimate.arrives(tokens.path + [at], onward) }
  }

  claim every tokens: Tokens {
    if estimate.arrives(tokens.path, old onward) { estimate.arrives(tokens.path, onward) }
  } by {
    arrives_lower(estimate, tokens.path, old onward, onward)
  }

  token = @lattice.tokens[at]
  moves = @crossings[token.kind]
  for spot, floor in floors {
    invariant every done, least in floors {
      _rest.has(done)
        or has_crossed(onward, done, least + token.cost, moves, @skip_prices.price_of(at))
    }

    cross_from(spot, floor + token.cost, moves, @skip_prices.get(at), edit onward)
  }

  prove estimate.crosses(floors, at, onward)
}

// A kept token takes any one of its moves. A skipped one stays at its node.
fn cross_from(spot: Spot, cost: i128, moves: [Move], skip_price: Int?, edit onward: Floors) {
  claim is_under(onward, old onward) and has_crossed(onward, spot, cost, moves, skip_price)

  for at, move in moves {
    invariant is_under(onward, old onward) and has_crossed(onward, spot, cost, moves[..at], none)

    if move.from == spot.node {
      _ = lower(edit onward, Spot { ..copy spot, node: move.to }, cost + move.cost)
    }
  }

  price = skip_price else return
  _ = lower(edit onward, Spot { node: spot.node, is_repaired: true }, cost + price)
}

// For each reading that leaves this path, the index where it first does, and the token it takes.
fn turns_off(path: [Int], readings: [RepairedReading]) -> Set<(Int, Int)> {
  claim every turn in result {
    0 <= turn.0 < path.size
      and any other in readings { (path[..turn.0] + [turn.1]).is_prefix_of(other.path) }
  }

  var turns = Set<(Int, Int)>()
  for other in readings {
    at = path.common_prefix(other.path).size
    if at < path.size { turns.add((at, other.path[at])) }
  }

  turns
}
