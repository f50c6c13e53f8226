// A graph whose moves have costs, and the least that it can cost to be at each of its nodes.

pub data Move { from: Int, to: Int, cost: i128 = 0, is_repair: Bool = false }

// Each move is filed under a key, which for `spread` is the node that it's from.
pub type Moves { by_key: List<List<Move>> = [] }

pub fn Moves.new() -> Moves { Moves {} }

pub fn Moves.add(edit self, key: Int, move: Move) {
  claim @has(key, move) and @extends(old self)

  if key >= @by_key.size { @by_key.grow_to(key + 1, []) }
  @by_key[key].push(move)
}

pub fn Moves.under(self, key: Int) -> [Move] {
  claim every move: Move { @has(key, move) == result.has(move) }

  @by_key.get(key) else []
}

// A node, and whether the way there had a repair in it.
pub data Spot { node: Int, is_repaired: Bool = false }

// The least that it costs to be at each spot that can be reached.
pub type Floors = Map<Spot, i128>

// Returns whether the cost is the spot's lowest yet.
pub fn lower(edit floors: Floors, spot: Spot, cost: i128) -> Bool {
  claim has_floor(floors, spot, cost) and is_under(floors, old floors)
  claim every other: Spot {
    (result and other == spot) or floors.get(other) == (old floors).get(other)
  }

  if floors.get(spot) is some(floor) and floor <= cost { return false }
  floors[spot] = cost
  true
}

// Takes moves until none lowers a floor. No move costs less than nothing, so this ends.
pub fn spread(edit floors: Floors, moves: Moves) {
  claim is_spread(floors, moves) and is_under(floors, old floors)

  var due = floors.keys(), next = 0
  while due.get(next) is some(spot) {
    invariant is_under(floors, old floors) and 0 <= next <= due.size
    invariant every each: Spot { due[next..].has(each) or has_left(floors, moves, each) }

    next += 1
    floor = floors[spot]
    onward = moves.under(spot.node)
    for at, move in onward {
      invariant is_under(floors, old floors) and next <= due.size
      invariant every each: Spot {
        each == spot or due[next..].has(each) or has_left(floors, moves, each)
      }

      invariant due[next..].has(spot) or floors.get(spot) == floor
      invariant every done in onward[..at] {
        has_floor(floors, spot.after(done), floor + done.cost)
      }

      if lower(edit floors, spot.after(move), floor + move.cost) { due.push(spot.after(move)) }
    }
  }
}

pub fn Spot.after(self, move: Move) -> Spot {
  Spot { node: move.to, is_repaired: @is_repaired or move.is_repair }
}

pub spec fn Moves.has(self, key: Int, move: Move) -> Bool {
  opaque

  @by_key.get(key) is some(moves) and moves.has(move)
}

pub spec fn Moves.extends(self, earlier: Moves) -> Bool {
  every key: Int {
    every move: Move {
      if earlier.has(key, move) { @has(key, move) }
    }
  }
}

pub spec fn has_floor(floors: Floors, spot: Spot, cost: Int) -> Bool {
  floors.get(spot) is some(floor) and floor <= cost
}

pub spec fn is_under(floors: Floors, other: Floors) -> Bool {
  every spot, floor in other { has_floor(floors, spot, floor) }
}

pub spec fn is_spread(floors: Floors, moves: Moves) -> Bool {
  every spot: Spot { has_left(floors, moves, spot) }
}

// No move from this spot would lower a floor.
pub spec fn has_left(floors: Floors, moves: Moves, spot: Spot) -> Bool {
  floor = floors.get(spot) else return true
  every move: Move {
    if moves.has(spot.node, move) { has_floor(floors, spot.after(move), floor + move.cost) }
  }
}

// A move that isn't a repair leads from one node to the other, at this cost or less.
pub spec fn Moves.has_step(self, from: Int, to: Int, cost: Int) -> Bool {
  any move: Move {
    @has(from, move) and move.to == to and move.cost <= cost and not move.is_repair
  }
}

// Any number of such moves do, which shows in all floors that have been spread.
pub spec fn Moves.lead(self, from: Int, to: Int, cost: Int) -> Bool {
  opaque

  every floors: Floors {
    every spot, floor in floors {
      if is_spread(floors, self) and spot.node == from {
        has_floor(floors, Spot { ..spot, node: to }, floor + cost)
      }
    }
  }
}

pub proof fn leads_nowhere(moves: Moves, node: Int, cost: Int) {
  require cost >= 0
  claim moves.lead(node, node, cost)
}

pub proof fn leads_in_one(moves: Moves, from: Int, to: Int, cost: Int) {
  require moves.has_step(from, to, cost)
  claim moves.lead(from, to, cost)
}

pub proof fn leads_on(moves: Moves, from: Int, middle: Int, to: Int, first: Int, second: Int) {
  require moves.lead(from, middle, first), moves.lead(middle, to, second)
  claim moves.lead(from, to, first + second)
}
