// A graph whose moves have costs, and the least that it can cost to be at each of its nodes.

part proofs/moves

pub data Move { from: Int, to: Int, cost: i128 = 0, is_repair: Bool = false, call: Call = :neither }

// A move into a phrase may note the node that it will return to. The move out is then only allowed
// if it leads to that node.
pub type Call = neither | enters(Int) | returns

// Each move is filed under a key, which for `spread` is the node that it's from.
pub type Moves { by_key: List<List<Move>> = [] }

pub fn Moves.new() -> Moves { Moves {} }

pub fn Moves.add(edit self, key: Int, move: Move) {
  claim @has(key, move) and @extends(old self)

  if key >= @by_key.size { @by_key.grow_to(key + 1, []) }
  @by_key[key].push(move)
}

pub fn Moves.under(self, key: Int) -> [Move] {
  claim every move: Move { @has(key, move) == result.has(move) }

  @by_key.get(key) else []
}

// A node, and whether the way there had a repair in it. `returns` has the nodes that its innermost
// phrases will return to, innermost last. Past those, a phrase may return anywhere.
pub data Spot { node: Int, is_repaired: Bool = false, returns: List<Int> = [] }

// Guesses that nest in many ways could make countless spots, so past this many, returns are
// forgotten.
const most_spots = 2000

// The least that it costs to be at each spot that can be reached.
pub type Floors = Map<Spot, i128>

// Returns whether the cost is the spot's lowest yet.
pub fn lower(edit floors: Floors, spot: Spot, cost: i128) -> Bool {
  claim covers(floors, spot, cost) and is_under(floors, old floors)
  claim every other: Spot {
    (result and other == spot) or floors.get(other) == (old floors).get(other)
  }

  if floors.get(spot) is some(floor) and floor <= cost { return false }
  floors[spot] = cost
  true
}

// Takes moves until none lowers a floor. No move costs less than nothing, so this ends. A spot
// remembers up to `depth` returns.
pub fn spread(edit floors: Floors, moves: Moves, depth: Size) {
  claim is_spread(floors, moves) and is_under(floors, old floors)

  var due = floors.keys(), next = 0
  while next < due.size {
    // Only a spot that's due can have a move that lowers a floor.
    invariant every each: Spot { due[next..].has(each) or has_left(floors, moves, each) }

    spot = copy due[next]
    next += 1
    floor = floors[spot]
    onward = moves.under(spot.node)
    for at, move in onward {
      invariant every each: Spot {
        each == spot or due[next..].has(each) or has_left(floors, moves, each)
      }

      invariant due[next..].has(spot) or floors.get(spot) == floor
      invariant every done in onward[..at] { has_moved(floors, spot, done, floor + done.cost) }

      moved = spot.after(move, if floors.size < most_spots { depth } else { 0 }) else continue
      if lower(edit floors, moved, floor + move.cost) { due.push(moved) }
    }
  }
}

// Returns none if the move isn't allowed. A repair forgets all returns, since repairs could nest
// phrases in any way.
fn Spot.after(self, move: Move, depth: Size) -> Spot? {
  claim every state: State {
    if @stands_for(state) and state.after(move) is some(next) {
      result is some(spot) and spot.stands_for(next)
    }
  }

  if move.is_repair { return Spot { node: move.to, is_repaired: true } }

  var returns = @returns
  match move.call {
    :neither => {}
    :enters(node) => if returns.size < depth { returns.push(node) } else { returns.clear() }
    :returns => if returns.pop() is some(node) and node != move.to { return none }
  }

  Spot { node: move.to, is_repaired: @is_repaired, returns }
}
