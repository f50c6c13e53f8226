// A graph whose moves have costs, and the least that it can cost to be at each of its nodes.

pub data Move { from: Int, to: Int, cost: i128 = 0, is_repair: Bool = false, call: Call = :neither }

// A move into a phrase may note the node that it will return to. The move out is then only allowed
// if it leads to that node.
pub type Call = neither | enters(Int) | returns

// Each move is filed under a key, which for `spread` is the node that it's from.
pub type Moves { by_key: List<List<Move>> = [] }

pub fn Moves.new() -> Moves { Moves {} }

pub fn Moves.add(edit self, key: Int, move: Move) {
  claim @has(key, move) and @extends(old self)

  if key >= @by_key.size { @by_key.grow_to(key + 1, []) }
  @by_key[key].push(move)
}

pub fn Moves.under(self, key: Int) -> [Move] {
  claim every move: Move { @has(key, move) == result.has(move) }

  @by_key.get(key) else []
}

// A node, and whether the way there had a repair in it. `returns` has the nodes that its innermost
// phrases will return to, innermost last. Past those, a phrase may return anywhere.
pub data Spot { node: Int, is_repaired: Bool = false, returns: List<Int> = [] }

// Guesses that nest in many ways could make countless spots, so past this many, returns are
// forgotten.
const most_spots = 2000

// The least that it costs to be at each spot that can be reached.
pub type Floors = Map<Spot, i128>

// Returns whether the cost is the spot's lowest yet.
pub fn lower(edit floors: Floors, spot: Spot, cost: i128) -> Bool {
  claim covers(floors, spot, cost) and is_under(floors, old floors)
  claim every other: Spot {
    (result and other == spot) or floors.get(other) == (old floors).get(other)
  }

  if floors.get(spot) is some(floor) and floor <= cost { return false }
  floors[spot] = cost
  true
}

// Takes moves until none lowers a floor. No move costs less than nothing, so this ends. A spot
// remembers up to `depth` returns.
pub fn spread(edit floors: Floors, moves: Moves, depth: Size = 0) {
  claim is_spread(floors, moves) and is_under(floors, old floors)

  var due = floors.keys(), next = 0
  while next < due.size {
    // Only a spot that's due can have a move that lowers a floor.
    invariant every each: Spot { due[next..].has(each) or has_left(floors, moves, each) }

    spot = copy due[next]
    next += 1
    floor = floors[spot]
    onward = moves.under(spot.node)
    for at, move in onward {
      invariant every each: Spot {
        each == spot or due[next..].has(each) or has_left(floors, moves, each)
      }

      invariant due[next..].has(spot) or floors.get(spot) == floor
      invariant every done in onward[..at] { has_moved(floors, spot, done, floor + done.cost) }

      moved = spot.after(move, if floors.size < most_spots { depth } else { 0 }) else continue
      if lower(edit floors, moved, floor + move.cost) { due.push(moved) }
    }
  }
}

// Returns none if the move isn't allowed. A repair forgets all returns, since repairs could nest
// phrases in any way.
fn Spot.after(self, move: Move, depth: Size) -> Spot? {
  claim every state: State {
    if @stands_for(state) and state.after(move) is some(next) {
      result is some(spot) and spot.stands_for(next)
    }
  }

  if move.is_repair { return Spot { node: move.to, is_repaired: true } }

  var returns = @returns
  match move.call {
    :neither => {}
    :enters(node) => if returns.size < depth { returns.push(node) } else { returns.clear() }
    :returns => if returns.pop() is some(node) and node != move.to { return none }
  }

  Spot { node: move.to, is_repaired: @is_repaired, returns }
}

pub spec fn Moves.has(self, key: Int, move: Move) -> Bool {
  opaque

  @by_key.get(key) is some(moves) and moves.has(move)
}

pub spec fn Moves.extends(self, earlier: Moves) -> Bool {
  every key: Int {
    every move: Move {
      if earlier.has(key, move) { @has(key, move) }
    }
  }
}

// A node, with all its returns.
pub spec data Place { node: Int, returns: List<Int> = [] }

pub spec fn Place.after(self, move: Move) -> Place? {
  match move.call {
    :neither => Place { node: move.to, returns: @returns }
    :enters(node) => Place { node: move.to, returns: @returns + [node] }
    :returns => if @returns.last() == move.to {
      Place { node: move.to, returns: @returns[..@returns.size - 1] }
    } else {
      none
    }
  }
}

pub spec data State { place: Place, is_repaired: Bool = false }

pub spec fn State.after(self, move: Move) -> State? {
  State { place: try @place.after(move), is_repaired: @is_repaired or move.is_repair }
}

pub spec fn Spot.stands_for(self, state: State) -> Bool {
  all = state.place.returns
  @node == state.place.node
    and @is_repaired == state.is_repaired
    and @returns.size <= all.size
    and all[all.size - @returns.size..] == @returns
}

pub spec fn has_floor(floors: Floors, state: State, cost: Int) -> Bool {
  opaque

  any spot, floor in floors { spot.stands_for(state) and floor <= cost }
}

pub spec fn covers(floors: Floors, spot: Spot, cost: Int) -> Bool {
  floors.get(spot) is some(floor) and floor <= cost
}

pub spec fn is_under(floors: Floors, other: Floors) -> Bool {
  every spot, floor in other { covers(floors, spot, floor) }
}

pub spec fn is_spread(floors: Floors, moves: Moves) -> Bool {
  every spot: Spot { has_left(floors, moves, spot) }
}

// No move from this spot would lower a floor.
pub spec fn has_left(floors: Floors, moves: Moves, spot: Spot) -> Bool {
  floor = floors.get(spot) else return true
  every move: Move {
    if moves.has(spot.node, move) { has_moved(floors, spot, move, floor + move.cost) }
  }
}

spec fn has_moved(floors: Floors, spot: Spot, move: Move, cost: Int) -> Bool {
  opaque

  every state: State {
    if spot.stands_for(state) and state.after(move) is some(next) { has_floor(floors, next, cost) }
  }
}

// A plain move leads from one node to the other, at this cost or less.
pub spec fn Moves.has_step(self, from: Int, to: Int, cost: Int) -> Bool {
  any move: Move {
    @has(from, move)
      and move.to == to
      and move.cost <= cost
      and not move.is_repair
      and move.call is :neither
  }
}

spec data Amount { cost: Int }

// Some moves that aren't repairs lead from one place to the other, which shows in all floors that
// have been spread.
pub spec fn Moves.lead(self, from: Place, to: Place, cost: Int) -> Bool {
  opaque

  every floors: Floors {
    every state: State {
      every before: Amount {
        if is_spread(floors, self)
            and state.place == from
            and has_floor(floors, state, before.cost) {
          has_floor(floors, State { ..state, place: to }, before.cost + cost)
        }
      }
    }
  }
}

pub proof fn follows_lead(
  floors: Floors,
  moves: Moves,
  state: State,
  before: Int,
  to: Place,
  cost: Int,
) {
  require is_spread(floors, moves),
    has_floor(floors, state, before),
    moves.lead(state.place, to, cost)
  claim has_floor(floors, State { ..state, place: to }, before + cost)
}

pub proof fn leads_nowhere(moves: Moves, place: Place, cost: Int) {
  require cost >= 0
  claim moves.lead(place, place, cost)
}

pub proof fn leads_by(moves: Moves, from: Place, move: Move, to: Place, cost: Int) {
  require moves.has(from.node, move), from.after(move) == to, move.cost <= cost, not move.is_repair
  claim moves.lead(from, to, cost)
}

pub proof fn leads_in_one(moves: Moves, from: Place, to: Int, cost: Int) {
  require moves.has_step(from.node, to, cost)
  claim moves.lead(from, Place { ..from, node: to }, cost)
}
