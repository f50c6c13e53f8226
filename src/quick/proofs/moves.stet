// What it means for floors to be spread, and for moves to lead from one place to another.

part of moves

pub spec fn Moves.has(self, key: Int, move: Move) -> Bool {
  opaque

  @by_key.get(key) is some(moves) and moves.has(move)
}

pub spec fn Moves.extends(self, earlier: Moves) -> Bool {
  every key: Int {
    every move: Move {
      if earlier.has(key, move) { @has(key, move) }
    }
  }
}

// A node, with all its returns.
pub spec data Place { node: Int, returns: List<Int> = [] }

pub spec fn Place.after(self, move: Move) -> Place? {
  match move.call {
    :neither => Place { node: move.to, returns: @returns }
    :enters(node) => Place { node: move.to, returns: @returns + [node] }
    :returns => if @returns.last() == move.to {
      Place { node: move.to, returns: @returns[..@returns.size - 1] }
    } else {
      none
    }
  }
}

pub spec data State { place: Place, is_repaired: Bool = false }

pub spec fn State.after(self, move: Move) -> State? {
  State { place: try @place.after(move), is_repaired: @is_repaired or move.is_repair }
}

pub spec fn Spot.stands_for(self, state: State) -> Bool {
  all = state.place.returns
  @node == state.place.node
    and @is_repaired == state.is_repaired
    and @returns.size <= all.size
    and all[all.size - @returns.size..] == @returns
}

pub spec fn has_floor(floors: Floors, state: State, cost: Int) -> Bool {
  opaque

  any spot, floor in floors { spot.stands_for(state) and floor <= cost }
}

pub spec fn covers(floors: Floors, spot: Spot, cost: Int) -> Bool {
  floors.get(spot) is some(floor) and floor <= cost
}

pub spec fn is_under(floors: Floors, other: Floors) -> Bool {
  every spot, floor in other { covers(floors, spot, floor) }
}

pub spec fn is_spread(floors: Floors, moves: Moves) -> Bool {
  every spot: Spot { has_left(floors, moves, spot) }
}

// No move from this spot would lower a floor.
pub spec fn has_left(floors: Floors, moves: Moves, spot: Spot) -> Bool {
  floor = floors.get(spot) else return true
  every move: Move {
    if moves.has(spot.node, move) { has_moved(floors, spot, move, floor + move.cost) }
  }
}

spec fn has_moved(floors: Floors, spot: Spot, move: Move, cost: Int) -> Bool {
  opaque

  every state: State {
    if spot.stands_for(state) and state.after(move) is some(next) { has_floor(floors, next, cost) }
  }
}

// A plain move leads from one node to the other, at this cost or less.
pub spec fn Moves.has_step(self, from: Int, to: Int, cost: Int) -> Bool {
  any move: Move {
    @has(from, move)
      and move.to == to
      and move.cost <= cost
      and not move.is_repair
      and move.call is :neither
  }
}

spec data Amount { cost: Int }

// Some moves that aren't repairs lead from one place to the other, which shows in all floors that
// have been spread.
pub spec fn Moves.lead(self, from: Place, to: Place, cost: Int) -> Bool {
  opaque

  every floors: Floors {
    every state: State {
      every before: Amount {
        if is_spread(floors, self)
            and state.place == from
            and has_floor(floors, state, before.cost) {
          has_floor(floors, State { ..state, place: to }, before.cost + cost)
        }
      }
    }
  }
}

pub proof fn follows_lead(
  floors: Floors,
  moves: Moves,
  state: State,
  before: Int,
  to: Place,
  cost: Int,
) {
  require is_spread(floors, moves),
    has_floor(floors, state, before),
    moves.lead(state.place, to, cost)
  claim has_floor(floors, State { ..state, place: to }, before + cost)
}

pub proof fn leads_by(moves: Moves, from: Place, move: Move, to: Place, cost: Int) {
  require moves.has(from.node, move), from.after(move) == to, move.cost <= cost, not move.is_repair
  claim moves.lead(from, to, cost)
}

pub proof fn leads_in_one(moves: Moves, from: Place, to: Int, cost: Int) {
  require moves.has_step(from.node, to, cost)
  claim moves.lead(from, Place { ..from, node: to }, cost)
}
