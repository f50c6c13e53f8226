// Why a path's floor is never more than a repaired reading of it costs. trails.stet follows the
// reading's leaves through the sketch, and the floors allow for each kept token, skip and supply
// on the way.

import ../../lists { but_last }
import ../../prices { Prices }
import ../../promises { leaves, token_costs }
import ../../repair_promises { gives, is_lowest, is_priced }
import ../../repairs { Repair }
import ../../skip_prices { SkipPrices }
import ../../tokens { Lattice, Token, stands_for }
import ../moves {
  Floors, Move, Place, Spot, State, covers, follows_lead, has_floor, is_spread, is_under,
}
import ../sketch { Hop, Sketch }
import ./trails { Leg, Tracer, last_leg }

pub spec data Estimate { sketch: Sketch, lattice: Lattice, skip_prices: SkipPrices }

// The later floors allow for keeping the token and for skipping it.
pub spec fn Estimate.crosses(self, before: Floors, at: Int, after: Floors) -> Bool {
  opaque

  token = @lattice.tokens.get(at) else return false
  every spot, floor in before {
    (every hop: Hop {
      if @sketch.may_hop(token.kind, hop) and hop.across.from == spot.node {
        covers(after, Spot { ..spot, node: hop.across.to }, floor + token.cost + hop.cost)
      }
    })
      and if @skip_prices.price_of(at) is some(price) {
        covers(after, Spot { node: spot.node, is_repaired: true }, floor + token.cost + price)
      } else {
        true
      }
  }
}

// The floors before each token of a path.
spec data Stages { floors: List<Floors> }

spec fn Estimate.are_stages(self, stages: Stages, path: [Int], floors: Floors) -> Bool {
  decreases path.size

  token = path.last() else return @starts(floors)
  before = stages.floors.last() else return false
  @crosses(before, token, floors)
    and @is_spread(before)
    and @are_stages(Stages { floors: but_last(stages.floors) }, but_last(path), before)
}

pub spec fn Estimate.starts(self, floors: Floors) -> Bool {
  covers(floors, Spot { node: 0 }, @sketch.shares.root)
}

// Once they're spread, these are floors for the end of the path.
pub spec fn Estimate.arrives(self, path: [Int], floors: Floors) -> Bool {
  opaque

  any stages: Stages { @are_stages(stages, path, floors) }
}

pub spec fn Estimate.arrives_from(self, before: Floors, path: [Int], floors: Floors) -> Bool {
  path.last() is some(token)
    and @crosses(before, token, floors)
    and @is_spread(before)
    and @arrives(but_last(path), before)
}

proof fn last_token(estimate: Estimate, path: [Int], floors: Floors) {
  require estimate.arrives(path, floors)
  claim if path.size == 0 {
    estimate.starts(floors)
  } else {
    any before: Floors { estimate.arrives_from(before, path, floors) }
  }
}

pub proof fn arrives_at_once(estimate: Estimate, floors: Floors) {
  require estimate.starts(floors)
  claim estimate.arrives([], floors)

  prove estimate.are_stages(Stages { floors: [] }, [], floors)
}

pub proof fn arrives_later(
  estimate: Estimate,
  path: [Int],
  before: Floors,
  token: Int,
  floors: Floors,
) {
  require estimate.arrives(path, before),
    estimate.is_spread(before),
    estimate.crosses(before, token, floors)
  claim estimate.arrives(path + [token], floors)

  prove every stages: Stages {
    if estimate.are_stages(stages, path, before) { estimate.arrives(path + [token], floors) }
  } by {
    prove estimate.are_stages(Stages { floors: stages.floors + [before] }, path + [token], floors)
  }
}

pub proof fn arrives_lower(estimate: Estimate, path: [Int], floors: Floors, lowered: Floors) {
  require estimate.arrives(path, floors), is_under(lowered, floors)
  claim estimate.arrives(path, lowered)

  token = path.last() else return
  prove every before: Floors {
    if estimate.arrives_from(before, path, floors) { estimate.arrives(path, lowered) }
  } by {
    unfold estimate.crosses(before, token, floors)
    arrives_later(estimate, but_last(path), before, token, lowered)
  }
}

pub spec fn Estimate.is_spread(self, floors: Floors) -> Bool {
  is_spread(floors, @sketch.network.moves)
}

// A path, and the leaves that some repairs make of it.
pub spec data Patch {
  path: List<Int>,
  repairs: List<Repair>,
  leaves: List<Int>,
  may_end_in_skip: Bool = true,
}

spec fn Patch.is_right(self, lattice: Lattice, tokens: [Token]) -> Bool {
  gives(lattice, tokens, @path, @repairs, @leaves, @may_end_in_skip)
}

spec fn Patch.state(self, place: Place) -> State { State { place, is_repaired: @repairs.size > 0 } }

spec fn Estimate.paid(self, patch: Patch) -> Int {
  @sketch.shares.root
    + token_costs(@lattice.tokens, patch.path)
    + patch.repairs.sum(repair => repair.price)
}

pub spec fn Estimate.allows_for(
  self,
  floors: Floors,
  patch: Patch,
  place: Place,
  cost: Int,
) -> Bool {
  has_floor(floors, patch.state(place), @paid(patch) + cost)
}

proof fn ends_leg(
  estimate: Estimate,
  tracer: Tracer,
  floors: Floors,
  patch: Patch,
  leg: Leg,
  place: Place,
  cost: Int,
) {
  spec so_far = leg.before + leg.hop.cost

  require identical(tracer.sketch, estimate.sketch), estimate.is_spread(floors)
  require estimate.allows_for(floors, patch, leg.to(), so_far),
    tracer.leads(leg.to(), place, cost - so_far)

  claim estimate.allows_for(floors, patch, place, cost)
}

proof fn supply_takes_leg(
  estimate: Estimate,
  prices: Prices,
  floors: Floors,
  state: State,
  before: Int,
  leg: Leg,
  kind: Str,
  price: Int,
) {
  spec sketch = estimate.sketch
  spec after = State { place: leg.to(), is_repaired: true }

  require estimate.is_spread(floors), has_floor(floors, state, before), state.place == leg.from()
  require sketch.has_supplies(prices.supplies),
    is_lowest(prices.supplies, kind, price),
    sketch.may_hop(kind, leg.hop)

  claim has_floor(floors, after, before + price + leg.hop.cost)
}

// `cheapest` is the path with the cheapest copy of each of its guesses.
pub proof fn repairs_pay_floor(
  estimate: Estimate,
  prices: Prices,
  tracer: Tracer,
  cheapest: [Int],
  patch: Patch,
  floors: Floors,
  place: Place,
  cost: Int,
) {
  spec lattice = estimate.lattice

  require identical(tracer.sketch, estimate.sketch), lattice.tokens.is_prefix_of(tracer.tokens)
  require estimate.skip_prices.are_for(lattice.tokens, prices),
    estimate.sketch.has_supplies(prices.supplies)
  require patch.path.size == cheapest.size,
    every at, token in patch.path {
      0 <= token < lattice.tokens.size
        and stands_for(lattice.tokens, cheapest[at], lattice.tokens[token])
    }

  require patch.is_right(lattice, tracer.tokens),
    every repair in patch.repairs { is_priced(prices, lattice, repair) }
  require estimate.arrives(cheapest, floors),
    estimate.is_spread(floors),
    tracer.gets_to(patch.leaves, place, cost)

  claim estimate.allows_for(floors, patch, place, cost)

  decreases patch.path.size + patch.repairs.size

  (shorter, earlier, fewer) =
    (but_last(patch.path), but_last(patch.repairs), but_last(patch.leaves))
  last = cheapest.last() else -1
  last_leg(tracer, patch.leaves, place, cost)
  last_token(estimate, cheapest, floors)
  unkept = Patch { path: shorter, repairs: patch.repairs, leaves: fewer }
  if patch.path.last() is some(token)
      and patch.leaves.last() == token
      and unkept.is_right(lattice, tracer.tokens) {
    prove every before: Floors {
      every leg: Leg {
        if estimate.arrives_from(before, cheapest, floors)
            and tracer.gets_by(leg, patch.leaves, place, cost) {
          estimate.allows_for(floors, patch, place, cost)
        }
      }
    } by {
      repairs_pay_floor(
        estimate,
        prices,
        tracer,
        but_last(cheapest),
        unkept,
        before,
        leg.from(),
        leg.before,
      )
      unfold estimate.crosses(before, last, floors)
      ends_leg(estimate, tracer, floors, patch, leg, place, cost)
    }

    return
  }

  if patch.repairs.size == 0 {
    first = State { place: Place { node: 0 } }
    follows_lead(
      floors, estimate.sketch.network.moves, first, estimate.sketch.shares.root, place, cost,
    )
  }

  repair = patch.repairs.last() else return
  if repair.fix is :skip(_) {
    unskipped = Patch { path: shorter, repairs: earlier, leaves: patch.leaves }
    prove estimate.skip_prices.price_of(last) == repair.price
    prove every before: Floors {
      if estimate.arrives_from(before, cheapest, floors) {
        estimate.allows_for(floors, patch, place, cost)
      }
    } by {
      repairs_pay_floor(
        estimate,
        prices,
        tracer,
        but_last(cheapest),
        unskipped,
        before,
        place,
        cost,
      )
      unfold estimate.crosses(before, last, floors)
    }

    return
  }

  unsupplied = Patch { path: patch.path, repairs: earlier, leaves: fewer, may_end_in_skip: false }
  prove every leg: Leg {
    if tracer.gets_by(leg, patch.leaves, place, cost) {
      estimate.allows_for(floors, patch, place, cost)
    }
  } by {
    repairs_pay_floor(
      estimate,
      prices,
      tracer,
      cheapest,
      unsupplied,
      floors,
      leg.from(),
      leg.before,
    )
    prove estimate.paid(patch) == estimate.paid(unsupplied) + repair.price
    supply_takes_leg(
      estimate,
      prices,
      floors,
      unsupplied.state(leg.from()),
      estimate.paid(unsupplied) + leg.before,
      leg,
      tracer.kind(patch.leaves[fewer.size]),
      repair.price,
    )
    ends_leg(estimate, tracer, floors, patch, leg, place, cost)
  }
}
