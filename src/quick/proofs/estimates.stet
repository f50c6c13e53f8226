// Why a path's floor is never more than a repaired reading of it costs. A tree's leaves can be
// followed through the sketch for no more than its rules cost, and each is a kept token or a
// supply.

import ../moves {
  Floors, Move, Place, Spot, State, covers, follows_lead, leads_by, has_floor, is_spread, is_under,
  leads_in_one,
}
import ../network { Chain, Gates }
import ../../prices { Prices }
import ../../promises {
  leaves, leaves_of_children, node_fits, rule_costs, rule_costs_of_children, token_costs,
}
import ../../readings { Node }
import ../../repair_promises { but_last, gives, is_lowest, is_priced }
import ../../repairs { Repair }
import ../../rules { Rule }
import ../sketch { Hop, Sketch, promotes_further }
import ../../tokens { Lattice, Token, stands_for }
import ../../proofs/rivals { are_skip_prices }

// A sketch, and the tokens that a tree's leaves refer to.
pub spec data Tracer { sketch: Sketch, tokens: List<Token> }

// Some leaves, and what following them costs.
spec data Trail { leaves: List<Int>, cost: Int }

// A trail's last hop, and its cost before that.
spec data Leg { hop: Hop, returns: List<Int>, before: Int }

spec fn Leg.from(self) -> Place { Place { node: @hop.across.from, returns: @returns } }
spec fn Leg.to(self) -> Place { Place { node: @hop.across.to, returns: @returns } }

spec fn Tracer.kind(self, leaf: Int) -> Str {
  if @tokens.get(leaf) is some(token) { token.kind } else { "" }
}

spec fn Tracer.leads(self, from: Place, to: Place, cost: Int) -> Bool {
  @sketch.network.moves.lead(from, to, cost)
}

spec fn Tracer.ends_with(self, leg: Leg, leaf: Int, place: Place, cost: Int) -> Bool {
  @sketch.may_hop(@kind(leaf), leg.hop)
    and @leads(leg.to(), place, cost - leg.before - leg.hop.cost)
}

spec data Trip { legs: List<Leg> }

spec fn Tracer.is_trip(self, trip: Trip, some_leaves: [Int], place: Place, cost: Int) -> Bool {
  decreases some_leaves.size

  leaf = some_leaves.last() else return @leads(Place { node: 0 }, place, cost)
  leg = trip.legs.last() else return false
  @ends_with(leg, leaf, place, cost)
    and @is_trip(Trip { legs: but_last(trip.legs) }, but_last(some_leaves), leg.from(), leg.before)
}

// These leaves lead from the first node to this one, at this cost or less.
pub spec fn Tracer.gets_to(self, some_leaves: [Int], place: Place, cost: Int) -> Bool {
  opaque

  any trip: Trip { @is_trip(trip, some_leaves, place, cost) }
}

spec fn Tracer.gets_by(self, leg: Leg, some_leaves: [Int], place: Place, cost: Int) -> Bool {
  some_leaves.last() is some(leaf)
    and @ends_with(leg, leaf, place, cost)
    and @gets_to(but_last(some_leaves), leg.from(), leg.before)
}

proof fn last_leg(tracer: Tracer, some_leaves: [Int], place: Place, cost: Int) {
  require tracer.gets_to(some_leaves, place, cost)
  claim if some_leaves.size == 0 {
    tracer.leads(Place { node: 0 }, place, cost)
  } else {
    any leg: Leg { tracer.gets_by(leg, some_leaves, place, cost) }
  }
}

proof fn no_legs(tracer: Tracer, place: Place, cost: Int) {
  require tracer.leads(Place { node: 0 }, place, cost)
  claim tracer.gets_to([], place, cost)

  prove tracer.is_trip(Trip { legs: [] }, [], place, cost)
}

proof fn one_more_leg(tracer: Tracer, leg: Leg, some_leaves: [Int], place: Place, cost: Int) {
  require tracer.gets_by(leg, some_leaves, place, cost)
  claim tracer.gets_to(some_leaves, place, cost)

  prove every trip: Trip {
    if tracer.is_trip(trip, but_last(some_leaves), leg.from(), leg.before) {
      tracer.gets_to(some_leaves, place, cost)
    }
  } by {
    prove tracer.is_trip(Trip { legs: trip.legs + [leg] }, some_leaves, place, cost)
  }
}

spec fn Tracer.reaches(self, trail: Trail, place: Place) -> Bool {
  @gets_to(trail.leaves, place, trail.cost)
}

// They lead from one node to the other, whatever came before, and leave the returns as they were.
spec fn Tracer.spans(self, from: Int, trail: Trail, to: Int) -> Bool {
  opaque

  every before: Trail {
    every place: Place { place.node != from or @goes_on(before, place, trail, to) }
  }
}

spec fn Tracer.goes_on(self, before: Trail, place: Place, trail: Trail, to: Int) -> Bool {
  not @reaches(before, place) or @reaches(before.then(trail), Place { ..place, node: to })
}

proof fn reaches_on(tracer: Tracer, before: Trail, from: Place, to: Place, cost: Int) {
  require tracer.reaches(before, from), tracer.leads(from, to, cost)
  claim tracer.reaches(before.plus(cost), to)
}

proof fn spans_step(tracer: Tracer, from: Int, to: Int, cost: Int) {
  require tracer.sketch.network.moves.has_step(from, to, cost) or (from == to and cost >= 0)
  claim tracer.spans(from, Trail { leaves: [], cost }, to)

  moves = tracer.sketch.network.moves
  prove every before: Trail {
    every place: Place {
      place.node != from or tracer.goes_on(before, place, Trail { leaves: [], cost }, to)
    }
  } by {
    if moves.has_step(from, to, cost) { leads_in_one(moves, place, to, cost) }
  }
}

proof fn spans_leaf(tracer: Tracer, leaf: Int, hop: Hop) {
  spec trail = Trail { leaves: [leaf], cost: hop.cost }

  require tracer.sketch.may_hop(tracer.kind(leaf), hop)

  claim tracer.spans(hop.across.from, trail, hop.across.to)

  prove every before: Trail {
    every place: Place {
      place.node != hop.across.from or tracer.goes_on(before, place, trail, hop.across.to)
    }
  } by {
    leg = Leg { hop, returns: place.returns, before: before.cost }
    one_more_leg(tracer, leg, before.leaves + [leaf], leg.to(), before.cost + hop.cost)
  }
}

spec fn Trail.then(self, next: Trail) -> Trail {
  Trail { leaves: @leaves + next.leaves, cost: @cost + next.cost }
}

spec fn Trail.plus(self, cost: Int) -> Trail { Trail { leaves: @leaves, cost: @cost + cost } }

proof fn spans_both(tracer: Tracer, from: Int, first: Trail, middle: Int, second: Trail, to: Int) {
  require tracer.spans(from, first, middle), tracer.spans(middle, second, to)
  claim tracer.spans(from, first.then(second), to)
}

// The trail is one leaf that's promoted to the symbol, or it spans each copy of the symbol's rules.
spec fn Tracer.is_phrase(self, symbol: Size, trail: Trail) -> Bool {
  opaque

  network = @sketch.network
  (trail.leaves.size == 1 and @sketch.promotes(@kind(trail.leaves[0]), symbol, trail.cost))
    or (network.heads.has(symbol) and every gates: Gates {
      if network.has_gates(symbol, gates) { @spans(gates.entry, trail, gates.exit) }
    })
}

proof fn spans_use(tracer: Tracer, symbol: Size, trail: Trail, across: Move) {
  spec network = tracer.sketch.network

  require tracer.is_phrase(symbol, trail), network.has_use(symbol, across)

  claim tracer.spans(across.from, trail.plus(across.cost), across.to)

  if trail.leaves.size == 1
      and tracer.sketch.promotes(tracer.kind(trail.leaves[0]), symbol, trail.cost) {
    spans_leaf(tracer, trail.leaves[0], Hop { symbol, across, cost: trail.cost + across.cost })
    return
  }

  prove every gates: Gates {
    if network.has_gates(symbol, gates) and network.has_links(across, gates) {
      tracer.spans(across.from, trail.plus(across.cost), across.to)
    }
  } by {
    prove every before: Trail {
      every place: Place {
        place.node != across.from
          or tracer.goes_on(before, place, trail.plus(across.cost), across.to)
      }
    } by {
      (into, out) = (
        Move { ..across, to: gates.entry, call: :neither },
        Move { from: gates.exit, to: across.to },
      )
      if network.has_calls(across, gates, :neither, :neither) {
        goes_through(tracer, before, place, into, trail, out)
      } else {
        goes_through(tracer, before, place, Move { ..into, call: :enters(across.to) }, trail, Move {
          ..out,
          call: :returns,
        })
      }
    }
  }
}

proof fn goes_through(
  tracer: Tracer,
  before: Trail,
  place: Place,
  into: Move,
  trail: Trail,
  out: Move,
) {
  spec network = tracer.sketch.network

  require tracer.reaches(before, place),
    place.node == into.from,
    tracer.spans(into.to, trail, out.from)
  require network.has_move(into),
    network.has_move(out),
    not into.is_repair,
    not out.is_repair,
    out.cost == 0
  require (into.call == :neither and out.call == :neither)
    or (into.call == :enters(out.to) and out.call == :returns)

  claim tracer.goes_on(before, place, trail.plus(into.cost), out.to)

  entry = place.after(into) else place
  (exit, end) = (Place { ..entry, node: out.from }, Place { ..place, node: out.to })
  leads_by(network.moves, place, into, entry, into.cost)
  leads_by(network.moves, exit, out, end, 0)
  reaches_on(tracer, before.plus(into.cost).then(trail), exit, end, 0)
}

spec fn Tracer.has_tree(self, rules: [Rule], tree: [Node]) -> Bool {
  @sketch.shares.fit_rules(rules)
    and (every rule in rules { @sketch.has_rule(rule) })
    and every each in 0..tree.size { node_fits(rules, @tokens, tree, each) }
}

spec fn Tracer.trail_of(self, rules: [Rule], tree: [Node], at: Int) -> Trail {
  share = if tree.get(at) is some(node) { @sketch.shares.of(node.symbol) } else { 0 }
  Trail { leaves: leaves(tree, at), cost: rule_costs(rules, tree, at) + share }
}

spec fn Tracer.trail_under(
  self,
  rules: [Rule],
  tree: [Node],
  parent: Int,
  children: [Int],
  body: [Text],
) -> Trail {
  Trail {
    leaves: leaves_of_children(tree, parent, children),
    cost: rule_costs_of_children(rules, tree, parent, children) + @sketch.shares.of_all(body),
  }
}

proof fn node_is_phrase(tracer: Tracer, rules: [Rule], tree: [Node], at: Int) {
  spec sketch = tracer.sketch

  require tracer.has_tree(rules, tree),
    0 <= at < tree.size,
    sketch.shares.by_symbol.has(tree[at].symbol)

  claim tracer.is_phrase(sketch.number(tree[at].symbol), tracer.trail_of(rules, tree, at))

  decreases (at + 1, 0)

  trail = tracer.trail_of(rules, tree, at)
  prove node_fits(rules, tracer.tokens, tree, at)
  if tree[at].source is :branch(index, children) {
    rule = rules[index]
    (body, rest) = (sketch.numbers(rule.body), sketch.shares.left_of(rule))
    under = tracer.trail_under(rules, tree, at, children, rule.body)
    if children.size == 1 and not sketch.network.heads.has(body[0]) {
      node_is_phrase(tracer, rules, tree, children[0])
      prove under == tracer.trail_of(rules, tree, children[0])
      promotes_further(sketch, tracer.kind(under.leaves[0]), rule, under.cost)
      return
    }

    prove every gates: Gates {
      if sketch.network.has_line(gates, body, rest) { tracer.spans(gates.entry, trail, gates.exit) }
    } by {
      if body.size == 0 and sketch.network.moves.has_step(gates.entry, gates.exit, rest) {
        spans_step(tracer, gates.entry, gates.exit, rest)
      }

      prove every chain: Chain {
        if sketch.network.is_chain(chain, gates.entry, body, gates.exit) and chain.cost() <= rest {
          tracer.spans(gates.entry, trail, gates.exit)
        }
      } by {
        spare = Trail { leaves: [], cost: rest - chain.cost() }
        children_span(tracer, rules, tree, at, children, rule.body, chain, gates.entry, gates.exit)
        spans_both(tracer, gates.entry, under.plus(chain.cost()), gates.exit, spare, gates.exit)
      }
    }
  }
}

proof fn children_span(
  tracer: Tracer,
  rules: [Rule],
  tree: [Node],
  parent: Int,
  children: [Int],
  body: [Text],
  chain: Chain,
  from: Int,
  to: Int,
) {
  spec sketch = tracer.sketch

  require tracer.has_tree(rules, tree), 0 <= parent < tree.size, body.size == children.size
  require every place, child in children {
    0 <= child < parent
      and tree[child].symbol == body[place]
      and sketch.shares.by_symbol.has(body[place])
  }

  require sketch.network.is_chain(chain, from, sketch.numbers(body), to)

  claim tracer.spans(
    from,
    tracer.trail_under(rules, tree, parent, children, body).plus(chain.cost()),
    to,
  )

  decreases (parent, children.size)

  if children.size == 0 { return }

  (last, across) = (children[children.size - 1], chain.moves[children.size - 1])
  shorter = Chain { moves: but_last(chain.moves) }
  first =
    tracer.trail_under(rules, tree, parent, but_last(children), but_last(body)).plus(shorter.cost())
  second = tracer.trail_of(rules, tree, last)
  children_span(
    tracer,
    rules,
    tree,
    parent,
    but_last(children),
    but_last(body),
    shorter,
    from,
    across.from,
  )
  node_is_phrase(tracer, rules, tree, last)
  spans_use(tracer, sketch.number(tree[last].symbol), second, across)
  spans_both(tracer, from, first, across.from, second.plus(across.cost), to)
}

pub proof fn tree_gets_through(tracer: Tracer, start: Str, rules: [Rule], tree: [Node]) {
  spec sketch = tracer.sketch
  spec root = tree.size - 1

  require sketch.has_rules(start, rules), tree.size > 0, tree[root].symbol == start
  require every each in 0..tree.size { node_fits(rules, tracer.tokens, tree, each) }

  claim tracer.gets_to(
    leaves(tree, root),
    Place { node: sketch.network.last },
    rule_costs(rules, tree, root) - sketch.shares.root,
  )

  trail = tracer.trail_of(rules, tree, root)
  node_is_phrase(tracer, rules, tree, root)
  spans_use(tracer, sketch.number(start), trail, Move { from: 0, to: sketch.network.last })
  no_legs(tracer, Place { node: 0 }, 0)
}

// `prices` has the price of skipping each token.
pub spec data Estimate { sketch: Sketch, lattice: Lattice, prices: List<Int?> }

// The later floors allow for keeping the token and for skipping it.
pub spec fn Estimate.crosses(self, before: Floors, at: Int, after: Floors) -> Bool {
  opaque

  token = @lattice.tokens.get(at) else return false
  every spot, floor in before {
    (every hop: Hop {
      if @sketch.may_hop(token.kind, hop) and hop.across.from == spot.node {
        covers(after, Spot { ..spot, node: hop.across.to }, floor + token.cost + hop.cost)
      }
    })
      and if @prices.get(at) is some(some(price)) {
        covers(after, Spot { node: spot.node, is_repaired: true }, floor + token.cost + price)
      } else {
        true
      }
  }
}

// The floors before each token of a path.
spec data Stages { floors: List<Floors> }

spec fn Estimate.are_stages(self, stages: Stages, path: [Int], floors: Floors) -> Bool {
  decreases path.size

  token = path.last() else return @starts(floors)
  before = stages.floors.last() else return false
  @crosses(before, token, floors)
    and @is_spread(before)
    and @are_stages(Stages { floors: but_last(stages.floors) }, but_last(path), before)
}

pub spec fn Estimate.starts(self, floors: Floors) -> Bool {
  covers(floors, Spot { node: 0 }, @sketch.shares.root)
}

// Once they're spread, these are floors for the end of the path.
pub spec fn Estimate.arrives(self, path: [Int], floors: Floors) -> Bool {
  opaque

  any stages: Stages { @are_stages(stages, path, floors) }
}

pub spec fn Estimate.arrives_from(self, before: Floors, path: [Int], floors: Floors) -> Bool {
  path.last() is some(token)
    and @crosses(before, token, floors)
    and @is_spread(before)
    and @arrives(but_last(path), before)
}

proof fn last_token(estimate: Estimate, path: [Int], floors: Floors) {
  require estimate.arrives(path, floors)
  claim if path.size == 0 {
    estimate.starts(floors)
  } else {
    any before: Floors { estimate.arrives_from(before, path, floors) }
  }
}

pub proof fn arrives_at_once(estimate: Estimate, floors: Floors) {
  require estimate.starts(floors)
  claim estimate.arrives([], floors)

  prove estimate.are_stages(Stages { floors: [] }, [], floors)
}

pub proof fn arrives_later(
  estimate: Estimate,
  path: [Int],
  before: Floors,
  token: Int,
  floors: Floors,
) {
  require estimate.arrives(path, before),
    estimate.is_spread(before),
    estimate.crosses(before, token, floors)
  claim estimate.arrives(path + [token], floors)

  prove every stages: Stages {
    if estimate.are_stages(stages, path, before) { estimate.arrives(path + [token], floors) }
  } by {
    prove estimate.are_stages(Stages { floors: stages.floors + [before] }, path + [token], floors)
  }
}

pub proof fn arrives_lower(estimate: Estimate, path: [Int], floors: Floors, lowered: Floors) {
  require estimate.arrives(path, floors), is_under(lowered, floors)
  claim estimate.arrives(path, lowered)

  last_token(estimate, path, floors)
  token = path.last() else return
  prove every before: Floors {
    if estimate.arrives_from(before, path, floors) { estimate.arrives(path, lowered) }
  } by {
    unfold estimate.crosses(before, token, floors)
    arrives_later(estimate, but_last(path), before, token, lowered)
  }
}

pub spec fn Estimate.is_spread(self, floors: Floors) -> Bool {
  is_spread(floors, @sketch.network.moves)
}

// A path, and the leaves that some repairs make of it.
pub spec data Patch {
  path: List<Int>,
  repairs: List<Repair>,
  leaves: List<Int>,
  may_end_in_skip: Bool = true,
}

spec fn Patch.is_right(self, lattice: Lattice, tokens: [Token]) -> Bool {
  gives(lattice, tokens, @path, @repairs, @leaves, @may_end_in_skip)
}

spec fn Patch.state(self, place: Place) -> State { State { place, is_repaired: @repairs.size > 0 } }

spec fn Estimate.paid(self, patch: Patch) -> Int {
  @sketch.shares.root
    + token_costs(@lattice.tokens, patch.path)
    + patch.repairs.sum(repair => repair.price)
}

pub spec fn Estimate.allows_for(
  self,
  floors: Floors,
  patch: Patch,
  place: Place,
  cost: Int,
) -> Bool {
  has_floor(floors, patch.state(place), @paid(patch) + cost)
}

proof fn ends_leg(
  estimate: Estimate,
  tracer: Tracer,
  floors: Floors,
  patch: Patch,
  leg: Leg,
  place: Place,
  cost: Int,
) {
  spec so_far = leg.before + leg.hop.cost

  require identical(tracer.sketch, estimate.sketch), estimate.is_spread(floors)
  require estimate.allows_for(floors, patch, leg.to(), so_far),
    tracer.leads(leg.to(), place, cost - so_far)

  claim estimate.allows_for(floors, patch, place, cost)
}

proof fn supply_takes_leg(
  estimate: Estimate,
  prices: Prices,
  floors: Floors,
  state: State,
  before: Int,
  leg: Leg,
  kind: Str,
  price: Int,
) {
  spec sketch = estimate.sketch
  spec after = State { place: leg.to(), is_repaired: true }

  require estimate.is_spread(floors), has_floor(floors, state, before), state.place == leg.from()
  require sketch.has_supplies(prices.supplies),
    is_lowest(prices.supplies, kind, price),
    sketch.may_hop(kind, leg.hop)

  claim has_floor(floors, after, before + price + leg.hop.cost)

  prove every move: Move {
    if sketch.network.has_move(move) and leg.hop.is_made_by(move, price, true) {
      has_floor(floors, after, before + price + leg.hop.cost)
    }
  }
}

// `cheapest` is the path with the cheapest copy of each of its guesses.
pub proof fn repairs_pay_floor(
  estimate: Estimate,
  prices: Prices,
  tracer: Tracer,
  cheapest: [Int],
  patch: Patch,
  floors: Floors,
  place: Place,
  cost: Int,
) {
  spec lattice = estimate.lattice

  require identical(tracer.sketch, estimate.sketch), lattice.tokens.is_prefix_of(tracer.tokens)
  require are_skip_prices(estimate.prices, lattice.tokens, prices),
    estimate.sketch.has_supplies(prices.supplies)
  require patch.path.size == cheapest.size,
    every at, token in patch.path {
      0 <= token < lattice.tokens.size
        and stands_for(lattice.tokens, cheapest[at], lattice.tokens[token])
    }

  require patch.is_right(lattice, tracer.tokens),
    every repair in patch.repairs { is_priced(prices, lattice, repair) }
  require estimate.arrives(cheapest, floors),
    estimate.is_spread(floors),
    tracer.gets_to(patch.leaves, place, cost)

  claim estimate.allows_for(floors, patch, place, cost)

  decreases patch.path.size + patch.repairs.size

  (shorter, earlier, fewer) =
    (but_last(patch.path), but_last(patch.repairs), but_last(patch.leaves))
  last = cheapest.last() else -1
  last_leg(tracer, patch.leaves, place, cost)
  last_token(estimate, cheapest, floors)
  unkept = Patch { path: shorter, repairs: patch.repairs, leaves: fewer }
  if patch.path.last() is some(token)
      and patch.leaves.last() == token
      and unkept.is_right(lattice, tracer.tokens) {
    prove every before: Floors {
      every leg: Leg {
        if estimate.arrives_from(before, cheapest, floors)
            and tracer.gets_by(leg, patch.leaves, place, cost) {
          estimate.allows_for(floors, patch, place, cost)
        }
      }
    } by {
      repairs_pay_floor(
        estimate,
        prices,
        tracer,
        but_last(cheapest),
        unkept,
        before,
        leg.from(),
        leg.before,
      )
      unfold estimate.crosses(before, last, floors)
      ends_leg(estimate, tracer, floors, patch, leg, place, cost)
    }

    return
  }

  if patch.repairs.size == 0 {
    first = State { place: Place { node: 0 } }
    follows_lead(
      floors, estimate.sketch.network.moves, first, estimate.sketch.shares.root, place, cost,
    )
  }

  repair = patch.repairs.last() else return
  if repair.fix is :skip(_) {
    unskipped = Patch { path: shorter, repairs: earlier, leaves: patch.leaves }
    prove estimate.prices.get(last) is some(some(price)) and price == repair.price
    prove every before: Floors {
      if estimate.arrives_from(before, cheapest, floors) {
        estimate.allows_for(floors, patch, place, cost)
      }
    } by {
      repairs_pay_floor(
        estimate,
        prices,
        tracer,
        but_last(cheapest),
        unskipped,
        before,
        place,
        cost,
      )
      unfold estimate.crosses(before, last, floors)
    }

    return
  }

  unsupplied = Patch { path: patch.path, repairs: earlier, leaves: fewer, may_end_in_skip: false }
  prove every leg: Leg {
    if tracer.gets_by(leg, patch.leaves, place, cost) {
      estimate.allows_for(floors, patch, place, cost)
    }
  } by {
    repairs_pay_floor(
      estimate,
      prices,
      tracer,
      cheapest,
      unsupplied,
      floors,
      leg.from(),
      leg.before,
    )
    prove estimate.paid(patch) == estimate.paid(unsupplied) + repair.price
    supply_takes_leg(
      estimate,
      prices,
      floors,
      unsupplied.state(leg.from()),
      estimate.paid(unsupplied) + leg.before,
      leg,
      tracer.kind(patch.leaves[fewer.size]),
      repair.price,
    )
    ends_leg(estimate, tracer, floors, patch, leg, place, cost)
  }
}
