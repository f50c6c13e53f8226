// Why a sketch allows every tree, and charges none of them more. A tree's leaves can be followed
// through the sketch for no more than its rules cost.

import ../../lists { but_last }
import ../../promises { leaves, leaves_of_children, node_fits, rule_costs, rule_costs_of_children }
import ../../readings { Node }
import ../../rules { Rule }
import ../../tokens { Token }
import ../moves { Move, Place, leads_by, leads_in_one }
import ../network { Gates, Passage }
import ../sketch { Hop, Sketch, promotes_further }

// A sketch, and the tokens that a tree's leaves refer to.
pub spec data Tracer { sketch: Sketch, tokens: List<Token> }

// Some leaves, and what following them costs.
spec data Trail { leaves: List<Int>, cost: Int }

// A trail's last hop, and its cost before that.
pub spec data Leg { hop: Hop, returns: List<Int>, before: Int }

pub spec fn Leg.from(self) -> Place { Place { node: @hop.across.from, returns: @returns } }
pub spec fn Leg.to(self) -> Place { Place { node: @hop.across.to, returns: @returns } }

pub spec fn Tracer.kind(self, leaf: Int) -> Str {
  if @tokens.get(leaf) is some(token) { token.kind } else { "" }
}

pub spec fn Tracer.leads(self, from: Place, to: Place, cost: Int) -> Bool {
  @sketch.network.moves.lead(from, to, cost)
}

spec fn Tracer.ends_with(self, leg: Leg, leaf: Int, place: Place, cost: Int) -> Bool {
  @sketch.may_hop(@kind(leaf), leg.hop)
    and @leads(leg.to(), place, cost - leg.before - leg.hop.cost)
}

spec data Trip { legs: List<Leg> }

spec fn Tracer.is_trip(self, trip: Trip, some_leaves: [Int], place: Place, cost: Int) -> Bool {
  decreases some_leaves.size

  leaf = some_leaves.last() else return @leads(Place { node: 0 }, place, cost)
  leg = trip.legs.last() else return false
  @ends_with(leg, leaf, place, cost)
    and @is_trip(Trip { legs: but_last(trip.legs) }, but_last(some_leaves), leg.from(), leg.before)
}

// These leaves lead from the first node to this one, at this cost or less.
pub spec fn Tracer.gets_to(self, some_leaves: [Int], place: Place, cost: Int) -> Bool {
  opaque

  any trip: Trip { @is_trip(trip, some_leaves, place, cost) }
}

pub spec fn Tracer.gets_by(self, leg: Leg, some_leaves: [Int], place: Place, cost: Int) -> Bool {
  some_leaves.last() is some(leaf)
    and @ends_with(leg, leaf, place, cost)
    and @gets_to(but_last(some_leaves), leg.from(), leg.before)
}

pub proof fn last_leg(tracer: Tracer, some_leaves: [Int], place: Place, cost: Int) {
  require tracer.gets_to(some_leaves, place, cost)
  claim if some_leaves.size == 0 {
    tracer.leads(Place { node: 0 }, place, cost)
  } else {
    any leg: Leg { tracer.gets_by(leg, some_leaves, place, cost) }
  }
}

proof fn no_legs(tracer: Tracer, place: Place, cost: Int) {
  require tracer.leads(Place { node: 0 }, place, cost)
  claim tracer.gets_to([], place, cost)

  prove tracer.is_trip(Trip { legs: [] }, [], place, cost)
}

proof fn one_more_leg(tracer: Tracer, leg: Leg, some_leaves: [Int], place: Place, cost: Int) {
  require tracer.gets_by(leg, some_leaves, place, cost)
  claim tracer.gets_to(some_leaves, place, cost)

  prove every trip: Trip {
    if tracer.is_trip(trip, but_last(some_leaves), leg.from(), leg.before) {
      tracer.gets_to(some_leaves, place, cost)
    }
  } by {
    prove tracer.is_trip(Trip { legs: trip.legs + [leg] }, some_leaves, place, cost)
  }
}

spec fn Tracer.reaches(self, trail: Trail, place: Place) -> Bool {
  @gets_to(trail.leaves, place, trail.cost)
}

// They lead from one node to the other, whatever came before, and leave the returns as they were.
spec fn Tracer.spans(self, from: Int, trail: Trail, to: Int) -> Bool {
  opaque

  every before: Trail {
    every place: Place { place.node != from or @goes_on(before, place, trail, to) }
  }
}

spec fn Tracer.goes_on(self, before: Trail, place: Place, trail: Trail, to: Int) -> Bool {
  not @reaches(before, place) or @reaches(before.then(trail), Place { ..place, node: to })
}

proof fn reaches_on(tracer: Tracer, before: Trail, from: Place, to: Place, cost: Int) {
  require tracer.reaches(before, from), tracer.leads(from, to, cost)
  claim tracer.reaches(before.plus(cost), to)
}

proof fn spans_step(tracer: Tracer, from: Int, to: Int, cost: Int) {
  require tracer.sketch.network.moves.has_step(from, to, cost) or (from == to and cost >= 0)
  claim tracer.spans(from, Trail { leaves: [], cost }, to)

  moves = tracer.sketch.network.moves
  prove every before: Trail {
    every place: Place {
      place.node != from or tracer.goes_on(before, place, Trail { leaves: [], cost }, to)
    }
  } by {
    if moves.has_step(from, to, cost) { leads_in_one(moves, place, to, cost) }
  }
}

proof fn spans_leaf(tracer: Tracer, leaf: Int, hop: Hop) {
  spec trail = Trail { leaves: [leaf], cost: hop.cost }

  require tracer.sketch.may_hop(tracer.kind(leaf), hop)

  claim tracer.spans(hop.across.from, trail, hop.across.to)

  prove every before: Trail {
    every place: Place {
      place.node != hop.across.from or tracer.goes_on(before, place, trail, hop.across.to)
    }
  } by {
    leg = Leg { hop, returns: place.returns, before: before.cost }
    one_more_leg(tracer, leg, before.leaves + [leaf], leg.to(), before.cost + hop.cost)
  }
}

spec fn Trail.then(self, next: Trail) -> Trail {
  Trail { leaves: @leaves + next.leaves, cost: @cost + next.cost }
}

spec fn Trail.plus(self, cost: Int) -> Trail { Trail { leaves: @leaves, cost: @cost + cost } }

proof fn spans_both(tracer: Tracer, from: Int, first: Trail, middle: Int, second: Trail, to: Int) {
  require tracer.spans(from, first, middle), tracer.spans(middle, second, to)
  claim tracer.spans(from, first.then(second), to)
}

// The trail is one leaf that's promoted to the symbol, or it spans each copy of the symbol's rules.
spec fn Tracer.is_phrase(self, symbol: Size, trail: Trail) -> Bool {
  opaque

  network = @sketch.network
  (trail.leaves.size == 1 and @sketch.promotes(@kind(trail.leaves[0]), symbol, trail.cost))
    or (network.heads.has(symbol) and every gates: Gates {
      if network.has_gates(symbol, gates) { @spans(gates.entry, trail, gates.exit) }
    })
}

proof fn spans_use(tracer: Tracer, symbol: Size, trail: Trail, across: Move) {
  spec network = tracer.sketch.network

  require tracer.is_phrase(symbol, trail), network.has_use(symbol, across)

  claim tracer.spans(across.from, trail.plus(across.cost), across.to)

  if trail.leaves.size == 1
      and tracer.sketch.promotes(tracer.kind(trail.leaves[0]), symbol, trail.cost) {
    spans_leaf(tracer, trail.leaves[0], Hop { symbol, across, cost: trail.cost + across.cost })
    return
  }

  prove every gates: Gates {
    if network.has_gates(symbol, gates) and network.has_links(across, gates) {
      tracer.spans(across.from, trail.plus(across.cost), across.to)
    }
  } by {
    prove every before: Trail {
      every place: Place {
        place.node != across.from
          or tracer.goes_on(before, place, trail.plus(across.cost), across.to)
      }
    } by {
      (into, out) = (
        Move { ..across, to: gates.entry, call: :neither },
        Move { from: gates.exit, to: across.to },
      )
      if network.has_calls(across, gates, :neither, :neither) {
        goes_through(tracer, before, place, into, trail, out)
      } else {
        goes_through(tracer, before, place, Move { ..into, call: :enters(across.to) }, trail, Move {
          ..out,
          call: :returns,
        })
      }
    }
  }
}

proof fn goes_through(
  tracer: Tracer,
  before: Trail,
  place: Place,
  into: Move,
  trail: Trail,
  out: Move,
) {
  spec network = tracer.sketch.network

  require tracer.reaches(before, place),
    place.node == into.from,
    tracer.spans(into.to, trail, out.from)
  require network.has_move(into),
    network.has_move(out),
    not into.is_repair,
    not out.is_repair,
    out.cost == 0
  require (into.call == :neither and out.call == :neither)
    or (into.call == :enters(out.to) and out.call == :returns)

  claim tracer.goes_on(before, place, trail.plus(into.cost), out.to)

  entry = place.after(into) else place
  (exit, end) = (Place { ..entry, node: out.from }, Place { ..place, node: out.to })
  leads_by(network.moves, place, into, entry, into.cost)
  leads_by(network.moves, exit, out, end, 0)
  reaches_on(tracer, before.plus(into.cost).then(trail), exit, end, 0)
}

spec fn Tracer.has_tree(self, rules: [Rule], tree: [Node]) -> Bool {
  @sketch.shares.fit_rules(rules)
    and (every rule in rules { @sketch.has_rule(rule) })
    and every each in 0..tree.size { node_fits(rules, @tokens, tree, each) }
}

spec fn Tracer.trail_of(self, rules: [Rule], tree: [Node], at: Int) -> Trail {
  share = if tree.get(at) is some(node) { @sketch.shares.of(node.symbol) } else { 0 }
  Trail { leaves: leaves(tree, at), cost: rule_costs(rules, tree, at) + share }
}

spec fn Tracer.trail_under(
  self,
  rules: [Rule],
  tree: [Node],
  parent: Int,
  children: [Int],
  body: [Text],
) -> Trail {
  Trail {
    leaves: leaves_of_children(tree, parent, children),
    cost: rule_costs_of_children(rules, tree, parent, children) + @sketch.shares.of_all(body),
  }
}

proof fn node_is_phrase(tracer: Tracer, rules: [Rule], tree: [Node], at: Int) {
  spec sketch = tracer.sketch

  require tracer.has_tree(rules, tree),
    0 <= at < tree.size,
    sketch.shares.by_symbol.has(tree[at].symbol)

  claim tracer.is_phrase(sketch.number(tree[at].symbol), tracer.trail_of(rules, tree, at))

  decreases (at + 1, 0)

  trail = tracer.trail_of(rules, tree, at)
  prove node_fits(rules, tracer.tokens, tree, at)
  if tree[at].source is :branch(index, children) {
    rule = rules[index]
    (body, rest) = (sketch.numbers(rule.body), sketch.shares.left_of(rule))
    under = tracer.trail_under(rules, tree, at, children, rule.body)
    if children.size == 1 and not sketch.network.heads.has(body[0]) {
      node_is_phrase(tracer, rules, tree, children[0])
      promotes_further(sketch, tracer.kind(under.leaves[0]), rule, under.cost)
      return
    }

    prove every gates: Gates {
      if sketch.network.has_line(gates, body, rest) { tracer.spans(gates.entry, trail, gates.exit) }
    } by {
      if body.size == 0 and sketch.network.moves.has_step(gates.entry, gates.exit, rest) {
        spans_step(tracer, gates.entry, gates.exit, rest)
      }

      prove every passage: Passage {
        if sketch.network.is_passage(passage, gates.entry, body, gates.exit)
            and passage.cost() <= rest {
          tracer.spans(gates.entry, trail, gates.exit)
        }
      } by {
        spare = Trail { leaves: [], cost: rest - passage.cost() }
        children_span(
          tracer, rules, tree, at, children, rule.body, passage, gates.entry, gates.exit,
        )
        spans_both(tracer, gates.entry, under.plus(passage.cost()), gates.exit, spare, gates.exit)
      }
    }
  }
}

proof fn children_span(
  tracer: Tracer,
  rules: [Rule],
  tree: [Node],
  parent: Int,
  children: [Int],
  body: [Text],
  passage: Passage,
  from: Int,
  to: Int,
) {
  spec sketch = tracer.sketch

  require tracer.has_tree(rules, tree), 0 <= parent < tree.size, body.size == children.size
  require every place, child in children {
    0 <= child < parent
      and tree[child].symbol == body[place]
      and sketch.shares.by_symbol.has(body[place])
  }

  require sketch.network.is_passage(passage, from, sketch.numbers(body), to)

  claim tracer.spans(
    from,
    tracer.trail_under(rules, tree, parent, children, body).plus(passage.cost()),
    to,
  )

  decreases (parent, children.size)

  if children.size == 0 { return }

  (last, across) = (children[children.size - 1], passage.moves[children.size - 1])
  shorter = Passage { moves: but_last(passage.moves) }
  first =
    tracer.trail_under(rules, tree, parent, but_last(children), but_last(body)).plus(shorter.cost())
  second = tracer.trail_of(rules, tree, last)
  children_span(
    tracer,
    rules,
    tree,
    parent,
    but_last(children),
    but_last(body),
    shorter,
    from,
    across.from,
  )
  node_is_phrase(tracer, rules, tree, last)
  spans_use(tracer, sketch.number(tree[last].symbol), second, across)
  spans_both(tracer, from, first, across.from, second.plus(across.cost), to)
}

pub proof fn tree_gets_through(tracer: Tracer, start: Str, rules: [Rule], tree: [Node]) {
  spec sketch = tracer.sketch
  spec root = tree.size - 1

  require sketch.has_rules(start, rules), tree.size > 0, tree[root].symbol == start
  require every each in 0..tree.size { node_fits(rules, tracer.tokens, tree, each) }

  claim tracer.gets_to(
    leaves(tree, root),
    Place { node: sketch.network.last },
    rule_costs(rules, tree, root) - sketch.shares.root,
  )

  trail = tracer.trail_of(rules, tree, root)
  node_is_phrase(tracer, rules, tree, root)
  spans_use(tracer, sketch.number(start), trail, Move { from: 0, to: sketch.network.last })
  no_legs(tracer, Place { node: 0 }, 0)
}
