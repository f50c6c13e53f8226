// Why the quick answer leaves out no cheaper repair. A repaired rival costs at least its path's
// floor, and no floor beats the plain readings.

import ../../prices { PriceList, Prices }
import ../../promises { is_unbroken, rule_costs, runs_forward }
import ../../proofs/clean { answers, are_best }
import ../../proofs/routes { has_route, path_of, route_is_walk, route_of, unbroken_path_rises }
import ../../repair_promises { end_of_path, is_allowed, total_cost }
import ../../repairs { Mending, RepairedReading }
import ../../rules { Rule }
import ../../tokens { Columns, stands_for }
import ../floors { costs_at_least, have_floors }
import ../moves { Floors, Place }
import ./estimates { Estimate, Patch, repairs_pay_floor }
import ./trails { Tracer, tree_gets_through }

pub proof fn floors_leave_nothing_out(
  start: Str,
  rules: [Rule],
  prices: Prices,
  list: PriceList,
  estimate: Estimate,
  columns: Columns,
  readings: [RepairedReading],
) {
  spec lattice = estimate.lattice

  require list.is_for(prices), estimate.sketch.is_for(start, rules, list.supplies)
  require runs_forward(lattice), columns.is_for(lattice)
  require estimate.skip_prices.are_for(lattice.tokens, prices),
    have_floors(estimate, columns, readings)
  require every reading in readings {
    is_unbroken(lattice, reading.path) and reading.cost <= readings[readings.size - 1].cost
  }

  require are_best(start, rules, Prices {}, lattice, readings)

  claim are_best(start, rules, prices, lattice, readings)

  if readings.size == 0 { return }
  unfold have_floors(estimate, columns, readings)
  prove every rival: Mending {
    if is_allowed(start, rules, prices, lattice, rival) and rival.repairs.size > 0 {
      answers(rules, lattice, readings, rival)
    }
  } by {
    path = rival.path
    route = route_of(columns, lattice.tokens, path)
    cheapest = path_of(columns, route)
    has_route(lattice, columns, path)
    route_is_walk(columns, route)
    prove end_of_path(lattice, cheapest) == lattice.end
    prove every reading in readings {
      if cheapest.is_prefix_of(reading.path) { reading.path == cheapest }
    } by {
      unbroken_path_rises(lattice, reading.path)
    }

    prove every cost: Int {
      if costs_at_least(estimate, cheapest, cost) { cost <= total_cost(rules, lattice, rival) }
    } by {
      rival_pays_floor(start, rules, prices, estimate, rival, cheapest, cost)
    }
  }
}

proof fn rival_pays_floor(
  start: Str,
  rules: [Rule],
  prices: Prices,
  estimate: Estimate,
  rival: Mending,
  cheapest: [Int],
  floor: Int,
) {
  spec lattice = estimate.lattice
  spec sketch = estimate.sketch

  require sketch.has_rules(start, rules), sketch.has_supplies(prices.supplies)
  require estimate.skip_prices.are_for(lattice.tokens, prices)
  require is_allowed(start, rules, prices, lattice, rival), rival.repairs.size > 0
  require rival.path.size == cheapest.size,
    every at, token in rival.path {
      stands_for(lattice.tokens, cheapest[at], lattice.tokens[token])
    }

  require costs_at_least(estimate, cheapest, floor)

  claim floor <= total_cost(rules, lattice, rival)

  tree = rival.mended.tree
  tracer = Tracer { sketch, tokens: rival.tokens }
  patch = Patch { path: rival.path, repairs: rival.repairs, leaves: rival.mended.path }
  cost = rule_costs(rules, tree, tree.size - 1) - sketch.shares.root
  tree_gets_through(tracer, start, rules, tree)
  prove every floors: Floors {
    if estimate.arrives(cheapest, floors) and estimate.is_spread(floors) {
      estimate.allows_for(floors, patch, Place { node: sketch.network.last }, cost)
    }
  } by {
    repairs_pay_floor(
      estimate,
      prices,
      tracer,
      cheapest,
      patch,
      floors,
      Place { node: sketch.network.last },
      cost,
    )
  }
}
