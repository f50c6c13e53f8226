// Why checking along each reading covers every path. A path is either a reading's, or has a first
// token at which it leaves them all, and the floor was checked there.

part of floors

spec fn Floor.bound(self) -> Bound { Bound { least: exact(@least), repaired: exact(@repaired) } }

spec fn exact(cost: i128?) -> Int? {
  if cost is some(number) { number } else { none }
}

spec fn are_token_floors(estimate: Estimate, by_token: [Floor]) -> Bool {
  by_token.size == estimate.lattice.tokens.size
    and every at, floor in by_token { floor.bound() == estimate.across(at) }
}

// No way to the end that starts with this edge is under its column's floor.
spec fn has_followed(rest: [Floor], by_token: [Floor], edge: Edge) -> Bool {
  rest.get(edge.from) is some(from)
    and by_token.get(edge.token) is some(across)
    and rest.get(edge.to) is some(to)
    and from.bound().is_under(across.bound().then(to.bound()))
}

spec fn are_floors_to_end(rest: [Floor], columns: Columns, by_token: [Floor]) -> Bool {
  rest.size == columns.arriving.size
    and rest[rest.size - 1].least == 0
    and every edge in columns.edges { has_followed(rest, by_token, edge) }
}

// A reading starts with these tokens, or no repaired path that does can cost less than `dearest`.
spec fn Floors.settle(
  self,
  readings: [RepairedReading],
  dearest: Int,
  prefix: [Int],
  column: Int,
) -> Bool {
  (any reading in readings { prefix.is_prefix_of(reading.path) })
    or (@rest.get(column) is some(rest)
      and is_at_most(dearest, @estimate.along(prefix).then(rest.bound()).repaired))
}

spec fn Floors.settle_turns(self, readings: [RepairedReading], prefix: [Int]) -> Bool {
  Estimate { lattice, columns, .. } = @estimate
  every edge in columns.edges {
    if start_of(lattice, edge.token) == end_of_path(lattice, prefix) {
      @settle(readings, last_cost(readings), prefix + [edge.token], edge.to)
    }
  }
}

spec fn last_cost(readings: [RepairedReading]) -> Int { readings.last()?.cost else 0 }

spec fn Floors.hold_for(self, readings: [RepairedReading], reading: RepairedReading) -> Bool {
  is_at_most(reading.cost, @estimate.along(reading.path).repaired)
    and every at in 0..reading.path.size { @settle_turns(readings, reading.path[..at]) }
}

spec fn Floors.hold(self, estimate: Estimate, readings: [RepairedReading]) -> Bool {
  identical(@estimate, estimate) and every reading in readings { @hold_for(readings, reading) }
}

pub spec fn have_floors(estimate: Estimate, readings: [RepairedReading]) -> Bool {
  opaque

  any floors: Floors { floors.hold(estimate, readings) }
}

proof fn settles_prefix(floors: Floors, readings: [RepairedReading], route: [Int]) {
  spec estimate = floors.estimate
  spec lattice = estimate.lattice
  spec columns = estimate.columns

  require columns.is_for(lattice), floors.hold(estimate, readings)
  require readings.size > 0, every reading in readings { is_unbroken(lattice, reading.path) }
  require is_route(columns, route), from_of(columns, route) == 0

  claim floors.settle(readings, last_cost(readings), path_of(columns, route), to_of(columns, route))

  decreases route.size

  if route.size == 0 { return }

  edge = columns.edges[route[route.size - 1]]
  prefix = path_of(columns, but_last(route))
  settles_prefix(floors, readings, but_last(route))
  prove path_of(columns, route) == prefix + [edge.token]
  prove to_of(columns, but_last(route)) == edge.from
  prove start_of(lattice, edge.token) == end_of_path(lattice, prefix) < lattice.end
  if not any reading in readings { prefix.is_prefix_of(reading.path) } {
    prove has_followed(floors.rest, floors.by_token, edge)
    prove estimate.along(prefix + [edge.token])
      == estimate.along(prefix).then(estimate.across(edge.token))
  }
}

// No repair of this path can beat the last reading, or else the reading that has the path.
pub spec fn is_covered(estimate: Estimate, readings: [RepairedReading], path: [Int]) -> Bool {
  floor = estimate.along(path).repaired
  is_at_most(last_cost(readings), floor)
    or any reading in readings { reading.path == path and is_at_most(reading.cost, floor) }
}

pub proof fn covers_route(estimate: Estimate, readings: [RepairedReading], route: [Int]) {
  spec lattice = estimate.lattice
  spec columns = estimate.columns

  require runs_forward(lattice), columns.is_for(lattice), have_floors(estimate, readings)
  require readings.size > 0, every reading in readings { is_unbroken(lattice, reading.path) }
  require is_route(columns, route),
    from_of(columns, route) == 0,
    to_of(columns, route) == columns.arriving.size - 1

  spec path = path_of(columns, route)
  claim is_covered(estimate, readings, path)

  prove end_of_path(lattice, path) == lattice.end
  prove every reading in readings {
    if path.is_prefix_of(reading.path) { reading.path == path }
  } by {
    unbroken_path_rises(lattice, reading.path)
  }

  prove every floors: Floors {
    if floors.hold(estimate, readings) { is_covered(estimate, readings, path) }
  } by {
    settles_prefix(floors, readings, route)
  }
}
