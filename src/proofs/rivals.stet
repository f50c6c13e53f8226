// Why no cheaper reading is left out, which is `leaves_nothing_out`. A rival's path is cut into one
// piece for each kept token, and the chart has each piece. A supply is an empty symbol. So the
// chart has each leaf of the rival's tree, and phrases.stet does the rest. A plain search is just
// one with an empty price list.

import ../lists { but_last }
import ../prices { Prices }
import ../promises { is_returned_or_outranked, rule_costs, runs_forward, token_costs }
import ../repair_promises {
  gives, is_allowed, is_priced, leaves_out_no_cheaper_mending, mending_added_up,
}
import ../repairs { Mending, Repair }
import ../rules { Rule }
import ../search { Found }
import ../shortlist { Way }
import ../spans { Item }
import ../tokens { Lattice, Token, stands_for }
import ./best { answers_way, has_every_root, ranked_paths }
import ./enough { joined, lifted }
import ./mendings { leaves_are_on_path }
import ./phrases { Phrase, Run, has_every_node, has_held, yields_root }
import ./pieces { Scene, without }
import ./routes { edge_for, from_of, has_route, route_of, to_of, unbroken_path_rises }
import ./ways { along, no_way, way_at }

// A path, and the leaves that it's repaired into. `tokens` has the scene's, and then the supplies'.
spec data Rival { scene: Scene, tokens: List<Token>, path: List<Int>, leaves: List<Int> }

spec fn Rival.edge_of(self, token: Int) -> Int { edge_for(@scene.columns, @scene.tokens, token) }

// The way across one token of the path, whether it's kept or skipped.
spec fn Rival.step(self, token: Int) -> Way {
  if not @leaves.has(token) { return @scene.skipped(@edge_of(token)) else no_way() }
  edge = @scene.columns.edges.get(@edge_of(token)) else return no_way()
  Way { cost: @scene.tokens.get(edge.token)?.cost else 0, edges: [@edge_of(token)] }
}

// The way across `path[first..end]`.
spec fn Rival.across(self, first: Int, end: Int) -> Way {
  decreases end - first

  if end <= first { return Way { cost: 0, edges: [] } }
  joined(@across(first, end - 1), @step(@path.get(end - 1) else -1), 0)
}

spec fn Rival.next_kept(self, at: Int) -> Int {
  claim min(at, @path.size) <= result <= @path.size and result >= 0
  claim result == @path.size or @leaves.has(@path[result])
  claim every each in max(at, 0)..result { not @leaves.has(@path[each]) }
  decreases @path.size - at

  if at >= @path.size { return @path.size }
  if at >= 0 and @leaves.has(@path[at]) { at } else { @next_kept(at + 1) }
}

// The path is cut just before each kept token but the first. This is the first cut from `at` on.
spec fn Rival.cut(self, at: Int) -> Int {
  if at <= @next_kept(0) { 0 } else { @next_kept(at) }
}

spec fn Rival.leaf_way(self, leaf: Int) -> Way {
  if not @leaves.has(leaf) { return no_way() }
  at = @path.find(leaf) else return Way { cost: @tokens.get(leaf)?.cost else 0, edges: [] }
  @across(@cut(at), @cut(at + 1))
}

spec fn Rival.ways(self) -> [Way] {
  opaque

  claim result.size == @tokens.size and every leaf, way in result { way == @leaf_way(leaf) }

  range_list(0, @tokens.size).map(leaf => @leaf_way(leaf))
}

// The path is a route from the first column, and each token that isn't kept may be skipped.
spec fn Rival.is_routed(self) -> Bool {
  every at, token in @path {
    @scene.columns.edges.get(@edge_of(token)) is some(edge)
      and 0 <= token < @scene.tokens.size
      and stands_for(@scene.tokens, edge.token, @scene.tokens[token])
      and edge.from == @column_at(at)
  }
}

// The column that the path has reached after its first `count` tokens.
spec fn Rival.column_at(self, count: Int) -> Int {
  token = @path.get(count - 1) else return 0
  @scene.columns.edges.get(@edge_of(token))?.to else 0
}

spec fn Rival.may_skip_up_to(self, count: Int) -> Bool {
  every at, token in @path {
    at >= count or @leaves.has(token) or @scene.skipped(@edge_of(token)) is not none
  }
}

spec fn Rival.is_sound(self) -> Bool { @is_routed() and @may_skip_up_to(@path.size) }

proof fn across_both(rival: Rival, first: Int, middle: Int, end: Int) {
  require first <= middle <= end
  claim rival.across(first, end)
    == joined(rival.across(first, middle), rival.across(middle, end), 0)
  decreases end - middle

  if middle < end { across_both(rival, first, middle, end - 1) }
}

proof fn across_edges(rival: Rival, first: Int, end: Int) {
  require rival.is_sound(), 0 <= first <= end <= rival.path.size
  claim rival.across(first, end).edges
    == route_of(rival.scene.columns, rival.scene.tokens, rival.path[first..end])
  decreases end - first

  if first < end { across_edges(rival, first, end - 1) }
}

proof fn is_a_lead(rival: Rival, end: Int) {
  require rival.is_sound(), 0 < end <= rival.next_kept(0)
  claim rival.scene.is_lead(rival.column_at(end), rival.across(0, end))
  decreases end

  prove without(rival.across(0, end), rival.step(rival.path[end - 1])) == rival.across(0, end - 1)

  if end > 1 { is_a_lead(rival, end - 1) }
}

proof fn is_a_piece(rival: Rival, at: Int, end: Int, kept: Item) {
  require rival.is_sound(),
    0 <= at < end <= rival.next_kept(at + 1),
    rival.leaves.has(rival.path[at])
  require rival.scene.kept(rival.edge_of(rival.path[at])) == kept

  spec first = rival.cut(at)
  claim rival.scene.is_piece(rival.column_at(end), Item {
    origin: rival.column_at(first),
    symbol: kept.symbol,
    way: rival.across(first, end),
  })

  decreases end

  prove without(rival.across(first, end), rival.step(rival.path[end - 1]))
    == rival.across(first, end - 1)
  if end > at + 1 {
    is_a_piece(rival, at, end - 1, kept)
  } else if first < at {
    is_a_lead(rival, at)
  }
}

// The scene has the prices that the caller listed for skips.
pub spec fn is_priced_as(scene: Scene, prices: Prices) -> Bool {
  scene.skip_prices.are_for(scene.tokens, prices)
}

// What the supplies among some leaves cost.
spec fn Rival.supply_costs(self, leaves: [Int]) -> Int {
  leaves.sum(leaf => if leaf < @scene.tokens.size { 0 } else { @tokens.get(leaf)?.cost else 0 })
}

// Follows the repairs as far as the path's first `count` tokens. The pieces so far join up, and
// cost no more than the rival pays for them.
proof fn pieces_join_up(
  rival: Rival,
  prices: Prices,
  lattice: Lattice,
  count: Int,
  repairs: [Repair],
  leaves: [Int],
  may_end_in_skip: Bool,
) {
  require rival.is_routed(),
    rival.path.all_distinct(token => token),
    is_priced_as(rival.scene, prices)
  require identical(rival.scene.tokens, lattice.tokens),
    lattice.tokens.size <= rival.tokens.size,
    0 <= count <= rival.path.size
  require gives(lattice, rival.tokens, rival.path[..count], repairs, leaves, may_end_in_skip)
  require every repair in repairs { is_priced(prices, lattice, repair) }
  require leaves.is_prefix_of(rival.leaves)
  require every at in 0..count {
    rival.leaves.has(rival.path[at]) == leaves.has(rival.path[at])
  }

  claim rival.may_skip_up_to(count)
  claim along(rival.ways(), leaves)
    == lifted(rival.across(0, rival.cut(count)), rival.supply_costs(leaves))
  claim rival.across(0, count).cost + rival.supply_costs(leaves)
    <= token_costs(lattice.tokens, rival.path[..count]) + repairs.sum(repair => repair.price)
  decreases count + repairs.size

  path = rival.path[..count]
  prove count == 0 or but_last(path) == rival.path[..count - 1]
  if path.last() is some(token)
      and leaves.last() == token
      and gives(lattice, rival.tokens, but_last(path), repairs, but_last(leaves), true) {
    pieces_join_up(rival, prices, lattice, count - 1, repairs, but_last(leaves), true)
    prove rival.path.find(token) == count - 1
    prove way_at(rival.ways(), token) == rival.across(rival.cut(count - 1), rival.cut(count))
    across_both(rival, 0, rival.cut(count - 1), rival.cut(count))
    return
  }

  repair = repairs.last() else return
  match repair.fix {
    :skip(token) => {
      leaves_are_on_path(lattice, rival.tokens, but_last(path), but_last(repairs), leaves, true)
      prove not rival.leaves.has(token)
      pieces_join_up(rival, prices, lattice, count - 1, but_last(repairs), leaves, true)
      prove rival.cut(count) == rival.cut(count - 1)
      prove rival.scene.skipped(rival.edge_of(token)) is some(skip)
        and skip.cost <= lattice.tokens[token].cost + repair.price
    }
    :supply(_, _) => {
      pieces_join_up(rival, prices, lattice, count, but_last(repairs), but_last(leaves), false)
      prove way_at(rival.ways(), leaves[leaves.size - 1]) == Way { cost: repair.price, edges: [] }
    }
  }
}

proof fn has_kept_leaf(run: Run, rival: Rival, at: Int, symbol: Size) {
  require rival.is_sound(), 0 <= at < rival.path.size, rival.leaves.has(rival.path[at])
  require identical(run.tables, rival.scene.tables),
    identical(run.tokens, rival.scene.tokens),
    identical(run.columns, rival.scene.columns)
  require run.history.is_complete(run.tables, run.tokens, run.columns),
    run.history.has_pieces(rival.scene)
  require run.tables.names.get(run.tokens[rival.path[at]].kind) == symbol
  claim run.has(Phrase {
    symbol,
    head: symbol,
    way: rival.across(rival.cut(at), rival.cut(at + 1)),
  })

  (first, end) = (rival.cut(at), rival.cut(at + 1))
  across_edges(rival, first, end)
  way = rival.across(first, end)
  prove from_of(run.columns, way.edges) == rival.column_at(first)
    and to_of(run.columns, way.edges) == rival.column_at(end)
  if rival.scene.kept(rival.edge_of(rival.path[at])) is some(kept) {
    is_a_piece(rival, at, end, kept)
  }

  has_held(run, Phrase { symbol, head: symbol, way })
}

// The tables have the grammar's rules, and an empty one for each supply.
pub spec fn has_supplies(all_rules: [Rule], rules: [Rule], prices: Prices) -> Bool {
  rules.is_prefix_of(all_rules) and every price in prices.supplies {
    any rule in all_rules {
      rule.head == price.kind and rule.body.size == 0 and rule.cost <= price.amount
    }
  }
}

proof fn answers_mending(
  start: Str,
  rules: [Rule],
  all_rules: [Rule],
  prices: Prices,
  lattice: Lattice,
  scene: Scene,
  count: Int,
  found: Found,
  mending: Mending,
) {
  require scene.tables.is_for(start, all_rules),
    has_supplies(all_rules, rules, prices),
    is_priced_as(scene, prices)
  require runs_forward(lattice),
    scene.columns.is_for(lattice),
    identical(scene.tokens, lattice.tokens)
  require count >= 0,
    has_every_root(found, scene, count),
    is_allowed(start, rules, prices, lattice, mending)
  claim is_returned_or_outranked(
    lattice.tokens,
    ranked_paths(found.best),
    count,
    mending_added_up(rules, lattice, mending),
  )

  if count == 0 { return }
  Scene { tables, columns, .. } = scene
  (path, leaves, tree) = (mending.path, mending.mended.path, mending.mended.tree)
  rival = Rival { scene, tokens: mending.tokens, path, leaves }
  has_route(lattice, columns, path)
  unbroken_path_rises(lattice, path)
  prove path.all_distinct(token => token)
  pieces_join_up(rival, prices, lattice, path.size, mending.repairs, leaves, true)
  leaves_are_on_path(lattice, mending.tokens, path, mending.repairs, leaves, true)

  run = Run { tables, tokens: lattice.tokens, columns, history: found.history, ways: rival.ways() }
  prove every leaf in 0..mending.tokens.size { run.has_leaf(mending.tokens, leaf) } by {
    if tables.names.get(mending.tokens[leaf].kind) is some(symbol) {
      if leaves.has(leaf) and path.find(leaf) is some(at) {
        has_kept_leaf(run, rival, at, symbol)
      } else if leaves.has(leaf) {
        prove tables.empties.is_at_most(symbol, mending.tokens[leaf].cost)
      }
    }
  }

  has_every_node(run, start, all_rules, rules, mending.tokens, tree, tree.size - 1)
  root = Phrase {
    symbol: tables.start,
    head: tables.start,
    way: run.way_of_node(rules, tree, tree.size - 1),
  }

  whole = rival.across(0, path.size)
  rest = rival.supply_costs(leaves) + rule_costs(rules, tree, tree.size - 1)
  across_edges(rival, 0, path.size)
  yields_root(run, root)

  // If every token is skipped, the root is empty and the whole path is a lead.
  if path.size > 0 and rival.next_kept(0) == path.size { is_a_lead(rival, path.size) }
  prove answers_way(found.best, scene, count, lifted(whole, rest))
}

pub proof fn leaves_nothing_out(
  start: Str,
  rules: [Rule],
  all_rules: [Rule],
  prices: Prices,
  lattice: Lattice,
  scene: Scene,
  count: Int,
  found: Found,
) {
  require scene.tables.is_for(start, all_rules),
    has_supplies(all_rules, rules, prices),
    is_priced_as(scene, prices)
  require runs_forward(lattice),
    scene.columns.is_for(lattice),
    identical(scene.tokens, lattice.tokens)
  require count >= 0, has_every_root(found, scene, count)
  claim leaves_out_no_cheaper_mending(
    start,
    rules,
    prices,
    lattice,
    ranked_paths(found.best),
    count,
  )

  prove every rival: Mending {
    if is_allowed(start, rules, prices, lattice, rival) {
      is_returned_or_outranked(
        lattice.tokens,
        ranked_paths(found.best),
        count,
        mending_added_up(rules, lattice, rival),
      )
    }
  } by {
    answers_mending(start, rules, all_rules, prices, lattice, scene, count, found, rival)
  }
}
