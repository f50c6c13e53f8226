// Why a chart whose history is closed has every phrase that a reading could use. It goes up a tree
// one step at a time. The context may have pruned a phrase, but only if nothing above it is wanted.
// And thinning may have dropped one, so what's shown is that the chart loses no goal by that.

import ../promises { leaves, leaves_of_children, node_fits, rule_costs, rule_costs_of_children }
import ../readings { Node }
import ../rules { Rule }
import ../shortlist { Match, Way, accounts_for }
import ../spans { Item }
import ../steps { Step, step_count }
import ../tables { Pair, Tables, has_lift, has_pair, is_indexed }
import ../tokens { Columns, Token }
import ./chains { Chain, Goal, Half, covered_meets, needed_by, opens, stays_nested, wrapped }
import ./enough { joined, lifted }
import ./history { History, completed, has_roots, right_of }
import ./routes { from_of, is_route, route_splits, runs_on, to_of }
import ./ways { along, along_both, way_at }

// One call of the parser. A lattice with a single column needs no chart. `ways` has the way
// that each leaf of a rival's tree is matched.
pub spec data Run {
  tables: Tables,
  tokens: List<Token>,
  columns: Columns,
  history: History,
  ways: List<Way>,
}

pub spec fn Run.is_complete(self) -> Bool { @columns.arriving.size == 1 or @is_charted() }

spec fn Run.is_charted(self) -> Bool { @history.is_complete(@tables, @tokens, @columns) }

// A way to match a symbol. If that's a prefix, `head` is its rule's, and otherwise it's the symbol.
pub spec data Phrase { symbol: Size, head: Size, way: Way }

pub spec fn Run.has(self, phrase: Phrase) -> Bool {
  opaque

  Phrase { symbol, way, .. } = phrase
  if way.edges.size == 0 { return @tables.empties.is_at_most(symbol, way.cost) }
  if not is_route(@columns, way.edges) { return true }

  (from, to) = (from_of(@columns, way.edges), to_of(@columns, way.edges))
  (from == 0 or @history.starts(from, symbol)) and every goal: Goal {
    if @wants(phrase, goal) and @meets_after(goal, to, symbol) {
      @meets_at(ahead_of(way, goal), from)
    }
  }
}

spec fn Run.wants(self, phrase: Phrase, goal: Goal) -> Bool {
  @history.waits.allows(goal)
    and (not @tables.is_built(phrase.symbol)
      or (opens(@tables, needed_by(@tables, goal.stack), phrase.head)
        and @history.ends(to_of(@columns, phrase.way.edges), phrase.symbol)))
}

// The goal for the chains that this way goes on from.
spec fn ahead_of(way: Way, goal: Goal) -> Goal { Goal { ..goal, rest: joined(way, goal.rest, 0) } }

spec fn costlier(goal: Goal, cost: Int) -> Goal { Goal { ..goal, rest: lifted(goal.rest, cost) } }

spec fn Run.has_chain(self, chain: Chain, goal: Goal, to: Int) -> Bool {
  @history.waits.is_chain(chain, to) and chain.stack() == goal.stack
}

// The chains to a column meet the goal.
spec fn Run.meets_at(self, goal: Goal, column: Int) -> Bool {
  opaque

  every chain: Chain {
    if @has_chain(chain, goal, column) { @history.waits.is_met(goal, chain.way()) }
  }
}

// So do those that get there by a match of this symbol.
spec fn Run.meets_after(self, goal: Goal, column: Int, symbol: Size) -> Bool {
  opaque

  every chain: Chain {
    every item: Item {
      if @goes_on(chain, goal, item, column) and item.symbol == symbol {
        @history.waits.is_met(goal, joined(chain.way(), item.way, 0))
      }
    }
  }
}

spec fn Run.goes_on(self, chain: Chain, goal: Goal, item: Item, column: Int) -> Bool {
  @has_chain(chain, goal, item.origin) and item.origin < column and @history.holds(column, item)
}

proof fn chain_expects(run: Run, chain: Chain, to: Int, head: Size) {
  require run.is_charted(), run.history.waits.is_chain(chain, to), to < run.history.columns.size
  require opens(run.tables, needed_by(run.tables, chain.stack()), head)
  claim run.history.expects(to, head)
}

pub proof fn has_held(run: Run, phrase: Phrase) {
  spec from = from_of(run.columns, phrase.way.edges)
  spec to = to_of(run.columns, phrase.way.edges)
  spec item = Item { origin: from, symbol: phrase.symbol, way: phrase.way }

  require phrase.way.edges.size > 0,
    from == 0 or run.history.starts(from, phrase.symbol),
    run.history.holds(to, item)

  claim run.has(phrase)

  if not is_route(run.columns, phrase.way.edges) { return }
}

proof fn meets_by(run: Run, goal: Goal, chain: Chain, item: Item, to: Int) {
  require run.meets_after(goal, to, item.symbol), run.goes_on(chain, goal, item, to)
  claim run.history.waits.is_met(goal, joined(chain.way(), item.way, 0))
}

pub proof fn yields_root(run: Run, root: Phrase) {
  spec edges = root.way.edges

  require run.is_complete(),
    run.has(root),
    root.symbol == root.head == run.tables.start,
    root.head < run.tables.head_count

  claim edges.size > 0 or run.tables.empties.is_at_most(root.symbol, root.way.cost)
  claim if edges.size > 0
      and is_route(run.columns, edges)
      and from_of(run.columns, edges) == 0
      and to_of(run.columns, edges) == run.columns.arriving.size - 1 {
    run.history.yields(run.tables, root.way)
  } by {
    capacity = run.history.waits.capacity
    prove every roots: List<Match> {
      if roots.size <= capacity and has_roots(run.history, run.tables, roots, capacity) {
        accounts_for(roots, capacity, root.way)
      }
    } by {
      goal = Goal { stack: [], rest: Way { cost: 0, edges: [] }, roots }
      prove run.has_chain(Chain { halves: [] }, ahead_of(root.way, goal), 0)
    }
  }
}

spec fn Run.is_named(self, phrase: Phrase) -> Bool {
  phrase.head == phrase.symbol and phrase.symbol < @tables.names.size
}

spec fn parent_of(step: Step, way: Way) -> Phrase {
  Phrase { symbol: step.parent, head: step.head, way }
}

proof fn has_if_dearer(run: Run, phrase: Phrase, cost: Int) {
  require run.has(phrase), phrase.way.cost <= cost

  spec dearer = Phrase { ..phrase, way: Way { cost, edges: phrase.way.edges } }
  claim run.has(dearer)
}

proof fn has_lifted(run: Run, step: Step, child: Phrase, extra: Int) {
  require run.is_complete(),
    run.tables.is_built(step.parent),
    has_lift(run.tables.lifts, child.symbol, step, extra)
  require run.has(child), child.way.edges.size > 0, child.head == step.head or run.is_named(child)

  spec parent = parent_of(step, lifted(child.way, step.cost + extra))
  claim run.has(parent)

  if not is_route(run.columns, child.way.edges) { return }
  (from, to) = (from_of(run.columns, child.way.edges), to_of(run.columns, child.way.edges))
  prove run.history.columns[from].lookahead.follows_steps(run.tables)
    and run.history.columns[to].lookahead.follows_steps(run.tables)

  // If the context wants the parent, it wanted the child, and lifted each of the child's matches.
  unfold run.has(child)
  prove every goal: Goal {
    if run.wants(parent, goal) and run.meets_after(goal, to, parent.symbol) {
      run.meets_at(ahead_of(parent.way, goal), from)
    }
  } by {
    meets_before_lift(run, step, child.symbol, extra, goal, to)
  }
}

proof fn meets_before_lift(run: Run, step: Step, child: Size, extra: Int, goal: Goal, to: Int) {
  spec inner = costlier(goal, step.cost + extra)

  require run.is_charted(),
    has_lift(run.tables.lifts, child, step, extra),
    run.meets_after(goal, to, step.parent)
  require opens(run.tables, needed_by(run.tables, goal.stack), step.head),
    run.history.ends(to, step.parent)

  claim run.meets_after(inner, to, child)

  prove every chain: Chain {
    every item: Item {
      if run.goes_on(chain, goal, item, to) and item.symbol == child {
        run.history.waits.is_met(inner, joined(chain.way(), item.way, 0))
      }
    }
  } by {
    chain_expects(run, chain, item.origin, step.head)
    meets_by(
      run,
      goal,
      chain,
      Item { ..item, symbol: step.parent, way: lifted(item.way, step.cost + extra) },
      to,
    )
  }
}

spec fn inside(goal: Goal, pair: Pair) -> Goal { Goal { ..goal, stack: wrapped(goal.stack, pair) } }

// A match of a pair's right half completes the pair, as many times as the chain ends with it.
proof fn completes_chain(run: Run, pair: Pair, goal: Goal, chain: Chain, item: Item, to: Int) {
  require run.is_charted(),
    run.meets_after(goal, to, pair.parent),
    run.history.ends(to, pair.parent)
  require run.goes_on(chain, inside(goal, pair), item, to), item.symbol == pair.right
  claim run.history.waits.is_met(goal, joined(chain.way(), item.way, 0))
  decreases chain.halves.size

  if goal.stack.last() == pair and pair.ends_with_head() { return }

  (half, shorter) = (chain.halves[chain.halves.size - 1], chain.shorter())
  parent = completed(half, item.way)
  prove half.pair == pair and right_of(half, item.way) == item
  if shorter.stack() != goal.stack { completes_chain(run, pair, goal, shorter, parent, to) }
}

// A match of a pair's left half begins the pair, or is covered by those that do.
proof fn meets_before_pair(run: Run, left: Size, pair: Pair, goal: Goal, column: Int) {
  spec outer = costlier(goal, pair.cost)
  spec waits = run.history.waits

  require run.is_charted(),
    run.tables.pairs_of(left).has(pair),
    run.history.starts(column, pair.right)
  require waits.allows(inside(goal, pair)),
    opens(run.tables, needed_by(run.tables, goal.stack), pair.head)
  require run.meets_at(inside(goal, pair), column)

  claim run.meets_after(outer, column, left)

  prove every chain: Chain {
    every item: Item {
      if run.goes_on(chain, goal, item, column) and item.symbol == left {
        waits.is_met(outer, joined(chain.way(), item.way, 0))
      }
    }
  } by {
    half = Half { left: item, column, pair }
    chain_expects(run, chain, item.origin, pair.head)
    covered_meets(waits, inside(goal, pair), chain, half)
  }
}

proof fn has_joined(run: Run, step: Step, left: Phrase, right: Phrase) {
  require run.is_complete(),
    run.tables.is_built(step.parent),
    has_pair(run.tables.pairs, step),
    run.tables.pairs.size == run.tables.lifts.size
  require run.has(left),
    left.way.edges.size > 0,
    left.head == step.head or run.is_named(left),
    step.left == left.symbol
  require run.has(right), right.way.edges.size > 0, run.is_named(right), step.right == right.symbol

  spec parent = parent_of(step, joined(left.way, right.way, step.cost))
  claim run.has(parent)

  unfold run.has(left)
  unfold run.has(right)
  unfold run.has(parent)
  if not is_route(run.columns, parent.way.edges) { return }
  route_splits(run.columns, left.way.edges, right.way.edges)
  runs_on(run.columns, left.way.edges)
  runs_on(run.columns, right.way.edges)
  from = from_of(run.columns, left.way.edges)
  middle = to_of(run.columns, left.way.edges)
  to = to_of(run.columns, right.way.edges)
  prove run.history.columns[from].lookahead.follows_steps(run.tables)
    and run.history.columns[middle].lookahead.follows_steps(run.tables)
    and run.history.columns[to].lookahead.follows_steps(run.tables)
  prove from == 0 or run.history.starts(from, step.parent)

  // The right half is wanted because the pair is, and the left because the right can start.
  if run.tables.pairs_of(step.left).first_where(
    pair => pair.parent == step.parent
      and pair.head == step.head
      and pair.cost == step.cost
      and pair.right == right.symbol
  ) is some(pair) {
    prove every goal: Goal {
      if run.wants(parent, goal) and run.meets_after(goal, to, parent.symbol) {
        run.meets_at(ahead_of(parent.way, goal), from)
      }
    } by {
      (inner, outer) = (inside(goal, pair), costlier(ahead_of(right.way, goal), pair.cost))
      stays_nested(run.tables, goal.stack, pair)
      prove run.wants(right, inner)
      prove every chain: Chain {
        every item: Item {
          if run.goes_on(chain, inner, item, to) and item.symbol == pair.right {
            run.history.waits.is_met(inner, joined(chain.way(), item.way, 0))
          }
        }
      } by {
        completes_chain(run, pair, goal, chain, item, to)
      }

      prove run.meets_after(inner, to, right.symbol)
      prove identical(ahead_of(right.way, inner), inside(ahead_of(right.way, goal), pair))
      meets_before_pair(run, left.symbol, pair, ahead_of(right.way, goal), middle)
      prove run.wants(left, outer)
      prove identical(ahead_of(left.way, outer), ahead_of(parent.way, goal))
    }
  }
}

spec fn Run.has_step(self, step: Step) -> Bool {
  @tables.is_built(step.parent)
    and @tables.pairs.size == @tables.lifts.size
    and @tables.empties.has_step(step)
    and is_indexed(step, @tables.lifts, @tables.pairs, @tables.empties)
}

proof fn has_step_of_one(run: Run, step: Step, child: Phrase) {
  require run.is_complete(), run.has_step(step), step.right is none
  require run.has(child), run.is_named(child), step.left == child.symbol

  spec parent = parent_of(step, lifted(child.way, step.cost))
  claim run.has(parent)

  // A step with one symbol is a lift, unless that symbol is empty.
  if child.way.edges.size > 0 { has_lifted(run, step, child, 0) }
}

proof fn has_step_of_two(run: Run, step: Step, left: Phrase, right: Phrase) {
  require run.is_complete(), run.has_step(step)
  require run.has(left), left.head == step.head or run.is_named(left), step.left == left.symbol
  require run.has(right), run.is_named(right), step.right == right.symbol

  spec parent = parent_of(step, joined(left.way, right.way, step.cost))
  claim run.has(parent)

  if left.way.edges.size > 0 and right.way.edges.size > 0 {
    has_joined(run, step, left, right)
    return
  }

  if left.way.edges.size > 0 and run.tables.empties.cost_of(right.symbol) is some(extra) {
    has_lifted(run, step, left, extra)
    has_if_dearer(run, parent_of(step, lifted(left.way, step.cost + extra)), parent.way.cost)
  }

  if right.way.edges.size > 0 and run.tables.empties.cost_of(left.symbol) is some(extra) {
    // An empty left half is a lift of the right, just as an empty right half is of the left.
    has_lifted(run, step, right, extra)
  }
}

spec fn Run.way_along(self, path: [Int], rules_cost: Int) -> Way {
  lifted(along(@ways, path), rules_cost)
}

pub spec fn Run.way_of_node(self, rules: [Rule], tree: [Node], at: Int) -> Way {
  @way_along(leaves(tree, at), rule_costs(rules, tree, at))
}

spec fn Run.way_of_children(self, rules: [Rule], tree: [Node], at: Int, children: [Int]) -> Way {
  @way_along(
    leaves_of_children(tree, at, children),
    rule_costs_of_children(rules, tree, at, children),
  )
}

pub spec fn Run.has_node(self, rules: [Rule], tree: [Node], at: Int) -> Bool {
  node = tree.get(at) else return true
  symbol = @tables.names.get(node.symbol) else return true
  @has(Phrase { symbol, head: symbol, way: @way_of_node(rules, tree, at) })
}

pub spec fn Run.has_leaf(self, tokens: [Token], leaf: Int) -> Bool {
  token = tokens.get(leaf) else return true
  symbol = @tables.names.get(token.kind) else return true
  @has(Phrase { symbol, head: symbol, way: way_at(@ways, leaf) })
}

proof fn one_more_child(
  run: Run,
  rules: [Rule],
  tree: [Node],
  at: Int,
  children: [Int],
  count: Int,
) {
  require 0 <= count < children.size, 0 <= children[count] < at
  claim run.way_of_children(rules, tree, at, children[..count + 1]) == joined(
    run.way_of_children(rules, tree, at, children[..count]),
    run.way_of_node(rules, tree, children[count]),
    0,
  )

  along_both(
    run.ways,
    leaves_of_children(tree, at, children[..count]),
    leaves(tree, children[count]),
  )
}

// Takes a rule's steps, which begin at `first`, as far as the one that's `done` further on.
proof fn has_steps(
  run: Run,
  start: Str,
  all_rules: [Rule],
  rules: [Rule],
  tree: [Node],
  at: Int,
  rule: Rule,
  children: [Int],
  first: Int,
  done: Int,
) {
  require run.is_complete(),
    run.tables.is_for(start, all_rules),
    all_rules.has(rule),
    run.tables.steps.has_rule_at(rule, first)
  require children.size == rule.body.size, 0 <= done < step_count(rule), at <= tree.size
  require every place, child in children {
    0 <= child < at and tree[child].symbol == rule.body[place] and run.has_node(rules, tree, child)
  }

  claim run.tables.steps.all.get(first + done) is some(step)
    and run.has(
      parent_of(
        step,
        lifted(
          run.way_of_children(rules, tree, at, children[..min(done + 2, children.size)]),
          step.cost,
        ),
      )
    )
  decreases done

  step = run.tables.steps.all[first + done]
  before = run.way_of_children(rules, tree, at, children[..done + 1])
  left = Phrase {
    symbol: step.left,
    head: if done == 0 { step.left } else { step.head },
    way: before,
  }

  if done > 0 {
    has_steps(run, start, all_rules, rules, tree, at, rule, children, first, done - 1)
  }

  if step.right is some(symbol) {
    right = Phrase { symbol, head: symbol, way: run.way_of_node(rules, tree, children[done + 1]) }
    one_more_child(run, rules, tree, at, children, done + 1)
    has_step_of_two(run, step, left, right)
  } else {
    has_step_of_one(run, step, left)
  }
}

// The tables may have more rules than the tree uses.
pub proof fn has_every_node(
  run: Run,
  start: Str,
  all_rules: [Rule],
  rules: [Rule],
  tokens: [Token],
  tree: [Node],
  at: Int,
) {
  require run.is_complete(),
    run.tables.is_for(start, all_rules),
    rules.is_prefix_of(all_rules),
    0 <= at < tree.size
  require every leaf in 0..tokens.size { run.has_leaf(tokens, leaf) }
  require every each in 0..tree.size { node_fits(rules, tokens, tree, each) }
  claim run.has_node(rules, tree, at)
  decreases at

  if run.tables.names.get(tree[at].symbol) is some(symbol) {
    if tree[at].source is :branch(index, children) {
      rule = rules[index]
      phrase = Phrase { symbol, head: symbol, way: run.way_of_node(rules, tree, at) }
      if children.size == 0 { return }

      prove every child in children { run.has_node(rules, tree, child) } by {
        has_every_node(run, start, all_rules, rules, tokens, tree, child)
      }

      prove every first in 0..run.tables.steps.all.size {
        if run.tables.steps.has_rule_at(rule, first) { run.has(phrase) }
      } by {
        has_steps(
          run,
          start,
          all_rules,
          rules,
          tree,
          at,
          rule,
          children,
          first,
          step_count(rule) - 1,
        )
      }
    }
  }
}
