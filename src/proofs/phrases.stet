// Why a chart whose history is closed has every phrase that a reading could use. It goes up a tree
// one step at a time. The context may have pruned a phrase, but only if nothing above it is wanted.

import ../promises { leaves, leaves_of_children, node_fits, rule_costs, rule_costs_of_children }
import ../readings { Node }
import ../rules { Rule }
import ../shortlist { Way }
import ../spans { Item }
import ../steps { Step, step_count }
import ../tables { Tables, has_lift, has_pair, is_indexed }
import ../tokens { Columns, Token, stands_for }
import ./enough { joined, lifted }
import ./history { Half, History, completed, right_of, token_item }
import ./routes { edge_for, from_of, is_route, route_splits, runs_on, to_of }
import ./ways { along, along_both, way_at }

// One call of the parser. A lattice with a single column needs no chart. `ways` has the way
// that each leaf of a rival's tree is matched.
pub spec data Run {
  tables: Tables,
  tokens: List<Token>,
  columns: Columns,
  history: History,
  ways: List<Way>,
}

pub spec fn Run.is_complete(self) -> Bool {
  @columns.arriving.size == 1 or @history.is_complete(@tables, @tokens, @columns)
}

// A way to match a symbol. If that's a prefix, `head` is its rule's, and otherwise it's the symbol.
pub spec data Phrase { symbol: Size, head: Size, way: Way }

pub spec fn Run.has(self, phrase: Phrase) -> Bool {
  opaque

  Phrase { symbol, way, .. } = phrase
  if way.edges.size == 0 { return @tables.empties.is_at_most(symbol, way.cost) }
  if not is_route(@columns, way.edges) { return true }

  (from, to) = (from_of(@columns, way.edges), to_of(@columns, way.edges))
  (from == 0 or @history.starts(from, symbol))
    and (not @wants(phrase) or @history.holds(to, Item { origin: from, symbol, way }))
}

pub spec fn Run.wants(self, phrase: Phrase) -> Bool {
  not @tables.is_built(phrase.symbol)
    or (@history.expects(from_of(@columns, phrase.way.edges), phrase.head)
      and @history.ends(to_of(@columns, phrase.way.edges), phrase.symbol))
}

spec fn Run.is_named(self, phrase: Phrase) -> Bool {
  phrase.head == phrase.symbol and phrase.symbol < @tables.names.size
}

spec fn parent_of(step: Step, way: Way) -> Phrase {
  Phrase { symbol: step.parent, head: step.head, way }
}

proof fn has_if_dearer(run: Run, phrase: Phrase, cost: Int) {
  require run.has(phrase), phrase.way.cost <= cost

  spec dearer = Phrase { ..phrase, way: Way { cost, edges: phrase.way.edges } }
  claim run.has(dearer)
}

proof fn has_lifted(run: Run, step: Step, child: Phrase, extra: Int) {
  require run.is_complete(),
    run.tables.is_built(step.parent),
    has_lift(run.tables.lifts, child.symbol, step, extra)
  require run.has(child), child.way.edges.size > 0, child.head == step.head or run.is_named(child)

  spec parent = parent_of(step, lifted(child.way, step.cost + extra))
  claim run.has(parent)

  if not is_route(run.columns, child.way.edges) { return }
  runs_on(run.columns, child.way.edges)
  (from, to) = (from_of(run.columns, child.way.edges), to_of(run.columns, child.way.edges))
  prove run.history.columns[from].lookahead.follows_steps(run.tables)
    and run.history.columns[to].lookahead.follows_steps(run.tables)

  // If the context wants the parent, it wanted the child, so the chart has that.
  if run.wants(parent) {
    prove run.wants(child)
    prove run.history.holds(to, Item { origin: from, symbol: child.symbol, way: child.way })
  }
}

proof fn has_joined(run: Run, step: Step, left: Phrase, right: Phrase) {
  require run.is_complete(),
    run.tables.is_built(step.parent),
    has_pair(run.tables.pairs, step),
    run.tables.pairs.size == run.tables.lifts.size
  require run.has(left),
    left.way.edges.size > 0,
    left.head == step.head or run.is_named(left),
    step.left == left.symbol
  require run.has(right), right.way.edges.size > 0, run.is_named(right), step.right == right.symbol

  spec parent = parent_of(step, joined(left.way, right.way, step.cost))
  claim run.has(parent)

  unfold run.has(left)
  unfold run.has(right)
  unfold run.has(parent)
  if not is_route(run.columns, parent.way.edges) { return }
  route_splits(run.columns, left.way.edges, right.way.edges)
  runs_on(run.columns, left.way.edges)
  runs_on(run.columns, right.way.edges)
  from = from_of(run.columns, left.way.edges)
  middle = to_of(run.columns, left.way.edges)
  to = to_of(run.columns, right.way.edges)
  prove run.history.columns[from].lookahead.follows_steps(run.tables)
    and run.history.columns[middle].lookahead.follows_steps(run.tables)
    and run.history.columns[to].lookahead.follows_steps(run.tables)
  prove from == 0 or run.history.starts(from, step.parent)
  if not run.wants(parent) { return }

  // The left half is wanted because the right can start, and the right because the left was found.
  prove run.wants(left)
  if run.tables.pairs_of(step.left).first_where(
    pair => pair.parent == step.parent
      and pair.head == step.head
      and pair.cost == step.cost
      and pair.right == right.symbol
  ) is some(pair) {
    half = Half {
      left: Item { origin: from, symbol: left.symbol, way: left.way },
      column: middle,
      pair,
    }

    prove run.history.begins(run.tables, half)
    prove run.wants(right)
    prove run.history.holds(to, right_of(half, right.way))
    prove run.history.holds(to, completed(half, right.way))
  }
}

spec fn Run.has_step(self, step: Step) -> Bool {
  @tables.is_built(step.parent)
    and @tables.pairs.size == @tables.lifts.size
    and @tables.empties.has_step(step)
    and is_indexed(step, @tables.lifts, @tables.pairs, @tables.empties)
}

proof fn has_step_of_one(run: Run, step: Step, child: Phrase) {
  require run.is_complete(), run.has_step(step), step.right is none
  require run.has(child), run.is_named(child), step.left == child.symbol

  spec parent = parent_of(step, lifted(child.way, step.cost))
  claim run.has(parent)

  // A step with one symbol is a lift, unless that symbol is empty.
  if child.way.edges.size > 0 { has_lifted(run, step, child, 0) }
}

proof fn has_step_of_two(run: Run, step: Step, left: Phrase, right: Phrase) {
  require run.is_complete(), run.has_step(step)
  require run.has(left), left.head == step.head or run.is_named(left), step.left == left.symbol
  require run.has(right), run.is_named(right), step.right == right.symbol

  spec parent = parent_of(step, joined(left.way, right.way, step.cost))
  claim run.has(parent)

  if left.way.edges.size > 0 and right.way.edges.size > 0 {
    has_joined(run, step, left, right)
    return
  }

  if left.way.edges.size > 0 and run.tables.empties.cost_of(right.symbol) is some(extra) {
    has_lifted(run, step, left, extra)
    has_if_dearer(run, parent_of(step, lifted(left.way, step.cost + extra)), parent.way.cost)
  }

  if right.way.edges.size > 0 and run.tables.empties.cost_of(left.symbol) is some(extra) {
    // An empty left half is a lift of the right, just as an empty right half is of the left.
    has_lifted(run, step, right, extra)
  }
}

spec fn Run.way_along(self, path: [Int], rules_cost: Int) -> Way {
  lifted(along(@ways, path), rules_cost)
}

pub spec fn Run.way_of_node(self, rules: [Rule], tree: [Node], at: Int) -> Way {
  @way_along(leaves(tree, at), rule_costs(rules, tree, at))
}

spec fn Run.way_of_children(self, rules: [Rule], tree: [Node], at: Int, children: [Int]) -> Way {
  @way_along(
    leaves_of_children(tree, at, children),
    rule_costs_of_children(rules, tree, at, children),
  )
}

pub spec fn Run.has_node(self, rules: [Rule], tree: [Node], at: Int) -> Bool {
  node = tree.get(at) else return true
  symbol = @tables.names.get(node.symbol) else return true
  @has(Phrase { symbol, head: symbol, way: @way_of_node(rules, tree, at) })
}

pub spec fn Run.has_leaf(self, tokens: [Token], leaf: Int) -> Bool {
  token = tokens.get(leaf) else return true
  symbol = @tables.names.get(token.kind) else return true
  @has(Phrase { symbol, head: symbol, way: way_at(@ways, leaf) })
}

// The way that a token is matched when nothing is skipped.
pub spec fn token_way(columns: Columns, tokens: [Token], token: Int) -> Way {
  Way { cost: tokens.get(token)?.cost else 0, edges: [edge_for(columns, tokens, token)] }
}

pub proof fn has_token(run: Run, token: Int, symbol: Size) {
  require run.is_complete(),
    0 <= token < run.tokens.size,
    run.tables.names.get(run.tokens[token].kind) == symbol

  spec phrase = Phrase { symbol, head: symbol, way: token_way(run.columns, run.tokens, token) }
  claim run.has(phrase)

  at = edge_for(run.columns, run.tokens, token)
  if token_item(run.tables, run.tokens, run.columns, at) is some(item) {
    kept = Phrase { symbol, head: symbol, way: item.way }
    has_if_dearer(run, kept, phrase.way.cost)
  }
}

proof fn one_more_child(
  run: Run,
  rules: [Rule],
  tree: [Node],
  at: Int,
  children: [Int],
  count: Int,
) {
  require 0 <= count < children.size, 0 <= children[count] < at
  claim run.way_of_children(rules, tree, at, children[..count + 1]) == joined(
    run.way_of_children(rules, tree, at, children[..count]),
    run.way_of_node(rules, tree, children[count]),
    0,
  )

  along_both(
    run.ways,
    leaves_of_children(tree, at, children[..count]),
    leaves(tree, children[count]),
  )
}

// Takes a rule's steps, which begin at `first`, as far as the one that's `done` further on.
proof fn has_steps(
  run: Run,
  start: Str,
  all_rules: [Rule],
  rules: [Rule],
  tree: [Node],
  at: Int,
  rule: Rule,
  children: [Int],
  first: Int,
  done: Int,
) {
  require run.is_complete(),
    run.tables.is_for(start, all_rules),
    all_rules.has(rule),
    run.tables.steps.has_rule_at(rule, first)
  require children.size == rule.body.size, 0 <= done < step_count(rule), at <= tree.size
  require every place, child in children {
    0 <= child < at and tree[child].symbol == rule.body[place] and run.has_node(rules, tree, child)
  }

  claim run.tables.steps.all.get(first + done) is some(step)
    and run.has(
      parent_of(
        step,
        lifted(
          run.way_of_children(rules, tree, at, children[..min(done + 2, children.size)]),
          step.cost,
        ),
      )
    )
  decreases done

  step = run.tables.steps.all[first + done]
  before = run.way_of_children(rules, tree, at, children[..done + 1])
  left = Phrase {
    symbol: step.left,
    head: if done == 0 { step.left } else { step.head },
    way: before,
  }

  if done > 0 {
    has_steps(run, start, all_rules, rules, tree, at, rule, children, first, done - 1)
  }

  if step.right is some(symbol) {
    right = Phrase { symbol, head: symbol, way: run.way_of_node(rules, tree, children[done + 1]) }
    one_more_child(run, rules, tree, at, children, done + 1)
    has_step_of_two(run, step, left, right)
  } else {
    has_step_of_one(run, step, left)
  }
}

// The tables may have more rules than the tree uses.
pub proof fn has_every_node(
  run: Run,
  start: Str,
  all_rules: [Rule],
  rules: [Rule],
  tokens: [Token],
  tree: [Node],
  at: Int,
) {
  require run.is_complete(),
    run.tables.is_for(start, all_rules),
    rules.is_prefix_of(all_rules),
    0 <= at < tree.size
  require every leaf in 0..tokens.size { run.has_leaf(tokens, leaf) }
  require every each in 0..tree.size { node_fits(rules, tokens, tree, each) }
  claim run.has_node(rules, tree, at)
  decreases at

  if run.tables.names.get(tree[at].symbol) is some(symbol) {
    if tree[at].source is :branch(index, children) {
      rule = rules[index]
      phrase = Phrase { symbol, head: symbol, way: run.way_of_node(rules, tree, at) }
      if children.size == 0 { return }

      prove every child in children { run.has_node(rules, tree, child) } by {
        has_every_node(run, start, all_rules, rules, tokens, tree, child)
      }

      prove every first in 0..run.tables.steps.all.size {
        if run.tables.steps.has_rule_at(rule, first) { run.has(phrase) }
      } by {
        has_steps(
          run,
          start,
          all_rules,
          rules,
          tree,
          at,
          rule,
          children,
          first,
          step_count(rule) - 1,
        )
      }
    }
  }
}
