// A chain is a way to have read the lattice up to a column: a row of waiting pairs, each inside the
// one before. Chains with the same stack of pairs can go on in the same ways. So the chart needn't
// keep a chain, if any goal that's met by those it keeps is met by that one too.

import bitset { BitSet }
import ../context { expects_first_heads }
import ../shortlist { Match, Way, accounts_for, has_unused, is_ranked }
import ../spans { Item }
import ../tables { Pair, Tables }
import ../waiting { WaitingPairs, is_waiting }
import ./enough { enough_between, joined, lifted, way_of }

// One way for a pair to have its left half, which ends at `column`.
pub spec data Half { left: Item, column: Int, pair: Pair }

// A chart's waiting pairs.
pub spec data Waits {
  tables: Tables,
  capacity: Int,
  waiting: WaitingPairs,
  lefts: List<List<Match>>,
}

pub spec fn Waits.has(self, half: Half) -> Bool { is_waiting(@waiting, @lefts, @capacity, half) }

pub spec data Chain { halves: List<Half> }

pub spec fn Chain.with_half(self, half: Half) -> Chain { Chain { halves: @halves + [half] } }
pub spec fn Chain.shorter(self) -> Chain { Chain { halves: @halves[..max(@halves.size - 1, 0)] } }

pub spec fn Waits.is_chain(self, chain: Chain, to: Int) -> Bool {
  claim not result or to >= 0
  decreases chain.halves.size

  half = chain.halves.last() else return to == 0
  half.left.origin < half.column == to
    and @has(half)
    and @is_chain(chain.shorter(), half.left.origin)
}

// The way has the costs of the pairs as well as of their left halves.
pub spec fn Chain.way(self) -> Way {
  decreases @halves.size

  half = @halves.last() else return Way { cost: 0, edges: [] }
  joined(@shorter().way(), half.left.way, half.pair.cost)
}

// The chain's pairs, outermost first.
pub spec fn Chain.stack(self) -> [Pair] {
  claim result.last() == @halves.last()?.pair
  decreases @halves.size

  half = @halves.last() else return []
  wrapped(@shorter().stack(), half.pair)
}

pub spec fn wrapped(pairs: [Pair], pair: Pair) -> [Pair] {
  if pairs.last() == pair and pair.ends_with_head() { pairs } else { pairs + [pair] }
}

// They have the same pairs at the columns before `end`.
pub spec fn Waits.agrees_with(self, other: Waits, end: Int) -> Bool {
  identical(@tables, other.tables) and @capacity == other.capacity and every half: Half {
    if half.column < end { @has(half) == other.has(half) }
  }
}

pub proof fn same_chains(waits: Waits, other: Waits, end: Int, chain: Chain, to: Int) {
  require waits.agrees_with(other, end), to < end
  claim waits.is_chain(chain, to) == other.is_chain(chain, to)
  decreases chain.halves.size

  if chain.halves.last() is some(half) and half.left.origin < to {
    same_chains(waits, other, end, chain.shorter(), half.left.origin)
  }
}

// A match of the first head can begin with one of the second.
pub spec fn opens(tables: Tables, outer: Int, inner: Int) -> Bool {
  opaque

  outer < tables.head_count and inner < tables.head_count and every heads: BitSet {
    if expects_first_heads(tables, heads) and heads.has(outer) { heads.has(inner) }
  }
}

// The symbol that a stack needs next.
pub spec fn needed_by(tables: Tables, stack: [Pair]) -> Int {
  stack.last()?.right else tables.start
}

pub spec fn is_nested(tables: Tables, stack: [Pair]) -> Bool {
  decreases stack.size

  pair = stack.last() else return true
  outer = stack[..stack.size - 1]
  opens(tables, needed_by(tables, outer), pair.head) and is_nested(tables, outer)
}

// That `roots` accounts for the chains that have this stack, once `rest` has finished them.
pub spec data Goal { stack: List<Pair>, rest: Way, roots: List<Match> }

pub spec fn Waits.allows(self, goal: Goal) -> Bool {
  is_nested(@tables, goal.stack) and goal.roots.size <= @capacity
}

pub spec fn Waits.is_met(self, goal: Goal, way: Way) -> Bool {
  accounts_for(goal.roots, @capacity, joined(way, goal.rest, 0))
}

// The end of a chain, from `origin` on. Its pairs are innermost first.
pub spec data Thread { origin: Int, pairs: List<Pair>, way: Way }

pub spec fn Half.thread(self) -> Thread {
  Thread { origin: @left.origin, pairs: [@pair], way: lifted(@left.way, @pair.cost) }
}

pub spec fn Thread.inside(self, half: Half) -> Thread {
  Thread {
    origin: half.left.origin,
    pairs: wrapped(@pairs, half.pair),
    way: joined(half.left.way, @way, half.pair.cost),
  }
}

pub spec fn stacked(outer: [Pair], inner: [Pair]) -> [Pair] {
  decreases inner.size

  pair = inner.last() else return outer
  stacked(wrapped(outer, pair), inner[..inner.size - 1])
}

// Each chain that ends with the thread, and has the goal's stack, meets the goal.
pub spec fn Waits.meets(self, goal: Goal, thread: Thread) -> Bool {
  opaque

  every chain: Chain {
    if @is_chain(chain, thread.origin) and stacked(chain.stack(), thread.pairs) == goal.stack {
      @is_met(goal, joined(chain.way(), thread.way, 0))
    }
  }
}

pub proof fn meets_alike(waits: Waits, other: Waits, end: Int, goal: Goal, thread: Thread) {
  require waits.agrees_with(other, end), thread.origin < end
  claim waits.meets(goal, thread) == other.meets(goal, thread)

  prove every chain: Chain {
    waits.is_chain(chain, thread.origin) == other.is_chain(chain, thread.origin)
  } by {
    same_chains(waits, other, end, chain, thread.origin)
  }
}

// If a shortlist's matches meet a goal, so does all that it accounts for.
pub proof fn meets_enough(waits: Waits, goal: Goal, shortlist: [Match], thread: Thread) {
  require waits.allows(goal),
    is_ranked(shortlist, waits.capacity),
    not has_unused(shortlist),
    accounts_for(shortlist, waits.capacity, thread.way)
  require every held in shortlist { waits.meets(goal, Thread { ..thread, way: way_of(held) }) }
  claim waits.meets(goal, thread)

  prove every chain: Chain {
    if waits.is_chain(chain, thread.origin) and stacked(chain.stack(), thread.pairs) == goal.stack {
      waits.is_met(goal, joined(chain.way(), thread.way, 0))
    }
  } by {
    enough_between(goal.roots, waits.capacity, chain.way(), shortlist, thread.way, goal.rest)
  }
}

// A thread that meets a goal still does inside any pair that waits for it.
pub proof fn meets_any_outside(waits: Waits, goal: Goal, thread: Thread, half: Half) {
  require waits.meets(goal, thread),
    waits.has(half),
    half.left.origin < half.column == thread.origin
  claim waits.meets(goal, thread.inside(half))

  longer = thread.inside(half)
  prove every chain: Chain {
    if waits.is_chain(chain, longer.origin) and stacked(chain.stack(), longer.pairs) == goal.stack {
      waits.is_met(goal, joined(chain.way(), longer.way, 0))
    }
  } by {
    prove joined(chain.way(), longer.way, 0) == joined(chain.with_half(half).way(), thread.way, 0)
  }
}

proof fn outer_is_nested(tables: Tables, outer: [Pair], inner: [Pair]) {
  require is_nested(tables, stacked(outer, inner))
  claim is_nested(tables, outer)
  claim if inner.last() is some(pair) { opens(tables, needed_by(tables, outer), pair.head) }
  decreases inner.size

  pair = inner.last() else return
  outer_is_nested(tables, wrapped(outer, pair), inner[..inner.size - 1])
}

// The half waits where the thread starts, for a symbol that can begin with it.
pub spec fn Waits.is_around(self, half: Half, thread: Thread) -> Bool {
  @has(half)
    and half.left.origin < half.column == thread.origin
    and if thread.pairs.last() is some(pair) {
      opens(@tables, half.pair.right, pair.head)
    } else {
      true
    }
}

// A thread meets a goal if it does inside every pair that waits for it.
pub proof fn meets_all_outside(waits: Waits, goal: Goal, thread: Thread) {
  require waits.allows(goal), thread.origin > 0
  require every half: Half {
    if waits.is_around(half, thread) { waits.meets(goal, thread.inside(half)) }
  }

  claim waits.meets(goal, thread)

  prove every chain: Chain {
    if waits.is_chain(chain, thread.origin) and stacked(chain.stack(), thread.pairs) == goal.stack {
      waits.is_met(goal, joined(chain.way(), thread.way, 0))
    }
  } by {
    half = chain.halves[chain.halves.size - 1]
    outer_is_nested(waits.tables, chain.stack(), thread.pairs)
    prove joined(chain.way(), thread.way, 0)
      == joined(chain.shorter().way(), thread.inside(half).way, 0)
  }
}

// Any goal that's met by all the pairs that wait at the half's column is met by it too.
pub spec fn Waits.covers(self, half: Half) -> Bool {
  opaque

  every goal: Goal {
    if @allows(goal) and @all_meet(goal, half.column) { @meets(goal, half.thread()) }
  }
}

pub spec fn Waits.all_meet(self, goal: Goal, column: Int) -> Bool {
  opaque

  every half: Half {
    if half.left.origin < half.column == column and @has(half) { @meets(goal, half.thread()) }
  }
}

// It lacks some of the other's pairs at this column, but none that a goal needs.
pub spec fn Waits.is_thinner(self, other: Waits, column: Int) -> Bool {
  @agrees_with(other, column)
    and (every half: Half {
      if @has(half) { other.has(half) }
    })
    and every goal: Goal {
      if @allows(goal) and @all_meet(goal, column) { other.all_meet(goal, column) }
    }
}

pub proof fn thinner_covers(waits: Waits, other: Waits, half: Half) {
  require waits.is_thinner(other, half.column), other.has(half), half.left.origin < half.column
  claim waits.covers(half)

  prove every goal: Goal {
    if other.all_meet(goal, half.column) { waits.meets(goal, half.thread()) }
  } by {
    meets_alike(waits, other, half.column, goal, half.thread())
  }
}

pub proof fn still_covers(waits: Waits, earlier: Waits, end: Int, half: Half) {
  require waits.agrees_with(earlier, end),
    earlier.covers(half),
    half.left.origin < half.column < end
  claim waits.covers(half)

  prove every goal: Goal {
    every thread: Thread {
      if thread.origin < end { waits.meets(goal, thread) == earlier.meets(goal, thread) }
    }
  } by {
    meets_alike(waits, earlier, end, goal, thread)
  }
}

pub proof fn stays_nested(tables: Tables, stack: [Pair], pair: Pair) {
  require is_nested(tables, stack), opens(tables, needed_by(tables, stack), pair.head)
  claim is_nested(tables, wrapped(stack, pair))
}

// If all the chains to a column meet a goal, so would one that ended with a half that they cover.
pub proof fn covered_meets(waits: Waits, goal: Goal, chain: Chain, half: Half) {
  require waits.allows(goal), waits.covers(half), waits.is_chain(chain, half.left.origin)
  require wrapped(chain.stack(), half.pair) == goal.stack
  require every other: Chain {
    if waits.is_chain(other, half.column) and other.stack() == goal.stack {
      waits.is_met(goal, other.way())
    }
  }

  claim waits.is_met(goal, joined(chain.way(), half.left.way, half.pair.cost))

  bare = Thread { origin: half.column, pairs: [], way: Way { cost: 0, edges: [] } }
  prove every other: Half {
    if other.left.origin < other.column == half.column and waits.has(other) {
      waits.meets(goal, other.thread())
    }
  } by {
    meets_any_outside(waits, goal, bare, other)
  }
}
