// Drops waiting pairs that can't be part of the best readings.
//
// A repair can let a phrase start almost anywhere, as a supplied stop does for a sentence. The
// chart would then carry on a match from each of those columns to the end. But two matches that
// have the same stack of unfinished pairs around them, back to the same column, can go on in just
// the same ways. So they compete for one shortlist, and a pair that wins no place in any isn't
// needed.

import bitset { BitSet }
import ./context { Context, expects_first_heads }
import ./derivations { DerivationId, Derivations }
import ./frontier { Frontier }
import ./offers { apply_lift, combine }
import ./proofs/chains {
  Goal, Half, Thread, Waits, meets_all_outside, meets_any_outside, meets_enough, opens, wrapped,
}
import ./proofs/enough { joined, way_of }
import ./shortlist { Match, Ranking, Way, accounts_for, follows, has_unused, has_way }
import ./spans { Item }
import ./stacks { StackId, Stacks }
import ./tables { Lift, Pair, Tables }
import ./waiting { Waiting, WaitingPairs, is_filed, stands_in }

part proofs/thinning

// The pairs that need a symbol are thinned once there are this many more than twice what the last
// thinning left. So little time goes on it, even where it drops nothing.
const margin = 4

// Decides when one chart's pairs are thinned.
pub type Schedule {
  // For each symbol, how many pairs were left waiting for it when they were last thinned.
  survivors: Map<Size, Int> = Map(),
  pub readonly has_dropped: Bool = false,
}

pub fn Schedule.new() -> Schedule { Schedule {} }

pub fn Schedule.is_due(self, symbol: Size, rivals: [Waiting]) -> Bool {
  rivals.size >= 2 * (@survivors.get(symbol) else 0) + margin
}

pub fn Schedule.record(edit self, symbol: Size, rivals: [Waiting], kept: [Waiting]) {
  @survivors[symbol] = kept.size
  if kept.size < rivals.size { @has_dropped = true }
}

// What the chart has found before the current column.
pub data Past {
  context: read Context,
  expected: [BitSet],
  waiting: read WaitingPairs,
  lefts: [List<Match>],
  waits: ProofOnly<Waits>,
}

// A shortlist for each stack, from the column where its outermost pair starts to the current one.
type Threads = Frontier<StackId>

// The threads that start at one column.
type Bundle = Map<StackId, List<Match>>

// Follows some pairs back through the pairs around them.
type Sweep {
  past: read Past,
  stacks: Stacks = Stacks(),
  threads: Threads = Threads(),
  // The heads that each head's rules can begin with, as far as they've been needed.
  first_heads: Map<Size, BitSet> = Map(),
  work: Int = 0,
}

// Returns those of the rivals that are needed. They all wait at the current column.
pub fn thinned(edit ranking: Ranking, past: Past, rivals: [Waiting]) -> List<Waiting> {
  proved require past.is_valid(ranking)
  claim follows(ranking, old ranking) and every rival in result { rivals.has(rival) }
  claim every goal: Goal {
    if past.waits.allows(goal) and past.all_meet(goal, result) { past.all_meet(goal, rivals) }
  }

  // A sweep's derivations only serve to find its winners.
  derivations = replace(edit ranking.derivations, Derivations())
  var sweep = Sweep { past }
  sweep.begin(edit ranking, rivals)

  // Where phrases nest, the stacks may be countless. So this stops at about the work that the chart
  // has put into the rivals, as they built up one by one.
  while sweep.threads.spans.size > 1 and sweep.work < rivals.size * (16 + rivals.size / 2) {
    sweep.step(edit ranking)
  }

  winners = winners_of(ranking.derivations, sweep.threads)
  kept = rivals.filter(rival => past.lefts[rival.left].any(each => winners.has(each.derivation)))
  if kept.size < rivals.size and not sweep.only_needs(edit ranking, kept) {
    panic("a pair that was needed has been dropped")
  }

  ranking.derivations = derivations
  kept
}

// Returns the derivations of the rivals' matches that the threads were made from.
fn winners_of(derivations: Derivations, threads: Threads) -> Set<DerivationId> {
  var winners = Set<DerivationId>(), seen = Set<DerivationId>()
  for _, bundle in threads.spans {
    for _, shortlist in bundle {
      for thread in shortlist {
        if rival_in(derivations, thread.derivation, edit seen) is some(own) { winners.add(own) }
      }
    }
  }

  winners
}

// Each of a thread's pairs has the rest of the thread on its right, down to the innermost, which
// has just the rival's match on its left. Threads share their inner parts, so this returns none on
// meeting one that has been followed already.
fn rival_in(
  derivations: Derivations,
  thread: DerivationId,
  edit seen: Set<DerivationId>,
) -> DerivationId? {
  var id = thread
  while seen.add(id) {
    :joined(parts) = derivations.all[id] else panic("a thread is made of pairs")
    id = parts.right else return parts.left
  }

  none
}

// Checks that these pairs alone give the same threads.
fn Sweep.only_needs(self, edit ranking: Ranking, kept: [Waiting]) -> Bool {
  proved require @is_valid(ranking)
  claim follows(ranking, old ranking)
  claim every goal: Goal {
    if result and @past.waits.allows(goal) and @past.all_meet(goal, kept) { @meets(goal) }
  }

  var again = Sweep { past: @past, stacks: @stacks }
  again.begin(edit ranking, kept)
  while again.threads.spans.any((origin, _) => not @threads.spans.has(origin)) {
    invariant follows(ranking, old ranking) and again.is_valid(ranking) and again.stands_for(kept)
    invariant again.stacks.extends(@stacks)

    again.step(edit ranking)
  }

  is_part_of(@threads, again.threads)
}

fn is_part_of(few: Threads, whole: Threads) -> Bool {
  claim every ranking: Ranking {
    every entry: Entry {
      if result
          and are_valid_threads(ranking, few)
          and are_valid_threads(ranking, whole)
          and lists(few, entry) {
        lists(whole, entry)
      }
    }
  }

  few.spans.all((origin, bundle) => bundle.all((stack, shortlist) => {
    whole.spans.get(origin) is some(other)
      and other.get(stack) is some(same)
      and are_same(shortlist, same)
  }))
}

fn are_same(a: [Match], b: [Match]) -> Bool {
  claim if result {
    a.size == b.size and every at, each in a { each.cost == b[at].cost and each.path == b[at].path }
  }

  a.map(each => (each.cost, each.path)) == b.map(each => (each.cost, each.path))
}

fn Sweep.begin(edit self, edit ranking: Ranking, rivals: [Waiting]) {
  proved require @is_valid(ranking) and @threads.spans.is_empty()
  claim @follows(ranking, old self, old ranking) and @stands_for(rivals)

  for rival in rivals { @add_rival(edit ranking, rival) }
}

fn Sweep.add_rival(edit self, edit ranking: Ranking, rival: Waiting) {
  proved require @is_valid(ranking)
  claim @follows(ranking, old self, old ranking)
  claim every goal: Goal {
    if @past.waits.allows(goal) {
      @meets(goal) == ((old self).meets(goal) and @past.meets(goal, rival))
    }
  }

  Pair { parent, head, cost, .. } = rival.pair
  stack = @stacks.wrap(none, rival.pair)
  lift = Lift { parent, head, rule: none, cost, sibling: :absent }
  _ = apply_lift(
    edit ranking,
    edit @threads.shortlist(rival.origin, stack),
    lift,
    @past.lefts[rival.left],
  )
  proof meets_with_more(old self, self, ranking, rival.origin, stack, rival.left, cost, [
    Way { cost: 0, edges: [] },
  ])
}

// Replaces the shortest threads by longer ones.
fn Sweep.step(edit self, edit ranking: Ranking) {
  proved require @is_valid(ranking)
  claim @follows(ranking, old self, old ranking)
  claim every goal: Goal {
    if @past.waits.allows(goal) { @meets(goal) == (old self).meets(goal) }
  }

  (origin, bundle) = @threads.pop() else panic("a sweep only goes on while it has threads")
  spec rest = self
  proof meets_in_parts(old self, rest, origin, bundle)
  prove is_valid_bundle(ranking, bundle) and every stack, _ in bundle { @stacks.has(stack) }
  for stack, shortlist in bundle {
    invariant @follows(ranking, rest, old ranking) and is_valid_bundle(ranking, bundle)
    invariant every goal: Goal {
      if @past.waits.allows(goal) {
        @meets(goal)
          == (rest.meets(goal) and every done, matches in bundle {
            _rest.has(done) or rest.shortlist_meets(goal, origin, done, matches)
          })
      }
    }

    @lengthen(edit ranking, origin, stack, shortlist)
  }
}

// Adds a shortlist's threads inside each pair that waits for them.
fn Sweep.lengthen(
  edit self,
  edit ranking: Ranking,
  origin: Int,
  stack: StackId,
  shortlist: [Match],
) {
  proved require @is_valid(ranking) and ranking.is_valid(shortlist)
  require 0 < origin < @past.expected.size
  claim @follows(ranking, old self, old ranking)
  claim every goal: Goal {
    if @past.waits.allows(goal) {
      @meets(goal)
        == ((old self).meets(goal) and (old self).shortlist_meets(goal, origin, stack, shortlist))
    }
  }

  spec pairs = @stacks.pairs(stack)
  around = @past.pairs_around(edit @first_heads, origin, @stacks.outermost(stack).head)
  for at, outer in around {
    invariant every goal: Goal {
      if @past.waits.allows(goal) {
        @meets(goal)
          == ((old self).meets(goal)
            and every done in around[..at] { @past.meets_inside(goal, done, pairs, shortlist) })
      }
    }

    @add_inside(edit ranking, outer, stack, shortlist)
  }

  proof meets_around(@past, origin, pairs, shortlist, around)
}

fn Sweep.add_inside(
  edit self,
  edit ranking: Ranking,
  outer: Waiting,
  stack: StackId,
  inner: [Match],
) {
  proved require @is_valid(ranking) and ranking.is_valid(inner)
  claim @follows(ranking, old self, old ranking)
  claim every goal: Goal {
    if @past.waits.allows(goal) {
      @meets(goal)
        == ((old self).meets(goal)
          and @past.meets_inside(goal, outer, (old @stacks).pairs(stack), inner))
    }
  }

  longer = @stacks.wrap(stack, outer.pair)
  edit shortlist = @threads.shortlist(outer.origin, longer)
  combine(edit ranking, edit shortlist, none, outer.pair.cost, @past.lefts[outer.left], inner)
  @work += 1
  proof meets_with_more(
    old self,
    self,
    ranking,
    outer.origin,
    longer,
    outer.left,
    outer.pair.cost,
    inner.map(way_of),
  )
}

// Returns the pairs at a column whose right halves can begin with this head.
fn Past.pairs_around(
  self,
  edit first_heads: Map<Size, BitSet>,
  column: Int,
  head: Size,
) -> List<Waiting> {
  proved require @is_whole() and are_first_heads(first_heads, @waits.tables)
  require 0 <= column < @expected.size
  claim are_first_heads(first_heads, @waits.tables) and @are_around(result, column, head)

  rights = @expected[column].list().filter(right => @waiting.has((column, right)))
  for right in rights {
    invariant are_first_heads(first_heads, @waits.tables)

    if not first_heads.has(right) { first_heads[right] = @context.expected_heads([right]) }
  }

  var around = List<Waiting>()
  for at, right in rights {
    invariant every done in rights[..at] {
      not opens(@waits.tables, done, head)
        or every each in @waiting[(column, done)] { around.has(each) }
    }

    if first_heads[right].has(head) { around.extend(@waiting[(column, right)]) }
  }

  prove every each: Waiting {
    every way: Way {
      if @has_at(column, each)
          and opens(@waits.tables, each.pair.right, head)
          and @has_left(each.left, way) {
        rights.has(each.pair.right)
      }
    }
  } by {
    prove @waits.has(half_of(each, column, way))
  }

  around
}
