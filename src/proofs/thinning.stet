// Why a sweep's threads stand for the pairs that it began with: they meet just the same goals.

part of thinning

// `waits` has the same pairs, and each is under the column and the symbol that it waits for.
pub spec fn Past.is_whole(self) -> Bool {
  @context.is_for(@waits.tables)
    and identical(@waits.waiting, @waiting)
    and identical(@waits.lefts[..], @lefts)
    and is_filed(@waiting)
    and every half: Half {
      if @waits.has(half)
          and half.pair.right < @waits.tables.head_count
          and @expected.get(half.column) is some(heads) {
        heads.has(half.pair.right)
      }
    }
}

pub spec fn Past.is_valid(self, ranking: Ranking) -> Bool {
  @is_whole()
    and @waits.capacity == ranking.capacity > 0
    and every shortlist in @lefts { ranking.is_valid(shortlist) }
}

spec fn are_first_heads(first_heads: Map<Size, BitSet>, tables: Tables) -> Bool {
  every right, heads in first_heads {
    expects_first_heads(tables, heads) and (right >= tables.head_count or heads.has(right))
  }
}

spec fn is_valid_bundle(ranking: Ranking, bundle: Bundle) -> Bool {
  every _, shortlist in bundle { ranking.is_valid(shortlist) }
}

spec fn are_valid_threads(ranking: Ranking, threads: Threads) -> Bool {
  every _, bundle in threads.spans { is_valid_bundle(ranking, bundle) }
}

// One way to have a stack of pairs from `origin` to the current column.
spec data Entry { origin: Int, stack: StackId, way: Way }

spec fn holds(threads: Threads, capacity: Int, entry: Entry) -> Bool {
  threads.spans.get(entry.origin) is some(bundle)
    and bundle.get(entry.stack) is some(shortlist)
    and accounts_for(shortlist, capacity, entry.way)
}

// The entry itself is in its shortlist.
spec fn lists(threads: Threads, entry: Entry) -> Bool {
  threads.spans.get(entry.origin) is some(bundle)
    and bundle.get(entry.stack) is some(shortlist)
    and has_way(shortlist, entry.way)
}

spec fn Sweep.is_valid(self, ranking: Ranking) -> Bool {
  @past.is_valid(ranking)
    and are_valid_threads(ranking, @threads)
    and are_first_heads(@first_heads, @past.waits.tables)
    and @has_stacks()
}

spec fn Sweep.has_stacks(self) -> Bool {
  every _, bundle in @threads.spans {
    every stack, shortlist in bundle { @stacks.has(stack) and not has_unused(shortlist) }
  }
}

spec fn Sweep.follows(self, ranking: Ranking, earlier: Sweep, was: Ranking) -> Bool {
  follows(ranking, was) and @is_valid(ranking) and @stacks.extends(earlier.stacks)
}

spec fn Sweep.thread_of(self, entry: Entry) -> Thread {
  Thread { origin: entry.origin, pairs: @stacks.pairs(entry.stack), way: entry.way }
}

spec fn Sweep.meets(self, goal: Goal) -> Bool {
  opaque

  every entry: Entry {
    if lists(@threads, entry) { @past.waits.meets(goal, @thread_of(entry)) }
  }
}

spec fn Sweep.stands_for(self, rivals: [Waiting]) -> Bool {
  every goal: Goal {
    if @past.waits.allows(goal) { @meets(goal) == @past.all_meet(goal, rivals) }
  }
}

spec fn Past.has_left(self, left: Size, way: Way) -> Bool {
  @lefts.get(left) is some(shortlist) and accounts_for(shortlist, @waits.capacity, way)
}

// Each way to have this left half, followed by each of the rights, is a thread that meets the goal.
spec fn Past.joins_meet(
  self,
  goal: Goal,
  origin: Int,
  pairs: [Pair],
  left: Size,
  cost: Int,
  rights: [Way],
) -> Bool {
  opaque

  every way: Way {
    every right in rights {
      if @has_left(left, way) {
        @waits.meets(goal, Thread { origin, pairs, way: joined(way, right, cost) })
      }
    }
  }
}

pub spec fn Past.meets(self, goal: Goal, rival: Waiting) -> Bool {
  @joins_meet(goal, rival.origin, [rival.pair], rival.left, rival.pair.cost, [
    Way { cost: 0, edges: [] },
  ])
}

pub spec fn Past.all_meet(self, goal: Goal, rivals: [Waiting]) -> Bool {
  every rival in rivals { @meets(goal, rival) }
}

// A pair meets a goal just if all the halves that it stands in for do.
pub proof fn meets_by_halves(past: Past, goal: Goal, rival: Waiting, column: Int) {
  claim past.meets(goal, rival) == every half: Half {
    if half.column == column and stands_in(rival, past.lefts, past.waits.capacity, half) {
      past.waits.meets(goal, half.thread())
    }
  }

  nothing = Way { cost: 0, edges: [] }
  prove every way: Way {
    half_of(rival, column, way).thread() == Thread {
      origin: rival.origin,
      pairs: [rival.pair],
      way: joined(way, nothing, rival.pair.cost),
    }
      and past.has_left(rival.left, way)
        == stands_in(rival, past.lefts, past.waits.capacity, half_of(rival, column, way))
  }
}

spec fn half_of(waiting: Waiting, column: Int, way: Way) -> Half {
  Half { left: Item { origin: waiting.origin, symbol: 0, way }, column, pair: waiting.pair }
}

spec fn Past.meets_inside(self, goal: Goal, outer: Waiting, pairs: [Pair], inner: [Match]) -> Bool {
  @joins_meet(
    goal,
    outer.origin,
    wrapped(pairs, outer.pair),
    outer.left,
    outer.pair.cost,
    inner.map(way_of),
  )
}

spec fn Past.matches_meet(
  self,
  goal: Goal,
  origin: Int,
  pairs: [Pair],
  shortlist: [Match],
) -> Bool {
  opaque

  every held in shortlist {
    @waits.meets(goal, Thread { origin, pairs, way: way_of(held) })
  }
}

spec fn Sweep.shortlist_meets(
  self,
  goal: Goal,
  origin: Int,
  stack: StackId,
  shortlist: [Match],
) -> Bool {
  @past.matches_meet(goal, origin, @stacks.pairs(stack), shortlist)
}

proof fn meets_in_parts(whole: Sweep, rest: Sweep, origin: Int, bundle: Bundle) {
  require identical(whole.past, rest.past), identical(whole.stacks, rest.stacks)
  require whole.threads.spans.has(origin),
    identical(whole.threads.spans[origin], bundle),
    not rest.threads.spans.has(origin)
  require every other: Int {
    other == origin or identical(rest.threads.spans.get(other), whole.threads.spans.get(other))
  }

  claim every goal: Goal {
    whole.meets(goal)
      == (rest.meets(goal) and every stack, shortlist in bundle {
        rest.shortlist_meets(goal, origin, stack, shortlist)
      })
  }

  prove every stack, shortlist in bundle {
    every held in shortlist {
      lists(whole.threads, Entry { origin, stack, way: way_of(held) })
    }
  }
}

// One shortlist has gained some joined ways, and nothing else.
proof fn meets_with_more(
  was: Sweep,
  now: Sweep,
  ranking: Ranking,
  origin: Int,
  stack: StackId,
  left: Size,
  cost: Int,
  rights: [Way],
) {
  spec past = now.past
  spec capacity = ranking.capacity

  require identical(was.past, past),
    was.has_stacks(),
    now.is_valid(ranking),
    now.stacks.extends(was.stacks)
  require every entry: Entry {
    if holds(was.threads, capacity, entry) { holds(now.threads, capacity, entry) }
  }

  require every way: Way {
    every right in rights {
      if past.has_left(left, way) {
        holds(now.threads, capacity, Entry { origin, stack, way: joined(way, right, cost) })
      }
    }
  }

  require every entry: Entry {
    if lists(now.threads, entry) and not lists(was.threads, entry) {
      entry.origin == origin
        and entry.stack == stack
        and past.lefts.get(left) is some(lefts)
        and any held in lefts {
          any right in rights { entry.way == joined(way_of(held), right, cost) }
        }
    }
  }

  claim every goal: Goal {
    if past.waits.allows(goal) {
      now.meets(goal)
        == (was.meets(goal)
          and past.joins_meet(goal, origin, now.stacks.pairs(stack), left, cost, rights))
    }
  } by {
    if now.meets(goal) { meets_all_held(now, ranking, goal) }
    prove every entry: Entry {
      if lists(was.threads, entry) {
        holds(was.threads, capacity, entry) and was.thread_of(entry) == now.thread_of(entry)
      }
    }
  }
}

proof fn meets_all_held(sweep: Sweep, ranking: Ranking, goal: Goal) {
  spec waits = sweep.past.waits

  require sweep.is_valid(ranking), waits.allows(goal), sweep.meets(goal)

  claim every entry: Entry {
    if holds(sweep.threads, ranking.capacity, entry) { waits.meets(goal, sweep.thread_of(entry)) }
  } by {
    shortlist = sweep.threads.spans[entry.origin][entry.stack]
    prove every held in shortlist { lists(sweep.threads, Entry { ..entry, way: way_of(held) }) }
    meets_enough(waits, goal, shortlist, sweep.thread_of(entry))
  }
}

spec fn Past.has_at(self, column: Int, waiting: Waiting) -> Bool {
  @waiting.get((column, waiting.pair.right)) is some(others) and others.has(waiting)
}

spec fn Past.are_around(self, around: [Waiting], column: Int, head: Size) -> Bool {
  (every each in around { @has_at(column, each) }) and every each: Waiting {
    if @has_at(column, each)
        and opens(@waits.tables, each.pair.right, head)
        and (any way: Way { @has_left(each.left, way) }) {
      around.has(each)
    }
  }
}

proof fn meets_around(
  past: Past,
  origin: Int,
  pairs: [Pair],
  shortlist: [Match],
  around: [Waiting],
) {
  spec waits = past.waits

  require past.is_whole(),
    origin > 0,
    pairs.last() is some(pair) and past.are_around(around, origin, pair.head)

  claim every goal: Goal {
    if waits.allows(goal) {
      past.matches_meet(goal, origin, pairs, shortlist)
        == every outer in around { past.meets_inside(goal, outer, pairs, shortlist) }
    }
  } by {
    if past.matches_meet(goal, origin, pairs, shortlist) {
      prove every outer in around { past.meets_inside(goal, outer, pairs, shortlist) } by {
        prove every way: Way {
          every held in shortlist {
            if past.has_left(outer.left, way) {
              waits.meets(
                goal,
                Thread { origin, pairs, way: way_of(held) }.inside(half_of(outer, origin, way)),
              )
            }
          }
        } by {
          meets_any_outside(
            waits,
            goal,
            Thread { origin, pairs, way: way_of(held) },
            half_of(outer, origin, way),
          )
        }
      }
    }

    if every outer in around { past.meets_inside(goal, outer, pairs, shortlist) } {
      prove every held in shortlist {
        waits.meets(goal, Thread { origin, pairs, way: way_of(held) })
      } by {
        thread = Thread { origin, pairs, way: way_of(held) }
        prove every half: Half {
          if waits.is_around(half, thread) { waits.meets(goal, thread.inside(half)) }
        } by {
          prove any outer in around { stands_in(outer, past.lefts, waits.capacity, half) }
        }

        meets_all_outside(waits, goal, thread)
      }
    }
  }
}
