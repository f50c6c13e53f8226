// Numbers stacks of unfinished pairs. Each pair in a stack is part of the right half of the one
// outside it.

import ./proofs/chains { wrapped }
import ./tables { Pair }

pub type StackId = index of Stacks.all

// `pairs` has the whole stack, innermost first.
type Stack { outermost: Pair, pairs: ProofOnly<List<Pair>> }

pub type Stacks { all: List<Stack> = [], ids: Map<(StackId?, Pair), StackId> = Map() }
  claim every stack in @all { stack.pairs.last() == stack.outermost }
  claim every (inner, pair), id in @ids {
    (if inner is some(at) { Int(at) < @all.size } else { true })
      and @all.get(Int(id)) is some(stack)
      and stack.pairs == pairs_in(@all, inner) + [pair]
  }

pub fn Stacks.new() -> Stacks { Stacks {} }

// Returns the stack that has this pair outside the inner one, if there's one. However often a pair
// such as `list = item list` is repeated, one list finishes them all, so it only counts once.
pub fn Stacks.wrap(edit self, inner: StackId?, pair: Pair) -> StackId {
  claim @has(result) and @pairs(result) == wrapped(pairs_in(old @all, inner), pair)
  claim @extends(old self)

  if inner is some(id) and @outermost(id) == pair and pair.ends_with_head() { return id }
  if @ids.get((inner, pair)) is some(id) { return id }

  id = StackId(@all.size)
  @all.push(Stack { outermost: pair, pairs: proof_only(pairs_in(@all, inner) + [pair]) })
  @ids[(inner, pair)] = id
  id
}

pub fn Stacks.outermost(self, id: StackId) -> Pair {
  claim @has(id) and @pairs(id).last() == result

  @all[id].outermost
}

pub spec fn Stacks.has(self, id: StackId) -> Bool { Int(id) < @all.size }
pub spec fn Stacks.pairs(self, id: StackId) -> [Pair] { pairs_in(@all, id) }

pub spec fn Stacks.extends(self, earlier: Stacks) -> Bool {
  every id: StackId {
    if earlier.has(id) { @has(id) and @pairs(id) == earlier.pairs(id) }
  }
}

spec fn pairs_in(all: [Stack], id: StackId?) -> [Pair] {
  if id is some(at) and all.get(Int(at)) is some(stack) { stack.pairs } else { [] }
}
