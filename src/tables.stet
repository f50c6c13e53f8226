// Indexes a grammar's steps by the symbol that sets each one going, so that a parse only looks at
// the rules that its tokens touch.

import graph { Graph }
import ./derivations { DerivationId, Parts }
import ./empties { Empties, empties_of }
import ./loops { head_on_loop, is_time_to_look }
import ./promises { has_bonus, has_empty_body }
import ./rules { GrammarError, Rule }
import ./steps { Step, Steps, steps_of }

// Makes a match of `parent` from one match of another symbol, over the same span. It comes from
// a step with one symbol, or from one with two where the other is empty, and `cost` includes that.
pub data Lift { parent: Size, head: Size, rule: Int?, cost: i128, sibling: Sibling }

pub type Sibling = absent | empty_left(DerivationId) | empty_right(DerivationId)

pub fn Lift.parts(self, child: DerivationId) -> Parts {
  match @sibling {
    :absent => Parts { rule: @rule, left: child, right: none }
    :empty_left(left) => Parts { rule: @rule, left, right: child }
    :empty_right(right) => Parts { rule: @rule, left: child, right }
  }
}

// Makes a match of `parent` from a match of one symbol that's followed by a match of `right`.
pub data Pair { parent: Size, head: Size, rule: Int?, cost: Int, right: Size }

// Says whether it's the last step of a rule such as `list = item list`.
pub fn Pair.ends_with_head(self) -> Bool { @right == @head and @parent == @head }

// `lifts` is indexed by the symbol that's lifted, and `pairs` by the symbol on the left.
pub data Tables {
  names: Map<Text, Size>,
  start: Size,
  head_count: Size,
  lifts: List<List<Lift>>,
  pairs: List<List<Pair>>,
  empties: Empties,
  steps: ProofOnly<Steps>,
}

// The tables have all that the rules say.
pub spec fn Tables.is_for(self, start: Str, rules: [Rule]) -> Bool {
  @steps.is_for(start, rules)
    and identical(@names, @steps.names)
    and @start == @steps.start
    and @head_count == @steps.head_count
    and @pairs.size == @lifts.size
    and @empties.is_settled(@steps, rules)
    and every step in @steps.all { is_indexed(step, @lifts, @pairs, @empties) }
}

// A step is there as a pair, and as a lift for each way that one symbol can take its whole span.
pub spec fn is_indexed(
  step: Step,
  lifts: [List<Lift>],
  pairs: [List<Pair>],
  empties: Empties,
) -> Bool {
  right = step.right else return has_lift(lifts, step.left, step, 0)
  has_pair(pairs, step)
    and (if empties.cost_of(step.left) is some(cost) {
      has_lift(lifts, right, step, cost)
    } else {
      true
    })
    and if empties.cost_of(right) is some(cost) {
      has_lift(lifts, step.left, step, cost)
    } else {
      true
    }
}

pub spec fn has_lift(lifts: [List<Lift>], child: Size, step: Step, extra: Int) -> Bool {
  child < lifts.size and any lift in lifts[child] {
    lift.parent == step.parent and lift.head == step.head and lift.cost == step.cost + extra
  }
}

pub spec fn has_pair(pairs: [List<Pair>], step: Step) -> Bool {
  step.left < pairs.size and any pair in pairs[step.left] {
    pair.parent == step.parent
      and pair.head == step.head
      and pair.cost == step.cost
      and step.right == pair.right
  }
}

pub spec fn Tables.lifts_of(self, symbol: Int) -> [Lift] { @lifts.get(symbol) else [] }
pub spec fn Tables.pairs_of(self, symbol: Int) -> [Pair] { @pairs.get(symbol) else [] }

// Says whether a symbol is a head or a prefix, and not just a kind of token.
pub fn Tables.is_built(self, symbol: Size) -> Bool { symbol < @head_count or symbol >= @names.size }

pub fn tables_of(start: Str, rules: [Rule]) -> Tables fails GrammarError {
  claim if succeeds { result.is_for(start, rules) }
  claim (fails :no_start_rule(_)) == not rules.any(rule => rule.head == start)
  claim if not has_empty_body(rules) { never fails :empty_cost_overflow(_) }
  claim if not has_bonus(rules) { never fails :negative_loop(_) }

  steps = steps_of(start, rules)
  empties = empties_of(steps, rules)
  var lifts = List.filled(steps.symbol_count, List<Lift>())
  var pairs = List.filled(steps.symbol_count, List<Pair>())
  for at, step in steps.all {
    invariant every done in 0..at { is_indexed(steps.all[done], lifts, pairs, empties) }
    invariant if not has_bonus(rules) { are_free_of_bonuses(lifts) }

    Step { parent, head, left, rule, cost, .. } = step
    lift = Lift { parent, head, rule, cost, sibling: :absent }
    right = step.right else {
      lifts[left].push(lift)
      continue
    }

    pairs[left].push(Pair { parent, head, rule, cost, right })
    if empties.cheapest[left] is some(empty) {
      sibling = Sibling.empty_left(empties.root_of(left))
      lifts[right].push(Lift { ..lift, cost: lift.cost + empty.cost, sibling })
    }

    if empties.cheapest[right] is some(empty) {
      sibling = Sibling.empty_right(empties.root_of(right))
      lifts[left].push(Lift { ..lift, cost: lift.cost + empty.cost, sibling })
    }
  }

  if find_negative_loop(lifts, steps.head_count) is some(head) {
    fail :negative_loop(steps.names.key_at(head))
  }

  Tables {
    names: steps.names,
    start: steps.start,
    head_count: steps.head_count,
    lifts,
    pairs,
    empties,
    steps: proof_only(steps),
  }
}

// Returns a head on a negative loop of lifts, by Bellman and Ford's method. Prefixes are numbered
// in order and after the heads, so each round follows a chain from one head to the next.
fn find_negative_loop(lifts: [List<Lift>], head_count: Size) -> Size? {
  claim if are_free_of_bonuses(lifts) { result is none }

  var lowest = List.filled(lifts.size, i128(0)), children = List<Size?>.filled(lifts.size, none)
  for round in 0..head_count + 2 {
    invariant if are_free_of_bonuses(lifts) { round == 0 and lowest.all(cost => cost == 0) }

    var has_improved = false
    for symbol, symbol_lifts in lifts {
      for lift in symbol_lifts {
        cost = lowest[symbol] + lift.cost
        if cost >= lowest[lift.parent] { continue }
        lowest[lift.parent] = cost
        children[lift.parent] = symbol
        has_improved = true
      }
    }

    if not has_improved { return none }
    if is_time_to_look(round + 1) and find_loop(children) is some(head) { return head }
  }

  find_loop(children) else panic("only a loop goes on getting cheaper")
}

// Given the child whose lift last made each symbol cheaper, returns a head on a negative loop.
fn find_loop(children: [Size?]) -> Size? {
  head_on_loop(Graph.of(children, (edit causes, child) => causes.add(child else return)))
}

spec fn are_free_of_bonuses(lifts: [List<Lift>]) -> Bool {
  every symbol_lifts in lifts {
    every lift in symbol_lifts { lift.cost >= 0 }
  }
}
