// Finds the cheapest way for each symbol to match no tokens. That's the same at every position, so
// it's worked out once for a grammar, and the chart never holds an empty span.

import graph { Graph }
import ./derivations { DerivationId, Derivations, Parts }
import ./loops { head_on_loop, is_time_to_look }
import ./promises { has_bonus, has_empty_body }
import ./rules { GrammarError, Rule }
import ./steps { Step, Steps }

part proofs/empties

// The search follows a head's cost far past 64 bits, since bonuses may bring a symbol that uses it
// back in range. A rule's body can still add up billions of such costs in an i128.
const max_head_cost: i128 = 1 << 95

// A head's final cost fits in an Int. A prefix's needn't, since it's never a node of a tree. `left`
// and `right` are the empty symbols that it's made from.
pub data Empty { cost: i128, rule: Int?, left: Size? = none, right: Size? = none }

// The lists are indexed by symbol, and have none for a symbol that needs a token.
pub data Empties {
  cheapest: List<Empty?>,
  roots: List<DerivationId?> = [],
  derivations: Derivations = Derivations.new(),
}

pub fn empties_of(steps: Steps, rules: [Rule]) -> Empties fails GrammarError {
  spec is_plain = not has_bonus(rules)
    and steps.is_in_order()
    and every step in steps.all { step.cost >= 0 }
  claim if succeeds { result.is_settled(steps, rules) }
  claim if succeeds { result.derivations.all.size <= steps.symbol_count }
  claim never fails :no_start_rule(_)
  claim if not has_empty_body(rules) { succeeds and result.has_none() }
  claim if is_plain {
    not (fails :negative_loop(_)) and (fails or result.has_no_bonus())
  }

  var empties = Empties { cheapest: List<Empty?>.filled(steps.symbol_count, none) }
  for index, rule in rules {
    invariant empties.has_empty_rules(steps, rules[..index])

    if not rule.body.is_empty() { continue }
    head = steps.names[rule.head]
    if empties.has_way(head, rule.cost) { continue }
    empties.cheapest[head] = Empty { cost: rule.cost, rule: index }
  }

  // Each round reaches trees that are one rule taller. A cheapest tree never needs a symbol below
  // itself, so only a negative loop can go on improving.
  may_loop = rules.any(rule => rule.cost < 0)
  var rounds = 0
  loop {
    invariant empties.has_empty_rules(steps, rules)
      and (has_empty_body(rules) or empties.has_none())
    invariant if is_plain {
      empties.has_no_bonus()
        and (empties.has_no_step_due(steps) or rounds <= empties.final_count(steps))
    }

    (has_improved, too_dear) = empties.take_round(steps)
    if not has_improved {
      if (empties.find_overflow(steps.head_count) else too_dear) is some(head) {
        fail :empty_cost_overflow(steps.names.key_at(head))
      }

      empties.derive()
      return empties
    }

    rounds += 1
    if may_loop and is_time_to_look(rounds) and head_on_loop(empties.causes()) is some(head) {
      fail :negative_loop(steps.names.key_at(head))
    }

    if rounds > steps.head_count + 1 {
      head = head_on_loop(empties.causes()) else panic("only a loop goes on getting cheaper")
      fail :negative_loop(steps.names.key_at(head))
    }
  }
}

// Tries each step once. It returns whether anything got cheaper, and a head whose cost would pass
// `max_head_cost`.
fn Empties.take_round(edit self, steps: Steps) -> (Bool, Size?) fails GrammarError {
  spec can_settle = (old self).can_settle(steps)
  claim never fails :no_start_rule(_)
  claim @is_no_dearer_than(old self)
  claim if succeeds and result is (false, none) {
    every step in steps.all { @has_step(step) }
  }

  claim if (old self).has_none() { @has_none() and succeeds and result is (false, none) }
  claim if can_settle {
    succeeds
      and @has_no_bonus()
      and (not result.0 or not (old self).has_no_step_due(steps))
      and (@has_no_step_due(steps) or @final_count(steps) > (old self).final_count(steps))
  }

  var has_improved = false, too_dear: Size? = none
  spec var lowest: Size? = none
  for at, step in steps.all {
    invariant if (old self).has_none() { @has_none() and not has_improved and too_dear is none }
    invariant if not has_improved { identical(self, old self) }
    invariant if can_settle {
      @has_no_bonus() and (not has_improved or not (old self).has_no_step_due(steps))
    }

    invariant if can_settle {
      keeps_final(old self, self, steps) and @has_round_up_to(old self, steps, at, lowest)
    }

    left = @cheapest[step.left] else continue
    var cost = left.cost + step.cost
    if step.right is some(symbol) {
      right = @cheapest[symbol] else continue
      cost += right.cost
    }

    if @has_way(step.parent, cost) { continue }
    empty = Empty { cost, rule: step.rule, left: step.left, right: step.right }
    if step.rule is none or Int.min_value() <= cost <= max_head_cost {
      spec before = self
      @cheapest[step.parent] = empty
      has_improved = true
      proof if can_settle { takes_step(old self, before, self, steps, at, cost, lowest) }
      spec lowest = lowest_after(before, steps, lowest, step.parent, cost)
    } else if cost < 0 {
      // A loop that doubles a cost can overflow before the rounds run out.
      @cheapest[step.parent] = empty
      if head_on_loop(@causes()) is some(head) { fail :negative_loop(steps.names.key_at(head)) }
      fail :empty_cost_overflow(steps.names.key_at(step.head))
    } else {
      // This only matters if the symbol ends up with no cheaper way.
      too_dear = step.head
    }
  }

  proof if can_settle and lowest is some(head) {
    has_more_final(old self, self, steps, head, steps.head_count)
  }

  (has_improved, too_dear)
}

// Returns a head whose cost doesn't fit in an Int.
fn Empties.find_overflow(self, head_count: Size) -> Size? {
  @cheapest[..head_count].find_where(held => held is some(empty) and Int.of(empty.cost) is none)
}

// Leads from each symbol to those that it's made from.
fn Empties.causes(self) -> Graph {
  Graph.of(@cheapest, (edit causes, held) => {
    empty = held else return
    if empty.left is some(left) { causes.add(left) }
    if empty.right is some(right) { causes.add(right) }
  })
}

// Gives each empty symbol its derivation. This comes last, since a symbol may get cheaper in every
// round.
fn Empties.derive(edit self) {
  claim @derivations.all.size <= old @derivations.all.size + @cheapest.size

  order = @causes().reverse_toposort() catch _ { panic("costs that have settled have no loop") }
  @roots = List<DerivationId?>.filled(@cheapest.size, none)
  for symbol in order {
    Empty { rule, left, right, .. } = @cheapest[symbol] else continue
    parts = Parts {
      rule,
      left: left.map(each => @root_of(each)),
      right: right.map(each => @root_of(each)),
    }

    @roots[symbol] = @derivations.add(:joined(parts))
  }
}

pub fn Empties.root_of(self, symbol: Size) -> DerivationId {
  @roots[symbol] else panic("the symbol can be empty")
}

// Says whether a symbol is known to match nothing at this cost or less.
fn Empties.has_way(self, symbol: Size, cost: i128) -> Bool {
  @cheapest[symbol] is some(held) and held.cost <= cost
}

pub spec fn Empties.cost_of(self, symbol: Size) -> Int? { (try try @cheapest.get(symbol)).cost }

pub spec fn Empties.is_at_most(self, symbol: Size, cost: Int) -> Bool {
  @cost_of(symbol) is some(lowest) and lowest <= cost
}

// No empty rule and no step gives a symbol a cheaper way.
pub spec fn Empties.is_settled(self, steps: Steps, rules: [Rule]) -> Bool {
  @has_empty_rules(steps, rules) and every step in steps.all { @has_step(step) }
}

spec fn Empties.has_empty_rules(self, steps: Steps, rules: [Rule]) -> Bool {
  every rule in rules {
    if rule.body.size == 0 {
      steps.names.get(rule.head) is some(head) and @is_at_most(head, rule.cost)
    }
  }
}

pub spec fn Empties.has_step(self, step: Step) -> Bool {
  cost = @cost_by(step) else return true
  @is_at_most(step.parent, cost)
}

// What a step costs if its symbols are all empty.
pub spec fn Empties.cost_by(self, step: Step) -> Int? {
  left = try @cost_of(step.left)
  symbol = step.right else return left + step.cost
  left + (try @cost_of(symbol)) + step.cost
}

pub spec fn Empties.has_none(self) -> Bool {
  every empty in @cheapest { empty is none }
}

spec fn Empties.is_no_dearer_than(self, earlier: Empties) -> Bool {
  every symbol: Size {
    if earlier.cost_of(symbol) is some(cost) { @is_at_most(symbol, cost) }
  }
}
