// Finds the cheapest way for each symbol to match no tokens. That's the same at every position, so
// it's worked out once for a grammar, and the chart never holds an empty span.

import graph { Graph }
import ./derivations { DerivationId, Derivations, Parts }
import ./promises { has_empty_body }
import ./rules { GrammarError, Rule }
import ./steps { Step, Steps }

// A head's cost fits in an Int. A prefix's needn't, since it's never a node of a tree.
pub data Empty { cost: i128, derivation: DerivationId }

// `cheapest` is indexed by symbol, and has none for a symbol that needs a token.
pub data Empties { cheapest: List<Empty?>, derivations: Derivations }

pub fn empties_of(steps: Steps, rules: [Rule]) -> Empties fails GrammarError {
  claim if succeeds { result.is_settled(steps, rules) }
  claim never fails :no_start_rule(_)
  claim if not has_empty_body(rules) {
    succeeds and every empty in result.cheapest { empty is none }
  }

  var empties = Empties {
    cheapest: List<Empty?>.filled(steps.symbol_count, none),
    derivations: Derivations.new(),
  }

  for index, rule in rules {
    invariant empties.has_empty_rules(steps, rules[..index])

    if not rule.body.is_empty() { continue }
    head = steps.names[rule.head]
    if empties.has_way(head, rule.cost) { continue }
    empties.set(head, rule.cost, Parts { rule: index, left: none, right: none })
  }

  // Each round reaches trees that are one rule taller. A cheapest tree never needs a symbol below
  // itself, so only a negative loop can go on improving.
  var rounds = 0, chosen = List<Step?>.filled(steps.symbol_count, none)
  loop {
    invariant empties.has_empty_rules(steps, rules)

    var improved: Size? = none, too_dear: Size? = none
    for at, step in steps.all {
      invariant if improved is none and too_dear is none {
        every done in 0..at { empties.has_step(steps.all[done]) }
      }

      invariant if not has_empty_body(rules) {
        improved is none and too_dear is none and every empty in empties.cheapest { empty is none }
      }

      left = empties.cheapest[step.left] else continue
      var cost = left.cost + step.cost
      var parts = Parts { rule: step.rule, left: left.derivation, right: none }
      if step.right is some(symbol) {
        right = empties.cheapest[symbol] else continue
        cost += right.cost
        parts.right = right.derivation
      }

      if empties.has_way(step.parent, cost) { continue }
      if step.rule is none or Int.of(cost) is not none {
        empties.set(step.parent, cost, parts)
        chosen[step.parent] = step
        improved = step.head
      } else if cost < 0 {
        // A loop that doubles a cost can overflow before the rounds run out.
        chosen[step.parent] = step
        if find_loop(chosen) is some(head) { fail :negative_loop(steps.names.key_at(head)) }
        fail :empty_cost_overflow(steps.names.key_at(step.head))
      } else {
        // This only matters if the symbol ends up with no cheaper way.
        too_dear = step.head
      }
    }

    rounds += 1
    match (improved, too_dear) {
      (some(head), _) => if rounds > steps.head_count + 1 {
        fail :negative_loop(steps.names.key_at(head))
      }
      (none, some(head)) => fail :empty_cost_overflow(steps.names.key_at(head))
      (none, none) => return empties
    }
  }
}

// Given the step that last made each symbol cheaper, returns a head that was made cheaper by way of
// itself. Heads are numbered first, and every loop has one.
fn find_loop(chosen: [Step?]) -> Size? {
  uses = Graph.of(chosen, (edit graph, choice) => {
    step = choice else return
    graph.add(step.left)
    if step.right is some(right) { graph.add(right) }
  })

  uses.cycles().find_where(cycle => cycle is not none)
}

// Says whether a symbol is known to match nothing at this cost or less.
fn Empties.has_way(self, symbol: Size, cost: i128) -> Bool {
  @cheapest[symbol] is some(held) and held.cost <= cost
}

fn Empties.set(edit self, symbol: Size, cost: i128, parts: Parts) {
  @cheapest[symbol] = Empty { cost, derivation: @derivations.add(:joined(parts)) }
}

pub spec fn Empties.cost_of(self, symbol: Size) -> Int? { (try try @cheapest.get(symbol)).cost }

pub spec fn Empties.is_at_most(self, symbol: Size, cost: Int) -> Bool {
  @cost_of(symbol) is some(lowest) and lowest <= cost
}

// No empty rule and no step gives a symbol a cheaper way.
pub spec fn Empties.is_settled(self, steps: Steps, rules: [Rule]) -> Bool {
  @has_empty_rules(steps, rules) and every step in steps.all { @has_step(step) }
}

spec fn Empties.has_empty_rules(self, steps: Steps, rules: [Rule]) -> Bool {
  every rule in rules {
    if rule.body.size == 0 {
      steps.names.get(rule.head) is some(head) and @is_at_most(head, rule.cost)
    }
  }
}

pub spec fn Empties.has_step(self, step: Step) -> Bool {
  left = @cost_of(step.left) else return true
  symbol = step.right else return @is_at_most(step.parent, left + step.cost)
  right = @cost_of(symbol) else return true
  @is_at_most(step.parent, left + right + step.cost)
}
