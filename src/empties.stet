// Finds the cheapest way for each symbol to match no tokens. That's the same at every position, so
// it's worked out once for a grammar, and the chart never holds an empty span.

import graph { Graph }
import ./derivations { DerivationId, Derivations, Parts }
import ./promises { has_empty_body }
import ./rules { GrammarError, Rule }
import ./steps { Step, Steps }

// A head's cost fits in an Int. A prefix's needn't, since it's never a node of a tree.
pub data Empty { cost: i128, derivation: DerivationId }

// `cheapest` is indexed by symbol, and has none for a symbol that needs a token.
pub data Empties { cheapest: List<Empty?>, derivations: Derivations }

pub fn empties_of(steps: Steps, rules: [Rule]) -> Empties fails GrammarError {
  claim never fails :no_start_rule(_)
  claim if not has_empty_body(rules) {
    succeeds and every empty in result.cheapest { empty is none }
  }

  var empties = Empties {
    cheapest: List<Empty?>.filled(steps.symbol_count, none),
    derivations: Derivations.new(),
  }

  for index, rule in rules {
    if not rule.body.is_empty() { continue }
    _ = empties.offer(steps.names[rule.head], rule.cost, Parts {
      rule: index,
      left: none,
      right: none,
    })
  }

  // Each round reaches trees that are one rule taller. A cheapest tree never needs a symbol below
  // itself, so only a negative loop can go on improving.
  var rounds = 0, chosen = List<Step?>.filled(steps.symbol_count, none)
  loop {
    invariant if not has_empty_body(rules) {
      every empty in empties.cheapest { empty is none }
    }

    var improved: Size? = none, too_dear: Size? = none
    for step in steps.all {
      invariant if not has_empty_body(rules) {
        improved is none and too_dear is none and every empty in empties.cheapest { empty is none }
      }

      left = empties.cheapest[step.left] else continue
      var cost = left.cost + step.cost
      var parts = Parts { rule: step.rule, left: left.derivation, right: none }
      if step.right is some(symbol) {
        right = empties.cheapest[symbol] else continue
        cost += right.cost
        parts.right = right.derivation
      }

      if step.rule is none or Int.of(cost) is not none {
        if empties.offer(step.parent, cost, parts) {
          improved = step.head
          chosen[step.parent] = step
        }
      } else if cost < 0 {
        // A loop that doubles a cost can overflow before the rounds run out.
        chosen[step.parent] = step
        if find_loop(chosen) is some(head) { fail :negative_loop(steps.names.key_at(head)) }
        fail :empty_cost_overflow(steps.names.key_at(step.head))
      } else if empties.cheapest[step.parent] is none {
        // This only matters if the symbol ends up with no cheaper way.
        too_dear = step.head
      }
    }

    rounds += 1
    match (improved, too_dear) {
      (some(head), _) => if rounds > steps.head_count + 1 {
        fail :negative_loop(steps.names.key_at(head))
      }
      (none, some(head)) => fail :empty_cost_overflow(steps.names.key_at(head))
      (none, none) => return empties
    }
  }
}

// Given the step that last made each symbol cheaper, returns a head that was made cheaper by way of
// itself. Heads are numbered first, and every loop has one.
fn find_loop(chosen: [Step?]) -> Size? {
  uses = Graph.of(chosen, (edit graph, choice) => {
    step = choice else return
    graph.add(step.left)
    if step.right is some(right) { graph.add(right) }
  })

  uses.cycles().find_where(cycle => cycle is not none)
}

// Returns whether this is the symbol's cheapest way so far.
fn Empties.offer(edit self, symbol: Size, cost: i128, parts: Parts) -> Bool {
  if @cheapest[symbol] is some(held) and held.cost <= cost { return false }
  @cheapest[symbol] = Empty { cost, derivation: @derivations.add(:joined(parts)) }
  true
}
