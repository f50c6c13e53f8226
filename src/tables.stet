// Indexes a grammar's steps by the symbol that sets each one going, so that a parse only looks at
// the rules that its tokens touch.

import ./rules { GrammarError, Rule }
import ./steps { Step, steps_of }

// Makes a match of `parent` from one match of another symbol, over the same span.
pub data Lift { parent: Size, head: Size, rule: Int?, cost: i128 }

// Makes a match of `parent` from a match of one symbol that's followed by a match of `right`.
pub data Pair { parent: Size, head: Size, rule: Int?, cost: Int, right: Size }

// `lifts` is indexed by the symbol that's lifted, and `pairs` by the symbol on the left.
pub data Tables {
  names: Map<Text, Size>,
  start: Size,
  lifts: List<List<Lift>>,
  pairs: List<List<Pair>>,
}

pub fn tables_of(start: Str, rules: [Rule]) -> Tables fails GrammarError {
  steps = steps_of(start, rules)
  var lifts = List.filled(steps.symbol_count, List<Lift>())
  var pairs = List.filled(steps.symbol_count, List<Pair>())
  for step in steps.all {
    Step { parent, head, left, rule, cost, .. } = step
    match step.right {
      some(right) => pairs[left].push(Pair { parent, head, rule, cost, right })
      none => lifts[left].push(Lift { parent, head, rule, cost })
    }
  }

  Tables { names: steps.names, start: steps.start, lifts, pairs }
}
