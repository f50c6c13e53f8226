// Numbers a grammar's symbols, and cuts its rules into steps of at most two symbols.
//
// The rule `a = b c d` becomes `prefix = b c` and `a = prefix d`, where the prefix is a new symbol.
// A rule with an empty body has no steps.

import ./promises { has_bonus }
import ./rules { GrammarError, Rule }

// `head` is the head of the rule that the step came from. Only a rule's last step has the rule's
// index and its cost, and only there is `parent` the head.
pub data Step { parent: Size, head: Size, left: Size, right: Size?, rule: Int?, cost: Int }

// The heads of rules are numbered first, then the other names, and then the prefixes.
pub data Steps {
  names: Map<Text, Size>,
  start: Size,
  head_count: Size,
  symbol_count: Size,
  all: List<Step>,
}

pub fn steps_of(start: Str, rules: [Rule]) -> Steps fails GrammarError {
  claim fails == not rules.any(rule => rule.head == start)
  claim if fails { fails :no_start_rule(_) }
  claim if succeeds and not has_bonus(rules) {
    every step in result.all { step.cost >= 0 }
  }

  var names = Map<Text, Size>()
  for rule in rules { _ = names.get_or_insert(rule.head, names.size) }
  head_count = names.size

  // This is most likely a misspelling, which would make every lattice look ungrammatical.
  start_symbol = names.get(start) else fail :no_start_rule(start)

  for rule in rules {
    for name in rule.body { _ = names.get_or_insert(name, names.size) }
  }

  var symbol_count = names.size, all = List<Step>()
  for index, rule in rules {
    if rule.body.is_empty() { continue }
    head = names[rule.head]
    body = rule.body.map(name => names[name])
    var left = body[0]
    for at in 1..body.size - 1 {
      all.push(Step { parent: symbol_count, head, left, right: body[at], rule: none, cost: 0 })
      left = symbol_count
      symbol_count += 1
    }

    right = if body.size > 1 { body.last() } else { none }
    all.push(Step { parent: head, head, left, right, rule: index, cost: rule.cost })
  }

  Steps { names, start: start_symbol, head_count, symbol_count, all }
}
