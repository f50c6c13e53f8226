// Numbers a grammar's symbols, and cuts its rules into steps of at most two symbols.
//
// The rule `a = b c d` becomes `prefix = b c` and `a = prefix d`, where the prefix is a new symbol.
// A rule with an empty body has no steps.

import ./promises { has_bonus }
import ./rules { GrammarError, Rule }

// `head` is the head of the rule that the step came from. Only a rule's last step has the rule's
// index and its cost, and only there is `parent` the head.
pub data Step { parent: Size, head: Size, left: Size, right: Size?, rule: Int?, cost: Int }

// The heads of rules are numbered first, then the other names, and then the prefixes.
pub data Steps {
  names: Map<Text, Size>,
  start: Size,
  head_count: Size,
  symbol_count: Size,
  all: List<Step>,
}

pub fn steps_of(start: Str, rules: [Rule]) -> Steps fails GrammarError {
  claim fails == not rules.any(rule => rule.head == start)
  claim if fails { fails :no_start_rule(_) }
  claim if succeeds { result.is_for(start, rules) and result.is_in_order() }
  claim if succeeds and not has_bonus(rules) {
    every step in result.all { step.cost >= 0 }
  }

  var names = Map<Text, Size>()
  for at, rule in rules {
    invariant every name: Text {
      names.has(name) == any done in 0..at { rules[done].head == name }
    }

    add_name(edit names, rule.head)
  }

  head_count = names.size

  // This is most likely a misspelling, which would make every lattice look ungrammatical.
  start_symbol = names.get(start) else fail :no_start_rule(start)

  spec heads = names
  for rule in rules {
    for name in rule.body {
      invariant are_in_range(names) and every each, symbol in heads { names.get(each) == symbol }

      add_name(edit names, name)
    }
  }

  var steps = Steps { names, start: start_symbol, head_count, symbol_count: names.size, all: [] }
  for index, rule in rules {
    invariant every done in 0..index { steps.has_rule(rules[done]) }
    invariant steps.is_in_order()
    invariant has_bonus(rules) or every step in steps.all { step.cost >= 0 }

    if not rule.body.is_empty() { steps.add_rule(index, rule) }
  }

  steps
}

fn add_name(edit names: Map<Text, Size>, name: Str) {
  claim if are_in_range(old names) { are_in_range(names) }
  claim every other, symbol in old names { names.get(other) == symbol }
  claim every other: Text {
    names.has(other) == (other == name or (old names).has(other))
  }

  _ = names.get_or_insert(name, names.size)
}

fn Steps.add_rule(edit self, index: Int, rule: Rule) {
  proved require @symbol_count >= @names.size
  claim @has_rule(rule) and @symbol_count >= @names.size
  claim if (old self).is_in_order() and are_in_range(@names) and @names[rule.head] < @head_count {
    @is_in_order()
  }

  claim every other: Rule {
    if (old self).has_rule(other) { @has_rule(other) }
  }

  claim (old @all).is_prefix_of(@all)
    and every step in @all[old @all.size..] { step.cost == 0 or step.cost == rule.cost }

  spec first = @all.size
  head = @names[rule.head]
  body = rule.body.map(name => @names[name])
  var left = body[0]
  for at in 1..body.size - 1 {
    invariant @symbol_count >= @names.size
      and (old @all).is_prefix_of(@all)
      and @all.size == first + at - 1
    invariant if (old self).is_in_order() and are_in_range(@names) {
      @is_in_order() and left < @symbol_count
    }

    invariant left == if at == 1 { body[0] } else { @all[@all.size - 1].parent }
    invariant every done in 0..at - 1 { @is_step_of(rule, first, done) }

    @all.push(Step { parent: @symbol_count, head, left, right: body[at], rule: none, cost: 0 })
    left = @symbol_count
    @symbol_count += 1
  }

  right = if body.size > 1 { body.last() } else { none }
  @all.push(Step { parent: head, head, left, right, rule: index, cost: rule.cost })
  prove @has_rule_at(rule, first)
}

// The steps say all that the rules do.
pub spec fn Steps.is_for(self, start: Str, rules: [Rule]) -> Bool {
  are_in_range(@names)
    and @names.get(start) == @start
    and @start < @head_count
    and every rule in rules {
      @names.get(rule.head) is some(head) and head < @head_count and @has_rule(rule)
    }
}

// The step that makes a prefix comes before any that uses it.
pub spec fn Steps.is_in_order(self) -> Bool {
  every at, step in @all {
    step.left < @symbol_count
      and (step.right else 0) < @symbol_count
      and every later in @all[at..] {
        later.parent < @head_count or (later.parent != step.left and step.right != later.parent)
      }
  }
}

pub spec fn are_in_range(names: Map<Text, Size>) -> Bool {
  every _, symbol in names { symbol < names.size }
}

pub spec fn Steps.has_rule(self, rule: Rule) -> Bool {
  rule.body.size == 0 or any first in 0..@all.size { @has_rule_at(rule, first) }
}

pub spec fn Steps.has_rule_at(self, rule: Rule, first: Int) -> Bool {
  every at in 0..step_count(rule) { @is_step_of(rule, first, at) }
}

pub spec fn step_count(rule: Rule) -> Int { max(rule.body.size - 1, 1) }

// If a rule's steps begin at `first`, the one that's `at` further on is as it should be.
pub spec fn Steps.is_step_of(self, rule: Rule, first: Int, at: Int) -> Bool {
  step = @all.get(first + at) else return false
  if first < 0 or not 0 <= at < step_count(rule) or rule.body.size == 0 { return false }

  @names.get(rule.head) == step.head
    and (if at == 0 {
      @names.get(rule.body[0]) == step.left
    } else {
      step.left == @all[first + at - 1].parent
    })
    and (if rule.body.size == 1 {
      step.right is none
    } else {
      step.right is some(right) and @names.get(rule.body[at + 1]) == right
    })
    and if at == step_count(rule) - 1 {
      step.parent == step.head and step.cost == rule.cost
    } else {
      step.parent >= @names.size and step.cost == 0
    }
}
