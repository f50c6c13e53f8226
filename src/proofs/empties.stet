// Why src/empties.stet doesn't run out of rounds when no cost is negative. As in Dijkstra's method,
// the cheapest head that a round improves can never be improved again.

part of empties

pub spec fn Empties.has_no_bonus(self) -> Bool {
  every empty in @cheapest {
    if empty is some(held) { held.cost >= 0 }
  }
}

spec fn Empties.can_settle(self, steps: Steps) -> Bool {
  @has_no_bonus() and steps.is_in_order() and every step in steps.all { step.cost >= 0 }
}

// Taking the step would make its parent cheaper.
spec fn Empties.is_due(self, step: Step) -> Bool {
  cost = @cost_by(step) else return false
  not @is_at_most(step.parent, cost) and (step.rule is none or cost <= max_head_cost)
}

// The step isn't due, or it can't undercut the symbol.
spec fn Empties.spares(self, step: Step, symbol: Size) -> Bool {
  not @is_due(step) or (@cost_by(step) is some(cost) and @is_at_most(symbol, cost))
}

spec fn Empties.is_final(self, steps: Steps, symbol: Int) -> Bool {
  0 <= symbol < @cheapest.size
    and @cost_of(symbol) is not none
    and every step in steps.all { @spares(step, symbol) }
}

spec fn Empties.final_count(self, steps: Steps) -> Int {
  range_list(0, steps.head_count).count(head => @is_final(steps, head))
}

spec fn Empties.has_no_step_due(self, steps: Steps) -> Bool {
  every step in steps.all { not @is_due(step) }
}

spec fn keeps_final(before: Empties, after: Empties, steps: Steps) -> Bool {
  every head in 0..steps.head_count {
    if before.is_final(steps, head) { after.is_final(steps, head) }
  }
}

// Of the steps before `at`, those that are due again spare the cheapest head that was improved.
spec fn Empties.has_round_up_to(
  self,
  start: Empties,
  steps: Steps,
  at: Int,
  lowest: Size?,
) -> Bool {
  head = lowest
    else return every step in steps.all[..min(max(at, 0), steps.all.size)] { not @is_due(step) }
  head < steps.head_count
    and @cost_of(head) is not none
    and not start.is_final(steps, head)
    and every step in steps.all[..min(max(at, 0), steps.all.size)] { @spares(step, head) }
}

spec fn lowest_after(
  before: Empties,
  steps: Steps,
  lowest: Size?,
  parent: Size,
  cost: Int,
) -> Size? {
  if parent >= steps.head_count or (lowest is some(head) and before.is_at_most(head, cost)) {
    lowest
  } else {
    parent
  }
}

proof fn takes_step(
  start: Empties,
  before: Empties,
  after: Empties,
  steps: Steps,
  at: Int,
  cost: Int,
  lowest: Size?,
) {
  require before.can_settle(steps),
    0 <= at < steps.all.size,
    before.is_due(steps.all[at]),
    before.cost_by(steps.all[at]) == cost
  require keeps_final(start, before, steps), before.has_round_up_to(start, steps, at, lowest)
  require after.cheapest.size == before.cheapest.size
  require every symbol: Size {
    after.cost_of(symbol)
      == if symbol == steps.all[at].parent { some(cost) } else { before.cost_of(symbol) }
  }

  claim keeps_final(start, after, steps)
  claim after.has_round_up_to(
    start,
    steps,
    at + 1,
    lowest_after(before, steps, lowest, steps.all[at].parent, cost),
  )

  parent = steps.all[at].parent

  // A step only becomes due by using the new cost, so it costs at least that.
  prove every step in steps.all {
    if step.left == parent or step.right == parent {
      after.spares(step, parent)
    } else {
      after.cost_by(step) == before.cost_by(step)
    }
  }
}

proof fn has_more_final(before: Empties, after: Empties, steps: Steps, head: Int, count: Int) {
  require keeps_final(before, after, steps), 0 <= count <= steps.head_count
  require 0 <= head, not before.is_final(steps, head), after.is_final(steps, head)
  claim range_list(0, count).count(each => after.is_final(steps, each))
    >= range_list(0, count).count(each => before.is_final(steps, each))
      + if head < count { 1 } else { 0 }
  decreases count

  if count > 0 { has_more_final(before, after, steps, head, count - 1) }
}
