expect Rule("sum", " sum +  term", 2) == Rule { head: "sum", body: ["sum", "+", "term"], cost: 2 }

test "a long rule is cut into pairs, and only the last has its cost" {
  steps = steps_of("a", [Rule("b", "x", 1), Rule("a", "b y b x", 7)])
  expect steps.names.keys() == ["b", "a", "x", "y"]
  expect steps.start == 1 and steps.head_count == 2 and steps.symbol_count == 6
  expect steps.all == [
    Step { parent: 0, head: 0, left: 2, right: none, rule: 0, cost: 1 },
    Step { parent: 4, head: 1, left: 0, right: 3, rule: none, cost: 0 },
    Step { parent: 5, head: 1, left: 4, right: 0, rule: none, cost: 0 },
    Step { parent: 1, head: 1, left: 5, right: 2, rule: 1, cost: 7 },
  ]
}

test "a start symbol that has no rule is refused" {
  expect steps_of("x", [Rule("a", "x")]) fails :no_start_rule("x")
  expect steps_of("a", []) fails :no_start_rule("a")
}
