const sums: List<Rule> = [
  Rule("sum", "term"),
  Rule("sum", "sum plus term", 2),
  Rule("term", "digit"),
  Rule("term", "open sum close", 1),
]

// Gives the shares of a digit, a plus, an open and a close.
fn shares_of_marks(rules: [Rule]) -> List<i128>? {
  shares = try shares_of("sum", rules, [])
  ["digit", "plus", "open", "close"].map(kind => shares.by_symbol[kind])
}

test "a kind's share is the least that any rule charges it" {
  expect shares_of_marks(sums) == [0, 2, 1, 0]
  expect shares_of_marks(sums + [Rule("term", "plus digit", 1)]) == [0, 1, 1, 0]
  expect shares_of_marks(sums + [Rule("term", "digit plus", 9)]) == [0, 0, 1, 0]
}

test "a supply pays its kind's share, and isn't counted if no rule mentions that kind" {
  expect shares_of("sum", sums, [Price("plus", 3), Price("digit", 6), Price("dot", 0)])?.supply == 5
  expect shares_of("sum", sums, [Price("dot", 0)]) is some(shares) and shares.supply is none
}

test "a bonus is shared out, unless it has no kind to go to or is more than a supply's price" {
  rules = sums + [Rule("sum", "sum plus term", -8)]
  expect shares_of_marks(rules) == [0, -8, 1, 0]
  expect shares_of("sum", rules, [Price("plus", 8)])?.supply == 0
  expect shares_of("sum", rules, [Price("plus", 7)]) is none
  expect shares_of_marks(sums + [Rule("sum", "sum term", -1)]) is none
}
